// The members of one month that could still be moved. Those with the same groups have the same
// score, so only the last of each queue needs scoring. 1,000 regions make at most 20,000 queues.
part of spreading

type Queues = Map<Groups, List<Int>>

fn queue_up(members: [MovableMember], month: Int) -> Queues {
  claim are_in_order(result, members)
  claim every at, member in members { is_queued(result, member, at) == (member.month == month) }

  var queues: Queues = Map()
  for at, member in members {
    invariant are_in_order(queues, members)
    invariant every other in 0..members.size {
      is_queued(queues, members[other], other) == (other < at and members[other].month == month)
    }

    if member.month == month { queues.get_or_insert(member.groups, []).push(at) }
  }

  queues
}

// Months are filled from the latest back, so the members that are dropped won't be needed.
fn drop_all_unmovable(edit queues: Queues, members: [MovableMember], to: Int) {
  proved require are_in_order(queues, members)

  claim are_in_order(queues, members) and are_ready(queues, members, to)
  claim every at, member in members {
    member.earliest_month > to or is_queued(queues, member, at) == is_queued(old queues, member, at)
  }

  for _, edit queue in queues { drop_unmovable(edit queue, members, to) }
}

// Leaves the queue empty, or ending with a member that can move to the month `to`.
fn drop_unmovable(edit queue: List<Int>, members: [MovableMember], to: Int) {
  claim queue.is_prefix_of(old queue)
  claim queue.last() is not some(at) or can_move(members, at, to)
  claim every at: Int {
    not can_move(members, at, to) or queue.has(at) == (old queue).has(at)
  }

  while queue.last() is some(at) and members[at].earliest_month > to { _ = queue.pop() }
}

// Removes the member with the lowest score.
fn take_best(edit queues: Queues, members: [MovableMember], to: Int, losses: Losses) -> Int? {
  proved require are_in_order(queues, members) and are_ready(queues, members, to)

  claim are_in_order(queues, members) and are_ready(queues, members, to)
  claim if result is some(at) {
    can_move(members, at, to) and is_queued(old queues, members[at], at)
  } else {
    every at, member in members { not is_queued(old queues, member, at) }
  }

  claim every at, member in members {
    member.earliest_month > to
      or is_queued(queues, member, at) == (is_queued(old queues, member, at) and result != at)
  }

  best = try find_best(queues, losses)
  edit queue = queues[best.groups]
  _ = queue.pop()
  drop_unmovable(edit queue, members, to)
  best.member
}

data Choice { groups: Groups, member: Int, score: Int }

fn find_best(queues: Queues, losses: Losses) -> Choice? {
  claim if result is some(choice) {
    queues.get(choice.groups) is some(queue) and queue.last() == choice.member
  } else {
    every _, queue in queues { queue.is_empty() }
  }

  var best: Choice? = none
  for groups, queue in queues {
    score = losses.score(groups)
    if best is some(other) and other.score < score { continue }
    member = queue.last() else continue
    if best is some(other) and other.score == score and other.member > member { continue }
    best = Choice { groups, member, score }
  }

  best
}

spec fn is_queued(queues: Queues, member: MovableMember, at: Int) -> Bool {
  queues.get(member.groups) is some(queue) and queue.has(at)
}

// Each queue only has members with its groups, in the order of their positions.
spec fn are_in_order(queues: Queues, members: [MovableMember]) -> Bool {
  every groups, queue in queues {
    every at in queue { 0 <= at < members.size and members[at].groups == groups }
      and every j in 0..queue.size {
        every i in 0..j { queue[i] < queue[j] }
      }
  }
}

// The last member of each queue can move to the month `to`.
spec fn are_ready(queues: Queues, members: [MovableMember], to: Int) -> Bool {
  every _, queue in queues { queue.last() is not some(at) or can_move(members, at, to) }
}

spec fn can_move(members: [MovableMember], at: Int, to: Int) -> Bool {
  0 <= at < members.size and members[at].earliest_month <= to
}
