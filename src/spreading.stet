// Choosing which members a rotation moves, and where. Months are counted from this one, which is 0.
import ./losses { Groups, Losses }

// Its term ends in `month`, and it can't be moved to one before `earliest_month`.
pub data Member { month: Int, earliest_month: Int, groups: Groups }

pub data Panel {
  group_sizes: List<Int>,
  departures: List<List<Groups>>,  // For each month, the groups of each of its departures.
  turnover_room: List<Int>,        // For each month, how many more early retirements it may have.
  members: List<Member>,           // Those that may be moved. A tie goes to the last.
}

// `member` is a position in the panel's members.
pub data Move { member: Int, from: Int, to: Int }

// The members of one month that could still be moved. Those with the same groups have the same
// score, so only the last of each queue needs scoring. 1,000 regions make at most 20,000 queues.
type Queues = Map<Groups, List<Int>>

// Returns the moves in the order that they were chosen.
pub fn spread(panel: Panel, max_departures: Size, limit: Size) -> List<Move> {
  var moves = List<Move>()
  var places = List.filled_by(panel.departures.size, month => {
    min(max_departures - panel.departures[month].size, panel.turnover_room[month])
  })

  for month, departures in panel.departures {
    wanted = min(departures.size - max_departures, limit - moves.size)
    if wanted > 0 { relieve(panel, month, wanted, edit places, edit moves) }
  }

  moves
}

// Moves up to `wanted` members out of the month `from`, filling the nearest months first.
fn relieve(panel: Panel, from: Int, wanted: Int, edit places: List<Int>, edit moves: List<Move>) {
  var queues = queue_up(panel.members, from), left = wanted
  for to in reverse 0..from {
    if places[to] <= 0 { continue }
    for _, edit queue in queues { drop_unmovable(edit queue, panel.members, to) }
    var losses = losses_in(panel, to, moves)
    while places[to] > 0 {
      // If nobody can move to this month, nobody can move to an earlier one.
      member = take_best(edit queues, panel.members, to, losses) else return
      losses.add(panel.members[member].groups)
      moves.push(Move { member, from, to })
      places[to] -= 1
      left -= 1
      if left == 0 { return }
    }
  }
}

fn losses_in(panel: Panel, month: Int, moves: [Move]) -> Losses {
  var losses = Losses(panel.group_sizes, panel.departures[month])
  for move in moves {
    if move.to == month { losses.add(panel.members[move.member].groups) }
  }

  losses
}

fn queue_up(members: [Member], month: Int) -> Queues {
  var queues: Queues = Map()
  for at, member in members {
    if member.month == month { queues.get_or_insert(member.groups, []).push(at) }
  }

  queues
}

// Leaves the queue empty, or ending with a member that can move to the month `to`. Months are
// filled from the latest back, so the members that are dropped won't be needed.
fn drop_unmovable(edit queue: List<Int>, members: [Member], to: Int) {
  while queue.last() is some(at) and members[at].earliest_month > to { _ = queue.pop() }
}

data Choice { groups: Groups, member: Int, score: Int }

// Removes the member with the lowest score.
fn take_best(edit queues: Queues, members: [Member], to: Int, losses: Losses) -> Int? {
  best = try find_best(queues, losses)
  edit queue = queues[best.groups]
  _ = queue.pop()
  drop_unmovable(edit queue, members, to)
  best.member
}

fn find_best(queues: Queues, losses: Losses) -> Choice? {
  var best: Choice? = none
  for groups, queue in queues {
    score = losses.score(groups)
    if best is some(other) and other.score < score { continue }
    member = queue.last() else continue
    if best is some(other) and other.score == score and other.member > member { continue }
    best = Choice { groups, member, score }
  }

  best
}
