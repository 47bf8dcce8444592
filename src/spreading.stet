// Choosing which members a rotation moves, and where. Months are counted from this one, which is 0.
part queues

import ./losses { Groups, Losses }

// Its term ends in `month`, and it can't be moved to one before `earliest_month`.
pub data MovableMember { month: Int, earliest_month: Int, groups: Groups }

// The departures as they stand before the rotation, and what may be done about them.
pub data Schedule {
  group_sizes: List<Int>,
  departures: List<List<Groups>>,  // For each month, the groups of each of its departures.
  turnover_room: List<Int>,        // For each month, how many more early retirements it may have.
  members: List<MovableMember>,    // Those that may be moved. A tie goes to the last.
}

// `member` is a position in the schedule's members.
pub data Move { member: Int, from: Int, to: Int }

// Returns the moves in the order that they were chosen.
pub fn spread(schedule: Schedule, max_departures: Size, limit: Size) -> List<Move> {
  claim result.size <= limit and are_allowed(result, schedule.members)
  claim every month: Int { keeps_bounds(result, schedule, max_departures, month) }
  claim result.size == limit
    or every month: Int { is_settled(result, schedule, max_departures, month) }

  var moves = List<Move>()
  var places = List.filled_by(schedule.departures.size, month => {
    min(max_departures - schedule.departures[month].size, schedule.turnover_room[month])
  })

  for from, departures in schedule.departures {
    invariant moves.size <= limit and are_allowed(moves, schedule.members)
    invariant every move in moves { move.from < from }
    invariant places.size == schedule.departures.size
    invariant every month in 0..places.size {
      places[month] == schedule.places_in(month, max_departures) - moved_into(moves, month)
    }

    invariant every month: Int { keeps_bounds(moves, schedule, max_departures, month) }
    invariant moves.size == limit
      or every month in 0..from { is_settled(moves, schedule, max_departures, month) }

    wanted = min(departures.size - max_departures, limit - moves.size)
    if wanted > 0 { moves += relieve(schedule, from, wanted, edit places, moves) }
  }

  moves
}

// Moves up to `wanted` members out of the month `from`, filling the nearest months' places first.
fn relieve(
  schedule: Schedule,
  from: Int,
  wanted: Int,
  edit places: List<Int>,
  earlier: [Move],
) -> List<Move> {
  require 0 <= from < places.size, wanted > 0

  claim result.size <= wanted and are_allowed(result, schedule.members)
  claim every move in result { move.from == from }
  claim take_places(result, old places, places)
  claim result.size == wanted or every at, member in schedule.members {
    not is_left(result, schedule.members, from, at)
      or every to in 0..from { to < member.earliest_month or places[to] <= 0 }
  }

  var queues = queue_up(schedule.members, from), moves = List<Move>()
  for to in reverse 0..from {
    invariant moves.size < wanted and are_allowed(moves, schedule.members)
    invariant take_places(moves, old places, places)
    invariant every later in to..from { places[later] <= 0 }
    invariant hold_the_rest(queues, moves, schedule.members, from, to)

    if places[to] <= 0 { continue }
    drop_all_unmovable(edit queues, schedule.members, to)
    var losses = losses_in(schedule, to, earlier)
    while places[to] > 0 {
      invariant hold_the_rest(queues, moves, schedule.members, from, to)

      // If nobody can move to this month, nobody can move to an earlier one.
      member = take_best(edit queues, schedule.members, to, losses) else return moves
      losses.add(schedule.members[member].groups)
      moves.push(Move { member, from, to })
      places[to] -= 1
      if moves.size == wanted { return moves }
    }
  }

  moves
}

fn losses_in(schedule: Schedule, month: Int, moves: [Move]) -> Losses {
  var losses = Losses(schedule.group_sizes, schedule.departures[month])
  for move in moves {
    if move.to == month { losses.add(schedule.members[move.member].groups) }
  }

  losses
}

// ## What the claims mean

// Each takes a member to an earlier month that it may go to, and no member moves twice.
pub spec fn are_allowed(moves: [Move], members: [MovableMember]) -> Bool {
  every move in moves {
    0 <= move.member < members.size
      and members[move.member].month == move.from
      and members[move.member].earliest_month <= move.to
      and 0 <= move.to < move.from
  }
    and every j in 0..moves.size {
      every i in 0..j { moves[i].member != moves[j].member }
    }
}

// The month gains no more than it has places for, and loses no more than its excess.
pub spec fn keeps_bounds(
  moves: [Move],
  schedule: Schedule,
  max_departures: Int,
  month: Int,
) -> Bool {
  moved_into(moves, month) <= max(schedule.places_in(month, max_departures), 0)
    and moved_out_of(moves, month) <= max(count_in(schedule.departures, month) - max_departures, 0)
}

// Either the month is no longer crowded, or there's no place for any member that's left in it.
pub spec fn is_settled(moves: [Move], schedule: Schedule, max_departures: Int, from: Int) -> Bool {
  count_in(schedule.departures, from) - moved_out_of(moves, from) <= max_departures
    or every at, member in schedule.members {
      not is_left(moves, schedule.members, from, at) or every to in 0..from {
        to < member.earliest_month
          or moved_into(moves, to) >= schedule.places_in(to, max_departures)
      }
    }
}

pub spec fn moved_into(moves: [Move], month: Int) -> Int { moves.count(move => move.to == month) }

pub spec fn moved_out_of(moves: [Move], month: Int) -> Int {
  moves.count(move => move.from == month)
}

pub spec fn count_in(departures: [List<Groups>], month: Int) -> Int {
  if 0 <= month < departures.size { departures[month].size } else { 0 }
}

spec fn Schedule.places_in(self, month: Int, max_departures: Int) -> Int {
  min(max_departures - count_in(@departures, month), @turnover_room.get(month) else 0)
}

spec fn is_left(moves: [Move], members: [MovableMember], month: Int, at: Int) -> Bool {
  0 <= at < members.size
    and members[at].month == month
    and every move in moves { move.member != at }
}

// Each move has used up one of its month's places.
spec fn take_places(moves: [Move], before: [Int], after: [Int]) -> Bool {
  after.size == before.size and every month in 0..after.size {
    after[month] == before[month] - moved_into(moves, month)
      and after[month] >= min(before[month], 0)
  }
}

// Of the members that can move to `to`, the queues have just those that are left in `from`.
spec fn hold_the_rest(
  queues: Queues,
  moves: [Move],
  members: [MovableMember],
  from: Int,
  to: Int,
) -> Bool {
  are_in_order(queues, members) and every at, member in members {
    member.earliest_month > to or is_queued(queues, member, at) == is_left(moves, members, from, at)
  }
}
