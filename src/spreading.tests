const north: Groups = [0, 1, 2]
const south: Groups = [3, 4, 5]

// These members are the whole panel, and each of four months has room for two early retirements.
fn schedule_of(members: [MovableMember]) -> Schedule {
  Schedule {
    group_sizes: List.filled_by(6, group => members.count(member => member.groups.has(group))),
    departures: List.filled_by(4, month => {
      members.filter(member => member.month == month).map(member => member.groups)
    }),
    turnover_room: [2, 2, 2, 2],
    members,
  }
}

fn leaving_in(month: Int, groups: Groups = north, earliest_month: Int = 0) -> MovableMember {
  MovableMember { month, earliest_month, groups }
}

// Each move's member, and the month that it goes to.
fn moves_of(members: [MovableMember], max_departures: Size, limit: Size = 99) -> List<(Int, Int)> {
  spread(schedule_of(members), max_departures, limit).map(move => (move.member, move.to))
}

test "the nearest months are filled first, as far as both limits allow" {
  members = List.filled(7, leaving_in(3))
  expect moves_of(members, 1) == [(6, 2), (5, 1), (4, 0)]
  expect moves_of(members, 4) == [(6, 2), (5, 2), (4, 1)]
  expect moves_of(members, 4, limit: 1) == [(6, 2)]
  expect moves_of(members, 7) == [] and moves_of([], 1) == []
}

test "the earlier of two crowded months gets the nearer places" {
  expect moves_of([2, 2, 3, 3].map(month => leaving_in(month)), 1) == [(1, 1), (3, 0)]
}

test "groups take turns, and each month's losses start afresh" {
  members = [south, south, north, north, north, north].map(groups => leaving_in(3, groups))
  expect moves_of(members, 2) == [(5, 2), (1, 2), (4, 1), (0, 1)]
}

test "a member that can't go so early doesn't hold up the others in its groups" {
  members = [0, 2, 0, 3, 2, 3].map(earliest => leaving_in(3, earliest_month: earliest))
  expect moves_of(members, 2) == [(4, 2), (2, 2), (0, 1)]
}
