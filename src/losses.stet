// How much of each group leaves the panel in one month.

// A household's region, size and age. Groups are numbered, since a rotation may work out a hundred
// million scores.
pub type Groups = [Int; 3]

// A group's departures, as a fraction of its households on the panel.
pub data Loss { departures: Int, households: Int }

// Negative if it's less than `other`, and 0 only if they're exactly equal.
pub fn Loss.compare(self, other: Loss) -> Int {
  @departures * other.households - other.departures * @households
}

pub type Losses { by_group: List<Loss> }

pub fn Losses.new(group_sizes: [Int], departures: [Groups]) -> Losses {
  var losses = Losses {
    by_group: group_sizes.map(households => Loss { departures: 0, households }),
  }

  for groups in departures { losses.add(groups) }
  losses
}

pub fn Losses.add(edit self, groups: Groups) {
  for group in groups { @by_group[group].departures += 1 }
}

// The highest loss of a member's groups. None of them is empty, since the member is on the panel.
pub fn Losses.score(self, groups: Groups) -> Loss {
  [region, size, age] = groups
  higher(@by_group[region], higher(@by_group[size], @by_group[age]))
}

fn higher(a: Loss, b: Loss) -> Loss {
  if a.compare(b) >= 0 { a } else { b }
}

test "a score is the largest share that one of the three groups has lost" {
  var losses = Losses([2, 10, 10, 3], [[0, 1, 2], [3, 1, 2]])
  expect losses.score([0, 1, 2]) == Loss { departures: 1, households: 2 }
  expect losses.score([3, 1, 2]).compare(losses.score([0, 1, 2])) < 0
  losses.add([3, 1, 2])
  expect losses.score([3, 1, 2]).compare(Loss { departures: 4, households: 6 }) == 0
}
