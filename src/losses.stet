// How much of each group leaves the panel in one month.

// A household's region, size and age. Groups are numbered, since a rotation may work out a hundred
// million scores.
pub type Groups = [Int; 3]

// This is over five times the limit on accounts.
const largest_group = 1 << 20

// A group's departures as a share of its households, in units so small that rounding loses nothing:
// two shares that aren't equal are at least a whole unit apart.
fn loss(departures: Int, households: Int) -> Int {
  require 0 < households <= largest_group

  departures * (largest_group * largest_group) / households
}

pub proof fn losses_compare_exactly(lost: Size, size: Size, other_lost: Size, other_size: Size) {
  require 0 < size <= largest_group, 0 < other_size <= largest_group

  claim (loss(lost, size) < loss(other_lost, other_size)) == (lost * other_size < other_lost * size)

  // Each case multiplies out what rounding down says about the two losses.
  spec unit = largest_group * largest_group
  spec other_loss = loss(other_lost, other_size)
  if loss(lost, size) < other_loss {
    prove other_loss * other_size <= other_lost * unit
    prove lost * unit * other_size < other_loss * size * other_size
  } else {
    prove other_loss * size <= lost * unit
    prove other_lost * unit * size < (other_loss * other_size + other_size) * size
  }
}

data Tally { households: Int, departures: Int = 0, loss: Int = 0 }

pub type Losses { by_group: List<Tally> }

pub fn Losses.new(group_sizes: [Int], departures: [Groups]) -> Losses {
  var losses = Losses { by_group: group_sizes.map(households => Tally { households }) }
  for groups in departures { losses.add(groups) }
  losses
}

pub fn Losses.add(edit self, groups: Groups) {
  for group in groups {
    edit tally = @by_group[group]
    tally.departures += 1

    // A group whose households have all left has no member to score.
    if tally.households > 0 { tally.loss = loss(tally.departures, tally.households) }
  }
}

// The highest loss of a member's groups.
pub fn Losses.score(self, groups: Groups) -> Int {
  [region, size, age] = groups
  max(@by_group[region].loss, max(@by_group[size].loss, @by_group[age].loss))
}

test "a score is the largest share that one of the three groups has lost" {
  var losses = Losses([2, 10, 10, 3], [[0, 1, 2], [3, 1, 2]])
  expect losses.score([0, 1, 2]) == loss(1, 2)
  expect losses.score([3, 1, 2]) < losses.score([0, 1, 2])
  losses.add([3, 1, 2])
  expect losses.score([3, 1, 2]) == loss(4, 6)
}

expect loss(199_998, 199_999) < loss(199_999, 200_000)
