import ./profile { Region }

fn living_in(region: Region) -> Profile { Profile { region, size: 2, birth_year: 1980 } }

test "a new profile applies from today, and earlier days keep theirs" {
  var household = Household(0, living_in("north"))
  household.set_profile(10, living_in("east"))
  household.set_profile(10, living_in("south"))
  household.set_profile(20, living_in("west"))

  regions = [9, 10, 19, 20].map(day => copy household.profile_on(day).region)
  expect regions == ["north", "south", "south", "west"]
  expect household.former_profiles.size == 2
}
