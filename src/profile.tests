fn traits(size: People, birth_year: time.Year) -> Traits {
  Profile { region: "north", size, birth_year }.traits_in(2030)
}

test "each band begins and ends where its label says" {
  sizes = [1, 2, 3, 4, 5, 99].map(size => "{traits(size, 1980).size}")
  expect sizes == ["1", "2", "3", "4", "5+", "5+"]

  ages = [18, 34, 35, 49, 50, 64, 65].map(age => "{traits(2, 2030 - age).age}")
  expect ages == ["18-34", "18-34", "35-49", "35-49", "50-64", "50-64", "65+"]
}
