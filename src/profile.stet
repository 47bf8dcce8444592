// What a household says about itself.
import time

pub const max_region_bytes = 64

pub type Region = Text where 1 <= it.size <= max_region_bytes
pub type People = Int where 1 <= it <= 99

// `birth_year` is that of the head of the household.
pub data Profile { region: Region, size: People, birth_year: time.Year }

// The age that the head of the household reaches in that year.
pub fn Profile.age_in(self, year: time.Year) -> Int { year - @birth_year }

pub table SizeBand | label: Str {
  one              | "1"
  two              | "2"
  three            | "3"
  four             | "4"
  five_or_more     | "5+"
}

pub table AgeBand | label: Str {
  under_35        | "18-34"
  under_50        | "35-49"
  under_65        | "50-64"
  over_64         | "65+"
}

// A band is written as its label, so that it can be the name of a field in JSON.
pub SizeBand is Shown {
  fn text(self) -> Text { @label }
}

pub AgeBand is Shown {
  fn text(self) -> Text { @label }
}

pub SizeBand is FromText {
  misfit = "must be 1, 2, 3, 4 or 5+"
  fn read(text: Str) -> SizeBand? { SizeBand.all.first_where(band => band.label == text) }
}

pub AgeBand is FromText {
  misfit = "must be 18-34, 35-49, 50-64 or 65+"
  fn read(text: Str) -> AgeBand? { AgeBand.all.first_where(band => band.label == text) }
}

// A part of the population that has a target.
pub type Group = region(Region) | size(SizeBand) | age(AgeBand)

// The three groups that a household is in.
pub data Traits { region: Region, size: SizeBand, age: AgeBand }

pub fn Traits.is_in(self, group: Group) -> Bool {
  match group {
    :region(region) => region == @region
    :size(band) => band == @size
    :age(band) => band == @age
  }
}

pub fn Profile.traits_in(self, year: time.Year) -> Traits {
  Traits { region: @region, size: size_band(@size), age: age_band(@age_in(year)) }
}

table size_band(people: People) -> SizeBand {
  1    => :one
  2    => :two
  3    => :three
  4    => :four
  else => :five_or_more
}

fn age_band(age: Int) -> AgeBand {
  if age < 35 { return :under_35 }
  if age < 50 { return :under_50 }
  if age < 65 { :under_65 } else { :over_64 }
}
