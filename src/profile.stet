// What a household says about itself.
import time

pub type Region = Text where 1 <= it.size <= 64
pub type People = Int where 1 <= it <= 99

// `birth_year` is that of the head of the household.
pub data Profile { region: Region, size: People, birth_year: time.Year }

// The age that the head of the household reaches in that year.
pub fn Profile.age_in(self, year: time.Year) -> Int { year - @birth_year }
