// How a household is shown to itself and to managers.
import json { Json }
import time
import ./household { Household }

pub data HouseholdView { id: Text, region: Text, size: Int, birth_year: time.Year }
pub HouseholdView is Json { writes_null = true }

pub fn of_household(id: Str, household: Household) -> HouseholdView {
  profile = household.profile
  HouseholdView { id, region: profile.region, size: profile.size, birth_year: profile.birth_year }
}
