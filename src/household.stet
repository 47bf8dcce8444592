// One household, and all that has happened to it. Every method that changes it is given today's
// date, and leaves the days before that as they were.
import server/store
import ./calendar { Day }
import ./profile { Profile }

// A profile that was replaced on the day `until`.
data FormerProfile { profile: Profile, until: Day }

pub type Household {
  pub readonly number: Int,  // Households are numbered in the order that they registered.
  pub readonly profile: Profile,
  former_profiles: List<FormerProfile> = [],  // The oldest is first.
}

pub Household is store.Row

pub fn Household.new(number: Int, take profile: Profile) -> Household {
  Household { number, profile }
}

pub fn Household.profile_on(self, day: Day) -> read Profile {
  for former in @former_profiles {
    if day < former.until { return former.profile }
  }

  @profile
}

pub fn Household.set_profile(edit self, today: Day, take profile: Profile) {
  // Only the last profile of each day is kept, so repeated edits don't grow the row.
  if profile != @profile and @former_profiles.all(former => former.until < today) {
    @former_profiles.push(FormerProfile { profile: @profile, until: today })
  }

  @profile = profile
}
