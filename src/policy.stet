// What managers set.
import json { Json }
import ./profile { AgeBand, Group, Region, SizeBand }

// A century is far more than any panel needs.
pub type Days = Int where 1 <= it <= 36_500
type Lookahead = Int where 0 <= it <= 36_500
pub type Households = Int where 0 <= it <= 1_000_000

pub data Policy {
  max_stay_days: Days = 730,
  rest_days: Days = 365,
  offer_days: Days = 14,  // An offer is open on the day that it's made, and for this many more.
  reinvite_days: Days = 30,  // The wait after an offer has been declined or has lapsed.
  lookahead_days: Lookahead = 0,  // A member is replaced this long before it leaves.
  monthly_turnover_limit: Households = 0,  // Early retirements in each calendar month.
  invites_hourly: Bool = true,  // If not, a round only runs when a manager asks for one.
  rotation_min_stay_days: Days = 180,  // A rotation cuts no stay shorter than this.
  rotation_notice_days: Days = 30,  // It plans each retirement at least this far ahead.
}
  // Otherwise new members would never be counted, and the whole pool would be invited.
  where lookahead_days < max_stay_days, "lookahead_days must be less than max_stay_days"

pub Policy is Json

pub const max_regions = 1_000

type RegionTargets = Map<Region, Households> where it.size <= max_regions

// How many households the panel should have in each group. A group that's left out has a target
// of 0.
pub data Targets {
  regions: RegionTargets = Map(),
  sizes: Map<SizeBand, Households> = Map(),
  ages: Map<AgeBand, Households> = Map(),
}

pub Targets is Json

pub spec fn Targets.of(self, group: Group) -> Int {
  match group {
    :region(region) => @regions.get(region) else 0
    :size(band) => @sizes.get(band) else 0
    :age(band) => @ages.get(band) else 0
  }
}
