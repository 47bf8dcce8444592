// What will happen to the panel if nobody joins, withdraws or changes their plans.
import json { Json }
import time { YearMonth }
import ./calendar { Day }
import ./gaps { Gaps }
import ./household { Household }
import ./state { State }
import ./stay { Stay }

// `members` and `shortfall` are those of the month's last day.
pub data Month {
  month: YearMonth,
  terms_ending: Int = 0,
  early_retirements: Int = 0,
  members: Int = 0,
  shortfall: Int = 0,
}

pub Month is Json

// A month's counts so far. `gaps` are those of its last day.
data Tally { counts: Month, first_day: Day, last_day: Day, gaps: Gaps }

// Begins with this month, and leaves out those who have already gone.
pub fn by_month(state: State, today: Day, count: Size) -> List<Month> {
  var tallies = List.filled_by(count, ahead => {
    month = calendar.month_of(today).plus_months(ahead) else panic("the year 10000 is far off")
    (first_day, last_day) = (month.first_day().day_number(), month.last_day().day_number())
    Tally { counts: Month { month }, first_day, last_day, gaps: Gaps(state.targets) }
  })

  for row in state.households.all() {
    household = row.value()
    stay = household.current_stay(today) else continue
    for edit tally in tallies { tally.add(household, stay) }
  }

  tallies.map(tally => Month { ..tally.counts, shortfall: tally.gaps.shortfall() })
}

fn Tally.add(edit self, household: Household, stay: Stay) {
  if @first_day <= stay.end <= @last_day {
    if stay.ending is :retired { @counts.early_retirements += 1 } else { @counts.terms_ending += 1 }
  }

  if household.is_member_on(@last_day) {
    @counts.members += 1
    @gaps.add(household.profile.traits_in(@counts.month.year))
  }
}
