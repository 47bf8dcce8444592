// What will happen to the panel if nobody joins, withdraws or changes their plans.
import json { Json }
import time { YearMonth }
import ./calendar { Day }
import ./gaps { Gaps }
import ./profile { Profile }
import ./state { State }
import ./stay { Ending }

// `members` and `shortfall` are those of the month's last day.
pub data Month {
  month: YearMonth,
  terms_ending: Int = 0,
  early_retirements: Int = 0,
  members: Int = 0,
  shortfall: Int = 0,
}

pub Month is Json

// What the forecast needs of a household. Whole ones, with their histories, wouldn't fit in memory.
data Serving { profile: Profile, end: Day, ending: Ending, is_member_by_month: List<Bool> }

// Begins with this month, and leaves out those who have already gone.
pub fn by_month(state: State, today: Day, count: Size) -> List<Month> {
  months = List.filled_by(count, ahead => calendar.month_after(today, ahead))
  last_days = months.map(month => month.last_day().day_number())
  var serving = List<Serving>()
  for row in state.households.all() {
    household = row.value()
    stay = household.current_stay(today) else continue
    serving.push(Serving {
      profile: household.profile,
      end: stay.end,
      ending: stay.ending,
      is_member_by_month: last_days.map(day => household.is_member_on(day)),
    })
  }

  List.filled_by(count, ahead => {
    month = months[ahead]
    first_day = month.first_day().day_number()
    var forecast = Month { month }, gaps = Gaps(state.targets)
    for household in serving {
      if first_day <= household.end <= last_days[ahead] {
        if household.ending is :retired {
          forecast.early_retirements += 1
        } else {
          forecast.terms_ending += 1
        }
      }

      if household.is_member_by_month[ahead] {
        forecast.members += 1
        gaps.add(household.profile.traits_in(month.year))
      }
    }

    Month { ..forecast, shortfall: gaps.shortfall() }
  })
}
