// What will happen to the panel if nobody joins, withdraws or changes their plans.
import json { Json }
import time { YearMonth }
import ./calendar { Day }
import ./gaps { Gaps }
import ./state { State }

// `members` and `shortfall` are those of the month's last day.
pub data Month {
  month: YearMonth,
  terms_ending: Int = 0,
  early_retirements: Int = 0,
  members: Int = 0,
  shortfall: Int = 0,
}

pub Month is Json

// Begins with this month, and leaves out those who have already gone.
pub fn by_month(state: State, today: Day, count: Size) -> List<Month> {
  serving = state.households.all().values().filter(it => it.current_stay(today) is not none)
  List.filled_by(count, ahead => {
    month = calendar.month_of(today).plus_months(ahead) else panic("the year 10000 is far off")
    (first_day, last_day) = (month.first_day().day_number(), month.last_day().day_number())
    var forecast = Month { month }, gaps = Gaps(state.targets)
    for household in serving {
      stay = household.current_stay(today) else panic("it's serving a stay")
      if first_day <= stay.end <= last_day {
        if stay.ending is :retired {
          forecast.early_retirements += 1
        } else {
          forecast.terms_ending += 1
        }
      }

      if household.is_member_on(last_day) {
        forecast.members += 1
        gaps.add(household.profile.traits_in(month.year))
      }
    }

    Month { ..forecast, shortfall: gaps.shortfall() }
  })
}
