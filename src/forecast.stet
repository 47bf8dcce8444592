// What will happen to the panel if nobody joins, withdraws or changes their plans.
import json { Json }
import time { YearMonth }
import ./calendar { Day }
import ./gaps { Gaps }
import ./profile { Profile }
import ./state { State }
import ./stay { Stay }

// `members` and `shortfall` are those of the month's last day.
pub data Month {
  month: YearMonth,
  terms_ending: Int = 0,
  early_retirements: Int = 0,
  members: Int = 0,
  shortfall: Int = 0,
}

pub Month is Json

// What the forecast needs of a household. Whole ones, with their histories, wouldn't fit in memory.
data Serving { profile: Profile, is_member_by_month: List<Bool> }

// Begins with this month, whose departures include those who have already gone.
pub fn by_month(state: State, today: Day, count: Size) -> List<Month> {
  var months = List.filled_by(count, ahead => Month { month: calendar.month_after(today, ahead) })
  last_days = months.map(forecast => forecast.month.last_day().day_number())
  var serving = List<Serving>()
  for row in state.households.all() {
    household = row.value()
    count_departures(edit months, household.stays, today)
    if household.current_stay(today) is none { continue }
    serving.push(Serving {
      profile: household.profile,
      is_member_by_month: last_days.map(day => household.is_member_on(day)),
    })
  }

  for ahead, edit forecast in months {
    var gaps = Gaps(state.targets)
    for household in serving {
      if household.is_member_by_month[ahead] {
        forecast.members += 1
        gaps.add(household.profile.traits_in(forecast.month.year))
      }
    }

    forecast.shortfall = gaps.shortfall()
  }

  months
}

fn count_departures(edit months: [Month], stays: [Stay], today: Day) {
  for stay in reverse stays {
    ahead = calendar.months_ahead(today, stay.end)
    if ahead < 0 { break }
    if ahead >= months.size { continue }
    match stay.ending {
      :term_over => months[ahead].terms_ending += 1
      :retired => months[ahead].early_retirements += 1
      :withdrew => {}
    }
  }
}
