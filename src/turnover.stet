// Early retirements, and the monthly limit on them.
import error
import time { YearMonth }
import ./calendar { Day }
import ./refusals { Refusal }
import ./state { State }

// `day` is the household's first day off the panel, and the retirement counts in that day's month.
// This replaces any retirement that was planned for it.
pub fn plan(edit state: State, id: Str, today: Day, day: Day) {
  var household = error.found(state.households.get(id))
  household.plan_retirement(today, day) catch refusal { fail refusal.to_error() }
  state.households.put(id, household)
  if room_in(state, calendar.month_of(day)) < 0 { fail Refusal.over_turnover_limit.to_error() }
}

pub fn cancel(edit state: State, id: Str, today: Day) {
  var household = error.found(state.households.get(id))
  household.cancel_retirement(today) catch refusal { fail refusal.to_error() }
  state.households.put(id, household)
}

fn room_in(state: State, month: YearMonth) -> Int {
  state.policy.monthly_turnover_limit - state.retirements_in(month)
}
