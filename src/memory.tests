// Work that reads the whole panel mustn't keep whole households, since they wouldn't fit in memory.
import tasks
import ./forecast
import ./household { Household }
import ./invitations { balance, line_size }
import ./profile { Profile }
import ./rotation
import ./state { State }
import ./turnover

const today = 400
const one_megabyte = tasks.Limits { memory: 1 << 20 }

// Each of these 200 members has edited its profile every day. Together, their histories take
// several megabytes.
fn panel_with_long_histories() -> State {
  var state = State()
  state.policy.monthly_turnover_limit = 200
  for number in 0..200 {
    var home = Household(0, number, Profile { region: "north", size: 1, birth_year: 1940 })
    home.invite(0, state.policy)
    home.accept(0, state.policy)
    for day in 1..=today {
      home.set_profile(day, Profile { ..home.profile, size: 1 + day % 2 })
    }

    state.households.insert("{number}", home)
  }

  state
}

test "no read of the whole panel holds the members' histories in memory" {
  work = each("turnover limit", "forecast", "line", "balance", "rotation")
  var state = panel_with_long_histories()

  // Each is due to be retired, except for a rotation, which only moves members that aren't.
  if work != "rotation" {
    for number in 0..200 { turnover.plan(edit state, "{number}", today, today + 1) }
  }

  expect tasks.isolated(limits: one_megabyte, () => match work {
    "turnover limit" => state.fits_turnover_limit(today)
    "forecast" => {
      months = forecast.by_month(state, today, 60)
      months.size == 60 and months[0].early_retirements == 200
    }
    "line" => line_size(state, 1_000) == 200
    "balance" => balance(state, today).members_only.of(:region("north")) == -200
    else => rotation.plan(state, today, 100, 200).retirements.size == 100
  })
}
