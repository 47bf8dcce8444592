// These tests break each rule in `State.rules` on purpose. The routes never do, so nothing else
// would notice if a rule were weakened or removed.
import ./profile { Profile }
import ./refusals { Refusal }

const a_couple = Profile { region: "north", size: 2, birth_year: 1940 }

fn member(number: Int, policy: Policy) -> Household {
  var household = Household(0, number, a_couple)
  household.invite(0, policy)
  household.accept(0, policy)
  household
}

// Ann and Bo have joined on 1970-01-01, which is today. The month's one early retirement is Bo's.
fn small_panel() -> State {
  var state = State { policy: Policy { monthly_turnover_limit: 1 } }
  for number, id in ["ann", "bo"] { state.households.insert(id, member(number, state.policy)) }
  retire(edit state, "bo", 10)
  state
}

fn retire(edit state: State, id: Str, day: Day) {
  _ = state.households.update(id, household => household.plan_retirement(0, day))
}

// Returns whether the rules let Ann make this edit.
fn is_allowed(make_edit: fn(edit State) fails Refusal) -> Bool {
  before = small_panel()
  var after = copy before, tx = saved_state.fake_tx("ann", Moment.epoch())
  make_edit(edit after)
  saved_state.run_rules(before, after, edit tx)
  tx.broken_rule is none
}

test "a household keeps its stays, and their terms" {
  expect is_allowed(_ => {})
  expect not is_allowed(state => state.households.remove("ann"))
  expect not is_allowed(state => state.households.put("ann", Household(0, 0, a_couple)))
  expect not is_allowed(state => state.households.put("ann", member(0, Policy { rest_days: 1 })))
}

test "only a household sets its profile or joins the panel" {
  single = Profile { ..a_couple, size: 1 }
  expect is_allowed(state => {
    _ = state.households.update("ann", it => it.set_profile(0, single))
  })

  expect not is_allowed(state => {
    _ = state.households.update("bo", it => it.set_profile(0, single))
  })

  expect not is_allowed(state => {
    _ = state.households.update("bo", household => {
      household.invite(999, Policy {})
      household.accept(999, Policy {})
    })
  })
}

test "no retirement takes a month past the turnover limit" {
  expect not is_allowed(state => retire(edit state, "ann", 30))
  expect is_allowed(state => retire(edit state, "ann", 31))
}

test "the turnover limit isn't lowered below what's planned" {
  expect not is_allowed(state => { state.policy.monthly_turnover_limit = 0 })
}

test "a household that's retired twice in a month counts twice" {
  var state = small_panel()
  _ = state.households.update("ann", household => {
    household.plan_retirement(0, 0)
    for today in [365, 366] {
      household.invite(today, state.policy)
      household.accept(today, Policy { rest_days: 1 })
      household.plan_retirement(today, today)
    }
  })

  expect state.retirements_in(calendar.month_of(365)) == 2
}
