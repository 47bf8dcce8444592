// These tests break each rule in `State.rules` on purpose. The routes never do, so nothing else
// would notice if a rule were weakened or removed.
import ./profile { Profile }

// Returns whether the rules allow this edit of a State in which Ann's household is waiting.
fn is_allowed(make_edit: fn(edit State)) -> Bool {
  var before = State {}
  profile = Profile { region: "north", size: 2, birth_year: 1940 }
  before.households.insert("ann", Household(0, 0, profile))

  var after = copy before, tx = saved_state.fake_tx("ann", Moment.epoch())
  make_edit(edit after)
  saved_state.run_rules(before, after, edit tx)
  tx.broken_rule is none
}

test "a household's history is never removed" {
  expect is_allowed(_ => {})
  expect not is_allowed(state => state.households.remove("ann"))
}
