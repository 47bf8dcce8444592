// These tests break each rule in `State.rules` on purpose. The routes never do, so nothing else
// would notice if a rule were weakened or removed.
import server/members
import ./household { RecordedWithdrawal }
import ./profile { Profile }
import ./refusals { Refusal }

const a_couple = Profile { region: "north", size: 2, birth_year: 1940 }

fn join(edit household: Household, day: Day, policy: Policy) {
  household.invite(day, policy)
  household.accept(day, policy)
}

fn member(number: Int, policy: Policy) -> Household {
  var household = Household(0, number, a_couple)
  join(edit household, 0, policy)
  household
}

// Ann and Bo have joined on 1970-01-01, which is today. The month's one early retirement is Bo's.
fn small_panel() -> State {
  var state = State { policy: Policy { monthly_turnover_limit: 1 } }
  for number, id in ["ann", "bo"] { state.households.insert(id, member(number, state.policy)) }
  retire(edit state, "bo", 10)
  state
}

fn retire(edit state: State, id: Str, day: Day) {
  _ = state.households.update(id, household => household.plan_retirement(0, day))
}

// Ann makes a change to the small panel on the day `today`, once `prepare` has edited it. Returns
// the rule that her change breaks, or "" if it breaks none. With another `role`, it's Mia's change.
fn broken_rule(
  change: fn(edit State) fails Refusal,
  today: Day = 0,
  prepare: fn(edit State) fails Refusal = leave_alone,
  role: Role = :household,
) -> Text {
  var before = small_panel()
  prepare(edit before)
  var after = copy before
  var tx = saved_state.fake_tx("ann", calendar.date_of(today).start_of_day(), role.rank)
  if role is not :household {
    mia = members.add_account(edit tx, "mia", members.no_password(), database)
    saved_state.act_as(edit tx, mia.id)
  }

  change(edit after)
  saved_state.run_rules(before, after, edit tx)
  tx.broken_rule?.text() else ""
}

fn leave_alone(edit _state: State) {}

fn edit_household(edit state: State, id: Str, change: fn(edit Household) fails Refusal) {
  expect state.households.update(id, change)
}

const keeps_past = "a household keeps its past, and its stays' terms"
const single = Profile { ..a_couple, size: 1 }

test "a household keeps its stays, and their terms" {
  expect broken_rule(_ => {}) == ""
  expect broken_rule(state => state.households.remove("ann")) == keeps_past
  for other in [
    Household(0, 0, a_couple),
    member(0, Policy { rest_days: 1 }),
    member(0, Policy { max_stay_days: 731 }),
  ] {
    expect broken_rule(state => state.households.put("ann", other)) == keeps_past
  }
}

test "an action can be dated today, and not yesterday" {
  (action, day) = (each("withdraw", "retire", "pause", "resume", "move"), each(39, 40))
  broken = broken_rule(
    state => edit_household(edit state, "ann", ann => match action {
      "withdraw" => ann.withdraw(day)
      "retire" => ann.plan_retirement(day, day)
      "pause" => ann.pause(day, none)
      "resume" => ann.resume(day)
      else => ann.set_profile(day, single)
    }),
    today: 40,
    prepare: state => if action == "resume" {
      edit_household(edit state, "ann", ann => ann.pause(5, none))
    },
  )

  expect broken == if day == 40 { "" } else { keeps_past }
}

test "a stay that has ended can't be lengthened, or given another ending" {
  cancel = broken_rule(state => edit_household(edit state, "bo", bo => bo.cancel_retirement(9)), 10)
  expect cancel == keeps_past

  // Once Ann has been retired, calling that a withdrawal would give the month's place back.
  var withdrawn = member(0, Policy {})
  withdrawn.withdraw(40)
  for today in [39, 40] {
    broken = broken_rule(
      state => state.households.put("ann", withdrawn),
      today,
      prepare: state => retire(edit state, "ann", 40),
    )

    expect broken == if today == 39 { "" } else { keeps_past }
  }
}

test "a stay begins today, on the terms in force" {
  (day, policy) = each(
    (2_000, Policy {}),
    (1_999, Policy {}),
    (2_001, Policy {}),
    (2_000, Policy { max_stay_days: 731 }),
    (2_000, Policy { rest_days: 364 }),
  )

  broken = broken_rule(
    state => edit_household(edit state, "ann", ann => join(edit ann, day, policy)),
    2_000,
  )
  is_fair = day == 2_000 and policy == Policy {}
  expect broken == if is_fair { "" } else { "a stay begins today, on the terms in force" }
}

test "a new household can't bring a past with it" {
  broken = broken_rule(
    state => state.households.insert("ann", member(0, Policy {})),
    today: 1,
    prepare: state => state.households.remove("ann"),
  )

  expect broken == "a stay begins today, on the terms in force"
}

test "an offer goes to a household that's eligible today" {
  // Ann's rest ends on day 1,095.
  today = each(1_094, 1_095)
  broken = broken_rule(
    state => edit_household(edit state, "ann", ann => ann.invite(1_095, Policy {})),
    today,
  )
  expect broken
    == if today == 1_095 { "" } else { "an offer goes to a household that's eligible today" }
}

test "a clock that's set back doesn't let an action be dated earlier" {
  day = each(39, 40)
  broken = broken_rule(
    state => edit_household(edit state, "ann", ann => ann.withdraw(day)),
    today: 39,
    prepare: state => { state.last_change_on = 40 },
  )

  expect broken == if day == 40 { "" } else { keeps_past }
}

test "only a household answers for itself" {
  (id, role) = (each("ann", "bo"), each(Role.all))
  action = each("move", "accept", "decline", "withdraw", "volunteer", "pause", "resume")
  broken = broken_rule(
    state => edit_household(edit state, id, household => match action {
      "move" => household.set_profile(2_000, single)
      "accept" => household.accept(2_000, Policy {})
      "decline" => household.decline(2_000, Policy {})
      "withdraw" => household.withdraw(2_000)
      "volunteer" => household.volunteer(2_000)
      "pause" => household.pause(2_000, none)
      else => household.resume(2_000)
    }),
    today: 2_000,
    prepare: state => edit_household(edit state, id, household => {
      household.invite(1_999, Policy {})
      if action == "volunteer" { household.withdraw(1_999) }
      if action is "pause" | "resume" { household.accept(1_999, Policy {}) }
      if action == "resume" { household.pause(1_999, none) }
    }),
    role: role,
  )

  is_own = id == "ann" and role is :household
  expect broken == if is_own { "" } else { "only a household answers for itself" }
}

test "nobody else can register a household" {
  broken = broken_rule(
    state => state.households.insert("cy", Household(0, 2, a_couple)),
    role: each(Role.all),
  )
  expect broken == "only a household answers for itself"
}

const by_mia = RecordedWithdrawal { on: 5, reason: :asked, by: "mia" }
const keeps_records = "a withdrawal's record is true, and is kept"

fn record_anns_withdrawal(edit state: State) {
  _ = state.households.update("ann", ann => ann.record_withdrawal(by_mia))
}

test "only a manager or an admin can record a withdrawal" {
  role = each(Role.all)
  expect broken_rule(record_anns_withdrawal, today: 5, role: role) == match role {
    :household => keeps_records
    :analyst => "only a household answers for itself"
    :manager | :admin => ""
  }
}

test "a recorded withdrawal has today's date and its manager's name, and does nothing else" {
  slip = each("name", "date", "twice", "move", "retire", "volunteer")
  broken = broken_rule(
    state => edit_household(edit state, "ann", ann => {
      var record = copy by_mia
      match slip {
        "name" => record.by = "root"
        "date" => record.on = 6
        "twice" => ann.record_withdrawal(record)
        "move" => ann.set_profile(5, single)
        "retire" => ann.plan_retirement(5, 5)
        else => {}
      }

      ann.record_withdrawal(record)
      if slip == "volunteer" { ann.volunteer(5) }
    }),
    today: 5,
    role: :manager,
  )

  expect broken == "only a household answers for itself"
}

test "nobody can remove, change or repeat the record of a withdrawal" {
  records: List<RecordedWithdrawal> = each(
    [],
    [RecordedWithdrawal { ..by_mia, reason: :gone }],
    [RecordedWithdrawal { ..by_mia, by: "root" }],
    [by_mia, by_mia],
  )

  var ann = member(0, Policy {})
  ann.withdraw(5)
  for record in records { ann.record_withdrawal(record) }
  broken = broken_rule(
    state => state.households.put("ann", ann),
    today: 5,
    prepare: record_anns_withdrawal,
    role: each(Role.all),
  )

  expect broken == keeps_records
}

test "a key records a household's withdrawal once" {
  first = RecordedWithdrawal { ..by_mia, by: each("mia", "root"), key_hash: [1; 32] }
  second = RecordedWithdrawal { ..by_mia, key_hash: each(none, some([1; 32]), some([2; 32])) }
  broken = broken_rule(
    state => edit_household(edit state, "ann", ann => ann.record_withdrawal(second)),
    today: 5,
    prepare: state => edit_household(edit state, "ann", ann => {
      for record in [first, by_mia] {
        ann.record_withdrawal(record)
        ann.undo_withdrawal(5)
      }
    }),
    role: :manager,
  )

  expect broken == if first == second { "a key records a household's withdrawal once" } else { "" }
}

// Ann has rested by then.
fn invite_ann(edit state: State) {
  edit_household(edit state, "ann", ann => ann.invite(2_000, Policy {}))
}

test "only a manager or an admin can take back an offer" {
  role = each(Role.all)
  broken = broken_rule(
    state => edit_household(edit state, "ann", ann => ann.take_back_offer(2_001)),
    today: 2_001,
    prepare: invite_ann,
    role: role,
  )

  expect broken == match role {
    :household => "only a manager takes back an offer"
    :analyst => "only a household answers for itself"
    :manager | :admin => ""
  }
}

test "an offer is only taken back while it's open, from today, and with no other change" {
  slip = each("lapsed", "sooner", "later", "move", "withdraw")
  broken = broken_rule(
    state => edit_household(edit state, "ann", ann => {
      // A lapsed offer is refused, but ending a fresh one leaves the same row.
      if slip == "lapsed" { ann.invite(3_000, Policy {}) }
      ann.take_back_offer(match slip {
        "lapsed" => 3_000
        "sooner" => 2_000
        "later" => 2_002
        else => 2_001
      })

      if slip == "move" { ann.set_profile(2_001, single) }
      if slip == "withdraw" { ann.withdraw(2_001) }
    }),
    today: if slip == "lapsed" { 3_000 } else { 2_001 },
    prepare: invite_ann,
    role: :manager,
  )

  expect broken == "only a household answers for itself"
}

const gives_notice = "a rotation gives the minimum stay and the notice"

test "a rotation's retirement needs the minimum stay and the notice, and one by hand doesn't" {
  (today, first_day) = each((0, 180), (200, 230))
  (day, by_rotation) = (first_day - each(0, 1), each(false, true))
  broken = broken_rule(
    state => edit_household(edit state, "ann", ann => ann.plan_retirement(today, day, by_rotation)),
    today: today,
  )

  expect broken == if by_rotation and day < first_day { gives_notice } else { "" }
}

test "a household can pause or withdraw on the eve of a rotation's retirement" {
  withdraws = each(false, true)
  broken = broken_rule(
    state => edit_household(edit state, "ann", ann => {
      if withdraws { ann.withdraw(199) } else { ann.pause(199, none) }
    }),
    today: 199,
    prepare: state => edit_household(
      edit state,
      "ann",
      ann => ann.plan_retirement(0, 200, by_rotation: true),
    ),
  )

  expect broken == ""
}

// The rotation's retirement is nearer than its notice by now.
test "a withdrawal can be taken back on its day, and not the next" {
  (today, by_rotation) = (each(199, 200), each(false, true))
  broken = broken_rule(
    state => edit_household(edit state, "ann", ann => ann.undo_withdrawal(199)),
    today,
    prepare: state => edit_household(edit state, "ann", ann => {
      if by_rotation { ann.plan_retirement(0, 210, by_rotation) }
      ann.withdraw(199)
    }),
  )

  expect broken == if today == 199 { "" } else { keeps_past }
}

test "an undo can't change a stay's pause, its end, or who planned that" {
  slip = each("none", "pause", "end", "rotation")
  var ann = member(0, Policy {})
  if slip != "pause" { ann.pause(5, 9) }
  ann.plan_retirement(5, if slip == "end" { 201 } else { 200 }, by_rotation: slip == "rotation")
  broken = broken_rule(
    state => state.households.put("ann", ann),
    today: 5,
    prepare: state => edit_household(edit state, "ann", household => {
      household.pause(5, 9)
      household.plan_retirement(5, 200)
      household.withdraw(5)
    }),
  )

  expect broken == if slip == "none" { "" } else { keeps_past }
}

test "only a household takes back its withdrawal, even if it has volunteered since" {
  (id, role, volunteers) = (each("ann", "bo"), each(Role.all), each(false, true))
  broken = broken_rule(
    state => edit_household(edit state, id, household => household.undo_withdrawal(0)),
    prepare: state => edit_household(edit state, id, household => {
      household.withdraw(0)
      if volunteers { household.volunteer(0) }
    }),
    role: role,
  )

  is_own = id == "ann" and role is :household
  expect broken == if is_own { "" } else { "only a household answers for itself" }
}

test "no retirement takes a month past the turnover limit" {
  rule = "no retirement takes a month past the turnover limit"
  expect broken_rule(state => retire(edit state, "ann", 30)) == rule
  expect broken_rule(state => retire(edit state, "ann", 31)) == ""
}

test "the turnover limit isn't lowered below what's planned" {
  rule = "the turnover limit isn't lowered below what's planned"
  expect broken_rule(state => { state.policy.monthly_turnover_limit = 0 }) == rule
}

test "a household that's retired twice in a month counts twice" {
  var state = small_panel()
  _ = state.households.update("ann", household => {
    household.plan_retirement(0, 0)
    for today in [365, 366] {
      household.invite(today, state.policy)
      household.accept(today, Policy { rest_days: 1 })
      household.plan_retirement(today, today)
    }
  })

  expect state.retirements_in(calendar.month_of(365)) == 2
}
