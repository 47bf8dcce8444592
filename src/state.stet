// The stored data, and the rules that every change to it has to pass.
part retirement_counts, state_rules, proofs/state

import time { YearMonth }
import server/saved_state { Tx }
import server/store
import ./access { Role }
import ./calendar { Day }
import ./household { Household, RecordedWithdrawal }
import ./policy { Policy, Targets }

// A rest lasts at least a day, so no household is retired twice on the same one.
pub data HouseholdIndexes { retires_on: store.Index<Day> }

pub HouseholdIndexes is store.Indexes<Text, Household> {
  fn add_keys(edit self, _id: Text, household: Household) {
    claim never panics
    claim terminates
    claim every day: Day {
      @retires_on.has(day) == ((old @retires_on).has(day) or household.is_retired_on(day))
    }

    days = household.retirement_days()
    for done, day in days {
      invariant every other: Day {
        @retires_on.has(other) == ((old @retires_on).has(other) or days[..done].has(other))
      }

      @retires_on.add(day)
    }
  }
}

pub data SignIns { on: Day, count: Int }

pub type State {
  // A household's key is the id of its account.
  pub households: store.Table<Text, Household, store.InMemory, HouseholdIndexes> = store.Table(),
  pub policy: Policy = Policy {},
  pub targets: Targets = Targets {},
  pub readonly last_change_on: Day = 0,

  // How often each account signed in, on the last day that it did.
  pub sign_ins: store.Table<Text, SignIns, store.Unsaved> = store.Table(),
}

pub State is store.Tables

pub fn State.new() -> State { State {} }

pub const database = saved_state.Database<State>.new()

// The panel's date. It doesn't go back if the clock does, since that would reopen a finished day.
pub fn State.today(self, now: Moment) -> Day { max(calendar.day_of(now), @last_change_on) }

// No stay begins after the panel's date, and no household holds an offer before it has rested.
spec fn State.has_valid_households(self) -> Bool {
  every id: Text {
    if @households.row(id) is some(household) { household.is_valid_on(@last_change_on) }
  }
}

pub proof fn new_state_is_valid() {
  claim State {}.has_valid_households() and State {}.is_within_limit(State {}.last_change_on)
}

pub State is saved_state.Stored {
  keeps_members = true
  keeps_jobs = true

  fn add_to_change(before: State, edit after: State, edit tx: Tx) {
    after.last_change_on = before.today(tx.now)
  }

  // state_rules.stet defines each rule, and most are enforced twice. `keeps_rule` runs on every
  // change, and refuses one that breaks the rule. `proved require` never runs. It has `stet prove`
  // show that no route or job makes such a change, so a mistake is found before anyone gets a 500.
  fn rules(before: State, after: State, edit tx: Tx) {
    // A new table won't compile until it's listed here, so that its rules aren't forgotten.
    State { households: _, policy: _, targets: _, last_change_on: _, sign_ins: _ } = after
    it = Change { before, after, today: before.today(tx.now) }

    date = tx.keeps_rule("the panel's date never goes back", it.is_dated_today())
    proved require date

    past = tx.keeps_rule("a household keeps its past, and its stays' terms", it.keeps_the_past())
    proved require past

    joining = tx.keeps_rule("a stay begins today, on the terms in force", it.begins_stays_today())
    proved require joining

    offers = tx.keeps_rule("an offer goes to a household that's eligible today", it.offers_fairly())
    proved require offers

    choices = tx.keeps_rule("only a household answers for itself", it.chooses_for_nobody_else(tx))
    proved require choices

    taking_back = tx.keeps_rule("only a manager takes back an offer", it.takes_back_as_manager(tx))
    proved require taking_back

    records = tx.keeps_rule("a withdrawal's record is true, and is kept", it.keeps_true_records(tx))
    proved require records

    keys = tx.keeps_rule("a key records a household's withdrawal once", it.reuses_no_key())
    proved require keys

    notice = tx.keeps_rule("a rotation gives the minimum stay and the notice", it.rotates_fairly())
    proved require notice

    // These two only run. What's proved is the limit itself, below.
    tx.guard_rule("no retirement takes a month past the turnover limit", it.retires_within_limit())
    tx.guard_rule("the turnover limit isn't lowered below what's planned", it.limit_covers_plans())

    // These two are about every row, so they're only proved: a new State meets them
    // (`new_state_is_valid`), and every route and job keeps them.
    if not tx.skips_proof {
      proof keeps_limit(before, after, before.last_change_on, it.today)
      proved require if before.is_within_limit(before.last_change_on) {
        after.is_within_limit(after.last_change_on)
      }

      proved require if before.has_valid_households() { after.has_valid_households() }
    }
  }
}
