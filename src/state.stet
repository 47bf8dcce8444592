// The stored data, and the rules that every change to it has to pass.
part retirement_counts, proofs/state

import time { YearMonth }
import server/saved_state { Tx }
import server/store
import ./access { Role }
import ./calendar { Day }
import ./household { Household }
import ./policy { Policy, Targets }

// A rest lasts at least a day, so no household is retired twice on the same one.
pub data HouseholdIndexes { retires_on: store.Index<Day> }

pub HouseholdIndexes is store.Indexes<Text, Household> {
  fn add_keys(edit self, _id: Text, household: Household) {
    claim never panics
    claim terminates
    claim every day: Day {
      @retires_on.has(day) == ((old @retires_on).has(day) or household.is_retired_on(day))
    }

    days = household.retirement_days()
    for done, day in days {
      invariant every other: Day {
        @retires_on.has(other) == ((old @retires_on).has(other) or days[..done].has(other))
      }

      @retires_on.add(day)
    }
  }
}

pub data SignIns { on: Day, count: Int }

pub type State {
  // A household's key is the id of its account.
  pub households: store.Table<Text, Household, store.InMemory, HouseholdIndexes> = store.Table(),
  pub policy: Policy = Policy {},
  pub targets: Targets = Targets {},
  pub readonly last_change_on: Day = 0,

  // How often each account signed in, on the last day that it did.
  pub sign_ins: store.Table<Text, SignIns, store.Unsaved> = store.Table(),
}

pub State is store.Tables

pub fn State.new() -> State { State {} }

pub const database = saved_state.Database<State>.new()

// The panel's date. It doesn't go back if the clock does, since that would reopen a finished day.
pub fn State.today(self, now: Moment) -> Day { max(calendar.day_of(now), @last_change_on) }

// No stay begins after the panel's date, and no household holds an offer before it has rested.
spec fn State.has_valid_households(self) -> Bool {
  every id: Text {
    if @households.row(id) is some(household) { household.is_valid_on(@last_change_on) }
  }
}

pub proof fn new_state_is_valid() {
  claim State {}.has_valid_households() and State {}.is_within_limit(State {}.last_change_on)
}

// Whether the caller is a manager or an admin, and all that they've done to this row is to withdraw
// it, with a record in their own name.
fn is_recorded_withdrawal(old_row: Household?, new_row: Household?, tx: Tx, today: Day) -> Bool {
  old_row is some(earlier)
    and new_row is some(row)
    and tx.role >= Role.manager.rank
    and tx.members.get(tx.user_id) is some(account)
    and row.is_withdrawn_by(account.name, earlier, today)
}

// Whether the caller is a manager or an admin, and all that they've done to this row is to take
// back its offer.
fn is_taking_back_offer(old_row: Household?, new_row: Household?, tx: Tx, today: Day) -> Bool {
  old_row is some(earlier)
    and new_row is some(row)
    and tx.role >= Role.manager.rank
    and row.has_offer_taken_back(earlier, today)
}

pub State is saved_state.Stored {
  keeps_members = true
  keeps_jobs = true

  fn add_to_change(before: State, edit after: State, edit tx: Tx) {
    after.last_change_on = before.today(tx.now)
  }

  fn rules(before: State, after: State, edit tx: Tx) {
    // A new table won't compile until it's listed here.
    State { households, policy, targets: _, last_change_on, sign_ins: _ } = after
    today = before.today(tx.now)

    date_is_today = last_change_on == today and today >= before.last_change_on
    kept_date = tx.keeps_rule("the panel's date never goes back", date_is_today)
    proved require kept_date

    // A stay that was dropped, ended sooner or given other terms would take its rest with it.
    keeps_past = households.all_changes(before.households, (_, old_row, new_row) => {
      old_row is not some(earlier)
        or (new_row is some(row)
          and row.has_stays_of(earlier, today)
          and row.has_profiles_of(earlier, today))
    })

    kept_past = tx.keeps_rule("a household keeps its past, and its stays' terms", keeps_past)
    proved require kept_past

    joins_today = households.all_changes(before.households, (_, old_row, new_row) => {
      new_row is not some(row) or row.joins_on(today, before.policy, old_row?.stays.size else 0)
    })

    kept_joins_today = tx.keeps_rule("a stay begins today, on the terms in force", joins_today)
    proved require kept_joins_today

    offers_are_due = households.all_changes(before.households, (_, old_row, new_row) => {
      new_row?.answer_by is none
        or new_row?.answer_by == old_row?.answer_by
        or old_row?.is_eligible(today) == true
    })

    kept_offers =
      tx.keeps_rule("an offer goes to a household that's eligible today", offers_are_due)
    proved require kept_offers

    speaks_for_itself = households.all_changes(before.households, (id, old_row, new_row) => {
      id == tx.user_id
        or (old_row is some(earlier)
          and new_row is some(row)
          and row.has_choices_of(earlier, today))
        or is_recorded_withdrawal(old_row, new_row, tx, today)
        or is_taking_back_offer(old_row, new_row, tx, today)
    })

    kept_speaks_for_itself = tx.keeps_rule("only a household answers for itself", speaks_for_itself)
    proved require kept_speaks_for_itself

    // An offer that ends in any other way leaves a stay, a wait or a withdrawal.
    offers_stand = households.all_changes(before.households, (_, old_row, new_row) => {
      old_row?.has_offer(today) != true
        or new_row?.is_eligible(today) != true
        or is_taking_back_offer(old_row, new_row, tx, today)
    })

    kept_offers_stand = tx.keeps_rule("only a manager takes back an offer", offers_stand)
    proved require kept_offers_stand

    keeps_records = households.all_changes(before.households, (_, old_row, new_row) => {
      (new_row?.recorded_withdrawals else []) == (old_row?.recorded_withdrawals else [])
        or is_recorded_withdrawal(old_row, new_row, tx, today)
    })

    kept_records = tx.keeps_rule("a withdrawal's record is true, and is kept", keeps_records)
    proved require kept_records

    records_once = households.all_changes(before.households, (_, old_row, new_row) => {
      earlier = old_row else return true
      added = new_row?.recorded_withdrawals.get(earlier.recorded_withdrawals.size) else return true
      not earlier.has_recorded(added)
    })

    kept_records_once = tx.keeps_rule("a key records a household's withdrawal once", records_once)
    proved require kept_records_once

    gives_notice = households.all_changes(before.households, (_, old_row, new_row) => {
      new_row is not some(row) or row.is_rotated_fairly(old_row, today, before.policy)
    })

    kept_notice = tx.keeps_rule("a rotation gives the minimum stay and the notice", gives_notice)
    proved require kept_notice

    limit = policy.monthly_turnover_limit
    within_limit =
      after.months_with_new_retirements(before).all(month => after.retirements_in(month) <= limit)
    tx.guard_rule("no retirement takes a month past the turnover limit", within_limit)

    limit_covers_plans =
      limit >= before.policy.monthly_turnover_limit or after.fits_turnover_limit(today)
    tx.guard_rule("the turnover limit isn't lowered below what's planned", limit_covers_plans)

    // The rules above are tested on each change. These two are about every row, so they're only
    // proved: a new State meets them (`new_state_is_valid`), and every route and job keeps them.
    if not tx.skips_proof {
      proof keeps_limit(before, after, today)
      proved require if before.is_within_limit(before.last_change_on) {
        after.is_within_limit(after.last_change_on)
      }

      proved require if before.has_valid_households() { after.has_valid_households() }
    }
  }
}
