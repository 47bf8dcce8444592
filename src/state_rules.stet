// What each rule in `State.rules` asks of a change.
part of state

// `today` is the panel's date when the change is made.
data Change { before: read State, after: read State, today: Day }

// Whether `holds` is true of each household that was changed. It's given the id, the old row and
// the new one. The old row is none if the household was added, and the new one if it was removed.
inline fn Change.all_households(self, holds: fn(Text, Household?, Household?) -> Bool) -> Bool {
  @after.households.all_changes(@before.households, holds)
}

fn Change.is_dated_today(self) -> Bool {
  @after.last_change_on == @today and @today >= @before.last_change_on
}

// A stay that was dropped, ended sooner or given other terms would take its rest with it.
fn Change.keeps_the_past(self) -> Bool {
  @all_households((_, old_row, new_row) => {
    earlier = old_row else return true
    row = new_row else return false
    row.continues_stays_of(earlier, @today) and row.keeps_past_profiles_of(earlier, @today)
  })
}

fn Change.begins_stays_today(self) -> Bool {
  @all_households((_, old_row, new_row) => {
    row = new_row else return true
    earlier = old_row else return row.all_new_stays_begin_on(@today, @before.policy, known: 0)
    row.all_new_stays_begin_on(@today, @before.policy, known: earlier.stays.size)
  })
}

// Each new offer goes to a household that was eligible.
fn Change.offers_fairly(self) -> Bool {
  @all_households((_, old_row, new_row) => {
    row = new_row else return true
    if row.answer_by is none { return true }
    earlier = old_row else return false
    row.answer_by == earlier.answer_by or earlier.is_eligible(@today)
  })
}

fn Change.chooses_for_nobody_else(self, tx: Tx) -> Bool {
  @all_households((id, old_row, new_row) => {
    if id == tx.user_id { return true }
    earlier = old_row else return false
    row = new_row else return false
    row.made_no_choice_since(earlier, @today)
      or manager_recorded_withdrawal(earlier, row, tx, @today)
      or manager_took_back_offer(earlier, row, tx, @today)
  })
}

// An offer that ends in any other way leaves a stay, a wait or a withdrawal.
fn Change.takes_back_as_manager(self, tx: Tx) -> Bool {
  @all_households((_, old_row, new_row) => {
    earlier = old_row else return true
    row = new_row else return true
    is_back_in_line = earlier.has_offer(@today) and row.is_eligible(@today)
    not is_back_in_line or manager_took_back_offer(earlier, row, tx, @today)
  })
}

fn Change.keeps_true_records(self, tx: Tx) -> Bool {
  @all_households((_, old_row, new_row) => {
    if records_of(new_row) == records_of(old_row) { return true }
    earlier = old_row else return false
    row = new_row else return false
    manager_recorded_withdrawal(earlier, row, tx, @today)
  })
}

fn Change.reuses_no_key(self) -> Bool {
  @all_households((_, old_row, new_row) => {
    earlier = old_row else return true
    row = new_row else return true
    added = row.recorded_withdrawals.get(earlier.recorded_withdrawals.size) else return true
    not earlier.has_record_with_key_of(added)
  })
}

fn Change.rotates_fairly(self) -> Bool {
  @all_households((_, old_row, new_row) => {
    row = new_row else return true
    row.all_new_rotations_are_fair(old_row, @today, @before.policy)
  })
}

fn Change.retires_within_limit(self) -> Bool {
  limit = @after.policy.monthly_turnover_limit
  @after.months_with_new_retirements(@before).all(month => @after.retirements_in(month) <= limit)
}

fn Change.limit_covers_plans(self) -> Bool {
  @after.policy.monthly_turnover_limit >= @before.policy.monthly_turnover_limit
    or @after.fits_turnover_limit(@today)
}

fn records_of(row: Household?) -> [RecordedWithdrawal] { row?.recorded_withdrawals else [] }

// Whether the caller is a manager or an admin, and all that they've done to this row is to withdraw
// it, with a record in their own name.
fn manager_recorded_withdrawal(earlier: Household, row: Household, tx: Tx, today: Day) -> Bool {
  tx.role >= Role.manager.rank
    and tx.members.get(tx.user_id) is some(account)
    and row.was_only_withdrawn_by(account.name, earlier, today)
}

// Whether the caller is a manager or an admin, and all that they've done to this row is to take
// back its offer.
fn manager_took_back_offer(earlier: Household, row: Household, tx: Tx, today: Day) -> Bool {
  tx.role >= Role.manager.rank and row.only_lost_offer_since(earlier, today)
}
