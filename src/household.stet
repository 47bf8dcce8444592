// One household, and all that has happened to it. Every method that changes it is given today's
// date, and leaves the days before that as they were.
part household_comparisons, proofs/household

import server/store
import ./calendar { Day }
import ./policy { Policy }
import ./profile { Profile }
import ./refusals { Refusal }
import ./stay { Stay }

pub type Status = waiting | invited | member | paused | resting | withdrawn

// A profile that was replaced on the day `until`.
data FormerProfile { profile: Profile, until: Day }

// Either the household asked to leave, or it no longer exists.
pub type WithdrawalReason = asked | gone

// A withdrawal that a manager made for a household. `by` is the name of the manager's account.
pub data RecordedWithdrawal {
  on: Day,
  reason: WithdrawalReason,
  by: Text,
  key_hash: [u8; 32]? = none,  // Of the request's idempotency key, which may be long.
}

pub type Household {
  pub readonly number: Int,  // Households are numbered in the order that they registered.
  pub readonly profile: Profile,
  former_profiles: List<FormerProfile> = [],  // The oldest is first.
  pub readonly stays: List<Stay> = [],
  pub readonly answer_by: Day? = none,  // The last day of its latest offer, unless it has answered.
  has_withdrawn: Bool = false,
  pub readonly recorded_withdrawals: List<RecordedWithdrawal> = [],  // The oldest is first.
  waits_until: Day,  // It isn't invited before this, even if it has rested.
}
  // No household returns before its rest is over.
  // allow(slow-guard): a household has few stays, since each takes an invitation and a rest.
  claim every later in 0..@stays.size {
    every earlier in 0..later {
      @stays[later].start - @stays[earlier].end >= @stays[earlier].rest_days
    }
  }

pub Household is store.Row

pub fn Household.new(today: Day, number: Int, take profile: Profile) -> Household {
  Household { number, profile, waits_until: today }
}

// ## Where it stands

pub fn Household.status(self, today: Day) -> Status {
  if @has_withdrawn { return :withdrawn }
  if @is_member_on(today) { return :member }
  if @current_stay(today) is not none { return :paused }
  if @has_offer(today) { return :invited }
  if @is_eligible(today) { :waiting } else { :resting }
}

// Whether it's in the valid membership of that day.
pub fn Household.is_member_on(self, day: Day) -> Bool {
  claim if result {
    any stay in @stays { stay.start <= day < stay.end <= stay.start + stay.term_days }
  }

  @stays.any(stay => stay.covers(day) and not stay.is_paused_on(day))
}

// The stay that it's serving today, even if it's paused.
pub fn Household.current_stay(self, today: Day) -> read Stay? {
  stay = try @stays.last()
  if stay.covers(today) { stay } else { none }
}

pub fn Household.has_offer(self, today: Day) -> Bool { @answer_by is some(last) and today <= last }

fn Household.has_rested(self, today: Day) -> Bool { @stays.all(stay => stay.rested_on() <= today) }

// The day that it joined the line for an invitation, or will.
pub fn Household.available_on(self) -> Int {
  if @stays.last() is some(stay) { max(stay.rested_on(), @waits_until) } else { @waits_until }
}

// Of two households that would help as much, the one with the lower place is invited.
pub fn Household.place_in_line(self) -> (Int, Int) { (@available_on(), @number) }

pub fn Household.is_eligible(self, today: Day) -> Bool {
  not @has_withdrawn and @has_rested(today) and @waits_until <= today and not @has_offer(today)
}

pub fn Household.profile_on(self, day: Day) -> read Profile {
  former = @former_profiles.first_where(former => day < former.until) else return @profile
  former.profile
}

// The first day off the panel of each early retirement, whether it's past or planned.
pub fn Household.retirement_days(self) -> List<Day> {
  claim every day: Day { result.has(day) == @is_retired_on(day) }

  @stays.filter_map(stay => if stay.ending is :retired { some(stay.end) } else { none })
}

// Whether it has a record that the same manager made under the same key.
pub fn Household.has_record_with_key_of(self, record: RecordedWithdrawal) -> Bool {
  record.key_hash is not none
    and @recorded_withdrawals.any(it => it.by == record.by and it.key_hash == record.key_hash)
}

// ## What it does, and what is done to it

pub fn Household.set_profile(edit self, today: Day, take profile: Profile) {
  claim @profile == old profile and identical(@stays, old @stays)
  claim @keeps_past_profiles_of(old self, today)

  // A profile is only kept if it ended a day of a stay, so that other edits don't grow the row.
  has_served = @stays.any(stay => {
    served_until = min(stay.end, today)
    stay.start < served_until and @former_profiles.all(former => former.until < served_until)
  })

  if profile != @profile and has_served {
    @former_profiles.push(FormerProfile { profile: @profile, until: today })
  }

  @profile = profile
}

pub fn Household.invite(edit self, today: Day, policy: Policy) {
  claim succeeds == (old self).is_eligible(today)
  claim @differs_only_in_offer(old self) and (fails or @has_offer(today))
  claim @has_same_past(old self, today)

  // An offer never goes to a household that has withdrawn, is on the panel or is resting.
  claim if succeeds { not @has_withdrawn }
  claim if succeeds {
    every stay in @stays { today - stay.end >= stay.rest_days }
  }

  if not @is_eligible(today) { fail Refusal.not_eligible }
  last_day = today + policy.offer_days
  @answer_by = last_day
  @waits_until = last_day + 1 + policy.reinvite_days  // in case it never answers
}

pub fn Household.accept(edit self, today: Day, policy: Policy) {
  claim @has_same_past(old self, today)
  claim succeeds == (old self).has_offer(today)
  claim if succeeds {
    every day: Day {
      if today <= day < today + policy.max_stay_days { @is_member_on(day) }
    }
  }

  claim if succeeds {
    @stays.last() is some(stay)
      and stay.start == today
      and stay.term_days == policy.max_stay_days
      and stay.rest_days == policy.rest_days
  }

  if not @has_offer(today) { fail Refusal.no_offer }
  if not @has_rested(today) { panic("an offer is only made after the rest is over") }
  @stays.push(Stay(today, policy.max_stay_days, policy.rest_days))
  @answer_by = none
  @waits_until = today
}

pub fn Household.decline(edit self, today: Day, policy: Policy) {
  claim @has_same_past(old self, today)

  if not @has_offer(today) { fail Refusal.no_offer }
  @answer_by = none
  @waits_until = today + policy.reinvite_days
}

// Ends its offer by the firm's choice. It hasn't declined, so it has no wait.
pub fn Household.take_back_offer(edit self, today: Day) {
  claim succeeds == (old self).has_offer(today)
  claim @differs_only_in_offer(old self) and (succeeds or self == old self)
  claim every day: Day { day < today or not @has_offer(day) }

  // An offer only goes to a household that's in the pool and has rested.
  claim if succeeds and not @has_withdrawn and @has_rested(today) {
    @status(today) is :waiting and @available_on() == today
  }

  if not @has_offer(today) { fail Refusal.no_offer }
  @answer_by = none
  @waits_until = today
}

// Without `until`, it's away until it resumes. A pause doesn't lengthen the term.
pub fn Household.pause(edit self, today: Day, until: Day?) {
  claim @has_same_past(old self, today)
  claim if succeeds {
    every day: Day {
      if today <= day and (until is not some(back) or day < back) { not @is_member_on(day) }
    }
  }

  stay_end = @current_stay(today)?.term_end() else fail Refusal.not_on_panel
  if until is some(day) and day <= today { fail Refusal.bad_date }
  @stays[@stays.size - 1].pause_until(today, until else stay_end)
}

pub fn Household.resume(edit self, today: Day) {
  claim @has_same_past(old self, today)
  claim if succeeds { @is_member_on(today) }

  if @status(today) is not :paused { fail Refusal.not_paused }
  @stays[@stays.size - 1].pause_until(today, today)
}

// Leaves the panel and the pool. Nothing can refuse this.
pub fn Household.withdraw(edit self, today: Day) {
  // Every stored household meets this, since it `is_valid_on` the panel's date.
  require @stays.last() is not some(stay) or stay.start <= today

  claim never panics
  claim @has_same_past(old self, today)
  claim every day: Day {
    not @has_offer(day) and not @is_eligible(day) and (day < today or not @is_member_on(day))
  }

  claim if (old self).current_stay(today) is some(running) {
    @was_withdrawn_from(running, today)
  } else {
    @stays == old @stays
  }

  if @current_stay(today) is not none { @stays[@stays.size - 1].withdraw(today) }
  @answer_by = none
  @has_withdrawn = true
}

// Withdraws it on a manager's word, and keeps the record.
pub fn Household.record_withdrawal(edit self, take record: RecordedWithdrawal) {
  require @stays.last() is not some(stay) or stay.start <= record.on

  claim never panics
  claim (old self).has_withdrawn
    or @was_only_withdrawn_by((old record).by, old self, (old record).on)
  claim @recorded_withdrawals == old @recorded_withdrawals + [old record]

  @withdraw(record.on)
  @recorded_withdrawals.push(record)
}

// Goes on with the stay that a withdrawal ended today. That may bring back a planned retirement,
// and this leaves the turnover limit to its caller.
pub fn Household.undo_withdrawal(edit self, today: Day) {
  claim @has_same_past(old self, today)
  claim if succeeds {
    self == Household { ..old self, stays: @stays, has_withdrawn: false }
      and @current_stay(today) is some(stay)
      and (old self).was_withdrawn_from(stay, today)
  } else {
    self == old self
  }

  // Any stay that a withdrawal ended today can be had back.
  claim every running: Stay {
    if (old self).was_withdrawn_from(running, today) { succeeds }
  }

  if @stays.is_empty() { fail Refusal.nothing_to_undo }
  @stays[@stays.size - 1].undo_withdrawal(today)
  @has_withdrawn = false
}

// Returns to the pool after a withdrawal, at the back of the line. Any rest still has to be served.
pub fn Household.volunteer(edit self, today: Day) {
  claim @has_same_past(old self, today)

  if not @has_withdrawn { fail Refusal.not_withdrawn }
  @has_withdrawn = false
  @waits_until = max(@waits_until, today)
}

pub fn Household.plan_retirement(edit self, today: Day, day: Day, by_rotation: Bool = false) {
  claim if succeeds and day == today { @is_just_retired(old self, today) }
  claim @has_same_past(old self, today)

  term_end = @current_stay(today)?.term_end() else fail Refusal.not_on_panel
  if not (today <= day < term_end) { fail Refusal.bad_date }
  @stays[@stays.size - 1].end_on(day, :retired, by_rotation)
}

// A retirement that has taken effect can't be undone.
pub fn Household.cancel_retirement(edit self, today: Day) {
  claim @has_same_past(old self, today)

  stay = @current_stay(today) else fail Refusal.no_retirement
  if stay.ending is not :retired { fail Refusal.no_retirement }
  @stays[@stays.size - 1].end_on(stay.term_end(), :term_over)
}

// ## What the claims mean

pub spec fn Household.is_retired_on(self, day: Int) -> Bool {
  any stay in @stays { stay.ending is :retired and stay.end == day }
}

// True of every stored household on the panel's date, and so on any later day.
pub spec fn Household.is_valid_on(self, today: Day) -> Bool {
  every stay in @stays {
    stay.start <= today and (@answer_by is none or stay.rested_on() <= today)
  }
}

pub spec fn Household.differs_only_in_offer(self, earlier: Household) -> Bool {
  identical(self, Household { ..earlier, answer_by: @answer_by, waits_until: @waits_until })
}

// It's `earlier`, but for when and why the stay that it's serving today is going to end.
pub spec fn Household.differs_only_in_end(self, earlier: Household, today: Day) -> Bool {
  identical(self, Household { ..earlier, stays: @stays })
    and @current_stay(today) is some(stay)
    and earlier.current_stay(today) is some(was)
    and stay.differs_only_in_end(was)
    and identical(@stays, earlier.stays.with_item_at(earlier.stays.size - 1, stay))
}

// It's `earlier`, but its stay has been ended today by an early retirement.
pub spec fn Household.is_just_retired(self, earlier: Household, today: Day) -> Bool {
  identical(self, Household { ..earlier, stays: @stays })
    and @made_no_choice_since(earlier, today)
    and (@is_valid_on(today) or not earlier.is_valid_on(today))
    and @continues_stays_of(earlier, today)
    and @current_stay(today) is none
    and @is_retired_on(today)
    and every day: Day {
      day == today or not @is_retired_on(day) or earlier.is_retired_on(day)
    }
}

spec fn Household.was_withdrawn_from(self, running: Stay, day: Day) -> Bool {
  @stays.last() is some(stay) and stay.is_withdrawal_of(running, day)
}

// Analysts see the same for each day before today.
spec fn Household.has_same_past(self, before: Household, today: Day) -> Bool {
  every day: Day {
    if day < today {
      @is_member_on(day) == before.is_member_on(day) and @profile_on(day) == before.profile_on(day)
    }
  }
}
