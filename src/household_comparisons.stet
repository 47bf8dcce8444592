// How the store's rules compare a household's new row with its `earlier` one.
part of household

// Whether it has each of the stays that it had `earlier`, changed at most from today on.
pub fn Household.continues_stays_of(self, earlier: Household, today: Day) -> Bool {
  earlier.stays.size <= @stays.size
    and every at in 0..earlier.stays.size { @stays[at].continues(earlier.stays[at], today) }
}

// Whether it has the profile that it had `earlier` for each day of a stay before today.
pub fn Household.keeps_past_profiles_of(self, earlier: Household, today: Day) -> Bool {
  (@profile == earlier.profile and @former_profiles == earlier.former_profiles)
    or every at in 0..earlier.stays.size {
      every day in earlier.stays[at].start..min(earlier.stays[at].end, today) {
        @profile_on(day) == earlier.profile_on(day)
      }
    }
}

// Whether each stay after the first `known` ones begins today, on the policy's terms.
pub fn Household.all_new_stays_begin_on(self, today: Day, policy: Policy, known: Size) -> Bool {
  every at in known..@stays.size {
    @stays[at].start == today
      and @stays[at].term_days == policy.max_stay_days
      and @stays[at].rest_days == policy.rest_days
  }
}

// Whether it has made no choice since `earlier`: its profile is the same, and it hasn't answered an
// offer, paused, resumed, withdrawn, taken a withdrawal back or volunteered.
pub fn Household.made_no_choice_since(self, earlier: Household, today: Day) -> Bool {
  @profile == earlier.profile
    and @has_withdrawn == earlier.has_withdrawn
    and (@answer_by is not none or earlier.answer_by is none)
    and @stays.size == earlier.stays.size
    and every at in 0..@stays.size { @stays[at].has_no_choice_since(earlier.stays[at], today) }
}

// Whether it's just as its own withdrawal today would have left `earlier`, but for one more record,
// which has today's date and that name.
pub fn Household.was_only_withdrawn_by(self, name: Str, earlier: Household, today: Day) -> Bool {
  var without_record = copy self
  record = without_record.recorded_withdrawals.pop() else return false
  if earlier.has_withdrawn or record.on != today or record.by != name { return false }
  if earlier.stays.last() is some(stay) and stay.start > today { return false }

  var by_itself = copy earlier
  by_itself.withdraw(today)
  without_record == by_itself
}

// Whether it's `earlier` without its open offer, and in line again from today.
pub fn Household.only_lost_offer_since(self, earlier: Household, today: Day) -> Bool {
  earlier.has_offer(today) and self == Household { ..earlier, answer_by: none, waits_until: today }
}

// Whether each retirement that a rotation has planned since `earlier` gives it the policy's minimum
// stay and notice. One that an undo brings back had those when it was planned.
pub fn Household.all_new_rotations_are_fair(
  self,
  earlier: Household?,
  today: Day,
  policy: Policy,
) -> Bool {
  every at, stay in @stays {
    not stay.by_rotation
      or (earlier?.stays.get(at) is some(was) and was.by_rotation and was.end == stay.end)
      or earlier?.stays.get(at)?.is_withdrawal_of(stay, today) == true
      or (stay.end - stay.start >= policy.rotation_min_stay_days
        and stay.end - today >= policy.rotation_notice_days)
  }
}
