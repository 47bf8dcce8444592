// Lemmas on what the store's rules mean for one household.
part of household

// What the store's rules ask of a changed row is enough for analysts to see the same for each day
// that has ended, and for no rest to be cut short.
pub proof fn rules_keep_the_past(earlier: Household, later: Household, today: Day, policy: Policy) {
  require later.continues_stays_of(earlier, today), later.keeps_past_profiles_of(earlier, today)
  require later.all_new_stays_begin_on(today, policy, earlier.stays.size)

  claim every day: Day {
    if day < today { later.is_member_on(day) == earlier.is_member_on(day) }
  }

  claim every day: Day {
    if day < today and earlier.is_member_on(day) {
      later.profile_on(day) == earlier.profile_on(day)
    }
  }

  claim every at, stay in earlier.stays {
    later.stays[at].rested_on() >= min(stay.end, today) + stay.rest_days
  }
}

// A new row isn't in the membership of any day that has ended.
pub proof fn newcomer_has_no_past(household: Household, today: Day, policy: Policy) {
  require household.all_new_stays_begin_on(today, policy, 0)

  claim every day: Day { day >= today or not household.is_member_on(day) }
}

// So the gaps never count one household as both a member and an offer.
pub proof fn invitee_is_no_member(household: Household, today: Day, day: Day) {
  require household.is_valid_on(today), today <= day

  claim not (household.has_offer(today) and household.is_member_on(day))
}
