// Early retirements, and the monthly limit on them.
import time { YearMonth }
import ./calendar { Day }
import ./gaps { Gaps }
import ./household { Household }
import ./one_household
import ./profile { Traits }
import ./refusals { Refusal }
import ./state { State, count_after_round, keeps_limit }

// `day` is the household's first day off the panel, and the retirement counts in that day's month.
// This replaces any retirement that was planned for it.
pub fn plan(edit state: State, id: Str, today: Day, day: Day, by_rotation: Bool = false) {
  claim if succeeds and (old state).is_within_limit(today) { state.is_within_limit(today) }

  retire(edit state, id, today, day, by_rotation)
  check_limit(state, day)
  proof keeps_limit(old state, state, today, today)
}

// This leaves the turnover limit to its caller.
fn retire(edit state: State, id: Str, today: Day, day: Day, by_rotation: Bool = false) {
  one_household.change(
    edit state,
    id,
    household => household.plan_retirement(today, day, by_rotation),
  )
}

pub fn cancel(edit state: State, id: Str, today: Day) {
  one_household.change(edit state, id, household => household.cancel_retirement(today))
}

// A withdrawal gives a planned retirement's place back, so its month may have no room for it now.
pub fn undo_withdrawal(edit state: State, id: Str, today: Day) -> Household {
  household = one_household.change(edit state, id, it => {
    it.undo_withdrawal(today)
    copy it
  })

  if household.current_stay(today) is some(stay) and stay.ending is :retired {
    check_limit(state, stay.end)
  }

  household
}

// Fails if that day's month is past the turnover limit.
fn check_limit(state: State, day: Day) {
  if room_in(state, calendar.month_of(day)) < 0 { fail Refusal.over_turnover_limit.to_error() }
}

// A member's groups may differ by the day that's looked ahead to, since a new year may begin.
data StayingMember { id: Text, seniority: (Day, Int), traits: Traits, later_traits: Traits }

// Retires, from today, the longest-serving members whom none of their groups needs. Returns their
// ids. Offers aren't counted, since they may be declined, and nor are members who are about to go.
pub fn retire_surplus(edit state: State, today: Day, limit: Size) -> List<Text> {
  claim if succeeds { retires_just(result, state, old state, today) }
  claim if succeeds and not result.is_empty() {
    state.retired_in(calendar.month_of(today)) <= state.policy.monthly_turnover_limit
  }

  later = today + state.policy.lookahead_days
  (year, later_year) = (calendar.date_of(today).year, calendar.date_of(later).year)
  var gaps = Gaps(state.targets), later_gaps = Gaps(state.targets), members = List<StayingMember>()
  for row in state.households.all() {
    household = row.value()
    stay = household.current_stay(today) else continue
    is_staying = stay.ending is :term_over and household.is_member_on(later)
    if not (is_staying and household.is_member_on(today)) { continue }

    member = StayingMember {
      id: row.key(),
      seniority: (stay.start, household.number),
      traits: household.profile.traits_in(year),
      later_traits: household.profile.traits_in(later_year),
    }

    gaps.add(member.traits)
    later_gaps.add(member.later_traits)
    members.push(member)
  }

  members.sort_by(member => member.seniority)
  room = min(limit, room_in(state, calendar.month_of(today)))
  var retired = List<Text>()
  for member in members {
    invariant retires_just(retired, state, old state, today) and retired.size <= max(room, 0)

    if retired.size >= room { break }
    if gaps.can_spare(member.traits) and later_gaps.can_spare(member.later_traits) {
      gaps.remove(member.traits)
      later_gaps.remove(member.later_traits)
      retire(edit state, member.id, today, today)
      retired.push(member.id)
    }
  }

  proof count_after_round(old state, state, retired, today)
  retired
}

// Those households leave today, and no other is changed.
spec fn retires_just(ids: [Text], after: State, before: State, today: Day) -> Bool {
  every id: Text {
    if ids.has(id) {
      after.households.row(id) is some(household)
        and before.households.row(id) is some(earlier)
        and household.is_just_retired(earlier, today)
        and household.all_new_rotations_are_fair(earlier, today, before.policy)
    } else {
      identical(after.households.row(id), before.households.row(id))
    }
  }
}

pub fn room_in(state: State, month: YearMonth) -> Int {
  state.policy.monthly_turnover_limit - state.retirements_in(month)
}
