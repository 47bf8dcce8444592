// What a rotation needs to know of the households. Whole ones wouldn't fit in memory.
import time { YearMonth }
import ./calendar { Day, month_of, months_ahead, same_day_in }
import ./household { Household }
import ./losses { Groups }
import ./policy { Policy }
import ./profile { Group, Traits }
import ./spreading { MovableMember, count_in }
import ./state { State }
import ./stay { Stay }

// A member that a rotation may move.
pub data Candidate { id: Text, seniority: (Day, Int), leaves_on: Day, member: MovableMember }

pub data Census {
  group_sizes: List<Int>,
  departures: List<List<Groups>>,  // From this month to the last that has any.
  candidates: List<Candidate>,     // The longest-serving is first.
}

pub fn Census.new(state: State, today: Day) -> Census {
  claim every month: Int {
    month < 0
      or count_in(result.departures, month)
        == departures_in(state.households.contents(), today, month)
  }

  claim are_all_candidates(result.candidates, state, today)

  year = calendar.date_of(today).year
  var numbers = Map<Group, Int>(), on_panel = List<Groups>()
  var departures = List<List<Groups>>(), candidates = List<Candidate>()

  spec rows = state.households.contents()
  spec var left = rows
  for row in state.households.all() {
    invariant every id: Text { identical(left.get(id), _rest.rows_left().get(id)) }
    invariant every month: Int {
      month < 0
        or count_in(departures, month)
          == departures_in(rows, today, month) - departures_in(left, today, month)
    }

    invariant every it in candidates { is_candidate(it, state, today) and not left.has(it.id) }
    invariant every id: Text {
      left.has(id) or not may_move(state, id, today) or candidates.any(it => it.id == id)
    }

    invariant every j in 0..candidates.size {
      every i in 0..j { candidates[i].id != candidates[j].id }
    }

    spec left = left.without(row.key())
    household = row.value()
    groups = number_groups(edit numbers, household.profile.traits_in(year))
    add_departures(edit departures, household.stays, groups, today)

    stay = household.current_stay(today) else continue
    on_panel.push(groups)
    earliest_month = earliest_month_for(stay, today, state.policy) else continue
    candidates.push(Candidate {
      id: row.key(),
      seniority: (stay.start, household.number),
      leaves_on: stay.end,
      member: MovableMember { month: months_ahead(today, stay.end), earliest_month, groups },
    })
  }

  candidates.sort_by(candidate => candidate.seniority)
  Census { group_sizes: count_each_group(on_panel, numbers.size), departures, candidates }
}

fn number_groups(edit numbers: Map<Group, Int>, traits: Traits) -> Groups {
  [
    numbers.get_or_insert(:region(traits.region), numbers.size),
    numbers.get_or_insert(:size(traits.size), numbers.size),
    numbers.get_or_insert(:age(traits.age), numbers.size),
  ]
}

fn count_each_group(households: [Groups], group_count: Size) -> List<Int> {
  var sizes = List.filled(group_count, 0)
  for groups in households {
    for group in groups { sizes[group] += 1 }
  }

  sizes
}

fn add_departures(edit departures: List<List<Groups>>, stays: [Stay], groups: Groups, today: Day) {
  claim every month: Int {
    month < 0
      or count_in(departures, month)
        == count_in(old departures, month) + stays.count(stay => departs_in(stay, today, month))
  }

  for stay in stays {
    month = months_ahead(today, stay.end)
    if month < 0 or stay.ending is :withdrew { continue }
    departures.grow_to(month + 1, [])
    departures[month].push(groups)
  }
}

// The first month that would give a member its minimum stay and its notice. It's none if the member
// has a retirement planned, or if no day before the end of its term would.
fn earliest_month_for(stay: Stay, today: Day, policy: Policy) -> Int? {
  claim every month: YearMonth {
    month >= month_of(stay.end)
      or can_move(stay, month, today, policy)
        == (result is some(first) and first <= month_of(today).months_until(month))
  }

  first_day = stay.first_rotation_day(today, policy)
  if stay.ending is not :term_over or first_day >= stay.end { return none }
  month = months_ahead(today, first_day)
  if same_day_in(month_of(first_day), stay.end) >= first_day { month } else { month + 1 }
}

// ## What the claims mean

// The departures of the month that's so many after today's.
pub spec fn departures_in(rows: SpecMap<Text, Household>, today: Day, month: Int) -> Int {
  rows.entry_list().sum(row => row.value.stays.count(stay => departs_in(stay, today, month)))
}

pub spec fn departs_in(stay: Stay, today: Day, month: Int) -> Bool {
  stay.ending is :term_over | :retired and months_ahead(today, stay.end) == month
}

// It has no retirement planned, and that month would give it its minimum stay and its notice.
pub spec fn can_move(stay: Stay, month: YearMonth, today: Day, policy: Policy) -> Bool {
  day = same_day_in(month, stay.end)
  stay.ending is :term_over
    and day - stay.start >= policy.rotation_min_stay_days
    and day - today >= policy.rotation_notice_days
}

// It has each member that may be moved once, and nobody else.
pub spec fn are_all_candidates(candidates: [Candidate], state: State, today: Day) -> Bool {
  every candidate in candidates { is_candidate(candidate, state, today) }
    and every id: Text {
      not may_move(state, id, today) or candidates.any(it => it.id == id)
    }
    and every j in 0..candidates.size {
      every i in 0..j { candidates[i].id != candidates[j].id }
    }
}

spec fn is_candidate(candidate: Candidate, state: State, today: Day) -> Bool {
  stay_of(state, candidate.id, today) is some(stay)
    and candidate.leaves_on == stay.end
    and candidate.member.month == months_ahead(today, stay.end)
    and earliest_month_for(stay, today, state.policy) == candidate.member.earliest_month
}

pub spec fn may_move(state: State, id: Str, today: Day) -> Bool {
  stay_of(state, id, today) is some(stay)
    and earliest_month_for(stay, today, state.policy) is not none
}

pub spec fn stay_of(state: State, id: Str, today: Day) -> Stay? {
  household = try state.households.row(id)
  household.current_stay(today)
}
