// What a rotation needs to know of the households. Whole ones wouldn't fit in memory.
import ./calendar { Day, months_ahead, same_day_in }
import ./losses { Groups }
import ./policy { Policy }
import ./profile { Group, Traits }
import ./spreading { Member }
import ./state { State }
import ./stay { Stay }

// A member that a rotation may move.
pub data Candidate { id: Text, seniority: (Day, Int), leaves_on: Day, member: Member }

pub data Census {
  group_sizes: List<Int>,
  departures: List<List<Groups>>,  // From this month to the last that has any.
  candidates: List<Candidate>,     // The longest-serving is first.
}

pub fn Census.new(state: State, today: Day) -> Census {
  year = calendar.date_of(today).year
  var numbers = Map<Group, Int>(), on_panel = List<Groups>()
  var departures = List<List<Groups>>(), candidates = List<Candidate>()
  for row in state.households.all() {
    household = row.value()
    groups = number_groups(edit numbers, household.profile.traits_in(year))
    add_departures(edit departures, household.stays, groups, today)

    stay = household.current_stay(today) else continue
    on_panel.push(groups)
    earliest_month = earliest_month_for(stay, today, state.policy) else continue
    candidates.push(Candidate {
      id: row.key(),
      seniority: (stay.start, household.number),
      leaves_on: stay.end,
      member: Member { month: months_ahead(today, stay.end), earliest_month, groups },
    })
  }

  candidates.sort_by(candidate => candidate.seniority)
  Census { group_sizes: count_each_group(on_panel, numbers.size), departures, candidates }
}

fn number_groups(edit numbers: Map<Group, Int>, traits: Traits) -> Groups {
  [
    numbers.get_or_insert(:region(traits.region), numbers.size),
    numbers.get_or_insert(:size(traits.size), numbers.size),
    numbers.get_or_insert(:age(traits.age), numbers.size),
  ]
}

fn count_each_group(households: [Groups], group_count: Size) -> List<Int> {
  var sizes = List.filled(group_count, 0)
  for groups in households {
    for group in groups { sizes[group] += 1 }
  }

  sizes
}

fn add_departures(edit departures: List<List<Groups>>, stays: [Stay], groups: Groups, today: Day) {
  for stay in stays {
    month = months_ahead(today, stay.end)
    if month < 0 or stay.ending is :withdrew { continue }
    departures.grow_to(month + 1, [])
    departures[month].push(groups)
  }
}

// The first month that would give a member its minimum stay and its notice. It's none if the member
// has a retirement planned, or if no day before the end of its term would.
fn earliest_month_for(stay: Stay, today: Day, policy: Policy) -> Int? {
  first_day = stay.first_rotation_day(today, policy)
  if stay.ending is not :term_over or first_day >= stay.end { return none }
  month = months_ahead(today, first_day)
  if same_day_in(month, today, stay.end) >= first_day { month } else { month + 1 }
}
