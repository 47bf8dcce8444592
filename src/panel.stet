// What's done to the panel as a whole.
import server/saved_state { Tx }
import ./calendar { Day }
import ./gaps { Gaps }
import ./household { Household }
import ./profile { Group, Traits }
import ./selection
import ./state { State }

// Other writers wait for a change, so one round changes at most this many households.
pub const max_round = 5_000

// The gaps that invitations have to fill. Members count if they'll still be on the panel on
// `counted_on`, and an unanswered offer counts as a filled place.
pub data Balance { counted_on: Day, members_only: Gaps, with_offers: Gaps }

pub fn balance(state: State, today: Day) -> Balance {
  claim result.counted_on == today + state.policy.lookahead_days
  claim every group: Group {
    result.members_only.of(group)
      == state.targets.of(group) - members_in(state.households.contents(), result.counted_on, group)
  }

  claim every group: Group {
    result.with_offers.of(group)
      == result.members_only.of(group)
        - offers_in(state.households.contents(), today, result.counted_on, group)
  }

  counted_on = today + state.policy.lookahead_days
  year = calendar.date_of(counted_on).year
  var members_only = Gaps(state.targets), offers = List<Traits>()
  spec rows = state.households.contents()
  spec var left = rows
  for row in state.households.all() {
    invariant every id: Text { identical(left.get(id), _rest.rows_left().get(id)) }
    invariant every group: Group {
      members_only.of(group)
        == state.targets.of(group)
          - members_in(rows, counted_on, group)
          + members_in(left, counted_on, group)
    }

    invariant every group: Group {
      offers.count(traits => traits.is_in(group))
        == offers_in(rows, today, counted_on, group) - offers_in(left, today, counted_on, group)
    }

    household = row.value()
    if household.is_member_on(counted_on) { members_only.add(household.profile.traits_in(year)) }
    if household.has_offer(today) { offers.push(household.profile.traits_in(year)) }
    spec left = left.without(row.key())
  }

  var with_offers = copy members_only
  for done, traits in offers {
    invariant every group: Group {
      with_offers.of(group) == members_only.of(group) - offers[..done].count(it => it.is_in(group))
    }

    with_offers.add(traits)
  }

  Balance { counted_on, members_only, with_offers }
}

spec fn members_in(rows: SpecMap<Text, Household>, day: Day, group: Group) -> Int {
  rows.entry_list()
    .count(row => row.value.is_member_on(day) and traits_on(row.value, day).is_in(group))
}

spec fn offers_in(rows: SpecMap<Text, Household>, today: Day, day: Day, group: Group) -> Int {
  rows.entry_list()
    .count(row => row.value.has_offer(today) and traits_on(row.value, day).is_in(group))
}

spec fn traits_on(household: Household, day: Day) -> Traits {
  household.profile.traits_in(calendar.date_of(day).year)
}

data Candidate { id: Text, place_in_line: (Int, Int), traits: Traits }

// Makes offers until nobody who's eligible would reduce the shortfall, or `limit` is reached.
// Returns the households' ids in the order that they were chosen.
pub fn invite(edit state: State, today: Day, limit: Size) -> List<Text> {
  Balance { counted_on, with_offers, .. } = balance(state, today)
  if with_offers.shortfall() == 0 { return [] }

  year = calendar.date_of(counted_on).year
  var line = List<Candidate>()
  for row in state.households.all() {
    household = row.value()
    if household.is_eligible(today) {
      place_in_line = (household.available_on(), household.number)
      line.push(Candidate {
        id: row.key(),
        place_in_line,
        traits: household.profile.traits_in(year),
      })
    }
  }

  line.sort_by(candidate => candidate.place_in_line)
  chosen = selection.choose(with_offers, line.map(candidate => copy candidate.traits), limit)
  ids = chosen.map(at => copy line[at].id)
  for id in ids {
    var household = state.households.get(id) else panic("a candidate is a household")
    household.invite(today, state.policy) catch _ { panic("a candidate is eligible") }
    state.households.put(id, household)
  }

  ids
}

pub fn hourly_round(edit state: State, edit tx: Tx) {
  if state.policy.invites_hourly { _ = invite(edit state, state.today(tx.now), max_round) }
}
