// The panel's balance against its targets, and the rounds of invitations that fill its gaps.
part proofs/invitations

import server/saved_state { Tx }
import ./calendar { Day }
import ./gaps { Gaps }
import ./household { Household }
import ./profile { Group, Traits }
import ./rounds { max_round }
import ./selection
import ./state { State }

// The gaps that invitations have to fill. Members count if they'll still be on the panel on
// `counted_on`, and an unanswered offer counts as a filled place.
pub data Balance { counted_on: Day, members_only: Gaps, with_offers: Gaps }

pub fn balance(state: State, today: Day) -> Balance {
  claim result.counted_on == today + state.policy.lookahead_days
  claim every group: Group {
    result.members_only.of(group)
      == state.targets.of(group) - members_in(state.households.contents(), result.counted_on, group)
  }

  claim every group: Group {
    result.with_offers.of(group)
      == result.members_only.of(group)
        - offers_in(state.households.contents(), today, result.counted_on, group)
  }

  counted_on = today + state.policy.lookahead_days
  year = calendar.date_of(counted_on).year
  var members_only = Gaps(state.targets), offers = List<Traits>()

  spec rows = state.households.contents()
  spec var left = rows  // `_rest.rows_left()`, in a form whose counts a proof can follow
  for row in state.households.all() {
    invariant every id: Text { identical(left.get(id), _rest.rows_left().get(id)) }
    invariant every group: Group {
      members_only.of(group)
        == state.targets.of(group)
          - members_in(rows, counted_on, group)
          + members_in(left, counted_on, group)
    }

    invariant every group: Group {
      offers.count(traits => traits.is_in(group))
        == offers_in(rows, today, counted_on, group) - offers_in(left, today, counted_on, group)
    }

    household = row.value()
    if household.is_member_on(counted_on) { members_only.add(household.profile.traits_in(year)) }
    if household.has_offer(today) { offers.push(household.profile.traits_in(year)) }
    spec left = left.without(row.key())
  }

  var with_offers = copy members_only
  for done, traits in offers {
    invariant every group: Group {
      with_offers.of(group) == members_only.of(group) - offers[..done].count(it => it.is_in(group))
    }

    with_offers.add(traits)
  }

  Balance { counted_on, members_only, with_offers }
}

// Makes offers until nobody who's eligible would reduce the shortfall, or `limit` is reached.
// Returns the households' ids in the order that they were chosen.
pub fn invite(edit state: State, today: Day, limit: Size) -> List<Text> {
  claim is_fair_round(old state, today, limit, result)

  // Each of those households gets an offer, and no other is changed.
  claim every id: Text {
    if result.has(id) {
      is_invited(state.households.row(id), (old state).households.row(id), today)
    } else {
      identical(state.households.row(id), (old state).households.row(id))
    }
  }

  ids = choose_households(state, today, limit)
  for done, id in ids {
    invariant every other: Text {
      if ids[..done].has(other) {
        is_invited(state.households.row(other), (old state).households.row(other), today)
      } else {
        identical(state.households.row(other), (old state).households.row(other))
      }
    }

    var household = state.households.get(id) else panic("the line only has stored households")
    household.invite(today, state.policy) catch _ { panic("everyone in line is eligible") }
    state.households.put(id, household)
  }

  ids
}

fn choose_households(state: State, today: Day, limit: Size) -> List<Text> {
  claim is_fair_round(state, today, limit, result)

  Balance { counted_on, with_offers, .. } = balance(state, today)
  if with_offers.shortfall() == 0 { return [] }

  line = line_up(state, today, counted_on)
  pool = line.map(waiting => copy waiting.traits)
  chosen = selection.choose(with_offers, pool, limit)
  ids = chosen.map(at => copy line[at].id)
  proof picks_are_fair(state, today, limit, with_offers, line, pool, chosen, ids)
  ids
}

data WaitingHousehold { id: Text, place_in_line: (Int, Int), traits: Traits }

fn line_up(state: State, today: Day, counted_on: Day) -> List<WaitingHousehold> {
  claim is_whole_line(line: result, state, today, counted_on)

  year = calendar.date_of(counted_on).year
  var line = List<WaitingHousehold>()
  for row in state.households.all() {
    invariant every waiting in line {
      describes_its_row(waiting, state, today, counted_on) and not _rest.rows_left().has(waiting.id)
    }

    invariant every id: Text {
      _rest.rows_left().has(id) or not is_waiting(state, today, id) or line.any(it => it.id == id)
    }

    invariant every j in 0..line.size {
      every i in 0..j { line[i].id != line[j].id }
    }

    household = row.value()
    if household.is_eligible(today) {
      line.push(WaitingHousehold {
        id: row.key(),
        place_in_line: household.place_in_line(),
        traits: household.profile.traits_in(year),
      })
    }
  }

  line.sort_by(waiting => waiting.place_in_line)
  line
}

pub fn hourly_round(edit state: State, edit tx: Tx) {
  if state.policy.invites_hourly { _ = invite(edit state, state.today(tx.now), max_round) }
}

// ## What the claims mean

// Each offer goes to the best household at its turn, and the round only stops short of its limit
// if nobody who's left would help.
spec fn is_fair_round(state: State, today: Day, limit: Size, ids: [Text]) -> Bool {
  ids.size <= limit
    and every turn in 0..ids.size { is_best(state, today, ids[..turn], ids[turn]) }
    and (ids.size == limit or every other: Text {
      not is_waiting(state, today, other)
        or ids.has(other)
        or gain_after(state, today, ids, other) == 0
    })
}

// `pick` is eligible, new and helps. No other such household would help more, or would help as much
// and is ahead of it in line.
spec fn is_best(state: State, today: Day, earlier: [Text], pick: Str) -> Bool {
  gain = gain_after(state, today, earlier, pick)
  is_waiting(state, today, pick) and not earlier.has(pick) and gain > 0 and every other: Text {
    not is_waiting(state, today, other)
      or earlier.has(other)
      or gain_after(state, today, earlier, other) < gain
      or (gain_after(state, today, earlier, other) == gain
        and place_of(state, pick) <= place_of(state, other))
  }
}

spec fn place_of(state: State, id: Str) -> (Int, Int) {
  state.households.row(id)?.place_in_line() else (0, 0)
}

// How many shortages the household `id` would fill, once the `chosen` ones have offers.
spec fn gain_after(state: State, today: Day, chosen: [Text], id: Str) -> Int {
  traits = traits_of(state, today, id) else return 0
  (if gap_after(state, today, chosen, :region(traits.region)) > 0 { 1 } else { 0 })
    + (if gap_after(state, today, chosen, :size(traits.size)) > 0 { 1 } else { 0 })
    + (if gap_after(state, today, chosen, :age(traits.age)) > 0 { 1 } else { 0 })
}

// A group's target, less its members, its open offers and the `chosen` households that are in it.
spec fn gap_after(state: State, today: Day, chosen: [Text], group: Group) -> Int {
  (rows, day) = (state.households.contents(), day_counted(state, today))
  state.targets.of(group)
    - members_in(rows, day, group)
    - offers_in(rows, today, day, group)
    - chosen.count(id => traits_of(state, today, id) is some(traits) and traits.is_in(group))
}

spec fn traits_of(state: State, today: Day, id: Str) -> Traits? {
  traits_on(try state.households.row(id), day_counted(state, today))
}

// No round runs if this would be past the year 9999.
spec fn day_counted(state: State, today: Day) -> Day {
  Day.of(today + state.policy.lookahead_days) else today
}

spec fn members_in(rows: SpecMap<Text, Household>, day: Day, group: Group) -> Int {
  rows.entry_list()
    .count(row => row.value.is_member_on(day) and traits_on(row.value, day).is_in(group))
}

spec fn offers_in(rows: SpecMap<Text, Household>, today: Day, day: Day, group: Group) -> Int {
  rows.entry_list()
    .count(row => row.value.has_offer(today) and traits_on(row.value, day).is_in(group))
}

spec fn traits_on(household: Household, day: Day) -> Traits {
  household.profile.traits_in(calendar.date_of(day).year)
}

spec fn is_invited(row: Household?, old_row: Household?, today: Day) -> Bool {
  row is some(household)
    and old_row is some(earlier)
    and earlier.is_eligible(today)
    and household.has_offer(today)
    and household.differs_only_in_offer(earlier)
}

// It has each eligible household once and in order, and nobody else.
spec fn is_whole_line(line: [WaitingHousehold], state: State, today: Day, counted_on: Day) -> Bool {
  every waiting in line { describes_its_row(waiting, state, today, counted_on) }
    and every id: Text {
      not is_waiting(state, today, id) or line.any(it => it.id == id)
    }
    and every j in 0..line.size {
      every i in 0..j {
        line[i].id != line[j].id and line[i].place_in_line <= line[j].place_in_line
      }
    }
}

spec fn describes_its_row(
  waiting: WaitingHousehold,
  state: State,
  today: Day,
  counted_on: Day,
) -> Bool {
  state.households.row(waiting.id) is some(household)
    and household.is_eligible(today)
    and waiting.place_in_line == household.place_in_line()
    and waiting.traits == traits_on(household, counted_on)
}

spec fn is_waiting(state: State, today: Day, id: Str) -> Bool {
  state.households.row(id) is some(household) and household.is_eligible(today)
}
