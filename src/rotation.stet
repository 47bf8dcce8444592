// A rotation plans early retirements, so that no month has too many departures.
part proofs/rotation

import json { Json }
import time { Date, YearMonth }
import ./calendar { Day, date_of, month_after, month_of, months_ahead, same_day_in }
import ./census { Candidate, Census, are_all_candidates, can_move, departures_in, stay_of }
import ./spreading { Move, Schedule, are_allowed, count_in, moved_into, moved_out_of }
import ./state { State }
import ./turnover

pub data Retirement { household: Text, leaves_on: Date }

// A month's departures, before the rotation and after it.
pub data MonthTotals { month: YearMonth, before: Int, after: Int }

pub data Plan { retirements: List<Retirement>, months: List<MonthTotals>, excess: Int }
pub Plan is Json

// Plans a rotation, and gives each of its households its retirement.
pub fn run(edit state: State, today: Day, max_departures: Size, limit: Size) -> Plan {
  claim if succeeds { are_fair(result.retirements, old state, today) }
  claim if succeeds { moves_just(result.retirements, state, old state, today) }
  claim state.policy == old state.policy and identical(state.targets, old state.targets)
  claim if succeeds {
    spare_the_months(result.retirements, old state, today, max_departures)
  }

  claim if succeeds and result.retirements.size != limit {
    miss_nobody(result.retirements, old state, today, max_departures)
  }

  claim if succeeds and (old state).is_within_limit(today) { state.is_within_limit(today) }

  planned = plan(state, today, max_departures, limit)
  for done, retirement in planned.retirements {
    invariant moves_just(planned.retirements[..done], state, old state, today)
    invariant state.is_within_limit(today) or not (old state).is_within_limit(today)

    day = retirement.leaves_on.day_number()
    turnover.plan(edit state, retirement.household, today, day, by_rotation: true)
  }

  planned
}

pub fn plan(state: State, today: Day, max_departures: Size, limit: Size) -> Plan {
  claim result.retirements.size <= limit and are_fair(result.retirements, state, today)
  claim spare_the_months(result.retirements, state, today, max_departures)
  claim result.retirements.size == limit
    or miss_nobody(result.retirements, state, today, max_departures)

  Census { group_sizes, departures, candidates } = Census(state, today)
  schedule = Schedule {
    group_sizes,
    turnover_room: List.filled_by(departures.size, month => {
      turnover.room_in(state, month_after(today, month))
    }),
    departures,
    members: candidates.map(candidate => candidate.member),
  }

  moves = spreading.spread(schedule, max_departures, limit)
  retirements = moves.map(move => {
    candidate = candidates[move.member]
    leaves_on = date_of(same_day_in(month_after(today, move.to), candidate.leaves_on))
    Retirement { household: candidate.id, leaves_on }
  })

  proof moves_are_right(state, today, max_departures, candidates, schedule, moves, retirements)
  months = count_months(schedule, moves, today)
  Plan { retirements, excess: months.sum(month => max(month.after - max_departures, 0)), months }
}

fn count_months(schedule: Schedule, moves: [Move], today: Day) -> List<MonthTotals> {
  var months = List.filled_by(schedule.departures.size, month => {
    before = schedule.departures[month].size
    MonthTotals { month: month_after(today, month), before, after: before }
  })

  for move in moves {
    months[move.from].after -= 1
    months[move.to].after += 1
  }

  months.filter(month => month.after > 0)
}

// Cancels the retirements that rotations planned and that are still to come, soonest first and then
// first registered. Returns their households' ids.
pub fn cancel(edit state: State, today: Day, limit: Size) -> List<Text> {
  claim if succeeds { cancels_just(result, state, old state, today) }

  ids = soonest_planned(state, today, limit)
  for done, id in ids {
    invariant cancels_just(ids[..done], state, old state, today)

    turnover.cancel(edit state, id, today)
  }

  ids
}

data Planned { id: Text, leaves_on: Day, number: Int }

fn soonest_planned(state: State, today: Day, limit: Size) -> List<Text> {
  claim every id in result { stay_of(state, id, today)?.by_rotation == true }

  var planned = List<Planned>()
  for row in state.households.all() {
    invariant every it in planned { stay_of(state, it.id, today)?.by_rotation == true }

    household = row.value()
    if household.current_stay(today) is some(stay) and stay.by_rotation {
      planned.push(Planned { id: row.key(), leaves_on: stay.end, number: household.number })
    }
  }

  planned.sort_by(it => (it.leaves_on, it.number))
  planned.first_items(limit).map(it => copy it.id)
}

// ## What the claims mean

// Each moves a member that can be moved to the same day of an earlier month, and none moves twice.
spec fn are_fair(retirements: [Retirement], state: State, today: Day) -> Bool {
  every it in retirements {
    stay_of(state, it.household, today) is some(stay)
      and it.leaves_on.year_month() < month_of(stay.end)
      and it.leaves_on.day_number() == same_day_in(it.leaves_on.year_month(), stay.end)
      and can_move(stay, it.leaves_on.year_month(), today, state.policy)
  }
    and every j in 0..retirements.size {
      every i in 0..j { retirements[i].household != retirements[j].household }
    }
}

// No month is filled past `max_departures`, or emptied below it.
spec fn spare_the_months(
  retirements: [Retirement],
  state: State,
  today: Day,
  max_departures: Int,
) -> Bool {
  every month: Int {
    before = departures_in(state.households.contents(), today, month)
    month < 0
      or (added_to(retirements, today, month) <= max(max_departures - before, 0)
        and taken_from(retirements, state, today, month) <= max(before - max_departures, 0))
  }
}

spec fn miss_nobody(
  retirements: [Retirement],
  state: State,
  today: Day,
  max_departures: Int,
) -> Bool {
  every id: Text {
    every month: YearMonth {
      not is_missed(retirements, state, today, max_departures, id, month)
    }
  }
}

// The member is left in a crowded month, though it could move to `month`, which still has room.
spec fn is_missed(
  retirements: [Retirement],
  state: State,
  today: Day,
  max_departures: Int,
  id: Str,
  month: YearMonth,
) -> Bool {
  stay = stay_of(state, id, today) else return false
  (from, to) = (months_ahead(today, stay.end), month_of(today).months_until(month))
  not retirements.any(it => it.household == id)
    and departures_after(retirements, state, today, from) > max_departures
    and 0 <= to < from
    and can_move(stay, month, today, state.policy)
    and departures_after(retirements, state, today, to) < max_departures
    and state.retired_in(month) + added_to(retirements, today, to)
      < state.policy.monthly_turnover_limit
}

spec fn departures_after(retirements: [Retirement], state: State, today: Day, month: Int) -> Int {
  departures_in(state.households.contents(), today, month)
    + added_to(retirements, today, month)
    - taken_from(retirements, state, today, month)
}

spec fn added_to(retirements: [Retirement], today: Day, month: Int) -> Int {
  retirements.count(it => month_of(today).months_until(it.leaves_on.year_month()) == month)
}

spec fn taken_from(retirements: [Retirement], state: State, today: Day, month: Int) -> Int {
  retirements.count(
    it => stay_of(state, it.household, today) is some(stay)
      and months_ahead(today, stay.end) == month
  )
}

// Those households have those retirements, and nothing else has changed in any household.
spec fn moves_just(retirements: [Retirement], after: State, before: State, today: Day) -> Bool {
  every it in retirements {
    has_new_end(it.household, after, before, today)
      and stay_of(after, it.household, today) is some(stay)
      and stay.end == it.leaves_on.day_number()
      and stay.ending is :retired
      and stay.by_rotation
  }
    and every id: Text {
      retirements.any(it => it.household == id)
        or identical(after.households.row(id), before.households.row(id))
    }
}

// A rotation had moved those households, which now serve their terms. No other is changed.
spec fn cancels_just(ids: [Text], after: State, before: State, today: Day) -> Bool {
  every id: Text {
    if ids.has(id) {
      has_new_end(id, after, before, today)
        and stay_of(before, id, today)?.by_rotation == true
        and stay_of(after, id, today) is some(stay)
        and stay.ending is :term_over
        and not stay.by_rotation
    } else {
      identical(after.households.row(id), before.households.row(id))
    }
  }
}

spec fn has_new_end(id: Str, after: State, before: State, today: Day) -> Bool {
  after.households.row(id) is some(household)
    and before.households.row(id) is some(earlier)
    and household.differs_only_in_end(earlier, today)
}
