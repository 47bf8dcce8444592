// A rotation plans early retirements, so that no month has too many departures.
import json { Json }
import time { Date, YearMonth }
import ./calendar { Day, date_of, month_after, month_of, months_ahead, same_day_in }
import ./census { Census, can_move, departures_in, stay_of }
import ./spreading { Move, Panel }
import ./state { State }
import ./turnover

pub data Retirement { household: Text, leaves_on: Date }

// A month's departures, before the rotation and after it.
pub data Month { month: YearMonth, before: Int, after: Int }

pub data Plan { retirements: List<Retirement>, months: List<Month>, excess: Int }
pub Plan is Json

// Plans a rotation, and gives each of its households its retirement.
pub fn run(edit state: State, today: Day, max_departures: Size, limit: Size) -> Plan {
  claim if succeeds { are_fair(result.retirements, old state, today) }
  claim if succeeds { moves_just(result.retirements, state, old state, today) }
  claim if succeeds and (old state).is_within_limit(today) { state.is_within_limit(today) }

  planned = plan(state, today, max_departures, limit)
  for done, retirement in planned.retirements {
    invariant moves_just(planned.retirements[..done], state, old state, today)
    invariant state.is_within_limit(today) or not (old state).is_within_limit(today)

    day = retirement.leaves_on.day_number()
    turnover.plan(edit state, retirement.household, today, day, by_rotation: true)
  }

  planned
}

pub fn plan(state: State, today: Day, max_departures: Size, limit: Size) -> Plan {
  claim result.retirements.size <= limit and are_fair(result.retirements, state, today)

  Census { group_sizes, departures, candidates } = Census(state, today)
  panel = Panel {
    group_sizes,
    turnover_room: List.filled_by(departures.size, month => {
      turnover.room_in(state, month_after(today, month))
    }),
    departures,
    members: candidates.map(candidate => candidate.member),
  }

  moves = spreading.spread(panel, max_departures, limit)
  retirements = moves.map(move => {
    candidate = candidates[move.member]
    leaves_on = date_of(same_day_in(month_after(today, move.to), candidate.leaves_on))
    Retirement { household: candidate.id, leaves_on }
  })

  months = count_months(panel, moves, today)
  Plan { retirements, excess: months.sum(month => max(month.after - max_departures, 0)), months }
}

fn count_months(panel: Panel, moves: [Move], today: Day) -> List<Month> {
  var months = List.filled_by(panel.departures.size, month => {
    before = panel.departures[month].size
    Month { month: month_after(today, month), before, after: before }
  })

  for move in moves {
    months[move.from].after -= 1
    months[move.to].after += 1
  }

  months.filter(month => month.after > 0)
}

// Cancels the retirements that rotations planned and that are still to come, soonest first and then
// first registered. Returns their households' ids.
pub fn cancel(edit state: State, today: Day, limit: Size) -> List<Text> {
  claim if succeeds { cancels_just(result, state, old state, today) }

  ids = soonest_planned(state, today, limit)
  for done, id in ids {
    invariant cancels_just(ids[..done], state, old state, today)

    turnover.cancel(edit state, id, today)
  }

  ids
}

data Planned { id: Text, leaves_on: Day, number: Int }

fn soonest_planned(state: State, today: Day, limit: Size) -> List<Text> {
  claim every id in result { stay_of(state, id, today)?.by_rotation == true }

  var planned = List<Planned>()
  for row in state.households.all() {
    invariant every it in planned { stay_of(state, it.id, today)?.by_rotation == true }

    household = row.value()
    if household.current_stay(today) is some(stay) and stay.by_rotation {
      planned.push(Planned { id: row.key(), leaves_on: stay.end, number: household.number })
    }
  }

  planned.sort_by(it => (it.leaves_on, it.number))
  planned.first_items(limit).map(it => copy it.id)
}

// ## What the claims mean

// Each moves a member that can be moved to the same day of an earlier month, and none moves twice.
spec fn are_fair(retirements: [Retirement], state: State, today: Day) -> Bool {
  every it in retirements {
    stay_of(state, it.household, today) is some(stay)
      and it.leaves_on.year_month() < month_of(stay.end)
      and it.leaves_on.day_number() == same_day_in(it.leaves_on.year_month(), stay.end)
      and can_move(stay, it.leaves_on.year_month(), today, state.policy)
  }
    and every j in 0..retirements.size {
      every i in 0..j { retirements[i].household != retirements[j].household }
    }
}

// Those households have those retirements, and nothing else has changed in any household.
spec fn moves_just(retirements: [Retirement], after: State, before: State, today: Day) -> Bool {
  every it in retirements {
    has_new_end(it.household, after, before, today)
      and stay_of(after, it.household, today) is some(stay)
      and stay.end == it.leaves_on.day_number()
      and stay.ending is :retired
      and stay.by_rotation
  }
    and every id: Text {
      retirements.any(it => it.household == id)
        or identical(after.households.row(id), before.households.row(id))
    }
}

// A rotation had moved those households, which now serve their terms. No other is changed.
spec fn cancels_just(ids: [Text], after: State, before: State, today: Day) -> Bool {
  every id: Text {
    if ids.has(id) {
      has_new_end(id, after, before, today)
        and stay_of(before, id, today)?.by_rotation == true
        and stay_of(after, id, today) is some(stay)
        and stay.ending is :term_over
        and not stay.by_rotation
    } else {
      identical(after.households.row(id), before.households.row(id))
    }
  }
}

spec fn has_new_end(id: Str, after: State, before: State, today: Day) -> Bool {
  after.households.row(id) is some(household)
    and before.households.row(id) is some(earlier)
    and household.differs_only_in_end(earlier, today)
}
