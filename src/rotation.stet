// A rotation plans early retirements, so that no month has too many departures.
import json { Json }
import time { Date, YearMonth }
import ./calendar { Day, date_of, month_after, same_day_in }
import ./census { Census }
import ./spreading { Move, Panel }
import ./state { State }
import ./turnover

pub data Retirement { household: Text, leaves_on: Date }

// A month's departures, before the rotation and after it.
pub data Month { month: YearMonth, before: Int, after: Int }

pub data Plan { retirements: List<Retirement>, months: List<Month>, excess: Int }
pub Plan is Json

// Plans a rotation, and gives each of its households its retirement.
pub fn run(edit state: State, today: Day, max_departures: Size, limit: Size) -> Plan {
  planned = plan(state, today, max_departures, limit)
  for retirement in planned.retirements {
    day = retirement.leaves_on.day_number()
    turnover.plan(edit state, retirement.household, today, day, by_rotation: true)
  }

  planned
}

pub fn plan(state: State, today: Day, max_departures: Size, limit: Size) -> Plan {
  Census { group_sizes, departures, candidates } = Census(state, today)
  panel = Panel {
    group_sizes,
    turnover_room: List.filled_by(departures.size, month => {
      turnover.room_in(state, month_after(today, month))
    }),
    departures,
    members: candidates.map(candidate => candidate.member),
  }

  moves = spreading.spread(panel, max_departures, limit)
  retirements = moves.map(move => {
    candidate = candidates[move.member]
    leaves_on = date_of(same_day_in(move.to, today, candidate.leaves_on))
    Retirement { household: candidate.id, leaves_on }
  })

  months = count_months(panel, moves, today)
  Plan { retirements, excess: months.sum(month => max(month.after - max_departures, 0)), months }
}

fn count_months(panel: Panel, moves: [Move], today: Day) -> List<Month> {
  var months = List.filled_by(panel.departures.size, month => {
    before = panel.departures[month].size
    Month { month: month_after(today, month), before, after: before }
  })

  for move in moves {
    months[move.from].after -= 1
    months[move.to].after += 1
  }

  months.filter(month => month.after > 0)
}

data Planned { id: Text, leaves_on: Day, number: Int }

// Cancels the retirements that rotations planned and that are still to come, soonest first and then
// first registered. Returns their households' ids.
pub fn cancel(edit state: State, today: Day, limit: Size) -> List<Text> {
  var planned = List<Planned>()
  for row in state.households.all() {
    household = row.value()
    if household.current_stay(today) is some(stay) and stay.by_rotation {
      planned.push(Planned { id: row.key(), leaves_on: stay.end, number: household.number })
    }
  }

  planned.sort_by(it => (it.leaves_on, it.number))
  ids = planned.first_items(limit).map(it => copy it.id)
  for id in ids { turnover.cancel(edit state, id, today) }
  ids
}
