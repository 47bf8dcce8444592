// `spreading.spread` makes its claims about positions in a list of members. This lemma carries them
// over to the stored households.
part of rotation

proof fn moves_are_right(
  state: State,
  today: Day,
  max_departures: Size,
  candidates: [Candidate],
  schedule: Schedule,
  moves: [Move],
  retirements: [Retirement],
) {
  require are_all_candidates(candidates, state, today), are_allowed(moves, schedule.members)
  require schedule.members.size == candidates.size
  require every at in 0..candidates.size { schedule.members[at] == candidates[at].member }
  require every month: Int {
    month < 0
      or count_in(schedule.departures, month)
        == departures_in(state.households.contents(), today, month)
  }

  require every month: YearMonth {
    at = month_of(today).months_until(month)
    if 0 <= at < schedule.departures.size {
      schedule.turnover_room.get(at) is some(room)
        and max(room, 0) >= state.policy.monthly_turnover_limit - state.retired_in(month)
    }
  }

  require retirements.size == moves.size
  require every turn in 0..moves.size {
    retirements[turn].household == candidates[moves[turn].member].id
      and month_of(today).months_until(retirements[turn].leaves_on.year_month()) == moves[turn].to
  }

  require every month: Int {
    spreading.keeps_bounds(moves, schedule, max_departures, month)
  }

  claim spare_the_months(retirements, state, today, max_departures)
  claim if every month: Int { spreading.is_settled(moves, schedule, max_departures, month) } {
    miss_nobody(retirements, state, today, max_departures)
  }

  prove every month: Int {
    added_to(retirements, today, month) == moved_into(moves, month)
  }

  prove every month: Int {
    taken_from(retirements, state, today, month) == moved_out_of(moves, month)
  }

  if every month: Int { spreading.is_settled(moves, schedule, max_departures, month) } {
    prove every id: Text {
      every month: YearMonth {
        not is_missed(retirements, state, today, max_departures, id, month)
      }
    } by {
      if is_missed(retirements, state, today, max_departures, id, month) {
        prove census.may_move(state, id, today)
        if candidates.find_where(it => it.id == id) is some(at) {
          spec member = schedule.members[at]
          spec to = month_of(today).months_until(month)
          prove member.earliest_month <= to < member.month
          prove every move in moves { move.member != at }
          prove spreading.is_settled(moves, schedule, max_departures, member.month)
          prove count_in(schedule.departures, member.month) - moved_out_of(moves, member.month)
            > max_departures
          prove moved_into(moves, to) < max_departures - count_in(schedule.departures, to)
          prove moved_into(moves, to) < schedule.turnover_room[to]
        }
      }
    }
  }
}
