// `selection.choose` makes its claims about positions in the line. These lemmas carry them over to
// the stored households.
part of invitations

// `gaps`, `line` and `pool` describe the state, and `ids` are the households at the `chosen`
// places.
spec fn stand_for(
  state: State,
  today: Day,
  gaps: Gaps,
  line: [WaitingHousehold],
  pool: [Traits],
  chosen: [Int],
  ids: [Text],
) -> Bool {
  is_whole_line(line, state, today, day_counted(state, today))
    and every group: Group { gaps.of(group) == gap_after(state, today, [], group) }
    and pool.size == line.size
    and every at in 0..line.size { pool[at] == line[at].traits }
    and ids.size == chosen.size
    and every turn in 0..chosen.size {
      0 <= chosen[turn] < line.size and ids[turn] == line[chosen[turn]].id
    }
}

proof fn picks_are_fair(
  state: State,
  today: Day,
  limit: Size,
  gaps: Gaps,
  line: [WaitingHousehold],
  pool: [Traits],
  chosen: [Int],
  ids: [Text],
) {
  require stand_for(state, today, gaps, line, pool, chosen, ids), chosen.size <= limit
  require every turn in 0..chosen.size {
    selection.is_best(gaps, pool, chosen[..turn], chosen[turn])
  }

  require chosen.size == limit or every other in 0..pool.size {
    chosen.has(other) or selection.gain_after(gaps, pool, chosen, other) == 0
  }

  claim is_fair_round(state, today, limit, ids)

  prove every turn in 0..ids.size { is_best(state, today, ids[..turn], ids[turn]) } by {
    same_gains(state, today, gaps, line, pool, chosen[..turn], ids[..turn])
  }

  same_gains(state, today, gaps, line, pool, chosen, ids)
}

proof fn same_gains(
  state: State,
  today: Day,
  gaps: Gaps,
  line: [WaitingHousehold],
  pool: [Traits],
  chosen: [Int],
  ids: [Text],
) {
  require stand_for(state, today, gaps, line, pool, chosen, ids)

  claim every at in 0..line.size { ids.has(line[at].id) == chosen.has(at) }
  claim every at in 0..line.size {
    gain_after(state, today, ids, line[at].id) == selection.gain_after(gaps, pool, chosen, at)
  }

  prove every at in 0..line.size { traits_of(state, today, line[at].id) == some(pool[at]) }
  prove every group: Group {
    gap_after(state, today, ids, group) == selection.gap_after(gaps, pool, chosen, group)
  }
}
