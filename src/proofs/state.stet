// Lemmas about counting early retirements.
part of state

proof fn same_ids(state: State, day: Day, rows: SpecMap<Text, Household>) {
  require every id: Text { rows.has(id) == state.retires(id, day) }

  claim rows.size() == state.retired_on(day)

  spec retiring = state.households.contents().keys().filter(id => state.retires(id, day))
  pigeonhole(rows.keys(), id => id, retiring)
  pigeonhole(retiring, id => id, rows.keys())
}

spec fn has_months_of(months: Set<YearMonth>, state: State, id: Str) -> Bool {
  every day: Day {
    not state.retires(id, day) or months.has(calendar.month_of(day))
  }
}

proof fn quiet_month(state: State, month: YearMonth, this_month: YearMonth, busy: Set<YearMonth>) {
  require every id: Text {
    every day: Day {
      if state.retires(id, day) and day >= this_month.first_day().day_number() {
        busy.has(calendar.month_of(day))
      }
    }
  }

  claim month < this_month or busy.has(month) or state.retired_in(month) == 0

  if month >= this_month and not busy.has(month) {
    spec first = month.first_day().day_number()
    spec last = month.last_day().day_number()
    prove every day in first..last + 1 { state.retired_on(day) == 0 }
  }
}

proof fn days_of_month(month: YearMonth, day: Day) {
  claim (calendar.month_of(day) == month)
    == (month.first_day().day_number() <= day <= month.last_day().day_number())
}

// If the limit held on the day `since` and isn't lowered, it's enough that each new retirement is
// in a month that's within it.
pub proof fn keeps_limit(before: State, after: State, since: Day, today: Day) {
  claim if before.is_within_limit(since)
      and since <= today
      and before.policy.monthly_turnover_limit <= after.policy.monthly_turnover_limit
      and has_room_for_new_retirements(before, after) {
    after.is_within_limit(today)
  }

  prove every month: YearMonth {
    not has_no_new_retirement(before, after, month)
      or after.retired_in(month) <= before.retired_in(month)
  } by {
    no_more_in(before, after, month)
  }
}

spec fn has_room_for_new_retirements(before: State, after: State) -> Bool {
  every id: Text {
    every day: Day {
      not after.retires(id, day)
        or before.retires(id, day)
        or after.retired_in(calendar.month_of(day)) <= after.policy.monthly_turnover_limit
    }
  }
}

spec fn has_no_new_retirement(before: State, after: State, month: YearMonth) -> Bool {
  every id: Text {
    every day: Day {
      not after.retires(id, day) or before.retires(id, day) or calendar.month_of(day) != month
    }
  }
}

proof fn no_more_in(before: State, after: State, month: YearMonth) {
  claim if has_no_new_retirement(before, after, month) {
    after.retired_in(month) <= before.retired_in(month)
  }

  if has_no_new_retirement(before, after, month) {
    spec first = month.first_day().day_number()
    spec last = month.last_day().day_number()
    prove every day in first..last + 1 { after.retired_on(day) <= before.retired_on(day) } by {
      days_of_month(month, day)
      no_more_on(before, after, day)
    }
  }
}

// Retiring `ids` today adds at most that many to this month's count.
pub proof fn count_after_round(before: State, after: State, ids: [Text], today: Day) {
  require every id: Text {
    every day: Day {
      not after.retires(id, day) or before.retires(id, day) or (day == today and ids.has(id))
    }
  }

  claim after.retired_in(calendar.month_of(today))
    <= before.retired_in(calendar.month_of(today)) + ids.size

  spec month = calendar.month_of(today)
  spec first = month.first_day().day_number()
  spec last = month.last_day().day_number()
  prove every day in first..last + 1 {
    day == today or after.retired_on(day) <= before.retired_on(day)
  } by {
    if day != today { no_more_on(before, after, day) }
  }

  spec earlier = before.households.contents().keys().filter(id => before.retires(id, today))
  pigeonhole(
    after.households.contents().keys().filter(id => after.retires(id, today)),
    id => id,
    earlier + ids,
  )
  sum_with_one_larger(before, after, first, last + 1, today, ids.size)
}

proof fn sum_with_one_larger(
  before: State,
  after: State,
  first: Int,
  end: Int,
  today: Int,
  extra: Int,
) {
  require every day in first..end {
    after.retired_on(day) <= before.retired_on(day) + if day == today { extra } else { 0 }
  }

  claim range_list(first, end).sum(day => after.retired_on(day))
    <= range_list(first, end).sum(day => before.retired_on(day))
      + if first <= today < end { extra } else { 0 }
  decreases end - first

  if first < end {
    sum_with_one_larger(before, after, first, end - 1, today, extra)
  }
}

proof fn no_more_on(before: State, after: State, day: Int) {
  require every id: Text { not after.retires(id, day) or before.retires(id, day) }

  claim after.retired_on(day) <= before.retired_on(day)

  spec earlier = before.households.contents().keys().filter(id => before.retires(id, day))
  pigeonhole(
    after.households.contents().keys().filter(id => after.retires(id, day)),
    id => id,
    earlier,
  )
}
