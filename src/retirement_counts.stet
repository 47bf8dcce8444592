// Counting early retirements against the monthly turnover limit.
part of state

// The early retirements in that month, whether they're past or planned.
pub fn State.retirements_in(self, month: YearMonth) -> Int {
  claim min(result, max_count) == min(@retired_in(month), max_count)

  (first, last) = (month.first_day().day_number(), month.last_day().day_number())
  var total = 0
  for day in first..last + 1 {
    invariant total >= 0
      and min(total, max_count) == min(range_list(first, day).sum(it => @retired_on(it)), max_count)

    total += @retirements_on(day)
  }

  total
}

const max_count = 1 << 50  // An index counts no further than this.

fn State.retirements_on(self, day: Day) -> Int {
  claim result == min(@retired_on(day), max_count)

  count = @households.count_by(it => it.retires_on, day)
  spec indexed = @households.rows_with(it => it.retires_on, day)
  proof same_ids(self, day, indexed)
  count
}

// Whether this month and every later one are within the turnover limit.
pub fn State.fits_turnover_limit(self, today: Day) -> Bool {
  claim result == @is_within_limit(today)

  this_month = calendar.month_of(today)
  first_day = this_month.first_day().day_number()
  retiring = @households.all_by(it => it.retires_on).from(first_day).keys()
  var months = Set<YearMonth>()
  for done, id in retiring {
    invariant every at in 0..done { has_months_of(months, self, retiring[at]) }

    household = @households.get(id) else panic("the index only has stored rows")
    days = household.retirement_days()
    for seen, day in days {
      invariant every at in 0..done { has_months_of(months, self, retiring[at]) }
      invariant every at in 0..seen { months.has(calendar.month_of(days[at])) }

      months.add(calendar.month_of(day))
    }
  }

  prove every id: Text {
    every day: Day {
      if @retires(id, day) and day >= first_day { retiring.has(id) }
    }
  }

  prove every month: YearMonth {
    month < this_month or months.has(month) or @retired_in(month) == 0
  } by {
    quiet_month(self, month, this_month, months)
  }

  for month in months {
    invariant every other: YearMonth {
      not months.has(other)
        or _rest.has(other)
        or other < this_month
        or @retired_in(other) <= @policy.monthly_turnover_limit
    }

    if month >= this_month and @retirements_in(month) > @policy.monthly_turnover_limit {
      return false
    }
  }

  true
}

fn State.months_with_new_retirements(self, before: State) -> Set<YearMonth> {
  var months = Set<YearMonth>()
  _ = @households.all_changes(before.households, (_, old_row, new_row) => {
    known = old_row?.retirement_days() else []
    for day in new_row?.retirement_days() else [] {
      if not known.has(day) { months.add(calendar.month_of(day)) }
    }

    true
  })

  months
}

pub spec fn State.is_within_limit(self, today: Day) -> Bool {
  every month: YearMonth {
    month < calendar.month_of(today) or @retired_in(month) <= @policy.monthly_turnover_limit
  }
}

// These count the rows themselves, and don't rely on the index.
pub spec fn State.retired_in(self, month: YearMonth) -> Int {
  (first, last) = (month.first_day().day_number(), month.last_day().day_number())
  range_list(first, last + 1).sum(day => @retired_on(day))
}

spec fn State.retired_on(self, day: Int) -> Int {
  claim result >= 0

  @households.contents().keys().count(id => @retires(id, day))
}

spec fn State.retires(self, id: Str, day: Int) -> Bool {
  @households.row(id) is some(household) and household.is_retired_on(day)
}
