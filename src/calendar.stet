// The panel counts in whole days, in UTC.
import time

// Days since 1970-01-01.
pub type Day = time.DayNumber

pub fn day_of(moment: Moment) -> Day { time.date(moment).day_number() }

pub fn date_of(day: Day) -> time.Date { time.Date.from_day_number(day) }

pub fn month_of(day: Day) -> time.YearMonth { date_of(day).year_month() }

// How many months that day's is after today's.
pub fn months_ahead(today: Day, day: Day) -> Int { month_of(today).months_until(month_of(day)) }

pub fn month_after(today: Day, months: Int) -> time.YearMonth {
  month_of(today).plus_months(months) else panic("the year 10000 is far off")
}

// The same day of the month as `day`, or the last day of a month that's too short.
pub fn same_day_in(month: time.YearMonth, day: Day) -> Day {
  claim month_of(result) == month
  claim date_of(result).day == min(date_of(day).day, month.last_day().day)

  month.first_day().with_day(date_of(day).day).day_number()
}
