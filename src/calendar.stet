// The panel counts in whole days, in UTC.
import time

// Days since 1970-01-01.
pub type Day = time.DayNumber

pub fn day_of(moment: Moment) -> Day { time.date(moment).day_number() }

pub fn date_of(day: Day) -> time.Date { time.Date.from_day_number(day) }

pub fn month_of(day: Day) -> time.YearMonth { date_of(day).year_month() }

// How many months that day's is after today's.
pub fn months_ahead(today: Day, day: Day) -> Int { month_of(today).months_until(month_of(day)) }

pub fn month_after(today: Day, months: Int) -> time.YearMonth {
  month_of(today).plus_months(months) else panic("the year 10000 is far off")
}

// The same day of the month as `day`, in the month that's `months` after today's. If that month is
// too short, it's its last day.
pub fn same_day_in(months: Int, today: Day, day: Day) -> Day {
  month_after(today, months).first_day().with_day(date_of(day).day).day_number()
}
