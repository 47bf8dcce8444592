// The panel counts in whole days, in UTC.
import time

// Days since 1970-01-01.
pub type Day = time.DayNumber

pub fn day_of(moment: Moment) -> Day { time.date(moment).day_number() }

pub fn date_of(day: Day) -> time.Date { time.Date.from_day_number(day) }

pub fn month_of(day: Day) -> time.YearMonth { date_of(day).year_month() }
