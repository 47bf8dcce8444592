// One spell on the panel.
import server/store
import ./calendar { Day }
import ./policy { Days }

pub type Ending = term_over | retired | withdrew

// The household is on the panel from `start` until the day before `end`. The term and the rest are
// those that were in force when it joined.
pub type Stay {
  pub readonly start: Day,
  pub readonly end: Day,
  pub readonly ending: Ending = :term_over,
  pub readonly term_days: Days,
  pub readonly rest_days: Days,
}
  // No household stays past its maximum term.
  claim @start <= @end and @end - @start <= @term_days

pub Stay is store.Row

pub fn Stay.new(start: Day, term_days: Days, rest_days: Days) -> Stay {
  Stay { start, end: start + term_days, term_days, rest_days }
}

pub fn Stay.covers(self, day: Day) -> Bool { @start <= day < @end }

// The first day that another stay may begin.
pub fn Stay.rested_on(self) -> Int { @end + @rest_days }
