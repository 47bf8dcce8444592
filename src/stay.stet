// One spell on the panel.
import server/store
import ./calendar { Day }
import ./policy { Days, Policy }
import ./refusals { Refusal }

pub type Ending = term_over | retired | withdrew

// The household is away from `from` until the day before `until`.
data Pause { from: Day, until: Day }

data PlannedEnd { day: Day, ending: Ending, by_rotation: Bool }

// The household is on the panel from `start` until the day before `end`. The term and the rest are
// those that were in force when it joined.
pub type Stay {
  pub readonly start: Day,
  pub readonly end: Day,
  pub readonly ending: Ending = :term_over,
  // Whether it ends in a retirement that a rotation planned.
  pub readonly by_rotation: Bool = false,
  pub readonly term_days: Days,
  pub readonly rest_days: Days,
  pauses: List<Pause> = [],
  // How it was going to end, if a withdrawal cut it short. Older releases didn't save this.
  end_before_withdrawal: PlannedEnd? = none,
}
  // No household stays past its maximum term.
  claim @start <= @end and @end - @start <= @term_days
  // One that ends sooner is a withdrawal, or counts against the turnover limit.
  claim @ending is not :term_over or @end - @start == @term_days
  // Both of those will still hold if a withdrawal is taken back.
  claim if @end_before_withdrawal is some(planned) {
    @ending is :withdrew
      and not @by_rotation
      and @end < planned.day
      and planned.day - @start <= @term_days
      and (planned.ending is not :term_over or planned.day - @start == @term_days)
  }

pub Stay is store.Row

pub fn Stay.new(start: Day, term_days: Days, rest_days: Days) -> Stay {
  Stay { start, end: start + term_days, term_days, rest_days }
}

pub fn Stay.covers(self, day: Day) -> Bool { @start <= day < @end }

// The first day that another stay may begin.
pub fn Stay.rested_on(self) -> Int { @end + @rest_days }

pub fn Stay.is_paused_on(self, day: Day) -> Bool {
  @pauses.any(pause => pause.from <= day < pause.until)
}

// The day that it comes back, if it's paused today and does so before the stay ends.
pub fn Stay.resumes_on(self, today: Day) -> Day? {
  pause = try @pauses.first_where(pause => pause.from <= today < pause.until)
  if pause.until < @end { pause.until } else { none }
}

// Replaces any pause from today on. With `until` as today, that resumes the stay.
pub fn Stay.pause_until(edit self, today: Day, until: Day) {
  claim identical(self, Stay { ..old self, pauses: @pauses })
  claim every day: Day {
    @is_paused_on(day) == if day < today { (old self).is_paused_on(day) } else { day < until }
  }

  @pauses = @pauses
    .filter(pause => pause.from < today)
    .map(pause => Pause { from: pause.from, until: min(pause.until, today) })
  if today < until { @pauses.push(Pause { from: today, until }) }
}

// Whether it's the same stay as `earlier`, and differs only in what was still to come on `today`.
// One that had ended keeps its end, and so its rest, unless today's withdrawal is taken back.
pub fn Stay.continues(self, earlier: Stay, today: Day) -> Bool {
  has_same_terms =
    @start == earlier.start and @term_days == earlier.term_days and @rest_days == earlier.rest_days
  has_fair_end = if earlier.end <= today {
    self == earlier or earlier.is_withdrawal_of(self, today)
  } else {
    today <= @end
  }

  has_same_terms
    and has_fair_end
    and (@pauses == earlier.pauses
      or every day in @start..today { @is_paused_on(day) == earlier.is_paused_on(day) })
}

// Whether it's just what a withdrawal on that day makes of `running`.
pub fn Stay.is_withdrawal_of(self, running: Stay, day: Day) -> Bool {
  Stay { end, ending, by_rotation, .. } = running
  running.covers(day)
    and self == Stay {
      ..running,
      end: day,
      ending: :withdrew,
      by_rotation: false,
      end_before_withdrawal: PlannedEnd { day: end, ending, by_rotation },
    }
}

// Whether it has the pauses of `earlier`, and no withdrawal has been made or taken back since then.
pub fn Stay.has_no_choice_since(self, earlier: Stay, today: Day) -> Bool {
  @pauses == earlier.pauses
    and (@ending is not :withdrew or earlier.ending is :withdrew)
    and not earlier.is_withdrawal_of(self, today)
}

// It's `earlier` with another end.
pub spec fn Stay.differs_only_in_end(self, earlier: Stay) -> Bool {
  @start == earlier.start
    and @term_days == earlier.term_days
    and identical(self, Stay { ..earlier, end: @end, ending: @ending, by_rotation: @by_rotation })
}

// The last day that the term allows is the one before this.
pub fn Stay.term_end(self) -> Int { @start + @term_days }

// A rotation that runs today can't end the stay before this.
pub fn Stay.first_rotation_day(self, today: Day, policy: Policy) -> Int {
  max(@start + policy.rotation_min_stay_days, today + policy.rotation_notice_days)
}

pub fn Stay.end_on(edit self, day: Day, ending: Ending, by_rotation: Bool = false) {
  proved require @start <= day <= @term_end()
  proved require ending is not :term_over or day == @term_end()

  @end = day
  @ending = ending
  @by_rotation = by_rotation
  @end_before_withdrawal = none
}

pub fn Stay.withdraw(edit self, today: Day) {
  proved require @covers(today)

  planned = PlannedEnd { day: @end, ending: @ending, by_rotation: @by_rotation }
  @end_on(today, :withdrew)
  @end_before_withdrawal = planned
}

pub fn Stay.undo_withdrawal(edit self, today: Day) {
  planned = @end_before_withdrawal else fail Refusal.nothing_to_undo
  if @end != today { fail Refusal.nothing_to_undo }
  @end_on(planned.day, planned.ending, planned.by_rotation)
}

// The store only saves a stay that `continues` the one before. So once a withdrawal has ended it,
// it can only go back to exactly what it was, and only on that day.
pub proof fn undo_is_exact(
  before: Stay,
  withdrawn: Stay,
  later: Stay,
  withdrawn_on: Day,
  today: Day,
) {
  require before.ending is not :withdrew, withdrawn.is_withdrawal_of(before, withdrawn_on)
  require withdrawn_on <= today, later.continues(withdrawn, today)

  claim later == withdrawn or (later == before and today == withdrawn_on)
}
