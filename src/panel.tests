// Compares the panel with a plain model, which is written from the spec and lives a day at a time.
// The model keeps no history: it counts days down, and notes who was a member as each day ends.
import time
import ./calendar { Day }
import ./forecast
import ./household { Household, RecordedWithdrawal }
import ./invitations { balance, invite }
import ./policy { Policy, Targets }
import ./profile { AgeBand, Profile, SizeBand }
import ./state { State }
import ./turnover

type Who = Int where 0 <= it <= 4
type Few = Int where 1 <= it <= 4
type Wanted = Int where 0 <= it <= 3

// A run begins in 2027 and goes on into 2028, when those who were born in 1963 turn 65.
type BirthYear = Int where 1962 <= it <= 1964

data Kind { is_north: Bool, is_single: Bool, birth_year: BirthYear }

type Step =
  | next_day
  | invite(limit: Few)
  | invite_and_accept
  | accept(Who)
  | decline(Who)
  | take_back_offer(Who)
  | pause(Who, days: Few?)
  | resume(Who)
  | withdraw(Who)
  | record_withdrawal(Who)
  | volunteer(Who)
  | undo_withdrawal(Who)
  | change(Who, Kind)
  | retire(Who, in_days: Wanted)
  | cancel_retirement(Who)
  | retire_surplus(limit: Few)
  | set_terms(stay: Few, rest: Few, lookahead: Wanted)
  | set_targets([Wanted; 6])
  | set_turnover_limit(Wanted)

data Place { term: Int, pause: Int, retires_on: Int? }

// Each count is of days that are left, including today.
data Home {
  kind: Kind,
  term: Int = 0,
  rest: Int = 0,
  promised_rest: Int = 0,
  offer: Int = 0,
  cooling: Int = 0,
  pause: Int = 0,
  retires_on: Int? = none,
  is_out: Bool = false,
  gave_up_today: Place? = none,
  days_in_line: Int = 0,
  days_served: Int = 0,
}

type Model {
  homes: List<Home>,
  wanted: [Wanted; 6],  // North, south, single, couple, under 65 and older.
  day: Int = 0,         // Day 0 is December 27, so January begins on day 5.
  stay: Int = 3,
  rest: Int = 2,
  lookahead: Int = 0,
  turnover_limit: Int = 1,
  retired: List<Int> = [],                // The days on which retirements took effect.
  terms_ended: List<Int> = [],            // The first day off the panel after each full term.
  rosters: List<List<(Int, Kind)>> = [],  // The members of each day that has ended.
}

const everyone = [0, 1, 2, 3, 4]
const offer_days = 1
const reinvite_days = 2

fn Home.is_member(self) -> Bool { @term > 0 and @pause == 0 }

fn Home.is_eligible(self) -> Bool { not @is_out and @term + @rest + @offer + @cooling == 0 }

fn Home.leave(edit self) {
  @term = 0
  @pause = 0
  @retires_on = none
  @rest = @promised_rest
}

fn Model.roster(self) -> List<(Int, Kind)> {
  var members = List<(Int, Kind)>()
  for who, home in @homes {
    if home.is_member() { members.push((who, home.kind)) }
  }

  members
}

// The panel as it will be after the lookahead, if nobody does anything.
fn Model.ahead(self) -> Model {
  var later = copy self
  for _ in 0..@lookahead { later.next_day() }
  later
}

// The shortfall that invitations have to fill, if `extra` had offers too.
fn Model.shortfall_with(self, extra: [Kind]) -> Int {
  later = @ahead()
  placed = everyone.filter(who => later.homes[who].is_member() or @homes[who].offer > 0)
  later.shortfall_of(placed.map(who => @homes[who].kind) + extra)
}

fn Model.shortfall_of(self, kinds: [Kind]) -> Int {
  under_65 = kinds.count(k => date(@day).year - k.birth_year < 65)
  yes = [kinds.count(k => k.is_north), kinds.count(k => k.is_single), under_65]
  var total = 0
  for i, count in yes {
    total += max(@wanted[2 * i] - count, 0) + max(@wanted[2 * i + 1] - (kinds.size - count), 0)
  }

  total
}

fn Model.invite(edit self, limit: Int) -> List<Int> {
  var chosen = List<Int>()
  while chosen.size < limit {
    eligible = everyone.filter(who => @homes[who].is_eligible())
    best = eligible.min_by(
      who => (@shortfall_with([@homes[who].kind]), -@homes[who].days_in_line, who)
    ) else break
    if @shortfall_with([@homes[best].kind]) == @shortfall_with([]) { break }
    @homes[best].offer = 1 + offer_days
    @homes[best].cooling = 1 + offer_days + reinvite_days
    chosen.push(best)
  }

  chosen
}

// Whether the shortfall would be the same without `who`, both today and after the lookahead.
fn Model.can_spare(self, staying: [Int], who: Int) -> Bool {
  kinds = staying.map(other => @homes[other].kind)
  others = staying.filter(other => other != who).map(other => @homes[other].kind)
  [copy self, @ahead()].all(panel => panel.shortfall_of(others) == panel.shortfall_of(kinds))
}

fn Model.retire_surplus(edit self, limit: Int) -> List<Int> {
  var chosen = List<Int>()
  while chosen.size < limit and @retirements_in(month(@day)) < @turnover_limit {
    staying = everyone.filter(who => {
      home = @homes[who]
      home.is_member() and home.retires_on is none and home.term > @lookahead
    })

    spare = staying.filter(who => @can_spare(staying, who))
    senior = spare.min_by(who => (-@homes[who].days_served, who)) else break
    @homes[senior].retires_on = @day
    @carry_out_retirements()
    chosen.push(senior)
  }

  chosen
}

fn Model.retirements_in(self, wanted: time.YearMonth) -> Int {
  (@retired + @homes.filter_map(home => home.retires_on)).count(day => month(day) == wanted)
}

// Lives to the end of this month and the next, and looks back on each.
fn Model.two_months(self) -> List<forecast.Month> {
  var later = Model { ..self, rosters: [] }, months = List<forecast.Month>()
  while months.size < 2 {
    this_month = month(later.day)
    if month(later.day + 1) != this_month {
      kinds = later.roster().map(((_, kind)) => kind)
      months.push(forecast.Month {
        month: this_month,
        terms_ending: later.terms_ended.count(day => month(day) == this_month),
        early_retirements: later.retired.count(day => month(day) == this_month),
        members: kinds.size,
        shortfall: later.shortfall_of(kinds),
      })
    }

    later.next_day()
  }

  months
}

fn Model.next_day(edit self) {
  @rosters.push(@roster())
  @day += 1
  for edit home in @homes {
    home.days_in_line = if home.is_eligible() { home.days_in_line + 1 } else { 0 }
    home.days_served += 1
    home.gave_up_today = none
    home.rest = max(home.rest - 1, 0)
    home.offer = max(home.offer - 1, 0)
    home.cooling = max(home.cooling - 1, 0)
    home.pause = max(home.pause - 1, 0)
    if home.term == 1 { @terms_ended.push(@day) }
    if home.term == 1 { home.leave() } else { home.term = max(home.term - 1, 0) }
  }

  @carry_out_retirements()
}

fn Model.carry_out_retirements(edit self) {
  for edit home in @homes {
    if home.retires_on == some(@day) {
      home.leave()
      @retired.push(@day)
    }
  }
}

const first_date = time.Date { year: 2027, month: 12, day: 27 }
const first_day = first_date.day_number()

fn date(day: Int) -> time.Date { first_date.plus_days(day) else panic("too late") }

fn month(day: Int) -> time.YearMonth { date(day).year_month() }

// Returns whether a household's or a manager's step is allowed.
fn Model.act(edit self, who: Int, step: Step) -> Bool {
  var home = copy @homes[who]
  match step {
    :accept(_) if home.offer > 0 => home = Home {
      kind: home.kind,
      term: @stay,
      promised_rest: @rest,
    }
    :decline(_) if home.offer > 0 => home = Home { kind: home.kind, cooling: reinvite_days }
    :take_back_offer(_) if home.offer > 0 => home = Home { kind: home.kind }
    :pause(_, days) if home.term > 0 => home.pause = days else home.term
    :resume(_) if home.pause > 0 => home.pause = 0
    :withdraw(_) | :record_withdrawal(_) => {
      if home.term > 0 {
        home.gave_up_today = Place {
          term: home.term,
          pause: home.pause,
          retires_on: home.retires_on,
        }

        home.leave()
      }

      home = Home { ..home, offer: 0, is_out: true, days_in_line: 0 }
    }
    :undo_withdrawal(_) => {
      Place { term, pause, retires_on } = home.gave_up_today else return false
      if retires_on is some(day) and @retirements_in(month(day)) >= @turnover_limit { return false }
      home = Home { ..home, term, pause, retires_on, rest: 0, is_out: false, gave_up_today: none }
    }
    :volunteer(_) if home.is_out => home.is_out = false
    :change(_, kind) => home.kind = kind
    :retire(_, in_days) if in_days < home.term => {
      @homes[who].retires_on = none
      is_full = @retirements_in(month(@day + in_days)) >= @turnover_limit
      if not is_full { home.retires_on = @day + in_days }
      @homes[who] = home
      @carry_out_retirements()
      return not is_full
    }
    :cancel_retirement(_) if home.retires_on is not none => home.retires_on = none
    else => return false
  }

  @homes[who] = home
  true
}

fn profile_of(kind: Kind) -> Profile {
  Profile {
    region: if kind.is_north { "north" } else { "south" },
    size: if kind.is_single { 1 } else { 2 },
    birth_year: kind.birth_year,
  }
}

fn targets_of(wanted: [Wanted; 6]) -> Targets {
  Targets {
    regions: Map.of_pairs([("north", wanted[0]), ("south", wanted[1])]),
    sizes: Map.of_pairs([(SizeBand.one, wanted[2]), (SizeBand.two, wanted[3])]),
    ages: Map.of_pairs([(AgeBand.under_65, wanted[4]), (AgeBand.over_64, wanted[5])]),
  }
}

fn new_state(kinds: [Kind], wanted: [Wanted; 6]) -> State {
  var state = State()
  state.policy = Policy {
    max_stay_days: 3,
    rest_days: 2,
    offer_days,
    reinvite_days,
    monthly_turnover_limit: 1,
  }

  state.targets = targets_of(wanted)
  for who, kind in kinds {
    state.households.insert("{who}", Household(first_day, who, profile_of(kind)))
  }

  state
}

// As in the store, a step that fails changes nothing.
fn act(edit state: State, today: Day, id: Str, step: Step) -> Bool {
  var draft = copy state, home = state.households.get(id) else panic("it has registered")
  {
    match step {
      :accept(_) => home.accept(today, state.policy)
      :decline(_) => home.decline(today, state.policy)
      :take_back_offer(_) => home.take_back_offer(today)
      :pause(_, days) => home.pause(today, days.map(n => today + n))
      :resume(_) => home.resume(today)
      :withdraw(_) => home.withdraw(today)
      :record_withdrawal(_) =>
        home.record_withdrawal(RecordedWithdrawal { on: today, reason: :asked, by: "mia" })
      :undo_withdrawal(_) => home = turnover.undo_withdrawal(edit draft, id, today)
      :volunteer(_) => home.volunteer(today)
      :change(_, kind) => home.set_profile(today, profile_of(kind))
      else => {}
    }

    draft.households.put(id, home)
    if step is :retire(_, in_days) { turnover.plan(edit draft, id, today, today + in_days) }
    if step is :cancel_retirement(_) { turnover.cancel(edit draft, id, today) }
  } catch _ {
    return false
  }

  state = draft
  true
}

fn roster_on(state: State, day: Day) -> List<(Text, Profile)> {
  members = state.households.all().to_list().filter(((_, home)) => home.is_member_on(day))
  members.map(((id, home)) => (copy id, copy home.profile_on(day)))
}

fn take_step(edit state: State, edit model: Model, step: Step) {
  today = first_day + model.day
  match step {
    :next_day => model.next_day()
    :invite(limit) =>
      expect invite(edit state, today, limit) == model.invite(limit).map(who => "{who}")
    :invite_and_accept => {
      take_step(edit state, edit model, :invite(4))
      for who in 0..5 { take_step(edit state, edit model, :accept(who)) }
    }
    :retire_surplus(limit) => {
      retired = turnover.retire_surplus(edit state, today, limit)
      expect retired == model.retire_surplus(limit).map(who => "{who}")
    }
    :set_terms(stay, rest, lookahead) => {
      model.stay = stay
      model.rest = rest
      model.lookahead = min(lookahead, stay - 1)
      state.policy = Policy {
        ..state.policy,
        max_stay_days: stay,
        rest_days: rest,
        lookahead_days: model.lookahead,
      }
    }
    :set_targets(wanted) => {
      state.targets = targets_of(wanted)
      model.wanted = wanted
    }
    :set_turnover_limit(limit) => {
      // No stay is long enough for a retirement to be planned further ahead.
      fits = [0, 4].all(days => model.retirements_in(month(model.day + days)) <= limit)
      state.policy.monthly_turnover_limit = limit
      expect state.fits_turnover_limit(today) == fits
      if fits { model.turnover_limit = limit }
      state.policy.monthly_turnover_limit = model.turnover_limit
    }
    :accept(who)
        | :decline(who)
        | :take_back_offer(who)
        | :pause(who, _)
        | :resume(who)
        | :withdraw(who)
        | :record_withdrawal(who)
        | :volunteer(who)
        | :undo_withdrawal(who)
        | :change(who, _)
        | :retire(who, _)
        | :cancel_retirement(who) => {
      expect act(edit state, today, "{who}", step) == model.act(who, step)
    }
  }
}

// Each step may also end the day, so that a run is long enough for households to return.
fn compare(kinds: [Kind; 5], wanted: [Wanted; 6], steps: [(Step, Bool)]) {
  var state = new_state(kinds, wanted)
  var model = Model { homes: kinds.map(kind => Home { kind }), wanted }
  for (step, ends_day) in steps {
    take_step(edit state, edit model, step)
    if ends_day { model.next_day() }
    expect balance(state, first_day + model.day).with_offers.shortfall() == model.shortfall_with([])
    expect forecast.by_month(state, first_day + model.day, 2) == model.two_months()
  }

  // By now this is partly history and partly forecast.
  for _ in 0..5 { model.next_day() }
  for day, roster in model.rosters {
    expect roster_on(state, first_day + day)
      == roster.map(((who, kind)) => ("{who}", profile_of(kind)))
  }
}

test "the panel agrees with a plain model" (
  kinds: [Kind; 5],
  wanted: [Wanted; 6],
  steps: List<(Step, Bool)>,
) {
  compare(kinds, wanted, [(Step.invite_and_accept, false)] + steps)
}

// Generated steps seldom build up a surplus, so this one has a panel join over two days, and then
// changes the targets on December 30. The lookahead may reach into January from there.
test "rounds around the new year agree with the model" (
  kinds: [Kind; 5],
  wanted: [Wanted; 6],
  first_to_join: Who,
  lookahead: Wanted,
  turnover_limit: Wanted,
  before_rounds: Step,
  round_size: Few,
  steps: List<(Step, Bool)>,
) {
  opening: List<(Step, Bool)> = [
    (:next_day, false),
    (:set_terms(4, 1, 0), true),
    (:invite(4), false),
    (:accept(first_to_join), true),
    (:invite_and_accept, false),
    (:set_terms(4, 1, lookahead), false),
    (:set_turnover_limit(turnover_limit), false),
    (:set_targets(wanted), false),
    (before_rounds, false),
    (:retire_surplus(round_size), false),
    (:invite(round_size), true),
    (:retire_surplus(4), false),
  ]

  compare(kinds, [3; 6], opening + steps)
}

// Generated steps seldom have one household withdraw and undo on the same day, so this one does.
test "an undo agrees with the model, whatever has happened since the withdrawal" (
  kinds: [Kind; 5],
  who: Who,
  retires_in: Wanted,
  pause_days: Few?,
  meanwhile: [Step; 3],
  steps: List<(Step, Bool)>,
) {
  opening: List<(Step, Bool)> = [
    (:invite_and_accept, false),
    (:pause(who, pause_days), true),
    (:retire(who, retires_in), false),
    (:withdraw(who), false),
  ]

  undoing = meanwhile.map(step => (step, false)) + [(Step.undo_withdrawal(who), false)]
  compare(kinds, [3; 6], opening + undoing + steps)
}

// Generated steps seldom take back an offer that's open, so this one does.
test "the rounds after an offer is taken back agree with the model" (
  kinds: [Kind; 5],
  who: Who,
  round_size: Few,
  ends_day: [Bool; 2],
  steps: List<(Step, Bool)>,
) {
  opening: List<(Step, Bool)> = [
    (:invite(round_size), ends_day[0]),
    (:take_back_offer(who), ends_day[1]),
    (:invite(4), false),
  ]

  compare(kinds, [3; 6], opening + steps)
}
