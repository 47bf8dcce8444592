// Compares the panel with a plain model, which is written from the spec and lives a day at a time.
// The model keeps no history: it counts days down, and notes who was a member as each day ends.
import time
import ./household { Household }
import ./policy { Policy, Targets }
import ./profile { AgeBand, Profile, SizeBand }
import ./turnover

type Who = Int where 0 <= it <= 4
type Few = Int where 1 <= it <= 4
type Wanted = Int where 0 <= it <= 3

data Kind { is_north: Bool, is_single: Bool, is_young: Bool }

type Step =
  | next_day
  | invite(limit: Few)
  | invite_and_accept
  | accept(Who)
  | decline(Who)
  | pause(Who, days: Few?)
  | resume(Who)
  | withdraw(Who)
  | volunteer(Who)
  | change(Who, Kind)
  | retire(Who, in_days: Wanted)
  | cancel_retirement(Who)
  | set_terms(stay: Few, rest: Few)

// Each count is of days that are left, including today.
data Home {
  kind: Kind,
  term: Int = 0,
  rest: Int = 0,
  promised_rest: Int = 0,
  offer: Int = 0,
  cooling: Int = 0,
  pause: Int = 0,
  retires_on: Int? = none,
  is_out: Bool = false,
  days_in_line: Int = 0,
}

type Model {
  homes: List<Home>,
  wanted: [Wanted; 6],  // North, south, single, couple, young and old.
  day: Int = 0,         // Day 0 is March 27, so April begins on day 5.
  stay: Int = 3,
  rest: Int = 2,
  retired: List<Int> = [],                // The days on which retirements took effect.
  rosters: List<List<(Int, Kind)>> = [],  // The members of each day that has ended.
}

const offer_days = 1
const reinvite_days = 2
const turnover_limit = 1

fn Home.is_member(self) -> Bool { @term > 0 and @pause == 0 }

fn Home.is_eligible(self) -> Bool { not @is_out and @term + @rest + @offer + @cooling == 0 }

fn Home.leave(edit self) {
  @term = 0
  @pause = 0
  @retires_on = none
  @rest = @promised_rest
}

fn Model.roster(self) -> List<(Int, Kind)> {
  var members = List<(Int, Kind)>()
  for who, home in @homes {
    if home.is_member() { members.push((who, home.kind)) }
  }

  members
}

fn Model.shortfall_with(self, extra: [Kind]) -> Int {
  kinds = @homes.filter(home => home.is_member() or home.offer > 0).map(home => home.kind) + extra
  yes = [kinds.count(k => k.is_north), kinds.count(k => k.is_single), kinds.count(k => k.is_young)]
  var total = 0
  for i, count in yes {
    total += max(@wanted[2 * i] - count, 0) + max(@wanted[2 * i + 1] - (kinds.size - count), 0)
  }

  total
}

fn Model.invite(edit self, limit: Int) -> List<Int> {
  var chosen = List<Int>()
  while chosen.size < limit {
    eligible = List.filled_by(@homes.size, who => who).filter(who => @homes[who].is_eligible())
    best = eligible.min_by(
      who => (@shortfall_with([@homes[who].kind]), -@homes[who].days_in_line, who)
    ) else break
    if @shortfall_with([@homes[best].kind]) == @shortfall_with([]) { break }
    @homes[best].offer = 1 + offer_days
    @homes[best].cooling = 1 + offer_days + reinvite_days
    chosen.push(best)
  }

  chosen
}

fn Model.next_day(edit self) {
  @rosters.push(@roster())
  @day += 1
  for edit home in @homes {
    home.days_in_line = if home.is_eligible() { home.days_in_line + 1 } else { 0 }
    home.rest = max(home.rest - 1, 0)
    home.offer = max(home.offer - 1, 0)
    home.cooling = max(home.cooling - 1, 0)
    home.pause = max(home.pause - 1, 0)
    if home.term == 1 { home.leave() } else { home.term = max(home.term - 1, 0) }
  }

  @carry_out_retirements()
}

fn Model.carry_out_retirements(edit self) {
  for edit home in @homes {
    if home.retires_on == some(@day) {
      home.leave()
      @retired.push(@day)
    }
  }
}

fn month(day: Int) -> Int {
  (time.Date { year: 2027, month: 3, day: 27 }.plus_days(day) else panic("too late")).month
}

// Returns whether a household's or a manager's step is allowed.
fn Model.act(edit self, who: Int, step: Step) -> Bool {
  var home = copy @homes[who]
  match step {
    :accept(_) if home.offer > 0 => home = Home {
      kind: home.kind,
      term: @stay,
      promised_rest: @rest,
    }
    :decline(_) if home.offer > 0 => home = Home { kind: home.kind, cooling: reinvite_days }
    :pause(_, days) if home.term > 0 => home.pause = days else home.term
    :resume(_) if home.pause > 0 => home.pause = 0
    :withdraw(_) => {
      if home.term > 0 { home.leave() }
      home = Home { ..home, offer: 0, is_out: true, days_in_line: 0 }
    }
    :volunteer(_) if home.is_out => home.is_out = false
    :change(_, kind) => home.kind = kind
    :retire(_, in_days) if in_days < home.term => {
      @homes[who].retires_on = none
      planned = @retired + @homes.filter_map(other => other.retires_on)
      is_full = planned.count(day => month(day) == month(@day + in_days)) >= turnover_limit
      if not is_full { home.retires_on = @day + in_days }
      @homes[who] = home
      @carry_out_retirements()
      return not is_full
    }
    :cancel_retirement(_) if home.retires_on is not none => home.retires_on = none
    else => return false
  }

  @homes[who] = home
  true
}

const first_day = time.Date { year: 2027, month: 3, day: 27 }.day_number()

fn profile_of(kind: Kind) -> Profile {
  Profile {
    region: if kind.is_north { "north" } else { "south" },
    size: if kind.is_single { 1 } else { 2 },
    birth_year: if kind.is_young { 2000 } else { 1950 },
  }
}

fn new_state(kinds: [Kind], wanted: [Wanted; 6]) -> State {
  var state = State()
  state.policy = Policy {
    max_stay_days: 3,
    rest_days: 2,
    offer_days,
    reinvite_days,
    monthly_turnover_limit: turnover_limit,
  }

  state.targets = Targets {
    regions: Map.of_pairs([("north", wanted[0]), ("south", wanted[1])]),
    sizes: Map.of_pairs([(SizeBand.one, wanted[2]), (SizeBand.two, wanted[3])]),
    ages: Map.of_pairs([(AgeBand.under_35, wanted[4]), (AgeBand.over_64, wanted[5])]),
  }

  for who, kind in kinds {
    state.households.insert("{who}", Household(first_day, who, profile_of(kind)))
  }

  state
}

// As in the store, a step that fails changes nothing.
fn act(edit state: State, today: Day, id: Str, step: Step) -> Bool {
  var draft = copy state, home = state.households.get(id) else panic("it has registered")
  {
    match step {
      :accept(_) => home.accept(today, state.policy)
      :decline(_) => home.decline(today, state.policy)
      :pause(_, days) => home.pause(today, days.map(n => today + n))
      :resume(_) => home.resume(today)
      :withdraw(_) => home.withdraw(today)
      :volunteer(_) => home.volunteer(today)
      :change(_, kind) => home.set_profile(today, profile_of(kind))
      else => {}
    }

    draft.households.put(id, home)
    if step is :retire(_, in_days) { turnover.plan(edit draft, id, today, today + in_days) }
    if step is :cancel_retirement(_) { turnover.cancel(edit draft, id, today) }
  } catch _ {
    return false
  }

  state = draft
  true
}

fn roster_on(state: State, day: Day) -> List<(Text, Profile)> {
  members = state.households.all().to_list().filter(((_, home)) => home.is_member_on(day))
  members.map(((id, home)) => (copy id, copy home.profile_on(day)))
}

fn take_step(edit state: State, edit model: Model, step: Step) {
  today = first_day + model.day
  match step {
    :next_day => model.next_day()
    :invite(limit) =>
      expect invite(edit state, today, limit) == model.invite(limit).map(who => "{who}")
    :invite_and_accept => {
      take_step(edit state, edit model, :invite(4))
      for who in 0..5 { take_step(edit state, edit model, :accept(who)) }
    }
    :set_terms(stay, rest) => {
      state.policy = Policy { ..state.policy, max_stay_days: stay, rest_days: rest }
      model.stay = stay
      model.rest = rest
    }
    :accept(who)
        | :decline(who)
        | :pause(who, _)
        | :resume(who)
        | :withdraw(who)
        | :volunteer(who)
        | :change(who, _)
        | :retire(who, _)
        | :cancel_retirement(who) => {
      expect act(edit state, today, "{who}", step) == model.act(who, step)
    }
  }
}

// Each step may also end the day, so that a run is long enough for households to return.
test "the panel agrees with a plain model" (
  kinds: [Kind; 5],
  wanted: [Wanted; 6],
  steps: List<(Step, Bool)>,
) {
  var state = new_state(kinds, wanted)
  var model = Model { homes: kinds.map(kind => Home { kind }), wanted }
  take_step(edit state, edit model, :invite_and_accept)
  for (step, ends_day) in steps {
    take_step(edit state, edit model, step)
    if ends_day { model.next_day() }
    expect balance(state, first_day + model.day).with_offers.shortfall() == model.shortfall_with([])
  }

  // By now this is partly history and partly forecast.
  for _ in 0..5 { model.next_day() }
  for day, roster in model.rosters {
    expect roster_on(state, first_day + day)
      == roster.map(((who, kind)) => ("{who}", profile_of(kind)))
  }
}
