// Compares rotations with a plain model, which is written from the ticket. It has its own record of
// each stay, and counts everything again for each move.
import random
import ./household { Household }
import ./policy { Policy }
import ./profile { Profile }
import ./stay { Ending }

data Spell {
  who: Int,
  joined: Day,
  term_end: Day,
  leaves: Day,
  ending: Ending = :term_over,
  by_rotation: Bool = false,
}

type Model { today: Day, policy: Policy, profiles: List<Profile> = [], spells: List<Spell> = [] }

// Ids don't sort in the order of registering.
fn id_of(who: Int) -> Text { "{who * 7 % 41}" }

fn Model.departures(self, month: YearMonth) -> List<Spell> {
  @spells.filter(it => it.ending is not :withdrew and date_of(it.leaves).year_month() == month)
}

fn Model.has_room(self, month: YearMonth, most: Int) -> Bool {
  departures = @departures(month)
  departures.size < most
    and departures.count(it => it.ending is :retired) < @policy.monthly_turnover_limit
}

fn Model.groups(self, who: Int) -> [Int; 3] {
  profile = @profiles[who]
  age = date_of(@today).year - profile.birth_year
  [profile.region[0], min(profile.size, 5), [35, 50, 65].count(first => age >= first)]
}

// With so few households, two of these are equal only if the fractions are.
fn Model.score(self, who: Int, month: YearMonth) -> F64 {
  var highest = 0.0
  for kind, group in @groups(who) {
    lost = @departures(month).count(it => @groups(it.who)[kind] == group)
    on_panel = @spells.count(it => it.leaves > @today and @groups(it.who)[kind] == group)
    highest = max(highest, F64(lost) / F64(on_panel))
  }

  highest
}

fn Spell.moved_to(self, month: YearMonth) -> Day {
  min(month.first_day().day_number() + date_of(@leaves).day - 1, month.last_day().day_number())
}

fn Model.can_move(self, spell: Spell, from: YearMonth, to: YearMonth) -> Bool {
  spell.ending is :term_over
    and date_of(spell.leaves).year_month() == from
    and spell.moved_to(to) - spell.joined >= @policy.rotation_min_stay_days
    and spell.moved_to(to) - @today >= @policy.rotation_notice_days
}

fn Model.rotate(edit self, most: Int, limit: Int) -> Plan {
  earlier = copy self
  months = date_of(@today).year_month().through(date_of(@today + 365).year_month())
  var retirements = List<Retirement>()
  for at, from in months {
    for to in months[..at].reversed() {
      while @departures(from).size > most and @has_room(to, most) and retirements.size < limit {
        movable = @spells.filter(it => @can_move(it, from, to))
        best = movable.min_by(it => (@score(it.who, to), -it.joined, -it.who)) else break
        @spells[@spells.find(best) else panic("it's one of them")] = Spell {
          ..best,
          leaves: best.moved_to(to),
          ending: :retired,
          by_rotation: true,
        }

        retirements.push(Retirement {
          household: id_of(best.who),
          leaves_on: date_of(best.moved_to(to)),
        })
      }
    }
  }

  Plan {
    retirements,
    months: months.filter(month => @departures(month).size > 0).map(month => {
      MonthTotals { month, before: earlier.departures(month).size, after: @departures(month).size }
    }),
    excess: months.sum(month => max(@departures(month).size - most, 0)),
  }
}

fn Model.cancel(edit self, limit: Int) -> List<Text> {
  var ids = List<Text>()
  while ids.size < limit {
    planned = @spells.filter(it => it.by_rotation and it.leaves > @today)
    first = planned.min_by(it => (it.leaves, it.who)) else break
    @spells[@spells.find(first) else panic("it's one of them")] = Spell {
      ..first,
      leaves: first.term_end,
      ending: :term_over,
      by_rotation: false,
    }

    ids.push(id_of(first.who))
  }

  ids
}

// Has a household join on that day. It may then withdraw, pause or be retired by hand.
fn serve(edit home: Household, joined: Day, term: Int, today: Day, edit rng: random.Rng) -> Spell {
  terms = Policy { max_stay_days: term, rest_days: 1 }
  home.invite(joined, terms)
  home.accept(joined, terms)
  spell = Spell { who: home.number, joined, term_end: joined + term, leaves: joined + term }
  day = joined + rng.below(term)
  match rng.below(8) {
    0 => {
      home.plan_retirement(joined, day)
      return Spell { ..spell, leaves: day, ending: :retired }
    }
    1 => {
      home.withdraw(min(day, today))
      return Spell { ..spell, leaves: min(day, today), ending: :withdrew }
    }
    2 => home.pause(joined, none)
    else => {}
  }

  spell
}

fn any_profile(edit rng: random.Rng) -> Profile {
  Profile { region: "{rng.below(3)}", size: 3 + rng.below(4), birth_year: 1962 + rng.below(3) }
}

// Up to 40 households, on a day from November 2027 to February 2028. Most joined on the same few
// days, and some have had short stays since.
fn any_panel(edit rng: random.Rng) -> (State, Model) {
  today = Date { year: 2027, month: 11, day: 1 }.day_number() + rng.below(120)
  var state = State()
  state.policy = Policy {
    monthly_turnover_limit: rng.below(7),
    rotation_min_stay_days: 1 + rng.below(150),
    rotation_notice_days: 1 + rng.below(1 + rng.below(60)),
  }

  var model = Model { today, policy: state.policy }
  intakes = List.filled_by(4, _ => today - rng.below(120))
  for who in 0..rng.below(41) {
    var joined = intakes[rng.below(4)], home = Household(joined, who, any_profile(edit rng))
    while joined <= today and home.is_eligible(joined) {
      term = if rng.below(3) == 0 { 1 + rng.below(today - joined + 9) } else { 200 }
      spell = serve(edit home, joined, term, today, edit rng)
      model.spells.push(spell)
      joined = spell.leaves + 1 + rng.below(3)
    }

    home.set_profile(today, any_profile(edit rng))
    model.profiles.push(home.profile)
    state.households.insert(id_of(who), home)
  }

  (state, model)
}

fn expect_same_stays(state: State, model: Model) {
  for who in 0..model.profiles.size {
    home = state.households.get(id_of(who)) else panic("it has registered")
    expect home.stays.map(it => (it.end, it.ending, it.by_rotation))
      == model.spells.filter(it => it.who == who).map(it => (it.leaves, it.ending, it.by_rotation))
  }
}

// Returns how many members were moved.
fn compare(seed: u32) -> Int {
  var rng = random.new(seed), moved = 0
  var (state, model) = any_panel(edit rng)
  for _ in 0..3 {
    (most, limit) = (1 + rng.below(7), 1 + rng.below(25))
    planned = run(edit state, model.today, most, limit)
    expect planned == model.rotate(most, limit)
    expect_same_stays(state, model)
    moved += planned.retirements.size

    model.today += rng.below(40)
    count = rng.below(12)
    expect cancel(edit state, model.today, count) == model.cancel(count)
    expect_same_stays(state, model)
  }

  moved
}

test "rotating and canceling agree with a plain model" (seed: u32) { _ = compare(seed) }

test "the model's panels are crowded enough to move many members" {
  expect List.filled_by(300, seed => compare(u32(seed))).sum() > 1_000
}
