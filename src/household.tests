import ./profile { Region }

fn living_in(region: Region) -> Profile { Profile { region, size: 2, birth_year: 1980 } }

test "a new profile applies from today, and earlier days keep theirs" {
  var household = invited_on(0)
  household.accept(0, Policy {})
  household.set_profile(10, living_in("east"))
  household.set_profile(10, living_in("south"))
  household.set_profile(20, living_in("west"))

  regions = [9, 10, 19, 20].map(day => copy household.profile_on(day).region)
  expect regions == ["north", "south", "south", "west"]
  expect household.former_profiles.size == 2
}

test "a household that has never been on the panel keeps no old profiles" {
  var household = Household(0, 0, living_in("north"))
  for day in 1..=365 { household.set_profile(day, living_in("region {day}")) }
  expect household.former_profiles.size == 0
}

const short_terms = Policy { max_stay_days: 10, rest_days: 5, offer_days: 2, reinvite_days: 3 }

fn invited_on(day: Day) -> Household {
  var household = Household(day, 0, living_in("north"))
  household.invite(day, short_terms)
  household
}

fn joined_on(day: Day) -> Household {
  var household = invited_on(day)
  household.accept(day, short_terms)
  household
}

test "a household serves its term, rests, and can then return" {
  var household = joined_on(100)
  expect not household.is_member_on(99)
  expect [100, 109, 110, 114, 115].map(day => household.status(day))
    == [:member, :member, :resting, :resting, :waiting]
  expect household.invite(114, short_terms) fails :not_eligible
  expect household.available_on() == 115

  household.invite(115, short_terms)
  household.accept(115, short_terms)
  expect household.is_member_on(109) and not household.is_member_on(114)
  expect household.is_member_on(115)
}

test "an offer lapses, and the next has to wait" {
  var household = invited_on(100)
  expect [102, 103, 105, 106].map(day => household.status(day))
    == [:invited, :resting, :resting, :waiting]
  expect household.invite(101, short_terms) fails :not_eligible
  expect household.accept(103, short_terms) fails :no_offer
}

test "an offer is answered once" {
  var declined = invited_on(100), accepted = joined_on(100)
  declined.decline(101, short_terms)
  expect declined.accept(101, short_terms) fails :no_offer
  expect not declined.is_eligible(103) and declined.is_eligible(104)
  expect accepted.accept(100, short_terms) fails :no_offer
  expect accepted.decline(100, short_terms) fails :no_offer
}

test "a pause takes days out of the membership, and doesn't lengthen the term" {
  var household = joined_on(100)
  expect household.pause(101, 101) fails :bad_date
  household.pause(101, 103)
  household.pause(105, none)
  household.resume(107)
  expect household.resume(107) fails :not_paused
  household.pause(109, 200)

  member_days = List.filled_by(20, i => 95 + i).filter(day => household.is_member_on(day))
  expect member_days == [100, 103, 104, 107, 108]
  expect household.status(109) == :paused and household.status(110) == :resting
  expect household.pause(110, none) fails :not_on_panel
}

test "withdrawing and volunteering again doesn't skip the rest" {
  var household = joined_on(100)
  expect household.volunteer(100) fails :not_withdrawn
  household.withdraw(100)
  expect not household.is_member_on(100) and household.status(200) == :withdrawn
  household.volunteer(100)
  expect not household.is_eligible(104) and household.is_eligible(105)
}

test "an undo leaves a household as it was, on any day of its stay" {
  var household = joined_on(100)
  today = each(100..109)
  if each(false, true) { household.pause(100, 105) }
  if each(false, true) {
    household.plan_retirement(100, 109, by_rotation: each(false, true))
  }

  before = copy household
  for _ in 0..2 {
    household.withdraw(today)
    expect household.undo_withdrawal(today + 1) fails :nothing_to_undo
    household.undo_withdrawal(today)
    expect household.undo_withdrawal(today) fails :nothing_to_undo
    expect household == before
  }
}

test "a withdrawal that ended no stay can't be taken back" {
  var retired = joined_on(105)
  retired.plan_retirement(110, 110)
  (waiting, term_over) = (Household(0, 0, living_in("north")), joined_on(100))
  var household = each(waiting, invited_on(110), term_over, retired)
  household.withdraw(110)

  before = copy household
  expect household.undo_withdrawal(110) fails :nothing_to_undo
  expect household == before
}

type Step = move | join | withdraw | volunteer | undo_withdrawal
type Gap = Int where 0 <= it <= 6

test "a household has no more old profiles than days served" (steps: List<(Gap, Step)>) {
  var household = Household(0, 0, living_in("north")), today = 0
  for turn, (gap, step) in steps {
    today += gap
    match step {
      :move => household.set_profile(today, living_in("region {turn}"))
      :join => if household.is_eligible(today) {
        household.invite(today, short_terms)
        household.accept(today, short_terms)
      }
      :withdraw => household.withdraw(today)
      :volunteer => if household.has_withdrawn { household.volunteer(today) }
      :undo_withdrawal => household.undo_withdrawal(today) catch :nothing_to_undo {}
    }

    days_served = household.stays.sum(stay => min(stay.end, today) - stay.start)
    expect household.former_profiles.size <= days_served
  }
}
