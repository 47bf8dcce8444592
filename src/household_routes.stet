// What a household does for itself. No route here takes an id, so none can reach another household.
import error
import json { Json }
import time
import server/http { Request, Response, SignedIn }
import server/rules
import server/saved_state { Tx }
import server/verbs { Verbs }
import ./calendar { Day }
import ./household { Household }
import ./one_household
import ./policy { Policy }
import ./profile { People, Profile, Region }
import ./refusals { Refusal }
import ./state { database, State }
import ./turnover
import ./views { HouseholdView }

pub fn add_routes(edit router: http.Router<Text>) {
  router.read("GET /household", show)
  router.write("PUT /household", save_profile)
  router.write("POST /household/accept", accept)
  router.write("POST /household/decline", decline)
  router.write("POST /household/pause", pause)
  router.write("POST /household/resume", resume)
  router.write("POST /household/withdraw", withdraw)
  router.write("POST /household/volunteer", volunteer)
  router.write("POST /household/undo-withdrawal", undo_withdrawal)
}

fn show(caller: SignedIn<Text>) -> HouseholdView {
  state = database.state()
  views.of_household(
    caller.id,
    error.found(state.households.get(caller.id)),
    state.today(Clock.now()),
    :itself,
  )
}

data NewProfile is Json { region: Region, size: People, birth_year: time.Year }

// The first call registers the household, and later ones change its profile.
fn save_profile(caller: SignedIn<Text>, request: Request, new: NewProfile) -> Response {
  database.write(request, without_keys(caller), (state, tx) => {
    today = state.today(tx.now)
    profile = Profile { region: new.region, size: new.size, birth_year: new.birth_year }
    age = profile.age_in(calendar.date_of(today).year)
    error.check(18 <= age <= 130, "the head of the household must be 18 to 130", code: "bad_age")

    known = state.households.get(tx.user_id)
    is_new = known is none

    // A household may stay in a region that has since been dropped from the targets.
    is_region = state.targets.regions.has(new.region) or known?.profile.region == some(new.region)
    error.check(is_region, "the region must be one of those at /regions", code: "bad_region")

    var household = known else Household(today, state.households.size(), profile)
    household.set_profile(today, profile)
    state.households.put(tx.user_id, household)
    http.json_of(
      if is_new { 201 } else { 200 },
      views.of_household(tx.user_id, household, today, :itself),
    )
  })
}

fn accept(caller: SignedIn<Text>, request: Request) -> Response {
  database.write(request, without_keys(caller), (state, tx) => {
    change_own(edit state, tx, (household, today, policy) => household.accept(today, policy))
  })
}

fn decline(caller: SignedIn<Text>, request: Request) -> Response {
  database.write(request, without_keys(caller), (state, tx) => {
    change_own(edit state, tx, (household, today, policy) => household.decline(today, policy))
  })
}

// `until` is the first day back.
data NewPause is Json { until: time.Date? }

fn pause(caller: SignedIn<Text>, request: Request, new: NewPause) -> Response {
  until = new.until.map(date => date.day_number())
  database.write(request, without_keys(caller), (state, tx) => {
    change_own(edit state, tx, (household, today, _) => household.pause(today, until))
  })
}

fn resume(caller: SignedIn<Text>, request: Request) -> Response {
  database.write(request, without_keys(caller), (state, tx) => {
    change_own(edit state, tx, (household, today, _) => household.resume(today))
  })
}

fn withdraw(caller: SignedIn<Text>, request: Request) -> Response {
  database.write(request, without_keys(caller), (state, tx) => {
    (id, today) = (tx.user_id, state.today(tx.now))
    household = one_household.withdraw(edit state, edit tx, id, today, it => it.withdraw(today))
    http.json_of(200, views.of_household(id, household, today, :itself))
  })
}

fn volunteer(caller: SignedIn<Text>, request: Request) -> Response {
  database.write(request, without_keys(caller), (state, tx) => {
    change_own(edit state, tx, (household, today, _) => household.volunteer(today))
  })
}

// This mustn't use the store's reserve, or withdrawing and undoing in turn could use it all up.
fn undo_withdrawal(caller: SignedIn<Text>, request: Request) -> Response {
  database.write(request, without_keys(caller), (state, tx) => {
    today = state.today(tx.now)
    household = turnover.undo_withdrawal(edit state, tx.user_id, today)
    http.json_of(200, views.of_household(tx.user_id, household, today, :itself))
  })
}

// Anyone can open an account, so storing a reply for each of its idempotency keys would let a
// stranger fill the store. No route here needs them: a repeat changes nothing, or is refused.
fn without_keys(caller: SignedIn<Text>) -> rules.Actor<Text> {
  rules.caller(caller).ignore_idempotency_key()
}

// Changes the caller's household, and responds with it.
fn change_own(
  edit state: State,
  tx: Tx,
  change: fn(edit Household, Day, Policy) fails Refusal,
) -> Response {
  (today, policy) = (state.today(tx.now), state.policy)
  one_household.change(edit state, tx.user_id, household => {
    change(edit household, today, policy)
    http.json_of(200, views.of_household(tx.user_id, household, today, :itself))
  })
}
