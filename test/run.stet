// Runs the built server at its largest size, on real sockets and files, and logs how long each
// route takes. It starts in an empty folder, with the program's path in PROGRAM, a free port in
// PORT, and its address in URL.
import exec
import json { Json }
import settings
import tasks
import time
import unix
import web
import server/members
import server/rules
import server/saved_state { Tx }
import /src/accounts { max_accounts }
import /src/household { Household }
import /src/policy { Days, Policy }
import /src/profile { Profile }
import /src/rounds { max_round }
import /src/state { database, State }

const region_count = 1_000
const batch_size = 2_000
const password = "a long password"

// The store's rules don't let a stay be backdated, so the households' history is written under a
// clock that has been set back.
data EarlierClock { days_ago: Int }

EarlierClock is Clock {
  fn now(self) -> Moment { Clock.now() - 24h * @days_ago }
  forward monotonic, monotonic_micros
}

// Each household has served two stays, and every other one is now serving a third. Returns how many
// days ago each of them began.
fn usual_stays(n: Int) -> List<Int> { copy [4_000, 2_000, n % 700].first_items(3 - n % 2) }

// Has household `n` join the panel today, and registers it first if it's new.
fn join(edit state: State, tx: Tx, n: Int) {
  today = state.today(tx.now)
  region = "r{n / 2 % region_count}"
  profile = Profile { region, size: 1 + n % 7, birth_year: 1930 + n % 71 }
  var household = state.households.get(tx.user_id) else Household(today, n, profile)
  household.invite(today, state.policy)
  household.accept(today, state.policy)
  state.households.put(tx.user_id, household)
}

// Signing up so many would take hours, so they're written straight to the store. Only the first
// can sign in.
fn add_accounts() -> List<Text> {
  first_hash = members.hash_password(password, database)
  var ids = List<Text>()
  for first in 0..max_accounts by batch_size {
    ids += database.change(rules.no_caller(), (_, tx) => List.filled_by(batch_size, i => {
      hash = if first + i == 0 { first_hash } else { members.no_password() }
      members.add_account(edit tx, "home{first + i}", hash, database).id
    }))
  }

  ids
}

// The store's rules only let a household join in a change of its own.
pub fn add_households(max_stay_days: Days, stays_of: fn(Int) -> List<Int>) {
  var joining = Map<Int, List<Int>>()
  for n in 0..max_accounts {
    for days_ago in stays_of(n) { joining.get_or_insert(days_ago, []).push(n) }
  }

  var opened = database.open(), ids = List<Text>()
  operator = opened.operator()
  for days_ago in joining.keys().sorted().reversed() {
    with Clock = EarlierClock { days_ago } {
      with saved_state.Store = edit opened {
        if ids.is_empty() {
          ids = add_accounts()
          database.change(rules.no_caller(), (state, _) => {
            state.policy = Policy { ..state.policy, max_stay_days }
          })
        }

        for batch in joining[days_ago].chunks(batch_size) {
          _ = tasks.map_index(batch.size, i => database.change(rules.no_caller(), (state, tx) => {
            tx.act_for(operator, ids[batch[i]])
            join(edit state, tx, batch[i])
          }))
        }
      }
    }
  }
}

// Starts the server, and waits until it says that it's ready.
pub fn start() -> exec.Child {
  program = settings.program("PROGRAM") else panic("PROGRAM isn't set")
  admin = [
    exec.EnvVar { name: "ADMIN_NAME", value: "root" },
    exec.EnvVar { name: "ADMIN_PASSWORD", value: password },
  ]

  options = exec.Start {
    output: :pipe,
    error: :inherit,
    settings: admin,
    overrides: exec.any_environment(),
  }

  :started(server) = exec.start(program, options) else panic("the server didn't start")
  if Exec.stream(server, :output)?.next() is none { panic("the server didn't start") }
  server
}

pub fn call(api: web.Client, method: Literal, path: Url, body: Str = "") -> json.Doc {
  began = Clock.monotonic()
  request = web.Request { method, body: if body == "" { :empty } else { :json(body) } }
  reply = api.request(path, request)
  Console.print("{method} {Str(path)}: {Clock.monotonic() - began}")
  json.parse(reply.body)
}

// A page of large items may hold fewer than its limit, so this follows the cursors to the end.
fn count_all(api: web.Client, list: Literal, page_at: fn(Str) -> Url) -> Int {
  var total = 0, cursor = ""
  loop {
    page = call(api, "GET", page_at(cursor))
    total += page.at(list).items().count()
    cursor = page.at("next").opt_text() else return total
  }
}

pub fn expect_count(what: Literal, found: Int, wanted: Int) {
  if found != wanted { panic("{what}: found {found}, wanted {wanted}") }
}

fn set_region_targets(api: web.Client, each: Int) {
  regions = Map.of_pairs(List.filled_by(region_count, i => ("r{i}", each)))
  _ = call(api, "PUT", "/targets", "\{\"regions\":{json.encode(regions)}}")
}

data Login is Json { name: Text, password: Text }
data LoggedIn is Json { token: Text }

fn log_in_as(name: Str) -> web.Client {
  url = settings.url("URL") else panic("URL isn't set")
  var api = web.Client { site: web.site(url) }
  login = Login { name, password }
  api.auth =
    web.bearer_from_secret(api.post_json<LoggedIn>("/login", json.encode(login)).token, url)
  api
}

pub fn log_in() -> web.Client {
  api = log_in_as("root")
  _ = call(api, "PATCH", "/policy", `{"invites_hourly":false,"monthly_turnover_limit":1000000}`)
  api
}

// An undo has the most to do if it brings back a retirement, since it counts that month's.
fn undo_before_retirement(api: web.Client) {
  home = log_in_as("home0")
  id = call(home, "GET", "/household").at("id").text()
  tomorrow = json.object().put("leaves_on", time.date(Clock.now() + 24h)).finish()
  _ = api.request("/households/{id}/retirement", web.Request {
    method: "PUT",
    body: :json(tomorrow),
  })

  before = call(home, "GET", "/household").root().json()
  _ = call(home, "POST", "/household/withdraw")
  if call(home, "POST", "/household/undo-withdrawal").root().json() != before {
    panic("an undo didn't restore the stay")
  }

  _ = call(home, "POST", "/household/withdraw")  // This gives the month's place back.
}

fn take_back_an_offer(api: web.Client) {
  shortfall = call(api, "GET", "/balance").at("shortfall").int()
  invited = call(api, "GET", "/households?status=invited&limit=1")
  id = invited.at("households").item(0).at("household").at("id").text()
  _ = api.request("/households/{id}/offer", web.Request { method: "DELETE" })
  expect_count("shortfall", call(api, "GET", "/balance").at("shortfall").int(), shortfall + 1)
}

// Root's account is the newest, so the list has to pass over every household.
fn list_staff(api: web.Client) {
  for n in [1, max_accounts / 2] {
    appointment = json.object().put("name", "home{n}").put("role", "analyst").finish()
    _ = api.request("/roles", web.Request { method: "PUT", body: :json(appointment) })
  }

  for limit in [1, 10_000] {
    expect_count("staff", count_all(api, "staff", at => "/roles?limit={limit}&cursor={at}"), 3)
  }
}

fn main() {
  add_households(730, usual_stays)
  var server = start()
  api = log_in()
  list_staff(api)

  // Each region has 100 members, and 100 households that are waiting.
  set_region_targets(api, 110)
  expect_count(
    "invited",
    call(api, "POST", "/invitations", "\{}").at("households").items().count(),
    max_round,
  )
  balance = call(api, "GET", "/balance")
  expect_count("shortfall", balance.at("shortfall").int(), 10 * region_count - max_round)

  today = balance.at("counted_on").text()
  members_today = count_all(api, "members", at => "/membership/{today}?limit=10000&cursor={at}")
  expect_count("members", members_today, max_accounts / 2)
  expect_count("members in 1900", count_all(api, "members", _ => "/membership/1900-01-01"), 0)
  departures = count_all(api, "departures", at => "/departures?limit=10000&cursor={at}")
  expect_count("departures", departures, max_accounts / 2)
  listed = count_all(api, "households", at => "/households?status=invited&limit=10000&cursor={at}")
  expect_count("listed", listed, max_round)
  expect_count("months", call(api, "GET", "/forecast?months=60").at("months").items().count(), 60)
  take_back_an_offer(api)

  set_region_targets(api, 90)
  expect_count(
    "retired",
    call(api, "POST", "/retirements", "\{}").at("households").items().count(),
    max_round,
  )
  undo_before_retirement(api)
  _ = call(api, "PATCH", "/policy", `{"monthly_turnover_limit":5000}`)

  // The month's turnover limit is now used up, but that doesn't stop a withdrawal.
  first =
    call(api, "GET", "/membership/{today}?limit=1").at("members").item(0).at("household").text()
  left = call(api, "POST", "/households/{first}/withdrawal", `{"reason":"gone"}`)
  expect_count("records", left.at("recorded_withdrawals").items().count(), 1)

  // It's all really on the disk.
  saved = call(api, "GET", "/balance").root().json()
  _ = exec.stop(server, :kill, 0s)
  server = start()
  if call(api, "GET", "/balance").at("regions").json() != json.parse(saved).at("regions").json() {
    panic("a change was lost")
  }

  // On Windows, :term is a kill.
  stopped = exec.stop(server, :term, 10s)
  if stopped is not :exited(0) and Process.system() is not :windows {
    panic("the server didn't stop cleanly")
  }
}
