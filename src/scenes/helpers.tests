// The tests in this folder run the real server on a simulated network, disk and clock, which starts
// on 2027-03-01 at 09:00 UTC. Each file has one subject, and this one has the steps that they
// share.
import json
import time
import server/scenarios { Reply, TestClient, anonymous, as_user, day, main_host, move_clock }
import /src/access { Role }
import /src/household { Status }
import /src/main

// ## The server and its settings

// The server has three regions, wants nobody yet, and only invites when a test asks it to.
pub fn with_server(scene: fn()) {
  scenarios.run(main.main, settings: ["ADMIN_NAME=root", "ADMIN_PASSWORD=root password"], () => {
    root = log_in("root")
    set_policy(root, `{"invites_hourly":false}`)
    set_targets(root, `{"regions":{"north":0,"south":0,"east":0}}`)
    scene()
  })
}

pub fn set_targets(manager: TestClient, targets: Str) {
  expect manager.put("/targets", targets).status() == 200
}

pub fn set_policy(manager: TestClient, changes: Str) {
  expect manager.patch("/policy", changes).status() == 200
}

// Moves the clock on to that date, and signs root in again.
pub fn skip_to(date: Str) -> TestClient {
  wanted = time.Date.parse(date) else panic("it's a date")
  today =
    time.Date.parse(log_in("root").get("/balance").text_at("counted_on")) else panic("so is this")
  move_clock(day * (wanted.day_number() - today.day_number()))
  log_in("root")
}

// `set_disk_fault(:full)` would fail every write, even to the space that the store has reserved.
pub fn fill_disk() { main_host().edit_disk(disk => disk.free_bytes = 0) }

// ## Accounts

pub fn sign_up(name: Str) -> TestClient {
  as_user(name)
    .with_login(anonymous().post("/signup", "name={name}&password={name}+password", :form))
}

pub fn try_log_in(name: Str) -> Reply {
  anonymous().post("/login", "name={name}&password={name}+password", :form)
}

pub fn log_in(name: Str) -> TestClient { as_user(name).with_login(try_log_in(name)) }

pub fn with_key(client: TestClient, key: Str) -> TestClient {
  client.with_header("idempotency-key", key)
}

pub fn set_role(client: TestClient, name: Str, role: Str) -> Int {
  client.put("/roles", json.object().put("name", name).put("role", role).finish()).status()
}

pub fn hire(name: Str, role: Str) -> TestClient {
  client = sign_up(name)
  expect set_role(log_in("root"), name, role) == 204
  client
}

// Each member of staff, as a name and a role, in alphabetical order. It's read in pages of `limit`.
pub fn staff_of(manager: TestClient, limit: Int = 1) -> List<Text> {
  var staff = List<Text>(), cursor = ""
  loop {
    reply = manager.get("/roles?limit={limit}&cursor={cursor}")
    expect reply.status() == 200 and 1 <= reply.int_at("staff.size") <= limit
    page = json.parse(reply.body)
    for entry in page.at("staff").items() {
      staff.push("{entry.at("name").text()} {entry.at("role").text()}")
    }

    cursor = page.at("next").opt_text() else return staff.sorted()
  }
}

// The least role that may use each route, as README.md has it. Anyone may use one with none.
pub table least_role(route: Str) -> Role? {
  "POST /signup"                    => none
  "POST /login"                     => none
  "GET /healthz"                    => none
  "POST /logout"                    => :household
  "GET /regions"                    => :household
  "GET /household"                  => :household
  "PUT /household"                  => :household
  "POST /household/accept"          => :household
  "POST /household/decline"         => :household
  "POST /household/pause"           => :household
  "POST /household/resume"          => :household
  "POST /household/withdraw"        => :household
  "POST /household/volunteer"       => :household
  "POST /household/undo-withdrawal" => :household
  "GET /membership/:date"           => :analyst
  "GET /balance"                    => :analyst
  "GET /forecast"                   => :analyst
  "GET /departures"                 => :analyst
  "GET /policy"                     => :analyst
  "GET /targets"                    => :analyst
  else                              => :manager
}

// ## A household's own steps

pub fn put_profile(
  client: TestClient,
  region: Str,
  size: Int = 2,
  birth_year: Int = 1980,
) -> Reply {
  body = json.object().put("region", region).put("size", size).put("birth_year", birth_year)
  client.put("/household", body.finish())
}

pub fn register(name: Str, region: Str, size: Int = 2, birth_year: Int = 1980) -> TestClient {
  client = sign_up(name)
  expect put_profile(client, region, size, birth_year).status() == 201
  client
}

pub fn id_of(client: TestClient) -> Text { client.get("/household").text_at("id") }

pub fn status_of(client: TestClient) -> Text { client.get("/household").text_at("status") }

pub fn record_count(client: TestClient) -> Int {
  client.get("/household").int_at("recorded_withdrawals.size")
}

pub fn act(client: TestClient, action: Str, body: Str = "") -> Reply {
  client.post("/household/{action}", body)
}

pub fn accept(client: TestClient) { expect act(client, "accept").status() == 200 }

pub fn withdraw(client: TestClient) { expect act(client, "withdraw").status() == 200 }

pub fn undo(client: TestClient) -> Reply { act(client, "undo-withdrawal") }

// ## The staff's steps

// Runs a round of invitations or retirements, and returns the ids of those who were chosen.
pub fn run_round(manager: TestClient, path: Str, round: Str = `{}`) -> List<Text> {
  reply = manager.post(path, round)
  List.filled_by(reply.int_at("households.size"), i => reply.text_at("households.{i}"))
}

pub fn invite(manager: TestClient, round: Str = `{}`) -> List<Text> {
  run_round(manager, "/invitations", round)
}

pub fn take_back_offer(manager: TestClient, client: TestClient) -> Reply {
  manager.delete("/households/{id_of(client)}/offer")
}

pub fn retire(manager: TestClient, client: TestClient, date: Str) -> Int {
  body = json.object().put("leaves_on", date).finish()
  manager.put("/households/{id_of(client)}/retirement", body).status()
}

pub fn cancel_retirement(manager: TestClient, client: TestClient) -> Int {
  manager.delete("/households/{id_of(client)}/retirement").status()
}

pub fn record_withdrawal(manager: TestClient, client: TestClient, reason: Str = "asked") -> Reply {
  body = json.object().put("reason", reason).finish()
  manager.post("/households/{id_of(client)}/withdrawal", body)
}

// The ids in a day's membership, in order. It's read in pages of two.
pub fn members_on(analyst: TestClient, date: Str) -> List<Text> {
  var ids = List<Text>(), cursor = ""
  loop {
    page = analyst.get("/membership/{date}?limit=2&cursor={cursor}")
    for i in 0..page.int_at("members.size") { ids.push(page.text_at("members.{i}.household")) }
    if page.json_at("next") == "null" { return ids }
    cursor = page.text_at("next")
  }
}

pub fn name_of(manager: TestClient, id: Str) -> Text {
  listed = json.parse(manager.get("/households").body)
  for entry in listed.at("households").items() {
    if entry.at("household").at("id").text() == id { return entry.at("name").text() }
  }

  panic("the household is listed")
}

// ## Rotations

pub fn preview_rotation(manager: TestClient, max_departures: Int = 2) -> Reply {
  manager.get("/rotation?max_departures={max_departures}")
}

pub fn rotate(manager: TestClient, max_departures: Int = 2) -> Reply {
  manager.post("/rotation", json.object().put("max_departures", max_departures).finish())
}

// A rotation's retirements, each as a name and a date.
pub fn moves_in(manager: TestClient, reply: Reply) -> List<Text> {
  List.filled_by(reply.int_at("retirements.size"), i => {
    name = name_of(manager, reply.text_at("retirements.{i}.household"))
    leaves_on = reply.text_at("retirements.{i}.leaves_on")
    "{name} {leaves_on}"
  })
}

// The names of those whose departures have `by_rotation`, in alphabetical order.
pub fn leaving_by_rotation(manager: TestClient) -> List<Text> {
  reply = manager.get("/departures")
  var names = List<Text>()
  for i in 0..reply.int_at("departures.size") {
    if reply.json_at("departures.{i}.by_rotation") == "false" { continue }
    names.push(name_of(manager, reply.text_at("departures.{i}.member.household")))
  }

  names.sorted()
}

// Returns the names of those whose retirements were canceled.
pub fn cancel_rotation(manager: TestClient) -> List<Text> {
  reply = manager.delete("/rotation")
  expect reply.status() == 200
  List.filled_by(reply.int_at("households.size"), i => {
    name_of(manager, reply.text_at("households.{i}"))
  })
}

// ## Panels to start from

// Registers each of these in the north, and has it join the panel.
pub fn fill_panel(manager: TestClient, names: [Str]) -> List<TestClient> {
  set_targets(manager, "\{\"regions\":\{\"north\":{names.size},\"south\":0}}")
  clients = names.map(name => register(name, "north"))
  expect invite(manager).size == names.size
  for client in clients { accept(client) }
  clients
}

// A new household that has the given status.
pub fn household_that_is(status: Status, manager: TestClient) -> TestClient {
  client = register("ann", "north")
  set_targets(manager, `{"regions":{"north":1}}`)
  if status is not :waiting { _ = invite(manager) }
  if status is :member | :paused { _ = act(client, "accept") }
  if status is :paused { _ = act(client, "pause", `{}`) }
  if status is :resting { _ = act(client, "decline") }
  if status is :withdrawn { _ = act(client, "withdraw") }
  expect status_of(client) == status.name
  client
}

// The north has a target of 1, and the south of 0. The scene is given root.
pub fn with_one_place(scene: fn(TestClient)) {
  with_server(() => {
    root = log_in("root")
    set_targets(root, `{"regions":{"north":1,"south":0}}`)
    scene(root)
  })
}

// Ann joined on 2027-03-31, Bo is waiting for her place, and today is 2027-06-10. The scene is
// given root, Ann and Bo.
pub fn with_ann_and_bo(scene: fn(TestClient, TestClient, TestClient)) {
  with_server(() => {
    _ = fill_panel(skip_to("2027-03-31"), ["ann"])
    root = skip_to("2027-06-10")
    scene(root, log_in("ann"), register("bo", "north"))
  })
}

// These join on 2027-03-31, so each is due to leave on 2029-03-30. The turnover limit is 2. The
// scene is given root, and the households.
pub fn with_cohort(
  scene: fn(TestClient, List<TestClient>),
  names: [Str] = ["ann", "bo", "cy", "di", "ed"],
) {
  with_server(() => {
    root = skip_to("2027-03-31")
    set_policy(root, `{"monthly_turnover_limit":2}`)
    scene(root, fill_panel(root, names))
  })
}
