// These tests run the real server on a simulated network, disk and clock, which starts on
// 2027-03-01 at 09:00 UTC.
import json
import server/access_test { Customer }
import server/request_search
import server/scenarios { Reply, TestClient, anonymous, as_user, kill, start }

// The server has three regions, and wants nobody yet.
fn with_server(scene: fn()) {
  scenarios.run(main, settings: ["ADMIN_NAME=root", "ADMIN_PASSWORD=root password"], () => {
    set_targets(
      log_in("root"),
      `{"regions":{"north":0,"south":0,"east":0},"sizes":{"1":0,"2":0},"ages":{"18-34":0,"65+":0}}`,
    )
    scene()
  })
}

fn set_targets(manager: TestClient, targets: Str) {
  expect manager.put("/targets", targets).status() == 200
}

fn set_policy(manager: TestClient, changes: Str) {
  expect manager.patch("/policy", changes).status() == 200
}

fn sign_up(name: Str) -> TestClient {
  as_user(name)
    .with_login(anonymous().post("/signup", "name={name}&password={name}+password", :form))
}

fn log_in(name: Str) -> TestClient {
  as_user(name)
    .with_login(anonymous().post("/login", "name={name}&password={name}+password", :form))
}

fn set_role(client: TestClient, name: Str, role: Str) -> Int {
  client.put("/roles", json.object().put("name", name).put("role", role).finish()).status()
}

fn hire(name: Str, role: Str) -> TestClient {
  client = sign_up(name)
  expect set_role(log_in("root"), name, role) == 204
  client
}

fn put_profile(client: TestClient, region: Str, size: Int = 2, birth_year: Int = 1980) -> Reply {
  body = json.object().put("region", region).put("size", size).put("birth_year", birth_year)
  client.put("/household", body.finish())
}

fn register(name: Str, region: Str, size: Int = 2, birth_year: Int = 1980) -> TestClient {
  client = sign_up(name)
  expect put_profile(client, region, size, birth_year).status() == 201
  client
}

test "a household registers and edits its profile, which outlasts a crash" with scenarios {
  with_server(() => {
    ann = sign_up("ann")
    expect ann.get("/household").status() == 404
    expect put_profile(ann, "north", size: 0).status() == 400
    expect put_profile(ann, "north", birth_year: 2010).text_at("error") == "bad_age"
    expect put_profile(ann, "north", birth_year: 2009).status() == 201
    expect put_profile(ann, "south").status() == 200

    kill()
    start([])
    expect ann.get("/household").text_at("region") == "south"
  })
}

test "staff give out roles up to their own, and can take them back" with scenarios {
  with_server(() => {
    (mia, ann) = (hire("mia", "manager"), sign_up("ann"))
    expect set_role(ann, "ann", "manager") == 403
    expect set_role(mia, "ann", "admin") == 403
    expect set_role(mia, "root", "household") == 403
    expect set_role(mia, "nobody", "analyst") == 404
    expect set_role(mia, "ann", "analyst") == 204
    expect set_role(ann, "ann", "manager") == 403

    expect set_role(log_in("root"), "mia", "household") == 204
    expect set_role(mia, "ann", "household") == 403
  })
}

test "managers set the policy and the targets, and analysts only read them" with scenarios {
  with_server(() => {
    (mia, ada) = (hire("mia", "manager"), hire("ada", "analyst"))
    set_policy(mia, `{"max_stay_days":90}`)
    set_policy(mia, `{"rest_days":30}`)
    expect mia.patch("/policy", `{"rest_days":0}`).status() == 400
    expect ada.patch("/policy", `{"rest_days":1}`).status() == 403
    policy = ada.get("/policy")
    expect policy.int_at("max_stay_days") == 90 and policy.int_at("rest_days") == 30

    targets = `{"regions":{"west":3},"sizes":{"1":1,"5+":2},"ages":{"18-34":3}}`
    set_targets(mia, targets)
    expect mia.put("/targets", `{"sizes":{"6":1}}`).status() == 400
    expect mia.put("/targets", `{"regions":{"west":-1}}`).status() == 400
    expect ada.put("/targets", `{}`).status() == 403
    expect ada.get("/targets").body == targets
  })
}

test "a household can only move to a region that's listed" with scenarios {
  with_server(() => {
    ann = register("ann", "north")
    set_targets(log_in("root"), `{"regions":{"west":0}}`)
    expect ann.get("/regions").json_at("regions") == `["west"]`
    expect put_profile(ann, "south").text_at("error") == "bad_region"
    expect put_profile(ann, "north", size: 3).status() == 200
  })
}

fn set_up_customer(name: Str) -> Customer {
  (owner, spare) = (register(name, "north"), log_in(name))
  Customer {
    people: [owner],
    staff: [log_in("root")],
    staff_only: ["/roles", "/policy", "/targets"],
    leavers: [(spare, spare.new_request("POST", "/logout", ""))],
  }
}

test "each route keeps households apart" with scenarios {
  set_time_limit(5m)
  access_test.run(with_server, set_up_customer)
}

// This sends thousands of generated requests, and fails if one breaks a rule in state.stet, causes
// a panic or gets a 500.
test "no sequence of requests breaks a rule" (seed: request_search.Seed) with scenarios {
  request_search.run(with_server, seed, set_up_customer)
}
