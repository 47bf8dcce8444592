// Who may use each route, and what holds whichever routes are called.
import server/access_test { Customer }
import server/request_search
import server/scenarios { anonymous, day, fill_in_path, move_clock, served_routes }
import server/two_worlds
import /src/access { Role }
import ./helpers {
  accept, act, cancel_retirement, cancel_rotation, fill_panel, hire, id_of, invite, least_role,
  log_in, preview_rotation, put_profile, record_withdrawal, register, retire, rotate, run_round,
  set_policy, set_targets, sign_up, take_back_offer, undo, with_server, withdraw,
}

// A customer is one member of the panel. On the way, it uses the routes that need a certain state.
fn set_up_customer(name: Str) -> Customer {
  (owner, spare, root) = (register(name, "north"), log_in(name), log_in("root"))
  set_policy(root, `{"max_stay_days":5,"rest_days":1,"offer_days":1,"reinvite_days":1}`)
  set_policy(root, `{"lookahead_days":1,"monthly_turnover_limit":2}`)
  set_targets(
    root,
    `{"regions":{"north":3,"south":1},"sizes":{"1":1,"2":1},"ages":{"35-49":1,"65+":1}}`,
  )
  withdraw(owner)
  expect act(owner, "volunteer").status() == 200
  expect record_withdrawal(root, owner).status() == 200 and act(owner, "volunteer").status() == 200
  expect invite(root).has(id_of(owner)) and take_back_offer(root, owner).status() == 204
  expect invite(root).has(id_of(owner)) and act(owner, "decline").status() == 200
  move_clock(day)
  expect invite(root).has(id_of(owner))
  accept(owner)
  expect act(owner, "pause", `{}`).status() == 200 and act(owner, "resume").status() == 200
  withdraw(owner)
  expect undo(owner).status() == 200
  tomorrow = root.get("/balance").text_at("counted_on")
  expect retire(root, owner, tomorrow) == 204 and cancel_retirement(root, owner) == 204
  expect preview_rotation(root, 1).status() == 200 and rotate(root, 1).status() == 200
  expect root.delete("/rotation").status() == 200

  Customer {
    people: [owner],
    staff: [root],
    staff_only: [
      "/roles", "/policy", "/targets", "/invitations", "/retirements", "/households/*",
      "/membership/*", "/balance", "/forecast", "/departures", "/rotation",
    ],
    leavers: [(spare, spare.new_request("POST", "/logout", ""))],
  }
}

// A customer's own stay is too short to be moved, so two neighbors first join for longer.
fn set_up_with_neighbors(name: Str) -> Customer {
  root = log_in("root")
  set_policy(root, `{"max_stay_days":70,"monthly_turnover_limit":2}`)
  set_policy(root, `{"rotation_min_stay_days":2,"rotation_notice_days":2}`)
  set_targets(root, `{"regions":{"north":0,"east":9}}`)
  neighbors = ["left", "right"].map(side => register("{name}{side}", "east", 4, 2000))
  _ = invite(root)
  for neighbor in neighbors { accept(neighbor) }
  expect rotate(root, 1).int_at("retirements.size") > 0 and cancel_rotation(root) != []
  set_up_customer(name)
}

// A new route is taken to be for managers until it's listed above.
test "each route lets in its role and the higher ones, and nobody else" with scenarios {
  role = each(Role.all)
  with_server(() => {
    client = hire("kim", role.name)
    routes = served_routes().sorted_by(((_, pattern)) => pattern == "/logout")
    expect routes.size > 20
    for (method, pattern) in routes {
      least = least_role("{method} {pattern}") else continue
      for path in fill_in_path(pattern, ["2027-03-01"]) {
        body = if method == "GET" { "" } else { `{}` }
        status = client.call(method, path, body).status()
        expect status != 401 and (status == 403) == (role.rank < least.rank)
        expect anonymous().call(method, path, body).status() == 401
      }
    }
  })
}

test "an analyst can't invite or retire anyone, and a manager can" with scenarios {
  with_server(() => {
    (mia, ada) = (hire("mia", "manager"), hire("ada", "analyst"))
    set_policy(mia, `{"monthly_turnover_limit":9}`)
    [ann, bo] = fill_panel(mia, ["ann", "bo"]) else panic("two have joined")
    cy = register("cy", "south")
    set_targets(mia, `{"regions":{"north":0,"south":1}}`)
    expect retire(mia, ann, "2027-03-20") == 204

    households = mia.get("/households").body
    expect ada.post("/invitations", `{}`).status() == 403
    expect ada.post("/retirements", `{}`).status() == 403
    expect retire(ada, bo, "2027-03-20") == 403 and cancel_retirement(ada, ann) == 403
    expect mia.get("/households").body == households

    expect invite(mia) == [id_of(cy)] and run_round(mia, "/retirements") == [id_of(bo)]
    expect cancel_retirement(mia, ann) == 204
  })
}

test "each route keeps households apart" with scenarios {
  set_time_limit(5m)
  access_test.run(with_server, set_up_customer)
}

// Who is invited does depend on the other households, so no round runs after the secret.
test "a household can't tell what another has done" with scenarios {
  set_time_limit(5m)
  secret = each("register", "move", "accept", "withdraw")
  two_worlds.run(with_server, worlds => {
    root = log_in("root")
    set_targets(root, `{"regions":{"north":3,"south":0}}`)
    ann = if secret == "register" { sign_up("ann") } else { register("ann", "north") }
    (bo, cy, di) = (register("bo", "north"), register("cy", "north"), sign_up("di"))
    _ = invite(root)

    _ = worlds.secretly(owner: ann, outsiders: [bo, cy, di, anonymous()], () => match secret {
      "register" | "move" => put_profile(ann, "south", size: 7, birth_year: 1955)
      else => act(ann, secret)
    })

    // These only work in the right order, so the test wouldn't find them by itself.
    expect act(cy, "decline").status() == 200
    accept(bo)
    expect act(bo, "pause", `{}`).status() == 200 and act(bo, "resume").status() == 200
    withdraw(bo)
    expect undo(bo).status() == 200
  })
}

// This sends thousands of generated requests, and fails if one breaks a rule in state.stet, causes
// a panic or gets a 500.
test "no sequence of requests breaks a rule" (seed: request_search.Seed) with scenarios {
  request_search.run(with_server, seed, set_up_with_neighbors)
}
