// What can still be saved when the disk is full, and that one account can't use up the store.
import tasks
import server/scenarios {
  TestClient, anonymous, as_user, day, fill_in_path, main_host, move_clock, power_loss,
  served_routes, start, stored_rows, wait,
}
import /src/household { Status }
import ./helpers {
  act, fill_disk, fill_panel, hire, household_that_is, id_of, invite, log_in, members_on,
  put_profile, record_count, record_withdrawal, register, set_role, set_targets, status_of,
  try_log_in, undo, with_ann_and_bo, with_key, with_server, withdraw,
}

// Calls each route that writes, apart from those for signing in and out, and returns the ones that
// saved anything. With a `key`, each call has an idempotency key of its own.
fn routes_that_save(client: TestClient, key: Str?) -> List<Text> {
  var saving = List<Text>()
  for (method, pattern) in served_routes() {
    if method == "GET" or pattern is "/signup" | "/login" | "/logout" { continue }
    body = if pattern == "/household" {
      `{"region":"north","size":2,"birth_year":1980}`
    } else {
      `{}`
    }

    caller = with_key(client, key.map(it => "{it}{pattern}") else "")
    for path in fill_in_path(pattern, [id_of(client)]) {
      files = main_host().edit_disk(disk => copy disk.files)
      is_accepted = caller.call(method, path, body).status() < 300
      if is_accepted and main_host().edit_disk(disk => disk.files != files) { saving.push(pattern) }
    }
  }

  saving
}

// Signs in as Ann several times at once, and calls every route in each session. `round` makes the
// idempotency keys differ from other rounds'.
fn use_every_route(round: Int) {
  spellings = ["ann", "Ann", "ANN"]
  logins = tasks.map_index(spellings.size, i => {
    caller = with_key(anonymous(), "login {round} {i}")
    caller.post("/login", "name={spellings[i]}&password=ann+password", :form)
  })

  _ = anonymous().post("/login", "name=ann&password=wrong", :form)
  for i, login in logins.filter(reply => reply.status() == 200) {
    session = as_user("ann").with_login(login)
    _ = routes_that_save(session, "{round} {i}")
    _ = with_key(session, "logout {round} {i}").post("/logout", "")
  }
}

// ## What may use the reserve

test "a household can still log in and withdraw when the disk is full" with scenarios {
  with_server(() => {
    root = log_in("root")
    [ann, bo, cy] = fill_panel(root, ["ann", "bo", "cy"]) else panic("three have joined")
    fill_disk()

    // Ann's write is the one that finds the disk full, and by Cy's the store knows that it is.
    withdraw(ann)
    expect act(bo, "pause", `{}`).status() == 507
    withdraw(log_in("cy"))
    expect act(cy, "volunteer").status() == 507

    power_loss()
    start([])
    expect members_on(root, "2027-03-01") == [id_of(bo)]
  })
}

test "on a full disk, a household of any status can leave in either way, on any day"
    with scenarios {
  (status, is_recorded, days) = (each(Status.all), each(false, true), each(0, 1))
  with_server(() => {
    root = log_in("root")
    (ann, bo) = (household_that_is(status, root), register("bo", "north"))
    fill_disk()
    withdraw(bo)  // The store now knows that the disk is full.
    move_clock(day * days)

    reply = if is_recorded { record_withdrawal(root, ann) } else { act(ann, "withdraw") }
    expect reply.status() == 200 and status_of(ann) == "withdrawn"
    expect record_count(ann) == if is_recorded and status is not :withdrawn { 1 } else { 0 }
  })
}

test "a withdrawal can be repeated the next day, with the disk still full" with scenarios {
  with_server(() => {
    ann = register("ann", "north")
    fill_disk()
    withdraw(ann)
    move_clock(day)
    withdraw(ann)
  })
}

test "a withdrawal can be recorded on a full disk, and a repeat saves nothing" with scenarios {
  with_server(() => {
    root = log_in("root")
    [ann, bo] = fill_panel(root, ["ann", "bo"]) else panic("two have joined")
    fill_disk()
    for client in [ann, bo] { expect record_withdrawal(root, client).status() == 200 }

    for key in ["today", "tomorrow"] {
      files = main_host().edit_disk(disk => copy disk.files)
      expect record_withdrawal(with_key(root, key), ann).status() == 200
      expect main_host().edit_disk(disk => disk.files == files)
      move_clock(day)
    }
  })
}

test "an admin can be shut out on a full disk, on any day" with scenarios {
  days = each(0, 1)
  with_server(() => {
    (root, eve, bo) = (log_in("root"), hire("eve", "admin"), register("bo", "north"))
    fill_disk()
    withdraw(bo)  // The store now knows that the disk is full.
    move_clock(day * days)
    expect set_role(root, "eve", "household") == 204

    power_loss()
    start([])
    expect eve.get("/households").status() == 403
  })
}

test "an undo doesn't use a full disk's reserve" with scenarios {
  with_ann_and_bo((_, ann, _) => {
    fill_disk()
    withdraw(ann)
    expect undo(ann).status() == 507 and status_of(ann) == "withdrawn"
  })
}

test "on a full disk, a day doesn't become final until a change is saved" with scenarios {
  with_ann_and_bo((root, ann, bo) => {
    fill_disk()
    withdraw(bo)  // The store now knows that the disk is full.
    move_clock(day)
    wait(1h, jumps: 10)
    expect root.get("/membership/2027-06-10").json_at("is_final") == "false"
    withdraw(ann)
    expect root.get("/membership/2027-06-10").json_at("is_final") == "true"
  })
}

// ## One account can't use up the reserve

// The store's reserve has room for about 4,000 withdrawals.
test "repeated withdrawals don't use up the room that another household needs" with scenarios {
  set_time_limit(5m)
  with_server(() => {
    [ann, bo] = fill_panel(log_in("root"), ["ann", "bo"]) else panic("two have joined")
    fill_disk()
    for _ in 0..5_000 { _ = act(ann, "withdraw") }
    withdraw(bo)
  })
}

test "repeated sign-ins don't use up the room that other households need" with scenarios {
  set_time_limit(5m)
  signs_out = each(false, true)
  with_server(() => {
    mia = hire("mia", "manager")
    [_, _, cy] = fill_panel(mia, ["ann", "bo", "cy"]) else panic("three have joined")
    fill_disk()
    for attempt in 0..1_500 {
      reply = try_log_in("ann")
      if attempt < 5 { expect reply.status() == 200 }
      if signs_out and reply.status() == 200 {
        _ = as_user("ann").with_login(reply).post("/logout", "")
      }
    }

    bo = try_log_in("bo")
    expect bo.status() == 200
    withdraw(as_user("bo").with_login(bo))
    expect record_withdrawal(log_in("mia"), cy).status() == 200
  })
}

test "on a full disk, all that a household can save is one withdrawal" with scenarios {
  has_keys = each(false, true)
  with_server(() => {
    [ann, bo] = fill_panel(log_in("root"), ["ann", "bo"]) else panic("two have joined")
    fill_disk()
    withdraw(bo)  // The store now knows that the disk is full.

    saved = ["a", "b", "c"].map(key => routes_that_save(ann, if has_keys { key } else { none }))
    expect saved == [["/household/withdraw"], [], []]
    expect act(ann, "withdraw").text_at("status") == "withdrawn"
  })
}

test "on a full disk, one account soon runs out of ways to save anything that day" with scenarios {
  set_time_limit(5m)
  with_server(() => {
    [ann, bo] = fill_panel(log_in("root"), ["ann", "bo"]) else panic("two have joined")
    fill_disk()
    withdraw(bo)  // The store now knows that the disk is full.
    for round in 0..20 { use_every_route(round) }
    wait(1h, jumps: 10)  // The store rewrites its reserve once, even if nobody calls it.

    files = main_host().edit_disk(disk => copy disk.files)
    for round in 20..30 {
      use_every_route(round)
      _ = routes_that_save(ann, "{round}")
      wait(1h, jumps: 10)  // The store would save when her first session was last used.
    }

    expect main_host().edit_disk(disk => disk.files == files)
  })
}

// ## Nor can it fill the disk

test "a household can't fill the store by repeating a request under new keys" with scenarios {
  with_server(() => {
    ann = register("ann", "north")
    row_count = stored_rows().size
    for n in 0..100 {
      expect put_profile(with_key(ann, "key{n}"), "north").status() == 200
    }

    expect stored_rows().size == row_count
  })
}

test "no route stores a second row for a household" with scenarios {
  answer = each("accept", "decline")
  with_server(() => {
    (root, ann) = (log_in("root"), register("ann", "north"))
    set_targets(root, `{"regions":{"north":1}}`)
    expect invite(root) == [id_of(ann)]

    row_count = stored_rows().size
    expect act(with_key(ann, "answer"), answer).status() == 200
    expect routes_that_save(ann, "a").size >= 3
    expect stored_rows().size == row_count
  })
}
