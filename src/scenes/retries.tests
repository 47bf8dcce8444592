// A manager's request that's repeated under its idempotency key.
import tasks
import server/scenarios {
  TestClient, becomes_true, day, fill_in_path, kill, main_host, move_clock, power_loss,
  served_routes, start, stored_rows,
}
import /src/household { Status }
import ./helpers {
  act, fill_disk, fill_panel, hire, household_that_is, id_of, least_role, log_in, record_count,
  record_withdrawal, register, set_policy, status_of, undo, with_ann_and_bo, with_key, with_server,
  withdraw,
}

fn status_and_records(client: TestClient) -> (Text, Int) {
  (status_of(client), record_count(client))
}

// A body that each of the managers' writes can read.
table sample_body(route: Str) -> Str {
  "PUT /roles"                      => `{"name":"ann","role":"analyst"}`
  "PUT /households/:id/retirement"  => `{"leaves_on":"2027-09-01"}`
  "POST /households/:id/withdrawal" => `{"reason":"gone"}`
  "POST /rotation"                  => `{"max_departures":1}`
  else                              => `{}`
}

test "a manager's retry doesn't cancel an undo, and a new request does" with scenarios {
  with_ann_and_bo((root, ann, _) => {
    first = record_withdrawal(with_key(root, "k1"), ann, "gone")
    expect first.status() == 200 and undo(ann).status() == 200
    for _ in 0..2 {
      repeat = record_withdrawal(with_key(root, "k1"), ann, "gone")
      expect status_and_records(ann) == ("member", 1)
      expect repeat.status() == 200 and repeat.body == first.body
      kill()
      start([])
    }

    expect record_withdrawal(with_key(root, "k2"), ann, "gone").status() == 200
    expect status_and_records(ann) == ("withdrawn", 2)
  })
}

test "a recorded withdrawal takes effect once, from any status and on any disk" with scenarios {
  status = each(Status.all.filter(it => it is not :withdrawn))
  (is_full, restarts) = (each(false, true), each(false, true))
  with_server(() => {
    root = log_in("root")
    (ann, bo) = (household_that_is(status, root), register("bo", "north"))
    room = main_host().edit_disk(disk => disk.free_bytes)
    if is_full { fill_disk() }
    if is_full and each(false, true) { withdraw(bo) }  // The store then knows that it's full.
    first = record_withdrawal(with_key(root, "k1"), ann)
    expect first.status() == 200

    if restarts { power_loss() }
    main_host().edit_disk(disk => disk.free_bytes = room)
    if restarts { start([]) }
    way_back = if status is :member | :paused { "undo-withdrawal" } else { "volunteer" }
    expect becomes_true(1m, () => act(ann, way_back).status() == 200)

    before = ann.get("/household").body
    repeat = record_withdrawal(with_key(root, "k1"), ann)
    expect ann.get("/household").body == before
    expect repeat.status() == 200 and repeat.body == first.body
  })
}

test "a retry changes nothing, however late it is, and whatever was recorded since" with scenarios {
  days = each(1, 400)
  with_ann_and_bo((root, ann, _) => {
    for key in ["k1", "k2"] {
      expect record_withdrawal(with_key(root, key), ann).status() == 200
      expect undo(ann).status() == 200
    }

    kill()
    move_clock(day * days)
    start([])
    (root_later, ann_later) = (log_in("root"), log_in("ann"))
    for key in ["k1", "k2"] {
      repeat = record_withdrawal(with_key(root_later, key), ann_later)
      expect status_and_records(ann_later) == ("member", 2)
      expect repeat.status() == 409 and repeat.text_at("error") == "already_done"
    }
  })
}

test "whatever fails, retries that race with an undo leave one record" with scenarios {
  with_server(() => {
    [ann] = fill_panel(log_in("root"), ["ann"]) else panic("one has joined")
    (root, path) = (with_key(log_in("root"), "k1"), "/households/{id_of(ann)}/withdrawal")
    _ = simulate(() => tasks.map_index(3, i => {
      if i == 1 { undo(ann) } else { root.post(path, `{"reason":"gone"}`) }
    }))

    expect root.post(path, `{"reason":"gone"}`).status() == 200
    _ = undo(ann)
    expect status_and_records(ann) == ("member", 1)
  })
}

test "an empty key, or another manager's, doesn't make a request a retry" with scenarios {
  with_ann_and_bo((root, ann, _) => {
    mia = hire("mia", "manager")
    for (manager, key) in [(root, "k1"), (mia, "k1"), (root, ""), (root, "")] {
      expect record_withdrawal(with_key(manager, key), ann).status() == 200
      expect undo(ann).status() == 200
    }
  })
}

test "a request that finds the household withdrawn leaves its key unused" with scenarios {
  with_ann_and_bo((root, ann, _) => {
    withdraw(ann)
    row_count = stored_rows().size
    expect record_withdrawal(with_key(root, "k1"), ann).status() == 200
    expect stored_rows().size == row_count and undo(ann).status() == 200
    expect record_withdrawal(with_key(root, "k1"), ann).status() == 200
    expect status_and_records(ann) == ("withdrawn", 1)
  })
}

test "each of the managers' writes looks at its idempotency key" with scenarios {
  with_ann_and_bo((root, ann, _) => {
    manager = with_key(root, "used")
    set_policy(manager, `{"rest_days":1}`)
    for (method, pattern) in served_routes() {
      route = "{method} {pattern}"
      if method == "GET" or least_role(route) != some(:manager) { continue }
      for path in fill_in_path(pattern, [id_of(ann)]) {
        is_refused = manager.call(method, path, sample_body(route)).contains("key_reused")
        expect (route, is_refused) == (route, true)
      }
    }
  })
}
