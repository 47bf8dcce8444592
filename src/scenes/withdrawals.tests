// A household's own withdrawals, and those that a manager records.
import tasks
import server/scenarios { anonymous, day, move_clock }
import ./helpers {
  accept, act, fill_panel, hire, id_of, invite, log_in, members_on, put_profile, record_count,
  record_withdrawal, register, retire, set_policy, set_targets, status_of, take_back_offer,
  with_one_place, with_server,
}

// ## A household's own

test "a household that pauses or withdraws is replaced" with scenarios {
  with_server(() => {
    root = log_in("root")
    set_targets(root, `{"regions":{"north":1}}`)
    (ann, bo, cy) = (register("ann", "north"), register("bo", "north"), register("cy", "north"))
    expect invite(root) == [id_of(ann)]
    accept(ann)

    expect act(ann, "pause", `{"until":"2027-04-01"}`).text_at("resumes_on") == "2027-04-01"
    expect invite(root) == [id_of(bo)]
    expect act(bo, "withdraw").text_at("status") == "withdrawn"
    expect act(bo, "accept").status() == 409
    expect act(ann, "resume").text_at("status") == "member"
    expect invite(root) == []

    expect act(ann, "withdraw").text_at("stays.0.ending") == "withdrew"
    expect act(ann, "volunteer").text_at("status") == "resting"
    expect invite(root) == [id_of(cy)]
  })
}

test "a household that accepts and withdraws at the same time ends up off the panel"
    with scenarios {
  with_server(() => {
    (root, ann) = (log_in("root"), register("ann", "north"))
    set_targets(root, `{"regions":{"north":1}}`)
    _ = invite(root)
    actions = ["accept", "withdraw"]
    statuses = simulate(only: [], () => tasks.map_index(2, i => act(ann, actions[i]).status()))
    expect statuses[1] == 200 and status_of(ann) == "withdrawn"
    if statuses[0] == 200 {
      expect ann.get("/household").text_at("stays.0.leaves_on") == "2027-03-01"
    }
  })
}

// This is run with a crash, a power loss, a full disk or a failed sync at each step in turn.
test "whatever fails, a withdrawal that was acknowledged is kept" with scenarios {
  with_server(() => {
    (root, ann) = (log_in("root"), register("ann", "north"))
    set_targets(root, `{"regions":{"north":1}}`)
    expect invite(root).size == 1
    accept(ann)

    reply = simulate(() => act(ann, "withdraw"))
    if reply.end is :status(200) { expect status_of(ann) == "withdrawn" }
    expect act(ann, "withdraw").text_at("stays.0.leaves_on") == "2027-03-01"
  })
}

// ## Recorded by a manager

test "a manager withdraws a household, and each record of that stays" with scenarios {
  with_server(() => {
    (root, mia) = (log_in("root"), hire("mia", "manager"))
    [ann] = fill_panel(mia, ["ann"]) else panic("one has joined")
    move_clock(day * 9)
    reply = record_withdrawal(mia, ann, "asked")
    expect reply.status() == 200 and reply.text_at("status") == "withdrawn"
    expect reply.text_at("stays.0.leaves_on") == "2027-03-10"
    expect reply.text_at("stays.0.ending") == "withdrew"
    expect reply.text_at("stays.0.rested_on") == "2028-03-09"
    expect members_on(mia, "2027-03-09") == [id_of(ann)] and members_on(mia, "2027-03-10") == []

    by_mia = `{"on":"2027-03-10","reason":"asked","by":"mia"}`
    unsigned = `[{"on":"2027-03-10","reason":"asked"}]`
    expect reply.json_at("recorded_withdrawals") == "[{by_mia}]"
    expect mia.get("/households").json_at("households.0.household") == reply.body
    expect ann.get("/household").json_at("recorded_withdrawals") == unsigned

    move_clock(day)
    repeat = record_withdrawal(root, ann, "gone")
    expect repeat.status() == 200 and repeat.body == reply.body

    move_clock(day)
    back = act(ann, "volunteer")
    expect back.text_at("status") == "resting" and back.json_at("recorded_withdrawals") == unsigned

    move_clock(day)
    again = record_withdrawal(root, ann, "gone")
    by_root = `{"on":"2027-03-13","reason":"gone","by":"root"}`
    expect again.text_at("status") == "withdrawn"
    expect again.json_at("recorded_withdrawals") == "[{by_mia},{by_root}]"
    expect again.text_at("stays.0.rested_on") == "2028-03-09"
  })
}

test "a household's own routes add no record, and don't say who made one" with scenarios {
  with_server(() => {
    (mia, ann) = (hire("mia", "manager"), register("ann", "north"))
    expect act(ann, "withdraw").json_at("recorded_withdrawals") == "[]"
    expect record_withdrawal(mia, ann).json_at("recorded_withdrawals") == "[]"
    expect act(ann, "volunteer").status() == 200 and record_withdrawal(mia, ann).status() == 200

    for reply in [put_profile(ann, "south"), act(ann, "volunteer"), act(ann, "withdraw")] {
      expect reply.json_at("recorded_withdrawals") == `[{"on":"2027-03-01","reason":"asked"}]`
    }
  })
}

test "a manager can take back its own household's offer, and record its withdrawal" with scenarios {
  with_one_place(root => {
    mia = hire("mia", "manager")
    expect put_profile(mia, "north").status() == 201 and invite(root) == [id_of(mia)]
    expect take_back_offer(mia, mia).status() == 204 and status_of(mia) == "waiting"

    expect record_withdrawal(mia, mia, "asked").json_at("recorded_withdrawals")
      == `[{"on":"2027-03-01","reason":"asked","by":"mia"}]`
    expect mia.get("/household").json_at("recorded_withdrawals")
      == `[{"on":"2027-03-01","reason":"asked"}]`
  })
}

test "a recorded withdrawal gives a planned retirement's place back" with scenarios {
  with_server(() => {
    mia = hire("mia", "manager")
    set_policy(mia, `{"monthly_turnover_limit":1}`)
    [ann, bo] = fill_panel(mia, ["ann", "bo"]) else panic("two have joined")
    expect retire(mia, ann, "2027-04-10") == 204 and retire(mia, bo, "2027-04-20") == 409
    expect record_withdrawal(mia, ann).status() == 200
    expect retire(mia, bo, "2027-04-20") == 204
  })
}

test "a recorded withdrawal ends an offer, and its place goes to the next in line" with scenarios {
  with_server(() => {
    mia = hire("mia", "manager")
    set_targets(mia, `{"regions":{"north":1}}`)
    (ann, bo) = (register("ann", "north"), register("bo", "north"))
    expect invite(mia) == [id_of(ann)] and record_withdrawal(mia, ann, "gone").status() == 200
    expect act(ann, "accept").status() == 409 and invite(mia) == [id_of(bo)]
  })
}

test "recording a withdrawal takes a manager, a reason and a household" with scenarios {
  with_server(() => {
    (mia, ada) = (hire("mia", "manager"), hire("ada", "analyst"))
    [ann, bo] = fill_panel(mia, ["ann", "bo"]) else panic("two have joined")
    households = mia.get("/households").body

    expect record_withdrawal(anonymous(), ann).status() == 401
    for client in [ada, bo, ann] { expect record_withdrawal(client, ann).status() == 403 }
    for body in [`{}`, `{"reason":"surplus"}`, `{"reason":"asked","on":"2027-03-02"}`] {
      expect mia.post("/households/{id_of(ann)}/withdrawal", body).status() == 400
    }

    expect mia.post("/households/nobody/withdrawal", `{"reason":"gone"}`).status() == 404
    expect mia.get("/households").body == households
  })
}

test "of several withdrawals at the same time, only the first is saved" with scenarios {
  with_server(() => {
    managers = [log_in("root"), hire("mia", "manager")]
    [ann] = fill_panel(managers[0], ["ann"]) else panic("one has joined")
    replies = simulate(only: [], () => tasks.map_index(3, i => {
      if i < 2 { record_withdrawal(managers[i], ann) } else { act(ann, "withdraw") }
    }))

    expect replies.all(reply => reply.text_at("status") == "withdrawn")
    expect replies[0].body == replies[1].body
    expect record_count(ann) <= 1
  })
}

test "whatever fails, a withdrawal and its record are saved together" with scenarios {
  with_server(() => {
    root = log_in("root")
    [ann] = fill_panel(root, ["ann"]) else panic("one has joined")
    path = "/households/{id_of(ann)}/withdrawal"
    reply = simulate(() => root.post(path, `{"reason":"gone"}`))

    has_left = status_of(ann) == "withdrawn"
    expect has_left or reply.end is not :status(200)
    expect record_count(ann) == if has_left { 1 } else { 0 }
  })
}
