// A household takes back a withdrawal on the day that it was made.
import tasks
import server/scenarios { TestClient, anonymous, becomes_true, day, move_clock, power_loss, start }
import ./helpers {
  act, cancel_retirement, cancel_rotation, fill_panel, id_of, invite, log_in, members_on, moves_in,
  put_profile, record_withdrawal, retire, rotate, set_policy, sign_up, skip_to, status_of, undo,
  with_ann_and_bo, with_cohort, with_server, withdraw,
}

// Returns the error of an undo that gets 409 and changes nothing.
fn refused_undo(client: TestClient) -> Text {
  before = client.get("/household").body
  reply = undo(client)
  expect reply.status() == 409 and client.get("/household").body == before
  reply.text_at("error")
}

fn reports(analyst: TestClient) -> List<Text> {
  ["/membership/2027-06-10", "/balance", "/forecast?months=60", "/departures"].map(
    path => analyst.get(path).body
  )
}

// ## What an undo brings back

test "a household takes back a withdrawal, and can do so again" with scenarios {
  with_ann_and_bo((root, ann, _) => {
    before = reports(root)
    for _ in 0..2 {
      expect act(ann, "withdraw").text_at("stays.0.rested_on") == "2028-06-09"
      reply = undo(ann)
      expect reply.status() == 200 and reply.body == ann.get("/household").body
      expect reply.text_at("status") == "member" and reply.int_at("stays.size") == 1
      expect ["joined_on", "leaves_on", "ending", "rested_on"].map(
        it => reply.text_at("stays.0.{it}")
      ) == ["2027-03-31", "2029-03-30", "term_over", "2030-03-30"]
      expect refused_undo(ann) == "nothing_to_undo" and reports(root) == before
    }

    move_clock(day)
    expect members_on(root, "2027-06-10") == [id_of(ann)]
  })
}

test "a household takes back a recorded withdrawal, and the record stays" with scenarios {
  with_ann_and_bo((root, ann, _) => {
    expect record_withdrawal(root, ann, "gone").status() == 200
    reply = undo(ann)
    expect reply.text_at("status") == "member"
    expect reply.json_at("recorded_withdrawals") == `[{"on":"2027-06-10","reason":"gone"}]`
  })
}

test "an undo brings back a pause, even after a restart" with scenarios {
  with_ann_and_bo((_, ann, _) => {
    expect act(ann, "pause", `{"until":"2027-06-20"}`).status() == 200
    withdraw(ann)
    power_loss()
    start([])
    reply = undo(ann)
    expect reply.text_at("status") == "paused" and reply.text_at("resumes_on") == "2027-06-20"
  })
}

test "an undo brings back a planned retirement" with scenarios {
  with_ann_and_bo((root, ann, _) => {
    set_policy(root, `{"monthly_turnover_limit":2}`)
    expect retire(root, ann, "2027-09-01") == 204
    withdraw(ann)
    expect undo(ann).status() == 200

    reply = root.get("/departures")
    expect reply.text_at("departures.0.leaves_on") == "2027-09-01"
    expect reply.text_at("departures.0.ending") == "retired"
  })
}

test "an undo brings back a rotation's retirement on its eve, which can still be canceled"
    with scenarios {
  with_cohort((earlier, _) => {
    expect moves_in(earlier, rotate(earlier, 4)) == ["ed 2029-02-28"]
    (root, ed) = (skip_to("2029-02-27"), log_in("ed"))
    before = reports(root)
    withdraw(ed)
    expect cancel_rotation(root) == []
    expect undo(ed).status() == 200 and reports(root) == before
    expect cancel_rotation(root) == ["ed"]
  })
}

test "an undo leaves a new profile, and another household's offer" with scenarios {
  with_ann_and_bo((root, ann, bo) => {
    withdraw(ann)
    expect act(ann, "volunteer").status() == 200 and put_profile(ann, "north", 4).status() == 200
    expect invite(root) == [id_of(bo)]

    reply = undo(ann)
    expect reply.text_at("status") == "member" and reply.int_at("size") == 4
    expect status_of(bo) == "invited"
    expect root.get("/membership/2027-06-09").text_at("members.0.size") == "2"
  })
}

test "an undo restores the first terms, after a second withdrawal and a new policy" with scenarios {
  with_ann_and_bo((root, ann, _) => {
    before = ann.get("/household").body
    for action in ["withdraw", "volunteer", "withdraw"] { expect act(ann, action).status() == 200 }
    set_policy(root, `{"max_stay_days":10,"rest_days":1}`)
    expect undo(ann).body == before
  })
}

// ## When it's refused

test "an undo takes a caller who is signed in, and has a household" with scenarios {
  with_server(() => {
    expect undo(anonymous()).status() == 401 and undo(sign_up("cy")).status() == 404
  })
}

test "a withdrawal after a retirement, or from the pool, can't be taken back" with scenarios {
  with_ann_and_bo((root, ann, bo) => {
    set_policy(root, `{"monthly_turnover_limit":2}`)
    expect retire(root, ann, "2027-06-10") == 204
    for client in [ann, bo] {
      withdraw(client)
      expect refused_undo(client) == "nothing_to_undo"
    }
  })
}

test "yesterday's withdrawal can't be taken back, even by withdrawing again" with scenarios {
  volunteers = each(false, true)
  with_ann_and_bo((_, ann, _) => {
    withdraw(ann)
    move_clock(day)
    if volunteers { expect act(ann, "volunteer").status() == 200 }
    withdraw(ann)
    expect refused_undo(ann) == "nothing_to_undo" and status_of(ann) == "withdrawn"
    expect ann.get("/household").text_at("stays.0.leaves_on") == "2027-06-10"
  })
}

test "an undo works until midnight, and setting the clock back doesn't reopen it" with scenarios {
  with_ann_and_bo((root, ann, _) => {
    withdraw(ann)
    move_clock(15h - 1m)
    expect undo(ann).status() == 200
    withdraw(ann)

    move_clock(1m)
    expect refused_undo(ann) == "nothing_to_undo"
    expect becomes_true(10s, () => root.get("/membership/2027-06-10").json_at("is_final") == "true")
    move_clock(-1h)
    expect refused_undo(ann) == "nothing_to_undo"
  })
}

test "an undo is refused while its retirement's month has no room" with scenarios {
  is_place_taken = each(false, true)
  with_cohort((root, homes) => {
    [ann, bo, cy, _, _] = homes else panic("five have joined")
    expect retire(root, ann, "2027-09-01") == 204 and retire(root, bo, "2027-09-30") == 204
    withdraw(ann)
    if is_place_taken {
      expect retire(root, cy, "2027-09-15") == 204
    } else {
      set_policy(root, `{"monthly_turnover_limit":1}`)
    }

    expect refused_undo(ann) == "over_turnover_limit"
    expect cancel_retirement(root, bo) == 204
    expect undo(ann).text_at("stays.0.leaves_on") == "2027-09-01"
  })
}

// ## Races and faults

test "an undo and a retirement at the same time can't share a month's last place" with scenarios {
  with_server(() => {
    root = log_in("root")
    set_policy(root, `{"monthly_turnover_limit":1}`)
    [ann, bo] = fill_panel(root, ["ann", "bo"]) else panic("two have joined")
    expect retire(root, ann, "2027-09-01") == 204
    withdraw(ann)

    path = "/households/{id_of(bo)}/retirement"
    replies = simulate(only: [], () => tasks.map_index(3, i => {
      if i < 2 { undo(ann) } else { root.put(path, `{"leaves_on":"2027-09-02"}`) }
    }))

    accepted = if status_of(ann) == "member" { 200 } else { 204 }
    expect replies.map(reply => reply.status()).sorted() == [accepted, 409, 409]
  })
}

test "whatever fails, an undo is saved whole, or can be tried again" with scenarios {
  with_server(() => {
    [ann] = fill_panel(log_in("root"), ["ann"]) else panic("one has joined")
    before = ann.get("/household").body
    withdraw(ann)

    reply = simulate(() => undo(ann))
    if status_of(ann) == "withdrawn" {
      expect reply.end is not :status(200) and undo(ann).status() == 200
    }

    expect ann.get("/household").body == before
  })
}
