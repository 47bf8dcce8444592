// These tests run the real server on a simulated network, disk and clock, which starts on
// 2027-03-01 at 09:00 UTC.
import json
import tasks
import server/scenarios {
  TestClient, anonymous, becomes_true, day, fill_in_path, kill, main_host, move_clock, power_loss,
  served_routes, start, stored_rows, wait,
}
import ./household { Status }
import ./policy { max_regions }
import ./profile { max_region_bytes }
import ./scenes/helpers {
  accept, act, cancel_retirement, cancel_rotation, fill_disk, fill_panel, hire, household_that_is,
  id_of, invite, least_role, leaving_by_rotation, log_in, members_on, moves_in, preview_rotation,
  put_profile, record_count, record_withdrawal, register, retire, rotate, run_round, set_policy,
  set_targets, sign_up, skip_to, status_of, take_back_offer, undo, with_ann_and_bo, with_cohort,
  with_key, with_server, withdraw,
}

test "a household registers and edits its profile, which outlasts a crash" with scenarios {
  with_server(() => {
    ann = sign_up("ann")
    expect ann.get("/household").status() == 404
    expect put_profile(ann, "north", size: 0).status() == 400
    expect put_profile(ann, "north", birth_year: 2010).text_at("error") == "bad_age"
    expect put_profile(ann, "north", birth_year: 2009).status() == 201
    expect put_profile(ann, "south").status() == 200

    kill()
    start([])
    expect ann.get("/household").text_at("region") == "south"
  })
}

test "managers set the policy and the targets, and analysts only read them" with scenarios {
  with_server(() => {
    (mia, ada) = (hire("mia", "manager"), hire("ada", "analyst"))
    set_policy(mia, `{"max_stay_days":90}`)
    set_policy(mia, `{"rest_days":30}`)
    expect mia.patch("/policy", `{"rest_days":0}`).status() == 400
    expect ada.patch("/policy", `{"rest_days":1}`).status() == 403
    policy = ada.get("/policy")
    expect policy.int_at("max_stay_days") == 90 and policy.int_at("rest_days") == 30

    targets = `{"regions":{"west":3},"sizes":{"1":1,"5+":2},"ages":{"18-34":3}}`
    set_targets(mia, targets)
    expect mia.put("/targets", `{"sizes":{"6":1}}`).status() == 400
    expect mia.put("/targets", `{"regions":{"west":-1}}`).status() == 400
    expect ada.put("/targets", `{}`).status() == 403
    expect ada.get("/targets").body == targets
  })
}

test "a manager can set targets for 1,000 regions with long names" with scenarios {
  with_server(() => {
    regions = Map.of_pairs(List.filled_by(1_000, n => (n.zero_pad(64), 1_000_000)))
    set_targets(log_in("root"), "\{\"regions\":{json.encode(regions)}}")
  })
}

// Every byte of every name is escaped, and each region is on an indented line of its own.
test "the largest targets are accepted in their longest spelling" with scenarios {
  with_server(() => {
    regions = List.filled_by(max_regions, n => {
      name = n.zero_pad(max_region_bytes).bytes.map(byte => "\\u{Int(byte).hex(4)}").join("")
      "\r\n        \"{name}\": 1000000"
    })

    root = log_in("root")
    set_targets(root, "\{\"regions\":\{{regions.join(",")}}}")
    expect root.get("/regions").int_at("regions.size") == max_regions
  })
}

test "a household can only move to a region that's listed" with scenarios {
  with_server(() => {
    ann = register("ann", "north")
    set_targets(log_in("root"), `{"regions":{"west":0}}`)
    expect ann.get("/regions").json_at("regions") == `["west"]`
    expect put_profile(ann, "south").text_at("error") == "bad_region"
    expect put_profile(ann, "north", size: 3).status() == 200
  })
}

test "invitations fill several shortages at once, and allow for unanswered offers" with scenarios {
  with_server(() => {
    root = log_in("root")
    set_targets(root, `{"regions":{"north":2,"south":0},"sizes":{"1":1},"ages":{"65+":1}}`)
    (ann, bo) = (register("ann", "north"), register("bo", "north"))
    (cy, di) = (register("cy", "south"), register("di", "north", size: 1, birth_year: 1950))

    expect invite(root, `{"limit":1}`) == [id_of(di)]
    expect invite(root) == [id_of(ann)]
    expect invite(root) == []
    expect ann.get("/household").text_at("answer_by") == "2027-03-15"
    expect act(cy, "accept").text_at("error") == "no_offer"

    expect act(di, "accept").text_at("status") == "member"
    expect act(ann, "decline").text_at("status") == "resting"
    expect invite(root) == [id_of(bo)]
  })
}

test "a place goes to the next in line when an offer lapses or a term ends" with scenarios {
  with_server(() => {
    root = log_in("root")
    set_targets(root, `{"regions":{"north":1}}`)
    set_policy(root, `{"max_stay_days":10,"rest_days":5,"offer_days":1,"reinvite_days":20}`)
    (ann, bo) = (register("ann", "north"), register("bo", "north"))
    expect invite(root) == [id_of(ann)]

    move_clock(day * 2)
    expect act(ann, "accept").status() == 409
    expect invite(root) == [id_of(bo)]
    expect act(bo, "accept").text_at("stays.0.leaves_on") == "2027-03-13"

    // A stay keeps the terms that it began with.
    set_policy(root, `{"max_stay_days":100,"rest_days":1}`)
    move_clock(day * 14)
    expect status_of(bo) == "resting" and invite(root) == []
    move_clock(day)
    expect invite(root) == [id_of(bo)]
  })
}

test "with a lookahead, a member is replaced before it leaves" with scenarios {
  with_server(() => {
    root = log_in("root")
    set_targets(root, `{"regions":{"north":1}}`)
    expect root.patch("/policy", `{"max_stay_days":10,"lookahead_days":10}`).status() == 400
    set_policy(root, `{"max_stay_days":10,"lookahead_days":3}`)
    (ann, bo) = (register("ann", "north"), register("bo", "north"))
    expect invite(root) == [id_of(ann)]
    accept(ann)

    move_clock(day * 6)
    expect invite(root) == []
    move_clock(day)
    expect invite(root) == [id_of(bo)] and status_of(ann) == "member"
  })
}

test "two rounds at the same time don't offer one place twice" with scenarios {
  with_server(() => {
    root = log_in("root")
    set_targets(root, `{"regions":{"north":1}}`)
    for name in ["ann", "bo"] { _ = register(name, "north") }
    rounds = simulate(only: [], () => tasks.map_index(2, _ => invite(root)))
    expect rounds.sum(round => round.size) == 1
  })
}

test "a household that pauses or withdraws is replaced" with scenarios {
  with_server(() => {
    root = log_in("root")
    set_targets(root, `{"regions":{"north":1}}`)
    (ann, bo, cy) = (register("ann", "north"), register("bo", "north"), register("cy", "north"))
    expect invite(root) == [id_of(ann)]
    accept(ann)

    expect act(ann, "pause", `{"until":"2027-04-01"}`).text_at("resumes_on") == "2027-04-01"
    expect invite(root) == [id_of(bo)]
    expect act(bo, "withdraw").text_at("status") == "withdrawn"
    expect act(bo, "accept").status() == 409
    expect act(ann, "resume").text_at("status") == "member"
    expect invite(root) == []

    expect act(ann, "withdraw").text_at("stays.0.ending") == "withdrew"
    expect act(ann, "volunteer").text_at("status") == "resting"
    expect invite(root) == [id_of(cy)]
  })
}

test "a household that accepts and withdraws at the same time ends up off the panel"
    with scenarios {
  with_server(() => {
    (root, ann) = (log_in("root"), register("ann", "north"))
    set_targets(root, `{"regions":{"north":1}}`)
    _ = invite(root)
    actions = ["accept", "withdraw"]
    statuses = simulate(only: [], () => tasks.map_index(2, i => act(ann, actions[i]).status()))
    expect statuses[1] == 200 and status_of(ann) == "withdrawn"
    if statuses[0] == 200 {
      expect ann.get("/household").text_at("stays.0.leaves_on") == "2027-03-01"
    }
  })
}

// This is run with a crash, a power loss, a full disk or a failed sync at each step in turn.
test "whatever fails, a withdrawal that was acknowledged is kept" with scenarios {
  with_server(() => {
    (root, ann) = (log_in("root"), register("ann", "north"))
    set_targets(root, `{"regions":{"north":1}}`)
    expect invite(root).size == 1
    accept(ann)

    reply = simulate(() => act(ann, "withdraw"))
    if reply.end is :status(200) { expect status_of(ann) == "withdrawn" }
    expect act(ann, "withdraw").text_at("stays.0.leaves_on") == "2027-03-01"
  })
}

test "analysts get the membership of any day, as it was on that day" with scenarios {
  with_server(() => {
    (root, ada) = (log_in("root"), hire("ada", "analyst"))
    set_policy(root, `{"max_stay_days":10}`)
    [ann, bo, cy] = fill_panel(root, ["ann", "bo", "cy"]) else panic("three have joined")
    move_clock(day)
    expect act(ann, "pause", `{"until":"2027-03-04"}`).status() == 200
    withdraw(bo)
    expect put_profile(cy, "south").status() == 200

    expect members_on(ada, "2027-03-01") == [id_of(ann), id_of(bo), id_of(cy)].sorted()
    expect members_on(ada, "2027-03-03") == [id_of(cy)]
    expect members_on(ada, "2027-03-10") == [id_of(ann), id_of(cy)].sorted()
    for date in ["0000-01-01", "2027-02-28", "2027-03-11", "9999-12-31"] {
      expect members_on(ada, date) == []
    }

    (yesterday, today) = (ada.get("/membership/2027-03-01"), ada.get("/membership/2027-03-02"))
    expect yesterday.json_at("is_final") == "true" and not yesterday.contains("south")
    expect today.json_at("is_final") == "false" and today.text_at("members.0.region") == "south"
    expect ada.get("/membership/2027-02-30").status() == 404
    expect ann.get("/membership/2027-03-01").status() == 403
  })
}

test "setting the clock back doesn't reopen a day" with scenarios {
  with_server(() => {
    root = log_in("root")
    [ann, bo] = fill_panel(root, ["ann", "bo"]) else panic("two have joined")
    move_clock(day * 2)
    withdraw(ann)
    move_clock(day * -5)
    expect act(bo, "withdraw").text_at("stays.0.leaves_on") == "2027-03-03"
    expect members_on(root, "2027-03-02").size == 2
  })
}

test "the balance counts each group, and managers see who holds an offer" with scenarios {
  with_server(() => {
    (root, ada) = (log_in("root"), hire("ada", "analyst"))
    _ = fill_panel(root, ["ann"])
    set_targets(root, `{"regions":{"north":5},"ages":{"65+":2}}`)
    _ = register("bo", "north", birth_year: 1950)
    _ = invite(root)

    balance = ada.get("/balance")
    expect balance.int_at("shortfall") == 4
    expect balance.json_at("regions.north") == `{"target":5,"members":1,"offers":1,"shortfall":3}`
    expect balance.json_at("sizes.2") == `{"target":0,"members":1,"offers":1,"shortfall":0}`

    invited = root.get("/households?status=invited")
    expect invited.int_at("households.size") == 1 and invited.text_at("households.0.name") == "bo"
    expect root.get("/households").int_at("households.size") == 2
    expect ada.get("/households").status() == 403
  })
}

test "early retirements stop at each month's limit, and withdrawals don't" with scenarios {
  with_server(() => {
    root = log_in("root")
    set_policy(root, `{"monthly_turnover_limit":1,"max_stay_days":100}`)
    [ann, bo, cy] = fill_panel(root, ["ann", "bo", "cy"]) else panic("three have joined")
    expect retire(root, ann, "2027-02-28") == 400 and retire(root, ann, "2027-06-09") == 400
    expect retire(root, ann, "2027-03-20") == 204 and retire(root, ann, "2027-03-31") == 204
    expect retire(root, bo, "2027-03-01") == 409 and retire(root, bo, "2027-04-01") == 204
    expect retire(root, cy, "2027-04-30") == 409
    expect members_on(root, "2027-03-31") == [id_of(bo), id_of(cy)].sorted()

    // Withdrawing before the retirement, or canceling it, gives its place in the month back.
    withdraw(ann)
    expect retire(root, cy, "2027-03-02") == 204
    expect cancel_retirement(root, bo) == 204 and cancel_retirement(root, bo) == 409
    expect members_on(root, "2027-06-08") == [id_of(bo)]

    // One that has taken effect goes on counting.
    move_clock(day)
    expect cancel_retirement(root, cy) == 409
    withdraw(cy)
    expect retire(root, bo, "2027-03-15") == 409
    withdraw(bo)
  })
}

test "the turnover limit can't be lowered below this month's retirements" with scenarios {
  with_server(() => {
    root = log_in("root")
    set_policy(root, `{"monthly_turnover_limit":5}`)
    for client in fill_panel(root, ["ann", "bo"]) {
      expect retire(root, client, "2027-03-01") == 204
    }

    move_clock(day)
    expect root.patch("/policy", `{"monthly_turnover_limit":1}`).status() == 409
    set_policy(root, `{"monthly_turnover_limit":2}`)
    move_clock(day * 30)
    set_policy(log_in("root"), `{"monthly_turnover_limit":0}`)
  })
}

test "two retirements at the same time can't share a month's last place" with scenarios {
  with_server(() => {
    root = log_in("root")
    set_policy(root, `{"monthly_turnover_limit":1}`)
    clients = fill_panel(root, ["ann", "bo"])
    statuses =
      simulate(only: [], () => tasks.map_index(2, i => retire(root, clients[i], "2027-03-09")))
    expect statuses.sorted() == [204, 409]
  })
}

test "a surplus is retired by seniority, within the limit, and never into a shortage"
    with scenarios {
  with_server(() => {
    root = log_in("root")
    [ann, bo, cy, di] = fill_panel(root, ["ann", "bo", "cy", "di"]) else panic("four have joined")
    expect put_profile(ann, "north", size: 1).status() == 200
    set_targets(root, `{"regions":{"north":2},"sizes":{"1":1}}`)
    expect run_round(root, "/retirements") == []

    set_policy(root, `{"monthly_turnover_limit":1}`)
    expect run_round(root, "/retirements") == [id_of(bo)] and run_round(root, "/retirements") == []

    // Di is already due to go, so Cy is needed.
    set_policy(root, `{"monthly_turnover_limit":9}`)
    expect retire(root, di, "2027-04-01") == 204 and run_round(root, "/retirements") == []
    expect cancel_retirement(root, di) == 204 and run_round(root, "/retirements") == [id_of(cy)]
    expect members_on(root, "2027-03-01") == [id_of(ann), id_of(di)].sorted()
  })
}

test "a manager withdraws a household, and each record of that stays" with scenarios {
  with_server(() => {
    (root, mia) = (log_in("root"), hire("mia", "manager"))
    [ann] = fill_panel(mia, ["ann"]) else panic("one has joined")
    move_clock(day * 9)
    reply = record_withdrawal(mia, ann, "asked")
    expect reply.status() == 200 and reply.text_at("status") == "withdrawn"
    expect reply.text_at("stays.0.leaves_on") == "2027-03-10"
    expect reply.text_at("stays.0.ending") == "withdrew"
    expect reply.text_at("stays.0.rested_on") == "2028-03-09"
    expect members_on(mia, "2027-03-09") == [id_of(ann)] and members_on(mia, "2027-03-10") == []

    by_mia = `{"on":"2027-03-10","reason":"asked","by":"mia"}`
    unsigned = `[{"on":"2027-03-10","reason":"asked"}]`
    expect reply.json_at("recorded_withdrawals") == "[{by_mia}]"
    expect mia.get("/households").json_at("households.0.household") == reply.body
    expect ann.get("/household").json_at("recorded_withdrawals") == unsigned

    move_clock(day)
    repeat = record_withdrawal(root, ann, "gone")
    expect repeat.status() == 200 and repeat.body == reply.body

    move_clock(day)
    back = act(ann, "volunteer")
    expect back.text_at("status") == "resting" and back.json_at("recorded_withdrawals") == unsigned

    move_clock(day)
    again = record_withdrawal(root, ann, "gone")
    by_root = `{"on":"2027-03-13","reason":"gone","by":"root"}`
    expect again.text_at("status") == "withdrawn"
    expect again.json_at("recorded_withdrawals") == "[{by_mia},{by_root}]"
    expect again.text_at("stays.0.rested_on") == "2028-03-09"
  })
}

test "a household's own routes add no record, and don't say who made one" with scenarios {
  with_server(() => {
    (mia, ann) = (hire("mia", "manager"), register("ann", "north"))
    expect act(ann, "withdraw").json_at("recorded_withdrawals") == "[]"
    expect record_withdrawal(mia, ann).json_at("recorded_withdrawals") == "[]"
    expect act(ann, "volunteer").status() == 200 and record_withdrawal(mia, ann).status() == 200

    for reply in [put_profile(ann, "south"), act(ann, "volunteer"), act(ann, "withdraw")] {
      expect reply.json_at("recorded_withdrawals") == `[{"on":"2027-03-01","reason":"asked"}]`
    }
  })
}

test "a recorded withdrawal gives a planned retirement's place back" with scenarios {
  with_server(() => {
    mia = hire("mia", "manager")
    set_policy(mia, `{"monthly_turnover_limit":1}`)
    [ann, bo] = fill_panel(mia, ["ann", "bo"]) else panic("two have joined")
    expect retire(mia, ann, "2027-04-10") == 204 and retire(mia, bo, "2027-04-20") == 409
    expect record_withdrawal(mia, ann).status() == 200
    expect retire(mia, bo, "2027-04-20") == 204
  })
}

test "a recorded withdrawal ends an offer, and its place goes to the next in line" with scenarios {
  with_server(() => {
    mia = hire("mia", "manager")
    set_targets(mia, `{"regions":{"north":1}}`)
    (ann, bo) = (register("ann", "north"), register("bo", "north"))
    expect invite(mia) == [id_of(ann)] and record_withdrawal(mia, ann, "gone").status() == 200
    expect act(ann, "accept").status() == 409 and invite(mia) == [id_of(bo)]
  })
}

test "recording a withdrawal takes a manager, a reason and a household" with scenarios {
  with_server(() => {
    (mia, ada) = (hire("mia", "manager"), hire("ada", "analyst"))
    [ann, bo] = fill_panel(mia, ["ann", "bo"]) else panic("two have joined")
    households = mia.get("/households").body

    expect record_withdrawal(anonymous(), ann).status() == 401
    for client in [ada, bo, ann] { expect record_withdrawal(client, ann).status() == 403 }
    for body in [`{}`, `{"reason":"surplus"}`, `{"reason":"asked","on":"2027-03-02"}`] {
      expect mia.post("/households/{id_of(ann)}/withdrawal", body).status() == 400
    }

    expect mia.post("/households/nobody/withdrawal", `{"reason":"gone"}`).status() == 404
    expect mia.get("/households").body == households
  })
}

test "of several withdrawals at the same time, only the first is saved" with scenarios {
  with_server(() => {
    managers = [log_in("root"), hire("mia", "manager")]
    [ann] = fill_panel(managers[0], ["ann"]) else panic("one has joined")
    replies = simulate(only: [], () => tasks.map_index(3, i => {
      if i < 2 { record_withdrawal(managers[i], ann) } else { act(ann, "withdraw") }
    }))

    expect replies.all(reply => reply.text_at("status") == "withdrawn")
    expect replies[0].body == replies[1].body
    expect record_count(ann) <= 1
  })
}

test "whatever fails, a withdrawal and its record are saved together" with scenarios {
  with_server(() => {
    root = log_in("root")
    [ann] = fill_panel(root, ["ann"]) else panic("one has joined")
    path = "/households/{id_of(ann)}/withdrawal"
    reply = simulate(() => root.post(path, `{"reason":"gone"}`))

    has_left = status_of(ann) == "withdrawn"
    expect has_left or reply.end is not :status(200)
    expect record_count(ann) == if has_left { 1 } else { 0 }
  })
}

test "the forecast has each month's departures, and the shortfall that they leave" with scenarios {
  with_server(() => {
    (root, ada) = (log_in("root"), hire("ada", "analyst"))
    set_policy(root, `{"max_stay_days":61,"monthly_turnover_limit":1}`)
    [ann, bo, cy] = fill_panel(root, ["ann", "bo", "cy"]) else panic("three have joined")
    expect retire(root, ann, "2027-03-31") == 204
    expect act(bo, "pause", `{"until":"2027-04-02"}`).status() == 200

    months = ada.get("/forecast?months=3")
    expect List.filled_by(months.int_at("months.size"), i => months.json_at("months.{i}")) == [
      `{"month":"2027-03","terms_ending":0,"early_retirements":1,"members":1,"shortfall":2}`,
      `{"month":"2027-04","terms_ending":0,"early_retirements":0,"members":2,"shortfall":1}`,
      `{"month":"2027-05","terms_ending":2,"early_retirements":0,"members":0,"shortfall":3}`,
    ]

    withdraw(cy)
    expect ada.get("/departures").int_at("departures.size") == 2
    soon = ada.get("/departures?through=2027-03-31")
    expect soon.int_at("departures.size") == 1 and soon.text_at("departures.0.ending") == "retired"
    expect soon.text_at("departures.0.member.household") == id_of(ann)
  })
}

fn first_month(analyst: TestClient) -> Text { analyst.get("/forecast").json_at("months.0") }

test "the forecast's first month counts those who have already left, unless they withdrew"
    with scenarios {
  with_server(() => {
    root = log_in("root")
    set_policy(root, `{"max_stay_days":5,"monthly_turnover_limit":2}`)
    _ = fill_panel(root, ["ann"])
    set_policy(root, `{"max_stay_days":730}`)
    set_targets(root, `{"regions":{"north":5}}`)
    homes = ["bo", "cy", "di", "ed"].map(name => register(name, "north"))
    expect invite(root).size == 4
    for home in homes { accept(home) }
    [bo, cy, di, _] = homes else panic("four more have joined")
    expect retire(root, bo, "2027-03-10") == 204 and retire(root, cy, "2027-03-20") == 204

    move_clock(day * 9)
    for client in [di, bo] {
      withdraw(client)
      expect first_month(root)
        == `{"month":"2027-03","terms_ending":1,"early_retirements":2,"members":1,"shortfall":4}`
      expect root.get("/departures").int_at("departures.size") == 2
    }

    expect first_month(skip_to("2027-04-01"))
      == `{"month":"2027-04","terms_ending":0,"early_retirements":0,"members":1,"shortfall":4}`
  })
}

test "the forecast counts both of a household's stays that end in one month" with scenarios {
  with_server(() => {
    root = log_in("root")
    set_policy(root, `{"max_stay_days":2,"rest_days":1}`)
    [ann] = fill_panel(root, ["ann"]) else panic("one has joined")
    move_clock(day * 3)
    expect invite(root) == [id_of(ann)]
    accept(ann)
    expect root.get("/forecast").int_at("months.0.terms_ending") == 2
  })
}

test "the panel rotates by itself, even across a restart" with scenarios {
  with_server(() => {
    root = log_in("root")
    set_targets(root, `{"regions":{"north":1}}`)
    (ann, bo) = (register("ann", "north"), register("bo", "north"))
    wait(1h, jumps: 10)
    expect status_of(ann) == "waiting"

    set_policy(root, `{"invites_hourly":true,"max_stay_days":2}`)
    wait(1h, jumps: 10)
    accept(ann)
    expect status_of(bo) == "waiting"

    kill()
    move_clock(day * 2)
    start([])
    expect becomes_true(10s, () => status_of(bo) == "invited") and status_of(ann) == "resting"
  })
}

test "a day becomes final at midnight, even if nobody changes anything" with scenarios {
  with_server(() => {
    root = log_in("root")
    move_clock(15h)
    expect becomes_true(10s, () => root.get("/membership/2027-03-01").json_at("is_final") == "true")
    move_clock(-1h)
    expect root.get("/membership/2027-03-01").json_at("is_final") == "true"
  })
}

test "a rotation's minimum stay and notice are each from 1 to 36,500 days" with scenarios {
  with_server(() => {
    root = log_in("root")
    for setting in ["rotation_min_stay_days", "rotation_notice_days"] {
      statuses = [0, 1, 36_500, 36_501].map(
        days => root.patch("/policy", json.object().put(setting, days).finish()).status()
      )
      expect statuses == [400, 200, 200, 400] and root.get("/policy").int_at(setting) == 36_500
    }
  })
}

const usual_moves: List<Text> = ["ed 2029-02-28", "di 2029-02-28", "cy 2029-01-30"]

test "a preview shows the retirements and each month's departures, and saves nothing"
    with scenarios {
  with_cohort((root, _) => {
    forecast = root.get("/forecast?months=60").body
    reply = preview_rotation(root)
    expect moves_in(root, reply) == usual_moves and reply.int_at("excess") == 0
    expect List.filled_by(reply.int_at("months.size"), i => reply.json_at("months.{i}")) == [
      `{"month":"2029-01","before":0,"after":1}`,
      `{"month":"2029-02","before":0,"after":2}`,
      `{"month":"2029-03","before":5,"after":2}`,
    ]

    expect moves_in(root, root.get("/rotation?max_departures=2&limit=1")) == usual_moves[..1]
    expect root.get("/forecast?months=60").body == forecast
  })
}

test "a rotation gives the minimum stay and the notice, to the day" with scenarios {
  with_cohort((root, homes) => {
    cy = id_of(homes[2])
    set_policy(root, `{"rotation_min_stay_days":700}`)
    reply = preview_rotation(root)
    expect moves_in(root, reply) == usual_moves[..2] and reply.int_at("excess") == 1
    set_policy(root, `{"rotation_min_stay_days":701}`)
    expect moves_in(root, preview_rotation(root)) == []

    set_policy(root, `{"rotation_min_stay_days":180}`)
    later = skip_to("2028-12-31")
    expect moves_in(later, preview_rotation(later)) == usual_moves
    move_clock(day)
    expect moves_in(later, preview_rotation(later)) == usual_moves[..2]

    // Neither setting binds a manager.
    set_policy(later, `{"rotation_min_stay_days":701}`)
    expect later.put("/households/{cy}/retirement", `{"leaves_on":"2029-01-01"}`).status() == 204
  })
}

test "a rotation saves what its preview showed, and a second one plans nothing" with scenarios {
  with_cohort((root, homes) => {
    [_, _, _, di, ed] = homes else panic("five have joined")
    preview = preview_rotation(root)
    reply = rotate(root)
    expect reply.status() == 200 and reply.body == preview.body
    expect ["leaves_on", "ending", "rested_on"].map(
      it => ed.get("/household").text_at("stays.0.{it}")
    ) == ["2029-02-28", "retired", "2030-02-28"]
    expect moves_in(root, rotate(root)) == []

    departures = root.get("/departures").body
    set_policy(root, `{"rotation_min_stay_days":36500,"rotation_notice_days":36500}`)
    expect root.get("/departures").body == departures
    expect act(ed, "pause", `{}`).status() == 200
    withdraw(di)
    expect leaving_by_rotation(root) == ["cy", "ed"]
  })
}

test "a rotation stops at its limit, and the next goes on from there" with scenarios {
  with_cohort((root, _) => {
    reply = root.post("/rotation", `{"max_departures":2,"limit":1}`)
    expect moves_in(root, reply) == usual_moves[..1] and reply.int_at("excess") == 2
    expect moves_in(root, rotate(root)) == usual_moves[1..]
  })
}

test "a rotation keeps to the turnover limit, and counts against it" with scenarios {
  with_cohort((root, _) => {
    set_policy(root, `{"monthly_turnover_limit":0}`)
    reply = rotate(root)
    expect reply.status() == 200 and moves_in(root, reply) == [] and reply.int_at("excess") == 3

    set_policy(root, `{"monthly_turnover_limit":1}`)
    expect moves_in(root, rotate(root)) == ["ed 2029-02-28", "di 2029-01-30", "cy 2028-12-30"]
    expect root.patch("/policy", `{"monthly_turnover_limit":0}`).status() == 409
  })
}

test "a rotation shares a month's losses among the groups" with scenarios {
  with_cohort(
    (root, homes) => {
      for home in homes[..2] { expect put_profile(home, "south", 1, 1950).status() == 200 }
      for home in homes[2..] { expect put_profile(home, "north", 2, 1970).status() == 200 }
      set_policy(root, `{"monthly_turnover_limit":3}`)
      expect moves_in(root, rotate(root, 3)) == ["flo 2029-02-28", "bo 2029-02-28", "ed 2029-02-28"]
    },
    names: ["ann", "bo", "cy", "di", "ed", "flo"],
  )
}

test "a rotation moves a paused member, and not one with a retirement planned" with scenarios {
  with_cohort((root, homes) => {
    [ann, _, _, di, ed] = homes else panic("five have joined")
    expect retire(root, ann, "2029-02-10") == 204 and act(ed, "pause", `{}`).status() == 200
    reply = rotate(root)
    expect moves_in(root, reply) == ["ed 2029-02-28", "di 2029-01-30"]
    expect reply.json_at("months.1") == `{"month":"2029-02","before":1,"after":2}`
    expect leaving_by_rotation(root) == ["di", "ed"]

    expect retire(root, di, "2029-01-30") == 204 and leaving_by_rotation(root) == ["ed"]
    expect cancel_retirement(root, ed) == 204 and leaving_by_rotation(root) == []
  })
}

test "a retirement that has happened is one of its month's departures, and a withdrawal isn't"
    with scenarios {
  with_cohort((_, _) => {
    root = skip_to("2029-02-05")
    set_policy(root, `{"monthly_turnover_limit":5,"rotation_notice_days":1}`)
    expect retire(root, log_in("ann"), "2029-02-05") == 204
    withdraw(log_in("bo"))

    move_clock(day * 5)
    (tight, loose) = (rotate(root, 1), rotate(root, 2))
    expect moves_in(root, tight) == [] and tight.int_at("excess") == 2
    expect moves_in(root, loose) == ["ed 2029-02-28"] and loose.int_at("excess") == 0
  })
}

test "a rotation's numbers have to be in range" with scenarios {
  (most, limit) = (each(0, 1, 1_000_000, 1_000_001), each(0, 1, 5_000, 5_001))
  with_server(() => {
    root = log_in("root")
    status = if most is 1 | 1_000_000 and limit is 1 | 5_000 { 200 } else { 400 }
    body = json.object().put("max_departures", most).put("limit", limit).finish()
    expect root.post("/rotation", body).status() == status
    expect root.get("/rotation?max_departures={most}&limit={limit}").status() == status
    expect root.get("/rotation").status() == 400 and root.post("/rotation", `{}`).status() == 400
  })
}

test "two rotations and a withdrawal at the same time move nobody twice" with scenarios {
  with_cohort((root, homes) => {
    replies = simulate(only: [], () => tasks.map_index(3, i => {
      if i < 2 { rotate(root) } else { act(homes[4], "withdraw") }
    }))

    expect replies[2].status() == 200 and status_of(homes[4]) == "withdrawn"
    moves = moves_in(root, replies[0]) + moves_in(root, replies[1])
    expect moves == usual_moves or moves == ["di 2029-02-28", "cy 2029-02-28"]
    expect leaving_by_rotation(root) == ["cy", "di"]
  })
}

test "whatever fails, a rotation is saved whole or not at all" with scenarios {
  with_cohort((root, _) => {
    reply = simulate(() => rotate(root))
    moved = leaving_by_rotation(root)
    expect moved == ["cy", "di", "ed"] or (moved == [] and reply.end is not :status(200))
  })
}

test "canceling leaves the retirements that have happened, and those planned by hand"
    with scenarios {
  with_cohort((earlier, _) => {
    expect moves_in(earlier, rotate(earlier, 1))
      == ["ed 2029-02-28", "di 2029-01-30", "cy 2028-12-30", "bo 2028-11-30"]
    power_loss()
    start([])

    root = skip_to("2028-11-30")
    [bo, cy, di, ed] = [log_in("bo"), log_in("cy"), log_in("di"), log_in("ed")]
    expect retire(root, di, "2029-01-30") == 204
    expect cancel_rotation(root) == ["cy", "ed"]
    expect [bo, cy, di, ed].map(home => home.get("/household").text_at("stays.0.leaves_on"))
      == ["2028-11-30", "2029-03-30", "2029-01-30", "2029-03-30"]
    expect status_of(bo) == "resting" and leaving_by_rotation(root) == []
    expect cancel_rotation(root) == []
  })
}

// Returns the error of an undo that gets 409 and changes nothing.
fn refused_undo(client: TestClient) -> Text {
  before = client.get("/household").body
  reply = undo(client)
  expect reply.status() == 409 and client.get("/household").body == before
  reply.text_at("error")
}

fn reports(analyst: TestClient) -> List<Text> {
  ["/membership/2027-06-10", "/balance", "/forecast?months=60", "/departures"].map(
    path => analyst.get(path).body
  )
}

test "a household takes back a withdrawal, and can do so again" with scenarios {
  with_ann_and_bo((root, ann, _) => {
    before = reports(root)
    for _ in 0..2 {
      expect act(ann, "withdraw").text_at("stays.0.rested_on") == "2028-06-09"
      reply = undo(ann)
      expect reply.status() == 200 and reply.body == ann.get("/household").body
      expect reply.text_at("status") == "member" and reply.int_at("stays.size") == 1
      expect ["joined_on", "leaves_on", "ending", "rested_on"].map(
        it => reply.text_at("stays.0.{it}")
      ) == ["2027-03-31", "2029-03-30", "term_over", "2030-03-30"]
      expect refused_undo(ann) == "nothing_to_undo" and reports(root) == before
    }

    move_clock(day)
    expect members_on(root, "2027-06-10") == [id_of(ann)]
  })
}

test "an undo brings back a pause, even after a restart" with scenarios {
  with_ann_and_bo((_, ann, _) => {
    expect act(ann, "pause", `{"until":"2027-06-20"}`).status() == 200
    withdraw(ann)
    power_loss()
    start([])
    reply = undo(ann)
    expect reply.text_at("status") == "paused" and reply.text_at("resumes_on") == "2027-06-20"
  })
}

test "a household takes back a recorded withdrawal, and the record stays" with scenarios {
  with_ann_and_bo((root, ann, _) => {
    expect record_withdrawal(root, ann, "gone").status() == 200
    reply = undo(ann)
    expect reply.text_at("status") == "member"
    expect reply.json_at("recorded_withdrawals") == `[{"on":"2027-06-10","reason":"gone"}]`
  })
}

fn status_and_records(client: TestClient) -> (Text, Int) {
  (status_of(client), record_count(client))
}

test "a manager's retry doesn't cancel an undo, and a new request does" with scenarios {
  with_ann_and_bo((root, ann, _) => {
    first = record_withdrawal(with_key(root, "k1"), ann, "gone")
    expect first.status() == 200 and undo(ann).status() == 200
    for _ in 0..2 {
      repeat = record_withdrawal(with_key(root, "k1"), ann, "gone")
      expect status_and_records(ann) == ("member", 1)
      expect repeat.status() == 200 and repeat.body == first.body
      kill()
      start([])
    }

    expect record_withdrawal(with_key(root, "k2"), ann, "gone").status() == 200
    expect status_and_records(ann) == ("withdrawn", 2)
  })
}

test "a recorded withdrawal takes effect once, from any status and on any disk" with scenarios {
  status = each(Status.all.filter(it => it is not :withdrawn))
  (is_full, restarts) = (each(false, true), each(false, true))
  with_server(() => {
    root = log_in("root")
    (ann, bo) = (household_that_is(status, root), register("bo", "north"))
    room = main_host().edit_disk(disk => disk.free_bytes)
    if is_full { fill_disk() }
    if is_full and each(false, true) { withdraw(bo) }  // The store then knows that it's full.
    first = record_withdrawal(with_key(root, "k1"), ann)
    expect first.status() == 200

    if restarts { power_loss() }
    main_host().edit_disk(disk => disk.free_bytes = room)
    if restarts { start([]) }
    way_back = if status is :member | :paused { "undo-withdrawal" } else { "volunteer" }
    expect becomes_true(1m, () => act(ann, way_back).status() == 200)

    before = ann.get("/household").body
    repeat = record_withdrawal(with_key(root, "k1"), ann)
    expect ann.get("/household").body == before
    expect repeat.status() == 200 and repeat.body == first.body
  })
}

test "whatever fails, retries that race with an undo leave one record" with scenarios {
  with_server(() => {
    [ann] = fill_panel(log_in("root"), ["ann"]) else panic("one has joined")
    (root, path) = (with_key(log_in("root"), "k1"), "/households/{id_of(ann)}/withdrawal")
    _ = simulate(() => tasks.map_index(3, i => {
      if i == 1 { undo(ann) } else { root.post(path, `{"reason":"gone"}`) }
    }))

    expect root.post(path, `{"reason":"gone"}`).status() == 200
    _ = undo(ann)
    expect status_and_records(ann) == ("member", 1)
  })
}

test "a retry changes nothing, however late it is, and whatever was recorded since" with scenarios {
  days = each(1, 400)
  with_ann_and_bo((root, ann, _) => {
    for key in ["k1", "k2"] {
      expect record_withdrawal(with_key(root, key), ann).status() == 200
      expect undo(ann).status() == 200
    }

    kill()
    move_clock(day * days)
    start([])
    (root_later, ann_later) = (log_in("root"), log_in("ann"))
    for key in ["k1", "k2"] {
      repeat = record_withdrawal(with_key(root_later, key), ann_later)
      expect status_and_records(ann_later) == ("member", 2)
      expect repeat.status() == 409 and repeat.text_at("error") == "already_done"
    }
  })
}

test "an empty key, or another manager's, doesn't make a request a retry" with scenarios {
  with_ann_and_bo((root, ann, _) => {
    mia = hire("mia", "manager")
    for (manager, key) in [(root, "k1"), (mia, "k1"), (root, ""), (root, "")] {
      expect record_withdrawal(with_key(manager, key), ann).status() == 200
      expect undo(ann).status() == 200
    }
  })
}

// A body that each of the managers' writes can read.
table sample_body(route: Str) -> Str {
  "PUT /roles"                      => `{"name":"ann","role":"analyst"}`
  "PUT /households/:id/retirement"  => `{"leaves_on":"2027-09-01"}`
  "POST /households/:id/withdrawal" => `{"reason":"gone"}`
  "POST /rotation"                  => `{"max_departures":1}`
  else                              => `{}`
}

test "each of the managers' writes looks at its idempotency key" with scenarios {
  with_ann_and_bo((root, ann, _) => {
    manager = with_key(root, "used")
    set_policy(manager, `{"rest_days":1}`)
    for (method, pattern) in served_routes() {
      route = "{method} {pattern}"
      if method == "GET" or least_role(route) != some(:manager) { continue }
      for path in fill_in_path(pattern, [id_of(ann)]) {
        is_refused = manager.call(method, path, sample_body(route)).contains("key_reused")
        expect (route, is_refused) == (route, true)
      }
    }
  })
}

test "a request that finds the household withdrawn leaves its key unused" with scenarios {
  with_ann_and_bo((root, ann, _) => {
    withdraw(ann)
    row_count = stored_rows().size
    expect record_withdrawal(with_key(root, "k1"), ann).status() == 200
    expect stored_rows().size == row_count and undo(ann).status() == 200
    expect record_withdrawal(with_key(root, "k1"), ann).status() == 200
    expect status_and_records(ann) == ("withdrawn", 1)
  })
}

test "an undo brings back a planned retirement" with scenarios {
  with_ann_and_bo((root, ann, _) => {
    set_policy(root, `{"monthly_turnover_limit":2}`)
    expect retire(root, ann, "2027-09-01") == 204
    withdraw(ann)
    expect undo(ann).status() == 200

    reply = root.get("/departures")
    expect reply.text_at("departures.0.leaves_on") == "2027-09-01"
    expect reply.text_at("departures.0.ending") == "retired"
  })
}

test "an undo is refused while its retirement's month has no room" with scenarios {
  is_place_taken = each(false, true)
  with_cohort((root, homes) => {
    [ann, bo, cy, _, _] = homes else panic("five have joined")
    expect retire(root, ann, "2027-09-01") == 204 and retire(root, bo, "2027-09-30") == 204
    withdraw(ann)
    if is_place_taken {
      expect retire(root, cy, "2027-09-15") == 204
    } else {
      set_policy(root, `{"monthly_turnover_limit":1}`)
    }

    expect refused_undo(ann) == "over_turnover_limit"
    expect cancel_retirement(root, bo) == 204
    expect undo(ann).text_at("stays.0.leaves_on") == "2027-09-01"
  })
}

test "an undo brings back a rotation's retirement on its eve, which can still be canceled"
    with scenarios {
  with_cohort((earlier, _) => {
    expect moves_in(earlier, rotate(earlier, 4)) == ["ed 2029-02-28"]
    (root, ed) = (skip_to("2029-02-27"), log_in("ed"))
    before = reports(root)
    withdraw(ed)
    expect cancel_rotation(root) == []
    expect undo(ed).status() == 200 and reports(root) == before
    expect cancel_rotation(root) == ["ed"]
  })
}

test "an undo leaves a new profile, and another household's offer" with scenarios {
  with_ann_and_bo((root, ann, bo) => {
    withdraw(ann)
    expect act(ann, "volunteer").status() == 200 and put_profile(ann, "north", 4).status() == 200
    expect invite(root) == [id_of(bo)]

    reply = undo(ann)
    expect reply.text_at("status") == "member" and reply.int_at("size") == 4
    expect status_of(bo) == "invited"
    expect root.get("/membership/2027-06-09").text_at("members.0.size") == "2"
  })
}

test "an undo restores the first terms, after a second withdrawal and a new policy" with scenarios {
  with_ann_and_bo((root, ann, _) => {
    before = ann.get("/household").body
    for action in ["withdraw", "volunteer", "withdraw"] { expect act(ann, action).status() == 200 }
    set_policy(root, `{"max_stay_days":10,"rest_days":1}`)
    expect undo(ann).body == before
  })
}

test "yesterday's withdrawal can't be taken back, even by withdrawing again" with scenarios {
  volunteers = each(false, true)
  with_ann_and_bo((_, ann, _) => {
    withdraw(ann)
    move_clock(day)
    if volunteers { expect act(ann, "volunteer").status() == 200 }
    withdraw(ann)
    expect refused_undo(ann) == "nothing_to_undo" and status_of(ann) == "withdrawn"
    expect ann.get("/household").text_at("stays.0.leaves_on") == "2027-06-10"
  })
}

test "a withdrawal after a retirement, or from the pool, can't be taken back" with scenarios {
  with_ann_and_bo((root, ann, bo) => {
    set_policy(root, `{"monthly_turnover_limit":2}`)
    expect retire(root, ann, "2027-06-10") == 204
    for client in [ann, bo] {
      withdraw(client)
      expect refused_undo(client) == "nothing_to_undo"
    }
  })
}

test "an undo takes a caller who is signed in, and has a household" with scenarios {
  with_server(() => {
    expect undo(anonymous()).status() == 401 and undo(sign_up("cy")).status() == 404
  })
}

test "an undo and a retirement at the same time can't share a month's last place" with scenarios {
  with_server(() => {
    root = log_in("root")
    set_policy(root, `{"monthly_turnover_limit":1}`)
    [ann, bo] = fill_panel(root, ["ann", "bo"]) else panic("two have joined")
    expect retire(root, ann, "2027-09-01") == 204
    withdraw(ann)

    path = "/households/{id_of(bo)}/retirement"
    replies = simulate(only: [], () => tasks.map_index(3, i => {
      if i < 2 { undo(ann) } else { root.put(path, `{"leaves_on":"2027-09-02"}`) }
    }))

    accepted = if status_of(ann) == "member" { 200 } else { 204 }
    expect replies.map(reply => reply.status()).sorted() == [accepted, 409, 409]
  })
}

test "whatever fails, an undo is saved whole, or can be tried again" with scenarios {
  with_server(() => {
    [ann] = fill_panel(log_in("root"), ["ann"]) else panic("one has joined")
    before = ann.get("/household").body
    withdraw(ann)

    reply = simulate(() => undo(ann))
    if status_of(ann) == "withdrawn" {
      expect reply.end is not :status(200) and undo(ann).status() == 200
    }

    expect ann.get("/household").body == before
  })
}

test "an undo works until midnight, and setting the clock back doesn't reopen it" with scenarios {
  with_ann_and_bo((root, ann, _) => {
    withdraw(ann)
    move_clock(15h - 1m)
    expect undo(ann).status() == 200
    withdraw(ann)

    move_clock(1m)
    expect refused_undo(ann) == "nothing_to_undo"
    expect becomes_true(10s, () => root.get("/membership/2027-06-10").json_at("is_final") == "true")
    move_clock(-1h)
    expect refused_undo(ann) == "nothing_to_undo"
  })
}

test "a manager takes back offers, and those households wait in line from that day" with scenarios {
  with_server(() => {
    mia = hire("mia", "manager")
    homes = ["ann", "bo", "cy", "di"].map(name => register(name, "north"))
    [ann, bo, cy, di] = homes else panic("four have registered")
    set_targets(mia, `{"regions":{"north":3}}`)
    expect invite(mia) == [id_of(ann), id_of(bo), id_of(cy)]

    move_clock(day)
    set_targets(mia, `{"regions":{"north":1}}`)
    for client in [bo, cy] {
      expect take_back_offer(mia, client).status() == 204
      expect status_of(client) == "waiting"
      expect client.get("/household").json_at("answer_by") == "null"
      refusal = act(client, "accept")
      expect refusal.status() == 409 and refusal.text_at("error") == "no_offer"
    }

    expect mia.get("/balance").int_at("regions.north.offers") == 1
    accept(ann)
    expect invite(mia) == []
    set_targets(mia, `{"regions":{"north":3}}`)
    expect invite(mia) == [id_of(di), id_of(bo)]
  })
}

test "only an open offer can be taken back, up to its last day" with scenarios {
  (status, days) = (each(Status.all), each(0, 2, 3))
  with_server(() => {
    root = log_in("root")
    set_policy(root, `{"offer_days":2}`)
    ann = household_that_is(status, root)
    move_clock(day * days)

    before = ann.get("/household").body
    reply = take_back_offer(root, ann)
    if status is :invited and days <= 2 {
      expect reply.status() == 204 and status_of(ann) == "waiting"
    } else {
      expect reply.status() == 409 and reply.text_at("error") == "no_offer"
      expect ann.get("/household").body == before
    }
  })
}

test "taking back an offer takes a manager and a household" with scenarios {
  with_server(() => {
    (root, ada) = (log_in("root"), hire("ada", "analyst"))
    ann = household_that_is(:invited, root)
    expect [ada, ann, anonymous()].map(it => take_back_offer(it, ann).status()) == [403, 403, 401]
    expect root.delete("/households/nobody/offer").status() == 404
    expect status_of(ann) == "invited"
  })
}

test "whatever fails, an offer isn't both accepted and taken back" with scenarios {
  with_server(() => {
    root = log_in("root")
    ann = household_that_is(:invited, root)
    path = "/households/{id_of(ann)}/offer"
    replies = simulate(() => tasks.map_index(2, i => {
      if i == 0 { act(ann, "accept") } else { root.delete(path) }
    }))

    if replies[0].end is :status(200) { expect status_of(ann) == "member" }
    if replies[1].end is :status(204) { expect status_of(ann) == "waiting" }
  })
}
