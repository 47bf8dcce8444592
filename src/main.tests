// These tests run the real server on a simulated network, disk and clock, which starts on
// 2027-03-01 at 09:00 UTC.
import json
import tasks
import server/scenarios { TestClient, anonymous, becomes_true, day, kill, move_clock, start, wait }
import ./household { Status }
import ./policy { max_regions }
import ./profile { max_region_bytes }
import ./scenes/helpers {
  accept, act, fill_panel, hire, household_that_is, id_of, invite, log_in, members_on, put_profile,
  register, retire, set_policy, set_targets, sign_up, skip_to, status_of, take_back_offer,
  with_server, withdraw,
}

test "a household registers and edits its profile, which outlasts a crash" with scenarios {
  with_server(() => {
    ann = sign_up("ann")
    expect ann.get("/household").status() == 404
    expect put_profile(ann, "north", size: 0).status() == 400
    expect put_profile(ann, "north", birth_year: 2010).text_at("error") == "bad_age"
    expect put_profile(ann, "north", birth_year: 2009).status() == 201
    expect put_profile(ann, "south").status() == 200

    kill()
    start([])
    expect ann.get("/household").text_at("region") == "south"
  })
}

test "managers set the policy and the targets, and analysts only read them" with scenarios {
  with_server(() => {
    (mia, ada) = (hire("mia", "manager"), hire("ada", "analyst"))
    set_policy(mia, `{"max_stay_days":90}`)
    set_policy(mia, `{"rest_days":30}`)
    expect mia.patch("/policy", `{"rest_days":0}`).status() == 400
    expect ada.patch("/policy", `{"rest_days":1}`).status() == 403
    policy = ada.get("/policy")
    expect policy.int_at("max_stay_days") == 90 and policy.int_at("rest_days") == 30

    targets = `{"regions":{"west":3},"sizes":{"1":1,"5+":2},"ages":{"18-34":3}}`
    set_targets(mia, targets)
    expect mia.put("/targets", `{"sizes":{"6":1}}`).status() == 400
    expect mia.put("/targets", `{"regions":{"west":-1}}`).status() == 400
    expect ada.put("/targets", `{}`).status() == 403
    expect ada.get("/targets").body == targets
  })
}

test "a manager can set targets for 1,000 regions with long names" with scenarios {
  with_server(() => {
    regions = Map.of_pairs(List.filled_by(1_000, n => (n.zero_pad(64), 1_000_000)))
    set_targets(log_in("root"), "\{\"regions\":{json.encode(regions)}}")
  })
}

// Every byte of every name is escaped, and each region is on an indented line of its own.
test "the largest targets are accepted in their longest spelling" with scenarios {
  with_server(() => {
    regions = List.filled_by(max_regions, n => {
      name = n.zero_pad(max_region_bytes).bytes.map(byte => "\\u{Int(byte).hex(4)}").join("")
      "\r\n        \"{name}\": 1000000"
    })

    root = log_in("root")
    set_targets(root, "\{\"regions\":\{{regions.join(",")}}}")
    expect root.get("/regions").int_at("regions.size") == max_regions
  })
}

test "a household can only move to a region that's listed" with scenarios {
  with_server(() => {
    ann = register("ann", "north")
    set_targets(log_in("root"), `{"regions":{"west":0}}`)
    expect ann.get("/regions").json_at("regions") == `["west"]`
    expect put_profile(ann, "south").text_at("error") == "bad_region"
    expect put_profile(ann, "north", size: 3).status() == 200
  })
}

test "invitations fill several shortages at once, and allow for unanswered offers" with scenarios {
  with_server(() => {
    root = log_in("root")
    set_targets(root, `{"regions":{"north":2,"south":0},"sizes":{"1":1},"ages":{"65+":1}}`)
    (ann, bo) = (register("ann", "north"), register("bo", "north"))
    (cy, di) = (register("cy", "south"), register("di", "north", size: 1, birth_year: 1950))

    expect invite(root, `{"limit":1}`) == [id_of(di)]
    expect invite(root) == [id_of(ann)]
    expect invite(root) == []
    expect ann.get("/household").text_at("answer_by") == "2027-03-15"
    expect act(cy, "accept").text_at("error") == "no_offer"

    expect act(di, "accept").text_at("status") == "member"
    expect act(ann, "decline").text_at("status") == "resting"
    expect invite(root) == [id_of(bo)]
  })
}

test "a place goes to the next in line when an offer lapses or a term ends" with scenarios {
  with_server(() => {
    root = log_in("root")
    set_targets(root, `{"regions":{"north":1}}`)
    set_policy(root, `{"max_stay_days":10,"rest_days":5,"offer_days":1,"reinvite_days":20}`)
    (ann, bo) = (register("ann", "north"), register("bo", "north"))
    expect invite(root) == [id_of(ann)]

    move_clock(day * 2)
    expect act(ann, "accept").status() == 409
    expect invite(root) == [id_of(bo)]
    expect act(bo, "accept").text_at("stays.0.leaves_on") == "2027-03-13"

    // A stay keeps the terms that it began with.
    set_policy(root, `{"max_stay_days":100,"rest_days":1}`)
    move_clock(day * 14)
    expect status_of(bo) == "resting" and invite(root) == []
    move_clock(day)
    expect invite(root) == [id_of(bo)]
  })
}

test "with a lookahead, a member is replaced before it leaves" with scenarios {
  with_server(() => {
    root = log_in("root")
    set_targets(root, `{"regions":{"north":1}}`)
    expect root.patch("/policy", `{"max_stay_days":10,"lookahead_days":10}`).status() == 400
    set_policy(root, `{"max_stay_days":10,"lookahead_days":3}`)
    (ann, bo) = (register("ann", "north"), register("bo", "north"))
    expect invite(root) == [id_of(ann)]
    accept(ann)

    move_clock(day * 6)
    expect invite(root) == []
    move_clock(day)
    expect invite(root) == [id_of(bo)] and status_of(ann) == "member"
  })
}

test "two rounds at the same time don't offer one place twice" with scenarios {
  with_server(() => {
    root = log_in("root")
    set_targets(root, `{"regions":{"north":1}}`)
    for name in ["ann", "bo"] { _ = register(name, "north") }
    rounds = simulate(only: [], () => tasks.map_index(2, _ => invite(root)))
    expect rounds.sum(round => round.size) == 1
  })
}

test "analysts get the membership of any day, as it was on that day" with scenarios {
  with_server(() => {
    (root, ada) = (log_in("root"), hire("ada", "analyst"))
    set_policy(root, `{"max_stay_days":10}`)
    [ann, bo, cy] = fill_panel(root, ["ann", "bo", "cy"]) else panic("three have joined")
    move_clock(day)
    expect act(ann, "pause", `{"until":"2027-03-04"}`).status() == 200
    withdraw(bo)
    expect put_profile(cy, "south").status() == 200

    expect members_on(ada, "2027-03-01") == [id_of(ann), id_of(bo), id_of(cy)].sorted()
    expect members_on(ada, "2027-03-03") == [id_of(cy)]
    expect members_on(ada, "2027-03-10") == [id_of(ann), id_of(cy)].sorted()
    for date in ["0000-01-01", "2027-02-28", "2027-03-11", "9999-12-31"] {
      expect members_on(ada, date) == []
    }

    (yesterday, today) = (ada.get("/membership/2027-03-01"), ada.get("/membership/2027-03-02"))
    expect yesterday.json_at("is_final") == "true" and not yesterday.contains("south")
    expect today.json_at("is_final") == "false" and today.text_at("members.0.region") == "south"
    expect ada.get("/membership/2027-02-30").status() == 404
    expect ann.get("/membership/2027-03-01").status() == 403
  })
}

test "setting the clock back doesn't reopen a day" with scenarios {
  with_server(() => {
    root = log_in("root")
    [ann, bo] = fill_panel(root, ["ann", "bo"]) else panic("two have joined")
    move_clock(day * 2)
    withdraw(ann)
    move_clock(day * -5)
    expect act(bo, "withdraw").text_at("stays.0.leaves_on") == "2027-03-03"
    expect members_on(root, "2027-03-02").size == 2
  })
}

test "the balance counts each group, and managers see who holds an offer" with scenarios {
  with_server(() => {
    (root, ada) = (log_in("root"), hire("ada", "analyst"))
    _ = fill_panel(root, ["ann"])
    set_targets(root, `{"regions":{"north":5},"ages":{"65+":2}}`)
    _ = register("bo", "north", birth_year: 1950)
    _ = invite(root)

    balance = ada.get("/balance")
    expect balance.int_at("shortfall") == 4
    expect balance.json_at("regions.north") == `{"target":5,"members":1,"offers":1,"shortfall":3}`
    expect balance.json_at("sizes.2") == `{"target":0,"members":1,"offers":1,"shortfall":0}`

    invited = root.get("/households?status=invited")
    expect invited.int_at("households.size") == 1 and invited.text_at("households.0.name") == "bo"
    expect root.get("/households").int_at("households.size") == 2
    expect ada.get("/households").status() == 403
  })
}

test "the forecast has each month's departures, and the shortfall that they leave" with scenarios {
  with_server(() => {
    (root, ada) = (log_in("root"), hire("ada", "analyst"))
    set_policy(root, `{"max_stay_days":61,"monthly_turnover_limit":1}`)
    [ann, bo, cy] = fill_panel(root, ["ann", "bo", "cy"]) else panic("three have joined")
    expect retire(root, ann, "2027-03-31") == 204
    expect act(bo, "pause", `{"until":"2027-04-02"}`).status() == 200

    months = ada.get("/forecast?months=3")
    expect List.filled_by(months.int_at("months.size"), i => months.json_at("months.{i}")) == [
      `{"month":"2027-03","terms_ending":0,"early_retirements":1,"members":1,"shortfall":2}`,
      `{"month":"2027-04","terms_ending":0,"early_retirements":0,"members":2,"shortfall":1}`,
      `{"month":"2027-05","terms_ending":2,"early_retirements":0,"members":0,"shortfall":3}`,
    ]

    withdraw(cy)
    expect ada.get("/departures").int_at("departures.size") == 2
    soon = ada.get("/departures?through=2027-03-31")
    expect soon.int_at("departures.size") == 1 and soon.text_at("departures.0.ending") == "retired"
    expect soon.text_at("departures.0.member.household") == id_of(ann)
  })
}

fn first_month(analyst: TestClient) -> Text { analyst.get("/forecast").json_at("months.0") }

test "the forecast's first month counts those who have already left, unless they withdrew"
    with scenarios {
  with_server(() => {
    root = log_in("root")
    set_policy(root, `{"max_stay_days":5,"monthly_turnover_limit":2}`)
    _ = fill_panel(root, ["ann"])
    set_policy(root, `{"max_stay_days":730}`)
    set_targets(root, `{"regions":{"north":5}}`)
    homes = ["bo", "cy", "di", "ed"].map(name => register(name, "north"))
    expect invite(root).size == 4
    for home in homes { accept(home) }
    [bo, cy, di, _] = homes else panic("four more have joined")
    expect retire(root, bo, "2027-03-10") == 204 and retire(root, cy, "2027-03-20") == 204

    move_clock(day * 9)
    for client in [di, bo] {
      withdraw(client)
      expect first_month(root)
        == `{"month":"2027-03","terms_ending":1,"early_retirements":2,"members":1,"shortfall":4}`
      expect root.get("/departures").int_at("departures.size") == 2
    }

    expect first_month(skip_to("2027-04-01"))
      == `{"month":"2027-04","terms_ending":0,"early_retirements":0,"members":1,"shortfall":4}`
  })
}

test "the forecast counts both of a household's stays that end in one month" with scenarios {
  with_server(() => {
    root = log_in("root")
    set_policy(root, `{"max_stay_days":2,"rest_days":1}`)
    [ann] = fill_panel(root, ["ann"]) else panic("one has joined")
    move_clock(day * 3)
    expect invite(root) == [id_of(ann)]
    accept(ann)
    expect root.get("/forecast").int_at("months.0.terms_ending") == 2
  })
}

test "the panel rotates by itself, even across a restart" with scenarios {
  with_server(() => {
    root = log_in("root")
    set_targets(root, `{"regions":{"north":1}}`)
    (ann, bo) = (register("ann", "north"), register("bo", "north"))
    wait(1h, jumps: 10)
    expect status_of(ann) == "waiting"

    set_policy(root, `{"invites_hourly":true,"max_stay_days":2}`)
    wait(1h, jumps: 10)
    accept(ann)
    expect status_of(bo) == "waiting"

    kill()
    move_clock(day * 2)
    start([])
    expect becomes_true(10s, () => status_of(bo) == "invited") and status_of(ann) == "resting"
  })
}

test "a day becomes final at midnight, even if nobody changes anything" with scenarios {
  with_server(() => {
    root = log_in("root")
    move_clock(15h)
    expect becomes_true(10s, () => root.get("/membership/2027-03-01").json_at("is_final") == "true")
    move_clock(-1h)
    expect root.get("/membership/2027-03-01").json_at("is_final") == "true"
  })
}

test "a manager takes back offers, and those households wait in line from that day" with scenarios {
  with_server(() => {
    mia = hire("mia", "manager")
    homes = ["ann", "bo", "cy", "di"].map(name => register(name, "north"))
    [ann, bo, cy, di] = homes else panic("four have registered")
    set_targets(mia, `{"regions":{"north":3}}`)
    expect invite(mia) == [id_of(ann), id_of(bo), id_of(cy)]

    move_clock(day)
    set_targets(mia, `{"regions":{"north":1}}`)
    for client in [bo, cy] {
      expect take_back_offer(mia, client).status() == 204
      expect status_of(client) == "waiting"
      expect client.get("/household").json_at("answer_by") == "null"
      refusal = act(client, "accept")
      expect refusal.status() == 409 and refusal.text_at("error") == "no_offer"
    }

    expect mia.get("/balance").int_at("regions.north.offers") == 1
    accept(ann)
    expect invite(mia) == []
    set_targets(mia, `{"regions":{"north":3}}`)
    expect invite(mia) == [id_of(di), id_of(bo)]
  })
}

test "only an open offer can be taken back, up to its last day" with scenarios {
  (status, days) = (each(Status.all), each(0, 2, 3))
  with_server(() => {
    root = log_in("root")
    set_policy(root, `{"offer_days":2}`)
    ann = household_that_is(status, root)
    move_clock(day * days)

    before = ann.get("/household").body
    reply = take_back_offer(root, ann)
    if status is :invited and days <= 2 {
      expect reply.status() == 204 and status_of(ann) == "waiting"
    } else {
      expect reply.status() == 409 and reply.text_at("error") == "no_offer"
      expect ann.get("/household").body == before
    }
  })
}

test "taking back an offer takes a manager and a household" with scenarios {
  with_server(() => {
    (root, ada) = (log_in("root"), hire("ada", "analyst"))
    ann = household_that_is(:invited, root)
    expect [ada, ann, anonymous()].map(it => take_back_offer(it, ann).status()) == [403, 403, 401]
    expect root.delete("/households/nobody/offer").status() == 404
    expect status_of(ann) == "invited"
  })
}

test "whatever fails, an offer isn't both accepted and taken back" with scenarios {
  with_server(() => {
    root = log_in("root")
    ann = household_that_is(:invited, root)
    path = "/households/{id_of(ann)}/offer"
    replies = simulate(() => tasks.map_index(2, i => {
      if i == 0 { act(ann, "accept") } else { root.delete(path) }
    }))

    if replies[0].end is :status(200) { expect status_of(ann) == "member" }
    if replies[1].end is :status(204) { expect status_of(ann) == "waiting" }
  })
}
