// What analysts read.
import server/scenarios { TestClient, becomes_true, day, move_clock }
import ./helpers {
  accept, act, fill_panel, hire, id_of, invite, log_in, members_on, put_profile, register, retire,
  set_policy, set_targets, skip_to, with_one_place, with_server, withdraw,
}

fn first_month(analyst: TestClient) -> Text { analyst.get("/forecast").json_at("months.0") }

// ## A day's membership

test "analysts get the membership of any day, as it was on that day" with scenarios {
  with_server(() => {
    (root, ada) = (log_in("root"), hire("ada", "analyst"))
    set_policy(root, `{"max_stay_days":10}`)
    [ann, bo, cy] = fill_panel(root, ["ann", "bo", "cy"]) else panic("three have joined")
    move_clock(day)
    expect act(ann, "pause", `{"until":"2027-03-04"}`).status() == 200
    withdraw(bo)
    expect put_profile(cy, "south").status() == 200

    expect members_on(ada, "2027-03-01") == [id_of(ann), id_of(bo), id_of(cy)].sorted()
    expect members_on(ada, "2027-03-03") == [id_of(cy)]
    expect members_on(ada, "2027-03-10") == [id_of(ann), id_of(cy)].sorted()
    for date in ["0000-01-01", "2027-02-28", "2027-03-11", "9999-12-31"] {
      expect members_on(ada, date) == []
    }

    (yesterday, today) = (ada.get("/membership/2027-03-01"), ada.get("/membership/2027-03-02"))
    expect yesterday.json_at("is_final") == "true" and not yesterday.contains("south")
    expect today.json_at("is_final") == "false" and today.text_at("members.0.region") == "south"
    expect ada.get("/membership/2027-02-30").status() == 404
    expect ann.get("/membership/2027-03-01").status() == 403
  })
}

test "a day becomes final at midnight, even if nobody changes anything" with scenarios {
  with_server(() => {
    root = log_in("root")
    move_clock(15h)
    expect becomes_true(10s, () => root.get("/membership/2027-03-01").json_at("is_final") == "true")
    move_clock(-1h)
    expect root.get("/membership/2027-03-01").json_at("is_final") == "true"
  })
}

test "setting the clock back doesn't reopen a day" with scenarios {
  with_server(() => {
    root = log_in("root")
    [ann, bo] = fill_panel(root, ["ann", "bo"]) else panic("two have joined")
    move_clock(day * 2)
    withdraw(ann)
    move_clock(day * -5)
    expect act(bo, "withdraw").text_at("stays.0.leaves_on") == "2027-03-03"
    expect members_on(root, "2027-03-02").size == 2
  })
}

// ## The balance

test "the balance counts each group, and managers see who holds an offer" with scenarios {
  with_server(() => {
    (root, ada) = (log_in("root"), hire("ada", "analyst"))
    _ = fill_panel(root, ["ann"])
    set_targets(root, `{"regions":{"north":5},"ages":{"65+":2}}`)
    _ = register("bo", "north", birth_year: 1950)
    _ = invite(root)

    balance = ada.get("/balance")
    expect balance.int_at("shortfall") == 4
    expect balance.json_at("regions.north") == `{"target":5,"members":1,"offers":1,"shortfall":3}`
    expect balance.json_at("sizes.2") == `{"target":0,"members":1,"offers":1,"shortfall":0}`

    invited = root.get("/households?status=invited")
    expect invited.int_at("households.size") == 1 and invited.text_at("households.0.name") == "bo"
    expect root.get("/households").int_at("households.size") == 2
    expect ada.get("/households").status() == 403
  })
}

// ## The forecast

test "the forecast has each month's departures, and the shortfall that they leave" with scenarios {
  with_server(() => {
    (root, ada) = (log_in("root"), hire("ada", "analyst"))
    set_policy(root, `{"max_stay_days":61,"monthly_turnover_limit":1}`)
    [ann, bo, cy] = fill_panel(root, ["ann", "bo", "cy"]) else panic("three have joined")
    expect retire(root, ann, "2027-03-31") == 204
    expect act(bo, "pause", `{"until":"2027-04-02"}`).status() == 200

    months = ada.get("/forecast?months=3")
    expect List.filled_by(months.int_at("months.size"), i => months.json_at("months.{i}")) == [
      `{"month":"2027-03","terms_ending":0,"early_retirements":1,"members":1,"shortfall":2}`,
      `{"month":"2027-04","terms_ending":0,"early_retirements":0,"members":2,"shortfall":1}`,
      `{"month":"2027-05","terms_ending":2,"early_retirements":0,"members":0,"shortfall":3}`,
    ]

    withdraw(cy)
    expect ada.get("/departures").int_at("departures.size") == 2
    soon = ada.get("/departures?through=2027-03-31")
    expect soon.int_at("departures.size") == 1 and soon.text_at("departures.0.ending") == "retired"
    expect soon.text_at("departures.0.member.household") == id_of(ann)
  })
}

test "the forecast has 12 months, unless it's asked for another number from 1 to 60"
    with scenarios {
  with_one_place(root => {
    for (query, count, last) in [("", 12, "2028-02"), ("?months=60", 60, "2032-02")] {
      reply = root.get("/forecast{query}")
      expect reply.int_at("months.size") == count
        and reply.text_at("months.{count - 1}.month") == last
      for i in 0..count {
        expect reply.int_at("months.{i}.members") == 0 and reply.int_at("months.{i}.shortfall") == 1
      }
    }

    for months in [0, 61] { expect root.get("/forecast?months={months}").status() == 400 }
  })
}

test "the forecast's first month counts those who have already left, unless they withdrew"
    with scenarios {
  with_server(() => {
    root = log_in("root")
    set_policy(root, `{"max_stay_days":5,"monthly_turnover_limit":2}`)
    _ = fill_panel(root, ["ann"])
    set_policy(root, `{"max_stay_days":730}`)
    set_targets(root, `{"regions":{"north":5}}`)
    homes = ["bo", "cy", "di", "ed"].map(name => register(name, "north"))
    expect invite(root).size == 4
    for home in homes { accept(home) }
    [bo, cy, di, _] = homes else panic("four more have joined")
    expect retire(root, bo, "2027-03-10") == 204 and retire(root, cy, "2027-03-20") == 204

    move_clock(day * 9)
    for client in [di, bo] {
      withdraw(client)
      expect first_month(root)
        == `{"month":"2027-03","terms_ending":1,"early_retirements":2,"members":1,"shortfall":4}`
      expect root.get("/departures").int_at("departures.size") == 2
    }

    expect first_month(skip_to("2027-04-01"))
      == `{"month":"2027-04","terms_ending":0,"early_retirements":0,"members":1,"shortfall":4}`
  })
}

test "the forecast counts both of a household's stays that end in one month" with scenarios {
  with_server(() => {
    root = log_in("root")
    set_policy(root, `{"max_stay_days":2,"rest_days":1}`)
    [ann] = fill_panel(root, ["ann"]) else panic("one has joined")
    move_clock(day * 3)
    expect invite(root) == [id_of(ann)]
    accept(ann)
    expect root.get("/forecast").int_at("months.0.terms_ending") == 2
  })
}
