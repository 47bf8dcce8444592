// Previewing, running and canceling a rotation.
import json
import tasks
import server/scenarios { day, move_clock, power_loss, start }
import ./helpers {
  act, cancel_retirement, cancel_rotation, id_of, leaving_by_rotation, log_in, moves_in,
  preview_rotation, put_profile, retire, rotate, set_policy, skip_to, status_of, with_cohort,
  with_server, withdraw,
}

const usual_moves: List<Text> = ["ed 2029-02-28", "di 2029-02-28", "cy 2029-01-30"]

// ## Settings and inputs

test "a rotation's minimum stay and notice are each from 1 to 36,500 days" with scenarios {
  with_server(() => {
    root = log_in("root")
    for setting in ["rotation_min_stay_days", "rotation_notice_days"] {
      statuses = [0, 1, 36_500, 36_501].map(
        days => root.patch("/policy", json.object().put(setting, days).finish()).status()
      )
      expect statuses == [400, 200, 200, 400] and root.get("/policy").int_at(setting) == 36_500
    }
  })
}

test "a rotation's numbers have to be in range" with scenarios {
  (most, limit) = (each(0, 1, 1_000_000, 1_000_001), each(0, 1, 5_000, 5_001))
  with_server(() => {
    root = log_in("root")
    status = if most is 1 | 1_000_000 and limit is 1 | 5_000 { 200 } else { 400 }
    body = json.object().put("max_departures", most).put("limit", limit).finish()
    expect root.post("/rotation", body).status() == status
    expect root.get("/rotation?max_departures={most}&limit={limit}").status() == status
    expect root.get("/rotation").status() == 400 and root.post("/rotation", `{}`).status() == 400
  })
}

// ## Who is moved, and where

test "a preview shows the retirements and each month's departures, and saves nothing"
    with scenarios {
  with_cohort((root, _) => {
    forecast = root.get("/forecast?months=60").body
    reply = preview_rotation(root)
    expect moves_in(root, reply) == usual_moves and reply.int_at("excess") == 0
    expect List.filled_by(reply.int_at("months.size"), i => reply.json_at("months.{i}")) == [
      `{"month":"2029-01","before":0,"after":1}`,
      `{"month":"2029-02","before":0,"after":2}`,
      `{"month":"2029-03","before":5,"after":2}`,
    ]

    expect moves_in(root, root.get("/rotation?max_departures=2&limit=1")) == usual_moves[..1]
    expect root.get("/forecast?months=60").body == forecast
  })
}

test "a rotation saves what its preview showed, and a second one plans nothing" with scenarios {
  with_cohort((root, homes) => {
    [_, _, _, di, ed] = homes else panic("five have joined")
    preview = preview_rotation(root)
    reply = rotate(root)
    expect reply.status() == 200 and reply.body == preview.body
    expect ["leaves_on", "ending", "rested_on"].map(
      it => ed.get("/household").text_at("stays.0.{it}")
    ) == ["2029-02-28", "retired", "2030-02-28"]
    expect moves_in(root, rotate(root)) == []

    departures = root.get("/departures").body
    set_policy(root, `{"rotation_min_stay_days":36500,"rotation_notice_days":36500}`)
    expect root.get("/departures").body == departures
    expect act(ed, "pause", `{}`).status() == 200
    withdraw(di)
    expect leaving_by_rotation(root) == ["cy", "ed"]
  })
}

test "a rotation gives the minimum stay and the notice, to the day" with scenarios {
  with_cohort((root, homes) => {
    cy = id_of(homes[2])
    set_policy(root, `{"rotation_min_stay_days":700}`)
    reply = preview_rotation(root)
    expect moves_in(root, reply) == usual_moves[..2] and reply.int_at("excess") == 1
    set_policy(root, `{"rotation_min_stay_days":701}`)
    expect moves_in(root, preview_rotation(root)) == []

    set_policy(root, `{"rotation_min_stay_days":180}`)
    later = skip_to("2028-12-31")
    expect moves_in(later, preview_rotation(later)) == usual_moves
    move_clock(day)
    expect moves_in(later, preview_rotation(later)) == usual_moves[..2]

    // Neither setting binds a manager.
    set_policy(later, `{"rotation_min_stay_days":701}`)
    expect later.put("/households/{cy}/retirement", `{"leaves_on":"2029-01-01"}`).status() == 204
  })
}

test "a rotation stops at its limit, and the next goes on from there" with scenarios {
  with_cohort((root, _) => {
    reply = root.post("/rotation", `{"max_departures":2,"limit":1}`)
    expect moves_in(root, reply) == usual_moves[..1] and reply.int_at("excess") == 2
    expect moves_in(root, rotate(root)) == usual_moves[1..]
  })
}

test "a rotation keeps to the turnover limit, and counts against it" with scenarios {
  with_cohort((root, _) => {
    set_policy(root, `{"monthly_turnover_limit":0}`)
    reply = rotate(root)
    expect reply.status() == 200 and moves_in(root, reply) == [] and reply.int_at("excess") == 3

    set_policy(root, `{"monthly_turnover_limit":1}`)
    expect moves_in(root, rotate(root)) == ["ed 2029-02-28", "di 2029-01-30", "cy 2028-12-30"]
    expect root.patch("/policy", `{"monthly_turnover_limit":0}`).status() == 409
  })
}

test "a rotation shares a month's losses among the groups" with scenarios {
  with_cohort(
    (root, homes) => {
      for home in homes[..2] { expect put_profile(home, "south", 1, 1950).status() == 200 }
      for home in homes[2..] { expect put_profile(home, "north", 2, 1970).status() == 200 }
      set_policy(root, `{"monthly_turnover_limit":3}`)
      expect moves_in(root, rotate(root, 3)) == ["flo 2029-02-28", "bo 2029-02-28", "ed 2029-02-28"]
    },
    names: ["ann", "bo", "cy", "di", "ed", "flo"],
  )
}

test "a rotation moves a paused member, and not one with a retirement planned" with scenarios {
  with_cohort((root, homes) => {
    [ann, _, _, di, ed] = homes else panic("five have joined")
    expect retire(root, ann, "2029-02-10") == 204 and act(ed, "pause", `{}`).status() == 200
    reply = rotate(root)
    expect moves_in(root, reply) == ["ed 2029-02-28", "di 2029-01-30"]
    expect reply.json_at("months.1") == `{"month":"2029-02","before":1,"after":2}`
    expect leaving_by_rotation(root) == ["di", "ed"]

    expect retire(root, di, "2029-01-30") == 204 and leaving_by_rotation(root) == ["ed"]
    expect cancel_retirement(root, ed) == 204 and leaving_by_rotation(root) == []
  })
}

test "a retirement that has happened is one of its month's departures, and a withdrawal isn't"
    with scenarios {
  with_cohort((_, _) => {
    root = skip_to("2029-02-05")
    set_policy(root, `{"monthly_turnover_limit":5,"rotation_notice_days":1}`)
    expect retire(root, log_in("ann"), "2029-02-05") == 204
    withdraw(log_in("bo"))

    move_clock(day * 5)
    (tight, loose) = (rotate(root, 1), rotate(root, 2))
    expect moves_in(root, tight) == [] and tight.int_at("excess") == 2
    expect moves_in(root, loose) == ["ed 2029-02-28"] and loose.int_at("excess") == 0
  })
}

// ## Canceling

test "canceling leaves the retirements that have happened, and those planned by hand"
    with scenarios {
  with_cohort((earlier, _) => {
    expect moves_in(earlier, rotate(earlier, 1))
      == ["ed 2029-02-28", "di 2029-01-30", "cy 2028-12-30", "bo 2028-11-30"]
    power_loss()
    start([])

    root = skip_to("2028-11-30")
    [bo, cy, di, ed] = [log_in("bo"), log_in("cy"), log_in("di"), log_in("ed")]
    expect retire(root, di, "2029-01-30") == 204
    expect cancel_rotation(root) == ["cy", "ed"]
    expect [bo, cy, di, ed].map(home => home.get("/household").text_at("stays.0.leaves_on"))
      == ["2028-11-30", "2029-03-30", "2029-01-30", "2029-03-30"]
    expect status_of(bo) == "resting" and leaving_by_rotation(root) == []
    expect cancel_rotation(root) == []
  })
}

// ## Races and faults

test "two rotations and a withdrawal at the same time move nobody twice" with scenarios {
  with_cohort((root, homes) => {
    replies = simulate(only: [], () => tasks.map_index(3, i => {
      if i < 2 { rotate(root) } else { act(homes[4], "withdraw") }
    }))

    expect replies[2].status() == 200 and status_of(homes[4]) == "withdrawn"
    moves = moves_in(root, replies[0]) + moves_in(root, replies[1])
    expect moves == usual_moves or moves == ["di 2029-02-28", "cy 2029-02-28"]
    expect leaving_by_rotation(root) == ["cy", "di"]
  })
}

test "whatever fails, a rotation is saved whole or not at all" with scenarios {
  with_cohort((root, _) => {
    reply = simulate(() => rotate(root))
    moved = leaving_by_rotation(root)
    expect moved == ["cy", "di", "ed"] or (moved == [] and reply.end is not :status(200))
  })
}
