// Rounds of invitations, and the offers that they make.
import tasks
import server/scenarios { anonymous, becomes_true, day, kill, move_clock, start, wait }
import /src/household { Status }
import ./helpers {
  accept, act, hire, household_that_is, id_of, invite, log_in, put_profile, register, set_policy,
  set_targets, skip_to, status_of, take_back_offer, with_one_place, with_server, withdraw,
}

// ## Rounds

test "invitations fill several shortages at once, and allow for unanswered offers" with scenarios {
  with_server(() => {
    root = log_in("root")
    set_targets(root, `{"regions":{"north":2,"south":0},"sizes":{"1":1},"ages":{"65+":1}}`)
    (ann, bo) = (register("ann", "north"), register("bo", "north"))
    (cy, di) = (register("cy", "south"), register("di", "north", size: 1, birth_year: 1950))

    expect invite(root, `{"limit":1}`) == [id_of(di)]
    expect invite(root) == [id_of(ann)]
    expect invite(root) == []
    expect ann.get("/household").text_at("answer_by") == "2027-03-15"
    expect act(cy, "accept").text_at("error") == "no_offer"

    expect act(di, "accept").text_at("status") == "member"
    expect act(ann, "decline").text_at("status") == "resting"
    expect invite(root) == [id_of(bo)]
  })
}

test "a place goes to the next in line when an offer lapses or a term ends" with scenarios {
  with_server(() => {
    root = log_in("root")
    set_targets(root, `{"regions":{"north":1}}`)
    set_policy(root, `{"max_stay_days":10,"rest_days":5,"offer_days":1,"reinvite_days":20}`)
    (ann, bo) = (register("ann", "north"), register("bo", "north"))
    expect invite(root) == [id_of(ann)]

    move_clock(day * 2)
    expect act(ann, "accept").status() == 409
    expect invite(root) == [id_of(bo)]
    expect act(bo, "accept").text_at("stays.0.leaves_on") == "2027-03-13"

    // A stay keeps the terms that it began with.
    set_policy(root, `{"max_stay_days":100,"rest_days":1}`)
    move_clock(day * 14)
    expect status_of(bo) == "resting" and invite(root) == []
    move_clock(day)
    expect invite(root) == [id_of(bo)]
  })
}

test "with a lookahead, a member is replaced before it leaves" with scenarios {
  with_server(() => {
    root = log_in("root")
    set_targets(root, `{"regions":{"north":1}}`)
    expect root.patch("/policy", `{"max_stay_days":10,"lookahead_days":10}`).status() == 400
    set_policy(root, `{"max_stay_days":10,"lookahead_days":3}`)
    (ann, bo) = (register("ann", "north"), register("bo", "north"))
    expect invite(root) == [id_of(ann)]
    accept(ann)

    move_clock(day * 6)
    expect invite(root) == []
    move_clock(day)
    expect invite(root) == [id_of(bo)] and status_of(ann) == "member"
  })
}

test "two rounds at the same time don't offer one place twice" with scenarios {
  with_server(() => {
    root = log_in("root")
    set_targets(root, `{"regions":{"north":1}}`)
    for name in ["ann", "bo"] { _ = register(name, "north") }
    rounds = simulate(only: [], () => tasks.map_index(2, _ => invite(root)))
    expect rounds.sum(round => round.size) == 1
  })
}

test "the panel rotates by itself, even across a restart" with scenarios {
  with_server(() => {
    root = log_in("root")
    set_targets(root, `{"regions":{"north":1}}`)
    (ann, bo) = (register("ann", "north"), register("bo", "north"))
    wait(1h, jumps: 10)
    expect status_of(ann) == "waiting"

    set_policy(root, `{"invites_hourly":true,"max_stay_days":2}`)
    wait(1h, jumps: 10)
    accept(ann)
    expect status_of(bo) == "waiting"

    kill()
    move_clock(day * 2)
    start([])
    expect becomes_true(10s, () => status_of(bo) == "invited") and status_of(ann) == "resting"
  })
}

// ## An open offer

test "an offer stands if its household moves, and the place that it left is offered again"
    with scenarios {
  with_one_place(root => {
    (ann, bo) = (register("ann", "north"), register("bo", "north"))
    expect invite(root) == [id_of(ann)]
    expect put_profile(ann, "south").text_at("status") == "invited"
    expect invite(root) == [id_of(bo)]
    for client in [ann, bo] { expect act(client, "accept").text_at("status") == "member" }
  })
}

test "withdrawing from an offer counts as letting it lapse" with scenarios {
  with_one_place(root => {
    ann = register("ann", "north")
    expect invite(root) == [id_of(ann)]
    move_clock(day)
    withdraw(ann)
    expect act(ann, "volunteer").text_at("status") == "resting"
    refusal = act(ann, "accept")
    expect refusal.status() == 409 and refusal.text_at("error") == "no_offer"

    _ = skip_to("2027-04-14")
    expect status_of(log_in("ann")) == "resting"
    move_clock(day)
    expect status_of(log_in("ann")) == "waiting"
  })
}

// ## Taking back an offer

test "a manager takes back offers, and those households wait in line from that day" with scenarios {
  with_server(() => {
    mia = hire("mia", "manager")
    homes = ["ann", "bo", "cy", "di"].map(name => register(name, "north"))
    [ann, bo, cy, di] = homes else panic("four have registered")
    set_targets(mia, `{"regions":{"north":3}}`)
    expect invite(mia) == [id_of(ann), id_of(bo), id_of(cy)]

    move_clock(day)
    set_targets(mia, `{"regions":{"north":1}}`)
    for client in [bo, cy] {
      expect take_back_offer(mia, client).status() == 204
      expect status_of(client) == "waiting"
      expect client.get("/household").json_at("answer_by") == "null"
      refusal = act(client, "accept")
      expect refusal.status() == 409 and refusal.text_at("error") == "no_offer"
    }

    expect mia.get("/balance").int_at("regions.north.offers") == 1
    accept(ann)
    expect invite(mia) == []
    set_targets(mia, `{"regions":{"north":3}}`)
    expect invite(mia) == [id_of(di), id_of(bo)]
  })
}

test "only an open offer can be taken back, up to its last day" with scenarios {
  (status, days) = (each(Status.all), each(0, 2, 3))
  with_server(() => {
    root = log_in("root")
    set_policy(root, `{"offer_days":2}`)
    ann = household_that_is(status, root)
    move_clock(day * days)

    before = ann.get("/household").body
    reply = take_back_offer(root, ann)
    if status is :invited and days <= 2 {
      expect reply.status() == 204 and status_of(ann) == "waiting"
    } else {
      expect reply.status() == 409 and reply.text_at("error") == "no_offer"
      expect ann.get("/household").body == before
    }
  })
}

test "taking back an offer takes a manager and a household" with scenarios {
  with_server(() => {
    (root, ada) = (log_in("root"), hire("ada", "analyst"))
    ann = household_that_is(:invited, root)
    expect [ada, ann, anonymous()].map(it => take_back_offer(it, ann).status()) == [403, 403, 401]
    expect root.delete("/households/nobody/offer").status() == 404
    expect status_of(ann) == "invited"
  })
}

test "whatever fails, an offer isn't both accepted and taken back" with scenarios {
  with_server(() => {
    root = log_in("root")
    ann = household_that_is(:invited, root)
    path = "/households/{id_of(ann)}/offer"
    replies = simulate(() => tasks.map_index(2, i => {
      if i == 0 { act(ann, "accept") } else { root.delete(path) }
    }))

    if replies[0].end is :status(200) { expect status_of(ann) == "member" }
    if replies[1].end is :status(204) { expect status_of(ann) == "waiting" }
  })
}
