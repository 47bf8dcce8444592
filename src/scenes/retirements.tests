// Early retirements, and the monthly turnover limit.
import tasks
import server/scenarios { day, move_clock }
import ./helpers {
  cancel_retirement, fill_panel, id_of, log_in, members_on, put_profile, retire, run_round,
  set_policy, set_targets, with_server, withdraw,
}

test "early retirements stop at each month's limit, and withdrawals don't" with scenarios {
  with_server(() => {
    root = log_in("root")
    set_policy(root, `{"monthly_turnover_limit":1,"max_stay_days":100}`)
    [ann, bo, cy] = fill_panel(root, ["ann", "bo", "cy"]) else panic("three have joined")
    expect retire(root, ann, "2027-02-28") == 400 and retire(root, ann, "2027-06-09") == 400
    expect retire(root, ann, "2027-03-20") == 204 and retire(root, ann, "2027-03-31") == 204
    expect retire(root, bo, "2027-03-01") == 409 and retire(root, bo, "2027-04-01") == 204
    expect retire(root, cy, "2027-04-30") == 409
    expect members_on(root, "2027-03-31") == [id_of(bo), id_of(cy)].sorted()

    // Withdrawing before the retirement, or canceling it, gives its place in the month back.
    withdraw(ann)
    expect retire(root, cy, "2027-03-02") == 204
    expect cancel_retirement(root, bo) == 204 and cancel_retirement(root, bo) == 409
    expect members_on(root, "2027-06-08") == [id_of(bo)]

    // One that has taken effect goes on counting.
    move_clock(day)
    expect cancel_retirement(root, cy) == 409
    withdraw(cy)
    expect retire(root, bo, "2027-03-15") == 409
    withdraw(bo)
  })
}

test "the turnover limit can't be lowered below this month's retirements" with scenarios {
  with_server(() => {
    root = log_in("root")
    set_policy(root, `{"monthly_turnover_limit":5}`)
    for client in fill_panel(root, ["ann", "bo"]) {
      expect retire(root, client, "2027-03-01") == 204
    }

    move_clock(day)
    expect root.patch("/policy", `{"monthly_turnover_limit":1}`).status() == 409
    set_policy(root, `{"monthly_turnover_limit":2}`)
    move_clock(day * 30)
    set_policy(log_in("root"), `{"monthly_turnover_limit":0}`)
  })
}

test "two retirements at the same time can't share a month's last place" with scenarios {
  with_server(() => {
    root = log_in("root")
    set_policy(root, `{"monthly_turnover_limit":1}`)
    clients = fill_panel(root, ["ann", "bo"])
    statuses =
      simulate(only: [], () => tasks.map_index(2, i => retire(root, clients[i], "2027-03-09")))
    expect statuses.sorted() == [204, 409]
  })
}

test "a surplus is retired by seniority, within the limit, and never into a shortage"
    with scenarios {
  with_server(() => {
    root = log_in("root")
    [ann, bo, cy, di] = fill_panel(root, ["ann", "bo", "cy", "di"]) else panic("four have joined")
    expect put_profile(ann, "north", size: 1).status() == 200
    set_targets(root, `{"regions":{"north":2},"sizes":{"1":1}}`)
    expect run_round(root, "/retirements") == []

    set_policy(root, `{"monthly_turnover_limit":1}`)
    expect run_round(root, "/retirements") == [id_of(bo)] and run_round(root, "/retirements") == []

    // Di is already due to go, so Cy is needed.
    set_policy(root, `{"monthly_turnover_limit":9}`)
    expect retire(root, di, "2027-04-01") == 204 and run_round(root, "/retirements") == []
    expect cancel_retirement(root, di) == 204 and run_round(root, "/retirements") == [id_of(cy)]
    expect members_on(root, "2027-03-01") == [id_of(ann), id_of(di)].sorted()
  })
}
