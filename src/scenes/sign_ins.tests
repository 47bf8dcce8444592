// Signing up, in and out.
import tasks
import server/scenarios { anonymous, as_user, day, move_clock }
import ./helpers { register, sign_up, try_log_in, with_server, withdraw }

test "signing in replies as signing up does, with another token" with scenarios {
  with_server(() => {
    first = anonymous().post("/signup", "name=ann&password=ann+password", :form)
    second = try_log_in("ann")
    expect second.body == first.body.replace(first.text_at("token"), second.text_at("token"))
  })
}

test "an account can sign in 20 times a day, and its sessions go on working" with scenarios {
  with_server(() => {
    _ = register("ann", "north")
    replies = tasks.map_index(30, _ => try_log_in("ann"))
    expect replies.count(reply => reply.status() == 200) == 20

    refusal = try_log_in("ann")
    expect refusal.status() == 429 and refusal.text_at("error") == "too_many"
    for reply in replies.filter(reply => reply.status() == 200) {
      withdraw(as_user("ann").with_login(reply))
    }

    seconds = refusal.header("retry-after").to_int() else panic("it's a number")
    move_clock(Duration.from_seconds(seconds) - 1m)
    expect try_log_in("ann").status() == 429
    move_clock(1m)
    expect try_log_in("ann").text_at("name") == "ann"
  })
}

test "wrong passwords don't use up an account's sign-ins" with scenarios {
  with_server(() => {
    _ = sign_up("ann")
    for _ in 0..25 {
      expect anonymous().post("/login", "name=ann&password=wrong", :form).status() == 401
    }

    for _ in 0..20 { expect try_log_in("ann").status() == 200 }
  })
}

test "sign-ins come back each day, even while the panel's date stands still" with scenarios {
  with_server(() => {
    move_clock(day * 1_000)
    _ = register("ann", "north")
    move_clock(day * -1_000)
    for _ in 0..2 {
      for _ in 0..20 { expect try_log_in("ann").status() == 200 }
      move_clock(day)
    }
  })
}
