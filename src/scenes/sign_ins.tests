// Signing up, in and out.
import tasks
import server/scenarios { TestClient, anonymous, as_user, day, move_clock }
import ./helpers { log_in, register, sign_up, try_log_in, with_one_place, with_server, withdraw }

test "signing in replies as signing up does, with another token" with scenarios {
  with_server(() => {
    first = anonymous().post("/signup", "name=ann&password=ann+password", :form)
    second = try_log_in("ann")
    expect second.body == first.body.replace(first.text_at("token"), second.text_at("token"))
  })
}

fn statuses_of(sessions: [TestClient]) -> List<Int> {
  sessions.map(session => session.get("/regions").status())
}

test "a 21st session ends the least recently used, and signing out ends just one" with scenarios {
  with_one_place(_ => {
    first = sign_up("ann")
    later = List.filled_by(20, _ => log_in("ann"))
    expect statuses_of([first]) == [401] and statuses_of(later) == List.filled(20, 200)

    _ = later[19].post("/logout", "")
    expect statuses_of(later) == List.filled(19, 200) + [401]
  })
}

test "a session lasts 30 days, even if it's in use" with scenarios {
  with_server(() => {
    ann = sign_up("ann")
    move_clock(day * 30 - 1m)
    expect statuses_of([ann]) == [200]
    move_clock(2m)
    expect statuses_of([ann]) == [401]
  })
}

test "an account can sign in 20 times a day, and being refused ends no session" with scenarios {
  with_server(() => {
    _ = register("ann", "north")
    replies = tasks.map_index(30, _ => try_log_in("ann"))
    expect replies.count(reply => reply.status() == 200) == 20

    refusal = try_log_in("ann")
    expect refusal.status() == 429 and refusal.text_at("error") == "too_many"
    for reply in replies.filter(reply => reply.status() == 200) {
      withdraw(as_user("ann").with_login(reply))
    }

    seconds = refusal.header("retry-after").to_int() else panic("it's a number")
    move_clock(Duration.from_seconds(seconds) - 1m)
    expect try_log_in("ann").status() == 429
    move_clock(1m)
    expect try_log_in("ann").text_at("name") == "ann"
  })
}

test "wrong passwords don't use up an account's sign-ins" with scenarios {
  with_server(() => {
    _ = sign_up("ann")
    for _ in 0..25 {
      expect anonymous().post("/login", "name=ann&password=wrong", :form).status() == 401
    }

    for _ in 0..20 { expect try_log_in("ann").status() == 200 }
  })
}

test "sign-ins come back each day, even while the panel's date stands still" with scenarios {
  with_server(() => {
    move_clock(day * 1_000)
    _ = register("ann", "north")
    move_clock(day * -1_000)
    for _ in 0..2 {
      for _ in 0..20 { expect try_log_in("ann").status() == 200 }
      move_clock(day)
    }
  })
}
