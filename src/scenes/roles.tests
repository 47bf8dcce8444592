// Giving out roles, and listing the staff.
import tasks
import server/scenarios { anonymous, kill, power_loss, start }
import /src/access { Role }
import ./helpers { hire, log_in, register, set_role, sign_up, staff_of, try_log_in, with_server }

// Whether `caller` may give `role` to another account, which is now a `holder`.
table may_appoint(caller: Role, holder: Role, role: Role) -> Bool {
  :admin   | _                      | _      => true
  :manager | _                      | :admin => false
  :manager | :household or :analyst | _      => true
  _        | _                      | _      => false
}

fn rank_of(name: Str) -> Int { try_log_in(name).int_at("role") }

type SmallPage = Int where 1 <= it <= 6

// ## Changing roles

test "each role can change just the roles that it should, and never its own" with scenarios {
  (caller, holder, role) = (each(Role.all), each(Role.all), each(Role.all))
  with_server(() => {
    (kim, _) = (hire("kim", caller.name), hire("lee", holder.name))
    expect (set_role(kim, "lee", role.name), rank_of("lee"))
      == if may_appoint(caller, holder, role) { (204, role.rank) } else { (403, holder.rank) }

    for own_name in ["kim", "KIM"] { expect set_role(kim, own_name, role.name) == 403 }
    expect rank_of("kim") == caller.rank
  })
}

test "a role can't be given to a name that no account has" with scenarios {
  with_server(() => {
    expect set_role(hire("mia", "manager"), "nobody", "analyst") == 404
  })
}

test "a manager can't demote the first admin, and once demoted can change no role" with scenarios {
  with_server(() => {
    (mia, _) = (hire("mia", "manager"), hire("ann", "analyst"))
    expect set_role(mia, "root", "household") == 403
    expect set_role(log_in("root"), "mia", "household") == 204
    expect set_role(mia, "ann", "household") == 403
  })
}

test "an admin shuts out another, even in a session that it already has" with scenarios {
  with_server(() => {
    (root, eve) = (log_in("root"), hire("eve", "admin"))
    expect eve.get("/households").status() == 200
    expect set_role(root, "eve", "household") == 204
    expect eve.get("/households").status() == 403
  })
}

test "a new ADMIN_NAME replaces an admin, and the old settings don't bring it back" with scenarios {
  with_server(() => {
    kill()
    start(["ADMIN_NAME=root2", "ADMIN_PASSWORD=root2 password"])
    expect set_role(log_in("root2"), "root", "household") == 204

    power_loss()
    start(["ADMIN_NAME=root", "ADMIN_PASSWORD=root password"])
    expect log_in("root").get("/households").status() == 403
    expect log_in("root2").get("/households").status() == 200
    expect staff_of(log_in("root2")) == ["root2 admin"]
  })
}

test "of two admins who demote each other at the same time, just one is left" with scenarios {
  role = each("household", "manager")
  with_server(() => {
    (admins, names) = ([log_in("root"), hire("eve", "admin")], ["root", "eve"])
    statuses =
      simulate(only: [], () => tasks.map_index(2, i => set_role(admins[i], names[1 - i], role)))
    expect statuses.sorted() == [204, 403]
    for i, name in names {
      expect (rank_of(name) == Role.admin.rank) == (statuses[i] == 204)
    }
  })
}

// ## The list of staff

test "the list of staff shows whom a demoted manager appointed" with scenarios {
  with_server(() => {
    root = log_in("root")
    expect root.get("/roles").body == `{"staff":[{"name":"root","role":"admin"}],"next":null}`

    (mia, ada) = (hire("mia", "manager"), hire("ada", "analyst"))
    (ann, mia2) = (register("ann", "north"), sign_up("mia2"))
    expect set_role(mia, "mia2", "manager") == 204 and set_role(root, "mia", "household") == 204
    for client in [root, mia2] {
      expect staff_of(client) == ["ada analyst", "mia2 manager", "root admin"]
    }

    expect [ada, mia, ann, anonymous()].map(it => it.get("/roles").status()) == [403, 403, 403, 401]
    expect [0, 10_000, 10_001].map(it => root.get("/roles?limit={it}").status()) == [400, 200, 400]
  })
}

test "each member of staff is listed once, whatever the roles have been and the page's size" (
  rounds: [[Role; 4]; 2],
  limit: SmallPage,
) with scenarios {
  with_server(() => {
    (root, names) = (log_in("root"), ["di", "ann", "cy", "bo"])
    for name in names { _ = sign_up(name) }
    for roles in rounds {
      var staff: List<Text> = ["root admin"]
      for i, role in roles {
        expect set_role(root, names[i], role.name) == 204
        if role is not :household { staff.push("{names[i]} {role.name}") }
      }

      expect staff_of(root, limit) == staff.sorted()
    }
  })
}
