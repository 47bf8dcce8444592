// Signing up, logging in, and giving out and listing roles.
import error
import json { Json }
import server/http { Anyone, NoLimit, Request, Response, SignedIn }
import server/members
import server/saved_state { Draft }
import server/verbs { Verbs }
import ./access { Manager, Role }
import ./calendar
import ./paging { Page }
import ./state { database, SignIns, State }

// A round reads every household while other writers wait, so their number has a limit.
pub const max_accounts = 200_000

// On a full disk, signing in or out takes some of the reserve that withdrawals need.
const max_daily_sign_ins = 20

pub fn add_routes(edit router: http.Router<Text>) {
  router.write("POST /logout", log_out)
  router.read("GET /roles", list_staff)
  router.write("PUT /roles", set_role)

  // These hash a password, so they get a longer time limit.
  router.with(members.slow, group => {
    group.write("POST /signup", sign_up)
    group.write("POST /login", log_in)
  })
}

// server/members limits the rate of sign-ups, and of wrong passwords.
fn sign_up(_: Anyone<NoLimit>, request: Request) -> Response {
  members.sign_up_by_name(request, database)
}

// The fields that a sign-up replies with. A Member's own JSON has another name for `disabled`.
data Account is Json {
  id: Text,
  name: Text,
  role: Int,
  disabled: Bool,
  invited: Bool,
  guest: Bool,
  unconfirmed: Bool,
}

fn log_in(_: Anyone<NoLimit>, request: Request) -> Response {
  login = members.login_in(request, "name")
  members.log_in(request, login, database, (Draft { state, tx }, member) => {
    // This only runs once the password has matched, so a stranger can't use up the count.
    count_sign_in(edit state, member.id, tx.now)
    members.Member { id, name, role, disabled, invited, guest, unconfirmed } = member
    http.json_of(200, Account { id, name, role, disabled, invited, guest, unconfirmed })
  })
}

// This goes by the clock's day, since the panel's date can stand still for years.
fn count_sign_in(edit state: State, id: Str, now: Moment) {
  day = calendar.day_of(now)
  count = if state.sign_ins.get(id) is some(latest) and latest.on == day { latest.count } else { 0 }
  if count >= max_daily_sign_ins {
    refusal = error.new(429, "this account has signed in too often today", code: "too_many")
    fail error.with_retry_after(refusal, calendar.date_of(day).start_of_day() + 24h - now)
  }

  state.sign_ins.put(id, SignIns { on: day, count: count + 1 })
}

fn log_out(caller: SignedIn<Text>, request: Request) -> Response {
  members.log_out(request, caller, database)
}

data Appointment is Json { name: Text, role: Role }

// A manager can give roles up to their own, to someone whose role is lower. An admin can give any
// role to anyone else, so the caller is always left as an admin.
fn set_role(caller: Manager, request: Request, appointment: Appointment) -> Response {
  database.write(request, caller, (_, tx) => {
    member = error.found(tx.members.any_by_name(appointment.name))
    permission = if tx.role == Role.admin.rank and member.id != tx.user_id {
      members.allowed_by_app()
    } else {
      members.as_staff(caller)
    }

    members.set_role(edit tx, member.id, appointment.role.rank, permission, database)
    http.empty(204)
  })
}

data Staff { staff: List<Appointment>, next: Text? }
Staff is Json { writes_null = true }

fn list_staff(_: Manager, request: Request, wanted: Page) -> Staff {
  accounts = database.members()
  request.compute(() => page_of_staff(accounts, wanted))
}

// The library's list has no filter, and only gives a cursor for a page's end. So this reads one
// account at a time.
fn page_of_staff(accounts: members.Members, wanted: Page) -> Staff {
  var staff = List<Appointment>(), next: Text? = wanted.cursor
  while next is some(cursor) {
    page = accounts.list(cursor, 1)
    if page.items is [account] and account.role > Role.household.rank {
      if staff.size == wanted.limit { break }
      staff.push(Appointment { name: account.name, role: Role.of_rank(account.role) })
    }

    next = page.next
  }

  Staff { staff, next }
}
