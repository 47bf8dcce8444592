// Signing up, logging in and giving out roles.
import error
import json { Json }
import server/http { Anyone, NoLimit, Request, Response, SignedIn }
import server/members
import server/verbs { Verbs }
import ./access { Manager, Role }
import ./state { database }

// A round reads every household while other writers wait, so their number has a limit.
pub const max_accounts = 200_000

pub fn add_routes(edit router: http.Router<Text>) {
  router.write("POST /logout", log_out)
  router.write("PUT /roles", set_role)

  // These hash a password, so they get a longer time limit.
  router.with(members.slow, group => {
    group.write("POST /signup", sign_up)
    group.write("POST /login", log_in)
  })
}

// server/members limits the rate of these two itself.
fn sign_up(_: Anyone<NoLimit>, request: Request) -> Response {
  members.sign_up_by_name(request, database)
}

fn log_in(_: Anyone<NoLimit>, request: Request) -> Response {
  members.log_in_by_name(request, database)
}

fn log_out(caller: SignedIn<Text>, request: Request) -> Response {
  members.log_out(request, caller, database)
}

data Appointment is Json { name: Text, role: Role }

// A caller can give roles up to their own, and only to someone whose role is lower.
fn set_role(caller: Manager, request: Request, appointment: Appointment) -> Response {
  database.write(request, caller, (_, tx) => {
    member = error.found(tx.members.any_by_name(appointment.name))
    members.set_role(edit tx, member.id, appointment.role.rank, members.as_staff(caller), database)
    http.empty(204)
  })
}
