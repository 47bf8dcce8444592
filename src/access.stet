// The roles that an account can have. Each may do all that the ones before it may.
import json { Json }
import server/http
import server/verbs

pub table Role | rank: Int {
  household    | 0
  analyst      | 1
  manager      | 2
  admin        | 3
}

pub Role is Json

pub fn Role.of_rank(rank: Int) -> Role {
  Role.all.first_where(role => role.rank == rank) else panic("no account has another rank")
}

// A handler takes one of these as its caller.
pub type Analyst = verbs.HasRole<Text, 1>
pub type Manager = http.Staff<Text>  // main sets the staff role to a manager's rank.
