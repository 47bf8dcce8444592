// What managers do to the panel.
import json { Json }
import server/http { Request, Response }
import server/verbs { Verbs }
import ./access { Manager }
import ./panel
import ./state { database }

pub fn add_routes(edit router: http.Router<Text>) { router.write("POST /invitations", invite) }

type RoundSize = Int where 1 <= it <= panel.max_round
data Round is Json { limit: RoundSize = panel.max_round }
data Invited is Json { households: List<Text> }

fn invite(caller: Manager, request: Request, round: Round) -> Response {
  database.write(request, caller, (state, tx) => {
    households = panel.invite(edit state, state.today(tx.now), round.limit)
    http.json_of(200, Invited { households })
  })
}
