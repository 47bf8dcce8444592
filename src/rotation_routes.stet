// How managers spread out the departures.
import json { Json }
import server/http { Request, Response }
import server/verbs { Verbs }
import ./access { Manager }
import ./rotation
import ./rounds { ChangedHouseholds, RoundSize, max_round }
import ./state { database }

pub fn add_routes(edit router: http.Router<Text>) {
  // The largest rotation takes two or three seconds, and a change usually gets one.
  router.with(http.Options { cpu: 20s }, group => {
    group.read("GET /rotation", preview)
    group.write("POST /rotation", rotate)
    group.write("DELETE /rotation", cancel)
  })
}

type MaxDepartures = Int where 1 <= it <= 1_000_000
data Preview is http.Query { max_departures: MaxDepartures, limit: RoundSize = max_round }

fn preview(_: Manager, request: Request, wanted: Preview) -> rotation.Plan {
  now = Clock.now()
  database.read(request, state => {
    rotation.plan(state, state.today(now), wanted.max_departures, wanted.limit)
  })
}

data NewRotation is Json { max_departures: MaxDepartures, limit: RoundSize = max_round }

fn rotate(caller: Manager, request: Request, wanted: NewRotation) -> Response {
  database.write(request, caller, (state, tx) => {
    plan = rotation.run(edit state, state.today(tx.now), wanted.max_departures, wanted.limit)
    http.json_of(200, plan)
  })
}

fn cancel(caller: Manager, request: Request) -> Response {
  database.write(request, caller, (state, tx) => {
    households = rotation.cancel(edit state, state.today(tx.now), max_round)
    http.json_of(200, ChangedHouseholds { households })
  })
}
