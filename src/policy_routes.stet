// Reading and setting the policy and the targets.
import json { Json }
import server/http { Request, Response, SignedIn }
import server/verbs { Verbs }
import ./access { Analyst, Manager }
import ./policy { Policy, Targets }
import ./refusals { Refusal }
import ./state { database }

pub fn add_routes(edit router: http.Router<Text>) {
  router.read("GET /policy", show_policy)
  router.write("PATCH /policy", change_policy)
  router.read("GET /targets", show_targets)
  router.read("GET /regions", list_regions)

  // The largest targets take about 400 KB if their names are escaped.
  router.with(http.Options { max_body: 1 << 20 }, group => {
    // allow(mass-assignment): managers are meant to set every target.
    group.write("PUT /targets", set_targets)
  })
}

fn show_policy(_: Analyst) -> Policy { database.state().policy }

fn change_policy(caller: Manager, request: Request, patch: http.Patch<Policy>) -> Response {
  database.write(request, caller, (state, tx) => {
    // allow(mass-assignment): managers are meant to set every part of the policy.
    state.policy = patch.applied_to(state.policy)
    if not state.fits_turnover_limit(state.today(tx.now)) {
      fail Refusal.over_turnover_limit.to_error()
    }

    http.json_of(200, state.policy)
  })
}

fn show_targets(_: Analyst) -> Targets { database.state().targets }

fn set_targets(caller: Manager, request: Request, targets: Targets) -> Response {
  database.write(request, caller, (state, _) => {
    state.targets = targets
    http.json_of(200, targets)
  })
}

data Regions is Json { regions: List<Text> }

// The regions that a household can choose from.
fn list_regions(_: SignedIn<Text>) -> Regions {
  Regions { regions: database.state().targets.regions.map((region, _) => copy region) }
}
