// Runs the slowest rotations on the built server, and logs how long they take. It has the most
// households that it can hold, and all are due to leave on one day, a century from now.
import exec
import /src/rounds { max_round }
import ./run { add_households, call, expect_count, log_in, start }

fn main() {
  add_households(36_500, _ => [0])
  server = start()
  api = log_in()

  // The first fills a thousand months, and the second fills one.
  for max_departures in [5, max_round] {
    preview = call(api, "GET", "/rotation?max_departures={max_departures}")
    plan = call(api, "POST", "/rotation", "\{\"max_departures\":{max_departures}}")
    if plan.root().json() != preview.root().json() { panic("a rotation differs from its preview") }
    expect_count("moved", plan.at("retirements").items().count(), max_round)

    canceled = call(api, "DELETE", "/rotation")
    expect_count("canceled", canceled.at("households").items().count(), max_round)
  }

  _ = exec.stop(server, :kill, 0s)
}
