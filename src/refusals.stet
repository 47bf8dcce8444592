// Why the panel turns a request down.
import error

pub type Refusal =
  | not_eligible
  | no_offer
  | not_on_panel
  | not_paused
  | not_withdrawn
  | nothing_to_undo
  | already_done
  | bad_date
  | no_retirement
  | over_turnover_limit

pub fn Refusal.to_error(self) -> error.Error {
  match self {
    :not_eligible => error.conflict("the household can't be invited now", code: "not_eligible")
    :no_offer => error.conflict("there's no open offer", code: "no_offer")
    :not_on_panel => error.conflict("the household isn't on the panel", code: "not_on_panel")
    :not_paused => error.conflict("the household isn't paused", code: "not_paused")
    :not_withdrawn => error.conflict("the household hasn't withdrawn", code: "not_withdrawn")
    :nothing_to_undo => error.conflict("no withdrawal can be taken back", code: "nothing_to_undo")
    :already_done => error.conflict("that withdrawal was already recorded", code: "already_done")
    :bad_date => error.bad_request("that date is too early or too late", code: "bad_date")
    :no_retirement => error.conflict("no retirement is still to come", code: "no_retirement")
    :over_turnover_limit => error.conflict(
      "a month would have more early retirements than the limit",
      code: "over_turnover_limit",
    )
  }
}
