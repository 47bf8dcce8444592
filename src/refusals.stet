// Why the panel turns a request down.
import error

pub type Refusal = not_eligible | no_offer

pub fn Refusal.to_error(self) -> error.Error {
  match self {
    :not_eligible => error.conflict("the household can't be invited now", code: "not_eligible")
    :no_offer => error.conflict("there's no open offer", code: "no_offer")
  }
}
