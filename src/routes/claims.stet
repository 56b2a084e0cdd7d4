// Claiming a thermostat with the code on its screen.
import error
import server/http { Response, SignedIn }
import server/rate

const guesses = rate.Rate { name: "code_guesses", n: 20, per: 1h, burst: 20 }

// Each try is charged first and refunded if it works, so that guesses which arrive together can't
// all get in.
pub fn limiting_guesses(
  caller: SignedIn<Text>,
  attempt: fn() -> Response fails error.Error,
) -> Response {
  receipt =
    rate.try_charge(guesses, caller.id, 1) else fail rate.over_limit_error(guesses, caller.id)
  response = attempt() catch failure {
    rate.commit(take receipt)
    fail failure
  }

  rate.refund(guesses, take receipt)
  response
}
