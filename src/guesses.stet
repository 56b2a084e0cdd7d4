// The limit on wrong screen codes, which all of the routes that take a code share.
import error
import server/http { Response, SignedIn }
import server/rate

const allowance = rate.Rate { name: "code_guesses", n: 20, per: 1h, burst: 20 }

// Each try is charged first and refunded if it works, so that guesses which arrive together can't
// all get in.
pub fn limit(caller: SignedIn<Text>, attempt: fn() -> Response fails error.Error) -> Response {
  receipt =
    rate.try_charge(allowance, caller.id, 1) else fail rate.over_limit_error(allowance, caller.id)
  response = attempt() catch failure {
    rate.commit(take receipt)
    fail failure
  }

  rate.refund(allowance, take receipt)
  response
}
