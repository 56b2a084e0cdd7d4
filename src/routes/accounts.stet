// Signing up and logging in.
import error
import server/http { Anyone, NoLimit, Request, Response, SignedIn }
import server/members
import server/saved_state { Tx }
import server/verbs { Verbs }
import /src/state { database }
import /src/household { Person }

pub fn add_routes(edit router: http.Router<Text>) {
  router.write("POST /logout", log_out)

  // These hash a password, so they get a longer time limit.
  router.with(members.slow, group => {
    group.write("POST /join", join)
    group.write("POST /login", log_in)
  })
}

// server/members limits the rate of these two itself.
fn join(_: Anyone<NoLimit>, request: Request) -> Response {
  refuse_address(members.login_in(request, "name").name)
  members.sign_up_by_name(request, database)
}

fn log_in(_: Anyone<NoLimit>, request: Request) -> Response {
  members.log_in_by_name(request, database)
}

fn log_out(caller: SignedIn<Text>, request: Request) -> Response {
  members.log_out(request, caller, database)
}

// server/members doesn't find an account by an address until that's confirmed, and this service has
// no way to confirm one.
fn refuse_address(name: Str) {
  if name.find_last('@') is some(at) and at > 0 {
    fail error.bad_request(
      "A name can't have @ after its first character, since we can't check whose an address is.",
      code: "bad_name",
    )
  }
}

pub fn named(tx: Tx, name: Str) -> members.Member {
  refuse_address(name)
  tx.members.by_name(name)
    else fail error.new(404, "Nobody has that name.", code: "no_such_account")
}

pub fn person(member: members.Member) -> Person { Person { id: member.id, name: member.name } }
