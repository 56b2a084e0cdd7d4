// Finding the account that a request names, or that it comes from.
import error
import server/members
import server/saved_state { Tx }
import ./household { Person }

// server/members doesn't find an account by an address until that's confirmed, and this service has
// no way to confirm one.
pub fn refuse_address(name: Str) {
  if name.find_last('@') is some(at) and at > 0 {
    fail error.bad_request(
      "A name can't have @ after its first character, since we can't check whose an address is.",
      code: "bad_name",
    )
  }
}

pub fn named(tx: Tx, name: Str) -> members.Member {
  refuse_address(name)
  tx.members.by_name(name)
    else fail error.new(404, "Nobody has that name.", code: "no_such_account")
}

pub fn person(member: members.Member) -> Person { Person { id: member.id, name: member.name } }

pub fn caller(tx: Tx) -> Person {
  claim result.id == tx.user_id

  member = tx.members.get(tx.user_id) else panic("only a member's session reaches these routes")
  Person { id: tx.user_id, name: member.name }
}
