import json
import server/scenarios { Reply, TestClient, anonymous }
import /src/scenes { Home, enter_code, is_refused, measured, occupied, sign_up, with_server }

with scenarios

fn send_login(path: Str, name: Str) -> Reply {
  anonymous()
    .post(path, json.object().put("name", name).put("password", "a long password").finish())
}

fn is_bad_name(reply: Reply) -> Bool { is_refused(reply, 400, "bad_name") }

// Names the account as an approved installer, a visiting one, a guest and the landlord, which has
// two routes. Lee is the landlord again afterward.
fn give_each_role(home: Home, lee: TestClient, resident: TestClient, name: Str) -> List<Reply> {
  body = scenes.named(name)
  replies: List<Reply> = [
    home.operator.put("/operator/installers/{name.percent_encode()}", `{"approved":true}`),
    resident.put("{home.path}/visit", body),
    resident.post("{home.path}/guests", body),
    lee.put("{home.path}/landlord", body),
    home.operator.put("/operator{home.path}/landlord", body),
  ]

  expect home.operator.put("/operator{home.path}/landlord", scenes.named("lee")).status() == 204
  replies
}

const each_role_given: List<Int> = [204, 200, 201, 204, 204]

test "a name may have an @ only at its start" {
  with_server(() => {
    (home, lee, ann) = occupied()
    for name in ["lee@example.com", "Heat@Home", "lee@", "@lee@home"] {
      refusal = send_login("/join", name)
      expect is_bad_name(refusal) and refusal.text_at("message").contains("@")
      for reply in give_each_role(home, lee, ann, name) {
        expect reply.status() == 400 and reply.body == refusal.body
      }
    }

    expect send_login("/join", "@lee").status() == 200
    expect give_each_role(home, lee, ann, "@lee").map(reply => reply.status()) == each_role_given
  })
}

test "joining without a name gets bad_name" {
  with_server(() => {
    for body in [`{}`, `[]`, `{"name":3,"password":"a long password"}`] {
      expect is_bad_name(anonymous().post("/join", body))
    }
  })
}

test "an account whose name has an @ already still works, but nobody can name it" {
  with_server(() => {
    (home, lee) = scenes.vacant()

    // These settings are the only way left to make such an account.
    scenarios.start(["OPERATOR_NAME=ann@example.com", "OPERATOR_PASSWORD=a long password"])
    ann = scenarios.as_user("ann").with_login(send_login("/login", "ann@example.com"))
    expect enter_code(ann, home.code()).text_at("outcome") == "moved_in"
    home.upload_at("10:00", [measured(20.0, "09:00", "10:00")])
    expect home.turn_up(ann) == 204 and home.temperatures_seen_by(ann) == [20.0]

    expect give_each_role(home, lee, ann, "ann@example.com").all(is_bad_name)
    expect is_bad_name(send_login("/join", "ann@example.com"))

    // The caller's rights come first.
    (zed, body) = (sign_up("zed"), scenes.named("ann@example.com"))
    expect [zed, lee].map(person => person.post("{home.path}/guests", body).status()) == [404, 403]
    expect [zed, lee].map(person => person.put("{home.path}/visit", body).status()) == [404, 403]
    expect [zed, ann].map(person => person.put("{home.path}/landlord", body).status()) == [404, 403]
    expect zed.put("/operator/installers/ann@example.com", `{"approved":true}`).status() == 403
  })
}

// Characters that may be special in an address, a path or a comparison of names.
table Piece | text: Str {
  letter    | "x"
  at        | "@"
  capital   | "É"
  wide_at   | "＠"
  dot       | "."
  space     | " "
  percent   | "%"
  question  | "?"
  slash     | "/"
}

type Spelling = List<Piece> where 1 <= it.size <= 4
type Spellings = List<Spelling> where 20 <= it.size <= 40

test "any name that can join can be made a landlord, a guest or an installer" (drawn: Spellings) {
  set_time_limit(5m)
  with_server(() => {
    (home, lee, ann) = occupied()
    for name in Set.of(drawn.map(pieces => pieces.map(piece => piece.text).join(""))) {
      joined = send_login("/join", name)
      if is_bad_name(joined) { continue }
      expect joined.status() == 200
      expect give_each_role(home, lee, ann, name).map(reply => reply.status()) == each_role_given
    }
  })
}
