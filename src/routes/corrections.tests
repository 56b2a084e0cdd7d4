import server/scenarios { Reply, TestClient }
import /src/scenes {
  Home, case_day, dated, log_in, minute_at, on_case_day, sign_up, time_at, with_server,
}

with scenarios

fn is_bad_date(reply: Reply) -> Bool {
  reply.status() == 409 and reply.text_at("error") == "bad_date"
}

// Returns the id of the request that this opens.
fn ask(home: Home, person: TestClient, end: Str, clock: Str) -> Text {
  reply = home.correct(person, end, clock)
  expect reply.status() == 201
  reply.text_at("id")
}

fn ids_in(reply: Reply, list: Str) -> List<Text> {
  List.filled_by(reply.int_at("{list}.size"), i => reply.text_at("{list}.{i}.id"))
}

// Bob enters the code at 12:00, and Ann concedes at 13:00.
fn concede_to_bob(home: Home, ann: TestClient) -> TestClient {
  home.run_until("12:00")
  dispute = home.contest(sign_up("bob"))
  home.run_until("13:00")
  expect ann.post("{dispute}/concession", "").status() == 204
  log_in("bob")
}

test "a former resident shortens their own stay at once, and nobody else can" {
  with_server(() => {
    (home, ivy, lee, ann) = case_day()
    bob = concede_to_bob(home, ann)
    home.run_until("15:00")
    shortened = home.correct(ann, "until", "10:00")
    expect shortened.status() == 200 and shortened.body == home.periods(ann).json_at("periods.0")
    expect minute_at(shortened, "corrected_at") == on_case_day("15:00")
    expect [ann, bob, lee].map(person => home.heating_seen_by(person)) == [1_200, 1_200, 600]

    asked = home.correct(ann, "until", "11:00")
    expect asked.status() == 201 and minute_at(asked, "until") == on_case_day("11:00")
    expect home.heating_seen_by(ann) == 1_200
    for clock in ["08:00", "16:00"] { expect is_bad_date(home.correct(ann, "until", clock)) }
    expect home.periods(ann).json_at("periods.0.requests") == "[{asked.body}]"

    hers = home.corrections_path(ann)
    both = json.object().put("from", on_case_day("09:00")).put("until", on_case_day("09:30"))
    expect ann.post(hers, both.finish()).status() == 400 and ann.post(hers, `{}`).status() == 400
    expect is_bad_date(home.correct(bob, "until", "14:00"))
    others = [bob, lee, sign_up("zed"), home.invite(bob, "gus")]
    expect others.map(person => person.post(hers, dated("until", on_case_day("09:00"))).status())
      == [404, 404, 404, 403]
    for person in [lee, ivy] { expect home.correct(person, "from", "06:30").status() == 403 }
  })
}

test "an unfinished stay can be shortened up to its first dispute, and stays so once it ends" {
  with_server(() => {
    (home, _, lee, ann) = case_day()
    meter = home.connect(ann, "may_read_usage")
    home.run_until("12:00")
    dispute = home.contest(sign_up("bob"))
    home.run_until("15:00")
    expect is_bad_date(home.correct(ann, "from", "12:01"))
    expect home.correct(ann, "from", "11:00").status() == 200
    expect [ann, meter, lee].map(person => home.heating_seen_by(person)) == [600, 600, 600]

    expect ann.post("{dispute}/concession", "").status() == 204
    expect home.heating_seen_by(ann) == 600
    expect minute_at(home.record(), "periods.3.corrected_at") == on_case_day("15:00")
    expect not home.record().json_at("periods.4").contains("corrected_at")
  })
}

test "sending the date that a stay already has corrects nothing" {
  with_server(() => {
    (home, _, _, ann) = case_day()
    home.run_until("09:00")
    period = home.periods(ann).json_at("periods.0")
    from = time_at(home.periods(ann), "periods.0.from")
    reply = ann.post(home.corrections_path(ann), dated("from", from))
    expect reply.status() == 200 and reply.body == period
  })
}

test "each end of a stay has one request at most, which only its resident withdraws" {
  with_server(() => {
    (home, _, lee, ann) = case_day()
    from = ask(home, ann, "from", "07:30")
    bob = concede_to_bob(home, ann)
    (first, second) = (ask(home, ann, "until", "12:30"), ask(home, ann, "until", "12:30"))
    expect first != second and ids_in(home.periods(ann), "periods.0.requests") == [from, second]
    expect ids_in(home.periods(bob), "periods.0.requests").is_empty()
    expect ids_in(home.correct(ann, "until", "11:00"), "requests") == [from]

    expect [bob, lee, ann, ann].map(
      person => person.delete("{home.path}/corrections/{from}").status()
    ) == [404, 404, 204, 404]
    expect ids_in(home.periods(ann), "periods.0.requests").is_empty()
  })
}
