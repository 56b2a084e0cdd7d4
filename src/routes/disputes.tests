import server/scenarios { TestClient, day, move_clock }
import /src/scenes { Home, enter_code, log_in, rental, sign_up, with_server }

with scenarios

// Returns the path of the dispute that this person's claim opens.
fn contest(home: Home, person: TestClient) -> Text {
  reply = enter_code(person, home.code())
  expect reply.text_at("outcome") == "disputed"
  "{home.path}/disputes/{reply.text_at("thermostat.disputes.0.id")}"
}

test "a claim on an occupied home gains nothing, even after a reset and a long silence" {
  with_server(() => {
    (home, lee) = rental("T-1")
    (ann, bo) = (home.move_in("ann"), sign_up("bo"))
    expect home.device.post("/device/reset", "").status() == 204
    expect contest(home, bo) == contest(home, bo)
    expect ann.get(home.path).text_at("disputes.0.name") == "bo"
    expect lee.get(home.path).int_at("disputes.size") == 0
    expect bo.get("/thermostats").json_at("thermostats.0.may") == `["see","withdraw_dispute"]`

    move_clock(90 * day)
    expect home.turn_up(log_in("bo")) == 403 and home.turn_up(log_in("ann")) == 204
  })
}

test "readings are held back during a dispute, and released when it's withdrawn" {
  with_server(() => {
    (home, _) = rental("T-1")
    (ann, bo, cy) = (home.move_in("ann"), sign_up("bo"), sign_up("cy"))
    meter = home.connect(ann, "may_read_usage")
    home.heat_for(1)
    first = contest(home, bo)
    home.heat_for(2)
    second = contest(home, cy)
    home.heat_for(4)
    expect home.heating_seen_by(ann) == 1 and home.heating_seen_by(meter) == 1
    expect ann.delete(first).status() == 403 and cy.delete(first).status() == 404

    expect bo.delete(first).status() == 204
    expect home.heating_seen_by(ann) == 3
    expect cy.delete(second).status() == 204
    expect home.heating_seen_by(ann) == 7
  })
}

test "a landlord's report doesn't make a home vacant, and the resident's code answers it" {
  with_server(() => {
    (home, lee) = rental("T-1")
    expect lee.post("{home.path}/vacancy-reports", "").text_at("error") == "not_occupied"
    ann = home.move_in("ann")
    expect lee.post("{home.path}/vacancy-reports", "").text_at("disputes.0.kind")
      == "vacancy_report"
    expect home.turn_up(lee) == 403

    // Both of them can reach the screen, so Ann's code doesn't answer Bo's.
    _ = contest(home, sign_up("bo"))
    left = enter_code(ann, home.code())
    expect left.int_at("thermostat.disputes.size") == 1
    expect left.text_at("thermostat.disputes.0.kind") == "rival_claim"
  })
}
