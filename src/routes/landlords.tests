import server/scenarios
import /src/scenes { boiler, enter_code, named, race, rental, sign_up, with_server }

with scenarios

test "a landlord controls the temperature only while the home is vacant" {
  with_server(() => {
    (home, lee) = rental("T-1")
    expect home.turn_up(lee) == 204
    expect home.heats_to() == "23.5"

    ann = home.move_in("ann")
    expect home.turn_up(lee) == 403
    expect lee.put("{home.path}/schedule", `{"steps":[]}`).status() == 403
    expect lee.put("{home.path}/equipment", boiler).status() == 403
    expect home.try_moving_out(lee) == 403
    expect lee.get(home.path).text_at("status") == "occupied"
    expect not lee.get(home.path).contains("comfort")
    expect home.heats_to() == "19.0"

    home.move_out(ann)
    expect home.turn_up(lee) == 204
  })
}

test "a landlord can't be the resident too" {
  with_server(() => {
    (home, lee) = rental("T-1")
    expect enter_code(lee, home.code()).text_at("error") == "is_landlord"
    ann = home.move_in("ann")
    expect lee.put("{home.path}/landlord", named("ann")).text_at("error") == "is_holder"
    expect ann.put("{home.path}/landlord", `{"name":null}`).status() == 403
  })
}

test "selling a vacant home hands it over, and selling an occupied one leaves the resident alone" {
  with_server(() => {
    (home, lee) = rental("T-1")
    meg = sign_up("meg")
    expect lee.put("{home.path}/landlord", named("meg")).status() == 204
    expect home.turn_up(lee) == 403 and home.turn_up(meg) == 204

    ann = home.move_in("ann")
    expect home.turn_up(ann) == 204
    expect home.operator.put("/operator{home.path}/landlord", "\{}").status() == 400
    expect home.operator.put("/operator{home.path}/landlord", `{"name":null}`).status() == 204
    expect home.heats_to() == "23.5"

    home.move_out(ann)
    expect home.turn_up(meg) == 403
  })
}

test "a landlord's setting that races a move never reaches the new resident" {
  with_server(() => {
    (home, lee) = rental("T-1")
    (ann, code) = (sign_up("ann"), home.code())
    _ = race(() => enter_code(ann, code).status(), () => home.turn_up(lee))

    expect home.heats_to() == "19.0"
  })
}
