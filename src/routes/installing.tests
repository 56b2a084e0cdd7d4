import server/scenarios { wait }
import /src/scenes { boiler, heat_pump, installation, registered, sign_up, with_server }

with scenarios

test "an installer sets a thermostat up, and has no say after signing off" {
  with_server(() => {
    home = registered("T-1")
    ivy = home.commission()
    expect ivy.get(home.path).json_at("equipment") == boiler
    expect ivy.put("{home.path}/equipment", heat_pump).status() == 204
    expect ivy.get(home.path).json_at("equipment") == heat_pump
    expect sign_up("bo").get(home.path).status() == 404

    expect ivy.post("{home.path}/sign-off", "").status() == 204
    expect ivy.put("{home.path}/equipment", boiler).status() == 403
    expect not ivy.get(home.path).contains("status")
    expect ivy.post("/installations", installation(home.code())).text_at("error") == "commissioned"
  })
}

test "commissioning takes approval, the latest code and sound settings" {
  with_server(() => {
    home = registered("T-1")
    ivy = home.installer("ivy")
    (replaced, latest) = (installation(home.code()), installation(home.code()))
    expect sign_up("bo").post("/installations", latest).status() == 403
    expect ivy.post("/installations", replaced).text_at("error") == "wrong_code"
    expect ivy.post("/installations", latest.replace("Berlin", "Atlantis")).status() == 400
    expect ivy.post("/installations", latest.replace("7.0", "3.9")).status() == 400

    wait(10m)
    expect ivy.post("/installations", latest).text_at("error") == "wrong_code"
  })
}

test "an installer who loses approval loses the work in hand" {
  with_server(() => {
    home = registered("T-1")
    ivy = home.commission()
    withdrawn = `{"approved":false}`
    expect home.operator.put("/operator/installers/{home.serial}-installer", withdrawn).status()
      == 204
    expect ivy.put("{home.path}/equipment", heat_pump).status() == 404
    expect home.operator.put("/operator/installers/operator", withdrawn).status() == 409
  })
}
