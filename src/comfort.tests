import ./equipment { Wiring }

const boiler = Equipment {
  wiring: Wiring { system: :conventional, terminals: [:r, :w] },
  frost_protection: 7.0,
}

const furnace_with_cooling = Equipment {
  ..boiler,
  wiring: Wiring { system: :conventional, terminals: [:r, :w, :y] },
}

fn at(hour: time.Hour) -> TimeOfDay { TimeOfDay { hour, minute: 0, second: 0, ms: 0 } }

fn setpoints_for(fitted: Equipment, mode: Mode, target: Target?) -> Setpoints {
  Comfort { controls: Controls { mode, target } }.setpoints(fitted, at(12))
}

test "frost protection applies whatever the controls say" {
  frost_only = Setpoints { heat_to: 7.0 }
  expect setpoints_for(boiler, :off, 21.0) == frost_only
  expect setpoints_for(boiler, :heat, 5.0) == frost_only
  expect setpoints_for(furnace_with_cooling, :cool, none) == frost_only
  expect setpoints_for(furnace_with_cooling, :cool, 5.0) == Setpoints { heat_to: 7.0, cool_to: 9.0 }
}

expect setpoints_for(boiler, :heat, none) == Setpoints { heat_to: 19.0 }

test "only equipment that's wired for it cools" {
  expect setpoints_for(furnace_with_cooling, :cool, 24.0).cool_to == 24.0
  expect setpoints_for(boiler, :cool, 24.0).cool_to is none
}

test "a schedule runs on past midnight, and a target overrides it" {
  var comfort = Comfort {
    controls: Controls { mode: :heat },
    schedule: [Step { at: at(7), target: 21.0 }, Step { at: at(22), target: 16.0 }],
  }

  for hour in [0, 6, 22, 23] { expect comfort.setpoints(boiler, at(hour)).heat_to == 16.0 }
  for hour in [7, 21] { expect comfort.setpoints(boiler, at(hour)).heat_to == 21.0 }

  comfort.controls.target = 18.5
  expect comfort.setpoints(boiler, at(7)).heat_to == 18.5
}
