// The settings that belong to a household, and what they tell the equipment to do.
import json { Json }
import time { TimeOfDay }
import ./equipment { Celsius, Equipment }

pub type Target = Celsius where 5 <= it <= 35
pub type Mode = off | heat | cool

pub const default_target: Target = 19.0

// A target overrides the schedule until it's cleared.
pub data Controls { mode: Mode, target: Target? = none }
pub Controls is Json

pub data Step { at: TimeOfDay, target: Target }

// It repeats each day, in the home's local time.
pub type Schedule = List<Step>
  where it.size <= 48 and every i in 1..it.size { it[i - 1].at < it[i].at },
    "must have at most 48 steps, in order of time"

pub data Comfort { controls: Controls, schedule: Schedule = [] }
pub Comfort is Json

fn Comfort.target_at(self, clock: TimeOfDay) -> Target? {
  claim @asks_for(result else default_target, clock)

  // Before the day's first step, yesterday's last one still applies.
  @controls.target
    else @schedule.last_where(step => step.at <= clock)?.target
    else @schedule.last()?.target
}

// Whether this is the target, or else that of the schedule's present step, or else 19 °C.
spec fn Comfort.asks_for(self, wanted: Target, clock: TimeOfDay) -> Bool {
  if @controls.target is some(target) { return wanted == target }
  last = @schedule.last() else return wanted == 19
  if clock < @schedule[0].at or clock >= last.at { return wanted == last.target }
  any i in 1..@schedule.size {
    @schedule[i - 1].at <= clock < @schedule[i].at and wanted == @schedule[i - 1].target
  }
}

pub spec fn Comfort.is_met_by(self, heat_to: Celsius, fitted: Equipment, clock: TimeOfDay) -> Bool {
  frost: Celsius = fitted.frost_protection
  if @controls.mode is not :heat { return heat_to == frost }
  any wanted: Target { @asks_for(wanted, clock) and heat_to == max(wanted, frost) }
}

pub data Setpoints { heat_to: Celsius, cool_to: Celsius? = none }

// Cooling stops this far above the frost temperature, so that the two don't fight.
const deadband: Celsius = 2.0

pub fn Comfort.setpoints(self, fitted: Equipment, clock: TimeOfDay) -> Setpoints {
  claim result.heat_to >= fitted.frost_protection
  claim @is_met_by(result.heat_to, fitted, clock)
  claim if result.cool_to is some(cool_to) { cool_to > result.heat_to and fitted.wiring.can_cool() }

  frost: Celsius = fitted.frost_protection
  target: Celsius? = @target_at(clock)
  match @controls.mode {
    :heat => Setpoints { heat_to: max(target else default_target, frost) }
    :cool if fitted.wiring.can_cool() and target is some(wanted) => Setpoints {
      heat_to: frost,
      cool_to: max(wanted, frost + deadband),
    }
    :cool | :off => Setpoints { heat_to: frost }
  }
}
