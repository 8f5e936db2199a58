// Decides what a pull's brake is set to. The search and the sheet both go by this.
import ./job { BrakeStep, Cable, Tension }
import ./physics { on_dial, setting_for, steps_for }

// Takes the tension at the feed that keeps the cable from running away at every friction. Returns 0
// if the back tension is enough.
pub fn setting(cable: Cable, held: Tension) -> F64 {
  claim identical(result, setting_for(cable, held))

  if held <= cable.back_tension { 0.0 } else { round_up(held, cable.brake_step) }
}

// Multiplying by 10 may round down to a whole number, so `ceil` could leave the brake too light.
fn round_up(held: Tension, step: BrakeStep) -> F64 {
  claim identical(result, on_dial(steps_for(held, step), step))

  nearest = (held * 10.0).round().to_int() else panic("a tension is finite")
  enough = if F64(nearest) / 10.0 < held { nearest + 1 } else { nearest }
  F64(enough.ceil_div(step.units) * step.units) / 10.0
}
