// Decides what a pull's brake is set to. The search and the sheet both go by this.
import ./job { BrakeStep, Cable, Tension }
import ./physics { on_dial, setting_for, steps_for }

// Takes the tension at the feed that keeps the cable from running away at every friction. Returns 0
// if the brake adds nothing to that and the back tension.
pub fn setting(cable: Cable, held: Tension, has_one_friction: Bool) -> F64 {
  claim identical(result, setting_for(cable, held, has_one_friction))

  if held <= cable.back_tension { return 0.0 }
  if cable.brake_step is some(step) { return round_up(held, step) }

  // With one friction, the held tension is all that the brake adds. Carrying it forward again would
  // only add rounding, which the bends of a long spiral can multiply past any limit.
  if has_one_friction { 0.0 } else { held }
}

// Multiplying by 10 may round down to a whole number, so `ceil` could leave the brake too light.
fn round_up(held: Tension, step: BrakeStep) -> F64 {
  claim identical(result, on_dial(steps_for(held, step), step))

  nearest = (held * 10.0).round().to_int() else panic("a tension is finite")
  enough = if F64(nearest) / 10.0 < held { nearest + 1 } else { nearest }
  F64(enough.ceil_div(step.units) * step.units) / 10.0
}
