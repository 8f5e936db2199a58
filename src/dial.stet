// Decides what a pull's brake is set to. The search and the sheet both go by this.
import ./job { BrakeStep, Cable, Tension }
import ./physics { feed_for, on_dial, setting_for, steps_for }

// A feed that's exactly enough may come out a little short in binary. So one that's short by less
// than a billionth of itself counts as holding the cable.
inline fn least_feed(held: F64) -> F64 { held * 0.999_999_999 }

pub inline fn is_enough(entering: F64, held: F64) -> Bool { least_feed(held) <= entering }

// Returns what the cable enters with if that holds it, and otherwise what it takes to.
pub inline fn feed(entering: F64, held: F64) -> F64 {
  claim identical(result, feed_for(entering, held))

  if is_enough(entering, held) { entering } else { held }
}

// Takes the tension at the feed that keeps the cable from running away at every friction. Returns 0
// if the back tension is enough.
pub fn setting(cable: Cable, held: Tension) -> F64 {
  claim identical(result, setting_for(cable, held))

  if is_enough(cable.back_tension, held) {
    0.0
  } else {
    round_up(least_feed(held), cable.brake_step)
  }
}

// Multiplying by 10 may round down to a whole number, so `ceil` could leave the brake too light.
fn round_up(held: Tension, step: BrakeStep) -> F64 {
  claim identical(result, on_dial(steps_for(held, step), step))

  nearest = (held * 10.0).round().to_int() else panic("a tension is finite")
  enough = if F64(nearest) / 10.0 < held { nearest + 1 } else { nearest }
  F64(enough.ceil_div(step.units) * step.units) / 10.0
}
