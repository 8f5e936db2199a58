// Turns several conductors into the one cable that the search and the sheet follow.
//
// The wires move together, so the bundle is a cable of their whole weight. Wedging multiplies its
// frictions, and its limits are those at which a conductor or the pulling gear would reach its own.
import ./job {
  BrakeStep, Cable, Friction, Measure, MeasureOrZero, Strength, SuppliedFriction, Units,
  finest_step,
}
import ./wedging { bearers_of, correction_of, count_of, overfills, share_of }
import ./wires { Wires }

// These are as they were entered. `weight`, `max_tension` and `max_sidewall` are one conductor's.
pub data Conductors {
  wires: Wires,
  weight: Measure,
  ground_weight: MeasureOrZero = 0.0,
  max_tension: Measure,
  max_sidewall: Measure,
  max_pull: Measure? = none,
  frictions: List<SuppliedFriction>,
}

pub fn Conductors.tension_limit(self) -> Strength {
  borne = @max_tension * F64(@wires.lay.bearers)
  prove 0.001 <= borne <= 3e9 by { cases @wires.lay }
  if @max_pull is some(gear) { min(borne, gear) } else { borne }
}

pub fn Conductors.cable(
  self,
  units: Units,
  back_tension: MeasureOrZero,
  brake_step: BrakeStep = finest_step,
) -> Cable {
  spec borne = @max_tension * bearers_of(@wires.lay)
  claim never panics
  claim result.weight == (F64(count_of(@wires.lay)) * @weight + @ground_weight) * units.gravity
  claim result.max_tension == min(borne, @max_pull else borne)
  claim if not overfills(@wires) { result.max_sidewall == @max_sidewall / share_of(@wires) }
  claim result.back_tension == back_tension and result.brake_step == brake_step

  Cable {
    weight: (F64(@wires.lay.conductors) * @weight + @ground_weight) * units.gravity,
    max_tension: @tension_limit(),
    max_sidewall: @max_sidewall / @wires.crushing_share(),
    back_tension,
    brake_step,
  }
}

pub fn Conductors.corrected_frictions(self) -> List<Friction> {
  claim never panics
  claim result.size == @frictions.size
  claim if not overfills(@wires) {
    every at, friction in @frictions { result[at] == friction * correction_of(@wires) }
  }

  correction = @wires.correction()
  @frictions.map(friction => friction * correction)
}
