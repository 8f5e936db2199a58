// What the foreman knows: the cable, the conduit, and where equipment may stand.
import ./conductors { Conductors }
import ./route { Route }
import ./vector { larger }

// These ranges are far wider than any real job. They keep the arithmetic finite.
pub type Measure = F64 where 0.001 <= it <= 1e9
pub type MeasureOrZero = F64 where 0.0 <= it <= 1e9
pub type SuppliedFriction = F64 where 0.001 <= it <= 2.0

// These leave room for a bundle of conductors, which comes to more than the numbers entered.
pub type Weight = F64 where 0.0 <= it <= 5e10
pub type Strength = F64 where 0.001 <= it <= 4e9
pub type Tension = F64 where 0.0 <= it <= 4e9
pub type Friction = F64 where 0.001 <= it <= 3.5

pub type Money = Decimal(2)
pub type Price = Money where 0 <= it <= 1_000_000_000

// A brake's dial has the multiples of its step, which is exact so that they print as they are.
pub type Force = Decimal(1)
pub type BrakeStep = Force where 0.1 <= it <= 1_000_000_000
pub type BrakeSetting = F64 where 0.0 <= it <= 5e9  // This is up to a step more than a Tension.

// The sheet shows tenths, so no brake is set more finely. A job without `brake-step` has this one.
pub const finest_step: BrakeStep = 0.1

// Angles are exact, so that a bend either fits between two slopes or doesn't.
pub type Degrees = Decimal(3)
pub type Slope = Degrees where -90 <= it <= 90
pub type Angle = Degrees where 0 < it <= 180

// `gravity` turns a weight as it's entered (kg or lb) into a force (N or lbf).
pub table Units | length: Str | force: Str | gravity: F64 {
  metric        | "m"         | "N"        | 9.80665
  us            | "ft"        | "lbf"      | 1.0
}

pub data Cable {
  weight: Weight,  // This is a force for each unit of length.
  max_tension: Strength,
  max_sidewall: Strength,
  back_tension: MeasureOrZero,  // The cable enters each pull with at least this tension.
  brake_step: BrakeStep = finest_step,
}

// Returns the tension with which the cable enters a pull whose brake is set to this.
pub inline fn Cable.entering(self, brake: F64) -> F64 { larger(brake, @back_tension) }

pub data Run { length: MeasureOrZero, slope: Slope }

// A circular arc in any plane, which the cable enters at one slope and leaves at another.
pub data Bend { angle: Angle, radius: Measure, entry: Slope, exit: Slope }
  where can_join(angle, entry, exit)

pub inline fn Bend.is_level(self) -> Bool { @entry == 0 and @exit == 0 }

pub type Shape = run(Run) | bend(Bend)

pub type Equipment = reel | winch | box

// Equipment that has no price here isn't allowed here.
pub data Place { name: Text, reel: Price? = none, winch: Price? = none, box: Price? = none }

// Forward is the order of the job file.
pub type Direction = forward | backward

// `stet test` makes these up by trial and error, so with more rules in the `where`, it finds none.
pub data Job {
  units: Units,
  cable: Cable,
  frictions: List<Friction>,
  route: Route,
  conductors: Conductors? = none,
}
  where frictions.size > 0,
    frictions.is_sorted(),
    route.size() > 0,
    route.joints() == route.size() + 1

// If there are `conductors`, the cable and the frictions are those of their bundle. That's proved
// of every job that's read or printed.
pub spec fn Job.is_as_entered(self) -> Bool {
  if @conductors is some(entered) {
    entered.cable(@units, @cable.back_tension, @cable.brake_step) returns _
      and entered.corrected_frictions() returns _
      and @cable == entered.cable(@units, @cable.back_tension, @cable.brake_step)
      and @frictions == entered.corrected_frictions()
  }
}

// Returns the lowest and the highest friction.
pub fn Job.friction_range(self) -> (Friction, Friction) {
  (@frictions[0], @frictions[@frictions.size - 1])
}

// Returns the friction at this position as it was entered, without any weight correction.
pub fn Job.supplied_friction(self, at: Int) -> Friction {
  if @conductors is some(entered) { entered.frictions[at] } else { @frictions[at] }
}

// Returns whether a bend of this angle can lead from one slope to the other. It turns least if it
// keeps its compass heading, and most if it ends up facing the opposite way.
pub fn can_join(angle: Angle, entry: Slope, exit: Slope) -> Bool {
  (exit.units - entry.units).abs() <= angle.units <= 180_000 - (exit.units + entry.units).abs()
}

pub fn radians(angle: Degrees) -> F64 { (F64(angle.units) / 1000.0).to_radians() }

pub fn Shape.length(self) -> F64 {
  match self {
    :run(run) => run.length
    :bend(bend) => bend.radius * radians(bend.angle)
  }
}

// Returns the shape as a cable that travels in this direction meets it.
pub inline fn Shape.facing(self, direction: Direction) -> Shape {
  if direction is :forward { return self }
  match self {
    :run(run) => :run(Run { ..run, slope: -run.slope })
    :bend(bend) => :bend(Bend { ..bend, entry: -bend.exit, exit: -bend.entry })
  }
}
