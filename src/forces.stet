// What one run or one bend does to a cable's tension.
//
// In a bend of radius R, a cable that weighs w for each unit of length gains this in each radian:
//
//     friction * sqrt((tension - w R inward)² + (w R side)²) + w R rise
//
// `rise`, `inward` and `side` are the upward parts of three unit vectors: along the cable, toward
// the bend's center, and along its axis. If gravity's parts are held still, this can be solved
// exactly with cosh and sinh. They are still in a level bend, and any other is cut into slices.
import ./job { Bend, Cable, Degrees, Friction, Run, radians }
import ./physics { Section, section_of }

// The error grows with the square of this, and README.md's tolerance rests on it. It's largest in a
// slice where the cable lifts off the wall, at `friction * w R * slice² / 2`, with that in radians.
pub const widest_slice: Degrees = 0.125

// Returns the tension that a run adds, which is negative if the cable would slide down it.
pub fn run_gain(run: Run, cable: Cable, friction: Friction) -> F64 {
  slope = radians(run.slope)
  cable.weight * run.length * (slope.sin() + friction * slope.cos())
}

// What gravity adds to the tension before and after a slice's friction acts on it.
pub data Slice { before: F64, after: F64 }

// A bend's shape and weight, which are the same at every friction.
pub data Arc { slices: List<Slice>, slice_radians: F64, side_squared: F64 }

pub spec fn Arc.is_of(self, bend: Section, cable: Cable) -> Bool {
  @slices.size == physics.slice_count(bend)
    and identical(@slice_radians, physics.slice_angle(bend))
    and identical(@side_squared, physics.side_squared(bend, cable))
    and every at, slice in @slices {
      identical(slice.before, physics.before(bend, cable, at))
        and identical(slice.after, physics.after(bend, cable, at))
    }
}

pub fn Arc.new(bend: Bend, cable: Cable) -> Arc {
  spec section = section_of(:bend(bend))
  claim result.is_of(section, cable)

  angle = radians(bend.angle)
  load = cable.weight * bend.radius
  if bend.is_level() {
    slices: List<Slice> = [Slice { before: 0.0, after: 0.0 }]
    return Arc { slices, slice_radians: angle, side_squared: load * load }
  }

  // These are at the entry. Slopes don't fix the plane of a U-turn, so it turns sideways.
  rise = radians(bend.entry).sin()
  inward = if bend.angle == 180 {
    0.0
  } else {
    (radians(bend.exit).sin() - rise * angle.cos()) / angle.sin()
  }

  // In an upright bend this is 0, and rounding can take it just below.
  side_squared = max(1.0 - rise * rise - inward * inward, 0.0) * load * load

  // `inward` falls by just as much as the cable climbs, so it also gives the work of lifting.
  count = bend.angle.units.ceil_div(widest_slice.units)
  slice_radians = angle / F64(count)
  half_cos = (slice_radians / 2.0).cos()
  half_sin = (slice_radians / 2.0).sin()
  var slices = List<Slice>(), start = (rise * load, inward * load)
  for done in 0..count {
    invariant identical(start.0, physics.lean(section, cable, done).rise)
    invariant identical(start.1, physics.lean(section, cable, done).inward)
    invariant slices.size == done and every at, slice in slices {
      identical(slice.before, physics.before(section, cable, at))
        and identical(slice.after, physics.after(section, cable, at))
    }

    middle = turned(start, half_cos, half_sin)
    end = turned(middle, half_cos, half_sin)
    slices.push(Slice { before: start.1 - 2.0 * middle.1, after: 2.0 * middle.1 - end.1 })
    start = end
  }

  Arc { slices, slice_radians, side_squared }
}

// Returns `(rise, inward)` further along a bend, by an angle that has this cosine and sine.
fn turned(parts: (F64, F64), cos: F64, sin: F64) -> (F64, F64) {
  (rise, inward) = parts
  (rise * cos + inward * sin, inward * cos - rise * sin)
}

// How each slice of one bend grips the cable, at one friction.
pub data Grip { cosh: F64, sinh: F64, side_squared: F64 }

pub fn Arc.grip(self, friction: Friction) -> Grip {
  wrap = friction * @slice_radians
  Grip { cosh: wrap.cosh(), sinh: wrap.sinh(), side_squared: @side_squared }
}

// Adds the cable's sideways weight to the force that presses it toward the bend's center. An
// upright bend has none, and needs no square root.
inline fn Grip.on_wall(self, pressing: F64) -> F64 {
  if @side_squared == 0.0 { pressing.abs() } else { (pressing * pressing + @side_squared).sqrt() }
}

// Returns the tension that leaves a slice, given the tension that enters it.
pub inline fn Grip.leaving(self, slice: Slice, entering: F64) -> F64 {
  pressing = entering + slice.before
  @cosh * pressing + @sinh * @on_wall(pressing) + slice.after
}

// Returns the tension that enters a slice, given the tension that leaves it.
pub fn Grip.entering(self, slice: Slice, leaving: F64) -> F64 {
  pressing = leaving - slice.after
  @cosh * pressing - @sinh * @on_wall(pressing) - slice.before
}
