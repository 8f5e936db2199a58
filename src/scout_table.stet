// Works out what each stretch does to a cable, in single precision, for the scouts in reach.stet.
// That the recommended setup is the cheapest rests on the bounds here, and no proof covers them.
//
// A bend's load is the cable's weight times the radius. Let I be `inward` times the load, as in
// forces.stet, and y the tension plus I. Then p = y - 2 I presses the cable toward the bend's
// center, and in each radian y grows by friction * hypot(p, side). The exact march holds I still
// for one slice at a time. A scout holds it at one mean value for the whole bend, and keeps a bound
// on the error.
//
// A figure that's "by trial" has no derivation behind its size. All that's known is that the tests
// in reach.tests pass with it. More room for error only sends more pulls to be marched exactly, but
// too little can lose the cheapest setup.
import masks { Lane16 }
import ./job { Bend, Cable, Direction, Job, Shape }
import ./profile { follow }
import ./reach { block, longest }
import ./route { Sketch, sketch_size }

pub const table_size = block + longest + 4 * sketch_size

type ByStretch = [F32; table_size]

// Each group of columns is filled by the method that it names.
pub data Table {
  // `set_step`: what the stretch does to a tension, at the highest friction. The bend is taken as
  // one slice, as in `Grip.leaving`.
  before: ByStretch,
  after: ByStretch,
  cosh: ByStretch,
  sinh: ByStretch,
  side_squared: ByStretch,
  gain: ByStretch,  // This is the run's.

  // `set_error`: the error grows by `slop`, and by `wobble` over the square of the least force that
  // presses the cable into the bend. That force is the tension plus `lightest`, and `worst` caps
  // its term.
  slop: ByStretch,
  wobble: ByStretch,
  lightest: ByStretch,
  worst: ByStretch,
  dip: ByStretch,  // A cable that enters with less than this may go slack in the bend.

  // `set_foot`: the error would be large for a slack cable at the foot of a shaft, which is common.
  // But there, any tension below `slack` leaves the bend as `rest`.
  slack: ByStretch,
  rest: ByStretch,

  // `set_limits`: the tension in the bend may be up to `bump` more than at its exit, but only while
  // it's below `calm`.
  bump: ByStretch,
  calm: ByStretch,
  reciprocal: ByStretch,  // This is of the bend's limit.
  ceiling: ByStretch,     // This is a little under that limit.

  // `set_running_away`: these three are at the lowest friction.
  fall: ByStretch,   // The most tension that a hanging cable can lose in the stretch.
  drain: ByStretch,  // A cable that enters with this much doesn't run away in the stretch.
  lift: ByStretch,   // Its tension then grows by at least this.

  stops: [u16; table_size / sketch_size],  // A bit for each stretch at which a pull can start.
  constants: Constants,
}

// What's the same for every stretch.
data Constants {
  weight: F32,
  max_tension: F32,
  max_sidewall: F32,
  slickest: F32,
  roughest: F32,
  damping: F32,  // `Step.new` needs this to integrate I.
  // These three are their columns' values for a load of 1.
  calm: F32,
  foot_slack: F32,
  foot_rest: F32,
}

inline fn Constants.new(job: Job) -> Constants {
  (slickest, roughest) = job.friction_range()
  bend = Shape.bend(Bend { angle: 90, radius: 1.0, entry: -90, exit: 0 })
  foot = follow([bend], Cable { ..job.cable, weight: 1.0, back_tension: 0.0 }, roughest)
  Constants {
    weight: F32(job.cable.weight),
    max_tension: F32(job.cable.max_tension),
    max_sidewall: F32(job.cable.max_sidewall),
    slickest: F32(slickest),
    roughest: F32(roughest),
    damping: F32(roughest / (1.0 + roughest * roughest)),

    // A tension only falls where gravity beats friction. Gravity takes at most a load in each
    // radian, and friction adds at least friction * (tension - load). So no tension above
    // 1 / friction + 1 loads can fall. The 3% and 5% on top of that are by trial.
    calm: F32(1.03 / roughest + 1.05),

    // A cable that enters with less than `foot.feed` goes slack, and then it no longer matters what
    // it had. The thousandth, which keeps rounding from deciding that, is by trial.
    foot_slack: F32(0.999 * foot.feed),
    foot_rest: F32(foot.winch),
  }
}

pub inline fn Table.new(job: Job) -> Table {
  blank = [F32(0); table_size]
  Table {
    before: blank,
    after: blank,
    cosh: blank,
    sinh: blank,
    side_squared: blank,
    gain: blank,
    slop: blank,
    wobble: blank,
    lightest: blank,
    worst: blank,
    dip: blank,
    slack: blank,
    rest: blank,
    bump: blank,
    calm: blank,
    reciprocal: blank,
    ceiling: blank,
    fall: blank,
    drain: blank,
    lift: blank,
    stops: [0; table_size / sketch_size],
    constants: Constants(job),
  }
}

// Fills in a few stretches from `at` on. The first of them comes after `passed` others.
pub simd fn Table.fill(edit self, job: Job, direction: Direction, passed: Size, at: Size) {
  require at + sketch_size <= table_size

  sketch = job.route.sketch(direction, passed)
  (constants, is_forward) = (copy @constants, direction is :forward)
  for k in 0..sketch_size {
    curve = Curve(sketch, k, constants.weight)
    run = Incline(sketch, k, curve, constants.weight, is_forward)
    (step, slop) = (Step(curve, constants), slop_of(curve, run))
    @set_step(at + k, curve, step, gain_of(run, constants, passed + k >= job.route.size()))
    @set_error(at + k, curve, step, slop)
    @set_foot(at + k, curve, constants)
    @set_limits(at + k, curve, constants)
    @set_running_away(at + k, curve, run, slop, constants, is_forward)
  }

  @stops[at / sketch_size] = sketch.stops
}

type Position = Int where 0 <= it < table_size

// A bend's geometry, which is the same at every friction. With no bend, its angle and load are 0.
data Curve {
  angle: F32,  // This is in thousandths of a degree.
  radius: F32,
  load: F32,
  entry: F32,  // These two are the sines of its slopes.
  exit: F32,
  side_squared: F32,
  // I is a sine wave of this amplitude. It goes from `first` to `last`, within `bottom` and `top`.
  amplitude: F32,
  first: F32,
  last: F32,
  bottom: F32,
  top: F32,
  blur: F32,  // This bounds the rounding in `inward`, and in `side_squared` for a load of 1.
  is_valley: Bool,
  is_foot: Bool,  // Whether it leads from straight down to level.
}

inline fn Curve.new(sketch: Sketch, k: Lane16, weight: F32) -> Curve {
  (angle, radius) = (sketch.angles[k], sketch.radii[k])
  (entry, exit) = (sine(sketch.entries[k]), sine(sketch.exits[k]))
  (sin, cos) = (sine(smaller(angle, 180_000.0 - angle)), sine(90_000.0 - angle))
  load = weight * radius

  // As in `Arc.new`, a U-turn turns sideways.
  cosecant = if sin > 0.0 { 1.0 / sin } else { 0.0 }
  inward = (exit - entry * cos) * cosecant
  tilt = entry * entry + inward * inward
  amplitude = tilt.sqrt() * load
  (first, last) = (inward * load, (inward * cos - entry * sin) * load)

  // I rises as the conduit falls, so it only turns around in a valley or on a crest.
  (is_valley, is_crest) = ((entry < 0.0) & (exit > 0.0), (entry > 0.0) & (exit < 0.0))
  Curve {
    angle,
    radius,
    load,
    entry,
    exit,
    side_squared: larger(1.0 - tilt, 0.0) * load * load,
    amplitude,
    first,
    last,
    bottom: if is_crest { -amplitude } else { smaller(first, last) },
    top: if is_valley { amplitude } else { larger(first, last) },

    // Each sine is off by a few parts in 10 million, and the cosecant magnifies that. The allowance
    // of 2e-6 for several such errors is by trial.
    blur: 2e-6 + 2e-6 * (entry.abs() + exit.abs()) * cosecant,
    is_valley,
    is_foot: (sketch.entries[k] == -90_000.0) & (sketch.exits[k] == 0.0),
  }
}

// A stretch's run: what the cable in it weighs, and the sine and cosine of its slope.
data Incline { load: F32, sin: F32, cos: F32 }

// Going forward, the run comes after the bend. Going backward, it comes before.
inline fn Incline.new(
  sketch: Sketch,
  k: Lane16,
  curve: Curve,
  weight: F32,
  is_forward: Bool,
) -> Incline {
  slope = if is_forward { sketch.exits[k] } else { sketch.entries[k] }
  Incline {
    load: weight * sketch.lengths[k],
    sin: if is_forward { curve.exit } else { curve.entry },
    cos: sine(90_000.0 - slope.abs()),
  }
}

// A bend that's taken in one step, at the highest friction.
data Step {
  wrap: F32,    // The friction times the angle in radians.
  grown: F32,   // This is e^wrap - 1.
  factor: F32,  // This is e^wrap.
  mean: F32,    // I is held at this.
}

// The mean is weighted so that the part of hypot that's linear in p comes out right. So each point
// counts by e^(friction * the turn that's left), and `weighted` is that integral of I.
inline fn Step.new(curve: Curve, constants: Constants) -> Step {
  Curve { load, entry, exit, first, last, .. } = curve
  friction = constants.roughest
  wrap = friction * radians_a_unit * curve.angle
  grown = growth(wrap)
  factor = grown + 1.0
  weighted = constants.damping
    * ((exit * load - friction * last) - factor * (entry * load - friction * first))

  // The 1e-20 only avoids 0 / 0 where there's no bend. In a slight one, rounding can take the
  // quotient outside the range of I.
  mean = smaller(larger(weighted / larger(grown, 1e-20), curve.bottom), curve.top)
  Step { wrap, grown, factor, mean }
}

// Beyond the route's end, the gain is far over any limit, and so stops every lane.
inline fn gain_of(run: Incline, constants: Constants, is_beyond: Bool) -> F32 {
  if is_beyond { 1e18 } else { run.load * (run.sin + constants.roughest * run.cos) }
}

inline fn Table.set_step(edit self, at: Position, curve: Curve, step: Step, gain: F32) {
  shrunk = step.grown / step.factor  // This is 1 - e^-wrap.
  @before[at] = curve.first - 2.0 * step.mean
  @after[at] = 2.0 * step.mean - curve.last
  @cosh[at] = 1.0 + 0.5 * step.grown * shrunk
  @sinh[at] = 0.5 * (step.grown + shrunk)
  @side_squared[at] = curve.side_squared
  @gain[at] = gain
}

// For a load of 1, this bounds the rounding in a run's gain at any friction. Its size is by trial.
const run_blur = F32(3e-6)

// Returns the part of a stretch's error that doesn't depend on the tension.
//
// The first term is for rounding in the bend, and its 2e-5 and 3 blurs are by trial. The second is
// for how far the exact march's slices are from a smooth bend, which goes by the square of a slice.
// Its 1.5e-4 is about half the square of a degree, in radians. Slices are now an eighth of that, so
// it has plenty to spare.
inline fn slop_of(curve: Curve, run: Incline) -> F32 {
  curve.load * (2e-5 + 3.0 * curve.blur) + 1.5e-4 * curve.amplitude + run_blur * run.load
}

// The step gets the linear part of hypot right. The rest of hypot has a slope of at most 2, and at
// most side² / 2 p² at a p above 0. The step's p and the exact one differ by at most 2 D e^wrap,
// where I is within D of its mean. So the error at the exit is at most that slope times `spread`.
//
// The terms in `blur` are for rounding in side². That moves hypot by at most the root of the error,
// and by far less if p is large, and the bend multiplies the difference by `grown`.
inline fn Table.set_error(edit self, at: Position, curve: Curve, step: Step, slop: F32) {
  Curve { load, blur, .. } = curve
  spread = 2.0 * larger(curve.top - step.mean, step.mean - curve.bottom) * step.wrap * step.factor
  @slop[at] = slop
  @wobble[at] =
    0.5 * spread * curve.side_squared + (0.5 * spread + step.grown * load) * blur * load * load
  @lightest[at] = curve.first - 2.0 * heaviest(curve, step) - slop
  @worst[at] = 2.0 * spread + step.grown * load * blur.sqrt()

  // y only grows, so the tension falls by no more than I rises.
  @dip[at] = curve.top - curve.first
}

// Throughout the bend, p is at least y at the entry less twice this.
//
// y only grows, so `top` would always do. But with only the linear part, p over e^(friction * turn)
// falls just where the conduit does, so it's least at an end or in a valley. That argument is for a
// smooth bend, and a slice has the I of its middle. The hundredth of the amplitude covers the
// change in I over half a slice, even one of a whole degree, but its size is by trial.
inline fn heaviest(curve: Curve, step: Step) -> F32 {
  at_exit = step.mean + (curve.last - step.mean) / step.factor
  at_ends = larger(larger(curve.first, step.mean), at_exit) + 0.01 * curve.amplitude
  if curve.is_valley { curve.top } else { smaller(at_ends, curve.top) }
}

// No tension is below -1e30, so any other bend takes the usual step.
inline fn Table.set_foot(edit self, at: Position, curve: Curve, constants: Constants) {
  @slack[at] = if curve.is_foot { constants.foot_slack * curve.load } else { -1e30 }
  @rest[at] = constants.foot_rest * curve.load
}

inline fn Table.set_limits(edit self, at: Position, curve: Curve, constants: Constants) {
  limit = if curve.angle > 0.0 {
    smaller(constants.max_sidewall * curve.radius, constants.max_tension)
  } else {
    constants.max_tension
  }

  // As for `dip`, the tension falls by no more than I rises.
  @bump[at] = curve.last - curve.bottom
  @calm[at] = constants.calm * curve.load
  @reciprocal[at] = 1.0 / limit

  // The thousandth covers the search's margin, and the rounding in a long pull. It's by trial.
  @ceiling[at] = 0.999 * limit
}

// These leave out a bend's friction, which only adds to a tension.
inline fn Table.set_running_away(
  edit self,
  at: Position,
  curve: Curve,
  run: Incline,
  slop: F32,
  constants: Constants,
  is_forward: Bool,
) {
  Curve { first, last, bottom, top, .. } = curve
  rate = run.sin + constants.slickest * run.cos
  @fall[at] = larger(top - first, last - bottom) + larger(-run.load * rate, 0.0) + slop

  // A bend that never goes down takes nothing away.
  goes_down = (curve.entry < 0.0) | (curve.exit < 0.0)
  bend_drain = if goes_down { top - first + slop } else { 0.0 }
  bend_lift = if goes_down { first - last - slop } else { 0.0 }

  // A run that's too short for single precision can still slide, and the 1e-30 shows that.
  least_rate = rate - run_blur
  run_lift = run.load * least_rate - (if least_rate < 0.0 { 1e-30 } else { 0.0 })
  @drain[at] = if is_forward {
    larger(bend_drain, -(bend_lift + run_lift))
  } else {
    larger(bend_drain - run_lift, 0.0)
  }

  @lift[at] = bend_lift + run_lift
}

const radians_a_unit = F32(3.141_592_653_589_793 / 180_000.0)

// Takes thousandths of a degree, from -90 to 90 degrees, and is good to a few parts in 10 million.
inline fn sine(angle: F32) -> F32 {
  x = angle * radians_a_unit
  y = x * x
  x + x * y * (
    -1.0 / 6.0
      + y * (1.0 / 120.0 + y * (-1.0 / 5040.0 + y * (1.0 / 362_880.0 - y * (1.0 / 39_916_800.0))))
  )
}

// Returns e^x - 1, for an x from 0 to 3.5 pi. Near the top it's only good to a part in 100,000, but
// a bend's error bound grows by e^x there.
inline fn growth(x: F32) -> F32 {
  y = x * (1.0 / 16.0)
  a = y + y * y * (
    0.5 + y * (
      1.0 / 6.0 + y * (1.0 / 24.0 + y * (1.0 / 120.0 + y * (1.0 / 720.0 + y * (1.0 / 5040.0))))
    )
  )
  b = a * (a + 2.0)
  c = b * (b + 2.0)
  d = c * (c + 2.0)
  d * (d + 2.0)
}

pub inline fn larger(a: F32, b: F32) -> F32 {
  if a > b { a } else { b }
}

pub inline fn smaller(a: F32, b: F32) -> F32 {
  if a < b { a } else { b }
}
