// Works out what each stretch does to a cable, in single precision, for the scouts in reach.stet.
import ./job { Bend, Cable, Direction, Job, Shape }
import ./profile { follow }
import ./reach { block, longest }
import ./route { sketch_size }

pub const table_size = block + longest + 4 * sketch_size

type Steps = [F32; table_size]

// What each stretch does to a tension, at the highest friction. The last three are at the lowest.
pub data Table {
  // The bend is taken as one slice, as in `Grip.leaving`.
  before: Steps,
  after: Steps,
  cosh: Steps,
  sinh: Steps,
  side_squared: Steps,
  gain: Steps,  // This is the run's.
  // The error grows by `slop`, and by `wobble` over the square of the least force that presses the
  // cable into the bend. That force is the tension plus `lightest`, and `worst` caps its term.
  slop: Steps,
  wobble: Steps,
  lightest: Steps,
  worst: Steps,
  dip: Steps,  // A cable that enters with less than this may go slack in the bend.
  // The error would be large for a slack cable at the foot of a shaft, which is common. But there,
  // any tension below `slack` leaves the bend as `rest`.
  slack: Steps,
  rest: Steps,
  // The tension in the bend may be up to `bump` more than at its exit, but only while below `calm`.
  bump: Steps,
  calm: Steps,
  reciprocal: Steps,  // This is of the bend's limit.
  ceiling: Steps,     // This is a little under that limit.
  fall: Steps,        // The most tension that a hanging cable can lose in the stretch.
  drain: Steps,       // A cable that enters with this much doesn't run away in the stretch.
  lift: Steps,        // Its tension then grows by at least this.
  // These have a bit for each stretch at which a pull can start.
  stops: [u16; table_size / sketch_size],
  foot_slack: F32,  // These two are for a load of 1.
  foot_rest: F32,
}

pub inline fn larger(a: F32, b: F32) -> F32 {
  if a > b { a } else { b }
}

pub inline fn smaller(a: F32, b: F32) -> F32 {
  if a < b { a } else { b }
}

pub inline fn Table.new(job: Job) -> Table {
  bend = Shape.bend(Bend { angle: 90, radius: 1.0, entry: -90, exit: 0 })
  foot =
    follow([bend], Cable { ..job.cable, weight: 1.0, back_tension: 0.0 }, job.friction_range().1)
  blank = [F32(0); table_size]
  Table {
    before: blank,
    after: blank,
    cosh: blank,
    sinh: blank,
    side_squared: blank,
    gain: blank,
    slop: blank,
    wobble: blank,
    lightest: blank,
    worst: blank,
    dip: blank,
    slack: blank,
    rest: blank,
    stops: [0; table_size / sketch_size],
    foot_slack: F32(0.999 * foot.feed),
    foot_rest: F32(foot.winch),
    bump: blank,
    calm: blank,
    reciprocal: blank,
    ceiling: blank,
    fall: blank,
    drain: blank,
    lift: blank,
  }
}

const radians_a_unit = F32(3.141_592_653_589_793 / 180_000.0)

// Takes thousandths of a degree, from -90 to 90 degrees, and is good to a few parts in 10 million.
inline fn sine(angle: F32) -> F32 {
  x = angle * radians_a_unit
  y = x * x
  x + x * y * (
    -1.0 / 6.0
      + y * (1.0 / 120.0 + y * (-1.0 / 5040.0 + y * (1.0 / 362_880.0 - y * (1.0 / 39_916_800.0))))
  )
}

// Returns e^x - 1, for an x from 0 to 3.5 pi. Near the top it's only good to a part in 100,000, but
// a bend's error bound grows by e^x there.
inline fn growth(x: F32) -> F32 {
  y = x * (1.0 / 16.0)
  a = y + y * y * (
    0.5 + y * (
      1.0 / 6.0 + y * (1.0 / 24.0 + y * (1.0 / 120.0 + y * (1.0 / 720.0 + y * (1.0 / 5040.0))))
    )
  )
  b = a * (a + 2.0)
  c = b * (b + 2.0)
  d = c * (c + 2.0)
  d * (d + 2.0)
}

// Fills in a few stretches from `at` on.
//
// Let I be `inward` times the load, as in forces.stet, and y the tension plus I. A bend's slices
// solve y' = friction * hypot(y - 2 I, side), with I held at its value in the middle of each. Here
// I is held at one mean value throughout, which is weighted so that the part of hypot that's linear
// in y - 2 I comes out right. The rest of hypot has a slope of at most 2, and at most side² / 2 p²
// at a p above 0. The two solutions' p differ by at most 2 D e^(friction * turn), where I is within
// D of its mean. So the error at the exit is at most that slope times `spread`.
pub simd fn Table.fill(edit self, job: Job, direction: Direction, passed: Size, at: Size) {
  require at + sketch_size <= table_size

  sketch = job.route.sketch(direction, passed)
  (slickest, roughest) = job.friction_range()
  (slick, friction, weight) = (F32(slickest), F32(roughest), F32(job.cable.weight))
  (max_tension, max_sidewall) = (F32(job.cable.max_tension), F32(job.cable.max_sidewall))
  (damping, calm) = (F32(roughest / (1.0 + roughest * roughest)), F32(1.03 / roughest + 1.05))
  (foot_slack, foot_rest, is_forward) = (@foot_slack, @foot_rest, direction is :forward)
  for k in 0..sketch_size {
    (angle, entry, exit) = (sketch.angles[k], sine(sketch.entries[k]), sine(sketch.exits[k]))
    (sin, cos) = (sine(smaller(angle, 180_000.0 - angle)), sine(90_000.0 - angle))
    load = weight * sketch.radii[k]
    cosecant = if sin > 0.0 { 1.0 / sin } else { 0.0 }
    inward = (exit - entry * cos) * cosecant
    tilt = entry * entry + inward * inward
    side_squared = larger(1.0 - tilt, 0.0) * load * load
    amplitude = tilt.sqrt() * load
    (first, last) = (inward * load, (inward * cos - entry * sin) * load)
    is_valley = (entry < 0.0) & (exit > 0.0)
    top = if is_valley { amplitude } else { larger(first, last) }
    bottom = if (entry > 0.0) & (exit < 0.0) { -amplitude } else { smaller(first, last) }

    wrap = friction * radians_a_unit * angle
    grown = growth(wrap)
    factor = grown + 1.0
    weighted =
      damping * ((exit * load - friction * last) - factor * (entry * load - friction * first))
    mean = smaller(larger(weighted / larger(grown, 1e-20), bottom), top)
    spread = 2.0 * larger(top - mean, mean - bottom) * wrap * factor

    // y only grows, so p is at least its start less 2 `top`. And with only the linear part, p over
    // e^(friction * turn) falls just where the conduit does, so it's least at an end or in a
    // valley.
    ends = larger(larger(first, mean), mean + (last - mean) / factor) + 0.01 * amplitude
    heaviest = if is_valley { top } else { smaller(ends, top) }

    // This bounds the rounding in `inward`, and in `1 - tilt`.
    blur = 2e-6 + 2e-6 * (entry.abs() + exit.abs()) * cosecant
    run_load = weight * sketch.lengths[k]
    run_sin = if is_forward { exit } else { entry }
    run_cos = sine(90_000.0 - (if is_forward { sketch.exits[k] } else { sketch.entries[k] }).abs())

    // The term in `amplitude` more than covers how far the slices are from a smooth bend.
    slop = load * (2e-5 + 3.0 * blur) + 1.5e-4 * amplitude + 3e-6 * run_load
    limit = if angle > 0.0 {
      smaller(max_sidewall * sketch.radii[k], max_tension)
    } else {
      max_tension
    }

    shrunk = grown / factor
    is_foot = (sketch.entries[k] == -90_000.0) & (sketch.exits[k] == 0.0)
    is_beyond = passed + k >= job.route.size()

    // Friction only adds to these, and a bend that never goes down takes nothing away.
    goes_down = (entry < 0.0) | (exit < 0.0)
    bend_drain = if goes_down { top - first + slop } else { 0.0 }
    bend_lift = if goes_down { first - last - slop } else { 0.0 }

    // A run that's too short for single precision can still slide.
    rate = run_sin + slick * run_cos - 3e-6
    run_lift = run_load * rate - (if rate < 0.0 { 1e-30 } else { 0.0 })

    @before[at + k] = first - 2.0 * mean
    @after[at + k] = 2.0 * mean - last
    @cosh[at + k] = 1.0 + 0.5 * grown * shrunk
    @sinh[at + k] = 0.5 * (grown + shrunk)
    @side_squared[at + k] = side_squared
    @gain[at + k] = if is_beyond { 1e18 } else { run_load * (run_sin + friction * run_cos) }
    @slop[at + k] = slop
    @wobble[at + k] =
      0.5 * spread * side_squared + (0.5 * spread + grown * load) * blur * load * load
    @lightest[at + k] = first - 2.0 * heaviest - slop
    @worst[at + k] = 2.0 * spread + grown * load * blur.sqrt()
    @dip[at + k] = top - first
    @slack[at + k] = if is_foot { foot_slack * load } else { -1e30 }
    @rest[at + k] = foot_rest * load
    @bump[at + k] = last - bottom
    @calm[at + k] = calm * load
    @reciprocal[at + k] = 1.0 / limit
    @ceiling[at + k] = 0.999 * limit
    @fall[at + k] = larger(top - first, last - bottom)
      + larger(-run_load * (run_sin + slick * run_cos), 0.0)
      + slop
    @drain[at + k] = if is_forward {
      larger(bend_drain, -(bend_lift + run_lift))
    } else {
      larger(bend_drain - run_lift, 0.0)
    }

    @lift[at + k] = bend_lift + run_lift
  }

  @stops[at / sketch_size] = sketch.stops
}
