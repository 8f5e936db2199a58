// Finds how far a pull can go from each place, in one direction.
//
// A SIMD lane starts at each of a row of joints, and marches a stretch at a time. It takes a bend
// in one step and in single precision, and carries a bound on how far that leaves it from the
// tension that lanes.stet would find. Nearly always, that's enough to tell whether the pull passes.
// The few lanes that come too near a limit to tell are marched again by lanes.stet, so the answer
// is its. The lanes leave the brake out, so brake.stet shortens the reach of a cable that may run
// away.
import masks
import parallel
import ./brake
import ./clearance { lane_of, rig_of, whole_course }
import ./floor { Board }
import ./job { Bend, Cable, Direction, Job, Shape }
import ./lanes { Probe, margin }
import ./profile { follow }
import ./route { Sketch, sketch_size }

// The pulls are too long, or too many are near a limit, for this to be quicker than lanes.stet.
pub data NotWorthIt {}

pub const longest = 240

// These are by the number of stretches before a pull's feed. `stretches` is the most that the pull
// can take, and 0 where none can start. Its strain is at most `strains` divided by `full_strain`.
pub data Reaches { stretches: List<u8>, strains: List<u16> }

// What the proof of the search takes from the scouts: no pull that clears the limits is longer than
// its reach, and there's no reach where no pull can start.
pub spec fn Reaches.are_right(self, job: Job, direction: Direction) -> Bool {
  board = Board { job, direction, refused: [] }
  (sections, rig) = (whole_course(job, direction), rig_of(job))
  @stretches.size >= board.size() and every start, reach in @stretches {
    if start > 0 and board.price(start) is none {
      reach == 0
    } else {
      start + reach >= board.size()
        or not lane_of(sections, direction, rig, start, 2 * (start + reach + 1)).is_alive
    }
  }
}

pub const full_strain = 65_000.0

const width = sketch_size
const block = 512        // This many lanes share one table of steps.
const share = 8 * block  // This many are one core's task.
const table_size = block + longest + 4 * width

type Row = [F32; width]
type Steps = [F32; table_size]

// What each stretch does to a tension, at the highest friction. The last three are at the lowest.
data Table {
  // The bend is taken as one slice, as in `Grip.leaving`.
  before: Steps,
  after: Steps,
  cosh: Steps,
  sinh: Steps,
  side_squared: Steps,
  gain: Steps,  // This is the run's.
  // The error grows by `slop`, and by `wobble` over the square of the least force that presses the
  // cable into the bend. That force is the tension plus `lightest`, and `worst` caps its term.
  slop: Steps,
  wobble: Steps,
  lightest: Steps,
  worst: Steps,
  dip: Steps,  // A cable that enters with less than this may go slack in the bend.
  // The error would be large for a slack cable at the foot of a shaft, which is common. But there,
  // any tension below `slack` leaves the bend as `rest`.
  slack: Steps,
  rest: Steps,
  // The tension in the bend may be up to `bump` more than at its exit, but only while below `calm`.
  bump: Steps,
  calm: Steps,
  reciprocal: Steps,  // This is of the bend's limit.
  ceiling: Steps,     // This is a little under that limit.
  fall: Steps,        // The most tension that a hanging cable can lose in the stretch.
  drain: Steps,       // A cable that enters with this much doesn't run away in the stretch.
  lift: Steps,        // Its tension then grows by at least this.
  // These have a bit for each stretch at which a pull can start.
  stops: [u16; table_size / width],
  foot_slack: F32,  // These two are for a load of 1.
  foot_rest: F32,
}

pub fn find(job: Job, direction: Direction) -> Reaches {
  tested claim if succeeds { result.are_right(job, direction) }

  size = job.route.size().round_up(2 * width)
  var stretches = List<u8>.filled(size, 0), strains = List<u16>.filled(size, 0)
  parallel.each_index(size.ceil_div(share), task => {
    edit some_stretches = stretches.chunk_up_to(task, share)
    edit some_strains = strains.chunk_up_to(task, share)
    doubts = scout(job, direction, task * share, edit some_stretches, edit some_strains)
    settle(
      job,
      direction,
      task * share,
      doubts.near_a_limit,
      edit some_stretches,
      edit some_strains,
    )
    for at in doubts.may_run_away {
      apply_brake(job, direction, task * share + at, edit some_stretches[at], edit some_strains[at])
    }
  })

  Reaches { stretches, strains }
}

// The starts for which the scouts' word isn't enough. None is in both lists.
data Doubts { near_a_limit: List<Size> = [], may_run_away: List<Size> = [] }

// Marches exactly from each of these starts.
fn settle(
  job: Job,
  direction: Direction,
  first: Size,
  doubts: [Size],
  edit stretches: [u8],
  edit strains: [u16],
) {
  var allowance = 256 + stretches.size / 2
  for at in doubts {
    var probe = Probe(job, direction, first + at), count = 0, strain = 0.0
    while probe.advance(job) is some(so_far) {
      (count, strain, allowance) = (count + 1, so_far, allowance - 1)
      if count > longest or allowance < 0 { fail NotWorthIt {} }
    }

    stretches[at] = u8(count)
    strains[at] = bound_on(strain)
  }
}

// Shortens a reach to what the pull can take with its brake set, and finds its strain there.
fn apply_brake(job: Job, direction: Direction, start: Size, edit stretches: u8, edit strain: u16) {
  reach = brake.furthest(0, stretches, count => {
    found = brake.strain(job, direction, start, 2 * (start + count)) else return false
    strain = bound_on(found)
    true
  })

  stretches = u8(reach)
}

fn bound_on(strain: F64) -> u16 {
  u16((strain * full_strain).to_int() else panic("a strain is below 1")) + 1
}

inline fn larger(a: F32, b: F32) -> F32 {
  if a > b { a } else { b }
}

inline fn smaller(a: F32, b: F32) -> F32 {
  if a < b { a } else { b }
}

// Fills in the pulls that start after `first` stretches and more, and returns those in doubt.
fn scout(
  job: Job,
  direction: Direction,
  first: Size,
  edit stretches: [u8],
  edit strains: [u16],
) -> Doubts {
  var doubts = Doubts {}, table = Table.new(job)
  for start in 0..stretches.size by block {
    var filled: Size = 0
    for at in 0..min(block, stretches.size - start) by 2 * width {
      edit counts = stretches[start + at..][..2 * width]
      edit bounds = strains[start + at..][..2 * width]

      // Most pulls are short, so the table is only filled far ahead once one has been too long.
      var unsure: (u32, u32)? = none
      for steps in [2 * width, longest] {
        while filled < at + steps + 2 * width {
          table.fill(job, direction, first + start + filled, filled)
          filled += width
        }

        unsure = march_rows(
          job,
          direction,
          table,
          at,
          min(filled - at - 2 * width, longest),
          edit counts,
          edit bounds,
        )
        if unsure is not none { break }
      }

      (near_a_limit, may_run_away) = unsure else fail NotWorthIt {}
      add_lanes(edit doubts.near_a_limit, start + at, near_a_limit)
      add_lanes(edit doubts.may_run_away, start + at, may_run_away & ~near_a_limit)
    }
  }

  doubts
}

inline fn add_lanes(edit starts: List<Size>, first: Size, set: u32) {
  var lanes = set
  while lanes != 0 {
    starts.push(first + lanes.trailing_zeros())
    lanes &= lanes - 1
  }
}

// Marches two rows of lanes, so that one's square roots needn't wait for the other's. Returns a bit
// for each lane that's near a limit and for each that may run away, or none if one is still passing
// after this many steps.
simd fn march_rows(
  job: Job,
  direction: Direction,
  table: Table,
  at: Size,
  steps: Size,
  edit stretches: [u8],
  edit strains: [u16],
) -> (u32, u32)? {
  require at + steps + 2 * width <= table_size,
    stretches.size == 2 * width,
    strains.size == 2 * width

  (near_stops, far_stops) = (table.stops[at / width], table.stops[at / width + 1])
  var near = Scouts(job), far = Scouts(job), marching = both(near_stops, far_stops), unsure: u32 = 0
  for step in at..at + steps {
    (near_passing, near_failing) = near.march(table, step, direction)
    (far_passing, far_failing) = far.march(table, step + width, direction)
    passing = both(near_passing, far_passing)
    unsure |= marching & ~(passing | both(near_failing, far_failing))
    marching &= passing
    if marching == 0 { break }
  }

  near.report(near_stops, edit stretches[..width], edit strains[..width])
  far.report(far_stops, edit stretches[width..], edit strains[width..])
  if marching != 0 { return none }
  (unsure, both(near.may_run_away() & near_stops, far.may_run_away() & far_stops))
}

inline fn both(near: u16, far: u16) -> u32 { u32(near) | (u32(far) << 16) }

// `error` bounds the error in `tension`, and `strain` is at least the true one. `high` and `slick`
// are at most what they are in lanes.stet. The first is the tension that a cable would have if it
// were braked as hard as the limits allow. The second is what it has at the lowest friction with no
// brake, and is negative if it may have run away.
data Scouts {
  tension: Row,
  error: Row,
  high: Row,
  slick: Row,
  strain: Row,
  most: Row,  // This is the same until the lane stops passing, and then infinite.
  count: Row,
  reciprocal: F32,  // This is of the tension limit.
}

inline fn Scouts.new(job: Job) -> Scouts {
  cable = job.cable
  Scouts {
    tension: [F32(cable.back_tension); width],
    error: [F32(cable.back_tension * 3e-7); width],
    high: [F32(cable.max_tension); width],
    slick: [F32(cable.back_tension); width],
    strain: [0.0; width],
    most: [F32(cable.back_tension / cable.max_tension * 1.000_001); width],
    count: [0.0; width],
    reciprocal: F32(1.0 / cable.max_tension),
  }
}

// Takes lane k through the stretch at `at + k`, and returns which lanes surely pass and which
// surely fail. A lane that has stopped passing may overflow, which mustn't revive it.
inline fn Scouts.march(edit self, table: Table, at: Size, direction: Direction) -> (u16, u16) {
  require at + width <= table_size

  var most = copy @most, least = [F32(0); width]
  for k in 0..width {
    @error[k] += table.slop[at + k]
    @high[k] = smaller(@high[k], table.ceiling[at + k]) - table.fall[at + k]
  }

  if direction is :backward { @take_run(table, at, edit most, edit least) }
  @take_bend(table, at, edit most, edit least)
  if direction is :forward { @take_run(table, at, edit most, edit least) }

  for k in 0..width {
    goes_on = (most[k] < F32(margin - 2e-6)) & (@high[k] > 0.0) & (@most[k] < 1.0)
    slick = 0.999_999 * @slick[k]
    next = if slick >= table.drain[at + k] { slick + table.lift[at + k] } else { -1.0 }
    @slick[k] = if goes_on { next } else { @slick[k] }
    @strain[k] = if goes_on { most[k] } else { @strain[k] }
    @count[k] = if goes_on { @count[k] + 1.0 } else { @count[k] }
    @most[k] = if goes_on { most[k] } else { F32.infinity() }
  }

  (masks.bitmask_x16(k => @most[k] < 1.0), masks.bitmask_x16(k => least[k] > 1.000_001))
}

inline fn Scouts.may_run_away(self) -> u16 { masks.bitmask_x16(k => not @slick[k] >= 0.0) }

// Only the lanes in `stops` are real pulls.
inline fn Scouts.report(self, stops: u16, edit stretches: [u8], edit strains: [u16]) {
  require stretches.size == width, strains.size == width

  for k in 0..width {
    count = u8(@count[k].to_int_clamped(0, 255))
    stretches[k] = if (u32(stops) & (u32(1) << k)) != 0 { count } else { 0 }
  }

  for k in 0..width {
    strains[k] = u16((@strain[k] * F32(full_strain)).to_int_clamped(0, 65_000)) + 1
  }
}

// `most` and `least` are bounds on the largest share of a limit.
inline fn Scouts.take_run(edit self, table: Table, at: Size, edit most: Row, edit least: Row) {
  require at + width <= table_size

  for k in 0..width {
    @tension[k] = larger(@tension[k] + table.gain[at + k], 0.0)
    most[k] = larger(most[k], (@tension[k] + @error[k]) * @reciprocal)
    least[k] = larger((@tension[k] - @error[k]) * @reciprocal, least[k])
  }
}

inline fn Scouts.take_bend(edit self, table: Table, at: Size, edit most: Row, edit least: Row) {
  require at + width <= table_size

  for k in 0..width {
    (entering, cosh, sinh) = (@tension[k], table.cosh[at + k], table.sinh[at + k])
    pressing = entering + table.before[at + k]
    on_wall = (pressing * pressing + table.side_squared[at + k]).sqrt()
    sliced = (cosh * pressing + table.after[at + k]) + sinh * on_wall

    lightest = larger(entering + table.lightest[at + k], 1e-15)
    bound = (cosh + sinh) * (larger(@error[k], table.dip[at + k] - entering) + 2e-6 * sliced.abs())
      + smaller(table.wobble[at + k] / (lightest * lightest), table.worst[at + k])

    is_slack = entering + @error[k] < table.slack[at + k]
    (rest, slop) = (table.rest[at + k], table.slop[at + k])
    (leaving, error) = (if is_slack { rest } else { sliced }, if is_slack { slop } else { bound })
    top = leaving + error
    peak = larger(smaller(top + table.bump[at + k], table.calm[at + k]), top)
    most[k] = larger(most[k], peak * table.reciprocal[at + k])
    least[k] = larger((leaving - error) * table.reciprocal[at + k], least[k])
    (@tension[k], @error[k]) = (leaving, error)
  }
}

inline fn Table.new(job: Job) -> Table {
  bend = Shape.bend(Bend { angle: 90, radius: 1.0, entry: -90, exit: 0 })
  foot =
    follow([bend], Cable { ..job.cable, weight: 1.0, back_tension: 0.0 }, job.friction_range().1)
  blank = [F32(0); table_size]
  Table {
    before: blank,
    after: blank,
    cosh: blank,
    sinh: blank,
    side_squared: blank,
    gain: blank,
    slop: blank,
    wobble: blank,
    lightest: blank,
    worst: blank,
    dip: blank,
    slack: blank,
    rest: blank,
    stops: [0; table_size / width],
    foot_slack: F32(0.999 * foot.feed),
    foot_rest: F32(foot.winch),
    bump: blank,
    calm: blank,
    reciprocal: blank,
    ceiling: blank,
    fall: blank,
    drain: blank,
    lift: blank,
  }
}

const radians_a_unit = F32(3.141_592_653_589_793 / 180_000.0)

// Takes thousandths of a degree, from -90 to 90 degrees, and is good to a few parts in 10 million.
inline fn sine(angle: F32) -> F32 {
  x = angle * radians_a_unit
  y = x * x
  x + x * y * (
    -1.0 / 6.0
      + y * (1.0 / 120.0 + y * (-1.0 / 5040.0 + y * (1.0 / 362_880.0 - y * (1.0 / 39_916_800.0))))
  )
}

// Returns e^x - 1, for an x from 0 to 3.5 pi. Near the top it's only good to a part in 100,000, but
// a bend's error bound grows by e^x there.
inline fn growth(x: F32) -> F32 {
  y = x * (1.0 / 16.0)
  a = y + y * y * (
    0.5 + y * (
      1.0 / 6.0 + y * (1.0 / 24.0 + y * (1.0 / 120.0 + y * (1.0 / 720.0 + y * (1.0 / 5040.0))))
    )
  )
  b = a * (a + 2.0)
  c = b * (b + 2.0)
  d = c * (c + 2.0)
  d * (d + 2.0)
}

// Fills in a few stretches from `at` on.
//
// Let I be `inward` times the load, as in forces.stet, and y the tension plus I. A bend's slices
// solve y' = friction * hypot(y - 2 I, side), with I held at its value in the middle of each. Here
// I is held at one mean value throughout, which is weighted so that the part of hypot that's linear
// in y - 2 I comes out right. The rest of hypot has a slope of at most 2, and at most side² / 2 p²
// at a p above 0. The two solutions' p differ by at most 2 D e^(friction * turn), where I is within
// D of its mean. So the error at the exit is at most that slope times `spread`.
simd fn Table.fill(edit self, job: Job, direction: Direction, passed: Size, at: Size) {
  require at + sketch_size <= table_size

  sketch = job.route.sketch(direction, passed)
  (slickest, roughest) = job.friction_range()
  (slick, friction, weight) = (F32(slickest), F32(roughest), F32(job.cable.weight))
  (max_tension, max_sidewall) = (F32(job.cable.max_tension), F32(job.cable.max_sidewall))
  (damping, calm) = (F32(roughest / (1.0 + roughest * roughest)), F32(1.03 / roughest + 1.05))
  (foot_slack, foot_rest, is_forward) = (@foot_slack, @foot_rest, direction is :forward)
  for k in 0..sketch_size {
    (angle, entry, exit) = (sketch.angles[k], sine(sketch.entries[k]), sine(sketch.exits[k]))
    (sin, cos) = (sine(smaller(angle, 180_000.0 - angle)), sine(90_000.0 - angle))
    load = weight * sketch.radii[k]
    cosecant = if sin > 0.0 { 1.0 / sin } else { 0.0 }
    inward = (exit - entry * cos) * cosecant
    tilt = entry * entry + inward * inward
    side_squared = larger(1.0 - tilt, 0.0) * load * load
    amplitude = tilt.sqrt() * load
    (first, last) = (inward * load, (inward * cos - entry * sin) * load)
    is_valley = (entry < 0.0) & (exit > 0.0)
    top = if is_valley { amplitude } else { larger(first, last) }
    bottom = if (entry > 0.0) & (exit < 0.0) { -amplitude } else { smaller(first, last) }

    wrap = friction * radians_a_unit * angle
    grown = growth(wrap)
    factor = grown + 1.0
    weighted =
      damping * ((exit * load - friction * last) - factor * (entry * load - friction * first))
    mean = smaller(larger(weighted / larger(grown, 1e-20), bottom), top)
    spread = 2.0 * larger(top - mean, mean - bottom) * wrap * factor

    // y only grows, so p is at least its start less 2 `top`. And with only the linear part, p over
    // e^(friction * turn) falls just where the conduit does, so it's least at an end or in a
    // valley.
    ends = larger(larger(first, mean), mean + (last - mean) / factor) + 0.01 * amplitude
    heaviest = if is_valley { top } else { smaller(ends, top) }

    // This bounds the rounding in `inward`, and in `1 - tilt`.
    blur = 2e-6 + 2e-6 * (entry.abs() + exit.abs()) * cosecant
    run_load = weight * sketch.lengths[k]
    run_sin = if is_forward { exit } else { entry }
    run_cos = sine(90_000.0 - (if is_forward { sketch.exits[k] } else { sketch.entries[k] }).abs())

    // The term in `amplitude` more than covers how far the slices are from a smooth bend.
    slop = load * (2e-5 + 3.0 * blur) + 1.5e-4 * amplitude + 3e-6 * run_load
    limit = if angle > 0.0 {
      smaller(max_sidewall * sketch.radii[k], max_tension)
    } else {
      max_tension
    }

    shrunk = grown / factor
    is_foot = (sketch.entries[k] == -90_000.0) & (sketch.exits[k] == 0.0)
    is_beyond = passed + k >= job.route.size()

    // Friction only adds to these, and a bend that never goes down takes nothing away.
    goes_down = (entry < 0.0) | (exit < 0.0)
    bend_drain = if goes_down { top - first + slop } else { 0.0 }
    bend_lift = if goes_down { first - last - slop } else { 0.0 }

    // A run that's too short for single precision can still slide.
    rate = run_sin + slick * run_cos - 3e-6
    run_lift = run_load * rate - (if rate < 0.0 { 1e-30 } else { 0.0 })

    @before[at + k] = first - 2.0 * mean
    @after[at + k] = 2.0 * mean - last
    @cosh[at + k] = 1.0 + 0.5 * grown * shrunk
    @sinh[at + k] = 0.5 * (grown + shrunk)
    @side_squared[at + k] = side_squared
    @gain[at + k] = if is_beyond { 1e18 } else { run_load * (run_sin + friction * run_cos) }
    @slop[at + k] = slop
    @wobble[at + k] =
      0.5 * spread * side_squared + (0.5 * spread + grown * load) * blur * load * load
    @lightest[at + k] = first - 2.0 * heaviest - slop
    @worst[at + k] = 2.0 * spread + grown * load * blur.sqrt()
    @dip[at + k] = top - first
    @slack[at + k] = if is_foot { foot_slack * load } else { -1e30 }
    @rest[at + k] = foot_rest * load
    @bump[at + k] = last - bottom
    @calm[at + k] = calm * load
    @reciprocal[at + k] = 1.0 / limit
    @ceiling[at + k] = 0.999 * limit
    @fall[at + k] = larger(top - first, last - bottom)
      + larger(-run_load * (run_sin + slick * run_cos), 0.0)
      + slop
    @drain[at + k] = if is_forward {
      larger(bend_drain, -(bend_lift + run_lift))
    } else {
      larger(bend_drain - run_lift, 0.0)
    }

    @lift[at + k] = bend_lift + run_lift
  }

  @stops[at / width] = sketch.stops
}
