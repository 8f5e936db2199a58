// Finds how far a pull can go from each place, in one direction.
//
// A scout is a SIMD lane. One starts at each of a row of joints, and marches a stretch at a time.
// It takes a bend in one step and in single precision, and carries a bound on how far that leaves
// it from the tension that lanes.stet would find. Nearly always, that's enough to tell whether the
// pull passes. The few lanes that come too near a limit to tell are marched again by lanes.stet, so
// the answer is its. The scouts leave the brake out, so where a cable may run away, its reach is
// then shortened to what brake.stet passes.
import masks
import parallel
import ./brake
import ./clearance { lane_of, rig_of, whole_course }
import ./floor { Board }
import ./job { Direction, Job }
import ./lanes { Probe, margin }
import ./route { sketch_size }
import ./scout_table { Table, larger, smaller, table_size }

// The pulls are too long, or too many are near a limit, for this to be quicker than lanes.stet.
pub data NotWorthIt {}

pub const longest = 240

// These are by the number of stretches before a pull's feed. `stretches` is the most that the pull
// can take, and 0 where none can start. Its strain is at most `strains` divided by `full_strain`.
pub data Reaches { stretches: List<u8>, strains: List<u16> }

// What the proof of the search takes from the scouts: no pull that clears the limits is longer than
// its reach, and there's no reach where no pull can start.
pub spec fn Reaches.are_right(self, job: Job, direction: Direction) -> Bool {
  board = Board { job, direction, refused: [] }
  (sections, rig) = (whole_course(job, direction), rig_of(job))
  @stretches.size >= board.size() and every start, reach in @stretches {
    if start > 0 and board.price(start) is none {
      reach == 0
    } else {
      start + reach >= board.size()
        or not lane_of(sections, direction, rig, start, 2 * (start + reach + 1)).is_alive
    }
  }
}

pub const full_strain = 65_000.0

const width = sketch_size
pub const block = 512    // This many lanes share one table of steps.
const share = 8 * block  // This many are one core's task.

type Row = [F32; width]

pub fn find(job: Job, direction: Direction) -> Reaches {
  tested claim if succeeds { result.are_right(job, direction) }

  size = job.route.size().round_up(2 * width)
  var stretches = List<u8>.filled(size, 0), strains = List<u16>.filled(size, 0)
  parallel.each_index(size.ceil_div(share), task => {
    edit some_stretches = stretches.chunk_up_to(task, share)
    edit some_strains = strains.chunk_up_to(task, share)
    doubts = scout(job, direction, task * share, edit some_stretches, edit some_strains)
    settle(
      job,
      direction,
      task * share,
      doubts.near_a_limit,
      edit some_stretches,
      edit some_strains,
    )
    for at in doubts.may_run_away {
      apply_brake(job, direction, task * share + at, edit some_stretches[at], edit some_strains[at])
    }
  })

  Reaches { stretches, strains }
}

// The starts for which the scouts' word isn't enough. None is in both lists.
data Doubts { near_a_limit: List<Size> = [], may_run_away: List<Size> = [] }

// Marches exactly from each of these starts.
//
// It gives up if that would take many steps, since marching every setup side by side takes only one
// for each stretch, and gives the same outcome. So the budget affects only speed. It's a step for
// every other stretch, and 256 more so that even a short route can settle one pull of the
// `longest`. Those sizes are by trial.
fn settle(
  job: Job,
  direction: Direction,
  first: Size,
  doubts: [Size],
  edit stretches: [u8],
  edit strains: [u16],
) {
  var allowance = 256 + stretches.size / 2
  for at in doubts {
    var probe = Probe(job, direction, first + at), count = 0, strain = 0.0
    while probe.advance(job) is some(so_far) {
      (count, strain, allowance) = (count + 1, so_far, allowance - 1)
      if count > longest or allowance < 0 { fail NotWorthIt {} }
    }

    stretches[at] = u8(count)
    strains[at] = bound_on(strain)
  }
}

// Shortens a reach to what the pull can take with its brake set, and finds its strain there.
fn apply_brake(job: Job, direction: Direction, start: Size, edit stretches: u8, edit strain: u16) {
  reach = brake.furthest(0, stretches, count => {
    found = brake.strain(job, direction, start, 2 * (start + count)) else return false
    strain = bound_on(found)
    true
  })

  stretches = u8(reach)
}

fn bound_on(strain: F64) -> u16 {
  u16((strain * full_strain).to_int() else panic("a strain is below 1")) + 1
}

// Fills in the pulls that start after `first` stretches and more, and returns those in doubt.
fn scout(
  job: Job,
  direction: Direction,
  first: Size,
  edit stretches: [u8],
  edit strains: [u16],
) -> Doubts {
  var doubts = Doubts {}, table = Table.new(job)
  for start in 0..stretches.size by block {
    var filled: Size = 0
    for at in 0..min(block, stretches.size - start) by 2 * width {
      edit counts = stretches[start + at..][..2 * width]
      edit bounds = strains[start + at..][..2 * width]

      // Most pulls are short, so the table is only filled far ahead once one has been too long.
      var unsure: (u32, u32)? = none
      for steps in [2 * width, longest] {
        while filled < at + steps + 2 * width {
          table.fill(job, direction, first + start + filled, filled)
          filled += width
        }

        unsure = march_rows(
          job,
          direction,
          table,
          at,
          min(filled - at - 2 * width, longest),
          edit counts,
          edit bounds,
        )
        if unsure is not none { break }
      }

      (near_a_limit, may_run_away) = unsure else fail NotWorthIt {}
      add_lanes(edit doubts.near_a_limit, start + at, near_a_limit)
      add_lanes(edit doubts.may_run_away, start + at, may_run_away & ~near_a_limit)
    }
  }

  doubts
}

inline fn add_lanes(edit starts: List<Size>, first: Size, set: u32) {
  var lanes = set
  while lanes != 0 {
    starts.push(first + lanes.trailing_zeros())
    lanes &= lanes - 1
  }
}

// Marches two rows of lanes, so that one's square roots needn't wait for the other's. Returns a bit
// for each lane that's near a limit and for each that may run away, or none if one is still passing
// after this many steps.
simd fn march_rows(
  job: Job,
  direction: Direction,
  table: Table,
  at: Size,
  steps: Size,
  edit stretches: [u8],
  edit strains: [u16],
) -> (u32, u32)? {
  require at + steps + 2 * width <= table_size,
    stretches.size == 2 * width,
    strains.size == 2 * width

  (near_stops, far_stops) = (table.stops[at / width], table.stops[at / width + 1])
  var near = Scouts(job), far = Scouts(job), marching = both(near_stops, far_stops), unsure: u32 = 0
  for step in at..at + steps {
    (near_passing, near_failing) = near.march(table, step, direction)
    (far_passing, far_failing) = far.march(table, step + width, direction)
    passing = both(near_passing, far_passing)
    unsure |= marching & ~(passing | both(near_failing, far_failing))
    marching &= passing
    if marching == 0 { break }
  }

  near.report(near_stops, edit stretches[..width], edit strains[..width])
  far.report(far_stops, edit stretches[width..], edit strains[width..])
  if marching != 0 { return none }
  (unsure, both(near.may_run_away() & near_stops, far.may_run_away() & far_stops))
}

inline fn both(near: u16, far: u16) -> u32 { u32(near) | (u32(far) << 16) }

// `error` bounds the error in `tension`, and `strain` is at least the true one. `high` and `slick`
// are at most what they are in lanes.stet. The first is the tension that a cable would have if it
// were braked as hard as the limits allow. The second is what it has at the lowest friction with no
// brake, and is negative if it may have run away.
data Scouts {
  tension: Row,
  error: Row,
  high: Row,
  slick: Row,
  strain: Row,
  most: Row,  // This is the same until the lane stops passing, and then infinite.
  count: Row,
  reciprocal: F32,  // This is of the tension limit.
}

// Each of the scouts' figures that's a few millionths or less allows for rounding to single
// precision, which is up to 6e-8 in each operation. Their sizes are by trial, as in
// scout_table.stet.
inline fn Scouts.new(job: Job) -> Scouts {
  cable = job.cable
  Scouts {
    tension: [F32(cable.back_tension); width],
    error: [F32(cable.back_tension * 3e-7); width],
    high: [F32(cable.max_tension); width],
    slick: [F32(cable.back_tension); width],
    strain: [0.0; width],
    most: [F32(cable.back_tension / cable.max_tension * 1.000_001); width],
    count: [0.0; width],
    reciprocal: F32(1.0 / cable.max_tension),
  }
}

// Takes lane k through the stretch at `at + k`, and returns which lanes surely pass and which
// surely fail. A lane that has stopped passing may overflow, which mustn't revive it.
inline fn Scouts.march(edit self, table: Table, at: Size, direction: Direction) -> (u16, u16) {
  require at + width <= table_size

  var most = copy @most, least = [F32(0); width]
  for k in 0..width {
    @error[k] += table.slop[at + k]
    @high[k] = smaller(@high[k], table.ceiling[at + k]) - table.fall[at + k]
  }

  if direction is :backward { @take_run(table, at, edit most, edit least) }
  @take_bend(table, at, edit most, edit least)
  if direction is :forward { @take_run(table, at, edit most, edit least) }

  for k in 0..width {
    goes_on = (most[k] < F32(margin - 2e-6)) & (@high[k] > 0.0) & (@most[k] < 1.0)
    slick = 0.999_999 * @slick[k]
    next = if slick >= table.drain[at + k] { slick + table.lift[at + k] } else { -1.0 }
    @slick[k] = if goes_on { next } else { @slick[k] }
    @strain[k] = if goes_on { most[k] } else { @strain[k] }
    @count[k] = if goes_on { @count[k] + 1.0 } else { @count[k] }
    @most[k] = if goes_on { most[k] } else { F32.infinity() }
  }

  (masks.bitmask_x16(k => @most[k] < 1.0), masks.bitmask_x16(k => least[k] > 1.000_001))
}

inline fn Scouts.may_run_away(self) -> u16 { masks.bitmask_x16(k => not @slick[k] >= 0.0) }

// Only the lanes in `stops` are real pulls.
inline fn Scouts.report(self, stops: u16, edit stretches: [u8], edit strains: [u16]) {
  require stretches.size == width, strains.size == width

  for k in 0..width {
    count = u8(@count[k].to_int_clamped(0, 255))
    stretches[k] = if (u32(stops) & (u32(1) << k)) != 0 { count } else { 0 }
  }

  for k in 0..width {
    strains[k] = u16((@strain[k] * F32(full_strain)).to_int_clamped(0, 65_000)) + 1
  }
}

// `most` and `least` are bounds on the largest share of a limit.
inline fn Scouts.take_run(edit self, table: Table, at: Size, edit most: Row, edit least: Row) {
  require at + width <= table_size

  for k in 0..width {
    @tension[k] = larger(@tension[k] + table.gain[at + k], 0.0)
    most[k] = larger(most[k], (@tension[k] + @error[k]) * @reciprocal)
    least[k] = larger((@tension[k] - @error[k]) * @reciprocal, least[k])
  }
}

inline fn Scouts.take_bend(edit self, table: Table, at: Size, edit most: Row, edit least: Row) {
  require at + width <= table_size

  for k in 0..width {
    (entering, cosh, sinh) = (@tension[k], table.cosh[at + k], table.sinh[at + k])
    pressing = entering + table.before[at + k]
    on_wall = (pressing * pressing + table.side_squared[at + k]).sqrt()
    sliced = (cosh * pressing + table.after[at + k]) + sinh * on_wall

    lightest = larger(entering + table.lightest[at + k], 1e-15)
    bound = (cosh + sinh) * (larger(@error[k], table.dip[at + k] - entering) + 2e-6 * sliced.abs())
      + smaller(table.wobble[at + k] / (lightest * lightest), table.worst[at + k])

    is_slack = entering + @error[k] < table.slack[at + k]
    (rest, slop) = (table.rest[at + k], table.slop[at + k])
    (leaving, error) = (if is_slack { rest } else { sliced }, if is_slack { slop } else { bound })
    top = leaving + error
    peak = larger(smaller(top + table.bump[at + k], table.calm[at + k]), top)
    most[k] = larger(most[k], peak * table.reciprocal[at + k])
    least[k] = larger((leaving - error) * table.reciprocal[at + k], least[k])
    (@tension[k], @error[k]) = (leaving, error)
  }
}
