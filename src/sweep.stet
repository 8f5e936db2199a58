// Works out the tensions of many pulls, with a lane for each of up to 16 frictions.
//
// Each lane does just the arithmetic of `profile.follow`, in the same order, so it gets the same
// bits. Nearly all of the time goes to the slices of sloping bends, where each square root has to
// wait for the one before. So several pulls are under way at once, each on a track of its own, and
// they take their slices in turn.
import masks
import ./forces { Arc, widest_slice }
import ./job { Degrees, Direction, Friction, Job, radians }
import ./setup { Pull }

pub const width = 16
pub const most_pulls = 512
const tracks = 8

type Row = [F64; width]
type Track = Int where 0 <= it < tracks

pub data OverLimit { pull: Pull }

// The hardest that the cable is pressed on a bend's wall, as a force for each unit of length.
pub data Crush { pull: Pull, stretch: Int, friction: F64, sidewall: F64 }

// A tie goes to the pull that's first in the job file, the lower friction, and the bend met first.
pub fn Crush.beats(self, other: Crush?) -> Bool {
  rival = other else return true
  @order() < rival.order()
}

fn Crush.order(self) -> (F64, Int, F64, Int) {
  (
    -@sidewall,
    @pull.start,
    @friction,
    if @pull.direction is :forward { @stretch } else { -@stretch },
  )
}

// Where a pull's tensions start, each with one for every friction. Most pulls need no braking, and
// are tightest at the winch, so equal rows are kept only once. The row at 0 is the back tension,
// and `feed` is another only if the cable needs braking.
pub data Rows { feed: u16, winch: u16, highest: u16 }

pub data Readings { lanes: Size, tensions: List<F64>, rows: List<Rows>, crush: Crush? = none }

// What all bends of one angle have in common, if they're all level or all not.
data Grips {
  key: u32,  // Twice the angle in thousandths of a degree, plus 1 if the bend is level.
  slices: Int,
  angle: F64,
  cos: F64,
  sin: F64,
  half_cos: F64,  // These two are of half a slice.
  half_sin: F64,
  cosh: Row,
  sinh: Row,
}

const cache_bits = 7

// How far one pull has come.
data Progress {
  pull: Int? = none,
  run: Int = 0,   // The stretch of the next run. That's before the pull's start if a bend is first.
  bend: Int = 0,  // The stretch of the latest bend.
  radius: F64 = 0.0,
  slope: Int = 0,
  sin: F64 = 0.0,
  cos: F64 = 1.0,
  // The first and the last section in which the cable may have gone slack.
  slack: (Int, Int)? = none,
}

// All but the last few fields are by track.
type Sweep {
  tension: [Row; tracks] = [[0.0; width]; tracks],
  peak: [Row; tracks] = [[0.0; width]; tracks],     // In the latest bend.
  highest: [Row; tracks] = [[0.0; width]; tracks],  // In the whole pull.
  cosh: [Row; tracks] = [[0.0; width]; tracks],
  sinh: [Row; tracks] = [[0.0; width]; tracks],
  rise: [F64; tracks] = [0.0; tracks],
  inward: [F64; tracks] = [0.0; tracks],
  half_cos: [F64; tracks] = [0.0; tracks],
  half_sin: [F64; tracks] = [0.0; tracks],
  side_squared: [F64; tracks] = [0.0; tracks],
  slices_left: [Int; tracks] = [0; tracks],
  progress: [Progress; tracks] = [Progress {}; tracks],
  frictions: Row,  // Spare lanes repeat the last friction.
  lanes: Int,
  cache: List<Grips>,
  cached: [u8; 1 << cache_bits] = [0; 1 << cache_bits],  // One more than a position in `cache`.
  started: Int = 0,
  notable: F64 = 0.0,  // A sidewall pressure below this is within the limit, and isn't the most.
  readings: Readings,
}

// Fails if any of the pulls reaches a limit at any of the frictions.
pub simd fn measure(job: Job, pulls: [Pull], frictions: [Friction]) -> Readings {
  require 0 < frictions.size <= width, pulls.size <= most_pulls

  var sweep = Sweep(job, pulls.size, frictions)

  // These have a bit for each track that's in a bend. An upright bend needs no square root.
  var tilted: u32 = 0, upright: u32 = 0, waiting: u32 = (1 << tracks) - 1
  loop {
    while waiting != 0 {
      track = Track(waiting.trailing_zeros())
      waiting &= waiting - 1
      if not sweep.reach_bend(job, pulls, track) { continue }
      bit = u32(1) << track
      is_upright = sweep.side_squared[track] == 0.0
      tilted |= if is_upright { 0 } else { bit }
      upright |= if is_upright { bit } else { 0 }
    }

    if (tilted | upright) == 0 { return take sweep.readings }
    waiting = sweep.take_slices(tilted, upright)
    tilted &= ~waiting
    upright &= ~waiting

    var finished = waiting
    while finished != 0 {
      track = Track(finished.trailing_zeros())
      finished &= finished - 1
      sweep.leave_bend(job, pulls, track, copy sweep.peak[track])
    }
  }
}

fn Sweep.new(job: Job, pulls: Size, frictions: [Friction]) -> Sweep {
  var row = [0.0; width], tensions = List<F64>()
  for k in 0..width { row[k] = frictions[min(k, frictions.size - 1)] }
  tensions.reserve_exact((3 * pulls + 1) * frictions.size)
  tensions.grow_by(frictions.size, job.cable.back_tension)
  Sweep {
    frictions: row,
    lanes: frictions.size,
    cache: [],
    readings: Readings {
      lanes: frictions.size,
      tensions,
      rows: List.filled(pulls, Rows { feed: 0, winch: 0, highest: 0 }),
    },
  }
}

// Takes a track to the start of its next sloping bend, in this pull or a later one. Returns false
// if there are no more.
inline fn Sweep.reach_bend(edit self, job: Job, pulls: [Pull], track: Track) -> Bool {
  route = job.route
  loop {
    if @progress[track].pull is none and not @start_pull(job, pulls, track) { return false }
    pull = pulls[@progress[track].pull else panic("it has just started")]
    is_forward = pull.direction is :forward
    sign = if is_forward { 1 } else { -1 }
    loop {
      run = @progress[track].run
      if pull.start <= run < pull.end { @take_run(job, track, run, sign * route.slopes[run]) }
      bend = run + Int(is_forward)
      if not pull.start <= bend < pull.end { break }

      @progress[track].run = run + sign
      if route.angles[bend] == 0 { continue }

      @progress[track].bend = bend
      @progress[track].radius = route.radius(bend)
      if (route.slopes[bend - 1] | route.slopes[bend]) == 0 {
        @leave_bend(job, pulls, track, @take_level_bend(job, track))
      } else {
        entry = sign * route.slopes[bend - Int(is_forward)]
        @enter_bend(job, track, entry, sign * route.slopes[run + sign])
        return true
      }
    }

    @finish_pull(job, pull, track)
  }
}

inline fn Sweep.start_pull(edit self, job: Job, pulls: [Pull], track: Track) -> Bool {
  pull = pulls.get(@started) else return false
  run = if pull.direction is :forward { pull.start - 1 } else { pull.end - 1 }
  @progress[track] = Progress { pull: @started, run }
  @tension[track] = [job.cable.back_tension; width]
  @highest[track] = [job.cable.back_tension; width]
  @started += 1
  true
}

inline fn Progress.face(edit self, slope: Int) {
  if slope == @slope { return }
  angle = radians(Degrees.units(slope))
  @slope = slope
  (@sin, @cos) = if slope == 0 { (0.0, 1.0) } else { (angle.sin(), angle.cos()) }
}

inline fn Progress.note_slack(edit self, section: Int) {
  @slack = (@slack?.0 else section, section)
}

inline fn larger(a: F64, b: F64) -> F64 {
  if a > b { a } else { b }
}

inline fn reaches(row: Row, level: F64) -> Bool { masks.bitmask_x16(k => row[k] >= level) != 0 }

// Below this, rounding could decide whether the cable is pulled or held back.
inline fn is_slack(job: Job, row: Row, fall: F64) -> Bool {
  level = fall + 1e-9 * job.cable.max_tension
  masks.bitmask_x16(k => row[k] <= level) != 0
}

inline fn Sweep.take_run(edit self, job: Job, track: Track, stretch: Int, slope: Int) {
  edit progress = @progress[track]
  progress.face(slope)
  load = job.cable.weight * job.route.run_length(stretch)
  (sin, cos, frictions) = (progress.sin, progress.cos, @frictions)
  var tension = @tension[track], highest = @highest[track]
  for k in 0..width {
    tension[k] = larger(tension[k] + load * (sin + frictions[k] * cos), 0.0)
    highest[k] = larger(tension[k], highest[k])
  }

  @tension[track] = tension
  @highest[track] = highest
  if (slope < 0) & is_slack(job, tension, 0.0) { progress.note_slack(2 * stretch + 1) }
}

// Returns where the cache has a bend of this angle.
inline fn Sweep.grips(edit self, angle: u32, is_level: Bool) -> Int {
  key = 2 * angle + u32(is_level)
  slot = Int((key *% 0x9e37_79b1) >> (32 - cache_bits))
  at = Int(@cached[slot]) - 1
  if at >= 0 and @cache[at].key == key { return at }

  fresh = Grips(key, @frictions[..@lanes])
  if at >= 0 {
    @cache[at] = fresh
    return at
  }

  @cache.push(fresh)
  @cached[slot] = u8(@cache.size)
  @cache.size - 1
}

fn Grips.new(key: u32, frictions: [F64]) -> Grips {
  degrees = Degrees.units(key / 2)
  angle = radians(degrees)
  slices = if key % 2 == 1 { 1 } else { degrees.units.ceil_div(widest_slice.units) }
  slice = angle / F64(slices)
  var cosh = [0.0; width], sinh = [0.0; width]
  for k, friction in frictions {
    (cosh[k], sinh[k]) = ((friction * slice).cosh(), (friction * slice).sinh())
  }

  for k in frictions.size..width { (cosh[k], sinh[k]) = (cosh[k - 1], sinh[k - 1]) }
  Grips {
    key,
    slices,
    angle,
    cos: angle.cos(),
    sin: angle.sin(),
    half_cos: (slice / 2.0).cos(),
    half_sin: (slice / 2.0).sin(),
    cosh,
    sinh,
  }
}

// Returns the highest tension in the bend.
inline fn Sweep.take_level_bend(edit self, job: Job, track: Track) -> Row {
  at = @grips(job.route.angles[@progress[track].bend], true)
  (cosh, sinh) = (@cache[at].cosh, @cache[at].sinh)
  load = job.cable.weight * @progress[track].radius
  var tension = @tension[track]
  for k in 0..width {
    tension[k] = cosh[k] * tension[k] + sinh[k] * (tension[k] * tension[k] + load * load).sqrt()
  }

  @tension[track] = tension
  tension
}

inline fn Sweep.enter_bend(edit self, job: Job, track: Track, entry: Int, exit: Int) {
  angle = job.route.angles[@progress[track].bend]
  at = @grips(angle, false)
  grips = @cache[at]
  edit progress = @progress[track]
  progress.face(entry)
  rise = progress.sin
  progress.face(exit)
  inward = if angle == 180_000 { 0.0 } else { (progress.sin - rise * grips.cos) / grips.sin }
  load = job.cable.weight * progress.radius

  @rise[track] = rise * load
  @inward[track] = inward * load
  @side_squared[track] = larger(1.0 - rise * rise - inward * inward, 0.0) * load * load
  @half_cos[track] = grips.half_cos
  @half_sin[track] = grips.half_sin
  @slices_left[track] = grips.slices
  @cosh[track] = grips.cosh
  @sinh[track] = grips.sinh
  @peak[track] = @tension[track]

  // The cable can't lose more tension in a bend than the weight of what's in it.
  if is_slack(job, @tension[track], 1.001 * load * grips.angle) {
    progress.note_slack(2 * progress.bend)
  }
}

// Takes slices on these tracks until some of them reach the ends of their bends, and returns those.
inline fn Sweep.take_slices(edit self, tilted: u32, upright: u32) -> u32 {
  var rise = @rise, inward = @inward, before = [0.0; tracks], after = [0.0; tracks]
  var left = @slices_left
  (cos, sin) = (@half_cos, @half_sin)
  loop {
    var finished: u32 = 0
    for k in 0..tracks {
      middle_rise = rise[k] * cos[k] + inward[k] * sin[k]
      middle = inward[k] * cos[k] - rise[k] * sin[k]
      end = middle * cos[k] - middle_rise * sin[k]
      before[k] = inward[k] - 2.0 * middle
      after[k] = 2.0 * middle - end
      rise[k] = middle_rise * cos[k] + middle * sin[k]
      inward[k] = end
      left[k] -%= 1
    }

    for k in 0..tracks {
      finished |= if left[k] == 0 { u32(1) << k } else { 0 }
    }

    var rest = tilted
    while rest != 0 {
      track = Track(rest.trailing_zeros())
      rest &= rest - 1
      side_squared = @side_squared[track]
      @take_slice(track, before[track], after[track], part => (part * part + side_squared).sqrt())
    }

    rest = upright
    while rest != 0 {
      track = Track(rest.trailing_zeros())
      rest &= rest - 1
      @take_slice(track, before[track], after[track], part => part.abs())
    }

    if finished != 0 {
      (@rise, @inward, @slices_left) = (rise, inward, left)
      return finished
    }
  }
}

// `on_wall` adds the cable's sideways weight to the force that presses it toward the bend's center.
inline fn Sweep.take_slice(
  edit self,
  track: Track,
  before: F64,
  after: F64,
  on_wall: fn(F64) -> F64,
) {
  var tension = @tension[track], peak = @peak[track]
  (cosh, sinh) = (@cosh[track], @sinh[track])
  for k in 0..width {
    pressing = tension[k] + before
    tension[k] = larger(cosh[k] * pressing + sinh[k] * on_wall(pressing) + after, 0.0)
    peak[k] = larger(tension[k], peak[k])
  }

  @tension[track] = tension
  @peak[track] = peak
}

inline fn Sweep.leave_bend(edit self, job: Job, pulls: [Pull], track: Track, peak: Row) {
  var highest = @highest[track]
  for k in 0..width { highest[k] = larger(peak[k], highest[k]) }
  @highest[track] = highest
  if reaches(peak, @notable * @progress[track].radius) {
    pull = pulls[@progress[track].pull else panic("a bend is in a pull")]
    @check_bend(job, pull, @progress[track].bend, peak)
  }
}

fn Sweep.check_bend(edit self, job: Job, pull: Pull, stretch: Int, peak: Row) {
  radius = job.route.radius(stretch)
  for k in 0..@lanes {
    if not peak[k] < job.cable.max_sidewall * radius { fail OverLimit { pull } }
    sidewall = peak[k] / radius
    if sidewall < @notable { continue }

    crush = Crush { pull, stretch, friction: @frictions[k], sidewall }
    if crush.beats(@readings.crush) {
      @readings.crush = crush
      @notable = min(sidewall, job.cable.max_sidewall) * (1.0 - 1e-12)
    }
  }
}

inline fn Sweep.finish_pull(edit self, job: Job, pull: Pull, track: Track) {
  number = @progress[track].pull.take() else panic("it was started")
  var feed: u16 = 0
  if @progress[track].slack is some((first, last)) {
    var held = @hold_back(job, pull, track, first, last)
    if masks.bitmask_x16(k => held[k] > job.cable.back_tension) != 0 {
      for k in 0..width { held[k] = larger(held[k], job.cable.back_tension) }
      feed = @keep(held)
    }
  }

  (tension, highest) = (@tension[track], @highest[track])
  if reaches(highest, job.cable.max_tension) { fail OverLimit { pull } }
  winch = @keep(tension)
  differs = masks.bitmask_x16(k => highest[k] != tension[k]) != 0
  @readings.rows[number] = Rows {
    feed,
    winch,
    highest: if differs { @keep(highest) } else { winch },
  }
}

inline fn Sweep.keep(edit self, row: Row) -> u16 {
  at = u16(@readings.tensions.size)
  @readings.tensions.extend(row[..@lanes])
  at
}

// Follows the tension that holds the cable back, from the last section where it may be slack toward
// the feed, and returns it there. Elsewhere it's less than the tension that's pulled through.
simd fn Sweep.hold_back(
  edit self,
  job: Job,
  pull: Pull,
  track: Track,
  first: Int,
  last: Int,
) -> Row {
  step = if pull.direction is :forward { -1 } else { 1 }
  var held = [0.0; width], section = last, has_passed_first = false
  while 2 * pull.start <= section < 2 * pull.end {
    var peak = copy held
    match job.route.shape(section).facing(pull.direction) {
      :run(run) => if run.length > 0.0 {
        var lean = Progress {}
        lean.face(run.slope.units)
        (load, frictions) = (job.cable.weight * run.length, @frictions)
        for k in 0..width {
          held[k] = larger(held[k] - load * (lean.sin + frictions[k] * lean.cos), 0.0)
          peak[k] = larger(held[k], peak[k])
        }
      }
      :bend(bend) => {
        arc = Arc(bend, job.cable)
        at = @grips(u32(bend.angle.units), bend.entry == 0 and bend.exit == 0)
        (cosh, sinh) = (@cache[at].cosh, @cache[at].sinh)
        for slice in reverse arc.slices {
          var pressing = [0.0; width], on_wall = [0.0; width]
          for k in 0..width { pressing[k] = held[k] - slice.after }
          if arc.side_squared == 0.0 {
            for k in 0..width { on_wall[k] = pressing[k].abs() }
          } else {
            for k in 0..width {
              on_wall[k] = (pressing[k] * pressing[k] + arc.side_squared).sqrt()
            }
          }

          for k in 0..width {
            held[k] = larger(cosh[k] * pressing[k] - sinh[k] * on_wall[k] - slice.before, 0.0)
            peak[k] = larger(held[k], peak[k])
          }
        }

        if reaches(peak, @notable * bend.radius) { @check_bend(job, pull, section / 2, peak) }
      }
    }

    for k in 0..width { @highest[track][k] = larger(peak[k], @highest[track][k]) }
    if section == first { has_passed_first = true }
    if has_passed_first and masks.bitmask_x16(k => held[k] > 0.0) == 0 { break }
    section += step
  }

  held
}
