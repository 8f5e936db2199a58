// Works out the tensions of many pulls, with a lane for each of up to 16 frictions. Several pulls
// are under way at once, and a track that finishes one starts the next.
import ./crush { Crush, Crushes }
import ./grips { GripCache }
import ./job { Friction, Job }
import ./progress { Progress, Tensions }
import ./setup { Pull }
import ./turns { Track, TrackSet, Turns, tracks }
import ./vector { Row, in_all_lanes, larger, row, width }

pub const most_pulls = 512

// Where a pull's tensions start, each with one for every friction. Most pulls need no braking, and
// are tightest at the winch, so equal rows are kept only once. The row at 0 is the back tension,
// and `feed` is another only if the cable needs braking.
pub data Rows { feed: u16, winch: u16, highest: u16 }

pub data Readings { lanes: Size, tensions: List<F64>, rows: List<Rows>, crush: Crush? = none }

// `number` is the position of the pull that a track is working on.
data Slot { progress: Progress, number: Size? = none }

type Sweep {
  cache: GripCache,
  turns: Turns = Turns(),
  crushes: Crushes = Crushes(),
  started: Size = 0,
  readings: Readings,
}

// Fails if any of the pulls reaches a limit at any of the frictions.
pub simd fn measure(job: Job, pulls: [Pull], frictions: [Friction]) -> Readings {
  require 0 < frictions.size <= width, 0 < pulls.size <= most_pulls

  // Spare lanes repeat the last friction.
  var sweep = Sweep {
    cache: GripCache(row(k => frictions[min(k, frictions.size - 1)])),
    readings: Readings(job, pulls.size, frictions.size),
  }

  var slots = [Slot { progress: Progress(job, pulls[0]) }; tracks], waiting = TrackSet.max_value()
  loop {
    while waiting != 0 {
      track = Track(waiting.trailing_zeros())
      waiting &= waiting - 1
      sweep.advance(job, pulls, track, edit slots[track])
    }

    if sweep.turns.busy == 0 { break }
    waiting = sweep.turns.take_slices()
  }

  sweep.readings.crush = sweep.crushes.most
  take sweep.readings
}

// Takes a track into its next sloping bend, in this pull or a later one, if there is one.
inline fn Sweep.advance(edit self, job: Job, pulls: [Pull], track: Track, edit slot: Slot) {
  if slot.number is not none {
    slot.progress.leave_bend(job, @turns.crossing(track), @cache.frictions, edit @crushes)
  }

  loop {
    number = slot.number else @started
    if slot.number is none {
      if number == pulls.size { return }
      slot = Slot { progress: Progress(job, pulls[number]), number }
      @started += 1
    }

    if slot.progress.reach_bend(job, edit @turns, track, edit @cache, edit @crushes) { return }
    @readings.set(job, number, slot.progress.finish(job, edit @cache, edit @crushes))
    slot.number = none
  }
}

fn Readings.new(job: Job, pulls: Size, lanes: Size) -> Readings {
  var tensions = List<F64>()
  tensions.reserve_exact((3 * pulls + 1) * lanes)
  tensions.grow_by(lanes, job.cable.back_tension)
  Readings { lanes, tensions, rows: List.filled(pulls, Rows { feed: 0, winch: 0, highest: 0 }) }
}

inline fn Readings.set(edit self, job: Job, number: Size, tensions: Tensions) {
  Tensions { held, winch, highest } = tensions
  back = job.cable.back_tension
  var rows = Rows { feed: 0, winch: 0, highest: 0 }
  if not in_all_lanes(k => held[k] <= back) { rows.feed = @keep(row(k => larger(held[k], back))) }
  rows.winch = @keep(winch)
  rows.highest = if in_all_lanes(k => highest[k] == winch[k]) { rows.winch } else { @keep(highest) }
  @rows[number] = rows
}

inline fn Readings.keep(edit self, tensions: Row) -> u16 {
  at = u16(@tensions.size)
  @tensions.extend(tensions[..@lanes])
  at
}
