// Works out the tensions of many pulls, with a lane for each of up to 16 frictions. Several pulls
// are under way at once, and a track that finishes one starts the next.
part proofs/sweep

import ./crush { Crush, Crushes }
import ./dial
import ./eight { has, take_first }
import ./grips { GripCache }
import ./job { Friction, Job }
import ./physics { Trial, feed_for }
import ./progress { Progress, Tensions, does_harm }
import ./setup { Haul }
import ./turns { Track, TrackSet, Turns, tracks }
import ./vector { Row, in_all_lanes, row, width }

pub const most_pulls = 512

// Where a pull's tensions start, each with one for every friction. Most pulls need no braking, and
// are tightest at the winch, so equal rows are kept only once. The row at 0 is the back tension.
pub data Rows { feed: u16, winch: u16, highest: u16 }

pub data Readings { lanes: Size, tensions: List<F64>, rows: List<Rows>, crush: Crush? = none }

// Whether a trial is safe, and one lane of these rows has its readings.
pub spec fn Rows.show(self, tensions: [F64], lane: Int, trial: Trial) -> Bool {
  trial.is_safe()
    and tensions.get(@feed + lane) == trial.feed()
    and tensions.get(@winch + lane) == trial.winch()
    and tensions.get(@highest + lane) is some(highest)
    and trial.has_highest(highest)
}

// `number` is the position of the pull that a track is working on.
data Slot { progress: Progress, number: Size? = none }

type Sweep {
  cache: GripCache,
  turns: Turns = Turns(),
  crushes: Crushes = Crushes(),
  started: Size = 0,
  readings: Readings,
}

// Fails if any of the pulls reaches a limit at any of the frictions.
pub simd fn measure(job: Job, hauls: [Haul], frictions: [Friction]) -> Readings {
  require 0 < frictions.size <= width, hauls.size <= most_pulls
  proved require every haul in hauls { haul.pull.start < haul.pull.end }

  claim if succeeds {
    result.lanes == frictions.size
      and result.rows.size == hauls.size
      and every number, haul in hauls {
        every lane, friction in frictions {
          result.rows[number].show(result.tensions, lane, haul.trial(job, friction))
        }
      }
  }

  claim if fails refusal {
    any haul in hauls {
      haul.pull == refusal.pull
        and any friction in frictions { not haul.trial(job, friction).is_safe() }
    }
  }

  // Spare lanes repeat the last friction.
  lanes = row(k => frictions[min(k, frictions.size - 1)])
  var sweep = Sweep { cache: GripCache(lanes), readings: Readings(job, hauls.size, frictions.size) }
  var slots = [Slot { progress: Progress.blank() }; tracks]
  var waiting: TrackSet = (1 << tracks) - 1
  loop {
    invariant sweep.is_set_for(job, hauls, lanes) and sweep.readings.lanes == frictions.size
    invariant every track in 0..tracks {
      sweep.has_slot(job, hauls, track, slots[track], has(waiting, track))
    }

    invariant every number in 0..sweep.started {
      sweep.readings.has_read(job, hauls, lanes, number)
        or any track in 0..tracks { slots[track].number == number }
    }

    if waiting != 0 {
      track = take_first(edit waiting)
      sweep.advance(job, hauls, track, edit slots[track])
    } else if sweep.turns.busy != 0 {
      waiting = sweep.turns.take_slices()
    } else {
      break
    }
  }

  prove every track in 0..tracks { slots[track].number is none }
  prove sweep.started == hauls.size by { prove sweep.has_slot(job, hauls, 0, slots[0], false) }
  prove every number, haul in hauls {
    every lane, friction in frictions {
      sweep.readings.rows[number].show(sweep.readings.tensions, lane, haul.trial(job, friction))
    }
  } by {
    unfold sweep.readings.has_read(job, hauls, lanes, number)
  }

  sweep.readings.crush = sweep.crushes.most
  take sweep.readings
}

// Takes a track into its next sloping bend, in this pull or a later one, if there is one.
inline fn Sweep.advance(edit self, job: Job, hauls: [Haul], track: Track, edit slot: Slot) {
  spec frictions = old @cache.frictions
  proved require @is_set_for(job, hauls, frictions) and @has_slot(job, hauls, track, slot, true)
  proved require every haul in hauls { haul.pull.start < haul.pull.end }
  claim if fails refusal {
    any haul in hauls {
      haul.pull == refusal.pull and does_harm(job, haul, frictions)
    }
  }

  claim if succeeds {
    @is_set_for(job, hauls, frictions)
      and @has_slot(job, hauls, track, slot, false)
      and @turns.keeps_others(old @turns, track)
      and @goes_on_from(old self, job, hauls, old slot.number, slot.number)
  }

  if slot.number is not none {
    slot.progress.leave_bend(job, @turns, track, @cache.frictions, edit @crushes)
  }

  loop {
    invariant @is_set_for(job, hauls, frictions) and identical(@turns, old @turns)
    invariant @goes_on_from(old self, job, hauls, old slot.number, slot.number)
    invariant if slot.number is some(number) {
      slot.is_for(hauls, number) and slot.progress.is_sound(job, frictions)
    }

    number = slot.number else @started
    if slot.number is none {
      if number == hauls.size { return }
      slot.progress.restart(job, hauls[number], proof_only(frictions))
      slot.number = number
      @started += 1
    }

    if slot.progress.reach_bend(job, edit @turns, track, edit @cache, edit @crushes) { return }
    tensions = slot.progress.finish(job, edit @cache, edit @crushes)
    @readings.set(job, hauls, proof_only(frictions), number, tensions)
    slot.number = none
  }
}

fn Readings.new(job: Job, hauls: Size, lanes: Size) -> Readings {
  var tensions = List<F64>()
  tensions.reserve_exact((3 * hauls + 1) * lanes)
  tensions.grow_by(lanes, job.cable.back_tension)
  Readings { lanes, tensions, rows: List.filled(hauls, Rows { feed: 0, winch: 0, highest: 0 }) }
}

inline fn Readings.set(
  edit self,
  job: Job,
  hauls: [Haul],
  _frictions: ProofOnly<Row>,
  number: Size,
  tensions: Tensions,
) {
  proved require @is_set_for(job, hauls)
    and number < hauls.size
    and tensions.are_of(job, hauls[number], _frictions)
  claim @is_set_for(job, hauls) and @lanes == old @lanes
  claim every other in 0..hauls.size {
    if other == number or (old self).has_read(job, hauls, _frictions, other) {
      @has_read(job, hauls, _frictions, other)
    }
  }

  Tensions { held, winch, highest } = tensions
  (back, entering) = (job.cable.back_tension, job.cable.entering(hauls[number].brake))
  var rows = Rows { feed: 0, winch: 0, highest: 0 }
  if entering > back or not in_all_lanes(k => dial.is_enough(back, held[k])) {
    rows.feed = @keep(row(k => dial.feed(entering, held[k])))
  }

  prove every lane in 0..@lanes {
    @tensions.get(rows.feed + lane) == feed_for(entering, held[lane])
  }

  rows.winch = @keep(winch)
  rows.highest = if in_all_lanes(k => highest[k] == winch[k]) { rows.winch } else { @keep(highest) }
  @rows[number] = rows
  prove every lane in 0..@lanes {
    rows.show(@tensions, lane, hauls[number].trial(job, _frictions[lane]))
  }
}

inline fn Readings.keep(edit self, tensions: Row) -> u16 {
  claim @extends(old self) and @lanes == old @lanes and @rows == old @rows
  claim @tensions.size == result + @lanes and @lanes <= width
  claim every lane in 0..@lanes { identical(@tensions[result + lane], tensions[lane]) }

  at = u16(@tensions.size)
  @tensions.extend(tensions[..@lanes])
  at
}
