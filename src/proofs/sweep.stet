// Shows that every pull is read once it leaves its track, and stays read.
part of sweep

spec fn Sweep.is_set_for(self, job: Job, hauls: [Haul], frictions: Row) -> Bool {
  identical(@cache.frictions, frictions)
    and @started <= hauls.size
    and @readings.is_set_for(job, hauls)
}

spec fn Slot.is_for(self, hauls: [Haul], number: Size) -> Bool {
  number < hauls.size and identical(hauls[number], @progress.haul)
}

// A track that has a pull is in a bend, or is waiting at its end. One that hasn't is waiting for
// one, unless there are no more.
spec fn Sweep.has_slot(
  self,
  job: Job,
  hauls: [Haul],
  track: Track,
  slot: Slot,
  is_waiting: Bool,
) -> Bool {
  number =
    slot.number else return not has(@turns.busy, track) and (is_waiting or @started == hauls.size)
  slot.is_for(hauls, number)
    and slot.progress.is_in_bend(job, @cache.frictions, @turns.entry(track))
    and if is_waiting { @turns.is_through(track) } else { has(@turns.busy, track) }
}

// No pull is dropped: one that was read, was on this track or has since been started is now read or
// on this track.
spec fn Sweep.goes_on_from(
  self,
  earlier: Sweep,
  job: Job,
  hauls: [Haul],
  had: Size?,
  has_now: Size?,
) -> Bool {
  frictions = earlier.cache.frictions
  @started >= earlier.started
    and @readings.lanes == earlier.readings.lanes
    and every number in 0..@started {
      if earlier.readings.has_read(job, hauls, frictions, number)
          or had == number
          or number >= earlier.started {
        @readings.has_read(job, hauls, frictions, number) or has_now == number
      }
    }
}

spec fn Readings.is_set_for(self, job: Job, hauls: [Haul]) -> Bool {
  @rows.size == hauls.size
    and @lanes <= min(width, @tensions.size)
    and every lane in 0..@lanes { @tensions[lane] == job.cable.back_tension }
}

spec fn Readings.has_read(self, job: Job, hauls: [Haul], frictions: Row, number: Int) -> Bool {
  opaque
  0 <= number < min(hauls.size, @rows.size) and every lane in 0..min(@lanes, width) {
    @rows[number].show(@tensions, lane, hauls[number].trial(job, frictions[lane]))
  }
}

spec fn Readings.extends(self, earlier: Readings) -> Bool {
  @tensions.size >= earlier.tensions.size
    and every at, tension in earlier.tensions { identical(@tensions[at], tension) }
}
