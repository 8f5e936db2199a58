// What the claims mean when they say that a pull clears the limits by the search's margin. Nothing
// here is built. lanes.stet explains the three tensions.
import ./job { Cable, Direction, Job }
import ./physics {
  Passage, Section, after, before, gain, hold_section, pull_section, setting_for, side_squared,
  slice_angle, slice_count, wall_force,
}
import ./setup { Pull, course }

pub spec data Lane { low: F64, high: F64, slick: F64, is_alive: Bool }

pub spec fn Lane.can_run_away(self) -> Bool { @slick != @slick }

// A cable, and the lowest and the highest friction.
pub spec data Rig { cable: Cable, slickest: F64, roughest: F64 }

pub spec fn rig_of(job: Job) -> Rig {
  Rig {
    cable: job.cable,
    slickest: job.frictions.min() else 0.0,
    roughest: job.frictions.max() else 0.0,
  }
}

pub spec fn fresh_lane(cable: Cable) -> Lane {
  ceiling = cable.max_tension * 0.999_999
  back = cable.back_tension
  Lane { low: back, high: ceiling, slick: back, is_alive: back < ceiling }
}

pub spec fn Lane.then(self, low: F64, high: F64, slick: F64, limit: F64) -> Lane {
  ceiling = limit * 0.999_999
  (least, most) = (if low < 0.0 { 0.0 } else { low }, if high > ceiling { ceiling } else { high })
  Lane {
    low: least,
    high: most,
    slick: if slick < 0.0 { F64.nan() } else { slick },
    is_alive: @is_alive and least < ceiling and most > 0.0,
  }
}

pub spec fn leaving(bend: Section, cable: Cable, friction: F64, slice: Int, entering: F64) -> F64 {
  (wrap, pressing) = (friction * slice_angle(bend), entering + before(bend, cable, slice))
  wrap.cosh() * pressing
    + wrap.sinh() * wall_force(pressing, side_squared(bend, cable))
    + after(bend, cable, slice)
}

pub spec fn bend_limit(bend: Section, cable: Cable) -> F64 {
  min(cable.max_tension, cable.max_sidewall * bend.size)
}

pub spec fn Lane.after_slices(self, bend: Section, rig: Rig, slices: Int) -> Lane {
  claim if result.is_alive { @is_alive }

  limit = bend_limit(bend, rig.cable)
  if slices <= 0 { return @then(@low + 0.0, @high + 0.0, @slick + 0.0, limit) }
  so_far = @after_slices(bend, rig, slices - 1)
  so_far.then(
    leaving(bend, rig.cable, rig.roughest, slices - 1, so_far.low),
    leaving(bend, rig.cable, rig.slickest, slices - 1, so_far.high),
    leaving(bend, rig.cable, rig.slickest, slices - 1, so_far.slick),
    limit,
  )
}

pub spec fn Lane.after(self, section: Section, rig: Rig) -> Lane {
  opaque

  claim if result.is_alive { @is_alive }

  if section.angle != 0 { return @after_slices(section, rig, slice_count(section)) }
  @then(
    @low + gain(section, rig.cable, rig.roughest),
    @high + gain(section, rig.cable, rig.slickest),
    @slick + gain(section, rig.cable, rig.slickest),
    rig.cable.max_tension,
  )
}

// A tension that has been carried through some sections, and whether it cleared all their limits.
pub spec data Carried { tension: F64, is_clear: Bool }

pub spec fn Carried.is_clear_at(self, tension: F64) -> Bool {
  @is_clear and identical(@tension, tension)
}

pub spec fn Carried.then(self, passage: Passage, section: Section, cable: Cable) -> Carried {
  if section.angle == 0 and section.size == 0.0 { return self }
  limit = if section.angle != 0 { bend_limit(section, cable) } else { cable.max_tension }
  Carried { tension: passage.tension, is_clear: @is_clear and passage.peak < limit * 0.999_999 }
}

// What it takes to hold the cable in the sections `first..end`, at the lowest friction.
pub spec fn held_back(sections: [Section], rig: Rig, first: Int, end: Int) -> Carried {
  decreases end - first

  if not 0 <= first < end <= sections.size { return Carried { tension: 0.0, is_clear: true } }
  (rest, section) = (held_back(sections, rig, first + 1, end), sections[first])
  rest.then(hold_section(section, rig.cable, rig.slickest, rest.tension), section, rig.cable)
}

// What a tension comes to in the same sections, at the highest friction.
pub spec fn pulled_on(sections: [Section], rig: Rig, first: Int, end: Int, feed: F64) -> Carried {
  decreases end - first

  if not 0 <= first < end <= sections.size { return Carried { tension: feed, is_clear: true } }
  (so_far, section) = (pulled_on(sections, rig, first, end - 1, feed), sections[end - 1])
  so_far.then(pull_section(section, rig.cable, rig.roughest, so_far.tension), section, rig.cable)
}

// Whether a pull through these sections clears the limits with its brake set.
pub spec fn bears_brake(sections: [Section], rig: Rig, first: Int, end: Int) -> Bool {
  opaque
  (held, back) = (held_back(sections, rig, first, end), rig.cable.back_tension)
  brake = setting_for(rig.cable, held.tension)
  feed = if brake > back { brake } else { back }
  held.is_clear and pulled_on(sections, rig, first, end, feed).is_clear
}

pub spec fn whole_course(job: Job, direction: Direction) -> [Section] {
  course(job, Pull { start: 0, end: job.route.size(), direction })
}

// A section that only stands in for a missing bend is passed over.
pub spec fn Lane.across(
  self,
  sections: [Section],
  direction: Direction,
  rig: Rig,
  at: Int,
) -> Lane {
  section = sections.get(at) else return self
  is_missing = section.angle == 0 and (at % 2 == 0) == (direction is :forward)
  if is_missing { self } else { @after(section, rig) }
}

// The lane of a pull that's fed after `start` stretches, when `passed` sections of the route are
// behind its head. It has to have borne its brake, if it needed one, at each joint on the way.
pub spec fn lane_of(
  sections: [Section],
  direction: Direction,
  rig: Rig,
  start: Int,
  passed: Int,
) -> Lane {
  decreases passed - 2 * start

  if passed <= 2 * start { return fresh_lane(rig.cable) }
  behind = lane_of(sections, direction, rig, start, passed - 1)
  lane = behind.across(sections, direction, rig, passed - 1)
  Lane {
    ..lane,
    is_alive: lane.is_alive
      and if passed % 2 == 0 and lane.can_run_away() {
        bears_brake(sections, rig, 2 * start, passed)
      },
  }
}

pub spec fn lane_at(job: Job, direction: Direction, start: Int, passed: Int) -> Lane {
  lane_of(whole_course(job, direction), direction, rig_of(job), start, passed)
}

pub spec fn clears(job: Job, pull: Pull) -> Bool {
  size = job.route.size()
  (start, end) = if pull.direction is :forward {
    (pull.start, pull.end)
  } else {
    (size - pull.end, size - pull.start)
  }

  lane_at(job, pull.direction, start, 2 * end).is_alive
}

pub proof fn stays_dead(job: Job, direction: Direction, start: Int, passed: Int, later: Int) {
  require passed <= later, lane_at(job, direction, start, later).is_alive
  decreases later - passed

  claim lane_at(job, direction, start, passed).is_alive

  if passed < later { stays_dead(job, direction, start, passed, later - 1) }
}

pub proof fn stays_unheld(sections: [Section], rig: Rig, first: Int, at: Int, end: Int) {
  require 0 <= first <= at, not held_back(sections, rig, at, end).is_clear
  decreases at - first

  claim not held_back(sections, rig, first, end).is_clear

  if first < at { stays_unheld(sections, rig, first + 1, at, end) }
}

pub proof fn stays_over(sections: [Section], rig: Rig, first: Int, at: Int, end: Int, feed: F64) {
  require at <= end <= sections.size, not pulled_on(sections, rig, first, at, feed).is_clear
  decreases end - at

  claim not pulled_on(sections, rig, first, end, feed).is_clear

  if at < end { stays_over(sections, rig, first, at, end - 1, feed) }
}
