// Works out a pull that may need its brake, for the search.
//
// The brake has to hold the cable at the lowest friction, and does most harm at the highest. It
// depends on what lies ahead, and changes every tension from the feed on. So no lane can carry it
// along, and a pull has to be followed afresh for each place where it might end.
import ./clearance {
  bears_brake, held_back, pulled_on, rig_of, stays_over, stays_unheld, whole_course,
}
import ./dial
import ./job { Cable, Direction, Job, Shape }
import ./lanes { margin }
import ./profile { hold_back, pull_through }
import ./setup { Pull }

// Takes the pull that's fed after `start` stretches, and ends when `passed` sections of the route
// are behind its head. Returns its largest share of a limit, or none if it doesn't pass.
pub fn strain(job: Job, direction: Direction, start: Size, passed: Size) -> F64? {
  spec sections = whole_course(job, direction)
  spec rig = rig_of(job)
  require 2 * start <= passed <= 2 * job.route.size()

  claim (result is not none) == bears_brake(sections, rig, 2 * start, passed)
  claim if result is some(share) { share < F64.infinity() }

  whole = Pull.whole(job, direction)
  (slickest, roughest) = job.friction_range()
  prove identical(slickest, rig.slickest) and identical(roughest, rig.roughest)
  var held = 0.0, most = job.cable.back_tension / job.cable.max_tension
  for at in reverse 2 * start..passed {
    invariant held_back(sections, rig, at, passed).is_clear_at(held) and most < F64.infinity()

    shape = whole.shape(job, at)
    if has_no_length(shape) { continue }
    peak = hold_back(shape, job.cable, slickest, edit held)
    share = share_of(peak, shape, job.cable) else {
      proof stays_unheld(sections, rig, 2 * start, at, passed)
      return none
    }

    most = max(most, share)
  }

  var pulled = job.cable.entering(dial.setting(job.cable, held))
  spec feed = pulled
  for at in 2 * start..passed {
    invariant pulled_on(sections, rig, 2 * start, at, feed).is_clear_at(pulled)
    invariant most < F64.infinity()

    shape = whole.shape(job, at)
    if has_no_length(shape) { continue }
    peak = pull_through(shape, job.cable, roughest, edit pulled)
    share = share_of(peak, shape, job.cable) else {
      proof stays_over(sections, rig, 2 * start, at + 1, passed, feed)
      return none
    }

    most = max(most, share)
  }

  most
}

// Such a run changes no tension, and may only stand in for a missing bend.
inline fn has_no_length(shape: Shape) -> Bool { shape is :run(run) and run.length == 0.0 }

inline fn share_of(peak: F64, shape: Shape, cable: Cable) -> F64? {
  claim if result is some(share) { share < F64.infinity() }

  limit = match shape {
    :run(_) => F64(cable.max_tension)
    :bend(bend) => min(cable.max_tension, cable.max_sidewall * bend.radius)
  }

  if peak < limit * margin { peak * (1.0 / limit) } else { none }
}

// A pull only fares worse as it gets longer. Given that it passes at `least`, this returns the last
// length up to `most` at which it does.
pub fn furthest(least: Size, most: Size, passes: fn(Size) -> Bool) -> Size {
  var good = least, bad = most + 1, next = most
  while good < next {
    if passes(next) { good = next } else { bad = next }
    next = (good + bad) / 2
  }

  good
}
