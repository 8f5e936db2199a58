// Follows one pull from its feed to its winch, and holds each section to the limits.
import ./crossing { Crossing, Heading, cross_level_bend, cross_run, hold_bend, hold_run }
import ./crush { Crushes }
import ./grips { GripCache }
import ./job { Job }
import ./setup { Pull }
import ./turns { Track, Turns }
import ./vector { Row, in_all_lanes, larger, row, width }

pub data OverLimit { pull: Pull }

// The room ran out in the sections `first` and `end - 1`, and perhaps between them.
data Slack { first: Int, end: Int }

pub type Progress {
  pub readonly pull: Pull,
  passed: Int = 0,  // This counts sections.
  tension: Row,
  highest: Row,
  room: F64,
  slack: Slack? = none,
  heading: Heading = Heading(),
  radius: F64 = 0.0,  // Of the sloping bend that the pull is in.
}

// A whole pull's tensions. `held` is what it takes at the feed to keep the cable from running away,
// wherever that's more than the back tension.
pub data Tensions { held: Row, winch: Row, highest: Row }

pub inline fn Progress.new(job: Job, pull: Pull) -> Progress {
  back: F64 = job.cable.back_tension
  Progress { pull, tension: [back; width], highest: [back; width], room: back }
}

// Goes on to the next sloping bend, and enters it on this track. Returns false if there's none.
pub inline fn Progress.reach_bend(
  edit self,
  job: Job,
  edit turns: Turns,
  track: Track,
  edit cache: GripCache,
  edit crushes: Crushes,
) -> Bool {
  while @passed < @pull.sections() {
    match @pull.shape(job, @passed) {
      :run(run) => {
        crossing = cross_run(run, job.cable, cache.frictions, @tension, @room, edit @heading)
        @pass(job, crossing, none, cache.frictions, edit crushes)
      }
      :bend(bend) => {
        at = cache.find(bend)
        if not bend.is_level() {
          turns.enter(track, bend, job.cable, cache.get(at), @tension, @room, edit @heading)
          @radius = bend.radius
          return true
        }

        crossing = cross_level_bend(bend, job.cable, cache.get(at), @tension, @room)
        @pass(job, crossing, bend.radius, cache.frictions, edit crushes)
      }
    }
  }

  false
}

pub inline fn Progress.leave_bend(
  edit self,
  job: Job,
  crossing: Crossing,
  frictions: Row,
  edit crushes: Crushes,
) {
  @pass(job, crossing, @radius, frictions, edit crushes)
}

// A run has no radius.
inline fn Progress.pass(
  edit self,
  job: Job,
  crossing: Crossing,
  radius: F64?,
  frictions: Row,
  edit crushes: Crushes,
) {
  check_limits(job, @pull, radius, crossing.peak)
  if radius is some(size) { crushes.add(@pull, @passed, size, frictions, crossing.peak) }
  @highest = row(k => larger(@highest[k], crossing.peak[k]))
  @tension = crossing.tension
  @room = crossing.room
  if not (crossing.room >= 0.0 and in_all_lanes(k => crossing.room <= crossing.tension[k])) {
    @slack = Slack { first: @slack?.first else @passed, end: @passed + 1 }
    @room = 0.0
  }

  @passed += 1
}

inline fn check_limits(job: Job, pull: Pull, radius: F64?, peak: Row) {
  if not in_all_lanes(k => peak[k] < job.cable.max_tension) { fail OverLimit { pull } }
  limit = job.cable.max_sidewall * (radius else return)
  if not in_all_lanes(k => peak[k] < limit) { fail OverLimit { pull } }
}

// The pull has passed all of its sections.
pub inline fn Progress.finish(
  self,
  job: Job,
  edit cache: GripCache,
  edit crushes: Crushes,
) -> Tensions {
  slack = @slack else return Tensions { held: [0.0; width], winch: @tension, highest: @highest }
  @hold_back(job, slack, edit cache, edit crushes)
}

// Follows the tension that holds the cable back, from where the room last ran out toward the feed.
simd fn Progress.hold_back(
  self,
  job: Job,
  slack: Slack,
  edit cache: GripCache,
  edit crushes: Crushes,
) -> Tensions {
  var held = [0.0; width], highest = copy @highest, heading = Heading()
  for passed in reverse 0..slack.end {
    peak = hold_section(job, @pull, passed, edit held, edit heading, edit cache, edit crushes)
    highest = row(k => larger(highest[k], peak[k]))
    if passed <= slack.first and in_all_lanes(k => held[k] <= 0.0) { break }
  }

  Tensions { held, winch: @tension, highest }
}

// Carries the held tension back through the section after `passed` others, and returns its peak.
inline fn hold_section(
  job: Job,
  pull: Pull,
  passed: Int,
  edit held: Row,
  edit heading: Heading,
  edit cache: GripCache,
  edit crushes: Crushes,
) -> Row {
  match pull.shape(job, passed) {
    :run(run) => {
      peak = hold_run(run, job.cable, cache.frictions, edit held, edit heading)
      check_limits(job, pull, none, peak)
      peak
    }
    :bend(bend) => {
      at = cache.find(bend)
      peak = hold_bend(bend, job.cable, cache.get(at), edit held)
      check_limits(job, pull, bend.radius, peak)
      crushes.add(pull, passed, bend.radius, cache.frictions, peak)
      peak
    }
  }
}
