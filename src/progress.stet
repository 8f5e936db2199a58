// Follows one pull from its feed to its winch, and holds each section to the limits.
part proofs/progress

import ./crossing {
  Crossing, Entry, agrees, Heading, cross_level_bend, cross_run, hold_bend, hold_run,
  agrees_when_held,
}
import ./crush { Crushes }
import ./eight { has }
import ./grips { GripCache }
import ./job { Job }
import ./physics { Trial, feed_for, is_unharmed, pull_section }
import ./room { keeps_room }
import ./setup { Haul, Pull, course }
import ./turns { Track, Turns }
import ./vector { Row, in_all_lanes, larger, row, width }

pub data OverLimit { pull: Pull }

// The room ran out in the sections `first` and `end - 1`, and perhaps between them.
data Slack { first: Int, end: Int }

pub type Progress {
  pub readonly haul: Haul,
  passed: Int = 0,  // This counts sections.
  tension: Row,
  highest: Row,
  room: F64,
  slack: Slack? = none,
  heading: Heading = Heading(),
  radius: F64 = 0.0,  // Of the sloping bend that the pull is in.
}

// A whole pull's tensions. `held` is what it takes at the feed to keep the cable from running away,
// wherever that's more than it enters with.
pub data Tensions { held: Row, winch: Row, highest: Row }

pub spec fn Tensions.are_of(self, job: Job, haul: Haul, frictions: Row) -> Bool {
  every k in 0..width {
    is_done(haul.trial(job, frictions[k]), @held[k], @winch[k], @highest[k])
  }
}

spec fn is_done(trial: Trial, held: F64, winch: F64, highest: F64) -> Bool {
  trial.is_safe()
    and feed_for(trial.entering(), held) == trial.feed()
    and winch == trial.winch()
    and trial.has_highest(highest)
}

pub spec fn does_harm(job: Job, haul: Haul, frictions: Row) -> Bool {
  any k in 0..width { not haul.trial(job, frictions[k]).is_safe() }
}

// Whether every lane is where the model is.
pub spec fn Progress.is_sound(self, job: Job, frictions: Row) -> Bool {
  opaque
  (first, end) = (@slack?.first else @passed, @slack?.end else 0)
  0 <= first <= @passed <= @haul.pull.sections()
    and 0 <= end <= @passed
    and (@slack is none or end > 0)
    and @haul.pull.start < @haul.pull.end
    and every k in 0..width {
      trial = @haul.trial(job, frictions[k])
      has_pulled(trial, @passed, @tension[k], @highest[k])
        and has_room(trial, @passed, @room, first, end)
    }
}

// Whether this is how the pull comes to its next section. A run has no radius.
spec fn Progress.comes_to(self, job: Job, frictions: Row, entry: Entry, radius: F64?) -> Bool {
  sections = course(job, @haul.pull)
  0 <= @passed < sections.size
    and identical(entry, Entry {
      section: sections[@passed],
      cable: job.cable,
      frictions,
      tension: @tension,
      room: @room,
    })
    and has_radius(entry.section, radius)
}

spec fn has_radius(section: physics.Section, radius: F64?) -> Bool {
  if radius is some(size) {
    section.angle != 0 and identical(size, section.size)
  } else {
    section.angle == 0
  }
}

pub spec fn Progress.is_in_bend(self, job: Job, frictions: Row, entry: Entry) -> Bool {
  opaque
  @is_sound(job, frictions) and @comes_to(job, frictions, entry, @radius)
}

pub spec fn Progress.has_arrived(self) -> Bool { @passed == @haul.pull.sections() }

// It has to be restarted before it's used.
pub fn Progress.blank() -> Progress {
  haul = Haul { pull: Pull { start: 0, end: 0, direction: :forward } }
  Progress { haul, tension: [0.0; width], highest: [0.0; width], room: 0.0 }
}

pub inline fn Progress.restart(edit self, job: Job, haul: Haul, _frictions: ProofOnly<Row>) {
  proved require haul.pull.start < haul.pull.end
  claim identical(@haul, haul) and @is_sound(job, _frictions)

  entering = job.cable.entering(haul.brake)
  (@haul, @passed, @room, @slack) = (haul, 0, entering, none)
  @tension = [entering; width]
  @highest = [entering; width]
}

// Goes on to the next sloping bend, and enters it on this track. Returns false if there's none.
pub inline fn Progress.reach_bend(
  edit self,
  job: Job,
  edit turns: Turns,
  track: Track,
  edit cache: GripCache,
  edit crushes: Crushes,
) -> Bool {
  spec frictions = old cache.frictions
  proved require @is_sound(job, frictions)
  claim identical(@haul, old @haul) and identical(cache.frictions, frictions)
  claim if fails refusal {
    refusal.pull == @haul.pull and does_harm(job, @haul, frictions)
  }

  claim if succeeds {
    if result {
      @is_in_bend(job, frictions, turns.entry(track))
        and has(turns.busy, track)
        and turns.keeps_others(old turns, track)
    } else {
      @is_sound(job, frictions) and @has_arrived() and identical(turns, old turns)
    }
  }

  while @passed < @haul.pull.sections() {
    invariant @is_sound(job, frictions) and identical(@haul, old @haul)

    spec section = course(job, @haul.pull)[@passed]
    spec entry = Entry { section, cable: job.cable, frictions, tension: @tension, room: @room }
    match @haul.pull.shape(job, @passed) {
      :run(run) => {
        crossing = cross_run(run, job.cable, cache.frictions, @tension, @room, edit @heading)
        @pass(job, proof_only(entry), crossing, none, cache.frictions, edit crushes)
      }
      :bend(bend) => {
        at = cache.find(bend)
        if not bend.is_level() {
          turns.enter(track, bend, job.cable, cache.get(at), @tension, @room, edit @heading)
          @radius = bend.radius
          prove @is_sound(job, frictions) and @comes_to(job, frictions, entry, @radius)
          return true
        }

        crossing = cross_level_bend(bend, job.cable, cache.get(at), @tension, @room)
        @pass(job, proof_only(entry), crossing, bend.radius, cache.frictions, edit crushes)
      }
    }
  }

  false
}

pub inline fn Progress.leave_bend(
  edit self,
  job: Job,
  turns: Turns,
  track: Track,
  frictions: Row,
  edit crushes: Crushes,
) {
  proved require @is_in_bend(job, frictions, turns.entry(track)) and turns.is_through(track)
  claim identical(@haul, old @haul)
  claim if succeeds { @is_sound(job, frictions) }
  claim if fails refusal {
    refusal.pull == @haul.pull and does_harm(job, @haul, frictions)
  }

  @pass(
    job,
    proof_only(turns.entry(track)),
    turns.crossing(track),
    @radius,
    frictions,
    edit crushes,
  )
}

inline fn Progress.pass(
  edit self,
  job: Job,
  _entry: ProofOnly<Entry>,
  crossing: Crossing,
  radius: F64?,
  frictions: Row,
  edit crushes: Crushes,
) {
  proved require @is_sound(job, frictions) and @comes_to(job, frictions, _entry, radius)
  proved require crossing.follows(_entry)
  claim identical(@haul, old @haul)
  claim if succeeds { @is_sound(job, frictions) }
  claim if fails refusal {
    refusal.pull == @haul.pull and does_harm(job, @haul, frictions)
  }

  spec was = self
  spec (first, end) = (@slack?.first else @passed, @slack?.end else 0)
  prove every k in 0..width {
    crosses(@haul.trial(job, frictions[k]), @passed, crossing.tension[k], crossing.peak[k])
  }

  check_limits(job, @haul, @passed, radius, frictions, crossing.peak, edit crushes)
  @highest = row(k => larger(@highest[k], crossing.peak[k]))
  @tension = crossing.tension
  prove every k in 0..width {
    has_pulled(@haul.trial(job, frictions[k]), @passed + 1, @tension[k], @highest[k])
  } by {
    lane_passes(
      @haul.trial(job, frictions[k]),
      @passed,
      was.tension[k],
      was.highest[k],
      @tension[k],
      crossing.peak[k],
    )
  }

  if crossing.room >= 0.0 and in_all_lanes(k => crossing.room <= crossing.tension[k]) {
    @room = crossing.room
    prove every k in 0..width {
      has_room(
        @haul.trial(job, frictions[k]),
        @passed + 1,
        @room,
        if end == 0 { @passed + 1 } else { first },
        end,
      )
    } by {
      lane_keeps_room(@haul.trial(job, frictions[k]), @passed, was.room, first, end, @room)
    }
  } else {
    @slack = Slack { first: @slack?.first else @passed, end: @passed + 1 }
    @room = 0.0
    prove every k in 0..width {
      has_room(@haul.trial(job, frictions[k]), @passed + 1, 0.0, first, @passed + 1)
    }
  }

  @passed += 1
}

// Holds the pulled or the held peak of the section after `passed` others to the limits.
inline fn check_limits(
  job: Job,
  haul: Haul,
  passed: Int,
  radius: F64?,
  frictions: Row,
  peak: Row,
  edit crushes: Crushes,
) {
  proved require 0 <= passed < course(job, haul.pull).size
    and has_radius(course(job, haul.pull)[passed], radius)
  proved require every k in 0..width { is_a_peak(haul.trial(job, frictions[k]), passed, peak[k]) }

  claim if succeeds {
    every k in 0..width {
      is_unharmed(job.cable, course(job, haul.pull)[passed], peak[k])
    }
  }

  claim if fails refusal {
    refusal.pull == haul.pull and does_harm(job, haul, frictions)
  }

  prove every k in 0..width {
    if not is_unharmed(job.cable, course(job, haul.pull)[passed], peak[k]) {
      not haul.trial(job, frictions[k]).is_safe()
    }
  }

  if not in_all_lanes(k => peak[k] < job.cable.max_tension) { fail OverLimit { pull: haul.pull } }
  size = radius else return
  limit = job.cable.max_sidewall * size
  if not in_all_lanes(k => peak[k] < limit) { fail OverLimit { pull: haul.pull } }
  crushes.add(haul.pull, passed, size, frictions, peak)
}

pub inline fn Progress.finish(
  self,
  job: Job,
  edit cache: GripCache,
  edit crushes: Crushes,
) -> Tensions {
  spec frictions = old cache.frictions
  proved require @is_sound(job, frictions) and @has_arrived()
  claim identical(cache.frictions, frictions)
  claim if succeeds { result.are_of(job, @haul, frictions) }
  claim if fails refusal {
    refusal.pull == @haul.pull and does_harm(job, @haul, frictions)
  }

  if @slack is some(slack) { return @hold_back(job, slack, edit cache, edit crushes) }
  prove every k in 0..width {
    trial = @haul.trial(job, frictions[k])
    is_done(trial, 0.0, @tension[k], @highest[k])
  } by {
    trial = @haul.trial(job, frictions[k])
    lane_turns_back(trial, @tension[k], @highest[k], @room, @passed, 0)
  }

  Tensions { held: [0.0; width], winch: @tension, highest: @highest }
}

// Follows the tension that holds the cable back, from where the room last ran out toward the feed.
simd fn Progress.hold_back(
  self,
  job: Job,
  slack: Slack,
  edit cache: GripCache,
  edit crushes: Crushes,
) -> Tensions {
  spec frictions = old cache.frictions
  proved require @is_sound(job, frictions) and @has_arrived() and @slack == slack
  claim identical(cache.frictions, frictions)
  claim if succeeds { result.are_of(job, @haul, frictions) }
  claim if fails refusal {
    refusal.pull == @haul.pull and does_harm(job, @haul, frictions)
  }

  var held = [0.0; width], highest = copy @highest, heading = Heading(), passed = slack.end
  prove every k in 0..width {
    trial = @haul.trial(job, frictions[k])
    has_held(trial, passed, highest[k])
      and identical(held[k], trial.held(passed))
      and @tension[k] == trial.winch()
  } by {
    lane_turns_back(
      @haul.trial(job, frictions[k]),
      @tension[k],
      @highest[k],
      @room,
      slack.first,
      slack.end,
    )
  }

  while passed > slack.first or (passed > 0 and not in_all_lanes(k => held[k] <= 0.0)) {
    invariant every k in 0..width {
      trial = @haul.trial(job, frictions[k])
      has_held(trial, passed, highest[k]) and identical(held[k], trial.held(passed))
    }

    passed -= 1
    peak = hold_section(job, @haul, passed, edit held, edit heading, edit cache, edit crushes)
    prove every k in 0..width {
      has_held(@haul.trial(job, frictions[k]), passed, larger(highest[k], peak[k]))
    } by {
      lane_holds(@haul.trial(job, frictions[k]), passed, highest[k], held[k], peak[k])
    }

    highest = row(k => larger(highest[k], peak[k]))
  }

  prove every k in 0..width {
    is_done(@haul.trial(job, frictions[k]), held[k], @tension[k], highest[k])
  } by {
    trial = @haul.trial(job, frictions[k])
    if passed > 0 {
      lane_stops_early(trial, passed, highest[k], @room, slack.first, slack.end)
    }

    lane_is_done(trial, held[k], highest[k])
  }

  Tensions { held, winch: @tension, highest }
}

// Carries the held tension back through the section after `passed` others, and returns its peak.
inline fn hold_section(
  job: Job,
  haul: Haul,
  passed: Int,
  edit held: Row,
  edit heading: Heading,
  edit cache: GripCache,
  edit crushes: Crushes,
) -> Row {
  spec frictions = old cache.frictions
  proved require 0 <= passed < course(job, haul.pull).size
  proved require every k in 0..width {
    identical(held[k], haul.trial(job, frictions[k]).held(passed + 1))
  }

  claim identical(cache.frictions, frictions)
  claim if succeeds {
    every k in 0..width {
      holds_back(haul.trial(job, frictions[k]), passed, held[k], result[k])
    }
  }

  claim if fails refusal {
    refusal.pull == haul.pull and does_harm(job, haul, frictions)
  }

  (peak, radius): (Row, F64?) = match haul.pull.shape(job, passed) {
    :run(run) => (hold_run(run, job.cable, cache.frictions, edit held, edit heading), none)
    :bend(bend) => {
      at = cache.find(bend)
      (hold_bend(bend, job.cable, cache.get(at), edit held), bend.radius)
    }
  }

  check_limits(job, haul, passed, radius, cache.frictions, peak, edit crushes)
  peak
}
