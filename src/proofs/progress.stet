// What one lane of a Progress knows, and why that's enough.
part of progress

// The lane has the model's tension after `passed` sections, none of which it harmed.
spec fn has_pulled(trial: Trial, passed: Int, tension: F64, highest: F64) -> Bool {
  opaque
  0 <= passed <= trial.sections.size
    and identical(tension, trial.pulled(passed))
    and (every at in 0..passed {
      is_unharmed(trial.cable, trial.sections[at], trial.pulled_peak(at))
        and trial.pulled_peak(at) <= highest
    })
    and if passed == 0 {
      highest == tension
    } else {
      any at in 0..passed { trial.pulled_peak(at) == highest }
    }
}

// Holding back adds to no peak in these sections, and needs nothing of those before them.
spec fn is_idle(trial: Trial, start: Int, end: Int) -> Bool {
  trial.held(start) <= (if start == 0 { trial.entering() } else { 0.0 })
    and every at in start..end { trial.held_peak(at) <= trial.pulled_peak(at) }
}

// `first` and `end` are those of the slack. If there's none, they're `passed` and 0.
spec fn has_room(trial: Trial, passed: Int, room: F64, first: Int, end: Int) -> Bool {
  opaque
  0.0 <= room <= 5e9
    and room <= trial.pulled(passed)
    and (if trial.held(passed) <= room { is_idle(trial, end, passed) })
    and every at in 0..first + 1 {
      if trial.held(at) <= 0.0 { is_idle(trial, 0, at) }
    }
}

spec fn crosses(trial: Trial, passed: Int, tension: F64, peak: F64) -> Bool {
  0 <= passed < trial.sections.size
    and agrees(
      tension,
      peak,
      pull_section(trial.sections[passed], trial.cable, trial.friction, trial.pulled(passed)),
    )
}

proof fn lane_passes(
  trial: Trial,
  passed: Int,
  entering: F64,
  highest: F64,
  tension: F64,
  peak: F64,
) {
  require has_pulled(trial, passed, entering, highest), crosses(trial, passed, tension, peak)
  require is_unharmed(trial.cable, trial.sections[passed], peak)

  claim has_pulled(trial, passed + 1, tension, larger(highest, peak))
}

proof fn lane_keeps_room(trial: Trial, passed: Int, room: F64, first: Int, end: Int, left: F64) {
  require 0 <= end <= passed < trial.sections.size,
    0 <= first <= passed,
    has_room(trial, passed, room, first, end)
  require trial.pulled_peak(passed) < trial.cable.max_tension
  require keeps_room(trial.sections[passed], trial.cable, trial.friction, room, left)
  require 0.0 <= left <= trial.pulled(passed + 1)
  require end > 0 or first == passed

  claim has_room(trial, passed + 1, left, if end == 0 { passed + 1 } else { first }, end)

  unfold keeps_room(trial.sections[passed], trial.cable, trial.friction, room, left)
  prove trial.pulled(passed) <= trial.pulled_peak(passed)
    and trial.pulled(passed + 1) <= trial.pulled_peak(passed)
}

// The lane has the model's held tension after `passed` sections. Those after them are unharmed, and
// `highest` takes in their peaks.
spec fn has_held(trial: Trial, passed: Int, highest: F64) -> Bool {
  opaque
  size = trial.sections.size
  0 <= passed <= size
    and (every at in 0..size {
      is_unharmed(trial.cable, trial.sections[at], trial.pulled_peak(at))
        and trial.pulled_peak(at) <= highest
    })
    and (every at in passed..size {
      is_unharmed(trial.cable, trial.sections[at], trial.held_peak(at))
        and trial.held_peak(at) <= highest
    })
    and any at in 0..size {
      trial.pulled_peak(at) == highest or trial.held_peak(at) == highest
    }
}

proof fn lane_turns_back(
  trial: Trial,
  tension: F64,
  highest: F64,
  room: F64,
  first: Int,
  end: Int,
) {
  spec size = trial.sections.size

  require 0 <= end <= size,
    size > 0,
    has_pulled(trial, size, tension, highest),
    has_room(trial, size, room, first, end)

  claim has_held(trial, end, highest) and tension == trial.winch()
  claim if end == 0 { trial.held(0) <= trial.entering() } else { identical(trial.held(end), 0.0) }
}

spec fn holds_back(trial: Trial, passed: Int, held: F64, peak: F64) -> Bool {
  0 <= passed < trial.sections.size
    and identical(held, trial.held(passed))
    and peak == trial.held_peak(passed)
    and is_unharmed(trial.cable, trial.sections[passed], peak)
}

proof fn lane_holds(trial: Trial, passed: Int, highest: F64, held: F64, peak: F64) {
  require has_held(trial, passed + 1, highest), holds_back(trial, passed, held, peak)

  claim has_held(trial, passed, larger(highest, peak))
}

proof fn lane_stops_early(
  trial: Trial,
  passed: Int,
  highest: F64,
  room: F64,
  first: Int,
  end: Int,
) {
  require has_held(trial, passed, highest), has_room(trial, trial.sections.size, room, first, end)
  require passed <= first, trial.held(passed) <= 0.0

  claim has_held(trial, 0, highest) and trial.held(0) <= trial.entering()

  unfold has_room(trial, trial.sections.size, room, first, end)
}

proof fn lane_is_done(trial: Trial, held: F64, highest: F64) {
  require has_held(trial, 0, highest)
  require identical(held, trial.held(0)) or (held <= 0.0 and trial.held(0) <= trial.entering())

  claim trial.is_safe() and trial.has_highest(highest)
  claim feed_for(trial.entering(), held) == trial.feed()
}

spec fn is_same(a: F64, b: F64) -> Bool { a == b or (a != a and b != b) }

spec fn is_a_peak(trial: Trial, passed: Int, peak: F64) -> Bool {
  is_same(peak, trial.pulled_peak(passed)) or is_same(peak, trial.held_peak(passed))
}
