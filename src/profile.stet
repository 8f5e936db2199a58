// The tension all along one pull, at one friction and one setting of the brake. sweep.stet does
// the same for many at once.
//
// A cable can't be pushed, so its tension is never below zero. Where it would run away downhill,
// the crew has to brake it at the feed, and it hangs from the conduit above. So the tension at each
// point is the greater of what's pulled through it and what's held back by it.
import ./dial
import ./forces { Arc, run_gain }
import ./job { Cable, Friction, Shape }
import ./physics { Trial, hold_section, hold_slices, pull_section, pull_slices, section_of }

pub data Profile {
  feed: F64,  // This is more than the brake and the back tension if those don't hold the cable.
  winch: F64,
  peaks: List<F64>,  // The highest tension in each section, from the feed to the winch.
}

// The shapes are in order from the feed to the winch, and face that way.
pub fn follow(shapes: [Shape], cable: Cable, friction: Friction, brake: F64 = 0.0) -> Profile {
  spec trial = Trial { sections: shapes.map(shape => section_of(shape)), cable, friction, brake }
  claim result.peaks.size == shapes.size
  claim every at, peak in result.peaks { identical(peak, trial.peak(at)) }
  claim identical(result.feed, trial.feed()) and identical(result.winch, trial.winch())

  // Whatever the formulas are, no reading is higher than the peaks own up to.
  claim if shapes.size > 0 {
    not result.feed > result.peaks[0] and not result.winch > result.peaks[shapes.size - 1]
  }

  entering = cable.entering(brake)
  var peaks = List<F64>(), pulled = entering
  for passed, shape in shapes {
    invariant identical(pulled, trial.pulled(passed)) and peaks.size == passed
    invariant every at, peak in peaks { identical(peak, trial.pulled_peak(at)) }

    peaks.push(pull_through(shape, cable, friction, edit pulled))
  }

  var held = 0.0
  for at, shape in reverse shapes {
    invariant identical(held, trial.held(at)) and peaks.size == shapes.size

    peaks[at] = max(peaks[at], hold_back(shape, cable, friction, edit held))
  }

  Profile { feed: dial.feed(entering, held), winch: pulled, peaks }
}

// Carries the tension from a section's entry to its exit, and returns the highest on the way.
pub fn pull_through(shape: Shape, cable: Cable, friction: Friction, edit tension: F64) -> F64 {
  spec whole = pull_section(section_of(shape), cable, friction, old tension)
  claim identical(tension, whole.tension) and identical(result, whole.peak)

  var peak = tension
  match shape {
    :run(run) => tension = max(tension + run_gain(run, cable, friction), 0.0)
    :bend(bend) => {
      arc = Arc(bend, cable)
      grip = arc.grip(friction)
      for at, slice in arc.slices {
        spec so_far = pull_slices(section_of(shape), cable, friction, old tension, at)

        invariant identical(tension, so_far.tension) and identical(peak, so_far.peak)

        tension = max(grip.leaving(slice, tension), 0.0)
        peak = max(peak, tension)
      }
    }
  }

  max(peak, tension)
}

// Carries the tension from a section's exit to its entry, and returns the highest on the way.
pub fn hold_back(shape: Shape, cable: Cable, friction: Friction, edit tension: F64) -> F64 {
  spec whole = hold_section(section_of(shape), cable, friction, old tension)
  claim identical(tension, whole.tension) and identical(result, whole.peak)

  var peak = tension
  match shape {
    :run(run) => tension = max(tension - run_gain(run, cable, friction), 0.0)
    :bend(bend) => {
      arc = Arc(bend, cable)
      grip = arc.grip(friction)
      for at, slice in reverse arc.slices {
        spec so_far = hold_slices(section_of(shape), cable, friction, old tension, at)

        invariant identical(tension, so_far.tension) and identical(peak, so_far.peak)

        tension = max(grip.entering(slice, tension), 0.0)
        peak = max(peak, tension)
      }
    }
  }

  max(peak, tension)
}
