// Takes a row of tensions through one run or one bend, forward or back.
//
// Each lane does just the arithmetic of `profile.follow`, in the same order, so it gets the same
// bits. Going forward through a sloping bend is left to turns.stet.
import ./forces { Arc, Slice }
import ./grips { Grips }
import ./job { Bend, Cable, Run, Slope, radians }
import ./physics { Passage, Section, hold_section, hold_slices, pull_section, section_of }
import ./room {
  bend_keeps_room, keeps_room, no_room, room_after_run, room_after_slice, room_in_bend,
  run_keeps_room,
}
import ./vector { Row, in_all_lanes, larger, row, taut_difference, taut_sum, width }

// The tension at a section's exit, the highest on the way there, and the room that's left.
pub data Crossing { tension: Row, peak: Row, room: F64 }

// Whether a lane has come to what the model does. A peak that's 0 may have either sign.
pub spec fn agrees(tension: F64, peak: F64, passage: Passage) -> Bool {
  identical(tension, passage.tension)
    and (peak == passage.peak
      or (tension != tension and peak != peak and passage.peak != passage.peak))
}

// A tension that isn't a number stays that way, so `larger` never forgets one.
pub proof fn step_agrees(tension: F64, peak: F64, passage: Passage, next: F64) {
  require agrees(tension, peak, passage), if tension != tension { next != next }

  claim agrees(max(next, 0.0), larger(peak, max(next, 0.0)), passage.then(next))
}

// A pull as it comes to a section.
pub spec data Entry { section: Section, cable: Cable, frictions: Row, tension: Row, room: F64 }

pub spec fn Crossing.follows(self, entry: Entry) -> Bool {
  every k in 0..width {
    agrees(
      @tension[k],
      @peak[k],
      pull_section(entry.section, entry.cable, entry.frictions[k], entry.tension[k]),
    ) and keeps_room(entry.section, entry.cable, entry.frictions[k], entry.room, @room)
  }
}

// A slope with its sine and cosine. Most sections have the slope of the one before.
pub type Heading {
  pub readonly slope: Slope? = none,
  pub readonly sin: F64 = 0.0,
  pub readonly cos: F64 = 0.0,
}
  claim if @slope is some(slope) {
    identical(@sin, radians(slope).sin()) and identical(@cos, radians(slope).cos())
  }

pub inline fn Heading.new() -> Heading { Heading {} }

pub inline fn Heading.face(edit self, slope: Slope) {
  claim @slope == slope

  if slope == @slope { return }
  angle = radians(slope)
  (@slope, @sin, @cos) = (slope, angle.sin(), angle.cos())
}

inline fn run_gains(run: Run, cable: Cable, frictions: Row, edit heading: Heading) -> Row {
  claim every k in 0..width {
    identical(result[k], physics.gain(section_of(:run(run)), cable, frictions[k]))
  }

  heading.face(run.slope)
  (load, sin, cos) = (cable.weight * run.length, heading.sin, heading.cos)
  row(k => load * (sin + frictions[k] * cos))
}

pub inline fn cross_run(
  run: Run,
  cable: Cable,
  frictions: Row,
  entering: Row,
  room: F64,
  edit heading: Heading,
) -> Crossing {
  spec section = section_of(:run(run))
  claim result.follows(Entry { section, cable, frictions, tension: entering, room })

  gains = run_gains(run, cable, frictions, edit heading)
  tension = row(k => taut_sum(entering[k], gains[k]))
  peak = row(k => larger(entering[k], tension[k]))
  prove every k in 0..width {
    agrees(tension[k], peak[k], pull_section(section, cable, frictions[k], entering[k]))
  } by {
    start = Passage { tension: entering[k], peak: entering[k] }
    step_agrees(entering[k], entering[k], start, entering[k] + gains[k])
  }

  least = gains[0]
  left = if in_all_lanes(k => gains[k] >= least) { room_after_run(room, least) } else { no_room }
  prove every k in 0..width { keeps_room(section, cable, frictions[k], room, left) } by {
    run_keeps_room(section, cable, frictions[k], room, least, left)
  }

  Crossing { tension, peak, room: left }
}

// In an upright bend, `side_squared` is 0, and no square root is needed.
inline fn wall_force(pressing: F64, side_squared: F64, is_upright: Bool) -> F64 {
  if is_upright { pressing.abs() } else { (pressing * pressing + side_squared).sqrt() }
}

pub inline fn pull_slice(
  edit tension: Row,
  edit peak: Row,
  slice: Slice,
  cosh: Row,
  sinh: Row,
  side_squared: F64,
  is_upright: Bool,
) {
  proved require is_upright == (side_squared == 0.0)
  claim every k in 0..width {
    pressing = (old tension)[k] + slice.before
    leaving =
      cosh[k] * pressing + sinh[k] * physics.wall_force(pressing, side_squared) + slice.after
    identical(tension[k], max(leaving, 0.0))
      and identical(peak[k], larger((old peak)[k], tension[k]))
  }

  leaving = row(k => {
    pressing = tension[k] + slice.before
    taut_sum(
      cosh[k] * pressing + sinh[k] * wall_force(pressing, side_squared, is_upright),
      slice.after,
    )
  })

  peak = row(k => larger(peak[k], leaving[k]))
  tension = leaving
}

pub inline fn cross_level_bend(
  bend: Bend,
  cable: Cable,
  grips: Grips,
  entering: Row,
  room: F64,
) -> Crossing {
  spec section = section_of(:bend(bend))
  proved require bend.is_level() and grips.are_of(section)
  claim result.follows(Entry {
    section,
    cable,
    frictions: grips.frictions,
    tension: entering,
    room,
  })

  (load, slice) = (cable.weight * bend.radius, Slice { before: 0.0, after: 0.0 })
  side_squared = load * load
  var tension = copy entering, peak = copy entering
  pull_slice(
    edit tension,
    edit peak,
    slice,
    grips.cosh,
    grips.sinh,
    side_squared,
    side_squared == 0.0,
  )
  prove every k in 0..width {
    agrees(tension[k], peak[k], pull_section(section, cable, grips.frictions[k], entering[k]))
  } by {
    pressing = entering[k] + 0.0
    next =
      grips.cosh[k] * pressing + grips.sinh[k] * physics.wall_force(pressing, side_squared) + 0.0
    step_agrees(entering[k], entering[k], Passage { tension: entering[k], peak: entering[k] }, next)
  }

  left = room_after_slice(room_in_bend(room, grips.all_resist, side_squared), slice)
  prove every k in 0..width { keeps_room(section, cable, grips.frictions[k], room, left) } by {
    bend_keeps_room(section, cable, grips.frictions[k], room, grips.all_resist)
  }

  Crossing { tension, peak, room: left }
}

pub spec fn agrees_when_held(
  section: Section,
  cable: Cable,
  frictions: Row,
  leaving: Row,
  held: Row,
  peak: Row,
) -> Bool {
  every k in 0..width {
    agrees(held[k], peak[k], hold_section(section, cable, frictions[k], leaving[k]))
  }
}

// These two carry the held tension from a section's exit to its entry, and return the highest on
// the way.
pub inline fn hold_run(
  run: Run,
  cable: Cable,
  frictions: Row,
  edit held: Row,
  edit heading: Heading,
) -> Row {
  claim agrees_when_held(section_of(:run(run)), cable, frictions, old held, held, result)

  (gains, leaving) = (run_gains(run, cable, frictions, edit heading), copy held)
  held = row(k => taut_difference(leaving[k], gains[k]))
  peak = row(k => larger(leaving[k], held[k]))
  prove every k in 0..width {
    agrees(held[k], peak[k], hold_section(section_of(:run(run)), cable, frictions[k], leaving[k]))
  } by {
    start = Passage { tension: leaving[k], peak: leaving[k] }
    step_agrees(leaving[k], leaving[k], start, leaving[k] - gains[k])
  }

  peak
}

pub inline fn hold_bend(bend: Bend, cable: Cable, grips: Grips, edit held: Row) -> Row {
  proved require grips.are_of(section_of(:bend(bend)))
  claim agrees_when_held(section_of(:bend(bend)), cable, grips.frictions, old held, held, result)

  arc = Arc(bend, cable)
  if arc.side_squared == 0.0 {
    hold_arc(bend, cable, arc, grips, true, edit held)
  } else {
    hold_arc(bend, cable, arc, grips, false, edit held)
  }
}

inline fn hold_arc(
  _bend: Bend,
  _cable: Cable,
  arc: Arc,
  grips: Grips,
  is_upright: Bool,
  edit held: Row,
) -> Row {
  spec section = section_of(:bend(_bend))
  proved require arc.is_of(section, _cable) and grips.are_of(section)
  proved require is_upright == (arc.side_squared == 0.0)
  claim agrees_when_held(section, _cable, grips.frictions, old held, held, result)

  (cosh, sinh, side_squared) = (grips.cosh, grips.sinh, arc.side_squared)
  var peak = copy held, tension = copy held
  for at, slice in reverse arc.slices {
    invariant every k in 0..width {
      agrees(tension[k], peak[k], hold_slices(section, _cable, grips.frictions[k], held[k], at))
    }

    spec (leaving, so_far) = (tension, peak)
    tension = row(k => {
      pressing = tension[k] - slice.after
      taut_difference(
        cosh[k] * pressing - sinh[k] * wall_force(pressing, side_squared, is_upright),
        slice.before,
      )
    })

    peak = row(k => larger(peak[k], tension[k]))
    prove every k in 0..width {
      agrees(tension[k], peak[k], hold_slices(section, _cable, grips.frictions[k], held[k], at))
    } by {
      pressing = leaving[k] - slice.after
      next =
        cosh[k] * pressing - sinh[k] * physics.wall_force(pressing, side_squared) - slice.before
      step_agrees(
        leaving[k],
        so_far[k],
        hold_slices(section, _cable, grips.frictions[k], held[k], at + 1),
        next,
      )
    }
  }

  held = tension
  peak
}
