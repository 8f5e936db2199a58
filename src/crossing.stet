// Takes a row of tensions through one run or one bend, forward or back.
//
// Each lane does just the arithmetic of `profile.follow`, in the same order, so it gets the same
// bits. Going forward through a sloping bend is left to turns.stet.
import ./forces { Arc, Slice }
import ./grips { Grips }
import ./job { Bend, Cable, Run, Slope, radians }
import ./room { no_room, room_after_run, room_after_slice, room_in_bend }
import ./vector { Row, in_all_lanes, larger, row, taut }

// The tension at a section's exit, the highest on the way there, and the room that's left.
pub data Crossing { tension: Row, peak: Row, room: F64 }

// A slope with its sine and cosine. Most sections have the slope of the one before.
pub type Heading {
  pub readonly slope: Slope = 0,
  pub readonly sin: F64 = 0.0,
  pub readonly cos: F64 = 1.0,
}

pub fn Heading.new() -> Heading { Heading {} }

pub inline fn Heading.face(edit self, slope: Slope) {
  if slope == @slope { return }
  angle = radians(slope)
  @slope = slope
  (@sin, @cos) = if slope == 0 { (0.0, 1.0) } else { (angle.sin(), angle.cos()) }
}

pub inline fn run_gains(run: Run, cable: Cable, frictions: Row, edit heading: Heading) -> Row {
  heading.face(run.slope)
  (load, sin, cos) = (cable.weight * run.length, heading.sin, heading.cos)
  row(k => load * (sin + frictions[k] * cos))
}

pub inline fn cross_run(gains: Row, entering: Row, room: F64) -> Crossing {
  tension = row(k => taut(entering[k] + gains[k]))
  least = gains[0]
  Crossing {
    tension,
    peak: row(k => larger(entering[k], tension[k])),
    room: if in_all_lanes(k => gains[k] >= least) { room_after_run(room, least) } else { no_room },
  }
}

// In an upright bend, `side_squared` is 0, and no square root is needed.
inline fn wall_force(pressing: F64, side_squared: F64, is_upright: Bool) -> F64 {
  if is_upright { pressing.abs() } else { (pressing * pressing + side_squared).sqrt() }
}

pub inline fn pull_slice(
  edit tension: Row,
  edit peak: Row,
  slice: Slice,
  cosh: Row,
  sinh: Row,
  side_squared: F64,
  is_upright: Bool,
) {
  leaving = row(k => {
    pressing = tension[k] + slice.before
    taut(
      cosh[k] * pressing + sinh[k] * wall_force(pressing, side_squared, is_upright) + slice.after
    )
  })

  peak = row(k => larger(peak[k], leaving[k]))
  tension = leaving
}

pub inline fn cross_level_bend(
  bend: Bend,
  cable: Cable,
  grips: Grips,
  entering: Row,
  room: F64,
) -> Crossing {
  (load, slice) = (cable.weight * bend.radius, Slice { before: 0.0, after: 0.0 })
  side_squared = load * load
  var tension = copy entering, peak = copy entering
  pull_slice(
    edit tension,
    edit peak,
    slice,
    grips.cosh,
    grips.sinh,
    side_squared,
    side_squared == 0.0,
  )
  Crossing {
    tension,
    peak,
    room: room_after_slice(room_in_bend(room, grips.all_resist, side_squared), slice),
  }
}

// These two carry the held tension from a section's exit to its entry, and return the highest on
// the way.
pub inline fn hold_run(gains: Row, edit held: Row) -> Row {
  leaving = copy held
  held = row(k => taut(leaving[k] - gains[k]))
  row(k => larger(leaving[k], held[k]))
}

pub inline fn hold_bend(bend: Bend, cable: Cable, grips: Grips, edit held: Row) -> Row {
  arc = Arc(bend, cable)
  if arc.side_squared == 0.0 {
    hold_arc(arc, grips, true, edit held)
  } else {
    hold_arc(arc, grips, false, edit held)
  }
}

inline fn hold_arc(arc: Arc, grips: Grips, is_upright: Bool, edit held: Row) -> Row {
  (cosh, sinh, side_squared) = (grips.cosh, grips.sinh, arc.side_squared)
  var peak = copy held, tension = copy held
  for slice in reverse arc.slices {
    tension = row(k => {
      pressing = tension[k] - slice.after
      taut(
        cosh[k] * pressing - sinh[k] * wall_force(pressing, side_squared, is_upright) - slice.before
      )
    })

    peak = row(k => larger(peak[k], tension[k]))
  }

  held = tension
  peak
}
