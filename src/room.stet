// Tells, as a pull goes forward, where holding the cable back can't matter.
//
// Following the held tension back from the winch would double the work, and it seldom exceeds the
// tension that's pulled through. So a pull carries one more number, its room: if no more than that
// is held here, no more than the earlier room is held there. A run adds its gain to the room, and a
// bend takes away its fall. Each also takes a little for rounding. Where no room is left, the held
// tension has to be followed exactly.
part proofs/room

import ./forces { Slice }
import ./job { Cable }
import ./physics { Section, hold_section, hold_slices, slice_angle, slice_count, wall_force }

pub const no_room = -1.0

pub inline fn room_after_run(room: F64, gain: F64) -> F64 {
  if not gain.abs() <= 1e20 { return no_room }
  if gain == 0.0 { room } else { room + gain - 1e-14 * (room + gain.abs()) - 1e-20 }
}

pub inline fn room_after_slice(room: F64, slice: Slice) -> F64 {
  (rise, size) = (slice.before + slice.after, room + slice.before.abs() + slice.after.abs())
  left = room + (if rise < 0.0 { rise } else { 0.0 }) - 1e-8 * size - 1e-7
  is_in_range = (room >= 0.0) & (slice.before.abs() <= 1e20) & (slice.after.abs() <= 1e20)
  if is_in_range { left } else { no_room }
}

// Whether a slice's friction works against the cable's motion, as it does in any real bend.
pub inline fn resists(cosh: F64, sinh: F64) -> Bool {
  1.0 <= cosh <= 300.0 and 0.0 <= sinh <= 300.0 and cosh - sinh <= 1.0
}

// A bend has no room if its numbers are ones for which the allowance for rounding may be too small.
pub inline fn room_in_bend(room: F64, all_resist: Bool, side_squared: F64) -> F64 {
  if all_resist and 0.0 <= side_squared <= 1e40 { room } else { no_room }
}

// What room means. `before` is the room at a section's entry, and `after` that at its exit.
pub spec fn keeps_room(
  section: Section,
  cable: Cable,
  friction: F64,
  before: F64,
  after: F64,
) -> Bool {
  opaque
  every held: F64 {
    if 0.0 <= before <= 5e9 and 0.0 <= held <= after {
      passage = hold_section(section, cable, friction, held)
      passage.tension <= before and passage.peak <= max(before, after)
    }
  }
}

pub spec fn room_after_slices(bend: Section, cable: Cable, room: F64, slices: Int) -> F64 {
  if slices <= 0 { return room }
  slice = Slice {
    before: physics.before(bend, cable, slices - 1),
    after: physics.after(bend, cable, slices - 1),
  }

  room_after_slice(room_after_slices(bend, cable, room, slices - 1), slice)
}

pub spec fn resists_in(bend: Section, friction: F64) -> Bool {
  wrap = friction * slice_angle(bend)
  resists(wrap.cosh(), wrap.sinh())
}
