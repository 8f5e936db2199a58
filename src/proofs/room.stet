// Shows that the allowances in room.stet cover every rounding.
part of room

pub proof fn run_keeps_room(
  run: Section,
  cable: Cable,
  friction: F64,
  room: F64,
  least: F64,
  after: F64,
) {
  require run.angle == 0
  require after == no_room
    or (physics.gain(run, cable, friction) >= least
      and identical(after, room_after_run(room, least)))

  claim keeps_room(run, cable, friction, room, after)

  prove every held: F64 {
    if 0.0 <= room <= 5e9 and 0.0 <= held <= after {
      held - physics.gain(run, cable, friction) <= room
    }
  } by {
    run_is_covered(room, least, physics.gain(run, cable, friction), held)
  }
}

proof fn run_is_covered(room: F64, least: F64, gain: F64, held: F64) {
  require 0.0 <= room <= 5e9, gain >= least, 0.0 <= held <= room_after_run(room, least)

  claim held - gain <= room
}

pub proof fn bend_keeps_room(
  bend: Section,
  cable: Cable,
  friction: F64,
  room: F64,
  all_resist: Bool,
) {
  spec entering = room_in_bend(room, all_resist, physics.side_squared(bend, cable))
  spec leaving = room_after_slices(bend, cable, entering, slice_count(bend))

  require bend.angle != 0, if all_resist { resists_in(bend, friction) }

  claim keeps_room(bend, cable, friction, room, leaving)

  prove every held: F64 {
    if 0.0 <= room <= 5e9 and 0.0 <= held <= leaving {
      passage = hold_slices(bend, cable, friction, held, 0)
      passage.tension <= room and passage.peak <= room
    }
  } by {
    room_shrinks(bend, cable, entering, slice_count(bend))
    slices_are_covered(bend, cable, friction, entering, held, 0)
  }
}

proof fn room_shrinks(bend: Section, cable: Cable, room: F64, slices: Int) {
  require room <= 5e9

  claim if room_after_slices(bend, cable, room, slices) >= 0.0 {
    room_after_slices(bend, cable, room, slices) <= room
  }

  if slices > 0 {
    room_shrinks(bend, cable, room, slices - 1)
    slice = Slice {
      before: physics.before(bend, cable, slices - 1),
      after: physics.after(bend, cable, slices - 1),
    }

    slice_takes_room(room_after_slices(bend, cable, room, slices - 1), slice)
  }
}

proof fn slice_takes_room(room: F64, slice: Slice) {
  claim if room_after_slice(room, slice) >= 0.0 { room >= 0.0 }
  claim if 0.0 <= room <= 5e9 { room_after_slice(room, slice) <= room }
}

proof fn slices_are_covered(
  bend: Section,
  cable: Cable,
  friction: F64,
  room: F64,
  held: F64,
  from: Int,
) {
  spec passage = hold_slices(bend, cable, friction, held, from)

  require 0 <= from <= slice_count(bend), room <= 5e9
  require resists_in(bend, friction), 0.0 <= physics.side_squared(bend, cable) <= 1e40
  require 0.0 <= held <= room_after_slices(bend, cable, room, slice_count(bend))
  decreases slice_count(bend) - from

  claim 0.0 <= passage.tension <= room_after_slices(bend, cable, room, from)
  claim passage.peak <= room

  room_shrinks(bend, cable, room, from)
  if from < slice_count(bend) {
    slices_are_covered(bend, cable, friction, room, held, from + 1)
    slice = Slice {
      before: physics.before(bend, cable, from),
      after: physics.after(bend, cable, from),
    }

    (here, wrap) = (room_after_slices(bend, cable, room, from), friction * slice_angle(bend))
    leaving = hold_slices(bend, cable, friction, held, from + 1).tension
    slice_is_covered(
      here,
      slice,
      leaving,
      wrap.cosh(),
      wrap.sinh(),
      physics.side_squared(bend, cable),
    )
  }
}

proof fn slice_is_covered(
  room: F64,
  slice: Slice,
  held: F64,
  cosh: F64,
  sinh: F64,
  side_squared: F64,
) {
  spec pressing = held - slice.after

  require 0.0 <= room <= 5e9, 0.0 <= held <= room_after_slice(room, slice)
  require resists(cosh, sinh), 0.0 <= side_squared <= 1e40

  claim cosh * pressing - sinh * wall_force(pressing, side_squared) - slice.before <= room

  slice_takes_room(room, slice)
  wall_bears_it(pressing, side_squared)

  // Going back through a slice, friction only lowers the held tension, apart from rounding.
  prove cosh * pressing - sinh * wall_force(pressing, side_squared)
    <= pressing + 1e-9 * pressing.abs() + 5e-8
  allowance_suffices(
    room,
    slice.before,
    slice.after,
    held,
    cosh * pressing - sinh * wall_force(pressing, side_squared),
  )
}

proof fn wall_bears_it(pressing: F64, side_squared: F64) {
  require pressing.abs() <= 1e22, 0.0 <= side_squared <= 1e40

  claim 0.999_999_999_999 * pressing.abs() - 1e-10 <= wall_force(pressing, side_squared) <= 1e40
}

proof fn allowance_suffices(room: F64, before: F64, after: F64, held: F64, gripped: F64) {
  require 0.0 <= room <= 5e9, before.abs() <= 1e20, after.abs() <= 1e20
  require 0.0 <= held <= room_after_slice(room, Slice { before, after })
  require -1e50 <= gripped <= (held - after) + 1e-9 * (held - after).abs() + 5e-8

  claim gripped - before <= room
}
