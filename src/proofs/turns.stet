// What each track holds partway through its bend, and how a slice moves that on.
part of turns

// A track's latest bend, as it was entered.
spec data Visit { entry: Entry, all_resist: Bool }

spec fn no_visit() -> Visit {
  cable = Cable { weight: 0.0, max_tension: 1.0, max_sidewall: 1.0, back_tension: 0.0 }
  blank = [0.0; width]
  entry = Entry {
    section: physics.straight(0.0, 0),
    cable,
    frictions: blank,
    tension: blank,
    room: 0.0,
  }

  Visit { entry, all_resist: false }
}

// One track's part of the leans.
spec data Lean { rise: F64, inward: F64, half_cos: F64, half_sin: F64, room: F64, slices_left: Int }

spec fn Leans.of(self, track: Track) -> Lean {
  Lean {
    rise: @rise[track],
    inward: @inward[track],
    half_cos: @half_cos[track],
    half_sin: @half_sin[track],
    room: @room[track],
    slices_left: @slices_left[track],
  }
}

spec fn Visit.is_at(self, turn: Turn, lean: Lean, side_squared: F64) -> Bool {
  @has_lean(lean) and @has_turn(turn, side_squared, slice_count(@entry.section) - lean.slices_left)
}

spec fn Visit.has_lean(self, lean: Lean) -> Bool {
  (bend, cable) = (@entry.section, @entry.cable)
  (done, half) = (slice_count(bend) - lean.slices_left, slice_angle(bend) / 2.0)
  room = room_in_bend(@entry.room, @all_resist, physics.side_squared(bend, cable))
  bend.angle != 0
    and not bend.is_level()
    and 0 <= done <= slice_count(bend)
    and identical(lean.rise, physics.lean(bend, cable, done).rise)
    and identical(lean.inward, physics.lean(bend, cable, done).inward)
    and identical(lean.half_cos, half.cos())
    and identical(lean.half_sin, half.sin())
    and identical(lean.room, room_after_slices(bend, cable, room, done))
}

spec fn Visit.has_turn(self, turn: Turn, side_squared: F64, done: Int) -> Bool {
  opaque
  (bend, cable, frictions) = (@entry.section, @entry.cable, @entry.frictions)
  identical(side_squared, physics.side_squared(bend, cable)) and every k in 0..width {
    identical(turn.cosh[k], (frictions[k] * slice_angle(bend)).cosh())
      and identical(turn.sinh[k], (frictions[k] * slice_angle(bend)).sinh())
      and agrees(
        turn.tension[k],
        turn.peak[k],
        pull_slices(bend, cable, frictions[k], @entry.tension[k], done),
      )
      and if @all_resist { resists_in(bend, frictions[k]) }
  }
}

spec fn Slices.of(self, track: Track) -> Slice {
  Slice { before: @before[track], after: @after[track] }
}

spec fn Lean.leads_to(self, next: Lean, slice: Slice) -> Bool {
  (cos, sin) = (@half_cos, @half_sin)
  (middle_rise, middle) = (@rise * cos + @inward * sin, @inward * cos - @rise * sin)
  identical(next.rise, middle_rise * cos + middle * sin)
    and identical(next.inward, middle * cos - middle_rise * sin)
    and identical(next.half_cos, cos)
    and identical(next.half_sin, sin)
    and identical(slice.before, @inward - 2.0 * middle)
    and identical(slice.after, 2.0 * middle - next.inward)
    and identical(next.room, room_after_slice(@room, slice))
    and if @slices_left > 0 { next.slices_left == @slices_left - 1 }
}

spec fn Turn.leads_to(self, next: Turn, slice: Slice, side_squared: F64) -> Bool {
  opaque
  identical(next.cosh, @cosh) and identical(next.sinh, @sinh) and every k in 0..width {
    pressing = @tension[k] + slice.before
    leaving =
      @cosh[k] * pressing + @sinh[k] * physics.wall_force(pressing, side_squared) + slice.after
    identical(next.tension[k], max(leaving, 0.0))
      and identical(next.peak[k], larger(@peak[k], next.tension[k]))
  }
}

spec fn Visit.has_slice(self, slice: Slice, done: Int) -> Bool {
  identical(slice.before, physics.before(@entry.section, @entry.cable, done))
    and identical(slice.after, physics.after(@entry.section, @entry.cable, done))
}

proof fn lean_moves_on(visit: Visit, lean: Lean, next: Lean, slice: Slice) {
  require visit.has_lean(lean), lean.slices_left > 0, lean.leads_to(next, slice)

  claim visit.has_lean(next)
    and visit.has_slice(slice, slice_count(visit.entry.section) - lean.slices_left)
}

proof fn turn_moves_on(
  visit: Visit,
  turn: Turn,
  next: Turn,
  slice: Slice,
  side_squared: F64,
  done: Int,
) {
  require done >= 0, visit.has_turn(turn, side_squared, done), visit.has_slice(slice, done)
  require turn.leads_to(next, slice, side_squared)

  claim visit.has_turn(next, side_squared, done + 1)

  unfold visit.has_turn(turn, side_squared, done)
  unfold visit.has_turn(next, side_squared, done + 1)
  unfold turn.leads_to(next, slice, side_squared)
}
