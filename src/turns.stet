// Takes several pulls through their sloping bends at once, each on a track of its own.
//
// Nearly all of a sheet's time goes to the slices of those bends, where each square root has to
// wait for the one before. So the tracks take their slices in turn.
part proofs/turns

import ./crossing { Crossing, Entry, Heading, agrees, pull_slice }
import ./eight { Eight, has, take_first }
import ./forces { Slice }
import ./grips { Grips }
import ./job { Bend, Cable }
import ./physics { pull_slices, section_of, slice_angle, slice_count }
import ./room {
  bend_keeps_room, keeps_room, resists_in, room_after_slice, room_after_slices, room_in_bend,
}
import ./vector { Row, larger, width }

pub const tracks = 8

pub type Track = Int where 0 <= it < tracks

pub type TrackSet = Eight

// What's the same at every friction. A vector holds it for all of the tracks.
data Leans {
  rise: [F64; tracks] = [0.0; tracks],
  inward: [F64; tracks] = [0.0; tracks],
  half_cos: [F64; tracks] = [0.0; tracks],
  half_sin: [F64; tracks] = [0.0; tracks],
  room: [F64; tracks] = [0.0; tracks],
  slices_left: [Int; tracks] = [0; tracks],
}

data Slices { before: [F64; tracks], after: [F64; tracks] }

// And this is one track's, by friction.
data Turn {
  tension: Row = [0.0; width],
  peak: Row = [0.0; width],
  cosh: Row = [0.0; width],
  sinh: Row = [0.0; width],
}

pub type Turns {
  turns: [Turn; tracks] = [Turn {}; tracks],
  leans: Leans = Leans {},
  side_squared: [F64; tracks] = [0.0; tracks],
  pub readonly busy: TrackSet = 0,  // These are partway through a bend.
  upright: TrackSet = 0,
  visits: ProofOnly<[Visit; tracks]> = proof_only([no_visit(); tracks]),
}
  claim every track in 0..tracks {
    if has(@busy, track) {
      @leans.slices_left[track] > 0
        and has(@upright, track) == (@side_squared[track] == 0.0)
        and @visits[track].is_at(@turns[track], @leans.of(track), @side_squared[track])
    }
  }

pub spec fn Turns.entry(self, track: Track) -> Entry { @visits[track].entry }

// Whether a track is at the end of its bend.
pub spec fn Turns.is_through(self, track: Track) -> Bool {
  not has(@busy, track)
    and @leans.slices_left[track] == 0
    and @visits[track].is_at(@turns[track], @leans.of(track), @side_squared[track])
}

pub spec fn Turns.keeps_others(self, earlier: Turns, changed: Track) -> Bool {
  every track in 0..tracks {
    if track != changed {
      has(@busy, track) == has(earlier.busy, track)
        and identical(@entry(track), earlier.entry(track))
        and @is_through(track) == earlier.is_through(track)
    }
  }
}

pub fn Turns.new() -> Turns {
  claim result.busy == 0

  Turns {}
}

pub inline fn Turns.enter(
  edit self,
  track: Track,
  bend: Bend,
  cable: Cable,
  grips: Grips,
  entering: Row,
  room: F64,
  edit heading: Heading,
) {
  spec section = section_of(:bend(bend))
  spec entry = Entry { section, cable, frictions: grips.frictions, tension: entering, room }
  proved require not bend.is_level() and grips.are_of(section)
  claim has(@busy, track) and identical(@entry(track), entry) and @keeps_others(old self, track)

  heading.face(bend.entry)
  rise = heading.sin
  heading.face(bend.exit)
  inward = if bend.angle == 180 { 0.0 } else { (heading.sin - rise * grips.cos) / grips.sin }
  load = cable.weight * bend.radius
  side_squared = max(1.0 - rise * rise - inward * inward, 0.0) * load * load
  @turns[track] = Turn { tension: entering, peak: entering, cosh: grips.cosh, sinh: grips.sinh }
  @leans.rise[track] = rise * load
  @leans.inward[track] = inward * load
  @leans.half_cos[track] = grips.half_cos
  @leans.half_sin[track] = grips.half_sin
  @leans.room[track] = room_in_bend(room, grips.all_resist, side_squared)
  @leans.slices_left[track] = grips.slices
  @side_squared[track] = side_squared
  spec visit = Visit { entry, all_resist: grips.all_resist }
  @visits = proof_only(@visits.with_item_at(track, visit))
  prove visit.has_turn(@turns[track], side_squared, 0)

  prove visit.has_lean(@leans.of(track))
  bit = u64(1) << track
  @busy |= bit
  @upright = (@upright & ~bit) | if side_squared == 0.0 { bit } else { 0 }
}

// Takes slices on the busy tracks until some of them reach the ends of their bends, and returns
// those.
pub inline fn Turns.take_slices(edit self) -> TrackSet {
  claim every track in 0..tracks {
    identical(@entry(track), (old self).entry(track))
      and has(old @busy, track) == (has(@busy, track) or has(result, track))
      and if has(result, track) { @is_through(track) }
  }

  var leans = copy @leans
  loop {
    invariant every track in 0..tracks {
      if has(@busy, track) {
        leans.slices_left[track] > 0
          and @visits[track].is_at(@turns[track], leans.of(track), @side_squared[track])
      }
    }

    spec (earlier, turns) = (leans, @turns)
    slices = leans.turn()
    finished = leans.finished() & @busy
    pull_on(@busy & ~@upright, edit @turns, slices, @side_squared, false)
    pull_on(@busy & @upright, edit @turns, slices, @side_squared, true)
    prove every track in 0..tracks {
      if has(@busy, track) {
        @visits[track].is_at(@turns[track], leans.of(track), @side_squared[track])
      }
    } by {
      done = slice_count(@visits[track].entry.section) - earlier.slices_left[track]
      slice = slices.of(track)
      lean_moves_on(@visits[track], earlier.of(track), leans.of(track), slice)
      turn_moves_on(@visits[track], turns[track], @turns[track], slice, @side_squared[track], done)
    }

    if finished != 0 {
      @leans = leans
      @busy &= ~finished
      return finished
    }
  }
}

// Moves each track on by a slice, and returns those slices.
inline fn Leans.turn(edit self) -> Slices {
  claim every track in 0..tracks { (old self).of(track).leads_to(@of(track), result.of(track)) }

  var before = [0.0; tracks], after = [0.0; tracks]
  for k in 0..tracks {
    (rise, inward, cos, sin) = (@rise[k], @inward[k], @half_cos[k], @half_sin[k])
    middle_rise = rise * cos + inward * sin
    middle = inward * cos - rise * sin
    end = middle * cos - middle_rise * sin
    before[k] = inward - 2.0 * middle
    after[k] = 2.0 * middle - end
    @rise[k] = middle_rise * cos + middle * sin
    @inward[k] = end
    @room[k] = room_after_slice(@room[k], Slice { before: before[k], after: after[k] })
    @slices_left[k] -%= 1
  }

  Slices { before, after }
}

inline fn Leans.finished(self) -> TrackSet {
  claim every track in 0..tracks { has(result, track) == (@slices_left[track] == 0) }

  var set: u64 = 0
  for k in 0..tracks {
    set |= if @slices_left[k] == 0 { u64(1) << k } else { 0 }
  }

  set
}

inline fn pull_on(
  set: TrackSet,
  edit turns: [Turn; tracks],
  slices: Slices,
  side_squared: [F64; tracks],
  is_upright: Bool,
) {
  proved require every track in 0..tracks {
    if has(set, track) { is_upright == (side_squared[track] == 0.0) }
  }

  claim every track in 0..tracks {
    if has(set, track) {
      (old turns)[track].leads_to(turns[track], slices.of(track), side_squared[track])
    } else {
      identical(turns[track], (old turns)[track])
    }
  }

  var rest: TrackSet = set
  while rest != 0 {
    invariant every other in 0..tracks {
      if has(rest, other) { has(set, other) }
    }

    invariant every other in 0..tracks {
      if has(set, other) and not has(rest, other) {
        (old turns)[other].leads_to(turns[other], slices.of(other), side_squared[other])
      } else {
        identical(turns[other], (old turns)[other])
      }
    }

    track = take_first(edit rest)
    edit turn = turns[track]
    slice = Slice { before: slices.before[track], after: slices.after[track] }
    pull_slice(
      edit turn.tension,
      edit turn.peak,
      slice,
      turn.cosh,
      turn.sinh,
      side_squared[track],
      is_upright,
    )
  }
}

pub inline fn Turns.crossing(self, track: Track) -> Crossing {
  spec entry = @entry(track)
  proved require @is_through(track)
  claim result.follows(entry)

  prove every k in 0..width {
    keeps_room(entry.section, entry.cable, entry.frictions[k], entry.room, @leans.room[track])
  } by {
    bend_keeps_room(
      entry.section,
      entry.cable,
      entry.frictions[k],
      entry.room,
      @visits[track].all_resist,
    )
  }

  Crossing { tension: @turns[track].tension, peak: @turns[track].peak, room: @leans.room[track] }
}
