// Takes several pulls through their sloping bends at once, each on a track of its own.
//
// Nearly all of a sheet's time goes to the slices of those bends, where each square root has to
// wait for the one before. So the tracks take their slices in turn.
import ./crossing { Crossing, Heading, pull_slice }
import ./forces { Slice }
import ./grips { Grips }
import ./job { Bend, Cable }
import ./room { room_after_slice, room_in_bend }
import ./vector { Row, taut, width }

pub const tracks = 8

pub type Track = Int where 0 <= it < tracks

// This has a bit for each track that's in it.
pub type TrackSet = u8

// What's the same at every friction. A vector holds it for all of the tracks.
data Leans {
  rise: [F64; tracks] = [0.0; tracks],
  inward: [F64; tracks] = [0.0; tracks],
  half_cos: [F64; tracks] = [0.0; tracks],
  half_sin: [F64; tracks] = [0.0; tracks],
  room: [F64; tracks] = [0.0; tracks],
  slices_left: [Int; tracks] = [0; tracks],
}

data Slices { before: [F64; tracks], after: [F64; tracks] }

// And this is one track's, by friction.
data Turn {
  tension: Row = [0.0; width],
  peak: Row = [0.0; width],
  cosh: Row = [0.0; width],
  sinh: Row = [0.0; width],
}

pub type Turns {
  turns: [Turn; tracks] = [Turn {}; tracks],
  leans: Leans = Leans {},
  side_squared: [F64; tracks] = [0.0; tracks],
  pub readonly busy: TrackSet = 0,  // These are partway through a bend.
  upright: TrackSet = 0,
}

pub fn Turns.new() -> Turns { Turns {} }

pub inline fn Turns.enter(
  edit self,
  track: Track,
  bend: Bend,
  cable: Cable,
  grips: Grips,
  entering: Row,
  room: F64,
  edit heading: Heading,
) {
  heading.face(bend.entry)
  rise = heading.sin
  heading.face(bend.exit)
  inward = if bend.angle == 180 { 0.0 } else { (heading.sin - rise * grips.cos) / grips.sin }
  load = cable.weight * bend.radius
  side_squared = taut(1.0 - rise * rise - inward * inward) * load * load
  @turns[track] = Turn { tension: entering, peak: entering, cosh: grips.cosh, sinh: grips.sinh }
  @leans.rise[track] = rise * load
  @leans.inward[track] = inward * load
  @leans.half_cos[track] = grips.half_cos
  @leans.half_sin[track] = grips.half_sin
  @leans.room[track] = room_in_bend(room, grips.all_resist, side_squared)
  @leans.slices_left[track] = grips.slices
  @side_squared[track] = side_squared
  bit = u8(1) << track
  @busy |= bit
  @upright = (@upright & ~bit) | if side_squared == 0.0 { bit } else { 0 }
}

// Takes slices on the busy tracks until some of them reach the ends of their bends, and returns
// those.
pub inline fn Turns.take_slices(edit self) -> TrackSet {
  var leans = copy @leans
  loop {
    slices = leans.turn()
    finished = leans.finished() & @busy
    pull_on(@busy & ~@upright, edit @turns, slices, @side_squared, false)
    pull_on(@busy & @upright, edit @turns, slices, @side_squared, true)
    if finished != 0 {
      @leans = leans
      @busy &= ~finished
      return finished
    }
  }
}

// Moves each track on by a slice, and returns those slices.
inline fn Leans.turn(edit self) -> Slices {
  var before = [0.0; tracks], after = [0.0; tracks]
  for k in 0..tracks {
    (rise, inward, cos, sin) = (@rise[k], @inward[k], @half_cos[k], @half_sin[k])
    middle_rise = rise * cos + inward * sin
    middle = inward * cos - rise * sin
    end = middle * cos - middle_rise * sin
    before[k] = inward - 2.0 * middle
    after[k] = 2.0 * middle - end
    @rise[k] = middle_rise * cos + middle * sin
    @inward[k] = end
    @room[k] = room_after_slice(@room[k], Slice { before: before[k], after: after[k] })
    @slices_left[k] -%= 1
  }

  Slices { before, after }
}

inline fn Leans.finished(self) -> TrackSet {
  var set: u32 = 0
  for k in 0..tracks {
    set |= if @slices_left[k] == 0 { u32(1) << k } else { 0 }
  }

  u8.wrap(set)
}

inline fn pull_on(
  set: TrackSet,
  edit turns: [Turn; tracks],
  slices: Slices,
  side_squared: [F64; tracks],
  is_upright: Bool,
) {
  var rest = set
  while rest != 0 {
    track = Track(rest.trailing_zeros())
    rest &= rest - 1
    edit turn = turns[track]
    slice = Slice { before: slices.before[track], after: slices.after[track] }
    pull_slice(
      edit turn.tension,
      edit turn.peak,
      slice,
      turn.cosh,
      turn.sinh,
      side_squared[track],
      is_upright,
    )
  }
}

// The track has just reached the end of its bend.
pub inline fn Turns.crossing(self, track: Track) -> Crossing {
  Crossing { tension: @turns[track].tension, peak: @turns[track].peak, room: @leans.room[track] }
}
