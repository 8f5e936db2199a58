// Remembers the functions of each angle of bend, since a job has few angles.
import ./forces { Grip, widest_slice }
import ./job { Bend, radians }
import ./room { resists }
import ./vector { Row, in_all_lanes, width }

// What all bends of one angle have in common, if they're all level or all not.
pub data Grips {
  key: u32,  // Twice the angle in thousandths of a degree, plus 1 if the bend is level.
  slices: Int,
  cos: F64,
  sin: F64,
  half_cos: F64,  // These two are of half a slice.
  half_sin: F64,
  cosh: Row,
  sinh: Row,
  all_resist: Bool,
}

const cache_bits = 7

pub type GripCache {
  pub readonly frictions: Row,
  known: List<Grips> = [],
  slots: [u8; 1 << cache_bits] = [0; 1 << cache_bits],  // One more than a position in `known`.
}

pub fn GripCache.new(frictions: Row) -> GripCache { GripCache { frictions } }

// Returns the position of this bend's grips.
pub inline fn GripCache.find(edit self, bend: Bend) -> Int {
  key = key_of(bend)
  slot = Int((key *% 0x9e37_79b1) >> (32 - cache_bits))
  at = Int(@slots[slot]) - 1
  if at >= 0 and @known[at].key == key { return at }

  fresh = Grips(bend, @frictions)
  if at >= 0 {
    @known[at] = fresh
    return at
  }

  @known.push(fresh)
  @slots[slot] = u8(@known.size)
  @known.size - 1
}

pub inline fn GripCache.get(self, at: Int) -> read Grips { @known[at] }

inline fn key_of(bend: Bend) -> u32 { 2 * u32(bend.angle.units) + u32(bend.is_level()) }

fn Grips.new(bend: Bend, frictions: Row) -> Grips {
  angle = radians(bend.angle)
  slices = if bend.is_level() { 1 } else { bend.angle.units.ceil_div(widest_slice.units) }
  slice = if bend.is_level() { angle } else { angle / F64(slices) }
  var cosh = [0.0; width], sinh = [0.0; width]
  for k in 0..width {
    (cosh[k], sinh[k]) = if k > 0 and frictions[k].bits() == frictions[k - 1].bits() {
      (cosh[k - 1], sinh[k - 1])
    } else {
      ((frictions[k] * slice).cosh(), (frictions[k] * slice).sinh())
    }
  }

  Grips {
    key: key_of(bend),
    slices,
    cos: angle.cos(),
    sin: angle.sin(),
    half_cos: (slice / 2.0).cos(),
    half_sin: (slice / 2.0).sin(),
    cosh,
    sinh,
    all_resist: in_all_lanes(k => resists(cosh[k], sinh[k])),
  }
}
