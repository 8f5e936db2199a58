// Remembers the functions of each angle of bend, since a job has few angles.
import ./forces { widest_slice }
import ./job { Bend, radians }
import ./physics { Section, in_radians, section_of, slice_angle, slice_count }
import ./room { resists, resists_in }
import ./vector { Row, in_all_lanes, width }

// What all bends of one angle have in common, if they're all level or all not.
pub data Grips {
  key: u32,  // Twice the angle in thousandths of a degree, plus 1 if the bend is level.
  slices: Int,
  cos: F64,
  sin: F64,
  half_cos: F64,  // These two are of half a slice.
  half_sin: F64,
  cosh: Row,
  sinh: Row,
  all_resist: Bool,
  frictions: ProofOnly<Row>,
}

pub spec fn Grips.are_of(self, bend: Section) -> Bool {
  (angle, slice, frictions) = (in_radians(bend.angle), slice_angle(bend), @frictions)
  @slices == slice_count(bend)
    and identical(@cos, angle.cos())
    and identical(@sin, angle.sin())
    and identical(@half_cos, (slice / 2.0).cos())
    and identical(@half_sin, (slice / 2.0).sin())
    and every k in 0..width {
      identical(@cosh[k], (frictions[k] * slice).cosh())
        and identical(@sinh[k], (frictions[k] * slice).sinh())
        and if @all_resist { resists_in(bend, frictions[k]) }
    }
}

// A bend that has this key.
spec fn bend_with(key: u32) -> Section {
  Section { angle: Int(key) / 2, size: 1.0, entry: 0, exit: 1 - Int(key) % 2 }
}

const cache_bits = 7

pub type GripCache {
  pub readonly frictions: Row,
  known: List<Grips> = [],
  slots: [u8; 1 << cache_bits] = [0; 1 << cache_bits],  // One more than a position in `known`.
}
  claim every grips in @known {
    grips.are_of(bend_with(grips.key)) and identical(grips.frictions, @frictions)
  }

pub fn GripCache.new(frictions: Row) -> GripCache {
  claim identical(result.frictions, frictions)

  GripCache { frictions }
}

// Returns the position of this bend's grips.
pub inline fn GripCache.find(edit self, bend: Bend) -> Int {
  claim identical(@frictions, old @frictions)
  claim 0 <= result < @known.size and @get(result).are_of(section_of(:bend(bend)))
  claim identical(@get(result).frictions, @frictions)

  key = key_of(bend)
  slot = Int((key *% 0x9e37_79b1) >> (32 - cache_bits))
  at = Int(@slots[slot]) - 1
  if at >= 0 and @known[at].key == key { return at }

  fresh = Grips(bend, @frictions)
  if at >= 0 {
    @known[at] = fresh
    return at
  }

  @known.push(fresh)
  @slots[slot] = u8(@known.size)
  @known.size - 1
}

pub inline fn GripCache.get(self, at: Int) -> read Grips { @known[at] }

inline fn key_of(bend: Bend) -> u32 { 2 * u32(bend.angle.units) + u32(bend.is_level()) }

fn Grips.new(bend: Bend, frictions: Row) -> Grips {
  claim result.key == key_of(bend) and result.are_of(bend_with(result.key))
  claim identical(result.frictions, frictions)

  angle = radians(bend.angle)
  slices = if bend.is_level() { 1 } else { bend.angle.units.ceil_div(widest_slice.units) }
  slice = if bend.is_level() { angle } else { angle / F64(slices) }
  var cosh = [0.0; width], sinh = [0.0; width]
  for k in 0..width {
    invariant every lane in 0..k {
      identical(cosh[lane], (frictions[lane] * slice).cosh())
        and identical(sinh[lane], (frictions[lane] * slice).sinh())
    }

    // Spare lanes repeat a friction.
    (cosh[k], sinh[k]) = if k > 0 and frictions[k].bits() == frictions[k - 1].bits() {
      (cosh[k - 1], sinh[k - 1])
    } else {
      ((frictions[k] * slice).cosh(), (frictions[k] * slice).sinh())
    }
  }

  Grips {
    key: key_of(bend),
    slices,
    cos: angle.cos(),
    sin: angle.sin(),
    half_cos: (slice / 2.0).cos(),
    half_sin: (slice / 2.0).sin(),
    cosh,
    sinh,
    all_resist: in_all_lanes(k => resists(cosh[k], sinh[k])),
    frictions: proof_only(frictions),
  }
}
