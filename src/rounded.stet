// Keeps readings just as the sheet shows them, which takes half the memory.
import masks
import ./column { Column }
import ./figures { tenths }
import ./job { Cable }
import ./crush { Crush }
import ./vector { width }
import ./sweep { Readings, Rows }

// A figure is a tension in tenths, and below that its share of the limit in tenths of a percent.
pub const share_bits = 10

pub type Rounded {
  pub readonly lanes: Size,
  pub readonly figures: Column,
  pub readonly rows: List<Rows>,
  pub readonly crush: Crush?,
  pub readonly tensions: ProofOnly<[F64]>,  // The figures were rounded from these.
}

// The tension is under the limit.
pub fn figure_of(tension: F64, cable: Cable) -> u64 {
  (tenths(tension) << share_bits) | tenths(100.0 * tension / cable.max_tension)
}

// The figures are followed by at least `width` more, so that any row can be read as a vector.
pub simd fn Rounded.of(take readings: Readings, cable: Cable) -> Rounded {
  claim identical(result.tensions, readings.tensions)
  claim result.rows == readings.rows and result.lanes == readings.lanes

  size = readings.tensions.size
  var figures = Column()
  figures.reserve(size + width)
  for start in 0..size - width + 1 by width {
    tensions = readings.tensions[start..start + width]
    if masks.bitmask_x16(k => tensions[k] >= 400_000.0) != 0 { break }
    var row = [u32(0); width]
    for k in 0..width {
      row[k] = (small_tenths(tensions[k]) <<% share_bits)
        | small_tenths(100.0 * tensions[k] / cable.max_tension)
    }

    figures.extend(row)
  }

  for at in figures.size()..size { figures.push(figure_of(readings.tensions[at], cable)) }
  figures.extend([0; width])
  Rounded {
    lanes: readings.lanes,
    figures,
    rows: take readings.rows,
    crush: readings.crush,
    tensions: proof_only(readings.tensions),
  }
}

// This is `tenths` in a form that vectors can do. Adding 2^52 puts a whole number in the low bits.
inline fn small_tenths(number: F64) -> u32 {
  below = (number * 10.0).floor()
  rounds_up = number.mul_add(10.0, -0.5 - below) >= 0.0
  u32.wrap((below + if rounds_up { F64((1 << 52) + 1) } else { F64(1 << 52) }).bits())
}

// Starts to bring a pull's figures into the cache.
pub inline fn Rounded.prefetch(self, pull: Int) {
  rows = @rows[pull]
  for start in [rows.feed, rows.winch, rows.highest] {
    @figures.prefetch(start)
    @figures.prefetch(Int(start) + width - 1)
  }
}
