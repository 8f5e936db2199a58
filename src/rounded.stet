// Keeps readings just as the sheet shows them, which takes half the memory.
import masks
import ./column { Column }
import ./figures { tenths }
import ./job { Cable }
import ./crush { Crush }
import ./vector { width }
import ./sweep { Readings, Rows }

// A tension in tenths, and its share of the tension limit in tenths of a percent.
pub data Figure { tension: u64, share: u64 }

pub type Quantity = tension | share

// A figure is packed into one number, whose low bits are its share.
const share_bits = 10

pub type Rounded {
  pub readonly lanes: Size,
  figures: Column,
  pub readonly rows: List<Rows>,
  pub readonly crush: Crush?,
  pub readonly tensions: ProofOnly<[F64]>,  // The figures were rounded from these.
}

// The tension is under the limit.
pub fn figure_of(tension: F64, cable: Cable) -> Figure {
  Figure { tension: tenths(tension), share: tenths(100.0 * tension / cable.max_tension) }
}

fn Figure.packed(self) -> u64 { (@tension << share_bits) | @share }

// The figures are followed by at least `width` more, so that any row can be read as a vector.
pub simd fn Rounded.of(take readings: Readings, cable: Cable) -> Rounded {
  claim identical(result.tensions, readings.tensions)
  claim result.rows == readings.rows and result.lanes == readings.lanes

  size = readings.tensions.size
  var figures = Column()
  figures.reserve(size + width)
  for start in 0..size - width + 1 by width {
    tensions = readings.tensions[start..start + width]
    if masks.bitmask_x16(k => tensions[k] >= 400_000.0) != 0 { break }
    var row = [u32(0); width]
    for k in 0..width {
      row[k] = (small_tenths(tensions[k]) <<% share_bits)
        | small_tenths(100.0 * tensions[k] / cable.max_tension)
    }

    figures.extend(row)
  }

  for at in figures.size()..size {
    figures.push(figure_of(readings.tensions[at], cable).packed())
  }

  figures.extend([0; width])
  Rounded {
    lanes: readings.lanes,
    figures,
    rows: take readings.rows,
    crush: readings.crush,
    tensions: proof_only(readings.tensions),
  }
}

// This is `tenths` in a form that vectors can do. Adding 2^52 puts a whole number in the low bits.
inline fn small_tenths(number: F64) -> u32 {
  below = (number * 10.0).floor()
  rounds_up = number.mul_add(10.0, -0.5 - below) >= 0.0
  u32.wrap((below + if rounds_up { F64((1 << 52) + 1) } else { F64(1 << 52) }).bits())
}

pub inline fn Rounded.figure(self, at: Int) -> Figure {
  packed = @figures.get(at)
  Figure { tension: packed >> share_bits, share: packed % (1 << share_bits) }
}

// Returns one quantity of each figure in the row at `start`, unless any may be too large for a
// vector. Only the first `lanes` of them belong to the row.
pub inline fn Rounded.small_row(self, start: Int, quantity: Quantity) -> [u32; width]? {
  packed = try @figures.small(start, width)
  var counts = [u32(0); width]
  for k in 0..width {
    counts[k] = if quantity is :tension {
      packed[k] >> share_bits
    } else {
      packed[k] % (1 << share_bits)
    }
  }

  counts
}

// Starts to bring these rows into the cache.
pub inline fn Rounded.prefetch(self, rows: Rows) {
  for start in [rows.feed, rows.winch, rows.highest] {
    @figures.prefetch(start)
    @figures.prefetch(Int(start) + width - 1)
  }
}
