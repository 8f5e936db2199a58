// A number for each of 16 frictions, which vectors work on side by side.
import masks { Lane16 }

pub const width = 16

pub type Row = [F64; width]

pub inline fn row(item: fn(Lane16) -> F64) -> Row {
  claim every k in 0..width { identical(result[k], item(k)) }

  var items = [0.0; width]
  for k in 0..width { items[k] = item(k) }
  items
}

pub inline fn in_all_lanes(test: fn(Lane16) -> Bool) -> Bool {
  claim result == every k in 0..width { test(k) }

  masks.bitmask_x16(k => not test(k)) == 0
}

// This is `max(tension, 0.0)`, in fewer instructions.
pub inline fn taut(tension: F64) -> F64 {
  claim identical(result, max(tension, 0.0))

  if tension <= 0.0 { 0.0 } else { tension }
}

// And this is `max`, unless `peak` isn't a number, or the two are zeros of different signs.
pub inline fn larger(peak: F64, tension: F64) -> F64 {
  if peak > tension { peak } else { tension }
}
