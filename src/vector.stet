// A number for each of 16 frictions, which vectors work on side by side.
import masks { Lane16 }

pub const width = 16

pub type Row = [F64; width]

pub inline fn row(item: fn(Lane16) -> F64) -> Row {
  claim every k in 0..width { identical(result[k], item(k)) }

  var items = [0.0; width]
  for k in 0..width { items[k] = item(k) }
  items
}

pub inline fn in_all_lanes(test: fn(Lane16) -> Bool) -> Bool {
  claim result == every k in 0..width { test(k) }

  masks.bitmask_x16(k => not test(k)) == 0
}

// Adding 0 rules out a sum of -0, so that one instruction can stand in for `max`.
pub inline fn taut_sum(tension: F64, more: F64) -> F64 {
  claim identical(result, max(tension + more, 0.0))

  sum = tension + (more + 0.0)
  if sum < 0.0 { 0.0 } else { sum }
}

// Here the same is done by making sure that what's taken away isn't +0.
pub inline fn taut_difference(tension: F64, less: F64) -> F64 {
  claim identical(result, max(tension - less, 0.0))

  rest = tension - -(0.0 - less)
  if rest < 0.0 { 0.0 } else { rest }
}

// This is `max`, unless `peak` isn't a number, or the two are zeros of different signs.
pub inline fn larger(peak: F64, tension: F64) -> F64 {
  if peak > tension { peak } else { tension }
}
