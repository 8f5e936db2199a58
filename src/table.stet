// Writes one pull's table of readings.
//
// Tables differ only in their numbers and in the widths of three columns. So a table starts as a
// copy of a blank one, and its numbers are then laid over the spaces, a whole column at a time.
import hint
import cpu/simd512
import ./figures { most_spelled, spell, size_of, tenths }
import ./job { Job }
import ./sheet { Sheet }
import ./sweep { width }

// Where the numbers of each column end, in a line. If the cable isn't braked, the blank table has
// the back tension at the feed.
data Form { feed: Int, winch: Int, highest: Int, is_braked: Bool }

// Holds the blank tables that have been needed so far.
pub type Tables { frictions: [Text], friction_width: Size, blanks: List<(Form, List<u8>)> = [] }

pub fn Tables.new(frictions: [Text]) -> Tables {
  Tables {
    frictions,
    friction_width: max("friction".size, frictions.map(text => text.size).max() else 0),
  }
}

// Adds the readings of the sheet's pull at this position, and returns the highest at its feed.
pub simd fn Tables.add(edit self, edit out: List<u8>, job: Job, sheet: Sheet, pull: Size) -> F64 {
  simd512.enable()
  var feed = 0.0, winch = 0.0, highest = 0.0
  for group in 0..sheet.groups() {
    readings = sheet.readings(pull, group)
    feed = most(feed, readings.feed, readings.lanes)
    highest = most(highest, readings.highest, readings.lanes)

    // No shorter reading is wider than its heading.
    if highest >= most_spelled { winch = most(winch, readings.winch, readings.lanes) }
  }

  unit = 1 + job.units.force.size
  feed_end = @friction_width + 4 + max("at feed".size - unit, size_of(tenths(feed)))
  winch_end = feed_end + unit + 2 + max("winch reading".size - unit, size_of(tenths(winch)))
  highest_end = winch_end + unit + 2 + max("highest".size - unit, size_of(tenths(highest)))
  form = Form {
    feed: feed_end,
    winch: winch_end,
    highest: highest_end,
    is_braked: feed > job.cable.back_tension,
  }

  at = @blanks.find_where(entry => entry.0 == form) else @add_blank(job, form)

  size = highest_end + unit + "  of limit\n".size
  first_line = out.size + size
  out.extend(@blanks[at].1)
  for group in 0..sheet.groups() {
    readings = sheet.readings(pull, group)
    edit lines = out[first_line + group * width * size..][..readings.lanes * size]
    var shares = [0.0; width]
    for k in 0..width {
      shares[k] = 100.0 * readings.highest[k] / job.cable.max_tension
    }

    if highest >= most_spelled {
      if form.is_braked { put_long(edit lines, size, form.feed, readings.feed) }
      put_long(edit lines, size, form.winch, readings.winch)
      put_long(edit lines, size, form.highest, readings.highest)
    } else {
      if form.is_braked { put(edit lines, size, form.feed, readings.feed) }
      put(edit lines, size, form.winch, readings.winch)
      put(edit lines, size, form.highest, readings.highest)
    }

    put(edit lines, size, size - "%\n".size, shares)
  }

  feed
}

inline fn larger(a: F64, b: F64) -> F64 {
  if a > b { a } else { b }
}

inline fn most(so_far: F64, row: [F64], lanes: Int) -> F64 {
  require row.size == width

  var all = [0.0; width], eight = [0.0; 8], four = [0.0; 4]
  for k in 0..width { all[k] = row[k] }
  for k in 0..width {
    all[k] = if k < lanes { all[k] } else { 0.0 }
  }

  for k in 0..8 { eight[k] = larger(all[k], all[k + 8]) }
  for k in 0..4 { four[k] = larger(eight[k], eight[k + 4]) }
  larger(so_far, larger(larger(four[0], four[1]), larger(four[2], four[3])))
}

// Puts a number on each line. A digit or a point has every bit that a space has.
inline fn put(edit lines: [u8], size: Int, end: Int, numbers: [F64]) {
  require numbers.size == width

  words = spell(numbers)
  var at = end - 8
  for k in 0..width {
    if at > lines.size - 8 { break }
    lines.store_le64(at, lines.load_le64(at) | words[k])
    at += size
  }
}

fn put_long(edit lines: [u8], size: Int, end: Int, numbers: [F64]) {
  hint.no_inline()
  for k in 0..lines.size / size {
    text = numbers[k].to_fixed(1)
    lines[k * size..][end - text.size..end].copy_from(text)
  }
}

// Returns where it put the new blank table.
fn Tables.add_blank(edit self, job: Job, form: Form) -> Int {
  hint.no_inline()
  unit = " {job.units.force}"
  var text = "  friction"
  for (heading, end) in [
    ("at feed", form.feed),
    ("winch reading", form.winch),
    ("highest", form.highest),
  ] {
    text.add(heading.pad_start(end + unit.size - text.size))
  }

  text.add("  of limit\n")
  feed = if form.is_braked { "" } else { job.cable.back_tension.to_fixed(1) }
  var rest = feed.pad_start(form.feed - 2 - @friction_width) + unit
  for size in [form.winch - form.feed, form.highest - form.winch] { rest.add(unit.pad_start(size)) }
  rest.add("%\n".pad_start("  of limit\n".size))

  var blank = text.into_bytes()
  for friction in @frictions {
    blank.extend("  ")
    blank.extend(friction)
    blank.grow_by(@friction_width - friction.size, ' ')
    blank.extend(rest)
  }

  @blanks.push((form, blank))
  @blanks.size - 1
}
