// Writes one pull's table of readings.
//
// Tables differ only in their numbers and in the widths of three columns. So a table starts as a
// copy of a blank one, and its numbers are then laid over the spaces, a whole column at a time.
import ./column { Column }
import ./figures { add_tenths, size_of, spell }
import ./job { Job }
import ./rounded { Rounded, share_bits }
import ./vector { width }

// Where the numbers of each column end, in a line. If the cable isn't braked, the blank table has
// the back tension at the feed.
data Form { feed: Int, winch: Int, highest: Int, is_braked: Bool }

// Holds the blank tables that have been needed so far.
pub type Tables { frictions: [Text], friction_width: Size, blanks: List<(Form, List<u8>)> = [] }

pub fn Tables.new(frictions: [Text]) -> Tables {
  Tables {
    frictions,
    friction_width: max("friction".size, frictions.map(text => text.size).max() else 0),
  }
}

// Adds the table of the pull at this position in the readings. If it needs braking, this returns
// the tension at its feed, in tenths.
pub simd fn Tables.add(
  edit self,
  edit out: List<u8>,
  job: Job,
  groups: [Rounded],
  pull: Size,
) -> u64? {
  var feed: u64 = 0, winch: u64 = 0, highest: u64 = 0, is_braked = false
  for readings in groups {
    rows = readings.rows[pull]
    feed = max(feed, most(readings, rows.feed))
    winch = max(winch, most(readings, rows.winch))
    highest = max(highest, most(readings, rows.highest))
    is_braked = is_braked or rows.feed != 0
  }

  unit = 1 + job.units.force.size
  feed_end = @friction_width + 4 + max("at feed".size - unit, size_of(feed))
  winch_end = feed_end + unit + 2 + max("winch reading".size - unit, size_of(winch))
  highest_end = winch_end + unit + 2 + max("highest".size - unit, size_of(highest))
  form = Form { feed: feed_end, winch: winch_end, highest: highest_end, is_braked }

  at = @blanks.find_where(entry => entry.0 == form) else @add_blank(job, form)

  size = highest_end + unit + "  of limit\n".size
  first_line = out.size + size
  out.extend(@blanks[at].1)
  for group, readings in groups {
    edit lines = out[first_line + group * width * size..][..readings.lanes * size]
    (figures, rows) = (readings.figures, readings.rows[pull])
    if is_braked {
      put(edit lines, size, form.feed, figures, rows.feed, :tension)
    }

    put(edit lines, size, form.winch, figures, rows.winch, :tension)
    put(edit lines, size, form.highest, figures, rows.highest, :tension)
    put(edit lines, size, size - "%\n".size, figures, rows.highest, :share)
  }

  if is_braked { feed } else { none }
}

// Returns the highest tension in a row, in tenths.
inline fn most(readings: Rounded, start: Int) -> u64 {
  row = readings.figures.small(start, width) else return most_of_large(readings, start)
  var all = [u32(0); width], eight = [u32(0); 8], four = [u32(0); 4]
  for k in 0..width { all[k] = row[k] }
  for k in 0..width {
    all[k] = if u32(k) < u32.wrap(readings.lanes) { all[k] } else { 0 }
  }

  for k in 0..8 { eight[k] = max(all[k], all[k + 8]) }
  for k in 0..4 { four[k] = max(eight[k], eight[k + 4]) }
  u64(max(max(four[0], four[1]), max(four[2], four[3])) >> share_bits)
}

fn most_of_large(readings: Rounded, start: Int) -> u64 {
  var largest: u64 = 0
  for at in start..start + readings.lanes { largest = max(largest, readings.figures.get(at)) }
  largest >> share_bits
}

type Part = tension | share

// Puts one part of a figure on each line. A digit or a point has every bit that a space has.
inline fn put(edit lines: [u8], size: Int, end: Int, figures: Column, start: Int, part: Part) {
  row = figures.small(start, width)
    else return put_large(edit lines, size, end, figures, start, part)
  var counts = [u32(0); width]
  for k in 0..width {
    counts[k] = if part is :tension { row[k] >> share_bits } else { row[k] % (1 << share_bits) }
  }

  words = spell(counts)
  var at = end - 8
  for k in 0..width {
    if at > lines.size - 8 { break }
    lines.store_le64(at, lines.load_le64(at) | words[k])
    at += size
  }
}

fn put_large(edit lines: [u8], size: Int, end: Int, figures: Column, start: Int, part: Part) {
  var text = List<u8>()
  for k in 0..lines.size / size {
    figure = figures.get(start + k)
    text.clear()
    add_tenths(
      edit text,
      if part is :tension { figure >> share_bits } else { figure % (1 << share_bits) },
    )
    lines[k * size..][end - text.size..end].copy_from(text)
  }
}

// Returns where it put the new blank table.
fn Tables.add_blank(edit self, job: Job, form: Form) -> Int {
  unit = " {job.units.force}"
  var text = "  friction"
  for (heading, end) in [
    ("at feed", form.feed),
    ("winch reading", form.winch),
    ("highest", form.highest),
  ] {
    text.add(heading.pad_start(end + unit.size - text.size))
  }

  text.add("  of limit\n")
  feed = if form.is_braked { "" } else { job.cable.back_tension.to_fixed(1) }
  var rest = feed.pad_start(form.feed - 2 - @friction_width) + unit
  for size in [form.winch - form.feed, form.highest - form.winch] { rest.add(unit.pad_start(size)) }
  rest.add("%\n".pad_start("  of limit\n".size))

  var blank = text.into_bytes()
  for friction in @frictions {
    blank.extend("  ")
    blank.extend(friction)
    blank.grow_by(@friction_width - friction.size, ' ')
    blank.extend(rest)
  }

  @blanks.push((form, blank))
  @blanks.size - 1
}
