// Writes one pull's table of readings.
//
// Tables differ only in their numbers and in the widths of three columns. So a table starts as a
// copy of a blank one, and its numbers are then laid over the spaces, a whole column at a time.
import ./figures { add_tenths, size_of, spell }
import ./job { Job }
import ./readings { PullReadings }
import ./rounded { Quantity, Rounded }
import ./vector { width }

// Where the numbers of each column end, in a line. If the cable isn't braked, the blank table has
// the back tension at the feed.
data Form { feed: Int, winch: Int, highest: Int, is_braked: Bool }

// Holds the blank tables that have been needed so far.
pub type Tables { frictions: [Text], friction_width: Size, blanks: List<(Form, List<u8>)> = [] }

pub fn Tables.new(frictions: [Text]) -> Tables {
  Tables {
    frictions,
    friction_width: max("friction".size, frictions.map(text => text.size).max() else 0),
  }
}

pub simd fn Tables.add(edit self, edit out: List<u8>, job: Job, readings: PullReadings) {
  (feed, is_braked) = (readings.at(0).feed.tension, readings.haul.is_braked())
  var winch: u64 = 0, highest: u64 = 0
  for group in readings.groups {
    rows = readings.rows_in(group)
    winch = max(winch, most(group, rows.winch))
    highest = max(highest, most(group, rows.highest))
  }

  unit = 1 + job.units.force.size
  feed_end = @friction_width + 4 + max("at feed".size - unit, size_of(feed))
  winch_end = feed_end + unit + 2 + max("winch reading".size - unit, size_of(winch))
  highest_end = winch_end + unit + 2 + max("highest".size - unit, size_of(highest))
  form = Form { feed: feed_end, winch: winch_end, highest: highest_end, is_braked }

  at = @blanks.find_where(entry => entry.0 == form) else @add_blank(job, form)

  size = highest_end + unit + "  of limit\n".size
  first_line = out.size + size
  out.extend(@blanks[at].1)
  for number, group in readings.groups {
    edit lines = out[first_line + number * width * size..][..group.lanes * size]
    rows = readings.rows_in(group)
    if is_braked { put(edit lines, size, form.feed, group, rows.feed, :tension) }
    put(edit lines, size, form.winch, group, rows.winch, :tension)
    put(edit lines, size, form.highest, group, rows.highest, :tension)
    put(edit lines, size, size - "%\n".size, group, rows.highest, :share)
  }
}

// Returns the highest tension in a row, in tenths.
inline fn most(group: Rounded, start: Int) -> u64 {
  var all = group.small_row(start, :tension) else return most_of_large(group, start)
  var eight = [u32(0); 8], four = [u32(0); 4]
  for k in 0..width {
    all[k] = if u32(k) < u32.wrap(group.lanes) { all[k] } else { 0 }
  }

  for k in 0..8 { eight[k] = max(all[k], all[k + 8]) }
  for k in 0..4 { four[k] = max(eight[k], eight[k + 4]) }
  u64(max(max(four[0], four[1]), max(four[2], four[3])))
}

fn most_of_large(group: Rounded, start: Int) -> u64 {
  var largest: u64 = 0
  for at in start..start + group.lanes { largest = max(largest, group.figure(at).tension) }
  largest
}

// Puts one quantity of a figure on each line. A digit or a point has every bit that a space has.
inline fn put(
  edit lines: [u8],
  size: Int,
  end: Int,
  group: Rounded,
  start: Int,
  quantity: Quantity,
) {
  counts = group.small_row(start, quantity)
    else return put_large(edit lines, size, end, group, start, quantity)
  words = spell(counts)
  var at = end - 8
  for k in 0..width {
    if at > lines.size - 8 { break }
    lines.store_le64(at, lines.load_le64(at) | words[k])
    at += size
  }
}

fn put_large(
  edit lines: [u8],
  size: Int,
  end: Int,
  group: Rounded,
  start: Int,
  quantity: Quantity,
) {
  var text = List<u8>()
  for k in 0..lines.size / size {
    figure = group.figure(start + k)
    text.clear()
    add_tenths(edit text, if quantity is :tension { figure.tension } else { figure.share })
    lines[k * size..][end - text.size..end].copy_from(text)
  }
}

// Returns where it put the new blank table.
fn Tables.add_blank(edit self, job: Job, form: Form) -> Int {
  unit = " {job.units.force}"
  var text = "  friction"
  for (heading, end) in [
    ("at feed", form.feed),
    ("winch reading", form.winch),
    ("highest", form.highest),
  ] {
    text.add(heading.pad_start(end + unit.size - text.size))
  }

  text.add("  of limit\n")
  feed = if form.is_braked { "" } else { job.cable.back_tension.to_fixed(1) }
  var rest = feed.pad_start(form.feed - 2 - @friction_width) + unit
  for size in [form.winch - form.feed, form.highest - form.winch] { rest.add(unit.pad_start(size)) }
  rest.add("%\n".pad_start("  of limit\n".size))

  var blank = text.into_bytes()
  for friction in @frictions {
    blank.extend("  ")
    blank.extend(friction)
    blank.grow_by(@friction_width - friction.size, ' ')
    blank.extend(rest)
  }

  @blanks.push((form, blank))
  @blanks.size - 1
}
