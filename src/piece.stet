// Scans a piece of a job file by itself, so that each core can take a different one.
//
// A piece may start and end anywhere. After a run, what comes next depends only on that run's
// slope, so the scan starts after the piece's first run. It takes the places, bends and runs that
// it finds nothing wrong with, and stops after the last run before anything else. job_file.stet
// reads the bytes on either side a line at a time, so it sees every setting and every mistake.
import ./comments
import ./job { Degrees, Measure, MeasureOrZero, Money, Price }
import ./tidy { Bookmark }
import ./route { Part, Route, length_code, length_from }

// `route` has a joint before each stretch, and counts `lines` from 1. They're between `head` and
// `tail`.
pub data Piece { head: List<u8>, route: Route, lines: Int, tail: List<u8> }

pub fn scan(take bytes: List<u8>) -> Piece {
  var route = Route()

  // Any byte up to the last newline that's scanned can start a load of 8.
  end = (bytes.first_items(max(bytes.size - 8, 0)).find_last('\n') else -1) + 1
  (start, slope) = first_run(bytes, end)
    else return Piece { head: bytes, route, lines: 0, tail: [] }
  route.reserve(bytes.size / 48)
  done = scan_stretches(bytes, start, end, slope, edit route)
  Piece { head: copy bytes[..start], route, lines: done.lines, tail: copy bytes[done.at..] }
}

// Returns where the first whole line that's a run ends, and its slope.
fn first_run(bytes: [u8], end: Size) -> (Size, Int)? {
  var at: Size = 0
  loop {
    at += (try bytes[at..end].find('\n')) + 1
    if at == end { return none }
    var cursor = Cursor { bytes, at }
    cursor.skip_blanks()
    if cursor.keyword("run") and cursor.run() is some(run) { return (cursor.at, run.slope) }
  }
}

// Lengths and prices are coded as in a Route.
data Stop { name: [u8], box: u64, winch: u64, line: Int }
data Turn { angle: Int, radius: u64, line: Int }
data Straight { length: u64, slope: Int }

// After each stretch that it takes, this lets tidy.stet take all that it can.
fn scan_stretches(bytes: [u8], start: Size, end: Size, slope: Int, edit route: Route) -> Bookmark {
  var cursor = Cursor { bytes, at: start }, done = Bookmark { at: start, lines: 0, slope }
  loop {
    if not cursor.start_line(end) { return done }
    var stop = Stop { name: [], box: 0, winch: 0, line: 0 }
    if cursor.keyword("place") {
      stop = cursor.place() else return done
      if not cursor.start_line(end) { return done }
    }

    var turn = Turn { angle: 0, radius: 0, line: 0 }, second: Stop? = none
    if cursor.keyword("bend") {
      turn = cursor.bend() else return done
      if not cursor.start_line(end) { return done }
      if cursor.keyword("place") {
        second = cursor.place() else return done
        if not cursor.start_line(end) { return done }
      }
    }

    if not cursor.keyword("run") { return done }
    run = cursor.run() else return done

    // This is `can_join`. With no bend, it asks that the slope stays the same.
    if not (run.slope - done.slope).abs()
        <= turn.angle
        <= 180_000 - (run.slope + done.slope).abs() {
      return done
    }

    parts = 1 + Int(stop.line > 0) + Int(turn.line > 0)
    if done.lines == 0 or cursor.line != done.lines + parts {
      mark_lines(edit route, stop.line, turn.line, second?.line else 0, cursor.line)
    }

    route.push_coded_joint(stop.name, stop.box, stop.winch)
    if second is some(after) {
      route.push_coded_stretch(turn.angle, turn.radius, run.slope, 0)
      route.push_coded_joint(after.name, after.box, after.winch)
      (turn.angle, turn.radius) = (0, 0)
    }

    route.push_coded_stretch(turn.angle, turn.radius, run.slope, run.length)
    done =
      tidy.scan(bytes, Bookmark { at: cursor.at, lines: cursor.line, slope: run.slope }, edit route)
    (cursor.at, cursor.line) = (done.at, done.lines)
  }
}

// Marks each part of the next stretch or two. A line is 0 for a part that isn't there.
fn mark_lines(edit route: Route, place: Int, bend: Int, second_place: Int, run: Int) {
  joint = route.joints()
  first = [place, bend, run].first_where(line => line > 0) else run
  (first_part, count) = if place > 0 {
    (Part.place, 2 + Int(bend > 0))
  } else if bend > 0 {
    (:bend, 2)
  } else {
    (:run, 1)
  }

  if second_place == 0 and run == first + count - 1 { return route.mark(joint, first_part, first) }

  if place > 0 { route.mark(joint, :place, place) }
  if bend > 0 { route.mark(joint, :bend, bend) }
  if second_place > 0 { route.mark(joint + 1, :place, second_place) }
  route.mark(joint + Int(second_place > 0), :run, run)
}

// `line` counts the newlines that have been passed.
type Cursor { bytes: [u8], at: Size, line: Int = 0 }

inline fn is_blank(byte: u8) -> Bool { byte == ' ' or byte == '\t' or byte == '\r' }

inline fn Cursor.skip_blanks(edit self) {
  while @bytes[@at] <= ' ' and is_blank(@bytes[@at]) { @at += 1 }
}

// Moves to the first word of the next line that has any.
inline fn Cursor.start_line(edit self, end: Size) -> Bool {
  while @at < end {
    if @bytes[@at] > '#' { return true }
    @skip_blanks()
    if not @end_line() { return true }
  }

  false
}

// If the line has no more words, and nothing is wrong with its comment, this passes its end.
inline fn Cursor.end_line(edit self) -> Bool {
  if @bytes[@at] != '\n' {
    if @bytes[@at] != '#' { return false }
    comment = @bytes[@at..].cut('\n').0
    if comments.hides_a_line(comment) { return false }
    @at += comment.size
  }

  @at += 1
  @line += 1
  true
}

// Passes this word, of up to 7 letters, if it's next and a blank follows it.
inline fn Cursor.keyword(edit self, word: Str) -> Bool {
  bits = 8 * word.size
  next = @bytes.load_le64(@at)
  if (next & ((u64(1) << bits) - 1)) != word.bytes.load_le64_padded() { return false }
  if not is_blank(u8.wrap(next >> bits)) { return false }
  @at += word.size + 1
  @skip_blanks()
  true
}

const word_ends = ascii_set(" \t\r\n#")

inline fn Cursor.word(edit self) -> Str? {
  bytes = @bytes[@at..]
  size = bytes.find_in_or_end(word_ends)
  @at += size
  @skip_blanks()
  if size == 0 { none } else { bytes[..size].utf8() }
}

type Kind = length | angle | price

// Reads a number that starts with a digit. A length is coded as in a Route.
fn Cursor.number(edit self, kind: Kind) -> u64? {
  if not @bytes[@at].is_digit() { return none }
  word = try @word()
  match kind {
    :length => length_code(try MeasureOrZero.of(try word.to_float()))
    :angle => u64(try u32.of((try Degrees.read(word)).units))
    :price => u64((try Price.of(try Money.read(word))).units)
  }
}

inline fn Cursor.run(edit self) -> Straight? {
  length = try @number(:length)
  if @end_line() { return Straight { length, slope: 0 } }
  if not @keyword("slope") { return none }
  is_down = @bytes[@at] == '-'
  @at += Int(is_down)
  steepness = Int(try @number(:angle))
  if steepness > 90_000 or not @end_line() { return none }
  Straight { length, slope: steepness * (1 - 2 * Int(is_down)) }
}

inline fn Cursor.bend(edit self) -> Turn? {
  angle = Int(try @number(:angle))
  if not (0 < angle <= 180_000 and @keyword("radius")) { return none }
  radius = try @number(:length)
  if not (is_radius(radius) and @end_line()) { return none }
  Turn { angle, radius, line: @line }
}

inline fn is_radius(code: u64) -> Bool {
  if (code >> 32) == 0 { code > 0 } else { Measure.of(length_from(code)) is not none }
}

inline fn Cursor.place(edit self) -> Stop? {
  name = try @word()
  if name.chars.any(c => c.is_unsafe_to_print()) { return none }

  // The line reader judges a comment that may be part of the name.
  if @bytes[@at] == '#' and (not is_blank(@bytes[@at - 1]) or @bytes[@at + 1].is_digit()) {
    return none
  }

  var box: u64 = 0, winch: u64 = 0
  while not @end_line() {
    if box == 0 and @keyword("box") {
      box = (try @number(:price)) + 1
    } else if winch == 0 and @keyword("winch") {
      winch = (try @number(:price)) + 1
    } else {
      return none
    }
  }

  Stop { name, box, winch, line: @line }
}
