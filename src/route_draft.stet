// Builds a route from a job file's places, bends and runs, and refuses those that don't fit
// together.
import ./job { Angle, Bend, Degrees, Measure, Run, Slope, can_join }
import ./route { Part, Route }
import ./words { Line, Mistake, missing }

// A bend that's waiting for the next run, which gives the slope that it ends at.
data OpenBend { line: Int, angle: Angle, radius: Measure, entry: Slope }

pub type RouteDraft {
  pub readonly route: Route = Route(),
  open_bend: OpenBend? = none,
  has_place: Bool = false,  // Whether the latest part of the route is a place.
  next_line: Int = 0,       // The line on which the next part wouldn't need a mark.
}

// The file's size, if that's known, saves moving the route as it grows.
pub fn RouteDraft.new(file_size: Size) -> RouteDraft {
  var draft = RouteDraft {}
  draft.route.reserve(file_size / 48)
  draft
}

// Adds the stretches that were scanned from a piece, which comes after this many lines.
pub fn RouteDraft.append(edit self, scanned: Route, lines: Int) {
  claim @route.starts_with(old @route)

  @route.append(scanned, lines)
  @next_line = 0
}

// Records the line of a part that belongs to the latest joint.
fn RouteDraft.note(edit self, part: Part, line: Line) {
  claim @route.starts_with(old @route) and (old @route).starts_with(@route)
  claim identical(@open_bend, old @open_bend)

  if line.number != @next_line { @route.mark(@route.joints() - 1, part, line.number) }
  @next_line = line.number + 1
  @has_place = part is :place
}

pub fn RouteDraft.add_place(edit self, line: Line) {
  claim @route.starts_with(old @route) and @route.size() == old @route.size()
  claim identical(@open_bend, old @open_bend)
  claim if succeeds {
    @route.joints() == old @route.joints() + 1
      and @route.has_place(old @route.joints(), line.place())
  }

  place = line.place()
  if @has_place {
    fail line.mistake("two places need a run or bend between them")
  }

  @route.push_joint(place)

  // The run of no length that will end the bend's stretch is on no line.
  if @open_bend is not none { @next_line = 0 }
  @note(:place, line)
}

// Returns the slope of the latest section, if that is a run.
fn RouteDraft.run_slope(self) -> Slope? {
  if @open_bend is none { Degrees.units(try @route.slopes.last()) } else { none }
}

// The stretches from `first` on hold the open bend, if there is one, and then the run. Any other
// section in them has no length. A place between the two gives each a stretch of its own.
spec fn ends_with(route: Route, first: Int, bend: OpenBend?, has_place: Bool, run: Run) -> Bool {
  (slope, length) = (i32(run.slope.units), run.length.abs())
  open =
    bend else return route.size() == first + 1 and route.has_stretch(first, 0, 0.0, slope, length)
  angle = u32(open.angle.units)
  if has_place {
    route.size() == first + 2
      and route.has_stretch(first, angle, open.radius, slope, 0.0)
      and route.has_stretch(first + 1, 0, 0.0, slope, length)
  } else {
    route.size() == first + 1 and route.has_stretch(first, angle, open.radius, slope, length)
  }
}

pub fn RouteDraft.add_run(edit self, line: Line) {
  claim @route.starts_with(old @route)
  claim if succeeds {
    @open_bend is none
      and ends_with(@route, old @route.size(), old @open_bend, old @has_place, line.run())
  }

  // A joint that has no place allows nothing.
  claim every joint in old @route.joints()..@route.joints() { @route.has_place(joint, none) }

  run = line.run()
  if @run_slope() is some(slope) and slope != run.slope {
    fail line.mistake("the slope changes here, so a bend has to come before this run")
  }

  if @open_bend.take() is some(OpenBend { line: bend_line, angle, radius, entry }) {
    if not can_join(angle, entry, run.slope) {
      fail Mistake {
        line: bend_line,
        message: "a bend of this angle can't join the slopes of the runs on either side",
      }
    }

    bend = Bend { angle, radius, entry, exit: run.slope }
    if @has_place {
      @route.push_stretch(bend, Run { ..run, length: 0.0 })
      @route.push_stretch(none, run)
    } else {
      @route.push_stretch(bend, run)
    }
  } else {
    if not @has_place { @route.push_joint(none) }
    @route.push_stretch(none, run)
  }

  @note(:run, line)
}

pub const lone_bend = "a bend needs a run on each side to give its slopes, even if that's 'run 0'"

pub fn RouteDraft.add_bend(edit self, line: Line) {
  claim @route.starts_with(old @route) and @route.size() == old @route.size()
  claim every joint in old @route.joints()..@route.joints() { @route.has_place(joint, none) }
  claim if succeeds {
    old @open_bend is none
      and @open_bend is some(bend)
      and bend.angle == line.angle(line.words[1])
      and bend.radius == line.measure(line.words[3])
  }

  [_, angle, "radius", radius] =
    line.words else fail line.mistake("expected 'bend DEGREES radius LENGTH'")
  entry = @run_slope() else fail line.mistake(lone_bend)
  @open_bend = OpenBend {
    line: line.number,
    angle: line.angle(angle),
    radius: line.measure(radius),
    entry,
  }

  if not @has_place { @route.push_joint(none) }
  @note(:bend, line)
}

// Whether every bend that has been read is in the route.
pub spec fn RouteDraft.has_every_bend(self) -> Bool { @open_bend is none }

// Fails if the route is unfinished, or its equipment makes no sense.
pub fn RouteDraft.check(self) {
  claim if succeeds { @has_every_bend() }

  if @open_bend is some(bend) { fail Mistake { line: bend.line, message: lone_bend } }
  end = @route.size()
  if end == 0 { fail missing("run") }
  if @route.name(0).is_empty() {
    fail Mistake { line: @route.line(0, :run), message: "the route has to start with a place" }
  }

  if not @has_place {
    fail Mistake { line: @route.line(end - 1, :run), message: "the route has to end with a place" }
  }

  @check_end(0)
  if @route.reels.first_where(reel => 0 < reel.joint < end) is some(reel) {
    line = @route.line(reel.joint, :place)
    fail Mistake { line, message: "the reel can only stand at an end of the route" }
  }

  @check_end(end)
}

fn RouteDraft.check_end(self, joint: Int) {
  if @route.price(:box, joint) is not none {
    line = @route.line(joint, :place)
    fail Mistake { line, message: "an end of the route is open already, and takes no box" }
  }
}

pub fn RouteDraft.into_route(take self) -> Route {
  proved require @has_every_bend()
  claim identical(result, @route)

  take @route
}
