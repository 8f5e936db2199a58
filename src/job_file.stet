// Reads a job file. README.md describes its lines.
import parallel
import ./conductors { Conductors }
import ./job {
  Angle, Bend, BrakeStep, Cable, Degrees, Friction, Job, Measure, MeasureOrZero, Run, Slope,
  SuppliedFriction, Units, can_join, finest_step,
}
import ./names
import ./piece { Piece }
import ./route { Part, Route, long_route }
import ./wires { Diameter, Wires }
import ./words { Conductor, Ground, Line, Mistake, missing }

// Reads a whole file, a line at a time.
pub fn read(input: [u8]) -> Job {
  var draft = Draft()
  draft.add_bytes(input)
  draft.finish(_ => ()).0
}

// The file's size, if that's known, saves moving the route as it grows.
pub fn Draft.new(file_size: Size = 0) -> Draft {
  var draft = Draft {}
  draft.route.reserve(file_size / 48)
  draft
}

// Adds the file's next piece. That does the same as adding its bytes.
pub fn Draft.add(edit self, piece: Piece) {
  claim @route.starts_with(old @route)

  @add_bytes(piece.head)
  if piece.lines > 0 {
    @route.append(piece.route, @lines)
    @lines += piece.lines
    @next_line = 0
  }

  @add_bytes(piece.tail)
}

fn Draft.add_bytes(edit self, bytes: [u8]) {
  claim @route.starts_with(old @route)

  var rest = bytes
  while rest.cut('\n') is (line, some(after)) {
    @unfinished.extend(line)
    @end_line()
    rest = after
  }

  @unfinished.extend(rest)
}

fn Draft.end_line(edit self) {
  claim @route.starts_with(old @route)

  var bytes = @unfinished.take()
  @lines += 1
  @add_line(
    @lines,
    if @lines == 1 { bytes.strip_prefix("\u{feff}") else bytes } else { bytes },
  ) catch e {
    check_names(@route)
    fail e
  }

  bytes.clear()
  @unfinished = bytes
}

fn set_once<T>(line: Line, edit setting: T?, take value: T) {
  if setting is not none { fail line.mistake("'{line.words[0]}' was already given") }
  setting = value
}

// A setting that can only be checked against the others once they've all been read.
data Given<T> { line: Int, value: T }

fn given<T>(line: Line, take value: T) -> Given<T> { Given { line: line.number, value } }

// A bend that's waiting for the next run, which gives the slope that it ends at.
data OpenBend { line: Int, angle: Angle, radius: Measure, entry: Slope }

// What the lines so far have said.
pub type Draft {
  lines: Int = 0,
  unfinished: List<u8> = [],  // The start of the next line.
  units: Units? = none,
  weight: Measure? = none,
  max_tension: Measure? = none,
  max_sidewall: Measure? = none,
  back_tension: MeasureOrZero? = none,
  back_tension_line: Int = 0,
  brake_step: BrakeStep? = none,
  frictions: List<SuppliedFriction>? = none,
  conductor: Given<Conductor>? = none,
  conduit: Given<Diameter>? = none,
  ground: Given<Ground>? = none,
  max_pull: Given<Measure>? = none,
  route: Route = Route(),
  open_bend: OpenBend? = none,
  has_place: Bool = false,  // Whether the latest part of the route is a place.
  next_line: Int = 0,       // The line on which the next part wouldn't need a mark.
}

fn Draft.add_line(edit self, number: Int, bytes: [u8]) {
  claim @route.starts_with(old @route)

  line = Line.read(number, bytes)
  keyword = line.words.first() else return
  match keyword {
    "units" => set_once(line, edit @units, line.units())
    "weight" => set_once(line, edit @weight, line.measure(line.value()))
    "max-tension" => set_once(line, edit @max_tension, line.measure(line.value()))
    "max-sidewall" => set_once(line, edit @max_sidewall, line.measure(line.value()))
    "back-tension" => {
      set_once(line, edit @back_tension, line.measure_or_zero(line.value()))
      @back_tension_line = number
    }
    "brake-step" => set_once(line, edit @brake_step, line.brake_step(line.value()))
    "friction" => set_once(line, edit @frictions, line.frictions())
    "conductors" => set_once(line, edit @conductor, given(line, line.conductor()))
    "conduit" => set_once(line, edit @conduit, given(line, line.diameter(line.value())))
    "ground" => set_once(line, edit @ground, given(line, line.ground()))
    "max-pull" => set_once(line, edit @max_pull, given(line, line.measure(line.value())))
    "place" => @add_place(line)
    "run" => @add_run(line)
    "bend" => @add_bend(line)
    else => fail line.mistake("a line can't start with '{keyword}'")
  }
}

// Records the line of a part that belongs to the latest joint.
fn Draft.note(edit self, part: Part, line: Line) {
  claim @route.starts_with(old @route) and (old @route).starts_with(@route)
  claim identical(@open_bend, old @open_bend)

  if line.number != @next_line { @route.mark(@route.joints() - 1, part, line.number) }
  @next_line = line.number + 1
  @has_place = part is :place
}

fn Draft.add_place(edit self, line: Line) {
  claim @route.starts_with(old @route) and @route.size() == old @route.size()
  claim identical(@open_bend, old @open_bend)
  claim if succeeds {
    @route.joints() == old @route.joints() + 1
      and @route.has_place(old @route.joints(), line.place())
  }

  place = line.place()
  if @has_place {
    fail line.mistake("two places need a run or bend between them")
  }

  @route.push_joint(place)

  // The run of no length that will end the bend's stretch is on no line.
  if @open_bend is not none { @next_line = 0 }
  @note(:place, line)
}

// Returns the slope of the latest section, if that is a run.
fn Draft.run_slope(self) -> Slope? {
  if @open_bend is none { Degrees.units(try @route.slopes.last()) } else { none }
}

// The stretches from `first` on hold the open bend, if there is one, and then the run. Any other
// section in them has no length. A place between the two gives each a stretch of its own.
spec fn ends_with(route: Route, first: Int, bend: OpenBend?, has_place: Bool, run: Run) -> Bool {
  (slope, length) = (i32(run.slope.units), run.length.abs())
  open =
    bend else return route.size() == first + 1 and route.has_stretch(first, 0, 0.0, slope, length)
  angle = u32(open.angle.units)
  if has_place {
    route.size() == first + 2
      and route.has_stretch(first, angle, open.radius, slope, 0.0)
      and route.has_stretch(first + 1, 0, 0.0, slope, length)
  } else {
    route.size() == first + 1 and route.has_stretch(first, angle, open.radius, slope, length)
  }
}

fn Draft.add_run(edit self, line: Line) {
  claim @route.starts_with(old @route)
  claim if succeeds {
    @open_bend is none
      and ends_with(@route, old @route.size(), old @open_bend, old @has_place, line.run())
  }

  // A joint that has no place allows nothing.
  claim every joint in old @route.joints()..@route.joints() { @route.has_place(joint, none) }

  run = line.run()
  if @run_slope() is some(slope) and slope != run.slope {
    fail line.mistake("the slope changes here, so a bend has to come before this run")
  }

  if @open_bend.take() is some(OpenBend { line: bend_line, angle, radius, entry }) {
    if not can_join(angle, entry, run.slope) {
      fail Mistake {
        line: bend_line,
        message: "a bend of this angle can't join the slopes of the runs on either side",
      }
    }

    bend = Bend { angle, radius, entry, exit: run.slope }
    if @has_place {
      @route.push_stretch(bend, Run { ..run, length: 0.0 })
      @route.push_stretch(none, run)
    } else {
      @route.push_stretch(bend, run)
    }
  } else {
    if not @has_place { @route.push_joint(none) }
    @route.push_stretch(none, run)
  }

  @note(:run, line)
}

const lone_bend = "a bend needs a run on each side to give its slopes, even if that's 'run 0'"

fn Draft.add_bend(edit self, line: Line) {
  claim @route.starts_with(old @route) and @route.size() == old @route.size()
  claim every joint in old @route.joints()..@route.joints() { @route.has_place(joint, none) }
  claim if succeeds {
    old @open_bend is none
      and @open_bend is some(bend)
      and bend.angle == line.angle(line.words[1])
      and bend.radius == line.measure(line.words[3])
  }

  [_, angle, "radius", radius] =
    line.words else fail line.mistake("expected 'bend DEGREES radius LENGTH'")
  entry = @run_slope() else fail line.mistake(lone_bend)
  @open_bend = OpenBend {
    line: line.number,
    angle: line.angle(angle),
    radius: line.measure(radius),
    entry,
  }

  if not @has_place { @route.push_joint(none) }
  @note(:bend, line)
}

// Names are compared only once reading stops, so this has to come before any later mistake.
fn check_names(route: Route) {
  (joint, earlier) = names.first_repeat(route) else return
  name = route.name(joint).utf8_lossy()
  fail Mistake {
    line: route.line(joint, :place),
    message: "line {route.line(earlier, :place)} already has a place called {name}",
  }
}

// Returns none if the job has no `conductors`. Fails at the first line that the others don't allow.
fn Draft.wires(self) -> Wires? {
  var mistakes = List<(Int, Text)>()
  if @conductor is some(conductor) {
    if @conduit is none { mistakes.push(conductor.lacks("conductors", "conduit")) }
    if @ground is some(ground) and ground.value.diameter >= conductor.value.diameter {
      mistakes.push((ground.line, "the ground has to be thinner than the conductors"))
    }
  } else {
    if @conduit is some(setting) { mistakes.push(setting.lacks("conduit", "conductors")) }
    if @ground is some(setting) { mistakes.push(setting.lacks("ground", "conductors")) }
    if @max_pull is some(setting) { mistakes.push(setting.lacks("max-pull", "conductors")) }
  }

  if mistakes.min() is some((line, message)) { fail Mistake { line, message } }
  Conductor { lay, diameter } = (try @conductor).value
  Wires { lay, diameter, ground: @ground?.value.diameter, conduit: (try @conduit).value }
}

fn Given.lacks(self, keyword: Str, needed: Str) -> (Int, Text) {
  (@line, "'{keyword}' needs a '{needed}' line")
}

fn Draft.conductors(self) -> Conductors? {
  Conductors {
    wires: try @wires(),
    weight: @weight else fail missing("weight"),
    ground_weight: @ground?.value.weight else 0.0,
    max_tension: @max_tension else fail missing("max-tension"),
    max_sidewall: @max_sidewall else fail missing("max-sidewall"),
    max_pull: @max_pull?.value,
    frictions: @frictions else fail missing("friction"),
  }
}

fn Draft.bundle(self, units: Units, conductors: Conductors) -> Cable {
  cable = conductors.cable(units, @back_tension else 0.0, @brake_step else finest_step)
  if cable.back_tension >= cable.max_tension {
    fail Mistake {
      line: @back_tension_line,
      message: "back-tension has to be less than the bundle's tension limit",
    }
  }

  cable
}

fn Draft.cable(self, units: Units) -> Cable {
  weight = @weight else fail missing("weight")
  max_tension = @max_tension else fail missing("max-tension")
  max_sidewall = @max_sidewall else fail missing("max-sidewall")
  back_tension = @back_tension else 0.0
  if back_tension >= max_tension {
    fail Mistake {
      line: @back_tension_line,
      message: "back-tension has to be less than max-tension",
    }
  }

  Cable {
    weight: weight * units.gravity,
    max_tension,
    max_sidewall,
    back_tension,
    brake_step: @brake_step else finest_step,
  }
}

fn Draft.check_route(self) {
  claim if succeeds { @open_bend is none }

  if @open_bend is some(bend) { fail Mistake { line: bend.line, message: lone_bend } }
  end = @route.size()
  if end == 0 { fail missing("run") }
  if @route.name(0).is_empty() {
    fail Mistake { line: @route.line(0, :run), message: "the route has to start with a place" }
  }

  if not @has_place {
    fail Mistake { line: @route.line(end - 1, :run), message: "the route has to end with a place" }
  }

  @check_end(0)
  if @route.reels.first_where(reel => 0 < reel.joint < end) is some(reel) {
    line = @route.line(reel.joint, :place)
    fail Mistake { line, message: "the reel can only stand at an end of the route" }
  }

  @check_end(end)
}

fn Draft.check_end(self, joint: Int) {
  if @route.price(:box, joint) is not none {
    line = @route.line(joint, :place)
    fail Mistake { line, message: "an end of the route is open already, and takes no box" }
  }
}

// Returns the job, and what `work` makes of it. On a long route, names are compared meanwhile.
pub fn Draft.finish<T: Owned>(take self, work: pure fn(Job) -> T) -> (Job, T) {
  claim if succeeds {
    result.0.route.starts_with(@route) and result.0.is_as_entered()
  }

  claim if succeeds { identical(result.1, work(result.0)) }

  @end_line()
  (units, cable, frictions, conductors) = @settings() catch e {
    check_names(@route)
    fail e
  }

  // allow(slow-guard): It looks through the frictions once.
  job = Job { units, cable, frictions, route: @route, conductors }
  if job.route.size() < long_route {
    check_names(job.route)
    made = work(job)
    return (job, made)
  }

  (worked, _) = parallel.both_complete(() => work(job), () => check_names(job.route))
  (job, worked)
}

// Fails if the file lacks something, or its places make no sense.
fn Draft.settings(self) -> (Units, Cable, List<Friction>, Conductors?) {
  claim if succeeds { @open_bend is none }

  units = @units else fail missing("units")
  conductors = @conductors()
  (cable, frictions): (Cable, List<Friction>) = if conductors is some(entered) {
    (@bundle(units, entered), entered.corrected_frictions())
  } else {
    (@cable(units), (@frictions else fail missing("friction")).map(friction => friction))
  }

  @check_route()
  (units, cable, frictions, conductors)
}
