// Reads a job file. README.md describes its lines.
import parallel
import ./conductors { Conductors }
import ./job {
  BrakeStep, Cable, Friction, Job, Measure, MeasureOrZero, SuppliedFriction, Units, finest_step,
}
import ./names
import ./piece { Piece }
import ./route { Route, long_route }
import ./route_draft { RouteDraft }
import ./wires { Diameter, Wires }
import ./words { Conductor, Ground, Line, Mistake, missing }

// Reads a whole file, a line at a time.
pub fn read(input: [u8]) -> Job {
  var draft = Draft()
  draft.add_bytes(input)
  draft.finish(_ => ()).0
}

// The file's size is only a hint, and is 0 if it isn't known.
pub fn Draft.new(file_size: Size = 0) -> Draft { Draft { parts: RouteDraft(file_size) } }

// Adds the file's next piece. That does the same as adding its bytes.
pub fn Draft.add(edit self, piece: Piece) {
  claim @parts.route.starts_with(old @parts.route)

  @add_bytes(piece.head)
  if piece.lines > 0 {
    @parts.append(piece.route, @lines)
    @lines += piece.lines
  }

  @add_bytes(piece.tail)
}

fn Draft.add_bytes(edit self, bytes: [u8]) {
  claim @parts.route.starts_with(old @parts.route)

  var rest = bytes
  while rest.cut('\n') is (line, some(after)) {
    @unfinished.extend(line)
    @end_line()
    rest = after
  }

  @unfinished.extend(rest)
}

fn Draft.end_line(edit self) {
  claim @parts.route.starts_with(old @parts.route)

  var bytes = @unfinished.take()
  @lines += 1
  @add_line(
    @lines,
    if @lines == 1 { bytes.strip_prefix("\u{feff}") else bytes } else { bytes },
  ) catch e {
    check_names(@parts.route)
    fail e
  }

  bytes.clear()
  @unfinished = bytes
}

fn set_once<T>(line: Line, edit setting: T?, take value: T) {
  if setting is not none { fail line.mistake("'{line.words[0]}' was already given") }
  setting = value
}

// A setting that can only be checked against the others once they've all been read.
data Given<T> { line: Int, value: T }

fn given<T>(line: Line, take value: T) -> Given<T> { Given { line: line.number, value } }

// What the lines so far have said.
pub type Draft {
  lines: Int = 0,
  unfinished: List<u8> = [],  // The start of the next line.
  units: Units? = none,
  weight: Measure? = none,
  max_tension: Measure? = none,
  max_sidewall: Measure? = none,
  back_tension: MeasureOrZero? = none,
  back_tension_line: Int = 0,
  brake_step: BrakeStep? = none,
  frictions: List<SuppliedFriction>? = none,
  conductor: Given<Conductor>? = none,
  conduit: Given<Diameter>? = none,
  ground: Given<Ground>? = none,
  max_pull: Given<Measure>? = none,
  parts: RouteDraft,
}

fn Draft.add_line(edit self, number: Int, bytes: [u8]) {
  claim @parts.route.starts_with(old @parts.route)

  line = Line.read(number, bytes)
  keyword = line.words.first() else return
  match keyword {
    "units" => set_once(line, edit @units, line.units())
    "weight" => set_once(line, edit @weight, line.measure(line.value()))
    "max-tension" => set_once(line, edit @max_tension, line.measure(line.value()))
    "max-sidewall" => set_once(line, edit @max_sidewall, line.measure(line.value()))
    "back-tension" => {
      set_once(line, edit @back_tension, line.measure_or_zero(line.value()))
      @back_tension_line = number
    }
    "brake-step" => set_once(line, edit @brake_step, line.brake_step(line.value()))
    "friction" => set_once(line, edit @frictions, line.frictions())
    "conductors" => set_once(line, edit @conductor, given(line, line.conductor()))
    "conduit" => set_once(line, edit @conduit, given(line, line.diameter(line.value())))
    "ground" => set_once(line, edit @ground, given(line, line.ground()))
    "max-pull" => set_once(line, edit @max_pull, given(line, line.measure(line.value())))
    "place" => @parts.add_place(line)
    "run" => @parts.add_run(line)
    "bend" => @parts.add_bend(line)
    else => fail line.mistake("a line can't start with '{keyword}'")
  }
}

// Names are compared only once reading stops, so this has to come before any later mistake.
fn check_names(route: Route) {
  (joint, earlier) = names.first_repeat(route) else return
  name = route.name(joint).utf8_lossy()
  fail Mistake {
    line: route.line(joint, :place),
    message: "line {route.line(earlier, :place)} already has a place called {name}",
  }
}

// Returns none if the job has no `conductors`. Fails at the first line that the others don't allow.
fn Draft.wires(self) -> Wires? {
  var mistakes = List<(Int, Text)>()
  if @conductor is some(conductor) {
    if @conduit is none { mistakes.push(conductor.lacks("conductors", "conduit")) }
    if @ground is some(ground) and ground.value.diameter >= conductor.value.diameter {
      mistakes.push((ground.line, "the ground has to be thinner than the conductors"))
    }
  } else {
    if @conduit is some(setting) { mistakes.push(setting.lacks("conduit", "conductors")) }
    if @ground is some(setting) { mistakes.push(setting.lacks("ground", "conductors")) }
    if @max_pull is some(setting) { mistakes.push(setting.lacks("max-pull", "conductors")) }
  }

  if mistakes.min() is some((line, message)) { fail Mistake { line, message } }
  Conductor { lay, diameter } = (try @conductor).value
  Wires { lay, diameter, ground: @ground?.value.diameter, conduit: (try @conduit).value }
}

fn Given.lacks(self, keyword: Str, needed: Str) -> (Int, Text) {
  (@line, "'{keyword}' needs a '{needed}' line")
}

fn Draft.conductors(self) -> Conductors? {
  Conductors {
    wires: try @wires(),
    weight: @weight else fail missing("weight"),
    ground_weight: @ground?.value.weight else 0.0,
    max_tension: @max_tension else fail missing("max-tension"),
    max_sidewall: @max_sidewall else fail missing("max-sidewall"),
    max_pull: @max_pull?.value,
    frictions: @frictions else fail missing("friction"),
  }
}

fn Draft.bundle(self, units: Units, conductors: Conductors) -> Cable {
  cable = conductors.cable(units, @back_tension else 0.0, @brake_step else finest_step)
  if cable.back_tension >= cable.max_tension {
    fail Mistake {
      line: @back_tension_line,
      message: "back-tension has to be less than the bundle's tension limit",
    }
  }

  cable
}

fn Draft.cable(self, units: Units) -> Cable {
  weight = @weight else fail missing("weight")
  max_tension = @max_tension else fail missing("max-tension")
  max_sidewall = @max_sidewall else fail missing("max-sidewall")
  back_tension = @back_tension else 0.0
  if back_tension >= max_tension {
    fail Mistake {
      line: @back_tension_line,
      message: "back-tension has to be less than max-tension",
    }
  }

  Cable {
    weight: weight * units.gravity,
    max_tension,
    max_sidewall,
    back_tension,
    brake_step: @brake_step else finest_step,
  }
}

// Returns the job, and what `work` makes of it. On a long route, names are compared meanwhile.
pub fn Draft.finish<T: Owned>(take self, work: pure fn(Job) -> T) -> (Job, T) {
  claim if succeeds {
    result.0.route.starts_with(@parts.route) and result.0.is_as_entered()
  }

  claim if succeeds { identical(result.1, work(result.0)) }

  @end_line()
  (units, cable, frictions, conductors) = @settings() catch e {
    check_names(@parts.route)
    fail e
  }

  // allow(slow-guard): It looks through the frictions once.
  job = Job { units, cable, frictions, route: (take @parts).into_route(), conductors }
  if job.route.size() < long_route {
    check_names(job.route)
    made = work(job)
    return (job, made)
  }

  (worked, _) = parallel.both_complete(() => work(job), () => check_names(job.route))
  (job, worked)
}

// Fails if the file lacks something, or its places make no sense.
fn Draft.settings(self) -> (Units, Cable, List<Friction>, Conductors?) {
  claim if succeeds { @parts.has_every_bend() }

  units = @units else fail missing("units")
  conductors = @conductors()
  (cable, frictions): (Cable, List<Friction>) = if conductors is some(entered) {
    (@bundle(units, entered), entered.corrected_frictions())
  } else {
    (@cable(units), (@frictions else fail missing("friction")).map(friction => friction))
  }

  @parts.check()
  (units, cable, frictions, conductors)
}
