// Reads a job file, whose lines README.md describes. This cuts it into lines, and words.stet reads
// each one. Places, bends and runs then go to route_draft.stet, and all others to settings.stet.
import parallel
import ./job { Job }
import ./names
import ./piece { Piece }
import ./route { Route, long_route }
import ./route_draft { RouteDraft }
import ./settings { Resolved, Settings }
import ./words { Line, Mistake }

// What the lines so far have said.
pub type Draft {
  lines: Int = 0,
  unfinished: List<u8> = [],  // The start of the next line.
  settings: Settings = Settings(),
  parts: RouteDraft,
}

// Reads a whole file, a line at a time. Only the tests do that, since the command adds pieces.
pub fn read(input: [u8]) -> Job {
  var draft = Draft()
  draft.add_bytes(input)
  draft.finish(_ => ()).0
}

// The file's size is only a hint, and is 0 if it isn't known.
pub fn Draft.new(file_size: Size = 0) -> Draft { Draft { parts: RouteDraft(file_size) } }

// Adds the file's next piece. That does the same as adding its bytes.
pub fn Draft.add(edit self, piece: Piece) {
  claim @parts.route.starts_with(old @parts.route)

  @add_bytes(piece.head)
  if piece.lines > 0 {
    @parts.append(piece.route, @lines)
    @lines += piece.lines
  }

  @add_bytes(piece.tail)
}

fn Draft.add_bytes(edit self, bytes: [u8]) {
  claim @parts.route.starts_with(old @parts.route)

  var rest = bytes
  while rest.cut('\n') is (line, some(after)) {
    @unfinished.extend(line)
    @end_line()
    rest = after
  }

  @unfinished.extend(rest)
}

fn Draft.end_line(edit self) {
  claim @parts.route.starts_with(old @parts.route)

  var bytes = @unfinished.take()
  @lines += 1
  @add_line(
    @lines,
    if @lines == 1 { bytes.strip_prefix("\u{feff}") else bytes } else { bytes },
  ) catch e {
    check_names(@parts.route)
    fail e
  }

  bytes.clear()
  @unfinished = bytes
}

fn Draft.add_line(edit self, number: Int, bytes: [u8]) {
  claim @parts.route.starts_with(old @parts.route)

  line = Line.read(number, bytes)
  keyword = line.words.first() else return
  match keyword {
    "place" => @parts.add_place(line)
    "run" => @parts.add_run(line)
    "bend" => @parts.add_bend(line)
    else => @settings.add(line)
  }
}

// Names are compared only once reading stops, so this has to come before any later mistake.
fn check_names(route: Route) {
  (joint, earlier) = names.first_repeat(route) else return
  name = route.name(joint).utf8_lossy()
  fail Mistake {
    line: route.line(joint, :place),
    message: "line {route.line(earlier, :place)} already has a place called {name}",
  }
}

// Returns the job, and what `work` makes of it. On a long route, names are compared meanwhile.
pub fn Draft.finish<T: Owned>(take self, work: pure fn(Job) -> T) -> (Job, T) {
  claim if succeeds {
    result.0.route.starts_with(@parts.route) and result.0.is_as_entered()
  }

  claim if succeeds { identical(result.1, work(result.0)) }

  @end_line()
  Resolved { units, cable, frictions, conductors } = @resolve() catch e {
    check_names(@parts.route)
    fail e
  }

  // allow(slow-guard): It looks through the frictions once.
  job = Job { units, cable, frictions, route: (take @parts).into_route(), conductors }
  if job.route.size() < long_route {
    check_names(job.route)
    made = work(job)
    return (job, made)
  }

  (worked, _) = parallel.both_complete(() => work(job), () => check_names(job.route))
  (job, worked)
}

// Fails if the file lacks something, or its places make no sense. The settings' mistakes come
// first.
fn Draft.resolve(self) -> Resolved {
  claim if succeeds { @parts.has_every_bend() }

  resolved = @settings.resolve()
  @parts.check()
  resolved
}
