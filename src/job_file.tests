import ./conductors { Conductors }
import ./job { Bend, BrakeStep, Cable, Place, Run }
import ./route_draft { lone_bend }
import ./wires { Wires }

// This takes up lines 1 to 5.
const header = "units us\nweight 2\nmax-tension 900\nmax-sidewall 500\nfriction 0.5 0.2 0.5\n"

// Returns the mistake in a job that has these lines, with `;` between them, after the header.
fn mistake_in(lines: Str) -> Text {
  _ = read(header + lines.replace(";", "\n")) catch e { return "{e.line else 0}: {e.message}" }
  "none"
}

test "reads a whole job" {
  job = read(
    header
      + "back-tension 30\nplace A reel 5 winch 7.50\nrun 10  # along the hall\n\n"
      + "bend 90 radius 2\nplace B box 100\nrun 4 slope 90\nplace C"
  )

  expect job.cable
    == Cable { weight: 2.0, max_tension: 900.0, max_sidewall: 500.0, back_tension: 30.0 }
  expect job.frictions == [0.2, 0.5]
  expect List.filled_by(2 * job.route.size(), section => job.route.shape(section)) == [
    :run(Run { length: 0.0, slope: 0 }),
    :run(Run { length: 10.0, slope: 0 }),
    :bend(Bend { angle: 90, radius: 2.0, entry: 0, exit: 90 }),
    :run(Run { length: 0.0, slope: 90 }),
    :run(Run { length: 0.0, slope: 90 }),
    :run(Run { length: 4.0, slope: 90 }),
  ]
  expect [job.route.line(0, :run), job.route.line(1, :bend), job.route.line(2, :run)] == [8, 10, 12]
  expect [0, 2, 3].map(joint => job.route.line(joint, :place)) == [7, 11, 13]
  expect List.filled_by(job.route.joints(), joint => job.route.place(joint)) == [
    Place { name: "A", reel: 5, winch: 7.5 },
    none,
    Place { name: "B", box: 100 },
    Place { name: "C" },
  ]
}

test "a metric weight is a mass, and becomes newtons" {
  expect read(header.replace("us", "metric") + "place A\nrun 1\nplace B").cable.weight == 19.6133
}

test "reads a file that was saved on Windows" {
  text = header + "place A\nrun 1\nplace B\n"
  expect read("\u{feff}" + text.replace("\n", "\r\n")) == read(text)
}

test "refuses a comment that runs on past a carriage return" {
  expect mistake_in("place A;run 60  # the hall\rrun 60;place B")
    == "7: this comment has a line break that isn't LF or CR LF"
}

test "refuses a name that a comment cuts short" {
  expect mistake_in("place A;run 60;place MH#3 box 1 winch 1;run 60;place B")
    == "8: a name can't have '#', which starts a comment"
  expect mistake_in("place A # 3;run 60#ft;place MH box 1#3;run 60;place B#") == "none"
}

test "refuses a name whose number would be taken for a comment" {
  expect mistake_in("place A;run 60;place Box #3 box 450 winch 120;run 60;place B")
    == "8: a name can't have '#', which starts a comment"
}

test "refuses a number that's out of range" {
  expect mistake_in("run -1") == "6: expected a number from 0 to 1,000,000,000, not '-1'"
  expect mistake_in("run nan") == "6: expected a number from 0 to 1,000,000,000, not 'nan'"
  expect mistake_in("weight 0") == "6: expected a number from 0.001 to 1,000,000,000, not '0'"
  expect mistake_in("friction 35") == "6: expected a friction from 0.001 to 2, not '35'"
  expect mistake_in("run 1 slope 91").starts_with("6: expected a slope from -90 to 90")
  expect mistake_in("run 1;bend {each("0", "181")} radius 1").starts_with("7: expected an angle")
  expect mistake_in("place A winch {each("-1", "0.001")}").starts_with("6: expected a price")
  expect mistake_in("back-tension 900") == "6: back-tension has to be less than max-tension"
}

test "refuses a line that it doesn't understand" {
  expect mistake_in("rnu 5") == "6: a line can't start with 'rnu'"
  expect mistake_in("run 5 up 3") == "6: expected 'run LENGTH' or 'run LENGTH slope DEGREES'"
  expect mistake_in("run 5;bend 90") == "7: expected 'bend DEGREES radius LENGTH'"
  expect mistake_in("back-tension 1 2") == "6: expected one value after 'back-tension'"
  expect mistake_in("friction") == "6: expected one or more values after 'friction'"
  expect mistake_in("units si") == "6: expected 'units metric' or 'units us'"
  expect mistake_in(each("place", "place A winch", "place A crane 5"))
    .starts_with("6: expected 'place NAME'")
  expect mistake_in("place A\u{1b}") == "6: a name can't have control characters"
  expect read([0xff]) fails Mistake { line: 1, message: "this isn't UTF-8" }
}

test "refuses what's given twice or not at all" {
  expect mistake_in("weight 3") == "6: 'weight' was already given"
  expect mistake_in("place A winch 1 winch 2") == "6: 'winch' was already given"
  expect mistake_in("place A;run 1;place A") == "8: line 6 already has a place called A"
  expect mistake_in("place A;run 1;;bend 9 radius 1;place A;rnu")
    == "10: line 6 already has a place called A"
  expect mistake_in("place A") == "0: the job has no 'run' line"

  keyword = each("units", "weight", "max-tension", "max-sidewall", "friction")
  expect read(header.replace(keyword, "#") + "place A\nrun 1\nplace B") fails Mistake {
    line: none,
    message: "the job has no '{keyword}' line",
  }
}

test "refuses a repeated name on a long route too" {
  middle = List.filled_by(long_route, n => "run 1;place P{n};").join("")
  expect mistake_in("place A;{middle}run 1;place P1")
    == "4008: line 10 already has a place called P1"
}

test "refuses a conduit that can't be built" {
  expect mistake_in("run 1;run 1 slope 5")
    == "7: the slope changes here, so a bend has to come before this run"
  expect mistake_in("run 1;bend 45 radius 1;run 1 slope 90")
    == "7: a bend of this angle can't join the slopes of the runs on either side"
  expect mistake_in("place A;bend 9 radius 1") == "7: {lone_bend}"
  expect mistake_in("run 1;bend 9 radius 1;bend 9 radius 1") == "8: {lone_bend}"
  expect mistake_in("place A;run 1;bend 9 radius 1;place B") == "8: {lone_bend}"
}

test "refuses places that make no sense" {
  expect mistake_in("run 1;place B") == "6: the route has to start with a place"
  expect mistake_in("place A;run 1") == "7: the route has to end with a place"
  expect mistake_in("place A;place B") == "7: two places need a run or bend between them"
  expect mistake_in("place A;run 1;place B box 1")
    == "8: an end of the route is open already, and takes no box"
  expect mistake_in("place A;run 1;place B reel 1;run 1;place C")
    == "8: the reel can only stand at an end of the route"
}

const short_route = "place A;run 1;place B"

test "reads the settings for several conductors, wherever they are" {
  job = read(
    "ground weight 0.5 diameter 0.25\n{header}place A\nconduit 5\nrun 1\n"
      + "max-pull 2000\nplace B\nconductors 3 diameter 1.001 twisted"
  )

  expect job.conductors == Conductors {
    wires: Wires { lay: :triangular, diameter: 1.001, ground: 0.25, conduit: 5 },
    weight: 2.0,
    ground_weight: 0.5,
    max_tension: 900.0,
    max_sidewall: 500.0,
    max_pull: 2000.0,
    frictions: [0.2, 0.5],
  }
}

test "refuses conductors that it doesn't understand" {
  count = each("0", "5", "-1", "2.5", "three")
  expect mistake_in("conductors {count} diameter 1")
    == "6: expected 1 to 4 conductors, not '{count}'"
  expect mistake_in("conductors {each(1, 2, 4)} diameter 1 twisted")
    == "6: only three conductors can be twisted"
  expect mistake_in("conductors {each("", "3", "3 size 1", "3 diameter 1 braided")}")
    == "6: expected 'conductors N diameter D', and perhaps 'twisted'"
}

test "refuses a diameter, a ground or a max-pull that's out of range or misspelled" {
  size = each("0", "-1", "1000.001", "0.0005", "1.0001", "nan")
  expect mistake_in("{each("conductors 2 diameter", "conduit", "ground weight 1 diameter")} {size}")
    == "6: expected a diameter from 0.001 to 1,000, with up to 3 decimals, not '{size}'"
  expect ["max-pull 0", "ground weight 0 diameter 1"].all(
    line => mistake_in(line) == "6: expected a number from 0.001 to 1,000,000,000, not '0'"
  )
  expect mistake_in("ground diameter 1 weight 1") == "6: expected 'ground weight W diameter D'"
  expect mistake_in("conduit 2 in") == "6: expected one value after 'conduit'"
}

test "refuses each of the settings for several conductors a second time" {
  line = each("conductors 1 diameter 1", "conduit 2", "ground weight 1 diameter 1", "max-pull 9")
  expect mistake_in("{line};{line}") == "7: '{line.cut(' ').0}' was already given"
}

test "refuses the first line that lacks what it needs" {
  lines: List<Text> = ["conduit 2", "ground weight 1 diameter 0.5", "max-pull 9"]
  (first, second) = (each(0..3), each(0..3))
  rest = if first == second { "" } else { lines[second][..] }
  expect mistake_in("{short_route};{lines[first]};{rest}")
    == "9: '{lines[first].cut(' ').0}' needs a 'conductors' line"
  expect mistake_in("{lines[1]};{lines[2]};conductors 2 diameter 1;{short_route}")
    == "8: 'conductors' needs a 'conduit' line"
}

test "refuses a ground that isn't thinner, whether it comes first or last" {
  (ground, rest) = ("ground weight 1 diameter {each("1", "1.001")}", "conductors 2 diameter 1")
  message = "the ground has to be thinner than the conductors"
  expect mistake_in("{ground};{rest};{each("conduit 9", "conduit 1", "")};{short_route}")
    == "6: {message}"
  expect mistake_in("{rest};conduit 9;{short_route};{ground}") == "11: {message}"
  expect mistake_in("{rest};{ground};{short_route}") == "6: 'conductors' needs a 'conduit' line"
  expect mistake_in("{rest};conduit 9;{short_route};ground weight 9 diameter 0.999") == "none"
}

test "a bundle's back tension is held to the bundle's limit, and not to one conductor's" {
  pair = "conductors 2 diameter 1;conduit 9;{short_route}"
  expect mistake_in("back-tension 1799;{pair}") == "none"
  expect mistake_in("back-tension {each("1800", "100;max-pull 100")};{pair}")
    == "6: back-tension has to be less than the bundle's tension limit"
}

test "a job with conductors needs the other settings as much as any" {
  keyword = each("units", "weight", "max-tension", "max-sidewall", "friction")
  rest = "conductors 2 diameter 1\nconduit 9\nplace A\nrun 1\nplace B"
  expect read(header.replace(keyword, "#") + rest) fails Mistake {
    line: none,
    message: "the job has no '{keyword}' line",
  }
}

test "reads a brake's step wherever it is, with or without conductors" {
  (word, step): (Str, BrakeStep) =
    each(("0.1", 0.1), ("2.5", 2.5), ("50", 50), ("1000000000.0", 1_000_000_000))
  var lines = "{header}{each("", "conductors 2 diameter 1;conduit 9;")}{short_route}".replace(
    ";",
    "\n",
  )
    .lines()
    .map(line => "{line}\n")
  expect read(lines.join("")).cable.brake_step == 0.1
  lines.insert(each(0..=lines.size), "brake-step {word}\n")
  expect read(lines.join("")).cable.brake_step == step
}

test "refuses a step that's out of range or too fine" {
  word =
    each("0", "0.0", "-1", "0.05", "0.25", "1000000000.1", "99999999999999999999", "nan", "50N")
  expect mistake_in("brake-step {word}")
    == "6: expected a step from 0.1 to 1,000,000,000, with up to 1 decimal, not '{word}'"
}

test "refuses a step that lacks its one value, or is given twice" {
  expect mistake_in(each("brake-step", "brake-step 50 N"))
    == "6: expected one value after 'brake-step'"
  expect mistake_in("brake-step 25;{short_route};brake-step 25")
    == "10: 'brake-step' was already given"
}

test "a damaged file is read or refused, and never panics" (position: u16, new_byte: u8?) {
  route = "place A reel 1\nrun 1\nbend 90 radius 1\nplace B box 2\nrun 1 slope 9\nplace C winch 3"
  var input = concat([header, route])
  index = Int(position) % input.size
  if new_byte is some(byte) { input[index] = byte } else { input.truncate(index) }
  _ = read(input) catch _ { return }
}

test "a mistake has no line only if the job lacks a line" {
  route = "place A reel 1\nrun 1\nbend 90 radius 1\nplace B box 2\nrun 1 slope 9\nplace C winch 3"
  var lines = "{header}back-tension 30\n{route}".lines().map(line => line.words().list())
  changed = each(0..lines.size)
  word = each(0..lines[changed].size)
  lines[changed][word] = each("", "#", "A", "box", "reel", "-90", "0", "0.001", "1000000000")
  _ = read(lines.map(words => words.join(" ")).join("\n")) catch e {
    expect (e.line is none) == e.message.starts_with("the job has no ")
    return
  }
}
