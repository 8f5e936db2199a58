import random { Rng }
import ./job { Bend, Job, Place, Run, Shape }
import ./job_file { Draft }
import ./samples
import ./words { Mistake }

fn read_in_pieces(input: [u8], size: Size) -> Job {
  var draft = Draft()
  for bytes in input.chunks(size) { draft.add(scan(copy bytes)) }
  draft.finish(_ => ()).0
}

// Returns all that a job says, or its mistake.
fn account(read: fn() -> Job fails Mistake) -> Text {
  found = read() catch e { return "{e.line else 0}: {e.message}" }
  route = found.route
  var text = "{found.units} {found.cable} {found.frictions}\n"
  if found.conductors is some(entered) { text.add("{entered.wires}\n") }
  for joint in 0..route.joints() {
    if route.place(joint) is some(place) {
      prices = [place.reel, place.winch, place.box].map(price => price?.units else -1)
      text.add("{route.line(joint, :place)}: {place.name} {prices}\n")
    }

    if joint == route.size() { break }
    if route.angles[joint] > 0 {
      text.add("{route.line(joint, :bend)}: {route.shape(2 * joint)}\n")
    }

    text.add("{route.line(joint, :run)}: {route.shape(2 * joint + 1)}\n")
  }

  text
}

fn expect_same_reading(input: [u8], size: Size) {
  expect account(() => read_in_pieces(input, size)) == account(() => job_file.read(input))
}

const header = "units us\nweight 2\nmax-tension 900\nmax-sidewall 500\nfriction 0.5\n"
  + "place A reel 1\nrun 1\nrun 1\n"

// The comment keeps the lines before it far enough from the end for tidy.stet.
const footer = "run 1\nplace Z winch 1\n# {"-".repeat(200)}\n"

const odd_numbers =
  "0 00 007 0.0 0.001 0.0005 1. .5 . 1..2 1.2.3 +1 -1 -0 --1 -+1 1e1 1E-2 90 90.001 "
    + "180 180.001 1.2340 1234.567 4294967 4294968 9999999 42949672.95 1000000000 1000000000.01 "
    + "12.345678901234567 1,0 1_0 1! 1/2 1: nan inf 0x1 1# # 1\u{b} 1\u{c} \u{661} "

test "an odd number is read as it is on a line by itself" {
  number = each(odd_numbers.split(' ').list())
  lines = each(
    "run {number}",
    "bend 5 radius 1\nrun {number}",
    "place B box {number} winch 1\nbend 5 radius 1",
    "place {number} winch 1 box 2\nbend 5 radius 1",
    "bend 90 radius 1\nrun 1 slope {number}\nbend 90 radius 1",
    "bend 90 radius 1\nrun 1 slope -{number}\nbend 90 radius 1",
    "bend {number} radius 1",
    "bend 5 radius {number}",
    "place B box {number}",
    "place B winch {number} box 1",
    "place {number} box 1",
  )

  expect_same_reading("{header}{lines}\n{footer}", 1000)
}

test "any short word is read as it is on a line by itself" (word: [u8; 7], size: u8) {
  letters = word.map(byte => "0123456789..0/:-".bytes[Int(byte % 16)])
  number = letters[..Int(size % 8)].utf8_lossy()
  lines = each(
    "bend 5 radius 1\nrun {number}",
    "bend {number} radius 1",
    "place B winch 1 box {number}\nbend 5 radius 1",
  )

  expect_same_reading("{header}{lines}\n{footer}", 1000)
}

test "the settings for several conductors aren't lost in the middle of a route" {
  settings =
    "conductors 3 diameter 1;conduit 4;ground weight 1 diameter {each("0.5", "1")};max-pull 9;"
  lines = settings.replace(";", "\nbend 5 radius 1\nrun 1\nrun 2\n")
  expect_same_reading("{header}{lines}{footer}", each(7, 100, 1000))
}

fn pick(edit rng: Rng, choices: [Str]) -> Str { rng.choice(choices) else panic("there are some") }

// Returns a valid job, with its lines in any order that's allowed and spaced in any way.
fn any_job_file(edit rng: Rng) -> List<u8> {
  if rng.chance(0.3) {
    return "units us;{samples.feeder(edit rng, 40, 700)}".replace(";", "\n").into_bytes()
  }

  var lines = List<Text>()
  for at, shape in samples.shapes(edit rng, 12) {
    places = rng.below(6)
    name = pick(edit rng, ["P", "Süd-", "A-name-that-is-long-", "!", "~$"])
    prices = pick(edit rng, [
      "",
      " box 1",
      " winch 2.5 box 0",
      " box 7 winch 0.25",
      " box 99.99 winch 1000000000",
    ])
    if at > 0 and rng.chance(0.5) { lines.push("place {name}{at}{prices}") }
    lines.push(match shape {
      :run(run) => "run {run.length.to_fixed(places)} slope {run.slope}".replace(" slope 0.000", "")
      :bend(bend) => "bend {bend.angle.text().without_trailing_zeros()} radius {bend.radius.to_fixed(places + 1)}"
    })

    if shape is :run(run) and rng.chance(0.2) { lines.push("run 2 slope {run.slope}") }
  }

  lines.insert(rng.below(lines.size), "back-tension 1")
  var text = "units us\nweight 2\nmax-tension 900\nmax-sidewall 500\nfriction 0.5\nplace A reel 1\n"
  is_tidy = rng.chance(0.3)
  for line in lines + ["place Z winch 1"] {
    if is_tidy or rng.chance(0.6) {
      text.add("{line}\n")
    } else {
      text.add(pick(edit rng, ["", " ", "\t", "\n", "# run 1\n"]))
      text.add(line.replace(" ", pick(edit rng, [" ", "  ", "\t", " \t"])))
      text.add(pick(edit rng, ["\r\n", " \n", "#\n", " # é\n", "\n \n"]))
    }
  }

  text.into_bytes()
}

type Written = place(Place) | section(Shape)

fn line_of(part: Written) -> Text {
  match part {
    :place(place) => {
      var line = "place {place.name}"
      if place.box is some(price) { line.add(" box {price}") }
      if place.winch is some(price) { line.add(" winch {price}") }
      line
    }
    :section(:run(run)) => "run {run.length} slope {run.slope}"
    :section(:bend(bend)) => "bend {bend.angle} radius {bend.radius}"
  }
}

// Leaves out the runs of no length, which the route also uses to fill its stretches.
fn is_there(part: Written) -> Bool { not (part is :section(:run(run)) and run.length == 0.0) }

fn parts_of(route: Route) -> List<Written> {
  var found = List<Written>()
  for joint in 0..route.joints() {
    if route.place(joint) is some(place) { found.push(:place(place)) }
    for section in 2 * joint..2 * min(joint + 1, route.size()) {
      found.push(:section(route.shape(section)))
    }
  }

  found.filter(part => is_there(part))
}

fn any_price(edit rng: Rng) -> Price? {
  if rng.chance(0.1) { none } else { Money.units(rng.below(10.pow(1 + rng.below(11)))) }
}

test "a route has each section and place that was written, once and in order" (
  seed: u32,
  size: u16,
) {
  var rng = random.new(seed), parts: List<Written> = [:place(Place { name: "A" })]
  for at, shape in samples.shapes(edit rng, 40) {
    if at > 0 and rng.chance(if at % 2 == 1 { 0.8 } else { 0.1 }) {
      box = any_price(edit rng)
      parts.push(:place(Place { name: "P{at}", box, winch: any_price(edit rng) }))
    }

    // A number with few digits is read and kept in another way than one with many.
    scale = if rng.chance(0.9) { 100.0 } else { 1e12 }
    parts.push(:section(match shape {
      :run(run) => :run(Run { ..run, length: (run.length * scale).round() / scale })
      :bend(bend) => :bend(Bend { ..bend, radius: (bend.radius * scale).round() / scale })
    }))
  }

  parts.push(:place(Place { name: "Z" }))
  settings = "units us\nweight 2\nmax-tension 900\nmax-sidewall 500\nfriction 0.5\n"
  input = settings + parts.map(part => line_of(part)).join("\n")
  route = read_in_pieces(input, each(1 + Int(size), input.size)).route

  expect parts_of(route) == parts.filter(part => is_there(part))
}

// Returns whether the input is read as this job, or else is refused.
fn is_not_misread(input: [u8], size: Size, meant: Job) -> Bool {
  found = read_in_pieces(input, size) catch _ { return true }
  found.cable == meant.cable and parts_of(found.route) == parts_of(meant.route)
}

// These are all the other characters after which Unicode says that a new line starts.
test "no line is lost, whichever line break comes before it" (seed: u32, size: u16) {
  var rng = random.new(seed)
  input = any_job_file(edit rng)
  ends = List.filled_by(input.size, at => at).filter(at => input[at] == '\n')
  at = rng.choice(ends) else panic("a job has lines")
  ending = pick(edit rng, ["", " # a note"])
    + pick(edit rng, ["\r", "\u{b}", "\u{c}", "\u{85}", "\u{2028}", "\u{2029}"])
  changed = concat([input[..at], ending, input[at + 1..]])
  expect is_not_misread(changed, each(1 + Int(size), changed.size), job_file.read(input))
}

test "a place keeps its whole name and its prices, whatever character is in the name" {
  name = "MH{Char(u8(each(0..256)))}3"
  after = each("", "bend 5 radius 1\n")
  input = "{header}bend 5 radius 1\nrun 1\nplace {name} box 1 winch 2\n{after}{footer}"
  found = read_in_pieces(input, each(1, input.size)) catch _ { return }
  expect parts_of(found.route).has(:place(Place { name, box: 1, winch: 2 }))
}

test "a place is refused just when its comment may be part of its name" {
  first = Char(u8(each(33..127)))
  (prices, meant) = each(("", Place { name: "Box" }), (" winch 7", Place { name: "Box", winch: 7 }))
  (gap, lead, before) = (each("", " ", "\t "), each("", " "), each("", "bend 5 radius 1\n"))
  line = "place Box{prices}{gap}#{lead}{first}3 box 450 winch 120"
  input = "{header}run 1\n{before}{line}\n{footer}"
  is_in_doubt = prices == "" and (gap == "" or (lead == "" and first is '0'..='9'))
  found = read_in_pieces(input, each(1, input.size)) catch e {
    expect is_in_doubt and e.line == 10 + before.count("\n")
    return
  }

  expect not is_in_doubt and parts_of(found.route).has(:place(meant))
}

test "a job is the same wherever it's cut" (seed: u32, size: u8) {
  var rng = random.new(seed)
  input = any_job_file(edit rng)
  _ = job_file.read(input)
  expect_same_reading(input, each(1 + Int(size), input.size))
}

test "a damaged job has the same mistake wherever it's cut" (seed: u32, byte: u8) {
  var rng = random.new(seed)
  var input = any_job_file(edit rng)
  at = rng.below(input.size)
  match rng.below(4) {
    0 => input[at] = byte
    1 => input.insert(at, byte)
    2 => input.remove_range(at, min(at + rng.below(30), input.size))
    else => input.replace_range(at, at, copy input[max(at - rng.below(80), 0)..at])
  }

  expect_same_reading(input, each(100 + rng.below(900), input.size))
}

test "the scan leaves only a feeder's ends to be read a line at a time" {
  var rng = random.new(1)
  ending = each("\n", "\r\n", " # a note\n\n")
  scanned = scan(samples.feeder(edit rng, 50, 700).replace(";", ending).into_bytes())
  expect scanned.route.size() == 50 and scanned.tail.contains("place Last")
}
