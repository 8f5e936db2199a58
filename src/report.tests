import random
import ./job { Cable, Force, Friction, Place, Run }
import ./profile { follow }
import ./route { Route }
import ./samples
import ./wires { Wires }

// This slow sheet builds every cell as a text, and has the library lay the tables out.
fn slow_sheet(job: Job, plan: Plan) -> Text {
  sheet = plan.sheet else return "No setup passes. Don't pull this cable.\n\n{ways(job, plan)}"
  forward = List.filled_by(sheet.pulls.size, at => at)
  order = if sheet.direction is :forward { forward } else { forward.reversed() }
  var parts: List<Text> = [
    headline(job, sheet),
    cable_block(job) + slow_equipment(job, order.map(at => sheet.pulls[at])),
  ]
  for done, at in order { parts.push(slow_readings(job, sheet, at, done + 1)) }
  parts.push(most_stressed_bend(job, sheet))
  parts.push(ways(job, plan))
  parts.join("\n")
}

fn indented(table: Str) -> Text { table.lines().map(line => "  {line}\n").join("") }

fn slow_equipment(job: Job, pulls: [Pull]) -> Text {
  var rows = List<List<Text>>()
  for pull in pulls {
    kit = pull.kit(job) catch _ { panic("the sheet has checked access") }
    for item in [kit.feed, kit.winch] {
      rows.push([item.equipment.name, name(job, item.joint), item.price.text().with_commas()])
    }
  }

  "Equipment\n" + indented(unicode.format_table(rows, [:left, :left, :right]))
}

fn slow_readings(job: Job, sheet: Sheet, at: Size, number: Int) -> Text {
  pull = sheet.pulls[at]
  feed = samples.feed_tension(job, pull.shapes(job))
  profiles = job.frictions.map(friction => follow(pull.shapes(job), job.cable, friction, feed))
  var rows: List<List<Text>> = [["friction", "at feed", "winch reading", "highest", "of limit"]]
  for friction, profile in profiles {
    highest = profile.peaks.max() else panic("a pull has a section")
    rows.push([
      "{job.supplied_friction(friction)}",
      force(job, feed),
      force(job, profile.winch),
      force(job, highest),
      percent(highest, job.cable.max_tension),
    ])
  }

  var out = "Pull {number}: {span(job, pull)}, {slow_length(job, pull)}\n"
  out.add(indented(unicode.format_table(rows, [:left, :right, :right, :right, :right])))

  if feed > job.cable.back_tension {
    place = name(job, pull.feed_joint())
    out.add(
      "  The cable can run away. Hold it back at {place} with {force(job, feed)} throughout.\n"
    )
    out.add("  Brake no harder, since every bend multiplies that too.\n")
  }

  out
}

fn slow_length(job: Job, pull: Pull) -> Text {
  total = Pull { ..pull, direction: :forward }.shapes(job).sum(shape => shape.length())
  "{total.to_fixed(1)} {job.units.length}"
}

fn expect_slow_sheet(job: Job, bytes_a_page: Size) {
  chosen = plan.make(job)
  layout = Layout(job, chosen, bytes_a_page)
  var pages = List<u8>()
  for page in layout.pages { layout.write(edit pages, job, chosen, page) }
  expect pages.utf8_lossy() == slow_sheet(job, chosen)
}

// These try each width of column, in both units.
fn job_to_print(edit rng: random.Rng) -> Job {
  bends = rng.below(6)
  sample = samples.job(edit rng, bends)
  job = samples.scaled(edit rng, sample, [0.001, 0.1, 1.0, 30.0, 1000.0, 10_000.0])
  frictions = List<Friction>.filled_by(1 + rng.below(20), _ => match rng.below(3) {
    0 => samples.between(edit rng, 0.001, 0.002)
    else => F64(1 + rng.below(50)) / 100.0
  })

  Job { ..job, units: if rng.chance(0.5) { :us } else { :metric }, frictions: frictions.sorted() }
}

test "the pages add up to the sheet that's built a cell at a time" (seed: u32, bytes_a_page: u16) {
  var rng = random.new(seed)
  expect_slow_sheet(job_to_print(edit rng), bytes_a_page)
}

// This reads the figures off the sheet, as the crew does.
test "a coarse dial has every figure that the sheet says to hold the cable back with" (seed: u32) {
  var rng = random.new(seed)
  sample = job_to_print(edit rng)
  job = samples.with_coarse_step(edit rng, sample)
  expect_slow_sheet(job, page_size)

  chosen = plan.make(job)
  var page = List<u8>()
  Layout(job, chosen).write(edit page, job, chosen, :whole)
  text = page.utf8_lossy()
  for line in text.lines() {
    [.., "with", figure, _, "throughout."] = line.words().list() else continue
    expect Force.read(figure) is some(shown)
      and shown.units > 0
      and shown.units % job.cable.brake_step.units == 0
  }
}

test "names line up however wide their letters are" {
  place = each(
    "Süd",
    "東京都庁舎前",
    "e\u{301}",
    "a\u{200e}b\u{200f}\u{61c}",
    "\u{1f469}\u{200d}\u{1f527}",
    "a\u{a0}",
  )
  var route = Route()
  route.push_joint(Place { name: "Mid", reel: 1_000_000_000 })
  route.push_stretch(none, Run { length: 1.0, slope: 0 })
  route.push_joint(Place { name: place, winch: 0 })
  cable = Cable { weight: 1.0, max_tension: 9.0, max_sidewall: 9.0, back_tension: 0.0 }
  expect_slow_sheet(Job { units: :us, cable, frictions: [0.5], route }, page_size)
}

// The bends are on lines 8 and 10.
fn two_bends(wires: Wires) -> Job {
  alone = samples.job_from(
    "weight 2;max-tension 900;max-sidewall 500;friction 0.25 0.5;place A reel 0;run 100;"
      + "bend 90 radius 2;run 0;bend 22.5 radius 4;run 0;place B winch 0"
  )

  samples.bundled(alone, wires)
}

test "each way says that the conduit is too full, or where the conductors can jam" {
  full = two_bends(Wires { lay: :single, diameter: 1, conduit: 1 })
  expect ways(full, plan.make(full)) == """
    Each way
      A to B: the conduit is 100.0% full, and 53% is allowed
      B to A: the conduit is 100.0% full, and 53% is allowed

    """

  wedged = two_bends(Wires { lay: :cradled, diameter: 1, conduit: 3 })
  expect ways(wedged, plan.make(wedged)) == """
    Each way
      A to B: at ratio 3.00, the conductors can jam in the 90° bend on line 8
      B to A: at ratio 3.00, the conductors can jam in the 22.5° bend on line 10

    """
}

test "a bundle's sheet describes its cable, on whichever page the equipment starts" {
  (wires, line, figures, limit) = each(
    (
      Wires { lay: :single, diameter: 1, conduit: 2 },
      "1 conductor, single",
      "2.00, fill 25.0",
      900,
    ),
    (
      Wires { lay: :single, diameter: 1, ground: 0.2, conduit: 2 },
      "1 conductor and a ground, single",
      "2.00, fill 26.0",
      900,
    ),
    (
      Wires { lay: :diamond, diameter: 1, conduit: 99 },
      "4 conductors, diamond",
      "99.00, fill 0.1",
      2700,
    ),
  )

  job = two_bends(wires)
  expect cable_block(job)
    == "Cable\n  {line}\n  ratio {figures}%, weight correction 1.000\n  tension limit {limit}.0 lbf\n\n"
  expect_slow_sheet(job, each(1, page_size))
}

// The weight is 8, the frictions are 0.28125 and 0.5625, and the crushing share is 0.5625. So 450
// lbf goes into the first bend, and 1,089.1 comes out.
test "a bundle's sheet shows the frictions as entered, and what crushes one conductor" {
  job = two_bends(Wires { lay: :diamond, diameter: 1, conduit: 5 })
  chosen = plan.make(job)
  expect Layout(job, chosen).frictions == ["0.25", "0.5"]
  expect chosen.sheet is some(approved)
    and most_stressed_bend(job, approved)
      .ends_with("  306.3 lbf/ft at friction 0.5, 61.3% of the crushing limit\n")
}
