// Makes conduits of the sizes that crews meet, with every kind of slope and bend.
import random { Rng }
import ./conductors { Conductors }
import ./job {
  Bend, BrakeStep, Cable, Force, Degrees, Friction, Job, Money, Place, Price, Run, Shape,
}
import ./job_file
import ./plain
import ./profile
import ./route { Route }
import ./wires { Wires }

pub fn between(edit rng: Rng, low: F64, high: F64) -> F64 { low + (high - low) * rng.float() }

fn slope(edit rng: Rng) -> Int {
  match rng.below(6) {
    0 => 90
    1 => -90
    2 | 3 => rng.below(179) - 89
    else => 0
  }
}

fn degrees(whole: Int) -> Degrees { Degrees.units(whole * 1000) }

// Returns runs with this many bends between them.
pub fn shapes(edit rng: Rng, bends: Int) -> List<Shape> {
  var entry = slope(edit rng)
  var all: List<Shape> = [:run(Run { length: between(edit rng, 0.0, 40.0), slope: degrees(entry) })]
  while all.size <= 2 * bends {
    exit = slope(edit rng)
    (least, most) = ((exit - entry).abs(), 180 - (exit + entry).abs())
    angle = rng.choice([least, most, least + rng.below(most - least + 1)]) else panic("it has 3")
    if angle == 0 { continue }

    radius = if rng.chance(0.2) {
      between(edit rng, 2.0, 15.0)
    } else {
      between(edit rng, 0.3, 2.0)
    }

    length = if rng.chance(0.2) { 0.0 } else { between(edit rng, 0.0, 40.0) }
    all.push(:bend(Bend {
      angle: degrees(angle),
      radius,
      entry: degrees(entry),
      exit: degrees(exit),
    }))

    all.push(:run(Run { length, slope: degrees(exit) }))
    entry = exit
  }

  all
}

// Returns flights that wind down through this many quarter turns. Each turn multiplies any
// difference in the feed, even while the tension stays much the same.
pub fn stairwell(edit rng: Rng, bends: Int) -> List<Shape> {
  (steep, radius) = (degrees(-20 - rng.below(26)), between(edit rng, 0.3, 2.0))
  flight = Shape.run(Run { length: between(edit rng, 1.0, 6.0), slope: steep })
  var all: List<Shape> = [flight]
  for _ in 0..bends {
    all.extend([:bend(Bend { angle: 90, radius, entry: steep, exit: steep }), flight])
  }

  all
}

// Any cable that a job file can give. It refuses a lighter one.
pub data AnyCable { cable: Cable } where cable.weight >= 0.001

pub fn cable(edit rng: Rng) -> Cable {
  weight = between(edit rng, 5.0, 100.0)
  Cable {
    weight,
    max_tension: weight * between(edit rng, 25.0, 250.0),
    max_sidewall: weight * between(edit rng, 25.0, 250.0),
    back_tension: if rng.chance(0.5) { 0.0 } else { weight * between(edit rng, 0.0, 20.0) },
  }
}

// Reads a job in US units, from lines that have `;` between them.
pub fn job_from(lines: Str) -> Job { job_file.read("units us;{lines}".replace(";", "\n")) }

// A cable that's lowered down a slope of 20 degrees from Top. Each foot of that takes 0.31 lbf to
// hold at friction 0.2, and at 0.5 such a brake comes to 0.56 at the foot. So the whole 100 ft,
// which is on line 8, needs a brake of 30.9 lbf, and that comes to 56.5.
pub data Hillside {
  max_tension: F64,
  back_tension: Int = 0,
  frictions: Text = "0.2 0.5",
  route: Text = "run 100 slope -20;place Foot winch 5",
}

pub fn Hillside.file(self) -> Text {
  lines = "units us;weight 2;max-tension {@max_tension};max-sidewall 500;"
    + "back-tension {@back_tension};friction {@frictions};place Top reel 10;{@route}"
  lines.replace(";", "\n")
}

pub fn Hillside.job(self) -> Job { job_file.read(@file()) }

pub fn frictions(edit rng: Rng) -> List<Friction> {
  var all = List<Friction>()
  for _ in 0..=rng.below(3) { all.push(between(edit rng, 0.05, 0.8)) }
  all.sorted()
}

// Returns the tension at the feed of a pull through these shapes. That's the back tension if it
// holds the cable, and otherwise a multiple of the step.
pub fn feed_tension(job: Job, all: [Shape]) -> F64 {
  feeds = job.frictions.map(friction => profile.follow(all, job.cable, friction).feed)
  least = feeds.max() else panic("a job has a friction")
  step = job.cable.brake_step
  if least == job.cable.back_tension { return least }
  enough = least / 1.000_000_001
  var count = (enough * 10.0 / F64(step.units)).to_int() else panic("a feed is finite")
  while F64(count * step.units) / 10.0 < enough { count += 1 }
  F64(count * step.units) / 10.0
}

pub fn with_step(sample: Job, brake_step: BrakeStep) -> Job {
  Job { ..sample, cable: Cable { ..sample.cable, brake_step } }
}

// Returns the job with a brake whose step is anything from slight to most of the tension limit.
pub fn with_coarse_step(edit rng: Rng, sample: Job) -> Job {
  tenths = 10.0 * sample.cable.max_tension * spread(edit rng, 0.003, 0.8)
  with_step(sample, Force.units(tenths.to_int_clamped(1, 10_000_000_000)))
}

// A test that calls this runs twice: with the step of 0.1 that a job has unless it gives another,
// and with a coarse one.
pub fn with_each_step(edit rng: Rng, sample: Job) -> Job {
  if each(false, true) { with_coarse_step(edit rng, sample) } else { sample }
}

pub fn job_with_each_step(edit rng: Rng, bends: Int) -> Job {
  sample = job(edit rng, bends)
  with_each_step(edit rng, sample)
}

// There are few prices, so that setups often tie.
fn price(edit rng: Rng, chance: F64) -> Price? {
  if rng.chance(chance) { Money.units(rng.below(4) * 10_000) } else { none }
}

// Returns a route that may have a place between any two of the shapes. A bend that doesn't follow a
// run of the right slope gets one of no length.
pub fn route(edit rng: Rng, all: [Shape]) -> Route {
  var built = Route(), open: Bend? = none
  built.push_joint(end(edit rng, "First"))
  built.mark(0, :place, 1)
  for at, shape in all {
    has_place = at > 0 and rng.chance(0.85)
    if open is some(bend) and (has_place or not (shape is :run(run) and run.slope == bend.exit)) {
      built.push_stretch(open.take(), Run { length: 0.0, slope: bend.exit })
    }

    if has_place {
      built.push_joint(Place {
        name: "P{at}",
        winch: price(edit rng, 0.9),
        box: price(edit rng, 0.9),
      })
    } else if built.joints() == built.size() {
      built.push_joint(none)
    }

    match shape {
      :run(run) => built.push_stretch(open.take(), run)
      :bend(bend) => {
        if built.slopes.last() != i32(bend.entry.units) {
          built.push_stretch(none, Run { length: 0.0, slope: bend.entry })
          built.push_joint(none)
        }

        open = bend
      }
    }
  }

  if open is some(bend) {
    built.push_stretch(bend, Run { length: 0.0, slope: bend.exit })
  }

  built.push_joint(end(edit rng, "Last"))
  built
}

fn end(edit rng: Rng, name: Str) -> Place {
  Place { name, winch: price(edit rng, 0.9), reel: price(edit rng, 0.9) }
}

pub fn job(edit rng: Rng, bends: Int) -> Job {
  all = shapes(edit rng, bends)
  Job {
    units: :metric,
    cable: cable(edit rng),
    frictions: frictions(edit rng),
    route: route(edit rng, all),
  }
}

// Returns the job with all of its forces multiplied by one of these, and limits that are three
// times as generous, so that more of its pulls get readings.
pub fn scaled(edit rng: Rng, sample: Job, scales: [F64]) -> Job {
  scale = rng.choice(scales) else panic("there's a scale")
  Job {
    ..sample,
    cable: Cable {
      weight: sample.cable.weight * scale,
      max_tension: sample.cable.max_tension * scale * 3.0,
      max_sidewall: sample.cable.max_sidewall * scale * 3.0,
      back_tension: sample.cable.back_tension * scale,
    },
  }
}

// Most of these fit their conduit, some only just, and some can jam.
pub fn bundle(edit rng: Rng) -> plain.Bundle {
  (count, diameter, one) = (1 + rng.below(4), 5 * (1 + rng.below(4)), cable(edit rng))
  has_ground = rng.chance(0.5)
  plain.Bundle {
    count,
    is_twisted: count == 3 and rng.chance(0.3),
    diameter,
    conduit: diameter * (10 + 4 * count + rng.below(20)) / 10,
    ground_diameter: if has_ground { 1 + rng.below(diameter - 1) } else { 0 },
    ground_weight: if has_ground { between(edit rng, 0.01, 0.1) * one.weight } else { 0.0 },
    weight: one.weight / 9.8,
    max_tension: 3.0 * one.max_tension,
    max_sidewall: 3.0 * one.max_sidewall,
    max_pull: if rng.chance(0.5) { between(edit rng, 1.0, 9.0) * one.max_tension } else { none },
    back_tension: one.back_tension,
    frictions: frictions(edit rng).map(friction => friction),
  }
}

// Writes the settings out and reads them, as a job for this route.
pub fn job_for(entered: plain.Bundle, take conduit: Route) -> Job {
  twist = if entered.is_twisted { "twisted" } else { "" }
  var lines = "units metric;conductors {entered.count} diameter {entered.diameter} {twist};"
    + "conduit {entered.conduit};weight {entered.weight};max-tension {entered.max_tension};"
    + "max-sidewall {entered.max_sidewall};back-tension {entered.back_tension};"
    + "friction {entered.frictions.map(friction => "{friction}").join(" ")};"
  if entered.max_pull is some(gear) { lines.add("max-pull {gear};") }
  if entered.ground_diameter > 0 {
    lines.add("ground weight {entered.ground_weight} diameter {entered.ground_diameter};")
  }

  Job { ..job_file.read("{lines}place A;run 1;place B".replace(";", "\n")), route: conduit }
}

// Returns the job with its cable as each one of these wires' conductors.
pub fn bundled(alone: Job, wires: Wires) -> Job {
  conductors = Conductors {
    wires,
    weight: alone.cable.weight / alone.units.gravity,
    max_tension: alone.cable.max_tension,
    max_sidewall: alone.cable.max_sidewall,
    frictions: alone.frictions.map(friction => friction),
  }

  cable = conductors.cable(alone.units, alone.cable.back_tension, alone.cable.brake_step)
  Job { ..alone, cable, frictions: conductors.corrected_frictions(), conductors }
}

// Returns a number that's as likely to have one order of magnitude as another.
pub fn spread(edit rng: Rng, low: F64, high: F64) -> F64 {
  between(edit rng, low.ln(), high.ln()).exp().clamp(low, high)
}

// Returns thousandths of a degree, and favors those that are near either end of the range.
fn awkward_angle(edit rng: Rng, low: Int, high: Int) -> Int {
  step = min(rng.below(10.pow(rng.below(5))), high - low)
  rng.choice([low + step, high - step, low + rng.below(high - low + 1)]) else panic("it has 3")
}

// Like `shapes`, but with angles and sizes that are hard on the arithmetic.
pub fn awkward_shapes(edit rng: Rng, bends: Int) -> List<Shape> {
  var entry = 0, all = List<Shape>()
  while all.size < 2 * bends {
    exit = match rng.below(6) {
      0 => 0
      1 => entry
      2 => -entry
      3 => -90_000
      else => awkward_angle(edit rng, -90_000, 90_000)
    }

    angle = awkward_angle(edit rng, (exit - entry).abs(), 180_000 - (exit + entry).abs())
    if angle == 0 { continue }

    (before, after) = (Degrees.units(entry), Degrees.units(exit))
    radius = spread(edit rng, 0.01, 1000.0)
    all.push(:bend(Bend { angle: Degrees.units(angle), radius, entry: before, exit: after }))
    length = if rng.chance(0.4) { 0.0 } else { spread(edit rng, 0.01, 1000.0) }
    all.push(:run(Run { length, slope: after }))
    entry = exit
  }

  all
}

// Returns the lines of a feeder like a real one, for `job_from`. It has this many prices for a box.
pub fn feeder(edit rng: Rng, bends: Int, prices: Int) -> Text {
  var lines =
    "weight 31;max-tension 20000;max-sidewall 7300;back-tension 150;friction 0.15 0.3 0.525;"
  lines.add("place First reel 100 winch 150;run 5;")
  var entry = 0, count = 0
  while count < bends {
    exit = match rng.below(20) {
      0 => 90 - 180 * rng.below(2)
      1..=5 => rng.below(31) - 15
      else => 0
    }

    angle = rng.choice([11.25, 22.5, 30.0, 45.0, 90.0]) else panic("it has 5")
    if not F64((exit - entry).abs()) <= angle <= F64(180 - (exit + entry).abs()) { continue }
    lines.add("place P{count} box {200 + rng.below(prices)} winch 99.5;")
    lines.add("bend {angle} radius {between(edit rng, 0.6, 3.0).to_fixed(2)};")
    lines.add("run {between(edit rng, 2.0, 40.0).to_fixed(1)}")
    lines.add(if exit == 0 { ";" } else { " slope {exit};" })
    (entry, count) = (exit, count + 1)
  }

  lines + "place Last reel 120 winch 150"
}
