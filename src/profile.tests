import math { pi }
import random
import ./job { Angle, Bend, Degrees, Run, Slope, radians }
import ./plain
import ./samples

fn cable(weight: F64, back_tension: F64) -> Cable {
  Cable { weight, max_tension: 1e6, max_sidewall: 1e6, back_tension }
}

fn run(length: F64, slope: Slope = 0) -> Shape { :run(Run { length, slope }) }

fn bend(angle: Angle, entry: Slope = 0, exit: Slope = 0, radius: F64 = 1.0) -> Shape {
  :bend(Bend { angle, radius, entry, exit })
}

fn is_close(a: F64, b: F64) -> Bool { (a - b).abs() <= 0.0005 * b.abs() + 1e-9 }

test "a level run adds its friction, and a riser its weight" {
  expect is_close(follow([run(100.0)], cable(2.0, 10.0), 0.5).winch, 110.0)
  expect is_close(follow([run(100.0, 90)], cable(2.0, 10.0), 0.5).winch, 210.0)
  expect is_close(follow([run(100.0, 30)], cable(2.0, 0.0), 0.5).winch, 186.603)
}

test "a bend in any plane multiplies a weightless cable's tension as a capstan does" {
  shape = each(bend(90), bend(90, 0, 90), bend(90, 90, 0), bend(90, 20, -10))
  expect is_close(follow([shape], cable(0.0, 100.0), 0.5).winch, 219.328)
}

test "a bend costs more after a long run than before it" {
  late = follow([run(100.0), bend(90), run(0.0)], cable(2.0, 0.0), 0.5)
  early = follow([run(0.0), bend(90), run(100.0)], cable(2.0, 0.0), 0.5)
  expect is_close(late.winch, 219.345) and is_close(early.winch, 101.737)
}

// These are Rifenburg's formulas, with 100 coming in, a weight of 10 and a friction of 0.5.
test "an upright bend agrees with the handbook" {
  capstan = (0.5 * pi / 2.0).exp()
  into_riser = 100.0 * capstan - 8.0 * (1.0 - 0.75 * capstan)
  out_of_riser = 100.0 * capstan + 8.0 * (capstan + 0.75)
  expect is_close(follow([bend(90, 90, 0)], cable(10.0, 100.0), 0.5).winch, out_of_riser)
  expect is_close(follow([bend(90, 0, 90)], cable(10.0, 100.0), 0.5).winch, into_riser)
}

test "a cable that's lowered down a shaft hangs from the feed" {
  lowered = follow([run(100.0, -90)], cable(2.0, 10.0), 0.5)
  expect is_close(lowered.feed, 200.0) and is_close(lowered.peaks[0], 200.0)
  expect lowered.winch == 0.0
}

test "friction above a shaft helps to hold the cable, so the slickest needs most braking" {
  shapes = [run(10.0), bend(90, 0, -90), run(100.0, -90)]
  slick = follow(shapes, cable(2.0, 0.0), 0.1)
  rough = follow(shapes, cable(2.0, 0.0), 0.5)
  expect 200.0 > slick.feed > rough.feed > 0.0
  expect slick.peaks[1] >= 200.0 and rough.peaks[1] >= 200.0
}

test "a brake that holds the cable at one friction is multiplied by the bends at another" {
  shapes = [run(100.0, -90), bend(90, -90, 0), run(0.0)]
  braked = follow(shapes, cable(0.001, 10.0), 0.5, 100.1)
  expect braked.feed == 100.1 and is_close(braked.winch, 219.328)
  expect follow(shapes, cable(0.001, 10.0), 0.5, 9.0) == follow(shapes, cable(0.001, 10.0), 0.5)
}

// A pull that multiplies the least error, and its highest tension by the smooth equation.
data Poised { shapes: List<Shape>, cable: Cable, friction: Friction, highest: F64 }

fn just_held_stairwell() -> Poised {
  var shapes: List<Shape> = [run(3.0, -35)]
  for _ in 0..16 { shapes.extend([bend(90, -35, -35), run(3.0, -35)]) }
  Poised { shapes, cable: cable(3.2 * 9.80665, 69.1), friction: 0.5, highest: 2783.0 }
}

fn rough_u_turn() -> Poised {
  drop: List<Shape> = [bend(90, -45, -45, 3.0), bend(45, -45, -90, 3.0), run(10.4, -90)]
  shapes = drop + [bend(180, -90, 90, 2.0), run(1.0, 90)]
  Poised { shapes, cable: cable(98.0665, 84.0), friction: 1.7, highest: 2519.7 }
}

fn tight_u_turn() -> Poised {
  drop: List<Shape> = [
    run(1.0, -60),
    bend(15, -60, -45, 3.0),
    run(10.0, -45),
    bend(45, -45, -90, 3.0),
    run(2.0, -90),
  ]
  shapes = drop + [bend(180, -90, 90, 0.6), bend(60, 90, 30, 0.6)]
  Poised { shapes, cable: cable(98.0665, 282.0), friction: 1.0, highest: 969.0 }
}

test "the plain version is right to the tenth, even where errors are multiplied" {
  pull = each(just_held_stairwell(), rough_u_turn(), tight_u_turn())
  peaks = plain.tensions(pull.shapes, pull.cable, pull.friction).peaks
  expect peaks.max() is some(highest) and (highest - pull.highest).abs() <= 0.05
}

test "the model is within 0.1% of those pulls, or 0.2% at friction 1.7" {
  (pull, share) =
    each((just_held_stairwell(), 0.001), (rough_u_turn(), 0.002), (tight_u_turn(), 0.001))
  peaks = follow(pull.shapes, pull.cable, pull.friction).peaks
  expect peaks.max() is some(highest) and (highest - pull.highest).abs() <= share * pull.highest
}

fn expect_plain_tensions(seed: u32, correction: F64 = 1.0, share: F64 = 0.001) {
  var rng = random.new(seed)
  bends = rng.below(6)
  shapes = samples.shapes(edit rng, bends)
  sample = samples.cable(edit rng)
  expect_match(shapes, sample, correction * samples.between(edit rng, 0.05, 1.0), share)
}

fn expect_match(shapes: [Shape], sample: Cable, friction: Friction, share: F64) {
  found = follow(shapes, sample, friction)
  expected = plain.tensions(shapes, sample, friction)
  tolerance = share * (expected.peaks.max() else panic("there's always a run"))
  expect (found.winch - expected.winch).abs() <= tolerance
  expect (found.feed - expected.feed).abs() <= tolerance
  for at, peak in found.peaks { expect (peak - expected.peaks[at]).abs() <= tolerance }
}

test "tensions match the plain version to 0.1% of the pull's highest" (seed: u32) {
  expect_plain_tensions(seed)
}

// Where a cable all but lifts off the floor of a long sag, high friction multiplies a slice's
// error. Of the first 65,536 seeds, it does so most with 11130.
test "at frictions of up to 1.7, which a weight correction can make of 1, they match to 0.2%" (
  seed: u16,
) {
  expect_plain_tensions(seed, 1.7, 0.002)
}

test "that's so for the worst such pull that's known" { expect_plain_tensions(11130, 1.7, 0.002) }

test "they match on a pull for which slices of 2 degrees were too coarse" {
  expect_plain_tensions(59925)
}

// Where a cable only just slides, its tension may be next to nothing, and may turn around between
// the ends of a slice. What that misses depends on the bend's size, and not on the tension.
test "in a downhill bend, they may also differ by the weight of 1/50,000 of its radius" (
  seed: u32,
) {
  var rng = random.new(seed)
  (entry, exit) = (Degrees.units(-rng.below(30_000)), Degrees.units(-rng.below(30_000)))
  if entry == exit { return }
  radius = samples.spread(edit rng, 0.3, 500.0)
  wide = Bend { angle: max(exit - entry, entry - exit), radius, entry, exit }
  shapes = [run(0.0, entry), :bend(wide), run(samples.spread(edit rng, 0.01, 10.0), exit)]
  friction = samples.between(edit rng, 0.05, 0.6)

  found = follow(shapes, cable(1.0, 0.0), friction)
  expected = plain.tensions(shapes, cable(1.0, 0.0), friction)
  tolerance = 0.001 * (expected.peaks.max() else panic("it has 3")) + 0.000_02 * radius
  expect (found.winch - expected.winch).abs() <= tolerance
  expect (found.feed - expected.feed).abs() <= tolerance
  for at, peak in found.peaks { expect (peak - expected.peaks[at]).abs() <= tolerance }
}

// This allows as much for each downhill bend.
fn expect_plain_braking(seed: u32) {
  var rng = random.new(seed)
  bends = rng.below(6)
  shapes = samples.shapes(edit rng, bends)
  sample = samples.cable(edit rng)
  frictions = samples.frictions(edit rng)

  brake = follow(shapes, sample, frictions[0]).feed
  rows = plain.taut(shapes, sample, frictions)
  var tolerance = 0.001 * (rows[rows.size - 1].peaks.max() else panic("there's always a run"))
  for shape in shapes {
    if shape is :bend(turn) and min(turn.entry, turn.exit) < 0 {
      tolerance += 0.000_02 * turn.radius * sample.weight
    }
  }

  for row, expected in rows {
    found = follow(shapes, sample, frictions[row], brake)
    expect (found.winch - expected.winch).abs() <= tolerance
    expect (found.feed - expected.feed).abs() <= tolerance
    for at, peak in found.peaks { expect (peak - expected.peaks[at]).abs() <= tolerance }
  }
}

test "with the lowest friction's brake, tensions match the plain version at each one" (seed: u32) {
  expect_plain_braking(seed)
}

test "they match where the brake is for a cable that only just slides" {
  expect_plain_braking(77186)
}

// This is README.md's tolerance for any pull. The brake is the first friction's.
fn expect_within_tolerance(shapes: [Shape], sample: Cable, frictions: [Friction]) {
  var radii = 0.0, turning = 0.0
  for shape in shapes {
    :bend(turn) = shape else continue
    turning += radians(turn.angle)
    if not turn.is_level() { radii += turn.radius }
  }

  last = frictions.size - 1
  brake = if last > 0 { follow(shapes, sample, frictions[0]).feed } else { 0.0 }
  rows = plain.taut(shapes, sample, frictions)
  tolerance = max(
    0.001 * (rows[last].peaks.max() else panic("there's always a section")),
    0.000_02 * sample.weight * radii * (frictions[last] * turning).exp(),
  )

  for row, expected in rows {
    found = follow(shapes, sample, frictions[row], brake)
    expect (found.winch - expected.winch).abs() <= tolerance
    expect (found.feed - expected.feed).abs() <= tolerance
    for at, peak in found.peaks { expect (peak - expected.peaks[at]).abs() <= tolerance }
  }
}

fn expect_rough_pull(seed: u32, has_lower_friction: Bool) {
  var rng = random.new(seed)
  bends = rng.below(6)
  shapes = samples.shapes(edit rng, bends)
  sample = samples.cable(edit rng)
  var frictions: List<Friction> = [samples.between(edit rng, 1.7, 3.5)]
  if has_lower_friction {
    lower = samples.between(edit rng, 0.05, frictions[0])
    frictions.insert(0, lower)
  }

  expect_within_tolerance(shapes, sample, frictions)
}

test "at frictions from 1.7 to 3.5, they're within the tolerance for any pull" (
  seed: u32,
  has_lower_friction: Bool,
) {
  expect_rough_pull(seed, has_lower_friction)
}

test "that's so for pulls on which slices of 1 degree were up to 17% off" {
  expect_rough_pull(162_234, false)
  expect_rough_pull(each(271_360, 21_402), true)
}

// Few random pulls do this, and it's where the error is largest.
test "and for a cable that all but lifts off the floor of a sag" {
  (sag, friction) = (each(bend(180, -90, 90), bend(150, -90, 60)), each(2.5, 3.5))
  for hundredths in 0..100 {
    expect_within_tolerance([sag], cable(1.0, F64(hundredths) / 100.0), [friction])
  }
}

// Such a cable's tension stays low while the bends multiply any error in it.
fn expect_just_held(seed: u32, is_stairwell: Bool) {
  var rng = random.new(seed)

  // The tolerance is tightest with few bends.
  bends = 1 + rng.below(if is_stairwell and rng.chance(0.5) { 20 } else { 3 })
  shapes = if is_stairwell {
    samples.stairwell(edit rng, bends)
  } else {
    samples.shapes(edit rng, bends)
  }

  friction = samples.between(edit rng, 0.05, 3.5)
  need = plain.tensions(shapes, cable(1.0, 0.0), friction).feed
  feed = need * (1.0 + samples.spread(edit rng, 1e-9, 0.01))
  expect_within_tolerance(shapes, cable(1.0, feed), [friction])
}

test "at any friction, a feed that only just holds the cable is within the tolerance" (
  seed: u32,
  is_stairwell: Bool,
) {
  expect_just_held(seed, is_stairwell)
}

test "that's so for one that slices of 1 degree missed" { expect_just_held(1_570_379_946, false) }

// That tolerance says little after many bends, so this holds such a pull to the ordinary one.
test "down a stairwell, they match to 0.1% if the feed has the weight of 2 mm of cable to spare" (
  seed: u32,
) {
  var rng = random.new(seed)
  bends = 1 + rng.below(20)
  shapes = samples.stairwell(edit rng, bends)
  friction = samples.between(edit rng, 0.05, 1.0)
  need = plain.tensions(shapes, cable(1.0, 0.0), friction).feed
  expect_match(shapes, cable(1.0, need + samples.spread(edit rng, 0.002, 0.1)), friction, 0.001)
}

// A cable lifts off at the bottom of a sag if its tension there is the weight of a radius of it.
test "so is one with which the cable all but lifts off in a sag, or only just does" (seed: u32) {
  var rng = random.new(seed)
  (down, up) = (5 + rng.below(86), 5 + rng.below(86))
  (entry, exit) = (Degrees.units(-1000 * down), Degrees.units(1000 * up))
  (radius, friction) = (samples.spread(edit rng, 0.3, 50.0), samples.between(edit rng, 0.05, 3.5))
  drop = run(samples.between(edit rng, 0.0, radius), entry)
  var feed = radius * (1.0 + (rng.float() - 0.5) * samples.spread(edit rng, 1e-6, 1.0))
  for shape in [bend(-entry, entry, 0, radius), drop] {
    _ = hold_back(shape, cable(1.0, 0.0), friction, edit feed)
  }

  shapes = [drop, bend(exit - entry, entry, exit, radius), run(1.0, exit)]
  expect_within_tolerance(shapes, cable(1.0, feed), [friction])
}

// A search for the worst pull ends up here, with 40% of the tolerance: the cable leaves the wall in
// the middle of a slice, with next to no tension.
test "and so is one that lifts off just as it leaves a shaft, at the highest friction" {
  angle = Degrees.units(each(125, 375, 1000))
  for step in 0..200 {
    expect_within_tolerance([bend(angle, -90, angle - 90)], cable(1.0, F64(step) / 1e4), [3.5])
  }
}
