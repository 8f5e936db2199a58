import math { pi }
import random
import ./job { Angle, Bend, Degrees, Run, Slope, radians }
import ./plain
import ./samples

fn cable(weight: F64, back_tension: F64) -> Cable {
  Cable { weight, max_tension: 1e6, max_sidewall: 1e6, back_tension }
}

fn run(length: F64, slope: Slope = 0) -> Shape { :run(Run { length, slope }) }

fn bend(angle: Angle, entry: Slope = 0, exit: Slope = 0, radius: F64 = 1.0) -> Shape {
  :bend(Bend { angle, radius, entry, exit })
}

fn is_close(a: F64, b: F64) -> Bool { (a - b).abs() <= 0.0005 * b.abs() + 1e-9 }

test "a level run adds its friction, and a riser its weight" {
  expect is_close(follow([run(100.0)], cable(2.0, 10.0), 0.5).winch, 110.0)
  expect is_close(follow([run(100.0, 90)], cable(2.0, 10.0), 0.5).winch, 210.0)
  expect is_close(follow([run(100.0, 30)], cable(2.0, 0.0), 0.5).winch, 186.603)
}

test "a bend in any plane multiplies a weightless cable's tension as a capstan does" {
  shape = each(bend(90), bend(90, 0, 90), bend(90, 90, 0), bend(90, 20, -10))
  expect is_close(follow([shape], cable(0.0, 100.0), 0.5).winch, 219.328)
}

test "a bend costs more after a long run than before it" {
  late = follow([run(100.0), bend(90), run(0.0)], cable(2.0, 0.0), 0.5)
  early = follow([run(0.0), bend(90), run(100.0)], cable(2.0, 0.0), 0.5)
  expect is_close(late.winch, 219.345) and is_close(early.winch, 101.737)
}

// These are Rifenburg's formulas, with 100 coming in, a weight of 10 and a friction of 0.5.
test "an upright bend agrees with the handbook" {
  capstan = (0.5 * pi / 2.0).exp()
  into_riser = 100.0 * capstan - 8.0 * (1.0 - 0.75 * capstan)
  out_of_riser = 100.0 * capstan + 8.0 * (capstan + 0.75)
  expect is_close(follow([bend(90, 90, 0)], cable(10.0, 100.0), 0.5).winch, out_of_riser)
  expect is_close(follow([bend(90, 0, 90)], cable(10.0, 100.0), 0.5).winch, into_riser)
}

test "a cable that's lowered down a shaft hangs from the feed" {
  lowered = follow([run(100.0, -90)], cable(2.0, 10.0), 0.5)
  expect is_close(lowered.feed, 200.0) and is_close(lowered.peaks[0], 200.0)
  expect lowered.winch == 0.0
}

test "friction above a shaft helps to hold the cable, so the slickest needs most braking" {
  shapes = [run(10.0), bend(90, 0, -90), run(100.0, -90)]
  slick = follow(shapes, cable(2.0, 0.0), 0.1)
  rough = follow(shapes, cable(2.0, 0.0), 0.5)
  expect 200.0 > slick.feed > rough.feed > 0.0
  expect slick.peaks[1] >= 200.0 and rough.peaks[1] >= 200.0
}

test "a brake that holds the cable at one friction is multiplied by the bends at another" {
  shapes = [run(100.0, -90), bend(90, -90, 0), run(0.0)]
  braked = follow(shapes, cable(0.001, 10.0), 0.5, 100.1)
  expect braked.feed == 100.1 and is_close(braked.winch, 219.328)
  expect follow(shapes, cable(0.001, 10.0), 0.5, 9.0) == follow(shapes, cable(0.001, 10.0), 0.5)
}

// A pull that multiplies the least error, and its highest tension by the smooth equation.
data Poised { shapes: List<Shape>, cable: Cable, friction: Friction, highest: F64 }

fn just_held_stairwell() -> Poised {
  var shapes: List<Shape> = [run(3.0, -35)]
  for _ in 0..16 { shapes.extend([bend(90, -35, -35), run(3.0, -35)]) }
  Poised { shapes, cable: cable(3.2 * 9.80665, 69.1), friction: 0.5, highest: 2783.0 }
}

fn rough_u_turn() -> Poised {
  drop: List<Shape> = [bend(90, -45, -45, 3.0), bend(45, -45, -90, 3.0), run(10.4, -90)]
  shapes = drop + [bend(180, -90, 90, 2.0), run(1.0, 90)]
  Poised { shapes, cable: cable(98.0665, 84.0), friction: 1.7, highest: 2519.7 }
}

fn tight_u_turn() -> Poised {
  drop: List<Shape> = [
    run(1.0, -60),
    bend(15, -60, -45, 3.0),
    run(10.0, -45),
    bend(45, -45, -90, 3.0),
    run(2.0, -90),
  ]
  shapes = drop + [bend(180, -90, 90, 0.6), bend(60, 90, 30, 0.6)]
  Poised { shapes, cable: cable(98.0665, 282.0), friction: 1.0, highest: 969.0 }
}

test "the plain version is right to the tenth, even where errors are multiplied" {
  pull = each(just_held_stairwell(), rough_u_turn(), tight_u_turn())
  peaks = plain.tensions(pull.shapes, pull.cable, pull.friction).peaks
  expect peaks.max() is some(highest) and (highest - pull.highest).abs() <= 0.05
}

test "where errors are multiplied, the model is within 0.1%, or 0.2% at friction 1.7" {
  (pull, share) =
    each((just_held_stairwell(), 0.001), (rough_u_turn(), 0.002), (tight_u_turn(), 0.001))
  peaks = follow(pull.shapes, pull.cable, pull.friction).peaks
  expect peaks.max() is some(highest) and (highest - pull.highest).abs() <= share * pull.highest
}

// How far a tension may be from the plain version's.
type Bound =
  // A share of the pull's highest tension, and nothing more. This shows that routes like real ones
  // do without README.md's formula, which allows far more after several bends.
  | share(F64)
  // That's 0.1%, plus the weight of 1/50,000 of the radius of each downhill bend. Where a cable
  // only just slides, its tension may be next to nothing, and may turn around between the ends of a
  // slice. What that misses depends on the bend's size, and not on the tension.
  | sliding
  // README.md's tolerance, which is for any pull at any friction.
  | stated

fn Bound.allowance(self, shapes: [Shape], weight: F64, friction: Friction, highest: F64) -> F64 {
  var turning = 0.0, sloping_radii = 0.0, downhill_radii = 0.0
  for shape in shapes {
    :bend(turn) = shape else continue
    turning += radians(turn.angle)
    if not turn.is_level() { sloping_radii += turn.radius }
    if min(turn.entry, turn.exit) < 0 { downhill_radii += turn.radius }
  }

  match self {
    :share(share) => share * highest
    :sliding => 0.001 * highest + 0.000_02 * weight * downhill_radii
    :stated => max(0.001 * highest, 0.000_02 * weight * sloping_radii * (friction * turning).exp())
  }
}

// Compares the feed, the winch and each section's peak, at each of these rising frictions. The
// plain version finds its own brake, and the bound goes by the highest friction.
fn expect_match(
  bound: Bound,
  shapes: [Shape],
  sample: Cable,
  frictions: [Friction],
  brake: F64 = 0.0,
) {
  (rows, last) = (plain.taut(shapes, sample, frictions), frictions.size - 1)
  highest = rows[last].peaks.max() else panic("there's always a section")
  allowance = bound.allowance(shapes, sample.weight, frictions[last], highest)
  for row, expected in rows {
    found = follow(shapes, sample, frictions[row], brake)
    expect (found.winch - expected.winch).abs() <= allowance
    expect (found.feed - expected.feed).abs() <= allowance
    for at, peak in found.peaks { expect (peak - expected.peaks[at]).abs() <= allowance }
  }
}

// Returns a route of realistic sizes with up to five bends, and a cable for it.
fn realistic_pull(edit rng: random.Rng) -> (List<Shape>, Cable) {
  bends = rng.below(6)
  shapes = samples.shapes(edit rng, bends)
  (shapes, samples.cable(edit rng))
}

// These are held to a fixed share.

fn expect_realistic_pull(seed: u32, correction: F64 = 1.0, share: F64 = 0.001) {
  var rng = random.new(seed)
  (shapes, sample) = realistic_pull(edit rng)
  expect_match(:share(share), shapes, sample, [correction * samples.between(edit rng, 0.05, 1.0)])
}

test "tensions match the plain version to 0.1% of the pull's highest" (seed: u32) {
  expect_realistic_pull(seed)
}

test "tensions match to 0.1% on a pull for which slices of 2 degrees were too coarse" {
  expect_realistic_pull(59925)
}

test "tensions match to 0.2% at frictions of up to 1.7, which a weight correction can make of 1" (
  seed: u16,
) {
  expect_realistic_pull(seed, 1.7, 0.002)
}

// Where a cable all but lifts off the floor of a long sag, high friction multiplies a slice's
// error. Of the 65,536 seeds that the test above can have, it does so most with this one.
test "tensions match to 0.2% on the worst realistic pull that's known" {
  expect_realistic_pull(11130, 1.7, 0.002)
}

test "down a stairwell, tensions match to 0.1% if the feed has 2 mm of cable's weight to spare" (
  seed: u32,
) {
  var rng = random.new(seed)
  bends = 1 + rng.below(20)
  shapes = samples.stairwell(edit rng, bends)
  friction = samples.between(edit rng, 0.05, 1.0)
  need = plain.tensions(shapes, cable(1.0, 0.0), friction).feed
  feed = need + samples.spread(edit rng, 0.002, 0.1)
  expect_match(:share(0.001), shapes, cable(1.0, feed), [friction])
}

// These are held to the bound for a cable that may only just slide.

test "in a downhill bend, tensions may also differ by the weight of 1/50,000 of its radius" (
  seed: u32,
) {
  var rng = random.new(seed)
  (entry, exit) = (Degrees.units(-rng.below(30_000)), Degrees.units(-rng.below(30_000)))
  if entry == exit { return }
  radius = samples.spread(edit rng, 0.3, 500.0)
  wide = Bend { angle: max(exit - entry, entry - exit), radius, entry, exit }
  shapes = [run(0.0, entry), :bend(wide), run(samples.spread(edit rng, 0.01, 10.0), exit)]
  expect_match(:sliding, shapes, cable(1.0, 0.0), [samples.between(edit rng, 0.05, 0.6)])
}

fn expect_braked_pull(seed: u32) {
  var rng = random.new(seed)
  (shapes, sample) = realistic_pull(edit rng)
  frictions = samples.frictions(edit rng)
  expect_match(:sliding, shapes, sample, frictions, follow(shapes, sample, frictions[0]).feed)
}

test "with the lowest friction's brake, tensions match the plain version at each one" (seed: u32) {
  expect_braked_pull(seed)
}

test "tensions match where the brake is for a cable that only just slides" {
  expect_braked_pull(77186)
}

// These are held to README.md's tolerance, and are the pulls that are hardest on it.

fn expect_rough_pull(seed: u32, has_lower_friction: Bool) {
  var rng = random.new(seed)
  (shapes, sample) = realistic_pull(edit rng)
  rough = samples.between(edit rng, 1.7, 3.5)
  if not has_lower_friction { return expect_match(:stated, shapes, sample, [rough]) }

  lower = samples.between(edit rng, 0.05, rough)
  expect_match(:stated, shapes, sample, [lower, rough], follow(shapes, sample, lower).feed)
}

test "at frictions from 1.7 to 3.5, tensions are within the tolerance" (
  seed: u32,
  has_lower_friction: Bool,
) {
  expect_rough_pull(seed, has_lower_friction)
}

test "rough pulls on which slices of 1 degree were up to 17% off are within the tolerance" {
  expect_rough_pull(162_234, false)
  expect_rough_pull(each(271_360, 21_402), true)
}

// Such a cable's tension stays low while the bends multiply any error in it.
fn expect_just_held(seed: u32, is_stairwell: Bool) {
  var rng = random.new(seed)

  // The tolerance is tightest with few bends.
  bends = 1 + rng.below(if is_stairwell and rng.chance(0.5) { 20 } else { 3 })
  shapes = if is_stairwell {
    samples.stairwell(edit rng, bends)
  } else {
    samples.shapes(edit rng, bends)
  }

  friction = samples.between(edit rng, 0.05, 3.5)
  need = plain.tensions(shapes, cable(1.0, 0.0), friction).feed
  feed = need * (1.0 + samples.spread(edit rng, 1e-9, 0.01))
  expect_match(:stated, shapes, cable(1.0, feed), [friction])
}

test "at any friction, a feed that only just holds the cable is within the tolerance" (
  seed: u32,
  is_stairwell: Bool,
) {
  expect_just_held(seed, is_stairwell)
}

test "a cable that's only just held, and that slices of 1 degree missed, is within the tolerance" {
  expect_just_held(1_570_379_946, false)
}

// Few random pulls do this, and the error is large there.
test "a cable that all but lifts off the floor of a deep, rough sag is within the tolerance" {
  (sag, friction) = (each(bend(180, -90, 90), bend(150, -90, 60)), each(2.5, 3.5))
  for hundredths in 0..100 {
    expect_match(:stated, [sag], cable(1.0, F64(hundredths) / 100.0), [friction])
  }
}

// A cable lifts off at the bottom of a sag if its tension there is the weight of a radius of it.
test "in any sag, a cable that all but lifts off, or only just does, is within the tolerance" (
  seed: u32,
) {
  var rng = random.new(seed)
  (down, up) = (5 + rng.below(86), 5 + rng.below(86))
  (entry, exit) = (Degrees.units(-1000 * down), Degrees.units(1000 * up))
  (radius, friction) = (samples.spread(edit rng, 0.3, 50.0), samples.between(edit rng, 0.05, 3.5))
  drop = run(samples.between(edit rng, 0.0, radius), entry)
  var feed = radius * (1.0 + (rng.float() - 0.5) * samples.spread(edit rng, 1e-6, 1.0))
  for shape in [bend(-entry, entry, 0, radius), drop] {
    _ = hold_back(shape, cable(1.0, 0.0), friction, edit feed)
  }

  shapes = [drop, bend(exit - entry, entry, exit, radius), run(1.0, exit)]
  expect_match(:stated, shapes, cable(1.0, feed), [friction])
}

// A search for the worst pull ends up here, with 40% of the tolerance: the cable leaves the wall in
// the middle of a slice, with next to no tension.
test "a cable that lifts off just as it leaves a shaft, at friction 3.5, is within the tolerance" {
  angle = Degrees.units(each(125, 375, 1000))
  for step in 0..200 {
    expect_match(:stated, [bend(angle, -90, angle - 90)], cable(1.0, F64(step) / 1e4), [3.5])
  }
}
