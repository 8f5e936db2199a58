import random
import ./job { BrakeStep, Cable, finest_step }
import ./plain
import ./profile { follow }
import ./reach
import ./readings { PullReadings }
import ./rounded { figure_of }
import ./samples
import ./wires { Wires }
import ./words { Mistake }

fn direction_for(lines: Str) -> Direction? {
  job = samples.job_from("weight 2;max-tension 300;max-sidewall 300;friction 0.5;{lines}")
  make(job).sheet?.direction
}

test "at the same cost, the cable is fed in at the end that's nearer the bend" {
  ends = "reel 1 winch 1"
  expect direction_for("place A {ends};run 100;bend 90 radius 1;run 5;place B {ends}") == :backward
  expect direction_for("place A {ends};run 5;bend 90 radius 1;run 100;place B {ends}") == :forward
}

test "the cheaper direction wins if it passes, and only then" {
  rest = "bend 90 radius 1;run 5;place B reel 1 winch 1"
  expect direction_for("place A reel 1 winch 1.01;run 100;{rest}") == :forward
  expect direction_for("place A reel 1 winch 999;run 200;{rest}") == :backward
  expect direction_for("place A reel 1;run 200;{rest}") is none
}

test "a full tie goes the way that the job was written" {
  expect direction_for("place A reel 1 winch 1;run 100;place B reel 1 winch 1") == :forward
}

test "a tie that only rounding would break goes the way that the job was written" {
  runs = "run 10.9;run 20.3;run 18.5"
  expect direction_for("place A reel 1 winch 1;{runs};place B reel 1 winch 1") == :forward
}

// Returns the lines of a run of this many tenths of a foot, written as two.
fn split_run(edit rng: random.Rng, tenths: Int, slope: Int) -> Text {
  first = rng.below(tenths)
  [first, tenths - first].map(part => "run {F64(part) / 10.0} slope {slope};").join("")
}

test "a hill that's the same from both ends is pulled as written, unless one end is easier" (
  seed: u32,
) {
  var rng = random.new(seed)
  (level, side, slope) = (1 + rng.below(200), 1 + rng.below(200), 1 + rng.below(30))
  hill = split_run(edit rng, level, 0)
    + "bend {slope} radius 5;{split_run(edit rng, side, slope)}bend {2 * slope} radius 5;"
    + "{split_run(edit rng, side, -slope)}bend {slope} radius 5;{split_run(edit rng, level, 0)}"

  (extra, expected) = each(("", Direction.forward), ("run 0.01;", Direction.backward))
  lines = "back-tension 50;place A reel 1 winch 1;{extra}{hill}place B reel 1 winch 1"
  job = samples.job_from("weight 2;max-tension 2000;max-sidewall 2000;friction 0.9;{lines}")
  expect make(job).sheet?.direction == expected
}

test "no setup in either direction is cheaper than the one that's recommended" (seed: u32) {
  var rng = random.new(seed)
  job = samples.job(edit rng, 3)
  chosen = make(job).sheet
  for direction in Direction.all {
    (cost, _) = plain.cheapest(job, direction, 0.999) else continue
    expect chosen is some(approved) and approved.cost <= cost
  }
}

fn feed_shown(readings: PullReadings) -> F64 { F64(readings.at(0).feed.tension) / 10.0 }

// This is the harm that the brake's rule is for, and it uses only the plain version's arithmetic.
test "a crew that sets the brake as the sheet says neither loses the cable nor harms it" (
  seed: u32,
) {
  set_time_limit(120s)
  var rng = random.new(seed)
  bends = each(rng.below(4), 4)
  job = samples.job_with_each_step(edit rng, bends)
  approved = make(job).sheet else return
  for number, pull in approved.pulls {
    (shapes, readings) = (pull.shapes(job), approved.readings(number))
    shown = feed_shown(readings)

    // It's never told to brake a step too hard, or a step too lightly.
    feeds =
      [0.999, 1.001].map(leeway => plain.braked(shapes, job.cable, job.frictions, leeway)[0].feed)
    expect feeds[0] - 0.051 <= shown <= feeds[1] + 0.051

    // It holds the cable with the figure that it's shown, unless that's just the back tension.
    feed = if readings.haul.is_braked() { shown } else { job.cable.back_tension }
    rows = plain.taut(shapes, Cable { ..job.cable, back_tension: feed }, job.frictions)
    expect rows[0].feed <= 1.001 * feed
    expect plain.largest_share(shapes, job.cable, rows) < 1.001

    // A tenth more or less matters little, so then the plain version's own brake has to do too.
    if job.cable.brake_step == finest_step {
      own = plain.braked(shapes, job.cable, job.frictions)
      expect (shown - own[0].feed).abs() <= 0.05 + 0.001 * job.cable.max_tension
      expect own.all(row => not row.goes_slack)
      expect plain.largest_share(shapes, job.cable, own) < 1.001
    }
  }
}

// The crew has only the sheet, so this follows each braked pull again from the figure on it.
test "held with the very figure that's printed, a pull is under both limits, and reads as shown" (
  seed: u32,
  has_coarse_step: Bool,
) {
  var rng = random.new(seed), job = samples.job(edit rng, 3)
  if rng.chance(0.5) {
    bends = rng.below(16)
    shapes = samples.stairwell(edit rng, bends)
    job.route = samples.route(edit rng, shapes)
  }

  if has_coarse_step { job = samples.with_coarse_step(edit rng, job) }
  approved = make(job).sheet else return
  for number, pull in approved.pulls {
    (shapes, readings) = (pull.shapes(job), approved.readings(number))
    if not readings.haul.is_braked() { continue }
    shown = feed_shown(readings)
    expect readings.haul.brake == shown
    for at, friction in job.frictions {
      held = follow(shapes, job.cable, friction, shown)
      highest = held.peaks.max() else panic("a pull has a section")
      expect highest < job.cable.max_tension
      for passed, peak in held.peaks {
        if shapes[passed] is :bend(bend) { expect peak / bend.radius < job.cable.max_sidewall }
      }

      expect held.feed == shown
      expect readings.at(at).winch == figure_of(held.winch, job.cable)
      expect readings.at(at).highest == figure_of(highest, job.cable)
    }
  }
}

// Returns a job that drops straight down in several runs, and what its cable weighs in thousandths
// of a pound. That's worked out in whole numbers, as the foreman would.
fn exact_drop(edit rng: random.Rng) -> (Job, Int) {
  hundredths = 10 * (1 + rng.below(50)) + if rng.chance(0.2) { rng.below(10) } else { 0 }
  lengths = List.filled_by(1 + rng.below(4), _ => 10 * (1 + rng.below(200)))
  runs = lengths.map(tenths => split_run(edit rng, tenths, -90)).join("")
  job = samples.job_from(
    "weight {F64(hundredths) / 100.0};max-tension 1000000;max-sidewall 1;friction 0.2 0.5;"
      + "place A reel 0;{runs}place B winch 0"
  )

  (job, hundredths * lengths.sum())
}

// Returns the tenths that the sheet says to hold the cable back with, or none if it isn't braked.
fn brake_shown(job: Job) -> Int? {
  readings = (make(job).sheet else panic("the limits are far off")).readings(0)
  if readings.haul.is_braked() { Int(readings.at(0).feed.tension) } else { none }
}

test "a back tension holds a drop unless it's short by a billionth of itself" (seed: u32) {
  var rng = random.new(seed)
  (job, weight) = exact_drop(edit rng)
  (short, holds) = each((0.0, true), (0.99e-9, true), (1.01e-9, false))
  back_tension = F64(weight) / 1000.0 / (1.0 + short)
  expect (brake_shown(Job { ..job, cable: Cable { ..job.cable, back_tension } }) is none) == holds
}

test "a drop gets the least multiple that exact arithmetic says will hold it" (seed: u32) {
  var rng = random.new(seed)
  (job, weight) = exact_drop(edit rng)
  step: BrakeStep = each(0.1, 0.5, 5)
  expect brake_shown(samples.with_step(job, step)) == weight.ceil_div(100).round_up(step.units)
}

// Each turn multiplies by up to about four whatever the brake has to spare.
test "no brake that can be set gets a cable a long way down a spiral, even at one friction" {
  turns = "bend 90 radius 1;run 5 slope -45;".repeat(each(40..50))
  job = samples.job_from(
    "weight 2;max-tension 100;max-sidewall 100;friction 0.9;"
      + "place A reel 0;run 0 slope -45;{turns}place B winch 0"
  )

  expect make(job).sheet is none
}

// The cable hangs from a bend that can bear a millionth of a pound, by way of a tension of
// hundreds. At this length the search's rounding passes the whole route as one pull, and the
// sheet's doesn't, so long as the back tension keeps the search from working out the brake.
fn knife_edge(middle: Str, back_tension: Str = "0.0000009999989") -> Job {
  samples.job_from(
    "weight 0.001;max-tension 1000000000;max-sidewall 0.001;friction 0.001;"
      + "back-tension {back_tension};place A reel 0;run 0;"
      + "bend 0.001 radius 0.001;run 300000000;{middle};bend 0.38 radius 1000000000;"
      + "run 50537912.60392 slope -0.38;place B winch 0"
  )
}

test "a pull that only the sheet refuses doesn't pass" {
  job = knife_edge("")
  expect search.cheapest(job, :forward) is :passes(_, _)
  chosen = make(job)
  expect chosen.sheet is none and chosen.forward == :stuck(5)
}

test "if the sheet refuses a pull, the cheapest setup without it is recommended" {
  job = knife_edge("place M box 7 winch 1")
  expect search.cheapest(job, :forward) is :passes(_, Rank { boxes: 0, .. })
  expect make(job).sheet?.cost == 8
}

test "with no back tension, the search itself refuses a pull that rounding puts over a limit" {
  expect search.cheapest(knife_edge("", "0"), :forward) == :stuck(5)
  expect make(knife_edge("place M box 7 winch 1", "0")).sheet?.cost == 8
}

// The limits are far off, and there's a free box on each side of each bend.
fn easy_job(wires: Wires, turn: Str = "bend 5 radius 9", last: Str = "reel 0 winch 0") -> Job {
  free = "box 0 winch 0"
  alone = samples.job_from(
    "weight 1;max-tension 9999;max-sidewall 9999;friction 0.2;place A reel 0 winch 0;run 1;"
      + "place B {free};{turn};place C {free};run 1;place D {free};{turn};place E {free};run 1;"
      + "place F {last}"
  )

  samples.bundled(alone, wires)
}

test "no boxes help where the conductors can jam, and each way names its first bend" {
  wires = Wires { lay: :cradled, diameter: 1, conduit: 3 }
  chosen = make(easy_job(wires, last: each("reel 0 winch 0", "")))
  expect chosen.sheet is none
  expect chosen.forward == :can_jam(wires, 2) and chosen.backward == :can_jam(wires, 6)
}

test "conductors don't jam if they're twisted, or there's no bend" {
  expect make(easy_job(Wires { lay: :triangular, diameter: 1, conduit: 3 })).sheet is not none
  expect make(easy_job(Wires { lay: :cradled, diameter: 1, conduit: 3 }, "run 1")).sheet is not none
}

test "that the conduit is too full comes before jamming and access, and needs no bend" {
  wires = Wires { lay: :cradled, diameter: 1, ground: 0.9, conduit: each(3, 1, 0.5) }
  chosen = make(easy_job(wires, each("bend 5 radius 9", "run 1"), each("reel 0 winch 0", "")))
  expect chosen.sheet is none
  expect chosen.forward == :too_full(wires) and chosen.backward == :too_full(wires)
}

// The plain version works from the settings as they were written, and never sees the job's cable.
fn expect_plain_bundle(seed: u32) {
  var rng = random.new(seed)
  (entered, bends) = (samples.bundle(edit rng), rng.below(4))
  shapes = samples.shapes(edit rng, bends)
  job = samples.job_for(entered, samples.route(edit rng, shapes))
  chosen = make(job)
  expect (chosen.forward is :too_full(_)) == entered.is_too_full()
  if entered.is_too_full() or (entered.can_jam() and bends > 0) {
    expect chosen.sheet is none
    return
  }

  for direction in Direction.all {
    (cost, _) =
      plain.cheapest_where(job, direction, pull => entered.load(pull) < 0.999) else continue
    expect chosen.sheet is some(approved) and approved.cost <= cost
  }

  approved = chosen.sheet else return
  for pull in approved.pulls { expect entered.load(pull.shapes(job)) < 1.001 }
}

test "a bundle gets the cheapest setup that harms neither a conductor nor the gear" (seed: u32) {
  expect_plain_bundle(seed)
}

// Random limits are seldom this close, so the last test could miss a factor that's a little off.
test "each of a bundle's limits passes a pull just under it, and not just over it" (seed: u32) {
  var rng = random.new(seed), entered = samples.bundle(edit rng)
  if entered.is_too_full() or entered.can_jam() { return }
  shapes = samples.shapes(edit rng, 2)
  route = samples.route(edit rng, shapes)
  entered = plain.Bundle { ..entered, max_tension: 1e9, max_sidewall: 1e9, max_pull: none }
  worst = entered.worst(shapes)
  (factor, passes) = each((1.002, true), (0.998, false))
  match each(0..3) {
    0 => entered.max_pull = factor * worst.tension
    1 => entered.max_sidewall = factor * worst.sidewall
    else => entered.max_tension = factor * worst.tension / entered.bearers()
  }

  // A back tension that's over the limit is a mistake in the file, and that passes nothing either.
  stretches = (reach.find(
    samples.job_for(entered, route),
    :forward,
  ).stretches[0]) catch Mistake(_) {
    0
  }

  expect (stretches == route.size()) == passes
}
