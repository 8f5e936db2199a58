import random
import ./samples { Hillside }
import ./setup { NotAllowed }
import ./progress { OverLimit }

fn forward(boxes: [Int] = []) -> Setup { Setup { direction: :forward, boxes: boxes } }

// At the higher friction, 100 lbf goes into the bend, and 219.3 comes out.
fn corner(max_tension: Int, max_sidewall: Int) -> Job {
  samples.job_from(
    "weight 2;max-tension {max_tension};max-sidewall {max_sidewall};friction 0.2 0.5;"
      + "place A reel 1;run 100;place B box 20 winch 300;bend 90 radius 0.5;run 0;place C winch 0.5"
  )
}

test "a setup is approved just under both limits" {
  expect approve(corner(220, 439), forward()).cost == 1.5
}

test "either limit alone refuses a setup, though it passes at the lower friction" {
  expect approve(each(corner(219, 439), corner(220, 438)), forward()) fails OverLimit {
    pull: Pull { start: 0, end: 2, .. },
  }
}

test "a box takes the tension off, and adds its price and a winch's" {
  expect approve(corner(101, 201), forward([1])).cost == 321.5
}

test "a tension that's exactly at the limit isn't under it" {
  expect approve(corner(100, 201), forward([1])) fails OverLimit {
    pull: Pull { start: 0, end: 1, .. },
  }
}

test "a box where none is allowed is refused" {
  job = samples.job_from(
    "weight 2;max-tension 999;max-sidewall 999;friction 0.5;"
      + "place A reel 1;run 100;bend 90 radius 0.5;run 0;place C winch 0.5"
  )

  expect approve(job, forward([1])) fails NotAllowed { equipment: :winch, joint: 1 }
}

test "a cable that can't bear its own weight is refused, though the winch would read nothing" {
  shaft = samples.job_from(
    "weight 2;max-tension 150;max-sidewall 150;friction 0.5;"
      + "place Top reel 0;run 100 slope -90;place Foot winch 0"
  )

  expect approve(shaft, forward()) fails OverLimit { pull: Pull { start: 0, end: 1, .. } }
}

test "one friction's brake has to be safe at the others, even if they're swept apart" {
  between = List.filled_by(each(0, 14, 15, 40), n => "0.{300 + n}").join(" ")
  frictions = "0.2 {between} 0.5"
  expect approve(Hillside { max_tension: 56.5, frictions }.job(), forward()) succeeds
  expect approve(Hillside { max_tension: 56.4, frictions }.job(), forward()) fails OverLimit { .. }
}

// A brake of 50 lbf comes to 75.6 at the higher friction, and is the highest tension at the lower.
test "a pull has to be safe with its brake rounded up, with one friction too" {
  (frictions, highest) = each(("0.2 0.5", 75.6), ("0.2", 50.1))
  strong = Hillside { max_tension: highest, frictions }
  weak = Hillside { max_tension: highest - 0.1, frictions }
  expect approve(samples.with_step(strong.job(), 25), forward()) succeeds
  expect approve(samples.with_step(weak.job(), 25), forward()) fails OverLimit { .. }
}

test "a brake that's rounded up past the highest limit that there can be is refused" {
  shaft = samples.job_from(
    "weight 39;max-tension 1;max-sidewall 1;friction 0.2;"
      + "place Top reel 0;run 100000000 slope -90;place Foot winch 0"
  )

  strong = Job { ..shaft, cable: Cable { ..shaft.cable, max_tension: 4e9 } }
  expect approve(strong, forward()) succeeds
  expect approve(samples.with_step(strong, 970_000_000), forward()) fails OverLimit { .. }
}

test "the most stressed bend is the most crushed, and not the one with the most tension" {
  job = samples.job_from(
    "weight 2;max-tension 9999;max-sidewall 9999;friction 0.2 0.5;place A reel 0 winch 0;run 100;"
      + "bend 90 radius 0.5;run 10;bend 90 radius 5;run 100;place B reel 0 winch 0"
  )

  some(crush) = approve(job, forward()).most_stressed_bend() else panic("it has bends")
  expect crush.stretch == 1 and crush.friction == 0.5 and crush.sidewall.round() == 439.0
}

// A cable's forces may be of any size, and its frictions may fill more than one row of lanes.
fn job_with_cable_or_bundle(edit rng: random.Rng) -> Job {
  bends = rng.below(3)
  sample = samples.job(edit rng, bends)
  if rng.chance(0.25) {
    return samples.job_for(samples.bundle(edit rng), sample.route)
  }

  job = samples.scaled(edit rng, sample, [0.001, 1.0, 10_000.0])
  count = rng.choice([1, 2, 3, width + 1]) else panic("it has 4")
  frictions = List<Friction>.filled_by(count, _ => samples.between(edit rng, 0.05, 0.8))
  Job { ..job, frictions: frictions.sorted() }
}

// Returns a setup with some of the boxes that are allowed, whether or not it passes.
fn any_setup(edit rng: random.Rng, job: Job) -> Setup {
  var boxes = List<Int>()
  for joint in 1..job.route.size() {
    if job.route.stop_cents(joint) is not none and rng.chance(0.4) { boxes.push(joint) }
  }

  Setup { direction: if rng.chance(0.5) { :forward } else { :backward }, boxes }
}

fn tenths_text(count: u64) -> Text { "{count / 10}.{count % 10}" }

fn expect_nearest_tenths(seed: u32) {
  var rng = random.new(seed)
  var job = job_with_cable_or_bundle(edit rng)
  if rng.chance(0.4) { job = samples.with_coarse_step(edit rng, job) }
  approved = approve(job, any_setup(edit rng, job)) catch _ { return }
  for number, pull in approved.pulls {
    (shapes, readings) = (pull.shapes(job), approved.readings(number))
    feed = samples.feed_tension(job, shapes)
    expect readings.haul.is_braked() == (feed > job.cable.back_tension)
    for at, friction in job.frictions {
      (profile, reading) = (follow(shapes, job.cable, friction, feed), readings.at(at))
      highest = profile.peaks.max() else panic("a pull has a section")
      for (figure, tension) in [
        (reading.feed, feed),
        (reading.winch, profile.winch),
        (reading.highest, highest),
      ] {
        expect tenths_text(figure.tension) == tension.to_fixed(1)
        expect tenths_text(figure.share) == (100.0 * tension / job.cable.max_tension).to_fixed(1)
      }
    }
  }
}

test "on any job, an approved sheet has each reading to the nearest tenth" (seed: u32) {
  expect_nearest_tenths(seed)
}

// The jobs that `stet test` makes up for the claims on `approve` are tiny, and a test that has
// parameters can't give those claims the steps that realistic ones need.
test "the claims on the final check hold for realistic jobs" {
  set_max_claim_steps(2_000_000_000)
  expect_nearest_tenths(u32(each(0..100)))
}
