import random
import ./job { finest_step }
import ./plain
import ./samples { Hillside }

test "a pull fails if its brake is too much at another friction, though it passes at each alone" {
  hill = Hillside { max_tension: 50.0, back_tension: 10 }
  expect strain(Hillside { ..hill, frictions: each("0.2", "0.5") }.job(), :forward, 0, 2)
    is not none
  expect strain(hill.job(), :forward, 0, 2) is none
  expect strain(Hillside { ..hill, max_tension: 100.0 }.job(), :forward, 0, 2) is some(share)
    and (1000.0 * share).round() == 565.0
}

// The brake of 50 lbf is the highest tension at the lower friction, and comes to 75.6 at the
// higher.
test "a pull's strain is that of its brake as it's rounded up, with one friction too" {
  (frictions, expected) = each(("0.2", 500.0), ("0.2 0.5", 756.0))
  job = samples.with_step(Hillside { max_tension: 100.0, back_tension: 10, frictions }.job(), 25)
  expect strain(job, :forward, 0, 2) is some(share) and (1000.0 * share).round() == expected
  expect strain(samples.with_step(job, 100), :forward, 0, 2) is none
}

fn expect_plain_strain(job: Job, direction: Direction, start: Size, passed: Size) {
  shapes = Pull.whole(job, direction).shapes(job)[2 * start..passed]

  // With a coarse step, a pull that's within 0.1% of needing another multiple may have either.
  leeways: List<F64> = if job.cable.brake_step == finest_step { [1.0] } else { [0.999, 1.001] }
  loads = leeways.map(leeway => plain.braked_load(shapes, job.cable, job.frictions, leeway))
  (least, most) = (loads[0], loads[loads.size - 1])
  expect if strain(job, direction, start, passed) is some(share) {
    least - 0.001 <= share <= most + 0.001
  } else {
    most > 0.999
  }
}

test "a pull's strain is the plain version's to 0.1%, wherever it's fed" (seed: u32) {
  set_time_limit(120s)
  var rng = random.new(seed)
  job = samples.job_with_each_step(edit rng, 4)
  direction = each(Direction.all)
  for start in 0..job.route.size() {
    passed = 2 * start + 2 + rng.below(2 * (job.route.size() - start) - 1)
    expect_plain_strain(job, direction, start, passed)
  }
}

test "the furthest is the last length that passes" {
  most = each(3..12)
  last = each(3..=most)
  expect furthest(3, most, length => length <= last) == last
}
