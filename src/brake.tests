import random
import ./plain
import ./samples { Hillside }

test "a pull fails if its brake is too much at another friction, though it passes at each alone" {
  hill = Hillside { max_tension: 50.0, back_tension: 10 }
  expect strain(Hillside { ..hill, frictions: each("0.2", "0.5") }.job(), :forward, 0, 2)
    is not none
  expect strain(hill.job(), :forward, 0, 2) is none
  expect strain(Hillside { ..hill, max_tension: 100.0 }.job(), :forward, 0, 2) is some(share)
    and (1000.0 * share).round() == 565.0
}

// The brake of 50 lbf is the highest tension at the lower friction, and comes to 75.6 at the
// higher.
test "a pull's strain is that of its brake as it's rounded up, with one friction too" {
  (frictions, expected) = each(("0.2", 500.0), ("0.2 0.5", 756.0))
  job = samples.with_step(Hillside { max_tension: 100.0, back_tension: 10, frictions }.job(), 25)
  expect strain(job, :forward, 0, 2) is some(share) and (1000.0 * share).round() == expected
  expect strain(samples.with_step(job, 100), :forward, 0, 2) is none
}

test "a pull's strain is the plain version's, to 0.1%" (seed: u32, direction: Direction) {
  var rng = random.new(seed)
  job = samples.job(edit rng, 4)
  start = rng.below(job.route.size())
  passed = 2 * start + 2 + rng.below(2 * (job.route.size() - start) - 1)
  shapes = Pull.whole(job, direction).shapes(job)[2 * start..passed]
  load = plain.braked_load(shapes, job.cable, job.frictions)
  expect if strain(job, direction, start, passed) is some(share) {
    (share - load).abs() <= 0.001
  } else {
    load > 0.999
  }
}

test "so is its strain with a step, unless it's within 0.1% of needing another multiple" (
  seed: u32,
  direction: Direction,
) {
  var rng = random.new(seed)
  job = samples.stepped_job(edit rng, 2)
  start = rng.below(job.route.size())
  passed = 2 * start + 2 + rng.below(2 * (job.route.size() - start) - 1)
  shapes = Pull.whole(job, direction).shapes(job)[2 * start..passed]
  loads = [0.999, 1.001].map(leeway => plain.braked_load(shapes, job.cable, job.frictions, leeway))
  expect if strain(job, direction, start, passed) is some(share) {
    loads[0] - 0.001 <= share <= loads[1] + 0.001
  } else {
    loads[1] > 0.999
  }
}

test "the furthest is the last length that passes" {
  most = each(3..12)
  last = each(3..=most)
  expect furthest(3, most, length => length <= last) == last
}
