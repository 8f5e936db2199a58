import random
import ./plain
import ./samples

// At the lower friction, the cable takes 30.8 lbf to hold. At the higher, that becomes 56.4.
fn hillside(max_tension: Int, frictions: Str) -> Job {
  samples.job_from(
    "weight 2;max-tension {max_tension};max-sidewall 500;back-tension 10;friction {frictions};"
      + "place Top;run 100 slope -20;place Foot"
  )
}

test "a pull fails if its brake is too much at another friction, though it passes at each alone" {
  expect strain(hillside(50, each("0.2", "0.5")), :forward, 0, 2) is not none
  expect strain(hillside(50, "0.2 0.5"), :forward, 0, 2) is none
  expect strain(hillside(100, "0.2 0.5"), :forward, 0, 2) is some(share)
    and (1000.0 * share).round() == 564.0
}

test "a pull's strain is the plain version's, to 0.1%" (seed: u32, direction: Direction) {
  var rng = random.new(seed)
  job = samples.job(edit rng, 4)
  start = rng.below(job.route.size())
  passed = 2 * start + 2 + rng.below(2 * (job.route.size() - start) - 1)
  shapes = Pull { start: 0, end: job.route.size(), direction }.shapes(job)[2 * start..passed]
  load = plain.braked_load(shapes, job.cable, job.frictions)
  expect if strain(job, direction, start, passed) is some(share) {
    (share - load).abs() <= 0.001
  } else {
    load > 0.999
  }
}

test "the furthest is the last length that passes" {
  most = each(3..12)
  last = each(3..=most)
  expect furthest(3, most, length => length <= last) == last
}
