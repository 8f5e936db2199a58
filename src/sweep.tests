import random
import ./job { Cable, Direction }
import ./progress { OverLimit }
import ./profile { follow }
import ./samples
import ./setup { Pull }

data Reading { feed: F64, winch: F64, highest: F64 }

// Works the pulls out one at a time, and one friction at a time. Returns none if one is over a
// limit.
fn measure_one_by_one(job: Job, hauls: [Haul], frictions: [Friction]) -> (List<Reading>, Crush?)? {
  var readings = List<Reading>(), most: Crush? = none
  for haul in hauls {
    pull = haul.pull
    shapes = pull.shapes(job)
    for friction in frictions {
      profile = follow(shapes, job.cable, friction, haul.brake)
      highest = profile.peaks.max() else panic("a pull has a section")
      if highest >= job.cable.max_tension { return none }
      readings.push(Reading { feed: profile.feed, winch: profile.winch, highest })
      for passed, peak in profile.peaks {
        :bend(bend) = shapes[passed] else continue
        if peak >= job.cable.max_sidewall * bend.radius { return none }
        sidewall = peak / bend.radius
        if most is some(crush) and crush.sidewall >= sidewall { continue }
        most = Crush { pull, stretch: pull.section(passed) / 2, friction, sidewall }
      }
    }
  }

  (readings, most)
}

fn expect_same_readings(job: Job, hauls: [Haul], frictions: [Friction]) {
  (expected, crush) = measure_one_by_one(job, hauls, frictions) else {
    expect measure(job, hauls, frictions) fails OverLimit { .. }
    return
  }

  found = measure(job, hauls, frictions)
  expect found.crush == crush
  for at, reading in expected {
    rows = found.rows[at / frictions.size]
    column = found.tensions[at % frictions.size..]
    expect Reading {
      feed: column[rows.feed],
      winch: column[rows.winch],
      highest: column[rows.highest],
    } == reading
  }
}

// It may be off, too light to hold the cable, or harder than that needs.
fn any_brake(edit rng: random.Rng, job: Job) -> F64 {
  if rng.chance(0.5) { 0.0 } else { job.cable.weight * samples.between(edit rng, 0.0, 40.0) }
}

test "every reading is just what following one pull at one friction gives" (
  seed: u32,
  direction: Direction,
  is_strong: Bool,
) {
  var rng = random.new(seed), hauls = List<Haul>(), start: Size = 0
  bends = rng.below(if is_strong { 30 } else { 4 })
  var job = samples.job(edit rng, bends)
  if is_strong {
    job.cable = Cable { ..job.cable, max_tension: 1e9, max_sidewall: 1e9 }
  }

  while start < job.route.size() {
    end = min(start + 1 + rng.below(5), job.route.size())
    hauls.push(Haul { pull: Pull { start, end, direction }, brake: any_brake(edit rng, job) })
    start = end
  }

  count = 1 + rng.below(width)
  frictions = List<Friction>.filled_by(count, _ => samples.between(edit rng, 0.05, 0.8))
  expect_same_readings(job, hauls, frictions.sorted())
}

test "where the arithmetic is hard, every reading is still what following one pull gives" (
  seed: u32,
  direction: Direction,
) {
  var rng = random.new(seed)
  shapes = samples.awkward_shapes(edit rng, 3)
  weight = samples.spread(edit rng, 0.001, 1000.0)
  back_tension = if rng.chance(0.3) { 0.0 } else { weight * samples.spread(edit rng, 0.01, 1000.0) }
  cable = Cable { weight, max_tension: 1e9, max_sidewall: 1e9, back_tension }
  frictions = List<Friction>.filled_by(3, _ => samples.spread(edit rng, 0.001, 3.5)).sorted()
  job = Job { units: :us, cable, frictions, route: samples.route(edit rng, shapes) }
  pull = Pull.whole(job, direction)
  expect_same_readings(job, [Haul { pull, brake: any_brake(edit rng, job) }], job.frictions)
}

test "of bends that are equally stressed, the first is named" {
  shaft = "run 0;bend 90 radius 1;run 9 slope -90;bend 90 radius 1;run 0"
  job = samples.job_from(
    "weight 2;max-tension 999;max-sidewall 999;friction 0.2 0.5;"
      + "place A;{shaft};place B;{shaft};place C"
  )

  direction = each(Direction.all)
  pulls: List<Pull> = [Pull { start: 0, end: 3, direction }, Pull { start: 3, end: 6, direction }]
  expect_same_readings(job, pulls.map(pull => Haul { pull }), job.frictions)
}
