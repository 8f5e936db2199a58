import random
import ./job { Cable, Friction, Run, Shape }
import ./lanes { Lanes, Rank }
import ./profile
import ./samples
import ./search { price_of_stop }
import ./setup

fn one_setup(job: Job) -> Lanes {
  var lanes = Lanes(job.cable, job.frictions)
  lanes.add(Rank { cost: 0, boxes: 0, strain: 0.0 })
  lanes
}

// Takes it through the stretch after `passed` others, and returns its strain with no brake.
fn march_stretch(edit lanes: Lanes, job: Job, direction: Direction, passed: Size) -> F64? {
  whole = setup.Pull.whole(job, direction)
  if passed == whole.end { return none }
  for at in 2 * passed..2 * passed + 2 {
    _ = lanes.march_section(job, whole.section(at), direction)
  }

  (try lanes.leader()).1.strain
}

fn can_start(job: Job, direction: Direction, start: Size) -> Bool {
  joint = if direction is :forward { start } else { job.route.size() - start }
  start == 0 or price_of_stop(job, joint) is not none
}

// Marches exactly from each start, and expects the scouts to have been right wherever they're sure.
fn expect_sound_scouts(job: Job, direction: Direction) {
  size = job.route.size()
  var stretches = List<u8>.filled(size.round_up(2 * width), 0)
  var strains = List<u16>.filled(stretches.size, 0)
  doubts = scout(job, direction, 0, edit stretches, edit strains)
  for start in 0..size {
    var lanes = one_setup(job), count = 0, strain = 0.0, can_run_away = false
    if can_start(job, direction, start) {
      while march_stretch(edit lanes, job, direction, start + count) is some(so_far) {
        count += 1
        if count <= stretches[start] { (strain, can_run_away) = (so_far, lanes.can_run_away(0)) }
      }
    }

    is_near = doubts.near_a_limit.has(start)
    expect count == stretches[start] or (is_near and count > stretches[start])
    expect strain <= F64(strains[start]) / full_strain
    if can_run_away { expect is_near or doubts.may_run_away.has(start) }
  }
}

test "a reach ends where the pull first fails with its brake set" (
  seed: u32,
  direction: Direction,
) {
  var rng = random.new(seed)
  bends = rng.below(12)
  job = samples.job(edit rng, bends)
  reaches = find(job, direction)
  for start in 0..job.route.size() {
    if not can_start(job, direction, start) { continue }
    var probe = Probe(job, direction, start), count = 0, strain = 0.0
    while probe.advance(job) is some(so_far) { (count, strain) = (count + 1, so_far) }
    expect count == reaches.stretches[start]
    expect strain <= F64(reaches.strains[start]) / full_strain
  }
}

test "the scouts agree with the lanes" (seed: u32, direction: Direction) {
  var rng = random.new(seed)
  bends = rng.below(25)
  expect_sound_scouts(samples.job(edit rng, bends), direction)
}

// The claim on `find` is slow, and the other tests only try it on their smallest jobs.
test "the reaches are what the search's proof takes them to be" {
  set_max_claim_steps(500_000_000)
  var rng = random.new(each(0..40))
  bends = rng.below(8)
  job = if rng.chance(0.5) {
    samples.job(edit rng, bends)
  } else {
    samples.job_from(samples.feeder(edit rng, 12, 1))
  }

  expect find(samples.with_each_step(edit rng, job), each(Direction.all)) succeeds
}

test "the scouts agree with the lanes at the ends of every range" (
  seed: u32,
  shapes: List<Shape>,
  given: samples.AnyCable,
  friction: Friction,
) {
  if shapes.is_empty() { return }
  var rng = random.new(seed)
  route = samples.route(edit rng, shapes.first_items(50))
  job = Job { units: :us, cable: given.cable, frictions: [friction], route }
  expect_sound_scouts(job, each(Direction.all))
}

test "the scouts notice that a run slides, though it's too short for single precision" {
  job = samples.job_from(
    "weight 1;max-tension 1;max-sidewall 1;friction 0.05;place A;run 1e-140 slope -9;place B"
  )
  expect_sound_scouts(job, :forward)
}

test "a level run of no length doesn't hide from the scouts that the next one slides" {
  var rng = random.new(0)
  shapes: List<Shape> = [
    :run(Run { length: 0.0, slope: 0 }),
    :run(Run { length: 3e-179, slope: -5.711 }),
  ]
  cable = Cable { weight: 0.1, max_tension: 1.0, max_sidewall: 1.0, back_tension: 0.0 }
  route = samples.route(edit rng, shapes)
  expect_sound_scouts(Job { units: :us, cable, frictions: [0.1], route }, :forward)
}

// A wrong bound would only change an answer for a pull that's very near a limit, which few are.
test "a scout's tension is within its error of the exact one" (seed: u32, direction: Direction) {
  var rng = random.new(seed)
  shapes = samples.awkward_shapes(edit rng, 3)
  weight = samples.spread(edit rng, 0.001, 1000.0)
  back_tension = if rng.chance(0.2) { 0.0 } else { weight * samples.spread(edit rng, 0.01, 1000.0) }
  cable = Cable { weight, max_tension: 1e9, max_sidewall: 1e9, back_tension }
  friction = samples.spread(edit rng, 0.001, 3.5)
  job = Job { units: :us, cable, frictions: [friction], route: samples.route(edit rng, shapes) }
  expect_bounded_error(job, direction)
}

// A bend's slices stray furthest from the scouts' one step if it's upright and the friction is
// high.
test "a scout's tension is within its error at the frictions that only a bundle has" (
  seed: u32,
  direction: Direction,
) {
  var rng = random.new(seed)
  bend = samples.shapes(edit rng, 1)[1]
  back_tension = samples.spread(edit rng, 0.001, 30.0)
  cable = Cable { weight: 1.0, max_tension: 4e9, max_sidewall: 4e9, back_tension }
  friction = samples.between(edit rng, 2.0, 3.5)
  job = Job { units: :us, cable, frictions: [friction], route: samples.route(edit rng, [bend]) }
  expect_bounded_error(job, direction)
}

fn expect_bounded_error(job: Job, direction: Direction) {
  var table = Table.new(job), scouts = Scouts(job), lanes = one_setup(job)
  for at in 0..4 * sketch_size by sketch_size { table.fill(job, direction, at, at) }
  for passed in 0..job.route.size() {
    (passing, _) = scouts.march(table, passed, direction)
    strain = march_stretch(edit lanes, job, direction, passed) else return
    if (passing & 1) == 0 { return }
    pull = if direction is :forward {
      setup.Pull { start: 0, end: passed + 1, direction }
    } else {
      setup.Pull { start: job.route.size() - passed - 1, end: job.route.size(), direction }
    }

    exact = profile.follow(pull.shapes(job), job.cable, job.friction_range().1).winch
    expect (F64(scouts.tension[0]) - exact).abs() <= F64(scouts.error[0])
    expect strain <= F64(scouts.strain[0]) * 1.000_001
  }
}

test "a lane that has run off the route and overflowed stays stopped" {
  runs = List.filled_by(20, n => "run 0;place P{n} box 0 winch 0;").join("")
  job = samples.job_from(
    "weight 1;max-tension 1;max-sidewall 1;friction 0.25;place A;{runs}run 0;place B"
  )
  expect_sound_scouts(job, each(Direction.all))
}
