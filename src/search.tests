import random
import ./forces { Arc, run_gain }
import ./job { Cable, Friction, Measure, Shape }
import ./plain
import ./profile { follow }
import ./samples { Hillside }
import ./setup { Haul }
import ./sheet
import ./sweep

// Each foot of level run adds 1 lbf, so a pull has to be under 100 ft.
fn small_job(lines: Str) -> Job {
  samples.job_from("weight 2;max-tension 100;max-sidewall 100;friction 0.5;{lines}")
}

fn boxes_in(job: Job, direction: Direction = :forward) -> List<Int>? {
  :passes(setup, _) = cheapest(job, direction) else return none
  setup.boxes
}

test "two cheap boxes beat one dear one" {
  job = small_job(
    "place A reel 0;run 40;place B box 1 winch 1;run 50;place C box 5 winch 0;run 40;"
      + "place D box 1 winch 1;run 50;place E winch 0"
  )

  expect boxes_in(job) == [1, 3]
}

test "a free box isn't used if it isn't needed" {
  expect boxes_in(small_job("place A reel 0;run 40;place B box 0 winch 0;run 50;place C winch 0"))
    == []
}

test "of boxes that cost the same, the one that strains the cable least is chosen" {
  job = small_job(
    "place A reel 0 winch 0;run 40;place B box 1 winch 0;run 20;place C box 1 winch 0;run 20;"
      + "place D box 1 winch 0;run 40;place E reel 0 winch 0"
  )

  expect boxes_in(job, each(Direction.all)) == [2]
}

test "a tie between boxes goes to the least strain even if that comes from braking" {
  job = small_job(
    "place A reel 0;run 12 slope -90;place B box 1 winch 0;run 12 slope -90;"
      + "place C box 1 winch 0;run 36 slope -90;place D winch 0"
  )

  expect cheapest(job, :forward) is :passes(setup, rank)
    and setup.boxes == [2]
    and (100.0 * rank.strain).round() == 72.0
}

test "a box is added if the brake for one friction is too much at another" {
  route = "run 50 slope -20;place B box 1 winch 0;run 50 slope -20;place C winch 0"
  job = Hillside { max_tension: 50.0, route }.job()
  expect boxes_in(job) == [1]
}

test "a box is added if the brake is too much once it's rounded up" {
  route = "run 35 slope -20;place B box 1 winch 0;run 35 slope -20;place C winch 0"
  job = Hillside { max_tension: 50.0, route }.job()
  expect boxes_in(job) == [] and boxes_in(samples.with_step(job, 2)) == []
  expect boxes_in(samples.with_step(job, 20)) == [1]
  expect cheapest(samples.with_step(job, 50), :forward) == :stuck(1)
}

test "the section that's named is the first that the head can't pass with the brake that it needs" {
  runs = "run 80 slope -20;run 10 slope -20;run 10 slope -20;"
  beyond = each("", "run 900 slope -20;", "place B box 0 winch 0;run 0 slope -20;")
  route = "{runs}{beyond}place C winch 0"
  job = Hillside { max_tension: 50.0, route }.job()
  expect cheapest(job, :forward) == :stuck(3)
}

test "a pull that the sheet has refused isn't used, though a longer one from its feed may be" {
  job = small_job(
    "place A reel 0 winch 0;run 40;place B box 1 winch 0;run 20;place C box 2 winch 0;run 60;"
      + "place D reel 0 winch 0"
  )

  direction = each(Direction.all)
  refused = each(Pull { start: 0, end: 1, direction }, Pull { start: 1, end: 3, direction })
  expect boxes_in(job, direction) == [1]
  expect cheapest(job, direction, [refused]) is :passes(setup, _) and setup.boxes == [2]
}

test "a box is no use where the winch can't stand" {
  job = small_job("place A reel 0 winch 0;run 60;place B box 1;run 60;place C reel 0 winch 0")
  expect cheapest(job, :forward) == :stuck(3) and cheapest(job, :backward) == :stuck(1)
}

test "a direction needs the reel at one end and the winch at the other" {
  job = small_job("place A reel 0;run 60;place B reel 0 winch 0")
  expect cheapest(job, :backward) == :no_access(NotAllowed { equipment: :winch, joint: 0 })
}

test "a pull that just reaches a limit doesn't pass, whether it's pulled or it hangs" {
  run = each("run 100", "run 50 slope 90", "run 50 slope -90")
  expect cheapest(small_job("place A reel 0;{run};place B winch 0"), :forward) == :stuck(1)
}

test "a route may have far more places than could be tried one set at a time" {
  middle = List.filled_by(299, n => "run 3;place P{n} box 1 winch 0;").join("")
  job = small_job("place A reel 0;{middle}run 3;place B winch 0")
  expect boxes_in(job) == List.filled_by(9, n => 30 * (n + 1))
}

// The plain version's tensions may differ by 0.1%, so it's asked on each side of the limits.
fn expect_plain_choice(job: Job, direction: Direction) {
  strict = plain.cheapest(job, direction, 0.999)
  :passes(setup, rank) = cheapest(job, direction) else {
    expect strict is none
    return
  }

  expect plain.cheapest(job, direction, 1.001) is some(least) and least <= (rank.cost, rank.boxes)
  if strict is some(most) { expect (rank.cost, rank.boxes) <= most }
  expect sheet.approve(job, setup).cost == rank.cost and setup.boxes.size == rank.boxes
  for pull in setup.pulls(job) {
    expect plain.braked_load(pull.shapes(job), job.cable, job.frictions, 0.999) < 1.001
  }
}

test "the search finds what trying every set of boxes finds" (seed: u32, direction: Direction) {
  set_time_limit(120s)
  var rng = random.new(seed)
  bends = rng.below(6)
  expect_plain_choice(samples.job_with_each_step(edit rng, bends), direction)
}

test "the sheet approves what the search finds, on a long route" (seed: u32, direction: Direction) {
  var rng = random.new(seed)
  job = samples.job(edit rng, 40)
  strong = Job { ..job, cable: Cable { ..job.cable, max_tension: 1e6, max_sidewall: 1e6 } }
  if cheapest(strong, direction) is :passes(setup, rank) {
    expect sheet.approve(strong, setup).cost == rank.cost
  }
}

test "the search and the sheet agree at the ends of every range" (
  seed: u32,
  shapes: List<Shape>,
  given: samples.AnyCable,
) {
  if shapes.is_empty() { return }
  var rng = random.new(seed)
  frictions: List<Friction> = [0.001, each(2.0, 3.5)]
  job = Job { units: :us, cable: given.cable, frictions, route: samples.route(edit rng, shapes) }
  if cheapest(job, each(Direction.all)) is :passes(setup, rank) {
    expect sheet.approve(job, setup).cost == rank.cost
  }
}

// Whether `stet test` can make up a Job to try the claims on `cheapest` is down to luck. This
// builds one from parts that it can always make up, and small enough for those claims to be tried.
test "the search uses no refused pull, whatever the job" (
  seed: u32,
  shapes: List<Shape>,
  given: samples.AnyCable,
  friction: Friction,
  direction: Direction,
) {
  if shapes.is_empty() { return }
  var rng = random.new(seed)
  route = samples.route(edit rng, shapes.first_items(3))
  job = Job { units: :us, cable: given.cable, frictions: [friction], route }
  refused = List.filled_by(rng.below(3), _ => {
    start = rng.below(route.size())
    Pull { start, end: start + 1 + rng.below(route.size() - start), direction }
  })

  if cheapest(job, direction, refused) is :passes(setup, _) {
    expect not setup.pulls(job).any(pull => refused.has(pull))
  }
}

// Returns the job with one of its limits set to this many times what the pull comes to, at the
// worst of the frictions. The other limit is out of the way.
fn near_a_limit(job: Job, pull: Pull, is_crushing: Bool, factor: F64) -> Job? {
  shapes = pull.shapes(job)
  feed = samples.feed_tension(job, shapes)
  var tension = 0.0, sidewall = 0.0
  for friction in job.frictions {
    for at, peak in follow(shapes, job.cable, friction, feed).peaks {
      tension = max(tension, peak)
      if shapes[at] is :bend(bend) { sidewall = max(sidewall, peak / bend.radius) }
    }
  }

  max_tension = try Measure.of(tension * if is_crushing { 2.0 } else { factor })
  max_sidewall = try Measure.of(sidewall * if is_crushing { factor } else { 2.0 })
  Job { ..job, cable: Cable { ..job.cable, max_tension, max_sidewall } }
}

// Random limits are almost never this close, so other tests would miss a wrong error bound, a
// margin that's too wide or too narrow, or a middle friction that's the worst.
test "a pull passes two millionths under a limit, and not half a millionth under it" (
  seed: u32,
  direction: Direction,
  is_crushing: Bool,
  has_coarse_step: Bool,
) {
  var rng = random.new(seed)
  bends = 1 + rng.below(4)
  shapes = if rng.chance(0.5) {
    samples.shapes(edit rng, bends)
  } else {
    samples.awkward_shapes(edit rng, bends)
  }

  frictions = List<Friction>.filled_by(1 + rng.below(5), _ => samples.spread(edit rng, 0.01, 1.0))
  var loose = Job {
    units: :us,
    cable: samples.cable(edit rng),
    frictions: frictions.sorted(),
    route: samples.route(edit rng, shapes),
  }

  if has_coarse_step { loose = samples.with_coarse_step(edit rng, loose) }
  pull = Pull.whole(loose, direction)
  (factor, passes) = each((1.000_002, true), (1.000_000_5, false))
  job = near_a_limit(loose, pull, is_crushing, factor) else return
  expect (reach.find(job, direction).stretches[0] == job.route.size()) == passes
  haul = Haul { pull, brake: samples.feed_tension(job, pull.shapes(job)) }
  expect sweep.measure(job, [haul], job.frictions) succeeds
  _ = pull.kit(job) catch _ { return }
  expect (cheapest(job, direction) is :passes(_, Rank { boxes: 0, .. })) == passes
}

// The slow search follows one setup at a time, at every friction. `bands` has the least and the
// most tension that its cable could have, and it fails when those meet. `shapes` are those
// that its latest pull has passed.
data SlowSetup { rank: Rank, boxes: List<Int>, bands: List<(F64, F64)>, shapes: List<Shape> = [] }

fn SlowSetup.new(job: Job, rank: Rank, take boxes: List<Int>) -> SlowSetup {
  cable = job.cable
  SlowSetup {
    rank: Rank { ..rank, strain: max(rank.strain, cable.back_tension / cable.max_tension) },
    boxes,
    bands: job.frictions.map(_ => (F64(cable.back_tension), cable.max_tension * 0.999_999)),
  }
}

fn SlowSetup.step(edit self, at: Int, limit: F64, change: fn(F64) -> F64) {
  low = max(change(@bands[at].0), 0.0)
  high = min(change(@bands[at].1), limit * 0.999_999)
  @bands[at] = (low, high)
  @rank.strain = if low < high { max(@rank.strain, low * (1.0 / limit)) } else { F64.infinity() }
}

// Follows the pull again from its feed, with the brake that it would need if it ended here.
fn SlowSetup.set_brake(edit self, job: Job) {
  if not @shapes.any(shape => goes_down(shape)) { return }
  feed = samples.feed_tension(job, @shapes)
  if feed <= job.cable.back_tension { return }
  for friction in job.frictions {
    for at, peak in follow(@shapes, job.cable, friction, feed).peaks {
      var limit: F64 = job.cable.max_tension
      if @shapes[at] is :bend(bend) { limit = min(limit, job.cable.max_sidewall * bend.radius) }
      share = if peak < limit * 0.999_999 { peak * (1.0 / limit) } else { F64.infinity() }
      @rank.strain = max(@rank.strain, share)
    }
  }
}

fn goes_down(shape: Shape) -> Bool {
  match shape {
    :run(run) => run.slope < 0
    :bend(bend) => bend.entry < 0 or bend.exit < 0
  }
}

fn slow_march(edit setups: List<SlowSetup>, job: Job, shape: Shape) {
  for at, friction in job.frictions {
    match shape {
      :run(run) => {
        gain = run_gain(run, job.cable, friction)
        for edit setup in setups {
          setup.step(at, job.cable.max_tension, tension => tension + gain)
        }
      }
      :bend(bend) => {
        arc = Arc(bend, job.cable)
        grip = arc.grip(friction)
        limit = min(job.cable.max_tension, job.cable.max_sidewall * bend.radius)
        for edit setup in setups {
          setup.step(at, limit, tension => tension)
          for slice in arc.slices {
            setup.step(at, limit, tension => grip.leaving(slice, tension))
          }
        }
      }
    }

    setups.retain(setup => setup.rank.strain.is_finite())
  }

  for edit setup in setups {
    setup.shapes.push(shape)
    setup.set_brake(job)
  }

  setups.retain(setup => setup.rank.strain.is_finite())
}

fn slow_leader(setups: [SlowSetup]) -> SlowSetup {
  setups.min_by(setup => (setup.rank.cost, setup.rank.boxes, setup.rank.strain))
    else panic("a setup is left")
}

fn slow_search(job: Job, direction: Direction) -> Outcome {
  whole = Pull { start: 0, end: job.route.size(), direction }
  ends = whole.kit(job) catch e { return :no_access(e) }
  first = Rank { cost: ends.feed.price + ends.winch.price, boxes: 0, strain: 0.0 }
  var setups: List<SlowSetup> = [SlowSetup(job, first, [])]
  for passed, shape in whole.shapes(job) {
    joint = if direction is :forward { passed / 2 } else { job.route.size() - passed / 2 }
    place = if passed > 0 and passed % 2 == 0 { job.route.place(joint) } else { none }
    if place?.box is some(box) and place?.winch is some(winch) {
      best = slow_leader(setups)
      rank = Rank { ..best.rank, cost: best.rank.cost + box + winch, boxes: best.rank.boxes + 1 }
      setups.push(SlowSetup(job, rank, best.boxes + [joint]))
    }

    if whole.section(passed) % 2 == 1 or shape is :bend(_) { slow_march(edit setups, job, shape) }
    if setups.is_empty() { return :stuck(whole.section(passed)) }
  }

  best = slow_leader(setups)
  :passes(Setup { direction, boxes: best.boxes.sorted() }, best.rank)
}

fn expect_slow_outcome(job: Job, direction: Direction) {
  expected = slow_search(job, direction)
  expect cheapest(job, direction) == expected

  whole = Pull.whole(job, direction)
  ends = whole.kit(job) catch _ { return }
  expect by_marching(job, whole, ends.feed.price + ends.winch.price) == expected
}

test "the search finds just what the slow search finds" (seed: u32, direction: Direction) {
  set_time_limit(120s)
  var rng = random.new(seed)
  bends = rng.below(30)
  expect_slow_outcome(samples.job_with_each_step(edit rng, bends), direction)
}

test "the search finds what the slow search finds on a feeder, where prices may tie or not" (
  seed: u16,
  direction: Direction,
  prices: u8,
) {
  set_time_limit(120s)
  var rng = random.new(seed)
  job = samples.job_from(samples.feeder(edit rng, 60, 1 + Int(prices)))
  expect_slow_outcome(samples.with_each_step(edit rng, job), direction)
}

// Going down, the two runs may just use up the back tension, and going back up come to a little
// more. If the back tension is a billionth short, that decides on the brake, and a whole step of
// it.
test "the search and the sheet agree on whether a back tension that's only just enough holds" {
  (first, second) = (each(101..110), each(201..210))
  back_tension = F64(first + second) / 5.0 / each(1.0, 1.000_000_001)
  job = small_job(
    "back-tension {back_tension};place A reel 0;run {F64(first) / 10.0} slope -90;"
      + "run {F64(second) / 10.0} slope -90;place B winch 0"
  )

  stepped = samples.with_step(job, 100)
  is_approved = (sheet.approve(stepped, Setup { direction: :forward, boxes: [] }).cost
      == 0) catch _ {
    false
  }

  expect (cheapest(stepped, :forward) is :passes(_, _)) == is_approved
  whole = Pull.whole(stepped, :forward)
  expect (by_marching(stepped, whole, 0) is :passes(_, _)) == is_approved
}

test "the scouts take on a long feeder, and find what marching finds" {
  set_time_limit(120s)
  var rng = random.new(1)
  job = samples.job_from(samples.feeder(edit rng, 9000, each(1, 700)))
  whole = Pull.whole(job, each(Direction.all))
  expect by_scouting(job, whole, 0) == by_marching(job, whole, 0)
}

test "pulls that are too long for the scouts are marched" {
  count = each(longest - 1, longest, longest + 1)
  middle = List.filled_by(300, n => "run 1;place P{n} box {n % 7} winch 0;").join("")
  job = samples.job_from(
    "weight 2;max-tension {count}.5;max-sidewall 1;friction 0.5;"
      + "place A reel 0;{middle}run {each(1, 999)};place B winch 0"
  )

  expect_slow_outcome(job, :forward)
}

test "far along a route, the scouts still name the section that nothing gets through" {
  set_time_limit(120s)
  middle = List.filled_by(long_route, n => "run 30;place P{n} box 1 winch 0;").join("")
  (ending, section) =
    each(("run 60;bend 90 radius 0.1;run 1", 2), ("run 1;bend 9 radius 1;run 100", 3))
  job = small_job("place A reel 0;{middle}{ending};place B winch 0")
  expect cheapest(job, :forward) == :stuck(2 * long_route + section)
}

test "far along a route, the scouts name the section where only the brake stops the cable" {
  set_time_limit(120s)
  middle = List.filled_by(long_route, n => "run 30 slope -20;place P{n} box 1 winch 0;").join("")
  (ending, section) = each(
    ("run 80 slope -20;bend 70 radius 9;run 1 slope -90", 2),
    ("run 80 slope -20;bend 1 radius 9;run 10 slope -21", 3),
  )

  route = "{middle}{ending};place B winch 0"
  job = Hillside { max_tension: 50.0, route }.job()
  expect cheapest(job, :forward) == :stuck(2 * long_route + section)
}

test "a back tension that's all but at the limit gets nowhere, even downhill" {
  job = small_job("back-tension 99.99999;place A reel 0;run 10 slope -90;place B winch 0")
  expect cheapest(job, :forward) == :stuck(1) and slow_search(job, :forward) == :stuck(1)
}

test "a tie in a shaft goes the same way when a pull starts with a run of no length" {
  job = samples.job_from(
    "weight 2;max-tension 1280;max-sidewall 1280;back-tension 12.8;friction 0.5;place A reel 0;"
      + "run 400 slope -90;place B box 0 winch 0;run 0 slope -90;place C box 0 winch 0;"
      + "run 400 slope -90;place D winch 0"
  )

  expect boxes_in(job) == [1]
  expect_slow_outcome(job, :forward)
}
