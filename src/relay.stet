// Chooses the boxes, given how far a pull can reach from each place.
//
// This keeps the same setups as the march in search.stet, and ranks them the same way. A new setup
// is the leader plus a box, so it never takes the lead from it, and the leader only has to be found
// again when its pull has reached as far as it can.
import ./job { Direction, Job, Money }
import ./lanes { Probe, Rank }
import ./reach { NotWorthIt, Reaches, full_strain }

pub type Finish =
  | arrives(boxes: List<Int>, Rank)  // The boxes are joints, in rising order.
  | stuck(passed: Size)              // No pull gets through the stretch after this many.

const window = 256  // This is more than any reach.

// A setup is known by the number of stretches before its latest box. The arrays are rings, and hold
// its rank at that box.
type Relay {
  cents: [Int; window] = [0; window],
  boxes: [Int; window] = [0; window],
  strains: [F64; window] = [0.0; window],
  probed: Int = 0,  // This counts the stretches that have been marched exactly.
}

inline fn slot(setup: Int) -> Int { setup & (window - 1) }

pub fn run(job: Job, direction: Direction, reaches: Reaches, ends: Money) -> Finish {
  size = job.route.size()
  (first_joint, step) = if direction is :forward { (0, 1) } else { (size, -1) }
  reach = reaches.stretches
  var relay = Relay {}, oldest = 0, at = 1
  var pull_sizes = List<u8>.filled(size + 1, 0)  // Of the pull that ends at each setup's box.
  relay.cents[0] = ends.units
  relay.strains[0] = job.cable.back_tension / job.cable.max_tension
  while at <= size {
    while oldest + reach[oldest] < at {
      oldest += 1
      if oldest == at { return :stuck(at - 1) }
    }

    var leader = oldest, least = Int.max_value(), next_least = Int.max_value()
    for setup in oldest..at {
      cents = relay.cents[slot(setup)] | (Int.max_value() & -Int(setup + reach[setup] < at))
      next_least = min(next_least, max(least, cents))
      leader += (setup - leader) & -Int(cents < least)
      least = min(least, cents)
    }

    var last = leader + reach[leader], strain = relay.strains[slot(leader)]
    if next_least == least {
      (leader, strain) = relay.break_tie(job, direction, reaches, oldest, at, least)
      last = at
    }

    boxes = relay.boxes[slot(leader)] + 1
    for setup in at..=last {
      relay.cents[slot(setup)] = least + (job.route.stop_cents(first_joint + step * setup) else 0)
      relay.boxes[slot(setup)] = boxes
      relay.strains[slot(setup)] = strain
      pull_sizes[setup] = u8(setup - leader)
    }

    if next_least != least and may_add_strain(reaches, leader, strain) {
      relay.add_strain(job, direction, leader, at, last)
    }

    at = last + 1
  }

  // The last setup has a box at the far end, which is free and isn't counted.
  rank = Rank {
    cost: Money.units(relay.cents[slot(size)]),
    boxes: relay.boxes[slot(size)] - 1,
    strain: relay.strains[slot(size)],
  }

  var joints = List<Int>.filled(rank.boxes, 0), setup = size
  for box in reverse 0..rank.boxes {
    setup -= pull_sizes[setup]
    joints[if direction is :forward { box } else { rank.boxes - 1 - box }] =
      first_joint + step * setup
  }

  :arrives(joints, rank)
}

// On a long route, few pulls come nearer a limit than some earlier one has.
inline fn may_add_strain(reaches: Reaches, setup: Int, strain: F64) -> Bool {
  F64(reaches.strains[setup]) > strain * full_strain
}

// Counts the leader's pull in the strain of the setups `first..=last`.
fn Relay.add_strain(edit self, job: Job, direction: Direction, leader: Int, first: Int, last: Int) {
  @spend(job, leader, last)
  var probe = Probe(job, direction, leader)
  for setup in leader + 1..=last {
    strain = probe.advance(job) else panic("a pull passes within its reach")
    if setup >= first { @strains[slot(setup)] = max(@strains[slot(setup)], strain) }
  }
}

// Most of the exact marching comes early, before any pull has come near a limit.
fn Relay.spend(edit self, job: Job, start: Int, end: Int) {
  @probed += end - start
  if @probed > min(job.route.size(), 4000) + end / 4 { fail NotWorthIt {} }
}

// Of the setups that reach `at` and cost `cents`, returns the best and its strain there.
fn Relay.break_tie(
  edit self,
  job: Job,
  direction: Direction,
  reaches: Reaches,
  oldest: Int,
  at: Int,
  cents: Int,
) -> (Int, F64) {
  var fewest = Int.max_value(), best = (oldest, F64.infinity())
  for setup in oldest..at {
    if setup + reaches.stretches[setup] >= at and @cents[slot(setup)] == cents {
      fewest = min(fewest, @boxes[slot(setup)])
    }
  }

  for setup in oldest..at {
    if setup + reaches.stretches[setup] < at or @cents[slot(setup)] != cents { continue }
    var strain = @strains[slot(setup)]
    if @boxes[slot(setup)] > fewest or strain >= best.1 { continue }
    if may_add_strain(reaches, setup, strain) {
      @spend(job, setup, at)
      var probe = Probe(job, direction, setup)
      for _ in setup..at {
        strain = max(strain, probe.advance(job) else panic("a pull passes within its reach"))
      }
    }

    if strain < best.1 { best = (setup, strain) }
  }

  best
}
