// Chooses the boxes, given how far a pull can reach from each place.
//
// This keeps the same setups as the march in search.stet, and ranks them the same way. A new setup
// is the leader plus a box, so it never takes the lead from it, and the leader only has to be found
// again when its pull has reached as far as it can.
part proofs/relay

import ./clearance { stays_dead }
import ./floor {
  Board, ends_cents, floor_beyond_cut, floor_is_least, lower_floor, nothing_gets_past,
}
import ./job { Direction, Job, Money }
import ./lanes { Probe, Rank }
import ./reach { NotWorthIt, Reaches, full_strain }

pub type Finish =
  | arrives(boxes: List<Int>, Rank)  // The boxes are joints, in rising order.
  | stuck(passed: Size)              // No pull gets through the stretch after this many.

const width = 16
const behind = 256  // This is more than any reach.
const window = behind + 1024 + behind

// A setup is known by the number of stretches before its latest box. The arrays hold the rank at
// that box, and the reach from it, of the setups from `first` on.
type Relay {
  first: Int = -behind,
  cents: [Int; window] = [0; window],
  boxes: [Int; window] = [0; window],
  strains: [F64; window] = [0.0; window],
  reach: [u8; window] = [0; window],
  longest: Int = 0,  // Of those reaches.
  probed: Int = 0,   // This counts the stretches that have been marched exactly.
}

pub simd fn run(job: Job, direction: Direction, reaches: Reaches, ends: Money) -> Finish {
  spec board = Board { job, direction, refused: [] }
  spec is_told_right =
    reaches.are_right(job, direction) and ends_cents(job, direction) == ends.units
  claim if succeeds and is_told_right {
    board.is_least(if result is :arrives(_, rank) { rank.cost.units } else { none })
  }

  size = job.route.size()
  var relay = Relay {}, at: Size = 1, least = ends.units, boxes = 0
  var pull_sizes = List<u8>.filled(size + width, 0)  // Of the pull that ends at each setup's box.
  relay.cents[behind] = least
  relay.strains[behind] = job.cable.back_tension / job.cable.max_tension
  relay.slide(reaches, -behind)
  while at <= size {
    invariant if is_told_right { at > 0 and at - relay.first >= behind }
    invariant if is_told_right {
      relay.has_costs(board, reaches, min(at, size), at, least)
        and (at <= size or board.is_floor(size, least))
    }

    if at - relay.first >= window - behind { relay.slide(reaches, at - behind) }
    (oldest, newest) = relay.cheapest(proof_only(reaches), at, least) else {
      proof if is_told_right { is_stuck(board, reaches, at) }
      return :stuck(at - 1)
    }

    spec (earlier, floor) = (relay, least)
    var leader = oldest, last = oldest + relay.reach[oldest - relay.first]
    var strain = relay.strains[leader - relay.first]
    least = relay.cents[leader - relay.first]
    if oldest != newest {
      (leader, strain) = relay.break_tie(job, direction, reaches, oldest, at)
      last = at
    }

    // What's written beyond `last` will be written again.
    boxes = relay.boxes[leader - relay.first] + 1
    for start in at..last + 1 by width {
      invariant relay.has_added(board, at, min(start, last + 1), least)

      prices = job.route.stop_prices(direction, start)
      relay.add(start, least, prices, boxes, strain)
      edit sizes = pull_sizes[start..][..width]
      for k in 0..width { sizes[k] = u8(start - leader) +% u8(k) }
    }

    if oldest == newest and may_add_strain(reaches, leader, strain) {
      relay.add_strain(job, direction, leader, at, last)
    }

    proof if is_told_right {
      goes_on(board, reaches, earlier, relay, at, floor, oldest, last)
    }

    at = last + 1
  }

  proof if is_told_right { floor_is_least(board, least) }

  // The last setup's box would be at the far end, and isn't counted.
  rank = Rank {
    cost: Money.units(least),
    boxes: boxes - 1,
    strain: relay.strains[size - relay.first],
  }

  var joints = List<Int>.filled(rank.boxes, 0), setup = size
  for box in reverse 0..rank.boxes {
    setup -= pull_sizes[setup]
    if direction is :forward {
      joints[box] = setup
    } else {
      joints[rank.boxes - 1 - box] = size - setup
    }
  }

  :arrives(joints, rank)
}

// Adds the setups from `start` on, whose last boxes come after a pull of the leader's.
inline fn Relay.add(
  edit self,
  start: Int,
  least: Int,
  prices: [Int; width],
  boxes: Int,
  strain: F64,
) {
  claim @first == old @first and @reach == old @reach and @longest == old @longest
  claim every setup in @first..start { @cost(setup) == (old self).cost(setup) }
  claim every setup in start..start + width { @cost(setup) == least + prices[setup - start] }

  edit cents = @cents[start - @first..][..width]
  for k in 0..width { cents[k] = least + prices[k] }
  @boxes[start - @first..][..width].fill(boxes)
  @strains[start - @first..][..width].fill(strain)
}

// Moves the window on, so that it starts at this setup.
fn Relay.slide(edit self, reaches: Reaches, first: Int) {
  claim @has_reaches(reaches) and @first == first
  claim every setup in first..first + behind + 1 { @cost(setup) == (old self).cost(setup) }

  @cents.copy_items(first - @first, 0, behind + 1)
  @boxes.copy_items(first - @first, 0, behind + 1)
  @strains.copy_items(first - @first, 0, behind + 1)
  @first = first
  known = reaches.stretches[max(first, 0)..].first_items(window + min(first, 0))
  @reach.fill(0)
  @reach[max(-first, 0)..][..known.size].copy_from(known)
  var longest: u8 = 0
  for reach in known { longest = max(longest, reach) }
  @longest = longest
}

// Of the setups that reach `at`, returns the oldest and the newest of the cheapest. Each costs at
// least `floor`, which is what the last leader did, and at most one stop more.
inline fn Relay.cheapest(self, _reaches: ProofOnly<Reaches>, at: Int, floor: Int) -> (Int, Int)? {
  proved require @has_reaches(_reaches)
  claim if @is_near(_reaches, at, floor) {
    if result is some((oldest, _)) {
      @is_cheapest(_reaches, at, oldest)
    } else {
      every setup in 0..at { not gets_to(_reaches, setup, at) }
    }
  }

  none_found = Int.max_value()
  var oldest = [none_found; width], newest = [none_found; width], back = 0
  while back < @longest {
    invariant back % width == 0 and 0 <= back <= behind
    invariant if @is_near(_reaches, at, floor) {
      (every k in 0..width {
        oldest[k] == none_found or @is_a_key(_reaches, at, floor, oldest[k])
      })
        and every setup in at - back..at {
          if gets_to(_reaches, setup, at) {
            oldest[(setup - at).floor_mod(width)] <= @key(at, floor, setup)
          }
        }
    }

    back += width
    cents = @cents[at - back - @first..][..width]
    reach = @reach[at - back - @first..][..width]
    for k in 0..width {
      // The low bits of a key say how far back its setup is.
      (key, distance) = ((cents[k] -% floor) *% 256, back -% k)
      oldest[k] = min(oldest[k], if reach[k] >= distance { key -% distance } else { none_found })
      newest[k] = min(newest[k], if reach[k] >= distance { key +% distance } else { none_found })
    }
  }

  (first, last) = (least_of(oldest), least_of(newest))
  if first == none_found { none } else { (at - (-first & 255), at - (last & 255)) }
}

inline fn least_of(row: [Int; width]) -> Int {
  claim (every k in 0..width { result <= row[k] }) and any k in 0..width { result == row[k] }

  var eight = [0; 8], four = [0; 4], two = [0; 2]
  for k in 0..8 { eight[k] = min(row[k], row[k + 8]) }
  for k in 0..4 { four[k] = min(eight[k], eight[k + 4]) }
  for k in 0..2 { two[k] = min(four[k], four[k + 2]) }
  min(two[0], two[1])
}

// On a long route, few pulls come nearer a limit than some earlier one has.
inline fn may_add_strain(reaches: Reaches, setup: Int, strain: F64) -> Bool {
  F64(reaches.strains[setup]) > strain * full_strain
}

// Counts the leader's pull in the strain of the setups `first..=last`.
fn Relay.add_strain(edit self, job: Job, direction: Direction, leader: Int, first: Int, last: Int) {
  claim @has_setups_of(old self)

  @spend(job, leader, last)
  var probe = Probe(job, direction, leader)
  for setup in leader + 1..=last {
    strain = strain_after(job, edit probe)
    if setup >= first {
      @strains[setup - @first] = max(@strains[setup - @first], strain)
    }
  }
}

// A reach is only tried with the brake at a few lengths. If rounding fails the pull at another,
// it's left to the march.
fn strain_after(job: Job, edit probe: Probe) -> F64 { probe.advance(job) else fail NotWorthIt {} }

// Counts the stretches `start..end` as marched exactly, and gives up if there have been too many.
// Marching every setup side by side takes only one step for each stretch, and gives the same
// outcome, so the budget affects only speed.
//
// Most of the exact marching comes early, before any pull has come near a limit. So the budget
// starts at the route's size, up to 4,000, and grows by one for every four stretches passed. Those
// sizes are by trial.
fn Relay.spend(edit self, job: Job, start: Int, end: Int) {
  @probed += end - start
  if @probed > min(job.route.size(), 4000) + end / 4 { fail NotWorthIt {} }
}

// Of the setups that reach `at` and cost what `oldest` does, returns the best and its strain there.
fn Relay.break_tie(
  edit self,
  job: Job,
  direction: Direction,
  reaches: Reaches,
  oldest: Int,
  at: Int,
) -> (Int, F64) {
  claim @has_setups_of(old self)

  cents = @cents[oldest - @first]
  var fewest = Int.max_value(), best = (oldest, F64.infinity())
  for setup in oldest..at {
    if setup + reaches.stretches[setup] >= at and @cents[setup - @first] == cents {
      fewest = min(fewest, @boxes[setup - @first])
    }
  }

  for setup in oldest..at {
    if setup + reaches.stretches[setup] < at or @cents[setup - @first] != cents { continue }
    var strain = @strains[setup - @first]
    if @boxes[setup - @first] > fewest or strain >= best.1 { continue }
    if may_add_strain(reaches, setup, strain) {
      @spend(job, setup, at)
      var probe = Probe(job, direction, setup)
      for _ in setup..at { strain = max(strain, strain_after(job, edit probe)) }
    }

    if strain < best.1 { best = (setup, strain) }
  }

  best
}
