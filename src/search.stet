// Finds the cheapest passing setup in one direction.
//
// Trying every set of boxes would double the work with each place. But the tension starts afresh at
// a box, so setups with the same latest box fare alike from there on, and only the best of them
// needs lanes. Each place therefore adds one setup: the best that has come this far, plus its box.
//
// There are two ways to do that, which give the same outcome. Usually reach.stet and relay.stet do
// it. If pulls are very long, or many are near a limit, it's quicker to march every setup exactly.
//
// A pull's brake depends on where it ends. So if a setup's cable can run away, its lanes only show
// the least strain that it may have, and brake.stet has to work it out before it can lead.
part proofs/search

import ./brake
import ./clearance { lane_at, rig_of }
import ./floor {
  Board, cents_of, ends_cents, is_an_option, floor_is_least, lower_floor, nothing_arrives,
  nothing_gets_past,
}
import ./job { Direction, Job, Money }
import ./lanes { Lanes, Rank }
import ./reach { NotWorthIt, longest }
import ./relay
import ./route { long_route }
import ./setup { NotAllowed, Pull, Setup }
import ./wires { Wires }

pub type Outcome =
  | passes(Setup, Rank)
  | no_access(NotAllowed)  // An end doesn't allow the reel or the winch.
  | stuck(section: Int)    // No set of boxes gets the cable's head through this section.
  // No boxes can help with these two, so plan.stet gives them without a search.
  | too_full(Wires)
  | can_jam(Wires, section: Int)  // This is the first bend that the wires meet.

pub spec fn Outcome.cents(self) -> Int? {
  if self is :passes(_, rank) { rank.cost.units } else { none }
}

// This rests on the scouts' error bound, and is only tested.
pub spec fn are_scouts_right(job: Job, direction: Direction) -> Bool {
  if reach.find(job, direction) returns reaches { reaches.are_right(job, direction) }
}

// Whether the scouts had no say in an outcome, or are right.
pub spec fn is_trusted(job: Job, direction: Direction, outcome: Outcome) -> Bool {
  (outcome is not :passes(_, _) and job.route.size() < long_route)
    or are_scouts_right(job, direction)
}

// A setup that has lanes. Its boxes are the one at `joint` and those of its parent. The first has
// no boxes and no parent. Its latest pull starts after `start` stretches.
data Candidate { joint: Int, start: Size, parent: Int }

// The setup has none of the pulls that the sheet has `refused`.
pub fn cheapest(job: Job, direction: Direction, refused: [Pull] = []) -> Outcome {
  claim if is_trusted(job, direction, result) {
    Board { job, direction, refused }.is_least(result.cents())
  }

  claim if result is :passes(setup, _) { setup.direction == direction }
  claim (result is :no_access(_)) == (ends_cents(job, direction) is none)

  // Without this, the first claim would hold if nothing were an option.
  tested claim if result is :passes(setup, rank) {
    is_an_option(job, setup, refused) and cents_of(job, setup) == rank.cost.units
  }

  whole = Pull.whole(job, direction)
  ends = whole.kit(job) catch e { return :no_access(e) }

  price = ends.feed.price + ends.winch.price
  if not refused.is_empty() { return by_marching(job, whole, price, refused) }
  by_scouting(job, whole, price) catch NotWorthIt(_) { by_marching(job, whole, price) }
}

fn by_scouting(job: Job, whole: Pull, ends: Money) -> Outcome {
  spec board = Board { job, direction: whole.direction, refused: [] }
  claim if succeeds
      and starts_right(job, whole, ends)
      and is_trusted(job, whole.direction, result) {
    board.is_least(result.cents())
  }

  claim if succeeds { result.goes(whole.direction) }

  direction = whole.direction
  match take relay.run(job, direction, reach.find(job, direction), ends) {
    :arrives(boxes, rank) => :passes(Setup { direction, boxes }, rank)
    // No sheet checks a refusal, so the scouts' word for it is only taken where marching is slow.
    :stuck(stretch) if stretch < long_route => by_marching(job, whole, ends)
    :stuck(stretch) => {
      :stuck(first_obstacle(job, whole, starts_behind(job, whole, stretch), 2 * stretch + 1))
    }
  }
}

// Returns the positions up to this one at which a pull can start, and be within reach of it.
fn starts_behind(job: Job, whole: Pull, stretch: Size) -> List<Size> {
  var starts = List<Size>()
  for start in max(stretch - longest, 0)..=stretch {
    joint = (whole.section(2 * start) + 1) / 2
    if start == 0 or price_of_stop(job, joint) is not none { starts.push(start) }
  }

  starts
}

// Returns the first section that the cable's head can't pass. The cable gets to each of the
// `starts`, which are in rising order, and never gets through more than `most` sections.
fn first_obstacle(job: Job, whole: Pull, starts: [Size], most: Size) -> Int {
  var best: Size = 0
  for start in reverse starts {
    best = max(best, 2 * start)
    if best < most and brake.strain(job, whole.direction, start, best + 1) is not none {
      best = brake.furthest(
        best + 1,
        most,
        passed => brake.strain(job, whole.direction, start, passed) is not none,
      )
    }
  }

  whole.section(best)
}

fn by_marching(job: Job, whole: Pull, ends: Money, refused: [Pull] = []) -> Outcome {
  spec board = Board { job, direction: whole.direction, refused }
  claim if starts_right(job, whole, ends) { board.is_least(result.cents()) }
  claim result.goes(whole.direction)

  direction = whole.direction
  var lanes = Lanes(job.cable, job.frictions), candidates = List<Candidate>()
  candidates.push(Candidate { joint: whole.feed_joint(), start: 0, parent: 0 })
  lanes.add(Rank { cost: ends, boxes: 0, strain: 0.0 })

  var oldest: Size = 0  // The setups before this one didn't get to the latest box.
  spec var numbers: [Int] = [0]
  for passed in 0..whole.sections() {
    invariant lanes.count == candidates.size and identical(lanes.rig(), rig_of(job))
    invariant numbers.size == max((passed + 1) / 2, 1)
    invariant if starts_right(job, whole, ends) {
      has_setups(board, lanes, candidates, numbers, passed)
    }

    section = whole.section(passed)
    if passed > 0 and passed % 2 == 0 {
      joint = (section + 1) / 2
      spec var number = -1
      if price_of_stop(job, joint) is some(price) {
        best = braked_leader(job, edit lanes, candidates, direction, passed / 2, refused)
        proof if starts_right(job, whole, ends) {
          leader_is_floor(board, lanes, candidates, numbers, best)
        }

        if best is some((parent, rank)) {
          oldest = lanes.first
          spec number = candidates.size
          candidates.push(Candidate { joint, start: passed / 2, parent })
          lanes.add(Rank { cost: rank.cost + price, boxes: rank.boxes + 1, strain: rank.strain })
        }
      }

      spec numbers = numbers + [number]
      prove if starts_right(job, whole, ends) {
        has_setups(board, lanes, candidates, numbers, passed)
      } by {
        prove has_setup(board, lanes, candidates, passed / 2, number, passed)
      }
    }

    spec behind = lanes
    is_any_left = lanes.march_section(job, section, direction)
    proof if starts_right(job, whole, ends) {
      setups_march(board, behind, lanes, candidates, numbers, passed, is_any_left)
    }

    if not is_any_left { return stuck(job, whole, candidates[oldest..], passed) }
  }

  best = braked_leader(job, edit lanes, candidates, direction, job.route.size(), refused)
  proof if starts_right(job, whole, ends) {
    leader_is_floor(board, lanes, candidates, numbers, best)
    if best is some((_, rank)) {
      floor_is_least(board, rank.cost.units)
    } else {
      nothing_arrives(board)
    }
  }

  (winner, rank) = best else return stuck(job, whole, candidates[oldest..], whole.sections() - 1)
  :passes(Setup { direction, boxes: boxes_of(candidates, winner).sorted() }, rank)
}

fn stuck(job: Job, whole: Pull, candidates: [Candidate], most: Size) -> Outcome {
  claim result is :stuck(_)

  :stuck(first_obstacle(job, whole, candidates.map(candidate => candidate.start), most))
}

pub fn price_of_stop(job: Job, joint: Int) -> Money? {
  Money.units(try job.route.stop_cents(joint))
}

// Returns the best setup whose latest pull may end after `end` stretches, with its brake set. Those
// that turn out to fail are given up, since a longer pull would need no less braking.
fn braked_leader(
  job: Job,
  edit lanes: Lanes,
  candidates: [Candidate],
  direction: Direction,
  end: Size,
  refused: [Pull],
) -> (Int, Rank)? {
  spec board = Board { job, direction, refused }
  claim keeps_sound(board, old lanes, lanes, candidates, end)
  claim leads(result, lanes, candidates, direction, board.joint(end), refused)

  joint = if direction is :forward { end } else { job.route.size() - end }
  var worked_out = List<Int>()
  loop {
    (number, rank) = try leader(lanes, candidates, direction, joint, refused)
    if not lanes.can_run_away(number) or worked_out.has(number) { return (number, rank) }
    if brake.strain(job, direction, candidates[number].start, 2 * end) is some(strain) {
      lanes.add_strain(number, strain)
      worked_out.push(number)
    } else {
      lanes.give_up(number)
    }
  }
}

// Returns the best setup whose latest pull may end at this joint, as far as the lanes show.
fn leader(
  lanes: Lanes,
  candidates: [Candidate],
  direction: Direction,
  joint: Int,
  refused: [Pull],
) -> (Int, Rank)? {
  claim leads(result, lanes, candidates, direction, joint, refused)

  if refused.is_empty() { return lanes.leader() }
  var rest = copy lanes
  loop {
    invariant rest.count == lanes.count and every setup in 0..lanes.count {
      if may_end(candidates, setup, direction, joint, refused) {
        rest.carries(setup, lanes.lane(setup), lanes.cents(setup))
      }
    }

    (number, rank) = try rest.leader()
    feed = candidates[number].joint
    if not refused.has(Pull { start: min(feed, joint), end: max(feed, joint), direction }) {
      return (number, rank)
    }

    rest.give_up(number)
  }
}

fn boxes_of(candidates: [Candidate], winner: Int) -> List<Int> {
  var boxes = List<Int>(), at = winner
  while at != 0 {
    boxes.push(candidates[at].joint)
    at = candidates[at].parent
  }

  boxes
}
