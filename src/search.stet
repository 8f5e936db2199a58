// Finds the cheapest passing setup in one direction.
//
// Trying every set of boxes would double the work with each place. But the tension starts afresh at
// a box, so setups with the same latest box fare alike from there on, and only the best of them
// needs lanes. Each place therefore adds one setup: the best that has come this far, plus its box.
//
// There are two ways to do that, which give the same outcome. Usually reach.stet and relay.stet do
// it. If pulls are very long, or many are near a limit, it's quicker to march every setup exactly.
import ./job { Direction, Job, Money }
import ./lanes { Lanes, Rank }
import ./reach { NotWorthIt, longest }
import ./relay
import ./setup { NotAllowed, Pull, Setup }

pub type Outcome =
  | passes(Setup, Rank)
  | no_access(NotAllowed)  // An end doesn't allow the reel or the winch.
  | stuck(section: Int)    // No set of boxes gets the cable through this section.

// A setup that has lanes. Its boxes are the one at `joint` and those of its parent. The first has
// no boxes and no parent.
data Candidate { joint: Int, parent: Int }

// The setup has none of the pulls that the sheet has `refused`.
pub fn cheapest(job: Job, direction: Direction, refused: [Pull] = []) -> Outcome {
  route = Pull { start: 0, end: job.route.size(), direction }
  ends = route.kit(job) catch e { return :no_access(e) }
  price = ends.feed.price + ends.winch.price
  if not refused.is_empty() { return by_marching(job, route, price, refused) }
  by_scouting(job, route, price) catch NotWorthIt(_) { by_marching(job, route, price) }
}

fn by_scouting(job: Job, route: Pull, ends: Money) -> Outcome {
  direction = route.direction
  match take relay.run(job, direction, reach.find(job, direction), ends) {
    :arrives(boxes, rank) => :passes(Setup { direction, boxes }, rank)
    :stuck(stretch) => :stuck(last_section(job, route, stretch))
  }
}

// Returns the section of this stretch in which the last of the pulls fails.
fn last_section(job: Job, route: Pull, stretch: Size) -> Int {
  var lanes = Lanes(job.cable, job.frictions), is_through = false
  for passed in 2 * max(stretch - longest, 0)..=2 * stretch {
    section = route.section(passed)
    if passed == 0 or (passed % 2 == 0 and price_of_stop(job, (section + 1) / 2) is not none) {
      lanes.add(Rank { cost: 0, boxes: 0, strain: 0.0 })
    }

    is_through = lanes.march_section(job, section, route.direction)
  }

  route.section(2 * stretch + Int(is_through))
}

fn by_marching(job: Job, route: Pull, ends: Money, refused: [Pull] = []) -> Outcome {
  direction = route.direction
  var lanes = Lanes(job.cable, job.frictions), candidates = List<Candidate>()
  candidates.push(Candidate { joint: route.feed_joint(), parent: 0 })
  lanes.add(Rank { cost: ends, boxes: 0, strain: 0.0 })

  for passed in 0..route.sections() {
    section = route.section(passed)
    joint = (section + 1) / 2
    if passed > 0
        and passed % 2 == 0
        and price_of_stop(job, joint) is some(price)
        and leader(lanes, candidates, direction, joint, refused) is some((parent, rank)) {
      candidates.push(Candidate { joint, parent })
      lanes.add(Rank { cost: rank.cost + price, boxes: rank.boxes + 1, strain: rank.strain })
    }

    if not lanes.march_section(job, section, direction) { return :stuck(section) }
  }

  (winner, rank) = leader(lanes, candidates, direction, route.winch_joint(), refused)
    else return :stuck(route.section(route.sections() - 1))
  :passes(Setup { direction, boxes: boxes_of(candidates, winner).sorted() }, rank)
}

pub fn price_of_stop(job: Job, joint: Int) -> Money? {
  Money.units(try job.route.stop_cents(joint))
}

// Returns the best setup whose latest pull may end at this joint.
fn leader(
  lanes: Lanes,
  candidates: [Candidate],
  direction: Direction,
  joint: Int,
  refused: [Pull],
) -> (Int, Rank)? {
  if refused.is_empty() { return lanes.leader() }
  var rest = copy lanes
  loop {
    (number, rank) = try rest.leader()
    feed = candidates[number].joint
    if not refused.has(Pull { start: min(feed, joint), end: max(feed, joint), direction }) {
      return (number, rank)
    }

    rest.give_up(number)
  }
}

fn boxes_of(candidates: [Candidate], winner: Int) -> List<Int> {
  var boxes = List<Int>(), at = winner
  while at != 0 {
    boxes.push(candidates[at].joint)
    at = candidates[at].parent
  }

  boxes
}
