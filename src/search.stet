// Finds the cheapest passing setup in one direction.
//
// Trying every set of boxes would double the work with each place. But the tension starts afresh at
// a box, so setups with the same latest box fare alike from there on, and only the best of them
// needs lanes. Each place therefore adds one setup: the best that has come this far, plus its box.
import ./job { Direction, Job, Money }
import ./lanes { Lanes, Rank }
import ./setup { NotAllowed, Pull, Setup }

pub type Outcome =
  | passes(Setup, Rank)
  | no_access(NotAllowed)  // An end doesn't allow the reel or the winch.
  | stuck(section: Int)    // No set of boxes gets the cable through this section.

// A setup that has lanes. Its boxes are the one at `joint` and those of its parent. The first has
// no boxes and no parent.
data Candidate { joint: Int, parent: Int }

pub fn cheapest(job: Job, direction: Direction) -> Outcome {
  route = Pull { start: 0, end: job.route.size(), direction }
  ends = route.kit(job) catch e { return :no_access(e) }

  var lanes = Lanes(job.cable, job.frictions), candidates = List<Candidate>()
  candidates.push(Candidate { joint: route.feed_joint(), parent: 0 })
  lanes.add(Rank { cost: ends.feed.price + ends.winch.price, boxes: 0, strain: 0.0 })

  for passed in 0..route.sections() {
    section = route.section(passed)
    joint = (section + 1) / 2
    if passed > 0 and passed % 2 == 0 and price_of_stop(job, joint) is some(price) {
      (parent, rank) = leader(lanes)
      candidates.push(Candidate { joint, parent })
      lanes.add(Rank { cost: rank.cost + price, boxes: rank.boxes + 1, strain: rank.strain })
    }

    if not lanes.march(job.route.shape(section).facing(direction)) { return :stuck(section) }
  }

  (winner, rank) = leader(lanes)
  :passes(Setup { direction, boxes: boxes_of(candidates, winner).sorted() }, rank)
}

// A pull can only stop partway where both a box and the winch are allowed.
pub fn price_of_stop(job: Job, joint: Int) -> Money? {
  box = try job.route.price(:box, joint)
  winch = try job.route.price(:winch, joint)
  box + winch
}

fn leader(lanes: Lanes) -> (Int, Rank) {
  lanes.leader() else panic("the search stops when no setup is left")
}

fn boxes_of(candidates: [Candidate], winner: Int) -> List<Int> {
  var boxes = List<Int>(), at = winner
  while at != 0 {
    boxes.push(candidates[at].joint)
    at = candidates[at].parent
  }

  boxes
}
