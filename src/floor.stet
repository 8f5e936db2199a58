// What the claims mean by "no setup is cheaper". Nothing here is built.
part proofs/floor

import ./clearance { lane_at, clears, stays_dead }
import ./job { Direction, Job }
import ./setup { Pull, Setup, kit_cents }

// What the reel and the last winch cost.
pub spec fn ends_cents(job: Job, direction: Direction) -> Int? {
  kit_cents(job, Pull { start: 0, end: job.route.size(), direction })
}

pub spec fn cents_of(job: Job, setup: Setup) -> Int {
  (ends_cents(job, setup.direction) else 0)
    + setup.boxes.sum(joint => job.route.cents_to_stop(joint) else 0)
}

// Whether a setup has access, and pulls that clear the limits and haven't been refused.
pub spec fn is_an_option(job: Job, setup: Setup, refused: [Pull]) -> Bool {
  ends_cents(job, setup.direction) is not none
    and (every joint in setup.boxes {
      0 < joint < job.route.size() and job.route.cents_to_stop(joint) is not none
    })
    and every number in 0..setup.boxes.size + 1 {
      pull = setup.pull(job, number)
      pull.start < pull.end and clears(job, pull) and not refused.has(pull)
    }
}

// One direction's search. A position is the number of stretches that the cable has passed.
pub spec data Board { job: Job, direction: Direction, refused: [Pull] }

pub spec fn Board.size(self) -> Int { @job.route.size() }

pub spec fn Board.joint(self, position: Int) -> Int {
  if @direction is :forward { position } else { @size() - position }
}

// What it costs to start a pull here, or none if none can start.
pub spec fn Board.price(self, position: Int) -> Int? {
  if position == 0 { return ends_cents(@job, @direction) }
  if 0 < position < @size() { @job.route.cents_to_stop(@joint(position)) } else { none }
}

pub spec fn Board.is_refused(self, start: Int, end: Int) -> Bool {
  (feed, winch) = (@joint(start), @joint(end))
  any pull in @refused {
    pull.start == min(feed, winch) and pull.end == max(feed, winch) and pull.direction == @direction
  }
}

pub spec fn Board.is_alive(self, start: Int, end: Int) -> Bool {
  lane_at(@job, @direction, start, 2 * end).is_alive
}

// No way of getting the cable to this position costs less.
pub spec fn Board.is_floor(self, end: Int, cents: Int) -> Bool {
  decreases end

  if end <= 0 { return cents <= 0 }
  every start in 0..end {
    if @is_alive(start, end) and not @is_refused(start, end) and @price(start) is some(price) {
      @is_floor(start, cents - price)
    }
  }
}

// The same, with a pull started there.
pub spec fn Board.is_floor_from(self, start: Int, cents: Int) -> Bool {
  if @price(start) is some(price) { @is_floor(start, cents - price) }
}

// No option in this direction costs less than `cents`, and if that's none, there is no option.
pub spec fn Board.is_least(self, cents: Int?) -> Bool {
  opaque
  every rival: Setup {
    if rival.direction == @direction and is_an_option(@job, rival, @refused) {
      cents is some(least) and least <= cents_of(@job, rival)
    }
  }
}

// Every pull that gets past `passed` sections from before this position costs at least `cents`.
pub spec fn Board.is_cut(self, position: Int, passed: Int, cents: Int) -> Bool {
  every start in 0..position {
    if lane_at(@job, @direction, start, passed).is_alive { @is_floor_from(start, cents) }
  }
}

// Nothing gets to this position at any price.
pub spec fn Board.is_out_of_reach(self, end: Int) -> Bool {
  decreases end

  end > 0 and every start in 0..end {
    if @is_alive(start, end) and not @is_refused(start, end) and @price(start) is not none {
      @is_out_of_reach(start)
    }
  }
}

// No pull that can be started before this position gets past `passed` sections.
pub spec fn Board.is_blocked(self, position: Int, passed: Int) -> Bool {
  every start in 0..position {
    if lane_at(@job, @direction, start, passed).is_alive and @price(start) is not none {
      @is_out_of_reach(start)
    }
  }
}
