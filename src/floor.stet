// What the claims mean by "no setup is cheaper". Nothing here is built.
import ./clearance { lane_at, clears, stays_dead }
import ./job { Direction, Job }
import ./setup { Pull, Setup, kit_cents }

// What the reel and the last winch cost.
pub spec fn ends_cents(job: Job, direction: Direction) -> Int? {
  kit_cents(job, Pull { start: 0, end: job.route.size(), direction })
}

pub spec fn cents_of(job: Job, setup: Setup) -> Int {
  (ends_cents(job, setup.direction) else 0)
    + setup.boxes.sum(joint => job.route.cents_to_stop(joint) else 0)
}

// Whether a setup has access, and pulls that clear the limits and haven't been refused.
pub spec fn is_an_option(job: Job, setup: Setup, refused: [Pull]) -> Bool {
  ends_cents(job, setup.direction) is not none
    and (every joint in setup.boxes {
      0 < joint < job.route.size() and job.route.cents_to_stop(joint) is not none
    })
    and every number in 0..setup.boxes.size + 1 {
      pull = setup.pull(job, number)
      pull.start < pull.end and clears(job, pull) and not refused.has(pull)
    }
}

// One direction's search. A position is the number of stretches that the cable has passed.
pub spec data Board { job: Job, direction: Direction, refused: [Pull] }

pub spec fn Board.size(self) -> Int { @job.route.size() }

pub spec fn Board.joint(self, position: Int) -> Int {
  if @direction is :forward { position } else { @size() - position }
}

// What it costs to start a pull here, or none if none can start.
pub spec fn Board.price(self, position: Int) -> Int? {
  if position == 0 { return ends_cents(@job, @direction) }
  if 0 < position < @size() { @job.route.cents_to_stop(@joint(position)) } else { none }
}

pub spec fn Board.is_refused(self, start: Int, end: Int) -> Bool {
  (feed, winch) = (@joint(start), @joint(end))
  any pull in @refused {
    pull.start == min(feed, winch) and pull.end == max(feed, winch) and pull.direction == @direction
  }
}

pub spec fn Board.is_alive(self, start: Int, end: Int) -> Bool {
  lane_at(@job, @direction, start, 2 * end).is_alive
}

// No way of getting the cable to this position costs less.
pub spec fn Board.is_floor(self, end: Int, cents: Int) -> Bool {
  decreases end

  if end <= 0 { return cents <= 0 }
  every start in 0..end {
    if @is_alive(start, end) and not @is_refused(start, end) and @price(start) is some(price) {
      @is_floor(start, cents - price)
    }
  }
}

// The same, with a pull started there.
pub spec fn Board.is_floor_from(self, start: Int, cents: Int) -> Bool {
  if @price(start) is some(price) { @is_floor(start, cents - price) }
}

// No option in this direction costs less than `cents`, and if that's none, there is no option.
pub spec fn Board.is_least(self, cents: Int?) -> Bool {
  opaque
  every rival: Setup {
    if rival.direction == @direction and is_an_option(@job, rival, @refused) {
      cents is some(least) and least <= cents_of(@job, rival)
    }
  }
}

// Every pull that gets past `passed` sections from before this position costs at least `cents`.
pub spec fn Board.is_cut(self, position: Int, passed: Int, cents: Int) -> Bool {
  every start in 0..position {
    if lane_at(@job, @direction, start, passed).is_alive { @is_floor_from(start, cents) }
  }
}

pub proof fn lower_floor(board: Board, end: Int, cents: Int, lower: Int) {
  require board.is_floor(end, cents), lower <= cents
  decreases end

  claim board.is_floor(end, lower)

  prove every start in 0..end {
    if board.is_alive(start, end)
        and not board.is_refused(start, end)
        and board.price(start) is some(price) {
      board.is_floor(start, lower - price)
    }
  } by {
    price = board.price(start) else 0
    lower_floor(board, start, cents - price, lower - price)
  }
}

// Every way to a later position takes one of the pulls across the cut.
pub proof fn floor_beyond_cut(board: Board, position: Int, passed: Int, cents: Int, end: Int) {
  require 0 < position <= end, passed <= 2 * position, board.is_cut(position, passed, cents)
  decreases end

  claim board.is_floor(end, cents)

  prove every start in 0..end {
    if board.is_alive(start, end) and board.price(start) is some(price) {
      board.is_floor(start, cents - price)
    }
  } by {
    if start < position {
      stays_dead(board.job, board.direction, start, passed, 2 * end)
    } else {
      floor_beyond_cut(board, position, passed, cents, start)
      lower_floor(board, start, cents, cents - (board.price(start) else 0))
    }
  }
}

// The boxes that the cable has passed at the start of the pull that the crew does after `done`
// others.
spec fn boxes_behind(setup: Setup, done: Int) -> [Int] {
  require 0 <= done <= setup.boxes.size

  if setup.direction is :forward {
    setup.boxes[..done]
  } else {
    setup.boxes[setup.boxes.size - done..]
  }
}

spec fn winch_position(job: Job, setup: Setup, done: Int) -> Int {
  if setup.direction is :forward {
    setup.pull(job, done).end
  } else {
    job.route.size() - setup.pull(job, setup.boxes.size - done).start
  }
}

proof fn floor_is_under_part(board: Board, rival: Setup, done: Int, cents: Int) {
  spec job = board.job

  require rival.direction == board.direction, is_an_option(job, rival, board.refused)
  require 0 <= done <= rival.boxes.size, board.is_floor(winch_position(job, rival, done), cents)
  decreases done

  claim cents
    <= (ends_cents(job, rival.direction) else 0)
      + boxes_behind(rival, done).sum(joint => job.route.cents_to_stop(joint) else 0)

  number = if rival.direction is :forward { done } else { rival.boxes.size - done }
  pull = rival.pull(job, number)
  (start, end) = (
    if done == 0 { 0 } else { winch_position(job, rival, done - 1) },
    winch_position(job, rival, done),
  )
  prove pull.start < pull.end and clears(job, pull) and not board.refused.has(pull)
  prove board.joint(start) == pull.feed_joint()
    and board.joint(end) == pull.winch_joint()
    and 0 <= start < end
  prove board.is_alive(start, end)
    and not board.is_refused(start, end)
    and board.price(start) is not none
  price = board.price(start) else 0
  prove board.is_floor(start, cents - price)
  if done > 0 {
    floor_is_under_part(board, rival, done - 1, cents - price)
    cases rival.direction
  }
}

pub proof fn floor_is_least(board: Board, cents: Int) {
  require board.is_floor(board.size(), cents)

  claim board.is_least(cents)

  unfold board.is_least(cents)
  prove every rival: Setup {
    if rival.direction == board.direction and is_an_option(board.job, rival, board.refused) {
      cents <= cents_of(board.job, rival)
    }
  } by {
    floor_is_under_part(board, rival, rival.boxes.size, cents)
  }
}

// Nothing gets to this position at any price.
pub spec fn Board.is_out_of_reach(self, end: Int) -> Bool {
  decreases end

  end > 0 and every start in 0..end {
    if @is_alive(start, end) and not @is_refused(start, end) and @price(start) is not none {
      @is_out_of_reach(start)
    }
  }
}

pub proof fn any_floor_is_out_of_reach(board: Board, end: Int, cents: Int) {
  require board.is_out_of_reach(end)
  decreases end

  claim board.is_floor(end, cents)

  prove every start in 0..end {
    if board.is_alive(start, end)
        and not board.is_refused(start, end)
        and board.price(start) is some(price) {
      board.is_floor(start, cents - price)
    }
  } by {
    any_floor_is_out_of_reach(board, start, cents - (board.price(start) else 0))
  }
}

// No pull that can be started before this position gets past `passed` sections.
pub spec fn Board.is_blocked(self, position: Int, passed: Int) -> Bool {
  every start in 0..position {
    if lane_at(@job, @direction, start, passed).is_alive and @price(start) is not none {
      @is_out_of_reach(start)
    }
  }
}

pub proof fn nothing_gets_past(board: Board, position: Int, passed: Int) {
  require 0 < position <= board.size(), passed <= 2 * position, board.is_blocked(position, passed)

  claim board.is_least(none)

  unfold board.is_least(none)
  prove every rival: Setup {
    not (rival.direction == board.direction and is_an_option(board.job, rival, board.refused))
  } by {
    more = cents_of(board.job, rival) + 1
    prove every start in 0..position {
      if lane_at(board.job, board.direction, start, passed).is_alive
          and board.price(start) is some(price) {
        board.is_floor(start, more - price)
      }
    } by {
      any_floor_is_out_of_reach(board, start, more - (board.price(start) else 0))
    }

    floor_beyond_cut(board, position, passed, more, board.size())
    floor_is_under_part(board, rival, rival.boxes.size, more)
  }
}

pub proof fn nothing_arrives(board: Board) {
  require board.is_out_of_reach(board.size())

  claim board.is_least(none)

  unfold board.is_least(none)
  prove every rival: Setup {
    not (rival.direction == board.direction and is_an_option(board.job, rival, board.refused))
  } by {
    any_floor_is_out_of_reach(board, board.size(), cents_of(board.job, rival) + 1)
    floor_is_under_part(board, rival, rival.boxes.size, cents_of(board.job, rival) + 1)
  }
}
