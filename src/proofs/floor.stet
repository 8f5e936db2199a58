// Shows how a search establishes a floor, and that no setup costs less than one.
part of floor

pub proof fn lower_floor(board: Board, end: Int, cents: Int, lower: Int) {
  require board.is_floor(end, cents), lower <= cents
  decreases end

  claim board.is_floor(end, lower)

  prove every start in 0..end {
    if board.is_alive(start, end)
        and not board.is_refused(start, end)
        and board.price(start) is some(price) {
      board.is_floor(start, lower - price)
    }
  } by {
    price = board.price(start) else 0
    lower_floor(board, start, cents - price, lower - price)
  }
}

// Every way to a later position takes one of the pulls across the cut.
pub proof fn floor_beyond_cut(board: Board, position: Int, passed: Int, cents: Int, end: Int) {
  require 0 < position <= end, passed <= 2 * position, board.is_cut(position, passed, cents)
  decreases end

  claim board.is_floor(end, cents)

  prove every start in 0..end {
    if board.is_alive(start, end) and board.price(start) is some(price) {
      board.is_floor(start, cents - price)
    }
  } by {
    if start < position {
      stays_dead(board.job, board.direction, start, passed, 2 * end)
    } else {
      floor_beyond_cut(board, position, passed, cents, start)
      lower_floor(board, start, cents, cents - (board.price(start) else 0))
    }
  }
}

// The boxes that the cable has passed at the start of the pull that the crew does after `done`
// others.
spec fn boxes_behind(setup: Setup, done: Int) -> [Int] {
  require 0 <= done <= setup.boxes.size

  if setup.direction is :forward {
    setup.boxes[..done]
  } else {
    setup.boxes[setup.boxes.size - done..]
  }
}

spec fn winch_position(job: Job, setup: Setup, done: Int) -> Int {
  if setup.direction is :forward {
    setup.pull(job, done).end
  } else {
    job.route.size() - setup.pull(job, setup.boxes.size - done).start
  }
}

proof fn floor_is_under_part(board: Board, rival: Setup, done: Int, cents: Int) {
  spec job = board.job

  require rival.direction == board.direction, is_an_option(job, rival, board.refused)
  require 0 <= done <= rival.boxes.size, board.is_floor(winch_position(job, rival, done), cents)
  decreases done

  claim cents
    <= (ends_cents(job, rival.direction) else 0)
      + boxes_behind(rival, done).sum(joint => job.route.cents_to_stop(joint) else 0)

  number = if rival.direction is :forward { done } else { rival.boxes.size - done }
  pull = rival.pull(job, number)
  (start, end) = (
    if done == 0 { 0 } else { winch_position(job, rival, done - 1) },
    winch_position(job, rival, done),
  )
  prove pull.start < pull.end and clears(job, pull) and not board.refused.has(pull)
  prove board.joint(start) == pull.feed_joint()
    and board.joint(end) == pull.winch_joint()
    and 0 <= start < end
  prove board.is_alive(start, end)
    and not board.is_refused(start, end)
    and board.price(start) is not none
  price = board.price(start) else 0
  if done > 0 { floor_is_under_part(board, rival, done - 1, cents - price) }
}

pub proof fn floor_is_least(board: Board, cents: Int) {
  require board.is_floor(board.size(), cents)

  claim board.is_least(cents)

  prove every rival: Setup {
    if rival.direction == board.direction and is_an_option(board.job, rival, board.refused) {
      cents <= cents_of(board.job, rival)
    }
  } by {
    floor_is_under_part(board, rival, rival.boxes.size, cents)
  }
}

pub proof fn any_floor_is_out_of_reach(board: Board, end: Int, cents: Int) {
  require board.is_out_of_reach(end)
  decreases end

  claim board.is_floor(end, cents)

  prove every start in 0..end {
    if board.is_alive(start, end)
        and not board.is_refused(start, end)
        and board.price(start) is some(price) {
      board.is_floor(start, cents - price)
    }
  } by {
    any_floor_is_out_of_reach(board, start, cents - (board.price(start) else 0))
  }
}

pub proof fn nothing_gets_past(board: Board, position: Int, passed: Int) {
  require 0 < position <= board.size(), passed <= 2 * position, board.is_blocked(position, passed)

  claim board.is_least(none)

  prove every rival: Setup {
    not (rival.direction == board.direction and is_an_option(board.job, rival, board.refused))
  } by {
    more = cents_of(board.job, rival) + 1
    prove every start in 0..position {
      if lane_at(board.job, board.direction, start, passed).is_alive
          and board.price(start) is some(price) {
        board.is_floor(start, more - price)
      }
    } by {
      any_floor_is_out_of_reach(board, start, more - (board.price(start) else 0))
    }

    floor_beyond_cut(board, position, passed, more, board.size())
    floor_is_under_part(board, rival, rival.boxes.size, more)
  }
}

pub proof fn nothing_arrives(board: Board) {
  require board.is_out_of_reach(board.size())

  claim board.is_least(none)

  prove every rival: Setup {
    not (rival.direction == board.direction and is_an_option(board.job, rival, board.refused))
  } by {
    any_floor_is_out_of_reach(board, board.size(), cents_of(board.job, rival) + 1)
    floor_is_under_part(board, rival, rival.boxes.size, cents_of(board.job, rival) + 1)
  }
}
