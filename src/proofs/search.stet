// Shows that the march keeps a lane for every setup that could still be the cheapest.
part of search

spec fn Outcome.goes(self, direction: Direction) -> Bool {
  self is not :no_access(_) and if self is :passes(setup, _) { setup.direction == direction }
}

spec fn starts_right(job: Job, whole: Pull, ends: Money) -> Bool {
  whole.start == 0
    and whole.end == job.route.size()
    and ends_cents(job, whole.direction) == ends.units
}

// `number` is that of the setup whose latest pull starts at this position, or -1 if there's none.
spec fn has_setup(
  board: Board,
  lanes: Lanes,
  candidates: [Candidate],
  start: Int,
  number: Int,
  passed: Int,
) -> Bool {
  lane = lane_at(board.job, board.direction, start, passed)
  if not lane.is_alive or board.price(start) is none { return true }
  if number < 0 { return board.is_out_of_reach(start) }
  number < min(candidates.size, lanes.count)
    and candidates[number].joint == board.joint(start)
    and candidates[number].start == start
    and identical(lanes.lane(number), lane)
    and board.is_floor_from(start, lanes.cents(number))
}

spec fn has_setups(
  board: Board,
  lanes: Lanes,
  candidates: [Candidate],
  numbers: [Int],
  passed: Int,
) -> Bool {
  every start, number in numbers { has_setup(board, lanes, candidates, start, number, passed) }
}

// Of the earlier lanes, these have lost only those whose pulls can't bear their brakes.
spec fn keeps_sound(
  board: Board,
  earlier: Lanes,
  lanes: Lanes,
  candidates: [Candidate],
  end: Int,
) -> Bool {
  (sections, rig) = (clearance.whole_course(board.job, board.direction), rig_of(board.job))
  lanes.count == earlier.count
    and identical(lanes.rig(), earlier.rig())
    and every setup in 0..min(lanes.count, candidates.size) {
      if not earlier.lane(setup).can_run_away()
          or clearance.bears_brake(sections, rig, 2 * candidates[setup].start, 2 * end) {
        lanes.carries(setup, earlier.lane(setup), earlier.cents(setup))
      }
    }
}

spec fn may_end(
  candidates: [Candidate],
  setup: Int,
  direction: Direction,
  joint: Int,
  refused: [Pull],
) -> Bool {
  feed = candidates.get(setup)?.joint else return false
  every pull in refused {
    pull.start != min(feed, joint) or pull.end != max(feed, joint) or pull.direction != direction
  }
}

spec fn leads(
  best: (Int, Rank)?,
  lanes: Lanes,
  candidates: [Candidate],
  direction: Direction,
  joint: Int,
  refused: [Pull],
) -> Bool {
  (if best is some((_, rank)) { rank.strain < F64.infinity() }) and every setup in 0..lanes.count {
    if lanes.lane(setup).is_alive and may_end(candidates, setup, direction, joint, refused) {
      best is some((_, rank)) and rank.cost.units <= lanes.cents(setup)
    }
  }
}

proof fn leader_is_floor(
  board: Board,
  lanes: Lanes,
  candidates: [Candidate],
  numbers: [Int],
  best: (Int, Rank)?,
) {
  spec end = numbers.size

  require end > 0, has_setups(board, lanes, candidates, numbers, 2 * end)
  require leads(best, lanes, candidates, board.direction, board.joint(end), board.refused)

  claim if best is some((_, rank)) {
    board.is_floor(end, rank.cost.units)
  } else {
    board.is_out_of_reach(end)
  }

  prove every start in 0..end {
    if board.is_alive(start, end)
        and not board.is_refused(start, end)
        and board.price(start) is some(price) {
      if best is some((_, rank)) {
        board.is_floor(start, rank.cost.units - price)
      } else {
        board.is_out_of_reach(start)
      }
    }
  } by {
    (number, price) = (numbers[start], board.price(start) else 0)

    if best is some((_, rank)) {
      if number < 0 {
        floor.any_floor_is_out_of_reach(board, start, rank.cost.units - price)
      } else {
        lower_floor(board, start, lanes.cents(number) - price, rank.cost.units - price)
      }
    }
  }
}

proof fn setups_march(
  board: Board,
  earlier: Lanes,
  lanes: Lanes,
  candidates: [Candidate],
  numbers: [Int],
  passed: Int,
  is_any_left: Bool,
) {
  spec sections = clearance.whole_course(board.job, board.direction)

  require 0 <= passed < 2 * board.size(),
    numbers.size == passed / 2 + 1,
    lanes.count == earlier.count
  require has_setups(board, earlier, candidates, numbers, passed)
  require every setup in 0..lanes.count {
    next = earlier.lane(setup).across(sections, board.direction, rig_of(board.job), passed)
    lanes.carries(setup, next, earlier.cents(setup)) and (is_any_left or not next.is_alive)
  }

  claim has_setups(board, lanes, candidates, numbers, passed + 1)
  claim is_any_left or board.is_least(none)

  if not is_any_left { nothing_gets_past(board, numbers.size, passed + 1) }
}
