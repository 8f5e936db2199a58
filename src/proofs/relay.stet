// Shows that the relay's leader costs no more than any way of getting that far.
part of relay

spec fn Relay.cost(self, setup: Int) -> Int { @cents.get(setup - @first) else 0 }

spec fn Relay.has_setups_of(self, other: Relay) -> Bool {
  @first == other.first
    and @cents == other.cents
    and @reach == other.reach
    and @longest == other.longest
}

spec fn reach_of(reaches: Reaches, setup: Int) -> Int { Int(reaches.stretches.get(setup) else 0) }

spec fn gets_to(reaches: Reaches, setup: Int, at: Int) -> Bool {
  setup < at <= setup + reach_of(reaches, setup)
}

spec fn Relay.has_reaches(self, reaches: Reaches) -> Bool {
  @longest < behind and every at in 0..window {
    @reach[at] == reach_of(reaches, @first + at) and @reach[at] <= @longest
  }
}

// The costs are close enough together for a key to hold one.
spec fn Relay.is_near(self, reaches: Reaches, at: Int, floor: Int) -> Bool {
  behind <= at - @first <= window and every setup in 0..at {
    if gets_to(reaches, setup, at) { floor <= @cost(setup) <= floor + (1 << 38) }
  }
}

spec fn Relay.key(self, at: Int, floor: Int, setup: Int) -> Int {
  (@cost(setup) - floor) * 256 - (at - setup)
}

spec fn Relay.is_a_key(self, reaches: Reaches, at: Int, floor: Int, key: Int) -> Bool {
  setup = at - (-key).floor_mod(256)
  gets_to(reaches, setup, at) and key == @key(at, floor, setup)
}

spec fn Relay.is_cheapest(self, reaches: Reaches, at: Int, leader: Int) -> Bool {
  gets_to(reaches, leader, at) and every setup in 0..at {
    if gets_to(reaches, setup, at) { @cost(leader) <= @cost(setup) }
  }
}

// Each of the first `count` setups that gets to `at` costs no more than it must.
spec fn Relay.has_costs(
  self,
  board: Board,
  reaches: Reaches,
  count: Int,
  at: Int,
  floor: Int,
) -> Bool {
  every setup in 0..count {
    if gets_to(reaches, setup, at) {
      floor <= @cost(setup) <= floor + (1 << 38) and board.is_floor_from(setup, @cost(setup))
    }
  }
}

spec fn Relay.has_added(self, board: Board, start: Int, end: Int, least: Int) -> Bool {
  every setup in start..end {
    if board.price(setup) is some(price) { @cost(setup) == least + price }
  }
}

proof fn reach_is_enough(board: Board, reaches: Reaches, setup: Int, at: Int) {
  require board.refused.size == 0, reaches.are_right(board.job, board.direction)
  require 0 <= setup < at <= board.size(), board.price(setup) is not none, board.is_alive(setup, at)

  claim gets_to(reaches, setup, at)

  end = setup + reaches.stretches[setup] + 1
  if end <= at {
    stays_dead(board.job, board.direction, setup, 2 * end, 2 * at)
  }
}

proof fn is_stuck(board: Board, reaches: Reaches, at: Int) {
  require board.refused.size == 0,
    reaches.are_right(board.job, board.direction),
    0 < at <= board.size()
  require every setup in 0..at { not gets_to(reaches, setup, at) }

  claim board.is_least(none)

  prove every setup in 0..at {
    not (board.is_alive(setup, at) and board.price(setup) is not none)
  } by {
    reach_is_enough(board, reaches, setup, at)
  }

  nothing_gets_past(board, at, 2 * at)
}

proof fn goes_on(
  board: Board,
  reaches: Reaches,
  earlier: Relay,
  relay: Relay,
  at: Int,
  floor: Int,
  leader: Int,
  last: Int,
) {
  spec least = earlier.cost(leader)

  require board.refused.size == 0,
    reaches.are_right(board.job, board.direction),
    0 < at <= board.size(),
    at <= last
  require earlier.has_costs(board, reaches, at, at, floor), earlier.is_cheapest(reaches, at, leader)
  require every setup in at - behind..at { relay.cost(setup) == earlier.cost(setup) }
  require relay.has_added(board, at, last + 1, least)

  claim relay.has_costs(board, reaches, min(last + 1, board.size()), last + 1, least)
    and board.is_floor(board.size(), least)

  prove every setup in 0..at {
    if board.is_alive(setup, at) and board.price(setup) is some(price) {
      board.is_floor(setup, least - price)
    }
  } by {
    reach_is_enough(board, reaches, setup, at)
    price = board.price(setup) else 0
    lower_floor(board, setup, earlier.cost(setup) - price, least - price)
  }

  prove every end in at..board.size() + 1 { board.is_floor(end, least) } by {
    floor_beyond_cut(board, at, 2 * at, least, end)
  }
}
