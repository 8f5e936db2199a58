import ./job { Run }
import ./samples

fn hill() -> Job {
  samples.job_from(
    "weight 1;max-tension 9;max-sidewall 9;friction 0.5;"
      + "place A reel 1;run 1 slope 5;place B box 2 winch 3;run 2 slope 5;place C winch 4;"
      + "run 3 slope 5;place D winch 5"
  )
}

test "each box splits a pull in two" {
  expect Setup { direction: :forward, boxes: [] }.pulls(hill())
    == [Pull { start: 0, end: 3, direction: :forward }]
  expect Setup { direction: :backward, boxes: [1, 2] }.pulls(hill()).map(pull => pull.end)
    == [1, 2, 3]
}

test "a backward pull meets its sections last to first, and goes down what went up" {
  expect Pull { start: 1, end: 3, direction: :backward }.shapes(hill())
    == [3.0, 0.0, 2.0, 0.0].map(length => Shape.run(Run { length, slope: -5 }))
}

test "a pull is fed from the reel or a box, and ends at a winch" {
  expect Pull { start: 0, end: 1, direction: :forward }.kit(hill()) == Kit {
    feed: Item { equipment: :reel, joint: 0, price: 1 },
    winch: Item { equipment: :winch, joint: 1, price: 3 },
  }

  expect Pull { start: 1, end: 3, direction: :forward }.kit(hill()).feed
    == Item { equipment: :box, joint: 1, price: 2 }
}

test "equipment is refused where it has no price" {
  expect Pull { start: 2, end: 3, direction: :forward }.kit(hill()) fails NotAllowed {
    equipment: :box,
    joint: 2,
  }

  expect Pull { start: 1, end: 3, direction: :backward }.kit(hill()) fails NotAllowed {
    equipment: :reel,
    joint: 3,
  }

  expect Pull { start: 0, end: 1, direction: :backward }.kit(hill()) fails NotAllowed {
    equipment: :winch,
    joint: 0,
  }
}
