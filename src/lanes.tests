import random
import ./job { Bend, Run, Slope }
import ./plain
import ./profile
import ./samples

const cable = Cable { weight: 2.0, max_tension: 100.0, max_sidewall: 50.0, back_tension: 0.0 }

const fresh = Rank { cost: 0, boxes: 0, strain: 0.0 }

// Returns none if the setup has failed.
fn Lanes.strain(self, setup: Int) -> F64? {
  if setup < @first { return none }
  strain = @strains[(setup - @first) / width][setup % width]
  if strain == failed { none } else { strain }
}

fn run(length: F64, slope: Slope = 0) -> Shape { :run(Run { length, slope }) }

test "a setup fails at its worst friction, and a later one carries on" {
  var lanes = Lanes(cable, [0.5, 0.1])
  lanes.add(fresh)
  expect lanes.march(run(60.0))
  lanes.add(Rank { ..fresh, strain: 0.6 })
  expect lanes.march(run(50.0))
  expect lanes.strain(0) is none and lanes.strain(1) == 0.6
  expect not lanes.march(run(60.0))
}

test "a setup that has failed stays failed when the route goes downhill" {
  var lanes = Lanes(cable, [0.5])
  lanes.add(fresh)
  expect lanes.march(run(60.0))
  lanes.add(fresh)
  expect lanes.march(run(50.0)) and lanes.march(run(20.0, -90))
  expect lanes.strain(0) is none and lanes.strain(1) is not none
}

test "a cable can hang from a bend only up to the crushing limit" {
  var lanes = Lanes(cable, [0.5])
  lanes.add(fresh)
  expect lanes.march(:bend(Bend { angle: 90, radius: 1.0, entry: 0, exit: -90 }))
  expect lanes.march(run(24.0, -90))
  expect not lanes.march(run(2.0, -90))
}

test "a cable can run away once it has gone slack at the lowest friction, whatever comes after" {
  var lanes = Lanes(cable, [0.2, 0.5])
  lanes.add(fresh)
  expect lanes.march(run(10.0))
  lanes.add(fresh)
  expect lanes.march(run(10.0, -20)) and lanes.march(run(40.0))
  expect not lanes.can_run_away(0) and lanes.can_run_away(1)
}

test "groups that have failed are dropped, and the rest keep their numbers" {
  var lanes = Lanes(cable, [0.5])
  for _ in 0..100 {
    lanes.add(fresh)
    expect lanes.march(run(7.0))
  }

  expect lanes.first == 80
  expect lanes.strain(85) is none and lanes.strain(86) == 0.98 and lanes.strain(99) == 0.07
}

test "each lane passes or fails as the plain version does, to 0.1%" (seed: u32) {
  var rng = random.new(seed)
  shapes = samples.shapes(edit rng, 5)
  sample = samples.cable(edit rng)
  frictions = samples.frictions(edit rng)

  var lanes = Lanes(sample, frictions)
  for shape in shapes {
    lanes.add(fresh)
    _ = lanes.march(shape)
  }

  for start in 0..shapes.size {
    load = plain.load(shapes[start..], sample, frictions)
    if lanes.strain(start) is some(strain) {
      expect load < 1.001 and strain <= load * 1.001

      // Only braking can make the load more than the strain.
      if frictions.all(
        f => plain.tensions(shapes[start..], sample, f).feed == sample.back_tension
      ) {
        expect strain >= load * 0.999
      }

      brake = profile.follow(shapes[start..], sample, frictions[0]).feed
      expect lanes.can_run_away(start) == (brake > sample.back_tension)
    } else {
      expect load > 0.999
    }
  }
}

test "the leader is the one that a scan of every setup finds" (seed: u32) {
  var rng = random.new(seed), lanes = Lanes(cable, [0.5]), added = List<Rank>()
  for _ in 0..80 {
    strain = F64(rng.below(3)) / 2.0
    added.push(Rank { cost: Money.units(rng.below(3)), boxes: rng.below(3), strain })
    lanes.add(added[added.size - 1])
    expect lanes.march(run(F64(rng.below(8))))

    var standing = List<(Money, Int, F64, Int)>()
    for setup, rank in added {
      if lanes.strain(setup) is some(now) { standing.push((rank.cost, rank.boxes, now, setup)) }
    }

    (cost, boxes, least, setup) = standing.min() else panic("the newest setup stands")
    expect lanes.leader() == (setup, Rank { cost, boxes, strain: least })
  }
}
