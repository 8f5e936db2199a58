import random
import ./job { Bend, Run, Slope }
import ./plain
import ./samples

const cable = Cable { weight: 2.0, max_tension: 100.0, max_sidewall: 50.0, back_tension: 0.0 }

fn run(length: F64, slope: Slope = 0) -> Shape { :run(Run { length, slope }) }

test "a setup fails at its worst friction, and a later one carries on" {
  var lanes = Lanes(cable, [0.5, 0.1])
  lanes.add(0.0)
  expect lanes.march(run(60.0))
  lanes.add(0.6)
  expect lanes.march(run(50.0))
  expect lanes.strain(0) is none and lanes.strain(1) == 0.6
  expect not lanes.march(run(60.0))
}

test "a setup that has failed stays failed when the route goes downhill" {
  var lanes = Lanes(cable, [0.5])
  lanes.add(0.0)
  expect lanes.march(run(60.0))
  lanes.add(0.0)
  expect lanes.march(run(50.0)) and lanes.march(run(20.0, -90))
  expect lanes.strain(0) is none and lanes.strain(1) is not none
}

test "a cable can hang from a bend only up to the crushing limit" {
  var lanes = Lanes(cable, [0.5])
  lanes.add(0.0)
  expect lanes.march(:bend(Bend { angle: 90, radius: 1.0, entry: 0, exit: -90 }))
  expect lanes.march(run(24.0, -90))
  expect not lanes.march(run(2.0, -90))
}

test "groups that have failed are dropped, and the rest keep their numbers" {
  var lanes = Lanes(cable, [0.5])
  for _ in 0..100 {
    lanes.add(0.0)
    expect lanes.march(run(7.0))
  }

  expect lanes.first == 80
  expect lanes.strain(85) is none and lanes.strain(86) == 0.98 and lanes.strain(99) == 0.07
}

test "each lane passes or fails as the plain version does, to 0.1%" (seed: u32) {
  var rng = random.new(seed)
  shapes = samples.shapes(edit rng, 5)
  sample = samples.cable(edit rng)
  frictions = samples.frictions(edit rng)

  var lanes = Lanes(sample, frictions)
  for shape in shapes {
    lanes.add(0.0)
    _ = lanes.march(shape)
  }

  for start in 0..shapes.size {
    load = plain.load(shapes[start..], sample, frictions)
    if start >= lanes.first and lanes.strain(start) is some(strain) {
      expect load < 1.001 and strain <= load * 1.001

      // Only braking can make the load more than the strain.
      if frictions.all(
        f => plain.tensions(shapes[start..], sample, f).feed == sample.back_tension
      ) {
        expect strain >= load * 0.999
      }
    } else {
      expect load > 0.999
    }
  }
}
