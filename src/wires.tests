fn wires_in(conduit: Diameter, lay: Lay, diameter: Diameter, ground: Diameter? = none) -> Wires {
  Wires { lay, diameter, ground, conduit }
}

test "the fill that's allowed goes by the number of wires, counting the ground" {
  expect Lay.all.map(lay => wires_in(9, lay, 2).allowed_fill()) == [53, 31, 40, 40, 40]
  expect Lay.all.map(lay => wires_in(9, lay, 2, 1).allowed_fill()) == [31, 40, 40, 40, 40]
}

test "a conduit may be exactly as full as is allowed, and no more" {
  (at_limit, over) = each(
    (wires_in(80, :diamond, 24, 16), wires_in(80, :diamond, 24, 16.001)),
    (wires_in(1000, :diamond, 300, 200), wires_in(999.999, :diamond, 300, 200)),
  )

  expect at_limit.fill() == 40 and not at_limit.is_too_full()
  expect over.fill() == 40.1 and over.is_too_full()
}

test "a ground can make room, since three wires may fill more than two" {
  expect wires_in(50, :paired, 19.69).is_too_full()
  expect not wires_in(50, :paired, 19.69, 9).is_too_full()
}

test "conductors may be far wider than their conduit" {
  crammed = wires_in(0.001, :diamond, 1000, 999.999)
  expect crammed.fill() == 499_999_800_000_100 and crammed.is_too_full() and crammed.ratio() == 0
}

test "the ratio is rounded to the nearest hundredth, halves up" {
  expect wires_in(3.005, :single, 1).ratio() == 3.01 and wires_in(3.004, :single, 1).ratio() == 3
}

test "three untwisted conductors can jam from 2.8 to 3.2, whatever the ratio rounds to" {
  ground: Diameter? = each(none, 0.1)
  expect wires_in(each(1.96, 2.1, 2.24), :cradled, 0.7, ground).can_jam()
  expect not wires_in(each(1.959, 2.241), :cradled, 0.7, ground).can_jam()
}

test "only cradled conductors can jam" {
  expect Lay.all.filter(lay => wires_in(3, lay, 1, 0.5).can_jam()) == [:cradled]
}

// Here x is a quarter.
test "each lay has its own weight correction and crushing share" {
  all = Lay.all.map(lay => wires_in(5, lay, 1))
  expect all.map(wires => wires.correction().to_fixed(4))
    == ["1.0000", "1.0328", "1.0833", "1.0328", "1.1250"]
  expect all.map(wires => wires.crushing_share().to_fixed(4))
    == ["1.0000", "0.5164", "0.4167", "0.5164", "0.5625"]
}

test "the tightest pair that fits has the largest correction" {
  expect wires_in(1000, :paired, 447.213, 0.001).correction().to_fixed(3) == "1.701"
  expect wires_in(1000, :paired, 447.214, 0.001).is_too_full()
}
