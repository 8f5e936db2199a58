import ./wires { Lay }

// Here x is a half.
fn three_to_one(lay: Lay) -> Conductors {
  Conductors {
    wires: Wires { lay, diameter: 1, conduit: 3 },
    weight: 2.0,
    max_tension: 100.0,
    max_sidewall: 60.0,
    frictions: [0.3, 1.5],
  }
}

test "one conductor is just the cable that was entered" {
  alone = three_to_one(:single)
  expect alone.cable(:us, 5.0)
    == Cable { weight: 2.0, max_tension: 100.0, max_sidewall: 60.0, back_tension: 5.0 }
  expect alone.corrected_frictions() == [0.3, 1.5]
}

test "a bundle weighs as much as its conductors and its ground" {
  grounded = Conductors { ..three_to_one(:cradled), ground_weight: 2.0 }
  expect grounded.cable(:us, 0.0).weight == 8.0 and grounded.cable(:metric, 0.0).weight == 78.4532
}

test "the tension limit is what the load bearers can take, or the gear if that's less" {
  limits = Lay.all.map(lay => Conductors { ..three_to_one(lay), max_pull: 250.0 }.tension_limit())
  expect limits == [100.0, 200.0, 200.0, 250.0, 250.0]
  expect three_to_one(each(:triangular, :diamond)).tension_limit() == 300.0
}

test "wedging multiplies every friction, and one conductor takes only its share of the crushing" {
  cradled = three_to_one(:cradled)
  expect cradled.corrected_frictions().map(friction => friction.to_fixed(9))
    == ["0.400000000", "2.000000000"]
  expect cradled.cable(:us, 0.0).max_sidewall.to_fixed(9) == "90.000000000"
}

test "whatever may be entered makes a cable" (conductors: Conductors, units: Units) {
  expect conductors.cable(units, 0.0).max_sidewall >= conductors.max_sidewall
  expect conductors.corrected_frictions().size == conductors.frictions.size
}
