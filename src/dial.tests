import ./figures { tenths }

fn cable(brake_step: BrakeStep) -> Cable {
  Cable { weight: 1.0, max_tension: 900.0, max_sidewall: 900.0, back_tension: 35.0, brake_step }
}

test "a brake is rounded up to a multiple of its step, however near the one below it is" {
  expect round_up(371.0, 50) == 400.0 and round_up(400.03, 50) == 450.0
  expect round_up(105.2, 2.5) == 107.5 and round_up(1e-300, 0.1) == 0.1
  expect round_up(3.5e9, 1_000_000_000) == 4e9
}

test "the brake is off if the back tension holds the cable, though that's no multiple" {
  expect setting(cable(each(0.1, 25)), each(0.0, 30.8, 35.0)) == 0.0
}

test "a brake's multiple is the whole tension at the feed, and isn't added to the back tension" {
  expect setting(cable(25), 35.01) == 50.0 and setting(cable(0.1), 35.01) == 35.1
}

test "a multiple that's short by less than a billionth of itself will do, however large it is" {
  multiple = each(35.1, 110.0, 3e9)
  expect setting(cable(0.1), multiple * (1.0 + 0.999e-9)) == multiple
  expect setting(cable(0.1), multiple * (1.0 + 1.001e-9)) > multiple
}

test "a multiple stays, the least bit more takes the next, and both print as they are" (
  step: BrakeStep,
  count: u32,
) {
  whole = (1 + Int(count) % (30_000_000_000 / step.units)) * step.units
  multiple = F64(whole) / 10.0
  expect round_up(each(multiple, multiple.nextafter(0.0)), step) == multiple
  expect tenths(multiple) == whole
  expect tenths(round_up(multiple.nextafter(1e10), step)) == whole + step.units
}
