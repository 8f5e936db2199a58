// What the claims mean of several conductors. Nothing here is built, and it calls none of the
// program's code.
import ./conductors { Conductors }
import ./job { Job }
import ./physics { Section }
import ./wires { Lay, Wires }

pub spec fn count_of(lay: Lay) -> Int {
  match lay {
    :single => 1
    :paired => 2
    :cradled | :triangular => 3
    :diamond => 4
  }
}

pub spec fn bearers_of(lay: Lay) -> F64 {
  match lay {
    :single => 1.0
    :paired | :cradled => 2.0
    :triangular | :diamond => 3.0
  }
}

// These two are in proportion to the cross-sections.
pub spec fn wire_area(wires: Wires) -> Int {
  ground = wires.ground?.units else 0
  count_of(wires.lay) * wires.diameter.units * wires.diameter.units + ground * ground
}

pub spec fn conduit_area(wires: Wires) -> Int { wires.conduit.units * wires.conduit.units }

pub spec fn overfills(wires: Wires) -> Bool {
  count = count_of(wires.lay) + (if wires.ground is none { 0 } else { 1 })
  percent = if count == 1 { 53 } else if count == 2 { 31 } else { 40 }
  100 * wire_area(wires) > percent * conduit_area(wires)
}

pub spec fn jams_in_a_bend(wires: Wires) -> Bool {
  wires.lay is :cradled
    and 2800 * wires.diameter.units <= 1000 * wires.conduit.units <= 3200 * wires.diameter.units
}

pub spec fn has_a_bend(job: Job) -> Bool {
  any stretch in 0..job.route.size() { job.route.section(2 * stretch).angle != 0 }
}

// The conduit isn't too full, and the conductors can't jam in it.
pub spec fn fits(job: Job) -> Bool {
  if job.conductors is some(entered) {
    not overfills(entered.wires) and not (jams_in_a_bend(entered.wires) and has_a_bend(job))
  }
}

pub spec fn correction_of(wires: Wires) -> F64 {
  x = F64(wires.diameter.units) / F64(wires.conduit.units - wires.diameter.units)
  match wires.lay {
    :single => 1.0
    :paired => 1.0 / (1.0 - x * x).sqrt()
    :cradled => 1.0 + 4.0 * x * x / 3.0
    :triangular => 1.0 / (1.0 - x * x).sqrt()
    :diamond => 1.0 + 2.0 * x * x
  }
}

pub spec fn share_of(wires: Wires) -> F64 {
  c = correction_of(wires)
  if wires.lay is :single {
    1.0
  } else if wires.lay is :cradled {
    (3.0 * c - 2.0) / 3.0
  } else {
    c / 2.0
  }
}

// Whether the bundle's tension in a section harms neither a conductor nor the gear. A bend crushes
// with the share times the tension, divided by its radius, which is solved here for the tension.
pub spec fn spares(entered: Conductors, section: Section, tension: F64) -> Bool {
  tension < entered.max_tension * bearers_of(entered.wires.lay)
    and (if entered.max_pull is some(gear) { tension < gear })
    and if section.angle != 0 {
      tension < entered.max_sidewall / share_of(entered.wires) * section.size
    }
}

// Conductors that fit are narrow enough for the formulas to have an answer, and a modest one.
pub proof fn x_is_small(wires: Wires) {
  spec (diameter, conduit) = (wires.diameter.units, wires.conduit.units)
  spec x = F64(diameter) / F64(conduit - diameter)

  require not overfills(wires)

  claim if count_of(wires.lay) == 2 { 0.0 <= x <= 0.815 }
  claim if count_of(wires.lay) > 2 { 0.0 <= x <= 0.59 }

  prove if count_of(wires.lay) == 2 { 1000 * diameter <= 448 * conduit }
  prove if count_of(wires.lay) > 2 { 1000 * diameter <= 366 * conduit }
}
