// Several conductors in one conduit: how they lie, and whether they can be pulled at all.
import ./wedging { conduit_area, correction_of, jams_in_a_bend, overfills, share_of, wire_area }

// Diameters are exact, so that a fill or a ratio is either at its limit or not.
pub type Thickness = Decimal(3)
pub type Diameter = Thickness where 0.001 <= it <= 1000

pub type Percent = Decimal(1)
pub type Ratio = Decimal(2)

// The most is about 1.7, for two conductors that fill 40% of the conduit, which a ground allows.
pub type Correction = F64 where 1.0 <= it <= 1.75

// `bearers` is how many of the conductors can be counted on to share the tension.
pub table Lay | conductors: Int | bearers: Int {
  single      | 1               | 1
  paired      | 2               | 2
  cradled     | 3               | 2
  triangular  | 3               | 3
  diamond     | 4               | 3
}

// The conductors are alike. `ground` is a thinner wire's diameter, and `conduit` is the inside one.
pub data Wires { lay: Lay, diameter: Diameter, ground: Diameter? = none, conduit: Diameter }

// Returns the percentage of the conduit that may be filled.
pub fn Wires.allowed_fill(self) -> Int {
  match @lay.conductors + Int(@ground is not none) {
    1 => 53
    2 => 31
    else => 40
  }
}

// Returns the percentage that is filled, rounded up.
pub fn Wires.fill(self) -> Percent {
  claim (result.units - 1) * conduit_area(self)
    < 1000 * wire_area(self)
    <= result.units * conduit_area(self)

  (conductor, ground, conduit) = (@diameter.units, @ground?.units else 0, @conduit.units)
  area = @lay.conductors * conductor * conductor + ground * ground
  Percent.units((1000 * area).ceil_div(conduit * conduit))
}

// The allowed fill is a whole number of tenths, so rounding up changes nothing here.
pub fn Wires.is_too_full(self) -> Bool {
  claim result == overfills(self)

  @fill().units > 10 * @allowed_fill()
}

// Returns the conduit's diameter divided by a conductor's, to the nearest hundredth, halves up.
pub fn Wires.ratio(self) -> Ratio {
  claim -@diameter.units
    <= 200 * @conduit.units - 2 * result.units * @diameter.units
    < @diameter.units

  Ratio.units((200 * @conduit.units + @diameter.units) / (2 * @diameter.units))
}

// Whether the conductors can wedge side by side across the conduit, if it has a bend.
pub fn Wires.can_jam(self) -> Bool {
  claim result == jams_in_a_bend(self)

  @lay is :cradled and @diameter * 28 <= @conduit * 10 <= @diameter * 32
}

// Returns how many times harder the wires press on the wall for being wedged. There's no such
// number for wires that don't fit, but they're never pulled.
pub fn Wires.correction(self) -> Correction {
  claim never panics
  claim if not overfills(self) { identical(result, correction_of(self)) }

  if @is_too_full() { return 1.0 }
  x = F64(@diameter.units) / F64(@conduit.units - @diameter.units)
  proof wedging.x_is_small(self)
  match @lay {
    :single => 1.0
    :paired | :triangular => 1.0 / (1.0 - x * x).sqrt()
    :cradled => 1.0 + 4.0 * x * x / 3.0
    :diamond => 1.0 + 2.0 * x * x
  }
}

// Returns how much of a bend's tension, divided by its radius, crushes the worst placed conductor.
pub fn Wires.crushing_share(self) -> F64 {
  claim 0.33 <= result <= 1.0
  claim if not overfills(self) { identical(result, share_of(self)) }

  match @lay {
    :single => 1.0
    :paired | :triangular | :diamond => @correction() / 2.0
    :cradled => (3.0 * @correction() - 2.0) / 3.0
  }
}
