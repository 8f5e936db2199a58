// Reads the words of one line of a job file, and refuses any that are wrong in themselves.
import ./comments
import ./job {
  Angle, BrakeStep, Degrees, Equipment, Force, Measure, MeasureOrZero, Money, Place, Price, Run,
  Slope, SuppliedFriction, Units,
}
import ./wires { Diameter, Lay, Thickness }

// `line` is none if the mistake is something that the whole file lacks.
pub data Mistake { line: Int?, message: Text }

pub fn missing(keyword: Str) -> Mistake {
  Mistake { line: none, message: "the job has no '{keyword}' line" }
}

// The words are those before any comment.
pub data Line { number: Int, words: List<Str> }

pub fn Line.read(number: Int, bytes: [u8]) -> Line {
  (before, comment) = bytes.cut('#')
  text = before.utf8() else fail Mistake { line: number, message: "this isn't UTF-8" }
  line = Line { number, words: text.words().list() }
  if comments.hides_a_line(comment else "") {
    fail line.mistake("this comment has a line break that isn't LF or CR LF")
  }

  if comments.cuts_a_name(text, comment else "") {
    fail line.mistake("a name can't have '#', which starts a comment")
  }

  line
}

pub fn Line.mistake(self, take message: Text) -> Mistake { Mistake { line: @number, message } }

pub fn Line.measure(self, word: Str) -> Measure {
  if word.to_float() is some(number) and Measure.of(number) is some(measure) { return measure }
  fail @mistake("expected a number from 0.001 to 1,000,000,000, not '{word}'")
}

pub fn Line.measure_or_zero(self, word: Str) -> MeasureOrZero {
  if word.to_float() is some(number) and MeasureOrZero.of(number) is some(measure) {
    return measure.abs()  // -0 would be printed with its sign.
  }

  fail @mistake("expected a number from 0 to 1,000,000,000, not '{word}'")
}

fn Line.friction(self, word: Str) -> SuppliedFriction {
  if word.to_float() is some(number) and SuppliedFriction.of(number) is some(friction) {
    return friction
  }

  fail @mistake("expected a friction from 0.001 to 2, not '{word}'")
}

fn Line.slope(self, word: Str) -> Slope {
  if Degrees.read(word) is some(degrees) and Slope.of(degrees) is some(slope) { return slope }
  fail @mistake("expected a slope from -90 to 90, with up to 3 decimals, not '{word}'")
}

pub fn Line.angle(self, word: Str) -> Angle {
  if Degrees.read(word) is some(degrees) and Angle.of(degrees) is some(angle) { return angle }
  fail @mistake("expected an angle from 0.001 to 180, with up to 3 decimals, not '{word}'")
}

fn Line.price(self, word: Str) -> Price {
  if Money.read(word) is some(money) and Price.of(money) is some(price) { return price }
  fail @mistake("expected a price from 0 to 1,000,000,000, with up to 2 decimals, not '{word}'")
}

pub fn Line.diameter(self, word: Str) -> Diameter {
  if Thickness.read(word) is some(size) and Diameter.of(size) is some(diameter) { return diameter }
  fail @mistake("expected a diameter from 0.001 to 1,000, with up to 3 decimals, not '{word}'")
}

pub fn Line.brake_step(self, word: Str) -> BrakeStep {
  if Force.read(word) is some(force) and BrakeStep.of(force) is some(step) { return step }
  fail @mistake("expected a step from 0.1 to 1,000,000,000, with up to 1 decimal, not '{word}'")
}

// Returns the one word that follows a setting's name.
pub fn Line.value(self) -> Str {
  [_, word] = @words else fail @mistake("expected one value after '{@words[0]}'")
  word
}

pub fn Line.units(self) -> Units {
  Units.from_name(@value()) else fail @mistake("expected 'units metric' or 'units us'")
}

pub fn Line.frictions(self) -> List<SuppliedFriction> {
  if @words.size < 2 {
    fail @mistake("expected one or more values after 'friction'")
  }

  var frictions = @words[1..].map(word => @friction(word))
  frictions.sort()
  frictions.dedup()
  frictions
}

pub data Conductor { lay: Lay, diameter: Diameter }
pub data Ground { weight: Measure, diameter: Diameter }

pub fn Line.conductor(self) -> Conductor {
  match @words {
    [_, count, "diameter", size] => Conductor { lay: @lay(count), diameter: @diameter(size) }
    [_, count, "diameter", size, "twisted"] => {
      if @lay(count) is not :cradled { fail @mistake("only three conductors can be twisted") }
      Conductor { lay: :triangular, diameter: @diameter(size) }
    }
    else => fail @mistake("expected 'conductors N diameter D', and perhaps 'twisted'")
  }
}

// Returns how this many conductors lie if they aren't twisted.
fn Line.lay(self, count: Str) -> Lay {
  match count.to_int() {
    some(1) => :single
    some(2) => :paired
    some(3) => :cradled
    some(4) => :diamond
    else => fail @mistake("expected 1 to 4 conductors, not '{count}'")
  }
}

pub fn Line.ground(self) -> Ground {
  [_, "weight", weight, "diameter", size] =
    @words else fail @mistake("expected 'ground weight W diameter D'")
  Ground { weight: @measure(weight), diameter: @diameter(size) }
}

pub fn Line.run(self) -> Run {
  match @words {
    [_, length] => Run { length: @measure_or_zero(length), slope: 0 }
    [_, length, "slope", slope] => Run { length: @measure_or_zero(length), slope: @slope(slope) }
    else => fail @mistake("expected 'run LENGTH' or 'run LENGTH slope DEGREES'")
  }
}

pub fn Line.place(self) -> Place {
  usage = "expected 'place NAME', and then any of 'reel PRICE', 'winch PRICE' and 'box PRICE'"
  if @words.size % 2 != 0 { fail @mistake(usage) }
  if @words[1].chars.any(c => c.is_unsafe_to_print()) {
    fail @mistake("a name can't have control characters")
  }

  var place = Place { name: @words[1] }
  for at in 2..@words.size by 2 {
    equipment = Equipment.from_name(@words[at]) else fail @mistake(usage)
    edit price = match equipment {
      :reel => place.reel
      :winch => place.winch
      :box => place.box
    }

    if price is not none { fail @mistake("'{equipment.name}' was already given") }
    price = @price(@words[at + 1])
  }

  place
}
