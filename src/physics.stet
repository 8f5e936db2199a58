// The tensions that the claims speak of. Nothing here is built, and it calls none of the program's
// code. forces.stet explains the formulas.
import ./job { BrakeStep, Cable, Shape }

// These are of a degree. The range holds whatever a route's columns can.
type Thousandths = Int where -(1 << 32) <= it <= 1 << 32

// A run has an angle of 0, and its size is its length. A bend's size is its radius.
pub spec data Section { angle: Thousandths, size: F64, entry: Thousandths, exit: Thousandths }

pub spec fn section_of(shape: Shape) -> Section {
  match shape {
    :run(run) => straight(run.length, run.slope.units)
    :bend(bend) => Section {
      angle: bend.angle.units,
      size: bend.radius,
      entry: bend.entry.units,
      exit: bend.exit.units,
    }
  }
}

pub spec fn straight(length: F64, slope: Thousandths) -> Section {
  Section { angle: 0, size: length, entry: slope, exit: slope }
}

pub spec fn Section.is_level(self) -> Bool { @entry == 0 and @exit == 0 }

pub spec fn in_radians(angle: Thousandths) -> F64 { (F64(angle) / 1000.0).to_radians() }

// A bend crushes the cable with its tension divided by its radius.
pub spec fn is_unharmed(cable: Cable, section: Section, tension: F64) -> Bool {
  tension < cable.max_tension
    and if section.angle != 0 { tension < cable.max_sidewall * section.size }
}

pub spec fn gain(run: Section, cable: Cable, friction: F64) -> F64 {
  slope = in_radians(run.exit)
  cable.weight * run.size * (slope.sin() + friction * slope.cos())
}

pub spec fn slice_count(bend: Section) -> Int {
  if bend.is_level() { 1 } else { max((bend.angle + 124) / 125, 1) }
}

pub spec fn slice_angle(bend: Section) -> F64 {
  if bend.is_level() {
    in_radians(bend.angle)
  } else {
    in_radians(bend.angle) / F64(slice_count(bend))
  }
}

// The upward parts of two directions: along the cable, and toward the bend's center.
pub spec data Lean { rise: F64, inward: F64 }

pub spec fn entry_lean(bend: Section) -> Lean {
  (angle, rise) = (in_radians(bend.angle), in_radians(bend.entry).sin())
  if bend.angle == 180_000 { return Lean { rise, inward: 0.0 } }
  Lean { rise, inward: (in_radians(bend.exit).sin() - rise * angle.cos()) / angle.sin() }
}

pub spec fn side_squared(bend: Section, cable: Cable) -> F64 {
  (load, lean) = (cable.weight * bend.size, entry_lean(bend))
  if bend.is_level() { return load * load }
  max(1.0 - lean.rise * lean.rise - lean.inward * lean.inward, 0.0) * load * load
}

spec fn Lean.turned(self, cos: F64, sin: F64) -> Lean {
  Lean { rise: @rise * cos + @inward * sin, inward: @inward * cos - @rise * sin }
}

pub spec fn half_turned(lean: Lean, bend: Section) -> Lean {
  half = slice_angle(bend) / 2.0
  lean.turned(half.cos(), half.sin())
}

// The tested claims run this afresh for every slice, so it's given half a slice's cosine and sine.
spec fn Lean.after_slices(self, slices: Int, cos: F64, sin: F64) -> Lean {
  if slices <= 0 { return self }
  @after_slices(slices - 1, cos, sin).turned(cos, sin).turned(cos, sin)
}

// The lean at the start of a slice, times the cable's weight and the bend's radius.
pub spec fn lean(bend: Section, cable: Cable, slice: Int) -> Lean {
  (load, entry, half) = (cable.weight * bend.size, entry_lean(bend), slice_angle(bend) / 2.0)
  start = Lean { rise: entry.rise * load, inward: entry.inward * load }
  start.after_slices(slice, half.cos(), half.sin())
}

// What gravity adds to the tension before and after a slice's friction acts on it.
pub spec fn before(bend: Section, cable: Cable, slice: Int) -> F64 {
  if bend.is_level() { return 0.0 }
  start = lean(bend, cable, slice)
  start.inward - 2.0 * half_turned(start, bend).inward
}

pub spec fn after(bend: Section, cable: Cable, slice: Int) -> F64 {
  if bend.is_level() { return 0.0 }
  middle = half_turned(lean(bend, cable, slice), bend)
  2.0 * middle.inward - half_turned(middle, bend).inward
}

pub spec fn wall_force(pressing: F64, side_squared: F64) -> F64 {
  if side_squared == 0.0 { pressing.abs() } else { (pressing * pressing + side_squared).sqrt() }
}

// The tension that the cable has come to in a section, and the highest that it has had there.
pub spec data Passage { tension: F64, peak: F64 }

pub spec fn Passage.then(self, tension: F64) -> Passage {
  Passage { tension: max(tension, 0.0), peak: max(@peak, max(tension, 0.0)) }
}

// The peak takes in both ends. If it's a number, so are they.
pub spec fn Passage.spans(self, start: F64) -> Bool {
  @peak != @peak or (start <= @peak and @tension <= @peak)
}

// Carries a tension from a bend's entry through this many slices.
pub spec fn pull_slices(
  bend: Section,
  cable: Cable,
  friction: F64,
  entering: F64,
  slices: Int,
) -> Passage {
  claim result.spans(entering)

  if slices <= 0 { return Passage { tension: entering, peak: entering } }
  so_far = pull_slices(bend, cable, friction, entering, slices - 1)
  (wrap, pressing) =
    (friction * slice_angle(bend), so_far.tension + before(bend, cable, slices - 1))
  so_far.then(
    wrap.cosh() * pressing
      + wrap.sinh() * wall_force(pressing, side_squared(bend, cable))
      + after(bend, cable, slices - 1)
  )
}

// Carries a tension from a bend's exit back to the start of this slice.
pub spec fn hold_slices(
  bend: Section,
  cable: Cable,
  friction: F64,
  leaving: F64,
  slice: Int,
) -> Passage {
  decreases slice_count(bend) - slice
  claim result.spans(leaving)

  if slice >= slice_count(bend) { return Passage { tension: leaving, peak: leaving } }
  so_far = hold_slices(bend, cable, friction, leaving, slice + 1)
  (wrap, pressing) = (friction * slice_angle(bend), so_far.tension - after(bend, cable, slice))
  so_far.then(
    wrap.cosh() * pressing
      - wrap.sinh() * wall_force(pressing, side_squared(bend, cable))
      - before(bend, cable, slice)
  )
}

pub spec fn pull_section(section: Section, cable: Cable, friction: F64, entering: F64) -> Passage {
  if section.angle != 0 {
    return pull_slices(section, cable, friction, entering, slice_count(section))
  }

  Passage { tension: entering, peak: entering }.then(entering + gain(section, cable, friction))
}

pub spec fn hold_section(section: Section, cable: Cable, friction: F64, leaving: F64) -> Passage {
  if section.angle != 0 { return hold_slices(section, cable, friction, leaving, 0) }
  Passage { tension: leaving, peak: leaving }.then(leaving - gain(section, cable, friction))
}

// The figure that's this many steps along a brake's dial.
pub spec fn on_dial(count: Int, step: BrakeStep) -> F64 { F64(count * step.units) / 10.0 }

// The fewest tenths that come to this tension or more.
spec fn tenths_for(tension: F64) -> Int {
  opaque

  claim if 0.0 <= tension <= 4e9 {
    0 <= result <= 40_000_000_001 and F64(result - 1) / 10.0 < tension <= F64(result) / 10.0
  }

  nearest = (tension * 10.0).round().to_int() else return 0
  if F64(nearest) / 10.0 < tension { nearest + 1 } else { nearest }
}

proof fn tenths_rise(fewer: Int, more: Int) {
  require -(1 << 40) <= fewer <= more <= 1 << 40

  claim F64(fewer) / 10.0 <= F64(more) / 10.0
}

// The same for steps.
pub spec fn steps_for(tension: F64, step: BrakeStep) -> Int {
  opaque

  claim if 0.0 <= tension <= 4e9 { on_dial(result - 1, step) < tension <= on_dial(result, step) }

  tenths = tenths_for(tension)
  count = tenths.ceil_div(step.units)
  proof if 0.0 <= tension <= 4e9 {
    tenths_rise((count - 1) * step.units, tenths - 1)
    tenths_rise(tenths, count * step.units)
  }

  count
}

// If it takes this much to hold the cable, a feed that's short by a billionth still counts.
pub spec fn enough_for(held: F64) -> F64 {
  claim if held >= 0.0 { 0.0 <= result <= held }
  claim if held <= 0.0 { result <= 0.0 }

  held * 0.999_999_999
}

pub proof fn enough_rises(less: F64, more: F64) {
  claim if less <= more { enough_for(less) <= enough_for(more) }
}

// The tension at the feed is what the cable enters with, unless that doesn't hold it.
pub spec fn feed_for(entering: F64, held: F64) -> F64 {
  if enough_for(held) <= entering { entering } else { held }
}

// What the brake is set to, if it takes this much to hold the cable.
pub spec fn setting_for(cable: Cable, held: F64) -> F64 {
  if not enough_for(held) > cable.back_tension { return 0.0 }
  on_dial(steps_for(enough_for(held), cable.brake_step), cable.brake_step)
}

// One pull at one friction. The sections are in order from the feed to the winch, and face that
// way. The brake is set to a tension, and does nothing unless that's more than the back tension.
pub spec data Trial { sections: [Section], cable: Cable, friction: F64, brake: F64 }

pub spec fn Trial.entering(self) -> F64 {
  if @brake > @cable.back_tension { @brake } else { @cable.back_tension }
}

// The tension that's pulled through the first `passed` sections.
pub spec fn Trial.pulled(self, passed: Int) -> F64 {
  claim not result < 0.0

  if not 0 < passed <= @sections.size { return @entering() }
  pull_section(@sections[passed - 1], @cable, @friction, @pulled(passed - 1)).tension
}

// The tension at the same point that keeps the rest of the cable from running away.
pub spec fn Trial.held(self, passed: Int) -> F64 {
  decreases @sections.size - passed
  claim not result < 0.0 and if result == 0.0 { identical(result, 0.0) }

  if not 0 <= passed < @sections.size { return 0.0 }
  hold_section(@sections[passed], @cable, @friction, @held(passed + 1)).tension
}

pub spec fn Trial.pulled_peak(self, at: Int) -> F64 {
  if not 0 <= at < @sections.size { return 0.0 }
  pull_section(@sections[at], @cable, @friction, @pulled(at)).peak
}

pub spec fn Trial.held_peak(self, at: Int) -> F64 {
  if not 0 <= at < @sections.size { return 0.0 }
  hold_section(@sections[at], @cable, @friction, @held(at + 1)).peak
}

// The highest tension in a section.
pub spec fn Trial.peak(self, at: Int) -> F64 { max(@pulled_peak(at), @held_peak(at)) }

pub spec fn Trial.feed(self) -> F64 { feed_for(@entering(), @held(0)) }

pub spec fn Trial.winch(self) -> F64 { @pulled(@sections.size) }

// The rule that matters most: the cable is under both limits in every section.
pub spec fn Trial.is_safe(self) -> Bool {
  every at, section in @sections { is_unharmed(@cable, section, @peak(at)) }
}

pub spec fn Trial.has_highest(self, tension: F64) -> Bool {
  (every at in 0..@sections.size { @peak(at) <= tension })
    and any at in 0..@sections.size { @peak(at) == tension }
}
