// The conduit and its places, packed into a column for each kind of number.
//
// A route is a row of stretches. A stretch is a bend and the run after it, and a place can only be
// at a joint between two stretches. Stretch n lies between joints n and n + 1. Its bend is section
// 2n, and its run is section 2n + 1. Where the job has no bend, or has a place straight after one,
// the missing section counts as a run of no length.
import ./column { Column }
import ./job { Bend, Degrees, Equipment, Money, Place, Price, Run, Shape }

pub data Reel { joint: Int, price: Price }

// Joint n's place, bend and run are slots 3n, 3n + 1 and 3n + 2. Each slot that's in use is on the
// line after the one before it, unless it has a mark.
data Mark { slot: Int, line: Int }

pub type Route {
  // By stretch. Angles and slopes are in thousandths of a degree, and an angle of 0 is no bend.
  pub readonly angles: List<u32> = [],
  pub readonly slopes: List<i32> = [],
  radii: Column = Column(),
  lengths: Column = Column(),
  // By joint. One that has no place has an empty name.
  names: List<u8> = [],
  name_ends: Column = Column(),
  boxes: Column = Column(),
  winches: Column = Column(),
  pub readonly reels: List<Reel> = [],
  marks: List<Mark> = [],
}

pub fn Route.new() -> Route { Route {} }

// Returns the number of stretches.
pub inline fn Route.size(self) -> Size { @angles.size }

pub inline fn Route.joints(self) -> Size { @boxes.size() }

// A length is kept in thousandths if that loses nothing, and otherwise as its negative's bits.
fn length_code(length: F64) -> u64 {
  thousandths = (length * 1000.0).round().to_int(0, u32.max_value())
  if thousandths is some(n) and F64(n) / 1000.0 == length { u64(n) } else { (-length).bits() }
}

inline fn length_from(code: u64) -> F64 {
  if (code >> 32) == 0 { F64(u32(code)) / 1000.0 } else { -F64.from_bits(code) }
}

fn price_code(price: Price?) -> u64 {
  if price is some(money) { u64(money.units + 1) } else { 0 }
}

inline fn price_from(code: u64) -> Price? {
  if code == 0 { none } else { Price(Money.units(Int(code) - 1)) }
}

// The bend's slopes are those of the stretch before and of this run.
pub fn Route.push_stretch(edit self, bend: Bend?, run: Run) {
  @angles.push(u32(bend?.angle.units else 0))
  @radii.push(length_code(bend?.radius else 0.0))
  @slopes.push(i32(run.slope.units))
  @lengths.push(length_code(run.length))
}

pub fn Route.push_joint(edit self, place: Place?) {
  if place?.reel is some(price) { @reels.push(Reel { joint: @joints(), price }) }
  if place is some(named) { @names.extend(named.name) }
  @name_ends.push(u64(@names.size))
  @boxes.push(price_code(place?.box))
  @winches.push(price_code(place?.winch))
}

pub inline fn Route.radius(self, stretch: Int) -> F64 { length_from(@radii.get(stretch)) }

pub inline fn Route.run_length(self, stretch: Int) -> F64 { length_from(@lengths.get(stretch)) }

pub fn Route.shape(self, section: Int) -> Shape {
  stretch = section / 2
  slope = Degrees.units(@slopes[stretch])
  if section % 2 == 1 { return :run(Run { length: @run_length(stretch), slope }) }
  if @angles[stretch] == 0 { return :run(Run { length: 0.0, slope }) }

  :bend(Bend {
    angle: Degrees.units(@angles[stretch]),
    radius: @radius(stretch),
    entry: Degrees.units(@slopes[stretch - 1]),
    exit: slope,
  })
}

// The name is UTF-8.
pub inline fn Route.name(self, joint: Int) -> [u8] {
  start = if joint == 0 { 0 } else { Int(@name_ends.get(joint - 1)) }
  @names[start..Int(@name_ends.get(joint))]
}

fn Route.reel(self, joint: Int) -> Price? { @reels.first_where(reel => reel.joint == joint)?.price }

pub fn Route.place(self, joint: Int) -> Place? {
  if @name(joint).is_empty() { return none }
  Place {
    name: @name(joint).utf8_lossy(),
    reel: @reel(joint),
    winch: price_from(@winches.get(joint)),
    box: price_from(@boxes.get(joint)),
  }
}

// Returns none if the equipment isn't allowed at this joint.
pub inline fn Route.price(self, equipment: Equipment, joint: Int) -> Price? {
  if @name(joint).is_empty() { return none }
  match equipment {
    :reel => @reel(joint)
    :winch => price_from(@winches.get(joint))
    :box => price_from(@boxes.get(joint))
  }
}

// The kinds of line that describe a route, in the order of their slots.
pub type Part = place | bend | run

// Records the line of a part that isn't on the line after the part before it.
pub fn Route.mark(edit self, joint: Int, part: Part, line: Int) {
  @marks.push(Mark { slot: 3 * joint + Int(part), line })
}

// Returns the line in the job file of the place at a joint, or of the bend or run after it.
pub fn Route.line(self, joint: Int, part: Part) -> Int {
  wanted = 3 * joint + Int(part)
  mark = @marks[@marks.partition_point(each => each.slot <= wanted) - 1]
  var line = mark.line
  for slot in mark.slot + 1..=wanted {
    line += Int(match Part.all[slot % 3] {
      :place => not @name(slot / 3).is_empty()
      :bend => @angles[slot / 3] != 0
      :run => true
    })
  }

  line
}
