// The conduit and its places, packed into a column for each kind of number.
//
// A route is a row of stretches. A stretch is a bend and the run after it, and a place can only be
// at a joint between two stretches. Stretch n lies between joints n and n + 1. Its bend is section
// 2n, and its run is section 2n + 1. Where the job has no bend, or has a place straight after one,
// the missing section counts as a run of no length.
import masks
import ./column { Column }
import ./job { Bend, Degrees, Direction, Equipment, Money, Place, Price, Run, Shape, radians }
import ./physics { Section, section_of, straight }

// This many stretches decide two things. With fewer, starting a thread takes longer than it saves.
// And if the scouts get stuck after fewer, the search marches exactly before it gives up. So "No
// setup passes" is proved for any shorter route (`plan.make`), and README.md gives this figure.
pub const long_route = 2000

// This is how the highest price is kept.
const top_code = 100_000_000_001

pub data Reel { joint: Int, price: Price }

// Joint n's place, bend and run are slots 3n, 3n + 1 and 3n + 2. Each slot that's in use is on the
// line after the one before it, unless it has a mark.
data Mark { slot: Int, line: Int }

pub type Route {
  // By stretch. Angles and slopes are in thousandths of a degree, and an angle of 0 is no bend.
  pub readonly angles: List<u32> = [],
  pub readonly slopes: List<i32> = [],
  radii: Column = Column(),
  lengths: Column = Column(),
  // By joint. One that has no place has an empty name.
  names: List<u8> = [],
  name_ends: Column = Column(),
  boxes: Column = Column(),
  winches: Column = Column(),
  pub readonly reels: List<Reel> = [],
  marks: List<Mark> = [],
}
  claim @slopes.size == @angles.size, @radii.size() == @angles.size, @lengths.size() == @angles.size
  claim @winches.size() == @boxes.size()
  claim every reel in @reels { reel.joint < @boxes.size() }
  claim every joint in 0..@boxes.size() {
    @boxes.value(joint) <= top_code and @winches.value(joint) <= top_code
  }

pub fn Route.new() -> Route { Route {} }

// Returns the number of stretches.
pub inline fn Route.size(self) -> Size { @angles.size }

pub inline fn Route.joints(self) -> Size { @boxes.size() }

// The claims read the columns by `section` and `cents`, and never as the code does.
pub spec fn Route.section(self, at: Int) -> Section {
  stretch = at / 2
  (angle, slope) = (Int(@angles.get(stretch) else 0), Int(@slopes.get(stretch) else 0))
  if at % 2 == 1 {
    return straight(stored_length(@lengths.value(stretch)), slope)
  }

  if angle == 0 { return straight(0.0, slope) }
  entry = Int(@slopes.get(stretch - 1) else 0)
  Section { angle, size: stored_length(@radii.value(stretch)), entry, exit: slope }
}

pub spec fn stored_length(code: Int) -> F64 {
  bits = u64.of(code) else 0
  if bits < 1 << 32 { F64(bits) / 1000.0 } else { -F64.from_bits(bits) }
}

// The price in cents, or none if the equipment isn't allowed at this joint.
pub spec fn Route.cents(self, equipment: Equipment, joint: Int) -> Int? {
  match equipment {
    :reel => @reels.first_where(reel => reel.joint == joint)?.price.units
    :winch => if @winches.value(joint) > 0 { @winches.value(joint) - 1 } else { none }
    :box => if @boxes.value(joint) > 0 { @boxes.value(joint) - 1 } else { none }
  }
}

// What a box and a winch cost at a joint, or none unless both are allowed there.
pub spec fn Route.cents_to_stop(self, joint: Int) -> Int? {
  claim if result is some(cents) { 0 <= cents < 1 << 38 }

  (try @cents(:box, joint)) + (try @cents(:winch, joint))
}

// Every section and every price of the other route is in the same place in this one.
pub spec fn Route.starts_with(self, first: Route) -> Bool {
  first.size() <= @size()
    and first.joints() <= @joints()
    and (every at in 0..2 * first.size() { identical(@section(at), first.section(at)) })
    and every joint in 0..first.joints() { @has_prices_of(joint, first, joint) }
}

pub spec fn Route.has_prices_of(self, joint: Int, other: Route, other_joint: Int) -> Bool {
  @cents(:reel, joint) == other.cents(:reel, other_joint)
    and @cents(:winch, joint) == other.cents(:winch, other_joint)
    and @cents(:box, joint) == other.cents(:box, other_joint)
}

// With no place, nothing is allowed.
pub spec fn Route.has_place(self, joint: Int, place: Place?) -> Bool {
  @cents(:reel, joint) == place?.reel?.units
    and @cents(:winch, joint) == place?.winch?.units
    and @cents(:box, joint) == place?.box?.units
}

pub spec fn Route.has_codes(self, joint: Int, box: Int, winch: Int) -> Bool {
  @cents(:reel, joint) is none and @boxes.value(joint) == box and @winches.value(joint) == winch
}

// An angle of 0 is no bend. A bend leads from the slope of the stretch before to that of this run.
pub spec fn Route.has_stretch(
  self,
  stretch: Int,
  angle: u32,
  radius: F64,
  slope: i32,
  length: F64,
) -> Bool {
  entry = @section(2 * stretch - 1).exit
  identical(@section(2 * stretch + 1), straight(length, slope))
    and if angle == 0 {
      identical(@section(2 * stretch), straight(0.0, slope))
    } else {
      bend = @section(2 * stretch)
      bend.angle == angle
        and identical(bend.size, radius)
        and bend.exit == slope
        and (stretch == 0 or bend.entry == entry)
    }
}

// A length is kept in thousandths if that loses nothing, and otherwise as its negative's bits.
pub fn length_code(length: F64) -> u64 {
  claim if length >= 0.0 { identical(stored_length(result), length.abs()) }

  thousandths = (length * 1000.0).round().to_int(0, u32.max_value())
  if thousandths is some(n) and F64(n) / 1000.0 == length { u64(n) } else { (-length).bits() }
}

pub inline fn length_from(code: u64) -> F64 {
  claim identical(result, stored_length(code))

  if (code >> 32) == 0 { F64(u32(code)) / 1000.0 } else { -F64.from_bits(code) }
}

// A price is kept as its cents plus 1, and 0 stands for none.
fn price_code(price: Price?) -> u64 {
  if price is some(money) { u64(money.units + 1) } else { 0 }
}

inline fn price_from(code: u64) -> Price? {
  if code == 0 { none } else { Price(Money.units(Int(code) - 1)) }
}

// The bend's slopes are those of the stretch before and of this run.
pub fn Route.push_stretch(edit self, bend: Bend?, run: Run) {
  claim @starts_with(old self) and @size() == old @size() + 1 and @joints() == old @joints()
  claim @has_stretch(
    old @size(),
    u32(bend?.angle.units else 0),
    bend?.radius else 0.0,
    i32(run.slope.units),
    run.length.abs(),
  )

  radius = length_code(bend?.radius else 0.0)
  @push_coded_stretch(bend?.angle.units else 0, radius, run.slope.units, length_code(run.length))
}

pub inline fn Route.push_coded_stretch(
  edit self,
  angle: Int,
  radius: u64,
  slope: Int,
  length: u64,
) {
  claim @starts_with(old self) and @size() == old @size() + 1 and @joints() == old @joints()
  claim @has_stretch(
    old @size(),
    u32(angle),
    stored_length(radius),
    i32(slope),
    stored_length(length),
  )

  @angles.push(u32(angle))
  @radii.push(radius)
  @slopes.push(i32(slope))
  @lengths.push(length)
}

pub fn Route.push_joint(edit self, place: Place?) {
  claim @starts_with(old self) and @joints() == old @joints() + 1 and @size() == old @size()
  claim @has_place(old @joints(), place)

  @push_coded_joint(place?.name[..] else "", price_code(place?.box), price_code(place?.winch))
  if place?.reel is some(price) { @reels.push(Reel { joint: @joints() - 1, price }) }
}

pub inline fn Route.push_coded_joint(edit self, name: [u8], box: u64, winch: u64) {
  require box <= top_code, winch <= top_code

  claim @starts_with(old self) and @joints() == old @joints() + 1 and @size() == old @size()
  claim @has_codes(old @joints(), box, winch)

  @names.extend(name)
  @name_ends.push(u64(@names.size))
  @boxes.push(box)
  @winches.push(winch)
}

pub const stretches_at_once = 16

// A few stretches and the joints before them, coded in 32 bits. The names' ends count from the
// first.
pub data CodedStretches {
  angles: [u32; stretches_at_once],
  radii: [u32; stretches_at_once],
  slopes: [i32; stretches_at_once],
  lengths: [u32; stretches_at_once],
  name_ends: [u32; stretches_at_once],
  boxes: [u32; stretches_at_once],
  winches: [u32; stretches_at_once],
}

pub inline fn Route.push_coded_stretches(
  edit self,
  coded: CodedStretches,
  count: Size,
  names: [u8],
) {
  require count <= stretches_at_once

  claim @starts_with(old self)
  claim @size() == old @size() + count and @joints() == old @joints() + count
  claim every k in 0..count {
    @has_codes(old @joints() + k, coded.boxes[k], coded.winches[k])
  }

  claim every k in 0..count {
    (radius, length) = (stored_length(coded.radii[k]), stored_length(coded.lengths[k]))
    @has_stretch(old @size() + k, coded.angles[k], radius, coded.slopes[k], length)
  }

  @angles.extend(coded.angles[..count])
  @radii.extend(coded.radii[..count])
  @slopes.extend(coded.slopes[..count])
  @lengths.extend(coded.lengths[..count])
  @name_ends.extend(coded.name_ends[..count], u64(@names.size))
  @names.extend(names)
  @boxes.extend(coded.boxes[..count])
  @winches.extend(coded.winches[..count])
}

// Makes room for this many more stretches and joints.
pub fn Route.reserve(edit self, more: Size) {
  @angles.reserve_exact(more)
  @slopes.reserve_exact(more)
  @radii.reserve(more)
  @lengths.reserve(more)
  @names.reserve_exact(8 * more)
  @name_ends.reserve(more)
  @boxes.reserve(more)
  @winches.reserve(more)
}

// Adds a route that has no reels, and that comes after this many lines.
pub fn Route.append(edit self, more: Route, lines: Int) {
  require @joints() == @size(), more.reels.is_empty()

  claim @starts_with(old self)
  claim @size() == old @size() + more.size() and @joints() == old @joints() + more.joints()
  claim every joint in 0..more.joints() { @has_prices_of(old @size() + joint, more, joint) }

  // If `more` starts with a bend, that's entered at this route's last slope.
  claim every at in 0..2 * more.size() {
    added = @section(2 * old @size() + at)
    identical(
      if at == 0 { Section { ..added, entry: more.section(0).entry } } else { added },
      more.section(at),
    )
  }

  for mark in more.marks {
    @marks.push(Mark { slot: 3 * @size() + mark.slot, line: lines + mark.line })
  }

  @angles.extend(more.angles)
  @slopes.extend(more.slopes)
  @radii.append(more.radii)
  @lengths.append(more.lengths)
  @name_ends.append(more.name_ends, u64(@names.size))
  @names.extend(more.names)
  @boxes.append(more.boxes)
  @winches.append(more.winches)
}

pub inline fn Route.radius(self, stretch: Int) -> F64 { length_from(@radii.get(stretch)) }

pub inline fn Route.run_length(self, stretch: Int) -> F64 { length_from(@lengths.get(stretch)) }

pub inline fn Route.shape(self, section: Int) -> Shape {
  claim if section >= 0 { identical(section_of(result), @section(section)) }

  stretch = section / 2
  slope = Degrees.units(@slopes[stretch])
  if section % 2 == 1 { return :run(Run { length: @run_length(stretch), slope }) }
  if @angles[stretch] == 0 { return :run(Run { length: 0.0, slope }) }

  :bend(Bend {
    angle: Degrees.units(@angles[stretch]),
    radius: @radius(stretch),
    entry: Degrees.units(@slopes[stretch - 1]),
    exit: slope,
  })
}

// Returns the length of the sections `start..end`, added up in that order.
pub simd fn Route.length(self, start: Size, end: Size) -> F64 {
  if start >= end { return 0.0 }
  var total = if start % 2 == 1 { @run_length(start / 2) } else { 0.0 }, stretch = (start + 1) / 2

  // Only the additions have to be done one at a time.
  while stretch < end / 2 and stretch + 8 <= @size() {
    radii = @radii.small(stretch, 8) else break
    lengths = @lengths.small(stretch, 8) else break
    (angles, count) = (@angles[stretch..stretch + 8], min(end / 2 - stretch, 8))
    var bends = [0.0; 8], runs = [0.0; 8]
    for k in 0..8 {
      bend = F64(radii[k]) / 1000.0 * (F64(angles[k]) / 1000.0).to_radians()
      run = F64(lengths[k]) / 1000.0
      (bends[k], runs[k]) = (if k < count { bend } else { 0.0 }, if k < count { run } else { 0.0 })
    }

    for k in 0..8 { total = total + bends[k] + runs[k] }
    stretch += count
  }

  for rest in stretch..end / 2 { total = total + @bend_length(rest) + @run_length(rest) }
  if end % 2 == 1 { total + @bend_length(end / 2) } else { total }
}

fn Route.bend_length(self, stretch: Int) -> F64 {
  @radius(stretch) * radians(Degrees.units(@angles[stretch]))
}

// The name is UTF-8.
pub inline fn Route.name(self, joint: Int) -> [u8] {
  start = if joint == 0 { 0 } else { Int(@name_ends.get(joint - 1)) }
  @names[start..Int(@name_ends.get(joint))]
}

// Calls `visit` with each place's name, and with its first 8 bytes as a number.
pub inline fn Route.each_name(self, visit: fn([u8], u64)) {
  var start = 0
  for joint in 0..@name_ends.size() {
    end = Int(@name_ends.get(joint))
    if end == start { continue }
    name = @names[start..end]
    eight = @names.le64(start) else name.load_le64_padded()
    visit(name, eight & (u64.max_value() >> (64 - 8 * min(name.size, 8))))
    start = end
  }
}

fn Route.reel(self, joint: Int) -> Price? { @reels.first_where(reel => reel.joint == joint)?.price }

pub fn Route.place(self, joint: Int) -> Place? {
  claim if result is some(place) { @has_place(joint, place) }

  if @name(joint).is_empty() { return none }
  Place {
    name: @name(joint).utf8_lossy(),
    reel: @reel(joint),
    winch: price_from(@winches.get(joint)),
    box: price_from(@boxes.get(joint)),
  }
}

// Returns none if the equipment isn't allowed at this joint.
pub inline fn Route.price(self, equipment: Equipment, joint: Int) -> Price? {
  claim result?.units == @cents(equipment, joint)

  match equipment {
    :reel => @reel(joint)
    :winch => price_from(@winches.get(joint))
    :box => price_from(@boxes.get(joint))
  }
}

// Returns the price of a box and a winch in cents. A pull can only stop partway where both are
// allowed.
pub inline fn Route.stop_cents(self, joint: Int) -> Int? {
  claim result == @cents_to_stop(joint)

  (box, winch) = (@boxes.get(joint), @winches.get(joint))
  if (box == 0) | (winch == 0) { none } else { Int(box + winch - 2) }
}

pub spec fn Route.has_stop_prices(
  self,
  direction: Direction,
  passed: Int,
  prices: [Int; 16],
  count: Int,
) -> Bool {
  every k in 0..min(min(count, 16), @size() - passed) {
    joint = if direction is :forward { passed + k } else { @size() - passed - k }
    if @cents_to_stop(joint) is some(cents) { prices[k] == cents }
  }
}

// Returns `stop_cents` for the 16 joints from the one after `passed` stretches. It may be anything
// where there's no stop.
pub inline fn Route.stop_prices(self, direction: Direction, passed: Size) -> [Int; 16] {
  claim @has_stop_prices(direction, passed, result, 16)

  var cents = [0; 16]
  start = if direction is :forward { passed } else { @size() - passed - 15 }
  if passed + 15 <= @size()
      and @boxes.small(start, 16) is some(boxes)
      and @winches.small(start, 16) is some(winches) {
    if direction is :forward {
      for k in 0..16 { cents[k] = Int(boxes[k]) + Int(winches[k]) - 2 }
    } else {
      for k in 0..16 { cents[k] = Int(boxes[15 - k]) + Int(winches[15 - k]) - 2 }
    }

    return cents
  }

  @each_stop_price(direction, passed)
}

fn Route.each_stop_price(self, direction: Direction, passed: Size) -> [Int; 16] {
  claim @has_stop_prices(direction, passed, result, 16)

  var cents = [0; 16]
  for k in 0..min(16, @size() - passed) {
    cents[k] =
      @stop_cents(if direction is :forward { passed + k } else { @size() - passed - k }) else 0
  }

  cents
}

pub const sketch_size = 16

// A few stretches in single precision, as a cable meets them. Those beyond the route are all zeros.
pub data Sketch {
  angles: [F32; sketch_size],
  radii: [F32; sketch_size],
  entries: [F32; sketch_size],  // These two are the slopes on either side of the bend.
  exits: [F32; sketch_size],
  lengths: [F32; sketch_size],
  stops: u16,  // This has a bit for each stretch at which a pull can start.
}

// Returns the stretches that come after `passed` others.
pub inline fn Route.sketch(self, direction: Direction, passed: Size) -> Sketch {
  if not 0 < passed < @size() - sketch_size { return @sketch_each(direction, passed) }
  is_forward = direction is :forward
  start = if is_forward { passed } else { @size() - passed - sketch_size }
  feed = start + Int(not is_forward)
  radii = @radii.small(start, sketch_size) else return @sketch_each(direction, passed)
  lengths = @lengths.small(start, sketch_size) else return @sketch_each(direction, passed)
  boxes = @boxes.small(feed, sketch_size) else return @sketch_each(direction, passed)
  winches = @winches.small(feed, sketch_size) else return @sketch_each(direction, passed)
  (angles, slopes) = (@angles[start..start + sketch_size], @slopes[start - 1..start + sketch_size])
  ahead = Sketch {
    angles: row(k => F32(angles[k])),
    radii: row(k => F32(radii[k]) * 0.001),
    entries: row(k => F32(slopes[k])),
    exits: row(k => F32(slopes[k + 1])),
    lengths: row(k => F32(lengths[k]) * 0.001),
    stops: masks.bitmask_x16(k => (boxes[k] != 0) & (winches[k] != 0)),
  }

  if is_forward { return ahead }
  Sketch {
    angles: row(k => ahead.angles[15 - k]),
    radii: row(k => ahead.radii[15 - k]),
    entries: row(k => -ahead.exits[15 - k]),
    exits: row(k => -ahead.entries[15 - k]),
    lengths: row(k => ahead.lengths[15 - k]),
    stops: ahead.stops.reverse_bits(),
  }
}

inline fn row(item: fn(masks.Lane16) -> F32) -> [F32; sketch_size] {
  var items = [F32(0); sketch_size]
  for k in 0..sketch_size { items[k] = item(k) }
  items
}

// This does the same at the route's ends, and where a number has more than 32 bits.
fn Route.sketch_each(self, direction: Direction, passed: Size) -> Sketch {
  blank = [F32(0); sketch_size]
  var sketch = Sketch {
    angles: blank,
    radii: blank,
    entries: blank,
    exits: blank,
    lengths: blank,
    stops: 0,
  }

  is_forward = direction is :forward
  for k in 0..min(sketch_size, @size() - passed) {
    stretch = if is_forward { passed + k } else { @size() - 1 - passed - k }
    (before, after) = (F32(@slopes[max(stretch - 1, 0)]), F32(@slopes[stretch]))
    sketch.angles[k] = F32(@angles[stretch])
    sketch.radii[k] = F32(@radius(stretch))
    (sketch.entries[k], sketch.exits[k]) = if is_forward {
      (before, after)
    } else {
      (-after, -before)
    }

    sketch.lengths[k] = F32(@run_length(stretch))
    if passed + k == 0 or @stop_cents(stretch + Int(not is_forward)) is not none {
      sketch.stops |= u16(1) << k
    }
  }

  sketch
}

// The kinds of line that describe a route, in the order of their slots.
pub type Part = place | bend | run

// Records the line of a part that isn't on the line after the part before it.
pub fn Route.mark(edit self, joint: Int, part: Part, line: Int) {
  claim @starts_with(old self) and (old self).starts_with(self)

  @marks.push(Mark { slot: 3 * joint + Int(part), line })
}

// Returns the line in the job file of the place at a joint, or of the bend or run after it.
pub fn Route.line(self, joint: Int, part: Part) -> Int {
  wanted = 3 * joint + Int(part)
  mark = @marks[@marks.partition_point(each => each.slot <= wanted) - 1]
  var line = mark.line
  for slot in mark.slot + 1..=wanted {
    line += Int(match Part.all[slot % 3] {
      :place => not @name(slot / 3).is_empty()
      :bend => @angles[slot / 3] != 0
      :run => true
    })
  }

  line
}
