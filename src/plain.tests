// The plain version. It shares no arithmetic with the program: it lays each bend out with vectors,
// and adds up the forces on short lengths of cable, one after another.
import ./job { Bend, Cable, Degrees, Direction, Friction, Job, Money, Run, Shape }

data Vector { x: F64, y: F64, z: F64 }

fn mix(a: Vector, p: F64, b: Vector, q: F64) -> Vector {
  Vector { x: a.x * p + b.x * q, y: a.y * p + b.y * q, z: a.z * p + b.z * q }
}

fn Vector.size(self) -> F64 { (@x * @x + @y * @y + @z * @z).sqrt() }

fn in_radians(degrees: Degrees) -> F64 { F64(degrees.units) * 3.141592653589793 / 180_000.0 }

// A point of the conduit. `curve` points to the bend's center, and its size is 1 / radius.
data Spot { along: Vector, curve: Vector }

// A run, or a short length of a bend.
data Bit { section: Int, length: F64, start: Spot, middle: Spot, end: Spot }

fn Bit.new(section: Int, length: F64, start: Spot, end: Spot) -> Bit {
  scale = 1.0 / mix(start.along, 1.0, end.along, 1.0).size()
  middle = Spot {
    along: mix(start.along, scale, end.along, scale),
    curve: mix(start.curve, scale, end.curve, scale),
  }

  Bit { section, length, start, middle, end }
}

fn heading(slope: F64, compass: F64) -> Vector {
  Vector { x: slope.cos() * compass.cos(), y: slope.cos() * compass.sin(), z: slope.sin() }
}

// Returns the direction in which a bend starts, and the direction from there to its center.
fn axes(bend: Bend) -> (Vector, Vector) {
  (angle, entry, exit) = (in_radians(bend.angle), in_radians(bend.entry), in_radians(bend.exit))
  start = heading(entry, 0.0)
  if bend.angle == 180 { return (start, Vector { x: 0.0, y: 1.0, z: 0.0 }) }

  // The spherical law of cosines gives the change of compass heading. A riser has no heading.
  is_upright = bend.entry.units.abs() == 90_000 or bend.exit.units.abs() == 90_000
  ratio = (angle.cos() - entry.sin() * exit.sin()) / (entry.cos() * exit.cos())
  end = heading(exit, if is_upright { 0.0 } else { ratio.clamp(-1.0, 1.0).acos() })
  (start, mix(end, 1.0 / angle.sin(), start, -angle.cos() / angle.sin()))
}

fn bits_of(shapes: [Shape]) -> List<Bit> {
  var bits = List<Bit>()
  for section, shape in shapes {
    match shape {
      :run(run) => {
        along = heading(in_radians(run.slope), 0.0)
        spot = Spot { along, curve: Vector { x: 0.0, y: 0.0, z: 0.0 } }
        bits.push(Bit(section, run.length, spot, spot))
      }
      :bend(bend) => {
        (start, center) = axes(bend)
        count = bend.angle.units / 1000 + 1
        step = in_radians(bend.angle) / F64(count)
        spots = List.filled_by(count + 1, k => {
          (cos, sin) = ((F64(k) * step).cos(), (F64(k) * step).sin())
          Spot {
            along: mix(start, cos, center, sin),
            curve: mix(start, -sin / bend.radius, center, cos / bend.radius),
          }
        })

        for k in 0..count {
          bits.push(Bit(section, bend.radius * step, spots[k], spots[k + 1]))
        }
      }
    }
  }

  bits
}

// Returns the force with which gravity and the tension together press the cable on the wall.
fn on_wall(spot: Spot, weight: F64, tension: F64) -> Vector {
  across = mix(spot.along, weight * spot.along.z, spot.curve, tension)
  Vector { ..across, z: across.z - weight }
}

// Returns how fast the tension grows with length: the weight that's lifted, plus the friction.
fn growth(spot: Spot, weight: F64, friction: F64, tension: F64) -> F64 {
  weight * spot.along.z + friction * on_wall(spot, weight, tension).size()
}

// The tension at the cable's head, the highest that it has had in this section, and the lowest yet.
data Head { tension: F64, peak: F64, lowest: F64 }

// This is a step of Runge and Kutta's method, which needs the forces to change smoothly. So a bit
// is halved where the cable comes near to leaving the wall, and also where the tension turns
// around, so as to find its peak.
fn Head.pass(edit self, bit: Bit, weight: F64, friction: F64, halvings: Int = 6) {
  half = bit.length / 2.0
  first = growth(bit.start, weight, friction, @tension)
  second = growth(bit.middle, weight, friction, @tension + half * first)
  third = growth(bit.middle, weight, friction, @tension + half * second)
  last = growth(bit.end, weight, friction, @tension + bit.length * third)
  next = @tension + bit.length * (first + 2.0 * (second + third) + last) / 6.0

  (before, after) = (on_wall(bit.start, weight, @tension), on_wall(bit.end, weight, next))
  may_lift = before.size() < 4.0 * mix(after, 1.0, before, -1.0).size()
  if halvings > 0 and (may_lift or first * last < 0.0) {
    @pass(Bit(bit.section, half, bit.start, bit.middle), weight, friction, halvings - 1)
    @pass(Bit(bit.section, half, bit.middle, bit.end), weight, friction, halvings - 1)
  } else {
    (@tension, @peak, @lowest) = (next, max(@peak, next), min(@lowest, next))
  }
}

pub data Tensions { feed: F64, winch: F64, peaks: List<F64>, goes_slack: Bool }

fn march(bits: [Bit], weight: F64, friction: F64, feed: F64) -> Tensions {
  var peaks = List<F64>(), head = Head { tension: feed, peak: feed, lowest: feed }
  for bit in bits {
    if bit.section == peaks.size {
      head.peak = head.tension
      peaks.push(head.peak)
    }

    head.pass(bit, weight, friction)
    peaks[bit.section] = head.peak
  }

  Tensions { feed, winch: head.tension, peaks, goes_slack: head.lowest < 0.0 }
}

// If the cable would go slack, this searches for the least braking that keeps it taut.
pub fn tensions(shapes: [Shape], cable: Cable, friction: F64) -> Tensions {
  bits = bits_of(shapes)
  unbraked = march(bits, cable.weight, friction, cable.back_tension)
  if not unbraked.goes_slack { return unbraked }

  var too_little: F64 = cable.back_tension, enough = cable.weight * bits.sum(bit => bit.length)
  for _ in 0..40 {
    middle = (too_little + enough) / 2.0
    goes_slack = march(bits, cable.weight, friction, middle).goes_slack
    if goes_slack { too_little = middle } else { enough = middle }
  }

  march(bits, cable.weight, friction, enough)
}

// Returns the tensions at each friction, with the least feed that keeps the cable taut at them all.
pub fn taut(shapes: [Shape], cable: Cable, frictions: [Friction]) -> List<Tensions> {
  (bits, feed) = (bits_of(shapes), least_feed(shapes, cable, frictions))
  frictions.map(friction => march(bits, cable.weight, friction, feed))
}

fn least_feed(shapes: [Shape], cable: Cable, frictions: [Friction]) -> F64 {
  feeds = frictions.map(friction => tensions(shapes, cable, friction).feed)
  feeds.max() else panic("a job has a friction")
}

// This is `taut`, but a feed that's more than the back tension is a multiple of the step.
//
// The least error can decide which multiple that is. So a test can ask on each side of
// it, and have what holds the cable multiplied by `leeway` before it's rounded up.
pub fn braked(
  shapes: [Shape],
  cable: Cable,
  frictions: [Friction],
  leeway: F64 = 1.0,
) -> List<Tensions> {
  bits = bits_of(shapes)
  least = least_feed(shapes, Cable { ..cable, back_tension: 0.0 }, frictions)
  needed = leeway * least / (1.0 + 1e-9)  // A feed may be short by a billionth of itself.
  size = F64(cable.brake_step.units) / 10.0
  feed = if needed > cable.back_tension {
    (needed / size).ceil() * size
  } else {
    cable.back_tension
  }

  frictions.map(friction => march(bits, cable.weight, friction, feed))
}

// Returns the largest share of either limit that a pull reaches at any of the frictions.
pub fn braked_load(shapes: [Shape], cable: Cable, frictions: [Friction], leeway: F64 = 1.0) -> F64 {
  largest_share(shapes, cable, braked(shapes, cable, frictions, leeway))
}

// The same, if each friction had only the braking that it needs.
pub fn load(shapes: [Shape], cable: Cable, frictions: [Friction]) -> F64 {
  largest_share(shapes, cable, frictions.map(friction => tensions(shapes, cable, friction)))
}

pub fn largest_share(shapes: [Shape], cable: Cable, rows: [Tensions]) -> F64 {
  var largest = 0.0
  for row in rows {
    for at, peak in row.peaks {
      largest = max(largest, peak / cable.max_tension)
      if shapes[at] is :bend(bend) {
        largest = max(largest, peak / bend.radius / cable.max_sidewall)
      }
    }
  }

  largest
}

// Tries every set of boxes. Returns the least cost, and the fewest boxes at that cost, of the
// setups whose pulls all have a braked load below `allowed`.
pub fn cheapest(job: Job, direction: Direction, allowed: F64) -> (Money, Int)? {
  cheapest_where(
    job,
    direction,
    shapes => braked_load(shapes, job.cable, job.frictions, 1.0 / allowed) < allowed,
  )
}

// The same for any test of a pull. It looks only at the job's route.
pub fn cheapest_where(
  job: Job,
  direction: Direction,
  is_safe: fn([Shape]) -> Bool,
) -> (Money, Int)? {
  var shapes = List.filled_by(2 * job.route.size(), section => job.route.shape(section))
  var places =
    List.filled_by(shapes.size + 1, at => if at % 2 == 0 { job.route.place(at / 2) } else { none })
  if direction is :backward {
    places.reverse()
    shapes = shapes.reversed().map(turned_around)
  }

  reel = try places[0]?.reel
  sites =
    List.filled_by(shapes.size, joint => joint).filter(joint => places[joint]?.box is not none)
  var passes = Map<(Int, Int), Bool>(), best: (Money, Int)? = none
  for mask in 0..1 << sites.size {
    var stops = List<Int>()
    for bit, joint in sites {
      if ((mask >> bit) & 1) == 1 { stops.push(joint) }
    }

    stops.push(shapes.size)
    var cost: Money = reel, start = 0, is_good = true
    for stop in stops {
      if places[stop]?.winch is some(price) { cost += price } else { is_good = false }
      if places[stop]?.box is some(price) { cost += price }
      if not passes.has((start, stop)) { passes[(start, stop)] = is_safe(shapes[start..stop]) }

      if passes.get((start, stop)) == false { is_good = false }
      start = stop
    }

    if best is some(held) and held <= (cost, stops.size - 1) { continue }
    if is_good { best = (cost, stops.size - 1) }
  }

  best
}

fn turned_around(shape: Shape) -> Shape {
  match shape {
    :run(run) => :run(Run { length: run.length, slope: -run.slope })
    :bend(bend) => :bend(Bend { ..bend, entry: -bend.exit, exit: -bend.entry })
  }
}

// A metric job's settings for several conductors, as they're written. Diameters are whole mm.
pub data Bundle {
  count: Int,
  is_twisted: Bool,
  diameter: Int,
  conduit: Int,
  ground_diameter: Int,  // This and its weight are 0 if there's no ground.
  ground_weight: F64,
  weight: F64,
  max_tension: F64,
  max_sidewall: F64,
  max_pull: F64?,
  back_tension: F64,
  frictions: List<F64>,
}

pub fn Bundle.is_too_full(self) -> Bool {
  wires = if @ground_diameter > 0 { @count + 1 } else { @count }
  percent = if wires > 2 { 40 } else if wires == 2 { 31 } else { 53 }
  100 * (@count * @diameter.pow(2) + @ground_diameter.pow(2)) > percent * @conduit.pow(2)
}

pub fn Bundle.can_jam(self) -> Bool {
  @count == 3 and not @is_twisted and 14 * @diameter <= 5 * @conduit <= 16 * @diameter
}

// Returns the weight correction, the crushing share and the load bearers.
fn Bundle.factors(self) -> (F64, F64, F64) {
  squared = (F64(@diameter) / F64(@conduit - @diameter)).powi(2)
  if @count == 1 { return (1.0, 1.0, 1.0) }
  if @count == 4 { return (1.0 + 2.0 * squared, 0.5 + squared, 3.0) }
  if @count == 3 and not @is_twisted {
    return (1.0 + squared / 0.75, (1.0 + 4.0 * squared) / 3.0, 2.0)
  }

  correction = (1.0 - squared).pow(-0.5)
  (correction, 0.5 * correction, F64(@count))
}

pub fn Bundle.bearers(self) -> F64 { @factors().2 }

// The highest tension in a pull, and the hardest that one conductor is crushed in it.
pub data Worst { tension: F64, sidewall: F64 }

pub fn Bundle.worst(self, shapes: [Shape]) -> Worst {
  (correction, share, _) = @factors()
  weight = 9.80665 * (@ground_weight + @weight * F64(@count))
  whole = Cable { weight, max_tension: 1.0, max_sidewall: 1.0, back_tension: @back_tension }
  var worst = Worst { tension: 0.0, sidewall: 0.0 }
  for row in braked(shapes, whole, @frictions.map(friction => correction * friction)) {
    for at, peak in row.peaks {
      worst.tension = max(worst.tension, peak)
      if shapes[at] is :bend(bend) {
        worst.sidewall = max(worst.sidewall, share * peak / bend.radius)
      }
    }
  }

  worst
}

// Returns the largest share of any limit that a pull reaches, with its brake set.
pub fn Bundle.load(self, shapes: [Shape]) -> F64 {
  worst = @worst(shapes)
  on_gear = worst.tension / (@max_pull else F64.infinity())
  max(on_gear, max(worst.tension / @bearers() / @max_tension, worst.sidewall / @max_sidewall))
}
