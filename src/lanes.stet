// Marches many setups along the route side by side, with three lanes for each setup.
//
// Two lanes hold the range of tensions that its cable could have at this point. `low` is what it
// has with no more braking than keeps it taut. `high` is what it would have if it were braked as
// hard as the limits behind it allow. The setup fails if `low` rises to a limit, or if `high` falls
// to zero, when the cable would hang from somewhere that can't bear it.
//
// Both grow with the friction. So `low` marches at the highest friction and `high` at the lowest,
// and a setup that passes at those passes at all that lie between.
//
// That leaves out what one friction's brake does at another. So `slick` is the tension at the
// lowest friction with no brake. Once that has gone below zero, the cable can run away, and the
// setup may fare worse than its lanes say. brake.stet then tells how much worse. The sheet works
// from the other end, but where `slick` only just stays taut, dial.stet's billionth covers that.
part proofs/lanes

import ./brake
import ./clearance { Lane, Rig, fresh_lane, whole_course }
import ./eight { Eight, has, take_first }
import ./forces { Arc, Grip, Slice, run_gain }
import ./job { Cable, Direction, Friction, Job, Money, Shape }
import ./physics { Section, section_of, slice_angle }
import ./setup { Pull, course }

const width = 8

// Lanes stop at this share of a limit. The sheet works out braking from the other end, and this
// covers the difference in rounding unless one limit is some billionth of a tension elsewhere.
pub const margin = 0.999_999

const failed = F64.infinity()
const ran_away = F64.nan()  // No later section can change this.

// What decides between passing setups, most important first. Less is better. `strain` is the
// largest share of a limit that the cable reaches.
pub data Rank { cost: Money, boxes: Int, strain: F64 }

pub fn Rank.beats(self, other: Rank) -> Bool {
  (@cost, @boxes, @strain) < (other.cost, other.boxes, other.strain)
}

type Row = [F64; width]
data Bill { cents: [Int; width], boxes: [Int; width] }
data Band { low: Row, high: Row, slick: Row }

// Setups are numbered as they're added, and are kept in groups of `width`.
pub type Lanes {
  cable: Cable,
  slickest: Friction,
  roughest: Friction,
  bands: List<Band> = [],        // By group.
  bills: List<Bill> = [],        // By group.
  strains: List<Row> = [],       // By group. A spare lane counts as one that has failed.
  pub readonly first: Size = 0,  // The setups before this one have failed, and have been dropped.
  pub readonly count: Size = 0,
}
  claim @bands.size == @strains.size and @bills.size == @strains.size and @first % width == 0

pub spec fn Lanes.rig(self) -> Rig {
  Rig { cable: @cable, slickest: @slickest, roughest: @roughest }
}

pub spec fn Lanes.lane(self, setup: Int) -> Lane { lane_in(@bands, @strains, setup - @first) }

pub spec fn Lanes.cents(self, setup: Int) -> Int { cents_in(@bills, setup - @first) }

// Unless this lane has failed, the setup has it, and has this cost.
pub spec fn Lanes.carries(self, setup: Int, lane: Lane, cents: Int) -> Bool {
  if lane.is_alive { identical(@lane(setup), lane) and @cents(setup) == cents }
}

pub fn Lanes.new(cable: Cable, frictions: [Friction]) -> Lanes {
  claim result.count == 0
  claim identical(result.rig(), Rig {
    cable,
    slickest: frictions.min() else 0.0,
    roughest: frictions.max() else 0.0,
  })

  (some(slickest), some(roughest)) =
    (frictions.min(), frictions.max()) else panic("a job has a friction")
  Lanes { cable, slickest, roughest }
}

// Adds a setup whose latest pull starts here. The strain is that of its earlier pulls.
pub fn Lanes.add(edit self, rank: Rank) {
  require @first <= @count

  claim @count == old @count + 1 and identical(@rig(), (old self).rig())
  claim if rank.strain < failed { @carries(old @count, fresh_lane(@cable), rank.cost.units) }
  claim every setup in 0..old @count {
    @carries(setup, (old self).lane(setup), (old self).cents(setup))
  }

  (group, lane) = ((@count - @first) / width, @count % width)
  if group == @strains.size {
    @bills.push(Bill { cents: [0; width], boxes: [0; width] })
    @strains.push([failed; width])
    @bands.push(Band { low: [0.0; width], high: [0.0; width], slick: [0.0; width] })
  }

  @bills[group].cents[lane] = rank.cost.units
  @bills[group].boxes[lane] = rank.boxes
  ceiling = @cable.max_tension * margin
  share = if @cable.back_tension < ceiling {
    @cable.back_tension / @cable.max_tension
  } else {
    failed
  }

  prove if rank.strain < failed and @cable.back_tension < ceiling {
    max(rank.strain, share) < failed
  }

  @strains[group][lane] = max(rank.strain, share)
  @bands[group].low[lane] = @cable.back_tension
  @bands[group].high[lane] = ceiling
  @bands[group].slick[lane] = @cable.back_tension
  @count += 1
}

// Returns the number and the rank of the best setup that hasn't failed, and the oldest in a tie.
pub fn Lanes.leader(self) -> (Int, Rank)? {
  claim if result is some((_, rank)) { rank.strain < failed }
  claim every setup in 0..@count {
    if @lane(setup).is_alive {
      result is some((_, rank)) and rank.cost.units <= @cents(setup)
    }
  }

  (at, rank) = try best_lane(@bills, @strains)
  (@first + at, rank)
}

// Counts a setup as one that has failed.
pub fn Lanes.give_up(edit self, setup: Int) {
  claim @count == old @count and identical(@rig(), (old self).rig())
  claim every other in 0..@count {
    if other != setup {
      @carries(other, (old self).lane(other), (old self).cents(other))
    }
  }

  @strains[(setup - @first) / width][(setup - @first) % width] = failed
}

// Whether the latest pull of a setup that hasn't failed needs its brake, or all but does.
pub fn Lanes.can_run_away(self, setup: Int) -> Bool {
  claim if @lane(setup).is_alive { result == @lane(setup).can_run_away() }

  @bands[(setup - @first) / width].slick[(setup - @first) % width].is_nan()
}

// Counts a strain that the setup's lanes don't show.
pub fn Lanes.add_strain(edit self, setup: Int, strain: F64) {
  proved require strain < failed
  claim @count == old @count and identical(@rig(), (old self).rig())
  claim every other in 0..@count {
    @carries(other, (old self).lane(other), (old self).cents(other))
  }

  edit known = @strains[(setup - @first) / width][(setup - @first) % width]
  known = max(known, strain)
}

// Takes every lane through one section, and returns whether any setup is left.
pub fn Lanes.march(edit self, shape: Shape) -> Bool {
  spec section = section_of(shape)
  spec rig = (old self).rig()
  claim @count == old @count and identical(@rig(), rig)
  claim every setup in 0..@count {
    next = (old self).lane(setup).after(section, rig)
    @carries(setup, next, (old self).cents(setup)) and (result or not next.is_alive)
  }

  match shape {
    :run(run) => {
      gains = (run_gain(run, @cable, @roughest), run_gain(run, @cable, @slickest))
      march_run(edit @bands, edit @strains, gains, Limit(@cable.max_tension))
    }
    :bend(bend) => {
      arc = Arc(bend, @cable)
      limit = Limit(min(@cable.max_tension, @cable.max_sidewall * bend.radius))

      // A falling bend can be tightest at its entry, which a run of no length tests.
      march_run(edit @bands, edit @strains, (0.0, 0.0), limit)
      grips = (arc.grip(@roughest), arc.grip(@slickest))
      march_bend(
        edit @bands,
        edit @strains,
        proof_only(Marching { bend: section, rig, bands: old @bands, strains: old @strains }),
        arc.slices,
        grips,
        limit,
      )
    }
  }

  prove every at in 0..width * @strains.size {
    is_at(@bands, @strains, at, lane_in(old @bands, old @strains, at).after(section, rig))
  } by {
    unfold lane_in(old @bands, old @strains, at).after(section, rig)
  }

  // The oldest setups have the longest pulls, so failures gather at the front.
  spent = @strains.find_where(row => row.any(strain => strain != failed)) else return false
  prove every at in 0..width * spent { not lane_in(@bands, @strains, at).is_alive }
  if spent > 0 {
    @bills.remove_range(0, spent)
    @strains.remove_range(0, spent)
    @bands.remove_range(0, spent)
    @first += spent * width
  }

  true
}

// The same for a section of the job, unless it only stands in for a bend that isn't there. Even a
// run of no length can change a strain's last bit, and so decide a tie.
pub fn Lanes.march_section(edit self, job: Job, section: Int, direction: Direction) -> Bool {
  spec sections = whole_course(job, direction)
  spec rig = (old self).rig()
  spec passed = if direction is :forward { section } else { sections.size - 1 - section }
  require 0 <= section < 2 * job.route.size()

  claim @count == old @count and identical(@rig(), rig)
  claim every setup in 0..@count {
    next = (old self).lane(setup).across(sections, direction, rig, passed)
    @carries(setup, next, (old self).cents(setup)) and (result or not next.is_alive)
  }

  proof unfold course(job, Pull.whole(job, direction))
  if section % 2 == 0 and job.route.angles[section / 2] == 0 { return true }
  @march(job.route.shape(section).facing(direction))
}

// Marches a single pull, a stretch at a time.
pub type Probe { lanes: Lanes, whole: Pull, start: Size, passed: Size }

// The pull starts after `passed` stretches.
pub fn Probe.new(job: Job, direction: Direction, passed: Size) -> Probe {
  (slickest, roughest) = job.friction_range()
  var lanes = Lanes(job.cable, [slickest, roughest])
  lanes.add(Rank { cost: 0, boxes: 0, strain: 0.0 })
  Probe { lanes, whole: Pull.whole(job, direction), start: passed, passed }
}

// Returns the pull's strain after one more stretch, or none if it fails there or the route has
// ended.
pub fn Probe.advance(edit self, job: Job) -> F64? {
  if @passed == @whole.end { return none }
  for passed in 2 * @passed..2 * @passed + 2 {
    if not @lanes.march_section(job, @whole.section(passed), @whole.direction) { return none }
  }

  @passed += 1
  if @lanes.can_run_away(0) {
    @lanes.add_strain(0, try brake.strain(job, @whole.direction, @start, 2 * @passed))
  }

  @lanes.strains[0][0]
}

// Most groups have nothing as cheap as the best so far, and one vector test passes over them.
simd fn best_lane(bills: [Bill], strains: [Row]) -> (Int, Rank)? {
  require bills.size == strains.size

  claim if result is some((_, rank)) { rank.strain < failed }
  claim every at in 0..width * strains.size {
    if strains[at / width][at % width] < failed {
      result is some((_, rank)) and rank.cost.units <= cents_in(bills, at)
    }
  }

  most = Int.max_value()
  var best_at = 0, best = Rank { cost: Money.units(most), boxes: most, strain: failed }
  for group in 0..bills.size {
    invariant best.strain < failed
      or identical(best, Rank { cost: Money.units(most), boxes: most, strain: failed })

    bill = bills[group]
    row = strains[group]
    var contenders: Eight = contenders_in(bill, row, best.cost.units)
    while contenders != 0 {
      invariant every at in 0..width * group { is_no_dearer(best, bills, strains, at) }
      invariant every k in 0..width {
        if has(contenders, k) {
          row[k] < failed
        } else {
          is_no_dearer(best, bills, strains, width * group + k)
        }
      }

      k = take_first(edit contenders)
      rank = Rank {
        cost: Money.units(bills[group].cents[k]),
        boxes: bills[group].boxes[k],
        strain: strains[group][k],
      }

      if rank.beats(best) { (best_at, best) = (group * width + k, rank) }
    }
  }

  if best.strain == failed { none } else { (best_at, best) }
}

inline fn contenders_in(bill: Bill, strains: Row, cents: Int) -> Eight {
  claim every k in 0..width {
    has(result, k) == (strains[k] < failed and bill.cents[k] <= cents)
  }

  var set: u64 = 0
  for k in 0..width {
    set |= if (strains[k] < failed) & (bill.cents[k] <= cents) { u64(1) << k } else { 0 }
  }

  set
}

type Limit { tension: F64, ceiling: F64, reciprocal: F64 }
  claim identical(@ceiling, @tension * margin) and @ceiling <= 4e9 and 0.0 <= @reciprocal <= 1e8

fn Limit.new(tension: F64) -> Limit {
  proved require 1e-7 <= tension <= 4e9
  claim identical(result.tension, tension)

  Limit { tension, ceiling: tension * margin, reciprocal: 1.0 / tension }
}

simd fn march_run(edit bands: [Band], edit strains: [Row], gains: (F64, F64), limit: Limit) {
  require bands.size == strains.size

  claim every at in 0..width * bands.size {
    is_at(bands, strains, at, gaining(lane_in(old bands, old strains, at), gains, limit.tension))
  }

  for group in 0..bands.size {
    var band = bands[group], strain = strains[group]
    for k in 0..width {
      band.low[k] += gains.0
      band.high[k] += gains.1
      band.slick[k] += gains.1
    }

    settle(edit band, edit strain, limit)
    bands[group] = band
    strains[group] = strain
  }
}

// Slices are the outer loop so that one group's square roots needn't wait for another's.
simd fn march_bend(
  edit bands: [Band],
  edit strains: [Row],
  _model: ProofOnly<Marching>,
  slices: [Slice],
  grips: (Grip, Grip),
  limit: Limit,
) {
  require bands.size == strains.size
  proved require _model.has_grip(grips.0, _model.rig.roughest)
    and _model.has_grip(grips.1, _model.rig.slickest)
  proved require identical(limit.tension, clearance.bend_limit(_model.bend, _model.rig.cable))
  proved require every at, slice in slices {
    identical(slice.before, physics.before(_model.bend, _model.rig.cable, at))
      and identical(slice.after, physics.after(_model.bend, _model.rig.cable, at))
  }

  proved require every at in 0..width * bands.size { is_at(bands, strains, at, _model.lane(at, 0)) }

  claim every at in 0..width * bands.size {
    is_at(bands, strains, at, _model.lane(at, slices.size))
  }

  for done, slice in slices {
    invariant every at in 0..width * bands.size { is_at(bands, strains, at, _model.lane(at, done)) }

    march_slice(edit bands, edit strains, slice, grips, limit)
  }
}

inline fn march_slice(
  edit bands: [Band],
  edit strains: [Row],
  slice: Slice,
  grips: (Grip, Grip),
  limit: Limit,
) {
  require bands.size == strains.size

  claim every at in 0..width * bands.size {
    is_at(
      bands,
      strains,
      at,
      gripped(lane_in(old bands, old strains, at), slice, grips, limit.tension),
    )
  }

  for group in 0..bands.size {
    var band = bands[group], strain = strains[group]
    for k in 0..width {
      band.low[k] = grips.0.leaving(slice, band.low[k])
      band.high[k] = grips.1.leaving(slice, band.high[k])
      band.slick[k] = grips.1.leaving(slice, band.slick[k])
    }

    settle(edit band, edit strain, limit)
    bands[group] = band
    strains[group] = strain
  }
}

// A lane that has failed keeps marching, and may overflow. No comparison here can revive it.
inline fn settle(edit band: Band, edit strain: Row, limit: Limit) {
  claim every k in 0..width {
    before = Lane {
      low: (old band).low[k],
      high: (old band).high[k],
      slick: (old band).slick[k],
      is_alive: (old strain)[k] < failed,
    }

    next = before.then(before.low, before.high, before.slick, limit.tension)
    identical(band.low[k], next.low)
      and identical(band.high[k], next.high)
      and identical(band.slick[k], next.slick)
      and (strain[k] < failed or not next.is_alive)
  }

  for k in 0..width {
    low = if band.low[k] < 0.0 { 0.0 } else { band.low[k] }
    high = if band.high[k] > limit.ceiling { limit.ceiling } else { band.high[k] }
    share = if (low < limit.ceiling) & (high > 0.0) { low * limit.reciprocal } else { failed }
    band.low[k] = low
    band.high[k] = high
    band.slick[k] = if band.slick[k] < 0.0 { ran_away } else { band.slick[k] }
    strain[k] = if share > strain[k] { share } else { strain[k] }
  }
}
