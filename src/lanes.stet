// Marches many setups along the route side by side, with two lanes for each setup.
//
// The lanes hold the range of tensions that its cable could have at this point. `low` is what it
// has with no more braking than keeps it taut. `high` is what it would have if it were braked as
// hard as the limits behind it allow. The setup fails if `low` rises to a limit, or if `high` falls
// to zero, when the cable would hang from somewhere that can't bear it.
//
// Both grow with the friction. So `low` marches at the highest friction and `high` at the lowest,
// and a setup that passes at those passes at all that lie between.
import ./forces { Arc, Grip, Slice, run_gain }
import ./job { Cable, Direction, Friction, Job, Money, Shape }
import ./setup { Pull }

const width = 8

// Lanes stop this far short of a limit. The sheet works out braking from the other end, and this
// covers the difference in rounding unless one limit is some billionth of a tension elsewhere.
pub const margin = 0.999_999

const failed = F64.infinity()

// What decides between passing setups, most important first. Less is better. `strain` is the
// largest share of a limit that `low` has reached.
pub data Rank { cost: Money, boxes: Int, strain: F64 }

pub fn Rank.beats(self, other: Rank) -> Bool {
  (@cost, @boxes, @strain) < (other.cost, other.boxes, other.strain)
}

type Row = [F64; width]
data Bill { cents: [Int; width], boxes: [Int; width] }
data Band { low: Row, high: Row }

// Setups are numbered as they're added, and are kept in groups of `width`.
pub type Lanes {
  cable: Cable,
  slickest: Friction,
  roughest: Friction,
  bands: List<Band> = [],   // By group.
  bills: List<Bill> = [],   // By group.
  strains: List<Row> = [],  // By group. A spare lane counts as one that has failed.
  first: Size = 0,          // The setups before this one have failed, and have been dropped.
  count: Size = 0,
}

pub fn Lanes.new(cable: Cable, frictions: [Friction]) -> Lanes {
  (some(slickest), some(roughest)) =
    (frictions.min(), frictions.max()) else panic("a job has a friction")
  Lanes { cable, slickest, roughest }
}

// Adds a setup whose latest pull starts here. The strain is that of its earlier pulls.
pub fn Lanes.add(edit self, rank: Rank) {
  require @first <= @count

  (group, lane) = ((@count - @first) / width, @count % width)
  if group == @strains.size {
    @bills.push(Bill { cents: [0; width], boxes: [0; width] })
    @strains.push([failed; width])
    @bands.push(Band { low: [0.0; width], high: [0.0; width] })
  }

  @bills[group].cents[lane] = rank.cost.units
  @bills[group].boxes[lane] = rank.boxes
  ceiling = @cable.max_tension * margin
  share = if @cable.back_tension < ceiling {
    @cable.back_tension / @cable.max_tension
  } else {
    failed
  }

  @strains[group][lane] = max(rank.strain, share)
  @bands[group].low[lane] = @cable.back_tension
  @bands[group].high[lane] = ceiling
  @count += 1
}

// Returns the number and the rank of the best setup that hasn't failed, and the oldest in a tie.
pub fn Lanes.leader(self) -> (Int, Rank)? {
  (at, rank) = try best_lane(@bills, @strains)
  (@first + at, rank)
}

// Counts a setup as one that has failed.
pub fn Lanes.give_up(edit self, setup: Int) {
  @strains[(setup - @first) / width][(setup - @first) % width] = failed
}

// Takes every lane through one section, and returns whether any setup is left.
pub fn Lanes.march(edit self, shape: Shape) -> Bool {
  match shape {
    :run(run) => {
      gains = (run_gain(run, @cable, @roughest), run_gain(run, @cable, @slickest))
      march_run(edit @bands, edit @strains, gains, Limit(@cable.max_tension))
    }
    :bend(bend) => {
      arc = Arc(bend, @cable)
      limit = Limit(min(@cable.max_tension, @cable.max_sidewall * bend.radius))

      // A falling bend can be tightest at its entry, which a run of no length tests.
      march_run(edit @bands, edit @strains, (0.0, 0.0), limit)
      grips = (arc.grip(@roughest), arc.grip(@slickest))
      march_bend(edit @bands, edit @strains, arc.slices, grips, limit)
    }
  }

  // The oldest setups have the longest pulls, so failures gather at the front.
  spent = @strains.find_where(row => row.any(strain => strain != failed)) else return false
  if spent > 0 {
    @bills.remove_range(0, spent)
    @strains.remove_range(0, spent)
    @bands.remove_range(0, spent)
    @first += spent * width
  }

  true
}

// The same for a section of the job, unless it only stands in for a bend that isn't there. Even a
// run of no length can change a strain's last bit, and so decide a tie.
pub fn Lanes.march_section(edit self, job: Job, section: Int, direction: Direction) -> Bool {
  if section % 2 == 0 and job.route.angles[section / 2] == 0 { return true }
  @march(job.route.shape(section).facing(direction))
}

// Marches a single pull, a stretch at a time.
pub type Probe { lanes: Lanes, route: Pull, passed: Size }

// The pull starts after `passed` stretches.
pub fn Probe.new(job: Job, direction: Direction, passed: Size) -> Probe {
  (slickest, roughest) = job.friction_range()
  var lanes = Lanes(job.cable, [slickest, roughest])
  lanes.add(Rank { cost: 0, boxes: 0, strain: 0.0 })
  Probe { lanes, route: Pull { start: 0, end: job.route.size(), direction }, passed }
}

// Returns the pull's strain after one more stretch, or none if it fails there or the route has
// ended.
pub fn Probe.advance(edit self, job: Job) -> F64? {
  if @passed == @route.end { return none }
  for passed in 2 * @passed..2 * @passed + 2 {
    if not @lanes.march_section(job, @route.section(passed), @route.direction) { return none }
  }

  @passed += 1
  @lanes.strains[0][0]
}

// Most groups have nothing as cheap as the best so far, and one vector test passes over them.
simd fn best_lane(bills: [Bill], strains: [Row]) -> (Int, Rank)? {
  require bills.size == strains.size

  var best_at = 0, best = Rank { cost: Money.units(Int.max_value()), boxes: 0, strain: failed }
  for group in 0..bills.size {
    bill = bills[group]
    row = strains[group]
    var contenders: u64 = 0
    for k in 0..width {
      is_contender = (row[k] < failed) & (bill.cents[k] <= best.cost.units)
      contenders |= if is_contender { u64(1) << k } else { 0 }
    }

    while contenders != 0 {
      k = contenders.trailing_zeros()
      contenders &= contenders - 1
      rank = Rank {
        cost: Money.units(bills[group].cents[k]),
        boxes: bills[group].boxes[k],
        strain: strains[group][k],
      }

      if rank.beats(best) { (best_at, best) = (group * width + k, rank) }
    }
  }

  if best.strain == failed { none } else { (best_at, best) }
}

data Limit { ceiling: F64, reciprocal: F64 }

fn Limit.new(tension: F64) -> Limit {
  Limit { ceiling: tension * margin, reciprocal: 1.0 / tension }
}

simd fn march_run(edit bands: [Band], edit strains: [Row], gains: (F64, F64), limit: Limit) {
  require bands.size == strains.size

  for group in 0..bands.size {
    var band = bands[group], strain = strains[group]
    for k in 0..width {
      band.low[k] += gains.0
      band.high[k] += gains.1
    }

    settle(edit band, edit strain, limit)
    bands[group] = band
    strains[group] = strain
  }
}

// Slices are the outer loop so that one group's square roots needn't wait for another's.
simd fn march_bend(
  edit bands: [Band],
  edit strains: [Row],
  slices: [Slice],
  grips: (Grip, Grip),
  limit: Limit,
) {
  require bands.size == strains.size

  for slice in slices {
    for group in 0..bands.size {
      var band = bands[group], strain = strains[group]
      for k in 0..width {
        band.low[k] = grips.0.leaving(slice, band.low[k])
        band.high[k] = grips.1.leaving(slice, band.high[k])
      }

      settle(edit band, edit strain, limit)
      bands[group] = band
      strains[group] = strain
    }
  }
}

// A lane that has failed keeps marching, and may overflow. No comparison here can revive it.
inline fn settle(edit band: Band, edit strain: Row, limit: Limit) {
  for k in 0..width {
    low = if band.low[k] < 0.0 { 0.0 } else { band.low[k] }
    high = if band.high[k] > limit.ceiling { limit.ceiling } else { band.high[k] }
    share = if (low < limit.ceiling) & (high > 0.0) { low * limit.reciprocal } else { failed }
    band.low[k] = low
    band.high[k] = high
    strain[k] = if share > strain[k] { share } else { strain[k] }
  }
}
