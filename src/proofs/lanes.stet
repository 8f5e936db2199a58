// Reads the lanes' vectors as the lanes of clearance.stet.
part of lanes

spec fn lane_in(bands: [Band], strains: [Row], at: Int) -> Lane {
  if not 0 <= at < width * min(bands.size, strains.size) {
    return Lane { low: 0.0, high: 0.0, slick: 0.0, is_alive: false }
  }

  (band, k) = (bands[at / width], at % width)
  Lane {
    low: band.low[k],
    high: band.high[k],
    slick: band.slick[k],
    is_alive: strains[at / width][k] < failed,
  }
}

spec fn cents_in(bills: [Bill], at: Int) -> Int {
  if 0 <= at < width * bills.size { bills[at / width].cents[at % width] } else { 0 }
}

spec fn is_no_dearer(best: Rank, bills: [Bill], strains: [Row], at: Int) -> Bool {
  require 0 <= at < width * strains.size

  if strains[at / width][at % width] < failed {
    best.strain < failed and best.cost.units <= cents_in(bills, at)
  }
}

// Unless this lane has failed, it's the one at this position.
spec fn is_at(bands: [Band], strains: [Row], at: Int, lane: Lane) -> Bool {
  if lane.is_alive { identical(lane_in(bands, strains, at), lane) }
}

spec fn gaining(lane: Lane, gains: (F64, F64), limit: F64) -> Lane {
  lane.then(lane.low + gains.0, lane.high + gains.1, lane.slick + gains.1, limit)
}

// A bend, and the lanes as they came to it.
spec data Marching { bend: Section, rig: Rig, bands: [Band], strains: [Row] }

spec fn Marching.lane(self, at: Int, slices: Int) -> Lane {
  lane_in(@bands, @strains, at).after_slices(@bend, @rig, slices)
}

spec fn Marching.has_grip(self, grip: Grip, friction: F64) -> Bool {
  wrap = friction * slice_angle(@bend)
  identical(grip.cosh, wrap.cosh())
    and identical(grip.sinh, wrap.sinh())
    and identical(grip.side_squared, physics.side_squared(@bend, @rig.cable))
}

spec fn gripped(lane: Lane, slice: Slice, grips: (Grip, Grip), limit: F64) -> Lane {
  lane.then(
    grips.0.leaving(slice, lane.low),
    grips.1.leaving(slice, lane.high),
    grips.1.leaving(slice, lane.slick),
    limit,
  )
}
