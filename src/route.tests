import random
import ./job { MeasureOrZero }
import ./samples

test "a length comes back exactly, however many digits it has" (any: MeasureOrZero, short: u32) {
  length = each(any.abs(), F64(short) / 1000.0, F64(short) / 7000.0, 4294967.296, 5e-324, 1e9)
  expect length_from(length_code(length)) == length
}

test "a place comes back with its prices" (reel: Price?, winch: Price?, box: Price?) {
  place = Place { name: "Süd", reel, winch, box }
  var route = Route()
  route.push_joint(none)
  route.push_joint(place)
  expect route.place(0) is none and route.place(1) == place
  expect Equipment.all.map(equipment => route.price(equipment, 1)) == [reel, winch, box]
}

test "a part of a route is as long as its sections" (seed: u32, is_short_written: Bool) {
  var rng = random.new(seed)
  route = if is_short_written {
    samples.job_from(samples.feeder(edit rng, 30, 1)).route
  } else {
    samples.job(edit rng, 30).route
  }

  start = rng.below(2 * route.size())
  end = start + rng.below(2 * route.size() - start + 1)
  expect route.length(start, end)
    == List.filled_by(end - start, at => route.shape(start + at).length()).sum()
}
