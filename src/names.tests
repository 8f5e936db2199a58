import random
import ./job { Place }

test "finds the repeat that a map finds" (seed: u32, count: u8, is_long: Bool) {
  var rng = random.new(seed), route = Route(), seen = Map<Text, Int>(), expected: (Int, Int)? = none
  for joint in 0..4 * Int(count) {
    if rng.chance(0.2) {
      route.push_joint(none)
      continue
    }

    name = "{if is_long { "A-rather-long-name-" } else { "" }}{rng.below(100_000)}"
    route.push_joint(Place { name })
    if expected is none and seen.get(name) is some(earlier) { expected = (joint, earlier) }
    seen[name] = joint
  }

  expect first_repeat(route) == expected
}
