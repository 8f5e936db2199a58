// Finds a place whose name an earlier place has.
//
// A map of every name would be larger than the route. So the names' hashes are compared first, and
// the map is only made if two of those are equal.
import masks
import ./route { Route }

const bucket_size = 16

// Returns the first joint that repeats a name, and the joint that had it before.
pub fn first_repeat(route: Route) -> (Int, Int)? {
  if not may_repeat(route) { return none }
  var seen = Map<List<u8>, Int>()
  for joint in 0..route.joints() {
    if route.name(joint).is_empty() { continue }
    earlier = seen.get_or_insert(route.name(joint), joint)
    if earlier != joint { return (joint, earlier) }
  }

  none
}

// The top of a hash picks a bucket, which holds the bottom of it as an even number. An empty slot
// is odd.
simd fn may_repeat(route: Route) -> Bool {
  count = route.joints() / 11 + 1
  var buckets = List<[u32; bucket_size]>(), spaces = List<u8>()
  buckets.grow_by(count, [1; bucket_size])
  spaces.grow_by(count, bucket_size)
  var is_suspect = false
  route.each_name((name, first_eight) => {
    if is_suspect { return }
    hash = hash_of(name, first_eight)
    var at = Int(hash.mul_high(u64(count)))
    tag = u32.wrap(hash) & ~u32(1)
    loop {
      edit bucket = buckets[at]
      is_suspect = is_suspect | (masks.bitmask_x16(k => bucket[k] == tag) != 0)
      if spaces[at] > 0 {
        spaces[at] -= 1
        bucket[Int(spaces[at])] = tag
        break
      }

      at = if at + 1 == count { 0 } else { at + 1 }
    }
  })

  is_suspect
}

inline fn mix(state: u64) -> u64 {
  (state *% 0x9e37_79b9_7f4a_7c15) ^ state.mul_high(0x9e37_79b9_7f4a_7c15)
}

inline fn hash_of(name: [u8], first_eight: u64) -> u64 {
  var hash = mix(first_eight)
  if name.size > 8 {
    for at in 8..name.size by 8 { hash = mix(hash ^ name.load_le64(min(at, name.size - 8))) }
  }

  (hash +% u64(name.size)) *% 0xbf58_476d_1ce4_e5b9
}
