// Finds a place whose name an earlier place has.
//
// A map of every name would be larger than the route. So a Bloom filter first picks out the few
// names that may have come before, and only those go into a map.
import ./route { Route }

// Returns the first joint that repeats a name, and the joint that had it before.
pub fn first_repeat(route: Route) -> (Int, Int)? {
  var filter = List<u64>.filled(route.joints() / 5 + 1, 0), suspects = List<u64>()
  route.each_name((_, name) => {
    hash = hash_of(name)
    edit word = filter[position(hash, filter.size)]
    if (word & bits(hash)) == bits(hash) { suspects.push(hash) }
    word |= bits(hash)
  })

  if suspects.is_empty() { return none }
  filter.fill(0)
  for hash in suspects { filter[position(hash, filter.size)] |= bits(hash) }

  var seen = Map<List<u8>, Int>(), repeat: (Int, Int)? = none
  route.each_name((joint, name) => {
    hash = hash_of(name)
    if (filter[position(hash, filter.size)] & bits(hash)) == bits(hash) and repeat is none {
      earlier = seen.get_or_insert(name, joint)
      if earlier != joint { repeat = (joint, earlier) }
    }
  })

  repeat
}

inline fn mix(state: u64) -> u64 {
  (state *% 0x9e37_79b9_7f4a_7c15) ^ state.mul_high(0x9e37_79b9_7f4a_7c15)
}

inline fn hash_of(name: [u8]) -> u64 {
  var hash: u64 = 0, at: Size = 0
  while at + 8 < name.size {
    hash = mix(hash ^ name.load_le64(at))
    at += 8
  }

  mix(hash ^ name[at..].load_le64_padded()) *% 0xbf58_476d_1ce4_e5b9
}

inline fn position(hash: u64, size: Size) -> Int { Int(hash.mul_high(u64(size))) }

inline fn bits(hash: u64) -> u64 {
  (u64(1) << ((hash >> 8) & 63))
    | (u64(1) << ((hash >> 14) & 63))
    | (u64(1) << ((hash >> 20) & 63))
    | (u64(1) << ((hash >> 26) & 63))
}
