// A set of the numbers from 0 to 7, with a bit for each.

pub type Eight = u64 where it < 256

pub type Member = Int where 0 <= it < 8

pub spec fn has(set: Eight, member: Member) -> Bool { ((set >> member) & 1) == 1 }

pub inline fn take_first(edit set: Eight) -> Member {
  require set != 0

  claim has(old set, result)
  claim every member in 0..8 {
    has(set, member) == (has(old set, member) and member != result)
  }

  first = Member(set.trailing_zeros())
  set &= set - 1
  first
}
