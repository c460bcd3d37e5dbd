// Short ways to check and sift numbers, and to read what comes back.
import laws { OrderKind, Ordering, Report, Sifting, SiftingLaw }

pub fn check_comparator(
  take samples: List<Int>,
  compare: pure fn(Int, Int) -> Ordering,
) -> Report<Int> {
  laws.check(samples, (a, b) => a == b, compare, u64.wrap)
}

pub fn is_same_number(a: Int, b: Int) -> Bool { a == b }
pub fn no_hash(_number: Int) -> u64 { 0 }

// If `trusted` is left out, `laws.sift` is told nothing about trust, so that its default is tested.
pub fn sift_numbers(
  take samples: List<Int>,
  compare: pure fn(Int, Int) -> Ordering,
  weakest: OrderKind,
  trusted: [Int]? = none,
  equal: pure fn(Int, Int) -> Bool = is_same_number,
  hash: pure fn(Int) -> u64 = no_hash,
) -> Sifting<Int> {
  values = trusted else return laws.sift(samples, equal, compare, hash, weakest)
  laws.sift(samples, equal, compare, hash, weakest, value => values.has(value))
}

// For each sample that stays aside: its position, and its reason's law and positions.
pub fn reasons_in<T>(sifting: Sifting<T>) -> List<(Size, SiftingLaw, List<Size>)> {
  sifting.set_aside.map(sample => (sample.position, sample.reason.law, sample.reason.positions))
}

pub fn numbers_in(line: Str) -> List<Int> {
  line.split_in(ascii_set(" #,:")).filter_map(word => word.to_int())
}
