// Functions whose every answer is chosen by the test, for the slow models to be tried on.
import laws { Call, Law, OrderKind, Ordering, Report, Sifting, SiftingLaw }
import random
import ./helpers { sift_numbers }

// The values are the numbers from 0, and the functions look their answers up.
pub data World { equal: List<List<Bool>>, compare: List<List<Ordering>>, hash: List<u64> }

pub fn World.values(self) -> List<Int> { List.filled_by(@hash.size, i => i) }

pub fn World.check(self, take samples: List<Int>) -> Report<Int> {
  laws.check(samples, (a, b) => @equal[a][b], (a, b) => @compare[a][b], a => @hash[a])
}

pub fn World.sift(self, weakest: OrderKind, trusted: [Int]? = none) -> Sifting<Int> {
  sift_numbers(
    @values(),
    (a, b) => @compare[a][b],
    weakest,
    trusted,
    equal: (a, b) => @equal[a][b],
    hash: a => @hash[a],
  )
}

pub fn World.replay(self, law: Law, values: [Int]) -> Bool {
  law.is_broken_by(values, (a, b) => @equal[a][b], (a, b) => @compare[a][b], a => @hash[a])
}

pub fn World.replay_sifting_law(self, law: SiftingLaw, values: [Int]) -> Bool {
  law.is_broken_by(values, (a, b) => @equal[a][b], (a, b) => @compare[a][b], a => @hash[a])
}

pub fn World.gives(self, call: Call) -> Bool {
  match call {
    :equal(a, b, answer) => @equal[a][b] == answer
    :compare(a, b, answer) => @compare[a][b] == answer
    :hash(a, answer) => @hash[a] == answer
  }
}

// Returns every list of one, two or three different values, the shortest and earliest first.
pub fn World.small_arrangements(self) -> List<List<Int>> {
  @arrangements(1) + @arrangements(2) + @arrangements(3)
}

// Returns every list of this many different values.
fn World.arrangements(self, size: Int) -> List<List<Int>> {
  if size == 0 { return [[]] }
  @arrangements(size - 1).flat_map(start => {
    @values().filter(value => not start.has(value)).map(value => start + [value])
  })
}

// Returns every world of two values. Its code has a bit for each answer of `equal`, two for each
// answer of `compare`, and one for whether the hashes differ.
pub fn worlds_of_two() -> List<World> {
  List.filled_by(1 << 13, code => World {
    equal: [0, 2].map(row => [0, 1].map(column => ((code >> (row + column)) & 1) == 1)),
    compare: [4, 8].map(row => [0, 2].map(column => Ordering.all[(code >> (row + column)) & 3])),
    hash: [0, u64(code >> 12)],
  })
}

// Returns a lawful world with a few wrong answers, since a wholly random one breaks every law.
pub fn nearly_lawful(seed: u64) -> World {
  var rng = random.new(seed)
  base = rng.below(4)
  keys = List.filled_by(rng.below(8), _ => rng.below(8))
  var world = World {
    equal: keys.map(a => keys.map(b => a == b)),
    compare: keys.map(a => keys.map(b => lawful_answer(base, a, b))),
    hash: keys.map(key => u64(key % 3)),
  }

  if keys.is_empty() { return world }
  for _ in 0..rng.below(4) {
    a = rng.below(keys.size)
    b = rng.below(keys.size)
    answer = Ordering.all[rng.below(4)]
    match rng.below(5) {
      0 => world.equal[a][b] = not world.equal[a][b]
      1 => world.hash[a] += 1
      2 => world.compare[a][b] = answer
      else => {
        world.compare[a][b] = answer
        world.compare[b][a] = answer.reversed()
      }
    }
  }

  world
}

// The bases are a total order, a weak one, sets of bits by inclusion, and no order at all.
fn lawful_answer(base: Int, a: Int, b: Int) -> Ordering {
  if base == 0 or a == b { return Ordering.of(a, b) }
  if base == 1 { return Ordering.of(a / 2, b / 2) }
  if base == 2 and (a & b) == min(a, b) { return Ordering.of(a, b) }
  :unordered
}

// Returns a world that keeps the laws about one or two values, and is random in all else. Most of
// its samples are set aside for laws about three, and some of those are put back.
pub fn tangled(seed: u64) -> World {
  var rng = random.new(seed)
  values = List.filled_by(4 + rng.below(7), i => i)
  var world = World {
    equal: values.map(a => values.map(b => a == b)),
    compare: values.map(a => values.map(b => Ordering.of(a, b))),
    hash: values.map(_ => 0),
  }

  for _ in 0..rng.below(3 * values.size) {
    a = 1 + rng.below(values.size - 1)
    b = rng.below(a)
    answer = Ordering.all[rng.below(4)]
    is_equal = answer == :tied and rng.below(3) > 0
    world.compare[a][b] = answer
    world.compare[b][a] = answer.reversed()
    world.equal[a][b] = is_equal
    world.equal[b][a] = is_equal
  }

  world
}

// Returns a world of points on a line, in which neighbors are unordered or tie. Samples that were
// set aside then often conflict only with each other, so it matters which is put back first.
pub fn crowded(seed: u64) -> World {
  var rng = random.new(seed)
  points = List.filled_by(6 + rng.below(6), _ => rng.below(7))
  nearby = if rng.below(4) == 0 { Ordering.tied } else { :unordered }
  values = List.filled_by(points.size, i => i)
  World {
    equal: values.map(a => values.map(b => a == b)),
    compare: values.map(a => values.map(b => {
      gap = points[a] - points[b]
      if a == b { Ordering.tied } else if gap.abs() <= 1 { nearby } else { Ordering.of_sign(gap) }
    })),
    hash: values.map(_ => 0),
  }
}
