// The table of what the author's functions answered. The rest of the package reads only this, and
// knows a sample by its position.
import ./ordering { Ordering }

pub type Answers {
  pub readonly size: Size,
  equalities: List<List<Bool>>,
  comparisons: List<List<Ordering>>,
  hashes: List<u64>,
}
  claim @equalities.size == @size and every row in @equalities { row.size == @size }
  claim @comparisons.size == @size and every row in @comparisons { row.size == @size }
  claim @hashes.size == @size

// Calls `equal` and `compare` on every pair, both ways round, and on each sample with itself.
pub fn Answers.tabulate<T>(
  samples: [T],
  equal: pure fn(T, T) -> Bool,
  compare: pure fn(T, T) -> Ordering,
  hash: pure fn(T) -> u64,
) -> Answers {
  claim result.size == samples.size
  claim every a in 0..samples.size {
    result.hash(a) == hash(samples[a]) and every b in 0..samples.size {
      result.equal(a, b) == equal(samples[a], samples[b])
        and result.compare(a, b) == compare(samples[a], samples[b])
    }
  }

  Answers {
    size: samples.size,
    equalities: samples.map(a => samples.map(b => equal(a, b))),
    comparisons: samples.map(a => samples.map(b => compare(a, b))),
    hashes: samples.map(a => hash(a)),
  }
}

// The second table is about the first one's samples at these positions.
pub spec fn is_part(whole: Answers, section: Answers, positions: [Size]) -> Bool {
  section.size == positions.size
    and (every position in positions { position < whole.size })
    and every a in 0..section.size {
      section.hash(a) == whole.hash(positions[a]) and every b in 0..section.size {
        section.equal(a, b) == whole.equal(positions[a], positions[b])
          and section.compare(a, b) == whole.compare(positions[a], positions[b])
      }
    }
}

// Returns the table that these samples would have by themselves.
pub fn Answers.among(self, positions: [Size]) -> Answers {
  proved require every position in positions { position < @size }
  claim is_part(self, result, positions)

  Answers.tabulate(positions, (a, b) => @equal(a, b), (a, b) => @compare(a, b), a => @hash(a))
}

pub fn Answers.equal(self, a: Size, b: Size) -> Bool { @equalities[a][b] }
pub fn Answers.compare(self, a: Size, b: Size) -> Ordering { @comparisons[a][b] }
pub fn Answers.is_less(self, a: Size, b: Size) -> Bool { @compare(a, b) == :less }
pub fn Answers.is_tied(self, a: Size, b: Size) -> Bool { @compare(a, b) == :tied }
pub fn Answers.hash(self, a: Size) -> u64 { @hashes[a] }

// A table holds nothing but its answers.
pub proof fn same_answers_make_one_table(first: Answers, second: Answers) {
  require first.size == second.size
  require every a in 0..first.size {
    first.hash(a) == second.hash(a) and every b in 0..first.size {
      first.equal(a, b) == second.equal(a, b) and first.compare(a, b) == second.compare(a, b)
    }
  }

  claim identical(first, second)
}
