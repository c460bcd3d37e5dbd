// Lists of samples' positions: the terms that claims use for them, and a way to add to a rising
// one.

// The positions are in rising order, and each is below `size`.
pub spec fn is_rising(size: Int, samples: [Size]) -> Bool {
  every j in 0..samples.size {
    samples[j] < size and every i in 0..j { samples[i] < samples[j] }
  }
}

// The kept samples are in rising order, and each sample is either kept or aside, once.
pub spec fn is_split(size: Int, kept: [Size], aside: [Size]) -> Bool {
  is_rising(size, kept)
    and (every sample in aside { sample < size })
    and aside.all_distinct(sample => sample)
    and every sample in 0..size { kept.has(sample) != aside.has(sample) }
}

pub spec fn are_different(positions: [Size]) -> Bool {
  claim if positions is [a, b] { result == (a != b) }
  claim if positions is [a, b, c] { result == (a != b and a != c and b != c) }

  every i in 0..positions.size {
    every j in 0..i { positions[i] != positions[j] }
  }
}

// The shorter of two lists comes first. Of two that are as long, it's the one with the earlier
// first position, then the earlier second, and so on.
pub spec fn comes_no_later(positions: [Size], other: [Size]) -> Bool {
  positions.size < other.size or (positions.size == other.size and positions <= other)
}

// Returns the kept samples with one more, in rising order.
pub fn joined(kept: [Size], sample: Size) -> List<Size> {
  claim every position: Size {
    result.has(position) == (position == sample or kept.has(position))
  }

  claim every size: Int {
    if is_rising(size, kept) and sample < size and not kept.has(sample) { is_rising(size, result) }
  }

  var among = copy kept
  among.insert(kept.partition_point(position => position < sample), sample)
  among
}
