// The plain, uncompressed bitmap that the claims speak of. It's a list with a Bool for each number.
// Nothing here is built into a program, and none of it uses the package's code.

// A number outside the bitmap isn't set.
pub spec fn is_set(bits: [Bool], at: Int) -> Bool { 0 <= at < bits.size and bits[at] }

// Counts the set numbers that are below `end`.
pub spec fn rank(bits: [Bool], end: Int) -> Int {
  opaque

  decreases end
  claim 0 <= result <= max(end, 0)

  if end <= 0 { 0 } else { rank(bits, end - 1) + Int(is_set(bits, end - 1)) }
}

pub spec fn total(bits: [Bool]) -> Int { rank(bits, bits.size) }

// The set numbers, in rising order.
pub spec fn members(bits: [Bool]) -> [Int] {
  opaque

  claim result.size == total(bits)

  members_below(bits, bits.size)
}

pub spec fn members_below(bits: [Bool], end: Int) -> [Int] {
  opaque

  decreases end
  claim result.size == rank(bits, end)

  if end <= 0 { return [] }
  members_below(bits, end - 1) + if is_set(bits, end - 1) { [end - 1] } else { [] }
}

pub spec fn is_rising(numbers: [Int]) -> Bool {
  every j in 0..numbers.size {
    every i in 0..j { numbers[i] < numbers[j] }
  }
}

pub spec fn of_list(numbers: [Int], size: Int) -> [Bool] {
  opaque

  claim result.size == max(size, 0)
  claim every at in 0..size { result[at] == numbers.has(at) }

  range_list(0, size).map(at => numbers.has(at))
}

pub spec fn of_range(start: Int, end: Int, size: Int) -> [Bool] {
  opaque

  claim result.size == max(size, 0)
  claim every at in 0..size { result[at] == (start <= at < end) }

  range_list(0, size).map(at => start <= at < end)
}

// Has a bit for each of the part's numbers, in order, which is set if the layer has that number.
pub spec fn narrowed(layer: [Bool], part: [Bool]) -> [Bool] {
  opaque

  claim result.size == part.size
  claim every at in 0..part.size {
    result[at] == (at < total(part) and is_set(layer, members(part)[at]))
  }

  range_list(0, part.size).map(at => at < total(part) and is_set(layer, members(part)[at]))
}

// Keeps each of the part's numbers whose rank the layer has.
pub spec fn widened(layer: [Bool], part: [Bool]) -> [Bool] {
  opaque

  claim result.size == part.size
  claim every at in 0..part.size { result[at] == (part[at] and is_set(layer, rank(part, at))) }

  range_list(0, part.size).map(at => is_set(part, at) and is_set(layer, rank(part, at)))
}

// Marks the first number of each run of set numbers.
pub spec fn starts(bits: [Bool]) -> [Bool] {
  opaque

  claim result.size == bits.size
  claim every at in 0..bits.size { result[at] == (bits[at] and not is_set(bits, at - 1)) }

  range_list(0, bits.size).map(at => is_set(bits, at) and not is_set(bits, at - 1))
}

// Marks the start and the end of each run. The last end may be just past the bitmap.
pub spec fn changes(bits: [Bool]) -> [Bool] {
  opaque

  claim result.size == bits.size + 1
  claim every at in 0..bits.size + 1 { result[at] == (is_set(bits, at) != is_set(bits, at - 1)) }

  range_list(0, bits.size + 1).map(at => is_set(bits, at) != is_set(bits, at - 1))
}
