// A batch is a few of a set's points, for a short walk. Each form, each page and the whole set can
// write one from any place, and a batch goes on from one chunk to the next until it's full.

import ../model/bits { members, rank, total }

// A batch is written a row at a time, so its list has room for the points that are wanted and for
// one more row.
pub const batch_row = 8

// Whether the list wants any points, and each of the set's fits in it.
pub spec fn has_room(list: [u32], set: [Bool]) -> Bool {
  list.size > batch_row and set.size == 1 << 32
}

// Whether a list begins with the set's points from `start` up to `end`, or as many as it wants.
pub spec fn is_batch(list: [Int], count: Int, set: [Bool], start: Int, end: Int) -> Bool {
  0 <= count
    and count == min(list.size - batch_row, rank(set, end) - rank(set, start))
    and rank(set, start) + count <= total(set)
    and every i in 0..count { list[i] == members(set)[rank(set, start) + i] }
}

// A batch that had got to the start of a part of the set has been given `more` points from that
// part. If those filled it, it's finished, however far it was to go.
pub proof fn batch_continued(
  before: [Int],
  after: [Int],
  count: Int,
  more: Int,
  set: [Bool],
  start: Int,
  part: (Int, Int),
) {
  spec from = part.0
  spec end = part.1

  require is_batch(before, count, set, start, from), count < before.size - batch_row
  require after.size == before.size, every i in 0..count { after[i] == before[i] }
  require 0 <= end, is_batch(after[count..], more, set, from, end)

  claim is_batch(after, count + more, set, start, end)
  claim every later in end..set.size + 1 { rank(set, end) <= rank(set, later) }
}
