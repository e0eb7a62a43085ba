// The four ways to combine a left set with a right one.

import ../model/bits { is_set }

// Each column says whether the result keeps a point that's in just those sets.
pub table Operation    | keeps_left_only: Bool | keeps_both: Bool | keeps_right_only: Bool {
  union                | true                  | true             | true
  intersection         | false                 | true             | false
  difference           | true                  | false            | false
  symmetric_difference | true                  | false            | true
}

pub inline fn Operation.keeps(self, is_in_left: Bool, is_in_right: Bool) -> Bool {
  (is_in_left & is_in_right & @keeps_both)
    | (is_in_left & (not is_in_right) & @keeps_left_only)
    | ((not is_in_left) & is_in_right & @keeps_right_only)
}

// The operation on two plain bitmaps.
pub spec fn Operation.applied(self, left: [Bool], right: [Bool]) -> [Bool] {
  opaque

  claim result.size == left.size
  claim every at in 0..left.size { result[at] == @keeps(left[at], is_set(right, at)) }

  range_list(0, left.size).map(at => @keeps(is_set(left, at), is_set(right, at)))
}

// The bits that are inside another bitmap, or else those that are outside it.
pub spec fn filtered(bits: [Bool], other: [Bool], keeps_inside: Bool) -> [Bool] {
  (if keeps_inside { Operation.intersection } else { Operation.difference }).applied(bits, other)
}
