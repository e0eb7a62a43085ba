// The four ways to combine a left set with a right one.

// Each column says whether the result keeps a point that's in just those sets.
pub table Operation    | keeps_left_only: Bool | keeps_both: Bool | keeps_right_only: Bool {
  union                | true                  | true             | true
  intersection         | false                 | true             | false
  difference           | true                  | false            | false
  symmetric_difference | true                  | false            | true
}

pub inline fn Operation.keeps(self, is_in_left: Bool, is_in_right: Bool) -> Bool {
  (is_in_left & is_in_right & @keeps_both)
    | (is_in_left & (not is_in_right) & @keeps_left_only)
    | ((not is_in_left) & is_in_right & @keeps_right_only)
}
