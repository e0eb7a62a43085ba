// Chooses the routine for each operation and each pairing of forms.
//
//   pairing         result is part of an array    otherwise
//   array, array    probe a bitmap of the other   splice the shorter into the longer
//   array, bitmap   probe the bitmap              edit a copy of the bitmap, bit by bit
//   array, runs     follow the shorter list       treat the array as runs
//   bitmap, bitmap                                combine them word by word
//   bitmap, runs                                  edit a copy of the bitmap, run by run
//   runs, runs                                    splice the shorter into the longer
//
// Long arrays and lists of runs are spread into a bitmap instead, where that's faster.

must not panic

import ../model/bits { is_rising }
import ./array
import ./bitmap { Words }
import ./form { Form }
import ./offsets { Run }
import ./operation { Operation, filtered }
import ./runs { are_spaced }

// If two lists both have more items than this, making a bitmap of one to probe pays for itself.
const short_list = 128

// With more runs and offsets than this, a result would probably have to be converted to a bitmap.
const long_lists = 384

// The result may be empty, and may not be in the form that suits it.
pub fn combine(operation: Operation, left: Form, right: Form) -> Form {
  proved require left.is_sound() and right.is_sound()
  claim result.holds(operation.applied(left.bits(), right.bits()))

  match (left, right) {
    (:array(a), :array(b)) => array_with_array(operation, a, b)
    (:array(a), :bitmap(b)) => array_with_bitmap(operation, a, b.words)
    (:array(a), :runs(b)) => array_with_runs(operation, a, b)
    (:bitmap(a), :array(b)) => bitmap_with_array(operation, a.words, b)
    (:bitmap(a), :bitmap(b)) => Form.of_words(bitmap.combine(operation, a.words, b.words))
    (:bitmap(a), :runs(b)) => bitmap_with_runs(operation, a.words, b)
    (:runs(a), :array(b)) => runs_with_array(operation, a, b)
    (:runs(a), :bitmap(b)) => runs_with_bitmap(operation, a, b.words)
    (:runs(a), :runs(b)) => :runs(runs.combine(operation, a, b))
  }
}

fn array_with_array(operation: Operation, left: [u16], right: [u16]) -> Form {
  proved require is_rising(left) and is_rising(right)
  claim result.holds(operation.applied(array.bits_of(left), array.bits_of(right)))

  if min(left.size, right.size) > short_list {
    words = bitmap.of_offsets(right)
    if operation.keeps_right_only { return with_offsets(operation, words, left) }
    return array_with_bitmap(operation, left, words)
  }

  :array(array.combine(operation, left, right))
}

fn array_with_bitmap(operation: Operation, left: [u16], right: Box<Words>) -> Form {
  proved require is_rising(left)
  claim result.holds(operation.applied(array.bits_of(left), bitmap.bits_of(right)))

  match operation {
    :intersection | :difference => :array(bitmap.filter(right, left, operation.keeps_both))
    :union | :symmetric_difference => with_offsets(operation, right, left)
  }
}

fn array_with_runs(operation: Operation, left: [u16], right: [Run]) -> Form {
  proved require is_rising(left) and are_spaced(right)
  claim result.holds(operation.applied(array.bits_of(left), runs.bits_of(right)))

  match operation {
    :intersection | :difference => filter_by_runs(right, left, operation.keeps_both)
    :union | :symmetric_difference => runs_with_array(operation, right, left)
  }
}

fn bitmap_with_array(operation: Operation, left: Box<Words>, right: [u16]) -> Form {
  proved require is_rising(right)
  claim result.holds(operation.applied(bitmap.bits_of(left), array.bits_of(right)))

  if operation is :intersection { return :array(bitmap.filter(left, right, true)) }
  with_offsets(operation, left, right)
}

fn with_offsets(operation: Operation, take words: Box<Words>, right: [u16]) -> Form {
  proved require operation.keeps_left_only and is_rising(right)
  claim result.holds(operation.applied(bitmap.bits_of(old words), array.bits_of(right)))

  bitmap.apply_offsets(edit words, operation, right)
  Form.of_words(words)
}

fn bitmap_with_runs(operation: Operation, take left: Box<Words>, right: [Run]) -> Form {
  proved require are_spaced(right)
  claim result.holds(operation.applied(bitmap.bits_of(old left), runs.bits_of(right)))

  bitmap.apply_runs(edit left, operation, right)
  Form.of_words(left)
}

fn runs_with_array(operation: Operation, left: [Run], right: [u16]) -> Form {
  proved require are_spaced(left) and is_rising(right)
  claim result.holds(operation.applied(runs.bits_of(left), array.bits_of(right)))

  if operation is :intersection { return filter_by_runs(left, right, true) }
  if left.size + right.size > long_lists {
    return with_offsets(operation, bitmap.of_runs(left), right)
  }

  :runs(runs.combine(operation, left, array.to_runs(right)))
}

fn runs_with_bitmap(operation: Operation, left: [Run], take right: Box<Words>) -> Form {
  proved require are_spaced(left)
  claim result.holds(operation.applied(runs.bits_of(left), bitmap.bits_of(old right)))

  if operation is not :difference { return bitmap_with_runs(operation, right, left) }

  // Taking the bitmap's points from the runs leaves what the runs share with its inverse.
  bitmap.invert(edit right)
  bitmap_with_runs(:intersection, right, left)
}

fn filter_by_runs(list: [Run], offsets: [u16], keeps_inside: Bool) -> Form {
  proved require are_spaced(list) and is_rising(offsets)
  claim result.holds(filtered(array.bits_of(offsets), runs.bits_of(list), keeps_inside))

  if min(list.size, offsets.size) > short_list {
    :array(bitmap.filter(bitmap.of_runs(list), offsets, keeps_inside))
  } else {
    :array(runs.filter(list, offsets, keeps_inside))
  }
}
