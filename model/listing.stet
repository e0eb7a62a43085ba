// Lemmas on listing a plain bitmap's numbers.

import ./bits { is_rising, is_set, members, members_below, of_list, rank, total }
import ./counting { has_part, none_between, rank_grows, rank_in_part, rank_step, same_between }

// The list begins with the set numbers that are below `end`. Anything may come after those.
pub spec fn lists_below(list: [Int], bits: [Bool], end: Int) -> Bool {
  rank(bits, end) <= min(list.size, total(bits))
    and every i in 0..rank(bits, end) { list[i] == members(bits)[i] }
}

pub proof fn member_at(bits: [Bool], i: Int) {
  require 0 <= i < total(bits)
  claim is_set(bits, members(bits)[i]) and rank(bits, members(bits)[i]) == i
}

// A number's rank is where it belongs among the members.
pub proof fn place_of(bits: [Bool], at: Int) {
  require 0 <= at <= bits.size
  claim rank(bits, at) <= total(bits)
  claim every i in 0..total(bits) { (members(bits)[i] < at) == (i < rank(bits, at)) }
}

pub proof fn member_by_rank(bits: [Bool], at: Int) {
  require 0 <= at < bits.size
  claim bits[at] == (rank(bits, at) < total(bits) and members(bits)[rank(bits, at)] == at)
}

pub proof fn members_rise(bits: [Bool]) {
  claim is_rising(members(bits))
  claim every i in 0..total(bits) { is_set(bits, members(bits)[i]) } by { member_at(bits, i) }
  claim of_list(members(bits), bits.size) == bits

  prove every j in 0..total(bits) {
    every i in 0..j { members(bits)[i] < members(bits)[j] }
  } by {
    member_at(bits, j)
    place_of(bits, members(bits)[j])
  }

  prove every i in 0..total(bits) { is_set(bits, members(bits)[i]) } by { member_at(bits, i) }
  prove every at in 0..bits.size { members(bits).has(at) == bits[at] } by {
    member_by_rank(bits, at)
  }
}

proof fn rank_in_rising(list: [Int], size: Int, count: Int, at: Int) {
  require is_rising(list), every number in list { 0 <= number < size }
  require 0 <= count <= list.size, 0 <= at <= size
  require count == 0 or list[count - 1] < at, count == list.size or at <= list[count]
  decreases count
  claim rank(of_list(list, size), at) == count

  bits = of_list(list, size)
  if count > 0 {
    rank_in_rising(list, size, count - 1, list[count - 1])
    rank_step(bits, list[count - 1])
  }
}

// So there's only one rising list for each bitmap.
pub proof fn rising_is_members(list: [Int], size: Int) {
  require 0 <= size, is_rising(list), every number in list { 0 <= number < size }
  claim list == members(of_list(list, size))

  bits = of_list(list, size)
  rank_in_rising(list, size, list.size, size)
  prove every i in 0..list.size { members(bits)[i] == list[i] } by {
    rank_in_rising(list, size, i, list[i])
    member_by_rank(bits, list[i])
  }
}

// Where two bitmaps agree, the members of one can be copied from those of the other.
pub proof fn same_members_between(a: [Bool], b: [Bool], start: Int, end: Int) {
  require 0 <= start <= end <= min(a.size, b.size), every at in start..end { a[at] == b[at] }
  claim rank(a, start) <= rank(a, end) <= total(a), rank(b, end) <= total(b)
  claim rank(a, end) - rank(a, start) == rank(b, end) - rank(b, start)
  claim every i in rank(a, start)..rank(a, end) {
    members(a)[i] == members(b)[i - rank(a, start) + rank(b, start)]
  }

  same_between(a, b, start, end)
  place_of(a, start)
  place_of(a, end)
  prove every i in rank(a, start)..rank(a, end) {
    members(a)[i] == members(b)[i - rank(a, start) + rank(b, start)]
  } by {
    member_by_rank(b, members(a)[i])
  }
}

pub proof fn members_of_part(whole: [Bool], part: [Bool], start: Int) {
  require has_part(whole, part, start)
  claim rank(whole, start + part.size) == rank(whole, start) + total(part) <= total(whole)
  claim every i in 0..total(part) {
    members(whole)[rank(whole, start) + i] == start + members(part)[i]
  }

  rank_in_part(whole, part, start, part.size)
  prove every i in 0..total(part) {
    members(whole)[rank(whole, start) + i] == start + members(part)[i]
  } by {
    member_at(part, i)
    rank_in_part(whole, part, start, members(part)[i])
    member_by_rank(whole, start + members(part)[i])
  }
}
