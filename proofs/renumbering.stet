part of pointset

// The layer's number that a point of the whole stands for.
spec fn Renumbering.origin(self, at: Int) -> Int {
  match @direction {
    :narrow => members(@part.bits()).get(at) else point_limit
    :widen => rank(@part.bits(), at)
  }
}

// The whole's points in the first range all stand for numbers in the second.
spec fn Renumbering.comes_from(self, start: Int, end: Int, from: Int, to: Int) -> Bool {
  every at in start..end {
    if is_set(@whole.bits(), at) { from <= @origin(at) < to }
  }
}

// The result has no page that the whole lacks.
proof fn has_room_for_goal(job: Renumbering) {
  spec entries = job.whole.pages
  spec keys = entries.map(entry => Int(entry.key))

  claim job.goal().size == point_limit and is_rising(keys)
  claim every at in 0..point_limit {
    if job.goal()[at] { keys.has(at / page_size) }
  }

  claim every i in 0..entries.size {
    pages.is_page_of(entries[i], job.whole.bits(), entries[i].key)
  }
}

// The lowest number from a bound on is the member whose place is that bound's rank.
proof fn next_member(bits: [Bool], start: Int) {
  spec place = rank(bits, start)

  require 0 <= start <= bits.size

  claim place <= total(bits)
  claim (place == total(bits)) == every at in start..bits.size { not bits[at] }
  claim if place < total(bits) {
    start <= members(bits)[place] < bits.size
      and every at in start..members(bits)[place] { not bits[at] }
  }

  if place < total(bits) { member_at(bits, place) }
}

proof fn settled_by_count(job: Renumbering, start: Int, end: Int, from: Int, to: Int) {
  spec count = rank(job.layer.bits(), to) - rank(job.layer.bits(), from)

  require 0 <= start <= end <= point_limit, 0 <= from <= to <= point_limit
  require job.comes_from(start, end, from, to)

  claim if count == 0 {
    every at in start..end { not job.goal()[at] }
  }

  claim if count == to - from {
    every at in start..end { job.goal()[at] == job.whole.bits()[at] }
  }

  empty_or_full_between(job.layer.bits(), from, to)
}

proof fn nothing_moves(job: Renumbering, end: Int) {
  require 0 <= end <= point_limit, rank(job.part.bits(), end) == end
  claim every at in 0..end { job.goal()[at] == job.layer.bits()[at] } by {
    empty_or_full_between(job.part.bits(), 0, end)
    all_between(job.part.bits(), 0, at)
    member_by_rank(job.part.bits(), at)
  }
}

proof fn has_points_in(whole: [Bool], part: [Bool], start: Int) {
  require has_part(whole, part, start), total(part) > 0
  claim rank(whole, start) < rank(whole, start + part.size)

  rank_in_part(whole, part, start, part.size)
}

proof fn ranks_in_part(whole: [Bool], part: [Bool], start: Int) {
  require has_part(whole, part, start)
  claim every k in 0..part.size { rank(whole, start + k) == rank(whole, start) + rank(part, k) }
}

proof fn ranks_between(bits: [Bool], start: Int, end: Int) {
  require 0 <= start <= end <= bits.size
  claim every at in start..end {
    if bits[at] { rank(bits, start) <= rank(bits, at) < rank(bits, end) }
  }
}

// The narrowed layer has this number, and it stands for a point in the range.
spec fn has_from(layer: [Bool], part: [Bool], at: Int, start: Int, end: Int) -> Bool {
  0 <= at < total(part) and start <= members(part)[at] < end and is_set(layer, members(part)[at])
}

// The chunk has those numbers, counting from `base`, and no others.
spec fn is_narrowed_from(
  chunk: [Bool],
  layer: [Bool],
  part: [Bool],
  base: Int,
  start: Int,
  end: Int,
) -> Bool {
  chunk.size == chunk_size
    and every k in 0..chunk_size { chunk[k] == has_from(layer, part, base + k, start, end) }
}

// One chunk of the layer, narrowed by itself, has the numbers that come from that chunk.
proof fn narrowed_in_part(layer: [Bool], part: [Bool], start: Int, base: Int) {
  spec end = start + chunk_size
  spec before = rank(part, start)

  require 0 <= start, end <= layer.size, layer.size == part.size

  claim every k in 0..chunk_size {
    has_from(layer, part, base + k, start, end)
      == is_set(narrowed(layer[start..end], part[start..end]), base + k - before)
  } by {
    i = base + k - before
    if 0 <= i < total(part[start..end]) {
      member_at(part[start..end], i)
      prove members(part)[base + k] == start + members(part[start..end])[i]
    }
  }

  claim every i in 0..total(part) { is_set(part, members(part)[i]) }

  members_of_part(part, part[start..end], start)
}
