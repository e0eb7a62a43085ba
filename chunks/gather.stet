// Gathers a list of points into pages.

must not panic

part proofs/gather

import masks
import sorted/numbers
import ../model/bits { is_rising, of_list }
import ./array
import ./bitmap { Words, word_count }
import ./chunk { Chunk, bits_in, is_chunk_of }
import ./form { Form }
import ./holder { most_offsets }
import ./offsets { chunk_size }
import ./page { Page, Slot, page_size, slot_count }
import ./pages { Entry, is_page_of, key_count, key_of, number_count, offset_of, slot_of }
import ./spread

// Gathering this many points takes about as long as combining two chunks.
const points_per_chunk = 512

// Sorting this many numbers is quicker than setting up buckets or a bitmap for them.
const short_list = 64

// With this many points in a chunk, it's quicker to mark bytes and pack them than to set bits.
const dense_chunk = 8192

const most_portions = 16
const least_portion_size = 1 << 16

type OutOfOrder {}

// The points can be in any order, and can repeat.
pub fn pages_of(points: [u32]) -> List<Entry> {
  claim pages.holds(result, of_list(points, number_count))

  of_sorted(points) catch OutOfOrder(_) { of_shuffled(points) }
}

spec fn never_falls(points: [u32]) -> Bool {
  every j in 0..points.size {
    every i in 0..j { points[i] <= points[j] }
  }
}

// The order is checked a chunk at a time, so that a long list is only read from memory once.
fn of_sorted(points: [u32]) -> List<Entry> fails OutOfOrder {
  claim if succeeds { pages.holds(result, of_list(points, number_count)) }
  claim if never_falls(points) { succeeds }

  var parts = List<[u32]>(), rest = points
  while not rest.is_empty() {
    invariant every at in 0..number_count {
      points.has(at) == (parts.any(part => part.has(at)) or rest.has(at))
    }

    invariant every j in 0..parts.size {
      parts[j].size > 0
        and (rest.size == 0 or parts[j][0] / page_size < rest[0] / page_size)
        and every i in 0..j {
          parts[i].size > 0 and parts[i][0] / page_size < parts[j][0] / page_size
        }
    }

    invariant if never_falls(points) {
      never_falls(rest) and every part in parts { is_sorted_page(part) }
    }

    decreases rest.size

    part = first_block<page_size>(rest)
    parts.push(part)
    rest = rest[part.size..]
  }

  entries = sorted_pages(parts, points.size / points_per_chunk)
  prove every i in 0..parts.size {
    entries[i].key == parts[i][0] / page_size
      and entries[i].page.size > 0
      and every at in 0..number_count { entries[i].has(at) == parts[i].has(at) }
  } by {
    unfold is_page_with(entries[i], parts[i])
  }

  entries
}

fn sorted_pages(parts: [[u32]], work: Int) -> List<Entry> fails OutOfOrder {
  proved require every part in parts { part.size > 0 }
  claim if succeeds {
    result.size == parts.size and every i in 0..parts.size { is_page_with(result[i], parts[i]) }
  }

  claim if every part in parts { is_sorted_page(part) } { succeeds }

  spread.results(parts.size, work, at => sorted_page(parts[at]))
}

fn sorted_page(points: [u32]) -> Entry fails OutOfOrder {
  proved require points.size > 0
  claim if succeeds { is_page_with(result, points) }
  claim if is_sorted_page(points) { succeeds }

  spec base = points[0] / page_size * page_size
  var page = Page.empty(), rest = points
  spec var next = 0  // The first slot that's free.
  while not rest.is_empty() {
    spec done = points.size - rest.size

    invariant 0 <= done and rest == points[done..] and 0 <= next and page.is_empty_from(next)
    invariant (done == 0 or page.size > 0)
      and (rest.size == 0 or base + next * chunk_size <= rest[0])
    invariant every point in points[..done] { base <= point < base + page_size }
    invariant every at in 0..page_size { page.bits()[at] == points[..done].has(base + at) }
    decreases rest.size

    part = first_block<chunk_size>(rest)
    if key_of(part[0]) != key_of(points[0]) or not is_sorted(part) { fail OutOfOrder {} }
    prove every point in part { point / chunk_size == part[0] / chunk_size }
    prove points[..done + part.size] == points[..done] + part
    push_sorted(edit page, part, proof_only(base))
    spec next = slot_of(part[0]) + 1
    rest = rest[part.size..]
  }

  page.release_spare_room()
  Entry { key: key_of(points[0]), page: Frozen.of(page) }
}

// The points are in order, and all in one chunk. For proofs, `base` is where their page starts.
inline fn push_sorted(edit page: Page, points: [u32], base: ProofOnly<Int>) {
  proved require points.size > 0
    and is_sorted_chunk(points)
    and base == points[0] / page_size * page_size
  proved require page.is_empty_from(slot_of(points[0]))
  claim page.is_empty_from(slot_of(points[0]) + 1) and page.size > 0
  claim every at in 0..page_size {
    page.bits()[at] == ((old page).bits()[at] or points.has(base + at))
  }

  form = sorted_form(points)
  prove form.bits()[points[0] % chunk_size]
  page.push(slot_of(points[0]), Chunk.of(form) else never)
}

// Returns the points that would share a chunk or a page with the first, if they were all in order.
// The last of them does share it, and the point after them is in a later one.
inline fn first_block<block_size>(points: [u32]) -> [u32] fails OutOfOrder {
  require points.size > 0
  claim if never_falls(points) { succeeds }
  claim if succeeds {
    0 < result.size <= points.size
      and result == points[..result.size]
      and points[result.size - 1] / block_size == points[0] / block_size
      and (result.size == points.size or points[result.size] / block_size > points[0] / block_size)
  }

  block = points[0] / block_size
  count = 1 + points[1..].partition_point(point => point / block_size == block)
  if points[count - 1] / block_size != block { fail OutOfOrder {} }
  if points.get(count) is some(next) and next / block_size <= block { fail OutOfOrder {} }
  points[..count]
}

simd fn is_sorted(points: [u32]) -> Bool {
  claim result == never_falls(points)

  var is_in_order = true
  for i in 1..points.size { is_in_order &= points[i - 1] <= points[i] }

  is_in_order
}

simd fn sorted_form(points: [u32]) -> Form {
  proved require points.size > 0 and is_sorted_chunk(points)
  claim result.holds(chunk_bits(points, points[0] / chunk_size))

  spec low_halves = points.map(offset_of)
  proof offsets_are_chunk(points)
  if points.size <= most_offsets {
    var offsets = points.map(offset_of)
    offsets.dedup()
    return :array(offsets)
  }

  var words = bitmap.empty()
  if points.size < dense_chunk {
    for i, point in points {
      invariant every at in 0..chunk_size { bitmap.bits_of(words)[at] == low_halves[..i].has(at) }

      bitmap.add(edit words, offset_of(point))
    }
  } else {
    mark_and_pack(points, edit words)
  }

  Form.of_words(words)
}

// Setting a bit has to wait for the last one in its word, but storing a byte waits for nothing.
simd fn mark_and_pack(points: [u32], edit words: Words) {
  claim bitmap.bits_of(words) == array.bits_of(points.map(offset_of))

  spec low_halves = points.map(offset_of)
  var marks = [u8(0); chunk_size]
  for i, point in points {
    invariant every at in 0..chunk_size { (marks[at] != 0) == low_halves[..i].has(at) }

    marks[offset_of(point)] = 1
  }

  for at in 0..word_count {
    invariant every i in 0..64 * at { has_bit(words[i / 64], i % 64) == (marks[i] != 0) }

    words[at] = masks.bitmask_x64(k => marks[64 * at + k] != 0)
  }
}

// One job's share of the points, in a bucket for each chunk of a range of pages.
type Portion { offsets: List<u16>, starts: List<Size> }

// Whether it has a bucket for each of some chunks, with the offsets of that chunk's points.
spec fn Portion.holds(self, points: [u32], first_bucket: Int, bucket_count: Int) -> Bool {
  @has_buckets(bucket_count)
    and every at in 0..bucket_count { @bits(at) == chunk_bits(points, first_bucket + at) }
}

spec fn Portion.has_buckets(self, count: Int) -> Bool {
  @starts.size == count + 1
    and every at in 0..count { @starts[at] <= @starts[at + 1] <= @offsets.size }
}

spec fn Portion.bits(self, at: Int) -> [Bool] {
  claim result.size == chunk_size

  is_there = 0 <= at and at + 1 < @starts.size and @starts[at] <= @starts[at + 1] <= @offsets.size
  array.bits_of(if is_there { @offsets[@starts[at]..@starts[at + 1]] } else { [] })
}

fn Portion.of(points: [u32], first_bucket: Size, bucket_count: Size) -> Portion {
  proved require first_bucket + bucket_count <= key_count * slot_count
  proved require every point in points {
    first_bucket <= point / chunk_size < first_bucket + bucket_count
  }

  claim result.holds(points, first_bucket, bucket_count)

  var starts = bucket_ends(points, first_bucket, bucket_count)
  spec ends = starts
  proof buckets_are_in_order(points, first_bucket, bucket_count)

  // Each bucket is filled from its end, which leaves its start behind.
  var offsets = List.filled(points.size, u16(0))
  for i, point in points {
    invariant offsets.size == points.size
      and starts.size == ends.size
      and starts[bucket_count] == points.size
    invariant every at in 0..bucket_count {
      starts[at] == ends[at] - in_chunk(points, i, first_bucket + at).size
        and starts[at] >= before_bucket(points, points.size, first_bucket, at)
        and every k in starts[at]..ends[at] {
          offsets[k] == in_chunk(points, i, first_bucket + at)[ends[at] - 1 - k]
        }
    }

    proof chunk_grows(points, i + 1, points.size, point / chunk_size)

    bucket = point / chunk_size - first_bucket
    starts[bucket] -= 1
    offsets[starts[bucket]] = offset_of(point)
  }

  prove every at in 0..bucket_count + 1 {
    starts[at] == before_bucket(points, points.size, first_bucket, at)
  }

  portion = Portion { offsets, starts }
  prove every at in 0..bucket_count {
    portion.bits(at) == chunk_bits(points, first_bucket + at)
  } by {
    bucket_has_chunk(
      portion.offsets[portion.starts[at]..portion.starts[at + 1]],
      points,
      first_bucket + at,
    )
  }

  portion
}

// Returns where each bucket ends, and then where the last one does again.
inline fn bucket_ends(points: [u32], first_bucket: Size, bucket_count: Size) -> List<Size> {
  proved require first_bucket + bucket_count <= key_count * slot_count
  proved require every point in points {
    first_bucket <= point / chunk_size < first_bucket + bucket_count
  }

  claim result.size == bucket_count + 1 and result[bucket_count] == points.size
  claim every at in 0..bucket_count {
    result[at] == before_bucket(points, points.size, first_bucket, at + 1)
  }

  var ends = List<Size>.filled(bucket_count + 1, 0), end: Size = 0
  for i, point in points {
    invariant every at in 0..bucket_count + 1 {
      ends[at] == in_chunk(points, i, first_bucket + at).size
    }

    ends[point / chunk_size - first_bucket] += 1
  }

  proof buckets_are_in_order(points, first_bucket, bucket_count)

  for at in 0..bucket_count + 1 {
    invariant ends.size == bucket_count + 1
      and end == before_bucket(points, points.size, first_bucket, at)
    invariant every k in 0..bucket_count + 1 {
      ends[k]
        == if k < at {
          before_bucket(points, points.size, first_bucket, k + 1)
        } else {
          in_chunk(points, points.size, first_bucket + k).size
        }
    }

    end += ends[at]
    ends[at] = end
  }

  ends
}

fn Portion.bucket(self, at: Size) -> [u16] {
  proved require at + 1 < @starts.size and @starts[at] <= @starts[at + 1] <= @offsets.size
  claim array.bits_of(result) == @bits(at)

  @offsets[@starts[at]..@starts[at + 1]]
}

fn of_shuffled(points: [u32]) -> List<Entry> {
  proved require points.size > 0
  claim pages.holds(result, of_list(points, number_count))

  spec goal = of_list(points, number_count)
  (first_key, last_key) = key_range(points)
  page_count = last_key - first_key + 1
  if points.size <= max(short_list, page_count * slot_count) {
    var in_order = copy points
    numbers.sort_u32s(edit in_order)
    prove never_falls(in_order) and of_list(in_order, number_count) == goal
    return of_surely_sorted(in_order)
  }

  work = points.size / points_per_chunk
  portions = portions_of(points, first_key * slot_count, page_count * slot_count, work)
  results = spread.results(page_count, work + page_count * slot_count, at => {
    Entry.of(u16(first_key + at), bucket_page(portions, at))
  })

  spec keys = range_list(first_key, last_key + 1)
  prove every at in 0..page_count { is_page_of(results[at], goal, first_key + at) } by {
    prove every k in 0..page_size {
      in_any(portions, at * slot_count + k / chunk_size)[k % chunk_size]
        == goal[(first_key + at) * page_size + k]
    }
  }

  prove every at in 0..number_count {
    if goal[at] { keys.has(at / page_size) }
  } by {
    prove first_key <= at / page_size <= last_key
    prove keys[at / page_size - first_key] == at / page_size
  }

  pages.without_gaps(results, proof_only(goal), proof_only(keys))
}

fn of_surely_sorted(points: [u32]) -> List<Entry> {
  proved require never_falls(points)
  claim pages.holds(result, of_list(points, number_count))

  of_sorted(points) catch OutOfOrder(_) { never }
}

fn portions_of(points: [u32], first_bucket: Size, bucket_count: Size, work: Int) -> List<Portion> {
  proved require first_bucket + bucket_count <= key_count * slot_count
  proved require every point in points {
    first_bucket <= point / chunk_size < first_bucket + bucket_count
  }

  claim result.size <= most_portions
    and every portion in result { portion.has_buckets(bucket_count) }
  claim every at in 0..bucket_count { in_any(result, at) == chunk_bits(points, first_bucket + at) }

  parts = points.chunks(max(points.size.ceil_div(most_portions), least_portion_size)).list()
  prove every at in 0..number_count { points.has(at) == parts.any(part => part.has(at)) }
  portions =
    spread.results(parts.size, work, at => Portion.of(parts[at], first_bucket, bucket_count))
  prove every i in 0..parts.size { portions[i].holds(parts[i], first_bucket, bucket_count) }
  portions
}

simd fn key_range(points: [u32]) -> (Size, Size) {
  claim result.1 < key_count and every point in points { result.0 <= point / page_size <= result.1 }

  var lowest = u32.max_value(), highest: u32 = 0
  for point in points {
    (lowest, highest) = (min(lowest, point), max(highest, point))
  }

  (key_of(lowest), key_of(highest))
}

fn bucket_page(portions: [Portion], at: Size) -> Page {
  proved require at < key_count and portions.size <= most_portions
  proved require every portion in portions {
    (at + 1) * slot_count < portion.starts.size and portion.has_buckets(portion.starts.size - 1)
  }

  claim every k in 0..page_size {
    result.bits()[k] == in_any(portions, at * slot_count + k / chunk_size)[k % chunk_size]
  }

  var page = Page.empty(room: slot_count)
  for slot in 0..slot_count {
    invariant page.is_empty_from(slot)
    invariant every k in 0..slot { page.slot_bits(k) == in_any(portions, at * slot_count + k) }

    page.push(slot, bucket_chunk(portions, at * slot_count + slot) else continue)
  }

  page.release_spare_room()
  page
}

simd fn bucket_chunk(portions: [Portion], at: Size) -> Chunk? {
  proved require portions.size <= most_portions
  proved require every portion in portions {
    at + 1 < portion.starts.size and portion.has_buckets(portion.starts.size - 1)
  }

  claim is_chunk_of(result, in_any(portions, at))

  if portions.sum(portion => portion.bucket(at).size) <= short_list {
    var offsets = List<u16>()
    for i, portion in portions {
      invariant every k in 0..chunk_size {
        offsets.has(k) == portions[..i].any(each => each.bits(at)[k])
      }

      offsets.extend(portion.bucket(at))
    }

    offsets.sort()
    offsets.dedup()
    prove array.bits_of(offsets) == in_any(portions, at)
    return Chunk.of(:array(offsets))
  }

  var words = bitmap.empty()
  for i, portion in portions {
    invariant every k in 0..chunk_size {
      bitmap.bits_of(words)[k] == portions[..i].any(each => each.bits(at)[k])
    }

    bitmap.add_all(edit words, portion.bucket(at))
  }

  prove bitmap.bits_of(words) == in_any(portions, at)
  Chunk.of(Form.of_words(words))
}
