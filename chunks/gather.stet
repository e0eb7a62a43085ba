// Gathers a list of points into pages.

import masks
import sorted/numbers
import ./bitmap { Words, word_count }
import ./chunk { Chunk }
import ./form { Form, most_offsets }
import ./offsets { chunk_size }
import ./page { Page, Slot, page_size, slot_count }
import ./pages { Entry, key_of, offset_of, slot_of }
import ./spread

// Gathering this many points takes about as long as combining two chunks.
const points_per_chunk = 512

// Sorting this many numbers is quicker than setting up buckets or a bitmap for them.
const short_list = 64

// With this many points in a chunk, it's quicker to mark bytes and pack them than to set bits.
const dense_chunk = 8192

const most_batches = 16
const least_batch_size = 1 << 16

type OutOfOrder {}

// The points can be in any order, and can repeat.
pub fn pages_of(points: [u32]) -> List<Entry> {
  of_sorted(points) catch OutOfOrder(_) { of_shuffled(points) }
}

// The order is checked a chunk at a time, so that a long list is only read from memory once.
fn of_sorted(points: [u32]) -> List<Entry> fails OutOfOrder {
  var parts = List<[u32]>(), rest = points
  while not rest.is_empty() {
    part = first_block(rest, page_size)
    parts.push(part)
    rest = rest[part.size..]
  }

  spread.results(parts.size, points.size / points_per_chunk, at => sorted_page(parts[at]))
}

fn sorted_page(points: [u32]) -> Entry fails OutOfOrder {
  var page = Page.empty(), rest = points
  while not rest.is_empty() {
    part = first_block(rest, chunk_size)
    if key_of(part[0]) != key_of(points[0]) or not is_sorted(part) { fail OutOfOrder {} }
    if Chunk.of(sorted_form(part)) is some(chunk) { page.push(slot_of(part[0]), chunk) }
    rest = rest[part.size..]
  }

  page.release_spare_room()
  Entry { key: key_of(points[0]), page: Frozen.of(page) }
}

// Returns the points that would share a chunk or a page with the first, if they were all in order.
// The last of them does share it, and the point after them is in a later one.
inline fn first_block(points: [u32], block_size: u32) -> [u32] fails OutOfOrder {
  block = points[0] / block_size
  count = 1 + points[1..].partition_point(point => point / block_size == block)
  if points[count - 1] / block_size != block { fail OutOfOrder {} }
  if points.get(count) is some(next) and next / block_size <= block { fail OutOfOrder {} }
  points[..count]
}

simd fn is_sorted(points: [u32]) -> Bool {
  var is_rising = true
  for i in 1..points.size { is_rising &= points[i - 1] <= points[i] }
  is_rising
}

// The points are in order, and all in one chunk.
simd fn sorted_form(points: [u32]) -> Form {
  if points.size <= most_offsets {
    var offsets = points.map(offset_of)
    offsets.dedup()
    return :array(offsets)
  }

  var words = bitmap.empty()
  if points.size < dense_chunk {
    for point in points { bitmap.add(edit words, offset_of(point)) }
  } else {
    mark_and_pack(points, edit words)
  }

  Form.of_words(words)
}

// Setting a bit has to wait for the last one in its word, but storing a byte waits for nothing.
simd fn mark_and_pack(points: [u32], edit words: Words) {
  var marks = [u8(0); chunk_size]
  for point in points { marks[offset_of(point)] = 1 }
  for at in 0..word_count { words[at] = masks.bitmask_x64(k => marks[64 * at + k] != 0) }
}

// Some of the points, in a bucket for each chunk of a range of pages.
type Batch { offsets: List<u16>, starts: List<Size> }

fn Batch.of(points: [u32], first_bucket: Size, bucket_count: Size) -> Batch {
  var starts = List<Size>.filled(bucket_count + 1, 0), end: Size = 0
  for point in points { starts[point / chunk_size - first_bucket] += 1 }
  for edit start in starts {
    end += start
    start = end
  }

  // Each bucket is filled from its end, which leaves its start behind.
  var offsets = List.filled(points.size, u16(0))
  for point in points {
    edit start = starts[point / chunk_size - first_bucket]
    start -= 1
    offsets[start] = offset_of(point)
  }

  Batch { offsets, starts }
}

fn Batch.bucket(self, at: Size) -> [u16] { @offsets[@starts[at]..@starts[at + 1]] }

fn of_shuffled(points: [u32]) -> List<Entry> {
  (first_key, last_key) = key_range(points)
  page_count = last_key - first_key + 1
  if points.size <= max(short_list, page_count * slot_count) {
    var in_order = copy points
    numbers.sort_u32s(edit in_order)
    return of_sorted(in_order) catch OutOfOrder(_) { panic("sorted points are out of order") }
  }

  work = points.size / points_per_chunk
  parts = points.chunks(max(points.size.ceil_div(most_batches), least_batch_size)).list()
  batches = spread.results(parts.size, work, at => {
    Batch.of(parts[at], first_key * slot_count, page_count * slot_count)
  })

  pages.without_gaps(
    spread.results(page_count, work + page_count * slot_count, at => {
      Entry.of(u16(first_key + at), bucket_page(batches, at))
    }),
    proof_only([]),
    proof_only([]),
  )
}

simd fn key_range(points: [u32]) -> (Size, Size) {
  var lowest = u32.max_value(), highest: u32 = 0
  for point in points {
    (lowest, highest) = (min(lowest, point), max(highest, point))
  }

  (key_of(lowest), key_of(highest))
}

fn bucket_page(batches: [Batch], at: Size) -> Page {
  var page = Page.empty(room: slot_count)
  for slot in 0..slot_count {
    page.push(slot, bucket_chunk(batches, at * slot_count + slot) else continue)
  }

  page.release_spare_room()
  page
}

simd fn bucket_chunk(batches: [Batch], at: Size) -> Chunk? {
  if batches.sum(batch => batch.bucket(at).size) <= short_list {
    var offsets = List<u16>()
    for batch in batches { offsets.extend(batch.bucket(at)) }
    offsets.sort()
    offsets.dedup()
    return Chunk.of(:array(offsets))
  }

  var words = bitmap.empty()
  for batch in batches {
    for offset in batch.bucket(at) { bitmap.add(edit words, offset) }
  }

  Chunk.of(Form.of_words(words))
}
