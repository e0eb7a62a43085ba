// A set's pages, in rising order of their keys. None is empty.

must not panic

part proofs/pages

import ../model/bits { is_rising, is_set, members, of_range, rank, total }
import ../model/counting { empty_or_full, has_part, none_between, part_replaced, rank_in_part }
import ../model/listing { member_at, place_of }
import ./batch { batch_row, is_batch }
import ./offsets { Goal, chunk_size }
import ./operation { Operation }
import ./page { Page, Slot, page_size, same_bits_same_page, slot_count }
import ./spread

pub const key_count = 2048
pub const number_count = key_count * page_size

// Sets that have a page in common share its memory, until one of them changes it.
pub data Entry { key: u16, page: Frozen<Page> }

pub spec fn Entry.has(self, at: Int) -> Bool {
  0 <= at and at / page_size == @key and @page.bits()[at % page_size]
}

pub spec fn bits_of(entries: [Entry]) -> [Bool] {
  opaque

  claim result.size == number_count
  claim every at in 0..number_count { result[at] == entries.any(entry => entry.has(at)) }

  range_list(0, number_count).map(at => entries.any(entry => entry.has(at)))
}

pub spec fn are_in_order(entries: [Entry]) -> Bool {
  every j in 0..entries.size {
    entries[j].key < key_count and every i in 0..j { entries[i].key < entries[j].key }
  }
}

pub spec fn are_sound(entries: [Entry]) -> Bool {
  are_in_order(entries) and every entry in entries { entry.page.size > 0 }
}

// Whether these are the pages of a set that has just these bits.
pub spec fn holds(entries: [Entry], bits: [Bool]) -> Bool {
  are_sound(entries) and bits_of(entries) == bits
}

// Whether this is the bitmap's page with some key, or none if that has no points.
pub spec fn is_page_of(entry: Entry?, bits: [Bool], key: Int) -> Bool {
  0 <= key < key_count and bits.size == number_count and match entry {
    some(present) => present.key == key
      and present.page.size > 0
      and has_part(bits, present.page.bits(), key * page_size)
    none => every at in key * page_size..(key + 1) * page_size { not bits[at] }
  }
}

// Returns none if the page has no points.
pub fn Entry.of(key: u16, take page: Page) -> Entry? {
  claim match result {
    some(entry) => entry.key == key and entry.page.value == old page and entry.page.size > 0
    none => every at in 0..page_size { not (old page).bits()[at] }
  }

  proof empty_or_full(page.bits())
  if page.size == 0 { none } else { Entry { key, page: Frozen.of(page) } }
}

pub fn key_of(point: u32) -> u16 { u16(point / page_size) }

pub fn slot_of(point: u32) -> Slot { Int(point / chunk_size % slot_count) }

pub fn offset_of(point: u32) -> u16 { u16(point % chunk_size) }

// Counts the pages with a lower key, which is also where a page with this key belongs.
pub inline fn position_of(pages: [Entry], key: Int) -> Size {
  require 0 <= key <= key_count
  proved require are_in_order(pages)
  claim result <= pages.size and every i in 0..pages.size { (pages[i].key < key) == (i < result) }

  // A page is so wide that few sets skip one, and then there's no need to search.
  guess = key - (pages.first() else return 0).key
  if pages.get(guess)?.key == key { return guess }
  pages.partition_point(entry => entry.key < key)
}

// Writes the first points from `start` on, and returns how many.
pub inline fn write_batch(entries: [Entry], start: u32, edit out: [u32]) -> Size {
  proved require are_in_order(entries) and out.size > batch_row
  claim is_batch(out, result, bits_of(entries), start, number_count)

  set: Goal = proof_only(bits_of(entries))
  first = position_of(entries, key_of(start))
  var count: Size = 0
  proof {
    place_of(set, start)
    if start < key_or_end(entries, first) * page_size { gap_before(entries, first, start) }
  }

  for at in first..entries.size {
    invariant count < out.size - batch_row
    invariant is_batch(out, count, set, start, max(key_or_end(entries, at) * page_size, start))

    base = Int(entries[at].key) * page_size
    proof entry_is_part(entries, at)
    more = entries[at].page.write_batch(base, max(start - base, 0), edit out[count..], set)
    count += more
    if count == out.size - batch_row { return count }
  }

  count
}

// Returns a full page for each key from `start` up to `end`. They all share their memory.
pub fn full(start: Size, end: Size) -> List<Entry> {
  require start <= end <= key_count
  claim holds(result, of_range(start * page_size, end * page_size, number_count))

  page = Frozen.of(Page.full())
  proof empty_or_full(page.bits())
  entries = List.filled_by(end - start, i => Entry { key: u16(start + i), page })
  prove every at in start * page_size..end * page_size { entries[at / page_size - start].has(at) }
  entries
}

// Has all the full pages share their memory, so that an unbroken stretch is small however it was
// made.
pub fn share_full(edit entries: [Entry]) {
  claim entries == old entries

  first = entries.find_where(entry => entry.page.is_full()) else return
  for at in first + 1..entries.size {
    if entries[at].page.is_full() {
      proof full_pages_are_equal(entries[at].page, entries[first].page)
      entries[at].page = entries[first].page
    }
  }
}

// Does the same for one page that has just become full.
pub fn share_one(edit entries: [Entry], at: Size) {
  require at < entries.size
  proved require entries[at].page.is_full()
  claim entries == old entries

  key = entries[at].key
  other = entries.find_where(entry => entry.key != key and entry.page.is_full()) else return
  proof full_pages_are_equal(entries[at].page, entries[other].page)
  entries[at].page = entries[other].page
}

// Where the page of a result comes from, by its position in the left set, the right or both.
type Source = left(Size) | right(Size) | both(Size, Size)

// A page that only one side has is shared with the result, and not copied.
pub fn combine(operation: Operation, left: [Entry], right: [Entry]) -> List<Entry> {
  proved require are_sound(left) and are_sound(right)
  claim holds(result, operation.applied(bits_of(left), bits_of(right)))

  spec goal = operation.applied(bits_of(left), bits_of(right))
  sources = sources_of(operation, left, right)
  var chunks = 0
  for at, source in sources {
    invariant 0 <= chunks <= at * slot_count

    if source is :both(i, _) { chunks += left[i].page.chunks.size }
  }

  results =
    spread.results(sources.size, chunks, at => page_from(operation, left, right, sources[at]))
  spec keys = sources.map(source => key_at(source, left, right))
  prove every at in 0..results.size { is_page_of(results[at], goal, keys[at]) }
  without_gaps(results, proof_only(goal), proof_only(keys))
}

inline fn page_from(operation: Operation, left: [Entry], right: [Entry], source: Source) -> Entry? {
  proved require are_sound(left) and are_sound(right) and is_source(source, operation, left, right)
  claim is_page_of(
    result,
    operation.applied(bits_of(left), bits_of(right)),
    key_at(source, left, right),
  )

  proof {
    if source is :left(i) | :both(i, _) { entry_is_part(left, i) }
    if source is :right(j) | :both(_, j) { entry_is_part(right, j) }
  }

  match source {
    :left(i) => some(left[i])
    :right(j) => some(right[j])
    :both(i, j) => combine_pair(operation, left[i], right[j])
  }
}

fn sources_of(operation: Operation, left: [Entry], right: [Entry]) -> List<Source> {
  proved require are_in_order(left) and are_in_order(right)
  claim result.size <= key_count and are_sources_below(result, operation, left, right, key_count)

  var sources = List<Source>(), i: Size = 0, j: Size = 0
  spec var done = 0  // The keys below this have been dealt with.
  while i < left.size or j < right.size {
    invariant i <= left.size and j <= right.size and sources.size <= done <= key_count
    invariant every k in 0..left.size { (left[k].key < done) == (k < i) }
    invariant every k in 0..right.size { (right[k].key < done) == (k < j) }
    invariant are_sources_below(sources, operation, left, right, done)
    decreases left.size - i + right.size - j

    spec key = min(key_or_end(left, i), key_or_end(right, j))
    if j == right.size or (i < left.size and left[i].key < right[j].key) {
      if operation.keeps_left_only { sources.push(:left(i)) }
      i += 1
    } else if i == left.size or right[j].key < left[i].key {
      if operation.keeps_right_only { sources.push(:right(j)) }
      j += 1
    } else {
      sources.push(:both(i, j))
      (i, j) = (i + 1, j + 1)
    }

    spec done = key + 1
  }

  sources
}

// For proofs, each result is the goal's page with the matching key, and it has no other points.
pub fn without_gaps(
  take results: List<Entry?>,
  goal: ProofOnly<List<Bool>>,
  keys: ProofOnly<List<Int>>,
) -> List<Entry> {
  proved require keys.size == results.size and is_rising(keys) and goal.size == number_count
  proved require every i in 0..keys.size { is_page_of(results[i], goal, keys[i]) }
  proved require every at in 0..number_count {
    if goal[at] { keys.has(at / page_size) }
  }

  claim holds(result, goal)

  var entries = List<Entry>()
  entries.reserve_exact(results.count(result => result is not none))
  for i, result in take results {
    invariant entries.size <= i
      and holds_below(entries, goal, if i == 0 { 0 } else { keys[i - 1] + 1 })

    entries.push(take result else continue)
  }

  entries
}

// Returns none if no points are left.
fn combine_pair(operation: Operation, left: Entry, right: Entry) -> Entry? {
  spec goal = operation.applied(left.page.bits(), right.page.bits())
  proved require left.key == right.key and left.page.size > 0 and right.page.size > 0
  claim match result {
    some(entry) => entry.key == left.key and entry.page.size > 0 and entry.page.bits() == goal
    none => every at in 0..page_size { not goal[at] }
  }

  proof {
    empty_or_full(left.page.bits())
    empty_or_full(right.page.bits())
  }

  match operation {
    :union if left.page.is_full() => left
    :union if right.page.is_full() => right
    :intersection if left.page.is_full() => right
    :intersection if right.page.is_full() => left
    :difference if right.page.is_full() => none
    else => Entry.of(left.key, left.page.combine(operation, right.page.value))
  }
}
