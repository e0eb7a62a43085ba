// A set's pages, in rising order of their keys. None is empty.

import ./offsets { chunk_size }
import ./operation { Operation }
import ./page { Page, Slot, page_size, slot_count }
import ./spread

// Sets that have a page in common share its memory, until one of them changes it.
pub data Entry { key: u16, page: Frozen<Page> }

// Returns none if the page has no points.
pub fn Entry.of(key: u16, take page: Page) -> Entry? {
  if page.size == 0 { none } else { Entry { key, page: Frozen.of(page) } }
}

pub fn key_of(point: u32) -> u16 { u16(point / page_size) }

pub fn slot_of(point: u32) -> Slot { Int(point / chunk_size % slot_count) }

pub fn offset_of(point: u32) -> u16 { u16(point % chunk_size) }

// Counts the pages with a lower key, which is also where a page with this key belongs.
pub inline fn position_of(pages: [Entry], key: Int) -> Size {
  // A page is so wide that few sets skip one, and then there's no need to search.
  guess = key - (pages.first() else return 0).key
  if pages.get(guess)?.key == key { return guess }
  pages.partition_point(entry => entry.key < key)
}

// Returns a full page for each key from `start` up to `end`. They all share their memory.
pub fn full(start: Size, end: Size) -> List<Entry> {
  page = Frozen.of(Page.full())
  List.filled_by(end - start, i => Entry { key: u16(start + i), page })
}

// Has all the full pages share their memory, so that an unbroken stretch is small however it was
// made.
pub fn share_full(edit entries: [Entry]) {
  first = entries.find_where(entry => entry.page.is_full()) else return
  for at in first + 1..entries.size {
    if entries[at].page.is_full() { entries[at].page = entries[first].page }
  }
}

// Does the same for one page that has just become full.
pub fn share_one(edit entries: [Entry], at: Size) {
  key = entries[at].key
  other = entries.find_where(entry => entry.key != key and entry.page.is_full()) else return
  entries[at].page = entries[other].page
}

// Where the page of a result comes from, by its position in the left set, the right or both.
type Source = left(Size) | right(Size) | both(Size, Size)

// A page that only one side has is shared with the result, and not copied.
pub fn combine(operation: Operation, left: [Entry], right: [Entry]) -> List<Entry> {
  sources = sources_of(operation, left, right)
  chunks = sources.sum(source => if source is :both(i, _) { left[i].page.chunks.size } else { 0 })
  without_gaps(spread.results(sources.size, chunks, at => match sources[at] {
    :left(i) => some(left[i])
    :right(j) => some(right[j])
    :both(i, j) => combine_pair(operation, left[i], right[j])
  }))
}

fn sources_of(operation: Operation, left: [Entry], right: [Entry]) -> List<Source> {
  var sources = List<Source>(), i: Size = 0, j: Size = 0
  while i < left.size or j < right.size {
    if j == right.size or (i < left.size and left[i].key < right[j].key) {
      if operation.keeps_left_only { sources.push(:left(i)) }
      i += 1
    } else if i == left.size or right[j].key < left[i].key {
      if operation.keeps_right_only { sources.push(:right(j)) }
      j += 1
    } else {
      sources.push(:both(i, j))
      (i, j) = (i + 1, j + 1)
    }
  }

  sources
}

pub fn without_gaps(take results: List<Entry?>) -> List<Entry> {
  var entries = List<Entry>()
  entries.reserve_exact(results.count(result => result is not none))
  for result in take results { entries.push(take result else continue) }
  entries
}

// Returns none if no points are left.
fn combine_pair(operation: Operation, left: Entry, right: Entry) -> Entry? {
  match operation {
    :union if left.page.is_full() => left
    :union if right.page.is_full() => right
    :intersection if left.page.is_full() => right
    :intersection if right.page.is_full() => left
    :difference if right.page.is_full() => none
    else => Entry.of(left.key, left.page.combine(operation, right.page.value))
  }
}
