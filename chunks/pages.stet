// A set's pages, in rising order of their keys. None is empty.

import ./chunk { Chunk }
import ./offsets { chunk_size }
import ./operation { Operation }
import ./page { Page, Slot, page_size, slot_count }

// Sets that have a page in common share its memory, until one of them changes it.
pub data Entry { key: u16, page: Frozen<Page> }

pub fn key_of(point: u32) -> u16 { u16(point / page_size) }

pub fn slot_of(point: u32) -> Slot { Int(point / chunk_size % slot_count) }

pub fn offset_of(point: u32) -> u16 { u16(point % chunk_size) }

// Counts the pages with a lower key, which is also where a page with this key belongs.
pub inline fn position_of(pages: [Entry], key: Int) -> Size {
  // A page is so wide that few sets skip one, and then there's no need to search.
  guess = key - (pages.first() else return 0).key
  if pages.get(guess)?.key == key { return guess }
  pages.partition_point(entry => entry.key < key)
}

// Returns a full page for each key from `start` up to `end`. They all share their memory.
pub fn full(start: Size, end: Size) -> List<Entry> {
  page = Frozen.of(Page.full())
  List.filled_by(end - start, i => Entry { key: u16(start + i), page })
}

// Calls visit with each chunk in order, and the high half of its point numbers.
pub inline fn each_chunk(entry: Entry, visit: fn(u16, Chunk)) {
  for slot in 0..slot_count {
    if entry.page.get(slot) is some(chunk) { visit(u16(entry.key * slot_count + slot), chunk) }
  }
}

// Gathers chunks into pages. They come in rising order, with the high half of their point numbers.
pub fn of_chunks(chunks: [(u16, Chunk)]) -> List<Entry> {
  chunks.chunks_by(((high, _)) => high / slot_count).map(group => {
    var slots: u32 = 0, at = 0
    for (high, _) in group { slots |= u32(1) << (high % slot_count) }
    page = Page.of(slots, _ => {
      at += 1
      copy group[at - 1].1
    })

    Entry { key: group[0].0 / slot_count, page: Frozen.of(page) }
  })
}

// A page that only one side has is shared with the result, and not copied.
pub fn combine(operation: Operation, all_left: [Entry], all_right: [Entry]) -> List<Entry> {
  var pages = List<Entry>(), left = all_left, right = all_right
  while left.first() is some(a) and right.first() is some(b) {
    decreases left.size + right.size

    if a.key < b.key {
      if operation.keeps_left_only { pages.push(a) }
      left = left[1..]
    } else if b.key < a.key {
      if operation.keeps_right_only { pages.push(b) }
      right = right[1..]
    } else {
      if combine_pair(operation, a, b) is some(entry) { pages.push(entry) }
      (left, right) = (left[1..], right[1..])
    }
  }

  if operation.keeps_left_only { pages.extend(left) }
  if operation.keeps_right_only { pages.extend(right) }
  pages
}

// Returns none if no points are left.
fn combine_pair(operation: Operation, left: Entry, right: Entry) -> Entry? {
  match operation {
    :union if left.page.is_full() => left
    :union if right.page.is_full() => right
    :intersection if left.page.is_full() => right
    :intersection if right.page.is_full() => left
    :difference if right.page.is_full() => none
    else => {
      page = left.page.combine(operation, right.page.value)
      if page.size == 0 { none } else { Entry { key: left.key, page: Frozen.of(page) } }
    }
  }
}
