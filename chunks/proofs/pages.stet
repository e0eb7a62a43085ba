part of pages

pub proof fn entry_is_part(entries: [Entry], i: Int) {
  require are_in_order(entries), 0 <= i < entries.size
  claim has_part(bits_of(entries), entries[i].page.bits(), entries[i].key * page_size)

  prove every at in 0..page_size {
    entries[i].page.bits()[at] == bits_of(entries)[entries[i].key * page_size + at]
  } by {
    prove entries[i].has(entries[i].key * page_size + at) == entries[i].page.bits()[at]
  }
}

proof fn full_pages_are_equal(a: Page, b: Page) {
  require a.is_full(), b.is_full()
  claim a == b

  empty_or_full(a.bits())
  empty_or_full(b.bits())
  same_bits_same_page(a, b)
}

pub spec fn key_or_end(entries: [Entry], i: Int) -> Int {
  if 0 <= i < entries.size { Int(entries[i].key) } else { key_count }
}

spec fn key_at(source: Source, left: [Entry], right: [Entry]) -> Int {
  match source {
    :left(i) | :both(i, _) => key_or_end(left, i)
    :right(j) => key_or_end(right, j)
  }
}

spec fn is_source(source: Source, operation: Operation, left: [Entry], right: [Entry]) -> Bool {
  match source {
    :left(i) => i < left.size
      and operation.keeps_left_only
      and every entry in right { entry.key != left[i].key }
    :right(j) => j < right.size
      and operation.keeps_right_only
      and every entry in left { entry.key != right[j].key }
    :both(i, j) => i < left.size and j < right.size and left[i].key == right[j].key
  }
}

// The sources are in order, and there's one for each page below `end` that the result has points
// in.
spec fn are_sources_below(
  sources: [Source],
  operation: Operation,
  left: [Entry],
  right: [Entry],
  end: Int,
) -> Bool {
  (every source in sources {
    is_source(source, operation, left, right) and key_at(source, left, right) < end
  })
    and (every j in 0..sources.size {
      every i in 0..j {
        key_at(sources[i], left, right) < key_at(sources[j], left, right)
      }
    })
    and every at in 0..number_count {
      if at / page_size < end and operation.keeps(bits_of(left)[at], bits_of(right)[at]) {
        any source in sources { key_at(source, left, right) == at / page_size }
      }
    }
}

// These are the bitmap's pages with keys below `end`.
pub spec fn holds_below(entries: [Entry], bits: [Bool], end: Int) -> Bool {
  are_sound(entries)
    and bits.size == number_count
    and (every entry in entries { entry.key < end })
    and every at in 0..number_count { bits_of(entries)[at] == (at / page_size < end and bits[at]) }
}

pub proof fn next_page(entries: [Entry], bits: [Bool], end: Int, key: Int, entry: Entry?) {
  require holds_below(entries, bits, end), 0 <= end <= key, is_page_of(entry, bits, key)
  require every at in end * page_size..key * page_size { not bits[at] }
  claim holds_below(if entry is some(next) { entries + [next] } else { entries }, bits, key + 1)

  if entry is some(next) {
    prove every at in 0..number_count { next.has(at) == (at / page_size == key and bits[at]) }
    prove every at in 0..number_count {
      bits_of(entries + [next])[at] == (bits_of(entries)[at] or next.has(at))
    }
  }
}

// The numbers between two pages have no points. `i` is the position of the later one.
pub proof fn gap_before(entries: [Entry], i: Int, number: Int) {
  spec end = key_or_end(entries, i) * page_size

  require are_in_order(entries), 0 <= i <= entries.size, 0 <= number <= end
  require i == 0 or (entries[i - 1].key + 1) * page_size <= number

  claim every at in number..end { not bits_of(entries)[at] }
  claim rank(bits_of(entries), number) == rank(bits_of(entries), end)

  prove every at in number..end { not bits_of(entries)[at] }
  none_between(bits_of(entries), number, end)
}

// How many points are in the pages before a position.
pub spec fn points_before(entries: [Entry], i: Int) -> Int {
  rank(bits_of(entries), key_or_end(entries, i) * page_size)
}

pub proof fn page_is_counted(entries: [Entry], i: Int) {
  require are_in_order(entries), 0 <= i < entries.size
  claim points_before(entries, i + 1) == points_before(entries, i) + entries[i].page.size

  entry_is_part(entries, i)
  rank_in_part(bits_of(entries), entries[i].page.bits(), entries[i].key * page_size, page_size)
  gap_before(entries, i + 1, (entries[i].key + 1) * page_size)
}
