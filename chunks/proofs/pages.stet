part of pages

pub proof fn entry_is_part(entries: [Entry], i: Int) {
  require are_in_order(entries), 0 <= i < entries.size
  claim has_part(bits_of(entries), entries[i].page.bits(), entries[i].key * page_size)
}

proof fn full_pages_are_equal(a: Page, b: Page) {
  require a.is_full(), b.is_full()
  claim a == b

  empty_or_full(a.bits())
  empty_or_full(b.bits())
  same_bits_same_page(a, b)
}

pub spec fn key_or_end(entries: [Entry], i: Int) -> Int {
  if 0 <= i < entries.size { Int(entries[i].key) } else { key_count }
}

spec fn key_at(source: Source, left: [Entry], right: [Entry]) -> Int {
  match source {
    :left(i) | :both(i, _) => key_or_end(left, i)
    :right(j) => key_or_end(right, j)
  }
}

spec fn is_source(source: Source, operation: Operation, left: [Entry], right: [Entry]) -> Bool {
  match source {
    :left(i) => i < left.size
      and operation.keeps_left_only
      and every entry in right { entry.key != left[i].key }
    :right(j) => j < right.size
      and operation.keeps_right_only
      and every entry in left { entry.key != right[j].key }
    :both(i, j) => i < left.size and j < right.size and left[i].key == right[j].key
  }
}

// The sources are in order, and there's one for each page below `end` that the result has points
// in.
spec fn are_sources_below(
  sources: [Source],
  operation: Operation,
  left: [Entry],
  right: [Entry],
  end: Int,
) -> Bool {
  (every source in sources {
    is_source(source, operation, left, right) and key_at(source, left, right) < end
  })
    and (every j in 0..sources.size {
      every i in 0..j {
        key_at(sources[i], left, right) < key_at(sources[j], left, right)
      }
    })
    and every at in 0..number_count {
      if at / page_size < end and operation.keeps(bits_of(left)[at], bits_of(right)[at]) {
        any source in sources { key_at(source, left, right) == at / page_size }
      }
    }
}

// These are the bitmap's pages with keys below `end`.
pub spec fn holds_below(entries: [Entry], bits: [Bool], end: Int) -> Bool {
  are_sound(entries)
    and bits.size == number_count
    and (every entry in entries { entry.key < end })
    and every at in 0..number_count { bits_of(entries)[at] == (at / page_size < end and bits[at]) }
}

pub proof fn next_page(entries: [Entry], bits: [Bool], end: Int, key: Int, entry: Entry?) {
  require holds_below(entries, bits, end), 0 <= end <= key, is_page_of(entry, bits, key)
  require every at in end * page_size..key * page_size { not bits[at] }
  claim holds_below(if entry is some(next) { entries + [next] } else { entries }, bits, key + 1)
}

// The numbers between two pages have no points. `i` is the position of the later one.
pub proof fn gap_before(entries: [Entry], i: Int, number: Int) {
  spec end = key_or_end(entries, i) * page_size

  require are_in_order(entries), 0 <= i <= entries.size, 0 <= number <= end
  require i == 0 or (entries[i - 1].key + 1) * page_size <= number

  claim every at in number..end { not bits_of(entries)[at] }
  claim rank(bits_of(entries), number) == rank(bits_of(entries), end)
}

// How many points are in the pages before a position.
pub spec fn points_before(entries: [Entry], i: Int) -> Int {
  rank(bits_of(entries), key_or_end(entries, i) * page_size)
}

pub proof fn page_is_counted(entries: [Entry], i: Int) {
  require are_in_order(entries), 0 <= i < entries.size
  claim points_before(entries, i + 1) == points_before(entries, i) + entries[i].page.size

  rank_in_part(bits_of(entries), entries[i].page.bits(), entries[i].key * page_size, page_size)
  gap_before(entries, i + 1, (entries[i].key + 1) * page_size)
}

// `i` is where the number's page is, or would be.
pub proof fn find_number(entries: [Entry], i: Int, number: Int) {
  spec is_there = key_or_end(entries, i) == number / page_size

  require are_in_order(entries), 0 <= i <= entries.size, 0 <= number < number_count
  require every k in 0..entries.size { (entries[k].key < number / page_size) == (k < i) }

  claim bits_of(entries)[number] == (is_there and entries[i].page.bits()[number % page_size])
  claim rank(bits_of(entries), number)
    == points_before(entries, i)
      + if is_there { rank(entries[i].page.bits(), number % page_size) } else { 0 }
}

// The pages from `start` up to `end` are those with some range of keys, and others replace them.
pub proof fn pages_replaced(
  entries: [Entry],
  start: Int,
  end: Int,
  middle: [Entry],
  start_key: Int,
  end_key: Int,
) {
  spec after = entries[..start] + middle + entries[end..]

  require 0 <= start <= end <= entries.size,
    are_sound(entries),
    are_sound(middle),
    start_key <= end_key
  require every k in 0..entries.size {
    (entries[k].key < start_key) == (k < start) and (entries[k].key < end_key) == (k < end)
  }

  require every entry in middle { start_key <= entry.key < end_key }

  claim are_sound(after)
  claim every at in 0..number_count {
    bits_of(after)[at]
      == if start_key <= at / page_size < end_key {
        bits_of(middle)[at]
      } else {
        bits_of(entries)[at]
      }
  }

  claim every at in 0..number_count {
    bits_of(entries[start..end])[at]
      == (start_key <= at / page_size < end_key and bits_of(entries)[at])
  }
}

// Returns a number that a page has.
spec fn point_of(entry: Entry) -> Int {
  entry.key * page_size + (members(entry.page.bits()).first() else 0)
}

proof fn has_a_point(entries: [Entry], i: Int) {
  require are_sound(entries), 0 <= i < entries.size
  claim is_set(bits_of(entries), point_of(entries[i]))
    and point_of(entries[i]) / page_size == entries[i].key

  member_at(entries[i].page.bits(), 0)
}

pub proof fn bits_bound_keys(entries: [Entry], start_key: Int, end_key: Int) {
  require are_sound(entries)
  require every at in 0..number_count {
    start_key <= at / page_size < end_key or not bits_of(entries)[at]
  }

  claim every i in 0..entries.size { start_key <= entries[i].key < end_key } by {
    has_a_point(entries, i)
  }
}

proof fn same_first_pages(a: [Entry], b: [Entry], count: Int) {
  require are_sound(a), holds(b, bits_of(a)), 0 <= count <= a.size + 1
  decreases count
  claim every i in 0..count { a.get(i) == b.get(i) }

  if count > 0 {
    i = count - 1
    same_first_pages(a, b, i)
    no_earlier_page(a, b, i)
    no_earlier_page(b, a, i)
    if i < a.size {
      entry_is_part(a, i)
      same_bits_same_page(a[i].page, b[i].page)
    }
  }
}

proof fn no_earlier_page(a: [Entry], b: [Entry], i: Int) {
  require are_sound(a), holds(b, bits_of(a)), 0 <= i <= min(a.size, b.size)
  require i == 0 or a[i - 1].key == b[i - 1].key
  claim key_or_end(b, i) <= key_or_end(a, i)

  if i < a.size { has_a_point(a, i) }
}

pub proof fn same_bits_same_pages(a: [Entry], b: [Entry]) {
  require are_sound(a), holds(b, bits_of(a))
  claim a == b

  same_first_pages(a, b, a.size + 1)
  prove every i in 0..a.size { a.get(i) == b.get(i) }
}

pub proof fn keys_limit_size(entries: [Entry]) {
  require are_in_order(entries)
  claim entries.size <= key_count

  pigeonhole_in_range(entries, entry => Int(entry.key), 0, key_count)
}
