part of pointset

// One page may be empty while it's being edited.
spec fn are_sound_but(entries: [Entry], at: Int) -> Bool {
  0 <= at < entries.size
    and pages.are_in_order(entries)
    and every i in 0..entries.size { i == at or entries[i].page.size > 0 }
}

spec fn is_edited(
  after: [Bool],
  before: [Bool],
  operation: Operation,
  start: Int,
  end: Int,
) -> Bool {
  after.size == point_limit
    and before.size == point_limit
    and every at in 0..point_limit { after[at] == operation.keeps(before[at], start <= at < end) }
}

// However one page changes, the counts after it still fit.
proof fn counts_still_fit(entries: [Entry], below: [u32], size: Int, at: Int, change: Int) {
  require pages.are_in_order(entries), are_counted(entries, below, size), 0 <= at < entries.size
  require 0 <= entries[at].page.size + change <= page_size
  claim 0 <= size + change <= point_limit by {
    others_are_bounded(entries, below, size, at, entries.size)
  }

  claim every i in at + 1..entries.size { 0 <= below[i] + change < point_limit } by {
    others_are_bounded(entries, below, size, at, i)
  }
}

proof fn others_are_bounded(entries: [Entry], below: [u32], size: Int, at: Int, i: Int) {
  require pages.are_in_order(entries),
    are_counted(entries, below, size),
    0 <= at < i <= entries.size
  decreases i
  claim 0
    <= count_at(below, size, i) - entries[at].page.size
    <= (pages.key_or_end(entries, i) - 1) * page_size

  if i == at + 1 {
    counts_are_ranks(entries, below, size, at)
  } else {
    others_are_bounded(entries, below, size, at, i - 1)
  }
}

proof fn empty_page_adds_nothing(entries: [Entry], at: Int) {
  require 0 <= at < entries.size, entries[at].page.size == 0
  claim pages.bits_of(entries.without(at)) == pages.bits_of(entries)

  empty_or_full(entries[at].page.bits())
}
