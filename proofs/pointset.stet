part of pointset

spec fn count_at(below: [u32], size: Int, i: Int) -> Int {
  if 0 <= i < below.size { Int(below[i]) } else { size }
}

// Each count is the one before it plus that page's points, and `size` is the last of them.
spec fn are_counted(entries: [Entry], below: [u32], size: Int) -> Bool {
  below.size == entries.size and count_at(below, size, 0) == 0 and every i in 0..entries.size {
    count_at(below, size, i + 1) == below[i] + entries[i].page.size
  }
}

proof fn counts_are_ranks(entries: [Entry], below: [u32], size: Int, i: Int) {
  require pages.are_in_order(entries), are_counted(entries, below, size), 0 <= i <= entries.size
  decreases i
  claim count_at(below, size, i) == points_before(entries, i)

  if i > 0 {
    counts_are_ranks(entries, below, size, i - 1)
    pages.page_is_counted(entries, i - 1)
  }
}
