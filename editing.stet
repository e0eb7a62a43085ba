// Edits a range of a set in place, and keeps its list of pages and their counts up to date.

part of pointset

// A range is the end of one page, some whole pages, and the start of another. Any of the three may
// be missing.
fn PointSet.edit_range(edit self, operation: Operation, start: Bound, end: Bound) {
  proved require operation.keeps_left_only and start <= end
  claim is_edited(@bits(), (old self).bits(), operation, start, end)

  whole_start = min(start.round_up(page_size), end)
  whole_end = max(end.round_down(page_size), whole_start)
  if start < whole_start { @edit_part_of_page(operation, start, whole_start) }
  if whole_start < whole_end {
    @edit_whole_pages(operation, whole_start / page_size, whole_end / page_size)
  }

  // Only the last part of a page is left to do.
  prove is_edited(@bits(), (old self).bits(), operation, start, whole_end)
  if whole_end < end { @edit_part_of_page(operation, whole_end, end) }
}

fn PointSet.edit_whole_pages(edit self, operation: Operation, start_key: Size, end_key: Size) {
  proved require operation.keeps_left_only and start_key <= end_key <= key_count
  claim is_edited(@bits(), (old self).bits(), operation, start_key * page_size, end_key * page_size)

  (start, end) = (pages.position_of(@pages, start_key), pages.position_of(@pages, end_key))
  edited = pages.combine(operation, @pages[start..end], pages.full(start_key, end_key))
  proof {
    pages.bits_bound_keys(edited, start_key, end_key)
    pages.pages_replaced(@pages, start, end, edited, start_key, end_key)
  }

  @pages.replace_range(start, end, edited)
  self = of_pages(@pages.take())
}

simd fn PointSet.edit_part_of_page(edit self, operation: Operation, start: Bound, end: Bound) {
  proved require operation.keeps_left_only and start < end <= (start / page_size + 1) * page_size
  claim is_edited(@bits(), (old self).bits(), operation, start, end)

  key = key_of(u32(start))
  base = Int(key) * page_size
  at = pages.position_of(@pages, key)
  if @pages.get(at)?.key != key {
    if operation is :difference { return }
    insert_page(edit @pages, edit @below, @size, at, key)
  } else if not @pages[at].page.is_changed_by(operation, start - base, end - base) {
    return
  }

  spec before = @pages
  change = edit_page(edit @pages, at, operation, start - base, end - base)
  proof counts_still_fit(before, @below, @size, at, change)
  @size += change
  count_change(edit @below, at, change)
  if @pages[at].page.is_full() { pages.share_one(edit @pages, at) }
  if @pages[at].page.size == 0 { remove_page(edit @pages, edit @below, at, proof_only(@size)) }
  proof counts_are_ranks(@pages, @below, @size, @pages.size)
}

// Makes room for an edit, with a page that has no points yet.
inline fn insert_page(
  edit entries: List<Entry>,
  edit below: List<u32>,
  size: Size,
  at: Size,
  key: u16,
) {
  proved require pages.are_sound(entries)
    and are_counted(entries, below, size)
    and at <= entries.size
  proved require (at == 0 or entries[at - 1].key < key) and key < pages.key_or_end(entries, at)
  claim are_sound_but(entries, at) and entries[at].key == key and are_counted(entries, below, size)
  claim pages.bits_of(entries) == pages.bits_of(old entries)

  proof {
    counts_are_ranks(entries, below, size, at)
    pages.gap_before(entries, at, key * page_size)
  }

  entries.insert(at, Entry { key, page: Frozen.of(Page.empty()) })
  below.insert(at, below.get(at) else u32(size))
  prove entries.without(at) == old entries
  proof empty_page_adds_nothing(entries, at)
}

// Returns how many points the page gained.
inline fn edit_page(
  edit entries: [Entry],
  at: Size,
  operation: Operation,
  start: PageEdge,
  end: PageEdge,
) -> Int {
  spec base = (old entries)[at].key * page_size
  require at < entries.size, start < end
  proved require are_sound_but(entries, at) and operation.keeps_left_only
  claim are_sound_but(entries, at)
  claim is_edited(
    pages.bits_of(entries),
    pages.bits_of(old entries),
    operation,
    base + start,
    base + end,
  )
  claim result == entries[at].page.size - (old entries)[at].page.size
  claim every i in 0..entries.size {
    i == at or entries[i].page.size == (old entries)[i].page.size
  }

  size_before = entries[at].page.size
  entries[at].page.edit_value(page => page.edit_range(operation, start, end))
  Int(entries[at].page.size) - size_before
}

inline fn count_change(edit below: [u32], at: Size, change: Int) {
  proved require at < below.size and -page_size <= change <= page_size
  proved require every i in at + 1..below.size { 0 <= below[i] + change < point_limit }
  claim every i in 0..below.size {
    below[i] == (old below)[i] + if i > at { change } else { 0 }
  }

  for edit count in below[at + 1..] { count = u32(count + change) }
}

fn remove_page(edit entries: List<Entry>, edit below: List<u32>, at: Size, size: ProofOnly<Size>) {
  proved require are_sound_but(entries, at)
    and entries[at].page.size == 0
    and are_counted(entries, below, size)
  claim pages.holds(entries, pages.bits_of(old entries)) and are_counted(entries, below, size)

  proof empty_page_adds_nothing(entries, at)
  entries.remove(at)
  below.remove(at)
  if has_shrunk(entries.size + 1, entries.size) {
    entries.shrink_to_fit()
    below.shrink_to_fit()
  }
}
