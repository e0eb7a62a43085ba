part of saved

spec fn size_in(kind: Kind, bits: [Bool]) -> Int {
  match kind {
    :array => 2 * total(bits)
    :bitmap => 8 * word_count
    :runs => 4 * total(starts(bits))
  }
}

// How many bytes a page's chunks take, up to a slot.
spec fn bytes_before(page: Page, slot: Int) -> Int {
  decreases slot
  claim 0 <= result <= max(slot, 0) * most_chunk_bytes

  if slot <= 0 or slot > slot_count { return 0 }
  bytes_before(page, slot - 1)
    + if chunk_in(page.occupied, page.chunks, slot - 1) is some(chunk) {
      chunk_bytes(chunk)
    } else {
      0
    }
}

spec fn page_start(entries: [Entry], i: Int) -> Int {
  decreases i
  claim header_size <= result <= header_size + max(i, 0) * slot_count * most_chunk_bytes

  if i <= 0 or i > entries.size { return header_size }
  page_start(entries, i - 1) + bytes_before(entries[i - 1].page, slot_count)
}

spec fn chunks_before(entries: [Entry], i: Int) -> Int {
  decreases i
  claim 0 <= result <= max(i, 0) * slot_count

  if i <= 0 or i > entries.size { return 0 }
  chunks_before(entries, i - 1) + entries[i - 1].page.chunks.size
}

proof fn slots_add_up(page: Page, slot: Int) {
  spec count = ones_below(page.occupied, slot)

  require 0 <= slot <= slot_count
  decreases slot

  claim count <= page.chunks.size
    and page.chunks[..count].sum(chunk_bytes) == bytes_before(page, slot)

  if slot > 0 { slots_add_up(page, slot - 1) }
}

proof fn slots_rise(page: Page, end: Int) {
  require 0 <= end <= slot_count
  decreases end
  claim every i in 0..end + 1 { bytes_before(page, i) <= bytes_before(page, end) }

  if end > 0 { slots_rise(page, end - 1) }
}

proof fn starts_rise(entries: [Entry]) {
  claim every j in 0..entries.size + 1 {
    every i in 0..j + 1 { page_start(entries, i) <= page_start(entries, j) }
  }
}

// These three say what has been written to one part of a file.
spec fn is_saved_chunk(part: [u8], key: Int, chunk: Chunk) -> Bool {
  opaque

  kind = kind_at(part, 0)
  part.size == chunk_header_size + items_size(kind, u16_at(part, 3))
    and u16_at(part, 0) == key
    and byte_at(part, 2) <= 2
    and are_good_items(kind, part[chunk_header_size..])
    and item_bits(kind, part[chunk_header_size..]) == chunk.bits()
}

spec fn is_saved_slot(part: [u8], entry: Entry, slot: Int) -> Bool {
  (start, end) = (bytes_before(entry.page, slot), bytes_before(entry.page, slot + 1))
  0 <= slot < slot_count
    and start <= end <= part.size
    and if entry.page.chunk_in(slot) is some(chunk) {
      is_saved_chunk(part[start..end], entry.key * slot_count + slot, chunk)
    } else {
      true
    }
}

spec fn is_saved_page(part: [u8], entry: Entry) -> Bool {
  opaque

  every slot in 0..slot_count { is_saved_slot(part, entry, slot) }
}

spec fn are_saved_pages(bytes: [u8], entries: [Entry]) -> Bool {
  every i in 0..entries.size {
    page_start(entries, i) <= page_start(entries, i + 1) <= bytes.size
      and is_saved_page(bytes[page_start(entries, i)..page_start(entries, i + 1)], entries[i])
  }
}

proof fn slots_stay_saved(before: [u8], after: [u8], entry: Entry, slot: Int) {
  spec end = bytes_before(entry.page, slot)

  require 0 <= slot <= slot_count, end <= before.size, before.size == after.size
  require every i in 0..end { before[i] == after[i] }
  require every k in 0..slot { is_saved_slot(before, entry, k) }

  claim every k in 0..slot { is_saved_slot(after, entry, k) }
}

proof fn pages_stay_saved(body: [u8], bytes: [u8], entries: [Entry]) {
  require are_saved_pages(body, entries), body.size <= bytes.size, bytes[..body.size] == body
  claim are_saved_pages(bytes, entries)
}

// The file's first few chunks are well formed, and have just the bitmap's points below some key.
spec fn saves_below(bytes: [u8], count: Int, bits: [Bool], key: Int) -> Bool {
  0 <= count
    and 0 <= key
    and bits.size == number_count
    and (count == 0 or key_of(bytes, count - 1) < key)
    and (every i in 0..count { has_frame(bytes, i) and has_good_items(bytes, i) })
    and every at in 0..number_count {
      (any i in 0..count { has_point(bytes, i, at) }) == (at < key * chunk_size and bits[at])
    }
}

proof fn one_more_chunk(bytes: [u8], count: Int, bits: [Bool], key: Int, chunk: Chunk, end: Int) {
  spec start = start_of(bytes, count)

  require saves_below(bytes, count, bits, key), has_part(bits, chunk.bits(), key * chunk_size)
  require start <= end <= bytes.size, is_saved_chunk(bytes[start..end], key, chunk)

  claim saves_below(bytes, count + 1, bits, key + 1) and start_of(bytes, count + 1) == end

  chunk_is_frame(bytes, count, key, chunk, end)
}

proof fn chunk_is_frame(bytes: [u8], i: Int, key: Int, chunk: Chunk, end: Int) {
  spec start = start_of(bytes, i)

  require 0 <= i, start <= end <= bytes.size, is_saved_chunk(bytes[start..end], key, chunk)

  claim start_of(bytes, i + 1) == end and key_of(bytes, i) == key and byte_at(bytes, start + 2) <= 2
  claim has_good_items(bytes, i)
    and item_bits(kind_of(bytes, i), items_of(bytes, i)) == chunk.bits()
}

proof fn page_is_saved(bytes: [u8], count: Int, bits: [Bool], entry: Entry, slot: Int) {
  spec start = start_of(bytes, count)
  spec end = start + bytes_before(entry.page, slot_count)
  spec done = count + ones_below(entry.page.occupied, slot)

  require 0 <= slot <= slot_count, saves_below(bytes, count, bits, entry.key * slot_count)
  require has_part(bits, entry.page.bits(), entry.key * page_size)
  require end <= bytes.size, is_saved_page(bytes[start..end], entry)
  decreases slot

  claim saves_below(bytes, done, bits, entry.key * slot_count + slot)
  claim start_of(bytes, done) == start + bytes_before(entry.page, slot)

  if slot > 0 {
    page_is_saved(bytes, count, bits, entry, slot - 1)
    slot_has_points(entry.page, slot - 1)
    key = entry.key * slot_count + slot - 1
    if entry.page.chunk_in(slot - 1) is some(chunk) {
      one_more_chunk(bytes, done - 1, bits, key, chunk, start + bytes_before(entry.page, slot))
    }
  }
}

proof fn pages_are_saved(bytes: [u8], entries: [Entry], i: Int) {
  spec bits = pages.bits_of(entries)
  spec count = chunks_before(entries, i)

  require pages.are_in_order(entries), are_saved_pages(bytes, entries), 0 <= i <= entries.size
  decreases i

  claim saves_below(bytes, count, bits, key_or_end(entries, i) * slot_count)
  claim start_of(bytes, count) == page_start(entries, i)

  if i > 0 {
    pages_are_saved(bytes, entries, i - 1)
    page_is_saved(bytes, chunks_before(entries, i - 1), bits, entries[i - 1], slot_count)
  }
}

proof fn file_is_saved(bytes: [u8], entries: [Entry]) {
  require pages.are_in_order(entries), are_saved_pages(bytes, entries)
  require has_header(bytes), count_in(bytes) == chunks_before(entries, entries.size)
  require bytes.size == page_start(entries, entries.size) + checksum_size, has_right_checksum(bytes)
  claim is_well_formed(bytes) and bits_saved_in(bytes) == pages.bits_of(entries)

  pages_are_saved(bytes, entries, entries.size)
}
