part of saved

spec fn Frame.is_good(self) -> Bool { are_good_items(@kind, @items) }

spec fn Frame.has(self, at: Int) -> Bool {
  0 <= at and at / chunk_size == @key and item_bits(@kind, @items)[at % chunk_size]
}

// Whether it's the file's chunk with this index.
spec fn Frame.is_in(self, bytes: [u8], i: Int) -> Bool {
  @key == key_of(bytes, i)
    and @kind == kind_of(bytes, i)
    and @items == items_of(bytes, i)
    and @items.size % 2 == 0
}

spec fn are_good(frames: [Frame]) -> Bool {
  every frame in frames { frame.is_good() }
}

spec fn are_rising(frames: [Frame]) -> Bool {
  every j in 0..frames.size {
    frames[j].items.size % 2 == 0 and every i in 0..j { frames[i].key < frames[j].key }
  }
}

spec fn bits_of(frames: [Frame]) -> [Bool] {
  opaque

  claim result.size == number_count
  claim every at in 0..number_count { result[at] == frames.any(frame => frame.has(at)) }

  range_list(0, number_count).map(at => frames.any(frame => frame.has(at)))
}

spec fn is_reading(input: cursor.Cursor, bytes: [u8]) -> Bool {
  input.position() <= bytes.size and input.rest == bytes[input.position()..]
}

spec fn wanted_bits(frames: [Frame], wanted: Range) -> [Bool] {
  opaque

  claim result.size == number_count
  claim every at in 0..number_count { result[at] == (wanted.has(at) and bits_of(frames)[at]) }

  range_list(0, number_count).map(at => wanted.has(at) and bits_of(frames)[at])
}

// Whether the pages that have been read, and the frames that come after them, have just the points
// that are wanted from the file's first few chunks.
spec fn has_wanted_points(
  entries: [Entry],
  frames: [Frame],
  wanted: Range,
  bytes: [u8],
  count: Int,
) -> Bool {
  pages.are_sound(entries)
    and (every entry in entries { frames.size > 0 and entry.key < page_of(frames) })
    and every at in 0..number_count {
      (pages.bits_of(entries)[at] or wanted_bits(frames, wanted)[at])
        == (wanted.has(at) and any i in 0..count { has_point(bytes, i, at) })
    }
}

// A batch's pages go after those that were read before it.
proof fn batch_follows(entries: [Entry], more: [Entry], frames: [Frame], wanted: Range) {
  spec joined = entries + more

  require pages.are_sound(entries),
    are_rising(frames),
    pages.holds(more, wanted_bits(frames, wanted))
  require every entry in entries { frames.size > 0 and entry.key < page_of(frames) }

  claim pages.are_sound(joined)
  claim every entry in joined {
    frames.size > 0 and entry.key <= frames[frames.size - 1].key / slot_count
  }

  claim every at in 0..number_count {
    pages.bits_of(joined)[at] == (pages.bits_of(entries)[at] or wanted_bits(frames, wanted)[at])
  }

  end_key = if frames.size > 0 { frames[frames.size - 1].key / slot_count + 1 } else { 0 }
  pages.bits_bound_keys(more, page_of(frames), end_key)
}

// The key of the first frame's page.
spec fn page_of(frames: [Frame]) -> Int {
  if frames.size > 0 { frames[0].key / slot_count } else { 0 }
}

spec fn is_one_page(frames: [Frame]) -> Bool {
  frames.size > 0
    and are_rising(frames)
    and every frame in frames { frame.key / slot_count == frames[0].key / slot_count }
}

spec fn are_pages_of(groups: [[Frame]], frames: [Frame]) -> Bool {
  (every group in groups { is_one_page(group) })
    and (every j in 0..groups.size {
      every i in 0..j {
        groups[i][0].key / slot_count < groups[j][0].key / slot_count
      }
    })
    and are_good(frames) == (every group in groups { are_good(group) })
    and every at in 0..number_count {
      bits_of(frames)[at] == groups.any(group => bits_of(group)[at])
    }
}

proof fn groups_are_pages(frames: [Frame]) {
  require are_rising(frames)
  decreases frames.size

  spec groups = frames.chunks_by(page_key)
  claim are_pages_of(groups, frames)
  claim frames.size == 0 or groups[0][0].key == frames[0].key

  if frames.size > 0 {
    end = groups[0].size
    rest = frames[end..].chunks_by(page_key)
    groups_are_pages(frames[end..])
    one_more_page(frames, end, rest)
  }
}

proof fn one_more_page(frames: [Frame], end: Int, rest: [[Frame]]) {
  require are_rising(frames), 0 < end <= frames.size, are_pages_of(rest, frames[end..])
  require every i in 0..end { page_key(frames[i]) == page_key(frames[0]) }
  require rest.size == 0 or page_key(rest[0][0]) > page_key(frames[0])
  claim are_pages_of([frames[..end]] + rest, frames)
}

spec fn is_page_with(entry: Entry?, frames: [Frame], wanted: Range) -> Bool {
  opaque

  pages.is_page_of(entry, wanted_bits(frames, wanted), page_of(frames))
}

proof fn groups_hold_frames(results: [Entry?], groups: [[Frame]], frames: [Frame], wanted: Range) {
  spec goal = wanted_bits(frames, wanted)
  spec keys = groups.map(page_of)

  require are_pages_of(groups, frames), results.size == groups.size
  require every i in 0..groups.size { is_page_with(results[i], groups[i], wanted) }

  claim is_rising(keys) and every i in 0..keys.size { pages.is_page_of(results[i], goal, keys[i]) }
  claim every at in 0..number_count {
    if goal[at] { keys.has(at / page_size) }
  }
}
