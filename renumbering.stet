// Carries a layer between a scan and the smaller scan that a part's points make.
//
// Each page of the result, and then each chunk, comes from one range of the layer. Counting the
// layer's points in that range often settles it, so only broken stretches are moved as bitmaps.

part of pointset

type Direction = narrow | widen

// `whole` has every point that the result could have: all of the smaller scan, or else the part.
type Renumbering {
  direction: Direction,
  layer: read PointSet,
  part: read PointSet,
  whole: read PointSet,
}
  claim @whole.bits() == match @direction {
    :narrow => of_range(0, @part.size, point_limit)
    :widen => @part.bits()
  }

spec fn Renumbering.goal(self) -> [Bool] {
  match @direction {
    :narrow => narrowed(@layer.bits(), @part.bits())
    :widen => widened(@layer.bits(), @part.bits())
  }
}

fn Renumbering.carried(self) -> PointSet {
  claim result.bits() == @goal()

  var chunks = 0
  for at, entry in @part.pages {
    invariant 0 <= chunks <= at * slot_count

    chunks += entry.page.chunks.size
  }

  entries = @whole.pages
  proof has_room_for_goal(self)
  results = spread.results(entries.size, chunks, at => @carried_page(entries[at]))
  spec keys = entries.map(entry => Int(entry.key))
  prove every at in 0..results.size { pages.is_page_of(results[at], @goal(), keys[at]) }
  of_pages(pages.without_gaps(results, proof_only(@goal()), proof_only(keys)))
}

// Returns the result's share of one of the whole's pages.
fn Renumbering.carried_page(self, entry: Entry) -> Entry? {
  proved require pages.is_page_of(entry, @whole.bits(), entry.key)
  claim pages.is_page_of(result, @goal(), entry.key)

  base = Int(entry.key) * page_size

  // Below the first number that the part lacks, nothing is renumbered.
  if @part.rank(base + page_size) == base + page_size {
    proof nothing_moves(self, base + page_size)
    return copy @layer.entry_at(entry.key)
  }

  proof has_points_in(@whole.bits(), entry.page.bits(), base)
  (start, end) = @source(base, base + page_size)
  count = @layer.count_range(start, end)
  proof settled_by_count(self, base, base + page_size, start, end)
  if count == 0 { return none }
  if count == end - start { return entry }

  page = @carried_chunks(base, entry.page)
  Entry.of(entry.key, page)
}

fn Renumbering.carried_chunks(self, base: Size, whole: Page) -> Page {
  proved require base % page_size == 0 and has_part(@whole.bits(), whole.bits(), base)
  claim has_part(@goal(), result.bits(), base)

  var page = Page.empty(room: whole.chunks.size)
  for slot in 0..slot_count {
    invariant page.is_empty_from(slot)
    invariant every k in 0..slot { has_part(@goal(), page.slot_bits(k), base + k * chunk_size) }

    proof slot_is_part(whole.occupied, whole.chunks, slot)
    prove has_part(@whole.bits(), whole.slot_bits(slot), base + slot * chunk_size)
    chunk = whole.get(slot) else continue
    page.push(slot, @carried_chunk(base + slot * chunk_size, chunk) else continue)
  }

  page.release_spare_room()
  page
}

// Returns the result's share of the whole's chunk that starts at `base`.
fn Renumbering.carried_chunk(self, base: Size, whole: Chunk) -> Chunk? {
  proved require has_part(@whole.bits(), whole.bits(), base) and whole.tally.points > 0
  claim has_part(@goal(), bits_in(result), base)
  claim if result is some(chunk) { chunk.tally.points > 0 }

  proof has_points_in(@whole.bits(), whole.bits(), base)
  (start, end) = @source(base, base + chunk_size)
  count = @layer.count_range(start, end)
  proof settled_by_count(self, base, base + chunk_size, start, end)
  if count == 0 { return none }
  if count == end - start { return whole }

  words = match @direction {
    :narrow => narrowed_words(@layer, @part, base, start, end)
    :widen => {
      proof ranks_in_part(@part.bits(), whole.bits(), base)
      widened_words(@layer, whole, start, end)
    }
  }

  prove has_part(@goal(), bitmap.bits_of(words), base)

  // A chunk that comes out as it went in shares its memory, even if it has moved.
  chunk = try Chunk.of(Form.of_words(words))
  if @layer.chunk_at(start / chunk_size) is some(original) and original == chunk { return original }
  chunk
}

// Returns the range of the layer that a range of the result comes from.
fn Renumbering.source(self, start: Bound, end: Bound) -> (Bound, Bound) {
  proved require start < end and rank(@whole.bits(), start) < rank(@whole.bits(), end)
  claim result.0 < result.1 and @comes_from(start, end, result.0, result.1)
  claim if @direction is :widen { result.0 == rank(@part.bits(), start) }

  if @direction is :widen {
    proof ranks_between(@part.bits(), start, end)
    return (@part.rank(start), @part.rank(end))
  }

  proof members_rise(@part.bits())
  first = @part.point_of_rank(start) else never
  last = @part.point_of_rank(min(end, @part.size) - 1) else never
  (first, Int(last) + 1)
}

// Gathers a chunk of the smaller scan, from any number of the layer's.
fn narrowed_words(
  layer: PointSet,
  part: PointSet,
  base: Bound,
  start: Bound,
  end: Bound,
) -> Box<Words> {
  spec first = start / chunk_size * chunk_size
  proved require start < end
  claim is_narrowed_from(
    bitmap.bits_of(result),
    layer.bits(),
    part.bits(),
    base,
    first,
    end.round_up(chunk_size),
  )

  var words = bitmap.empty()
  for index in start / chunk_size..end.ceil_div(chunk_size) {
    invariant is_narrowed_from(
      bitmap.bits_of(words),
      layer.bits(),
      part.bits(),
      base,
      first,
      index * chunk_size,
    )

    spec from = index * chunk_size
    proof narrowed_in_part(layer.bits(), part.bits(), from, base)
    points = layer.chunk_at(index) else continue
    mask = part.chunk_at(index) else continue
    prove points.bits() == layer.bits()[from..from + chunk_size]
    prove mask.bits() == part.bits()[from..from + chunk_size]
    place = part.rank(index * chunk_size) - base
    packing.narrow(edit words, place, points.form().to_words(), mask.form().to_words())
  }

  words
}

// Fills in a chunk of the part, from one or two of the layer's.
fn widened_words(layer: PointSet, part: Chunk, start: Bound, end: Bound) -> Box<Words> {
  claim every k in 0..chunk_size {
    start + rank(part.bits(), k) >= end
      or bitmap.bits_of(result)[k] == packing.is_picked(layer.bits(), start, part.bits(), k)
  }

  claim every k in 0..chunk_size { part.bits()[k] or not bitmap.bits_of(result)[k] }

  mask = part.form().to_words()
  var words = bitmap.empty()
  for index in start / chunk_size..end.ceil_div(chunk_size) {
    invariant every k in 0..chunk_size {
      bitmap.bits_of(words)[k]
        == (start + rank(part.bits(), k) < index * chunk_size
          and packing.is_picked(layer.bits(), start, part.bits(), k))
    }

    points = layer.chunk_at(index) else continue
    packing.widen(edit words, start - index * chunk_size, points.form().to_words(), mask)
  }

  words
}

fn PointSet.entry_at(self, key: Size) -> read Entry? {
  require key < key_count
  claim pages.is_page_of(result, @bits(), key)

  at = pages.position_of(@pages, key)
  entry = try @pages.get(at)
  if entry.key == key { entry } else { none }
}

// Returns the chunk that starts at `index * chunk_size`.
fn PointSet.chunk_at(self, index: Size) -> read Chunk? {
  require index < key_count * slot_count
  claim has_part(@bits(), bits_in(result), index * chunk_size)

  entry = try @entry_at(index / slot_count)
  entry.page.get(index % slot_count)
}
