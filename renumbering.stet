// Carries a layer between a scan and the smaller scan that a part's points make.
//
// Each page of the result, and then each chunk, comes from one range of the layer. Counting the
// layer's points in that range often settles it, so only broken stretches are moved as bitmaps.

part of pointset

type Direction = narrow | widen

// `whole` has every point that the result could have: all of the smaller scan, or else the part.
type Renumbering {
  direction: Direction,
  layer: read PointSet,
  part: read PointSet,
  whole: read PointSet,
}

spec fn Renumbering.goal(self) -> [Bool] {
  match @direction {
    :narrow => narrowed(@layer.bits(), @part.bits())
    :widen => widened(@layer.bits(), @part.bits())
  }
}

fn Renumbering.carried(self) -> PointSet {
  entries = @whole.pages
  chunks = @part.pages.sum(entry => entry.page.chunks.size)
  results = spread.results(entries.size, chunks, at => @carried_page(entries[at]))
  spec keys = entries.map(entry => Int(entry.key))
  of_pages(pages.without_gaps(results, proof_only(@goal()), proof_only(keys)))
}

// Returns the result's share of one of the whole's pages.
fn Renumbering.carried_page(self, entry: Entry) -> Entry? {
  base = Int(entry.key) * page_size

  // Below the first number that the part lacks, nothing is renumbered.
  if @part.rank(base + page_size) == base + page_size { return copy @layer.entry_at(entry.key) }

  (start, end) = @source(base, base + page_size)
  count = @layer.count_range(start, end)
  if count == 0 { return none }
  if count == end - start { return entry }

  var page = Page.empty(room: entry.page.chunks.size)
  for slot in 0..slot_count {
    whole = entry.page.get(slot) else continue
    page.push(slot, @carried_chunk(base + slot * chunk_size, whole) else continue)
  }

  page.release_spare_room()
  Entry.of(entry.key, page)
}

// Returns the result's share of the whole's chunk that starts at `base`.
fn Renumbering.carried_chunk(self, base: Size, whole: Chunk) -> Chunk? {
  (start, end) = @source(base, base + chunk_size)
  count = @layer.count_range(start, end)
  if count == 0 { return none }
  if count == end - start { return whole }

  words = match @direction {
    :narrow => narrowed_words(@layer, @part, base, start, end)
    :widen => widened_words(@layer, whole, start, end)
  }

  // A chunk that comes out as it went in shares its bitmap, even if it has moved.
  chunk = try Chunk.of(Form.of_words(words))
  if @layer.chunk_at(start / chunk_size) is some(original) and original == chunk { return original }
  chunk
}

// Returns the range of the layer that a range of the result comes from.
fn Renumbering.source(self, start: Bound, end: Bound) -> (Bound, Bound) {
  if @direction is :widen { return (@part.rank(start), @part.rank(end)) }
  first = @part.point_of_rank(start) else never
  last = @part.point_of_rank(min(end, @part.size) - 1) else never
  (first, Int(last) + 1)
}

// Gathers a chunk of the smaller scan, from any number of the layer's.
fn narrowed_words(
  layer: PointSet,
  part: PointSet,
  base: Size,
  start: Bound,
  end: Bound,
) -> Box<Words> {
  var words = bitmap.empty()
  for index in start / chunk_size..end.ceil_div(chunk_size) {
    points = layer.chunk_at(index) else continue
    mask = part.chunk_at(index) else continue
    place = part.rank(index * chunk_size) - base
    packing.narrow(edit words, place, points.form.to_words(), mask.form.to_words())
  }

  words
}

// Fills in a chunk of the part, from one or two of the layer's.
fn widened_words(layer: PointSet, part: Chunk, start: Bound, end: Bound) -> Box<Words> {
  mask = part.form.to_words()
  var words = bitmap.empty()
  for index in start / chunk_size..end.ceil_div(chunk_size) {
    points = layer.chunk_at(index) else continue
    packing.widen(edit words, start - index * chunk_size, points.form.to_words(), mask)
  }

  words
}

fn PointSet.entry_at(self, key: Size) -> read Entry? {
  entry = try @pages.get(pages.position_of(@pages, key))
  if entry.key == key { entry } else { none }
}

// Returns the chunk that starts at `index * chunk_size`.
fn PointSet.chunk_at(self, index: Size) -> read Chunk? {
  entry = try @entry_at(index / slot_count)
  entry.page.get(index % slot_count)
}
