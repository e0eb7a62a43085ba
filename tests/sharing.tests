// What it costs to keep a set for undo, which is whatever it doesn't share with the others.

import pointset { PointSet }
import random
import sim
import ../chunks/offsets { chunk_size }
import ../chunks/page { page_size, slot_count }
import ../plain/scan { Operation }
import ./layers { SmallLayer, Texture, limit }

const bitmap_bytes = chunk_size / 8

// README.md's limit for the contents of a chunk that may be copied.
const tiny_bytes = 32

fn bytes_to_edit(original: PointSet, change: fn(edit PointSet)) -> Int {
  var set = copy original
  bytes = sim.bytes_allocated(() => change(edit set))

  // Using the original here keeps it until the edit is over.
  expect set.symmetric_difference(original).is_empty() == (set == original)
  bytes
}

// Every 17th number, which makes each chunk a bitmap.
fn speckled(chunks: Int) -> PointSet {
  PointSet.of(List.filled_by(chunks * chunk_size / 17, i => u32(17 * i)))
}

test "a stroke that changes nothing copies nothing" {
  specks = speckled(1)
  expect bytes_to_edit(specks, (edit set) => set.remove_range(1, 17)) == 0

  gaps = PointSet.of_range(0, chunk_size).difference(specks)
  expect bytes_to_edit(gaps, (edit set) => set.add_range(1, 17)) == 0
}

type Brush = paint | erase

fn Brush.stroke(self, edit set: PointSet, start: Int, end: Int) {
  if self is :paint { set.add_range(start, end) } else { set.remove_range(start, end) }
}

// The stroke goes over three chunks, of which the last is in another page. In the chunks that are
// `done`, it has been made once already.
test "a stroke pays only for the chunks that it changes" (
  layer: SmallLayer,
  brush: Brush,
  margins: (u16, u16),
  done: [Bool; 3],
) {
  base = page_size - 2 * chunk_size
  edges = [base + margins.0, base + chunk_size, page_size, base + limit - margins.1]
  var original = PointSet.of(layer.plain().points().map(point => u32(base + point)))
  for at in 0..3 {
    if done[at] { brush.stroke(edit original, edges[at], edges[at + 1]) }
  }

  changed = [0, 1, 2].filter(at => {
    var set = copy original
    brush.stroke(edit set, edges[at], edges[at + 1])
    set != original
  })

  needed = bytes_to_edit(original, (edit set) => {
    for at in changed { brush.stroke(edit set, edges[at], edges[at + 1]) }
  })

  expect bytes_to_edit(original, (edit set) => brush.stroke(edit set, edges[0], edges[3])) <= needed
}

test "an edit of one point copies one bitmap and one page, however large the set is" {
  bytes = bytes_to_edit(speckled(slot_count), (edit set) => { set.add(1) })
  expect bitmap_bytes <= bytes < 2 * bitmap_bytes

  // The list of pages is copied too.
  expect bytes_to_edit(speckled(4 * slot_count), (edit set) => { set.add(1) }) <= bytes + 100
}

fn in_chunk(set: PointSet, index: Int) -> PointSet {
  set.intersection(PointSet.of_range(index * chunk_size, (index + 1) * chunk_size))
}

// The bytes that a lone chunk's contents take in their smallest form, without the file's headers.
fn content_bytes(chunk: PointSet) -> Int {
  if chunk.is_empty() { 0 } else { chunk.saved_size() - 18 }
}

// The least that a copy of a lone chunk takes, by README.md's rule for what's a bitmap in memory.
fn copy_bytes(chunk: PointSet) -> Int {
  points = chunk.points().list()
  var runs = 0
  for at, point in points { runs += Int(at == 0 or points[at - 1] + 1 < point) }
  if points.size > 1024 and runs > 256 { bitmap_bytes } else { content_bytes(chunk) }
}

fn bytes_to_remove(edit set: PointSet, point: u32) -> Int {
  sim.bytes_allocated(() => { set.remove(point) })
}

// Returns those of a result's first few chunks that it shares. Making the result can't show that,
// since its allocations include scratch space. But removing a point copies a chunk that's shared,
// so it takes that much more than it does in an equal set that shares nothing.
fn shared_chunks(sources: [PointSet], count: Int, make: fn() -> PointSet) -> List<Int> {
  saved = sources.map(source => source.save())
  var result = make(), shared = List<Int>()
  var alone = PointSet.load(result.save()) catch e { panic("{e}") }
  for index in 0..count {
    point = in_chunk(alone, index).points().first() else continue
    least = copy_bytes(in_chunk(alone, index))
    extra = bytes_to_remove(edit result, point) - bytes_to_remove(edit alone, point)
    if extra >= least { shared.push(index) }

    // Using the sources here also keeps them until the edits are over.
    expect sources.map(source => source.save()) == saved
    expect result.add(point) and alone.add(point)
  }

  expect result == make()
  shared
}

// The other set's chunk has each form, and overlaps the bitmap, or is inside it, outside it or
// around it. Where it has no such chunk, it may or may not have the page.
test "a result shares a bitmap just when the operation left it as it was, on either side" {
  noise = SmallLayer { textures: [:empty, :noise, :empty], seed: 1 }.plain()
  layer = SmallLayer { textures: [each(:empty, :dust), each(Texture.all), :empty], seed: 2 }.plain()
  plain = each([copy layer, layer.intersection(noise), layer.difference(noise), layer.union(noise)])
  (bitmap, other) = (PointSet.of(noise.points()), PointSet.of(plain.points()))
  (left, right) = if each(false, true) { (bitmap, other) } else { (other, bitmap) }

  chunk = PointSet.of_range(chunk_size, 2 * chunk_size)
  for operation in Operation.all {
    outcome = operation.of_sets(left, right).intersection(chunk)
    is_shared = shared_chunks([left, right], 2, () => operation.of_sets(left, right)).has(1)
    if outcome == bitmap {
      expect is_shared
    } else if outcome != other.intersection(chunk) {
      expect not is_shared
    }
  }
}

fn expect_unchanged_chunks_shared(sources: [PointSet], make: fn() -> PointSet) {
  (result, shared) = (make(), shared_chunks(sources, 3, make))
  for index in 0..3 {
    chunk = in_chunk(result, index)
    is_unchanged = sources.any(source => in_chunk(source, index) == chunk)
    if is_unchanged and content_bytes(chunk) > tiny_bytes { expect shared.has(index) }
  }
}

// How the second set is made from the first and another, so that many chunks come out unchanged.
type Relation = unrelated | inside | outside | around

test "a result shares each chunk that it left as it was, in any form and from either side" (
  one: SmallLayer,
  another: SmallLayer,
  relation: Relation,
) {
  (a, b) = (one.plain(), another.plain())
  related = match relation {
    :unrelated => b
    :inside => b.intersection(a)
    :outside => b.difference(a)
    :around => b.union(a)
  }

  sources = [PointSet.of(a.points()), PointSet.of(related.points())]
  for operation in Operation.all {
    for left in 0..2 {
      expect_unchanged_chunks_shared(sources, () => {
        operation.of_sets(sources[left], sources[1 - left])
      })
    }
  }
}

test "an edit of a copy doesn't pay for the page's other chunks, in any form" (layer: SmallLayer) {
  original = PointSet.of(layer.plain().points() + [u32(limit)])
  dots = PointSet.of(List.filled_by(4, index => u32(index * chunk_size)))
  expect bytes_to_edit(original, (edit set) => { set.add(limit + 2) })
    <= bytes_to_edit(dots, (edit set) => { set.add(limit + 2) }) + 3 * tiny_bytes
}

test "a list is shared as soon as edits have made it more than tiny" {
  (count, size) = each((tiny_bytes / 2 + 1, 1), (tiny_bytes / 4 + 1, 5))
  var set = PointSet.of([chunk_size])
  for i in 0..count { set.add_range(10 * i, 10 * i + size) }
  expect_unchanged_chunks_shared([set], () => {
    var edited = copy set
    edited.add(chunk_size + 2)
    edited
  })
}

test "a shared list that an edit makes tiny equals a new one, and leaves its source alone" {
  original = PointSet.of(List.filled_by(17, i => u32(10 * i)))
  var edited = copy original
  edited.remove(160)
  expect edited == PointSet.of(List.filled_by(16, i => u32(10 * i))) and edited.save().size == 50
  expect original.size == 17 and original.save().size == 52
  edited.add(160)
  expect edited == original
}

type Direction = narrow | widen

fn Direction.shares(self, layer: PointSet, part: PointSet, count: Int) -> List<Int> {
  shared_chunks([layer, part], count, () => {
    if self is :narrow {
      layer.narrow_to(part)
    } else {
      layer.widen_from(part) catch e { panic("{e}") }
    }
  })
}

// The first gap is at the edge of a chunk or a page, or on either side of it.
test "a renumbered layer shares just its bitmaps that are below the part's first gap" {
  count = slot_count + 3
  gap = each(2, slot_count, slot_count + 2) * chunk_size + each(-1, 0, 1)

  // The layer has the gap and no pattern, so no later chunk comes out the same by chance.
  var rng = random.new(1), part = PointSet.of_range(0, 2 * page_size)
  layer =
    PointSet.of(List.filled_by(2000 * count, _ => u32(rng.below(count * chunk_size))) + [u32(gap)])
  part.remove(u32(gap))
  expect each(Direction.all).shares(layer, part, count)
    == List.filled_by(gap / chunk_size, index => index)
}

test "it shares a bitmap whose points are all below the gap, though its chunk isn't" {
  layer = speckled(2).intersection(PointSet.of_range(0, 100_000))
  part = PointSet.of_range(0, 100_000).union(PointSet.of_range(110_000, each(110_000, 200_000)))
  expect each(Direction.all).shares(layer, part, 2) == [0, 1]
}

test "it shares a bitmap that has moved by whole chunks" {
  part = PointSet.of_range(chunk_size, page_size)
  expect Direction.narrow.shares(speckled(3), part, 2) == [0, 1]
  expect Direction.widen.shares(speckled(2), part, 3) == [1, 2]
}

test "widening shares each of the part's bitmaps that it fills" {
  part = speckled(3)
  layer = PointSet.of_range(1, part.size)
  expect Direction.widen.shares(layer, part, 3) == [1, 2]
}

// An edit only copies a page that's shared, which takes more than the edit itself.
test "an unbroken result shares its full pages, however broken its sources were" {
  part = PointSet.of_range(0, 3 * page_size).difference(speckled(3 * slot_count))
  var narrowed = part.narrow_to(part), range = PointSet.of_range(0, part.size)
  var alone = PointSet.of_range(0, page_size)
  bytes = sim.bytes_allocated(() => { narrowed.remove(7) })
  expect bytes == sim.bytes_allocated(() => { range.remove(7) })
  expect bytes > sim.bytes_allocated(() => { alone.remove(7) })
  expect narrowed == range and alone.size == page_size - 1
}
