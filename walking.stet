// Goes through a set's points in rising order, from any bound.
//
// Unpacking a whole chunk is the fastest way through it, but takes microseconds. So a walk has
// three stages. It finds its first point alone, and the next 1,040 in small batches. Only after
// those 1,041 points does it turn to whole chunks.

part of pointset

const batch_size = 13 * batch_row  // Just enough for a viewer that takes a hundred.

// A point from a batch takes up to three times as long as one from a chunk. Ten batches add only a
// microsecond or two to a long walk, and a walk that gets past them has taken a thousand points to
// spread the cost of its first chunk over.
const most_batches = 10

type BatchEnd = Int where 0 <= it <= batch_size

// How a walk will find more points, once it has given those that it has unpacked. The first two
// stages have the bound to look from, and the second also has how many batches are left.
type Stage = first_point(Bound) | batches(Bound, Size) | chunks

// The set's points that are left to the first two stages.
spec fn Stage.remaining(self, bits: [Bool]) -> [Int] {
  match self {
    :first_point(start) | :batches(start, _) => members(bits)[rank(bits, start)..]
    :chunks => []
  }
}

// Goes through a set's points, and unpacks only a batch or a chunk at a time.
pub type Points {
  set: read PointSet,
  stage: Stage,
  batch: [u32; batch_size + batch_row] = [0; batch_size + batch_row],
  at: Size = 0,
  end: BatchEnd = 0,
  chunks: ChunkWalk,  // This has no points until the last stage.
}
  claim @at <= @end
  claim if @stage is :chunks { @at == @end } else { @chunks.remaining().size == 0 }

// The points that it has yet to give.
pub spec fn Points.remaining(self) -> [Int] {
  @batch[@at..@end] + @stage.remaining(@set.bits()) + @chunks.remaining()
}

inline fn PointSet.walk_from(self, start: Bound) -> Points {
  claim result.remaining() == members(@bits())[rank(@bits(), start)..]

  chunks = ChunkWalk { rest: [], bits: proof_only(@bits()) }
  Points { set: self, stage: :first_point(start), chunks }
}

pub Points is Iterator {
  fn next(edit self) -> u32? {
    claim terminates
    claim match result {
      some(point) => (old self).remaining() == [Int(point)] + @remaining()
      none => (old self).remaining().size == 0 and @remaining().size == 0
    }

    // With the usual case first and on its own, a caller's loop is twice as fast.
    if @chunks.at < @chunks.end { return @chunks.next_unpacked() }
    if @at == @end and not @unpack_more() { return none }
    if @at < @end { @next_in_batch() } else { @chunks.next_unpacked() }
  }
}

inline fn Points.next_in_batch(edit self) -> u32 {
  require @at < @end
  claim (old self).remaining() == [Int(result)] + @remaining()

  @at += 1
  @batch[@at - 1]
}

// Returns false if there are no more points. Being `simd` also keeps it out of a caller's loop,
// where it would take up registers.
simd fn Points.unpack_more(edit self) -> Bool {
  proved require @at == @end and @chunks.at == @chunks.end
  claim @remaining() == (old self).remaining()
  claim if result { @at < @end or @chunks.at < @chunks.end } else { @remaining().size == 0 }

  match @stage {
    :first_point(start) => @list_batch(start, 1, most_batches)
    :batches(start, 0) => @turn_to_chunks(start)
    :batches(start, left) => @list_batch(start, batch_size, left - 1)
    :chunks => @chunks.unpack_next_chunk()
  }
}

// Lists up to `wanted` points, and allows `left` more batches after them. Returns false if there
// are no points.
inline fn Points.list_batch(edit self, start: Bound, wanted: BatchEnd, left: Size) -> Bool {
  proved require @is_waiting_at(start) and wanted > 0
  claim @remaining() == (old self).remaining()
  claim if result { @at < @end } else { @remaining().size == 0 }

  first = u32.of(start) else return false
  count = pages.write_batch(@set.pages, first, edit @batch[..wanted + batch_row])
  next = if count < wanted { point_limit } else { Int(@batch[count - 1]) + 1 }
  proof batch_comes_next(@batch[..wanted + batch_row], count, @set.bits(), start, next)
  (@at, @end, @stage) = (0, count, :batches(next, left))
  count > 0
}

// Returns false if there are no points.
inline fn Points.turn_to_chunks(edit self, start: Bound) -> Bool {
  proved require @is_waiting_at(start)
  claim @remaining() == (old self).remaining()
  claim if result { @chunks.at < @chunks.end } else { @remaining().size == 0 }

  first = u32.of(start) else return false
  (@chunks, @stage) = (@set.chunks_from(first), :chunks)
  @chunks.at < @chunks.end or @chunks.unpack_next_chunk()
}

fn PointSet.chunks_from(self, start: u32) -> ChunkWalk {
  claim terminates
  claim result.remaining() == members(@bits())[rank(@bits(), start)..]

  at = pages.position_of(@pages, key_of(start))
  proof starts_from(@pages, at, start)
  var points = ChunkWalk { rest: @pages[at..], bits: proof_only(@bits()) }
  if points.rest.first() is some(entry) and entry.key == key_of(start) {
    points.slot = slot_of(start)
    if entry.page.has_slot(slot_of(start)) {
      points.unpack_next_chunk()

      points.at = points.offsets[..points.end].partition_point(offset => offset < offset_of(start))
      prove points.at == rank(@bits(), start) - rank(@bits(), points.base)
    }
  }

  points
}

// Goes through a set's points, and unpacks one whole chunk at a time.
type ChunkWalk {
  rest: [Entry],
  slot: Size = 0,  // The first slot of `rest[0]` that hasn't been unpacked.
  base: u32 = 0,   // The point number that the offsets count from.
  offsets: List<u16> = [],
  at: Size = 0,
  end: Count = 0,               // Any items after this are left over from earlier chunks.
  bits: ProofOnly<List<Bool>>,  // The whole set's.
} where end <= offsets.size
  claim is_rest_of(@rest, @slot, @bits)
  claim @at <= @end <= unpacked(@rest, @slot, @bits) <= total(@bits) and @base % chunk_size == 0
  claim every i in 0..@end {
    @base + @offsets[i] == members(@bits)[unpacked(@rest, @slot, @bits) - @end + i]
  }

spec fn ChunkWalk.remaining(self) -> [Int] {
  members(@bits)[unpacked(@rest, @slot, @bits) - @end + @at..]
}

inline fn ChunkWalk.next_unpacked(edit self) -> u32 {
  require @at < @end
  claim (old self).remaining() == [Int(result)] + @remaining()

  point = point_at(@base, @offsets[@at])
  @at += 1
  point
}

inline fn point_at(base: u32, offset: u16) -> u32 {
  claim if base % chunk_size == 0 { result == Int(base) + offset }

  base | u32(offset)
}

// Returns false if there are no more.
fn ChunkWalk.unpack_next_chunk(edit self) -> ignorable Bool {
  spec passed = unpacked(old @rest, old @slot, old @bits)
  proved require @at == @end
  claim @bits == old @bits and @at + Int(result) <= @end
  claim if result {
    @at == 0
      and rank(@bits, @base) == passed
      and unpacked(@rest, @slot, @bits) == passed + @end
      and @base + chunk_size == place_in(@rest, @slot)
  } else {
    @at == @end and passed == total(@bits) and unpacked(@rest, @slot, @bits) == passed
  }

  claim if (old @rest).first() is some(entry)
      and old @slot < slot_count
      and has_bit(entry.page.occupied, old @slot) {
    result and @base == place_in(old @rest, old @slot)
  }

  while @rest.first() is some(entry) {
    invariant is_rest_of(@rest, @slot, @bits) and unpacked(@rest, @slot, @bits) == passed
    invariant if @rest.size == old @rest.size {
      @rest == old @rest and @slot == old @slot
    } else {
      old @slot == slot_count or not has_bit((old @rest)[0].page.occupied, old @slot)
    }

    decreases @rest.size

    for slot in @slot..slot_count {
      invariant unpacked(@rest, slot, @bits) == passed
        and (slot == @slot or not has_bit(entry.page.occupied, @slot))

      proof next_slot(@rest, slot, @bits)
      chunk = entry.page.get(slot) else continue
      @end = 0
      var offsets = @offsets.take()
      chunk.form().write_offsets(chunk.tally.points, edit offsets)
      @offsets = offsets
      @end = chunk.tally.points
      (@slot, @base, @at) = (slot + 1, u32(Int(entry.key) * page_size + slot * chunk_size), 0)
      return true
    }

    proof next_page(@rest, @bits)
    (@rest, @slot) = (@rest[1..], 0)
  }

  false
}
