part of gather

spec fn is_sorted_page(points: [u32]) -> Bool {
  never_falls(points) and every point in points { point / page_size == points[0] / page_size }
}

spec fn is_sorted_chunk(points: [u32]) -> Bool {
  never_falls(points) and every point in points { point / chunk_size == points[0] / chunk_size }
}

spec fn is_page_with(entry: Entry, points: [u32]) -> Bool {
  opaque

  points.size > 0
    and entry.key == points[0] / page_size
    and entry.page.size > 0
    and every at in 0..number_count { entry.has(at) == points.has(at) }
}

// The bits that the points have in one chunk.
spec fn chunk_bits(points: [u32], chunk: Int) -> [Bool] {
  opaque

  claim result.size == chunk_size
  claim every at in 0..chunk_size { result[at] == points.has(chunk * chunk_size + at) }

  range_list(0, chunk_size).map(at => points.has(chunk * chunk_size + at))
}

proof fn offsets_are_chunk(points: [u32]) {
  require points.size > 0, is_sorted_chunk(points)

  spec offsets = points.map(offset_of)
  claim array.bits_of(offsets) == chunk_bits(points, points[0] / chunk_size)
  claim every j in 0..offsets.size {
    every i in 0..j { offsets[i] <= offsets[j] }
  }
}

// The bits that any of the portions has in one bucket.
spec fn in_any(portions: [Portion], bucket: Int) -> [Bool] {
  opaque

  claim result.size == chunk_size
  claim every at in 0..chunk_size {
    result[at] == portions.any(portion => portion.bits(bucket)[at])
  }

  range_list(0, chunk_size).map(at => portions.any(portion => portion.bits(bucket)[at]))
}

// The offsets of those of the first few points that are in one chunk.
spec fn in_chunk(points: [u32], count: Int, chunk: Int) -> [u16] {
  opaque

  decreases count
  claim result.size <= max(count, 0)

  if count <= 0 or count > points.size { return [] }
  point = points[count - 1]
  in_chunk(points, count - 1, chunk)
    + if point / chunk_size == chunk { [u16(point % chunk_size)] } else { [] }
}

proof fn chunk_grows(points: [u32], count: Int, more: Int, chunk: Int) {
  require 0 <= count <= more <= points.size
  decreases more
  claim in_chunk(points, count, chunk).size <= in_chunk(points, more, chunk).size

  if count < more { chunk_grows(points, count, more - 1, chunk) }
}

// A bucket has its chunk's offsets backward.
proof fn bucket_has_chunk(bucket: [u16], points: [u32], chunk: Int) {
  spec forward = in_chunk(points, points.size, chunk)

  require bucket.size == forward.size,
    every k in 0..bucket.size { bucket[k] == forward[bucket.size - 1 - k] }

  claim array.bits_of(bucket) == chunk_bits(points, chunk)

  prove every at in 0..chunk_size { bucket.has(at) == points.has(chunk * chunk_size + at) }
}

// How many of the first few points are in the buckets before one.
spec fn before_bucket(points: [u32], count: Int, first: Int, bucket: Int) -> Int {
  decreases bucket
  claim result >= 0

  if bucket <= 0 { return 0 }
  before_bucket(points, count, first, bucket - 1) + in_chunk(points, count, first + bucket - 1).size
}

proof fn point_is_counted(points: [u32], i: Int, first: Int, bucket: Int) {
  require 0 <= i < points.size, 0 <= bucket
  decreases bucket
  claim before_bucket(points, i + 1, first, bucket)
    == before_bucket(points, i, first, bucket)
      + Int(first <= points[i] / chunk_size < first + bucket)

  if bucket > 0 { point_is_counted(points, i, first, bucket - 1) }
}

proof fn all_are_counted(points: [u32], count: Int, first: Int, bucket: Int) {
  require 0 <= count <= points.size, 0 <= bucket
  require every point in points { first <= point / chunk_size < first + bucket }
  decreases count
  claim before_bucket(points, count, first, bucket) == count

  if count > 0 {
    all_are_counted(points, count - 1, first, bucket)
    point_is_counted(points, count - 1, first, bucket)
  }
}

proof fn buckets_are_in_order(points: [u32], first: Int, count: Int) {
  require 0 <= count, every point in points { first <= point / chunk_size < first + count }
  claim before_bucket(points, points.size, first, count) == points.size
  claim every later in 0..count + 1 {
    every bucket in 0..later + 1 {
      before_bucket(points, points.size, first, bucket)
        <= before_bucket(points, points.size, first, later)
    }
  }

  all_are_counted(points, points.size, first, count)
}
