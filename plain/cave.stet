// The eight layers of a made-up cave scan, whose points are numbered in the scanner's order, a
// column at a time.

import pointset { PointSet }
import random { Rng }
import ./scan { one_in, scan_size }

pub const column_size = 2000
pub const column_count = scan_size / column_size

pub type CaveLayer = chamber | floor | walls | wet_rock | preview | outliers | stalactites | strays

// What a layer is built from.
pub type Source = ranges(List<(u32, u32)>) | points(List<u32>)

pub fn CaveLayer.source(self) -> Source {
  var rng = random.stream(1, Int(self))
  match self {
    :chamber => :ranges(chamber(edit rng))
    :floor => :ranges(List.filled_by(column_count, at => stretch(at, 0, rng.between(500, 620))))
    :walls => :points(walls(edit rng))
    :wet_rock => :points(one_in(4, edit rng))
    :preview => :points(List.filled_by(scan_size / 20, at => u32(20 * at)))
    :outliers => {
      var points = one_in(128, edit rng)
      rng.shuffle(edit points)
      :points(points)
    }
    :stalactites => :ranges(stalactites(edit rng))
    :strays => :points(List.filled_by(10_000, _ => u32(rng.below(scan_size))))
  }
}

pub fn Source.set(self) -> PointSet {
  match self {
    :points(points) => PointSet.of(points)
    :ranges(ranges) => {
      var set = PointSet.new()
      for (start, end) in ranges { set.add_range(start, end) }
      set
    }
  }
}

// The start and the end of some consecutive points in a column.
pub fn stretch(column: Int, row: Int, size: Int) -> (u32, u32) {
  start = column * column_size + row
  (u32(start), u32(start + size))
}

fn chamber(edit rng: Rng) -> List<(u32, u32)> {
  var ranges = [stretch(10_000, 0, 35_000_000)].list()
  for column in 27_500..30_000 {
    ranges.push(stretch(column, rng.below(1800), rng.between(20, 200)))
  }

  ranges
}

fn walls(edit rng: Rng) -> List<u32> {
  var points = List<u32>()
  for column in 0..column_count {
    (start, end) = stretch(column, rng.between(530, 570), rng.between(880, 920))
    for point in start..end {
      if rng.below(64) != 0 { points.push(u32(point)) }
    }
  }

  points
}

fn stalactites(edit rng: Rng) -> List<(u32, u32)> {
  var ranges = List<(u32, u32)>()
  for _ in 0..300 {
    (first_column, row) = (rng.below(column_count - 12), rng.between(1500, 1950))
    for column in first_column..first_column + 12 {
      ranges.push(stretch(column, row, rng.between(1, 30)))
    }
  }

  ranges
}
