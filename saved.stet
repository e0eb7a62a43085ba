// The saved format. Every number is little-endian.
//
//   4 bytes   "PSET"
//   1 byte    the format's version, which is 1
//   4 bytes   how many chunks follow, in rising order of their keys
//   each chunk:
//     2 bytes   its key, which is the high half of its point numbers
//     1 byte    its form: 0 for an array, 1 for a bitmap or 2 for runs
//     2 bytes   how many items follow
//     an array's items are 2-byte offsets, in rising order
//     a bitmap's are 1,024 words of 8 bytes, with the lowest offset in the lowest bit
//     a run is its first and last offsets. Runs are in rising order, and don't touch
//   4 bytes   the CRC-32 of all the bytes before it
//
// No chunk is empty, and each is in the form that `smallest_kind` chooses. So a set has exactly one
// encoding, and a change to that rule needs a new version.

import crc
import cursor
import ./chunks/bitmap { word_count }
import ./chunks/chunk { Chunk }
import ./chunks/form { Form, Kind, smallest_kind }
import ./chunks/offsets { Run, chunk_size }
import ./chunks/page { Page, slot_count }
import ./chunks/pages { Entry }
import ./chunks/spread

const magic = "PSET"
const version = 1
const header_size = 9
const chunk_header_size = 5
const checksum_size = 4

// `bad_chunk` has the position of the chunk's first byte.
pub type Malformed =
  | not_a_set
  | unknown_version(u8)
  | truncated
  | bad_chunk(Size)
  | bad_checksum
  | trailing_bytes

Malformed is Shown {
  fn text(self) -> Text {
    match self {
      :not_a_set => "this isn't a saved point set"
      :unknown_version(number) => "the point set was saved in version {number} of the format"
      :truncated => "the point set is cut short"
      :bad_chunk(position) => "the point set's chunk at byte {position} is invalid"
      :bad_checksum => "the point set doesn't match its checksum"
      :trailing_bytes => "there's more data after the point set"
    }
  }
}

pub fn encoded_size(entries: [Entry]) -> Size {
  header_size + entries.sum(page_bytes) + checksum_size
}

pub fn encode(entries: [Entry]) -> List<u8> {
  var bounds: List<Int> = [header_size], end = header_size
  for entry in entries {
    end += page_bytes(entry)
    bounds.push(end)
  }

  chunk_count = entries.sum(entry => entry.page.chunks.size)
  var out = List.filled(end + checksum_size, u8(0))
  out[..magic.size].copy_from(magic)
  out[magic.size] = version
  out.store_le32(magic.size + 1, u32(chunk_count))
  spread.parts(edit out, bounds, chunk_count, (at, edit part) => write_page(entries[at], edit part))
  out.store_le32(end, crc.crc32(0, out[..end]))
  out
}

// The last four bytes are the checksum of all the others.
spec fn has_right_checksum(bytes: [u8]) -> Bool {
  bytes.size >= 4 and bytes.le32(bytes.size - 4) == crc.crc32(0, bytes[..bytes.size - 4])
}

pub fn decode(bytes: [u8]) -> List<Entry> fails Malformed {
  claim if succeeds { has_right_checksum(bytes) }

  if not bytes.starts_with(magic) { fail :not_a_set }
  var frames = List<Frame>(), problem: Malformed? = none
  read_frames(bytes, edit frames) catch e {
    problem = match e {
      Malformed(malformed) => malformed
      cursor.Error(_) => Malformed.truncated
    }
  }

  // The first thing that's wrong is the one to report, and that may be inside an earlier chunk.
  groups = frames.chunks_by(frame => frame.key / slot_count)
  entries = spread.results(groups.size, frames.size, at => read_page(groups[at]))
  if problem is some(malformed) { fail malformed }
  entries
}

table code_of(kind: Kind) -> u8 {
  :array  => 0
  :bitmap => 1
  :runs   => 2
}

table item_size(kind: Kind) -> Size {
  :array  => 2
  :bitmap => 8
  :runs   => 4
}

fn page_bytes(entry: Entry) -> Size { entry.page.chunks.sum(chunk_bytes) }

fn chunk_bytes(chunk: Chunk) -> Size {
  chunk_header_size + smallest_kind(chunk.tally).bytes_for(chunk.tally)
}

fn write_page(entry: Entry, edit out: [u8]) {
  var start: Size = 0
  for slot in 0..slot_count {
    chunk = entry.page.get(slot) else continue
    (kind, end) = (smallest_kind(chunk.tally), start + chunk_bytes(chunk))
    out.store_le16(start, u16(entry.key * slot_count + slot))
    out[start + 2] = code_of(kind)
    out.store_le16(start + 3, u16(kind.bytes_for(chunk.tally) / item_size(kind)))
    if kind == chunk.form.kind() {
      write_items(chunk.form, edit out[start + chunk_header_size..end])
    } else {
      write_items(chunk.form.converted(kind), edit out[start + chunk_header_size..end])
    }

    start = end
  }
}

simd fn write_items(form: Form, edit out: [u8]) {
  match form {
    :array(offsets) => {
      edit items = out[..2 * offsets.size]
      for at, offset in offsets { items.store_le16(2 * at, offset) }
    }
    :bitmap(bits) => {
      edit items = out[..8 * word_count]
      for at, word in bits.words { items.store_le64(8 * at, word) }
    }
    :runs(runs) => {
      edit items = out[..4 * runs.size]
      for at, run in runs {
        items.store_le32(4 * at, u32(run.first) | (u32(run.last) << 16))
      }
    }
  }
}

// A saved chunk whose items haven't been looked at yet.
type Frame { position: Size, key: u16, kind: Kind, items: [u8] }

// Checks everything but the magic and the chunks' items. The list grows as frames are found, so a
// false count can't make it reserve memory.
fn read_frames(bytes: [u8], edit frames: List<Frame>) {
  from bytes

  claim if succeeds { has_right_checksum(bytes) }

  var input = cursor.new(bytes)
  _ = input.bytes(magic.size)
  saved_version = input.u8()
  if saved_version != version { fail Malformed.unknown_version(saved_version) }
  for _ in 0..input.le32() {
    position = input.position()
    key = input.le16()
    if frames.last() is some(last) and key <= last.key { fail Malformed.bad_chunk(position) }
    code = input.u8()
    count = Int(input.le16())
    kind =
      Kind.all.first_where(each => code_of(each) == code) else fail Malformed.bad_chunk(position)
    frames.push(Frame { position, key, kind, items: input.bytes(count * item_size(kind)) })
  }

  checksum = crc.crc32(0, bytes[..input.position()])
  if input.le32() != checksum { fail Malformed.bad_checksum }
  if not input.is_at_end() { fail Malformed.trailing_bytes }
}

// The frames are all of one page, and there's at least one.
fn read_page(frames: [Frame]) -> Entry fails Malformed {
  var page = Page.empty()
  for frame in frames {
    page.push(frame.key % slot_count, read_chunk(frame) else fail :bad_chunk(frame.position))
  }

  page.release_spare_room()
  Entry { key: frames[0].key / slot_count, page: Frozen.of(page) }
}

// Returns none unless `encode` would write these items.
fn read_chunk(frame: Frame) -> Chunk? {
  chunk = try Chunk.of(try match frame.kind {
    :array => read_array(frame.items)
    :bitmap => read_bitmap(frame.items)
    :runs => read_runs(frame.items)
  })

  if smallest_kind(chunk.tally) == frame.kind { chunk } else { none }
}

simd fn read_array(bytes: [u8]) -> Form? {
  offsets = bytes.load_le16s(offset => offset)
  var is_rising = true
  for i in 1..offsets.size { is_rising &= offsets[i - 1] < offsets[i] }
  if is_rising { :array(offsets) } else { none }
}

simd fn read_bitmap(bytes: [u8]) -> Form? {
  if bytes.size != 8 * word_count { return none }
  var words = bitmap.empty()
  for at in 0..word_count { words[at] = bytes.load_le64(8 * at) }
  Form.of_words(words)
}

fn read_runs(bytes: [u8]) -> Form? {
  claim if result is some(form) { form.is_sound() }

  var runs = List<Run>(), earliest_start = 0
  runs.reserve_exact(bytes.size / 4)
  for at in 0..bytes.size / 4 {
    invariant runs.size <= runs.sum(run => run.size()) <= min(earliest_start, chunk_size)

    (first, last) = (bytes.load_le16(4 * at), bytes.load_le16(4 * at + 2))
    if first < earliest_start or last < first { return none }
    runs.push(Run { first, last })
    earliest_start = Int(last) + 2
  }

  :runs(runs)
}
