// The saved format. Every number is little-endian.
//
//   4 bytes   "PSET"
//   1 byte    the format's version, which is 1
//   4 bytes   how many chunks follow, in rising order of their keys
//   each chunk:
//     2 bytes   its key, which is the high half of its point numbers
//     1 byte    its form: 0 for an array, 1 for a bitmap or 2 for runs
//     2 bytes   how many items follow
//     an array's items are 2-byte offsets, in rising order
//     a bitmap's are 1,024 words of 8 bytes, with the lowest offset in the lowest bit
//     a run is its first and last offsets. Runs are in rising order, and don't touch
//   4 bytes   the CRC-32 of all the bytes before it
//
// No chunk is empty, and each is in the form that `smallest_kind` chooses. So a set has exactly one
// encoding, and a change to that rule needs a new version.

import crc
import cursor { Cursor }
import ./chunks/bitmap { word_count }
import ./chunks/chunk { Chunk }
import ./chunks/form { Form, Kind, smallest_kind }
import ./chunks/offsets { Run, chunk_size }
import ./chunks/pages { Entry }

const magic = "PSET"
const version = 1
const header_size = 9
const chunk_header_size = 5
const checksum_size = 4

// `bad_chunk` has the position of the chunk's first byte.
pub type Malformed =
  | not_a_set
  | unknown_version(u8)
  | truncated
  | bad_chunk(Size)
  | bad_checksum
  | trailing_bytes

Malformed is Shown {
  fn text(self) -> Text {
    match self {
      :not_a_set => "this isn't a saved point set"
      :unknown_version(number) => "the point set was saved in version {number} of the format"
      :truncated => "the point set is cut short"
      :bad_chunk(position) => "the point set's chunk at byte {position} is invalid"
      :bad_checksum => "the point set doesn't match its checksum"
      :trailing_bytes => "there's more data after the point set"
    }
  }
}

pub fn encoded_size(entries: [Entry]) -> Size {
  header_size + entries.sum(page_bytes) + checksum_size
}

fn page_bytes(entry: Entry) -> Size {
  entry.page.chunks.sum(
    chunk => chunk_header_size + smallest_kind(chunk.tally).bytes_for(chunk.tally)
  )
}

pub fn encode(entries: [Entry]) -> List<u8> {
  var out = List<u8>()
  out.reserve_exact(encoded_size(entries))
  out.extend(magic)
  out.push(version)
  out.put_le32(u32(entries.sum(entry => entry.page.chunks.size)))
  for entry in entries {
    pages.each_chunk(entry, (key, chunk) => {
      out.put_le16(key)
      kind = smallest_kind(chunk.tally)
      if kind == chunk.form.kind() {
        write_form(chunk.form, edit out)
      } else {
        write_form(chunk.form.converted(kind), edit out)
      }
    })
  }

  out.put_le32(crc.crc32(0, out))
  out
}

pub fn decode(bytes: [u8]) -> List<Entry> fails Malformed {
  // Nothing is accepted unless its last four bytes are the checksum of all the others.
  tested claim if succeeds {
    bytes.size >= 4 and bytes.le32(bytes.size - 4) == crc.crc32(0, bytes[..bytes.size - 4])
  }

  if not bytes.starts_with(magic) { fail :not_a_set }
  var input = cursor.new(bytes)
  {
    _ = input.bytes(magic.size)
    saved_version = input.u8()
    if saved_version != version { fail Malformed.unknown_version(saved_version) }
    chunks = read_chunks(edit input)
    checksum = crc.crc32(0, bytes[..input.position()])
    if input.le32() != checksum { fail Malformed.bad_checksum }
    if not input.is_at_end() { fail Malformed.trailing_bytes }
    pages.of_chunks(chunks)
  } catch cursor.Error(_) {
    fail :truncated
  }
}

table code_of(kind: Kind) -> u8 {
  :array  => 0
  :bitmap => 1
  :runs   => 2
}

fn write_form(form: Form, edit out: List<u8>) {
  out.push(code_of(form.kind()))
  match form {
    :array(offsets) => {
      out.put_le16(u16(offsets.size))
      out.put_le16s(offsets, offset => offset)
    }
    :bitmap(bits) => {
      out.put_le16(word_count)
      out.put_le64s(bits.words, word => word)
    }
    :runs(runs) => {
      out.put_le16(u16(runs.size))
      out.put_le32s(runs, run => u32(run.first) | (u32(run.last) << 16))
    }
  }
}

// The list grows as chunks are read, so a false count can't make it reserve memory.
fn read_chunks(edit input: Cursor) -> List<(u16, Chunk)> {
  tested claim if succeeds { result.size <= u32.max_value() }

  var chunks = List<(u16, Chunk)>()
  count = input.le32()
  for _ in 0..count {
    position = input.position()
    key = input.le16()
    if chunks.last() is some((last, _)) and key <= last { fail Malformed.bad_chunk(position) }
    form = read_form(edit input) else fail Malformed.bad_chunk(position)
    if form.kind() != smallest_kind(form.tally()) { fail Malformed.bad_chunk(position) }
    chunks.push((key, Chunk.of(form) else fail Malformed.bad_chunk(position)))
  }

  chunks
}

fn read_form(edit input: Cursor) -> Form? {
  tested claim if succeeds and result is some(form) { form.fits() }

  code = input.u8()
  count = Int(input.le16())
  match try Kind.all.first_where(kind => code_of(kind) == code) {
    :array => read_array(input.bytes(2 * count))
    :bitmap => read_bitmap(input.bytes(8 * count))
    :runs => read_runs(input.bytes(4 * count))
  }
}

simd fn read_array(bytes: [u8]) -> Form? {
  offsets = bytes.load_le16s(offset => offset)
  var is_rising = true
  for i in 1..offsets.size { is_rising &= offsets[i - 1] < offsets[i] }
  if is_rising { :array(offsets) } else { none }
}

fn read_bitmap(bytes: [u8]) -> Form? {
  if bytes.size != 8 * word_count { return none }
  var words = bitmap.empty()
  for at in 0..word_count { words[at] = bytes.load_le64(8 * at) }
  Form.of_words(words)
}

fn read_runs(bytes: [u8]) -> Form? {
  tested claim if result is some(form) { form.fits() }

  var runs = List<Run>(), earliest_start = 0
  runs.reserve_exact(bytes.size / 4)
  for at in 0..bytes.size / 4 {
    invariant runs.size <= runs.sum(run => run.size()) <= min(earliest_start, chunk_size)

    (first, last) = (bytes.load_le16(4 * at), bytes.load_le16(4 * at + 2))
    if first < earliest_start or last < first { return none }
    runs.push(Run { first, last })
    earliest_start = Int(last) + 2
  }

  :runs(runs)
}
