// The saved format. Every number is little-endian.
//
//   4 bytes   "PSET"
//   1 byte    the format's version, which is 1
//   4 bytes   how many chunks follow, in rising order of their keys
//   each chunk:
//     2 bytes   its key, which is the high half of its point numbers
//     1 byte    its form: 0 for an array, 1 for a bitmap or 2 for runs
//     2 bytes   how many items follow
//     an array's items are 2-byte offsets, in rising order
//     a bitmap's are 1,024 words of 8 bytes, with the lowest offset in the lowest bit
//     a run is its first and last offsets. Runs are in rising order, and don't touch
//   4 bytes   the CRC-32 of all the bytes before it
//
// No chunk is empty, and each is in the form that `smallest_kind` chooses. So a set has exactly one
// encoding, and a change to that rule needs a new version.

must not panic

part proofs/saved, proofs/writing

import crc
import cursor
import ./chunks/array
import ./chunks/bitmap { Words, word_count }
import ./chunks/chunk { Chunk, bits_in }
import ./chunks/form { Form, Kind, smallest_kind }
import ./chunks/offsets { Run, chunk_size }
import ./chunks/page { Page, chunk_in, page_size, slot_count, slot_has_points, slot_is_part }
import ./chunks/pages { Entry, key_count, key_or_end, number_count }
import ./chunks/runs { are_spaced }
import ./chunks/spread
import ./model/bits { is_rising, starts, total }
import ./model/counting { empty_or_full, has_part }
import ./model/words { ones_below }
import ./model/format {
  byte_at, has_header, items_size, kind_at, u16_at, are_good_items, are_in_order, bits_saved_in,
  count_in, has_frame, has_good_items, has_point, has_right_checksum, is_framed, is_well_formed,
  item_bits, items_of, key_of, kind_of, offsets_in, runs_in, start_of, words_in,
}

const magic = "PSET"
const version = 1
const header_size = 9
const chunk_header_size = 5
const checksum_size = 4
const most_chunk_bytes = chunk_header_size + 8 * word_count

// Chunks are read about this many at a time. That's enough to share among the cores, and keeps a
// large file from taking more memory than a small one.
const batch_chunks = 2048

// `bad_chunk` has the position of the chunk's first byte.
pub type Malformed =
  | not_a_set
  | unknown_version(u8)
  | truncated
  | bad_chunk(Size)
  | bad_checksum
  | trailing_bytes

Malformed is Shown {
  fn text(self) -> Text {
    match self {
      :not_a_set => "this isn't a saved point set"
      :unknown_version(number) => "the point set was saved in version {number} of the format"
      :truncated => "the point set is cut short"
      :bad_chunk(position) => "the point set's chunk at byte {position} is invalid"
      :bad_checksum => "the point set doesn't match its checksum"
      :trailing_bytes => "there's more data after the point set"
    }
  }
}

pub fn encoded_size(entries: [Entry]) -> Size {
  proved require pages.are_in_order(entries)
  claim result == page_start(entries, entries.size) + checksum_size

  proof pages.keys_limit_size(entries)
  var size = header_size + checksum_size
  for i, entry in entries {
    invariant size == page_start(entries, i) + checksum_size

    size += page_bytes(entry)
  }

  size
}

pub fn encode(entries: [Entry]) -> List<u8> {
  proved require pages.are_sound(entries)
  claim is_well_formed(result) and bits_saved_in(result) == pages.bits_of(entries)
  claim result.size == page_start(entries, entries.size) + checksum_size

  proof pages.keys_limit_size(entries)
  var bounds: List<Int> = [header_size], end = header_size, chunk_count = 0
  for i, entry in entries {
    invariant bounds.size == i + 1 and every k in 0..i + 1 { bounds[k] == page_start(entries, k) }
    invariant 0 <= end and bounds.last() == end
    invariant every k in 1..bounds.size { 0 <= bounds[k - 1] <= bounds[k] <= end }
    invariant end == page_start(entries, i) and chunk_count == chunks_before(entries, i)

    end += page_bytes(entry)
    bounds.push(end)
    chunk_count += entry.page.chunks.size
  }

  var out = List.filled(end + checksum_size, u8(0))
  write_header(u32(chunk_count), edit out[..header_size])
  write_pages(entries, bounds, chunk_count, edit out)
  spec body = out[..end]
  out.store_le32(end, crc.crc32(0, out[..end]))
  prove out[..end] == body
  proof {
    pages_stay_saved(body, out, entries)
    file_is_saved(out, entries)
  }

  out
}

// The point numbers from `start` up to `end`.
pub data Range { start: Size, end: Size }

pub const all_numbers = Range { start: 0, end: number_count }

pub spec fn Range.has(self, at: Int) -> Bool { @start <= at < @end }

// Builds just the points that are wanted, but checks every chunk. The range makes no difference to
// how the work is shared among the cores, so no core has more to do than for the whole file.
pub fn decode(bytes: [u8], wanted: Range) -> List<Entry> fails Malformed {
  claim succeeds == is_well_formed(bytes)
  claim if succeeds {
    pages.are_sound(result) and every at in 0..number_count {
      pages.bits_of(result)[at] == (wanted.has(at) and bits_saved_in(bytes)[at])
    }
  }

  if not bytes.starts_with(magic) { fail :not_a_set }
  var entries = List<Entry>(), frames = List<Frame>(), problem: Malformed? = none
  read_frames(bytes, wanted, edit entries, edit frames) catch e {
    problem = match e {
      Malformed(malformed) => malformed
      cursor.Error(_) => Malformed.truncated
    }
  }

  // The first thing that's wrong is the one to report, and that may be inside an earlier chunk.
  last_pages = read_pages(frames, wanted)
  if problem is some(malformed) { fail malformed }
  proof batch_follows(entries, last_pages, frames, wanted)
  entries.append(last_pages)
  entries
}

table code_of(kind: Kind) -> u8 {
  :array  => 0
  :bitmap => 1
  :runs   => 2
}

table item_size(kind: Kind) -> Size {
  :array  => 2
  :bitmap => 8
  :runs   => 4
}

// Whether any chunk is saved with this many items.
table is_possible_count(kind: Kind, count: Int) -> Bool {
  :array  | 1..=4096 => true
  :bitmap | 1024     => true
  :runs   | 1..=2047 => true
  _       | _        => false
}

fn page_bytes(entry: Entry) -> Size {
  claim result == bytes_before(entry.page, slot_count)

  proof slots_add_up(entry.page, slot_count)
  entry.page.chunks.sum(chunk_bytes)
}

fn chunk_bytes(chunk: Chunk) -> Size {
  claim result <= most_chunk_bytes

  chunk_header_size + smallest_kind(chunk.tally).bytes_for(chunk.tally)
}

inline fn write_header(chunk_count: u32, edit out: [u8]) {
  require out.size == header_size
  claim has_header(out) and count_in(out) == chunk_count

  out[..magic.size].copy_from(magic)
  out[magic.size] = version
  out.store_le32(magic.size + 1, chunk_count)
}

// Each page goes from one of the bounds up to the next.
fn write_pages(entries: [Entry], bounds: [Int], chunk_count: Int, edit out: [u8]) {
  require every k in 1..bounds.size { 0 <= bounds[k - 1] <= bounds[k] <= out.size }
  proved require pages.are_in_order(entries) and bounds.size == entries.size + 1
  proved require every i in 0..bounds.size { bounds[i] == page_start(entries, i) }
  proved require page_start(entries, entries.size) <= out.size
  claim out[..header_size] == (old out)[..header_size]
  claim are_saved_pages(out[..page_start(entries, entries.size)], entries)

  proof starts_rise(entries)

  spread.parts(edit out, bounds, chunk_count, (at, edit part) => {
    invariant every i in 0..at { is_saved_page(out[bounds[i]..bounds[i + 1]], entries[i]) }

    write_page(entry_at(entries, at), edit part)
  })
}

// Only the claims show that a part's number is in range. Without this `proved require` to say so,
// `stet add` reports the index as unproved.
fn entry_at(entries: [Entry], at: Int) -> read Entry {
  proved require 0 <= at < entries.size

  entries[at]
}

fn write_page(entry: Entry, edit out: [u8]) {
  proved require entry.key < key_count and out.size == bytes_before(entry.page, slot_count)
  claim is_saved_page(out, entry)

  var start: Size = 0
  for slot in 0..slot_count {
    invariant start == bytes_before(entry.page, slot)
    invariant every k in 0..slot { is_saved_slot(out, entry, k) }

    proof slots_rise(entry.page, slot_count)
    chunk = entry.page.get(slot) else continue
    end = start + chunk_bytes(chunk)
    prove end == bytes_before(entry.page, slot + 1) and end <= out.size
    spec before = out
    write_chunk(u16(entry.key * slot_count + slot), chunk, edit out[start..end])
    proof slots_stay_saved(before, out, entry, slot)
    start = end
  }
}

inline fn write_chunk(key: u16, chunk: Chunk, edit out: [u8]) {
  proved require out.size == chunk_bytes(chunk) and chunk.tally.points > 0
  claim is_saved_chunk(out, key, chunk)

  kind = smallest_kind(chunk.tally)
  out.store_le16(0, key)
  out[2] = code_of(kind)
  out.store_le16(3, u16(kind.bytes_for(chunk.tally) / item_size(kind)))
  if kind == chunk.form().kind() {
    write_items(chunk.form(), edit out[chunk_header_size..])
  } else {
    write_items(chunk.form().converted(kind), edit out[chunk_header_size..])
  }

  proof {
    unfold are_good_items(kind, out[chunk_header_size..])
    unfold is_saved_chunk(out, key, chunk)
  }
}

simd fn write_items(form: Form, edit out: [u8]) {
  proved require form.is_sound() and out.size == size_in(form.kind(), form.bits())
  claim are_in_order(form.kind(), out) and item_bits(form.kind(), out) == form.bits()

  match form {
    :array(offsets) => {
      proof array.lists_its_bits(offsets)
      write_array(offsets, edit out[..2 * offsets.size])
    }
    :bitmap(bits) => write_bitmap(bits.words, edit out[..8 * word_count])
    :runs(list) => {
      proof runs.has_its_tally(list)
      write_runs(list, edit out[..4 * list.size])
    }
  }

  proof unfold item_bits(form.kind(), out)
}

inline fn write_array(offsets: [u16], edit out: [u8]) {
  require out.size == 2 * offsets.size
  claim offsets_in(out) == offsets

  for at, offset in offsets {
    invariant every i in 0..at { out.load_le16(2 * i) == offsets[i] }

    out.store_le16(2 * at, offset)
  }
}

inline fn write_bitmap(words: Words, edit out: [u8]) {
  require out.size == 8 * word_count
  claim words_in(out) == words

  for at, word in words {
    invariant every i in 0..at { out.load_le64(8 * i) == words[i] }

    out.store_le64(8 * at, word)
  }
}

inline fn write_runs(list: [Run], edit out: [u8]) {
  require out.size == 4 * list.size
  claim runs_in(out) == list
  claim every i in 0..list.size { out.load_le16(4 * i) <= out.load_le16(4 * i + 2) }

  for at, run in list {
    invariant every i in 0..at {
      out.load_le16(4 * i) == list[i].first and out.load_le16(4 * i + 2) == list[i].last
    }

    out.store_le32(4 * at, packed(run))
  }
}

inline fn packed(run: Run) -> u32 {
  claim result == run.first + 65_536 * run.last

  u32(run.first) | (u32(run.last) << 16)
}

// A saved chunk whose items haven't been looked at yet.
type Frame { position: Size, key: u16, kind: Kind, items: [u8] }

// Checks everything but the magic, and the items of the last batch, which it leaves in `frames`.
// The lists grow as frames are found, so a false count can't make it reserve memory.
fn read_frames(bytes: [u8], wanted: Range, edit entries: List<Entry>, edit frames: List<Frame>) {
  from bytes

  proved require entries.size == 0 and frames.size == 0 and bytes.starts_with(magic)
  claim are_rising(frames) and is_well_formed(bytes) == (succeeds and are_good(frames))
  claim if succeeds {
    has_wanted_points(entries, frames, wanted, bytes, count_in(bytes))
  }

  var input = cursor.new(bytes)
  _ = input.bytes(magic.size)
  saved_version = input.u8()
  if saved_version != version { fail Malformed.unknown_version(saved_version) }
  count = input.le32()
  var last_key: u16? = none
  for i in 0..count {
    invariant are_rising(frames) and (frames.size == 0) == (i == 0)
    invariant i == 0 or frames[frames.size - 1].key == key_of(bytes, i - 1)
    invariant every k in 0..i { has_frame(bytes, k) }
    invariant (every k in 0..i { has_good_items(bytes, k) }) == are_good(frames)
    invariant has_wanted_points(entries, frames, wanted, bytes, i)

    frame = read_frame(edit input, last_key, proof_only((bytes, Int(i))))
    last_key = frame.key

    // A batch has whole pages.
    if frames.size >= batch_chunks and page_key(frame) != page_key(frames[frames.size - 1]) {
      new_pages = read_pages(frames, wanted)
      proof batch_follows(entries, new_pages, frames, wanted)
      entries.append(new_pages)
      frames.clear()
    }

    frames.push(frame)
  }

  checksum = crc.crc32(0, bytes[..input.position()])
  if input.le32() != checksum { fail Malformed.bad_checksum }
  if not input.is_at_end() { fail Malformed.trailing_bytes }
}

// For proofs, `place` has the whole file, and how many frames have been read.
inline fn read_frame(
  edit input: cursor.Cursor,
  last_key: u16?,
  place: ProofOnly<(List<u8>, Int)>,
) -> Frame {
  from input

  spec bytes = place.0
  spec i = place.1
  proved require 0 <= i and is_reading(input, bytes) and input.position() == start_of(bytes, i)
  proved require if last_key is some(last) {
    i > 0 and last == key_of(bytes, i - 1)
  } else {
    i == 0
  }

  claim succeeds == has_frame(bytes, i)
  claim if succeeds {
    result.is_in(bytes, i)
      and is_reading(input, bytes)
      and input.position() == start_of(bytes, i + 1)
  }

  position = input.position()
  key = input.le16()
  if last_key is some(last) and key <= last { fail Malformed.bad_chunk(position) }
  code = input.u8()
  kind = Kind.all.first_where(each => code_of(each) == code) else fail Malformed.bad_chunk(position)
  count = Int(input.le16())

  // A chunk that's all there is judged by its items, and one that isn't by its count.
  items = input.bytes(count * item_size(kind)) catch _ {
    if is_possible_count(kind, count) { fail Malformed.truncated }
    fail Malformed.bad_chunk(position)
  }

  Frame { position, key, kind, items }
}

fn read_pages(frames: [Frame], wanted: Range) -> List<Entry> fails Malformed {
  proved require are_rising(frames)
  claim succeeds == are_good(frames)
  claim if succeeds { pages.holds(result, wanted_bits(frames, wanted)) }

  groups = by_page(frames)
  results = read_groups(groups, frames.size, wanted)
  spec keys = groups.map(page_of)
  proof groups_hold_frames(results, groups, frames, wanted)
  pages.without_gaps(results, proof_only(wanted_bits(frames, wanted)), proof_only(keys))
}

inline fn by_page(frames: [Frame]) -> List<[Frame]> {
  proved require are_rising(frames)
  claim are_pages_of(result, frames)

  proof groups_are_pages(frames)
  frames.chunks_by(page_key)
}

fn page_key(frame: Frame) -> u16 { frame.key / slot_count }

fn read_groups(groups: [[Frame]], chunks: Size, wanted: Range) -> List<Entry?> fails Malformed {
  proved require every group in groups { is_one_page(group) }
  claim succeeds == every group in groups { are_good(group) }
  claim if succeeds {
    result.size == groups.size
      and every i in 0..groups.size { is_page_with(result[i], groups[i], wanted) }
  }

  spread.results(groups.size, chunks, at => read_page(groups[at], wanted))
}

// Returns none if it has no points that are wanted.
fn read_page(frames: [Frame], wanted: Range) -> Entry? fails Malformed {
  proved require is_one_page(frames)
  claim succeeds == are_good(frames)
  claim if succeeds { is_page_with(result, frames, wanted) }

  spec base = frames[0].key / slot_count * page_size
  proof pigeonhole_in_range(frames, frame => Int(frame.key) % slot_count, 0, slot_count)
  var page = Page.empty(room: frames.count(frame => wanted.overlaps(frame)))
  for i, frame in frames {
    invariant page.is_empty_from(if i == 0 { 0 } else { frames[i - 1].key % slot_count + 1 })
    invariant every k in 0..i { frames[k].is_good() }
    invariant every at in 0..page_size {
      page.bits()[at] == (wanted.has(base + at) and any k in 0..i { frames[k].has(base + at) })
    }

    push_frame(edit page, frame, wanted)
  }

  page.release_spare_room()
  Entry.of(frames[0].key / slot_count, page)
}

inline fn push_frame(edit page: Page, frame: Frame, wanted: Range) fails Malformed {
  spec base = frame.key / slot_count * page_size
  proved require page.is_empty_from(frame.key % slot_count) and frame.items.size % 2 == 0
  claim succeeds == frame.is_good()
  claim if succeeds { page.is_empty_from(frame.key % slot_count + 1) }
  claim if succeeds {
    every at in 0..page_size {
      page.bits()[at] == ((old page).bits()[at] or (wanted.has(base + at) and frame.has(base + at)))
    }
  }

  page.push(frame.key % slot_count, read_chunk(frame, wanted) else return)
}

fn Range.overlaps(self, frame: Frame) -> Bool {
  base = Int(frame.key) * chunk_size
  max(@start, base) < min(@end, base + chunk_size)
}

// Fails unless `encode` would write these items. Returns none if it has no points that are wanted.
fn read_chunk(frame: Frame, wanted: Range) -> Chunk? fails Malformed {
  spec bits = item_bits(frame.kind, frame.items)
  proved require frame.items.size % 2 == 0
  claim succeeds == frame.is_good()
  claim if succeeds and result is some(chunk) { chunk.tally.points > 0 }
  claim if succeeds {
    every at in 0..chunk_size {
      bits_in(result)[at] == (wanted.has(frame.key * chunk_size + at) and bits[at])
    }
  }

  proof unfold are_good_items(frame.kind, frame.items)
  var form = read_form(frame) else fail :bad_chunk(frame.position)
  var tally = form.tally()
  if tally.points == 0 or smallest_kind(tally) != frame.kind { fail :bad_chunk(frame.position) }
  if not wanted.overlaps(frame) { return none }

  // It's cut first, so that a long list's other points aren't converted to a bitmap.
  base = Int(frame.key) * chunk_size
  (start, end) = (wanted.start - base, wanted.end - base)
  if end < chunk_size {
    form.edit_run(edit tally, :difference, Run.between(end, chunk_size))
  }

  if start > 0 {
    form.edit_run(edit tally, :difference, Run.between(0, start))
  }

  proof empty_or_full(form.bits())
  if tally.points == 0 { none } else { Chunk.of_counted(form, tally) }
}

inline fn read_form(frame: Frame) -> Form? {
  proved require frame.items.size % 2 == 0
  claim (result is not none) == are_in_order(frame.kind, frame.items)
  claim if result is some(form) { form.holds(item_bits(frame.kind, frame.items)) }

  match frame.kind {
    :array => read_array(frame.items)
    :bitmap => read_bitmap(frame.items)
    :runs => read_runs(frame.items)
  }
}

simd fn read_array(bytes: [u8]) -> Form? {
  proved require bytes.size % 2 == 0
  claim (result is not none) == are_in_order(:array, bytes)
  claim if result is some(form) { form.holds(array.bits_of(offsets_in(bytes))) }

  offsets = bytes.load_le16s(offset => offset)
  var is_in_order = true
  for i in 1..offsets.size {
    invariant is_in_order == is_rising(offsets[..min(i, offsets.size)])

    is_in_order &= offsets[i - 1] < offsets[i]
  }

  if is_in_order { :array(offsets) } else { none }
}

simd fn read_bitmap(bytes: [u8]) -> Form? {
  claim (result is not none) == are_in_order(:bitmap, bytes)
  claim if result is some(form) { form.holds(bitmap.bits_of(words_in(bytes))) }

  if bytes.size != 8 * word_count { return none }
  var words = bitmap.empty()
  for at in 0..word_count {
    invariant every i in 0..at { words[i] == words_in(bytes)[i] }

    words[at] = bytes.load_le64(8 * at)
  }

  Form.of_words(words)
}

fn read_runs(bytes: [u8]) -> Form? {
  claim (result is not none) == are_in_order(:runs, bytes)
  claim if result is some(form) { form.holds(runs.bits_of(runs_in(bytes))) }

  var list = List<Run>(), earliest_start = 0
  list.reserve_exact(bytes.size / 4)
  for at in 0..bytes.size / 4 {
    invariant list == runs_in(bytes)[..at] and are_spaced(list)
    invariant earliest_start == if at == 0 { 0 } else { list[at - 1].last + 2 }

    (first, last) = (bytes.load_le16(4 * at), bytes.load_le16(4 * at + 2))
    if first < earliest_start or last < first { return none }
    list.push(Run { first, last })
    earliest_start = Int(last) + 2
  }

  :runs(list)
}
