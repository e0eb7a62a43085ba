// A bitmap with running counts of its points, so that a rank only has to read one block of it.

must not panic

part proofs/indexed

import masks
import ../model/bits { members, rank, starts, total }
import ../model/counting { has_part, none_between, rank_grows, rank_in_part, ranks_around_edit }
import ../model/words { carries_add_up, word_in_bits }
import ./batch { batch_continued, batch_row, has_room, is_batch }
import ./bitmap {
  Words, bits_of, run_starts, starts_are_counted, word_count, word_has_bits, word_is_counted,
  without_lowest,
}
import ./offsets { Goal, Run, Tally, chunk_size }
import ./operation { Operation }
import ./unpack { next_in_word, without_first }

const block_words = 16
const block_size = 64 * block_words
const block_count = word_count / block_words

// A batch looks at a few words one by one, and then at a group at a time.
const near_words = 4
const group_words = 64

// The words are in a box, since editing a Frozen moves all that it holds directly.
pub type Indexed {
  pub readonly words: Box<Words>,
  pub readonly tally: Tally,
  below: [u16; block_count],  // How many points are in the blocks before each.
}
  claim @tally.counts(bits_of(@words))
  claim every block in 0..block_count { @below[block] == rank(bits_of(@words), block * block_size) }

Indexed is Equal

pub fn Indexed.of(take words: Box<Words>) -> Indexed {
  claim result.words == old words

  var below = [u16(0); block_count]
  tally = count_all(words, edit below)
  Indexed { words, tally, below }
}

// Masks all of the block's words, since a loop up to the offset would be mispredicted.
pub inline fn Indexed.count_below(self, offset: u16) -> Size {
  claim result == rank(bits_of(@words), offset)

  block = Int(offset) / block_size
  (word_at, start) = (Int(offset) / 64, block * block_words)
  var count = Int(@below[block]) + bits_below(@words[word_at], offset % 64).count_ones()
  spec in_word = count - @below[block]
  proof {
    word_in_bits(
      bits_below(@words[word_at], offset % 64),
      bits_of(@words),
      64 * word_at,
      offset % 64,
    )
  }

  var row = [u64(0); block_words]
  for k in 0..block_words { row[k] = @words[start + k] }
  for k in 0..block_words {
    invariant every j in 0..block_words {
      row[j] == if j < k and j >= word_at - start { 0 } else { @words[start + j] }
    }

    row[k] = if k < word_at - start { row[k] } else { 0 }
  }

  for k in 0..block_words {
    invariant count == in_word + rank(bits_of(@words), 64 * min(start + k, word_at))

    proof word_is_counted(@words, start + k)
    count += row[k].count_ones()
  }

  count
}

inline fn bits_below(word: u64, place: u16) -> u64 {
  require place < 64
  claim every k in 0..64 { has_bit(result, k) == (k < place and has_bit(word, k)) }

  word & ((u64(1) << place) - 1)
}

pub inline fn Indexed.offset_of_rank(self, wanted: Size) -> u16 {
  proved require wanted < @tally.points
  claim result == members(bits_of(@words))[wanted]

  block = @below.partition_point(count => count <= wanted) - 1
  var at = block * block_words, left = wanted - @below[block]
  while left >= @words[at].count_ones() {
    invariant 0 <= at < word_count and 0 <= left == wanted - rank(bits_of(@words), 64 * at)
    decreases word_count - at

    proof word_is_counted(@words, at)
    left -= @words[at].count_ones()
    at += 1
  }

  var word = @words[at]
  for gone in 0..left {
    invariant word == without_first(@words[at], gone)

    word = masks.clear_first_set_bit(word)
  }

  proof next_in_word(@words[at], bits_of(@words), 64 * at, left)
  u16(64 * at + masks.first_set_bit(word))
}

// A bitmap is seldom in the cache, so this asks for its words early. It skips an empty group by the
// counts, without reading it.
pub simd fn Indexed.write_batch(self, base: u32, start: u16, edit out: [u32], set: Goal) -> Size {
  proved require has_part(set, bits_of(@words), base) and has_room(out, set)
  claim is_batch(out, result, set, base + start, base + chunk_size)

  (first, wanted) = (Int(start) / 64, out.size - batch_row)
  far = if @is_empty_group(first / group_words) {
    first
  } else {
    min(first + near_words, word_count)
  }

  @words.prefetch(far)
  var count: Size = 0
  for at in first..far {
    invariant count < wanted and is_batch(out, count, set, base + start, base + max(64 * at, start))

    skipped = max(start - 64 * at, 0)
    spec (before, part) = (out, (base + 64 * at + skipped, base + 64 * at + 64))
    more = unpack.write_batch(@words[at], u32(base + 64 * at), skipped, edit out[count..], set)
    proof batch_continued(before, out, count, more, set, base + start, part)
    count += more
    if count == wanted { return count }
  }

  spec reached = max(64 * far, start)
  for group in far / group_words..word_count / group_words {
    invariant is_batch(out, count, set, base + start, base + max(64 * group_words * group, reached))

    at = group * group_words
    proof group_is_part(set, base, @words, group, max(64 * at, reached))
    if @is_empty_group(group) { continue }
    for line in 0..group_words / 8 { @words.prefetch(at + group_words + 8 * line) }
    spec (before, part) = (out, (base + 64 * max(at, far), base + 64 * (at + group_words)))
    more = write_used_words(
      @words[at..at + group_words],
      u32(base + 64 * at),
      max(far - at, 0),
      edit out[count..],
      set,
    )
    proof batch_continued(before, out, count, more, set, base + start, part)
    count += more
    if count == wanted { return count }
  }

  count
}

inline fn Indexed.is_empty_group(self, group: Size) -> Bool {
  require group < word_count / group_words
  claim result == has_empty_group(@words, group)

  blocks = group_words / block_words
  @below[blocks * group] == (@below.get(blocks * (group + 1)) else @tally.points)
}

// Goes straight from one word that has points to the next, beginning at word number `first`.
inline fn write_used_words(
  words: [u64],
  base: u32,
  first: Size,
  edit out: [u32],
  set: Goal,
) -> Size {
  require words.size == group_words, first < group_words
  proved require has_part(set, bits_of(words), base) and has_room(out, set)
  claim is_batch(out, result, set, base + 64 * first, base + 64 * group_words)

  var in_use = without_lowest(masks.bitmask_x64(k => words[k] != 0), first), count: Size = 0
  spec var done = first
  while in_use != 0 {
    invariant every k in 0..64 { has_bit(in_use, k) == (k >= done and words[k] != 0) }
    invariant is_batch(out, count, set, base + 64 * first, base + 64 * done)
    decreases group_words - done

    at = masks.first_set_bit(in_use)
    in_use = masks.clear_first_set_bit(in_use)
    proof {
      skips_empty_words(set, base, words, done, at)
      word_is_part(set, base, words, at)
    }

    spec (before, part) = (out, (base + 64 * at, base + 64 * at + 64))
    more = unpack.write_batch(words[at], u32(base + 64 * at), 0, edit out[count..], set)
    proof batch_continued(before, out, count, more, set, base + 64 * first, part)
    count += more
    if count == out.size - batch_row { return count }
    spec done = at + 1
  }

  proof skips_empty_words(set, base, words, done, group_words)
  count
}

// Adds, removes or flips a run's offsets in place.
pub simd fn Indexed.edit_run(edit self, operation: Operation, run: Run) {
  proved require operation.keeps_left_only
  claim bits_of(@words) == operation.applied(bits_of(old @words), run.bits())

  points_before = @tally.points
  bitmap.edit_run(edit @words, edit @tally, operation, run)
  proof ranks_around_edit(bits_of(old @words), bits_of(@words), run.start(), run.end())
  (first, last) = (Int(run.first) / block_size, Int(run.last) / block_size)
  for block in first..last {
    invariant every i in 0..block_count {
      @below[i] == if i <= block { rank(bits_of(@words), i * block_size) } else { (old @below)[i] }
    }

    @below[block + 1] = u16(@below[block] + count_block(@words, block))
  }

  change = i32(@tally.points - points_before)
  for block in 0..block_count {
    // The counts up to the run's last block are right already, and the later ones all move alike.
    invariant every i in 0..block_count {
      @below[i]
        == if i < block or i <= last {
          rank(bits_of(@words), i * block_size)
        } else {
          (old @below)[i]
        }
    }

    @below[block] = u16(i32(@below[block]) + if block > last { change } else { 0 })
  }
}

simd fn count_all(words: Words, edit below: [u16; block_count]) -> Tally {
  claim result.counts(bits_of(words))
  claim every block in 0..block_count { below[block] == rank(bits_of(words), block * block_size) }

  var points = 0
  for block in 0..block_count {
    invariant points == rank(bits_of(words), block * block_size)

    below[block] = u16(points)
    points += count_block(words, block)
  }

  Tally { points, runs: count_runs(words) }
}

inline fn count_block(words: Words, block: Int) -> Int {
  require 0 <= block < block_count
  claim 0 <= result <= block_size
  claim rank(bits_of(words), (block + 1) * block_size)
    == rank(bits_of(words), block * block_size) + result

  var row = [u64(0); block_words], count = 0
  for k in 0..block_words { row[k] = words[block * block_words + k] }
  for k in 0..block_words {
    invariant rank(bits_of(words), block * block_size + 64 * k)
      == rank(bits_of(words), block * block_size) + count

    proof word_is_counted(words, block * block_words + k)
    count += row[k].count_ones()
  }

  count
}

// Most processors have no vector instruction that counts bits. So rows of run starts are added bit
// by bit, into binary digits, and only what carries out of those is counted.
inline fn count_runs(words: Words) -> Int {
  claim result == total(starts(bits_of(words)))

  var ones = [u64(0); 8], twos = [u64(0); 8], fours = [u64(0); 8], eights = [u64(0); 8]
  var runs = run_starts(words[0], 0).count_ones()
  proof starts_are_counted(words, 0)
  for group in 0..word_count / 64 - 1 {
    invariant 0 <= runs
      and runs + digits(ones, twos, fours, 8) == runs_before(words, 1 + 64 * group)

    start = 1 + 64 * group
    for k in 0..8 {
      invariant runs + digits(ones, twos, fours, 8) + 8 * ones_in(eights, k)
        == runs_before(words, start) + across(words, start + k) - across(words, start)

      spec (ones_were, twos_were, fours_were, eights_were) = (ones, twos, fours, eights)
      (one, two, four, eight) = add_column(words, start + k, ones[k], twos[k], fours[k])
      (ones[k], twos[k], fours[k]) = (one, two, four)
      eights[k] = eight
      proof {
        one_changed(ones_were, ones, k, 8)
        one_changed(twos_were, twos, k, 8)
        one_changed(fours_were, fours, k, 8)
        one_changed(eights_were, eights, k, k)
      }
    }

    for k in 0..8 {
      invariant 0 <= runs
        and runs + digits(ones, twos, fours, 8) + 8 * (ones_in(eights, 8) - ones_in(eights, k))
          == runs_before(words, start + 64)

      runs += 8 * eights[k].count_ones()
    }
  }

  for at in word_count - 63..word_count {
    invariant 0 <= runs and runs + digits(ones, twos, fours, 8) == runs_before(words, at)

    runs += starts_at(words, at).count_ones()
  }

  for k in 0..8 {
    invariant 0 <= runs
      and runs + digits(ones, twos, fours, 8) - digits(ones, twos, fours, k)
        == runs_before(words, word_count)

    runs += ones[k].count_ones() + 2 * twos[k].count_ones() + 4 * fours[k].count_ones()
  }

  runs
}

// Adds the run starts of every eighth word, eight in all, to three binary digits. Returns those,
// and what carries out of them.
inline fn add_column(
  words: Words,
  at: Int,
  ones: u64,
  twos: u64,
  fours: u64,
) -> (u64, u64, u64, u64) {
  require 1 <= at < word_count - 56
  claim worth(result.0, result.1, result.2) + 8 * result.3.count_ones()
    == worth(ones, twos, fours) + across(words, at + 1) - across(words, at)

  (one_a, two_a) = add_bits(ones, starts_at(words, at), starts_at(words, at + 8))
  (one_b, two_b) = add_bits(one_a, starts_at(words, at + 16), starts_at(words, at + 24))
  (one_c, two_c) = add_bits(one_b, starts_at(words, at + 32), starts_at(words, at + 40))
  (one_d, two_d) = add_bits(one_c, starts_at(words, at + 48), starts_at(words, at + 56))
  (two_e, four_a) = add_bits(twos, two_a, two_b)
  (two_f, four_b) = add_bits(two_e, two_c, two_d)
  (four_c, eight) = add_bits(fours, four_a, four_b)
  (one_d, two_f, four_c, eight)
}

inline fn starts_at(words: Words, at: Int) -> u64 {
  require 1 <= at < word_count
  claim result.count_ones() == runs_before(words, at + 1) - runs_before(words, at)

  proof starts_are_counted(words, at)
  run_starts(words[at], words[at - 1])
}

// Returns the sum and the carry at each bit.
inline fn add_bits(a: u64, b: u64, c: u64) -> (u64, u64) {
  claim result.0.count_ones() + 2 * result.1.count_ones()
    == a.count_ones() + b.count_ones() + c.count_ones()

  (sum, carry) = (a ^ b ^ c, (a & b) | (c & (a ^ b)))
  proof carries_add_up(a, b, c, sum, carry)
  (sum, carry)
}
