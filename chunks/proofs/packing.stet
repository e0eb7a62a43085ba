part of packing

// `packed` has the word's bits that the mask picks out below `end`, and no others.
spec fn is_packed(packed: u64, word: u64, mask: u64, end: Int) -> Bool {
  (every k in 0..end {
    if has_bit(mask, k) {
      ones_below(mask, k) < ones_below(mask, end)
        and has_bit(packed, ones_below(mask, k)) == has_bit(word, k)
    }
  }) and every k in ones_below(mask, end)..64 { not has_bit(packed, k) }
}

// `scattered` has the word's lowest bits at the places that the mask picks out below `end`.
spec fn is_scattered(scattered: u64, word: u64, mask: u64, end: Int) -> Bool {
  every k in 0..64 {
    has_bit(scattered, k) == (k < end and has_bit(mask, k) and has_bit(word, ones_below(mask, k)))
  }
}

proof fn tables_are_right(bits: Nibble, mask: Nibble) {
  claim is_packed(packed_nibbles[mask][bits], bits, mask, 4)
  claim is_scattered(scattered_nibbles[mask][bits], bits, mask, 4)

  (packed, scattered) = (packed_nibbles[mask][bits], scattered_nibbles[mask][bits])
  prove every k in 0..4 { is_right_at(packed, scattered, bits, mask, k) }
}

spec fn ones_in(nibble: u8, end: Int) -> Int {
  Int(end > 0 and has_bit(nibble, 0))
    + Int(end > 1 and has_bit(nibble, 1))
    + Int(end > 2 and has_bit(nibble, 2))
    + Int(end > 3 and has_bit(nibble, 3))
}

spec fn is_right_at(packed: u8, scattered: u8, bits: u8, mask: u8, k: Int) -> Bool {
  packed < 16
    and scattered < 16
    and (not has_bit(mask, k) or has_bit(packed, ones_in(mask, k)) == has_bit(bits, k))
    and (k < ones_in(mask, 4) or not has_bit(packed, k))
    and has_bit(scattered, k) == (has_bit(mask, k) and has_bit(bits, ones_in(mask, k)))
}

proof fn all_ones_below() {
  claim every k in 0..65 { ones_below(u64.max_value(), k) == k }
}

// A word's counts go on through the nibble that it has from `start` on.
proof fn ones_in_nibble(word: u64, nibble: Nibble, start: Int) {
  require 0 <= start <= 60, every k in 0..4 { has_bit(nibble, k) == has_bit(word, start + k) }
  claim nibble.count_ones() == ones_below(nibble, 4)
  claim every k in start..start + 5 {
    ones_below(word, k) == ones_below(word, start) + ones_below(nibble, k - start)
  }
}

proof fn ranks_in_word(words: Words, at: Int) {
  require 0 <= at < word_count
  claim every k in 64 * at..64 * at + 65 {
    rank(bits_of(words), k) == rank(bits_of(words), 64 * at) + ones_below(words[at], k - 64 * at)
  }
}

// A packed word has the narrowed bits whose points are in that word.
proof fn packed_is_narrowed(packed: u64, layer: Words, part: Words, at: Int) {
  spec before = rank(bits_of(part), 64 * at)
  spec after = rank(bits_of(part), 64 * at + 64)

  require 0 <= at < word_count
  require is_packed(packed, layer[at], part[at], 64) or (packed == 0 and layer[at] & part[at] == 0)

  claim every k in after - before..64 { not has_bit(packed, k) }
  claim every k in before..after {
    is_set(narrowed(bits_of(layer), bits_of(part)), k) == has_bit(packed, k - before)
  }

  ranks_in_word(part, at)
  place_of(bits_of(part), 64 * at)
  place_of(bits_of(part), 64 * at + 64)
  prove every k in before..after {
    is_set(narrowed(bits_of(layer), bits_of(part)), k) == has_bit(packed, k - before)
  } by {
    member_at(bits_of(part), k)
  }
}
