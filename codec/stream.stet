// Stores and loads codes at any bit of a memory, lowest bit first.

import cursor/low_bits { bit_at }
import ./words

// A store or a load starts at a whole byte, so up to seven of its 64 bits come before the position.
const max_width = 57

// Writes a code with a single store, into a memory that's all zeros from `position` on.
pub fn store(edit memory: [u8], position: Int, bits: u64) {
  require 0 <= position, position / 8 + 8 <= memory.size

  claim every width in 0..=max_width {
    if is_clear_from(old memory, position) and words.fits(bits, width) {
      same_bits(memory, old memory, 0, position)
        and has_code(memory, position, bits, width)
        and is_clear_from(memory, position + width)
    }
  } by {
    no_bits_above(bits, width)
    stored_bits(old memory, memory, position, bits)
  }

  at = position / 8
  memory.store_le64(at, u64(memory[at]) | (bits <<% (position % 8)))
}

// Returns the bits from `position` on, of which at least `max_width` are the memory's.
pub fn load(memory: [u8], position: Int) -> u64 {
  require 0 <= position, position / 8 + 8 <= memory.size

  memory.load_le64(position / 8) >> (position % 8)
}

pub spec fn has_code(memory: [u8], position: Int, bits: u64, width: Int) -> Bool {
  words.fits(bits, width)
    and every i in 0..width { bit_at(memory, position + i) == Int(has_bit(bits, i)) }
}

pub spec fn is_clear_from(memory: [u8], position: Int) -> Bool {
  every i in position..8 * memory.size { bit_at(memory, i) == 0 }
}

pub spec fn same_bits(a: [u8], b: [u8], start: Int, end: Int) -> Bool {
  every i in start..end { bit_at(a, i) == bit_at(b, i) }
}

pub proof fn same_bytes_have_same_bits(a: [u8], b: [u8], start: Int, end: Int) {
  require 0 <= start, end <= a.size, end <= b.size, every i in start..end { a[i] == b[i] }

  claim same_bits(a, b, 8 * start, 8 * end)
}

pub proof fn same_bits_make_same_byte(a: [u8], b: [u8], at: Int) {
  require 0 <= at < a.size, at < b.size, same_bits(a, b, 8 * at, 8 * at + 8)

  claim a[at] == b[at]

  prove every i in 0..8 { (a[at] >> i) % 2 == (b[at] >> i) % 2 } by {
    prove bit_at(a, 8 * at + i) == bit_at(b, 8 * at + i)
  }
}

pub proof fn clear_byte_is_zero(memory: [u8], position: Int, at: Int) {
  require 0 <= position <= 8 * at, at < memory.size, is_clear_from(memory, position)

  claim memory[at] == 0

  prove every i in 0..8 { (memory[at] >> i) % 2 == 0 } by { prove bit_at(memory, 8 * at + i) == 0 }
}

// A load begins with the code that's at its position.
pub proof fn loads_code(memory: [u8], position: Int, bits: u64, width: Int) {
  require 0 <= position, position / 8 + 8 <= memory.size
  require has_code(memory, position, bits, width), width <= max_width

  claim words.starts_with(load(memory, position), bits, width)

  low_bits.shifted_load_matches(memory, position)
  low_bits.field_is_number(load(memory, position), memory, position, 0, width)
  low_bits.field_is_number(bits, memory, position, 0, width)
}

// What `store` does to each bit of the memory, given what it does to the bytes.
proof fn stored_bits(before: [u8], after: [u8], position: Int, bits: u64) {
  require 0 <= position, position / 8 + 8 <= before.size, after.size == before.size
  require is_clear_from(before, position), words.fits(bits, max_width)

  spec at = position / 8
  spec word = u64(before[at]) | (bits <<% (position % 8))

  require has_le64(after, at, word)
  require every i in 0..after.size { at <= i < at + 8 or after[i] == before[i] }

  claim every i in 0..8 * after.size {
    bit_at(after, i)
      == if i < position { bit_at(before, i) } else { Int(has_bit(bits, i - position)) }
  } by {
    low_bits.stored_word_matches(word, after, at)
    no_bits_above(bits, max_width)
    if at <= i / 8 < at + 8 {
      merged_bit(before[at], bits, position % 8, i - 8 * at)
      prove Int(has_bit(u64(before[at]), i - 8 * at))
        == if i / 8 == at { bit_at(before, i) } else { 0 }
    }
  }
}

proof fn merged_bit(byte: u8, bits: u64, shift: Int, i: Int) {
  require 0 <= shift < 8, 0 <= i < 64

  claim has_bit(u64(byte) | (bits <<% shift), i)
    == (has_bit(u64(byte), i) or has_bit(bits, i - shift))
}

proof fn no_bits_above(bits: u64, width: Int) {
  require words.fits(bits, width)

  claim every i in width..64 { not has_bit(bits, i) }
  claim every wider in width..64 { words.fits(bits, wider) }
}
