// Terms for claims about the codes in a 64-bit word. A code's first bit is the lowest.

pub spec fn low_bits(word: u64, width: Int) -> u64 {
  require 0 <= width < 64

  word & ((u64(1) <<% width) -% 1)
}

pub spec fn fits(bits: u64, width: Int) -> Bool { 0 <= width < 64 and bits >> width == 0 }

// Whether the lowest `width` bits of `word` are `bits`. The others can be anything.
pub spec fn starts_with(word: u64, bits: u64, width: Int) -> Bool {
  0 <= width < 64 and low_bits(word, width) == bits
}

// Two codes that are written as one can be read one at a time.
pub proof fn joined(word: u64, first: u64, first_width: Int, second: u64, second_width: Int) {
  require fits(first, first_width), fits(second, second_width), first_width + second_width < 64

  spec both = first | (second <<% first_width)
  spec width = first_width + second_width

  claim fits(both, width)
  claim if starts_with(word, both, width) {
    starts_with(word, first, first_width) and starts_with(word >> first_width, second, second_width)
  }

  prove low_bits(both, first_width) == first by bits
  prove both >> first_width == second
  shifts_add(both, first_width, second_width)
  low_bits_split(word, first_width, second_width)
}

proof fn shifts_add(word: u64, a: Int, b: Int) {
  require 0 <= a, 0 <= b, a + b < 64

  claim word >> (a + b) == (word >> a) >> b
}

proof fn low_bits_split(word: u64, a: Int, b: Int) {
  require 0 <= a, 0 <= b, a + b < 64

  claim low_bits(low_bits(word, a + b), a) == low_bits(word, a)
  claim low_bits(word, a + b) >> a == low_bits(word >> a, b)
}
