// Adaptive Rice codes, which give small differences short bit strings.
//
// A difference is first folded, so that 0, -1, 1, -2, 2… become 0, 1, 2, 3, 4… Its code with the
// parameter k is then `folded >> k` zeros, a one, and the low k bits of `folded`.

import ./words

// The largest step that a 16-bit value can take.
pub type Difference = Int where -0xffff <= it <= 0xffff

const max_folded = 2 * 0xffff

pub type Folded = Int where 0 <= it <= max_folded
pub type Parameter = Int where 0 <= it <= 17

pub fn fold(difference: Difference) -> Folded {
  claim unfold(u32(result)) == difference

  if difference >= 0 { 2 * difference } else { -2 * difference - 1 }
}

// This takes more than a Folded, since damaged input can hold a larger number.
pub fn unfold(folded: u32) -> Int { (Int(folded) >> 1) ^ -(Int(folded) & 1) }

// How many bits the code takes.
pub fn width(folded: Folded, k: Parameter) -> Int { (folded >> k) + 1 + k }

// The code, with its first bit lowest.
pub fn encode(folded: Folded, k: Parameter) -> u64 {
  require width(folded, k) <= 32

  claim words.fits(result, width(folded, k))

  low_bits = u64(folded) & ((u64(1) << k) - 1)
  ((low_bits << 1) | 1) <<% (folded >> k)
}

// Returns the difference whose code starts at the lowest bit of `bits`, and the code's width. If
// `bits` has no whole code, the width is over 64.
pub fn decode(bits: u64, k: Parameter) -> (Int, Int) {
  zeros = bits.trailing_zeros()
  low_bits = (bits >> min(zeros + 1, 63)) & ((u64(1) << k) - 1)
  (unfold(u32((zeros << k) + Int(low_bits))), zeros + 1 + k)
}

// A moving average of folded differences, from which the parameter is chosen. `total` is about
// four times the average.
pub type Average { total: Int } where 0 <= total <= 4 * max_folded + 3

pub fn Average.new() -> Average { Average { total: 0 } }

pub fn Average.parameter(self) -> Parameter { u64(@total >> 3).bit_width() }

// A difference counts for only so much, so that one shock doesn't make the calm readings after it
// expensive. If large differences keep coming, the parameter still climbs to meet them.
pub fn Average.add(edit self, folded: Folded) {
  @total = @total - (@total >> 2) + min(folded, 8 << @parameter())
}

// A code reads back, whatever follows it.
pub proof fn reads_back(word: u64, folded: Folded, k: Parameter) {
  require width(folded, k) <= 32, words.starts_with(word, encode(folded, k), width(folded, k))

  claim decode(word, k) == (unfold(u32(folded)), width(folded, k))

  zeros = folded >> k
  remainder = words.low_bits(u64(folded), k)
  prove (zeros << k) + Int(remainder) == folded by { cases k }
  words.joined(word, u64(1) << zeros, zeros + 1, remainder, k)
  prove encode(folded, k) == (u64(1) << zeros) | (remainder <<% (zeros + 1))
  prove word.trailing_zeros() == zeros by { first_one(word, zeros) }
}

proof fn first_one(word: u64, zeros: Int) {
  require 0 <= zeros < 32, words.starts_with(word, u64(1) << zeros, zeros + 1)

  claim word.trailing_zeros() == zeros
}
