// The code for a reading that differs from the one before it. In the order that they're written,
// its bits are one of:
//
//   1     and Rice codes for the differences in temperature and jolt, if the lid hasn't moved
//   001   and the same two codes, if it has
//   01    and the plain values: 16 bits of temperature, 8 of jolt, and 1 that's set for an open lid
//   0001  a missed reading
//   0000  no reading, because the trip ends here
//
// The plain values are used whenever the Rice codes would be no shorter, which limits what a shock
// can cost.

import ../reading { Lid, Measurement, Reading }
import ./rice
import ./words

// The width of the plain values with their prefix. No code is wider.
pub const max_width = 27

// A string of `width` bits, of which the lowest is written first.
pub data Code { bits: u64, width: Int } where 0 <= width <= max_width

pub const end_of_trip = Code { bits: 0, width: 4 }

pub type Decoded = reading(Reading) | end_of_trip

type Statistics { temperature: rice.Average, jolt: rice.Average }

// What the writer and the reader both know from the readings so far. Differences are taken from the
// latest measurement, however many readings have been missed since.
pub type Predictor { pub readonly latest: Measurement, by_lid: [Statistics; 2] }

pub fn Predictor.new() -> Predictor {
  calm = Statistics { temperature: rice.Average(), jolt: rice.Average() }
  Predictor { latest: Measurement { temperature: 0 }, by_lid: [calm; 2] }
}

pub fn Predictor.encode(self, reading: Reading) -> Code {
  :measured(now) = reading else return Code { bits: 0b1000, width: 4 }
  (temperature, jolt) = @folded_differences(now)
  (temperature_k, jolt_k) = @parameters(now.lid)
  temperature_at = if now.lid == @latest.lid { 1 } else { 3 }
  jolt_at = temperature_at + rice.width(temperature, temperature_k)
  width = jolt_at + rice.width(jolt, jolt_k)
  if width >= max_width { return encode_plain(now) }

  bits = (u64(1) << (temperature_at - 1))
    | (rice.encode(temperature, temperature_k) <<% temperature_at)
    | (rice.encode(jolt, jolt_k) <<% jolt_at)

  Code { bits, width }
}

// Returns the meaning and the width of the code that starts at the lowest bit of `bits`, or none if
// it's too wide or gives an impossible value.
pub fn Predictor.decode(self, bits: u64) -> (Decoded, Int)? {
  claim if result is some(found) { 1 <= found.1 <= max_width }

  match bits.trailing_zeros() {
    0 => @decode_differences(bits, 1, @latest.lid)
    1 => (:reading(:measured(decode_plain(bits))), max_width)
    2 => @decode_differences(bits, 3, if @latest.lid == :open { :closed } else { :open })
    3 => (:reading(:missed), 4)
    else => (:end_of_trip, end_of_trip.width)
  }
}

// Both sides call this after each code. Only the statistics for the reading's own lid change.
pub fn Predictor.learn(edit self, reading: Reading) {
  :measured(now) = reading else return
  (temperature, jolt) = @folded_differences(now)
  edit statistics = @by_lid[Int(now.lid)]
  statistics.temperature.add(temperature)
  statistics.jolt.add(jolt)
  @latest = now
}

fn Predictor.folded_differences(self, now: Measurement) -> (rice.Folded, rice.Folded) {
  temperature = rice.fold(Int(now.temperature) - Int(@latest.temperature))
  (temperature, rice.fold(Int(now.jolt) - Int(@latest.jolt)))
}

fn Predictor.parameters(self, lid: Lid) -> (rice.Parameter, rice.Parameter) {
  statistics = @by_lid[Int(lid)]
  (statistics.temperature.parameter(), statistics.jolt.parameter())
}

fn Predictor.decode_differences(self, bits: u64, temperature_at: Int, lid: Lid) -> (Decoded, Int)? {
  require 1 <= temperature_at <= 3

  (temperature_k, jolt_k) = @parameters(lid)
  (temperature_step, temperature_width) = rice.decode(bits >> temperature_at, temperature_k)
  jolt_at = temperature_at + temperature_width
  if jolt_at >= max_width { return none }
  (jolt_step, jolt_width) = rice.decode(bits >> jolt_at, jolt_k)
  width = jolt_at + jolt_width
  if width >= max_width { return none }

  temperature = try i16.of(Int(@latest.temperature) + temperature_step)
  jolt = try u8.of(Int(@latest.jolt) + jolt_step)
  (:reading(:measured(Measurement { temperature, lid, jolt })), width)
}

fn encode_plain(now: Measurement) -> Code {
  bits = 0b10
    | (u64(u16.wrap(now.temperature)) << 2)
    | (u64(now.jolt) << 18)
    | (u64(now.lid == :open) << 26)

  Code { bits, width: max_width }
}

fn decode_plain(bits: u64) -> Measurement {
  Measurement {
    temperature: i16.wrap(bits >> 2),
    jolt: u8.wrap(bits >> 18),
    lid: if (bits >> 26) & 1 == 1 { :open } else { :closed },
  }
}

// Whatever the statistics are, and whatever follows it, a code reads back as its reading.
pub proof fn reads_back(word: u64, predictor: Predictor, reading: Reading) {
  spec code = predictor.encode(reading)

  claim words.fits(code.bits, code.width)
  claim if words.starts_with(word, code.bits, code.width) {
    predictor.decode(word) == (Decoded.reading(reading), code.width)
  }

  if reading is :measured(now) {
    if code.width == max_width {
      plain_reads_back(word, now)
    } else {
      differences_read_back(word, predictor, now)
    }
  }
}

pub proof fn end_reads_back(word: u64, predictor: Predictor) {
  claim if words.starts_with(word, end_of_trip.bits, end_of_trip.width) {
    predictor.decode(word) == (Decoded.end_of_trip, end_of_trip.width)
  }
}

proof fn plain_reads_back(word: u64, now: Measurement) {
  spec code = encode_plain(now)

  claim words.fits(code.bits, max_width)
  claim if words.starts_with(word, code.bits, max_width) {
    word.trailing_zeros() == 1 and decode_plain(word) == now
  }
}

proof fn differences_read_back(word: u64, predictor: Predictor, now: Measurement) {
  spec code = predictor.encode(:measured(now))

  require code.width < max_width

  claim words.fits(code.bits, code.width)
  claim if words.starts_with(word, code.bits, code.width) {
    predictor.decode(word) == (Decoded.reading(:measured(now)), code.width)
  }

  (temperature, jolt) = predictor.folded_differences(now)
  (temperature_k, jolt_k) = predictor.parameters(now.lid)
  temperature_at = if now.lid == predictor.latest.lid { 1 } else { 3 }
  temperature_width = rice.width(temperature, temperature_k)
  jolt_at = temperature_at + temperature_width
  prefix = u64(1) << (temperature_at - 1)
  temperature_bits = rice.encode(temperature, temperature_k)
  first_two = prefix | (temperature_bits <<% temperature_at)

  words.joined(word, prefix, temperature_at, temperature_bits, temperature_width)
  words.joined(word, first_two, jolt_at, rice.encode(jolt, jolt_k), rice.width(jolt, jolt_k))
  if words.starts_with(word, code.bits, code.width) {
    prove word.trailing_zeros() == temperature_at - 1
    rice.reads_back(word >> temperature_at, temperature, temperature_k)
    rice.reads_back(word >> jolt_at, jolt, jolt_k)
  }
}
