// Says which codes a list of readings is written as, and where. This is only for proofs: the
// recorder is proved to write these codes, and the unpacker to read them back.

part read_back

import ../reading { Reading }
import ./changes { Predictor }
import ./layout
import ./runs { Runs }
import ./stream
import ./words

// Unlike a List, this can be of any size.
pub type Readings = ProofOnly<List<Reading>>

// What a writer knows after some readings, and the bit at which its next code goes.
pub spec data State { position: Int, previous: Reading, predictor: Predictor, runs: Runs }

pub spec fn state_after(readings: [Reading]) -> State {
  claim result.position >= 8 * layout.header_size
  claim result.runs.pending < result.runs.block_size(result.predictor.latest.lid)

  if readings.last() is some(last) { return state_after(readings[..readings.size - 1]).next(last) }
  predictor = Predictor()
  State {
    position: 8 * layout.header_size,
    previous: :measured(predictor.latest),
    predictor,
    runs: Runs(),
  }
}

pub spec fn State.next(self, reading: Reading) -> State {
  position = @position + @code_for(reading).1
  var predictor = @predictor, run_coder = @runs
  if reading == @previous {
    _ = run_coder.repeat(predictor.latest.lid)
  } else {
    _ = run_coder.finish(predictor.latest.lid)
    predictor.learn(reading)
  }

  State { position, previous: reading, predictor, runs: run_coder }
}

// The bits that a reading adds, and how many there are. A repeat only adds one if it fills a block.
pub spec fn State.code_for(self, reading: Reading) -> (u64, Int) {
  if reading != @previous { return @run_and(@predictor.encode(reading)) }
  (0, Int(@runs.pending + 1 == @runs.block_size(@predictor.latest.lid)))
}

// The end of the current run, followed by a change or by the end of the trip.
pub spec fn State.run_and(self, code: changes.Code) -> (u64, Int) {
  (bits, width) = @runs.ending(@predictor.latest.lid)
  (bits | (code.bits <<% width), width + code.width)
}

// Whether the memory has each reading's code in its place.
pub spec fn has_readings(memory: [u8], readings: [Reading]) -> Bool {
  last = readings.last() else return true
  earlier = readings[..readings.size - 1]
  state = state_after(earlier)
  (bits, width) = state.code_for(last)
  has_readings(memory, earlier) and stream.has_code(memory, state.position, bits, width)
}

// Whether the image has these readings, then the end of the trip, and then just room for a trailer.
pub spec fn has_trip(image: [u8], readings: [Reading]) -> Bool {
  state = state_after(readings)
  (bits, width) = state.run_and(changes.end_of_trip)
  has_readings(image, readings)
    and stream.has_code(image, state.position, bits, width)
    and image.size == (state.position + width + 7) / 8 + layout.trailer_size
}

// Whether `packed` has these readings, and `image` is that, or that cut short, or that and more.
pub spec fn comes_from(image: [u8], packed: [u8], readings: [Reading]) -> Bool {
  has_trip(packed, readings) and (image.is_prefix_of(packed) or packed.is_prefix_of(image))
}

// Whatever is written after the codes, or over the header, they're still there.
pub proof fn readings_are_kept(before: [u8], after: [u8], readings: [Reading]) {
  require has_readings(before, readings)
  require stream.same_bits(after, before, 8 * layout.header_size, state_after(readings).position)

  claim has_readings(after, readings)

  if readings.size > 0 {
    readings_are_kept(before, after, readings[..readings.size - 1])
  }
}

pub proof fn reading_is_added(before: [u8], after: [u8], readings: [Reading], reading: Reading) {
  spec state = state_after(readings)
  spec code = state.code_for(reading)

  require has_readings(before, readings), stream.same_bits(after, before, 0, state.position)
  require stream.has_code(after, state.position, code.0, code.1)

  claim has_readings(after, readings + [reading])
  claim state_after(readings + [reading]) == state.next(reading)

  readings_are_kept(before, after, readings)
}

// A run's end and the code after it are written as one, and can be read one at a time.
pub proof fn run_and_code_split(word: u64, state: State, code: changes.Code) {
  spec lid = state.predictor.latest.lid

  require state.runs.pending < state.runs.block_size(lid), words.fits(code.bits, code.width)

  spec run = state.runs.ending(lid)
  spec both = state.run_and(code)

  claim words.fits(both.0, both.1)
  claim if words.starts_with(word, both.0, both.1) {
    words.starts_with(word, run.0, run.1)
      and words.starts_with(word >> run.1, code.bits, code.width)
  }

  words.joined(word, run.0, run.1, code.bits, code.width)
}

// Two memories have the same bits as far as they have the same readings.
pub proof fn readings_fix_the_bits(long: [u8], all: [Reading], short: [u8], first: [Reading]) {
  require has_readings(long, all), has_readings(short, first), first.is_prefix_of(all)
  decreases all.size

  claim stream.same_bits(long, short, 8 * layout.header_size, state_after(first).position)

  if all.size > first.size {
    readings_fix_the_bits(long, all[..all.size - 1], short, first)
  } else if all.size > 0 {
    earlier = all[..all.size - 1]
    readings_fix_the_bits(long, earlier, short, earlier)
  }
}
