// Proves that a reader which follows a trip's codes stays in step with the writer.

part of trace

// What one pass of the unpacker's loop finds, if it has read `done` of the trip's readings. That's
// some repeats, and unless they fill a block, then the next change or the end of the trip.
pub spec fn reads_on(word: u64, trip: [Reading], done: Int, packed_size: Int) -> Bool {
  require 0 <= done <= trip.size

  state = state_after(trip[..done])
  var run_coder = state.runs, predictor = state.predictor
  repeats = run_coder.decode(word, predictor.latest.lid)
  next = done + repeats.count
  if next > trip.size or any i in done..next { trip[i] != state.previous } { return false }

  position = state.position + repeats.width
  if not repeats.is_last {
    return state_after(trip[..next]) == State { ..state, position, runs: run_coder }
  }

  (decoded, width) = predictor.decode(word >> repeats.width) else return false
  :reading(reading) = decoded
    else return next == trip.size
      and packed_size == (position + width + 7) / 8 + layout.trailer_size

  predictor.learn(reading)
  trip.get(next) == reading
    and state_after(trip[..next + 1])
      == State { position: position + width, previous: reading, predictor, runs: run_coder }
}

// Each pass finds what `reads_on` says, even in a trip that's cut short or has more after it.
pub proof fn reader_keeps_up(image: [u8], packed: [u8], trip: [Reading], done: Int) {
  require comes_from(image, packed, trip),
    0 <= done <= trip.size,
    packed.size <= layout.max_list_size

  spec reader = state_after(trip[..done])

  require reader.runs.pending == 0, reader.position < 8 * (image.size - layout.trailer_size)

  claim reads_on(stream.load(image, reader.position), trip, done, packed.size)

  has_each_reading(packed, trip, done)
  follow_repeats(packed, trip, done, done)
}

// The reader learns of repeats only when a block or the run ends. So this follows the writer
// through them, from `done` to `at`, until it writes something.
proof fn follow_repeats(image: [u8], trip: [Reading], done: Int, at: Int) {
  require has_trip(image, trip), 0 <= done <= at <= trip.size, image.size <= layout.max_list_size

  spec reader = state_after(trip[..done])
  spec writer = state_after(trip[..at])

  require reader.runs.pending == 0, writer.runs.pending == at - done
  require reader == State { ..writer, runs: writer.runs.without_pending() }
  require every i in done..at { trip[i] == reader.previous }
  require reader.position < 8 * (image.size - layout.trailer_size)
  decreases trip.size - at

  claim reads_on(stream.load(image, reader.position), trip, done, image.size)

  has_each_reading(image, trip, at)
  word = stream.load(image, writer.position)
  if at == trip.size {
    run_and_code_are_loaded(image, writer, changes.end_of_trip)
    changes.end_reads_back(
      word >> writer.runs.ending(writer.predictor.latest.lid).1,
      writer.predictor,
    )
  } else {
    reading = trip[at]
    prove state_after(trip[..at + 1]) == writer.next(reading)
    if reading != writer.previous {
      changes.reads_back(
        word >> writer.runs.ending(writer.predictor.latest.lid).1,
        writer.predictor,
        reading,
      )
      run_and_code_are_loaded(image, writer, writer.predictor.encode(reading))
    } else if writer.code_for(reading).1 == 1 {
      stream.loads_code(image, writer.position, 0, 1)
    } else {
      follow_repeats(image, trip, done, at + 1)
    }
  }
}

// `has_readings` is defined from the last reading back, and a reader needs it of each in turn.
pub proof fn has_each_reading(memory: [u8], readings: [Reading], at: Int) {
  require has_readings(memory, readings), 0 <= at <= readings.size

  spec state = state_after(readings[..at])

  claim state.position <= state_after(readings).position
  claim if readings.get(at) is some(reading) {
    stream.has_code(memory, state.position, state.code_for(reading).0, state.code_for(reading).1)
  }

  if at < readings.size { has_each_reading(memory, readings[..readings.size - 1], at) }
}

proof fn run_and_code_are_loaded(image: [u8], writer: State, code: changes.Code) {
  spec lid = writer.predictor.latest.lid
  spec both = writer.run_and(code)

  require 0 <= writer.position < 8 * (image.size - layout.trailer_size)
  require writer.runs.pending < writer.runs.block_size(lid), words.fits(code.bits, code.width)
  require stream.has_code(image, writer.position, both.0, both.1)

  spec word = stream.load(image, writer.position)
  spec run_width = writer.runs.ending(lid).1

  claim writer.runs.without_pending().peek(word, lid)
    == runs.Repeats { count: writer.runs.pending, width: run_width, is_last: true }
  claim words.starts_with(word >> run_width, code.bits, code.width)

  stream.loads_code(image, writer.position, both.0, both.1)
  run_and_code_split(word, writer, code)
  runs.ending_reads_back(word, writer.runs, lid)
}
