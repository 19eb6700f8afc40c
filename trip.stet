// The receiver's side: unpacks what a recorder packed.

part periods, listing, listing_specs, listing_proofs

import system
import ./codec/changes { Predictor }
import ./codec/layout { Damaged }
import ./codec/runs { Runs }
import ./codec/stream
import ./codec/trace
import ./reading { Reading, Schedule, Temperature }

// `readings[i]` was due at `schedule.time_of(i)`.
pub data Trip { schedule: Schedule, readings: List<Reading> }

// Takes just the bytes that `Recorder.pack` returned. One byte can stand for 512 readings, which
// take 3 KB of memory, so pass `max_readings` if the bytes could come from anyone else.
pub fn Trip.unpack(image: [u8], max_readings: Size = system.default_decode_limit) -> Trip
    fails Damaged {
  claim terminates
  claim if succeeds { result.readings.size <= min(512 * image.size, max_readings) }

  // What a recorder packed gives just what was recorded, or if that's over the limit, none of it.
  claim every recorded: trace.Readings {
    if trace.has_trip(image, recorded) and layout.unseal(image) returns schedule {
      if recorded.size <= max_readings {
        succeeds and result.readings == recorded and result.schedule == schedule
      } else {
        fails
      }
    }
  }

  // Only bytes with the right checksum are accepted, and never a trip that's cut short or has more
  // after it, even if its checksum happens to be right.
  claim if succeeds { layout.has_right_checksum(image) }
  claim every packed: List<u8>, recorded: trace.Readings {
    if trace.comes_from(image, packed, recorded) and image.size != packed.size { fails }
  }

  schedule = layout.unseal(image)
  Trip { schedule, readings: decode(image, max_readings) }
}

// Fails unless the codes are valid, and end just before the trailer.
fn decode(image: [u8], max_readings: Size) -> List<Reading> fails Damaged {
  claim if succeeds { result.size <= min(512 * image.size, max_readings) }
  claim every packed: List<u8>, recorded: trace.Readings {
    if trace.comes_from(image, packed, recorded) {
      if image.size == packed.size and recorded.size <= max_readings {
        succeeds and result == recorded
      } else {
        fails
      }
    }
  }

  end = 8 * (image.size - layout.trailer_size)
  var readings = List<Reading>(), position = 8 * layout.header_size
  var predictor = Predictor(), run_coder = Runs()
  var previous = Reading.measured(predictor.latest)

  while position < end {
    invariant position >= 0 and readings.size <= runs.max_block * position

    // The limit holds all along, and so even for bytes that will be refused.
    invariant readings.size <= max_readings

    // It's in the state that the recorder was in after the same readings.
    invariant every packed: List<u8>, recorded: trace.Readings {
      if trace.comes_from(image, packed, recorded) {
        readings.is_prefix_of(recorded)
          and trace.state_after(recorded[..readings.size])
            == trace.State { position, previous, predictor, runs: run_coder }
      }
    }

    decreases end - position

    // One load is enough for the end of a run and the change after it.
    bits = stream.load(image, position)
    prove every packed: List<u8>, recorded: trace.Readings {
      if trace.comes_from(image, packed, recorded) {
        trace.reads_on(bits, recorded, readings.size, packed.size)
      }
    } by {
      trace.reader_keeps_up(image, packed, recorded, readings.size)
    }

    repeats = run_coder.decode(bits, predictor.latest.lid)
    if repeats.count > max_readings - readings.size { fail :too_many_readings(max_readings) }
    readings.grow_by(repeats.count, previous)
    position += repeats.width
    if not repeats.is_last { continue }

    (decoded, width) = predictor.decode(bits >> repeats.width) else fail :bad_codes
    position += width
    :reading(reading) = decoded else {
      if end - 8 < position <= end { return readings }
      fail :bad_codes
    }

    if readings.size == max_readings { fail :too_many_readings(max_readings) }
    readings.push(reading)
    predictor.learn(reading)
    previous = reading
  }

  // The codes ran out before the trip's end.
  prove every packed: List<u8>, recorded: trace.Readings {
    if trace.comes_from(image, packed, recorded) { image.size < packed.size }
  } by {
    trace.has_each_reading(packed, recorded, readings.size)
  }

  fail :bad_codes
}
