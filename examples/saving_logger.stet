// README.md's saving logger, which is here so that it can be tested. test/readme.sh checks that the
// two are the same.

import coolbox { Damaged, Full, Measurement, NoTrip, Reading, Recorder, Schedule, TooEarly }

const memory_size = 4096

// Stands in for the driver. Its `write` mustn't return until the byte would last without power.
data Eeprom { bytes: List<u8> }
data WriteFailed {}

fn Eeprom.write(edit self, at: Size, byte: u8) fails WriteFailed {
  if at >= @bytes.size { fail WriteFailed {} }
  @bytes[at] = byte
}

fn power_up(eeprom: Eeprom, now: Moment) -> Recorder {
  // The store is only the first part of the EEPROM, and any more bytes would be refused as damage.
  Recorder.resume(eeprom.bytes[..Recorder.store_size(memory_size)]) catch refusal {
    match refusal {
      NoTrip {} => Console.print("starting a trip")
      // Someone has to be told, since the new trip says nothing of the time before it.
      Damaged(why) => Console.print("the earlier trip is lost: {why}")
    }

    Recorder(memory_size, Schedule { start: now, interval: 1m })
  }
}

fn degrees(reading: Reading) -> Text {
  :measured(now) = reading else return "no temperature"
  "{(F64(now.temperature) / 10.0).to_fixed(1)} °C"
}

fn log(edit recorder: Recorder, edit eeprom: Eeprom, reading: Reading, now: Moment) {
  recorder.record_at(reading, now) catch refusal {
    match refusal {
      TooEarly {} => {
        // Someone has to be told, since the trip won't show this reading.
        Console.print("refused as too early at {now}: {degrees(reading)}")
        return
      }
      Full {} => Console.print("the memory is full")  // Save the missed readings that fitted.
    }
  }

  recorder.save((at, byte) => eeprom.write(at, byte)) catch WriteFailed {
    Console.print("not saved yet")  // The next save that finishes holds everything.
  }
}

fn main() {
  start = Moment.from_seconds(1_800_000_000)
  var eeprom = Eeprom { bytes: List.filled(8192, u8(255)) }
  var recorder = power_up(eeprom, start)
  for minute in 0..20 {
    log(edit recorder, edit eeprom, :measured(Measurement { temperature: 45 }), start + 1m * minute)
  }

  // A jolt knocks the battery loose. The half hour without power is recorded as missed.
  recorder = power_up(eeprom, start + 50m)
  log(edit recorder, edit eeprom, :measured(Measurement { temperature: 93 }), start + 50m)
  Console.print("{recorder.count} readings, and {recorder.guaranteed_readings()} more will fit")
}
