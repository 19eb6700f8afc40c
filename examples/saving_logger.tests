// Callers copy this logger, so it's tested like the package itself.

import coolbox { Temperature, Trip }
import system { FakeStdout }
import ../tests/helpers/deliveries { chilled, outline, readings_in }
import ../tests/helpers/samples { at, measured }

with Console = FakeStdout.new()

fn blank(size: Int) -> Eeprom { Eeprom { bytes: List.filled(size, u8(255)) } }

fn printed() -> List<Text> { Console.out.utf8_lossy().lines().map(line => "{line}") }

test "a warm hour is reported, and the trip isn't fine, after the clock goes back an hour" {
  var eeprom = blank(Recorder.store_size(memory_size)), recorder = power_up(eeprom, at(8, 0))
  for (from, temperature) in [(at(8, 0), i16(45)), (at(8, 0), i16(250)), (at(9, 0), i16(45))] {
    for minute in 0..60 {
      log(edit recorder, edit eeprom, measured(temperature), from + 1m * minute)
    }
  }

  expect printed().size == 61
  expect printed()[1..].all(line => line.contains("too early") and line.ends_with(" 25.0 °C"))

  trip = Trip.unpack(power_up(eeprom, at(10, 0)).pack())
  expect trip.readings == List.filled(120, measured(45))
  periods = trip.periods_outside(chilled, at(11, 0), picked_up: at(8, 0))
  expect outline(periods) == [(:unrecorded, at(10, 0), at(11, 0), none)]
}

test "a trip that's lost to a flipped bit is reported, and its time is listed as unrecorded" {
  var eeprom = blank(8192), recorder = power_up(eeprom, at(8, 0))
  for minute in 0..60 {
    log(edit recorder, edit eeprom, measured(250), at(8, minute))
  }

  eeprom.bytes[66] ^= 1
  recorder = power_up(eeprom, at(9, 0))
  for minute in 0..60 { log(edit recorder, edit eeprom, measured(45), at(9, minute)) }

  trip = Trip.unpack(power_up(eeprom, at(10, 0)).pack())
  expect printed().size == 2 and printed()[1].starts_with("the earlier trip is lost")
  expect trip.schedule.start == at(9, 0) and trip.readings.size == 60
  expect outline(trip.periods_outside(chilled, at(10, 0), picked_up: at(8, 0)))
    == [(:unrecorded, at(8, 0), at(9, 0), none)]
}

test "a clock that jumps ten years is reported as a full memory, which is saved" {
  var eeprom = blank(8192), recorder = power_up(eeprom, at(8, 0))
  later = at(8, 0) + 24h * 3653
  log(edit recorder, edit eeprom, measured(45), at(8, 0))
  log(edit recorder, edit eeprom, measured(45), later)

  resumed = power_up(eeprom, later)
  expect printed() == ["starting a trip", "the memory is full"]
  expect resumed.count == 2_080_577 and resumed.guaranteed_readings() == 0
}

type Offers = List<(Temperature, i8)> where it.size <= 40

test "whatever the clock does, each reading is either saved or reported" (offers: Offers) {
  var eeprom = blank(Recorder.store_size(memory_size)), recorder = power_up(eeprom, at(8, 0))
  var now = at(8, 0)
  for (temperature, seconds) in offers {
    now += 1s * seconds
    count = recorder.count
    Console.out.clear()
    log(edit recorder, edit eeprom, measured(temperature), now)
    if recorder.count > count {
      expect readings_in(power_up(eeprom, now)).last() == measured(temperature)
      expect Console.out.is_empty()
    } else {
      (sign, tenths) = (if temperature < 0 { "-" } else { "" }, Int(temperature).abs())
      expect Console.out.ends_with(" {sign}{tenths / 10}.{tenths % 10} °C\n")
    }
  }
}

// Each turn has the minutes since the one before, and whether the power went in that time.
type Turns = List<(u8, Bool)> where it.size <= 12

test "the power coming back loses nothing, whatever the EEPROM has after the store" (
  rest: List<u8>,
  turns: Turns,
) {
  var eeprom = Eeprom { bytes: blank(Recorder.store_size(memory_size)).bytes + rest }
  var recorder = power_up(eeprom, at(8, 0)), now = at(8, 0)
  log(edit recorder, edit eeprom, measured(45), now)
  for (minutes, lost_power) in turns {
    now += 1m + 1m * minutes
    if lost_power {
      packed = recorder.pack()
      recorder = power_up(eeprom, now)
      expect recorder.pack() == packed
    }

    log(edit recorder, edit eeprom, measured(i16(minutes)), now)
  }

  expect printed() == ["starting a trip"] and eeprom.bytes.ends_with(rest)
}
