// Saves that finish, and what resuming makes of them.

import sim
import ../coolbox { Damaged, Full, NeedsMoment, NoTrip, Reading, Recorder, TooEarly }
import ./helpers/loggers { Logger, is_same_trip, warm_after_a_cut }
import ./helpers/deliveries { listed, readings_in }
import ./helpers/samples { Stretches, at, every_minute, measured, readings_of, wild }

test "the time without power is listed as missed" {
  recorder = warm_after_a_cut().recorder
  expect recorder.count == 51 and recorder.guaranteed_readings() == 1161
  expect listed(recorder, at(8, 51))
    == [(:missed, at(8, 20), at(8, 50), none), (:too_warm, at(8, 50), at(8, 51), 93)]

  var never_cut = Recorder(4096, every_minute())
  for minute in 0..20 { never_cut.record_at(measured(45), at(8, minute)) }
  never_cut.record_at(measured(93), at(8, 50))
  expect recorder.pack() == never_cut.pack()
}

test "after resuming, readings need their moment until one has been accepted" {
  var logger = Logger()
  logger.give(measured(45), at(8, 0))
  logger.resume()
  expect logger.recorder.record(measured(46)) fails NeedsMoment {}
  expect logger.recorder.record_at(measured(46), at(8, 0, 20)) fails TooEarly {}
  _ = logger.save()
  expect logger.recorder.record(each(measured(46), :missed)) fails NeedsMoment {}
  expect logger.recorder.guaranteed_readings() == 1163

  logger.give(measured(46), at(8, 3))
  logger.recorder.record(measured(47))
  expect readings_in(logger.recorder)
    == [measured(45), :missed, :missed, measured(46), measured(47)]
}

test "the promised shocks all fit, with a resume after every save" {
  var logger = Logger()
  expect logger.store.size <= 4160
  for index in 0..1164 {
    logger.recorder.record_at(wild(index), at(8, index))
    expect logger.save() <= 104
    logger.resume()
  }

  expect readings_in(logger.recorder) == List.filled_by(1164, wild)
  expect logger.recorder.pack().size == 4096
  expect logger.recorder.record_at(wild(1164), at(8, 1164)) fails Full {}
  expect logger.recorder.record(wild(1164)) fails Full {}
}

test "two million readings are saved without allocating, and resumed in just their memory" {
  var logger = Logger()
  logger.give(measured(45), at(8, 0))
  expect logger.recorder.record_at(measured(45), at(8, 0) + 24h * 36_524) fails Full {}
  expect sim.bytes_allocated(() => { _ = logger.save() }) == 0
  expect sim.bytes_allocated(() => logger.resume()) == 4096
  expect readings_in(logger.recorder) == [measured(45)] + List.filled(2_080_576, Reading.missed)
  expect logger.recorder.guaranteed_readings() == 0
}

test "a blank store holds no trip, until an empty one is saved there" {
  (memory_size, promised) = each((4096, 1164), (22, 0))
  var logger = Logger(memory_size)
  logger.store.fill(each(u8(0), 255))
  expect logger.resume() fails NoTrip {}

  expect logger.save() <= 100
  logger.resume()
  expect readings_in(logger.recorder) == [] and logger.recorder.guaranteed_readings() == promised
}

test "a store is resumed with its own memory's size, and never with a larger one's" {
  var logger = Logger(64)
  logger.store = List.filled(8192, u8(255))
  for _ in 0..20 { logger.recorder.record(measured(45)) }
  _ = logger.save()
  expect Recorder.store_size(4096) == 4140
  expect Recorder.resume(logger.store[..4140]) fails Damaged(_)

  resumed = Recorder.resume(logger.store[..108])
  expect readings_in(resumed) == List.filled(20, measured(45)) and resumed.memory_size() == 64
}

// The readings between two saves are from one to hundreds.
test "saving and resuming change nothing, and a save writes only what's new" (
  stretches: Stretches,
  room: u8,
  spacing: u8,
) {
  var logger = Logger(22 + 4 * Int(room)), never_saved = copy logger.recorder, saved = 0
  for index, reading in readings_of(stretches) {
    if never_saved.guaranteed_readings() == 0 { break }
    never_saved.record(reading)
    logger.recorder.record_at(reading, at(8, index))
    if index % (1 + Int(spacing)) != 0 { continue }

    expect logger.save() <= 100 + 4 * (index + 1 - saved)
    saved = index + 1
    expect is_same_trip(logger.recorder, never_saved)
    logger.resume()
    expect is_same_trip(logger.recorder, never_saved)
  }
}
