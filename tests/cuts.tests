// Saves that don't finish, because the power goes or a write fails.

import ../coolbox { Reading, Recorder, Schedule }
import ./helpers/loggers { Logger, expect_one_of_or_damaged, is_same_trip, warm_after_a_cut }
import ./helpers/deliveries { listed, readings_in }
import ./helpers/samples { Stretch, at, every_minute, measured, readings_of }

const two_readings: List<Reading> = [measured(45), measured(46)]

fn about_to_save_a_warm_reading() -> Logger {
  var logger = Logger()
  for minute, reading in two_readings { logger.give(reading, at(8, minute)) }
  logger.recorder.record_at(measured(93), at(8, 2))
  logger
}

test "a cut gives the last finished save or the interrupted one, and recording goes on" {
  var lost = 0, kept = 0
  about_to_save_a_warm_reading().cut_everywhere((edit logger) => {
    logger.resume()
    resumed = readings_in(logger.recorder)
    logger.give(measured(47), at(8, 4))
    logger.resume()
    periods = listed(logger.recorder, at(8, 5))
    if resumed == two_readings {
      lost += 1
      expect periods == [(:missed, at(8, 2), at(8, 4), none)]
    } else {
      kept += 1
      expect resumed == two_readings + [measured(93)]
      expect periods == [(:too_warm, at(8, 2), at(8, 3), 93), (:missed, at(8, 3), at(8, 4), none)]
    }
  })

  expect lost > 0 and kept > 0
}

// All 256 values at both cuts would be over 100 million cases. So each value of the first cut is
// paired with one of the second, and only the selector's lowest bit matters.
test "a second cut never loses what the first resume gave" {
  set_time_limit(120s)
  var round = 0
  about_to_save_a_warm_reading().cut_everywhere((edit logger) => {
    logger.resume()
    resumed = readings_in(logger.recorder)
    logger.recorder.record_at(measured(47), at(8, 4))
    five = resumed + List.filled(4 - resumed.size, Reading.missed) + [measured(47)]
    round += 1
    for cut in 0..logger.next_save_size() {
      var again = copy logger
      expect not again.save_until(cut, u8.wrap(round / 2 + cut))
      again.resume()
      readings = readings_in(again.recorder)
      expect readings == resumed or readings == five
    }
  })
}

test "after a write fails, the next save holds everything" {
  about_to_save_a_warm_reading().cut_everywhere((edit logger) => {
    logger.recorder.record_at(measured(47), at(8, 3))
    expect logger.save() <= 108
    logger.resume()
    expect readings_in(logger.recorder) == two_readings + [measured(93), measured(47)]
  })
}

test "a cut in a first save gives the new trip, the earlier one whole, or a refusal" {
  var logger = warm_after_a_cut()
  earlier = copy logger.recorder
  logger.recorder = Recorder(4096, Schedule { start: at(12, 0), interval: 1m })
  logger.recorder.record_at(measured(50), at(12, 0))
  trips = [earlier, copy logger.recorder]
  logger.cut_everywhere((edit cut) => expect_one_of_or_damaged(cut.store, trips))

  expect logger.save() <= 104
  logger.resume()
  expect logger.recorder.schedule.start == at(12, 0)
  expect readings_in(logger.recorder) == [measured(50)]
}

// A cut at the second lock can undo it, and then one at the version leaves only the checksums.
fn undo_locks(edit logger: Logger, count: Int) {
  if count == 2 { expect not logger.save_until(1, 0) }
  expect not logger.save_until(0, 1)
}

test "two or three cuts in first saves give the new trip, the earlier one whole, or a refusal" {
  var logger = warm_after_a_cut(64)
  earlier = copy logger.recorder
  if each(true, false) { logger.store.fill(each(u8(0), 255)) }
  logger.recorder = Recorder(64, Schedule { start: at(each(8, 12), 0), interval: 1m })
  logger.recorder.record(measured(50))
  locks = each(1, 2)
  trips = [earlier, copy logger.recorder]
  logger.cut_everywhere((edit cut) => {
    undo_locks(edit cut, locks)
    expect_one_of_or_damaged(cut.store, trips)
  })
}

fn about_to_save_a_warm_hour() -> Logger {
  var logger = Logger()
  _ = logger.save()
  for _ in 0..60 { logger.recorder.record(measured(45)) }
  _ = logger.save()
  for _ in 0..60 { logger.recorder.record(measured(250)) }
  logger
}

test "two cuts in first saves don't take the warm hour from the earlier trip" {
  var logger = about_to_save_a_warm_hour()
  logger.cut_at_place(1, 1)
  earlier = Recorder.resume(logger.store)
  expect earlier.count == 120

  for (place, left) in [(1, u8(0)), (0, u8(1))] {
    logger.recorder = Recorder(4096, every_minute())
    logger.cut_at_place(place, left)
  }

  expect_one_of_or_damaged(logger.store, [earlier, logger.recorder])
}

test "two or three cuts in first saves don't change an earlier trip whose last save was cut" {
  var logger = about_to_save_a_warm_hour()
  expect not logger.save_until(each(0..logger.next_save_size()), each(u8(0), 1, 255))
  earlier = Recorder.resume(logger.store)
  logger.recorder = Recorder(4096, every_minute())
  trips = [earlier, copy logger.recorder]
  locks = each(1, 2)
  for cut in 0..logger.next_save_size() {
    for left in [u8(0), 1, 255] {
      var again = copy logger
      expect not again.save_until(cut, left)
      again.recorder = Recorder(4096, every_minute())
      undo_locks(edit again, locks)
      expect_one_of_or_damaged(again.store, trips)
    }
  }
}

// Its header and its codes are the same as the earlier trip's, so no checksum tells them apart.
test "an earlier trip never comes back, even if the new one begins just as it did" {
  var logger = warm_after_a_cut()
  logger.recorder = Recorder(4096, every_minute())
  logger.give(measured(45), at(8, 0))
  logger.recorder.record_at(measured(45), at(8, 1))
  logger.cut_everywhere((edit cut) => {
    cut.resume()
    readings = readings_in(cut.recorder)
    expect readings == [measured(45)] or readings == [measured(45), measured(45)]
  })
}

test "a first save works whatever the store held" (held: [u8; 128], stretch: Stretch) {
  var logger = Logger(84)
  logger.store = copy held[..]
  for reading in readings_of([stretch]) {
    logger.recorder.record(reading) catch _ { break }
  }

  _ = logger.save()
  expect is_same_trip(Recorder.resume(logger.store), logger.recorder)
}

// A cut is counted from the save's end, where the marks are. With no byte left, the save finishes.
type Unwritten = Int where 0 <= it <= 60

// The stretch is recorded and then saved. The power may go, whether or not the save finishes.
data Turn { stretch: Stretch, unwritten: Unwritten, left: u8, loses_power: Bool }

type Turns = List<Turn> where it.size <= 24

// The model is the list of trips that resuming may give, from a recorder that's never saved.
test "any cuts and failed writes give a trip that was saved, and none before the last sure one" (
  turns: Turns,
  room: u8,
) {
  var logger = Logger(22 + 8 * Int(room)), plain = copy logger.recorder
  _ = logger.save()
  var possible: List<Recorder> = [copy plain]
  for turn in turns {
    for reading in readings_of([turn.stretch]) {
      taken = plain.schedule.time_of(plain.count)
      plain.record(reading) catch _ { break }
      logger.recorder.record_at(reading, taken)
    }

    size = logger.next_save_size()
    expect size <= 100 + 4 * (plain.count - possible[0].count)
    if logger.save_until(max(size - turn.unwritten, 0), turn.left) { possible.clear() }
    possible.push(copy plain)

    resumed = Recorder.resume(logger.store)
    found = possible.find_where(trip => is_same_trip(trip, resumed))
      else panic("the store has a trip that it shouldn't")
    if turn.loses_power {
      logger.recorder = resumed
      plain = copy possible[found]
      possible = [copy plain]
    }
  }
}
