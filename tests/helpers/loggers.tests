// A logger with a store, for the tests of saving and resuming.

import ../../coolbox { Damaged, Reading, Recorder, Schedule }
import ./samples { at, every_minute, measured }

pub data Logger { recorder: Recorder, store: List<u8> }

pub fn Logger.new(memory_size: Int = 4096, schedule: Schedule = every_minute()) -> Logger {
  Logger {
    recorder: Recorder(memory_size, schedule),
    store: List.filled(Recorder.store_size(memory_size), u8(255)),
  }
}

// Returns how many bytes it wrote.
pub fn Logger.save(edit self) -> Int {
  var written = 0
  @recorder.save((place, byte) => {
    @store[place] = byte
    written += 1
  })

  written
}

data Cut {}

// The save stops after `cut` bytes, and leaves `left` in the next. Returns true if it finished
// before that.
pub fn Logger.save_until(edit self, cut: Int, left: u8) -> Bool {
  var written = 0
  @recorder.save((place, byte) => {
    @store[place] = if written == cut { left } else { byte }
    if written == cut { fail Cut {} }
    written += 1
  }) catch Cut {
    return false
  }

  true
}

// Where each write of the next save goes, in order.
pub fn Logger.next_save_places(self) -> List<Int> {
  var recorder = copy @recorder, places = List<Int>()
  recorder.save((place, _) => places.push(place))
  places
}

// Cuts the next save the first time that it writes at this place.
pub fn Logger.cut_at_place(edit self, place: Int, left: u8) {
  cut = @next_save_places().find(place) else panic("the save writes there")
  expect not @save_until(cut, left)
}

// Calls `check` once for each byte of the next save, and each value that a cut could leave in it.
pub fn Logger.cut_everywhere<E>(self, check: fn(edit Logger) fails E) {
  for cut in 0..@next_save_size() {
    for left in 0..256 {
      var logger = copy self
      expect not logger.save_until(cut, u8(left))
      check(edit logger)
    }
  }
}

pub fn Logger.next_save_size(self) -> Int {
  var logger = copy self
  logger.save()
}

pub fn Logger.give(edit self, reading: Reading, taken: Moment) {
  @recorder.record_at(reading, taken)
  _ = @save()
}

pub fn Logger.resume(edit self) { @recorder = Recorder.resume(@store) }

// Twenty calm minutes, half an hour without power, and a warm reading.
pub fn warm_after_a_cut(memory_size: Int = 4096) -> Logger {
  var logger = Logger(memory_size)
  for minute in 0..20 { logger.give(measured(45), at(8, minute)) }
  logger.resume()
  logger.give(measured(93), at(8, 50))
  logger
}

// Whether they have the same schedule, readings, memory size and promise.
pub fn is_same_trip(a: Recorder, b: Recorder) -> Bool {
  a.pack() == b.pack()
    and a.count == b.count
    and a.memory_size() == b.memory_size()
    and a.guaranteed_readings() == b.guaranteed_readings()
}

// Resuming has to give one of these trips, or refuse the store as damaged.
pub fn expect_one_of_or_damaged(store: [u8], trips: [Recorder]) {
  resumed = Recorder.resume(store) catch Damaged { return }
  expect trips.any(trip => is_same_trip(resumed, trip))
}
