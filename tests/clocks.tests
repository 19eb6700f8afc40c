// Whole trips of a logger that gives each reading's moment. Those that are worked by hand start at
// 08:00, with a reading due every minute.

import ../coolbox {
  DeliveredBeforeStart, Full, NeedsMoment, Reading, Recorder, Schedule, TooEarly, Trip,
}
import ./helpers/deliveries { listed, readings_in }
import ./helpers/samples { at, every_minute, measured, wild }

fn warm_after_a_sleep() -> Recorder {
  var recorder = Recorder(4096, every_minute())
  for minute in 0..20 { recorder.record_at(measured(45), at(8, minute)) }
  recorder.record_at(measured(93), at(8, 50))
  recorder
}

test "a warm reading after a sleep is listed when it was taken" {
  recorder = warm_after_a_sleep()
  expect listed(recorder, at(8, 51))
    == [(:missed, at(8, 20), at(8, 50), none), (:too_warm, at(8, 50), at(8, 51), 93)]
  expect readings_in(recorder).size == 51

  var without_clock = Recorder(4096, every_minute())
  for _ in 0..20 { without_clock.record(measured(45)) }
  for _ in 0..30 { without_clock.record(:missed) }
  without_clock.record(measured(93))
  expect recorder.pack() == without_clock.pack()
}

test "a second reading in one minute doesn't stand in for the next" {
  var recorder = Recorder(4096, every_minute())
  recorder.record_at(measured(45), at(8, 0))
  before = copy recorder
  expect recorder.record_at(measured(46), at(8, 0, 10)) fails TooEarly {}
  expect recorder.pack() == before.pack()
  expect recorder.guaranteed_readings() == before.guaranteed_readings()

  recorder.record_at(measured(47), at(8, 2))
  expect readings_in(recorder) == [measured(45), :missed, measured(47)]
  expect listed(recorder, at(8, 3)) == [(:missed, at(8, 1), at(8, 2), none)]
}

test "a reading that's exactly halfway belongs to the earlier due time" {
  var recorder = Recorder(4096, every_minute())
  expect recorder.record_at(measured(45), at(7, 59, 30)) fails TooEarly {}
  expect readings_in(recorder) == []

  (taken, skipped) = each((at(7, 59, 31), 0), (at(8, 0, 30), 0), (at(8, 0, 31), 1))
  recorder.record_at(measured(45), taken)
  expect readings_in(recorder) == List.filled(skipped, Reading.missed) + [measured(45)]
}

test "readings with and without moments can be mixed" {
  var recorder = Recorder(4096, every_minute())
  recorder.record(measured(45))
  recorder.record_at(measured(46), at(8, 2, 59))
  recorder.record(measured(47))
  expect readings_in(recorder) == [measured(45), :missed, :missed, measured(46), measured(47)]
}

test "the promise is kept if every second reading is skipped and the rest are shocks" {
  var recorder = Recorder(4096, every_minute())
  expect recorder.guaranteed_readings() == 1164
  for index in 0..582 { recorder.record_at(wild(index), at(8, 1 + 2 * index)) }
  expect readings_in(recorder)
    == List.filled_by(1164, index => if index % 2 == 0 { :missed } else { wild(index / 2) })
}

test "skipped due times count toward the limit on unpacking" {
  var recorder = Recorder(4096, every_minute())
  recorder.record_at(measured(45), at(8, 0))
  recorder.record_at(measured(45), at(9, 0))
  expect Trip.unpack(recorder.pack(), max_readings: 61).readings
    == [measured(45)] + List.filled(59, Reading.missed) + [measured(45)]
  expect Trip.unpack(recorder.pack(), max_readings: 60) fails :too_many_readings(60)
}

test "a memory that fills up in a pause keeps the missed readings, and is then just full" {
  var recorder = Recorder(26, every_minute())
  expect recorder.record_at(measured(45), at(9, 0)) fails Full {}
  expect recorder.record_at(measured(45), each(at(8, 0), at(7, 0), at(8, 4))) fails Full {}
  expect readings_in(recorder) == List.filled(4, Reading.missed)
  expect listed(recorder, at(9, 1))
    == [(:missed, at(8, 0), at(8, 4), none), (:unrecorded, at(8, 4), at(9, 1), none)]
}

test "a clock that jumps a hundred years fills the memory with missed readings" {
  var recorder = Recorder(4096, every_minute())
  recorder.record_at(measured(45), at(8, 0))
  expect recorder.record_at(measured(45), at(8, 0) + 24h * 36_524) fails Full {}
  expect readings_in(recorder) == [measured(45)] + List.filled(2_080_576, Reading.missed)
}

fn steady(count: Int) -> Recorder {
  var recorder = Recorder(4096, every_minute())
  for minute in 0..count { recorder.record_at(measured(45), at(8, minute)) }
  recorder
}

test "a delivery before the start is refused" {
  recorder = each(steady(0), steady(10), warm_after_a_sleep())
  delivered = each(at(7, 45), at(7, 59, 59), at(8, 0) - 1us)
  expect listed(recorder, delivered) fails DeliveredBeforeStart { delivered, start: at(8, 0) }
}

test "a delivery at the start is answered" {
  expect listed(steady(each(0, 10)), at(8, 0)) == []
  expect listed(warm_after_a_sleep(), at(8, 0))
    == [(:missed, at(8, 20), at(8, 50), none), (:too_warm, at(8, 50), at(8, 51), 93)]
}

type Outcome = accepted | full | too_early | needs_moment

fn offer(edit recorder: Recorder, reading: Reading, taken: Moment?) -> Outcome {
  {
    if taken is some(moment) {
      recorder.record_at(reading, moment)
    } else {
      recorder.record(reading)
    }
  } catch refusal {
    return match refusal {
      Full {} => :full
      TooEarly {} => :too_early
      NeedsMoment {} => :needs_moment
    }
  }

  :accepted
}

// A plain version, which searches for the nearest due time and never gives the recorder a moment.
fn offer_plainly(edit recorder: Recorder, reading: Reading, taken: Moment?) -> Outcome {
  if recorder.guaranteed_readings() == 0 { return :full }
  if taken is some(moment) {
    var index = -1, due = recorder.schedule.start - recorder.schedule.interval
    while (moment - (due + recorder.schedule.interval)).abs() < (moment - due).abs() {
      index += 1
      due += recorder.schedule.interval
    }

    if index < recorder.count { return :too_early }
    for _ in recorder.count..index {
      recorder.record(:missed) catch _ { return :full }
    }
  }

  recorder.record(reading) catch _ { return :full }
  :accepted
}

// In microseconds. With so few, moments are often halfway between two due times, or next to that.
type ShortInterval = Int where 1 <= it <= 6

// How long after the next due time a reading is taken, in microseconds.
type Delay = Int where -20 <= it <= 300

test "readings with and without moments are recorded as the plain version records them" (
  offers: List<(Reading, Delay?)>,
  interval: ShortInterval,
  start: i8,
  room: u8,
) {
  schedule = Schedule { start: Moment.epoch() + 1us * start, interval: 1us * interval }
  var recorder = Recorder(22 + Int(room), schedule), plain = copy recorder
  for (reading, delay) in offers {
    taken = delay.map(micros => schedule.time_of(plain.count) + 1us * micros)
    expect offer(edit recorder, reading, taken) == offer_plainly(edit plain, reading, taken)
    expect recorder.pack() == plain.pack()
    expect recorder.guaranteed_readings() == plain.guaranteed_readings()
  }
}
