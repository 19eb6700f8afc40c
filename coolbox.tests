import ./tests/helpers/deliveries { chilled, outline }
import ./tests/helpers/samples { at, every_minute, measured }

test "the longest trip that four kilobytes hold comes back, and its end is reported" {
  start = at(8, 0)
  var recorder = Recorder(4096, Schedule { start, interval: 1s })
  steady = measured(45)
  while recorder.guaranteed_time() > 0s { recorder.record(steady) }
  expect recorder.record(steady) fails Full {}

  packed = recorder.pack()
  unpacked = Trip.unpack(packed)
  expect packed.size <= 4096 and recorder.count > 2_000_000
  expect unpacked.readings == List.filled(recorder.count, steady)

  delivered = start + 24h * 30
  expect outline(unpacked.periods_outside(chilled, delivered))
    == [(:unrecorded, start + 1s * recorder.count, delivered, none)]
}

test "a memory with room for one reading lists the time on both sides of it as unrecorded" {
  var recorder = Recorder(26, every_minute())
  recorder.record(measured(90))
  expect recorder.record(measured(90)) fails Full {}

  unpacked = Trip.unpack(recorder.pack())
  expect outline(unpacked.periods_outside(chilled, at(8, 10), picked_up: at(7, 55))) == [
    (:unrecorded, at(7, 55), at(8, 0), none),
    (:too_warm, at(8, 0), at(8, 1), 90),
    (:unrecorded, at(8, 1), at(8, 10), none),
  ]
}

test "failures say what went wrong" {
  expect "{Full {}}" == "the trip memory is full"
  expect "{TooEarly {}}" == "the reading was taken too early for the next due time"
  expect "{NeedsMoment {}}" == "after resuming, a reading needs its moment"
  expect "{NoTrip {}}" == "the store holds no trip"
  expect "{Damaged.unknown_version(255)}" == "the trip's format is version 255, and not 1"
  expect "{Damaged.too_many_readings(9)}"
    == "the trip has more readings than max_readings, which is 9"

  early = DeliveredBeforeStart { delivered: Moment.epoch(), start: Moment.epoch() + 15m }
  expect "{early}"
    == "the clocks disagree: the delivery at 1970-01-01T00:00:00.000Z"
      + " is before the trip's start at 1970-01-01T00:15:00.000Z"

  late = PickedUpAfterDelivery { picked_up: Moment.epoch() + 15m, delivered: Moment.epoch() }
  expect "{late}"
    == "the pickup at 1970-01-01T00:15:00.000Z is after the delivery at 1970-01-01T00:00:00.000Z"
}
