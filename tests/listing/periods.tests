// Lists of periods that are worked by hand, with no joining gap and no pickup.

import ../../coolbox { AllowedRange, DeliveredBeforeStart, Schedule, Trip }
import ../helpers/deliveries { chilled, period, trip_of, unrecorded }
import ../helpers/samples { at, measured }

test "the limits themselves are allowed, whatever the lid and the jolts" {
  expect trip_of([measured(20), measured(80, :open, 255)]).periods_outside(chilled, at(8, 2)) == []
  expect trip_of([measured(19), measured(81)]).periods_outside(chilled, at(8, 2))
    == [period(:too_cold, 0, 1, 19), period(:too_warm, 1, 1, 81)]
}

test "a range can be a single temperature" {
  trip = trip_of([measured(39), measured(40), measured(41)])
  expect trip.periods_outside(AllowedRange { low: 40, high: 40 }, at(8, 3))
    == [period(:too_cold, 0, 1, 39), period(:too_warm, 2, 1, 41)]
}

test "a period has its times and its worst temperature" {
  readings = [i16(50), 90, 120, 95, 50, 10, -30, 0].map(temperature => measured(temperature))
  expect trip_of(readings).periods_outside(chilled, at(8, 8))
    == [period(:too_warm, 1, 3, 120), period(:too_cold, 5, 3, -30)]
}

test "missed readings are a period of their own, even between two warm ones" {
  expect trip_of([measured(90), :missed, :missed, measured(91)]).periods_outside(chilled, at(8, 4))
    == [period(:too_warm, 0, 1, 90), period(:missed, 1, 2), period(:too_warm, 3, 1, 91)]
}

test "a period counts its readings that were within the range, and its missed ones" {
  trip = trip_of([measured(90), measured(50), :missed, :missed, measured(10)])
  periods = trip.periods_outside(chilled, at(8, 7))
  expect periods.map(each => (each.concern, each.count, each.within_range, each.missed))
    == [(:too_warm, 1, 0, 0), (:missed, 2, 0, 2), (:too_cold, 1, 0, 0), (:unrecorded, 0, 0, 0)]
}

test "the time between the last reading and delivery is unrecorded" {
  expect trip_of([measured(50)]).periods_outside(chilled, at(8, 1)) == []
  expect trip_of([measured(50)]).periods_outside(chilled, at(8, 9))
    == [unrecorded(at(8, 1), at(8, 9), 1)]
  expect trip_of([]).periods_outside(chilled, at(8, 9)) == [unrecorded(at(8, 0), at(8, 9), 0)]
  expect trip_of([]).periods_outside(chilled, at(8, 0)) == []
}

test "a delivery time that's too early hides nothing" {
  trip = trip_of([measured(50), measured(99)])
  expect trip.periods_outside(chilled, at(8, 0)) == [period(:too_warm, 1, 1, 99)]
  expect trip.periods_outside(chilled, at(7, 55)) fails DeliveredBeforeStart { .. }
}

test "a warm reading is listed even if its time is beyond the end of the clock" {
  schedule = Schedule { start: at(8, 0), interval: 24h * 365 * 10_000 }
  trip = Trip { schedule, readings: [measured(50), measured(50), measured(50), measured(99)] }
  expect trip.periods_outside(chilled, at(8, 1)).map(each => each.first) == [3]
}
