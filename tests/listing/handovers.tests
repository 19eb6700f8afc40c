// Lists of periods that are worked by hand, for a pickup and a delivery that aren't just when the
// readings begin and end.

import ../../coolbox { DeliveredBeforeStart, PickedUpAfterDelivery, Reading, Schedule, Trip }
import ../helpers/deliveries { chilled, outline, trip_of, unrecorded }
import ../helpers/samples { at, measured, with_temperatures }

fn calm_hour_from_nine() -> Trip { trip_of(List.filled(60, measured(45)), start: at(9, 0)) }

test "the time from pickup to the trip's start is unrecorded" {
  picked_up = each(at(8, 0), at(8, 59, 59))
  expect calm_hour_from_nine().periods_outside(chilled, at(10, 0), picked_up: picked_up)
    == [unrecorded(picked_up, at(9, 0), 0)]
}

test "a pickup from the start on adds no period" {
  trip = calm_hour_from_nine()
  expect trip.periods_outside(chilled, at(10, 0)) == []
  for picked_up in [at(9, 0), at(9, 30), at(10, 0)] {
    expect trip.periods_outside(chilled, at(10, 0), picked_up: picked_up) == []
  }
}

test "a pickup after the delivery is refused, unless the delivery is refused first" {
  trip = calm_hour_from_nine()
  expect trip.periods_outside(
    chilled,
    at(10, 0),
    picked_up: at(10, 0, 1),
  ) fails PickedUpAfterDelivery { picked_up: at(10, 0, 1), delivered: at(10, 0) }
  expect trip.periods_outside(
    chilled,
    at(8, 59),
    picked_up: each(at(8, 0), at(9, 30)),
  ) fails DeliveredBeforeStart { .. }
}

test "a later pickup hides no readings, and no unrecorded time" {
  trip = trip_of([measured(90), measured(45)], start: at(9, 0))
  expect outline(trip.periods_outside(chilled, at(9, 10), picked_up: at(9, each(1, 5))))
    == [(:too_warm, at(9, 0), at(9, 1), 90), (:unrecorded, at(9, 2), at(9, 10), none)]
}

test "the time before the start is never joined" {
  trip = trip_of([:missed, measured(90), measured(45), measured(94)], start: at(9, 0))
  periods = trip.periods_outside(chilled, at(9, 10), gap: 1h, picked_up: at(8, 0))
  expect outline(periods) == [
    (:unrecorded, at(8, 0), at(9, 0), none),
    (:missed, at(9, 0), at(9, 1), none),
    (:too_warm, at(9, 1), at(9, 4), 94),
    (:unrecorded, at(9, 4), at(9, 10), none),
  ]

  expect periods[2].count == 3 and periods[2].within_range == 1

  expect trip_of([], start: at(9, 0))
      .periods_outside(chilled, at(9, 10), gap: 1h, picked_up: at(8, 0))
    == [unrecorded(at(8, 0), at(9, 0), 0), unrecorded(at(9, 0), at(9, 10), 0)]
}

test "warmth on the counter isn't joined to warmth on the road" {
  var readings = List.filled(122, measured(45)) + List.filled(28, measured(220))
  readings[115] = measured(81)
  trip = trip_of(readings)
  expect outline(trip.periods_outside(chilled, at(10, 0), gap: 10m))
    == [(:too_warm, at(9, 55), at(9, 56), 81), (:too_warm, at(10, 2), at(10, 30), 220)]

  later = trip.periods_outside(chilled, at(10, 30), gap: 10m)
  expect outline(later) == [(:too_warm, at(9, 55), at(10, 30), 220)]
  expect later[0].count == 35 and later[0].within_range == 6
}

test "an unbroken stretch is split at the first reading that's due from delivery on" {
  gap = each(0s, 1h)
  warming = trip_of([measured(81), measured(82), measured(220), measured(225)])
  expect outline(warming.periods_outside(chilled, each(at(8, 1, 1), at(8, 2)), gap))
    == [(:too_warm, at(8, 0), at(8, 2), 82), (:too_warm, at(8, 2), at(8, 4), 225)]
  expect outline(warming.periods_outside(chilled, at(8, 2, 1), gap))
    == [(:too_warm, at(8, 0), at(8, 3), 220), (:too_warm, at(8, 3), at(8, 4), 225)]

  silent = trip_of(List.filled(4, Reading.missed))
  expect outline(silent.periods_outside(chilled, at(8, 2), gap))
    == [(:missed, at(8, 0), at(8, 2), none), (:missed, at(8, 2), at(8, 4), none)]
}

test "a journey in which no reading is due still splits a period, and only once" {
  trip = trip_of(with_temperatures([90, 91, 92, 93]))
  (picked_up, delivered) = each((at(8, 2), at(8, 2)), (at(8, 1, 10), at(8, 1, 50)))
  expect outline(trip.periods_outside(chilled, delivered, 1h, picked_up))
    == [(:too_warm, at(8, 0), at(8, 2), 91), (:too_warm, at(8, 2), at(8, 4), 93)]
}

test "nothing is joined across the pickup or the delivery" {
  on_the_road = [measured(70), measured(81), measured(80), measured(83)]
  trip = trip_of([measured(150), :missed] + on_the_road + [:missed, measured(220)])
  periods = trip.periods_outside(chilled, at(8, 6), gap: 1h, picked_up: at(8, 2))
  expect outline(periods) == [
    (:too_warm, at(8, 0), at(8, 1), 150),
    (:missed, at(8, 1), at(8, 2), none),
    (:too_warm, at(8, 3), at(8, 6), 83),
    (:missed, at(8, 6), at(8, 7), none),
    (:too_warm, at(8, 7), at(8, 8), 220),
  ]

  expect periods[2].count == 3 and periods[2].within_range == 1
}

test "readings outside the journey are still joined among themselves" {
  hovering = trip_of(List.filled_by(12, index => measured(i16(19 + index % 2))))
  expect outline(hovering.periods_outside(chilled, at(8, 8), gap: 1h, picked_up: at(8, 4))) == [
    (:too_cold, at(8, 0), at(8, 3), 19),
    (:too_cold, at(8, 4), at(8, 7), 19),
    (:too_cold, at(8, 8), at(8, 11), 19),
  ]
}

test "handovers at the two ends of the clock are listed like any others" {
  (first, last) = (at(8, 0) - 24h * 365 * 20_000, at(8, 0) + 24h * 365 * 20_000)
  schedule = Schedule { start: at(8, 0), interval: 24h * 365 * 10_000 }
  trip = Trip { schedule, readings: List.filled(4, measured(99)) }
  periods = trip.periods_outside(chilled, last, picked_up: first)
  expect periods.map(found => (found.start, found.count)) == [(first, 0), (at(8, 0), 2), (last, 2)]
}
