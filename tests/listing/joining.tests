// Lists of periods that are worked by hand, with a joining gap.

import sim
import tasks
import ../../coolbox { AllowedRange, DeliveredBeforeStart, Period, Schedule, Trip }
import ../helpers/deliveries { chilled, outline, period, trip_of, unrecorded }
import ../helpers/samples { at, measured, with_temperatures }

const hovering = trip_of(with_temperatures([79, 81, 80, 83, 79, 78, 82, 79]))
const patchy = trip_of(with_temperatures([none, 90, none, none, 94, 75, 91, none]))

test "nothing is joined without a gap, or with one that's shorter than the interval" {
  apart = [period(:too_warm, 1, 1, 81), period(:too_warm, 3, 1, 83), period(:too_warm, 6, 1, 82)]
  expect hovering.periods_outside(chilled, at(8, 8)) == apart
  expect hovering.periods_outside(chilled, at(8, 8), each(0s, 59s)) == apart
}

test "warm periods are joined if they're at most the gap apart" {
  expect hovering.periods_outside(chilled, at(8, 8), each(1m, 119s))
    == [Period { ..period(:too_warm, 1, 3, 83), within_range: 1 }, period(:too_warm, 6, 1, 82)]
  expect hovering.periods_outside(chilled, at(8, 8), 2m)
    == [Period { ..period(:too_warm, 1, 6, 83), within_range: 3 }]
}

test "the gap is a time, whatever the interval" {
  schedule = Schedule { start: at(8, 0), interval: 10s }
  trip = Trip { schedule, readings: with_temperatures([81, 80, 80, 83]) }
  expect outline(trip.periods_outside(chilled, at(8, 0, 40), 19s))
    == [(:too_warm, at(8, 0), at(8, 0, 10), 81), (:too_warm, at(8, 0, 30), at(8, 0, 40), 83)]

  joined = trip.periods_outside(chilled, at(8, 0, 40), 20s)
  expect outline(joined) == [(:too_warm, at(8, 0), at(8, 0, 40), 83)]
  expect joined[0].count == 4 and joined[0].within_range == 2
}

test "a joined period takes in the missed readings between its parts, and no others" {
  expect patchy.periods_outside(chilled, at(8, 8), 2m) == [
    period(:missed, 0, 1),
    Period { ..period(:too_warm, 1, 6, 94), within_range: 1, missed: 2 },
    period(:missed, 7, 1),
  ]
}

test "missed readings that last longer than the gap still split a warm period" {
  expect patchy.periods_outside(chilled, at(8, 8), 1m) == [
    period(:missed, 0, 1),
    period(:too_warm, 1, 1, 90),
    period(:missed, 2, 2),
    Period { ..period(:too_warm, 4, 3, 94), within_range: 1 },
    period(:missed, 7, 1),
  ]
}

test "cold periods are joined to each other, but not to a warm one" {
  expect trip_of(with_temperatures([19, 20, 12, 45, 84])).periods_outside(chilled, at(8, 5), 1h)
    == [Period { ..period(:too_cold, 0, 3, 12), within_range: 1 }, period(:too_warm, 4, 1, 84)]
}

test "periods are found and joined in a range that's below zero" {
  trip = trip_of(with_temperatures([-200, -149, -150, -251, -250, -260]))
  expect trip.periods_outside(AllowedRange { low: -250, high: -150 }, at(8, 6), 1m)
    == [period(:too_warm, 1, 1, -149), Period { ..period(:too_cold, 3, 3, -260), within_range: 1 }]
}

test "missed and unrecorded time aren't joined" {
  trip = trip_of(with_temperatures([45, none, 45, none, 90]))
  expect trip.periods_outside(chilled, at(8, 7), gap: 1h) == [
    period(:missed, 1, 1),
    period(:missed, 3, 1),
    period(:too_warm, 4, 1, 90),
    unrecorded(at(8, 5), at(8, 7), 5),
  ]
}

test "with a gap, a fine trip still has no periods, and a delivery before the start is refused" {
  trip = trip_of(List.filled(60, measured(45)))
  expect trip.periods_outside(chilled, at(9, 0), gap: 1h) == []
  expect trip.periods_outside(chilled, at(7, 59), gap: 1h) fails DeliveredBeforeStart { .. }
}

test "joining never hides a freeze between warm periods, or warmth between cold ones" {
  swinging = trip_of(with_temperatures([90, -5, 91, -6]))
  expect swinging.periods_outside(chilled, at(8, 4), 1h) == [
    period(:too_warm, 0, 1, 90),
    period(:too_cold, 1, 1, -5),
    period(:too_warm, 2, 1, 91),
    period(:too_cold, 3, 1, -6),
  ]

  cold_spell = trip_of(with_temperatures([90, none, 10, 45, -5, 45, 91]))
  expect cold_spell.periods_outside(chilled, at(8, 7), 1h) == [
    period(:too_warm, 0, 1, 90),
    period(:missed, 1, 1),
    Period { ..period(:too_cold, 2, 3, -5), within_range: 1 },
    period(:too_warm, 6, 1, 91),
  ]
}

test "periods beyond the end of the clock are still as far apart as their readings" {
  schedule = Schedule { start: at(8, 0), interval: 24h * 365 * 10_000 }
  trip = Trip { schedule, readings: with_temperatures([50, 50, 99, 50, 99]) }
  expect trip.periods_outside(chilled, at(8, 1), each(0s, 1h)).map(found => found.first) == [2, 4]
  expect trip.periods_outside(chilled, at(8, 1), schedule.interval).map(found => found.count) == [3]
}

test "a negative gap is a caller's mistake" {
  sim.allow_panics(1)
  gap = each(-1us, -1h)
  expect tasks.isolated(() => {
    hovering.periods_outside(chilled, at(8, 8), gap)
  }) fails tasks.StopReport { .. }
}
