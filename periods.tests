import sim
import tasks
import ./tests/helpers/deliveries { chilled }
import ./tests/helpers/samples { at, every_minute, measured }

fn periods_of(readings: [Reading], delivered: Moment) -> List<Period> {
  Trip { schedule: every_minute(), readings }.periods_outside(chilled, delivered)
}

// The trip is delivered when its next reading would be due.
fn periods_with_gap(readings: [Reading], gap: Duration) -> List<Period> {
  Trip { schedule: every_minute(), readings }.periods_outside(chilled, at(8, readings.size), gap)
}

// A reading with no temperature is missed.
fn readings_of(temperatures: [Temperature?]) -> List<Reading> {
  temperatures.map(given => if given is some(temperature) {
    measured(temperature)
  } else {
    :missed
  })
}

// A period whose readings are all of its own kind.
fn period(concern: Concern, first: Size, count: Size, worst: Temperature? = none) -> Period {
  Period {
    concern,
    start: at(8, first),
    end: at(8, first + count),
    first,
    count,
    worst,
    within_range: 0,
    missed: if concern == :missed { count } else { 0 },
  }
}

test "the limits themselves are allowed, whatever the lid and the jolts" {
  expect periods_of([measured(20), measured(80, :open, 255)], at(8, 2)) == []
  expect periods_of([measured(19), measured(81)], at(8, 2))
    == [period(:too_cold, 0, 1, 19), period(:too_warm, 1, 1, 81)]
}

test "a range can be a single temperature" {
  trip = Trip { schedule: every_minute(), readings: [measured(39), measured(40), measured(41)] }
  expect trip.periods_outside(AllowedRange { low: 40, high: 40 }, at(8, 3))
    == [period(:too_cold, 0, 1, 39), period(:too_warm, 2, 1, 41)]
}

test "a period has its times and its worst temperature" {
  readings = [i16(50), 90, 120, 95, 50, 10, -30, 0].map(temperature => measured(temperature))
  expect periods_of(readings, at(8, 8))
    == [period(:too_warm, 1, 3, 120), period(:too_cold, 5, 3, -30)]
}

test "missed readings are a period of their own, even between two warm ones" {
  expect periods_of([measured(90), :missed, :missed, measured(91)], at(8, 4))
    == [period(:too_warm, 0, 1, 90), period(:missed, 1, 2), period(:too_warm, 3, 1, 91)]
}

test "a period counts its readings that were within the range, and its missed ones" {
  periods = periods_of([measured(90), measured(50), :missed, :missed, measured(10)], at(8, 7))
  expect periods.map(each => (each.concern, each.count, each.within_range, each.missed))
    == [(:too_warm, 1, 0, 0), (:missed, 2, 0, 2), (:too_cold, 1, 0, 0), (:unrecorded, 0, 0, 0)]
}

test "the time between the last reading and delivery is unrecorded" {
  expect periods_of([measured(50)], at(8, 1)) == []
  expect periods_of([measured(50)], at(8, 9))
    == [Period { ..period(:unrecorded, 1, 0), end: at(8, 9) }]
  expect periods_of([], at(8, 9)) == [Period { ..period(:unrecorded, 0, 0), end: at(8, 9) }]
  expect periods_of([], at(8, 0)) == []
}

test "a delivery time that's too early hides nothing" {
  expect periods_of([measured(50), measured(99)], at(8, 0)) == [period(:too_warm, 1, 1, 99)]
  expect periods_of([measured(50), measured(99)], at(7, 55)) fails DeliveredBeforeStart { .. }
}

test "a warm reading is listed even if its time is beyond the end of the clock" {
  schedule = Schedule { start: at(8, 0), interval: 24h * 365 * 10_000 }
  trip = Trip { schedule, readings: [measured(50), measured(50), measured(50), measured(99)] }
  expect trip.periods_outside(chilled, at(8, 1)).map(each => each.first) == [3]
}

test "handovers at the two ends of the clock are listed like any others" {
  (first, last) = (at(8, 0) - 24h * 365 * 20_000, at(8, 0) + 24h * 365 * 20_000)
  schedule = Schedule { start: at(8, 0), interval: 24h * 365 * 10_000 }
  trip = Trip { schedule, readings: List.filled(4, measured(99)) }
  periods = trip.periods_outside(chilled, last, picked_up: first)
  expect periods.map(found => (found.start, found.count)) == [(first, 0), (at(8, 0), 2), (last, 2)]
}

const hovering = readings_of([79, 81, 80, 83, 79, 78, 82, 79])
const patchy = readings_of([none, 90, none, none, 94, 75, 91, none])

test "nothing is joined without a gap, or with one that's shorter than the interval" {
  apart = [period(:too_warm, 1, 1, 81), period(:too_warm, 3, 1, 83), period(:too_warm, 6, 1, 82)]
  expect periods_of(hovering, at(8, 8)) == apart
  expect periods_with_gap(hovering, each(0s, 59s)) == apart
}

test "warm periods are joined if they're at most the gap apart" {
  expect periods_with_gap(hovering, each(1m, 119s))
    == [Period { ..period(:too_warm, 1, 3, 83), within_range: 1 }, period(:too_warm, 6, 1, 82)]
  expect periods_with_gap(hovering, 2m)
    == [Period { ..period(:too_warm, 1, 6, 83), within_range: 3 }]
}

test "a joined period takes in the missed readings between its parts, and no others" {
  expect periods_with_gap(patchy, 2m) == [
    period(:missed, 0, 1),
    Period { ..period(:too_warm, 1, 6, 94), within_range: 1, missed: 2 },
    period(:missed, 7, 1),
  ]
}

test "missed readings that last longer than the gap still split a warm period" {
  expect periods_with_gap(patchy, 1m) == [
    period(:missed, 0, 1),
    period(:too_warm, 1, 1, 90),
    period(:missed, 2, 2),
    Period { ..period(:too_warm, 4, 3, 94), within_range: 1 },
    period(:missed, 7, 1),
  ]
}

test "cold periods are joined too, but not to a warm one" {
  expect periods_with_gap(readings_of([19, 20, 12, 45, 84]), 1h)
    == [Period { ..period(:too_cold, 0, 3, 12), within_range: 1 }, period(:too_warm, 4, 1, 84)]
}

test "missed and unrecorded time aren't joined" {
  trip = Trip { schedule: every_minute(), readings: readings_of([45, none, 45, none, 90]) }
  expect trip.periods_outside(chilled, at(8, 7), gap: 1h) == [
    period(:missed, 1, 1),
    period(:missed, 3, 1),
    period(:too_warm, 4, 1, 90),
    Period { ..period(:unrecorded, 5, 0), end: at(8, 7) },
  ]
}

test "with a gap, a fine trip still has no periods, and a delivery before the start is refused" {
  trip = Trip { schedule: every_minute(), readings: List.filled(60, measured(45)) }
  expect trip.periods_outside(chilled, at(9, 0), gap: 1h) == []
  expect trip.periods_outside(chilled, at(7, 59), gap: 1h) fails DeliveredBeforeStart { .. }
}

test "joining never hides a freeze between warm periods, or warmth between cold ones" {
  expect periods_with_gap(readings_of([90, -5, 91, -6]), 1h) == [
    period(:too_warm, 0, 1, 90),
    period(:too_cold, 1, 1, -5),
    period(:too_warm, 2, 1, 91),
    period(:too_cold, 3, 1, -6),
  ]

  expect periods_with_gap(readings_of([90, none, 10, 45, -5, 45, 91]), 1h) == [
    period(:too_warm, 0, 1, 90),
    period(:missed, 1, 1),
    Period { ..period(:too_cold, 2, 3, -5), within_range: 1 },
    period(:too_warm, 6, 1, 91),
  ]
}

test "periods beyond the end of the clock are still as far apart as their readings" {
  schedule = Schedule { start: at(8, 0), interval: 24h * 365 * 10_000 }
  trip = Trip { schedule, readings: readings_of([50, 50, 99, 50, 99]) }
  expect trip.periods_outside(chilled, at(8, 1), each(0s, 1h)).map(found => found.first) == [2, 4]
  expect trip.periods_outside(chilled, at(8, 1), schedule.interval).map(found => found.count) == [3]
}

test "a negative gap is a caller's mistake" {
  sim.allow_panics(1)
  expect tasks.isolated(() => periods_with_gap(hovering, -1us)) fails tasks.StopReport { .. }
}

// With so few temperatures, neighbors often have the same concern.
type Level = Int where 0 <= it <= 10

data Handovers { picked_up: Moment?, delivered: Moment }

fn Handovers.passed_at(self, moment: Moment) -> Int {
  Int(@picked_up is some(pickup) and moment >= pickup) + Int(moment >= @delivered)
}

fn Handovers.list(self, readings: [Reading], gap: Duration = 0s) -> List<Period> {
  Trip { schedule: every_minute(), readings }.periods_outside(chilled, @delivered, gap, @picked_up)
}

fn readings_at(levels: [Level?]) -> List<Reading> {
  readings_of(levels.map(level => level.map(n => i16(10 * n))))
}

// The list that's expected without a gap.
fn grouped_by_hand(levels: [Level?], handovers: Handovers) -> List<Period> {
  var expected = List<Period>(), first = 0
  if handovers.picked_up is some(pickup) and pickup < at(8, 0) {
    expected.push(Period { ..period(:unrecorded, 0, 0), start: pickup })
  }

  keys = List.filled_by(levels.size, index => {
    (handovers.passed_at(at(8, index)), levels[index].map(n => Int(n > 8) - Int(n < 2)))
  })

  for group in keys.chunks_by(key => key) {
    temperatures =
      levels[first..first + group.size].filter_map(level => level.map(n => i16(10 * n)))
    match levels[first] {
      none => expected.push(period(:missed, first, group.size))
      some(0..=1) => expected.push(period(:too_cold, first, group.size, temperatures.min()))
      some(9..=10) => expected.push(period(:too_warm, first, group.size, temperatures.max()))
      else => {}
    }

    first += group.size
  }

  if handovers.delivered > at(8, first) {
    expected.push(Period { ..period(:unrecorded, first, 0), end: handovers.delivered })
  }

  expected
}

test "the periods agree with grouping the readings" (
  levels: List<Level?>,
  minutes_late: i8,
  pickup: i8?,
) {
  readings = readings_at(levels)
  picked_up = pickup.map(steps => at(8, 0) + 20s * steps)
  handovers = Handovers { picked_up, delivered: at(8, readings.size + minutes_late) }
  if handovers.delivered < at(8, 0) {
    expect handovers.list(readings) fails DeliveredBeforeStart { .. }
  } else if picked_up is some(moment) and moment > handovers.delivered {
    expect handovers.list(readings) fails PickedUpAfterDelivery { .. }
  } else {
    expect handovers.list(readings) == grouped_by_hand(levels, handovers)
  }
}

// Joins the periods of a list that was made without a gap, by their times, as staff would by hand.
fn joined_by_hand(
  parts: [Period],
  readings: [Reading],
  gap: Duration,
  handovers: Handovers,
) -> List<Period> {
  var periods = List<Period>()
  for part in parts {
    if periods.find_last_where(earlier => earlier.concern != :missed) is some(index)
        and periods[index].concern == part.concern
        and part.concern != :unrecorded
        and handovers.passed_at(periods[index].start) == handovers.passed_at(part.start)
        and part.start - periods[index].end <= gap {
      first = periods[index].first
      inside = readings[first..part.first + part.count]
      temperatures = inside.filter_map(reading => if reading is :measured(now) {
        some(now.temperature)
      } else {
        none
      })

      worst = if part.concern == :too_cold { temperatures.min() } else { temperatures.max() }
      periods.truncate(index)
      periods.push(Period {
        ..period(part.concern, first, inside.size, worst),
        within_range: temperatures.count(temperature => 20 <= temperature <= 80),
        missed: inside.size - temperatures.size,
      })
    } else {
      periods.push(part)
    }
  }

  periods
}

test "every short trip agrees with joining its periods by hand" {
  choices = readings_of([none, 10, 19, 50, 81, 90])
  gap = each(0s, 59s, 1m, 119s, 2m, 3m, 1h)
  handovers = Handovers { picked_up: none, delivered: at(8, 5) }
  for code in 0..choices.size.pow(5) {
    readings = List.filled_by(5, index => choices[code / choices.size.pow(index) % choices.size])
    expect periods_with_gap(readings, gap)
      == joined_by_hand(periods_of(readings, at(8, 5)), readings, gap, handovers)
  }
}

test "every short trip agrees with listing it by hand, wherever its handovers are" {
  choices: List<Level?> = [none, 1, 5, 9]
  (gap, halves) = (each(0s, 1m, 1h), each(0..10))
  for pickup in -1..=halves {
    handovers = Handovers { picked_up: at(8, 0) + 30s * pickup, delivered: at(8, 0) + 30s * halves }

    for code in 0..choices.size.pow(4) {
      levels = List.filled_by(4, index => choices[code / choices.size.pow(index) % choices.size])
      readings = readings_at(levels)
      expect handovers.list(readings, gap)
        == joined_by_hand(grouped_by_hand(levels, handovers), readings, gap, handovers)
    }
  }
}

test "longer trips agree with joining by hand" (
  levels: List<Level?>,
  minutes_late: i16,
  journey_minutes: u8?,
  steps: u8,
) {
  readings = readings_at(levels)
  delivered = at(8, (readings.size + minutes_late).abs())
  handovers = Handovers {
    picked_up: journey_minutes.map(count => delivered - 1m * count),
    delivered,
  }

  gap = 10s * steps
  expect handovers.list(readings, gap)
    == joined_by_hand(handovers.list(readings), readings, gap, handovers)
}
