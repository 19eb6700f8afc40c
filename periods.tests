import ./tests/samples { every_minute, measured }

const chilled = AllowedRange { low: 20, high: 80 }

fn minute(count: Int) -> Moment { every_minute().start + 1m * count }

fn periods_of(readings: [Reading], delivered: Moment) -> List<Period> {
  Trip { schedule: every_minute(), readings }.periods_outside(chilled, delivered)
}

// A period whose readings are all of its own kind.
fn period(concern: Concern, first: Size, count: Size, worst: Temperature? = none) -> Period {
  Period {
    concern,
    start: minute(first),
    end: minute(first + count),
    first,
    count,
    worst,
    within_range: 0,
    missed: if concern == :missed { count } else { 0 },
  }
}

test "the limits themselves are allowed, whatever the lid and the jolts" {
  expect periods_of([measured(20), measured(80, :open, 255)], minute(2)) == []
  expect periods_of([measured(19), measured(81)], minute(2))
    == [period(:too_cold, 0, 1, 19), period(:too_warm, 1, 1, 81)]
}

test "a range can be a single temperature" {
  trip = Trip { schedule: every_minute(), readings: [measured(39), measured(40), measured(41)] }
  expect trip.periods_outside(AllowedRange { low: 40, high: 40 }, minute(3))
    == [period(:too_cold, 0, 1, 39), period(:too_warm, 2, 1, 41)]
}

test "a period has its times and its worst temperature" {
  readings = [i16(50), 90, 120, 95, 50, 10, -30, 0].map(temperature => measured(temperature))
  expect periods_of(readings, minute(8))
    == [period(:too_warm, 1, 3, 120), period(:too_cold, 5, 3, -30)]
}

test "missed readings are a period of their own, even between two warm ones" {
  expect periods_of([measured(90), :missed, :missed, measured(91)], minute(4))
    == [period(:too_warm, 0, 1, 90), period(:missed, 1, 2), period(:too_warm, 3, 1, 91)]
}

test "a period counts its readings that were within the range, and its missed ones" {
  periods = periods_of([measured(90), measured(50), :missed, :missed, measured(10)], minute(7))
  expect periods.map(each => (each.concern, each.count, each.within_range, each.missed))
    == [(:too_warm, 1, 0, 0), (:missed, 2, 0, 2), (:too_cold, 1, 0, 0), (:unrecorded, 0, 0, 0)]
}

test "the time between the last reading and delivery is unrecorded" {
  expect periods_of([measured(50)], minute(1)) == []
  expect periods_of([measured(50)], minute(9))
    == [Period { ..period(:unrecorded, 1, 0), end: minute(9) }]
  expect periods_of([], minute(9)) == [Period { ..period(:unrecorded, 0, 0), end: minute(9) }]
  expect periods_of([], minute(0)) == []
}

test "a delivery time that's too early hides nothing" {
  expect periods_of([measured(50), measured(99)], minute(0)) == [period(:too_warm, 1, 1, 99)]
  expect periods_of([measured(50), measured(99)], minute(-5)) fails DeliveredBeforeStart { .. }
}

test "a warm reading is listed even if its time is beyond the end of the clock" {
  schedule = Schedule { start: minute(0), interval: 24h * 365 * 10_000 }
  trip = Trip { schedule, readings: [measured(50), measured(50), measured(50), measured(99)] }
  expect trip.periods_outside(chilled, minute(1)).map(each => each.first) == [3]
}

// With so few temperatures, neighbors often have the same concern.
type Level = Int where 0 <= it <= 10

test "the periods agree with grouping the readings" (levels: List<Level?>, minutes_late: i8) {
  readings = levels.map(level => if level is some(n) { measured(i16(10 * n)) } else { :missed })
  var expected = List<Period>(), first = 0
  for group in levels.chunks_by(level => level.map(n => Int(n > 8) - Int(n < 2))) {
    temperatures = group.filter_map(level => level.map(n => i16(10 * n)))
    match group[0] {
      none => expected.push(period(:missed, first, group.size))
      some(0..=1) => expected.push(period(:too_cold, first, group.size, temperatures.min()))
      some(9..=10) => expected.push(period(:too_warm, first, group.size, temperatures.max()))
      else => {}
    }

    first += group.size
  }

  delivered = minute(readings.size + minutes_late)
  if delivered < minute(0) {
    expect periods_of(readings, delivered) fails DeliveredBeforeStart { .. }
    return
  }

  if minutes_late > 0 {
    expected.push(Period { ..period(:unrecorded, first, 0), end: delivered })
  }

  expect periods_of(readings, delivered) == expected
}
