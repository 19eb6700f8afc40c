// Compares listing with a slow, plain version, which groups the readings and then joins the groups.

import ../../coolbox { DeliveredBeforeStart, Period, PickedUpAfterDelivery, Reading }
import ../helpers/deliveries { chilled, period, trip_of, unrecorded }
import ../helpers/samples { at, with_temperatures }

// With so few temperatures, neighbors often have the same concern.
type Level = Int where 0 <= it <= 10

data Handovers { picked_up: Moment?, delivered: Moment }

fn Handovers.passed_at(self, moment: Moment) -> Int {
  Int(@picked_up is some(pickup) and moment >= pickup) + Int(moment >= @delivered)
}

fn readings_at(levels: [Level?]) -> List<Reading> {
  with_temperatures(levels.map(level => level.map(n => i16(10 * n))))
}

// The list that's expected without a gap.
fn grouped_by_hand(levels: [Level?], handovers: Handovers) -> List<Period> {
  var expected = List<Period>(), first = 0
  if handovers.picked_up is some(pickup) and pickup < at(8, 0) {
    expected.push(unrecorded(pickup, at(8, 0), 0))
  }

  keys = List.filled_by(levels.size, index => {
    (handovers.passed_at(at(8, index)), levels[index].map(n => Int(n > 8) - Int(n < 2)))
  })

  for group in keys.chunks_by(key => key) {
    temperatures =
      levels[first..first + group.size].filter_map(level => level.map(n => i16(10 * n)))
    match levels[first] {
      none => expected.push(period(:missed, first, group.size))
      some(0..=1) => expected.push(period(:too_cold, first, group.size, temperatures.min()))
      some(9..=10) => expected.push(period(:too_warm, first, group.size, temperatures.max()))
      else => {}
    }

    first += group.size
  }

  if handovers.delivered > at(8, first) {
    expected.push(unrecorded(at(8, first), handovers.delivered, first))
  }

  expected
}

test "the periods agree with grouping the readings" (
  levels: List<Level?>,
  minutes_late: i8,
  pickup: i8?,
) {
  trip = trip_of(readings_at(levels))
  picked_up = pickup.map(steps => at(8, 0) + 20s * steps)
  delivered = at(8, levels.size + minutes_late)
  if delivered < at(8, 0) {
    expect trip.periods_outside(chilled, delivered, 0s, picked_up) fails DeliveredBeforeStart { .. }
  } else if picked_up is some(moment) and moment > delivered {
    expect trip.periods_outside(chilled, delivered, 0s, moment) fails PickedUpAfterDelivery { .. }
  } else {
    expect trip.periods_outside(chilled, delivered, 0s, picked_up)
      == grouped_by_hand(levels, Handovers { picked_up, delivered })
  }
}

// Joins the periods of a list that was made without a gap, by their times, as staff would by hand.
fn joined_by_hand(
  parts: [Period],
  readings: [Reading],
  gap: Duration,
  handovers: Handovers,
) -> List<Period> {
  var periods = List<Period>()
  for part in parts {
    if periods.find_last_where(earlier => earlier.concern != :missed) is some(index)
        and periods[index].concern == part.concern
        and part.concern != :unrecorded
        and handovers.passed_at(periods[index].start) == handovers.passed_at(part.start)
        and part.start - periods[index].end <= gap {
      first = periods[index].first
      inside = readings[first..part.first + part.count]
      temperatures = inside.filter_map(reading => if reading is :measured(now) {
        some(now.temperature)
      } else {
        none
      })

      worst = if part.concern == :too_cold { temperatures.min() } else { temperatures.max() }
      periods.truncate(index)
      periods.push(Period {
        ..period(part.concern, first, inside.size, worst),
        within_range: temperatures.count(temperature => 20 <= temperature <= 80),
        missed: inside.size - temperatures.size,
      })
    } else {
      periods.push(part)
    }
  }

  periods
}

test "every short trip agrees with joining its periods by hand" {
  choices = with_temperatures([none, 10, 19, 50, 81, 90])
  gap = each(0s, 59s, 1m, 119s, 2m, 3m, 1h)
  handovers = Handovers { picked_up: none, delivered: at(8, 5) }
  for code in 0..choices.size.pow(5) {
    readings = List.filled_by(5, index => choices[code / choices.size.pow(index) % choices.size])
    trip = trip_of(readings)
    expect trip.periods_outside(chilled, at(8, 5), gap)
      == joined_by_hand(trip.periods_outside(chilled, at(8, 5)), readings, gap, handovers)
  }
}

test "every short trip agrees with listing it by hand, wherever its handovers are" {
  choices: List<Level?> = [none, 1, 5, 9]
  (gap, halves) = (each(0s, 1m, 1h), each(0..10))
  for pickup in -1..=halves {
    (picked_up, delivered) = (at(8, 0) + 30s * pickup, at(8, 0) + 30s * halves)
    handovers = Handovers { picked_up, delivered }
    for code in 0..choices.size.pow(4) {
      levels = List.filled_by(4, index => choices[code / choices.size.pow(index) % choices.size])
      readings = readings_at(levels)
      expect trip_of(readings).periods_outside(chilled, delivered, gap, picked_up)
        == joined_by_hand(grouped_by_hand(levels, handovers), readings, gap, handovers)
    }
  }
}

test "generated trips agree with joining their periods by hand" (
  levels: List<Level?>,
  minutes_late: i16,
  journey_minutes: u8?,
  steps: u8,
) {
  trip = trip_of(readings_at(levels))
  delivered = at(8, (levels.size + minutes_late).abs())
  picked_up = journey_minutes.map(count => delivered - 1m * count)
  gap = 10s * steps
  parts = trip.periods_outside(chilled, delivered, 0s, picked_up)
  expect trip.periods_outside(chilled, delivered, gap, picked_up)
    == joined_by_hand(parts, trip.readings, gap, Handovers { picked_up, delivered })
}
