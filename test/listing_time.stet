// Times the built library on listing a million readings, with short and long gaps, and with a
// pickup before the start or halfway through. Staff wait for that at the counter.

import coolbox { AllowedRange, Measurement, Period, Reading, Schedule, Temperature, Trip }

const chilled = AllowedRange { low: 20, high: 80 }
const schedule = Schedule { start: Moment.from_seconds(1_800_000_000), interval: 1m }
const size = 1_000_000
const century = 24h * 36_524

fn measured(temperature: Temperature) -> Reading { :measured(Measurement { temperature }) }

fn timed_periods(readings: [Reading], gap: Duration, picked_up: Moment? = none) -> List<Period> {
  trip = Trip { schedule, readings }
  before = Clock.monotonic()
  periods = trip.periods_outside(chilled, schedule.time_of(size), gap, picked_up)
  elapsed = Clock.monotonic() - before
  Console.print("listed {periods.size} after {elapsed}, with a gap of {gap}")
  if elapsed >= 1s { panic("listing took too long") }
  periods
}

fn main() {
  hovering = List.filled_by(size, index => measured(if index % 2 == 0 { 81 } else { 80 }))
  joined = Period {
    concern: :too_warm,
    start: schedule.start,
    end: schedule.start + 1m * 999_999,
    first: 0,
    count: 999_999,
    worst: 81,
    within_range: 499_999,
    missed: 0,
  }

  for gap in [1m, century] {
    if timed_periods(hovering, gap) != [joined] { panic("the hovering trip isn't one period") }
  }

  // Nothing here can be joined, so a search to the end of the gap for each period would take hours.
  patchy = List.filled_by(size, index => if index % 2 == 0 { Reading.missed } else { measured(45) })
  if timed_periods(patchy, century).size != size / 2 { panic("missed periods were joined") }
  if timed_periods(patchy, century, schedule.start - 1h).size != size / 2 + 1 {
    panic("the hour before the start isn't listed")
  }

  if timed_periods(hovering, century, schedule.time_of(size / 2)).size != 2 {
    panic("the hovering trip isn't split at its pickup")
  }
}
