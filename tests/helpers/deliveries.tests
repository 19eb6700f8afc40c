// What the lab makes of a trip: its readings and its list of periods.

import ../../coolbox {
  AllowedRange, Concern, Period, Reading, Recorder, Schedule, Temperature, Trip,
}
import ./samples { at }

pub const chilled = AllowedRange { low: 20, high: 80 }

// A trip with a reading every minute.
pub fn trip_of(readings: [Reading], start: Moment = at(8, 0)) -> Trip {
  Trip { schedule: Schedule { start, interval: 1m }, readings }
}

pub fn readings_in(recorder: Recorder) -> List<Reading> { Trip.unpack(recorder.pack()).readings }

// A period of a trip that starts at 08:00, whose readings are all of its own kind.
pub fn period(concern: Concern, first: Size, count: Size, worst: Temperature? = none) -> Period {
  Period {
    concern,
    start: at(8, first),
    end: at(8, first + count),
    first,
    count,
    worst,
    within_range: 0,
    missed: if concern == :missed { count } else { 0 },
  }
}

pub fn unrecorded(start: Moment, end: Moment, first: Size) -> Period {
  Period {
    concern: :unrecorded,
    start,
    end,
    first,
    count: 0,
    worst: none,
    within_range: 0,
    missed: 0,
  }
}

// Each period's concern, start, end and worst temperature.
pub type Outline = List<(Concern, Moment, Moment, Temperature?)>

pub fn outline(periods: [Period]) -> Outline {
  periods.map(period => (period.concern, period.start, period.end, period.worst))
}

// Packs, unpacks and lists what the recorder has.
pub fn listed(recorder: Recorder, delivered: Moment) -> Outline {
  outline(Trip.unpack(recorder.pack()).periods_outside(chilled, delivered))
}
