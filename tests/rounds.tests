// Helpers for tests of whole trips that start at 08:00, with a reading due every minute.

import ../coolbox { AllowedRange, Concern, Reading, Recorder, Temperature, Trip }
import ./samples { every_minute }

const chilled = AllowedRange { low: 20, high: 80 }

pub fn at(hour: Int, minute: Int, second: Int = 0) -> Moment {
  every_minute().start + 1h * (hour - 8) + 1m * minute + 1s * second
}

pub fn readings_in(recorder: Recorder) -> List<Reading> { Trip.unpack(recorder.pack()).readings }

pub fn listed(
  recorder: Recorder,
  delivered: Moment,
) -> List<(Concern, Moment, Moment, Temperature?)> {
  periods = Trip.unpack(recorder.pack()).periods_outside(chilled, delivered)
  periods.map(period => (period.concern, period.start, period.end, period.worst))
}
