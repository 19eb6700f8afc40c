// What the lab makes of a trip: its readings and its list of periods.

import ../../coolbox { AllowedRange, Concern, Period, Reading, Recorder, Temperature, Trip }

pub const chilled = AllowedRange { low: 20, high: 80 }

pub fn readings_in(recorder: Recorder) -> List<Reading> { Trip.unpack(recorder.pack()).readings }

// Each period's concern, start, end and worst temperature.
pub type Outline = List<(Concern, Moment, Moment, Temperature?)>

pub fn outline(periods: [Period]) -> Outline {
  periods.map(period => (period.concern, period.start, period.end, period.worst))
}

// Packs, unpacks and lists what the recorder has.
pub fn listed(recorder: Recorder, delivered: Moment) -> Outline {
  outline(Trip.unpack(recorder.pack()).periods_outside(chilled, delivered))
}
