// What a caller gives to list a trip's periods, and what comes back. listing.stet finds them.

part of trip

// Both limits are allowed.
pub data AllowedRange { low: Temperature, high: Temperature } where low <= high

// The longest time between two too-warm periods, or two too-cold ones, that are listed as one.
pub type JoiningGap = Duration where it >= 0s

// `unrecorded` is the time from pickup to the trip's start, as when the logger started over, or
// from the end of the readings to delivery, as when the memory filled up.
pub type Concern = too_cold | too_warm | missed | unrecorded

// A period runs from `start` up to `end`, and its readings are
// `trip.readings[first..first + count]`. `worst` is the lowest temperature of a cold period, or the
// highest of a warm one. A period that was joined wasn't out of range throughout: `within_range` of
// its readings were within the range, and `missed` were missed.
pub data Period {
  concern: Concern,
  start: Moment,
  end: Moment,
  first: Size,
  count: Size,
  worst: Temperature?,
  within_range: Size,
  missed: Size,
}

// The logger's clock or the lab's is wrong, so nobody can tell how much of the trip was measured.
pub data DeliveredBeforeStart { delivered: Moment, start: Moment }

DeliveredBeforeStart is Shown {
  fn text(self) -> Text {
    "the clocks disagree: the delivery at {@delivered} is before the trip's start at {@start}"
  }
}

pub data PickedUpAfterDelivery { picked_up: Moment, delivered: Moment }

PickedUpAfterDelivery is Shown {
  fn text(self) -> Text {
    "the pickup at {@picked_up} is after the delivery at {@delivered}"
  }
}
