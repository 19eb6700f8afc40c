// Finds the periods in which a trip wasn't known to be within its allowed temperatures.

part of trip

// Both limits are allowed.
pub data AllowedRange { low: Temperature, high: Temperature } where low <= high

// `unrecorded` is the time from the end of the readings to delivery, as when the memory filled up.
pub type Concern = too_cold | too_warm | missed | unrecorded

// A period runs from `start` up to `end`, and its readings are
// `trip.readings[first..first + count]`. `worst` is the lowest temperature of a cold period, or the
// highest of a warm one.
pub data Period {
  concern: Concern,
  start: Moment,
  end: Moment,
  first: Size,
  count: Size,
  worst: Temperature?,
}

// Lists the periods that were too cold, too warm or not measured, in order. A gap is never filled
// in by guessing, so the list is empty only if the whole trip was measured and within the range.
pub fn Trip.periods_outside(self, allowed: AllowedRange, delivered: Moment) -> List<Period> {
  var periods = List<Period>(), index = 0
  while index < @readings.size {
    if concern_of(@readings[index], allowed) is some(concern) {
      period = @period_from(index, concern, allowed)
      index += period.count
      periods.push(period)
    } else {
      index += 1
    }
  }

  start = @schedule.time_of(index)
  if start < delivered {
    periods.push(Period {
      concern: :unrecorded,
      start,
      end: delivered,
      first: index,
      count: 0,
      worst: none,
    })
  }

  periods
}

fn concern_of(reading: Reading, allowed: AllowedRange) -> Concern? {
  match reading {
    :missed => :missed
    :measured(now) if now.temperature < allowed.low => :too_cold
    :measured(now) if now.temperature > allowed.high => :too_warm
    :measured(_) => none
  }
}

// The period that begins at `first`, and lasts for as long as the readings have the same concern.
fn Trip.period_from(self, first: Size, concern: Concern, allowed: AllowedRange) -> Period {
  var next = first, worst: Temperature? = none
  while next < @readings.size and concern_of(@readings[next], allowed) == concern {
    if @readings[next] is :measured(now) {
      so_far = worst else now.temperature
      worst = if concern == :too_cold {
        min(so_far, now.temperature)
      } else {
        max(so_far, now.temperature)
      }
    }

    next += 1
  }

  start = @schedule.time_of(first)
  Period { concern, start, end: @schedule.time_of(next), first, count: next - first, worst }
}
