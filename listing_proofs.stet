// Proves that the claims on listing leave only one list for the readings before delivery.

part of trip

internal proof fn lists_begin_alike(
  a: Trip,
  b: Trip,
  allowed: AllowedRange,
  picked_up: Moment?,
  delivered: Moment,
  gap: JoiningGap,
) {
  require b.schedule == a.schedule,
    every index in 0..max(a.readings.size, b.readings.size) {
      a.schedule.time_of(index) >= delivered or a.readings.get(index) == b.readings.get(index)
    }

  claim if a.periods_outside(allowed, delivered, gap, picked_up) returns of_a
      and b.periods_outside(allowed, delivered, gap, picked_up) returns of_b {
    every at, period in of_a {
      period.start >= delivered or (at < of_b.size and of_b[at] == period)
    }
  }

  // If either trip's readings end before delivery, they're the same trip.
  if a.schedule.time_of(min(a.readings.size, b.readings.size)) < delivered {
    prove a.readings.size == b.readings.size
    prove a.readings == b.readings
    prove a == b
  } else if a.periods_outside(allowed, delivered, gap, picked_up) returns of_a
      and b.periods_outside(allowed, delivered, gap, picked_up) returns of_b {
    pickup = picked_up else a.schedule.start
    criteria = a.criteria_for(allowed, gap, pickup, delivered)
    list_is_true(a, allowed, picked_up, delivered, gap)
    list_is_true(b, allowed, picked_up, delivered, gap)
    prove criteria == b.criteria_for(allowed, gap, pickup, delivered)
    prove a.shares_journey(b, criteria.journey)
    prove every at, period in of_a {
      if period.start < delivered { at < of_b.size and of_b[at] == period }
    } by {
      if period.start < delivered {
        prove period.first < criteria.journey.end or period.concern == :unrecorded
        same_up_to(a, b, of_a, of_b, criteria, pickup, at)
      }
    }
  }
}

proof fn list_is_true(
  trip: Trip,
  allowed: AllowedRange,
  picked_up: Moment?,
  delivered: Moment,
  gap: JoiningGap,
) {
  spec pickup = picked_up else trip.schedule.start

  require max(trip.schedule.start, pickup) <= delivered <= trip.schedule.time_of(trip.readings.size)

  claim trip.periods_outside(allowed, delivered, gap, picked_up) returns periods
    and trip.is_listed_by(periods, trip.criteria_for(allowed, gap, pickup, delivered), pickup)
}

// Each period begins at the first reading that needs one, after the period before it.
proof fn same_up_to(
  a: Trip,
  b: Trip,
  of_a: [Period],
  of_b: [Period],
  criteria: Criteria,
  pickup: Moment,
  at: Int,
) {
  require a.shares_journey(b, criteria.journey)
  require a.is_listed_by(of_a, criteria, pickup)
  require b.is_listed_by(of_b, criteria, pickup)
  require 0 <= at < of_a.size,
    of_a[at].first < criteria.journey.end or of_a[at].concern == :unrecorded

  claim at < of_b.size and every done in 0..=at { of_b[done] == of_a[done] }

  if at == 0 and pickup < a.schedule.start { return }
  if at > 0 { same_up_to(a, b, of_a, of_b, criteria, pickup, at - 1) }

  prove not is_fine(b.readings[of_a[at].first], criteria.allowed)
  prove at < of_b.size and of_b[at].first <= of_a[at].first
  prove not is_fine(a.readings[of_b[at].first], criteria.allowed)
  same_from_same_reading(a, b, of_a[at], of_b[at], criteria)
}

proof fn same_from_same_reading(a: Trip, b: Trip, in_a: Period, in_b: Period, criteria: Criteria) {
  require a.shares_journey(b, criteria.journey), in_a.first == in_b.first < criteria.journey.end
  require a.is_true_period(in_a, criteria)
  require b.is_true_period(in_b, criteria)

  claim in_a == in_b
}
