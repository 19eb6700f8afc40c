// Laws about the list of periods, as the lab reads it. listing.stet says what a handover is.

part of proved

// The reading that stands for a moment, if there is one. This works that out by itself, so
// `every_moment_is_accounted_for` and `joining_hides_nothing` don't rely on `time_of`, or on a
// period's `first` and `count`.
spec fn reading_at(trip: Trip, moment: Moment) -> Reading? {
  if moment < trip.schedule.start { return none }
  index = (moment.micros() - trip.schedule.start.micros()) / trip.schedule.interval.micros()
  if index < trip.readings.size { trip.readings[index] } else { none }
}

spec fn was_fine_at(trip: Trip, allowed: AllowedRange, moment: Moment) -> Bool {
  reading_at(trip, moment) is some(:measured(now))
    and allowed.low <= now.temperature <= allowed.high
}

spec fn can_be_listed(trip: Trip, picked_up: Moment?, delivered: Moment) -> Bool {
  trip.schedule.start <= delivered and (picked_up else delivered) <= delivered
}

// Whether the moment is before delivery, and from the pickup or the trip's start on.
spec fn is_on_the_way(trip: Trip, picked_up: Moment?, delivered: Moment, moment: Moment) -> Bool {
  start = trip.schedule.start
  (start <= moment or (picked_up else start) <= moment) and moment < delivered
}

// Take any moment on the way. If nothing is joined, it's in a listed period unless it has a reading
// that was measured and within the range, and then it's in none.
pub proof fn every_moment_is_accounted_for(
  trip: Trip,
  allowed: AllowedRange,
  picked_up: Moment?,
  delivered: Moment,
  short_gap: JoiningGap,
  moment: Moment,
) {
  require can_be_listed(trip, picked_up, delivered)
  require is_on_the_way(trip, picked_up, delivered, moment), short_gap < trip.schedule.interval

  spec was_fine = was_fine_at(trip, allowed, moment)

  claim was_fine != any period in trip.periods_outside(allowed, delivered, picked_up: picked_up) {
    period.start <= moment < period.end
  }

  claim was_fine != any period in trip.periods_outside(allowed, delivered, short_gap, picked_up) {
    period.start <= moment < period.end
  }
}

// However long the gap, the list still shows what happened at each moment. A freeze is never listed
// as warmth or the other way round, and no period passes for unbroken if it wasn't.
pub proof fn joining_hides_nothing(
  trip: Trip,
  allowed: AllowedRange,
  picked_up: Moment?,
  delivered: Moment,
  gap: JoiningGap,
  moment: Moment,
) {
  require can_be_listed(trip, picked_up, delivered)
  require is_on_the_way(trip, picked_up, delivered, moment)

  spec was_fine = was_fine_at(trip, allowed, moment)

  claim was_fine or any period in trip.periods_outside(allowed, delivered, gap, picked_up) {
    period.start <= moment < period.end
  }

  claim every period in trip.periods_outside(allowed, delivered, gap, picked_up) {
    if period.start <= moment < period.end {
      match reading_at(trip, moment) {
        none => period.concern == :unrecorded
        some(:missed) => period.missed > 0
        some(:measured(now)) if now.temperature < allowed.low =>
          period.concern == :too_cold and period.worst is some(worst) and worst <= now.temperature
        some(:measured(now)) if now.temperature > allowed.high =>
          period.concern == :too_warm and period.worst is some(worst) and worst >= now.temperature
        some(:measured(_)) => period.within_range > 0
      }
    }
  }
}

// Nothing from the counter, or from before pickup, is blamed on the road: all of a period's
// readings were due on the side of each handover on which it starts.
pub proof fn no_period_spans_a_handover(
  trip: Trip,
  allowed: AllowedRange,
  picked_up: Moment?,
  delivered: Moment,
  gap: JoiningGap,
) {
  require can_be_listed(trip, picked_up, delivered)

  claim every period in trip.periods_outside(allowed, delivered, gap, picked_up) {
    every index in period.first..period.first + period.count {
      due = trip.schedule.time_of(index)
      (due < delivered) == (period.start < delivered)
        and if picked_up is some(pickup) { (due < pickup) == (period.start < pickup) }
    }
  }
}

// Two trips that differ only in the readings that were due from delivery on, or in how many of
// those there are, begin with the same periods, up to the last that starts before delivery.
pub proof fn later_readings_change_nothing(
  trip: Trip,
  other: Trip,
  allowed: AllowedRange,
  picked_up: Moment?,
  delivered: Moment,
  gap: JoiningGap,
) {
  require can_be_listed(trip, picked_up, delivered), other.schedule == trip.schedule
  require every index in 0..max(trip.readings.size, other.readings.size) {
    trip.schedule.time_of(index) >= delivered
      or trip.readings.get(index) == other.readings.get(index)
  }

  claim begins_alike(
    trip.periods_outside(allowed, delivered, gap, picked_up),
    other.periods_outside(allowed, delivered, gap, picked_up),
    delivered,
  )

  listing.lists_begin_alike(trip, other, allowed, picked_up, delivered, gap)
}

spec fn begins_alike(periods: [Period], others: [Period], until: Moment) -> Bool {
  every at, period in periods {
    period.start >= until or (at < others.size and others[at] == period)
  }
}
