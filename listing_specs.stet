// The terms in which listing.stet's claims and listing_proofs.stet are written. They're never
// compiled. Some look like the code that they check, and stay apart from it so that one slip can't
// change both.

part of trip

spec fn is_fine(reading: Reading, allowed: AllowedRange) -> Bool {
  reading is :measured(now) and allowed.low <= now.temperature <= allowed.high
}

spec fn shows(reading: Reading, concern: Concern, allowed: AllowedRange) -> Bool {
  match concern {
    :too_cold => reading is :measured(now) and now.temperature < allowed.low
    :too_warm => reading is :measured(now) and now.temperature > allowed.high
    :missed => reading is :missed
    :unrecorded => false
  }
}

spec fn same_concern(a: Reading, b: Reading, allowed: AllowedRange) -> Bool {
  (shows(a, :too_cold, allowed) and shows(b, :too_cold, allowed))
    or (shows(a, :too_warm, allowed) and shows(b, :too_warm, allowed))
    or (a is :missed and b is :missed)
}

spec fn Period.has(self, index: Int) -> Bool { @first <= index < @first + @count }

// Whether a handover comes between two readings.
spec fn Journey.separates(self, earlier: Int, later: Int) -> Bool {
  earlier < @first <= later or earlier < @end <= later
}

// The criteria that a caller's arguments stand for.
spec fn Trip.criteria_for(
  self,
  allowed: AllowedRange,
  gap: JoiningGap,
  pickup: Moment,
  delivered: Moment,
) -> Criteria {
  Criteria { allowed, max_between: @intervals_in(gap), journey: @journey(pickup, delivered) }
}

// The most readings that last no longer than the gap.
spec fn Trip.intervals_in(self, gap: JoiningGap) -> Int {
  spec interval = @schedule.interval.micros()
  claim result * interval <= gap.micros() < (result + 1) * interval

  gap.micros() / @schedule.interval.micros()
}

// Whether the reading can lie between two parts of a period that has this concern.
spec fn can_lie_between(reading: Reading, concern: Concern, allowed: AllowedRange) -> Bool {
  concern is :too_cold | :too_warm and (reading is :missed or is_fine(reading, allowed))
}

// Whether a period that has got as far as `next` has to take in the reading at `later`, unless a
// handover separates them.
spec fn Trip.joins(self, next: Int, later: Int, concern: Concern, criteria: Criteria) -> Bool {
  0 <= next <= later < @readings.size
    and shows(@readings[later], concern, criteria.allowed)
    and later - next <= criteria.max_between
    and every index in next..later { can_lie_between(@readings[index], concern, criteria.allowed) }
}

// The readings in `first..next` begin and end with the concern, and none is too far from the next
// that shows it.
spec fn Trip.holds_together(
  self,
  first: Int,
  next: Int,
  concern: Concern,
  criteria: Criteria,
) -> Bool {
  0 <= first < next <= @readings.size
    and shows(@readings[first], concern, criteria.allowed)
    and shows(@readings[next - 1], concern, criteria.allowed)
    and every index in first..next {
      shows(@readings[index], concern, criteria.allowed)
        or (can_lie_between(@readings[index], concern, criteria.allowed)
          and any later in index..next { @joins(index, later, concern, criteria) })
    }
}

// It holds together, spans no handover, leaves out nothing that it should take in, and has its
// readings' times, worst temperature and counts.
spec fn Trip.is_true_period(self, period: Period, criteria: Criteria) -> Bool {
  (allowed, journey) = (criteria.allowed, criteria.journey)
  first = period.first
  next = first + period.count
  @holds_together(first, next, period.concern, criteria)
    and not journey.separates(first, next - 1)
    and (first == 0
      or journey.separates(first - 1, first)
      or not shows(@readings[first - 1], period.concern, allowed))
    and (next == @readings.size
      or journey.separates(first, next)
      or not shows(@readings[next], period.concern, allowed))
    and (every later in next..@readings.size {
      journey.separates(first, later) or not @joins(next, later, period.concern, criteria)
    })
    and period.start == @schedule.time_of(first)
    and period.end == @schedule.time_of(next)
    and @is_worst(period.worst, period.concern, first, next)
    and period.within_range == @readings[first..next].count(reading => is_fine(reading, allowed))
    and period.missed == @readings[first..next].count(reading => reading is :missed)
}

// It's one of the temperatures in `first..next`, and none is further out. Only a missed period has
// none.
spec fn Trip.is_worst(self, worst: Temperature?, concern: Concern, first: Int, next: Int) -> Bool {
  require 0 <= first <= next <= @readings.size

  temperature = worst else return concern == :missed or first == next
  (any index in first..next {
    @readings[index] is :measured(now) and now.temperature == temperature
  })
    and every index in first..next {
      if @readings[index] is :measured(now) {
        if concern == :too_cold {
          now.temperature >= temperature
        } else {
          now.temperature <= temperature
        }
      }
    }
}

spec fn Trip.is_true_beginning(self, period: Period, picked_up: Moment) -> Bool {
  period.is_unrecorded()
    and period.start == picked_up
    and period.end == @schedule.start
    and period.first == 0
}

spec fn Trip.is_true_ending(self, period: Period, delivered: Moment) -> Bool {
  period.is_unrecorded()
    and period.start == @schedule.time_of(@readings.size)
    and period.end == delivered
    and period.first == @readings.size
}

spec fn Period.is_unrecorded(self) -> Bool {
  @concern == :unrecorded
    and @start < @end
    and @count == 0
    and @worst is none
    and @within_range == 0
    and @missed == 0
}

// What listing claims of a trip whose readings last until delivery.
spec fn Trip.is_listed_by(self, periods: [Period], criteria: Criteria, pickup: Moment) -> Bool {
  begins_late = pickup < @schedule.start
  (not begins_late or (periods.size > 0 and @is_true_beginning(periods[0], pickup)))
    and (every at in Int(begins_late)..periods.size { @is_true_period(periods[at], criteria) })
    and (every at, period in periods {
      every earlier in 0..at {
        periods[earlier].first + periods[earlier].count <= period.first
      }
    })
    and every index, reading in @readings {
      is_fine(reading, criteria.allowed) or any period in periods { period.has(index) }
    }
}

// Whether they have the same schedule, and the same readings up to the delivery.
spec fn Trip.shares_journey(self, other: Trip, journey: Journey) -> Bool {
  @schedule == other.schedule
    and journey.end <= min(@readings.size, other.readings.size)
    and every index in 0..journey.end { @readings[index] == other.readings[index] }
}
