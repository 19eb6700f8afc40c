// Finds the periods in which a trip wasn't known to be within its allowed temperatures. The pickup
// and the delivery are the trip's two handovers, and no period has readings on both sides of one.
//
// listing_specs.stet defines the terms that the claims use.

part of trip

// Lists the periods that were too cold, too warm or not measured, in order. No reading is ever
// guessed, so the list is empty only if the whole trip was measured and within the range. Give both
// moments by the lab's clock. Without `picked_up`, nothing is known of the time before the start.
//
// Too-warm periods that are at most `gap` apart are listed as one, and so are too-cold ones.
// They're never joined across a period of the opposite kind, since that would hide it.
//
// No period has readings on both sides of the pickup or of the delivery. A reading that's due just
// then counts as after.
pub fn Trip.periods_outside(
  self,
  allowed: AllowedRange,
  delivered: Moment,
  gap: JoiningGap = 0s,
  picked_up: Moment? = none,
) -> List<Period> fails DeliveredBeforeStart | PickedUpAfterDelivery {
  // These are the claims' own versions of `pickup` and `criteria` in the code below.
  spec claimed_pickup = picked_up else @schedule.start
  spec claimed_criteria = @criteria_for(allowed, gap, claimed_pickup, delivered)

  claim terminates
  claim fails == (delivered < @schedule.start or delivered < claimed_pickup)
  claim (fails DeliveredBeforeStart { .. }) == (delivered < @schedule.start)

  // Every reading that's missed or out of range is in a period.
  claim if succeeds {
    every index, reading in @readings {
      is_fine(reading, allowed) or any period in result { period.has(index) }
    }
  }

  // A trip is called fine exactly when it had started by pickup, was measured up to delivery, and
  // was always within the range.
  claim (succeeds and result.is_empty())
    == ((every reading in @readings { is_fine(reading, allowed) })
      and @schedule.start <= claimed_pickup <= delivered <= @schedule.time_of(@readings.size))

  // Each period tells the truth, and they're in order and don't overlap.
  claim if succeeds {
    every period in result {
      @is_true_period(period, claimed_criteria)
        or @is_true_beginning(period, claimed_pickup)
        or @is_true_ending(period, delivered)
    }
  }

  claim if succeeds {
    every at, period in result {
      every earlier in 0..at {
        result[earlier].first + result[earlier].count <= period.first
          and result[earlier].end <= period.start
      }
    }
  }

  // A gap that's shorter than the interval joins nothing.
  claim if succeeds and gap < @schedule.interval {
    every period in result {
      every index in period.first..period.first + period.count {
        shows(@readings[index], period.concern, allowed)
      }
    }
  }

  // If the trip starts after pickup, the list says so once, at its beginning. If the readings end
  // before delivery, it says so once, at its end.
  claim if succeeds {
    every at in Int(claimed_pickup < @schedule.start)..result.size - 1 {
      result[at].concern != :unrecorded
    }
  }

  claim if succeeds and claimed_pickup < @schedule.start {
    result.first() is some(first) and @is_true_beginning(first, claimed_pickup)
  }

  claim if succeeds and @schedule.time_of(@readings.size) < delivered {
    result.last() is some(last) and @is_true_ending(last, delivered)
  }

  if delivered < @schedule.start {
    fail DeliveredBeforeStart { delivered, start: @schedule.start }
  }

  pickup = picked_up else @schedule.start
  if pickup > delivered { fail PickedUpAfterDelivery { picked_up: pickup, delivered } }

  // The gap is measured in readings, because their times stop at the end of the clock.
  max_between = gap / @schedule.interval
  criteria = Criteria { allowed, max_between, journey: @journey(pickup, delivered) }

  var periods = List<Period>(), index = 0
  while index < @readings.size {
    invariant every period in periods {
      @is_true_period(period, criteria) and period.first + period.count <= index
    }

    // Nothing so far has been left out.
    invariant every earlier in 0..index {
      is_fine(@readings[earlier], allowed) or any period in periods { period.has(earlier) }
    }

    // A period never starts in the middle of a stretch that has one concern, except at a handover.
    invariant index == 0
      or index == @readings.size
      or criteria.journey.separates(index - 1, index)
      or not same_concern(@readings[index - 1], @readings[index], allowed)
    decreases @readings.size - index

    if concern_of(@readings[index], allowed) is some(concern) {
      period = @period_from(index, concern, criteria)
      index += period.count
      periods.push(period)
    } else {
      index += 1
    }
  }

  if pickup < @schedule.start { periods.insert(0, unrecorded(pickup, @schedule.start, 0)) }
  ended = @schedule.time_of(index)
  if ended < delivered { periods.push(unrecorded(ended, delivered, index)) }
  periods
}

fn unrecorded(start: Moment, end: Moment, first: Size) -> Period {
  Period {
    concern: :unrecorded,
    start,
    end,
    first,
    count: 0,
    worst: none,
    within_range: 0,
    missed: 0,
  }
}

// What decides where the periods of one list begin and end. At most `max_between` readings can lie
// between two parts of a joined period.
data Criteria { allowed: AllowedRange, max_between: Int, journey: Journey } where max_between >= 0

// The readings in `first..end` were due from pickup up to delivery.
data Journey { first: Size, end: Size }

fn Trip.journey(self, picked_up: Moment, delivered: Moment) -> Journey {
  Journey { first: @count_before(picked_up), end: @count_before(delivered) }
}

// How many of the readings were due before this moment.
fn Trip.count_before(self, moment: Moment) -> Size {
  claim result <= @readings.size
  claim every index in 0..@readings.size { (index < result) == (@schedule.time_of(index) < moment) }

  due = (moment - @schedule.start).micros().ceil_div(@schedule.interval.micros())
  due.clamp(0, @readings.size)
}

// The first reading after this one that's beyond a handover, or else the end of the readings.
fn Trip.next_handover(self, index: Size, journey: Journey) -> Size {
  if index < journey.first {
    journey.first
  } else if index < journey.end {
    journey.end
  } else {
    @readings.size
  }
}

fn concern_of(reading: Reading, allowed: AllowedRange) -> Concern? {
  match reading {
    :missed => :missed
    :measured(now) if now.temperature < allowed.low => :too_cold
    :measured(now) if now.temperature > allowed.high => :too_warm
    :measured(_) => none
  }
}

// The period that begins at `first`, and lasts for as long as it has another reading to take in
// before the next handover.
fn Trip.period_from(self, first: Size, concern: Concern, criteria: Criteria) -> Period {
  spec allowed = criteria.allowed

  require first < @readings.size
  proved require criteria.journey.first <= criteria.journey.end <= @readings.size
  proved require shows(@readings[first], concern, allowed)
  proved require first == 0
    or criteria.journey.separates(first - 1, first)
    or not shows(@readings[first - 1], concern, allowed)

  // This is why the caller's loop ends. `stet add` only uses claims that are quick to prove, so it
  // stands apart from the one below, and `next` starts after `first`.
  claim result.count > 0
  claim result.first == first and result.concern == concern and @is_true_period(result, criteria)

  limit = @next_handover(first, criteria.journey)
  var next = first + 1, within_range = 0, missed = Int(concern == :missed)
  var worst: Temperature? = if @readings[first] is :measured(now) { now.temperature } else { none }
  while @next_to_join(next, limit, concern, criteria) is some(last) {
    // The readings so far belong in one period, which may have to go on.
    invariant next <= limit and @holds_together(first, next, concern, criteria)
    decreases @readings.size - next

    for index in next..last {
      invariant within_range == @readings[first..index].count(reading => is_fine(reading, allowed))
      invariant missed == @readings[first..index].count(reading => reading is :missed)

      if @readings[index] is :missed { missed += 1 } else { within_range += 1 }
    }

    if @readings[last] is :measured(now) {
      so_far = worst else now.temperature
      worst = if concern == :too_cold {
        min(so_far, now.temperature)
      } else {
        max(so_far, now.temperature)
      }
    } else {
      missed += 1
    }

    next = last + 1
  }

  start = @schedule.time_of(first)
  end = @schedule.time_of(next)
  Period { concern, start, end, first, count: next - first, worst, within_range, missed }
}

// The first reading in `next..limit` that has this concern, if at most `max_between` come before
// it, and each of those is missed or within the range. Missed readings only join their neighbors.
fn Trip.next_to_join(self, next: Size, limit: Size, concern: Concern, criteria: Criteria) -> Size? {
  require limit <= @readings.size

  claim if result is some(found) { next <= found < limit }
  claim every later in next..limit { (result == later) == @joins(next, later, concern, criteria) }

  for index in next..limit {
    found = concern_of(@readings[index], criteria.allowed)
    if found == concern { return index }
    if index - next >= criteria.max_between
        or concern == :missed
        or found is some(:too_cold | :too_warm) {
      break
    }
  }

  none
}
