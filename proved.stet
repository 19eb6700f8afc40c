// Laws about several calls. This file is only here for its proofs, and users can't import it.

part proved_stores

import ./codec/layout
import ./codec/saving
import ./codec/store_layout
import ./coolbox {
  AllowedRange, Damaged, JoiningGap, MemorySize, NoTrip, Period, Reading, Recorder, Schedule, Trip,
}
import ./recorder as recording
import ./trip as listing

// Whatever is offered to a recorder, its trip unpacks to the schedule and just the readings that it
// accepted, in order. That's so after any number of readings, and after the memory has filled up.
pub fn accepted_readings_come_back(
  memory_size: MemorySize,
  schedule: Schedule,
  offered: [Reading],
) -> Bool {
  claim succeeds and result

  var recorder = Recorder(memory_size, schedule), accepted = List<Reading>()
  for reading in offered {
    // The list that the recorder's claims are about is the one that its caller would keep.
    invariant recorder.accepted == accepted

    recorder.record(reading) catch _ { continue }
    accepted.push(reading)
  }

  Trip.unpack(recorder.pack()) == Trip { schedule, readings: accepted }
}

// A reading that's accepted with its moment comes back at a due time within half an interval of
// that moment. The due times that were skipped come back as missed, and the earlier readings as
// they were.
pub fn timed_reading_comes_back(
  take recorder: Recorder,
  reading: Reading,
  taken: Moment,
) -> ProofOnly<Bool> {
  // Over 64 TB, a memory could hold more readings than a Size can count.
  require recorder.memory_size() <= 1 << 46

  claim succeeds and result

  earlier = Trip.unpack(recorder.pack()).readings
  recorder.record_at(reading, taken) catch _ { return proof_only(true) }
  trip = Trip.unpack(recorder.pack())
  last = trip.readings.size - 1

  proof_only(
    last >= earlier.size
      and trip.readings[last] == reading
      and 2 * (trip.schedule.time_of(last) - taken).abs().micros()
        <= trip.schedule.interval.micros()
      and earlier.is_prefix_of(trip.readings)
      and every index in earlier.size..last { trip.readings[index] == :missed }
  )
}

// The promised readings are all accepted, whatever they are, and the trip still fits.
pub fn promise_is_kept(take recorder: Recorder, readings: [Reading]) -> Bool {
  require readings.size <= recorder.guaranteed_readings(), not recorder.needs_moment

  claim succeeds and result

  count = recorder.count
  memory_size = recorder.memory_size()
  for index, reading in readings {
    invariant recorder.guaranteed_readings() >= readings.size - index

    recorder.record(reading)
  }

  recorder.count == count + readings.size and recorder.pack().size <= memory_size
}

// So they are after a resume, if the first has its moment. Skipped due times count as readings.
pub fn promise_is_kept_from_a_moment(
  take recorder: Recorder,
  first: Reading,
  taken: Moment,
  skipped: Size,
  later: [Reading],
) -> Bool {
  proved require recorder.schedule.belongs_to(taken, recorder.count + skipped)
  require skipped + 1 + later.size <= recorder.guaranteed_readings()

  claim succeeds and result

  recorder.record_at(first, taken)
  promise_is_kept(recorder, later)
}

// The memory never fills up before the promised time has passed: a reading that falls due within
// that time is accepted, whatever came before it.
pub fn promised_time_is_kept(take recorder: Recorder, readings: [Reading]) -> Bool {
  require not recorder.needs_moment

  claim succeeds and result

  schedule = recorder.schedule
  deadline = schedule.time_of(recorder.count) + recorder.guaranteed_time()
  spec limit = recorder.count + recorder.guaranteed_readings()
  for reading in readings {
    invariant recorder.count + recorder.guaranteed_readings() >= limit

    if schedule.time_of(recorder.count) >= deadline { break }
    recorder.record(reading)
  }

  true
}

// Nor does it fill up early because of a pause: a reading that belongs to a due time within the
// promised time is accepted, however many were skipped.
pub fn promised_time_is_kept_after_a_pause(
  take recorder: Recorder,
  reading: Reading,
  taken: Moment,
  index: Size,
) -> Bool {
  proved require recorder.schedule.belongs_to(taken, index), index >= recorder.count
  require recorder.schedule.time_of(index)
    < recorder.schedule.time_of(recorder.count) + recorder.guaranteed_time()

  claim succeeds and result

  recorder.record_at(reading, taken)
  recorder.count == index + 1
}

// No reading is accepted after one was refused as full, so the trip has no hidden hole that would
// put later readings at the wrong times. What was recorded is packed just as before.
pub fn full_stays_full(take recorder: Recorder, refused: Reading, later: [Reading]) -> Bool {
  claim result

  before = copy recorder
  recorder.record(refused) catch _ {
    for reading in later {
      recorder.record(reading) catch _ { continue }
      return false
    }

    return recorder.pack() == before.pack()
  }

  true
}

// A packed trip is refused if any one of its bytes is changed.
pub fn changed_trip_is_refused(recorder: Recorder, at: Size, byte: u8) -> Bool {
  claim result

  var image = recorder.pack()
  if at >= image.size or image[at] == byte { return true }
  proof layout.checksum_shows_change(image, at, byte)
  image[at] = byte
  is_refused(image)
}

// It's refused if any of its end is lost, or if anything comes after it.
pub fn cut_or_extended_trip_is_refused(recorder: Recorder, image: [u8]) -> Bool {
  claim result

  packed = recorder.pack()
  is_cut = image.size < packed.size and packed.starts_with(image)
  is_extended = image.size > packed.size and image.starts_with(packed)
  if is_cut or is_extended { is_refused(image) } else { true }
}

fn is_refused(image: [u8]) -> Bool {
  _ = Trip.unpack(image) catch _ { return true }
  false
}

// The reading that stands for a moment, if there is one. This works that out by itself, so the laws
// below don't rely on `time_of` or on a period's `first` and `count`.
spec fn reading_at(trip: Trip, moment: Moment) -> Reading? {
  if moment < trip.schedule.start { return none }
  index = (moment.micros() - trip.schedule.start.micros()) / trip.schedule.interval.micros()
  if index < trip.readings.size { trip.readings[index] } else { none }
}

spec fn was_fine_at(trip: Trip, allowed: AllowedRange, moment: Moment) -> Bool {
  reading_at(trip, moment) is some(:measured(now))
    and allowed.low <= now.temperature <= allowed.high
}

spec fn can_be_listed(trip: Trip, picked_up: Moment?, delivered: Moment) -> Bool {
  trip.schedule.start <= delivered and (picked_up else delivered) <= delivered
}

// Whether the moment is before delivery, and from the pickup or the trip's start on.
spec fn is_on_the_way(trip: Trip, picked_up: Moment?, delivered: Moment, moment: Moment) -> Bool {
  start = trip.schedule.start
  (start <= moment or (picked_up else start) <= moment) and moment < delivered
}

// Take any moment on the way. If nothing is joined, it's in a listed period unless it has a reading
// that was measured and within the range, and then it's in none.
pub proof fn every_moment_is_accounted_for(
  trip: Trip,
  allowed: AllowedRange,
  picked_up: Moment?,
  delivered: Moment,
  short_gap: JoiningGap,
  moment: Moment,
) {
  require can_be_listed(trip, picked_up, delivered)
  require is_on_the_way(trip, picked_up, delivered, moment), short_gap < trip.schedule.interval

  spec was_fine = was_fine_at(trip, allowed, moment)

  claim was_fine != any period in trip.periods_outside(allowed, delivered, picked_up: picked_up) {
    period.start <= moment < period.end
  }

  claim was_fine != any period in trip.periods_outside(allowed, delivered, short_gap, picked_up) {
    period.start <= moment < period.end
  }
}

// However long the gap, the list still shows what happened at each moment. A freeze is never listed
// as warmth or the other way round, and no period passes for unbroken if it wasn't.
pub proof fn joining_hides_nothing(
  trip: Trip,
  allowed: AllowedRange,
  picked_up: Moment?,
  delivered: Moment,
  gap: JoiningGap,
  moment: Moment,
) {
  require can_be_listed(trip, picked_up, delivered)
  require is_on_the_way(trip, picked_up, delivered, moment)

  spec was_fine = was_fine_at(trip, allowed, moment)

  claim was_fine or any period in trip.periods_outside(allowed, delivered, gap, picked_up) {
    period.start <= moment < period.end
  }

  claim every period in trip.periods_outside(allowed, delivered, gap, picked_up) {
    if period.start <= moment < period.end {
      match reading_at(trip, moment) {
        none => period.concern == :unrecorded
        some(:missed) => period.missed > 0
        some(:measured(now)) if now.temperature < allowed.low =>
          period.concern == :too_cold and period.worst is some(worst) and worst <= now.temperature
        some(:measured(now)) if now.temperature > allowed.high =>
          period.concern == :too_warm and period.worst is some(worst) and worst >= now.temperature
        some(:measured(_)) => period.within_range > 0
      }
    }
  }
}

// Nothing from the counter, or from before pickup, is blamed on the road: all of a period's
// readings were due on the side of each handover on which it starts.
pub proof fn no_period_spans_a_handover(
  trip: Trip,
  allowed: AllowedRange,
  picked_up: Moment?,
  delivered: Moment,
  gap: JoiningGap,
) {
  require can_be_listed(trip, picked_up, delivered)

  claim every period in trip.periods_outside(allowed, delivered, gap, picked_up) {
    every index in period.first..period.first + period.count {
      due = trip.schedule.time_of(index)
      (due < delivered) == (period.start < delivered)
        and if picked_up is some(pickup) { (due < pickup) == (period.start < pickup) }
    }
  }
}

// Two trips that differ only in the readings that were due from delivery on, or in how many of
// those there are, begin with the same periods, up to the last that starts before delivery.
pub proof fn later_readings_change_nothing(
  trip: Trip,
  other: Trip,
  allowed: AllowedRange,
  picked_up: Moment?,
  delivered: Moment,
  gap: JoiningGap,
) {
  require can_be_listed(trip, picked_up, delivered), other.schedule == trip.schedule
  require every index in 0..max(trip.readings.size, other.readings.size) {
    trip.schedule.time_of(index) >= delivered
      or trip.readings.get(index) == other.readings.get(index)
  }

  claim begins_alike(
    trip.periods_outside(allowed, delivered, gap, picked_up),
    other.periods_outside(allowed, delivered, gap, picked_up),
    delivered,
  )

  listing.lists_begin_alike(trip, other, allowed, picked_up, delivered, gap)
}

spec fn begins_alike(periods: [Period], others: [Period], until: Moment) -> Bool {
  every at, period in periods {
    period.start >= until or (at < others.size and others[at] == period)
  }
}
