// Laws about recording: what comes back, and the promise.

part of proved

// Whatever is offered to a recorder, its trip unpacks to the schedule and just the readings that it
// accepted, in order. That's so after any number of readings, and after the memory has filled up.
pub fn accepted_readings_come_back(
  memory_size: MemorySize,
  schedule: Schedule,
  offered: [Reading],
) -> Bool {
  claim succeeds and result

  var recorder = Recorder(memory_size, schedule), accepted = List<Reading>()
  for reading in offered {
    // The list that the recorder's claims are about is the one that its caller would keep.
    invariant recorder.accepted == accepted

    recorder.record(reading) catch _ { continue }
    accepted.push(reading)
  }

  Trip.unpack(recorder.pack()) == Trip { schedule, readings: accepted }
}

// A reading that's accepted with its moment comes back at a due time within half an interval of
// that moment. The due times that were skipped come back as missed, and the earlier readings as
// they were.
pub fn timed_reading_comes_back(
  take recorder: Recorder,
  reading: Reading,
  taken: Moment,
) -> ProofOnly<Bool> {
  // Over 64 TB, a memory could hold more readings than a Size can count.
  require recorder.memory_size() <= 1 << 46

  claim succeeds and result

  earlier = Trip.unpack(recorder.pack()).readings
  recorder.record_at(reading, taken) catch _ { return proof_only(true) }
  trip = Trip.unpack(recorder.pack())
  last = trip.readings.size - 1

  proof_only(
    last >= earlier.size
      and trip.readings[last] == reading
      and 2 * (trip.schedule.time_of(last) - taken).abs().micros()
        <= trip.schedule.interval.micros()
      and earlier.is_prefix_of(trip.readings)
      and every index in earlier.size..last { trip.readings[index] == :missed }
  )
}

// The promised readings are all accepted, whatever they are, and the trip still fits.
pub fn promise_is_kept(take recorder: Recorder, readings: [Reading]) -> Bool {
  require readings.size <= recorder.guaranteed_readings(), not recorder.needs_moment

  claim succeeds and result

  count = recorder.count
  memory_size = recorder.memory_size()
  for index, reading in readings {
    invariant recorder.guaranteed_readings() >= readings.size - index

    recorder.record(reading)
  }

  recorder.count == count + readings.size and recorder.pack().size <= memory_size
}

// So they are after a resume, if the first has its moment. Skipped due times count as readings.
pub fn promise_is_kept_from_a_moment(
  take recorder: Recorder,
  first: Reading,
  taken: Moment,
  skipped: Size,
  later: [Reading],
) -> Bool {
  proved require recorder.schedule.belongs_to(taken, recorder.count + skipped)
  require skipped + 1 + later.size <= recorder.guaranteed_readings()

  claim succeeds and result

  recorder.record_at(first, taken)
  promise_is_kept(recorder, later)
}

// The memory never fills up before the promised time has passed: a reading that falls due within
// that time is accepted, whatever came before it.
pub fn promised_time_is_kept(take recorder: Recorder, readings: [Reading]) -> Bool {
  require not recorder.needs_moment

  claim succeeds and result

  schedule = recorder.schedule
  deadline = schedule.time_of(recorder.count) + recorder.guaranteed_time()
  spec limit = recorder.count + recorder.guaranteed_readings()
  for reading in readings {
    invariant recorder.count + recorder.guaranteed_readings() >= limit

    if schedule.time_of(recorder.count) >= deadline { break }
    recorder.record(reading)
  }

  true
}

// Nor does it fill up early because of a pause: a reading that belongs to a due time within the
// promised time is accepted, however many were skipped.
pub fn promised_time_is_kept_after_a_pause(
  take recorder: Recorder,
  reading: Reading,
  taken: Moment,
  index: Size,
) -> Bool {
  proved require recorder.schedule.belongs_to(taken, index), index >= recorder.count
  require recorder.schedule.time_of(index)
    < recorder.schedule.time_of(recorder.count) + recorder.guaranteed_time()

  claim succeeds and result

  recorder.record_at(reading, taken)
  recorder.count == index + 1
}

// No reading is accepted after one was refused as full, so the trip has no hidden hole that would
// put later readings at the wrong times. What was recorded is packed just as before.
pub fn full_stays_full(take recorder: Recorder, refused: Reading, later: [Reading]) -> Bool {
  claim result

  before = copy recorder
  recorder.record(refused) catch _ {
    for reading in later {
      recorder.record(reading) catch _ { continue }
      return false
    }

    return recorder.pack() == before.pack()
  }

  true
}
