// Terms for claims about a recorder's store, and the proof that its snapshot replays as its trip.

part of recorder

// Whether they have the same schedule, memory size, readings and promise.
internal spec fn Recorder.has_trip_of(self, other: Recorder) -> Bool {
  @schedule == other.schedule
    and @memory_size() == other.memory_size()
    and @accepted == other.accepted
    and @guaranteed_readings() == other.guaranteed_readings()
}

// Whether it's `earlier`, after any number of further readings.
internal spec fn Recorder.follows(self, earlier: Recorder) -> Bool {
  @schedule == earlier.schedule
    and @memory_size() == earlier.memory_size()
    and earlier.accepted.is_prefix_of(@accepted)
}

// Whether the store's selected mark stands for this recorder as it is now.
internal spec fn Recorder.is_held_by(self, store: [u8]) -> Bool {
  store_layout.holds(store, @snapshot())
}

// Whether it's right about its store, which holds it as it was at `newer`, or possibly at `older`.
internal spec fn Recorder.is_saved_in(self, store: [u8], older: Recorder, newer: Recorder) -> Bool {
  @follows(newer) and @saver.describes(store, older.snapshot(), newer.snapshot())
}

// Whether a memory of this size wasn't full before any of these readings.
spec fn had_room(readings: [Reading], memory_size: Int) -> Bool {
  if readings.size == 0 { return true }
  earlier = readings[..readings.size - 1]
  had_room(earlier, memory_size) and has_room(trace.state_after(earlier), memory_size)
}

spec fn has_room(state: trace.State, memory_size: Int) -> Bool {
  state.position + state.runs.bits_owed() + ending_bits + worst_bits
    <= 8 * (memory_size - layout.trailer_size)
}

proof fn each_had_room(readings: [Reading], memory_size: Int, done: Int) {
  require had_room(readings, memory_size), 0 <= done < readings.size

  claim has_room(trace.state_after(readings[..done]), memory_size)

  if done < readings.size - 1 {
    each_had_room(readings[..readings.size - 1], memory_size, done)
  }
}

// Whether a trip that fitted in this memory has these readings, and then so many repeats.
spec fn Recorder.repeats_in(self, trip: [Reading], count: Int) -> Bool {
  had_room(trip, @memory.size)
    and @accepted.is_prefix_of(trip)
    and @count + count <= trip.size
    and every index in @count..@count + count { trip[index] == @previous }
}

spec fn packed_size(readings: [Reading]) -> Int {
  state = trace.state_after(readings)
  (state.position + state.run_and(changes.end_of_trip).1 + 7) / 8 + layout.trailer_size
}

// Whether each pass of `replay` finds the next of these readings, and has room for them.
spec fn replays_as(snapshot: Snapshot, readings: [Reading]) -> Bool {
  opaque

  had_room(readings, snapshot.memory_size)
    and every done in 0..=readings.size { reads_on_at(snapshot, readings, done) }
}

spec fn reads_on_at(snapshot: Snapshot, readings: [Reading], done: Int) -> Bool {
  require 0 <= done <= readings.size

  state = trace.state_after(readings[..done])
  state.position < 8 * (layout.header_size + snapshot.codes.size + 1)
    and (state.runs.pending > 0
      or trace.reads_on(snapshot.load(state.position), readings, done, packed_size(readings)))
}

// What `replays_as` says to a recorder that has had some of the readings.
proof fn replay_can_go_on(recorder: Recorder, snapshot: Snapshot) {
  require recorder.memory.size == snapshot.memory_size

  claim every recorded: trace.Readings {
    if replays_as(snapshot, recorded) and recorder.accepted.is_prefix_of(recorded) {
      recorded[..recorder.count] == recorder.accepted
        and had_room(recorded, snapshot.memory_size)
        and reads_on_at(snapshot, recorded, recorder.count)
        and (recorder.count == recorded.size or recorder.guaranteed_readings() > 0)
    }
  } by {
    if recorder.count < recorded.size {
      each_had_room(recorded, snapshot.memory_size, recorder.count)
    }
  }
}

// The packed trip without its header and its trailer, which is what a snapshot's `load` reads.
spec fn Recorder.unsealed(self) -> [u8] {
  claim trace.has_trip(result, @accepted) and result.size <= @memory.size
  claim every at in 0..result.size { result[at] == @snapshot().packed_byte(at) } by {
    if at > @position / 8 { stream.clear_byte_is_zero(@memory, @position, at) }
  }

  (bits, width) = @ending()
  var image = copy @memory[..(@position + width).ceil_div(8) + layout.trailer_size]
  proof {
    stream.same_bytes_have_same_bits(image, @memory, 0, image.size)
    trace.run_and_code_split(0, trace.state_after(@accepted), changes.end_of_trip)
    prove stream.is_clear_from(image, @position)
  }

  stream.store(edit image, @position, bits)
  proof trace.readings_are_kept(@memory, image, @accepted)
  image
}

proof fn snapshot_replays(saved: Recorder) {
  claim replays_as(saved.snapshot(), saved.accepted)

  image = saved.unsealed()
  snapshot = saved.snapshot()
  prove every done in 0..=saved.count { reads_on_at(snapshot, saved.accepted, done) } by {
    trace.has_each_reading(image, saved.accepted, done)
    state = trace.state_after(saved.accepted[..done])
    if state.runs.pending == 0 { trace.reader_keeps_up(image, image, saved.accepted, done) }
  }
}

// Saves only add to the codes, because later readings never change a whole byte.
internal proof fn later_snapshot_follows(later: Recorder, earlier: Recorder) {
  require later.follows(earlier)

  claim later.snapshot().follows(earlier.snapshot())

  trace.has_each_reading(later.memory, later.accepted, earlier.count)
  trace.readings_fix_the_bits(later.memory, later.accepted, earlier.memory, earlier.accepted)
  prove every at in layout.header_size..earlier.position / 8 {
    later.memory[at] == earlier.memory[at]
  } by {
    stream.same_bits_make_same_byte(later.memory, earlier.memory, at)
  }
}

internal proof fn same_trip_has_same_bytes(a: Recorder, b: Recorder) {
  require a.schedule == b.schedule, a.memory_size() == b.memory_size(), a.accepted == b.accepted

  claim a.has_trip_of(b) and a.snapshot() == b.snapshot()
  claim a.pack() == b.pack()

  trace.readings_fix_the_bits(a.memory, a.accepted, b.memory, b.accepted)
  prove every at in layout.header_size..a.memory.size { a.memory[at] == b.memory[at] } by {
    stream.same_bits_make_same_byte(a.memory, b.memory, at)
  }
}

// A reading takes three and a half bytes at most, apart from what was set aside for ending runs.
internal proof fn codes_grow_slowly(later: Recorder, earlier: Recorder) {
  spec size = later.snapshot().codes.size

  claim size <= 4 * later.count
  claim if later.follows(earlier) {
    size - earlier.snapshot().codes.size <= 7 + 4 * (later.count - earlier.count)
  }

  each_reading_costs_little(later.accepted, 0)
  if later.follows(earlier) { each_reading_costs_little(later.accepted, earlier.count) }
}

proof fn each_reading_costs_little(readings: [Reading], done: Int) {
  require 0 <= done <= readings.size

  spec before = trace.state_after(readings[..done])
  spec after = trace.state_after(readings)

  claim after.position + after.runs.bits_owed()
    <= before.position + before.runs.bits_owed() + worst_bits * (readings.size - done)

  if done < readings.size {
    each_reading_costs_little(readings[..readings.size - 1], done)
  }
}
