// Saves a recorder to a store that lasts without power, and resumes it from there.

part of recorder

// How many bytes a store needs for a memory of this size.
pub fn Recorder.store_size(memory_size: MemorySize) -> Int {
  claim memory_size <= result <= memory_size + 64

  store_layout.size_for(memory_size)
}

// Saves the trip so far, by calling `write(at, byte)` for each byte that has to go in the store.
// That mustn't return until the byte would last through a power cut. The save itself never
// allocates.
//
// If `write` fails, so does the save. Recording can go on, and the next save that finishes holds
// everything. Only what's new is written, so a recorder has to keep to one store.
pub fn Recorder.save<E>(edit self, write: fn(Size, u8) fails E) fails E {
  claim identical(self, Recorder { ..old self, saver: @saver })

  // The plan borrows all of the recorder, so the saver is changed in a copy.
  var saver = @saver
  @plan().run(edit saver, write) catch failure {
    @saver = saver
    fail failure
  }

  @saver = saver
}

// Takes just the `store_size` bytes of a store, and returns the recorder that was saved there. From
// then on, only that recorder may save to the store.
pub fn Recorder.resume(store: [u8]) -> Recorder fails NoTrip | Damaged {
  claim every saved: Recorder {
    if saved.is_held_by(store) { succeeds and result.has_trip_of(saved) }
  }

  // Even if the store was forged, it's as if this recorder had saved it.
  claim if succeeds {
    result.is_saved_in(store, result, result) and result.needs_moment
  }

  claim if store_layout.open(store) fails Damaged(_) { fails Damaged(_) }
  claim (fails NoTrip {})
    == (store.size > 0
      and ((every byte in store { byte == 0 }) or (every byte in store { byte == 255 })))
  claim terminates

  prove every saved: Recorder {
    if saved.is_held_by(store) {
      store_layout.open(store) == saved.snapshot() and replays_as(saved.snapshot(), saved.accepted)
    }
  } by {
    store_layout.opens_what_it_holds(store, saved.snapshot())
    snapshot_replays(saved)
  }

  snapshot = store_layout.open(store)
  var recorder = Recorder(snapshot.memory_size, snapshot.schedule)
  recorder.replay(snapshot) catch Full { fail Damaged.bad_codes }
  prove every saved: Recorder {
    if saved.is_held_by(store) {
      recorder.has_trip_of(saved) and recorder.snapshot() == snapshot
    }
  } by {
    same_trip_has_same_bytes(recorder, saved)
  }

  // Later saves add to these codes, so they have to be just the ones that a recorder writes.
  if recorder.snapshot() != snapshot { fail Damaged.bad_codes }
  proof store_layout.holds_what_it_opens(store, snapshot)
  recorder.saver = Saver.resume(store, snapshot)
  recorder.needs_moment = true
  recorder
}

internal fn Recorder.plan(self) -> Plan { Plan(@saver, @snapshot()) }

internal fn Recorder.snapshot(self) -> Snapshot {
  at = @position / 8
  Snapshot {
    memory_size: @memory.size,
    schedule: @schedule,
    codes: @memory[layout.header_size..at],
    ending: u32(@memory[at]) | u32.wrap(@ending().0 <<% (@position % 8)),
  }
}

// Records a snapshot's readings again. That rebuilds the statistics and the promise, so a forged
// store has no say in them. As it keeps in step with the codes, it can read them by its own state.
fn Recorder.replay(edit self, snapshot: Snapshot) fails Full | Damaged {
  proved require @count == 0, @memory.size == snapshot.memory_size

  claim every recorded: trace.Readings {
    if replays_as(snapshot, recorded) { succeeds and @accepted == recorded }
  }

  claim @memory.size == old @memory.size and @schedule == old @schedule

  // The code that ends the trip's last run begins in the byte after the whole ones.
  end = 8 * (layout.header_size + snapshot.codes.size + 1)
  var position = 8 * layout.header_size
  while position < end {
    invariant every recorded: trace.Readings {
      if replays_as(snapshot, recorded) {
        @accepted.is_prefix_of(recorded)
          and position == @position
          and @runs.pending == 0
          and position < end
      }
    }

    decreases end - position

    bits = snapshot.load(position)
    proof replay_can_go_on(self, snapshot)
    var run_coder = copy @runs
    repeats = run_coder.decode(bits, @predictor.latest.lid)
    spec next = @count + repeats.count
    @add_repeats(repeats.count)
    proof replay_can_go_on(self, snapshot)
    position += repeats.width
    prove every recorded: trace.Readings {
      if replays_as(snapshot, recorded) { next <= recorded.size and @accepted == recorded[..next] }
    }

    if not repeats.is_last { continue }

    (decoded, width) = @predictor.decode(bits >> repeats.width) else fail Damaged.bad_codes
    :reading(reading) = decoded else return
    @add(reading)
    position += width
    prove every recorded: trace.Readings {
      if replays_as(snapshot, recorded) {
        next < recorded.size and @accepted == recorded[..next + 1]
      }
    }

    proof replay_can_go_on(self, snapshot)
  }

  fail Damaged.bad_codes
}

fn Recorder.add_repeats(edit self, count: Size) fails Full {
  spec before = old self

  claim every recorded: trace.Readings {
    if before.repeats_in(recorded, count) {
      succeeds and @accepted == recorded[..before.count + count]
    }
  }

  claim if succeeds {
    @count == before.count + count and @predictor == before.predictor
  }

  claim @memory.size == before.memory.size and @schedule == before.schedule

  for done in 0..count {
    invariant @count == before.count + done and @previous == before.previous
    invariant every recorded: trace.Readings {
      if before.repeats_in(recorded, count) { @accepted == recorded[..@count] }
    }

    prove every recorded: trace.Readings {
      if before.repeats_in(recorded, count) { @guaranteed_readings() > 0 }
    } by {
      each_had_room(recorded, @memory.size, @count)
    }

    @add(@previous)
  }
}
