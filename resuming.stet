// Saves a recorder to a store that lasts without power, and resumes it from there.

part of recorder

// How many bytes a store needs for a memory of this size.
pub fn Recorder.store_size(memory_size: MemorySize) -> Int {
  claim memory_size <= result <= memory_size + 64

  store_layout.size_for(memory_size)
}

// Saves the trip so far, by calling `write(at, byte)` for each byte that has to go in the store.
// That mustn't return until the byte would last through a power cut.
//
// If `write` fails, so does the save. Recording can go on, and the next save that finishes holds
// everything. Only what's new is written, so a recorder has to keep to one store.
pub fn Recorder.save<E>(edit self, write: fn(Size, u8) fails E) fails E {
  claim never allocates

  // The result of `@snapshot()` would borrow the saver too.
  snapshot = Snapshot.of(@memory, @position, @ending().0, @schedule)
  @saver.save(snapshot, write)
}

// Takes just the `store_size` bytes of a store, and returns the recorder that was saved there. From
// then on, only that recorder may save to the store.
pub fn Recorder.resume(store: [u8]) -> Recorder fails NoTrip | Damaged {
  claim terminates

  snapshot = store_layout.open(store)
  var recorder = Recorder(snapshot.memory_size, snapshot.schedule)
  recorder.replay(snapshot) catch Full { fail Damaged.bad_codes }

  // Later saves add to these codes, so they have to be just the ones that a recorder writes.
  if recorder.snapshot() != snapshot { fail Damaged.bad_codes }
  recorder.saver = Saver.resume(store, snapshot)
  recorder.needs_moment = true
  recorder
}

fn Recorder.snapshot(self) -> Snapshot { Snapshot.of(@memory, @position, @ending().0, @schedule) }

// Records a snapshot's readings again. That rebuilds the statistics and the promise, so a forged
// store has no say in them. As it keeps in step with the codes, it can read them by its own state.
fn Recorder.replay(edit self, snapshot: Snapshot) fails Full | Damaged {
  // The code that ends the trip's last run begins in the byte after the whole ones.
  end = 8 * (layout.header_size + snapshot.codes.size + 1)
  var position = 8 * layout.header_size
  while position < end {
    decreases end - position

    bits = snapshot.load(position)
    var run_coder = copy @runs
    repeats = run_coder.decode(bits, @predictor.latest.lid)
    for _ in 0..repeats.count { @add(@previous) }
    position += repeats.width
    if not repeats.is_last { continue }

    (decoded, width) = @predictor.decode(bits >> repeats.width) else fail Damaged.bad_codes
    :reading(reading) = decoded else return
    @add(reading)
    position += width
  }

  fail Damaged.bad_codes
}
