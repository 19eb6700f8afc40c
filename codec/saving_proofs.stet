// Proves what a store holds after a save, wherever that stops.

part of saving

pub spec fn Saver.is_unsaved(self) -> Bool { @stage == :unsaved }

// Whether the saver is right about the store. Its newest whole mark stands for `newer`. If the
// saver is unsure, the other mark stands for `older`.
pub spec fn Saver.describes(self, store: [u8], older: Snapshot, newer: Snapshot) -> Bool {
  @stage != :unsaved
    and store_layout.has_in_slot(store, @slot, newer)
    and @codes_size == newer.codes.size
    and @checksum == newer.body_checksum()
    and if @stage == :sure {
      store_layout.slot_of(store[store_layout.selector_at]) == @slot
    } else {
      store_layout.has_in_slot(store, 1 - @slot, older) and older.codes.size <= newer.codes.size
    }
}

// What this many steps put at a place, or none if they leave it alone.
pub spec fn Plan.written_at(self, at: Int, steps: Int) -> u8? {
  if at == store_layout.version_at {
    if not @is_first() or steps == 0 { return none }
    return if steps > @version_step() { layout.version } else { store_layout.version_lock }
  }

  if at == store_layout.selector_at {
    if steps > @selector_step() { return u8(@after.slot) }
    return if @before.stage == :unsure and steps > 0 { u8(@before.slot) } else { none }
  }

  in_first = at - store_layout.mark_at(@after.slot)
  if 0 <= in_first < mark_size and @mark_step() + in_first < steps { return @mark[in_first] }

  in_second = at - store_layout.mark_at(@before.slot)
  if 0 <= in_second < mark_size and @other_mark_step() + in_second < steps {
    return @mark[in_second]
  }

  in_header = at - store_layout.header_at
  if @is_first() and 0 <= in_header < @header.size and @header_step() + in_header < steps {
    return @header[in_header]
  }

  if at == store_layout.interval_lock_at and @is_first() and steps > 1 {
    return store_layout.interval_lock
  }

  in_codes = at - store_layout.codes_at
  is_new = @before.codes_size <= in_codes < @codes.size
  if is_new and @codes_step() + in_codes - @before.codes_size < steps {
    @codes[in_codes]
  } else {
    none
  }
}

pub spec fn Plan.has_written(self, before: [u8], after: [u8], steps: Int) -> Bool {
  after.size == before.size
    and every at in 0..after.size { after[at] == (@written_at(at, steps) else before[at]) }
}

// The earlier steps are written, the later ones aren't, and this one's byte may hold any value.
pub spec fn Plan.is_cut_at(self, before: [u8], after: [u8], step: Int) -> Bool {
  0 <= step < @steps() and after.size == before.size and every at in 0..after.size {
    at == @write(step).0 or after[at] == (@written_at(at, step) else before[at])
  }
}

pub proof fn step_is_written(plan: Plan, before: [u8], store: [u8], step: Int) {
  require 0 <= step < plan.steps(), plan.has_written(before, store, step)
  require store.size >= store_layout.codes_at + plan.after.codes_size

  spec write = plan.write(step)

  claim write.0 < store.size
  claim plan.has_written(before, store.with_item_at(write.0, write.1), step + 1)
}

// A cut leaves the store as it was for a reader, or else with the new save whole.
pub proof fn cut_is_safe(
  saver: Saver,
  before: [u8],
  after: [u8],
  step: Int,
  older: Snapshot,
  newer: Snapshot,
  snapshot: Snapshot,
) {
  require saver.describes(before, older, newer), snapshot.follows(newer)

  spec plan = Plan(saver, snapshot)

  require plan.is_cut_at(before, after, step)

  claim if step < plan.selector_step() {
    plan.saver_during(step).describes(after, older, newer)
  } else {
    plan.saver_during(step).describes(after, newer, snapshot)
  }

  checksum_runs_on(saver, newer, snapshot)
}

pub proof fn finished_save_is_held(
  saver: Saver,
  before: [u8],
  after: [u8],
  older: Snapshot,
  newer: Snapshot,
  snapshot: Snapshot,
) {
  require before.size == store_layout.size_for(snapshot.memory_size)
  require saver.is_unsaved() or (saver.describes(before, older, newer) and snapshot.follows(newer))

  spec plan = Plan(saver, snapshot)

  require plan.has_written(before, after, plan.steps())

  claim store_layout.holds_twice(after, snapshot)
    and plan.after.describes(after, snapshot, snapshot)

  if saver.is_unsaved() {
    prove snapshot.codes[0..] == snapshot.codes
  } else {
    checksum_runs_on(saver, newer, snapshot)
  }
}

// The store as a cut at the very start of a first save could leave it.
pub spec fn with_version(store: [u8]) -> [u8] {
  require store.size > store_layout.version_at

  store.with_item_at(store_layout.version_at, layout.version)
}

// Whatever the store held. One without the version is refused.
pub proof fn first_cut_is_safe(
  saver: Saver,
  before: [u8],
  after: [u8],
  step: Int,
  snapshot: Snapshot,
) {
  require saver.is_unsaved(), before.size == store_layout.size_for(snapshot.memory_size)
  require Plan(saver, snapshot).is_cut_at(before, after, step)

  claim after[store_layout.version_at] != layout.version
    or after == with_version(before)
    or store_layout.holds(after, snapshot)
}

// It's safe even if the next cut puts the version back.
pub proof fn second_lock_holds(
  saver: Saver,
  before: [u8],
  after: [u8],
  step: Int,
  earlier: Snapshot,
  snapshot: Snapshot,
) {
  require saver.is_unsaved(), store_layout.holds(before, earlier), before.size <= 1 << 48
  require before.size == store_layout.size_for(snapshot.memory_size)
  require Plan(saver, snapshot).is_cut_at(before, after, step)

  spec store = with_version(after)

  claim store_layout.open(store) fails Damaged(_)
    or store_layout.holds(store, earlier)
    or store_layout.holds(store, snapshot)

  // A cut as the lock is set or undone leaves a whole trip, with at most that byte changed.
  at = store_layout.interval_lock_at
  if step <= 1 {
    // That's the earlier trip here, and the new one below.
    prove store == before.with_item_at(at, store[at])
    store_layout.change_is_seen(before, earlier, at, store[at])
  } else if step >= Plan(saver, snapshot).version_step() - 1 {
    whole = store.with_item_at(at, snapshot.header()[store_layout.header_size - 1])
    prove store_layout.holds(whole, snapshot)
    store_layout.change_is_seen(whole, snapshot, at, store[at])
  } else {
    store_layout.negative_interval_is_seen(store)
  }
}

proof fn checksum_runs_on(saver: Saver, earlier: Snapshot, snapshot: Snapshot) {
  require not saver.is_unsaved(), snapshot.follows(earlier)
  require saver.codes_size == earlier.codes.size, saver.checksum == earlier.body_checksum()

  claim snapshot.header() == earlier.header()
  claim Plan(saver, snapshot).after.checksum == snapshot.body_checksum()

  // The CRC of the earlier codes is carried on over the new ones.
  added = snapshot.codes[earlier.codes.size..]
  crc.crc32_of_concatenation(crc.crc32_of(0, snapshot.header()), earlier.codes, added)
}
