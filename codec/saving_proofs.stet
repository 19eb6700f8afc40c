// Proves what a store holds after a save, wherever that stops.

part of saving

pub spec fn Saver.is_unsaved(self) -> Bool { @stage == :unsaved }

// Whether the saver is right about the store. Its newest whole mark stands for `newer`. If the
// saver is unsure, the other mark stands for `older`.
pub spec fn Saver.describes(self, store: [u8], older: Snapshot, newer: Snapshot) -> Bool {
  @stage != :unsaved
    and store_layout.has_in_slot(store, @slot, newer)
    and @codes_size == newer.codes.size
    and @checksum == newer.body_checksum()
    and if @stage == :sure {
      store_layout.slot_of(store[store_layout.selector_at]) == @slot
    } else {
      store_layout.has_in_slot(store, 1 - @slot, older) and older.codes.size <= newer.codes.size
    }
}

// A save's writes are its steps, which count from 0. These are the steps at which the parts that
// every save has begin, and `count` is how many there are in all.
pub spec data Steps { codes: Int, mark: Int, other_mark: Int, selector: Int, count: Int }

pub spec fn Plan.steps(self) -> Steps {
  if @before.is_unsaved() { @first_steps() } else { @later_steps() }
}

spec fn Plan.first_steps(self) -> Steps {
  codes = 2  // After the locks.
  mark = codes + @codes.size
  other_mark = mark + mark_size
  selector = other_mark + mark_size
  header = selector + 1
  version = header + store_layout.header_size
  Steps { codes, mark, other_mark, selector, count: version + 1 }
}

spec fn Plan.later_steps(self) -> Steps {
  codes = Int(@before.stage == :unsure)  // After the selector, if that has to be made sure.
  mark = codes + @codes.size - @before.codes_size
  selector = mark + mark_size
  other_mark = selector + 1
  Steps { codes, mark, selector, other_mark, count: other_mark + mark_size }
}

// What the first `done` steps leave at a place, or none if they leave it alone.
pub spec fn Plan.written_at(self, at: Int, done: Int) -> u8? {
  steps = @steps()
  if at == store_layout.selector_at {
    if done > steps.selector { return u8(@after.slot) }
    return if @before.stage == :unsure and done > 0 { u8(@before.slot) } else { none }
  }

  in_mark = at - store_layout.mark_at(@after.slot)
  if 0 <= in_mark < mark_size and steps.mark + in_mark < done { return @mark[in_mark] }

  in_other = at - store_layout.mark_at(@before.slot)
  if 0 <= in_other < mark_size and steps.other_mark + in_other < done { return @mark[in_other] }

  in_codes = at - store_layout.codes_at
  is_new = @before.codes_size <= in_codes < @codes.size
  if is_new and steps.codes + in_codes - @before.codes_size < done { return @codes[in_codes] }

  if @before.is_unsaved() { @written_by_first_at(at, done) } else { none }
}

// The version and the header, which only a first save writes, and the lock in each.
spec fn Plan.written_by_first_at(self, at: Int, done: Int) -> u8? {
  steps = @first_steps()
  if at == store_layout.version_at and done > 0 {
    return if done < steps.count { store_layout.version_lock } else { layout.version }
  }

  in_header = at - store_layout.header_at
  if 0 <= in_header < @header.size and steps.selector + 1 + in_header < done {
    return @header[in_header]
  }

  if at == store_layout.interval_lock_at and done > 1 { store_layout.interval_lock } else { none }
}

pub spec fn Plan.has_written(self, before: [u8], after: [u8], done: Int) -> Bool {
  after.size == before.size
    and every at in 0..after.size { after[at] == (@written_at(at, done) else before[at]) }
}

// The earlier steps are written, the later ones aren't, and the byte that this one changes may hold
// any value.
pub spec fn Plan.is_cut_at(self, before: [u8], after: [u8], step: Int) -> Bool {
  0 <= step < @steps().count and after.size == before.size and every at in 0..after.size {
    @written_at(at, step + 1) != @written_at(at, step)
      or after[at] == (@written_at(at, step) else before[at])
  }
}

// What's known of the store if the save stops at this step, whatever that leaves in its byte.
pub spec fn Plan.saver_during(self, step: Int) -> Saver {
  steps = @steps()
  if @before.is_unsaved() or step < steps.codes {
    @before
  } else if step < steps.selector {
    Saver { ..@before, stage: :sure }
  } else if step == steps.selector {
    Saver { ..@after, stage: :unsure }
  } else {
    @after
  }
}

// A cut leaves the store as it was for a reader, or else with the new save whole.
pub proof fn cut_is_safe(
  saver: Saver,
  before: [u8],
  after: [u8],
  step: Int,
  older: Snapshot,
  newer: Snapshot,
  snapshot: Snapshot,
) {
  require saver.describes(before, older, newer), snapshot.follows(newer)

  spec plan = Plan(saver, snapshot)

  require plan.is_cut_at(before, after, step)

  claim if step < plan.steps().selector {
    plan.saver_during(step).describes(after, older, newer)
  } else {
    plan.saver_during(step).describes(after, newer, snapshot)
  }

  checksum_runs_on(saver, newer, snapshot)

  // The saved body isn't touched, the old mark lasts until the other mark is begun, and the new one
  // is whole from the selector on. Without these steps, the proof takes a long search.
  prove every at in store_layout.header_at..store_layout.codes_at + newer.codes.size {
    after[at] == before[at]
  }

  prove if step < plan.steps().other_mark { store_layout.has_in_slot(after, saver.slot, newer) }
  prove if step >= plan.steps().selector {
    store_layout.has_in_slot(after, 1 - saver.slot, snapshot)
  }
}

pub proof fn finished_save_is_held(
  saver: Saver,
  before: [u8],
  after: [u8],
  older: Snapshot,
  newer: Snapshot,
  snapshot: Snapshot,
) {
  require before.size == store_layout.size_for(snapshot.memory_size)
  require saver.is_unsaved() or (saver.describes(before, older, newer) and snapshot.follows(newer))

  spec plan = Plan(saver, snapshot)

  require plan.has_written(before, after, plan.steps().count)

  claim store_layout.holds_twice(after, snapshot)
    and plan.after.describes(after, snapshot, snapshot)

  if saver.is_unsaved() {
    prove snapshot.codes[0..] == snapshot.codes
  } else {
    checksum_runs_on(saver, newer, snapshot)
  }
}

// The store as a cut at the very start of a first save could leave it.
pub spec fn with_version(store: [u8]) -> [u8] {
  require store.size > store_layout.version_at

  store.with_item_at(store_layout.version_at, layout.version)
}

// Whatever the store held. One without the version is refused.
pub proof fn first_cut_is_safe(
  saver: Saver,
  before: [u8],
  after: [u8],
  step: Int,
  snapshot: Snapshot,
) {
  require saver.is_unsaved(), before.size == store_layout.size_for(snapshot.memory_size)
  require Plan(saver, snapshot).is_cut_at(before, after, step)

  claim after[store_layout.version_at] != layout.version
    or after == with_version(before)
    or store_layout.holds(after, snapshot)
}

// It's safe even if the next cut puts the version back.
pub proof fn second_lock_holds(
  saver: Saver,
  before: [u8],
  after: [u8],
  step: Int,
  earlier: Snapshot,
  snapshot: Snapshot,
) {
  require saver.is_unsaved(),
    store_layout.holds(before, earlier),
    before.size <= layout.max_list_size
  require before.size == store_layout.size_for(snapshot.memory_size)
  require Plan(saver, snapshot).is_cut_at(before, after, step)

  spec store = with_version(after)

  claim store_layout.open(store) fails Damaged(_)
    or store_layout.holds(store, earlier)
    or store_layout.holds(store, snapshot)

  // A cut as the lock is set or undone leaves a whole trip, with at most that byte changed.
  at = store_layout.interval_lock_at
  if step <= 1 {
    prove store == before.with_item_at(at, store[at])

    // The change is refused or harmless. It's to the earlier trip here, and to the new one below.
    store_layout.change_is_seen(before, earlier, at, store[at])
  } else if step >= Plan(saver, snapshot).steps().count - 2 {
    whole = store.with_item_at(at, snapshot.header()[store_layout.header_size - 1])
    prove store_layout.holds(whole, snapshot)
    store_layout.change_is_seen(whole, snapshot, at, store[at])
  } else {
    store_layout.negative_interval_is_seen(store)
  }
}

proof fn checksum_runs_on(saver: Saver, earlier: Snapshot, snapshot: Snapshot) {
  require not saver.is_unsaved(), snapshot.follows(earlier)
  require saver.codes_size == earlier.codes.size, saver.checksum == earlier.body_checksum()

  claim snapshot.header() == earlier.header()
  claim Plan(saver, snapshot).after.checksum == snapshot.body_checksum()

  added = snapshot.codes[earlier.codes.size..]

  // This is why the CRC of the earlier codes can be carried on over the new ones.
  crc.crc32_of_concatenation(crc.crc32_of(0, snapshot.header()), earlier.codes, added)
}
