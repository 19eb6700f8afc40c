// The order in which a save writes a store, so that the power can go at any byte:
//
//   1. the new bytes of the body, which no mark covers yet
//   2. the mark that isn't selected
//   3. the selector, when both marks are whole, so that any value picks the old save or the new
//   4. the other mark, so that a changed selector can't bring the old save back
//
// A trip's first save can't know what the store holds, so it keeps readers out until it's done:
//
//   1. two locks, which are a cleared version and then a negative interval
//   2. the codes
//   3. both marks, and only then the selector, which could pick a stale mark of the earlier trip
//   4. the header, whose last byte undoes the second lock, and then the version
//
// One lock wouldn't do, since a cut in the next first save can undo it while writing it again.

part saving_proofs

import crc
import ./layout { Damaged }
import ./store_layout { Slot, Snapshot, mark_size }

type Stage =
  | unsaved  // No save of this trip has finished.
  | sure     // The store selects `slot`.
  | unsure   // Writing the selector failed, so it may select either mark. Both are whole.

// What a recorder knows of its store. The newest whole mark is in `slot`, and covers `codes_size`
// bytes of codes, with which the body's CRC-32 is `checksum`.
pub type Saver { stage: Stage, slot: Slot, pub readonly codes_size: Size, checksum: u32 }
  where stage != :unsaved or codes_size == 0

pub fn Saver.new() -> Saver {
  Saver { stage: :unsaved, slot: 0, codes_size: 0, checksum: 0 }
}

// Takes over a store from which `snapshot` was opened.
pub fn Saver.resume(store: [u8], snapshot: Snapshot) -> Saver {
  require store.size > store_layout.selector_at

  Saver {
    stage: :sure,
    slot: store_layout.slot_of(store[store_layout.selector_at]),
    codes_size: snapshot.codes.size,
    checksum: crc.crc32(crc.crc32(0, snapshot.header()), snapshot.codes),
  }
}

// The writes of one save, each of which is a step.
pub type Plan {
  before: Saver,
  pub readonly after: Saver,
  header: [u8; store_layout.header_size],
  codes: [u8],
  mark: [u8; mark_size],
} where before.codes_size <= codes.size
  claim @after.codes_size == @codes.size and @after.slot == 1 - @before.slot

// The snapshot's codes have to begin with those that were saved before.
pub fn Plan.new(before: Saver, snapshot: Snapshot) -> Plan {
  require before.codes_size <= snapshot.codes.size

  header = snapshot.header()
  earlier = if before.stage == :unsaved { crc.crc32(0, header) } else { before.checksum }
  checksum = crc.crc32(earlier, snapshot.codes[before.codes_size..])
  Plan {
    before,
    after: Saver { stage: :sure, slot: 1 - before.slot, codes_size: snapshot.codes.size, checksum },
    header,
    codes: snapshot.codes,
    mark: snapshot.mark(checksum),
  }
}

// Makes the writes in order, and leaves in `saver` what's then known of the store, even if one
// fails.
pub fn Plan.run<E>(self, edit saver: Saver, write: fn(Size, u8) fails E) {
  claim @before.codes_size <= saver.codes_size <= @codes.size

  for step in 0..@steps() {
    saver = @saver_during(step)
    (at, byte) = @write(step)
    write(at, byte)
  }

  saver = @after
}

fn Plan.is_first(self) -> Bool { @before.stage == :unsaved }

// The step at which each part begins. Before the codes come the locks, or a selector that was
// left unsure.
fn Plan.codes_step(self) -> Int {
  if @is_first() { 2 } else { Int(@before.stage == :unsure) }
}

fn Plan.mark_step(self) -> Int { @codes_step() + @codes.size - @before.codes_size }

fn Plan.other_mark_step(self) -> Int { @mark_step() + mark_size + Int(not @is_first()) }

pub fn Plan.selector_step(self) -> Int {
  @mark_step() + if @is_first() { 2 * mark_size } else { mark_size }
}

fn Plan.header_step(self) -> Int { @mark_step() + 2 * mark_size + 1 }

fn Plan.version_step(self) -> Int { @header_step() + store_layout.header_size }

pub fn Plan.steps(self) -> Int {
  if @is_first() { @version_step() + 1 } else { @header_step() }
}

// Where this step writes, and what.
pub fn Plan.write(self, step: Int) -> (Size, u8) {
  require 0 <= step < @steps()

  if step < @codes_step() {
    // Neither mark can be overwritten while it may be the selected one.
    if not @is_first() {
      (store_layout.selector_at, u8(@before.slot))
    } else if step == 0 {
      (store_layout.version_at, store_layout.version_lock)
    } else {
      (store_layout.interval_lock_at, store_layout.interval_lock)
    }
  } else if step < @mark_step() {
    index = @before.codes_size + step - @codes_step()
    (store_layout.codes_at + index, @codes[index])
  } else if step < @mark_step() + mark_size {
    index = step - @mark_step()
    (store_layout.mark_at(@after.slot) + index, @mark[index])
  } else if step == @selector_step() {
    (store_layout.selector_at, u8(@after.slot))
  } else if step < @header_step() {
    index = step - @other_mark_step()
    (store_layout.mark_at(@before.slot) + index, @mark[index])
  } else if step < @version_step() {
    index = step - @header_step()
    (store_layout.header_at + index, @header[index])
  } else {
    (store_layout.version_at, layout.version)
  }
}

// What's known of the store if the save stops at this step, whatever that leaves in its byte.
pub fn Plan.saver_during(self, step: Int) -> Saver {
  if @is_first() or step < @codes_step() {
    @before
  } else if step < @selector_step() {
    Saver { ..@before, stage: :sure }
  } else if step == @selector_step() {
    Saver { ..@after, stage: :unsure }
  } else {
    @after
  }
}
