// The order in which a save writes a store, so that the power can go at any byte. `run_first` has
// the order for a trip's first save, and `run_later` has it for the others.

part saving_proofs

import crc
import ./layout { Damaged }
import ./store_layout { Slot, Snapshot, mark_size }

type Stage =
  | unsaved  // No save of this trip has finished.
  | sure     // The store selects `slot`.
  | unsure   // Writing the selector failed, so it may select either mark. Both are whole.

// What a recorder knows of its store. The newest whole mark is in `slot`, and covers `codes_size`
// bytes of codes, with which the body's CRC-32 is `checksum`.
pub type Saver { stage: Stage, slot: Slot, pub readonly codes_size: Size, checksum: u32 }
  where stage != :unsaved or codes_size == 0

pub fn Saver.new() -> Saver {
  Saver { stage: :unsaved, slot: 0, codes_size: 0, checksum: 0 }
}

// Takes over a store from which `snapshot` was opened.
pub fn Saver.resume(store: [u8], snapshot: Snapshot) -> Saver {
  require store.size > store_layout.selector_at

  Saver {
    stage: :sure,
    slot: store_layout.slot_of(store[store_layout.selector_at]),
    codes_size: snapshot.codes.size,
    checksum: crc.crc32(crc.crc32(0, snapshot.header()), snapshot.codes),
  }
}

// What one save has to write.
pub type Plan {
  before: Saver,
  pub readonly after: Saver,
  header: [u8; store_layout.header_size],
  codes: [u8],
  mark: [u8; mark_size],
} where before.codes_size <= codes.size
  claim @after.codes_size == @codes.size and @after.slot == 1 - @before.slot

  // So writing the header always undoes that lock.
  claim @header[store_layout.header_size - 1] != store_layout.interval_lock

// The snapshot's codes have to begin with those that were saved before.
pub fn Plan.new(before: Saver, snapshot: Snapshot) -> Plan {
  require before.codes_size <= snapshot.codes.size

  header = snapshot.header()
  earlier = if before.stage == :unsaved { crc.crc32(0, header) } else { before.checksum }
  checksum = crc.crc32(earlier, snapshot.codes[before.codes_size..])
  Plan {
    before,
    after: Saver { stage: :sure, slot: 1 - before.slot, codes_size: snapshot.codes.size, checksum },
    header,
    codes: snapshot.codes,
    mark: snapshot.mark(checksum),
  }
}

// Makes the writes in order, and leaves in `saver` what's then known of the store, even if one
// fails.
pub fn Plan.run<E>(self, edit saver: Saver, write: fn(Size, u8) fails E) fails E {
  claim @before.codes_size <= saver.codes_size <= @codes.size

  saver = @before
  if @before.stage == :unsaved {
    @run_first(edit saver, write)
  } else {
    @run_later(edit saver, write)
  }
}

// The functions below are inline, so that the guards in a caller's `write` can be proved.

// A trip's first save can't know what the store holds, so it keeps readers out until it's done.
inline fn Plan.run_first<E>(self, edit saver: Saver, write: fn(Size, u8) fails E) fails E {
  // One lock wouldn't do, since a cut in the next first save can undo it while writing it again.
  write(store_layout.version_at, store_layout.version_lock)
  write(store_layout.interval_lock_at, store_layout.interval_lock)
  write_all(store_layout.codes_at, @codes, write)

  // Both marks come before the selector, which could pick a stale mark of the earlier trip.
  write_all(store_layout.mark_at(@after.slot), @mark, write)
  write_all(store_layout.mark_at(@before.slot), @mark, write)
  write(store_layout.selector_at, u8(@after.slot))

  // The header's last byte undoes the interval's lock, and the version undoes the other.
  write_all(store_layout.header_at, @header, write)
  write(store_layout.version_at, layout.version)
  saver = @after
}

// A later save leaves the store readable after every write.
inline fn Plan.run_later<E>(self, edit saver: Saver, write: fn(Size, u8) fails E) fails E {
  // Neither mark can be overwritten while it may be the selected one.
  if @before.stage == :unsure {
    write(store_layout.selector_at, u8(@before.slot))
    saver = Saver { ..@before, stage: :sure }
  }

  // No reader looks at the new codes yet, or at the mark that isn't selected.
  write_all(store_layout.codes_at + @before.codes_size, @codes[@before.codes_size..], write)
  write_all(store_layout.mark_at(@after.slot), @mark, write)

  // Both marks are whole, so any value of the selector picks the old save or the new.
  saver = Saver { ..@after, stage: :unsure }
  write(store_layout.selector_at, u8(@after.slot))
  saver = @after

  // With the other mark the same, a changed selector can't bring the old save back.
  write_all(store_layout.mark_at(@before.slot), @mark, write)
}

inline fn write_all<E>(at: Size, bytes: [u8], write: fn(Size, u8) fails E) fails E {
  for index, byte in bytes { write(at + index, byte) }
}
