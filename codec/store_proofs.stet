// Proves that `open` gives a snapshot just when the store holds it, and sees damage.

part of store_layout

pub proof fn opens_what_it_holds(store: [u8], snapshot: Snapshot) {
  require holds(store, snapshot), store.size <= layout.max_list_size

  claim open(store) == snapshot

  at = mark_at(slot_of(store[selector_at]))
  end = codes_at + snapshot.codes.size
  prove store[at..at + mark_size] == snapshot.mark(snapshot.body_checksum())[..]
  prove store[codes_at..end] == snapshot.codes
}

pub proof fn holds_what_it_opens(store: [u8], snapshot: Snapshot) {
  require store.size <= layout.max_list_size, open(store) returns opened and opened == snapshot

  claim holds(store, snapshot)

  at = mark_at(slot_of(store[selector_at]))
  end = codes_at + snapshot.codes.size
  prove store[header_at..codes_at] == snapshot.header()[..]
  prove store[codes_at..end] == snapshot.codes
  body_checksum_splits(store, end)
  prove store[at..at + 16] == snapshot.mark(snapshot.body_checksum())[..16]
  prove store[at..at + mark_size] == snapshot.mark(snapshot.body_checksum())[..]
}

proof fn body_checksum_splits(store: [u8], end: Int) {
  require codes_at <= end <= store.size

  spec header = store[header_at..codes_at]

  claim crc.crc32_of(0, store[header_at..end])
    == crc.crc32_of(crc.crc32_of(0, header), store[codes_at..end])
}

// A changed byte is either refused or makes no difference. For the selector, that takes a finished
// save.
pub proof fn change_is_seen(store: [u8], snapshot: Snapshot, at: Int, byte: u8) {
  require holds(store, snapshot), store.size <= layout.max_list_size, 0 <= at < store.size
  require at != selector_at or holds_twice(store, snapshot)

  spec changed = store.with_item_at(at, byte)

  claim holds(changed, snapshot) or open(changed) fails Damaged(_)

  mark = mark_at(slot_of(store[selector_at]))
  end = codes_at + snapshot.codes.size
  prove store[mark..mark + mark_size] == snapshot.mark(snapshot.body_checksum())[..]
  prove store[header_at..codes_at] == snapshot.header()[..]
  prove store[codes_at..end] == snapshot.codes
  prove not is_blank(changed)
  if byte != store[at] {
    if mark <= at < mark + mark_size {
      layout.checksum_shows_change(store[mark..mark + mark_size], at - mark, byte)
    } else if header_at <= at < end {
      crc.crc32_shows_change(0, store[header_at..end], at - header_at, byte)
    }
  }
}

pub proof fn negative_interval_is_seen(store: [u8]) {
  require codes_at <= store.size <= layout.max_list_size
  require store[version_at] == layout.version, store[interval_lock_at] == interval_lock

  claim open(store) fails Damaged(_)
}

// Whatever is added to a store, or however little is left of it.
pub proof fn wrong_size_is_seen(store: [u8], snapshot: Snapshot, other: [u8]) {
  require holds(store, snapshot), other.size != store.size, other.size <= layout.max_list_size
  require other.is_prefix_of(store) or store.is_prefix_of(other)

  claim open(other) fails Damaged(_)
}
