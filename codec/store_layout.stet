// How a trip is laid out in a store, such as an EEPROM. Numbers are little-endian.
//
//   1 byte     the format's version, which is 1, or 0 until a trip's first save has finished
//   1 byte     the selector, whose lowest bit says which of the two marks counts
//   20 bytes   mark 0
//   20 bytes   mark 1
//   24 bytes   the header: the memory's size, and then the start and the interval of layout.stet
//   the rest   the whole bytes of the codes, and then whatever the store held before
//
// The header and the codes are the body, which is only ever added to. All that changes from one
// save to the next is in a mark:
//
//   8 bytes    how many bytes of codes there are
//   4 bytes    the ending, which is what a packed trip has after those bytes, padded with zeros
//   4 bytes    the CRC-32 of the body
//   4 bytes    the CRC-32 of the mark's other bytes
//
// saving.stet says in what order they're written.

part store_proofs

import crc
import ../reading { Schedule }
import ./layout { Damaged }
import ./stream

pub const mark_size = 20
pub const header_size = 24

pub const version_at = 0
pub const selector_at = 1
pub const header_at = 2 + 2 * mark_size
pub const codes_at = header_at + header_size

// A trip's first save keeps readers out with two locks. The first stands in for the version. The
// second is in the header's last byte, which is the top one of the interval, and makes it negative.
pub const version_lock = 0
pub const interval_lock = 255
pub const interval_lock_at = codes_at - 1

// A memory always keeps this many bytes from its whole bytes of codes, as it has to end the trip.
const kept_free = layout.header_size + 1 + layout.trailer_size

// Which of the two marks.
pub type Slot = Int where 0 <= it <= 1

pub fn mark_at(slot: Slot) -> Int { 2 + slot * mark_size }

pub fn slot_of(selector: u8) -> Slot { Int(selector % 2) }

pub fn size_for(memory_size: Size) -> Int { codes_at + memory_size - kept_free }

// The store is blank.
pub data NoTrip {}

NoTrip is Shown {
  fn text(self) -> Text { "the store holds no trip" }
}

// What one save keeps of a recorder.
pub data Snapshot { memory_size: Size, schedule: Schedule, codes: [u8], ending: u32 }
  where codes.size + kept_free <= memory_size

// What `stream.load` would find at this position of the packed trip, up to the trip's end.
pub fn Snapshot.load(self, position: Int) -> u64 {
  require position >= 0

  var window = [u8(0); 8]
  for i in 0..8 { window[i] = @packed_byte(position / 8 + i) }

  stream.load(window, position % 8)
}

pub fn Snapshot.packed_byte(self, at: Int) -> u8 {
  require at >= 0

  index = at - layout.header_size
  if 0 <= index < @codes.size { return @codes[index] }
  if 0 <= index - @codes.size < 4 { @ending.le_bytes()[index - @codes.size] } else { 0 }
}

pub fn Snapshot.header(self) -> [u8; header_size] {
  claim result.load_le64(0) == u64(@memory_size) and layout.load_schedule(result, 8) == @schedule

  var header = [u8(0); header_size]
  header.store_le64(0, u64(@memory_size))
  layout.store_schedule(edit header, 8, @schedule)
  header
}

pub fn Snapshot.mark(self, body_checksum: u32) -> [u8; mark_size] {
  claim result.load_le64(0) == u64(@codes.size) and result.load_le32(8) == @ending
  claim result.load_le32(12) == body_checksum and layout.has_right_checksum(result)

  var mark = [u8(0); mark_size]
  mark.store_le64(0, u64(@codes.size))
  mark.store_le32(8, @ending)
  mark.store_le32(12, body_checksum)
  mark.store_le32(16, crc.crc32(0, mark[..16]))
  mark
}

// Checks everything but the codes, and returns what the selected mark stands for. The other mark is
// never a fallback, since it may be from an older save.
pub fn open(store: [u8]) -> Snapshot fails NoTrip | Damaged {
  claim (fails NoTrip {})
    == (store.size > 0
      and ((every byte in store { byte == 0 }) or (every byte in store { byte == 255 })))

  if is_blank(store) { fail NoTrip {} }
  if store.size < codes_at { fail Damaged.too_short }
  if store[version_at] == version_lock { fail Damaged.wrong_checksum }
  if store[version_at] != layout.version { fail Damaged.unknown_version(store[version_at]) }

  memory_size = store.size - codes_at + kept_free
  if store.load_le64(header_at) != u64(memory_size) { fail Damaged.wrong_checksum }

  // The mark is checked by itself first, since it says what the body's checksum covers.
  at = mark_at(slot_of(store[selector_at]))
  mark = store[at..at + mark_size]
  if mark.load_le32(16) != crc.crc32(0, mark[..16]) { fail Damaged.wrong_checksum }
  if mark.load_le64(0) > u64(store.size - codes_at) { fail Damaged.bad_codes }
  end = codes_at + Int(mark.load_le64(0))
  if mark.load_le32(12) != crc.crc32(0, store[header_at..end]) { fail Damaged.wrong_checksum }

  Snapshot {
    memory_size,
    schedule: layout.load_schedule(store, header_at + 8),
    codes: store[codes_at..end],
    ending: mark.load_le32(8),
  }
}

// A store with no bytes at all has been cut short.
fn is_blank(store: [u8]) -> Bool {
  store.size > 0 and (store.all(byte => byte == 0) or store.all(byte => byte == 255))
}

pub spec fn Snapshot.body_checksum(self) -> u32 { crc.crc32_of(crc.crc32_of(0, @header()), @codes) }

// Whether it's of the same trip as `earlier`, and has all of its codes.
pub spec fn Snapshot.follows(self, earlier: Snapshot) -> Bool {
  @memory_size == earlier.memory_size
    and @schedule == earlier.schedule
    and earlier.codes.is_prefix_of(@codes)
}

// Whether the store would give the snapshot if this slot were selected.
pub spec fn has_in_slot(store: [u8], slot: Slot, snapshot: Snapshot) -> Bool {
  store.size == size_for(snapshot.memory_size)
    and store[version_at] == layout.version
    and appears_at(store, snapshot.header(), header_at)
    and appears_at(store, snapshot.codes, codes_at)
    and appears_at(store, snapshot.mark(snapshot.body_checksum()), mark_at(slot))
}

pub spec fn holds(store: [u8], snapshot: Snapshot) -> Bool {
  store.size > selector_at and has_in_slot(store, slot_of(store[selector_at]), snapshot)
}

// As a finished save leaves it.
pub spec fn holds_twice(store: [u8], snapshot: Snapshot) -> Bool {
  has_in_slot(store, 0, snapshot) and has_in_slot(store, 1, snapshot)
}
