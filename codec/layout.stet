// How a trip is laid out in memory. Numbers are little-endian.
//
//   1 byte     the format's version, which is 1
//   any size   the codes, lowest bit first, and padded with zeros to a whole byte
//   8 bytes    the start, in microseconds since 1970 (UTC), signed
//   8 bytes    the interval, in microseconds
//   4 bytes    the CRC-32 of all the bytes before it
//
// The codes are a run (runs.stet) and a change (changes.stet) in turn, up to the change that ends
// the trip. A run uses the lid of the latest measurement. Before the first, the logger is taken to
// have measured 0 °C with the lid closed and no jolt.

import crc
import ../reading { Schedule }

pub const version = 1

pub const header_size = 1

// The codes are stored and loaded eight bytes at a time, which is safe at their end because the
// trailer comes after them.
pub const trailer_size = 20

// The most bytes that a list can have, which a proof has to show before it loads from them.
pub const max_list_size = 1 << 48

// Why a trip was refused. One with `too_many_readings` may be sound, but is over the caller's
// limit.
pub type Damaged =
  | too_short
  | unknown_version(u8)
  | wrong_checksum
  | bad_schedule
  | bad_codes
  | too_many_readings(Size)

Damaged is Shown {
  fn text(self) -> Text {
    match self {
      :too_short => "there are too few bytes for a trip"
      :unknown_version(number) => "the trip's format is version {number}, and not {version}"
      :wrong_checksum => "the trip's checksum is wrong, so it's damaged or incomplete"
      :bad_schedule => "the trip has an impossible start or interval"
      :bad_codes => "the trip's readings aren't properly coded"
      :too_many_readings(limit) => "the trip has more readings than max_readings, which is {limit}"
    }
  }
}

// Writes the header and the trailer around codes that are already in place.
pub fn seal(edit image: [u8], schedule: Schedule) {
  require image.size >= header_size + trailer_size

  claim if image.size > header_size + trailer_size { unseal(image) == schedule }
  claim every i in header_size..image.size - trailer_size { image[i] == (old image)[i] }

  at = image.size - trailer_size
  image[0] = version
  store_schedule(edit image, at, schedule)
  image.store_le32(at + 16, crc.crc32(0, image[..at + 16]))
}

// Checks everything but the codes, and returns the schedule.
pub fn unseal(image: [u8]) -> Schedule fails Damaged {
  claim if succeeds { has_right_checksum(image) }

  if image.size <= header_size + trailer_size { fail :too_short }
  if image[0] != version { fail :unknown_version(image[0]) }
  at = image.size - trailer_size
  if image.load_le32(at + 16) != crc.crc32(0, image[..at + 16]) { fail :wrong_checksum }
  load_schedule(image, at)
}

pub fn store_schedule(edit bytes: [u8], at: Int, schedule: Schedule) {
  require 0 <= at <= bytes.size - 16

  bytes.store_le64(at, u64.wrap(schedule.start.micros()))
  bytes.store_le64(at + 8, u64(schedule.interval.micros()))
}

pub fn load_schedule(bytes: [u8], at: Int) -> Schedule fails Damaged {
  require 0 <= at <= bytes.size - 16

  start = Moment.checked_from_micros(Int.wrap(bytes.load_le64(at))) else fail :bad_schedule
  interval = Duration.checked_from_micros(Int.wrap(bytes.load_le64(at + 8))) else fail :bad_schedule
  if interval <= 0s { fail :bad_schedule }
  Schedule { start, interval }
}

// Whether the last four bytes are the CRC-32 of all the others.
pub spec fn has_right_checksum(image: [u8]) -> Bool {
  at = image.size - 4
  at >= 0 and image.load_le32(at) == crc.crc32_of(0, image[..at])
}

pub proof fn checksum_shows_change(image: [u8], at: Int, byte: u8) {
  require has_right_checksum(image), 0 <= at < image.size, byte != image[at]

  spec changed = image.with_item_at(at, byte)

  claim not has_right_checksum(changed)

  end = image.size - 4
  if at < end { crc.crc32_shows_change(0, image[..end], at, byte) }
}
