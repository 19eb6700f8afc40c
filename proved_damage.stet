// Laws about packed trips and stores that are changed, cut short or extended.

part of proved

// A packed trip is refused if any one of its bytes is changed.
pub fn changed_trip_is_refused(recorder: Recorder, at: Size, byte: u8) -> Bool {
  claim result

  var image = recorder.pack()
  if at >= image.size or image[at] == byte { return true }
  proof layout.checksum_shows_change(image, at, byte)
  image[at] = byte
  is_refused(image)
}

// A packed trip is refused if any of its end is lost, or if anything comes after it.
pub fn cut_or_extended_trip_is_refused(recorder: Recorder, image: [u8]) -> Bool {
  claim result

  packed = recorder.pack()
  is_cut = image.size < packed.size and packed.starts_with(image)
  is_extended = image.size > packed.size and image.starts_with(packed)
  if is_cut or is_extended { is_refused(image) } else { true }
}

fn is_refused(image: [u8]) -> Bool {
  _ = Trip.unpack(image) catch _ { return true }
  false
}

// The largest Size. No save has that many bytes, so one that's to be cut there always finishes.
const no_cut = 1 << 56

// After a finished save, one changed byte gives exactly that save's trip, or is refused as damage.
pub fn changed_store_gives_no_other_trip(
  take logger: Logger,
  at: Size,
  byte: u8,
) -> ProofOnly<Bool> {
  require at < logger.store.size

  claim succeeds and result

  if not logger.save(no_cut, 0) { return proof_only(false) }
  var store = copy logger.store
  proof store_layout.change_is_seen(store, logger.recorder.snapshot(), at, byte)
  store[at] = byte
  resumed = Recorder.resume(store) catch Damaged { return proof_only(true) }
  proof_only(resumed.has_trip_of(logger.recorder))
}

// If a store can be resumed from, it's refused as damaged once it's cut short or extended.
pub fn cut_or_extended_store_is_refused(store: [u8], other: [u8]) -> Bool {
  require other.size != store.size, store.starts_with(other) or other.starts_with(store)

  claim succeeds and result

  saved = Recorder.resume(store) catch _ { return true }
  proof store_layout.wrong_size_is_seen(store, saved.snapshot(), other)
  _ = Recorder.resume(other) catch Damaged { return true }
  false
}
