// Laws about a logger whose power can go, and whose writes can fail, at any byte and any number of
// times.

part of proved

// Its methods are all that can happen to it, so their claims hold after any history.
//
// `saves` has the recorder as it was at the last finished save or resume, and then at each save
// that was interrupted since. It's empty until there has been one.
pub type Logger {
  recorder: Recorder,
  store: List<u8>,
  saves: List<Recorder>,
  older: ProofOnly<Recorder>,  // The store holds one of these two.
  newer: ProofOnly<Recorder>,
}
  claim @store.size == Recorder.store_size(@recorder.memory_size())
  claim if @saves.is_empty() {
    @recorder.saver.is_unsaved()
  } else {
    @recorder.is_saved_in(@store, @older, @newer)
      and @newer.follows(@older)
      and @older.follows(@saves[0])
      and (any save in @saves { save.has_trip_of(@older) })
      and (any save in @saves { save.has_trip_of(@newer) })
  }

// A new trip, over whatever the store held.
pub fn Logger.new(memory_size: MemorySize, schedule: Schedule, take store: List<u8>) -> Logger {
  require store.size == Recorder.store_size(memory_size)

  recorder = Recorder(memory_size, schedule)
  Logger { older: proof_only(recorder), newer: proof_only(recorder), recorder, store, saves: [] }
}

pub fn Logger.offer(edit self, reading: Reading, taken: Moment?) {
  claim @recorder.follows(old @recorder) and identical(@saves, old @saves)

  if taken is some(moment) {
    @recorder.record_at(reading, moment) catch _ {}
  } else {
    @recorder.record(reading) catch _ {}
  }
}

// A save that's interrupted after `cut` bytes, if it has more, and then leaves `left` in the next.
// Returns whether it finished.
pub fn Logger.save(edit self, cut: Size, left: u8) -> Bool {
  claim @recorder.has_trip_of(old @recorder)

  claim if not result and not (old @saves).is_empty() {
    identical(@saves, old @saves + [old @recorder])
  }

  // It writes at most 100 bytes, and four for each reading since the last finished save.
  spec saved = if (old @saves).is_empty() { 0 } else { old @saves[0].count }

  claim if cut >= 100 + 4 * (@recorder.count - saved) { result }

  // A save that finishes holds everything, and no other trip.
  claim if result { @saves.size == 1 and @saves[0].has_trip_of(@recorder) }
  claim if result { store_layout.holds_twice(@store, @recorder.snapshot()) }

  spec store = @store
  before = copy @recorder
  proof if not @saves.is_empty() { recording.later_snapshot_follows(before, @newer) }
  proof recording.codes_grow_slowly(before, @newer)
  is_finished = save_until(edit @recorder, edit @store, cut, left)
  if is_finished {
    proof saving.finished_save_is_held(
      before.saver,
      store,
      @store,
      @older.snapshot(),
      @newer.snapshot(),
      before.snapshot(),
    )
    @older = proof_only(before)
    @newer = proof_only(before)
    @saves = [before]
  } else if not @saves.is_empty() {
    proof saving.cut_is_safe(
      before.saver,
      store,
      @store,
      cut,
      @older.snapshot(),
      @newer.snapshot(),
      before.snapshot(),
    )
    spec reached_selector = cut >= before.plan().steps().selector
    @older = proof_only(if reached_selector { @newer } else { @older })
    @newer = proof_only(if reached_selector { before } else { @newer })
    @saves.push(copy before)
  }

  is_finished
}

// The power goes, and comes back.
pub fn Logger.resume(edit self) fails NoTrip | Damaged {
  spec saves = old @saves

  // It's never a refusal or a mixture, and the promise is the one that was saved.
  claim if not saves.is_empty() {
    succeeds and any save in saves { @recorder.has_trip_of(save) }
  }

  // No reading of the last finished save is lost, and none comes back that wasn't recorded.
  claim if not saves.is_empty() {
    saves[0].accepted.is_prefix_of(@recorder.accepted)
      and @recorder.accepted.is_prefix_of(old @recorder.accepted)
  }

  // Later cuts can't lose what it gave.
  claim if succeeds { @saves.size == 1 and @saves[0].has_trip_of(@recorder) }

  prove @saves.is_empty() or @older.is_held_by(@store) or @newer.is_held_by(@store)
  @recorder = Recorder.resume(@store)
  @older = proof_only(@recorder)
  @newer = proof_only(@recorder)
  @saves = [copy @recorder]
}

// A cut in a trip's first save gives the new trip, the store's earlier trip whole, or a refusal.
pub fn first_cut_gives_no_mixture(
  take recorder: Recorder,
  take store: List<u8>,
  cut: Size,
  left: u8,
) -> ProofOnly<Bool> {
  proved require recorder.saver.is_unsaved()
  require store.size == Recorder.store_size(recorder.memory_size())

  claim result

  spec before = recorder
  spec held = store
  earlier = Recorder.resume(store) catch _ { return proof_only(true) }
  if save_until(edit recorder, edit store, cut, left) { return proof_only(true) }
  proof saving.first_cut_is_safe(before.saver, held, store, cut, before.snapshot())
  prove saving.with_version(held) == held
  resumed = Recorder.resume(store) catch _ { return proof_only(true) }
  proof_only(resumed.has_trip_of(recorder) or resumed.has_trip_of(earlier))
}

// So do two, whether the second is another trip's or the same one's again. The earlier trip is the
// one that resuming gave before them, whatever else the store held.
pub fn two_first_cuts_give_no_mixture(
  take first: Recorder,
  take second: Recorder,
  take store: List<u8>,
  cuts: [Size; 2],
  left: [u8; 2],
) -> ProofOnly<Bool> {
  proved require first.saver.is_unsaved(), second.saver.is_unsaved()
  require store.size == Recorder.store_size(first.memory_size())
  require store.size == Recorder.store_size(second.memory_size())

  claim result

  earlier = Recorder.resume(store) catch _ { return proof_only(true) }
  if save_until(edit first, edit store, cuts[0], left[0]) { return proof_only(true) }
  proof saving.second_lock_holds(
    (old first).saver,
    old store,
    store,
    cuts[0],
    earlier.snapshot(),
    (old first).snapshot(),
  )

  spec between = store
  if save_until(edit second, edit store, cuts[1], left[1]) { return proof_only(true) }
  proof saving.first_cut_is_safe(
    (old second).saver,
    between,
    store,
    cuts[1],
    (old second).snapshot(),
  )
  resumed = Recorder.resume(store) catch _ { return proof_only(true) }
  proof_only(
    resumed.has_trip_of(first) or resumed.has_trip_of(second) or resumed.has_trip_of(earlier)
  )
}

// A recorder that has another's trip, as a resumed one does, packs to the same bytes.
pub proof fn same_trip_packs_the_same(resumed: Recorder, saved: Recorder) {
  require resumed.has_trip_of(saved)

  claim resumed.pack() == saved.pack()

  recording.same_trip_has_same_bytes(resumed, saved)
}

data Cut {}

// Runs the real `save` on a store that stops working after `cut` bytes.
fn save_until(edit recorder: Recorder, edit store: List<u8>, cut: Size, left: u8) -> Bool {
  require store.size == Recorder.store_size(recorder.memory_size())

  spec plan = (old recorder).plan()

  claim result == (cut >= plan.steps().count)
  claim if result {
    plan.has_written(old store, store, plan.steps().count) and recorder.saver == plan.after
  } else {
    plan.is_cut_at(old store, store, cut) and recorder.saver == plan.saver_during(cut)
  }

  claim recorder.has_trip_of(old recorder) and recorder.snapshot() == (old recorder).snapshot()

  // This isn't on `save`, where it would forbid a caller's own `write` to allocate.
  claim never allocates

  var written = 0
  recorder.save((at, byte) => {
    invariant 0 <= written <= cut and plan.has_written(old store, store, written)

    // The claim about the result shows that this never happens.
    if at >= store.size { fail Cut {} }
    if written == cut {
      store[at] = left
      fail Cut {}
    }

    store[at] = byte
    written += 1
  }) catch Cut {
    return false
  }

  true
}
