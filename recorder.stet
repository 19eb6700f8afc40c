// The logger's side: codes readings into a memory of fixed size.

part resuming, resuming_proofs

import ./codec/changes { Predictor }
import ./codec/layout { Damaged }
import ./codec/runs { Runs }
import ./codec/saving { Plan, Saver }
import ./codec/store_layout { NoTrip, Snapshot }
import ./codec/stream
import ./codec/trace
import ./reading { Reading, Schedule }

// The most that one reading can take: a bit to end the run before it, and its plain values.
const worst_bits = 1 + changes.max_width

// Kept free so that the trip can always be ended: a bit for the last run, and the end's own code.
const ending_bits = 1 + changes.end_of_trip.width

// In bytes. The smallest holds a trip with no readings.
pub type MemorySize = Size where it >= layout.header_size + 1 + layout.trailer_size

pub data Full {}

Full is Shown {
  fn text(self) -> Text { "the trip memory is full" }
}

// The reading's due time is already recorded, or it was taken half an interval or more before the
// start.
pub data TooEarly {}

TooEarly is Shown {
  fn text(self) -> Text { "the reading was taken too early for the next due time" }
}

// The recorder was resumed, and can't know how long the power was off.
pub data NeedsMoment {}

NeedsMoment is Shown {
  fn text(self) -> Text { "after resuming, a reading needs its moment" }
}

pub type Recorder {
  pub readonly schedule: Schedule,
  pub readonly count: Int,                          // How many readings it has accepted.
  pub readonly accepted: ProofOnly<List<Reading>>,  // Only claims read it, so builds leave it out.
  pub readonly needs_moment: Bool,                  // From a resume until `record_at` succeeds.
  memory: List<u8>,
  position: Int,    // Of the next bit to write.
  spare_bits: Int,  // Those that are neither used nor set aside.
  previous: Reading,
  predictor: Predictor,
  runs: Runs,
  internal readonly saver: Saver,
}
  // Every bit of the memory is accounted for, and there's always room to end the trip.
  claim @position + @runs.bits_owed() + ending_bits + @spare_bits
    == 8 * (@memory.size - layout.trailer_size)
  claim @position >= 8 * layout.header_size and @spare_bits >= 0

  // A bit stands for only so many readings, so the count can't overflow.
  claim 0 <= @count <= runs.max_block * @position + @runs.pending

  // The store is never ahead of the memory.
  claim layout.header_size + @saver.codes_size <= @position / 8

  // The memory has the codes of the accepted readings, and nothing after them.
  claim @accepted.size == @count
  claim trace.has_readings(@memory, @accepted) and stream.is_clear_from(@memory, @position)
  claim trace.state_after(@accepted)
    == trace.State { position: @position, previous: @previous, predictor: @predictor, runs: @runs }

  // So a recorder of the same size would accept them again, and have the same memory.
  claim had_room(@accepted, @memory.size) and @memory[0] == 0

// Allocates the memory, so that recording doesn't have to.
pub fn Recorder.new(memory_size: MemorySize, schedule: Schedule) -> Recorder {
  claim result.memory_size() == memory_size and result.count == 0 and result.schedule == schedule
  claim result.accepted == [] and not result.needs_moment and result.saver.is_unsaved()

  // The promise isn't an empty one: after 22 bytes, there's a reading for every three and a half.
  claim result.guaranteed_readings() == (8 * (memory_size - 22) + 3) / 28

  predictor = Predictor()
  Recorder {
    schedule,
    count: 0,
    accepted: proof_only([]),
    needs_moment: false,
    memory: List.filled(memory_size, u8(0)),
    position: 8 * layout.header_size,
    spare_bits: 8 * (memory_size - layout.header_size - layout.trailer_size) - ending_bits,
    previous: :measured(predictor.latest),
    predictor,
    runs: Runs(),
    saver: Saver(),
  }
}

pub fn Recorder.memory_size(self) -> Size { @memory.size }

// How many more readings are sure to be accepted, whatever they are. Calm ones go much further.
pub fn Recorder.guaranteed_readings(self) -> Int { @spare_bits / worst_bits }

// The time that those readings cover, from when the next one is due.
pub fn Recorder.guaranteed_time(self) -> Duration {
  // It's exact, up to the longest Duration, which is about 36,000 years.
  claim result.micros() == min(@guaranteed_readings() * @schedule.interval.micros(), 1 << 60)

  @schedule.interval * @guaranteed_readings()
}

// Adds the reading that's due next, which has to be `:missed` if there wasn't one.
//
// Once nothing more can be guaranteed, it refuses every reading, even one that would squeeze in.
// Accepting that after refusing another would put it at the wrong time.
//
// After a resume, it fails with `NeedsMoment` until `record_at` has accepted a reading.
pub inline fn Recorder.record(edit self, reading: Reading) fails Full | NeedsMoment {
  spec was_full = (old self).guaranteed_readings() == 0

  claim (fails Full {}) == was_full
  claim (fails NeedsMoment {}) == (not was_full and old @needs_moment)
  claim if fails { identical(self, old self) } else { @count == old @count + 1 }
  claim if succeeds { @accepted == old @accepted + [reading] }
  claim 0 <= (old self).guaranteed_readings() - @guaranteed_readings() <= 1
  claim @memory_size() == (old self).memory_size() and @schedule == old @schedule
  claim @needs_moment == old @needs_moment
  claim never allocates

  if @needs_moment and @guaranteed_readings() > 0 { fail NeedsMoment {} }
  @add(reading)
}

// Adds a reading at the due time nearest to when it was taken, by the logger's own clock, after
// recording any due times that were skipped as missed.
//
// After `TooEarly`, nothing has changed and recording can go on. After `Full`, the missed readings
// that fitted stay.
pub fn Recorder.record_at(edit self, reading: Reading, taken: Moment) fails Full | TooEarly {
  spec before = old self
  spec was_full = before.guaranteed_readings() == 0

  // The reading is at its own due time, and those that were skipped are missed.
  claim if succeeds {
    @schedule.belongs_to(taken, @count - 1)
      and @accepted[@count - 1] == reading
      and @has_missed_since(before, @count - 1)
  }

  claim (fails TooEarly {}) == (not was_full and @schedule.belongs_before(taken, before.count))
  claim if was_full { fails Full {} }
  claim if was_full or fails TooEarly {} { identical(self, before) }

  // If the memory fills up on the way, it keeps missed readings, and only for due times that were
  // skipped.
  claim if fails Full {} {
    @guaranteed_readings() == 0
      and @has_missed_since(before, @count)
      and (was_full or not @schedule.belongs_before(taken, @count))
  }

  // A missed reading counts toward the promise like any other.
  claim 0 <= before.guaranteed_readings() - @guaranteed_readings() <= @count - before.count
  claim @memory_size() == before.memory_size() and @schedule == before.schedule
  claim @needs_moment == (before.needs_moment and fails)
  claim never allocates
  claim terminates

  if @guaranteed_readings() == 0 { fail Full {} }
  index = @schedule.index_of(taken)
  if index < @count { fail TooEarly {} }
  for _ in @count..index { @add(:missed) }
  @add(reading)
  @needs_moment = false
}

// Whether it has the readings that it had before, and then missed ones up to `end`.
spec fn Recorder.has_missed_since(self, before: Recorder, end: Int) -> Bool {
  before.accepted.is_prefix_of(@accepted)
    and before.count <= end <= @count
    and every index in before.count..end { @accepted[index] == :missed }
}

// Returns the trip so far, for `Trip.unpack`. It's never larger than the memory. This can be called
// at any time, and recording can go on afterward.
pub fn Recorder.pack(self) -> List<u8> {
  claim result.size <= @memory_size()
  claim trace.has_trip(result, @accepted) and layout.unseal(result) == @schedule

  // A recorder doesn't call itself full while it has much room left.
  claim if @guaranteed_readings() == 0 { result.size >= @memory_size() - 7 }

  (bits, width) = @ending()
  var image = copy @memory[..(@position + width).ceil_div(8) + layout.trailer_size]
  proof {
    stream.same_bytes_have_same_bits(image, @memory, 0, image.size)
    trace.run_and_code_split(0, trace.state_after(@accepted), changes.end_of_trip)
    prove stream.is_clear_from(image, @position)
  }

  stream.store(edit image, @position, bits)
  layout.seal(edit image, @schedule)
  proof trace.readings_are_kept(@memory, image, @accepted)
  image
}

// The bits that would end the trip now, and how many there are.
fn Recorder.ending(self) -> (u64, Int) {
  (run_bits, run_width) = @runs.ending(@predictor.latest.lid)
  (run_bits | (changes.end_of_trip.bits <<% run_width), run_width + changes.end_of_trip.width)
}

inline fn Recorder.add(edit self, reading: Reading) fails Full {
  claim fails == ((old self).guaranteed_readings() == 0)
  claim if fails { identical(self, old self) } else { @count == old @count + 1 }
  claim if succeeds {
    @accepted == old @accepted + [reading] and @previous == reading
  }

  claim 0 <= (old self).guaranteed_readings() - @guaranteed_readings() <= 1
  claim @memory.size == old @memory.size and @schedule == old @schedule
  claim @needs_moment == old @needs_moment and @saver == old @saver

  if @spare_bits < worst_bits { fail Full {} }
  if reading == @previous { @add_repeat() } else { @add_change(reading) }
}

inline fn Recorder.add_repeat(edit self) {
  proved require @spare_bits >= worst_bits

  owed = @runs.bits_owed()
  if @runs.repeat(@predictor.latest.lid) {
    // A full block is a 0, and the memory is all zeros from `position` on.
    @position += 1
    @spare_bits -= 1 + @runs.bits_owed() - owed
  }

  @accepted = proof_only(@accepted + [@previous])
  @count += 1
}

fn Recorder.add_change(edit self, reading: Reading) {
  proved require @spare_bits >= worst_bits, reading != @previous

  (run_bits, run_width) = @runs.finish(@predictor.latest.lid)
  change = @predictor.encode(reading)
  stream.store(edit @memory, @position, run_bits | (change.bits <<% run_width))
  @position += run_width + change.width
  @spare_bits -= 1 + change.width  // The rest of the run's ending was set aside earlier.
  @predictor.learn(reading)
  @previous = reading

  proof {
    state = trace.state_after(@accepted)
    changes.reads_back(0, state.predictor, reading)
    trace.run_and_code_split(0, state, change)
    trace.reading_is_added(old @memory, @memory, @accepted, reading)
  }

  @accepted = proof_only(@accepted + [reading])
  @count += 1
}
