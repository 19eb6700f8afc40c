// The code for a run, which is the repeats of a reading up to the next change.
//
// Repeats are counted in blocks of 2^k. A full block is written as a 0, and raises k by one. The
// end of the run is written as a 1, and then k bits that count the repeats left over, and lowers k
// by one. So a busy stretch spends one bit on each run, and a quiet one as little as a bit on 64
// readings. Each state of the lid has its own k.

import ../reading { Lid }
import ./words

pub const max_exponent = 6
pub const max_block = 1 << max_exponent

type Exponent = Int where 0 <= it <= max_exponent

// `pending` counts the repeats that haven't been written yet.
pub type Runs { by_lid: [Exponent; 2], pub readonly pending: Int } where 0 <= pending < max_block

pub fn Runs.new() -> Runs { Runs { by_lid: [0, 0], pending: 0 } }

// Counts a repeat. Returns true if that fills a block, for which the caller has to write a 0.
pub fn Runs.repeat(edit self, lid: Lid) -> Bool {
  if @pending + 1 < 1 << @by_lid[Int(lid)] {
    @pending += 1
    return false
  }

  @pending = 0
  @raise(lid)
  true
}

// The bits that would end the run now, and how many there are.
pub fn Runs.ending(self, lid: Lid) -> (u64, Int) {
  ((u64(@pending) << 1) | 1, 1 + @by_lid[Int(lid)])
}

// Ends the run, and returns its ending for the caller to write.
pub fn Runs.finish(edit self, lid: Lid) -> (u64, Int) {
  code = @ending(lid)
  @pending = 0
  @lower(lid)
  code
}

// What the reader learns from a block, or from the end of a run.
pub data Repeats { count: Int, width: Int, is_last: Bool }
  where 0 <= count <= max_block and 1 <= width <= 1 + max_exponent

// Reads the code that starts at the lowest bit of `bits`.
pub fn Runs.decode(edit self, bits: u64, lid: Lid) -> Repeats {
  exponent = @by_lid[Int(lid)]
  if bits & 1 == 0 {
    @raise(lid)
    return Repeats { count: 1 << exponent, width: 1, is_last: false }
  }

  @lower(lid)
  Repeats { count: Int((bits >> 1) % (u64(1) << exponent)), width: 1 + exponent, is_last: true }
}

// The most that the ends of runs can take beyond one bit each, until another block is filled. The
// next end takes k extra bits, the one after it k - 1, and so on. A writer that sets this much
// aside can count each end as a single bit.
pub fn Runs.bits_owed(self) -> Int { sum_up_to(@by_lid[0]) + sum_up_to(@by_lid[1]) }

fn sum_up_to(exponent: Exponent) -> Int { exponent * (exponent + 1) / 2 }

fn Runs.raise(edit self, lid: Lid) {
  if @by_lid[Int(lid)] < max_exponent { @by_lid[Int(lid)] += 1 }
}

fn Runs.lower(edit self, lid: Lid) {
  if @by_lid[Int(lid)] > 0 { @by_lid[Int(lid)] -= 1 }
}

pub spec fn Runs.block_size(self, lid: Lid) -> Int { 1 << @by_lid[Int(lid)] }

// All that a reader knows of a writer's state, since the pending repeats haven't been written.
pub spec fn Runs.without_pending(self) -> Runs { Runs { ..self, pending: 0 } }

// What `decode` would return.
pub spec fn Runs.peek(self, word: u64, lid: Lid) -> Repeats {
  var reader = self
  reader.decode(word, lid)
}

// The end of a run reads back, whatever follows it.
pub proof fn ending_reads_back(word: u64, writer: Runs, lid: Lid) {
  spec ending = writer.ending(lid)

  require writer.pending < writer.block_size(lid), words.starts_with(word, ending.0, ending.1)

  claim writer.without_pending().peek(word, lid)
    == Repeats { count: writer.pending, width: ending.1, is_last: true }
}
