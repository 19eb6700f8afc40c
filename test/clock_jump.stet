// Times the built library on a clock that jumps a hundred years, which fills the memory with missed
// readings. A logger can't wait long for that.

import coolbox { Full, Measurement, Reading, Recorder, Schedule }

fn main() -> u8 {
  start = Moment.from_seconds(1_800_000_000)
  reading = Reading.measured(Measurement { temperature: 45 })
  var recorder = Recorder(4096, Schedule { start, interval: 1m })
  recorder.record_at(reading, start)

  before = Clock.monotonic()
  recorder.record_at(reading, start + 24h * 36_524) catch Full {
    elapsed = Clock.monotonic() - before
    Console.print("refused as full after {elapsed}, with {recorder.count} readings")
    return if elapsed < 1s and recorder.count == 2_080_577 { 0 } else { 1 }
  }

  Console.print("the reading was accepted")
  1
}
