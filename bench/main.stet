// Times filling four kilobytes with each kind of trip, unpacking it and listing its periods.

import coolbox { AllowedRange, Measurement, Reading, Recorder, Schedule, Trip }
import random
import extra/timing

const memory_size = 4096
const schedule = Schedule { start: Moment.epoch(), interval: 10s }

// How often a reading changes, and by how much at most.
table Kind | chance: F64 | step: Int {
  still    | 0.0         | 0
  calm     | 0.05        | 1
  busy     | 1.0         | 8
  wild     | 1.0         | 30_000
}

// As many readings as the memory takes.
fn full_trip(kind: Kind, seed: Int) -> List<Reading> {
  var rng = random.new(seed), recorder = Recorder(memory_size, schedule)
  var readings = List<Reading>(), now = Measurement { temperature: 75 }
  loop {
    if rng.chance(kind.chance) {
      now.temperature = i16(75 + rng.below(2 * kind.step + 1) - kind.step)
      now.jolt = u8(rng.below(min(kind.step, 256)))
    }

    recorder.record(:measured(now)) catch _ { return readings }
    readings.push(:measured(now))
  }
}

fn packed(readings: [Reading]) -> List<u8> {
  var recorder = Recorder(memory_size, schedule)
  for reading in readings { recorder.record(reading) }
  recorder.pack()
}

fn main() {
  allowed = AllowedRange { low: 20, high: 80 }
  for kind in Kind.all {
    // There are several trips, so that the processor can't learn their branches by heart.
    trips = List.filled_by(16, seed => Trip { schedule, readings: full_trip(kind, seed) })
    images = trips.map(trip => packed(trip.readings))
    for index, image in images {
      if Trip.unpack(image) != trips[index] { panic("a {kind} trip didn't come back") }
    }

    picks =
      timing.inputs_with_size(List.filled_by(16, i => i), "reading", i => trips[i].readings.size)
    report = timing.run((edit bench) => {
      bench.time("record", picks, i => packed(trips[i].readings))
      bench.time("unpack", picks, i => Trip.unpack(images[i]).readings.size)
      bench.time("periods", picks, i => trips[i].periods_outside(allowed, schedule.start).size)
    })

    Console.print("{kind}: {trips[0].readings.size.with_commas()} readings\n{report.text()}")
  }
}
