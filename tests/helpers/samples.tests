// Moments and readings for the other tests to use.

import random
import ../../reading { Lid, Measurement, Reading, Schedule }

// A time of the day on which the tests' trips start. The minutes can be negative, or over 59.
pub fn at(hour: Int, minute: Int, second: Int = 0) -> Moment {
  Moment.from_seconds(1_800_000_000) + 1h * (hour - 8) + 1m * minute + 1s * second
}

pub fn every_minute() -> Schedule { Schedule { start: at(8, 0), interval: 1m } }

pub fn measured(temperature: i16, lid: Lid = :closed, jolt: u8 = 0) -> Reading {
  :measured(Measurement { temperature, lid, jolt })
}

// A reading with no temperature is missed.
pub fn with_temperatures(temperatures: [i16?]) -> List<Reading> {
  temperatures.map(given => if given is some(temperature) {
    measured(temperature)
  } else {
    :missed
  })
}

// Each of these is as far as it can be from the one before.
pub fn wild(index: Int) -> Reading {
  if index % 2 == 0 { measured(-0x8000, :open, 255) } else { measured(0x7fff, :closed, 0) }
}

// A generated list of readings would be nothing but shocks, so tests generate stretches. The first
// number in each is its length.
pub type Stretch =
  | steady(u8)
  | missed(u8)
  | noisy(u8, Spread, u32)
  | move_lid
  | jump_to(Measurement)

// The size of a noisy stretch's steps, in bits.
pub type Spread = Int where 0 <= it <= 16

pub type Stretches = List<Stretch> where it.size <= 24

pub fn readings_of(stretches: [Stretch]) -> List<Reading> {
  var readings = List<Reading>(), now = Measurement { temperature: 0 }
  for stretch in stretches {
    match stretch {
      :steady(length) => readings.grow_by(length, :measured(now))
      :missed(length) => readings.grow_by(length, :missed)
      :noisy(length, spread, seed) => {
        var rng = random.new(seed)
        for _ in 0..length {
          now.temperature = i16.wrap(Int(now.temperature) + step(edit rng, spread))
          now.jolt = u8.wrap(Int(now.jolt) + step(edit rng, spread / 2))
          readings.push(:measured(now))
        }
      }
      :move_lid => {
        now.lid = if now.lid == :open { :closed } else { :open }
        readings.push(:measured(now))
      }
      :jump_to(measurement) => {
        now = measurement
        readings.push(:measured(now))
      }
    }
  }

  readings
}

fn step(edit rng: random.Rng, spread: Int) -> Int { rng.below(1 << spread) - (1 << spread) / 2 }
