// A slow, plain version of the format, which writes one bit at a time and calls none of the codec.
// A round trip would still pass if the recorder and the unpacker shared a mistake, and this
// wouldn't.

import crc
import ../reading { Lid, Measurement, Reading, Schedule }
import ../recorder { Recorder }
import ../trip { Trip }
import ./helpers/samples { Stretch, Stretches, every_minute, readings_of }

// Bits are kept as text, in the order that they're written.
fn binary(number: Int, width: Int) -> Text {
  var bits = ""
  for place in 0..width { bits.add("{number.floor_div(2.pow(place)).floor_mod(2)}") }
  bits
}

fn folded(difference: Int) -> Int { 2 * difference.abs() - Int(difference < 0) }

fn parameter(total: Int) -> Int {
  var k = 0
  while 8 * 2.pow(k) <= total { k += 1 }
  k
}

fn rice(difference: Int, total: Int) -> Text {
  k = parameter(total)
  "0".repeat(folded(difference) / 2.pow(k)) + "1" + binary(folded(difference), k)
}

fn next_total(total: Int, difference: Int) -> Int {
  total - total / 4 + min(folded(difference), 8 * 2.pow(parameter(total)))
}

data LidState { temperature_total: Int = 0, jolt_total: Int = 0, run_exponent: Int = 0 }

fn run(length: Int, edit state: LidState) -> Text {
  var bits = "", left = length
  while left >= 2.pow(state.run_exponent) {
    bits.add("0")
    left -= 2.pow(state.run_exponent)
    state.run_exponent = min(state.run_exponent + 1, 6)
  }

  bits.add("1" + binary(left, state.run_exponent))
  state.run_exponent = max(state.run_exponent - 1, 0)
  bits
}

fn change(before: Measurement, now: Measurement, edit state: LidState) -> Text {
  warmer = Int(now.temperature) - Int(before.temperature)
  harder = Int(now.jolt) - Int(before.jolt)
  prefix = if now.lid == before.lid { "1" } else { "001" }
  coded = prefix + rice(warmer, state.temperature_total) + rice(harder, state.jolt_total)
  plain = "01" + binary(now.temperature, 16) + binary(now.jolt, 8) + "{Int(now.lid == :open)}"
  state.temperature_total = next_total(state.temperature_total, warmer)
  state.jolt_total = next_total(state.jolt_total, harder)
  if coded.size < plain.size { coded } else { plain }
}

fn codes(readings: [Reading]) -> Text {
  var bits = "", states = Map<Lid, LidState>(), repeats = 0
  var latest = Measurement { temperature: 0, lid: :closed, jolt: 0 }
  var previous = Reading.measured(latest)
  for reading in readings {
    if reading == previous {
      repeats += 1
      continue
    }

    bits.add(run(repeats, edit states.get_or_insert(latest.lid, LidState {})))
    match reading {
      :missed => bits.add("0001")
      :measured(now) => {
        bits.add(change(latest, now, edit states.get_or_insert(now.lid, LidState {})))
        latest = now
      }
    }

    repeats = 0
    previous = reading
  }

  bits + run(repeats, edit states.get_or_insert(latest.lid, LidState {})) + "0000"
}

fn plain_pack(readings: [Reading], schedule: Schedule) -> List<u8> {
  var image: List<u8> = [1]
  for at, bit in codes(readings).bytes {
    if at % 8 == 0 { image.push(0) }
    if bit == '1' { image[1 + at / 8] += u8(2.pow(at % 8)) }
  }

  image.put_le64(u64.wrap(schedule.start.micros()))
  image.put_le64(u64(schedule.interval.micros()))
  image.put_le32(crc.crc32(0, image))
  image
}

fn check(readings: [Reading], schedule: Schedule) {
  var recorder = Recorder(32 + 4 * readings.size, schedule)
  for reading in readings { recorder.record(reading) }
  expected = plain_pack(readings, schedule)
  expect recorder.pack() == expected
  expect Trip.unpack(expected).readings == readings
}

test "any readings are packed as the plain version packs them" (trip: Trip) {
  check(trip.readings, trip.schedule)
}

test "quiet and busy stretches are packed as the plain version packs them" (stretches: Stretches) {
  check(readings_of(stretches), every_minute())
}

// Generated trips are short, and seldom have a change at any given count.
test "a long busy trip is packed as the plain version packs it" {
  stretches = List.filled_by(300, i => Stretch.noisy(255, 2 + i % 5, u32(i)))
  check(readings_of(stretches), every_minute())
}

// Generated stretches seldom stay long enough at each size of step.
test "every Rice parameter is packed as the plain version packs it" {
  spread = each(0..=16)
  stretches: Stretches = [:noisy(100, spread, 1), :move_lid, :noisy(100, 16 - spread, 2), :move_lid]
  check(readings_of(stretches + stretches), every_minute())
}
