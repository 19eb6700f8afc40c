import ../tests/helpers/samples { measured }

fn after(readings: [Reading]) -> Predictor {
  var predictor = Predictor()
  for reading in readings { predictor.learn(reading) }
  predictor
}

// The first bit to be written is on the right.
test "each kind of code, worked by hand" {
  predictor = Predictor()
  expect predictor.encode(measured(1)) == Code { bits: 0b1_100_1, width: 5 }
  expect predictor.encode(measured(-1, :open, 1)) == Code { bits: 0b100_10_100, width: 8 }
  expect predictor.encode(:missed) == Code { bits: 0b1000, width: 4 }
  expect predictor.encode(measured(-2, :open, 0x81))
    == Code { bits: 0b1_10000001_1111111111111110_10, width: 27 }
}

test "Rice codes are used just while they're shorter than the plain values" {
  expect Predictor().encode(measured(-12)) == Code { bits: 0b11 << 24 | 1, width: 26 }
  expect Predictor().encode(measured(12)) == Code { bits: 12 << 2 | 0b10, width: 27 }
}

// Small numbers give Rice codes, and arbitrary ones nearly always give plain values.
type Sample = small(i8, Lid, u8) | any(Reading)

fn Sample.reading(self) -> Reading {
  match self {
    :small(temperature, lid, jolt) => measured(temperature / 4, lid, jolt / 16)
    :any(reading) => reading
  }
}

test "every code reads back, whatever follows it" (samples: List<Sample>, later: u32) {
  var predictor = Predictor()
  for sample in samples {
    reading = sample.reading()
    code = predictor.encode(reading)
    expect code.bits >> code.width == 0
    expect predictor.decode(code.bits | (u64(later) << code.width))
      == (Decoded.reading(reading), code.width)

    predictor.learn(reading)
  }

  expect predictor.decode(u64(later) << end_of_trip.width) == (Decoded.end_of_trip, 4)
}

test "a busy time with the lid open doesn't make closed readings dearer" {
  busy = List.filled_by(40, i => measured(i16(200 * (i % 2)), :open, u8(30 * (i % 2))))
  predictor = after(busy + [measured(200, :closed, 30)])
  expect predictor.parameters(:open) == (8, 5)
  expect predictor.parameters(:closed) == (0, 0)
  expect predictor.encode(measured(201, :closed, 30)).width == 5
}

test "steps that were shocks get Rice codes once they're usual" {
  ramp = List.filled_by(20, i => measured(i16(100 * i)))
  expect after(ramp[..2]).encode(ramp[2]).width == max_width
  expect after(ramp[..19]).encode(ramp[19]).width == 11
}

test "a difference is taken across missed readings" {
  expect after([measured(-1), :missed, :missed]).encode(measured(-1)) == Code { bits: 7, width: 3 }
}

test "a code that's too wide, or leads out of range, is refused" {
  expect Predictor().decode(1) is none
  expect Predictor().decode(0b11 << 25 | 1) is none
  expect Predictor().decode(0b10_1_1) is none  // The jolt would be -1.

  hottest = after([measured(0x7fff)])
  expect hottest.decode(0b1_0_10_1) is none  // The temperature would be 1 higher.
}
