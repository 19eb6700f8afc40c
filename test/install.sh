#!/bin/sh
# Adds the package to an empty project, as a user would, and runs README.md's examples there.
# Then it tests README.md's loggers, since callers copy them.
set -eu

package=$PWD
project=$(mktemp -d)
trap 'rm -rf "$project"' EXIT

stet new "$project/tool" tool empty >/dev/null
cd "$project/tool"
stet add "$package" lab/coolbox >added.txt 2>&1 || { cat added.txt; exit 1; }

# `stet add` uses only the simplest claims, so it can doubt what `stet prove` has proved.
if grep -e 'may not terminate' -e 'could panic' added.txt; then exit 1; fi

# Prints README.md's block in the language $1 that has the number $2.
block() {
  awk -v fence="\`\`\`$1" -v number="$2" '
    $0 == "```" { inside = 0 }
    inside { print }
    $0 == fence { inside = ++seen == number }' "$package/README.md"
}

for number in 1 2 3; do
  block stet $number >src/main.stet
  block text $number >expected.txt
  stet build src/main.stet --dev -o example
  ./example | diff expected.txt -
done

# The first example's second reading is too early.
block text 1 | grep 'too early.* 4\.6 °C'

# The saving logger prints the same on any EEPROM that's large enough. Its store has 4,140 bytes.
block text 3 >expected.txt
for size in 4140 4141 8192; do
  block stet 3 | sed "s/List.filled(.*, u8(255))/List.filled($size, u8(255))/" >src/main.stet
  grep -q "List.filled($size, " src/main.stet
  stet build src/main.stet --dev -o example
  ./example | diff expected.txt -
done

block stet 3 >src/main.stet
cat >src/main.tests <<'END'
import lab/coolbox { AllowedRange, Concern, Temperature, Trip }
import system { FakeStdout }

with Console = FakeStdout.new()

const eight = Moment.from_seconds(1_800_000_000)

fn measured(temperature: Temperature) -> Reading { :measured(Measurement { temperature }) }

fn blank(size: Int) -> Eeprom { Eeprom { bytes: List.filled(size, u8(255)) } }

fn printed() -> List<Text> { Console.out.utf8_lossy().lines().map(line => "{line}") }

test "a warm hour is reported, and the trip isn't fine, after the clock goes back an hour" {
  var eeprom = blank(Recorder.store_size(memory_size)), recorder = power_up(eeprom, eight)
  for (from, temperature) in [(eight, i16(45)), (eight, i16(250)), (eight + 1h, i16(45))] {
    for minute in 0..60 {
      log(edit recorder, edit eeprom, measured(temperature), from + 1m * minute)
    }
  }

  expect printed().size == 61
  expect printed()[1..].all(line => line.contains("too early") and line.ends_with(" 25.0 °C"))

  trip = Trip.unpack(power_up(eeprom, eight + 2h).pack())
  expect trip.readings == List.filled(120, measured(45))
  periods = trip.periods_outside(AllowedRange { low: 20, high: 80 }, eight + 3h, picked_up: eight)
  expect periods.map(period => (period.concern, period.start, period.end))
    == [(Concern.unrecorded, eight + 2h, eight + 3h)]
}

type Offers = List<(Temperature, i8)> where it.size <= 40

test "whatever the clock does, each reading is either saved or reported" (offers: Offers) {
  var eeprom = blank(Recorder.store_size(memory_size)), recorder = power_up(eeprom, eight)
  var now = eight
  for (temperature, seconds) in offers {
    now += 1s * seconds
    count = recorder.count
    Console.out.clear()
    log(edit recorder, edit eeprom, measured(temperature), now)
    if recorder.count > count {
      expect Trip.unpack(power_up(eeprom, now).pack()).readings.last() == measured(temperature)
      expect Console.out.is_empty()
    } else {
      (sign, tenths) = (if temperature < 0 { "-" } else { "" }, Int(temperature).abs())
      expect Console.out.ends_with(" {sign}{tenths / 10}.{tenths % 10} °C\n")
    }
  }
}

// Each turn has the minutes since the one before, and whether the power went in that time.
type Turns = List<(u8, Bool)> where it.size <= 12

test "the power coming back loses nothing, whatever the EEPROM has after the store" (
  rest: List<u8>,
  turns: Turns,
) {
  var eeprom = Eeprom { bytes: blank(Recorder.store_size(memory_size)).bytes + rest }
  var recorder = power_up(eeprom, eight), now = eight
  log(edit recorder, edit eeprom, measured(45), now)
  for (minutes, lost_power) in turns {
    now += 1m + 1m * minutes
    if lost_power {
      packed = recorder.pack()
      recorder = power_up(eeprom, now)
      expect recorder.pack() == packed
    }

    log(edit recorder, edit eeprom, measured(i16(minutes)), now)
  }

  expect printed() == ["starting a trip"] and eeprom.bytes.ends_with(rest)
}
END
stet test
