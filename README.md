# Cool Box Trip Memory
A lossless coder for a specimen courier's temperature logger. It records temperature, lid state and jolts into a few kilobytes, and always knows how much recording time it can guarantee. It can keep the trip through a power cut. At delivery it unpacks the trip, and lists the periods outside the allowed temperature range.

## Using it
Add this folder to your project with `stet add FOLDER lab/coolbox`.

```stet
import lab/coolbox { AllowedRange, Full, Measurement, Reading, Recorder, Schedule, TooEarly, Trip }

fn degrees(reading: Reading) -> Text {
  :measured(now) = reading else return "no temperature"
  "{(F64(now.temperature) / 10.0).to_fixed(1)} °C"
}

fn main() {
  // On the road. Temperatures are in tenths of a degree Celsius.
  start = Moment.from_seconds(1_800_000_000)
  var recorder = Recorder(4096, Schedule { start, interval: 1m })
  readings: List<(Reading, Moment)> = [
    (:measured(Measurement { temperature: 45 }), start),
    (:measured(Measurement { temperature: 46 }), start + 10s),  // A second one in that minute.
    (:missed, start + 1m),  // The sensors gave no answer, and then the logger slept.
    (:measured(Measurement { temperature: 93, lid: :open, jolt: 2 }), start + 30m),
  ]

  for (reading, taken) in readings {
    recorder.record_at(reading, taken) catch refusal {
      match refusal {
        // Recording can go on, but someone has to be told, since the trip won't show this reading.
        TooEarly {} => Console.print("refused as too early at {taken}: {degrees(reading)}")
        Full {} => break  // Pack what it has. The rest is listed as unrecorded.
      }
    }
  }

  Console.print("{recorder.guaranteed_time() / 1h} more hours are guaranteed")

  // At delivery. Both moments are by the lab's clock.
  (picked_up, delivered) = (start - 5m, start + 31m)
  allowed = AllowedRange { low: 20, high: 80 }
  trip = Trip.unpack(recorder.pack(), max_readings: 3_000_000)
  for period in trip.periods_outside(allowed, delivered, picked_up: picked_up) {
    Console.print("{period.concern} from {period.start} to {period.end}")
  }
}
```
```text
refused as too early at 2027-01-15T08:00:10.000Z: 4.6 °C
19 more hours are guaranteed
unrecorded from 2027-01-15T07:55:00.000Z to 2027-01-15T08:00:00.000Z
missed from 2027-01-15T08:01:00.000Z to 2027-01-15T08:30:00.000Z
too_warm from 2027-01-15T08:30:00.000Z to 2027-01-15T08:31:00.000Z
```

| Call | What it does |
|-|-|
| `Recorder(memory_size, schedule)` | Starts a trip in a memory of 22 bytes or more. |
| `recorder.record_at(reading, taken)` | Adds a reading at the due time nearest to `taken`, which is by the logger's own clock, and records any due times that were skipped as missed. It fails with `TooEarly` if that due time is already recorded or is before the start, and with `Full` once nothing more can be guaranteed. |
| `recorder.record(reading)` | Adds the reading that's due next, for a logger with no clock. Call it once in every interval, with `:missed` if there was no reading. It can be mixed with `record_at`. It fails with `Full`, or after a resume with `NeedsMoment` until `record_at` has accepted a reading. |
| `recorder.guaranteed_readings()`, `guaranteed_time()` | Says how much more is sure to fit, whatever the readings are. Skipped due times count as readings. |
| `recorder.pack()` | Returns a copy of the trip so far, as bytes to send or keep. Recording can go on. |
| `Recorder.store_size(memory_size)` | Says how many bytes a store needs, which is 44 more than the memory. |
| `recorder.save(write)` | Saves the trip so far, by calling `write(at, byte)` for each byte to put in the store. It fails only if `write` does. |
| `Recorder.resume(store)` | Takes just the store's bytes, and returns the recorder that was saved there. It fails with `NoTrip` if the store is blank, and otherwise with `Damaged`. |
| `Trip.unpack(bytes, max_readings)` | Returns the schedule and the readings, or fails with `Damaged`. A byte can stand for 512 readings, which take 3 KB, so pass `max_readings` if the bytes could come from anyone else. Without it there's no limit. |
| `trip.periods_outside(allowed, delivered, gap, picked_up)` | Lists the periods that were too cold, too warm, missed, or unrecorded because the trip started after pickup or its readings ended before delivery. Both limits are allowed. If `gap` is given, periods that are close together are joined. It fails with `DeliveredBeforeStart` if `delivered` is before the trip's start, since the clocks then disagree, and otherwise with `PickedUpAfterDelivery` if `picked_up` is after `delivered`. |

**Give `picked_up` whenever you know it.** Without it, the list says nothing of the time before the trip's start, so a trip that started over on the road can be called fine. A pickup after the start hides no readings.

No period has readings on both sides of the delivery, or of the pickup if that's given, so warmth on the lab's counter isn't blamed on the road. A reading's side goes by its due time, and one that's due exactly then counts as after. Readings outside the journey are still listed.

demo/main.stet logs a whole round, and builds with `stet build demo/main.stet -o tmp/demo`.

## Joining periods that are close together
A box that hovers near a limit can list hundreds of periods. Give a `gap`, and too-warm periods that are at most that far apart are listed as one. So are too-cold ones.

```stet
import lab/coolbox { AllowedRange, Measurement, Reading, Schedule, Temperature, Trip }
import time

fn measured(temperature: Temperature) -> Reading { :measured(Measurement { temperature }) }

fn main() {
  start = Moment.from_seconds(1_800_000_000)
  trip = Trip {
    schedule: Schedule { start, interval: 1m },
    readings: [:missed, measured(90), :missed, :missed, measured(94), measured(75), measured(91)],
  }

  for period in trip.periods_outside(AllowedRange { low: 20, high: 80 }, start + 7m, gap: 2m) {
    times = "from {time.time_of_day(period.start)} to {time.time_of_day(period.end)}"
    counts = "{period.within_range} within the range and {period.missed} missed, of {period.count}"
    Console.print("{period.concern} {times}: {counts}")
  }
}
```
```text
missed from 08:00:00 to 08:01:00: 0 within the range and 1 missed, of 1
too_warm from 08:01:00 to 08:07:00: 1 within the range and 2 missed, of 6
```

- A joined period takes the place of its parts and of the missed periods between them, and has the worst temperature of its parts. Show its `within_range` and `missed`, or it will pass for unbroken time out of range. Every period has both counts.
- **Warm periods are never joined across a cold one,** or cold ones across a warm one, since that would hide it.
- Nothing is joined across the pickup or the delivery. Periods outside the journey are joined among themselves.
- Missed periods aren't joined to each other, and unrecorded time is never joined.

## Through a power cut
A logger can save its trip to a store, such as an EEPROM, whose bytes last without power and can be written singly. Writing one byte must never disturb another, so **flash that's erased by pages isn't covered.**

```stet
import lab/coolbox { Damaged, Full, Measurement, NoTrip, Reading, Recorder, Schedule, TooEarly }

const memory_size = 4096

// Stands in for the driver. Its `write` mustn't return until the byte would last without power.
data Eeprom { bytes: List<u8> }
data WriteFailed {}

fn Eeprom.write(edit self, at: Size, byte: u8) fails WriteFailed {
  if at >= @bytes.size { fail WriteFailed {} }
  @bytes[at] = byte
}

fn power_up(eeprom: Eeprom, now: Moment) -> Recorder {
  // The store is only the first part of the EEPROM, and any more bytes would be refused as damage.
  Recorder.resume(eeprom.bytes[..Recorder.store_size(memory_size)]) catch refusal {
    match refusal {
      NoTrip {} => Console.print("starting a trip")
      // Someone has to be told, since the new trip says nothing of the time before it.
      Damaged(why) => Console.print("the earlier trip is lost: {why}")
    }

    Recorder(memory_size, Schedule { start: now, interval: 1m })
  }
}

fn degrees(reading: Reading) -> Text {
  :measured(now) = reading else return "no temperature"
  "{(F64(now.temperature) / 10.0).to_fixed(1)} °C"
}

fn log(edit recorder: Recorder, edit eeprom: Eeprom, reading: Reading, now: Moment) {
  recorder.record_at(reading, now) catch refusal {
    match refusal {
      TooEarly {} => {
        // Someone has to be told, since the trip won't show this reading.
        Console.print("refused as too early at {now}: {degrees(reading)}")
        return
      }
      Full {} => Console.print("the memory is full")  // Save the missed readings that fitted.
    }
  }

  recorder.save((at, byte) => eeprom.write(at, byte)) catch WriteFailed {
    Console.print("not saved yet")  // The next save that finishes holds everything.
  }
}

fn main() {
  start = Moment.from_seconds(1_800_000_000)
  var eeprom = Eeprom { bytes: List.filled(8192, u8(255)) }
  var recorder = power_up(eeprom, start)
  for minute in 0..20 {
    log(edit recorder, edit eeprom, :measured(Measurement { temperature: 45 }), start + 1m * minute)
  }

  // A jolt knocks the battery loose. The half hour without power is recorded as missed.
  recorder = power_up(eeprom, start + 50m)
  log(edit recorder, edit eeprom, :measured(Measurement { temperature: 93 }), start + 50m)
  Console.print("{recorder.count} readings, and {recorder.guaranteed_readings()} more will fit")
}
```
```text
starting a trip
51 readings, and 1161 more will fit
```

- The power can go at any byte of a save, and leave any value there. Resuming gives the last finished save or the interrupted one. Only a cut in a trip's first save can give the store's earlier trip, or a refusal.
- A save writes at most 100 bytes, plus four for each reading since the last finished save. After one calm reading it's usually 41. Those are the same 41 bytes each time, so the EEPROM's endurance has to allow a write for each save.
- A recorder keeps to one store, since it writes only what's new and never reads it back. Once a store has been resumed from, only the resumed recorder may save to it.
- A store goes on giving its trip after delivery. To begin the next, make a new recorder and save it.
- The EEPROM needs at least `store_size` bytes. Give `resume` just those, as `power_up` does, since it refuses an extended store.

codec/store_layout.stet describes the store, and codec/saving.stet the order of the writes.

## If a clock is wrong
**Give both `picked_up` and `delivered` by the lab's clock.** Then a trip is called fine only if its readings last as long as the journey did, whatever the logger's clock said. A delivery before the start is refused, and any other error of that clock is believed.

- If the logger's clock is ahead of the lab's or behind it, the readings are listed at the wrong times, and unrecorded time can be listed at the wrong end. Readings from before pickup or after delivery can then pass for part of the journey, and hide that much unrecorded time.
- Without `picked_up`, a clock that's ahead can hide that much unrecorded time at the end, even if the logger started at pickup.
- A clock that jumps forward is believed. The time that it skipped is recorded as missed readings, which can fill the memory.
- After a clock jumps back, readings are refused as too early until it catches up. **A refused reading isn't kept, however warm it was,** so report each one with its temperature, as the loggers above do.

## How much fits
Repeats are coded as runs, and changes with adaptive Rice codes, with separate statistics for an open and a closed lid. A shock is stored as plain values, so no reading uses up more than 28 bits. codec/layout.stet describes the format.

4,096 bytes guarantee 1,164 readings, which is over 19 hours at one a minute. Most trips go much further. These figures are from bench/main.stet, on a desktop-class processor:

| Trip | Readings in 4,096 bytes | To record one | To unpack one |
|-|-:|-:|-:|
| Nothing changes | 2,080,896 | 3 ns | 0.5 ns |
| One reading in 20 is drawn afresh, within ±0.1 °C | 84,760 | 4 ns | 2 ns |
| Every reading is, within ±0.8 °C, with small jolts | 2,975 | 19 ns | 17 ns |
| Temperatures and jolts are random | 1,195 | 25 ns | 23 ns |

## What's proved
The parts of proved.stet state the rules that span several calls, in terms of the package's public functions. The *promise* is what `guaranteed_readings()` returns.

### Recording
- Every accepted reading comes back exactly and in order, with missed ones still marked as missed, and so does the schedule. That holds whenever the trip is packed, even after the memory has filled up.
- Reading n is due exactly n intervals after the start.
- A reading that's accepted with its moment comes back at the nearest due time, or at the earlier one if it's exactly halfway. Every due time that was skipped comes back as missed.
- There's always room for the promised number of readings, whatever they are. A new recorder promises one for every three and a half bytes after the first 22.
- The promised time is one interval for each promised reading. It counts from the first due time that isn't recorded yet, and not from now. No reading that's due within it is refused as full, however long the pause before it.
- A reading is refused as full only if the promise is zero, or falls to zero as the due times that it skipped are recorded as missed. Those missed readings stay, and nothing else changes.
- Once the promise is zero, every reading is refused as full, and at most seven bytes are unused.
- Unless the memory is already full, a reading is refused as too early exactly when it was taken half an interval or more before the next due time. That changes nothing.
- The packed trip is never larger than the memory.

### Unpacking
- A packed trip is refused if any one byte is changed, if it's cut short, or if it has extra bytes after it. Nothing is accepted unless its CRC-32 is right.
- A trip within `max_readings` comes back whole, and one over it is refused, never shortened. Unpacking never holds more readings than that, even from damaged bytes, and gives at most 512 for each byte.

### Listing the periods
- Listing is refused exactly when the delivery is before the start or before the pickup, so such a trip is never called fine. If it's before both, the failure is `DeliveredBeforeStart`.
- The list is empty exactly when the trip had started by the pickup, if that's given, its readings last until delivery, and all of them were measured and within the range.
- Whatever the gap, a reading that's too cold is in a too-cold period, one that's too warm is in a too-warm period, and a missed one is in a period that counts it. That includes readings after delivery.
- A reading within the range is in no period, or in a joined period that counts it.
- If the pickup is before the start, the list begins with that time as unrecorded. If the readings end before delivery, it ends with that time as unrecorded. Those periods have no readings and no temperature.
- Periods are in order and don't overlap. Each of the other kinds begins and ends with a reading of its kind, and has its readings' times, their worst temperature, and exact counts of those within the range and those missed.
- No period has readings that were due on both sides of the delivery, or of the pickup if that's given. Changing, adding or removing readings that are due from delivery on never changes a period that starts before it.
- Two too-warm periods, or two too-cold ones, are joined exactly when they're on the same side of both pickup and delivery, and the readings between them last no longer than the gap, and are all missed or within the range. Nothing else is joined. With no gap, or one shorter than the interval, each period is an unbroken stretch of readings of its kind, which is split only at pickup and delivery.

### Saving and resuming
These hold after any readings, cuts, failed writes and resumes, whatever a cut leaves in its byte.

- Once a trip's first save has finished, resuming succeeds, and an earlier trip never comes back.
- Resuming gives the last finished save, or one that was interrupted since, with exactly its schedule, memory size, readings, promise and packed bytes. Later cuts never lose what a resume gave.
- A first save that finishes works whatever the store held. If the store held a trip that could be resumed, a cut in that save gives the new trip, the earlier one just as it resumed before, or a refusal. After two cuts in first saves, of one new trip or of two, it's still a new trip, that same earlier one, or a refusal.
- A save changes neither the trip, the promise nor the packed bytes. It writes only inside the store, and at most 100 bytes plus four for each reading since the last finished save. A store is at most 64 bytes larger than the memory.
- After a resume, a reading without a moment is refused until one with a moment has been accepted. The refusal changes nothing. It's `NeedsMoment` unless the memory is full, and that's the only time `NeedsMoment` is given.

### A damaged store
- If a save has finished, and nothing has been written since, one changed byte gives that save's trip or a refusal as damaged. After an interrupted save, this isn't proved, and one changed byte can swap the last finished save for the interrupted one, or the other way round.
- A saved store that's cut short or extended is refused as damaged. A store is refused as holding no trip exactly when it's blank.
- A recorder from a forged store keeps its promise, and can be saved, like any other.

### No crashes
No reading and no bytes can make the package panic, short of running out of memory. Unpacking, listing and resuming always end.

### What the proofs leave out
- **A refused reading isn't part of the trip.** So the list can be empty though a reading that was refused as too early was too warm.
- They assume that the clocks are right, and that a caller of `record` records once in every interval. If not, the periods' times are wrong, and time that wasn't measured can go unlisted.
- The rules for saving and resuming assume that a store keeps each byte once `write` has returned, and that a cut disturbs no other byte. They also assume one store for each recorder, and one recorder saving to it. A save checks none of that, so it can finish and leave a store that can't be resumed from.
- Times stop at the end of the clock, about 18,000 years from now, and the promised time stops at about 36,000 years. That readings with moments come back is proved for memories of up to 64 TB.
- They rely on the claims of Stet's own libraries, such as its CRC-32.

## What's only tested, or checked in another way
- The exact bytes of the format, and so how small a calm trip is, are only tested. The proofs show that the recorder and the unpacker agree with each other, and would still pass if both changed alike. So generated trips are also compared, byte for byte, with a plain version of the format, and one saved trip has to stay as it is.
- That a trip with moments has the same bytes as one whose missed readings were recorded one by one is only tested. So is the time that a pause takes to record, which grows with its length: test/clock_jump.stet fills 4,096 bytes in one call, and allows a second.
- Other damage, such as two changed bytes, is left to the CRC-32, which is checked on every unpacking. It misses about one in four billion random corruptions, and doesn't stop deliberate tampering. Which kind of `Damaged` is reported is only tested.
- How many bytes unpacking allocates is only tested. Without `max_readings`, a forged megabyte can take 3 GB, and `stet check` warns a server that leaves it out.
- Recording never allocates, with or without a moment. The compiler checks that in this package's native build, and an importer can have its own checked with `claim never allocates`, except in JavaScript. That a new recorder allocates just `memory_size` bytes is only tested. Its own fields come on top, and `pack` needs room for a copy.
- The exact bytes of a store are only tested, and one saved store has to stay as it is. So is that a resumed recorder goes on to record just what the saved one would have.
- **Three or more cuts in first saves, with no finished save between them, are left to the store's CRC-32s.** So are such cuts over a store that couldn't be resumed from, and damage to more than one byte. The CRC-32s are checked on every resume, and some runs of three cuts are tested.
- A save never allocates, unless `write` does. The compiler checks that with a `write` that stores into a list. That resuming allocates just `memory_size` bytes is only tested.
- Resuming records each reading again, so its time grows with their number, by about a second for each megabyte of the calmest trip. test/resume_time.stet resumes the two million that 4,096 bytes can hold, and allows a second.
- The time that listing takes is only tested. test/listing_time.stet lists a million readings with a gap of a minute and of 100 years, and allows a second for each.
- A memory under 22 bytes, an interval that isn't positive, a negative gap, or a range whose low limit is above its high one is a caller's mistake, and panics where the value is made.
- test/install.sh adds the package to an empty project, and expects no warning about a loop or a panic. test/readme.sh runs the three examples above. examples/saving_logger.tests gives the saving logger generated steps of its clock, and expects each reading to be saved or reported. On larger EEPROMs, it expects that logger to resume the same trip. test/server_warning.sh expects the warning about `max_readings`.
