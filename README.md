# Cool Box Trip Memory
This package is the memory of a specimen courier's temperature logger. It records the temperature, the lid and jolts into a few kilobytes without loss, always knows how much recording time it can guarantee, and can keep the trip through a power cut. At delivery it unpacks the trip, and lists the periods outside the allowed temperature range.

## A first trip
Add this folder to your project with `stet add FOLDER lab/coolbox`. This program records four readings, unpacks them, and lists the minute that was too warm.

```stet
import lab/coolbox { AllowedRange, Full, Measurement, Reading, Recorder, Schedule, TooEarly, Trip }

fn degrees(reading: Reading) -> Text {
  :measured(now) = reading else return "no temperature"
  "{(F64(now.temperature) / 10.0).to_fixed(1)} °C"
}

fn main() {
  // On the road. Temperatures are in tenths of a degree Celsius.
  start = Moment.from_seconds(1_800_000_000)
  var recorder = Recorder(4096, Schedule { start, interval: 1m })
  readings: List<(Reading, Moment)> = [
    (:measured(Measurement { temperature: 45 }), start),
    (:measured(Measurement { temperature: 46 }), start + 1m),
    (:measured(Measurement { temperature: 93, lid: :open, jolt: 2 }), start + 2m),
    (:measured(Measurement { temperature: 61 }), start + 3m),
  ]

  for (reading, taken) in readings {
    recorder.record_at(reading, taken) catch refusal {
      match refusal {
        TooEarly {} => Console.print("refused as too early at {taken}: {degrees(reading)}")
        Full {} => break  // Pack what it has. The rest is listed as unrecorded.
      }
    }
  }

  Console.print("{recorder.guaranteed_time() / 1h} more hours are guaranteed")

  // At delivery. Both moments are by the lab's clock.
  (picked_up, delivered) = (start, start + 4m)
  allowed = AllowedRange { low: 20, high: 80 }
  trip = Trip.unpack(recorder.pack(), max_readings: 3_000_000)
  for period in trip.periods_outside(allowed, delivered, picked_up: picked_up) {
    Console.print("{period.concern} from {period.start} to {period.end}")
  }
}
```
```text
19 more hours are guaranteed
too_warm from 2027-01-15T08:02:00.000Z to 2027-01-15T08:03:00.000Z
```

demo/main.stet logs a whole round, and builds with `stet build demo/main.stet -o tmp/demo`.

A memory under 22 bytes, an interval that isn't positive, a negative gap, or a range whose low limit is above its high one is a caller's mistake, and panics where the value is made.

## Recording
Readings are due at the start and after every interval. `record_at` takes a moment by the logger's own clock, and puts the reading at the nearest due time, or at the earlier one if it's exactly halfway. It records any due times that were skipped as missed. If the sensors give no answer, record `:missed`.

- **Wake the logger at the due times, also after a resume.** They're given by `recorder.schedule.time_of(n)`. One logger that woke about halfway between them had 106 of its 420 readings refused.
- A reading is refused as `TooEarly` if its due time is already recorded or is before the start. That changes nothing, and recording can go on. **A refused reading isn't kept, however warm it was,** and the trip can still be called fine. So report each one with its temperature.
- `guaranteed_readings()` is the *promise* of how many more readings will fit, and skipped due times count toward it. `guaranteed_time()` is an interval for each, from the first due time that isn't recorded yet, and not from now.
- Once the promise is zero, every reading is refused as `Full`, and the old ones stay. So do the missed ones that fitted, if the memory fills up during a pause.
- A logger with no clock can call `record(reading)`, once in every interval. It can be mixed with `record_at`.

## Unpacking
`pack()` returns a copy of the trip so far, and recording can go on. `Trip.unpack` turns those bytes into the schedule and the readings, or fails with `Damaged`.

**Pass `max_readings` if the bytes could come from anyone else.** Without it there's no limit, and since a byte can stand for 512 readings, a forged megabyte can take 3 GB. `stet check` warns a server that leaves it out.

## Listing the periods
`periods_outside` lists the periods that were too cold, too warm, missed or unrecorded. Both limits of the range are allowed. Time is unrecorded if it's between the pickup and a later start, or between the end of the readings and the delivery. Such a period has no readings and no temperature. An empty list calls the trip fine.

- **Give `picked_up` whenever you know it.** Without it, the list says nothing of the time before the start, so a trip that started over on the road can be called fine.
- Readings from before the pickup or after the delivery are still listed, but no period has readings on both sides of either. So warmth on the lab's counter isn't blamed on the road. A reading's side goes by its due time, and one that's due exactly then counts as after.
- Listing fails with `DeliveredBeforeStart` if the delivery is before the start, since the clocks then disagree. Otherwise it fails with `PickedUpAfterDelivery` if the pickup is after the delivery.

### Joining periods that are close together
A box that hovers near a limit can list hundreds of periods. Give a `gap`, and too-warm periods that are at most that far apart are listed as one. So are too-cold ones.

```stet
import lab/coolbox { AllowedRange, Measurement, Reading, Schedule, Temperature, Trip }
import time

fn measured(temperature: Temperature) -> Reading { :measured(Measurement { temperature }) }

fn main() {
  start = Moment.from_seconds(1_800_000_000)
  trip = Trip {
    schedule: Schedule { start, interval: 1m },
    readings: [:missed, measured(90), :missed, :missed, measured(94), measured(75), measured(91)],
  }

  (picked_up, delivered) = (start, start + 7m)  // By the lab's clock.
  allowed = AllowedRange { low: 20, high: 80 }
  for period in trip.periods_outside(allowed, delivered, gap: 2m, picked_up: picked_up) {
    times = "from {time.time_of_day(period.start)} to {time.time_of_day(period.end)}"
    counts = "{period.within_range} within the range and {period.missed} missed, of {period.count}"
    Console.print("{period.concern} {times}: {counts}")
  }
}
```
```text
missed from 08:00:00 to 08:01:00: 0 within the range and 1 missed, of 1
too_warm from 08:01:00 to 08:07:00: 1 within the range and 2 missed, of 6
```

- A joined period takes the place of its parts and of the missed periods between them, and has the worst temperature of its parts. **Show its `within_range` and `missed`,** or it will pass for unbroken time out of range.
- Warm periods are never joined across a cold one, or cold ones across a warm one, since that would hide it.
- Missed periods aren't joined to each other, and unrecorded time is never joined.

### If a clock is wrong
**Give both `picked_up` and `delivered` by the lab's clock.** Then a trip is called fine only if its readings last as long as the journey did. Apart from a start after the delivery, every error of the logger's clock is believed.

- If it's ahead of the lab's or behind it, the readings are listed at the wrong times, and unrecorded time can be listed at the wrong end. Readings from before pickup or after delivery can then pass for part of the journey, and hide that much unrecorded time.
- Without `picked_up`, a clock that's ahead can hide that much unrecorded time at the end, even if the logger started at pickup.
- If it jumps forward, the time that it skipped is recorded as missed readings, which can fill the memory.
- If it jumps back, readings are refused as too early until it catches up.

## Through a power cut
A logger can save its trip to a *store*, such as an EEPROM, whose bytes last without power and can be written singly. Writing one byte must never disturb another, so **flash that's erased by pages isn't covered.** `save` calls your `write` for each byte that has to go in the store, and `Recorder.resume` returns the recorder that was saved there.

```stet
import lab/coolbox { Damaged, Full, Measurement, NoTrip, Reading, Recorder, Schedule, TooEarly }

const memory_size = 4096

// Stands in for the driver. Its `write` mustn't return until the byte would last without power.
data Eeprom { bytes: List<u8> }
data WriteFailed {}

fn Eeprom.write(edit self, at: Size, byte: u8) fails WriteFailed {
  if at >= @bytes.size { fail WriteFailed {} }
  @bytes[at] = byte
}

fn power_up(eeprom: Eeprom, now: Moment) -> Recorder {
  // The store is only the first part of the EEPROM, and any more bytes would be refused as damage.
  Recorder.resume(eeprom.bytes[..Recorder.store_size(memory_size)]) catch refusal {
    match refusal {
      NoTrip {} => Console.print("starting a trip")
      // Someone has to be told, since the new trip says nothing of the time before it.
      Damaged(why) => Console.print("the earlier trip is lost: {why}")
    }

    Recorder(memory_size, Schedule { start: now, interval: 1m })
  }
}

fn degrees(reading: Reading) -> Text {
  :measured(now) = reading else return "no temperature"
  "{(F64(now.temperature) / 10.0).to_fixed(1)} °C"
}

fn log(edit recorder: Recorder, edit eeprom: Eeprom, reading: Reading, now: Moment) {
  recorder.record_at(reading, now) catch refusal {
    match refusal {
      TooEarly {} => {
        // Someone has to be told, since the trip won't show this reading.
        Console.print("refused as too early at {now}: {degrees(reading)}")
        return
      }
      Full {} => Console.print("the memory is full")  // Save the missed readings that fitted.
    }
  }

  recorder.save((at, byte) => eeprom.write(at, byte)) catch WriteFailed {
    Console.print("not saved yet")  // The next save that finishes holds everything.
  }
}

fn main() {
  start = Moment.from_seconds(1_800_000_000)
  var eeprom = Eeprom { bytes: List.filled(8192, u8(255)) }
  var recorder = power_up(eeprom, start)
  for minute in 0..20 {
    log(edit recorder, edit eeprom, :measured(Measurement { temperature: 45 }), start + 1m * minute)
  }

  // A jolt knocks the battery loose. The half hour without power is recorded as missed.
  recorder = power_up(eeprom, start + 50m)
  log(edit recorder, edit eeprom, :measured(Measurement { temperature: 93 }), start + 50m)
  Console.print("{recorder.count} readings, and {recorder.guaranteed_readings()} more will fit")
}
```
```text
starting a trip
51 readings, and 1161 more will fit
```

- The EEPROM needs at least `store_size` bytes, which is 44 more than the memory. Give `resume` just those. It fails with `NoTrip` if they're blank, and otherwise only with `Damaged`.
- After a resume, `record` changes nothing and fails with `NeedsMoment` until `record_at` has accepted a reading, unless the memory is full.
- A save fails only if `write` does. It writes at most 100 bytes, plus four for each reading since the last finished save. After one calm reading it's usually the same 41 bytes each time, so the EEPROM's endurance has to allow a write for each save.
- **A recorder keeps to one store,** since it writes only what's new. Once a store has been resumed from, only the resumed recorder may save to it. A save never reads the store, so if you break these rules or a byte doesn't last, it can finish and leave a store that can't be resumed from.
- A store goes on giving its trip after delivery. To begin the next, make a new recorder and save it.

codec/store_layout.stet describes the store, and codec/saving.stet has the order of the writes.

## How much fits
Repeats are coded as runs, and changes with adaptive Rice codes, with separate statistics for an open and a closed lid. A shock is stored as plain values, so no reading uses up more than 28 bits. codec/layout.stet describes the format.

4,096 bytes guarantee 1,164 readings, which is over 19 hours at one a minute. Most trips go much further. These figures are from bench/main.stet, on a desktop-class processor:

| Trip | Readings in 4,096 bytes | To record one | To unpack one |
|-|-:|-:|-:|
| Nothing changes | 2,080,896 | 3 ns | 0.5 ns |
| One reading in 20 is drawn afresh, within ±0.1 °C | 84,760 | 4 ns | 2 ns |
| Every reading is, within ±0.8 °C, with small jolts | 2,975 | 19 ns | 17 ns |
| Temperatures and jolts are random | 1,195 | 25 ns | 23 ns |

Recording a pause takes longer the longer it was. Resuming records each reading again, which takes about a second for each megabyte of the calmest trip.

## What's proved
The claims are on the functions, and those that span several calls are in the parts of proved.stet.

- **Readings come back.** Whenever a trip is packed, it unpacks to its schedule and exactly the accepted readings, missed ones included. Each is placed or refused just as "Recording" says.
- **The promise is kept,** whatever the readings and the pauses, and even by a recorder from a forged store. A new recorder promises a reading for every three and a half bytes after the first 22. The packed trip is never larger than the memory, and a full memory has at most seven bytes unused.
- **A damaged trip is refused** if one byte is changed, or if it's cut short or extended. One that's over `max_readings` is refused and never shortened, and unpacking never holds more readings than that.
- **The list hides nothing.** Whatever the gap, every reading that's out of range is in a period of its kind, and every missed one is in a period that counts it. The list is empty exactly when the trip had started by any given pickup, its readings last until delivery, and all were measured and within the range. The periods are in order, don't overlap, and have the right times, worst temperatures and counts. They're split, joined or refused just as "Listing the periods" says. Readings that are due from delivery on never change a period that starts before it.
- **A cut loses no finished save.** The power can go or a write can fail at any byte, any number of times, and leave any value there. Once a trip's first save has finished, resuming gives the last finished save or one that was interrupted since, with its promise. An earlier trip never comes back, and later cuts never lose what a resume gave.
- **A first save works whatever the store held.** After one or two cuts in first saves over a trip that could be resumed, resuming gives a new trip, that earlier trip unchanged, or a refusal.
- **A save changes nothing that was recorded or promised,** and writes only inside the store, and no more than is said above. The rules above for `NoTrip` and `NeedsMoment` are proved too.
- **A store is refused as damaged** if it's cut short or extended. If nothing has been written since a finished save, one changed byte gives that save's trip or that refusal.
- **Nothing crashes.** No reading and no bytes can make the package panic, short of running out of memory. Unpacking, listing and resuming always end.

The proofs have these limits:
- They assume that the clocks are right, and that `record` is called once in every interval. If not, the periods' times are wrong, and time that wasn't measured can go unlisted.
- They assume a store that works and is used as described above, and they rely on the claims of Stet's own libraries.
- After an interrupted save, nothing is proved of a changed byte, which can swap the last finished save for the interrupted one, or the other way round.
- Times stop at the end of the clock, about 18,000 years from now, and the promised time stops at about 36,000 years. That readings with moments come back is proved for memories of up to 64 TB.

## What's only tested
- **The exact bytes** of packed trips and stores are only tested, against samples and a plain version of the format, and so is how small a calm trip is. So is that the bytes are the same whether due times were skipped or recorded as missed, and whether or not the recorder was resumed on the way.
- **Other damage is left to CRC-32s,** which are checked on every unpacking and resume. They miss about one in four billion random corruptions, and don't stop deliberate tampering. They're all that guards against two or more changed bytes, three or more cuts in first saves with no finished save between them, and cuts in first saves over a store that couldn't be resumed from. Some runs of three cuts are tested, as is which kind of `Damaged` is reported.
- **How much is allocated** is only tested. A new or resumed recorder takes just `memory_size` bytes, on top of its own fields, and `pack` needs room for a copy. Recording never allocates, and nor does a save unless `write` does. The compiler checks those two in this package's native build, and an importer can have its own checked with `claim never allocates`, except in JavaScript.
- **Speed** is only tested. The scripts in test/ allow a second each for a pause that fills 4,096 bytes, for resuming those two million readings, and for listing a million.
- **The examples above** are only tested. They're run as shown, and the saving logger is also given wrong clocks and larger EEPROMs.
