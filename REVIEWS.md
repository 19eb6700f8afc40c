# Reviews

## 2027-01-07, at 9e37f2b
**No bug was found.** I read the code and its claims, and tried the package from a separate project:

- 500,000 random histories of readings with moments, ties, pauses, saves, cuts and failed writes, with seven million resumes. Memories were from 22 to 421 bytes, and intervals from a microsecond to a minute. The readings, the promise, the packed bytes and the joined periods all matched a plain model that I wrote.
- Stores with a changed byte and forged checksums. Each was refused, or gave a recorder that could be packed, saved and resumed.
- Starts, moments, intervals and gaps at both ends of the clock. Nothing panicked.
- Six patterns of four million readings, with gaps from zero to the longest. Listing took at most 0.2 s, and recording them with a save after each took under a second.
- A `write` that goes to a file, and 200,000 readings in an importer's own test.

### For the owner to decide
README.md or NOTES.md names each of these gaps, so none counts as a bug, but each could hurt a user. The worst are first. The start is 08:00, the interval is a minute, the memory is 4,096 bytes, and the range is 2.0 to 8.0 °C.

1. **A clock that jumps back can hide an hour of warmth.** At 09:00 the logger's clock goes back an hour, and the box is at 25 °C for that hour. Those 60 readings are refused as too early. Delivered at 11:00, the list has only "unrecorded from 10:00 to 11:00", which is the wrong hour. With `delivered` by the logger's own clock, as README.md advises for a clock that's ahead, **the list is empty.** Should a trip show that readings were refused?
2. **A second reading for one due time is dropped, however warm.** The readings are 4.5 °C at 08:00:00, 25 °C at 08:00:20 and 4.5 °C at 08:01:00. The second is refused as too early, and at 08:02 the list is empty. Both of README.md's loggers pass over that refusal in silence.
3. **A logger's clock that's ahead hides a logger that died.** It's an hour ahead, and the logger stops halfway through a two-hour trip. The list is empty.
4. **One bad byte in the store loses the whole trip, while saves go on succeeding.** After 60 readings and a save, I flipped a bit in the saved codes. The next 60 saves all finished, and resuming was then refused as damaged, though the recorder had held every reading. Should a recorder be able to write its whole store again?
5. **A save to the wrong store succeeds, and can't be resumed.** A recorder that had saved once was saved to a second, blank store, as a backup. That save finished, and resuming from it said "the trip's format is version 255, and not 1". A store was also left damaged when a recorder and one resumed from it took turns saving there.
6. **One wrong moment ends the recording.** At 09:00 one reading is stamped ten years ahead. The memory fills with two million missed readings, and a reading of 25 °C at 09:01 is refused as full. The list says "missed" from 09:00 until almost four years later.
7. **A new trip can turn into the old one.** If the power goes at the first byte of a new trip's first save, resuming can give yesterday's trip. README.md's `power_up` would carry on with that one, and say nothing.
8. **Warm periods aren't joined across a cold one,** though the ticket's words would join them. The readings 9.0, 1.0 and 9.0 °C, with a gap of an hour, list three periods. This is NOTES.md's open question. I'd keep it, since joining them would hide the cold.
9. **Unpacking has no limit unless the caller gives one,** so by README.md's figure a forged megabyte can take 3 GB. I tried only a forged 256 KB with `max_readings`, which was refused.

## 2027-01-07, at 8adf4b3
**One bug was found, and it's a very unlikely one.** I looked where the review above didn't, from separate projects:

- Other builds. 720 trips with saves, cuts and resumes gave the same bytes and lists in development, optimized, JavaScript and Wasm builds. The package's tests pass as JavaScript and as Wasm, apart from the few that stet leaves out there.
- Releases of the package, and of an importer that says `must not panic` and `claim never allocates`. Both pass.
- Two cuts in first saves, at every pair of bytes, over an earlier trip whose last save was cut at each of its bytes. That's 16 million cases, and four went wrong, all as in the bug below.
- Memories of up to 16 MB, and a clock jump that fills a megabyte with 537 million readings. Recording, saving and resuming, and unpacking and listing each took under two seconds.
- README.md's logger on a bad day, as in the gaps below. I also tried each caller's mistake, the demo, and the readings in README.md's table, which are right.

Below, the start is 08:00, the interval is a minute, the memory is 4,096 bytes, and the range is 2.0 to 8.0 °C.

### Bug: after two cuts in first saves, the earlier trip can come back without its last readings
1. Save a new recorder to a blank store. Record 60 readings of 4.5 °C, and save.
2. Record 60 of 25 °C. Cut that save as it writes byte 1 of the store, leaving 1 there. Resuming gives all 120 readings, and lists too warm from 09:00 to 10:00.
3. Make a new recorder with the same size and schedule. Cut its first save as it writes byte 1, leaving 0. Resuming is refused as damaged.
4. Make another like it. Cut its first save as it writes byte 0, leaving 1. Then resume.

**The right answer** is the new trip, all 120 readings of the earlier one, or a refusal. NOTES.md says that a cut in a first save gives "the new trip, the earlier trip whole, or a refusal", and that later cuts never lose what a resume gave. README.md leaves this case to the CRC-32s.

**The program** resumes the earlier trip with only 60 readings. Delivered at 10:00, it lists "unrecorded from 09:00 to 10:00", and the warm hour is gone. It also happens the other way round: an interrupted save comes back that resuming hadn't given.

It takes three cuts at just those bytes, and a logger that gives each trip the same start. With a start a day later, step 4 is refused as damaged.

### For the owner to decide
README.md or NOTES.md names each of these gaps, so none counts as a bug. The worst are first, and those of the review above still stand.

1. **A trip that starts over is called fine.** The box is at 25 °C until a cut at 09:00, and then at 4.5 °C. If resuming is refused, README.md's `power_up` starts a new trip, whose list at 10:00 is **empty**, and whose first save overwrites the old one. Only a line on the logger's console says so. Should listing also take the time of pickup, and list the time before the start as unrecorded? I got there in three ways:
   - The EEPROM has 8,192 bytes, and `power_up` is copied as it stands, so it resumes from all of them. The sound trip is refused because its "checksum is wrong". README.md warns of this, but its example doesn't take just `store_size` bytes.
   - The EEPROM reads as all 255 once, as a loose one might. The console then says only "starting a trip".
   - One bit is flipped in the selected mark, though the other mark is an intact copy. The marks wear first: 100,000 saves, which is 12 days at one every ten seconds, wrote each of their bytes 100,000 times. A save with nothing new writes them too.
2. **A cut that resets the clock ends the recording.** The cut is at 09:00, the clock restarts at 1970, and the box is at 25 °C until 16:00. All 420 readings are refused as too early, and README.md's logger says nothing. A logger with no clock loses them too, since `record` needs a moment after a resume. The list does say "unrecorded from 09:00 to 16:00".
3. **A gap can join the trip to the time after delivery.** One reading is 8.1 °C at 09:55. Delivery is at 10:00, and from 10:02 the logger lies on the counter at 22 °C. With a gap of ten minutes, the only period is too warm from 09:55 to 10:30, with a worst of 22 °C. That could get a sound specimen thrown away. Should joining stop at delivery?
4. **A logger that wakes halfway between due times loses a quarter of its readings.** The power comes back at 09:00:30, and it reads once a minute from then, give or take 50 ms. Of 420 readings, 97 are refused as too early, and the list has 98 missed periods, which no gap joins. Waking at `schedule.time_of`, as the demo does, avoids it, but README.md doesn't say to.
5. **Tomorrow's trip carries on today's,** unless the logger makes a new recorder, which README.md's `power_up` never does for a sound store. The next day's specimens were listed with the day before's 12 °C, and 22 missed hours.
