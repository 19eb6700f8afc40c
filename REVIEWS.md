# Reviews

## 2027-01-07, at 9e37f2b
**No bug was found.** I read the code and its claims, and tried the package from a separate project:

- 500,000 random histories of readings with moments, ties, pauses, saves, cuts and failed writes, with seven million resumes. Memories were from 22 to 421 bytes, and intervals from a microsecond to a minute. The readings, the promise, the packed bytes and the joined periods all matched a plain model that I wrote.
- Stores with a changed byte and forged checksums. Each was refused, or gave a recorder that could be packed, saved and resumed.
- Starts, moments, intervals and gaps at both ends of the clock. Nothing panicked.
- Six patterns of four million readings, with gaps from zero to the longest. Listing took at most 0.2 s, and recording them with a save after each took under a second.
- A `write` that goes to a file, and 200,000 readings in an importer's own test.

### For the owner to decide
README.md or NOTES.md names each of these gaps, so none counts as a bug, but each could hurt a user. The worst are first. The start is 08:00, the interval is a minute, the memory is 4,096 bytes, and the range is 2.0 to 8.0 °C.

1. **A clock that jumps back can hide an hour of warmth.** At 09:00 the logger's clock goes back an hour, and the box is at 25 °C for that hour. Those 60 readings are refused as too early. Delivered at 11:00, the list has only "unrecorded from 10:00 to 11:00", which is the wrong hour. With `delivered` by the logger's own clock, as README.md advises for a clock that's ahead, **the list is empty.** Should a trip show that readings were refused?
2. **A second reading for one due time is dropped, however warm.** The readings are 4.5 °C at 08:00:00, 25 °C at 08:00:20 and 4.5 °C at 08:01:00. The second is refused as too early, and at 08:02 the list is empty. Both of README.md's loggers pass over that refusal in silence.
3. **A logger's clock that's ahead hides a logger that died.** It's an hour ahead, and the logger stops halfway through a two-hour trip. The list is empty.
4. **One bad byte in the store loses the whole trip, while saves go on succeeding.** After 60 readings and a save, I flipped a bit in the saved codes. The next 60 saves all finished, and resuming was then refused as damaged, though the recorder had held every reading. Should a recorder be able to write its whole store again?
5. **A save to the wrong store succeeds, and can't be resumed.** A recorder that had saved once was saved to a second, blank store, as a backup. That save finished, and resuming from it said "the trip's format is version 255, and not 1". A store was also left damaged when a recorder and one resumed from it took turns saving there.
6. **One wrong moment ends the recording.** At 09:00 one reading is stamped ten years ahead. The memory fills with two million missed readings, and a reading of 25 °C at 09:01 is refused as full. The list says "missed" from 09:00 until almost four years later.
7. **A new trip can turn into the old one.** If the power goes at the first byte of a new trip's first save, resuming can give yesterday's trip. README.md's `power_up` would carry on with that one, and say nothing.
8. **Warm periods aren't joined across a cold one,** though the ticket's words would join them. The readings 9.0, 1.0 and 9.0 °C, with a gap of an hour, list three periods. This is NOTES.md's open question. I'd keep it, since joining them would hide the cold.
9. **Unpacking has no limit unless the caller gives one,** so by README.md's figure a forged megabyte can take 3 GB. I tried only a forged 256 KB with `max_readings`, which was refused.
