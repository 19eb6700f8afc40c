# Notes

## Rules that must always hold
1. Every reading that was accepted comes back exactly and in order, and a missed one comes back as missed.
2. If the logger promises me n more readings, it has room for the next n, however wild they are. A due time that was skipped counts as one.
3. A full memory refuses new readings, and keeps the old ones.
4. Recording never allocates more memory than I gave the logger, and the packed trip, which is a copy, is never larger than that.
5. Every reading outside the allowed range is in the list of periods, and a trip is never called fine if part of it wasn't measured.
6. A damaged memory is refused, and never crashes the program that unpacks it. Even one with a forged checksum can't make it hold more readings than the limit that I set.
7. A reading that's accepted with its moment comes back at a due time within half an interval of that moment, and every due time that was skipped comes back as missed.
8. A reading that belongs to a due time within the guaranteed time is never refused as full, however long the pause before it.
9. A trip that's delivered before its start is never called fine.
10. Whenever and however often the power goes, the readings of the trip's last finished save come back exactly, and none comes back that wasn't recorded.
11. A resumed recorder keeps the promise that it made when it was saved.
12. One changed byte in the store, after a finished save, never gives a different trip.
13. With no joining gap, or one shorter than the interval, nothing is joined.
14. The periods are in order and never overlap, and a too-warm or too-cold one begins and ends with a reading of its kind.
15. Each period's counts of readings within the range, and of missed ones, are exact.
16. A trip that's listed with its pickup is never called fine unless it was measured from pickup to delivery.
17. Readings that are due from delivery on never change the periods before them.
18. Two cuts in first saves never bring back a different version of the earlier trip.

## Other rules
- A shock is either a blow or a leap in temperature: any change for which Rice codes would be no shorter than the plain values.
- Missed and unrecorded time are listed as kinds of their own, since nobody knows what the temperature was.
- Temperatures are in tenths of a degree Celsius, and a jolt is from 0 to 255, in whatever unit the sensor has.
- A memory has no maximum size, and unpacking has no limit unless the caller gives one, because a sound trip must always come back.
- The memory counts as full once the worst possible reading wouldn't fit, even if a calm one would. Up to seven bytes can go unused.
- The promise never rises, and each reading that's recorded, measured or missed, lowers it by one at most.
- A reading with a moment belongs to the nearest due time, or to the earlier one if it's exactly halfway. Skipped due times are recorded just as if the caller had recorded them as missed, and those that fit stay even if the reading is then refused as full.
- A reading is too early if its due time is already recorded, even as missed, or if it was taken half an interval or more before the start. That changes nothing. A memory that's already full refuses as full, whatever the moment.
- README.md's loggers and the demo report each reading that's refused as too early, with its temperature. A missed one is reported as having none.
- A reading stands for the time from when it's due until the next is. So a period ends when the first reading after it is due.
- Two too-warm periods are listed as one if the time from the end of the first to the start of the second is at most the joining gap, no reading between them is too cold, and they're on the same side of both pickup and delivery. So are two too-cold periods, if none between them is too warm. A period can have any number of parts.
- A joined period takes the place of its parts and of the missed periods between them. Its readings are all those from the first part's start to the last part's end, and its worst temperature is the worst of its parts.
- Missed periods aren't joined to each other, and unrecorded time is never joined. Missed readings split two warm periods unless the gap joins them.
- No period has readings on both sides of the delivery, or of the pickup if that's given. A reading's side goes by its due time, and one that's due just then is after. So a period can end less than an interval after either moment.
- The time between two periods is one interval for each reading between them, even beyond the end of the clock, where their listed times stop.
- A negative joining gap is a caller's mistake.
- A delivery before the start is refused, because the clocks disagree. One from the start on is believed, and hides no readings even if it's before their end.
- Unrecorded time at the end runs from the end of the readings, even if the pickup is later than that.
- No other error of a clock is guessed at. A clock that jumps forward is believed.
- A damaged trip is refused whole, and so is one with extra bytes after it. Nothing is salvaged.
- A recorder is resumed from its store, and never from packed bytes. A store is at most 64 bytes larger than the memory.
- README.md's saving logger works as shown on any EEPROM that's large enough, and leaves the bytes after the store alone.
- A recorder can be saved at any time. That changes neither the trip, the promise nor the packed bytes, and never allocates. Resuming allocates only the recorder's memory.
- A save writes at most 100 bytes, plus four for each reading, measured or missed, since the last finished save.
- After a cut, resuming gives the trip of the last finished save or of an interrupted one, and later cuts never lose what it gave. A write that fails with the power on interrupts its save just as a cut does, and the next save that finishes holds everything.
- A trip's first save works whatever the store held, and once it has finished, an earlier trip never comes back. Until one of its saves has finished, one or two cuts in first saves give a new trip, the earlier trip just as it resumed before, or a refusal, which is as damaged unless the store is still blank.
- A save doesn't read the store. So a recorder belongs to one store, and once that's been resumed from, only the resumed recorder may save to it.
- After resuming, a reading without a moment is refused as needing one until a reading with a moment has been accepted. That changes nothing, and a full memory still refuses as full.
- A store whose every byte is 0, or whose every byte is 255, holds no trip. One that has no bytes, is cut short or is extended is damaged.
- After a finished save, a changed byte gives that save or a refusal as damaged, and never an older save. Between a cut and the next finished save, it may swap the two trips that the cut could have left, since no reader can tell it from the cut.
- Even a forged store never crashes the caller, or gives a recorder that breaks its promise.
