# Notes

## Rules that must always hold
1. Every reading that was accepted comes back exactly and in order. One that was given with its moment comes back at a due time within half an interval of that moment. A missed reading, or a due time that was skipped, comes back as missed.
2. If the logger promises me n more readings, it has room for the next n due times, however wild their readings are and however many are skipped. A resumed recorder keeps the promise that it made when it was saved.
3. A full memory refuses new readings, and keeps the old ones.
4. Recording never allocates more memory than I gave the logger, and the packed trip, which is a copy, is never larger than that.
5. Every reading outside the allowed range is in the list of periods. A trip is never called fine if it's delivered before its start, or if part of it wasn't measured. If the pickup is given, that includes all the time from pickup to delivery.
6. The periods are in order and never overlap, and their counts of readings within the range and of missed ones are exact. A too-warm or too-cold one begins and ends with a reading of its kind. With no joining gap, or one shorter than the interval, nothing is joined.
7. Readings that are due from delivery on never change the periods before them.
8. A damaged memory is refused, and never crashes the program that unpacks it. Even one with a forged checksum can't make it hold more readings than the limit that I set.
9. Whenever and however often the power goes, the readings of the trip's last finished save come back exactly, and none comes back that wasn't recorded. Two cuts in first saves never bring back a different version of the earlier trip.
10. One changed byte in the store, after a finished save, never gives a different trip.

## Other rules
- A jolt is from 0 to 255, in whatever unit the sensor has.
- A shock is either a blow or a leap in temperature: any change for which Rice codes would be no shorter than the plain values.
- A memory has no maximum size. It counts as full once the worst possible reading wouldn't fit, even if a calm one would.
- The promise never rises, and each reading that's recorded, measured or missed, lowers it by one at most.
- The demo reports each reading that's refused as too early, as README.md's loggers do.
- A reading stands for the time from when it's due until the next is. So a period ends when the first reading after it is due, which can be less than an interval after the pickup or the delivery.
- The joining gap is compared with the time from the end of one period to the start of the next. That's one interval for each reading between them, even beyond the end of the clock. Missed readings split two periods unless the gap joins them, and a joined period can have any number of parts.
- Unrecorded time at the end runs from the end of the readings, even if the pickup is later than that.
- A damaged trip is refused whole. Nothing is salvaged.
- A recorder is resumed from its store, and never from packed bytes.
- A store is blank if its every byte is 0, or if its every byte is 255. One that has no bytes is damaged.
