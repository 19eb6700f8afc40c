# Notes

## Open questions about the spec
- **Should the recorder notice a skipped reading by itself?** It has no clock, and trusts its caller to record once in every interval. If a logger sleeps for 30 minutes and doesn't record them as missed, a later warm spell is dated 30 minutes early, and the gap is listed at the trip's end. If it also records too often, the gap isn't listed at all. `record` could take the time and fill in missed readings, given a rule for how early or late one may be.
- **What if the logger's clock and the lab's disagree?** The delivery time is believed. If the logger's clock is an hour fast and its memory fills up, the unrecorded time comes out an hour short, or isn't listed. A trip with no readings is called fine if it's delivered before its start. A delivery before the start could be refused, and the format could note that a reading was refused.

## Rules that must always hold
1. Every reading that was accepted comes back exactly and in order, and a missed one comes back as missed.
2. If the logger promises me n more readings, it accepts the next n, however wild they are.
3. A full memory refuses new readings, and keeps the old ones.
4. Recording never allocates more memory than I gave the logger, and the packed trip, which is a copy, is never larger than that.
5. Every reading outside the allowed range is in the list of periods, and a trip is never called fine if part of it wasn't measured.
6. A damaged memory is refused, and never crashes the program that unpacks it. Even one with a forged checksum can't make it hold more readings than the limit that I set.

## Other rules
- A shock is either a blow or a leap in temperature: any change for which Rice codes would be no shorter than the plain values.
- Missed and unrecorded time are listed as kinds of their own, since nobody knows what the temperature was.
- Temperatures are in tenths of a degree Celsius, and a jolt is from 0 to 255, in whatever unit the sensor has.
- A memory has no maximum size, and unpacking has no limit unless the caller gives one, because a sound trip must always come back.
- The memory counts as full once the worst possible reading wouldn't fit, even if a calm one would. Up to seven bytes can go unused.
- The promise never rises, and each accepted reading lowers it by one at most.
- A reading stands for the time from when it's due until the next is. So a period ends when the first reading after it is due.
- Missed readings between two warm ones split them into two periods.
- A delivery time before the end of the readings hides none of them.
- A damaged trip is refused whole, and so is one with extra bytes after it. Nothing is salvaged.
- A recorder can't be resumed from packed bytes. After a restart, the caller begins a new trip.
