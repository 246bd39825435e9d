# Notes
README.md explains the terms that are used here.

## Rules that must always hold
1. The true percentile of the accepted measurements lies within the reported range, however long the loads that timed out would really have taken.
2. A range is no wider than its stated error, unless timeouts widen it. A timeout counts as lasting at least its cutoff.
3. Regional counts add up exactly to the overall count.
4. A window with too few measurements for a percentile says so, and one with enough gives a range.
5. An accepted load is counted once in each window that covers its timestamp, and in no other. That goes for one in a parcel too, whichever run made it and however parcels are repeated or reordered, and rules 1 to 4 hold for the combined loads.
6. A refused measurement or parcel changes nothing, and the caller is given a true reason. A parcel is taken whole or refused whole, and never as a repeat of another run's.
7. Only the caller's clock closes a window. No timestamp or parcel moves the clock, and no bytes close a receiver, even forged ones.
8. Memory stays within the limit, however long the stream runs and whatever arrives, and no measurement is dropped to keep it there. However many trackers come and go, and on whichever threads, the process grows by no more than the largest total of the limits that were in use at once, and 2 MB.
9. Each source has the places that README.md guarantees it, and that room doesn't come out of the histograms. A parcel that doesn't fit in its source's share is refused as "no room".
10. A report that names no missing source holds every load that its sources accepted for that window. The one exception is where one run sent a second whole, and another run's loads for it were never taken by this receiver.
11. A receiver that's slow or down never holds up a sending collector's loads or reports.
12. A sending collector that's told to stop, is hung up on or can't print still tries to hand over every load that it accepted, even if it can't write its log.
13. The collector never starts with part of its command line ignored.

## Other rules
### Reports
- The true percentile is the nearest rank: the shortest time within which at least that share of the loads ended. Nothing is interpolated.
- Timestamps count in whole seconds, rounded down. Load times are kept to the nanosecond.
- A clock outside the years 1970 to 9999 is refused.
- Windows end on multiples of their step in Unix time.
- Empty windows in a row that close in one call share a report, whose `WindowCount` says how many there were. It's partial if any of them is, and names a source if any of them would.

### Parcels
- In Go, `Name` and `Send` have to be set together.
- In Go, a run's start is rounded up to a microsecond, but never into the next second.
- A sender's parcels start `MaxLateness` before it did, and `Finish` hands over the open seconds up to the last one that has loads, and no further.
- Quiet seconds that close in one call share a parcel, but those that began before the sender don't share with the rest.
- If several reasons for refusing a parcel are true, it gets the first of: a wrong size or checksum (damaged), unknown source, unknown region, too late, too early, repeat, no room. A tracker with no sources knows no source.
- So that forged counts can't overflow, the parcels for one second may bring at most 2^62 / (seconds in the longest window) loads, and there's no room for one that would go past that. A parcel that has more than that divided by the number of sources is refused as damaged. That's over 10^12 for 1,000 sources and an hour.

### The collector
- Before it listens, it refuses a word that's neither an option nor an option's value, and an option that's given two different values. It names the first such word, or else the first such option, on standard error, and exits with status 2. A `--` ends the options, so any word after it is refused.
- A request has 10 seconds to arrive. When the collector is told to stop, it waits up to 12 for those in progress, and counts their loads.
- One that has failed to print still tries to print its remaining reports. It logs the first failure as it exits.
- A sending collector tries a parcel for 30 seconds, and for no more than 5 once it has finished. A refusal is final, and is logged, as is each parcel that's given up on. But one that's too early or finds no room is tried again, and is only logged if it's given up on. A try lasts up to 10 seconds, and one whose reply was lost is followed by a refusal as a repeat.
