# Notes

## Rules that must always hold
1. The true percentile of the accepted measurements lies within the reported range, however long the loads that timed out would really have taken.
2. A range is no wider than its stated error, unless timeouts widen it. A timeout counts as lasting at least its cutoff.
3. Regional counts add up exactly to the overall count.
4. A window with too few measurements for a percentile says so, and one with enough gives a range.
5. An accepted measurement is counted once in each window that covers its timestamp, and in no other. A refused one is counted nowhere, and the caller is told why.
6. Memory stays within the limit that I set, however long the stream runs, and no measurement is dropped to keep it there. That goes for senders and receivers too, whatever arrives. However many trackers come and go, and on whichever threads, the process grows by no more than the largest total of the limits that were in use at once, and 2 MB.
7. A load in an accepted parcel counts once in each window that covers it, whichever run made it, and however parcels are repeated or reordered. Rules 1 to 4 hold for the combined loads.
8. A report that names no missing source holds every load that its sources accepted for that window. The one exception is where one run sent a second whole, and another run's loads for it were never taken by this receiver. Their parcel may have been lost, refused or taken by an earlier receiver, or their run killed before it made one.
9. A parcel is taken whole or refused whole. A refusal changes nothing, and gives a true reason. No parcel moves the clock, and no bytes close the receiver, even forged ones.
10. A receiver that's slow or down never holds up a sending collector's loads or reports.
11. No parcel is refused as a repeat of another run's.
12. A parcel that doesn't fit in its source's share of the memory is refused as "no room". Each source has the places that README.md guarantees it, and that room doesn't come out of the histograms.
13. A sending collector that's told to stop, is hung up on or can't print still tries to hand over every load that it accepted, even if it can't write its log.
14. The collector never starts with part of its command line ignored.

## Other rules
- "Too few" means that less than one measurement's worth lies beyond the percentile. So p50 needs 2, p99 (and p1) needs 100, and p99.9 needs 1,000.
- The true percentile is the nearest rank: the shortest time within which at least that share of the loads ended. Nothing is interpolated.
- A window has a length and a step, such as the last minute, every 10 seconds. So windows overlap or not, as the caller chooses.
- Only the caller's clock closes a window, and never a timestamp, so one reader with a wrong clock can't close everyone's windows.
- The regions are fixed in the settings.
- The clock never moves back, even after a forward jump that was a mistake.
- A window may be listed twice, and is then reported twice.
- While the collector's output is blocked, it waits, and so does its clock.
- A collector that has failed to print still tries to print its remaining reports. It logs the first failure as it exits.
- The collector ignores a JSON field that it doesn't know.
- Timestamps count in whole seconds, rounded down. Load times are kept to the nanosecond.
- Windows end on multiples of their step in Unix time, and close `MaxLateness` after they end.
- An empty window is reported too. Empty ones in a row that close in one call share a report, whose `WindowCount` says how many there were.
- A report is marked partial if its window began before the tracker did, was closed early by `Finish`, or has a missing source. One that stands for several empty windows is partial if any of them is, and names a source if any of them would.
- For each `Window`, `Finish` reports every window that ends by the clock, even empty ones, and goes on until every accepted load has been in a report.
- A clock outside the years 1970 to 9999 is refused.
- A request to the collector has 10 seconds to arrive. When it's told to stop, it waits up to 12 for those in progress, and counts their loads.
- A sender's parcels start `MaxLateness` before it did. Quiet seconds that close in one call share a parcel, but those that began before the sender don't share with the rest.
- `Finish` hands over the open seconds up to the last one that has loads, and no further.
- If several reasons for refusing a parcel are true, it gets the first of: a wrong size or checksum (damaged), unknown source, unknown region, too late, too early, repeat, no room. A tracker with no sources knows no source.
- So that forged counts can't overflow, a parcel is refused as damaged if it has more loads than 2^62 / (sources × seconds in the longest window). That's over 10^12 for 1,000 sources and an hour.
- Several runs could still overflow together. So there's no room for a parcel that would take one second's loads from all parcels past 2^62 / (seconds in the longest window).
- In Go, a run's start is rounded up to a microsecond, but never into the next second.
- Settings are refused if they have an empty or repeated source, or both a name and sources. In Go, `Name` and `Send` have to be set together.
- A sending collector tries a parcel for 30 seconds, and for no more than 5 once it has finished. A refusal is final, and is logged, as is each parcel that's given up on. But one that's too early or finds no room is tried again, and is only logged if it's given up on. A try lasts up to 10 seconds, and one whose reply was lost is followed by a refusal as a repeat.
- The collector refuses a word that's neither an option nor an option's value, before it listens. It names the first on standard error, and exits with status 2. A `--` ends the options, so any word after it is refused.
- The collector refuses an option that's given two different values, as it does a stray word.
- The collector's lateness is 5 seconds, or 40 if it has sources, unless it's told otherwise.
