# Notes

## Open questions about the spec
- **What is "too few"?** Taken as: less than one measurement's worth lies beyond the percentile. So p50 needs 2, p99 (and p1) needs 100, and p99.9 needs 1,000.
- **Which percentile is the "true" one?** Taken as nearest rank: the shortest time within which at least that share of the loads ended. Nothing is interpolated.
- **Do "rolling" windows overlap?** Either, as the caller chooses. A window has a length and a step, such as the last minute, every 10 seconds.
- **What closes a window?** The collector's clock, and never a measurement's timestamp, so that one reader with a wrong clock can't close everyone's windows.
- **Are the regions known in advance?** Taken as yes, since memory couldn't be fixed otherwise.
- **Should a tracker recover from a clock that jumps forward by mistake?** Taken as no, since the clock never moves back: after one reading that's a day ahead, every load is refused as too late for a day, unless the caller makes a new tracker. It could instead refuse a jump of more than some setting, or start again and report some windows twice.
- **May the same window be listed twice?** Taken as yes, and each is then reported, so a caller that adds up reports counts its loads twice. It could be refused, as a repeated region is.
- **What should the collector do while its output is blocked?** It waits, and so does its clock, so after 5 seconds it refuses loads as ahead of the clock. It could keep counting them, and drop reports instead.
- **Should the collector refuse a field that it doesn't know?** It ignores one, so a timeout that's sent as `timedOut`, and not `timed_out`, counts as a load that finished. Refusing would break browsers that send more fields.

## Rules that must always hold
1. The true percentile of the accepted measurements lies within the reported range, however long the loads that timed out would really have taken.
2. A range is no wider than its stated error, unless timeouts widen it. A timeout counts as lasting at least its cutoff.
3. Regional counts add up exactly to the overall count.
4. A window with too few measurements for a percentile says so, and one with enough gives a range.
5. An accepted measurement is counted once in each window that covers its timestamp, and in no other. A refused one is counted nowhere, and the caller is told why.
6. Memory stays within the limit that I set, however long the stream runs, and no measurement is dropped to keep it there.

## Other rules
- Timestamps count in whole seconds, rounded down. Load times are kept to the nanosecond.
- Windows end on multiples of their step in Unix time, and close `MaxLateness` after they end.
- An empty window is reported too. Empty ones in a row that close in one call share a report, whose `WindowCount` says how many there were.
- A report is marked partial if its window began before the tracker did, or was closed early by `Finish`. One that stands for several empty windows is partial if any of them is.
- `Finish` stops once every accepted measurement has been in one report of each window. It doesn't slide the windows on until they're empty.
- A clock outside the years 1970 to 9999 is refused.
- A request to the collector has 10 seconds to arrive. When it's told to stop, it waits up to 12 for those in progress, and counts their loads.
