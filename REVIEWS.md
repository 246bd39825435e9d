# Reviews

## 2027-01-09, of d164055
I found no wrong count, range or missing source in an ordinary site. The first two bugs need very large settings, and the third loses nothing. T is a whole minute.

### What I tried
All of it went through the Go package or the built collector.
- 3,000 generated sites against a model of my own (232,000 reports). Their senders restarted, and their parcels were lost, repeated and reordered. They had odd names, many ties, load times from 0 to the longest, limits from the least to the largest, and clocks in 1970 and 9999.
- Two million forged parcels with right checksums, and windows, latenesses and leads of 2^32-1 seconds.
- 2,000 runs of one source at once, with each parcel given three times from different goroutines.
- A real collector that was stopped and started 40 times in 40 seconds under load, while its receiver was frozen for 3 of them. The receiver printed just the 28,659 loads that its senders accepted, and nothing was logged.
- Bad and oversized JSON, 10,000 regions, 10,000 sources, and a week of open seconds.

### Bugs
1. **A receiver with many sources goes past its memory limit.**
   - Input: 10,000 sources named s0 to s9999, the region eu, 10-second windows that don't overlap, p50, a lateness of 65 s, no lead, and the limit of 48,358,412 bytes that `New` asks for. Its clock is at T+65. Each source has two real runs, with a load in each second from T to T+65. Only the parcels for T, T+2, … T+64 arrive: the first runs' and then the second runs', a second at a time, from every source in turn. All 660,000 are taken.
   - Right: the process grows by no more than the limit and Go's 2 MB. NOTES.md's rule 6 says "whatever arrives".
   - Seen: it grew by 56,963,072 bytes, which is 18% over, with one goroutine calling. go/pool.c's own count was 57,041,856. With 200 sources and a third run each, it grew by 1,253,376 bytes for a limit of 1,173,812. It stayed within the limit with 20 sources, and with one run for each of 2,000.
2. **`Finish` takes minutes if the lateness is days.**
   - Input: one region, hourly windows, p50, a lateness of 7 days and a limit of 2 GB. For each of 604,800 seconds, call `Advance` and record one load. Then call `Finish`.
   - Right: a second or so. The same stream with a lateness of 5 s takes 0.5 s in all, and README.md warns only of windows with many steps.
   - Seen: `Finish` took 5 minutes 17 seconds, on a machine that had other work. Its 169 reports had all the loads. The time goes up with the square of the open seconds: 0.25 s for 6 hours, 5.8 s for a day and 25 s for two days.
3. **`Finish` reports more windows than NOTES.md says.** The Go tests expect this, so it may be the words that are wrong.
   - Input: 3-second windows every second, and a lateness of 5 s. Start at T, record one load at T, and advance to T+6, which reports it. Then call `Finish`.
   - Right: no report. NOTES.md says that `Finish` "stops once every accepted measurement has been in one report of each window", and "doesn't slide the windows on until they're empty". Its Go comment says much the same.
   - Seen: three reports. Those ending at T+2 and T+3 have the load again, and an empty one ends at T+6.

### For the owner to decide
I saw each of these. None is counted as a bug.
- **A run that's killed can lose loads unnoticed.** I posted a load timed 4 seconds ahead to a sending collector, killed it with SIGKILL and started it again. The receiver's window had no loads, wasn't partial and named no source, and nothing was logged. Your exception speaks of a parcel that was lost, and this one was never made. Does it cover that?
- **"No room" can lose loads unnoticed, though the receiver knows that it refused them.** With the collector's default settings and two sources, one run of a went on sending whole seconds, while 400 more each recorded a load at T+30 and finished. No parcel was tried again. The report had 329 loads, wasn't partial and named no source. Should it name a? This belongs with NOTES.md's open question. The room also shrinks as sources are added: each has 330 places if there are two, 78 if there are 20, and 51 if there are 200.
- **Anyone who can post loads to a receiver can forge its parcels,** since /loads and /parcels share an address. Forged quiet parcels took a source that had sent nothing out of `Missing`. README.md warns of forgery, but the collector has no option that keeps the two apart.
- **Starts at 999,998.5 and 999,999.5 µs into a second are one run,** so the later one's parcels were refused as repeats. NOTES.md allows it, and a real restart isn't that quick.

A clock that jumps forward, blocked output and an unknown JSON field each lose or miscount loads just as README.md warns. You've settled those already.
