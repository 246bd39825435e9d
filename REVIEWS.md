# Reviews

## 2027-01-09, of d164055
I found no wrong count, range or missing source in an ordinary site. The first two bugs need very large settings, and the third loses nothing. T is a whole minute.

### What I tried
All of it went through the Go package or the built collector.
- 3,000 generated sites against a model of my own (232,000 reports). Their senders restarted, and their parcels were lost, repeated and reordered. They had odd names, many ties, load times from 0 to the longest, limits from the least to the largest, and clocks in 1970 and 9999.
- Two million forged parcels with right checksums, and windows, latenesses and leads of 2^32-1 seconds.
- 2,000 runs of one source at once, with each parcel given three times from different goroutines.
- A real collector that was stopped and started 40 times in 40 seconds under load, while its receiver was frozen for 3 of them. The receiver printed just the 28,659 loads that its senders accepted, and nothing was logged.
- Bad and oversized JSON, 10,000 regions, 10,000 sources, and a week of open seconds.

### Bugs
1. **A receiver with many sources goes past its memory limit.**
   - Input: 10,000 sources named s0 to s9999, the region eu, 10-second windows that don't overlap, p50, a lateness of 65 s, no lead, and the limit of 48,358,412 bytes that `New` asks for. Its clock is at T+65. Each source has two real runs, with a load in each second from T to T+65. Only the parcels for T, T+2, … T+64 arrive: the first runs' and then the second runs', a second at a time, from every source in turn. All 660,000 are taken.
   - Right: the process grows by no more than the limit and Go's 2 MB. NOTES.md's rule 6 says "whatever arrives".
   - Seen: it grew by 56,963,072 bytes, which is 18% over, with one goroutine calling. go/pool.c's own count was 57,041,856. With 200 sources and a third run each, it grew by 1,253,376 bytes for a limit of 1,173,812. It stayed within the limit with 20 sources, and with one run for each of 2,000.
2. **`Finish` takes minutes if the lateness is days.**
   - Input: one region, hourly windows, p50, a lateness of 7 days and a limit of 2 GB. For each of 604,800 seconds, call `Advance` and record one load. Then call `Finish`.
   - Right: a second or so. The same stream with a lateness of 5 s takes 0.5 s in all, and README.md warns only of windows with many steps.
   - Seen: `Finish` took 5 minutes 17 seconds, on a machine that had other work. Its 169 reports had all the loads. The time goes up with the square of the open seconds: 0.25 s for 6 hours, 5.8 s for a day and 25 s for two days.
3. **`Finish` reports more windows than NOTES.md says.** The Go tests expect this, so it may be the words that are wrong.
   - Input: 3-second windows every second, and a lateness of 5 s. Start at T, record one load at T, and advance to T+6, which reports it. Then call `Finish`.
   - Right: no report. NOTES.md says that `Finish` "stops once every accepted measurement has been in one report of each window", and "doesn't slide the windows on until they're empty". Its Go comment says much the same.
   - Seen: three reports. Those ending at T+2 and T+3 have the load again, and an empty one ends at T+6.

### For the owner to decide
I saw each of these. None is counted as a bug.
- **A run that's killed can lose loads unnoticed.** I posted a load timed 4 seconds ahead to a sending collector, killed it with SIGKILL and started it again. The receiver's window had no loads, wasn't partial and named no source, and nothing was logged. Your exception speaks of a parcel that was lost, and this one was never made. Does it cover that?
- **"No room" can lose loads unnoticed, though the receiver knows that it refused them.** With the collector's default settings and two sources, one run of a went on sending whole seconds, while 400 more each recorded a load at T+30 and finished. No parcel was tried again. The report had 329 loads, wasn't partial and named no source. Should it name a? This belongs with NOTES.md's open question. The room also shrinks as sources are added: each has 330 places if there are two, 78 if there are 20, and 51 if there are 200.
- **Anyone who can post loads to a receiver can forge its parcels,** since /loads and /parcels share an address. Forged quiet parcels took a source that had sent nothing out of `Missing`. README.md warns of forgery, but the collector has no option that keeps the two apart.
- **Starts at 999,998.5 and 999,999.5 µs into a second are one run,** so the later one's parcels were refused as repeats. NOTES.md allows it, and a real restart isn't that quick.

A clock that jumps forward, blocked output and an unknown JSON field each lose or miscount loads just as README.md warns. You've settled those already.

## 2027-01-09, of 4324272
This one looked where the review above didn't. I found no wrong count, range or missing source either, but two more bugs, both about memory. The code hasn't changed, so the three above are still open.

### What I tried
- Trackers that are ended and replaced in one process, and a receiver that ran for 5 million seconds while its sender restarted about every 20. It reported all 7,500,969 loads, and didn't keep growing.
- Making malloc fail from each of the 92 allocations of a small site onward. Each time a call returned `ErrClosed`, and nothing leaked.
- The crossing between Go and C: 32 goroutines with their own trackers, under AddressSanitizer, cgocheck2 and constant garbage collection, with no percentiles, an empty region name, nil parcels and absurd timestamps.
- All 999,999 percentiles that Go allows, on a million loads with known answers. Batches of 5 million loads, and parcels with 10,000 busy regions.
- Real collectors under load. I upgraded a site from the build of 8c6f98f, receiver first, and restarted a receiver eight times in another. In both, the receivers printed just as many loads as the senders accepted. README.md's script for several collectors does what it says.

### Bugs
4. **A program that replaces its tracker can grow to several times the memory limit.**
   - Input: 500 regions, 60-second windows every second, p50, no lateness or lead, and a limit of 100,000,000 bytes. For each of 70 seconds, call `Advance` and record one load. Then call `Finish`, make a new tracker, and go on like that for 40 trackers. It's all in one ordinary goroutine, with no `runtime.LockOSThread`, and only one tracker is ever alive.
   - Right: the process grows by no more than the limit and Go's 2 MB. README.md says so, "whichever threads call the tracker", and that a tracker keeps its memory "until it's closed". It also advises making a new tracker after a jump of the clock.
   - Seen: in five tries it grew by 301 to 435 MB, measured after `debug.FreeOSMemory` with glibc 2.36. It was over the limit by the 4th to 7th tracker, and up to 408 MB was still held with none alive. `Close` does the same as `Finish`. The amount varies: with a pause of 1 ms for each second and no forced collection, it peaked at 110, 175 and 302 MB. With 20 regions, 5,000 loads a second and a limit of 16 MB, three tries in five grew by 24 to 34 MB.
   - It stayed at 96 MB with one tracker for the whole stream, and with 40 on a locked thread, which is how `TestATrackerThatEndsGivesItsMemoryBack` runs. The collector makes only one tracker, so it isn't affected.
5. **`New` aborts the program if memory runs out while it refuses bad settings.** This needs two faults at once.
   - Input: one region, 1-second windows and a limit of 1,000 bytes. Make malloc and calloc fail from the second or third allocation of that call onward, as I did by linking with `--wrap`.
   - Right: an error. README.md says that if the machine ran out of memory, "the call would return an error and close the tracker, and your program would go on".
   - Seen: "pageload: Memory", and then SIGABRT.

Bug 2 isn't only in `Finish`. With its settings and a lateness of two days, the first two days of `Advance` took 0.4 s, and the next two took 20 s.

### For the owner to decide
I saw each of these. None is counted as a bug.
- **Restarting a sender and then its receiver can give a report that looks complete and isn't, with no parcel lost.** I posted a load timed 3.5 seconds ahead, and restarted both in that order. The old receiver printed the load in a partial window. The new one printed the same window with no loads, not partial, and naming no source. Whoever keeps the complete report of the two loses the load. Does your exception cover that?
- **A sending collector that can't print drops the loads that it could still have sent.** With its output on /dev/full, it accepted 390 loads, and exited with status 1 at its first report. Its receiver was up, got none of them, and named it as missing.
- **SIGHUP ends a collector without finishing,** as when its terminal closes. A load that it had accepted never reached the receiver.
- **A stray word makes the collector ignore every later flag.** With `-regions eu, us -name a -send-to …`, it started with the regions "eu" and "", accepted a load, sent nothing and logged nothing.
- **A sender with a long lateness opens a connection for each open second when it stops.** With a load in every second, 6 hours of them used up the receiver's 20,000 file descriptors, though all arrived. With a day's, 396 of 86,370 loads didn't arrive, and the sender logged parcels as given up on. An hour's was fine.
- **If `Send` panics and the caller recovers, the rest of that call's parcels and all of its reports are gone.** The tracker goes on without them.
- **A module that runs `go mod vendor` can't build the package,** since lib/pageload.h isn't copied. README.md's way, with `-replace` alone, works.
