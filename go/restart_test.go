package pageload

// These tests restart a sender under its name, so that several runs send the same seconds.

import (
	"encoding/hex"
	"fmt"
	"slices"
	"testing"
	"time"
)

// A restart is a receiver whose clock is at 12 seconds past noon, and the runs of its one source.
type restart struct{ *site }

func startRestart(t *testing.T) restart {
	r := restart{&site{T: t, receiver: startAtNoon(t, oneSourceConfig())}}
	advance(t, r.receiver, noonPlus(12))
	return r
}

func (r restart) startRun(now time.Time) *sender {
	config := senderConfig("a")
	config.Regions = []string{"eu"}
	return startSender(r, config, now)
}

func (r restart) record(run *sender, count int, took time.Duration, second int) {
	recordAll(r, run.Tracker, count, Measurement{Region: "eu", At: noonPlus(second), LoadTime: took})
}

func (r restart) firstRun() *sender {
	run := r.startRun(noon)
	advance(r, run.Tracker, noonPlus(5))
	r.record(run, 60, time.Second, 4)
	return run
}

func (r restart) secondRun() *sender {
	run := r.startRun(noonPlus(6))
	r.record(run, 40, 2*time.Second, 4)
	return run
}

// finish and moveOn each return all of the run's parcels.
func (r restart) finish(run *sender) [][]byte {
	if _, err := run.Finish(); err != nil {
		r.Fatal(err)
	}
	return run.parcels
}

func (r restart) moveOn(run *sender) [][]byte {
	advance(r, run.Tracker, noonPlus(22))
	return run.parcels
}

const (
	loadsOfBothRuns = "100 0 [p50 1s to 1s p99 2s to 2s] partial true, missing [a]"
	loadsOfFirstRun = "60 0 [p50 1s to 1s p99 too few (needs 100)] partial true, missing [a]"
	quietInFull     = "0 0 [p50 too few (needs 2) p99 too few (needs 100)] partial false, missing []"
	notHeardFrom    = "0 0 [p50 too few (needs 2) p99 too few (needs 100)] partial true, missing [a]"
)

// expectReports closes the receiver's first two windows after noon.
func (r restart) expectReports(first, next string) {
	r.Helper()
	reports := advance(r, r.receiver, noonPlus(40))
	for i, want := range []string{first, next} {
		report := reports[len(reports)-2+i]
		all := report.Overall
		got := fmt.Sprintf("%d %d %v partial %v, missing %v", all.Count, all.Timeouts, all.Estimates, report.Partial, report.Missing)
		if got != want || report.Start != noonPlus(10*i) || report.End != noonPlus(10*i+10) {
			r.Errorf("from %v to %v\ngot  %s\nwant %s", report.Start, report.End, got, want)
		}
	}
}

func TestTheLoadsOfBothRunsCount(t *testing.T) {
	r := startRestart(t)
	r.offer(nil, r.finish(r.firstRun())...)
	r.offer(nil, r.moveOn(r.secondRun())...)
	r.expectReports(loadsOfBothRuns, quietInFull)
}

func TestAnOlderRunIsTakenOnceAfterANewerOne(t *testing.T) {
	r := startRestart(t)
	parcels := slices.Concat(r.finish(r.firstRun()), r.moveOn(r.secondRun()))
	slices.Reverse(parcels)
	r.offer(nil, parcels...)
	r.offer(ErrRepeat, parcels...)
	r.expectReports(loadsOfBothRuns, quietInFull)
}

func TestASecondIsHeardInFullIfAnyRunSentItWhole(t *testing.T) {
	r := startRestart(t)
	first, second := r.firstRun(), r.secondRun()
	r.record(first, 2, 3*time.Second, 12)
	r.record(second, 98, 2*time.Second, 11)
	r.offer(nil, slices.Concat(r.finish(first), r.moveOn(second))...)
	r.expectReports(loadsOfBothRuns, "100 0 [p50 2s to 2s p99 3s to 3s] partial false, missing []")
}

func TestARunsParcelThatIsHeldBackIsNotCounted(t *testing.T) {
	r := startRestart(t)
	r.offer(nil, r.finish(r.firstRun())...)
	r.offer(nil, r.moveOn(r.secondRun())[1:]...)
	r.expectReports(loadsOfFirstRun, quietInFull)
}

// These two show the one exception, by which a report can lack loads and name no source.
func TestALostParcelGoesUnnoticedIfAnotherRunSentItsSecondWhole(t *testing.T) {
	r := startRestart(t)
	first := r.firstRun()
	r.record(first, 2, 3*time.Second, 12)
	parcels := r.finish(first)
	r.offer(nil, slices.Concat(parcels[:len(parcels)-1], r.moveOn(r.secondRun()))...)
	r.expectReports(loadsOfBothRuns, quietInFull)
}

func TestARunThatMadeNoParcelGoesUnnoticedIfAnotherSentItsSecondWhole(t *testing.T) {
	r := startRestart(t)
	earlier := r.startRun(noonPlus(-1))
	r.record(earlier, 1, time.Second, 2)
	earlier.Close()
	r.offer(nil, slices.Concat(earlier.parcels, r.moveOn(r.startRun(noon)))...)
	advance(t, r.receiver, noonPlus(20))
	if count := r.report().Overall.Count; count != 0 {
		t.Errorf("got %d loads", count)
	}
}

func TestThreeRunsAreNamedAsOneSource(t *testing.T) {
	r := startRestart(t)
	third := r.startRun(noonPlus(6).Add(time.Second / 2))
	recordAll(t, third.Tracker, 10, Measurement{Region: "eu", At: noonPlus(4), LoadTime: 30 * time.Second, TimedOut: true})
	r.offer(nil, slices.Concat(r.finish(r.firstRun()), r.finish(r.secondRun()), r.moveOn(third))...)
	r.expectReports("110 10 [p50 1s to 1s p99 at least 30s] partial true, missing [a]", quietInFull)
}

func TestTrackersAreOneRunOnlyIfTheyStartInTheSameMicrosecond(t *testing.T) {
	for _, c := range []struct {
		apart   time.Duration
		refusal error
		report  string
	}{{0, ErrRepeat, loadsOfFirstRun}, {time.Microsecond, nil, loadsOfBothRuns}} {
		r := startRestart(t)
		second := r.startRun(noon.Add(c.apart))
		advance(t, second.Tracker, noonPlus(5))
		r.record(second, 40, 2*time.Second, 4)
		r.offer(nil, r.finish(r.firstRun())...)
		r.offer(c.refusal, r.finish(second)...)
		r.expectReports(c.report, notHeardFrom)
	}
}

// The version before parcels had runs made these for firstRun.
var olderParcels = []string{
	"504c5031000000000000002a000000006b40cfbe000000006b40cfc000000000000000000161e84be043",
	"504c5031000000000000002a000000006b40cfc0000000006b40cfc30100000000000000016172d85adc",
	"504c5031000000000000002a000000006b40cfc3000000006b40cfc4000000000000000001611777a2c8",
	"504c50310000000000000065000000006b40cfc4000000006b40cfc500000000000000000161" +
		"00000000000000026575070000000000000001" +
		"000000003b9aca00000000003b9aca00000000000000003c00000000000000007fffffffffffffff" +
		"f5ebfefc",
}

func TestAnOlderVersionsParcelsAreOneMoreRun(t *testing.T) {
	r := startRestart(t)
	var older [][]byte
	for _, text := range olderParcels {
		parcel, err := hex.DecodeString(text)
		if err != nil {
			t.Fatal(err)
		}
		older = append(older, parcel)
	}
	r.offer(nil, older...)
	r.offer(nil, r.moveOn(r.secondRun())...)
	r.offer(ErrRepeat, older...)
	r.expectReports(loadsOfBothRuns, quietInFull)
}
