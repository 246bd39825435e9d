package pageload

// These tests restart a sender under its name, so that several runs send the same seconds.

import (
	"encoding/hex"
	"slices"
	"testing"
	"time"
)

func startRun(t *testing.T, now time.Time) *sender {
	config := senderConfig("a")
	config.Regions = []string{"eu"}
	return startSender(t, config, now)
}

func loadAt(second int, took time.Duration) Measurement {
	return Measurement{Region: "eu", At: noonPlus(second), LoadTime: took}
}

func firstRun(t *testing.T) *sender {
	run := startRun(t, noon)
	run.advanceTo(noonPlus(5))
	run.record(60, loadAt(4, time.Second))
	return run
}

func secondRun(t *testing.T) *sender {
	run := startRun(t, noonPlus(6))
	run.record(40, loadAt(4, 2*time.Second))
	return run
}

const (
	loadsOfBothRuns = "all 100 0 [p50 1s to 1s p99 2s to 2s], missing [a]"
	loadsOfFirstRun = "all 60 0 [p50 1s to 1s p99 too few (needs 100)], missing [a]"
	quietInFull     = "all 0 0 [p50 too few (needs 2) p99 too few (needs 100)]"
	notHeardFrom    = "all 0 0 [p50 too few (needs 2) p99 too few (needs 100)], missing [a]"
)

func TestTheLoadsOfBothRunsCount(t *testing.T) {
	r := startReceiver(t, oneSourceConfig())
	r.offer(nil, firstRun(t).finish()...)
	r.offer(nil, secondRun(t).advanceTo(noonPlus(22))...)
	r.expectReports(loadsOfBothRuns, quietInFull)
}

func TestAnOlderRunIsTakenOnceAfterANewerOne(t *testing.T) {
	r := startReceiver(t, oneSourceConfig())
	parcels := slices.Concat(firstRun(t).finish(), secondRun(t).advanceTo(noonPlus(22)))
	slices.Reverse(parcels)
	r.offer(nil, parcels...)
	r.offer(ErrRepeat, parcels...)
	r.expectReports(loadsOfBothRuns, quietInFull)
}

func TestASecondIsHeardInFullIfAnyRunSentItWhole(t *testing.T) {
	r := startReceiver(t, oneSourceConfig())
	first, second := firstRun(t), secondRun(t)
	first.record(2, loadAt(12, 3*time.Second))
	second.record(98, loadAt(11, 2*time.Second))
	r.offer(nil, slices.Concat(first.finish(), second.advanceTo(noonPlus(22)))...)
	r.expectReports(loadsOfBothRuns, "all 100 0 [p50 2s to 2s p99 3s to 3s]")
}

func TestARunsParcelThatIsHeldBackIsNotCounted(t *testing.T) {
	r := startReceiver(t, oneSourceConfig())
	r.offer(nil, firstRun(t).finish()...)
	r.offer(nil, secondRun(t).advanceTo(noonPlus(22))[1:]...)
	r.expectReports(loadsOfFirstRun, quietInFull)
}

// These two show the one exception, by which a report can lack loads and name no source.
func TestALostParcelGoesUnnoticedIfAnotherRunSentItsSecondWhole(t *testing.T) {
	r := startReceiver(t, oneSourceConfig())
	first := firstRun(t)
	first.record(2, loadAt(12, 3*time.Second))
	parcels := first.finish()
	r.offer(nil, slices.Concat(parcels[:len(parcels)-1], secondRun(t).advanceTo(noonPlus(22)))...)
	r.expectReports(loadsOfBothRuns, quietInFull)
}

func TestARunThatMadeNoParcelGoesUnnoticedIfAnotherSentItsSecondWhole(t *testing.T) {
	r := startReceiver(t, oneSourceConfig())
	earlier := startRun(t, noonPlus(-1))
	earlier.record(1, loadAt(2, time.Second))
	earlier.Close()
	r.offer(nil, slices.Concat(earlier.parcels, startRun(t, noon).advanceTo(noonPlus(22)))...)
	advance(t, r.Tracker, noonPlus(20))
	r.expectReports(quietInFull)
}

func TestThreeRunsAreNamedAsOneSource(t *testing.T) {
	r := startReceiver(t, oneSourceConfig())
	third := startRun(t, noonPlus(6).Add(time.Second/2))
	third.record(10, Measurement{Region: "eu", At: noonPlus(4), LoadTime: 30 * time.Second, TimedOut: true})
	r.offer(nil, slices.Concat(firstRun(t).finish(), secondRun(t).finish(), third.advanceTo(noonPlus(22)))...)
	r.expectReports("all 110 10 [p50 1s to 1s p99 at least 30s], missing [a]", quietInFull)
}

func TestTrackersAreOneRunOnlyIfTheyStartInTheSameMicrosecond(t *testing.T) {
	for _, c := range []struct {
		apart   time.Duration
		refusal error
		report  string
	}{{0, ErrRepeat, loadsOfFirstRun}, {time.Microsecond, nil, loadsOfBothRuns}} {
		r := startReceiver(t, oneSourceConfig())
		second := startRun(t, noon.Add(c.apart))
		second.advanceTo(noonPlus(5))
		second.record(40, loadAt(4, 2*time.Second))
		r.offer(nil, firstRun(t).finish()...)
		r.offer(c.refusal, second.finish()...)
		r.expectReports(c.report, notHeardFrom)
	}
}

// A run's start is rounded up to a microsecond, but never into the next second.
func TestTrackersThatStartAtTheVeryEndOfASecondAreOneRun(t *testing.T) {
	usual := medianConfig(Window{10 * time.Second, 10 * time.Second})
	parcelsOfRun := func(startsAfter time.Duration) [][]byte {
		config := usual
		config.Name = "a"
		run := startSender(t, config, noon.Add(startsAfter))
		run.record(1, loadAt(0, time.Second))
		parcels := run.finish()
		if len(parcels) != 1 {
			t.Fatalf("got %d parcels", len(parcels))
		}
		return parcels
	}

	config := usual
	config.Sources, config.MaxLateness = []string{"a"}, 20*time.Second
	r := receiver{startAtNoon(t, config), t}
	r.offer(nil, parcelsOfRun(999_998_500*time.Nanosecond)...)
	r.offer(ErrRepeat, parcelsOfRun(999_999_500*time.Nanosecond)...)
}

func TestASenderMayRestartEverySecondInTheSmallestLimit(t *testing.T) {
	r := startCappedReceiver(t, withSmallestLimit(t, oneSourceConfig()))
	var reported int64
	for second := range 1031 {
		for _, report := range advance(t, r.Tracker, noonPlus(second)) {
			reported += report.Overall.Count
		}
		if second < 1000 {
			run := startRun(t, noonPlus(second))
			run.record(1, loadAt(second+10, time.Second))
			r.offer(nil, run.finish()...)
		}
	}
	if reported != 1000 {
		t.Errorf("%d loads were reported", reported)
	}
}

// The version before parcels had runs made these for firstRun.
var olderParcels = []string{
	"504c5031000000000000002a000000006b40cfbe000000006b40cfc000000000000000000161e84be043",
	"504c5031000000000000002a000000006b40cfc0000000006b40cfc30100000000000000016172d85adc",
	"504c5031000000000000002a000000006b40cfc3000000006b40cfc4000000000000000001611777a2c8",
	"504c50310000000000000065000000006b40cfc4000000006b40cfc500000000000000000161" +
		"00000000000000026575070000000000000001" +
		"000000003b9aca00000000003b9aca00000000000000003c00000000000000007fffffffffffffff" +
		"f5ebfefc",
}

func TestAnOlderVersionsParcelsAreOneMoreRun(t *testing.T) {
	r := startReceiver(t, oneSourceConfig())
	var older [][]byte
	for _, text := range olderParcels {
		parcel, err := hex.DecodeString(text)
		if err != nil {
			t.Fatal(err)
		}
		older = append(older, parcel)
	}
	r.offer(nil, older...)
	r.offer(nil, secondRun(t).advanceTo(noonPlus(22))...)
	r.offer(ErrRepeat, older...)
	r.expectReports(loadsOfBothRuns, quietInFull)
}
