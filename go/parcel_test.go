package pageload

// These tests pass the parcels of two senders, a and b, to their receiver.

import (
	"slices"
	"testing"
	"time"
)

func recordUsualLoadsOfA(a *sender) {
	a.record(150, Measurement{Region: "eu", At: noonPlus(3), LoadTime: time.Second})
}

func recordUsualLoadsOfB(b *sender) {
	b.record(47, Measurement{Region: "us", At: noonPlus(4), LoadTime: 2 * time.Second})
	b.record(3, Measurement{Region: "us", At: noonPlus(4), LoadTime: 30 * time.Second, TimedOut: true})
}

// parcelsOfA and parcelsOfB are what each has sent by 12 seconds past noon, given its usual loads.
func parcelsOfA(t *testing.T) [][]byte {
	a := startSender(t, senderConfig("a"), noon)
	recordUsualLoadsOfA(a)
	return a.advanceTo(noonPlus(12))
}

func parcelsOfB(t *testing.T) [][]byte {
	b := startSender(t, senderConfig("b"), noon)
	recordUsualLoadsOfB(b)
	return b.advanceTo(noonPlus(12))
}

// holdBackLoads takes out the last parcel with loads, which is followed by one quiet one.
func holdBackLoads(parcels [][]byte) (others [][]byte, withLoads []byte) {
	at := len(parcels) - 2
	return slices.Concat(parcels[:at], parcels[at+1:]), parcels[at]
}

const (
	loadsOfBoth = "all 200 3 [p50 1s to 1s p99 at least 30s], eu 150 0 [p50 1s to 1s p99 1s to 1s], " +
		"us 50 3 [p50 2s to 2s p99 too few (needs 100)]"
	loadsOfA = "all 150 0 [p50 1s to 1s p99 1s to 1s], eu 150 0 [p50 1s to 1s p99 1s to 1s], " +
		"us 0 0 [p50 too few (needs 2) p99 too few (needs 100)]"
)

func TestTwoSendersMakeOneReport(t *testing.T) {
	r := startReceiver(t, receiverConfig())
	r.offer(nil, slices.Concat(parcelsOfA(t), parcelsOfB(t))...)
	r.expectReports(loadsOfBoth)
}

func TestParcelsCountOnceInAnyOrder(t *testing.T) {
	r := startReceiver(t, receiverConfig())
	parcels := slices.Concat(parcelsOfA(t), parcelsOfB(t))
	slices.Reverse(parcels)
	r.offer(nil, parcels...)
	r.offer(ErrRepeat, parcels...)
	r.expectReports(loadsOfBoth)
}

func TestAParcelThatIsHeldBackLeavesItsSourceMissing(t *testing.T) {
	r := startReceiver(t, receiverConfig())
	others, heldBack := holdBackLoads(slices.Concat(parcelsOfA(t), parcelsOfB(t)))
	r.offer(nil, others...)
	r.expectReports(loadsOfA + ", missing [b]")
	r.offer(ErrTooLate, heldBack)
}

func TestADamagedParcelChangesNothing(t *testing.T) {
	r := startReceiver(t, receiverConfig())
	others, good := holdBackLoads(slices.Concat(parcelsOfA(t), parcelsOfB(t)))
	r.offer(ErrDamaged, good[:len(good)-1], append(slices.Clone(good), 0), nil, []byte{})
	for i := range good {
		bad := slices.Clone(good)
		bad[i]++
		r.offer(ErrDamaged, bad)
	}
	r.offer(nil, append(others, good)...)
	r.expectReports(loadsOfBoth)
}

func TestAnUnknownRegionOrSourceRefusesTheWholeParcel(t *testing.T) {
	r := startReceiver(t, receiverConfig())
	config := senderConfig("b")
	config.Regions = append(config.Regions, "asia")
	b := startSender(t, config, noon)
	b.record(1, Measurement{Region: "asia", At: noonPlus(4)})
	recordUsualLoadsOfB(b)
	others, withAsia := holdBackLoads(slices.Concat(parcelsOfA(t), b.advanceTo(noonPlus(12))))
	r.offer(ErrUnknownRegion, withAsia)
	r.offer(nil, others...)

	c := startSender(t, senderConfig("c"), noon)
	r.offer(ErrUnknownSource, c.advanceTo(noonPlus(12))[1])
	r.expectReports(loadsOfA + ", missing [b]")
}

func TestASenderThatStartedLateIsMissing(t *testing.T) {
	r := startReceiver(t, receiverConfig())
	b := startSender(t, senderConfig("b"), noonPlus(2))
	recordUsualLoadsOfB(b)
	r.offer(nil, slices.Concat(parcelsOfA(t), b.advanceTo(noonPlus(12)))...)
	r.expectReports(loadsOfBoth + ", missing [b]")
}

func TestASenderThatFinishedEarlyIsMissing(t *testing.T) {
	r := startReceiver(t, receiverConfig())
	b := startSender(t, senderConfig("b"), noon)
	recordUsualLoadsOfB(b)
	b.advanceTo(noonPlus(5))
	r.offer(nil, slices.Concat(parcelsOfA(t), b.finish())...)
	r.expectReports(loadsOfBoth + ", missing [b]")
}

func TestAQuietSenderIsNotMissing(t *testing.T) {
	r := startReceiver(t, receiverConfig())
	b := startSender(t, senderConfig("b"), noon)
	r.offer(nil, slices.Concat(parcelsOfA(t), b.advanceTo(noonPlus(12)))...)
	r.expectReports(loadsOfA)
}

func TestTheStatedErrorAllowsForASendersCombinedBuckets(t *testing.T) {
	r := startReceiver(t, receiverConfig())
	a := startSender(t, withSmallestLimit(t, senderConfig("a")), noon)
	for i := range 10_000 {
		a.record(1, Measurement{Region: "eu", At: noonPlus(3), LoadTime: time.Duration(1+i) * time.Millisecond})
	}
	r.offer(nil, slices.Concat(a.advanceTo(noonPlus(12)), parcelsOfB(t))...)

	report := r.closeWindows(1)[0]
	if report.Missing != nil {
		t.Errorf("%q were missing", report.Missing)
	}
	eu := report.Regions["eu"]
	for i, truth := range []time.Duration{5 * time.Second, 9900 * time.Millisecond} {
		low, high := eu.Estimates[i].Low, eu.Estimates[i].High
		if truth < low || truth > high || float64(high-low) > float64(low)*eu.RelativeError || eu.RelativeError != 0.25 {
			t.Errorf("got %+v, but the truth is %v", eu, truth)
		}
	}
}

func TestAMillionLoadsAndADayMakeAFewSmallParcels(t *testing.T) {
	a := startSender(t, senderConfig("a"), noon)
	a.record(1_000_000, Measurement{Region: "eu", At: noonPlus(3), LoadTime: time.Second})
	a.advanceTo(noon.Add(24 * time.Hour))
	if len(a.parcels) != 4 || slices.ContainsFunc(a.parcels, func(parcel []byte) bool { return len(parcel) >= 1000 }) {
		t.Errorf("got %q", a.parcels)
	}
}

func TestSendMayUseItsOwnTracker(t *testing.T) {
	var tracker *Tracker
	var got []error
	config := senderConfig("a")
	config.Send = func([]byte) { got = append(got, tracker.Record(Measurement{Region: "eu", At: noon})) }
	tracker = startAtNoon(t, config)
	advance(t, tracker, noonPlus(1))
	tracker.Finish()
	if want := []error{nil, ErrClosed, ErrClosed}; !slices.Equal(got, want) {
		t.Errorf("got %v, want %v", got, want)
	}
}
