package pageload

import (
	"fmt"
	"reflect"
	"slices"
	"testing"
	"time"
)

// A sender is a Tracker, along with the parcels that it has sent.
type sender struct {
	*Tracker
	parcels [][]byte
}

func startSender(t testing.TB, config Config, now time.Time) *sender {
	t.Helper()
	s := &sender{}
	config.Send = func(parcel []byte) { s.parcels = append(s.parcels, parcel) }
	s.Tracker = startAt(t, config, now)
	return s
}

// A site has senders a and b, and their receiver, whose clock is at 12 seconds past noon.
type site struct {
	*testing.T
	a, b     *sender
	receiver *Tracker
}

func startSite(t *testing.T) *site {
	s := &site{t, startSender(t, senderConfig("a"), noon), startSender(t, senderConfig("b"), noon), startAtNoon(t, receiverConfig())}
	advance(t, s.receiver, noonPlus(12))
	return s
}

func (s *site) recordInA() {
	recordAll(s, s.a.Tracker, 150, Measurement{Region: "eu", At: noonPlus(3), LoadTime: time.Second})
}

func (s *site) recordInB() {
	recordAll(s, s.b.Tracker, 47, Measurement{Region: "us", At: noonPlus(4), LoadTime: 2 * time.Second})
	recordAll(s, s.b.Tracker, 3, Measurement{Region: "us", At: noonPlus(4), LoadTime: 30 * time.Second, TimedOut: true})
}

// parcels moves the senders' clocks to 12 seconds past noon, and returns all that they've sent.
func (s *site) parcels() [][]byte {
	advance(s, s.a.Tracker, noonPlus(12))
	advance(s, s.b.Tracker, noonPlus(12))
	return slices.Concat(s.a.parcels, s.b.parcels)
}

// usualParcels returns b's parcel with loads apart from the others. It's followed by one quiet one.
func (s *site) usualParcels() (others [][]byte, loadsOfB []byte) {
	s.recordInA()
	s.recordInB()
	all := s.parcels()
	loadsOfB = all[len(all)-2]
	return slices.Delete(all, len(all)-2, len(all)-1), loadsOfB
}

func (s *site) offer(want error, parcels ...[]byte) {
	s.Helper()
	for i, parcel := range parcels {
		if err := s.receiver.Receive(parcel); err != want {
			s.Fatalf("parcel %d: got %v, want %v", i, err, want)
		}
	}
}

// report closes the receiver's first 10 seconds after noon.
func (s *site) report(missing ...string) Report {
	s.Helper()
	reports := advance(s, s.receiver, noonPlus(30))
	report := reports[len(reports)-1]
	if report.Start != noon || report.End != noonPlus(10) ||
		report.Partial != (missing != nil) || !reflect.DeepEqual(report.Missing, missing) {
		s.Fatalf("got %+v, want %q to be missing", report, missing)
	}
	return report
}

const (
	loadsOfBoth = "all 200 3 [p50 1s to 1s p99 at least 30s], eu 150 0 [p50 1s to 1s p99 1s to 1s], " +
		"us 50 3 [p50 2s to 2s p99 too few (needs 100)]"
	loadsOfA = "all 150 0 [p50 1s to 1s p99 1s to 1s], eu 150 0 [p50 1s to 1s p99 1s to 1s], " +
		"us 0 0 [p50 too few (needs 2) p99 too few (needs 100)]"
)

func (s *site) expectReport(want string, missing ...string) {
	s.Helper()
	report := s.report(missing...)
	brief := func(summary Summary) string { return fmt.Sprint(summary.Count, summary.Timeouts, summary.Estimates) }
	got := fmt.Sprintf("all %s, eu %s, us %s", brief(report.Overall), brief(report.Regions["eu"]), brief(report.Regions["us"]))
	if got != want {
		s.Errorf("got  %s\nwant %s", got, want)
	}
}

func TestTwoSendersMakeOneReport(t *testing.T) {
	s := startSite(t)
	s.recordInA()
	s.recordInB()
	s.offer(nil, s.parcels()...)
	s.expectReport(loadsOfBoth)
}

func TestParcelsCountOnceInAnyOrder(t *testing.T) {
	s := startSite(t)
	s.recordInA()
	s.recordInB()
	parcels := s.parcels()
	slices.Reverse(parcels)
	s.offer(nil, parcels...)
	s.offer(ErrRepeat, parcels...)
	s.expectReport(loadsOfBoth)
}

func TestAParcelThatIsHeldBackLeavesItsSourceMissing(t *testing.T) {
	s := startSite(t)
	others, heldBack := s.usualParcels()
	s.offer(nil, others...)
	s.expectReport(loadsOfA, "b")
	s.offer(ErrTooLate, heldBack)
}

func TestADamagedParcelChangesNothing(t *testing.T) {
	s := startSite(t)
	others, good := s.usualParcels()
	s.offer(ErrDamaged, good[:len(good)-1], append(slices.Clone(good), 0), nil, []byte{})
	for i := range good {
		bad := slices.Clone(good)
		bad[i]++
		s.offer(ErrDamaged, bad)
	}
	s.offer(nil, append(others, good)...)
	s.expectReport(loadsOfBoth)
}

func TestAnUnknownRegionOrSourceRefusesTheWholeParcel(t *testing.T) {
	s := startSite(t)
	config := senderConfig("b")
	config.Regions = append(config.Regions, "asia")
	s.b = startSender(t, config, noon)
	recordAll(t, s.b.Tracker, 1, Measurement{Region: "asia", At: noonPlus(4)})
	others, withAsia := s.usualParcels()
	s.offer(ErrUnknownRegion, withAsia)
	s.offer(nil, others...)

	c := startSender(t, senderConfig("c"), noon)
	advance(t, c.Tracker, noonPlus(12))
	s.offer(ErrUnknownSource, c.parcels[1])
	s.expectReport(loadsOfA, "b")
}

func TestASenderThatStartedLateIsMissing(t *testing.T) {
	s := startSite(t)
	s.b = startSender(t, senderConfig("b"), noonPlus(2))
	s.recordInA()
	s.recordInB()
	s.offer(nil, s.parcels()...)
	s.expectReport(loadsOfBoth, "b")
}

func TestASenderThatFinishedEarlyIsMissing(t *testing.T) {
	s := startSite(t)
	s.recordInA()
	s.recordInB()
	advance(t, s.a.Tracker, noonPlus(12))
	advance(t, s.b.Tracker, noonPlus(5))
	if _, err := s.b.Finish(); err != nil {
		t.Fatal(err)
	}
	s.offer(nil, slices.Concat(s.a.parcels, s.b.parcels)...)
	s.expectReport(loadsOfBoth, "b")
}

func TestAQuietSenderIsNotMissing(t *testing.T) {
	s := startSite(t)
	s.recordInA()
	s.offer(nil, s.parcels()...)
	s.expectReport(loadsOfA)
}

func TestTheStatedErrorAllowsForASendersCombinedBuckets(t *testing.T) {
	s := startSite(t)
	s.a = startSender(t, withSmallestLimit(t, senderConfig("a")), noon)
	for i := range 10_000 {
		recordAll(t, s.a.Tracker, 1, Measurement{Region: "eu", At: noonPlus(3), LoadTime: time.Duration(1+i) * time.Millisecond})
	}
	s.recordInB()
	s.offer(nil, s.parcels()...)

	eu := s.report().Regions["eu"]
	for i, truth := range []time.Duration{5 * time.Second, 9900 * time.Millisecond} {
		low, high := eu.Estimates[i].Low, eu.Estimates[i].High
		if truth < low || truth > high || float64(high-low) > float64(low)*eu.RelativeError || eu.RelativeError != 0.25 {
			t.Errorf("got %+v, but the truth is %v", eu, truth)
		}
	}
}

func TestAMillionLoadsAndADayMakeAFewSmallParcels(t *testing.T) {
	a := startSender(t, senderConfig("a"), noon)
	recordAll(t, a.Tracker, 1_000_000, Measurement{Region: "eu", At: noonPlus(3), LoadTime: time.Second})
	advance(t, a.Tracker, noon.Add(24*time.Hour))
	if len(a.parcels) != 4 || slices.ContainsFunc(a.parcels, func(parcel []byte) bool { return len(parcel) >= 1000 }) {
		t.Errorf("got %q", a.parcels)
	}
}

func TestSendMayUseItsOwnTracker(t *testing.T) {
	var tracker *Tracker
	var got []error
	config := senderConfig("a")
	config.Send = func([]byte) { got = append(got, tracker.Record(Measurement{Region: "eu", At: noon})) }
	tracker = startAtNoon(t, config)
	advance(t, tracker, noonPlus(1))
	tracker.Finish()
	if want := []error{nil, ErrClosed, ErrClosed}; !slices.Equal(got, want) {
		t.Errorf("got %v, want %v", got, want)
	}
}
