package pageload

// This has the helpers that several test files share. One that a single file needs stays in that file.

import (
	"fmt"
	"maps"
	"math/rand/v2"
	"slices"
	"testing"
	"time"
)

// Times, numbers and names.

var noon = time.Date(2027, 1, 8, 12, 0, 0, 0, time.UTC)

func noonPlus(seconds int) time.Time { return noon.Add(time.Duration(seconds) * time.Second) }

func inSeconds(duration time.Duration) int64 { return int64(duration / time.Second) }

// anySize returns a number below 2^bits, and is as likely to have few digits as many.
func anySize(random *rand.Rand, bits int) int64 {
	return random.Int64() >> (63 - random.IntN(bits+1))
}

// numbered returns names such as "region 0" and "region 1".
func numbered(kind string, count int) (names []string) {
	for i := range count {
		names = append(names, fmt.Sprint(kind, " ", i))
	}
	return names
}

// Settings.

func minutes() Config {
	return Config{
		Regions:     []string{"eu", "us"},
		Windows:     []Window{{Length: time.Minute, Step: time.Minute}},
		Percentiles: []float64{50, 99.9},
		MaxLead:     2 * time.Second,
		MemoryLimit: 1 << 20,
	}
}

func medianConfig(windows ...Window) Config {
	return Config{Regions: []string{"eu"}, Windows: windows, Percentiles: []float64{50}, MemoryLimit: 1 << 20}
}

func senderConfig(name string) Config {
	return Config{
		Regions:     []string{"eu", "us"},
		Windows:     []Window{{10 * time.Second, 10 * time.Second}},
		Percentiles: []float64{50, 99},
		MaxLateness: 2 * time.Second,
		MaxLead:     10 * time.Second,
		MemoryLimit: 1 << 30,
		Name:        name,
		Send:        func([]byte) {},
	}
}

func receiverConfig() Config {
	config := senderConfig("")
	config.Send, config.Sources = nil, []string{"a", "b"}
	config.Regions, config.MaxLateness = []string{"us", "eu"}, 20*time.Second
	return config
}

func oneSourceConfig() Config {
	config := receiverConfig()
	config.Regions, config.Sources = []string{"eu"}, []string{"a"}
	return config
}

func smallestLimit(t *testing.T, config Config) (limit int64) {
	config.MemoryLimit = 0
	_, refusal := New(config, noon)
	const format = "pageload: these settings need a memory limit of at least %d"
	if _, err := fmt.Sscanf(refusal.Error(), format, &limit); err != nil {
		t.Fatal(refusal)
	}
	return limit
}

func withSmallestLimit(t *testing.T, config Config) Config {
	config.MemoryLimit = smallestLimit(t, config)
	return config
}

// Calls that have to succeed.

func startAt(t testing.TB, config Config, now time.Time) *Tracker {
	t.Helper()
	tracker, err := New(config, now)
	if err != nil {
		t.Fatal(err)
	}
	t.Cleanup(tracker.Close)
	return tracker
}

func startAtNoon(t testing.TB, config Config) *Tracker {
	t.Helper()
	return startAt(t, config, noon)
}

func recordAll(t testing.TB, tracker *Tracker, count int, load Measurement) {
	t.Helper()
	if refusals, err := tracker.RecordAll(slices.Repeat([]Measurement{load}, count)); refusals != nil || err != nil {
		t.Fatal(refusals, err)
	}
}

func advance(t testing.TB, tracker *Tracker, now time.Time) []Report {
	t.Helper()
	reports, err := tracker.Advance(now)
	if err != nil {
		t.Fatal(err)
	}
	return reports
}

// Capped heaps.

// startCapped starts a tracker at noon, in a heap that stops any call that would take it past its limit.
func startCapped(t *testing.T, config Config) *Tracker {
	t.Helper()
	return startCappedAt(t, config, config.MemoryLimit)
}

func startCappedAt(t *testing.T, config Config, bytes int64) *Tracker {
	t.Helper()
	tracker := startAtNoon(t, config)
	setSize(&tracker.state.heap.limit, bytes)
	return tracker
}

// setSize is generic because a test can't name C's types.
func setSize[Size ~uint64](size *Size, bytes int64) { *size = Size(bytes) }

// A heap's cap leaves out the blocks' headers, the spare blocks and the rounding to pages, which the pool counts.
func finishWithinLimit(tracker *Tracker) error {
	if held := int64(tracker.state.pool.held); held > tracker.config.MemoryLimit {
		return fmt.Errorf("its pool holds %d bytes", held)
	}
	_, err := tracker.Finish()
	return err
}

// Senders and receivers.

// A sender is a Tracker, along with the parcels that it has sent.
type sender struct {
	*Tracker
	t       *testing.T
	parcels [][]byte
}

func startSender(t *testing.T, config Config, now time.Time) *sender {
	t.Helper()
	s := &sender{t: t}
	config.Send = func(parcel []byte) { s.parcels = append(s.parcels, parcel) }
	s.Tracker = startAt(t, config, now)
	return s
}

func (s *sender) record(count int, load Measurement) {
	s.t.Helper()
	recordAll(s.t, s.Tracker, count, load)
}

// advanceTo and finish each return all of the parcels that it has ever sent.
func (s *sender) advanceTo(now time.Time) [][]byte {
	s.t.Helper()
	advance(s.t, s.Tracker, now)
	return s.parcels
}

func (s *sender) finish() [][]byte {
	s.t.Helper()
	if _, err := s.Finish(); err != nil {
		s.t.Fatal(err)
	}
	return s.parcels
}

// A receiver is a Tracker with sources, along with the test that it answers to.
type receiver struct {
	*Tracker
	t *testing.T
}

// startReceiver starts one at noon, and moves its clock on by 12 seconds.
func startReceiver(t *testing.T, config Config) receiver {
	t.Helper()
	r := receiver{startAtNoon(t, config), t}
	advance(t, r.Tracker, noonPlus(12))
	return r
}

// startCappedReceiver leaves its clock at noon.
func startCappedReceiver(t *testing.T, config Config) receiver {
	t.Helper()
	return receiver{startCapped(t, config), t}
}

func (r receiver) offer(want error, parcels ...[]byte) {
	r.t.Helper()
	for i, parcel := range parcels {
		if err := r.Receive(parcel); err != want {
			r.t.Fatalf("parcel %d: got %v, want %v", i, err, want)
		}
	}
}

// closeWindows closes the first few 10-second windows after noon in one call, and returns their reports.
// They began after the receiver did, so just those that name a source should be partial.
func (r receiver) closeWindows(count int) []Report {
	r.t.Helper()
	reports := advance(r.t, r.Tracker, noonPlus(10*count).Add(r.config.MaxLateness))
	reports = reports[len(reports)-count:]
	for i, report := range reports {
		if report.Start != noonPlus(10*i) || report.End != noonPlus(10*i+10) || report.Partial != (report.Missing != nil) {
			r.t.Fatalf("window %d: got %+v", i, report)
		}
	}
	return reports
}

// expectReports closes as many windows as it's given descriptions of.
func (r receiver) expectReports(want ...string) {
	r.t.Helper()
	for i, report := range r.closeWindows(len(want)) {
		if got := describe(report); got != want[i] {
			r.t.Errorf("window %d:\ngot  %s\nwant %s", i, got, want[i])
		}
	}
}

// describe gives the loads, timeouts and estimates, overall and for each region if there are several.
// Any missing sources come last.
func describe(report Report) string {
	brief := func(summary Summary) string { return fmt.Sprint(summary.Count, summary.Timeouts, summary.Estimates) }
	text := "all " + brief(report.Overall)
	if len(report.Regions) > 1 {
		for _, region := range slices.Sorted(maps.Keys(report.Regions)) {
			text += ", " + region + " " + brief(report.Regions[region])
		}
	}
	if report.Missing != nil {
		text += fmt.Sprint(", missing ", report.Missing)
	}
	return text
}
