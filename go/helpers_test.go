package pageload

// This has the helpers that several test files share. One that a single file needs stays in that file.

import (
	"fmt"
	"math/rand/v2"
	"slices"
	"testing"
	"time"
)

// Times, numbers and names.

var noon = time.Date(2027, 1, 8, 12, 0, 0, 0, time.UTC)

func noonPlus(seconds int) time.Time { return noon.Add(time.Duration(seconds) * time.Second) }

func inSeconds(duration time.Duration) int64 { return int64(duration / time.Second) }

// anySize returns a number below 2^bits, and is as likely to have few digits as many.
func anySize(random *rand.Rand, bits int) int64 {
	return random.Int64() >> (63 - random.IntN(bits+1))
}

// numbered returns names such as "region 0" and "region 1".
func numbered(kind string, count int) (names []string) {
	for i := range count {
		names = append(names, fmt.Sprint(kind, " ", i))
	}
	return names
}

// Settings.

func minutes() Config {
	return Config{
		Regions:     []string{"eu", "us"},
		Windows:     []Window{{Length: time.Minute, Step: time.Minute}},
		Percentiles: []float64{50, 99.9},
		MaxLead:     2 * time.Second,
		MemoryLimit: 1 << 20,
	}
}

func senderConfig(name string) Config {
	return Config{
		Regions:     []string{"eu", "us"},
		Windows:     []Window{{10 * time.Second, 10 * time.Second}},
		Percentiles: []float64{50, 99},
		MaxLateness: 2 * time.Second,
		MaxLead:     10 * time.Second,
		MemoryLimit: 1 << 30,
		Name:        name,
		Send:        func([]byte) {},
	}
}

func receiverConfig() Config {
	config := senderConfig("")
	config.Send, config.Sources = nil, []string{"a", "b"}
	config.Regions, config.MaxLateness = []string{"us", "eu"}, 20*time.Second
	return config
}

func oneSourceConfig() Config {
	config := receiverConfig()
	config.Regions, config.Sources = []string{"eu"}, []string{"a"}
	return config
}

func smallestLimit(t *testing.T, config Config) (limit int64) {
	config.MemoryLimit = 0
	_, refusal := New(config, noon)
	const format = "pageload: these settings need a memory limit of at least %d"
	if _, err := fmt.Sscanf(refusal.Error(), format, &limit); err != nil {
		t.Fatal(refusal)
	}
	return limit
}

func withSmallestLimit(t *testing.T, config Config) Config {
	config.MemoryLimit = smallestLimit(t, config)
	return config
}

// Calls that have to succeed.

func startAt(t testing.TB, config Config, now time.Time) *Tracker {
	t.Helper()
	tracker, err := New(config, now)
	if err != nil {
		t.Fatal(err)
	}
	t.Cleanup(tracker.Close)
	return tracker
}

func startAtNoon(t testing.TB, config Config) *Tracker {
	t.Helper()
	return startAt(t, config, noon)
}

func recordAll(t testing.TB, tracker *Tracker, count int, load Measurement) {
	t.Helper()
	if refusals, err := tracker.RecordAll(slices.Repeat([]Measurement{load}, count)); refusals != nil || err != nil {
		t.Fatal(refusals, err)
	}
}

func advance(t testing.TB, tracker *Tracker, now time.Time) []Report {
	t.Helper()
	reports, err := tracker.Advance(now)
	if err != nil {
		t.Fatal(err)
	}
	return reports
}

// Capped heaps.

// startCapped starts a tracker at noon, in a heap that stops any call that would take it past its limit.
func startCapped(t *testing.T, config Config) *Tracker {
	t.Helper()
	return startCappedAt(t, config, config.MemoryLimit)
}

func startCappedAt(t *testing.T, config Config, bytes int64) *Tracker {
	t.Helper()
	tracker := startAtNoon(t, config)
	setSize(&tracker.state.heap.limit, bytes)
	return tracker
}

// setSize is generic because a test can't name C's types.
func setSize[Size ~uint64](size *Size, bytes int64) { *size = Size(bytes) }

// A heap's cap leaves out the blocks' headers, the spare blocks and the rounding to pages, which the pool counts.
func finishWithinLimit(tracker *Tracker) error {
	if held := int64(tracker.state.pool.held); held > tracker.config.MemoryLimit {
		return fmt.Errorf("its pool holds %d bytes", held)
	}
	_, err := tracker.Finish()
	return err
}
