package pageload

// These tests give a receiver the worst parcels that they can, in a heap that's capped at its limit.

import (
	"encoding/binary"
	"errors"
	"fmt"
	"hash/crc32"
	"math"
	"math/rand/v2"
	"slices"
	"strings"
	"testing"
	"time"
)

func appendNumbers(bytes []byte, numbers ...int64) []byte {
	for _, number := range numbers {
		bytes = binary.BigEndian.AppendUint64(bytes, uint64(number))
	}
	return bytes
}

func appendName(bytes []byte, name string) []byte {
	return append(appendNumbers(bytes, int64(len(name))), name...)
}

func forge(source string, at time.Time, regions ...[]byte) []byte {
	return forgeRun(source, 0, at, regions...)
}

// forgeRun makes a parcel for one whole second, in the format that src/parcels.stet describes.
func forgeRun(source string, run int, at time.Time, regions ...[]byte) []byte {
	label := append(appendNumbers(nil, at.Unix(), at.Unix()+1), 1)
	return seal(slices.Concat(appendNumbers(appendName(label, source), int64(run)), slices.Concat(regions...)))
}

func seal(contents []byte) []byte {
	parcel := append(appendNumbers([]byte("PLP2"), int64(len(contents)+16)), contents...)
	return binary.BigEndian.AppendUint32(parcel, crc32.ChecksumIEEE(parcel))
}

// forgeRegion has so many loads in each of so many buckets.
func forgeRegion(name string, buckets int, loads int64) []byte {
	region := appendNumbers(append(appendName(nil, name), 7), int64(buckets))
	for i := range buckets {
		took := int64(128+i%128) << (i / 128 % 56)
		region = appendNumbers(region, took, took, loads, 0, math.MaxInt64)
	}
	return region
}

func TestForgedCountsCannotOverflowAWindow(t *testing.T) {
	config := receiverConfig()
	config.Windows, config.MaxLead = []Window{{time.Second, time.Second}, {16 * time.Second, 4 * time.Second}}, time.Minute
	r := startCappedReceiver(t, withSmallestLimit(t, config))
	const most = 1 << 62 / (16 * 2)
	for second := range 60 {
		for _, source := range config.Sources {
			at := noonPlus(second)
			r.offer(ErrDamaged, forge(source, at, forgeRegion("eu", 1, math.MaxInt64)),
				forge(source, at, forgeRegion("eu", 2, most/2), forgeRegion("us", 1, 1)))
			r.offer(nil, forge(source, at, forgeRegion("eu", 1, most)))
		}
	}

	var largest int64
	for _, report := range advance(t, r.Tracker, noonPlus(100)) {
		largest = max(largest, report.Overall.Count)
	}
	if largest != 1<<62 {
		t.Errorf("the largest window had %d loads", largest)
	}
}

func TestForgedRunsCannotOverflowAWindowTogether(t *testing.T) {
	config := receiverConfig()
	config.Windows, config.MaxLead = []Window{{16 * time.Second, 16 * time.Second}}, time.Minute
	r := startCappedReceiver(t, withSmallestLimit(t, config))
	const most = 1 << 62 / (16 * 2)
	for second := range 16 {
		at := noonPlus(second)
		recordAll(t, r.Tracker, 1, Measurement{Region: "eu", At: at})
		r.offer(nil, forgeRun("a", 1, at, forgeRegion("eu", 1, most)), forgeRun("a", 2, at, forgeRegion("us", 1, most-1)))
		r.offer(ErrNoRoom, forgeRun("a", 3, at, forgeRegion("eu", 1, most)), forgeRun("b", 3, at, forgeRegion("eu", 2, 1)))
		r.offer(nil, forgeRun("a", 3, at, forgeRegion("eu", 1, 1)), forgeRun("b", 3, at))
		r.offer(ErrRepeat, forgeRun("a", 3, at, forgeRegion("eu", 1, 1)))
	}

	reports := advance(t, r.Tracker, noonPlus(36))
	if count := reports[len(reports)-1].Overall.Count; count != 1<<62+16 {
		t.Errorf("the window had %d loads", count)
	}
}

func TestForgedBytesNeverCloseTheReceiver(t *testing.T) {
	r := startCappedReceiver(t, withSmallestLimit(t, receiverConfig()))
	random := rand.New(rand.NewPCG(8, 8))
	seen := map[error]bool{}
	for round := range 50_000 {
		now := noonPlus(round / 3)
		good := forge("a", noonPlus(round/3+random.IntN(36)-22), forgeRegion("eu", 1+random.IntN(2), 1), forgeRegion("us", 1, 2))
		contents := good[12 : len(good)-4]
		for range 1 + random.IntN(2) {
			extreme := []int64{0, 1, -1, math.MinInt64, math.MaxInt64, 1 << 56, anySize(random, 63)}[random.IntN(7)]
			copy(contents[random.IntN(len(contents)):], appendNumbers(nil, extreme)[:1+random.IntN(8)])
		}
		err := r.Receive(seal(contents))
		if errors.Is(err, ErrClosed) {
			t.Fatalf("%x: %v", contents, err)
		}
		seen[err] = true
		advance(t, r.Tracker, now)
	}
	if err := finishWithinLimit(r.Tracker); err != nil || len(seen) != 7 {
		t.Errorf("got %v, after %v", err, seen)
	}
}

// grown checks settings in which one thing that a sender or a receiver is charged for is large.
func grown(t *testing.T, check func(*testing.T, Config)) {
	for name, grow := range map[string]func(*Config, int){
		"regions":      func(c *Config, n int) { c.Regions = numbered("region", n) },
		"region names": func(c *Config, n int) { c.Regions[0] = strings.Repeat("r", 1000*n) },
		"sources":      func(c *Config, n int) { c.Sources = numbered("source", n) },
		"source names": func(c *Config, n int) { c.Sources[0] = strings.Repeat("s", 1000*n) },
		"ahead":        func(c *Config, n int) { c.MaxLead = time.Duration(n) * time.Second },
		"sources, and ahead": func(c *Config, n int) {
			c.Sources, c.MaxLead = numbered("source", 100), time.Duration(n)*time.Second
		},
	} {
		for _, n := range []int{1, 2, 3, 5, 17, 65, 257} {
			config := Config{Regions: []string{"eu"}, Windows: []Window{{time.Second, time.Second}}, Sources: []string{"a"}}
			grow(&config, n)
			t.Run(fmt.Sprint(n, " ", name), func(t *testing.T) { check(t, config) })
		}
	}
}

// fillWithRuns offers one second from new runs until there's no room, and returns how many were taken.
func (r receiver) fillWithRuns(source string, at time.Time, regions ...[]byte) int {
	r.t.Helper()
	for taken := 0; ; taken++ {
		if err := r.Receive(forgeRun(source, 1+taken, at, regions...)); err == ErrNoRoom {
			return taken
		} else if err != nil {
			r.t.Fatal(err)
		}
	}
}

// Every other second comes first, which leaves the most gaps to keep track of. Runs fill what's left.
func TestAReceiverStaysWithinTheLimitAsEachSettingGrows(t *testing.T) {
	grown(t, func(t *testing.T, config Config) {
		r := startCappedReceiver(t, withSmallestLimit(t, config))
		lead := int(inSeconds(config.MaxLead))
		for second := range lead + 1 {
			recordAll(t, r.Tracker, 1, Measurement{Region: config.Regions[0], At: noonPlus(second)})
		}
		for _, source := range config.Sources {
			for second := 1; second <= lead; second += 2 {
				r.offer(nil, forge(source, noonPlus(second)))
			}
		}
		r.offer(nil, forge(config.Sources[0], noon, forgeRegion(config.Regions[0], 20_000, 1)))
		for _, source := range config.Sources {
			r.fillWithRuns(source, noon)
		}
		advance(t, r.Tracker, noonPlus(1))
		if err := finishWithinLimit(r.Tracker); err != nil {
			t.Error(err)
		}
	})
}

// Each source is given all that it can be, in any order, while every histogram is in use too.
func TestNoParcelsTakeAReceiverPastItsLimit(t *testing.T) {
	for seed := range uint64(300) {
		t.Run(fmt.Sprint("seed ", seed), func(t *testing.T) {
			random := rand.New(rand.NewPCG(seed, 10))
			open, morePlaces := 1+random.IntN(1<<random.IntN(10)), random.IntN(1<<random.IntN(10))
			config := Config{
				Regions: []string{"eu"},
				Windows: []Window{{time.Second, time.Second}},
				MaxLead: time.Duration(open-1) * time.Second,
			}
			padding := strings.Repeat("s", random.IntN(1<<random.IntN(10)))
			for i := range 1 + random.IntN(min(500, 15_000/(open+morePlaces))) {
				config.Sources = append(config.Sources, fmt.Sprint(i, padding))
			}
			config.MemoryLimit = smallestLimit(t, config) + int64(48*morePlaces*len(config.Sources))
			r := startCappedReceiver(t, config)

			for second := range open {
				recordAll(t, r.Tracker, 1, Measurement{Region: "eu", At: noonPlus(second)})
			}
			r.fillEverySource(random, open)
			advance(t, r.Tracker, noonPlus(1))
			if err := finishWithinLimit(r.Tracker); err != nil {
				t.Errorf("%d sources and %d open seconds, in %d bytes: %v", len(config.Sources), open, config.MemoryLimit, err)
			}
		})
	}
}

// fillEverySource offers every other open second, from one run after another, until no source has room.
// The sources take turns of a drawn length, so that they may grow together or one at a time.
func (r receiver) fillEverySource(random *rand.Rand, open int) {
	r.t.Helper()
	sources, taken := slices.Clone(r.config.Sources), map[string]int{}
	turn, perRun := []int{1, 1, 5, 1000}[random.IntN(4)], (open+1)/2
	for len(sources) > 0 {
		sources = slices.DeleteFunc(sources, func(source string) (isFull bool) {
			for range turn {
				run, second := taken[source]/perRun, taken[source]%perRun*2
				err := r.Receive(forgeRun(source, run, noonPlus(second), forgeRegion("eu", 1, 1)))
				if err == ErrNoRoom && taken[source] >= open+3 {
					return true
				} else if err != nil {
					r.t.Fatalf("after %d parcels from %s: %v", taken[source], source, err)
				}
				taken[source]++
			}
			return false
		})
	}
}

func TestASenderStaysWithinTheLimitAsEachSettingGrows(t *testing.T) {
	grown(t, func(t *testing.T, config Config) {
		config.Name, config.Send, config.Sources = config.Sources[0], func([]byte) {}, nil
		tracker := startCapped(t, withSmallestLimit(t, config))
		for _, region := range config.Regions {
			for bit := range 64 {
				recordAll(t, tracker, 1, Measurement{Region: region, At: noon, LoadTime: math.MaxInt64 >> bit})
			}
		}
		for second := range int(inSeconds(config.MaxLead)) + 1 {
			recordAll(t, tracker, 1, Measurement{Region: config.Regions[0], At: noonPlus(second)})
		}
		advance(t, tracker, noonPlus(1))
		if err := finishWithinLimit(tracker); err != nil {
			t.Error(err)
		}
	})
}

func TestAReceiverForgetsTheGapsInClosedSeconds(t *testing.T) {
	r := startCappedReceiver(t, withSmallestLimit(t, receiverConfig()))
	for second := 0; second < 40_000; second += 2 {
		advance(t, r.Tracker, noonPlus(second))
		r.offer(nil, forge("a", noonPlus(second)))
	}
}

// Runs use the memory that histograms can't, so this has every histogram exist, and combine its buckets.
func TestRunsAndHistogramsFitTheLimitTogether(t *testing.T) {
	for _, limit := range []int64{40 << 10, 300 << 10, 1 << 20, 3 << 20} {
		config := Config{Regions: []string{"eu"}, Windows: []Window{{2 * time.Second, 2 * time.Second}}, Sources: []string{"a"}, MemoryLimit: limit}
		r := startCappedReceiver(t, config)
		for second := range 4 {
			at := noonPlus(second)
			advance(t, r.Tracker, at)
			r.offer(nil, forge("a", at, forgeRegion("eu", 7000, 1)))
			if second%2 == 1 {
				r.fillWithRuns("a", at, forgeRegion("eu", 1, 1))
				r.offer(ErrNoRoom, forgeRun("a", -1, at, forgeRegion("eu", 7000, 1)))
			}
		}
		if err := finishWithinLimit(r.Tracker); err != nil {
			t.Errorf("in %d bytes: %v", limit, err)
		}
	}
}

func TestASourceWithTooManyRunsOnlyLosesThoseThatDoNotFit(t *testing.T) {
	r := startCappedReceiver(t, withSmallestLimit(t, receiverConfig()))
	load := forgeRegion("eu", 1, 1)
	taken := r.fillWithRuns("a", noon, load)
	for run := 1; run <= taken; run++ {
		r.offer(ErrRepeat, forgeRun("a", run, noon, load))
	}
	r.offer(nil, forgeRun("a", 1, noonPlus(1), load), forge("b", noon, load))

	waiting := forge("a", noonPlus(1), load)
	advance(t, r.Tracker, noonPlus(20))
	r.offer(ErrNoRoom, waiting)
	advance(t, r.Tracker, noonPlus(21))
	r.offer(nil, waiting)
	report := r.closeWindows(1)[0]
	if taken != 60 || report.Overall.Count != 63 || !slices.Equal(report.Missing, []string{"a", "b"}) {
		t.Errorf("got %s, after %d runs", describe(report), taken)
	}
}

func TestPlentyOfMemoryHasRoomForPlentyOfRuns(t *testing.T) {
	r := startReceiver(t, oneSourceConfig())
	for _, want := range []error{nil, ErrRepeat} {
		for _, run := range rand.New(rand.NewPCG(9, 9)).Perm(20_000) {
			r.offer(want, forgeRun("a", run, noon, forgeRegion("eu", 1, 1)))
		}
	}
	r.expectReports(
		"all 20000 0 [p50 128ns to 128ns p99 128ns to 128ns], missing [a]",
		"all 0 0 [p50 too few (needs 2) p99 too few (needs 100)], missing [a]")
}
