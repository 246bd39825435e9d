//go:build linux && !race

// These tests hold the memory limit against what the system says that the process has, which includes
// the spare blocks in each tracker's pool. The race detector needs much memory itself, so they run without it.
package footprint

import (
	"fmt"
	"math/rand/v2"
	"os"
	"os/exec"
	"runtime"
	"runtime/debug"
	"strings"
	"testing"
	"time"

	"pageload"
)

// This allows for Go's own heap and stacks, which the limit doesn't cover.
const goAllowance = 2 << 20

func TestThreadsThatTakeTurnsStayWithinTheLimit(t *testing.T) {
	if ranInOwnProcess(t) {
		return
	}
	threads := startThreads(t, 8)
	s := startStream(t, lastMinute())
	for _, onThread := range threads {
		onThread(func() { s.pass(60, 1) })
		s.expectWithinLimit()
	}
}

// Long names of many lengths are blocks of many sizes, which mustn't crowd the histograms out of the pool.
func TestASenderAndItsReceiverStayWithinTheirLimits(t *testing.T) {
	if ranInOwnProcess(t) {
		return
	}
	threads := startThreads(t, 8)
	config := lastMinute()
	for i := range config.Regions {
		config.Regions[i] += strings.Repeat(".", 1024+16*i)
	}
	config.Sources = []string{"a"}
	receiver := startStream(t, config)
	config.Sources, config.Name, config.Send = nil, "a", func(parcel []byte) {
		if err := receiver.tracker.Receive(parcel); err != nil {
			t.Error(err)
		}
		receiver.pass(1, 0)
	}
	sender := startStream(t, config)

	// Both are in this one process, so it may grow by their two limits together.
	bothLimits := sender.config.MemoryLimit + receiver.config.MemoryLimit
	for _, onThread := range threads {
		onThread(func() { sender.pass(60, 200) })
		expectGrowthWithin(t, sender.bytesBefore, bothLimits)
	}
}

// These settings have few histograms, so the runs get nearly all of the limit.
func TestEndlessRestartsKeepAReceiverWithinItsLimit(t *testing.T) {
	if ranInOwnProcess(t) {
		return
	}
	threads := startThreads(t, 8)
	config := lastMinute()
	config.Regions, config.Windows[0].Length, config.Sources = regions(1), time.Second, []string{"a"}
	receiver := startStream(t, config)
	var refusal error
	config.Sources, config.MemoryLimit = nil, 64<<10
	config.Name, config.Send = "a", func(parcel []byte) { refusal = receiver.tracker.Receive(parcel) }

	now := receiver.now
	for turn := 0; refusal == nil; turn++ {
		threads[turn%len(threads)](func() {
			for range 20_000 {
				now = now.Add(time.Microsecond)
				run, err := pageload.New(config, now)
				if err != nil {
					refusal = err
					return
				}
				run.Record(pageload.Measurement{Region: config.Regions[0], At: now})
				run.Finish()
			}
		})
		receiver.expectWithinLimit()
	}
	if refusal != pageload.ErrNoRoom {
		t.Error(refusal)
	}
}

// Every other parcel is lost, so each run needs a place for each one that arrives.
func TestAReceiverWithManySourcesStaysWithinItsLimit(t *testing.T) {
	if ranInOwnProcess(t) {
		return
	}
	config := pageload.Config{
		Regions:     []string{"eu"},
		Windows:     []pageload.Window{{Length: 10 * time.Second, Step: 10 * time.Second}},
		Percentiles: []float64{50},
	}
	var sources []string
	for i := range 10_000 {
		sources = append(sources, fmt.Sprint("s", i))
	}
	var parcels [2][66][][]byte
	for run := range parcels {
		for _, source := range sources {
			second, config := 0, config
			config.Name, config.MemoryLimit, config.Send = source, 64<<10, func(parcel []byte) {
				if second%2 == 0 {
					parcels[run][second] = append(parcels[run][second], parcel)
				}
				second++
			}
			sender := newStream(t, config, noon.Add(time.Duration(run)*time.Microsecond))
			sender.pass(66, 1)
			sender.tracker.Close()
		}
	}

	config.Sources, config.MaxLateness = sources, 65*time.Second
	config.MemoryLimit = smallestLimit(t, config)
	receiver, taken := startStream(t, config), 0
	receiver.pass(65, 0)
	for run := range parcels {
		for _, second := range parcels[run] {
			for _, parcel := range second {
				if err := receiver.tracker.Receive(parcel); err != nil {
					t.Fatal(err)
				}
				taken++
			}
		}
	}
	receiver.expectWithinLimit()
	runtime.KeepAlive(&parcels)
	if taken != 660_000 {
		t.Errorf("%d parcels were taken", taken)
	}
}

// Busy and quiet stretches follow each other, each on any thread, with any settings.
func TestNoStreamTakesTheProcessPastTheLimit(t *testing.T) {
	for seed := range uint64(24) {
		t.Run(fmt.Sprint(seed), func(t *testing.T) {
			if ranInOwnProcess(t) {
				return
			}
			random := rand.New(rand.NewPCG(seed, 5))
			threads := startThreads(t, 1+random.IntN(12))
			s := startStream(t, anyConfig(t, random))
			for range 20 {
				seconds, loads := 1+random.IntN(100), []int{0, 1, 1, 200}[random.IntN(4)]
				threads[random.IntN(len(threads))](func() { s.pass(seconds, loads) })
				s.expectWithinLimit()
			}
		})
	}
}

func TestLargeHistogramsThatAreFullStayWithinTheLimit(t *testing.T) {
	fillAThousandHistograms(t, 126<<20)
}

// The limits go from about the smallest that's allowed to the largest that these settings can use.
func TestFullHistogramsOfAnySizeStayWithinTheLimit(t *testing.T) {
	random := rand.New(rand.NewPCG(6, 6))
	for limit := int64(3 << 20); limit < 290<<20; limit += random.Int64N(50 << 20) {
		t.Run(fmt.Sprint(limit), func(t *testing.T) { fillAThousandHistograms(t, limit) })
	}
}

// fillAThousandHistograms gives each open second a load in every bucket that there could be.
func fillAThousandHistograms(t *testing.T, memoryLimit int64) {
	if ranInOwnProcess(t) {
		return
	}
	s := startStream(t, pageload.Config{
		Regions:     regions(1),
		Windows:     []pageload.Window{{Length: time.Second, Step: time.Second}},
		MaxLead:     999 * time.Second,
		MemoryLimit: memoryLimit,
	})
	batch := make([]pageload.Measurement, 128)
	for at := s.now; at.Sub(s.now) <= s.config.MaxLead; at = at.Add(time.Second) {
		for doubling := range 56 {
			for i := range batch {
				batch[i] = pageload.Measurement{Region: s.config.Regions[0], At: at, LoadTime: time.Duration(128+i) << doubling}
			}
			if refusals, err := s.tracker.RecordAll(batch); refusals != nil || err != nil {
				t.Fatal(refusals, err)
			}
		}
	}
	s.expectWithinLimit()
}

func TestATrackerThatEndsGivesItsMemoryBack(t *testing.T) {
	if ranInOwnProcess(t) {
		return
	}
	runtime.LockOSThread()
	bytesBefore := residentBytes(t)
	for round := range 6 {
		s := startStream(t, lastMinute())
		s.bytesBefore = bytesBefore
		s.pass(60, 1)
		s.pass(30, 0)
		s.expectWithinLimit()
		s.end(round%2 == 1)
	}
}

func TestReplacingATrackerTakesNoMoreMemory(t *testing.T) {
	config := lastMinute()
	config.Regions, config.MemoryLimit = regions(500), 100_000_000
	for _, c := range []struct {
		threads  int // With none, the test's own goroutine runs wherever Go puts it.
		finishes bool
	}{{0, true}, {0, false}, {8, true}, {8, false}} {
		t.Run(fmt.Sprint(c.threads, "_", c.finishes), func(t *testing.T) {
			if ranInOwnProcess(t) {
				return
			}
			threads := startThreads(t, c.threads)
			if c.threads == 0 {
				threads = append(threads, func(job func()) { job() })
			}
			bytesBefore := residentBytes(t)
			for round := range 40 {
				var s *stream
				onThread := threads[round%len(threads)]
				onThread(func() { s = newStream(t, config, noon); s.pass(70, 1) })
				expectGrowthWithin(t, bytesBefore, config.MemoryLimit)
				onThread(func() { s.end(c.finishes) })
			}
		})
	}
}

// Trackers with any settings are made, used and ended, each on any thread. Small ones come in crowds.
func TestTrackersThatComeAndGoStayWithinTheLimitsInUse(t *testing.T) {
	for seed := range uint64(12) {
		t.Run(fmt.Sprint(seed), func(t *testing.T) {
			if ranInOwnProcess(t) {
				return
			}
			random := rand.New(rand.NewPCG(seed, 11))
			threads := startThreads(t, 1+random.IntN(12))
			onAnyThread := func(job func()) { threads[random.IntN(len(threads))](job) }
			crowds := make([][]*stream, 1+random.IntN(3))
			var inUse, mostInUse int64
			bytesBefore := residentBytes(t)
			for range 12 {
				crowd := &crowds[random.IntN(len(crowds))]
				for _, s := range *crowd {
					onAnyThread(func() { s.end(random.IntN(2) == 0) })
					inUse -= s.config.MemoryLimit
				}
				*crowd = nil

				config := anyConfig(t, random)
				if random.IntN(2) == 0 {
					config.Regions = regions(1)
					config.MemoryLimit = smallestLimit(t, config)
				}
				onAnyThread(func() {
					for range 1 + random.Int64N(1+(20<<20)/config.MemoryLimit) {
						s := newStream(t, config, noon)
						s.pass(150, 1)
						*crowd, inUse = append(*crowd, s), inUse+config.MemoryLimit
					}
				})
				mostInUse = max(mostInUse, inUse)
				expectGrowthWithin(t, bytesBefore, mostInUse)
			}
		})
	}
}

func lastMinute() pageload.Config {
	return pageload.Config{
		Regions:     regions(100),
		Windows:     []pageload.Window{{Length: time.Minute, Step: time.Second}},
		Percentiles: []float64{50},
		MemoryLimit: 20 << 20,
	}
}

// anyConfig sets the smallest limit that's allowed. Each histogram is then smaller than a page, so the
// system counts all of it even while it's empty.
func anyConfig(t *testing.T, random *rand.Rand) pageload.Config {
	config := pageload.Config{
		Regions:     regions(1 + random.IntN(200)),
		Percentiles: []float64{50, 95, 99}[:random.IntN(4)],
		MaxLateness: time.Duration(random.IntN(30)) * time.Second,
	}
	for range 1 + random.IntN(3) {
		step := time.Duration(1+random.IntN(3)) * time.Second
		config.Windows = append(config.Windows, pageload.Window{Length: step * time.Duration(1+random.IntN(40)), Step: step})
	}

	config.MemoryLimit = smallestLimit(t, config)
	return config
}

func smallestLimit(t *testing.T, config pageload.Config) (limit int64) {
	config.MemoryLimit = 0
	_, refusal := pageload.New(config, time.Now())
	const format = "pageload: these settings need a memory limit of at least %d"
	if _, err := fmt.Sscanf(refusal.Error(), format, &limit); err != nil {
		t.Fatal(refusal)
	}
	return limit
}

// ranInOwnProcess runs the test again in a new process, where it can't use memory that another test
// freed. In that process it returns false.
func ranInOwnProcess(t *testing.T) bool {
	if os.Getenv("FOOTPRINT_TEST") == t.Name() {
		return false
	}
	child := exec.CommandContext(t.Context(), os.Args[0], "-test.run=^"+strings.ReplaceAll(t.Name(), "/", "$/^")+"$")
	child.Env = append(os.Environ(), "FOOTPRINT_TEST="+t.Name())
	if output, err := child.CombinedOutput(); err != nil {
		t.Errorf("%v\n%s", err, output)
	}
	return true
}

func regions(count int) (names []string) {
	for i := range count {
		names = append(names, fmt.Sprint("region ", i))
	}
	return names
}

// startThreads returns a function for each thread, which runs a job there and waits for it.
func startThreads(t *testing.T, count int) (threads []func(job func())) {
	for range count {
		jobs, done := make(chan func()), make(chan struct{})
		t.Cleanup(func() { close(jobs) })
		go func() {
			runtime.LockOSThread()
			for job := range jobs {
				job()
				done <- struct{}{}
			}
		}()
		onThread := func(job func()) { jobs <- job; <-done }
		onThread(runtime.GC) // What a thread needs for itself is then there before any measuring.
		threads = append(threads, onThread)
	}
	return threads
}

type stream struct {
	*testing.T
	tracker     *pageload.Tracker
	config      pageload.Config
	now         time.Time
	bytesBefore int64
}

var noon = time.Date(2027, 1, 8, 12, 0, 0, 0, time.UTC)

// startStream makes a tracker, and measures the process from just before that.
func startStream(t *testing.T, config pageload.Config) *stream {
	bytesBefore := residentBytes(t)
	s := newStream(t, config, noon)
	s.bytesBefore = bytesBefore
	t.Cleanup(s.tracker.Close)
	return s
}

func newStream(t *testing.T, config pageload.Config, now time.Time) *stream {
	tracker, err := pageload.New(config, now)
	if err != nil {
		t.Fatal(err)
	}
	return &stream{T: t, tracker: tracker, config: config, now: now}
}

// pass lets some seconds go by, with so many loads in each.
func (s *stream) pass(seconds, loads int) {
	for range seconds {
		for i := range loads {
			load := pageload.Measurement{Region: s.config.Regions[0], At: s.now, LoadTime: time.Duration(i * i)}
			if err := s.tracker.Record(load); err != nil {
				s.Error(err)
			}
		}
		s.now = s.now.Add(time.Second)
		if _, err := s.tracker.Advance(s.now); err != nil {
			s.Error(err)
		}
	}
}

func (s *stream) end(finishes bool) {
	if !finishes {
		s.tracker.Close()
	} else if _, err := s.tracker.Finish(); err != nil {
		s.Error(err)
	}
}

func (s *stream) expectWithinLimit() { expectGrowthWithin(s.T, s.bytesBefore, s.config.MemoryLimit) }

func expectGrowthWithin(t *testing.T, bytesBefore, limit int64) {
	if grown := residentBytes(t) - bytesBefore; grown > limit+goAllowance {
		t.Fatalf("the process grew by %d KB, for a limit of %d KB", grown>>10, limit>>10)
	}
}

func residentBytes(t *testing.T) int64 {
	debug.FreeOSMemory()
	text, err := os.ReadFile("/proc/self/statm")
	if err != nil {
		t.Fatal(err)
	}
	var mapped, resident, fromFiles int64
	if _, err := fmt.Sscan(string(text), &mapped, &resident, &fromFiles); err != nil {
		t.Fatal(err)
	}
	return (resident - fromFiles) * int64(os.Getpagesize())
}
