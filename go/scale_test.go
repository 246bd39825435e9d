package pageload

import (
	"errors"
	"fmt"
	"math"
	"math/rand/v2"
	"slices"
	"testing"
	"time"
)

func newsroom(regions int, memoryLimit int64) Config {
	return Config{
		Regions:     numbered("region", regions),
		Windows:     []Window{{time.Second, time.Second}, {time.Minute, 10 * time.Second}, {time.Hour, time.Hour}},
		Percentiles: []float64{50, 99, 99.9},
		MaxLateness: 5 * time.Second,
		MaxLead:     2 * time.Second,
		MemoryLimit: memoryLimit,
	}
}

// traffic returns loads that mostly take about a second, with a long tail that's cut off at 30s.
func traffic(random *rand.Rand, regions []string, at time.Time, count int) []Measurement {
	batch := make([]Measurement, count)
	for i := range batch {
		loadTime := time.Duration(1e9 * math.Exp(1.2*random.NormFloat64()))
		batch[i] = Measurement{
			Region:   regions[random.IntN(len(regions))],
			At:       at,
			LoadTime: min(loadTime, 30*time.Second),
			TimedOut: loadTime > 30*time.Second,
		}
	}
	return batch
}

// fillUp keeps every open second and every step of a window busy with times of all sizes, and then
// ends the tracker.
func fillUp(t *testing.T, tracker *Tracker) error {
	defer tracker.Close()
	config := tracker.config
	random := rand.New(rand.NewPCG(1, 1))
	for second := range 300 {
		now := noon.Add(time.Duration(second) * time.Second)
		if _, err := tracker.Advance(now); err != nil {
			return err
		}
		batch := traffic(random, config.Regions, now.Add(config.MaxLead), 300)
		for i := range batch {
			batch[i].LoadTime = time.Duration(random.Int64() >> random.IntN(63))
		}
		if _, err := tracker.RecordAll(batch); err != nil {
			return err
		}
	}
	t.Logf("%d of %d bytes are in use", tracker.state.heap.size, tracker.state.heap.limit)
	return finishWithinLimit(tracker)
}

func TestMemoryStaysWithinTheLimit(t *testing.T) {
	manyWindows, manySteps, manyPercentiles := newsroom(1, 0), newsroom(1, 0), newsroom(3, 0)
	manyWindows.Windows = slices.Repeat([]Window{{time.Minute, time.Minute}}, 130)
	manySteps.Windows = []Window{{257 * time.Second, time.Second}}
	manyPercentiles.Percentiles = slices.Repeat([]float64{50}, 513)

	for name, config := range map[string]Config{
		"tiny":             minutes(),
		"many regions":     newsroom(33, 0),
		"many windows":     manyWindows,
		"many steps":       manySteps,
		"many percentiles": manyPercentiles,
	} {
		smallest := smallestLimit(t, config)
		for _, config.MemoryLimit = range []int64{smallest, smallest * 3 / 2, smallest * 7} {
			if err := fillUp(t, startCapped(t, config)); err != nil {
				t.Errorf("%s, in %d bytes: %v", name, config.MemoryLimit, err)
			}
		}
	}
}

// What each region, window, step and second costs besides its buckets only shows when there are many
// of them, and few buckets. A count just past a power of two leaves the most spare room in a list.
func TestMemoryStaysWithinTheLimitAsEachSettingGrows(t *testing.T) {
	for name, grow := range map[string]func(*Config, int){
		"regions":     func(c *Config, n int) { c.Regions = numbered("region", n) },
		"windows":     func(c *Config, n int) { c.Windows = slices.Repeat(c.Windows, n) },
		"steps":       func(c *Config, n int) { c.Windows[0].Length *= time.Duration(n) },
		"late":        func(c *Config, n int) { c.MaxLateness = time.Duration(n) * time.Second },
		"ahead":       func(c *Config, n int) { c.MaxLead = time.Duration(n) * time.Second },
		"percentiles": func(c *Config, n int) { c.Percentiles = slices.Repeat(c.Percentiles, n) },
	} {
		for _, n := range []int{1, 2, 3, 5, 17, 65, 257, 1025} {
			config := Config{Regions: []string{"eu"}, Windows: []Window{{time.Second, time.Second}}, Percentiles: []float64{50}}
			grow(&config, n)
			config.MemoryLimit = smallestLimit(t, config)
			if err := fillEveryHistogram(t, config); err != nil {
				t.Errorf("%d %s, in %d bytes: %v", n, name, config.MemoryLimit, err)
			}
		}
	}
}

// fillEveryHistogram has every histogram that the settings allow exist at once, in a heap that's capped
// at their limit. A histogram gets all of its room with its first load, so most need only one.
func fillEveryHistogram(t *testing.T, config Config) error {
	tracker := startCapped(t, config)
	defer tracker.Close()

	var batch []Measurement
	now, length := noon, config.Windows[0].Length
	for at := now.Add(-config.MaxLateness); at.Before(now.Add(config.MaxLead + length)); at = at.Add(time.Second) {
		batch = append(batch, Measurement{Region: config.Regions[0], At: at})
	}
	for i := range 100 { // These have to be combined as they're recorded, and again as they're merged.
		batch = append(batch, Measurement{Region: config.Regions[0], At: batch[0].At, LoadTime: time.Duration(1000 + 50*i)})
	}
	for len(batch) > 0 {
		refusals, err := tracker.RecordAll(batch)
		if err != nil {
			return err
		}
		var tooEarly []Measurement
		for _, refusal := range refusals {
			load := batch[refusal.Index]
			if refusal.Reason != ErrTooEarly || !load.At.After(now.Add(config.MaxLead)) {
				return fmt.Errorf("a load timed %v was refused at %v: %w", load.At, now, refusal.Reason)
			}
			tooEarly = append(tooEarly, load)
		}
		batch, now = tooEarly, now.Add(time.Second)
		if _, err := tracker.Advance(now); err != nil {
			return err
		}
	}
	return finishWithinLimit(tracker)
}

// This also shows that the tests above would notice a tracker that went over its limit.
func TestRunningOutOfMemoryClosesTheTrackerAndNotTheProgram(t *testing.T) {
	if err := fillUp(t, startCappedAt(t, newsroom(4, 1<<20), 1<<19)); !errors.Is(err, ErrClosed) {
		t.Errorf("got %v", err)
	}
}

func TestAnHourOfABigStoryAgreesWithSorting(t *testing.T) {
	config := newsroom(8, 1<<20)
	tracker := startAtNoon(t, config)
	random := rand.New(rand.NewPCG(2, 2))
	var trueTimes []time.Duration
	for second := range 3600 {
		now := noon.Add(time.Duration(second) * time.Second)
		if _, err := tracker.Advance(now); err != nil {
			t.Fatal(err)
		}
		batch := traffic(random, config.Regions, now, 500)
		if refusals, err := tracker.RecordAll(batch); refusals != nil || err != nil {
			t.Fatal(refusals, err)
		}
		for _, load := range batch {
			if load.TimedOut {
				load.LoadTime += time.Duration(random.Int64N(int64(time.Hour)))
			}
			trueTimes = append(trueTimes, load.LoadTime)
		}
	}

	reports, err := tracker.Finish()
	if err != nil {
		t.Fatal(err)
	}
	hour := reports[slices.IndexFunc(reports, func(r Report) bool { return r.Window.Length == time.Hour })]
	if hour.Overall.Count != int64(len(trueTimes)) || hour.Overall.RelativeError <= 1.0/128 {
		t.Fatalf("want every load, in buckets that had to be combined, but got %+v", hour.Overall)
	}
	t.Logf("%+v", hour.Overall)
	slices.Sort(trueTimes)
	for i, perThousand := range []int{500, 990, 999} {
		truth, estimate := trueTimes[len(trueTimes)*perThousand/1000-1], hour.Overall.Estimates[i]
		if estimate.Kind == TooFew || truth < estimate.Low || truth > estimate.High {
			t.Errorf("got %v, but the truth is %v", estimate, truth)
		}
	}
}

func TestAThousandRegionsKeepTheirOwnLoads(t *testing.T) {
	config := newsroom(1000, 64<<20)
	tracker := startAtNoon(t, config)
	var batch []Measurement
	for i, region := range config.Regions {
		load := Measurement{Region: region, At: noon, LoadTime: time.Duration(i), TimedOut: true}
		batch = append(batch, slices.Repeat([]Measurement{load}, 2+i)...)
	}
	if refusals, err := tracker.RecordAll(batch); refusals != nil || err != nil {
		t.Fatal(refusals, err)
	}

	reports, err := tracker.Finish()
	if err != nil {
		t.Fatal(err)
	}
	reports = slices.DeleteFunc(reports, func(r Report) bool { return !r.End.After(noon) })
	if len(reports) != len(config.Windows) {
		t.Fatalf("got %d reports, want one for each window", len(reports))
	}
	for _, report := range reports {
		if all := int64(len(batch)); report.Overall.Count != all || report.Overall.Timeouts != all {
			t.Errorf("got %+v, want %d timeouts", report.Overall, all)
		}
		for i, region := range config.Regions {
			got, median := report.Regions[region], Estimate{Percentile: 50, Kind: AtLeast, Low: time.Duration(i), High: Unbounded}
			if got.Count != int64(2+i) || got.Timeouts != got.Count || got.Estimates[0] != median {
				t.Fatalf("%s: got %+v, want %d timeouts and %v", region, got, 2+i, median)
			}
		}
	}
}

// Each pass is one second of 100,000 loads from 20 regions, along with the windows that it closes.
func BenchmarkBusySecond(b *testing.B) {
	const loads = 100_000
	for _, megabytes := range []int64{2, 64} {
		for _, batchSize := range []int{1, 1000} {
			b.Run(fmt.Sprintf("%dMB/batches of %d", megabytes, batchSize), func(b *testing.B) {
				config := newsroom(20, megabytes<<20)
				tracker, now := startAtNoon(b, config), noon
				second := traffic(rand.New(rand.NewPCG(3, 3)), config.Regions, now, loads)
				for b.Loop() {
					now = now.Add(time.Second)
					tracker.Advance(now)
					for i := range second {
						second[i].At = now
					}
					for batch := range slices.Chunk(second, batchSize) {
						tracker.RecordAll(batch)
					}
				}
				b.ReportMetric(float64(b.Elapsed())/float64(b.N*loads), "ns/load")
			})
		}
	}
}
