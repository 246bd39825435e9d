package pageload

import (
	"reflect"
	"sync"
	"sync/atomic"
	"testing"
	"time"
)

func TestEveryFieldOfAReportReachesGo(t *testing.T) {
	tracker := startAtNoon(t, minutes())
	tracker.RecordAll([]Measurement{
		{Region: "eu", At: noon, LoadTime: 1001},
		{Region: "eu", At: noon, LoadTime: 1002},
		{Region: "us", At: noon, LoadTime: time.Minute, TimedOut: true},
		{Region: "us", At: noon, LoadTime: time.Minute, TimedOut: true},
	})
	reports, err := tracker.Finish()

	quick := Estimate{Percentile: 50, Kind: Between, Low: 1001, High: 1002}
	stuck := Estimate{Percentile: 50, Kind: AtLeast, Low: time.Minute, High: Unbounded}
	tooFew := Estimate{Percentile: 99.9, Kind: TooFew, High: Unbounded, Needed: 1000}
	want := []Report{{
		Window:      minutes().Windows[0],
		Start:       noon,
		End:         noon.Add(time.Minute),
		WindowCount: 1,
		Partial:     true,
		Overall:     Summary{4, 2, 1.0 / 128, []Estimate{quick, tooFew}},
		Regions: map[string]Summary{
			"eu": {2, 0, 1.0 / 128, []Estimate{quick, tooFew}},
			"us": {2, 2, 1.0 / 128, []Estimate{stuck, tooFew}},
		},
	}}
	if err != nil || !reflect.DeepEqual(reports, want) {
		t.Errorf("got %+v and %v, want %+v", reports, err, want)
	}
	if _, err := tracker.Finish(); err != ErrClosed {
		t.Errorf("a second Finish gave %v", err)
	}
}

func TestChangingAConfigAfterwardDoesNotRelabelReports(t *testing.T) {
	config := minutes()
	tracker := startAtNoon(t, config)
	tracker.Record(Measurement{Region: "eu", At: noon})
	config.Regions[0], config.Windows[0], config.Percentiles[0] = "moon", Window{}, 1

	reports, err := tracker.Finish()
	if err != nil || len(reports) != 1 || reports[0].Regions["eu"].Count != 1 ||
		reports[0].Window != minutes().Windows[0] || reports[0].Overall.Estimates[0].Percentile != 50 {
		t.Errorf("got %+v and %v", reports, err)
	}
}

func TestAnAbsurdClockIsRefusedAndHarmsNothing(t *testing.T) {
	tracker := startAtNoon(t, minutes())
	for _, now := range []time.Time{{}, time.Unix(noon.UnixMilli(), 0)} {
		if _, err := tracker.Advance(now); err == nil {
			t.Errorf("%v was accepted", now)
		}
	}
	if err := tracker.Record(Measurement{Region: "eu", At: noon}); err != nil {
		t.Error(err)
	}
}

// Each goroutine records and moves the clock, and one of them finishes while the rest are at work.
func TestNothingIsLostOrCountedTwiceAcrossGoroutines(t *testing.T) {
	tracker := startAtNoon(t, minutes())
	var ticks, accepted, reported atomic.Int64
	count := func(reports []Report, err error) {
		if err != nil && err != ErrClosed {
			t.Error(err)
		}
		for _, report := range reports {
			reported.Add(report.Regions["eu"].Count + report.Regions["us"].Count)
		}
	}

	var group sync.WaitGroup
	for worker := range 8 {
		group.Go(func() {
			for range 5000 {
				tick := ticks.Add(1)
				now := noon.Add(time.Duration(tick) * 50 * time.Millisecond)
				count(tracker.Advance(now))
				if tracker.Record(Measurement{Region: minutes().Regions[worker%2], At: now}) == nil {
					accepted.Add(1)
				}
				if tick == 30_500 {
					count(tracker.Finish())
				}
			}
		})
	}
	group.Wait()

	if accepted.Load() == 0 || accepted.Load() != reported.Load() {
		t.Errorf("%d were accepted, and %d reported", accepted.Load(), reported.Load())
	}
}

func TestAWindowThatBeganJustBeforeTheTrackerIsPartial(t *testing.T) {
	tracker, err := New(minutes(), noon.Add(time.Nanosecond))
	if err != nil {
		t.Fatal(err)
	}
	defer tracker.Close()
	if reports, err := tracker.Advance(noon.Add(time.Minute)); err != nil || len(reports) != 1 || !reports[0].Partial {
		t.Errorf("got %+v and %v", reports, err)
	}
}
