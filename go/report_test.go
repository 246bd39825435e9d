package pageload

import (
	"fmt"
	"reflect"
	"slices"
	"sync"
	"sync/atomic"
	"testing"
	"time"
)

func TestEveryFieldOfAReportReachesGo(t *testing.T) {
	tracker := startAtNoon(t, minutes())
	tracker.RecordAll([]Measurement{
		{Region: "eu", At: noon, LoadTime: 1001},
		{Region: "eu", At: noon, LoadTime: 1002},
		{Region: "us", At: noon, LoadTime: time.Minute, TimedOut: true},
		{Region: "us", At: noon, LoadTime: time.Minute, TimedOut: true},
	})
	reports, err := tracker.Finish()

	quick := Estimate{Percentile: 50, Kind: Between, Low: 1001, High: 1002}
	stuck := Estimate{Percentile: 50, Kind: AtLeast, Low: time.Minute, High: Unbounded}
	tooFew := Estimate{Percentile: 99.9, Kind: TooFew, High: Unbounded, Needed: 1000}
	want := []Report{{
		Window:      minutes().Windows[0],
		Start:       noon,
		End:         noon.Add(time.Minute),
		WindowCount: 1,
		Partial:     true,
		Overall:     Summary{4, 2, 1.0 / 128, []Estimate{quick, tooFew}},
		Regions: map[string]Summary{
			"eu": {2, 0, 1.0 / 128, []Estimate{quick, tooFew}},
			"us": {2, 2, 1.0 / 128, []Estimate{stuck, tooFew}},
		},
	}}
	if err != nil || !reflect.DeepEqual(reports, want) {
		t.Errorf("got %+v and %v, want %+v", reports, err, want)
	}
	if _, err := tracker.Finish(); err != ErrClosed {
		t.Errorf("a second Finish gave %v", err)
	}
}

func TestChangingAConfigAfterwardDoesNotRelabelReports(t *testing.T) {
	config := minutes()
	tracker := startAtNoon(t, config)
	tracker.Record(Measurement{Region: "eu", At: noon})
	config.Regions[0], config.Windows[0], config.Percentiles[0] = "moon", Window{}, 1

	reports, err := tracker.Finish()
	if err != nil || len(reports) != 1 || reports[0].Regions["eu"].Count != 1 ||
		reports[0].Window != minutes().Windows[0] || reports[0].Overall.Estimates[0].Percentile != 50 {
		t.Errorf("got %+v and %v", reports, err)
	}
}

func TestAnAbsurdClockIsRefusedAndHarmsNothing(t *testing.T) {
	tracker := startAtNoon(t, minutes())
	for _, now := range []time.Time{{}, time.Unix(noon.UnixMilli(), 0)} {
		if _, err := tracker.Advance(now); err == nil {
			t.Errorf("%v was accepted", now)
		}
	}
	if err := tracker.Record(Measurement{Region: "eu", At: noon}); err != nil {
		t.Error(err)
	}
}

// Each goroutine records and moves the clock, and one of them finishes while the rest are at work.
func TestNothingIsLostOrCountedTwiceAcrossGoroutines(t *testing.T) {
	tracker := startAtNoon(t, minutes())
	var ticks, accepted, reported atomic.Int64
	count := func(reports []Report, err error) {
		if err != nil && err != ErrClosed {
			t.Error(err)
		}
		for _, report := range reports {
			reported.Add(report.Regions["eu"].Count + report.Regions["us"].Count)
		}
	}

	var group sync.WaitGroup
	for worker := range 8 {
		group.Go(func() {
			for range 5000 {
				tick := ticks.Add(1)
				now := noon.Add(time.Duration(tick) * 50 * time.Millisecond)
				count(tracker.Advance(now))
				if tracker.Record(Measurement{Region: minutes().Regions[worker%2], At: now}) == nil {
					accepted.Add(1)
				}
				if tick == 30_500 {
					count(tracker.Finish())
				}
			}
		})
	}
	group.Wait()

	if accepted.Load() == 0 || accepted.Load() != reported.Load() {
		t.Errorf("%d were accepted, and %d reported", accepted.Load(), reported.Load())
	}
}

func TestAWindowThatBeganJustBeforeTheTrackerIsPartial(t *testing.T) {
	tracker, err := New(minutes(), noon.Add(time.Nanosecond))
	if err != nil {
		t.Fatal(err)
	}
	defer tracker.Close()
	if reports, err := tracker.Advance(noon.Add(time.Minute)); err != nil || len(reports) != 1 || !reports[0].Partial {
		t.Errorf("got %+v and %v", reports, err)
	}
}

// outline gives each report's start and end in seconds past noon, and its counts.
func outline(reports []Report) (lines []string) {
	for _, r := range reports {
		lines = append(lines, fmt.Sprintf("%d to %d: loads %d, windows %d, partial %v",
			inSeconds(r.Start.Sub(noon)), inSeconds(r.End.Sub(noon)), r.Overall.Count, r.WindowCount, r.Partial))
	}
	return lines
}

func TestFinishReportsEveryWindowThatEndsByTheClock(t *testing.T) {
	config := medianConfig(Window{3 * time.Second, time.Second})
	config.MaxLateness = 5 * time.Second
	tracker := startAtNoon(t, config)
	recordAll(t, tracker, 1, Measurement{Region: "eu", At: noon})
	if got := outline(advance(t, tracker, noonPlus(6))); !slices.Contains(got, "-2 to 1: loads 1, windows 1, partial true") {
		t.Errorf("want the load to be reported before Finish, and got %q", got)
	}

	reports, err := tracker.Finish()
	want := []string{
		"-1 to 2: loads 1, windows 1, partial true",
		"0 to 3: loads 1, windows 1, partial true",
		"1 to 6: loads 0, windows 3, partial true",
	}
	if got := outline(reports); err != nil || !slices.Equal(got, want) {
		t.Errorf("got %q and %v, want %q", got, err, want)
	}
}

func TestAWindowThatIsListedTwiceIsReportedTwice(t *testing.T) {
	window := Window{10 * time.Second, 10 * time.Second}
	tracker := startAtNoon(t, medianConfig(window, window))
	recordAll(t, tracker, 1, Measurement{Region: "eu", At: noon, LoadTime: time.Second})
	recordAll(t, tracker, 1, Measurement{Region: "eu", At: noon, LoadTime: 2 * time.Second})

	reports := advance(t, tracker, noonPlus(10))
	const want = "0 to 10: loads 2, windows 1, partial false"
	if !slices.Equal(outline(reports), []string{want, want}) || !reflect.DeepEqual(reports[0], reports[1]) ||
		describe(reports[0]) != "all 2 0 [p50 1s to 1s]" {
		t.Errorf("got %+v", reports)
	}
}
