package pageload

import (
	"math"
	"slices"
	"strings"
	"testing"
	"time"
)

func TestBadSettingsAreExplained(t *testing.T) {
	for message, spoil := range map[string]func(*Config){
		"no regions":           func(c *Config) { c.Regions = nil },
		`"eu" is listed twice`: func(c *Config) { c.Regions[1] = "eu" },
		"no windows":           func(c *Config) { c.Windows = nil },
		"whole steps of 7s":    func(c *Config) { c.Windows[0].Step = 7 * time.Second },
		"whole steps of 0s":    func(c *Config) { c.Windows[0].Step = 0 },
		"1.5s isn't a whole":   func(c *Config) { c.MaxLead = 1500 * time.Millisecond },
		"-1s isn't a whole":    func(c *Config) { c.MaxLateness = -time.Second },
		"1193046h28m16s isn't": func(c *Config) { c.Windows[0].Length = (1 << 32) * time.Second },
		"percentile 0 ":        func(c *Config) { c.Percentiles[0] = 0 },
		"percentile 100 ":      func(c *Config) { c.Percentiles[0] = 100 },
		"percentile NaN ":      func(c *Config) { c.Percentiles[0] = math.NaN() },
		"percentile 50.00001 ": func(c *Config) { c.Percentiles[0] = 50.00001 },
		"at least 36536 bytes": func(c *Config) { c.MemoryLimit = 0 },
		"name is empty":        func(c *Config) { c.Sources = []string{"a", ""} },
		"2 has the same name":  func(c *Config) { c.Sources = []string{"a", "b", "a"} },
		"a name and sources":   func(c *Config) { c.Name, c.Send, c.Sources = "a", func([]byte) {}, []string{"b"} },
		"needs both a Name":    func(c *Config) { c.Name = "a" },
		"a Name and a Send":    func(c *Config) { c.Send = func([]byte) {} },
	} {
		config := minutes()
		spoil(&config)
		if _, err := New(config, noon); err == nil || !strings.Contains(err.Error(), message) {
			t.Errorf("got %v, want %q", err, message)
		}
	}
}

func TestABadMeasurementDoesNotSpoilItsBatch(t *testing.T) {
	refusals, err := startAtNoon(t, minutes()).RecordAll([]Measurement{
		{Region: "eu", At: noon, LoadTime: math.MaxInt64},
		{Region: "moon", At: noon},
		{Region: "us", At: noon, LoadTime: -1},
		{Region: "us", At: noon.Add(-1)},
		{Region: "us"},
		{Region: "us", At: noon.Add(3*time.Second - 1)},
		{Region: "us", At: noon.Add(3 * time.Second)},
	})
	want := []Refusal{{1, ErrUnknownRegion}, {2, ErrNegativeTime}, {3, ErrTooLate}, {4, ErrTooLate}, {6, ErrTooEarly}}
	if err != nil || !slices.Equal(refusals, want) {
		t.Errorf("got %v and %v, want %v", refusals, err, want)
	}
}

func TestRecordGivesTheReasonForARefusal(t *testing.T) {
	tracker := startAtNoon(t, minutes())
	for want, load := range map[error]Measurement{
		nil:              {Region: "eu", At: noon},
		ErrUnknownRegion: {Region: "EU", At: noon},
		ErrNegativeTime:  {Region: "eu", At: noon, LoadTime: math.MinInt64},
		ErrTooLate:       {Region: "eu", At: noon.Add(-(1 << 32) * time.Second)},
		ErrTooEarly:      {Region: "eu", At: noon.Add((1 << 32) * time.Second)},
	} {
		if err := tracker.Record(load); err != want {
			t.Errorf("got %v, want %v", err, want)
		}
	}
}

func TestTheClockMayReadFrom1970To9999(t *testing.T) {
	first, tooFar := time.Unix(0, 0), time.Date(10000, 1, 1, 0, 0, 0, 0, time.UTC)
	for now, isAllowed := range map[time.Time]bool{first.Add(-1): false, first: true, tooFar.Add(-1): true, tooFar: false} {
		tracker, err := New(minutes(), now)
		if err == nil {
			err = tracker.Record(Measurement{Region: "eu", At: now})
			tracker.Close()
		}
		if (err == nil) != isAllowed {
			t.Errorf("%v: got %v", now, err)
		}
	}
}

func TestAnEmptyBatchIsAccepted(t *testing.T) {
	if refusals, err := startAtNoon(t, minutes()).RecordAll(nil); refusals != nil || err != nil {
		t.Errorf("got %v and %v", refusals, err)
	}
}

func TestAClosedTrackerSaysSo(t *testing.T) {
	tracker := startAtNoon(t, minutes())
	tracker.Close()
	if err := tracker.Record(Measurement{Region: "eu", At: noon}); err != ErrClosed {
		t.Errorf("got %v", err)
	}
}
