package pageload

// This is the plain model that stream_test.go and site_test.go check a Tracker against. It keeps a list of
// every measurement, and works out from that what each report should say.

import (
	"fmt"
	"maps"
	"math"
	"math/rand/v2"
	"slices"
	"testing"
	"time"
)

// A stream is a Tracker, along with a plain account of what it should hold.
type stream struct {
	*testing.T
	tracker      *Tracker
	config       Config
	buckets      int // How many each histogram has room for.
	started, now time.Time
	accepted     []Measurement
	reportedTo   map[Window]int64
	seen         map[string]bool // The kinds of answer that have been checked.
	isFinished   bool

	taken       map[runSecond]bool            // It has each second of each parcel that it took.
	heardInFull map[sourceSecond]bool         // It has those that any run sent whole.
	sentInParts map[Measurement]time.Duration // How finely each of their loads' doublings had been cut.
}

type sourceSecond struct {
	source string
	second int64
}

type runSecond struct {
	sourceSecond
	started int64 // In microseconds.
}

// A posted parcel is some bytes, and a plain account of what they should hold.
type posted struct {
	bytes      []byte
	from       *stream
	start, end int64
	closedTo   int64 // The sender's clock had closed the seconds before this one.
	loads      []Measurement
}

// startStreamAt sets the smallest memory limit that's allowed, unless it has plenty.
func startStreamAt(t *testing.T, config Config, hasPlenty bool, now time.Time, seen map[string]bool) *stream {
	s := &stream{T: t, config: config, started: now, now: now, reportedTo: map[Window]int64{}, seen: seen}
	s.taken, s.heardInFull, s.sentInParts = map[runSecond]bool{}, map[sourceSecond]bool{}, map[Measurement]time.Duration{}
	s.config.MemoryLimit, s.buckets = smallestLimit(t, s.config), 64
	if hasPlenty {
		s.config.MemoryLimit, s.buckets = math.MaxInt64, math.MaxInt
	}
	for _, window := range s.config.Windows {
		s.reportedTo[window] = roundDown(s.earliest(), window.Step)
	}

	s.tracker = startAt(t, s.config, s.now)
	return s
}

func roundDown(second int64, step time.Duration) int64 {
	return second - (second%inSeconds(step)+inSeconds(step))%inSeconds(step)
}

func (s *stream) earliest() int64 { return s.now.Unix() - inSeconds(s.config.MaxLateness) }
func (s *stream) latest() int64   { return s.now.Unix() + inSeconds(s.config.MaxLead) }

// record sends a batch whose timestamps are at each end of what's allowed, just past it, and between.
func (s *stream) record(random *rand.Rand) {
	between := s.earliest() + random.Int64N(s.latest()-s.earliest()+1)
	seconds := []int64{s.earliest() - 1, s.earliest(), between, between, between, s.latest(), s.latest() + 1}
	doublings, timeoutsIn100 := 1+random.IntN(56), []int{0, 0, 2, 30, 100}[random.IntN(5)]

	batch := make([]Measurement, anySize(random, 10))
	var want []Refusal
	for i := range batch {
		load := Measurement{
			Region:   s.config.Regions[random.IntN(len(s.config.Regions))],
			At:       time.Unix(seconds[random.IntN(len(seconds))], random.Int64N(1e9)),
			LoadTime: time.Duration(random.Int64() >> (55 - random.IntN(doublings))),
			TimedOut: random.IntN(100) < timeoutsIn100,
		}
		var reason error
		switch {
		case load.At.Unix() < s.earliest():
			reason = ErrTooLate
		case load.At.Unix() > s.latest():
			reason = ErrTooEarly
		case random.IntN(50) == 0:
			load.Region, reason = load.Region+" ", ErrUnknownRegion
		case random.IntN(50) == 0:
			load.LoadTime, reason = -1-load.LoadTime, ErrNegativeTime
		}

		batch[i], s.seen[fmt.Sprint(reason)] = load, true
		if reason == nil {
			s.accepted = append(s.accepted, load)
		} else {
			want = append(want, Refusal{i, reason})
		}
	}

	if got, err := s.tracker.RecordAll(batch); err != nil || !slices.Equal(got, want) {
		s.Fatalf("got %v and %v, want %v", got, err, want)
	}
}

func (s *stream) receive(parcel posted) {
	source, started, isRepeat := parcel.from.config.Name, parcel.from.started.UnixMicro(), false
	for second := parcel.start; second < parcel.end; second++ {
		isRepeat = isRepeat || s.taken[runSecond{sourceSecond{source, second}, started}]
	}

	var want error
	switch {
	case !slices.Contains(s.config.Sources, source):
		want = ErrUnknownSource
	case slices.ContainsFunc(parcel.loads, func(m Measurement) bool { return !slices.Contains(s.config.Regions, m.Region) }):
		want = ErrUnknownRegion
	case parcel.start < s.earliest():
		want = ErrTooLate
	case parcel.end-1 > s.latest():
		want = ErrTooEarly
	case isRepeat:
		want = ErrRepeat
	}
	s.seen[fmt.Sprint("site ", want)] = true
	if got := s.tracker.Receive(parcel.bytes); got != want {
		s.Fatalf("got %v, want %v", got, want)
	}
	if want != nil {
		return
	}

	for second := parcel.start; second < parcel.end; second++ {
		s.taken[runSecond{sourceSecond{source, second}, started}] = true
		if !time.Unix(second, 0).Before(parcel.from.started) && second < parcel.closedTo {
			s.heardInFull[sourceSecond{source, second}] = true
		}
	}
	s.accepted = append(s.accepted, parcel.loads...)
	times := map[string][]time.Duration{}
	for _, load := range parcel.loads {
		times[load.Region] = append(times[load.Region], load.LoadTime)
	}
	parts := map[string]time.Duration{}
	for region, each := range times {
		parts[region] = mostParts(slices.Sorted(slices.Values(each)), parcel.from.buckets)
	}
	for _, load := range parcel.loads {
		s.sentInParts[load] = parts[load.Region]
	}
}

// advance moves the clock by up to 500 years, or sometimes tries to move it back.
func (s *stream) advance(random *rand.Rand) {
	to := time.Unix(s.now.Unix()+anySize(random, 34), random.Int64N(1e9))
	if random.IntN(8) == 0 {
		to = time.Unix(random.Int64N(s.now.Unix()+1), 0)
	}
	s.advanceTo(to)
}

func (s *stream) advanceTo(to time.Time) {
	if to.After(s.now) {
		s.now = to
	}
	reports, err := s.tracker.Advance(to)
	s.checkReports(reports, err, func(window Window) int64 { return roundDown(s.earliest(), window.Step) })
}

func (s *stream) finish() {
	s.isFinished = true
	reports, err := s.tracker.Finish()
	s.checkReports(reports, err, func(window Window) int64 {
		end := roundDown(s.now.Unix(), window.Step)
		for _, load := range s.accepted {
			end = max(end, roundDown(load.At.Unix(), window.Step)+inSeconds(window.Step))
		}
		return end
	})
}

// checkReports wants each window's reports to go on from its last, with no gap, as far as is due.
func (s *stream) checkReports(reports []Report, err error, due func(Window) int64) {
	if err != nil {
		s.Fatal(err)
	}
	wasEmpty := map[Window]bool{}
	for _, report := range reports {
		last, isKnown := s.reportedTo[report.Window]
		length, step := inSeconds(report.Window.Length), inSeconds(report.Window.Step)
		start, end := time.Unix(last+step-length, 0).UTC(), time.Unix(last+report.WindowCount*step, 0).UTC()
		if !isKnown || report.WindowCount < 1 || report.Start != start || report.End != end {
			s.Fatalf("got %+v, want it to be from %v to %v", report, start, end)
		}
		isEmpty := report.Overall.Count == 0
		if isEmpty && wasEmpty[report.Window] || !isEmpty && report.WindowCount > 1 {
			s.Fatalf("got %+v, but empty windows in a row share a report, and no others do", report)
		}
		s.reportedTo[report.Window], wasEmpty[report.Window] = end.Unix(), isEmpty
		s.checkReport(report)
	}

	for window, last := range s.reportedTo {
		if last != due(window) {
			s.Fatalf("%v was reported up to %d, want %d", window, last, due(window))
		}
	}
}

func (s *stream) checkReport(report Report) {
	missing := s.missingFrom(report)
	if !slices.Equal(report.Missing, missing) {
		s.Fatalf("got %+v, want %q to be missing", report, missing)
	}
	if report.Partial != (report.Start.Before(s.started) || report.End.Unix() > s.earliest() || missing != nil) {
		s.Fatalf("got %+v at %v, from a tracker that began at %v", report, s.now, s.started)
	}
	s.seen[fmt.Sprint("partial ", report.Partial)] = true
	s.seen[fmt.Sprint("several windows ", report.WindowCount > 1)] = true

	var all []Measurement
	byRegion := map[string][]Measurement{}
	for _, load := range s.accepted {
		if !load.At.Before(report.Start) && load.At.Before(report.End) {
			all, byRegion[load.Region] = append(all, load), append(byRegion[load.Region], load)
		}
	}
	s.checkSummary(report.Overall, all)
	if names := slices.Sorted(maps.Keys(report.Regions)); !slices.Equal(names, slices.Sorted(slices.Values(s.config.Regions))) {
		s.Fatalf("got the regions %q, want %q", names, s.config.Regions)
	}
	for region, summary := range report.Regions {
		s.checkSummary(summary, byRegion[region])
	}
}

func (s *stream) missingFrom(report Report) (missing []string) {
	for _, source := range s.config.Sources {
		for second := report.Start.Unix(); second < report.End.Unix(); second++ {
			if !s.heardInFull[sourceSecond{source, second}] {
				missing = append(missing, source)
				break
			}
		}
	}
	if len(s.config.Sources) > 0 {
		s.seen[fmt.Sprint("site ", missing)] = true
	}
	return missing
}

func (s *stream) checkSummary(summary Summary, loads []Measurement) {
	var times, finished []time.Duration
	for _, load := range loads {
		times = append(times, load.LoadTime)
		if !load.TimedOut {
			finished = append(finished, load.LoadTime)
		}
	}
	slices.Sort(times)
	slices.Sort(finished)

	parts := mostParts(times, s.buckets)
	for _, load := range loads {
		if sent, wasSent := s.sentInParts[load]; wasSent {
			parts = min(parts, sent)
		}
	}
	if summary.Count != int64(len(times)) || summary.Timeouts != int64(len(times)-len(finished)) ||
		summary.RelativeError != 1/float64(parts) || len(summary.Estimates) != len(s.config.Percentiles) {
		s.Fatalf("got %+v, want %d loads, of which %d finished, and an error of 1/%d", summary, len(times), len(finished), parts)
	}
	s.seen[fmt.Sprint("error 1/", int64(parts))] = true
	for i, estimate := range summary.Estimates {
		if estimate.Percentile != s.config.Percentiles[i] || !isRight(estimate, times, finished, parts) {
			s.Fatalf("got %#v for p%v of %v, of which %v finished", estimate, s.config.Percentiles[i], times, finished)
		}
		s.seen[fmt.Sprint("kind ", estimate.Kind)] = true
	}
}

// mostParts returns the most parts, up to 128, that each doubling of the time can be cut into, while
// the sorted times still fit in so many buckets.
func mostParts(times []time.Duration, buckets int) time.Duration {
	for parts := time.Duration(128); parts > 1; parts /= 2 {
		var starts []time.Duration
		for _, took := range times {
			width := time.Duration(1)
			for took/width >= 2*parts {
				width *= 2
			}
			starts = append(starts, took-took%width)
		}
		if len(slices.Compact(starts)) <= buckets {
			return parts
		}
	}
	return 1
}

// isRight wants a range to hold every value that the percentile could truly have, and each end to be
// within 1/parts of the best that could be said.
func isRight(estimate Estimate, times, finished []time.Duration, parts time.Duration) bool {
	perMillion := int64(math.Round(estimate.Percentile * 1e4))
	isEnough := func(count int64) bool { return count*perMillion >= 1e6 && count*(1e6-perMillion) >= 1e6 }
	isJustBelow := func(shorter, longer time.Duration) bool { return shorter <= longer && longer-shorter <= shorter/parts }
	if !isEnough(int64(len(times))) {
		return estimate.Kind == TooFew && estimate.Low == 0 && estimate.High == Unbounded &&
			isEnough(estimate.Needed) && !isEnough(estimate.Needed-1)
	}

	at := int((perMillion*int64(len(times)) - 1) / 1e6)
	if estimate.Needed != 0 || !isJustBelow(estimate.Low, times[at]) {
		return false
	}
	if at >= len(finished) {
		return estimate.Kind == AtLeast && estimate.High == Unbounded
	}
	return estimate.Kind == Between && isJustBelow(finished[at], estimate.High)
}
