package pageload

// #include "library.h"
import "C"

import (
	"fmt"
	"math"
	"runtime/cgo"
	"time"
	"unsafe"
)

// A Report covers the measurements from Start up to, but not including, End.
type Report struct {
	Window     Window
	Start, End time.Time
	// This is 1, unless several empty windows in a row closed at once.
	WindowCount int64
	// Whether it began before the Tracker did, was closed early by Finish, or has a Missing source.
	Partial bool
	// The Sources that weren't heard from in full, in the Config's order. What did arrive is counted.
	Missing []string
	Overall Summary
	// Every region is here, even one with no measurements.
	Regions map[string]Summary
}

// A Summary describes a window's measurements for one region, or for all of them.
type Summary struct {
	// Count includes the Timeouts.
	Count, Timeouts int64
	// How much of a range's width can be due to the buckets, as a fraction. If nothing timed out,
	// then High <= Low * (1 + RelativeError).
	RelativeError float64
	// One for each of the Config's Percentiles, in the same order.
	Estimates []Estimate
}

// An Estimate is a range that holds the true percentile. Both ends are included.
type Estimate struct {
	Percentile float64
	Kind       Kind
	Low, High  time.Duration
	// If Kind is TooFew, this is how many measurements the percentile needs.
	Needed int64
}

// Kind says how much is known of a percentile.
type Kind int

const (
	TooFew  Kind = iota // Nothing is known, so Low is 0 and High is Unbounded.
	Between             // It's from Low to High.
	AtLeast             // So many loads timed out that High is Unbounded.
)

// Unbounded is the High of a range with no upper end, so that a test such as High < goal can't pass
// for lack of data.
const Unbounded time.Duration = math.MaxInt64

func (e Estimate) String() string {
	switch e.Kind {
	case Between:
		return fmt.Sprintf("p%v %v to %v", e.Percentile, e.Low, e.High)
	case AtLeast:
		return fmt.Sprintf("p%v at least %v", e.Percentile, e.Low)
	default:
		return fmt.Sprintf("p%v too few (needs %d)", e.Percentile, e.Needed)
	}
}

// Advance moves the Tracker's clock, and returns a report for each window that this closes. Call it
// about once a second. Each Window's reports are in order of time. The clock never moves back.
// A sender also sends a parcel for each second that this closes.
func (t *Tracker) Advance(now time.Time) ([]Report, error) {
	moment, err := toMoment(now)
	if err != nil {
		return nil, err
	}

	out := &output{tracker: t}
	defer out.sendParcels()
	t.mutex.Lock()
	defer t.mutex.Unlock()
	return out.collect(func(state *C.State, context unsafe.Pointer) C.pageload_TryStatus {
		emit := C.pageload_Tracker_advance_and_send_emit(C.pageloadCollectReport)
		send := C.pageload_Tracker_advance_and_send_send(C.pageloadCollectParcel)
		return C.pageload_try_Tracker_advance_and_send(&state.heap, &state.tracker, moment, emit, context, send, context)
	})
}

// Finish returns the last reports, and closes the Tracker. For each Window, it reports every window that
// ends by the clock, even empty ones, and goes on until every accepted measurement has been in a report.
// A sender also sends its remaining loads.
func (t *Tracker) Finish() ([]Report, error) {
	out := &output{tracker: t}
	defer out.sendParcels()
	t.mutex.Lock()
	defer t.mutex.Unlock()
	defer t.free()
	return out.collect(func(state *C.State, context unsafe.Pointer) C.pageload_TryStatus {
		emit := C.pageload_Tracker_finish_and_send_emit(C.pageloadCollectReport)
		send := C.pageload_Tracker_finish_and_send_send(C.pageloadCollectParcel)
		taken := C.pageload_TrackerTaken{value: &state.tracker}
		return C.pageload_try_Tracker_finish_and_send(&state.heap, taken, emit, context, send, context)
	})
}

// An output holds copies of what one call hands over.
type output struct {
	tracker *Tracker
	reports []Report
	parcels [][]byte
}

// collect makes the call, and returns its reports.
func (out *output) collect(export func(*C.State, unsafe.Pointer) C.pageload_TryStatus) ([]Report, error) {
	handle := cgo.NewHandle(out)
	defer handle.Delete()

	err := out.tracker.call(func(state *C.State) C.pageload_TryStatus {
		return export(state, unsafe.Pointer(&handle))
	})
	return out.reports, err
}

// sendParcels runs once the mutex is released, so that Send can't hold up loads, or panic through C.
func (out *output) sendParcels() {
	for _, parcel := range out.parcels {
		out.tracker.config.Send(parcel)
	}
}

func outputAt(context unsafe.Pointer) *output { return (*cgo.Handle)(context).Value().(*output) }

//export pageloadCollectReport
func pageloadCollectReport(context unsafe.Pointer, report *C.pageload_Report) {
	out := outputAt(context)
	out.reports = append(out.reports, out.tracker.copyReport(report))
}

func (t *Tracker) copyReport(report *C.pageload_Report) Report {
	regions := make(map[string]Summary, len(t.config.Regions))
	for i, summary := range unsafe.Slice(report.breakdown.regions.data, report.breakdown.regions.size) {
		regions[t.config.Regions[i]] = t.copySummary(summary)
	}
	var missing []string
	for _, source := range unsafe.Slice(report.missing.data, report.missing.size) {
		missing = append(missing, t.config.Sources[source])
	}
	return Report{
		Window:      t.config.Windows[report.window],
		Start:       time.Unix(int64(report.start), 0).UTC(),
		End:         time.Unix(int64(report.end), 0).UTC(),
		WindowCount: int64(report.window_count),
		Partial:     bool(report.is_partial),
		Missing:     missing,
		Overall:     t.copySummary(report.breakdown.overall),
		Regions:     regions,
	}
}

func (t *Tracker) copySummary(summary C.pageload_Summary) Summary {
	estimates := make([]Estimate, summary.estimates.size)
	for i, estimate := range unsafe.Slice(summary.estimates.data, summary.estimates.size) {
		estimates[i] = copyEstimate(estimate, t.config.Percentiles[i])
	}
	return Summary{
		Count:         int64(summary.count),
		Timeouts:      int64(summary.timeouts),
		RelativeError: float64(summary.relative_error),
		Estimates:     estimates,
	}
}

func copyEstimate(estimate C.pageload_Estimate, percentile float64) Estimate {
	result := Estimate{Percentile: percentile, High: Unbounded}
	payload := unsafe.Pointer(&estimate.anon0)
	switch estimate.kind {
	case C.pageload_Estimate_too_few:
		result.Kind, result.Needed = TooFew, *(*int64)(payload)
	case C.pageload_Estimate_between:
		bounds := (*C.pageload_Bounds)(payload)
		result.Kind, result.Low, result.High = Between, time.Duration(bounds.low), time.Duration(bounds.high)
	case C.pageload_Estimate_at_least:
		result.Kind, result.Low = AtLeast, *(*time.Duration)(payload)
	}
	return result
}
