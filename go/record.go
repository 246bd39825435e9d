package pageload

// #include "library.h"
import "C"

import (
	"errors"
	"time"
	"unsafe"
)

// A Measurement is one page load.
type Measurement struct {
	Region string
	// When the load finished or was given up on. If this were its start, the slowest loads would be
	// the ones that came too late.
	At time.Time
	// How long it took, or its cutoff if it timed out.
	LoadTime time.Duration
	TimedOut bool
}

// The reasons for refusing a measurement, which then isn't counted anywhere.
var (
	ErrUnknownRegion = errors.New("pageload: unknown region")
	ErrNegativeTime  = errors.New("pageload: negative load time")
	ErrTooLate       = errors.New("pageload: timestamp is more than MaxLateness behind the clock")
	ErrTooEarly      = errors.New("pageload: timestamp is more than MaxLead ahead of the clock")
)

var reasons = [...]error{
	C.pageload_Verdict_unknown_region: ErrUnknownRegion,
	C.pageload_Verdict_negative_time:  ErrNegativeTime,
	C.pageload_Verdict_too_late:       ErrTooLate,
	C.pageload_Verdict_too_early:      ErrTooEarly,
}

// A Refusal says which measurement of a batch was refused, and why.
type Refusal struct {
	Index  int
	Reason error
}

// Record counts a measurement, or returns the reason for refusing it.
func (t *Tracker) Record(measurement Measurement) error {
	refusals, err := t.RecordAll([]Measurement{measurement})
	if len(refusals) > 0 {
		return refusals[0].Reason
	}
	return err
}

// RecordAll is faster than calling Record for each measurement. Unless it returns an error, all of
// the batch was counted but for the refusals.
func (t *Tracker) RecordAll(measurements []Measurement) ([]Refusal, error) {
	batch := make([]C.pageload_Measurement, len(measurements))
	for i, measurement := range measurements {
		region, isKnown := t.regionNumbers[measurement.Region]
		if !isKnown {
			region = -1
		}
		batch[i] = C.pageload_Measurement{
			second:      C.int64_t(measurement.At.Unix()),
			region:      C.int64_t(region),
			nanoseconds: C.int64_t(measurement.LoadTime),
			timed_out:   C.bool(measurement.TimedOut),
		}
	}
	verdicts := make([]C.pageload_Verdict, len(batch))

	t.mutex.Lock()
	err := t.call(func(state *C.State) C.pageload_TryStatus {
		return C.pageload_try_Tracker_record_all(&state.heap, &state.tracker,
			C.pageload_MeasurementSlice{data: unsafe.SliceData(batch), size: C.size_t(len(batch))},
			C.pageload_MutableVerdictSlice{data: unsafe.SliceData(verdicts), size: C.size_t(len(verdicts))})
	})
	t.mutex.Unlock()
	if err != nil {
		return nil, err
	}

	var refusals []Refusal
	for i, verdict := range verdicts {
		if verdict != C.pageload_Verdict_accepted {
			refusals = append(refusals, Refusal{Index: i, Reason: reasons[verdict]})
		}
	}
	return refusals, nil
}
