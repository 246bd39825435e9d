package pageload

// #include "library.h"
import "C"

import (
	"errors"
	"fmt"
	"math"
	"runtime"
	"time"
	"unsafe"
)

// Config holds a Tracker's settings. All of its durations are whole seconds.
type Config struct {
	Regions []string
	Windows []Window
	// Each is above 0 and below 100, with up to four decimal places, as in 99.9.
	Percentiles []float64
	// How far a measurement may be behind the clock. Windows close this long after they end.
	MaxLateness time.Duration
	// How far a measurement may be ahead of the clock, which only moves when you call Advance.
	MaxLead time.Duration
	// In bytes. If it's too small, New says how much is needed.
	MemoryLimit int64

	// A Tracker with a Name is a sender. Advance and Finish call Send with each parcel that they make,
	// before they return. The Tracker isn't locked by then, and the bytes are yours to keep. Each Tracker
	// that starts at a different time is another run of its Name, and a receiver counts them all.
	Name string
	Send func(parcel []byte)
	// A Tracker with Sources instead can Receive the parcels of the senders with those names. Its
	// MaxLateness has to exceed theirs by the time that a parcel takes to arrive.
	Sources []string
}

// A Window reports on the last Length, every Step. If the two are equal, the windows don't overlap.
type Window struct {
	Length, Step time.Duration
}

func numberRegions(names []string) (map[string]int, error) {
	numbers := make(map[string]int, len(names))
	for number, name := range names {
		if _, isTaken := numbers[name]; isTaken {
			return nil, fmt.Errorf("pageload: region %q is listed twice", name)
		}
		numbers[name] = number
	}
	return numbers, nil
}

// toC refuses only what the library's types can't hold, and leaves the other checks to it.
func (c Config) toC(pinner *runtime.Pinner) (C.pageload_Config, error) {
	var problems []error
	seconds := func(duration time.Duration) C.uint32_t {
		whole := C.uint32_t(duration / time.Second)
		if time.Duration(whole)*time.Second != duration {
			problems = append(problems,
				fmt.Errorf("pageload: %v isn't a whole number of seconds from 0 to 2^32-1", duration))
		}
		return whole
	}

	var windows []C.pageload_Window
	for _, w := range c.Windows {
		windows = append(windows, C.pageload_Window{length: seconds(w.Length), step: seconds(w.Step)})
	}

	var percentiles []C.int64_t
	for _, percentile := range c.Percentiles {
		perMillion, err := toPerMillion(percentile)
		percentiles, problems = append(percentiles, perMillion), append(problems, err)
	}

	settings := C.pageload_Config{
		region_count: C.uint32_t(len(c.Regions)),
		windows:      C.pageload_WindowList{data: unsafe.SliceData(windows), size: C.size_t(len(windows))},
		percentiles:  C.pageload_IntList{data: unsafe.SliceData(percentiles), size: C.size_t(len(percentiles))},
		max_lateness: seconds(c.MaxLateness),
		max_lead:     seconds(c.MaxLead),
		memory_limit: C.int64_t(c.MemoryLimit),
		name:         nameToC(c.Name, pinner),
		sources:      namesToC(c.Sources, pinner),
	}
	if c.Name != "" || len(c.Sources) > 0 {
		settings.region_names = namesToC(c.Regions, pinner)
	}
	if (c.Name == "") != (c.Send == nil) {
		problems = append(problems, errors.New("pageload: a sender needs both a Name and a Send"))
	}
	pinner.Pin(settings.windows.data)
	pinner.Pin(settings.percentiles.data)
	return settings, errors.Join(problems...)
}

func nameToC(name string, pinner *runtime.Pinner) C.pageload_U8List {
	data := unsafe.SliceData([]byte(name))
	pinner.Pin(data)
	return C.pageload_U8List{data: (*C.uint8_t)(data), size: C.size_t(len(name))}
}

func namesToC(names []string, pinner *runtime.Pinner) C.pageload_U8ListList {
	var list []C.pageload_U8List
	for _, name := range names {
		list = append(list, nameToC(name, pinner))
	}
	pinner.Pin(unsafe.SliceData(list))
	return C.pageload_U8ListList{data: unsafe.SliceData(list), size: C.size_t(len(list))}
}

// toPerMillion allows for the error in a float such as 0.999 * 100, but doesn't round further.
func toPerMillion(percentile float64) (C.int64_t, error) {
	rounded := math.Round(percentile * 1e4)
	if 0 < rounded && rounded < 1e6 && math.Abs(rounded-percentile*1e4) < 1e-6 {
		return C.int64_t(rounded), nil
	}
	return 0, fmt.Errorf("pageload: percentile %v isn't between 0 and 100 with up to 4 decimals", percentile)
}

func configError(failure *C.pageload_ConfigError) error {
	text := C.pageload_describe(failure)
	defer C.pageload_drop_Text(&text)
	return errors.New("pageload: " + C.GoStringN(text.data, C.int(text.size)))
}
