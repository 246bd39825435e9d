// Package pageload summarizes an endless stream of page load times as rolling percentiles, in fixed
// memory. The work is done by a Stet library, and this package converts to and from Go's types.
package pageload

// #cgo LDFLAGS: ${SRCDIR}/lib/libpageload.a
// #include "library.h"
import "C"

import (
	_ "embed"
	"errors"
	"fmt"
	"runtime"
	"slices"
	"sync"
	"time"
	"unsafe"
)

// Go's cache doesn't look at an archive in LDFLAGS, so this makes it notice a new build.
//
//go:embed lib/libpageload.a
var _ string

// ErrClosed is returned by a Tracker that has been closed.
var ErrClosed = errors.New("pageload: the tracker is closed")

// A Tracker turns measurements into reports. Any number of goroutines may use it at once.
type Tracker struct {
	config        Config
	regionNumbers map[string]int

	mutex sync.Mutex
	state *C.State // This is in C's memory, since the library points into it. It's nil once closed.
}

// New makes a Tracker whose clock reads now. Close it to free its memory.
func New(config Config, now time.Time) (*Tracker, error) {
	regionNumbers, err := numberRegions(config.Regions)
	if err != nil {
		return nil, err
	}
	moment, err := toMoment(now)
	if err != nil {
		return nil, err
	}
	var pinner runtime.Pinner
	defer pinner.Unpin()
	settings, err := config.toC(&pinner)
	if err != nil {
		return nil, err
	}

	config.Regions = slices.Clone(config.Regions)
	config.Windows = slices.Clone(config.Windows)
	config.Percentiles = slices.Clone(config.Percentiles)
	config.Sources = slices.Clone(config.Sources)
	t := &Tracker{config: config, regionNumbers: regionNumbers, state: newState(config.MemoryLimit)}

	var result C.pageload_TrackerOrConfigError
	err = t.call(func(state *C.State) C.pageload_TryStatus {
		return C.pageload_try_Tracker_new(&state.heap, &settings, moment, &result)
	})
	if err != nil {
		return nil, err
	}
	if result.kind != C.pageload_TrackerOrConfigError_ok {
		t.free()
		return nil, configError((*C.pageload_ConfigError)(unsafe.Pointer(&result.anon0)))
	}
	t.state.tracker = *(*C.pageload_Tracker)(unsafe.Pointer(&result.anon0))
	return t, nil
}

// newState returns nil if the machine is out of memory.
func newState(memoryLimit int64) *C.State {
	pool := C.pageload_pool_new(C.size_t(memoryLimit))
	if pool == nil {
		return nil
	}
	state := (*C.State)(C.pageload_pool_allocate(unsafe.Pointer(pool), C.sizeof_State))
	if state == nil {
		C.pageload_pool_free(pool)
		return nil
	}
	*state = C.State{pool: pool}
	state.heap.context = unsafe.Pointer(pool)
	state.heap.allocate = (*[0]byte)(C.pageload_pool_allocate)
	state.heap.release = (*[0]byte)(C.pageload_pool_release)
	return state
}

// Close frees the Tracker, and drops whatever it hasn't reported. It may be called more than once.
func (t *Tracker) Close() {
	t.mutex.Lock()
	defer t.mutex.Unlock()
	t.free()
}

func (t *Tracker) free() {
	if t.state != nil {
		C.pageload_free_heap(&t.state.heap)
		C.pageload_pool_free(t.state.pool)
		t.state = nil
	}
}

// call makes one call to the library, for a caller that holds the mutex. A call that stops, as when
// the machine is out of memory, loses the library's heap, so it closes the Tracker.
func (t *Tracker) call(export func(*C.State) C.pageload_TryStatus) error {
	if t.state == nil {
		return ErrClosed
	}

	// The reason for a stop belongs to the thread.
	runtime.LockOSThread()
	defer runtime.UnlockOSThread()
	if export(t.state) == C.pageload_RETURNED {
		return nil
	}
	err := fmt.Errorf("%w: %s", ErrClosed, C.GoString(C.pageload_stopped()))
	t.free()
	return err
}

// toMoment refuses a clock that's plainly wrong, such as the zero Time, or milliseconds that were
// taken for seconds.
func toMoment(now time.Time) (C.pageload_Moment, error) {
	if year := now.UTC().Year(); year < 1970 || year > 9999 {
		return 0, fmt.Errorf("pageload: the clock's year is %d, and not from 1970 to 9999", year)
	}

	// A Moment is in microseconds. This keeps the time in its own second, and past that second's start
	// if it was, which is what makes a first window partial.
	micros := min((now.Nanosecond()+999)/1000, 999_999)
	return C.pageload_Moment(now.Unix()*1e6 + int64(micros)), nil
}
