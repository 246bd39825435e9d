package pageload

// #include "library.h"
import "C"

import (
	"bytes"
	"errors"
	"unsafe"
)

// The reasons for refusing a parcel, besides ErrUnknownRegion, ErrTooLate and ErrTooEarly.
var (
	ErrDamaged       = errors.New("pageload: the parcel is damaged")
	ErrUnknownSource = errors.New("pageload: unknown source")
	ErrRepeat        = errors.New("pageload: a parcel from this run of its source was already taken for one of its seconds")
	ErrNoRoom        = errors.New("pageload: there's no room for more of this source's runs, or this second's loads")
)

var parcelReasons = [...]error{
	C.pageload_Refusal_damaged:        ErrDamaged,
	C.pageload_Refusal_unknown_source: ErrUnknownSource,
	C.pageload_Refusal_unknown_region: ErrUnknownRegion,
	C.pageload_Refusal_too_late:       ErrTooLate,
	C.pageload_Refusal_too_early:      ErrTooEarly,
	C.pageload_Refusal_repeat:         ErrRepeat,
	C.pageload_Refusal_no_room:        ErrNoRoom,
}

// Receive takes the whole of a parcel from one of the Config's Sources, or changes nothing and returns
// the reason for refusing it. Parcels may come in any order, and never move the clock.
func (t *Tracker) Receive(parcel []byte) error {
	input := C.pageload_Bytes{data: (*C.uint8_t)(unsafe.SliceData(parcel)), size: C.size_t(len(parcel))}
	var result C.pageload_NothingOrRefusal

	t.mutex.Lock()
	defer t.mutex.Unlock()
	err := t.call(func(state *C.State) C.pageload_TryStatus {
		return C.pageload_try_Tracker_receive(&state.heap, &state.tracker, input, &result)
	})
	if err == nil && result.kind != C.pageload_NothingOrRefusal_ok {
		return parcelReasons[*(*C.pageload_Refusal)(unsafe.Pointer(&result.anon0))]
	}
	return err
}

// MaxParcelSize returns the most bytes that a sender could put in a parcel for this Tracker's Sources
// and Regions, which is about 300 KB for each region. There's no need to read more from the network.
func (t *Tracker) MaxParcelSize() (int64, error) {
	var size C.int64_t
	t.mutex.Lock()
	defer t.mutex.Unlock()
	err := t.call(func(state *C.State) C.pageload_TryStatus {
		return C.pageload_try_Tracker_max_parcel_size(&state.heap, &state.tracker, &size)
	})
	return int64(size), err
}

//export pageloadCollectParcel
func pageloadCollectParcel(context unsafe.Pointer, parcel C.pageload_Bytes) {
	out := outputAt(context)
	out.parcels = append(out.parcels, bytes.Clone(unsafe.Slice((*byte)(parcel.data), parcel.size)))
}
