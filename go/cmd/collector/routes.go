package main

import (
	"encoding/json"
	"errors"
	"fmt"
	"io"
	"net/http"
	"time"

	"pageload"
)

const maxBodyBytes = 1 << 20

// A beacon is what a browser says about one page load.
type beacon struct {
	Region   string     `json:"region"`
	At       *time.Time `json:"at"`   // If this is missing, it's when the beacon arrived.
	Took     string     `json:"took"` // As in "850ms".
	TimedOut bool       `json:"timed_out"`
}

// routes serves POST /loads, which takes a JSON array of beacons and says which were refused, and
// POST /parcels, which takes one parcel from another collector.
func routes(tracker *pageload.Tracker) http.Handler {
	mux := http.NewServeMux()
	mux.HandleFunc("POST /loads", func(w http.ResponseWriter, request *http.Request) {
		batch, err := readBatch(http.MaxBytesReader(w, request.Body, maxBodyBytes))
		if err != nil {
			http.Error(w, err.Error(), http.StatusBadRequest)
			return
		}
		refusals, err := tracker.RecordAll(batch)
		if err != nil {
			http.Error(w, err.Error(), http.StatusServiceUnavailable)
			return
		}

		fmt.Fprintf(w, "accepted %d of %d\n", len(batch)-len(refusals), len(batch))
		for _, refusal := range refusals {
			fmt.Fprintf(w, "load %d: %v\n", refusal.Index, refusal.Reason)
		}
	})
	mux.HandleFunc("POST /parcels", func(w http.ResponseWriter, request *http.Request) {
		if status, err := takeParcel(tracker, w, request); err != nil {
			http.Error(w, err.Error(), status)
			return
		}
		fmt.Fprintln(w, "accepted")
	})
	return mux
}

// takeParcel gives a parcel to the tracker. An error's status tells the sender whether to try again.
func takeParcel(tracker *pageload.Tracker, w http.ResponseWriter, request *http.Request) (int, error) {
	largest, err := tracker.MaxParcelSize()
	if err != nil {
		return http.StatusServiceUnavailable, err
	}

	// Reading on past a small limit lets the tracker say just what's wrong with a stray parcel.
	parcel, err := io.ReadAll(http.MaxBytesReader(w, request.Body, max(largest, maxBodyBytes)))
	if tooLarge := new(http.MaxBytesError); errors.As(err, &tooLarge) {
		return http.StatusRequestEntityTooLarge, errors.New("no parcel for this collector's sources and regions is so large")
	} else if err != nil {
		return http.StatusRequestTimeout, err
	}

	switch err := tracker.Receive(parcel); {
	case err == nil:
		return http.StatusOK, nil
	case errors.Is(err, pageload.ErrClosed):
		return http.StatusServiceUnavailable, err
	case errors.Is(err, pageload.ErrTooEarly):
		return http.StatusTooEarly, err
	case errors.Is(err, pageload.ErrNoRoom):
		return http.StatusTooManyRequests, err
	default:
		return http.StatusUnprocessableEntity, err
	}
}

func readBatch(body io.Reader) ([]pageload.Measurement, error) {
	text, err := io.ReadAll(body)
	if err != nil {
		return nil, err
	}
	var beacons []beacon
	if err := json.Unmarshal(text, &beacons); err != nil {
		return nil, err
	}

	arrived := time.Now()
	batch := make([]pageload.Measurement, len(beacons))
	for i, b := range beacons {
		took, err := time.ParseDuration(b.Took)
		if err != nil {
			return nil, fmt.Errorf("load %d: %w", i, err)
		}
		batch[i] = pageload.Measurement{Region: b.Region, At: arrived, LoadTime: took, TimedOut: b.TimedOut}
		if b.At != nil {
			batch[i].At = *b.At
		}
	}
	return batch, nil
}
