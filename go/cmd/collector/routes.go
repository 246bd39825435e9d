package main

import (
	"encoding/json"
	"fmt"
	"io"
	"net/http"
	"time"

	"pageload"
)

const maxBodyBytes = 1 << 20

// A beacon is what a browser says about one page load.
type beacon struct {
	Region   string     `json:"region"`
	At       *time.Time `json:"at"`   // If this is missing, it's when the beacon arrived.
	Took     string     `json:"took"` // As in "850ms".
	TimedOut bool       `json:"timed_out"`
}

// routes serves POST /loads, which takes a JSON array of beacons and says which were refused.
func routes(tracker *pageload.Tracker) http.Handler {
	mux := http.NewServeMux()
	mux.HandleFunc("POST /loads", func(w http.ResponseWriter, request *http.Request) {
		batch, err := readBatch(http.MaxBytesReader(w, request.Body, maxBodyBytes))
		if err != nil {
			http.Error(w, err.Error(), http.StatusBadRequest)
			return
		}
		refusals, err := tracker.RecordAll(batch)
		if err != nil {
			http.Error(w, err.Error(), http.StatusServiceUnavailable)
			return
		}

		fmt.Fprintf(w, "accepted %d of %d\n", len(batch)-len(refusals), len(batch))
		for _, refusal := range refusals {
			fmt.Fprintf(w, "load %d: %v\n", refusal.Index, refusal.Reason)
		}
	})
	return mux
}

func readBatch(body io.Reader) ([]pageload.Measurement, error) {
	text, err := io.ReadAll(body)
	if err != nil {
		return nil, err
	}
	var beacons []beacon
	if err := json.Unmarshal(text, &beacons); err != nil {
		return nil, err
	}

	arrived := time.Now()
	batch := make([]pageload.Measurement, len(beacons))
	for i, b := range beacons {
		took, err := time.ParseDuration(b.Took)
		if err != nil {
			return nil, fmt.Errorf("load %d: %w", i, err)
		}
		batch[i] = pageload.Measurement{Region: b.Region, At: arrived, LoadTime: took, TimedOut: b.TimedOut}
		if b.At != nil {
			batch[i].At = *b.At
		}
	}
	return batch, nil
}
