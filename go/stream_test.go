package pageload

// These tests send generated streams through the Go package, and check every field of every report
// against a list of the measurements. The values are spread over all sizes, so that one which is cut
// short on its way to or from the library shows.

import (
	"fmt"
	"math/rand/v2"
	"slices"
	"testing"
	"time"
)

func anyConfig(random *rand.Rand) Config {
	config := Config{
		Regions:     numbered("region", 1+int(anySize(random, 5))),
		MaxLateness: time.Duration(anySize(random, 32)) * time.Second,
		MaxLead:     time.Duration(anySize(random, 32)) * time.Second,
	}
	for range 1 + random.IntN(4) {
		step := time.Duration(1+anySize(random, 29)) * time.Second
		window := Window{Length: step * time.Duration(1+random.IntN(5)), Step: step}
		if !slices.Contains(config.Windows, window) {
			config.Windows = append(config.Windows, window)
		}
	}
	for range random.IntN(6) {
		perMillion := []int64{1 + anySize(random, 19), 999_999 - anySize(random, 19)}[random.IntN(2)]
		config.Percentiles = append(config.Percentiles, float64(perMillion)/1e4)
	}
	return config
}

func TestEveryReportIsRightForWhatWasAccepted(t *testing.T) {
	seen := map[string]bool{}
	for seed := range uint64(200) {
		t.Run(fmt.Sprint("seed ", seed), func(t *testing.T) {
			random := rand.New(rand.NewPCG(seed, 4))
			s := startStream(t, random, seen)
			for range 6 {
				s.record(random)
				s.advance(random)
			}
			s.record(random)
			s.finish()
		})
	}

	// The checks above only count if the streams reach these.
	for _, kind := range []string{
		"<nil>", ErrUnknownRegion.Error(), ErrNegativeTime.Error(), ErrTooLate.Error(), ErrTooEarly.Error(),
		"partial true", "partial false", "several windows true", "several windows false",
		"kind 0", "kind 1", "kind 2", "error 1/128", "error 1/64", "error 1/32", "error 1/16",
		"error 1/8", "error 1/4", "error 1/2", "error 1/1",
	} {
		if !seen[kind] {
			t.Errorf("no stream reached %q", kind)
		}
	}
}

func startStream(t *testing.T, random *rand.Rand, seen map[string]bool) *stream {
	config, hasPlenty := anyConfig(random), random.IntN(10) == 0
	now := time.Unix(anySize(random, 37), anySize(random, 30)).In(time.FixedZone("", -5*3600))
	return startStreamAt(t, config, hasPlenty, now, seen)
}
