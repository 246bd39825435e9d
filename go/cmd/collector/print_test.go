package main

import (
	"fmt"
	"strings"
	"testing"

	"pageload"
)

func TestThePrintedErrorIsNoLessThanARangesWidth(t *testing.T) {
	for parts := 1; parts <= 128; parts *= 2 {
		// These are the ends of one bucket, which is as wide as a range without timeouts gets.
		low, high := 1<<30, 1<<30+(1<<30)/parts-1
		var line strings.Builder
		printSummary(&line, "eu", pageload.Summary{RelativeError: 1 / float64(parts)})

		var percent float64
		_, printed, _ := strings.Cut(line.String(), "error ")
		width := 100 * float64(high-low) / float64(low)
		if _, err := fmt.Sscanf(printed, "%f%%", &percent); err != nil || percent < width {
			t.Errorf("got %q and %v, but a range can be %v%% wide", printed, err, width)
		}
	}
}
