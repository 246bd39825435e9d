package main

// These tests run real senders and their receiver together.

import (
	"fmt"
	"strings"
	"testing"
	"time"
)

// startReporting starts a collector with windows of one second, and waits for its first report.
func startReporting(t *testing.T, flags ...string) *process {
	p := newProcess(t, append(flags, "-window", "1s", "-step", "1s")...)
	p.start()
	p.waitFor("Z to ")
	return p
}

// window returns how the report on one second begins.
func window(at time.Time, marks string, loads int) string {
	start, end := at.UTC().Format(time.RFC3339), at.UTC().Add(time.Second).Format(time.RFC3339)
	return fmt.Sprintf("%s to %s%s\n  overall  loads %d ", start, end, marks, loads)
}

func TestThreeCollectorsMakeOneReport(t *testing.T) {
	t.Parallel()
	receiver := startReporting(t, "-sources", "a,b", "-lateness", "6s")
	a := startReporting(t, "-name", "a", "-send-to", receiver.url(), "-lateness", "1s")
	b := startReporting(t, "-name", "b", "-send-to", receiver.url(), "-lateness", "1s")

	at := time.Now().Add(time.Second)
	a.postLoads(1, loadAt(at))
	b.postLoads(1, loadAt(at))
	receiver.waitFor(window(at, "", 2))

	b.stop()
	receiver.waitFor(window(time.Now(), " (partial) missing b", 0))

	receiver.stop()
	at = time.Now().Add(time.Second)
	a.postLoads(1, loadAt(at))
	a.waitFor(window(at, "", 1))
	if waited := time.Since(at); waited > 6*time.Second {
		t.Errorf("a report that was due in 3s took %v", waited)
	}
	a.stop()
	a.waitFor("given up on")
}

func TestARestartedCollectorLosesNoLoad(t *testing.T) {
	t.Parallel()
	receiver := startReporting(t, "-sources", "a", "-lateness", "6s")
	flags := []string{"-name", "a", "-send-to", receiver.url(), "-lateness", "2s"}
	first := startReporting(t, flags...)

	// This is ahead of the clock, so that it's still open once the second run is up.
	at := time.Now().Add(3 * time.Second)
	first.postLoads(1, loadAt(at))
	first.stop()
	second := startReporting(t, flags...)
	second.postLoads(1, loadAt(at))

	// Whether the window is partial depends on how long the restart took.
	receiver.waitFor("  overall  loads 2 ")
	second.stop()
	receiver.stop()
	for _, run := range []*process{first, second} {
		if output := run.output(); strings.Contains(output, "parcel") {
			t.Errorf("got\n%s", output)
		}
	}
}
