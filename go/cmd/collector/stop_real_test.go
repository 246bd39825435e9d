package main

// These tests stop a real sender in each way that it can be, and count what its receiver got.
// stop_simulated_test.go has those that try many timings.

import (
	"fmt"
	"os"
	"os/exec"
	"strings"
	"syscall"
	"testing"
	"time"
)

// newPair starts a receiver, and returns a sender that has yet to start.
func newPair(t *testing.T) (sender, receiver *process) {
	receiver = newProcess(t, "-window", "5s", "-step", "5s", "-sources", "a")
	receiver.start()
	return newProcess(t, "-window", "5s", "-step", "5s", "-name", "a", "-send-to", receiver.url()), receiver
}

func fullDisk(t *testing.T) *os.File {
	file, err := os.OpenFile("/dev/full", os.O_WRONLY, 0)
	if err != nil {
		t.Skip(err)
	}
	t.Cleanup(func() { file.Close() })
	return file
}

func closedPipe(t *testing.T) *os.File {
	reader, writer, err := os.Pipe()
	if err != nil {
		t.Fatal(err)
	}
	reader.Close()
	t.Cleanup(func() { writer.Close() })
	return writer
}

func TestASenderThatCannotPrintHandsOverItsLoads(t *testing.T) {
	t.Parallel()
	for name, c := range map[string]struct {
		output func(*testing.T) *os.File
		log    string // If this is empty, its log goes to that output too.
	}{
		"full disk":            {fullDisk, "no space left on device"},
		"full disk, and log":   {fullDisk, ""},
		"closed pipe":          {closedPipe, "broken pipe"},
		"closed pipe, and log": {closedPipe, ""},
	} {
		t.Run(name, func(t *testing.T) {
			t.Parallel()
			a, receiver := newPair(t)
			a.command.Stdout = c.output(t)
			if c.log == "" {
				a.command.Stderr = a.command.Stdout
			}
			a.start()
			accepted := a.postUntilItStops()
			a.expectExit(1)
			receiver.stop()
			receiver.expectLoads(accepted)
			if !strings.Contains(a.output(), c.log) {
				t.Errorf("want %q, and got %q", c.log, a.output())
			}
		})
	}
}

func TestAHangupFinishesACollector(t *testing.T) {
	t.Parallel()
	a, receiver := newPair(t)
	a.start()
	a.postLoads(100, oneLoad)
	a.signal(syscall.SIGHUP)
	a.expectExit(0)
	a.expectLoads(100)
	receiver.stop()
	receiver.expectLoads(100)
}

func TestACollectorUnderNohupIgnoresAHangup(t *testing.T) {
	t.Parallel()
	nohup, err := exec.LookPath("nohup")
	if err != nil {
		t.Skip(err)
	}
	a, receiver := newPair(t)
	a.command.Path, a.command.Args = nohup, append([]string{nohup}, a.command.Args...)
	a.start()
	a.signal(syscall.SIGHUP)
	time.Sleep(2 * time.Second)
	a.postLoads(1, oneLoad)
	a.signal(syscall.SIGTERM)
	a.expectExit(0)
	receiver.stop()
	receiver.expectLoads(1)
}

// A terminal that closes takes the output with it, and can send its signal twice. So this sends a second
// signal while the sender waits for a request.
func TestNoSignalToStopLosesALoad(t *testing.T) {
	t.Parallel()
	signals := []os.Signal{os.Interrupt, syscall.SIGTERM, syscall.SIGHUP}
	for _, first := range signals {
		for _, second := range signals {
			for _, canPrint := range []bool{true, false} {
				t.Run(fmt.Sprint(first, ", ", second, ", can print ", canPrint), func(t *testing.T) {
					t.Parallel()
					a, receiver := newPair(t)
					status := 0
					if !canPrint {
						a.command.Stdout, a.command.Stderr, status = closedPipe(t), closedPipe(t), 1
					}
					a.start()
					a.postLoads(2, oneLoad)
					finishRequest := a.beginRequest()
					a.signal(first)
					time.Sleep(50 * time.Millisecond)
					a.signal(second)
					finishRequest()
					a.expectExit(status)
					receiver.stop()
					receiver.expectLoads(3)
				})
			}
		}
	}
}
