package main

// These tests end a real sender in each way that it can be, and count what its receiver got.

import (
	"bufio"
	"fmt"
	"net"
	"net/http"
	"os"
	"os/exec"
	"regexp"
	"strconv"
	"strings"
	"syscall"
	"testing"
	"time"
)

// newPair starts a receiver, and returns a sender that has yet to start.
func newPair(t *testing.T) (sender, receiver *process) {
	receiver = newProcess(t, "-window", "5s", "-step", "5s", "-sources", "a")
	receiver.start()
	return newProcess(t, "-window", "5s", "-step", "5s", "-name", "a", "-send-to", receiver.url), receiver
}

func fullDisk(t *testing.T) *os.File {
	file, err := os.OpenFile("/dev/full", os.O_WRONLY, 0)
	if err != nil {
		t.Skip(err)
	}
	t.Cleanup(func() { file.Close() })
	return file
}

func closedPipe(t *testing.T) *os.File {
	reader, writer, err := os.Pipe()
	if err != nil {
		t.Fatal(err)
	}
	reader.Close()
	t.Cleanup(func() { writer.Close() })
	return writer
}

const oneLoad = `{"region": "eu", "took": "1s"}`

func (p *process) postLoads(count int) {
	p.Helper()
	reply, err := p.post("[" + strings.Repeat(oneLoad+",", count-1) + oneLoad + "]")
	if reply != fmt.Sprintf("accepted %d of %d\n", count, count) {
		p.Fatalf("got %q and %v", reply, err)
	}
}

// postUntilItStops returns how many loads were accepted.
func (p *process) postUntilItStops() (accepted int) {
	for ; ; time.Sleep(10 * time.Millisecond) {
		if reply, err := p.post("[" + oneLoad + "]"); err != nil {
			return accepted
		} else if reply == "accepted 1 of 1\n" {
			accepted++
		}
	}
}

func (p *process) expectExit(status int) {
	p.Helper()
	if err := p.command.Wait(); p.command.ProcessState.ExitCode() != status {
		p.Errorf("want status %d, and got %v and\n%s", status, err, p.printed())
	}
}

// expectLoads adds up the windows that were printed.
func (p *process) expectLoads(want int) {
	p.Helper()
	total := 0
	for _, match := range regexp.MustCompile(`overall +loads (\d+)`).FindAllStringSubmatch(p.printed(), -1) {
		loads, _ := strconv.Atoi(match[1])
		total += loads
	}
	if total != want {
		p.Errorf("want %d loads, and got %d in\n%s", want, total, p.printed())
	}
}

func TestASenderThatCannotPrintHandsOverItsLoads(t *testing.T) {
	t.Parallel()
	for name, c := range map[string]struct {
		output func(*testing.T) *os.File
		log    string // If this is empty, its log goes to that output too.
	}{
		"full disk":            {fullDisk, "no space left on device"},
		"full disk, and log":   {fullDisk, ""},
		"closed pipe":          {closedPipe, "broken pipe"},
		"closed pipe, and log": {closedPipe, ""},
	} {
		t.Run(name, func(t *testing.T) {
			t.Parallel()
			a, receiver := newPair(t)
			a.command.Stdout = c.output(t)
			if c.log == "" {
				a.command.Stderr = a.command.Stdout
			}
			a.start()
			accepted := a.postUntilItStops()
			a.expectExit(1)
			receiver.stop()
			receiver.expectLoads(accepted)
			if !strings.Contains(a.printed(), c.log) {
				t.Errorf("want %q, and got %q", c.log, a.printed())
			}
		})
	}
}

func TestAHangupFinishesACollector(t *testing.T) {
	t.Parallel()
	a, receiver := newPair(t)
	a.start()
	a.postLoads(100)
	a.command.Process.Signal(syscall.SIGHUP)
	a.expectExit(0)
	a.expectLoads(100)
	receiver.stop()
	receiver.expectLoads(100)
}

func TestACollectorUnderNohupIgnoresAHangup(t *testing.T) {
	t.Parallel()
	nohup, err := exec.LookPath("nohup")
	if err != nil {
		t.Skip(err)
	}
	a, receiver := newPair(t)
	a.command.Path, a.command.Args = nohup, append([]string{nohup}, a.command.Args...)
	a.start()
	a.command.Process.Signal(syscall.SIGHUP)
	time.Sleep(2 * time.Second)
	a.postLoads(1)
	a.command.Process.Signal(syscall.SIGTERM)
	a.expectExit(0)
	receiver.stop()
	receiver.expectLoads(1)
}

// A terminal that closes takes the output with it, and can send its signal twice. So this sends a second
// signal while the sender waits for a request.
func TestNoSignalToStopLosesALoad(t *testing.T) {
	t.Parallel()
	signals := []os.Signal{os.Interrupt, syscall.SIGTERM, syscall.SIGHUP}
	for _, first := range signals {
		for _, second := range signals {
			for _, canPrint := range []bool{true, false} {
				t.Run(fmt.Sprint(first, ", ", second, ", can print ", canPrint), func(t *testing.T) {
					t.Parallel()
					a, receiver := newPair(t)
					status := 0
					if !canPrint {
						a.command.Stdout, a.command.Stderr, status = closedPipe(t), closedPipe(t), 1
					}
					a.start()
					a.postLoads(2)
					finishRequest := a.beginRequest()
					a.command.Process.Signal(first)
					time.Sleep(50 * time.Millisecond)
					a.command.Process.Signal(second)
					finishRequest()
					a.expectExit(status)
					receiver.stop()
					receiver.expectLoads(3)
				})
			}
		}
	}
}

// beginRequest returns once the collector is waiting for the request's load, which finish then sends.
func (p *process) beginRequest() (finish func()) {
	client, err := net.Dial("tcp", strings.TrimPrefix(p.url, "http://"))
	if err != nil {
		p.Fatal(err)
	}
	p.Cleanup(func() { client.Close() })
	const body = "[" + oneLoad + "]"
	fmt.Fprintf(client, "POST /loads HTTP/1.1\r\nHost: a\r\nExpect: 100-continue\r\nContent-Length: %d\r\n\r\n", len(body))
	if _, err := http.ReadResponse(bufio.NewReader(client), nil); err != nil {
		p.Fatal(err)
	}
	return func() { fmt.Fprint(client, body) }
}
