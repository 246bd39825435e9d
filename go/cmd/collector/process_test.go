package main

// This has the helpers for tests that run real collectors. Each is this test program, given a collector's flags.

import (
	"bufio"
	"context"
	"fmt"
	"io"
	"net"
	"net/http"
	"os"
	"os/exec"
	"os/signal"
	"path/filepath"
	"regexp"
	"slices"
	"strconv"
	"strings"
	"syscall"
	"testing"
	"time"
)

func TestMain(m *testing.M) {
	if os.Getenv("BE_A_COLLECTOR") != "" {
		main()
		return
	}
	// If these tests are run under nohup, the collectors mustn't inherit that.
	if signal.Ignored(syscall.SIGHUP) {
		signal.Notify(make(chan os.Signal, 1), syscall.SIGHUP)
	}
	m.Run()
}

type process struct {
	*testing.T
	command    *exec.Cmd
	client     *http.Client
	address    string
	outputPath string // It prints and logs to this file, unless a test changes its command.
}

// newProcess returns a collector that has yet to start.
func newProcess(t *testing.T, flags ...string) *process {
	listener, err := net.Listen("tcp", "127.0.0.1:0")
	if err != nil {
		t.Fatal(err)
	}
	listener.Close()
	address := listener.Addr().String()
	out, err := os.Create(filepath.Join(t.TempDir(), "out"))
	if err != nil {
		t.Fatal(err)
	}
	t.Cleanup(func() { out.Close() })

	ctx, kill := context.WithTimeout(t.Context(), 2*time.Minute)
	t.Cleanup(kill)
	command := exec.CommandContext(ctx, os.Args[0], append([]string{"-listen", address}, flags...)...)
	command.Env, command.Stdout, command.Stderr = append(os.Environ(), "BE_A_COLLECTOR=1"), out, out
	return &process{t, command, &http.Client{Transport: &http.Transport{}}, address, out.Name()}
}

func (p *process) url() string { return "http://" + p.address }

// Starting and stopping.

// start returns once the collector answers.
func (p *process) start() {
	p.Helper()
	if err := p.command.Start(); err != nil {
		p.Fatal(err)
	}
	p.Cleanup(func() { p.command.Wait() })
	p.waitUntil("an answer", func() bool {
		_, err := p.post()
		return err == nil
	})
}

// runToExit is for a collector that should exit by itself, with no report. It returns what it logged.
func (p *process) runToExit(status int) string {
	p.Helper()
	var printed strings.Builder
	p.command.Stdout = &printed
	if err := p.command.Start(); err != nil {
		p.Fatal(err)
	}
	p.expectExit(status)
	if printed.Len() > 0 {
		p.Errorf("%q printed %q", p.command.Args[1:], &printed)
	}
	return p.output()
}

func (p *process) waitUntil(what string, hasCome func() bool) {
	p.Helper()
	for start := time.Now(); !hasCome(); time.Sleep(20 * time.Millisecond) {
		if time.Since(start) > 30*time.Second {
			p.Fatalf("want %s, and got\n%s", what, p.output())
		}
	}
}

func (p *process) signal(signal os.Signal) { p.command.Process.Signal(signal) }

func (p *process) expectExit(status int) {
	p.Helper()
	if err := p.command.Wait(); p.command.ProcessState.ExitCode() != status {
		p.Fatalf("%q: want status %d, and got %v and\n%s", p.command.Args[1:], status, err, p.output())
	}
}

func (p *process) stop() {
	p.Helper()
	p.signal(os.Interrupt)
	p.expectExit(0)
}

// Posting loads.

func loadAt(at time.Time) string {
	return fmt.Sprintf(`{"region": "eu", "took": "1s", "at": %q}`, at.Format(time.RFC3339))
}

// post sends one batch, and returns the reply.
func (p *process) post(loads ...string) (string, error) {
	response, err := p.client.Post(p.url()+"/loads", "application/json", strings.NewReader("["+strings.Join(loads, ",")+"]"))
	if err != nil {
		return "", err
	}
	defer response.Body.Close()
	reply, err := io.ReadAll(response.Body)
	return string(reply), err
}

// postLoads sends so many copies of a load, and wants them all to be accepted.
func (p *process) postLoads(count int, load string) {
	p.Helper()
	reply, err := p.post(slices.Repeat([]string{load}, count)...)
	if reply != fmt.Sprintf("accepted %d of %d\n", count, count) {
		p.Fatalf("got %q and %v", reply, err)
	}
}

func (p *process) expectRefusedLoad(load string, reason error) {
	p.Helper()
	if reply, err := p.post(load); reply != fmt.Sprintf("accepted 0 of 1\nload 0: %v\n", reason) {
		p.Fatalf("want %v, and got %q and %v", reason, reply, err)
	}
}

// postUntilItStops returns how many loads were accepted.
func (p *process) postUntilItStops() (accepted int) {
	for ; ; time.Sleep(10 * time.Millisecond) {
		if reply, err := p.post(oneLoad); err != nil {
			return accepted
		} else if reply == "accepted 1 of 1\n" {
			accepted++
		}
	}
}

// beginRequest returns once the collector is waiting for the request's load, which finish then sends.
func (p *process) beginRequest() (finish func()) {
	client, err := net.Dial("tcp", p.address)
	if err != nil {
		p.Fatal(err)
	}
	p.Cleanup(func() { client.Close() })
	const body = "[" + oneLoad + "]"
	fmt.Fprintf(client, "POST /loads HTTP/1.1\r\nHost: a\r\nExpect: 100-continue\r\nContent-Length: %d\r\n\r\n", len(body))
	if _, err := http.ReadResponse(bufio.NewReader(client), nil); err != nil {
		p.Fatal(err)
	}
	return func() { fmt.Fprint(client, body) }
}

// Reading its output.

// output returns all that it has printed and logged so far.
func (p *process) output() string {
	p.Helper()
	text, err := os.ReadFile(p.outputPath)
	if err != nil {
		p.Fatal(err)
	}
	return string(text)
}

func (p *process) waitFor(text string) {
	p.Helper()
	p.waitUntil(strconv.Quote(text), func() bool { return strings.Contains(p.output(), text) })
}

// expectLoads adds up the windows that were printed.
func (p *process) expectLoads(want int) {
	p.Helper()
	total := 0
	for _, match := range regexp.MustCompile(`overall +loads (\d+)`).FindAllStringSubmatch(p.output(), -1) {
		loads, _ := strconv.Atoi(match[1])
		total += loads
	}
	if total != want {
		p.Errorf("want %d loads, and got %d in\n%s", want, total, p.output())
	}
}
