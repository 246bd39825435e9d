package main

// This runs collectors as real processes, each of which is this test program with a collector's flags.

import (
	"context"
	"fmt"
	"io"
	"net"
	"net/http"
	"os"
	"os/exec"
	"os/signal"
	"path/filepath"
	"strings"
	"syscall"
	"testing"
	"time"
)

func TestMain(m *testing.M) {
	if os.Getenv("BE_A_COLLECTOR") != "" {
		main()
		return
	}
	// If these tests are run under nohup, the collectors mustn't inherit that.
	if signal.Ignored(syscall.SIGHUP) {
		signal.Notify(make(chan os.Signal, 1), syscall.SIGHUP)
	}
	m.Run()
}

type process struct {
	*testing.T
	command    *exec.Cmd
	url, print string // It prints and logs to the file named by print.
}

// startProcess starts a collector with windows of one second, and waits for its first report.
func startProcess(t *testing.T, flags ...string) *process {
	p := newProcess(t, append(flags, "-window", "1s", "-step", "1s")...)
	p.start()
	p.waitFor("Z to ")
	return p
}

func newProcess(t *testing.T, flags ...string) *process {
	listener, err := net.Listen("tcp", "127.0.0.1:0")
	if err != nil {
		t.Fatal(err)
	}
	listener.Close()
	address := listener.Addr().String()
	out, err := os.Create(filepath.Join(t.TempDir(), "out"))
	if err != nil {
		t.Fatal(err)
	}
	t.Cleanup(func() { out.Close() })

	ctx, kill := context.WithTimeout(t.Context(), 2*time.Minute)
	t.Cleanup(kill)
	command := exec.CommandContext(ctx, os.Args[0], append([]string{"-listen", address}, flags...)...)
	command.Env, command.Stdout, command.Stderr = append(os.Environ(), "BE_A_COLLECTOR=1"), out, out
	return &process{t, command, "http://" + address, out.Name()}
}

// start returns once the collector answers.
func (p *process) start() {
	p.Helper()
	if err := p.command.Start(); err != nil {
		p.Fatal(err)
	}
	p.Cleanup(func() { p.command.Wait() })
	for start := time.Now(); ; time.Sleep(20 * time.Millisecond) {
		if _, err := p.post("[]"); err == nil {
			return
		} else if time.Since(start) > 30*time.Second {
			p.Fatalf("got %v and\n%s", err, p.printed())
		}
	}
}

func (p *process) printed() string {
	p.Helper()
	text, err := os.ReadFile(p.print)
	if err != nil {
		p.Fatal(err)
	}
	return string(text)
}

func (p *process) waitFor(text string) {
	p.Helper()
	for start := time.Now(); ; time.Sleep(20 * time.Millisecond) {
		printed, err := os.ReadFile(p.print)
		if strings.Contains(string(printed), text) {
			return
		}
		if err != nil || time.Since(start) > 30*time.Second {
			p.Fatalf("want %q, and got %v and\n%s", text, err, printed)
		}
	}
}

func (p *process) postLoad(at time.Time) {
	p.Helper()
	body := fmt.Sprintf(`[{"region": "eu", "took": "1s", "at": %q}]`, at.Format(time.RFC3339))
	if reply, err := p.post(body); reply != "accepted 1 of 1\n" {
		p.Fatalf("got %q and %v", reply, err)
	}
}

func (p *process) post(body string) (string, error) {
	response, err := http.Post(p.url+"/loads", "application/json", strings.NewReader(body))
	if err != nil {
		return "", err
	}
	defer response.Body.Close()
	reply, err := io.ReadAll(response.Body)
	return string(reply), err
}

func (p *process) stop() {
	p.Helper()
	p.command.Process.Signal(os.Interrupt)
	if err := p.command.Wait(); err != nil {
		p.Fatal(err)
	}
}

// window returns how the report on one second begins.
func window(at time.Time, marks string, loads int) string {
	start, end := at.UTC().Format(time.RFC3339), at.UTC().Add(time.Second).Format(time.RFC3339)
	return fmt.Sprintf("%s to %s%s\n  overall  loads %d ", start, end, marks, loads)
}

func TestThreeCollectorsMakeOneReport(t *testing.T) {
	t.Parallel()
	receiver := startProcess(t, "-sources", "a,b", "-lateness", "6s")
	a := startProcess(t, "-name", "a", "-send-to", receiver.url, "-lateness", "1s")
	b := startProcess(t, "-name", "b", "-send-to", receiver.url, "-lateness", "1s")

	at := time.Now().Add(time.Second)
	a.postLoad(at)
	b.postLoad(at)
	receiver.waitFor(window(at, "", 2))

	b.stop()
	receiver.waitFor(window(time.Now(), " (partial) missing b", 0))

	receiver.stop()
	at = time.Now().Add(time.Second)
	a.postLoad(at)
	a.waitFor(window(at, "", 1))
	if waited := time.Since(at); waited > 6*time.Second {
		t.Errorf("a report that was due in 3s took %v", waited)
	}
	a.stop()
	a.waitFor("given up on")
}

func TestARestartedCollectorLosesNoLoad(t *testing.T) {
	t.Parallel()
	receiver := startProcess(t, "-sources", "a", "-lateness", "6s")
	flags := []string{"-name", "a", "-send-to", receiver.url, "-lateness", "2s"}
	first := startProcess(t, flags...)

	// This is ahead of the clock, so that it's still open once the second run is up.
	at := time.Now().Add(3 * time.Second)
	first.postLoad(at)
	first.stop()
	second := startProcess(t, flags...)
	second.postLoad(at)

	// Whether the window is partial depends on how long the restart took.
	receiver.waitFor("  overall  loads 2 ")
	second.stop()
	receiver.stop()
	for _, run := range []*process{first, second} {
		if printed, err := os.ReadFile(run.print); err != nil || strings.Contains(string(printed), "parcel") {
			t.Errorf("got %v and\n%s", err, printed)
		}
	}
}
