package main

import (
	"bufio"
	"context"
	"io"
	"net"
	"net/http"
	"os"
	"strings"
	"syscall"
	"testing"
	"time"

	"pageload"
)

func TestPostedLoadsArePrintedOnShutdown(t *testing.T) {
	listener, err := net.Listen("tcp", "127.0.0.1:0")
	if err != nil {
		t.Fatal(err)
	}
	ctx, stop := context.WithTimeout(t.Context(), time.Minute)
	defer stop()
	var out strings.Builder
	done := make(chan error, 1)
	go func() { done <- run(ctx, testConfig, listener, &out) }()

	response, err := http.Post("http://"+listener.Addr().String()+"/loads", "application/json",
		strings.NewReader(`[
			{"region": "eu", "took": "850ms"},
			{"region": "eu", "took": "1s", "at": "2001-01-01T00:00:00Z"},
			{"region": "us", "took": "30s", "timed_out": true},
			{"region": "us", "took": "30s", "timed_out": true}]`))
	if err != nil {
		t.Fatal(err)
	}
	defer response.Body.Close()
	reply, err := io.ReadAll(response.Body)
	if want := "accepted 3 of 4\nload 1: " + pageload.ErrTooLate.Error() + "\n"; string(reply) != want {
		t.Errorf("got %q and %v, want %q", reply, err, want)
	}

	stop()
	if err := <-done; err != nil {
		t.Fatal(err)
	}
	want := `
  overall  loads 3  timeouts 2  error 0.78125%  p50 at least 30s
  eu       loads 1  timeouts 0  error 0.78125%  p50 too few (needs 2)
  us       loads 2  timeouts 2  error 0.78125%  p50 at least 30s
`
	if _, table, _ := strings.Cut(out.String(), " (partial)"); table != want {
		t.Errorf("got\n%swant%s", &out, want)
	}
}

func TestWindowsArePrintedAsTheClockClosesThem(t *testing.T) {
	listener, err := net.Listen("tcp", "127.0.0.1:0")
	if err != nil {
		t.Fatal(err)
	}
	config := testConfig
	config.Windows, config.MaxLateness = []pageload.Window{{Length: time.Second, Step: time.Second}}, 0
	ctx, stop := context.WithTimeout(t.Context(), time.Minute)
	defer stop()
	printed, out := io.Pipe()
	go func() { out.CloseWithError(run(ctx, config, listener, out)) }()

	sawWholeWindow := false
	lines := bufio.NewScanner(printed)
	for lines.Scan() {
		if ctx.Err() == nil && strings.Contains(lines.Text(), "Z to ") && strings.HasSuffix(lines.Text(), "Z") {
			sawWholeWindow = true
			stop()
		}
	}
	if !sawWholeWindow || lines.Err() != nil {
		t.Errorf("want a whole window before the shutdown, and got %v and %v", sawWholeWindow, lines.Err())
	}
}

// fullPipe returns a pipe that blocks any write until it's read.
func fullPipe(t *testing.T) (reader, writer *os.File) {
	reader, writer, err := os.Pipe()
	if err != nil {
		t.Fatal(err)
	}
	t.Cleanup(func() { reader.Close(); writer.Close() })

	descriptor := int(writer.Fd())
	err = syscall.SetNonblock(descriptor, true)
	for err == nil {
		_, err = syscall.Write(descriptor, []byte("."))
	}
	if err != syscall.EAGAIN {
		t.Fatal(err)
	}
	if err := syscall.SetNonblock(descriptor, false); err != nil {
		t.Fatal(err)
	}
	return reader, writer
}

func TestTheClockWaitsWhileTheOutputIsBlocked(t *testing.T) {
	t.Parallel()
	reader, writer := fullPipe(t)
	p := newProcess(t, "-window", "1s", "-step", "1s")
	p.command.Stdout = writer
	p.start()
	// The collector drops a connection that's idle for 10 seconds, which is just when it would be used again.
	p.client.CloseIdleConnections()
	time.Sleep(10 * time.Second)
	p.expectRefusedLoad(oneLoad, pageload.ErrTooEarly)

	go io.Copy(io.Discard, reader)
	time.Sleep(2 * time.Second)
	p.postLoads(1, oneLoad)
	p.stop()
}
