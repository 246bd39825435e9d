package main

// These tests stop a collector at many different moments, on a simulated clock, so their waits take no time.
// stop_real_test.go has those that need real signals, outputs and exit statuses.

import (
	"bufio"
	"context"
	"errors"
	"fmt"
	"io"
	"math/rand/v2"
	"net"
	"net/http"
	"strings"
	"sync"
	"testing"
	"testing/synctest"
	"time"

	"pageload"
)

func TestASlowReadersLoadIsCountedDuringShutdown(t *testing.T) {
	if reply, _ := postSlowly(t, 8*time.Second, time.Second); reply != "accepted 1 of 1\n" {
		t.Errorf("got %q", reply)
	}
}

// A request may take up to 10 seconds, and the shutdown may come before it ends or after.
func TestALoadIsPrintedOnceWheneverTheCollectorStops(t *testing.T) {
	for sendAfter := time.Duration(0); sendAfter < 10*time.Second; sendAfter += 900 * time.Millisecond {
		for stopAfter := time.Millisecond; stopAfter < 20*time.Second; stopAfter += 700 * time.Millisecond {
			reply, printed := postSlowly(t, sendAfter, stopAfter)
			if times := strings.Count(printed, "overall  loads 1 "); reply != "accepted 1 of 1\n" || times != 1 {
				t.Errorf("sent after %v, stopped after %v: got %q, and %d reports of it", sendAfter, stopAfter, reply, times)
			}
		}
	}
}

// postSlowly begins a request as a collector starts, and sends its one load after sendAfter. The
// collector is told to stop after stopAfter.
func postSlowly(t *testing.T, sendAfter, stopAfter time.Duration) (reply, printed string) {
	synctest.Test(t, func(t *testing.T) {
		config := testConfig
		config.Windows = []pageload.Window{{Length: 2 * time.Second, Step: 2 * time.Second}}
		config.MaxLateness, config.MaxLead = 5*time.Second, 5*time.Second

		client, server := net.Pipe()
		defer client.Close()
		listener := make(pipeListener, 1)
		listener <- server
		ctx, stop := context.WithTimeout(t.Context(), stopAfter)
		defer stop()
		var out strings.Builder
		done := make(chan error, 1)
		go func() { done <- run(ctx, config, listener, &out) }()

		reply = sendLoad(client, sendAfter)
		if err := <-done; err != nil {
			t.Fatal(err)
		}
		printed = out.String()
	})
	return reply, printed
}

// sendLoad begins a request, sends its one load after sendAfter, and returns the reply or what went wrong.
func sendLoad(client net.Conn, sendAfter time.Duration) string {
	const body = `[{"region": "eu", "took": "9s"}]`
	fmt.Fprintf(client, "POST /loads HTTP/1.1\r\nHost: collector\r\nContent-Length: %d\r\n\r\n", len(body))
	time.Sleep(sendAfter)
	fmt.Fprint(client, body)
	response, err := http.ReadResponse(bufio.NewReader(client), nil)
	if err != nil {
		return err.Error()
	}
	text, err := io.ReadAll(response.Body)
	if err != nil {
		return err.Error()
	}
	return string(text)
}

// The output fails at any byte, for good or just once, and before or after the collector is told to stop.
// Requests are in progress all the while.
func TestEveryLoadIsHandedOverHoweverTheOutputFails(t *testing.T) {
	for seed := range uint64(300) {
		t.Run(fmt.Sprint("seed ", seed), func(t *testing.T) {
			synctest.Test(t, func(t *testing.T) { runWithFailingOutput(t, rand.New(rand.NewPCG(seed, 12))) })
		})
	}
}

func runWithFailingOutput(t *testing.T, random *rand.Rand) {
	config := testConfig
	config.Sources = []string{"a"}
	receiver, err := pageload.New(config, time.Now())
	if err != nil {
		t.Fatal(err)
	}
	defer receiver.Close()
	config.Windows = []pageload.Window{{Length: time.Second, Step: time.Second}}
	config.MaxLateness, config.MaxLead = time.Duration(random.IntN(6))*time.Second, 5*time.Second
	config.Sources, config.Name, config.Send = nil, "a", func(parcel []byte) {
		if err := receiver.Receive(parcel); err != nil {
			t.Error(err)
		}
	}

	var clients sync.WaitGroup
	loads := 1 + random.IntN(10)
	listener := make(pipeListener, loads)
	for range loads {
		client, server := net.Pipe()
		listener <- server
		sendAfter := time.Duration(random.Int64N(int64(readTimeout)))
		clients.Go(func() {
			defer client.Close()
			if reply := sendLoad(client, sendAfter); reply != "accepted 1 of 1\n" {
				t.Errorf("a load that was sent after %v got %q", sendAfter, reply)
			}
		})
	}

	ctx, stop := context.WithTimeout(t.Context(), time.Duration(1+random.IntN(40_000))*time.Millisecond)
	defer stop()
	out := &failingWriter{room: random.IntN(4000), recovers: random.IntN(2) == 0}
	err = run(ctx, config, listener, out)
	if out.failedAt.IsZero() {
		if err != nil {
			t.Error(err)
		}
	} else if took := time.Since(out.failedAt); !errors.Is(err, errNoSpace) || took > shutdownGrace {
		t.Errorf("%v after its output failed, got %v", took, err)
	}
	clients.Wait()

	reports, err := receiver.Finish()
	if err != nil || len(reports) != 1 || reports[0].Overall.Count != int64(loads) {
		t.Errorf("want the receiver to have %d loads, and got %v and %v", loads, reports, err)
	}
}

var errNoSpace = errors.New("no space")

type failingWriter struct {
	room     int // In bytes.
	recovers bool
	failedAt time.Time
}

func (w *failingWriter) Write(text []byte) (int, error) {
	if hasFailed := !w.failedAt.IsZero(); hasFailed && w.recovers {
		return len(text), nil
	} else if hasFailed {
		return 0, errNoSpace
	}
	if len(text) > w.room {
		w.failedAt = time.Now()
		return w.room, errNoSpace
	}
	w.room -= len(text)
	return len(text), nil
}
