package main

// These tests run the collector on a simulated clock, so their waits take no time.

import (
	"bufio"
	"context"
	"fmt"
	"io"
	"net"
	"net/http"
	"strings"
	"testing"
	"testing/synctest"
	"time"

	"pageload"
)

func TestASlowReadersLoadIsCountedDuringShutdown(t *testing.T) {
	if reply, _ := postSlowly(t, 8*time.Second, time.Second); reply != "accepted 1 of 1\n" {
		t.Errorf("got %q", reply)
	}
}

// A request may take up to 10 seconds, and the shutdown may come before it ends or after.
func TestALoadIsPrintedOnceWheneverTheCollectorStops(t *testing.T) {
	for sendAfter := time.Duration(0); sendAfter < 10*time.Second; sendAfter += 900 * time.Millisecond {
		for stopAfter := time.Millisecond; stopAfter < 20*time.Second; stopAfter += 700 * time.Millisecond {
			reply, printed := postSlowly(t, sendAfter, stopAfter)
			if times := strings.Count(printed, "overall  loads 1 "); reply != "accepted 1 of 1\n" || times != 1 {
				t.Errorf("sent after %v, stopped after %v: got %q, and %d reports of it", sendAfter, stopAfter, reply, times)
			}
		}
	}
}

// postSlowly begins a request as a collector starts, and sends its one load after sendAfter. The
// collector is told to stop after stopAfter.
func postSlowly(t *testing.T, sendAfter, stopAfter time.Duration) (reply, printed string) {
	synctest.Test(t, func(t *testing.T) {
		config := testConfig
		config.Windows = []pageload.Window{{Length: 2 * time.Second, Step: 2 * time.Second}}
		config.MaxLateness, config.MaxLead = 5*time.Second, 5*time.Second

		client, server := net.Pipe()
		defer client.Close()
		listener := make(pipeListener, 1)
		listener <- server
		ctx, stop := context.WithTimeout(t.Context(), stopAfter)
		defer stop()
		var out strings.Builder
		done := make(chan error, 1)
		go func() { done <- run(ctx, config, listener, &out) }()

		const body = `[{"region": "eu", "took": "9s"}]`
		fmt.Fprintf(client, "POST /loads HTTP/1.1\r\nHost: collector\r\nContent-Length: %d\r\n\r\n", len(body))
		time.Sleep(sendAfter)
		fmt.Fprint(client, body)
		response, err := http.ReadResponse(bufio.NewReader(client), nil)
		if err != nil {
			t.Fatal(err)
		}
		text, err := io.ReadAll(response.Body)
		if err != nil {
			t.Fatal(err)
		}
		if err := <-done; err != nil {
			t.Fatal(err)
		}
		reply, printed = string(text), out.String()
	})
	return reply, printed
}

type pipeListener chan net.Conn

func (l pipeListener) Accept() (net.Conn, error) {
	if conn, isOpen := <-l; isOpen {
		return conn, nil
	}
	return nil, net.ErrClosed
}

func (l pipeListener) Close() error   { close(l); return nil }
func (l pipeListener) Addr() net.Addr { return &net.UnixAddr{} }
