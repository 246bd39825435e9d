package main

// These tests run on a simulated clock, so their waits take no time.

import (
	"context"
	"errors"
	"fmt"
	"io"
	"log"
	"net/http"
	"strings"
	"testing"
	"testing/synctest"
	"time"

	"pageload"
)

// A fakeReceiver returns the status for a try, or one of these.
type fakeReceiver func(sinceStart time.Duration) int

const down, hung = -1, -2

type fakeTransport struct {
	receiver fakeReceiver
	start    time.Time
}

func (f fakeTransport) RoundTrip(request *http.Request) (*http.Response, error) {
	switch status := f.receiver(time.Since(f.start)); status {
	case down:
		return nil, errors.New("down")
	case hung:
		<-request.Context().Done()
		return nil, request.Context().Err()
	default:
		header := http.Header{"Location": {"/elsewhere"}}
		return &http.Response{StatusCode: status, Header: header, Body: io.NopCloser(strings.NewReader("why\n"))}, nil
	}
}

// A timedWriter notes when each thing was written.
type timedWriter struct {
	start time.Time
	lines []string
}

func (w *timedWriter) Write(text []byte) (int, error) {
	w.lines = append(w.lines, fmt.Sprint(time.Since(w.start), " ", string(text)))
	return len(text), nil
}

func startCourier(t *testing.T, receiver fakeReceiver) (*courier, *timedWriter) {
	logged := &timedWriter{start: time.Now()}
	c, err := newCourier("http://receiver", log.New(logged, "", 0))
	if err != nil {
		t.Fatal(err)
	}
	c.client.Transport = fakeTransport{receiver, time.Now()}
	return c, logged
}

func TestAParcelIsTriedUntilItIsTakenRefusedOrTooOld(t *testing.T) {
	const never = time.Hour
	for _, test := range []struct {
		status               int // What the receiver does until it recovers.
		recovers, finishesAt time.Duration
		log                  string
	}{
		{http.StatusOK, never, never, ""},
		{http.StatusUnprocessableEntity, time.Second, never, `0s parcel 1: refused: 422 "why"`},
		{http.StatusFound, time.Second, never, `0s parcel 1: refused: 302 "why"`},
		{http.StatusTooEarly, time.Second, never, ""},
		{http.StatusTooEarly, never, never, `30s parcel 1: given up on: 425 "why"`},
		{http.StatusRequestTimeout, time.Second, never, ""},
		{http.StatusServiceUnavailable, time.Second, never, ""},
		{down, 29 * time.Second, never, ""},
		{down, 31 * time.Second, never, "30s parcel 1: given up on: "},
		{hung, 15 * time.Second, never, ""},
		{hung, never, never, "30s parcel 1: given up on: "},
		{down, 6 * time.Second, 2 * time.Second, ""},
		{down, never, 2 * time.Second, "7s parcel 1: given up on: "},
		{hung, never, 2 * time.Second, "7s parcel 1: given up on: "},
		{down, never, 28 * time.Second, "30s parcel 1: given up on: "},
	} {
		synctest.Test(t, func(t *testing.T) {
			taken := 0
			c, logged := startCourier(t, func(sinceStart time.Duration) int {
				if sinceStart < test.recovers && test.status != http.StatusOK {
					return test.status
				}
				taken++
				return http.StatusOK
			})
			c.send([]byte("parcel"))
			time.Sleep(test.finishesAt)
			c.finish()

			if taken+len(logged.lines) != 1 || (taken == 1) != (test.log == "") ||
				!strings.HasPrefix(strings.Join(logged.lines, ""), test.log) {
				t.Errorf("%+v: it was taken %d times, and got %q", test, taken, logged.lines)
			}
		})
	}
}

func TestAHungReceiverHoldsUpNoReport(t *testing.T) {
	synctest.Test(t, func(t *testing.T) {
		c, logged := startCourier(t, func(time.Duration) int { return hung })
		config := testConfig
		config.Windows, config.MaxLateness = []pageload.Window{{Length: time.Second, Step: time.Second}}, 0
		config.Name, config.Send = "a", c.send
		ctx, stop := context.WithTimeout(t.Context(), 60500*time.Millisecond)
		defer stop()
		out := &timedWriter{start: time.Now()}
		if err := run(ctx, config, make(pipeListener), out); err != nil {
			t.Fatal(err)
		}
		c.finish()

		printed := strings.Join(out.lines, "\n")
		for second := range 60 {
			start := out.start.Add(time.Duration(second) * time.Second).UTC().Format(time.RFC3339)
			if want := fmt.Sprint(time.Duration(second+1)*time.Second, " ", start); !strings.Contains(printed, want) {
				t.Fatalf("want %q in\n%s", want, printed)
			}
		}
		if took := time.Since(out.start); len(logged.lines) != 60 || took != 65500*time.Millisecond {
			t.Errorf("it took %v, and logged %q", took, logged.lines)
		}
	})
}

func TestWhereParcelsAreSent(t *testing.T) {
	for given, want := range map[string]string{
		"http://hub:8080":           "http://hub:8080/parcels",
		"https://hub/":              "https://hub/parcels",
		"http://hub/behind/parcels": "http://hub/behind/parcels",
		"hub:8080":                  "",
		"127.0.0.1:8080":            "",
		"":                          "",
	} {
		if c, err := newCourier(given, nil); (err != nil) != (want == "") || err == nil && c.url != want {
			t.Errorf("%q: got %v and %v", given, c, err)
		}
	}
}
