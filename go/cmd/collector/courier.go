package main

import (
	"bytes"
	"context"
	"fmt"
	"io"
	"log"
	"net/http"
	"net/url"
	"sync"
	"sync/atomic"
	"time"
)

const (
	keepTrying            = 30 * time.Second
	keepTryingAfterFinish = 5 * time.Second
	pauseBetweenTries     = 500 * time.Millisecond
	maxReplyBytes         = 1 << 10
)

// A courier posts parcels to a receiver. Each has its own goroutine, so that a slow one holds up neither
// the collector nor the others. They're made about once a second, so there are only 30 or so at a time,
// until the tracker finishes and makes one for each open second at once.
type courier struct {
	url    string
	client *http.Client
	log    *log.Logger

	sent        atomic.Int64
	pending     sync.WaitGroup
	ctx         context.Context
	giveUpOnAll context.CancelFunc
}

// newCourier takes the receiver's URL. If that has no path, it's /parcels.
func newCourier(receiver string, log *log.Logger) (*courier, error) {
	to, err := url.Parse(receiver)
	if err != nil || to.Scheme != "http" && to.Scheme != "https" || to.Host == "" {
		return nil, fmt.Errorf("%q isn't a URL to send to, such as http://127.0.0.1:8080", receiver)
	}
	if to.Path == "" || to.Path == "/" {
		to.Path = "/parcels"
	}

	c := &courier{url: to.String(), log: log}
	c.client = &http.Client{
		// A receiver gives a request no longer than this, so a try that hangs makes way for another.
		Timeout: readTimeout,
		// Following a redirect could drop the parcel, and still end in success.
		CheckRedirect: func(*http.Request, []*http.Request) error { return http.ErrUseLastResponse },
	}
	c.ctx, c.giveUpOnAll = context.WithCancel(context.Background())
	return c, nil
}

// send returns at once.
func (c *courier) send(parcel []byte) {
	number := c.sent.Add(1)
	c.pending.Go(func() {
		if err := c.deliver(parcel); err != nil {
			c.log.Printf("parcel %d: %v", number, err)
		}
	})
}

// finish waits a little for the parcels that are still on their way, and gives up on the rest.
func (c *courier) finish() {
	defer time.AfterFunc(keepTryingAfterFinish, c.giveUpOnAll).Stop()
	c.pending.Wait()
}

// deliver may try again after a try that did arrive, since a receiver refuses a repeat.
func (c *courier) deliver(parcel []byte) error {
	ctx, cancel := context.WithTimeout(c.ctx, keepTrying)
	defer cancel()
	for {
		status, err := c.post(ctx, parcel)
		if err == nil {
			return nil
		}
		if isFinalRefusal(status) {
			return fmt.Errorf("refused: %w", err)
		}

		select {
		case <-time.After(pauseBetweenTries):
		case <-ctx.Done():
		}
		if ctx.Err() != nil {
			return fmt.Errorf("given up on: %w", err)
		}
	}
}

// post makes one try. The status is 0 if there was no reply.
func (c *courier) post(ctx context.Context, parcel []byte) (status int, err error) {
	request, err := http.NewRequestWithContext(ctx, "POST", c.url, bytes.NewReader(parcel))
	if err != nil {
		return 0, err
	}
	request.Header.Set("Content-Type", "application/octet-stream")
	response, err := c.client.Do(request)
	if err != nil {
		return 0, err
	}
	defer response.Body.Close()

	// The status decides, so a reply that's cut short only makes for a shorter message.
	reply, _ := io.ReadAll(io.LimitReader(response.Body, maxReplyBytes))
	if response.StatusCode/100 != 2 {
		err = fmt.Errorf("%d %q", response.StatusCode, bytes.TrimSpace(reply))
	}
	return response.StatusCode, err
}

func isFinalRefusal(status int) bool {
	switch status {
	case http.StatusRequestTimeout, http.StatusTooEarly, http.StatusTooManyRequests:
		return false
	default:
		return 300 <= status && status < 500
	}
}
