package main

import (
	"cmp"
	"context"
	"errors"
	"io"
	"log"
	"net"
	"net/http"
	"time"

	"pageload"
)

const (
	readTimeout = 10 * time.Second
	// This leaves time to answer the slowest request, and for Shutdown, which polls, to see it end.
	shutdownGrace = readTimeout + 2*time.Second
)

// A collector has all that it needs to start.
type collector struct {
	address string
	config  pageload.Config
	courier *courier // This is nil unless it's a sender.
}

func newCollector(o options) (*collector, error) {
	if (o.name == "") != (o.sendTo == "") {
		return nil, errors.New("a sender needs both -name and -send-to")
	}
	c := &collector{address: o.address, config: o.config()}
	if o.name != "" {
		var err error
		if c.courier, err = newCourier(o.sendTo, log.Default()); err != nil {
			return nil, err
		}
		c.config.Name, c.config.Send = o.name, c.courier.send
	}
	return c, nil
}

// listenAndRun waits for the last parcels even if it fails, and leaves the failure for its caller to log
// after that, since the log may be blocked.
func (c *collector) listenAndRun(ctx context.Context, out io.Writer) error {
	listener, err := net.Listen("tcp", c.address)
	if err != nil {
		return err
	}
	err = run(ctx, c.config, listener, out)
	if c.courier != nil {
		c.courier.finish()
	}
	return err
}

// run collects until ctx ends or something fails. Either way, it then waits for the requests in progress,
// and finishes the tracker, which sends its last loads.
func run(ctx context.Context, config pageload.Config, listener net.Listener, out io.Writer) error {
	tracker, err := pageload.New(config, time.Now())
	if err != nil {
		return err
	}
	defer tracker.Close()

	ctx, stop := context.WithCancel(ctx)
	defer stop()
	server := &http.Server{Handler: routes(tracker), ReadTimeout: readTimeout}
	defer server.Close()
	ended := make(chan error, 1)
	go func() { ended <- serve(ctx, server, listener) }()

	var failure error
	show := func(reports []pageload.Report, err error) {
		for _, report := range reports {
			err = cmp.Or(err, printReport(out, report, config.Regions))
		}
		if failure = cmp.Or(failure, err); failure != nil {
			stop()
		}
	}

	// The clock has to move for as long as loads can arrive, or they'd be refused as ahead of it.
	ticks := time.Tick(time.Second)
	for {
		select {
		case <-ticks:
			show(tracker.Advance(time.Now()))
		case err := <-ended:
			show(tracker.Finish())
			return errors.Join(failure, err)
		}
	}
}

// serve takes requests until ctx ends, and then waits for those that are in progress.
func serve(ctx context.Context, server *http.Server, listener net.Listener) error {
	failed := make(chan error, 1)
	go func() { failed <- server.Serve(listener) }()
	select {
	case err := <-failed:
		return err
	case <-ctx.Done():
		grace, cancel := context.WithTimeout(context.Background(), shutdownGrace)
		defer cancel()
		return server.Shutdown(grace)
	}
}
