// Collector is a small caller of the pageload package. It takes page loads over HTTP, and prints
// each window as it closes. Several can send their loads to one more, which reports on them all.
package main

import (
	"bytes"
	"cmp"
	"context"
	"errors"
	"fmt"
	"io"
	"log"
	"net"
	"net/http"
	"os"
	"os/signal"
	"strings"
	"syscall"
	"text/tabwriter"
	"time"

	"pageload"
)

const (
	readTimeout = 10 * time.Second
	// This leaves time to answer the slowest request, and for Shutdown, which polls, to see it end.
	shutdownGrace = readTimeout + 2*time.Second
)

func main() {
	// Printing or logging to a closed pipe is then an error, and doesn't end the process on the spot.
	signal.Ignore(syscall.SIGPIPE)

	options := parseOptions(os.Args[1:])
	config := options.config()
	if (options.name == "") != (options.sendTo == "") {
		log.Fatal("a sender needs both -name and -send-to")
	}
	finishSending := func() {}
	if options.name != "" {
		courier, err := newCourier(options.sendTo, log.Default())
		if err != nil {
			log.Fatal(err)
		}
		config.Name, config.Send, finishSending = options.name, courier.send, courier.finish
	}

	ctx, stop := signal.NotifyContext(context.Background(), stopSignals()...)
	defer stop()
	listener, err := net.Listen("tcp", options.address)
	if err != nil {
		log.Fatal(err)
	}
	err = run(ctx, config, listener, os.Stdout)
	// This comes before the failure is logged, since the log may be blocked.
	finishSending()
	if err != nil {
		log.Fatal(err)
	}
}

func stopSignals() []os.Signal {
	signals := []os.Signal{os.Interrupt, syscall.SIGTERM}
	// Asking for a hangup would undo nohup.
	if !signal.Ignored(syscall.SIGHUP) {
		signals = append(signals, syscall.SIGHUP)
	}
	return signals
}

// run collects until ctx ends or something fails. Either way, it then waits for the requests in progress,
// and finishes the tracker, which sends its last loads.
func run(ctx context.Context, config pageload.Config, listener net.Listener, out io.Writer) error {
	tracker, err := pageload.New(config, time.Now())
	if err != nil {
		return err
	}
	defer tracker.Close()

	ctx, stop := context.WithCancel(ctx)
	defer stop()
	server := &http.Server{Handler: routes(tracker), ReadTimeout: readTimeout}
	defer server.Close()
	ended := make(chan error, 1)
	go func() { ended <- serve(ctx, server, listener) }()

	var failure error
	show := func(reports []pageload.Report, err error) {
		for _, report := range reports {
			err = cmp.Or(err, printReport(out, report, config.Regions))
		}
		if failure = cmp.Or(failure, err); failure != nil {
			stop()
		}
	}

	// The clock has to move for as long as loads can arrive, or they'd be refused as ahead of it.
	ticks := time.Tick(time.Second)
	for {
		select {
		case <-ticks:
			show(tracker.Advance(time.Now()))
		case err := <-ended:
			show(tracker.Finish())
			return errors.Join(failure, err)
		}
	}
}

// serve takes requests until ctx ends, and then waits for those that are in progress.
func serve(ctx context.Context, server *http.Server, listener net.Listener) error {
	failed := make(chan error, 1)
	go func() { failed <- server.Serve(listener) }()
	select {
	case err := <-failed:
		return err
	case <-ctx.Done():
		grace, cancel := context.WithTimeout(context.Background(), shutdownGrace)
		defer cancel()
		return server.Shutdown(grace)
	}
}

// printReport writes once, so that there's just one error to look at.
func printReport(out io.Writer, report pageload.Report, regions []string) error {
	var text bytes.Buffer
	table := tabwriter.NewWriter(&text, 0, 0, 2, ' ', 0)
	fmt.Fprint(table, report.Start.Format(time.RFC3339), " to ", report.End.Format(time.RFC3339))
	if report.Partial {
		fmt.Fprint(table, " (partial)")
	}
	if len(report.Missing) > 0 {
		fmt.Fprint(table, " missing ", strings.Join(report.Missing, ", "))
	}
	fmt.Fprintln(table)

	printSummary(table, "overall", report.Overall)
	for _, region := range regions {
		printSummary(table, region, report.Regions[region])
	}
	table.Flush()
	_, err := text.WriteTo(out)
	return err
}

func printSummary(table io.Writer, name string, summary pageload.Summary) {
	fmt.Fprintf(table, "  %s\tloads %d\ttimeouts %d\terror %g%%",
		name, summary.Count, summary.Timeouts, 100*summary.RelativeError)
	for _, estimate := range summary.Estimates {
		fmt.Fprint(table, "\t", estimate)
	}
	fmt.Fprintln(table)
}
