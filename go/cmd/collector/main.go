// Collector is a small caller of the pageload package. It takes page loads over HTTP, and prints
// each window as it closes. Several can send their loads to one more, which reports on them all.
package main

import (
	"bytes"
	"cmp"
	"context"
	"errors"
	"flag"
	"fmt"
	"io"
	"log"
	"net"
	"net/http"
	"os"
	"os/signal"
	"strings"
	"syscall"
	"text/tabwriter"
	"time"

	"pageload"
)

const (
	readTimeout = 10 * time.Second
	// This leaves time to answer the slowest request, and for Shutdown, which polls, to see it end.
	shutdownGrace = readTimeout + 2*time.Second

	usualLateness = 5 * time.Second
	// This waits for a sender that has the usual lateness, through all of its tries.
	receiverLateness = 40 * time.Second
)

func main() {
	// Printing or logging to a closed pipe is then an error, and doesn't end the process on the spot.
	signal.Ignore(syscall.SIGPIPE)

	address := flag.String("listen", "127.0.0.1:8080", "the address to listen on")
	regions := flag.String("regions", "eu,us,asia", "the regions, separated by commas")
	length := flag.Duration("window", time.Minute, "how much time each report covers")
	step := flag.Duration("step", 10*time.Second, "how often to report")
	memory := flag.Int64("memory", 4<<20, "the tracker's memory limit, in bytes")
	lateness := flag.Duration("lateness", usualLateness, "how long to wait for late loads and parcels; with -sources, the default is 40s")
	sources := flag.String("sources", "", "the names of the collectors that send to this one, separated by commas")
	name := flag.String("name", "", "this collector's name, if it sends to another")
	sendTo := flag.String("send-to", "", "the URL of the collector to send to, such as http://127.0.0.1:8080")
	flag.Parse()
	if err := checkNothingWasIgnored(); err != nil {
		fmt.Fprintln(os.Stderr, err)
		flag.Usage()
		os.Exit(2)
	}

	config := pageload.Config{
		Regions:     strings.Split(*regions, ","),
		Windows:     []pageload.Window{{Length: *length, Step: *step}},
		Percentiles: []float64{50, 95, 99},
		MaxLateness: *lateness,
		MaxLead:     5 * time.Second,
		MemoryLimit: *memory,
	}
	if *sources != "" {
		config.Sources = strings.Split(*sources, ",")
		if !wasGiven("lateness") {
			config.MaxLateness = receiverLateness
		}
	}
	if (*name == "") != (*sendTo == "") {
		log.Fatal("a sender needs both -name and -send-to")
	}
	finishSending := func() {}
	if *name != "" {
		courier, err := newCourier(*sendTo, log.Default())
		if err != nil {
			log.Fatal(err)
		}
		config.Name, config.Send, finishSending = *name, courier.send, courier.finish
	}

	ctx, stop := signal.NotifyContext(context.Background(), stopSignals()...)
	defer stop()
	listener, err := net.Listen("tcp", *address)
	if err != nil {
		log.Fatal(err)
	}
	err = run(ctx, config, listener, os.Stdout)
	// This comes before the failure is logged, since the log may be blocked.
	finishSending()
	if err != nil {
		log.Fatal(err)
	}
}

// flag.Parse stops at the first word that isn't an option, and keeps only the last value of each option.
func checkNothingWasIgnored() error {
	if flag.NArg() > 0 {
		return fmt.Errorf("%q is neither an option nor an option's value", flag.Arg(0))
	}

	again := flag.NewFlagSet("", flag.ContinueOnError)
	again.SetOutput(io.Discard)
	given := map[string]string{}
	flag.VisitAll(func(option *flag.Flag) {
		again.Func(option.Name, "", func(value string) error {
			if earlier, isRepeat := given[option.Name]; isRepeat && earlier != value {
				return fmt.Errorf("it was already given as %q", earlier)
			}
			given[option.Name] = value
			return nil
		})
	})
	return again.Parse(os.Args[1:])
}

func stopSignals() []os.Signal {
	signals := []os.Signal{os.Interrupt, syscall.SIGTERM}
	// Asking for a hangup would undo nohup.
	if !signal.Ignored(syscall.SIGHUP) {
		signals = append(signals, syscall.SIGHUP)
	}
	return signals
}

func wasGiven(name string) (found bool) {
	flag.Visit(func(given *flag.Flag) { found = found || given.Name == name })
	return found
}

// run collects until ctx ends or something fails. Either way, it then waits for the requests in progress,
// and finishes the tracker, which sends its last loads.
func run(ctx context.Context, config pageload.Config, listener net.Listener, out io.Writer) error {
	tracker, err := pageload.New(config, time.Now())
	if err != nil {
		return err
	}
	defer tracker.Close()

	ctx, stop := context.WithCancel(ctx)
	defer stop()
	server := &http.Server{Handler: routes(tracker), ReadTimeout: readTimeout}
	defer server.Close()
	ended := make(chan error, 1)
	go func() { ended <- serve(ctx, server, listener) }()

	var failure error
	show := func(reports []pageload.Report, err error) {
		for _, report := range reports {
			err = cmp.Or(err, printReport(out, report, config.Regions))
		}
		if failure = cmp.Or(failure, err); failure != nil {
			stop()
		}
	}

	// The clock has to move for as long as loads can arrive, or they'd be refused as ahead of it.
	ticks := time.Tick(time.Second)
	for {
		select {
		case <-ticks:
			show(tracker.Advance(time.Now()))
		case err := <-ended:
			show(tracker.Finish())
			return errors.Join(failure, err)
		}
	}
}

// serve takes requests until ctx ends, and then waits for those that are in progress.
func serve(ctx context.Context, server *http.Server, listener net.Listener) error {
	failed := make(chan error, 1)
	go func() { failed <- server.Serve(listener) }()
	select {
	case err := <-failed:
		return err
	case <-ctx.Done():
		grace, cancel := context.WithTimeout(context.Background(), shutdownGrace)
		defer cancel()
		return server.Shutdown(grace)
	}
}

// printReport writes once, so that there's just one error to look at.
func printReport(out io.Writer, report pageload.Report, regions []string) error {
	var text bytes.Buffer
	table := tabwriter.NewWriter(&text, 0, 0, 2, ' ', 0)
	fmt.Fprint(table, report.Start.Format(time.RFC3339), " to ", report.End.Format(time.RFC3339))
	if report.Partial {
		fmt.Fprint(table, " (partial)")
	}
	if len(report.Missing) > 0 {
		fmt.Fprint(table, " missing ", strings.Join(report.Missing, ", "))
	}
	fmt.Fprintln(table)

	printSummary(table, "overall", report.Overall)
	for _, region := range regions {
		printSummary(table, region, report.Regions[region])
	}
	table.Flush()
	_, err := text.WriteTo(out)
	return err
}

func printSummary(table io.Writer, name string, summary pageload.Summary) {
	fmt.Fprintf(table, "  %s\tloads %d\ttimeouts %d\terror %g%%",
		name, summary.Count, summary.Timeouts, 100*summary.RelativeError)
	for _, estimate := range summary.Estimates {
		fmt.Fprint(table, "\t", estimate)
	}
	fmt.Fprintln(table)
}
