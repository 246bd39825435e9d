// Collector is a small caller of the pageload package. It takes page loads over HTTP, and prints
// each window as it closes. Several can send their loads to one more, which reports on them all.
package main

import (
	"context"
	"log"
	"os"
	"os/signal"
	"syscall"
)

func main() {
	// Printing or logging to a closed pipe is then an error, and doesn't end the process on the spot.
	signal.Ignore(syscall.SIGPIPE)

	collector, err := newCollector(parseOptions(os.Args[1:]))
	if err != nil {
		log.Fatal(err)
	}

	ctx, stop := signal.NotifyContext(context.Background(), stopSignals()...)
	defer stop()
	if err := collector.listenAndRun(ctx, os.Stdout); err != nil {
		log.Fatal(err)
	}
}

func stopSignals() []os.Signal {
	signals := []os.Signal{os.Interrupt, syscall.SIGTERM}
	// Asking for a hangup would undo nohup.
	if !signal.Ignored(syscall.SIGHUP) {
		signals = append(signals, syscall.SIGHUP)
	}
	return signals
}
