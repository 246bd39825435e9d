package main

import (
	"flag"
	"fmt"
	"os"
	"strings"
	"time"

	"pageload"
)

const (
	usualLateness = 5 * time.Second
	// This waits for a sender that has the usual lateness, through all of its tries.
	receiverLateness = 40 * time.Second
)

// options holds what the command line asked for.
type options struct {
	address, regions, sources, name, sendTo string
	length, step, lateness                  time.Duration
	memory                                  int64
}

// parseOptions exits with status 2 if any part of the command line is wrong or would be ignored, and with
// status 0 if it asks for help.
func parseOptions(args []string) options {
	var o options
	flags := flag.NewFlagSet(os.Args[0], flag.ExitOnError)
	flags.StringVar(&o.address, "listen", "127.0.0.1:8080", "the address to listen on")
	flags.StringVar(&o.regions, "regions", "eu,us,asia", "the regions, separated by commas")
	flags.DurationVar(&o.length, "window", time.Minute, "how much time each report covers")
	flags.DurationVar(&o.step, "step", 10*time.Second, "how often to report")
	flags.Int64Var(&o.memory, "memory", 4<<20, "the tracker's memory limit, in bytes")
	flags.DurationVar(&o.lateness, "lateness", usualLateness, "how long to wait for late loads and parcels; with -sources, the default is 40s")
	flags.StringVar(&o.sources, "sources", "", "the names of the collectors that send to this one, separated by commas")
	flags.StringVar(&o.name, "name", "", "this collector's name, if it sends to another")
	flags.StringVar(&o.sendTo, "send-to", "", "the URL of the collector to send to, such as http://127.0.0.1:8080")

	given := parseStrictly(flags, args)
	if _, hasLateness := given["lateness"]; o.sources != "" && !hasLateness {
		o.lateness = receiverLateness
	}
	return o
}

// parseStrictly is like flags.Parse, but refuses what that would ignore: a stray word and all that follows
// it, or the first of two values for one option. It returns the text of each option that was given.
func parseStrictly(flags *flag.FlagSet, args []string) (given map[string]string) {
	given = map[string]string{}
	var problem error

	// Each option has a stand-in, which sees its every value. The usage comes from the real ones, since
	// it shows their types and defaults.
	standIns := flag.NewFlagSet(flags.Name(), flag.ExitOnError)
	standIns.Usage = flags.Usage
	flags.VisitAll(func(option *flag.Flag) {
		standIns.Func(option.Name, "", func(value string) error {
			if earlier, isRepeat := given[option.Name]; isRepeat && earlier != value && problem == nil {
				problem = fmt.Errorf("invalid value %q for flag -%s: it was already given as %q", value, option.Name, earlier)
			}
			given[option.Name] = value
			return option.Value.Set(value)
		})
	})
	standIns.Parse(args)

	if standIns.NArg() > 0 {
		problem = fmt.Errorf("%q is neither an option nor an option's value", standIns.Arg(0))
	}
	if problem != nil {
		fmt.Fprintln(os.Stderr, problem)
		flags.Usage()
		os.Exit(2)
	}
	return given
}

// config returns the tracker's settings, but for a sender's Name and Send.
func (o options) config() pageload.Config {
	config := pageload.Config{
		Regions:     strings.Split(o.regions, ","),
		Windows:     []pageload.Window{{Length: o.length, Step: o.step}},
		Percentiles: []float64{50, 95, 99},
		MaxLateness: o.lateness,
		MaxLead:     5 * time.Second,
		MemoryLimit: o.memory,
	}
	if o.sources != "" {
		config.Sources = strings.Split(o.sources, ",")
	}
	return config
}
