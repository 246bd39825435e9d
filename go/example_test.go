package pageload_test

import (
	"fmt"
	"log"
	"time"

	"pageload"
)

func Example() {
	noon := time.Date(2027, 1, 8, 12, 0, 0, 0, time.UTC)
	tracker, err := pageload.New(pageload.Config{
		Regions:     []string{"eu", "us"},
		Windows:     []pageload.Window{{Length: time.Minute, Step: time.Minute}},
		Percentiles: []float64{50, 99, 99.9},
		MaxLead:     5 * time.Second,
		MemoryLimit: 1 << 20,
	}, noon)
	if err != nil {
		log.Fatal(err)
	}
	defer tracker.Close()

	// Loads take from 1s to 3s, and in the US the slowest are given up on after 30s.
	for i := range 1000 {
		load := pageload.Measurement{
			Region:   []string{"eu", "us"}[i%2],
			At:       noon,
			LoadTime: time.Duration(1000+2*i) * time.Millisecond,
		}
		if load.Region == "us" && i > 980 {
			load.LoadTime, load.TimedOut = 30*time.Second, true
		}
		if err := tracker.Record(load); err != nil {
			log.Print(err)
		}
	}

	reports, err := tracker.Advance(noon.Add(time.Minute))
	if err != nil {
		log.Fatal(err)
	}
	for _, report := range reports {
		fmt.Println(report.Start.Format(time.TimeOnly), "to", report.End.Format(time.TimeOnly))
		fmt.Println("all", report.Overall.Count, report.Overall.Estimates)
		fmt.Println("eu", report.Regions["eu"].Count, report.Regions["eu"].Estimates)
		fmt.Println("us", report.Regions["us"].Count, report.Regions["us"].Estimates)
	}
	// Output:
	// 12:00:00 to 12:01:00
	// all 1000 [p50 1.998s to 2.004s p99 2.988s to 2.996s p99.9 at least 30s]
	// eu 500 [p50 1.992s to 1.996s p99 2.972s to 2.984s p99.9 too few (needs 1000)]
	// us 500 [p50 1.998s to 2.002s p99 at least 30s p99.9 too few (needs 1000)]
}

func Example_site() {
	noon := time.Date(2027, 1, 8, 12, 0, 0, 0, time.UTC)
	check := func(err error) {
		if err != nil {
			log.Fatal(err)
		}
	}
	usual := pageload.Config{
		Regions:     []string{"eu", "us"},
		Windows:     []pageload.Window{{Length: 10 * time.Second, Step: 10 * time.Second}},
		Percentiles: []float64{50},
		MaxLateness: 2 * time.Second,
		MaxLead:     10 * time.Second,
		MemoryLimit: 4 << 20,
	}

	config := usual
	config.Sources, config.MaxLateness = []string{"a", "b"}, 20*time.Second
	receiver, err := pageload.New(config, noon)
	check(err)
	defer receiver.Close()

	for name, took := range map[string]time.Duration{"a": time.Second, "b": 3 * time.Second} {
		config := usual
		config.Name = name
		config.Send = func(parcel []byte) { check(receiver.Receive(parcel)) } // This would cross a network.
		sender, err := pageload.New(config, noon)
		check(err)
		check(sender.Record(pageload.Measurement{Region: "eu", At: noon, LoadTime: took}))
		_, err = sender.Advance(noon.Add(12 * time.Second))
		check(err)
		sender.Close()
	}

	// The senders weren't there before noon, or after the first window.
	reports, err := receiver.Advance(noon.Add(40 * time.Second))
	check(err)
	for _, report := range reports {
		fmt.Println(report.End.Format(time.TimeOnly), report.Overall.Count, report.Overall.Estimates, "missing", report.Missing)
	}
	// Output:
	// 12:00:00 0 [p50 too few (needs 2)] missing [a b]
	// 12:00:10 2 [p50 1s to 1s] missing []
	// 12:00:20 0 [p50 too few (needs 2)] missing [a b]
}
