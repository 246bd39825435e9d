package pageload

// These tests run generated sites, whose trackers have their own settings and clocks, and whose parcels
// are lost, repeated and reordered. The receiver is checked as a stream that was given the loads of the
// parcels which it should have taken.

import (
	"encoding/binary"
	"fmt"
	"math"
	"math/rand/v2"
	"slices"
	"sync"
	"sync/atomic"
	"testing"
	"time"
)

func secondsOf(parcel []byte) (start, end int64) {
	return int64(binary.BigEndian.Uint64(parcel[12:])), int64(binary.BigEndian.Uint64(parcel[20:]))
}

func anySiteConfig(random *rand.Rand, mostLateness int) Config {
	step := time.Duration(1+random.IntN(3)) * time.Second
	regions := []string{"eu", "us", "", "\xff"}
	random.Shuffle(len(regions), func(i, j int) { regions[i], regions[j] = regions[j], regions[i] })
	return Config{
		Regions:     regions[:4-random.IntN(8)/7],
		Windows:     []Window{{step * time.Duration(1+random.IntN(3)), step}, {5 * time.Second, 5 * time.Second}},
		Percentiles: []float64{10, 50, 99},
		MaxLateness: time.Duration(random.IntN(mostLateness+1)) * time.Second,
		MaxLead:     time.Duration(random.IntN(4)) * time.Second,
	}
}

func TestEveryReportIsRightForTheParcelsThatWereTaken(t *testing.T) {
	seen := map[string]bool{}
	for seed := range uint64(150) {
		t.Run(fmt.Sprint("seed ", seed), func(t *testing.T) { runSite(t, rand.New(rand.NewPCG(seed, 7)), seen) })
	}

	for _, kind := range []any{
		nil, ErrUnknownSource, ErrUnknownRegion, ErrTooLate, ErrTooEarly, ErrRepeat, []string{},
		[]string{"b"}, []string{"a"}, []string{"b", "a"},
	} {
		if !seen[fmt.Sprint("site ", kind)] {
			t.Errorf("no site reached %v", kind)
		}
	}
}

func runSite(t *testing.T, random *rand.Rand, seen map[string]bool) {
	now := noon
	aboutNow := func() time.Time { return now.Add(time.Duration(random.IntN(7)-3) * time.Second / 2) }
	config := anySiteConfig(random, 15)
	config.Sources = []string{"b", "a"}
	receiver := startStreamAt(t, config, random.IntN(2) == 0, aboutNow(), seen)

	var post []posted
	senders := map[string]*stream{}
	for range 30 {
		for _, name := range []string{"a", "b", "c"} {
			if senders[name] == nil {
				senders[name] = startPosting(t, random, name, aboutNow(), &post)
			}
			sender := senders[name]
			if random.IntN(8) == 0 {
				sender.record(random)
			}
			sender.advanceTo(aboutNow())
			if random.IntN(25) == 0 {
				sender.finish()
				delete(senders, name)
			}
		}

		// A parcel that's offered usually stays in the post, and one that isn't is sometimes lost.
		random.Shuffle(len(post), func(i, j int) { post[i], post[j] = post[j], post[i] })
		post = slices.DeleteFunc(post, func(parcel posted) bool {
			if random.IntN(4) == 0 {
				return random.IntN(20) == 0
			}
			receiver.receive(parcel)
			return random.IntN(3) == 0
		})

		if random.IntN(8) == 0 {
			receiver.record(random)
		}
		receiver.advanceTo(aboutNow())
		now = now.Add(time.Duration([]int{0, 1, 1, 1, 1, 1, 2, 12}[random.IntN(8)]) * time.Second)
	}
	receiver.finish()
}

// startPosting starts a sender, and wants its parcels to leave out no second that has closed or has loads.
func startPosting(t *testing.T, random *rand.Rand, name string, now time.Time, post *[]posted) *stream {
	var s *stream
	config := anySiteConfig(random, 3)
	next := now.Add(-config.MaxLateness).Unix()
	config.Name, config.Send = name, func(bytes []byte) {
		parcel := posted{bytes: bytes, from: s, closedTo: s.earliest()}
		if parcel.start, parcel.end = secondsOf(bytes); parcel.start != next {
			t.Fatalf("got a parcel from %d, want one from %d", parcel.start, next)
		}
		for _, load := range s.accepted {
			if parcel.start <= load.At.Unix() && load.At.Unix() < parcel.end {
				parcel.loads = append(parcel.loads, load)
			}
		}
		*post, next = append(*post, parcel), parcel.end
	}
	s = startStreamAt(t, config, random.IntN(2) == 0, now, map[string]bool{})
	t.Cleanup(func() {
		isUnsent := func(load Measurement) bool { return load.At.Unix() >= next }
		if next < s.earliest() || s.isFinished && slices.ContainsFunc(s.accepted, isUnsent) {
			t.Errorf("%s only sent the seconds before %d", name, next)
		}
	})
	return s
}

// Each sender's goroutines record and move its clock, and offer each of its parcels twice at once, while
// the receiver's clock moves too. Two of the senders are runs of one source.
func TestNoParcelIsLostOrCountedTwiceAcrossGoroutines(t *testing.T) {
	config := receiverConfig()
	config.MaxLateness, config.MaxLead, config.MemoryLimit = time.Hour, time.Hour, math.MaxInt64
	receiver := startAtNoon(t, config)
	var accepted, reported atomic.Int64
	count := func(reports []Report, err error) {
		if err != nil {
			t.Error(err)
		}
		for _, report := range reports {
			reported.Add(report.Overall.Count)
		}
	}

	var workers, offers sync.WaitGroup
	var senders []*Tracker
	for i, name := range []string{"a", "b", "a"} {
		config := senderConfig(name)
		config.Send = func(parcel []byte) {
			for range 2 {
				offers.Go(func() {
					if err := receiver.Receive(parcel); err != nil && err != ErrRepeat {
						t.Error(err)
					}
				})
			}
		}
		sender, err := New(config, noon.Add(time.Duration(i)*time.Microsecond))
		if err != nil {
			t.Fatal(err)
		}
		senders = append(senders, sender)
		var ticks atomic.Int64
		for range 4 {
			workers.Go(func() {
				for range 2000 {
					now := noon.Add(time.Duration(ticks.Add(1)) * 50 * time.Millisecond)
					sender.Advance(now)
					count(receiver.Advance(now))
					if sender.Record(Measurement{Region: "eu", At: now}) == nil {
						accepted.Add(1)
					}
				}
			})
		}
	}
	workers.Wait()
	for _, sender := range senders {
		sender.Finish()
	}
	offers.Wait()
	count(receiver.Finish())

	if accepted.Load() == 0 || accepted.Load() != reported.Load() {
		t.Errorf("%d were accepted, and %d reported", accepted.Load(), reported.Load())
	}
}
