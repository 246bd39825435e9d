package pageload

// These tests give a receiver the worst parcels that they can, in a heap that's capped at its limit.

import (
	"encoding/binary"
	"errors"
	"fmt"
	"hash/crc32"
	"math"
	"math/rand/v2"
	"slices"
	"strings"
	"testing"
	"time"
)

func appendNumbers(bytes []byte, numbers ...int64) []byte {
	for _, number := range numbers {
		bytes = binary.BigEndian.AppendUint64(bytes, uint64(number))
	}
	return bytes
}

func appendName(bytes []byte, name string) []byte {
	return append(appendNumbers(bytes, int64(len(name))), name...)
}

// forge makes a parcel for one whole second, in the format that src/parcels.stet describes.
func forge(source string, at time.Time, regions ...[]byte) []byte {
	label := append(appendNumbers(nil, at.Unix(), at.Unix()+1), 1)
	return seal(slices.Concat(appendName(label, source), slices.Concat(regions...)))
}

func seal(contents []byte) []byte {
	parcel := append(appendNumbers([]byte("PLP1"), int64(len(contents)+16)), contents...)
	return binary.BigEndian.AppendUint32(parcel, crc32.ChecksumIEEE(parcel))
}

// forgeRegion has so many loads in each of so many buckets.
func forgeRegion(name string, buckets int, loads int64) []byte {
	region := appendNumbers(append(appendName(nil, name), 7), int64(buckets))
	for i := range buckets {
		took := int64(128+i%128) << (i / 128 % 56)
		region = appendNumbers(region, took, took, loads, 0, math.MaxInt64)
	}
	return region
}

func startCapped(t *testing.T, config Config) *Tracker {
	config.MemoryLimit = smallestLimit(t, config)
	tracker := startAtNoon(t, config)
	setSize(&tracker.state.heap.limit, config.MemoryLimit)
	return tracker
}

func TestForgedCountsCannotOverflowAWindow(t *testing.T) {
	config := receiverConfig()
	config.Windows, config.MaxLead = []Window{{time.Second, time.Second}, {16 * time.Second, 4 * time.Second}}, time.Minute
	s := &site{T: t, receiver: startCapped(t, config)}
	const most = 1 << 62 / (16 * 2)
	for second := range 60 {
		for _, source := range config.Sources {
			at := noonPlus(second)
			s.offer(ErrDamaged, forge(source, at, forgeRegion("eu", 1, math.MaxInt64)),
				forge(source, at, forgeRegion("eu", 2, most/2), forgeRegion("us", 1, 1)))
			s.offer(nil, forge(source, at, forgeRegion("eu", 1, most)))
		}
	}

	var largest int64
	for _, report := range advance(t, s.receiver, noonPlus(100)) {
		largest = max(largest, report.Overall.Count)
	}
	if largest != 1<<62 {
		t.Errorf("the largest window had %d loads", largest)
	}
}

func TestForgedBytesNeverCloseTheReceiver(t *testing.T) {
	receiver := startCapped(t, receiverConfig())
	random := rand.New(rand.NewPCG(8, 8))
	seen := map[error]bool{}
	for round := range 50_000 {
		now := noonPlus(round / 3)
		good := forge("a", noonPlus(round/3+random.IntN(36)-22), forgeRegion("eu", 1+random.IntN(2), 1), forgeRegion("us", 1, 2))
		contents := good[12 : len(good)-4]
		for range 1 + random.IntN(2) {
			extreme := []int64{0, 1, -1, math.MinInt64, math.MaxInt64, 1 << 56, anySize(random, 63)}[random.IntN(7)]
			copy(contents[random.IntN(len(contents)):], appendNumbers(nil, extreme)[:1+random.IntN(8)])
		}
		err := receiver.Receive(seal(contents))
		if errors.Is(err, ErrClosed) {
			t.Fatalf("%x: %v", contents, err)
		}
		seen[err] = true
		advance(t, receiver, now)
	}
	if err := finishWithinLimit(receiver); err != nil || len(seen) != 7 {
		t.Errorf("got %v, after %v", err, seen)
	}
}

// grown checks settings in which one thing that a sender or a receiver is charged for is large.
func grown(t *testing.T, check func(*testing.T, Config)) {
	for name, grow := range map[string]func(*Config, int){
		"regions":      func(c *Config, n int) { c.Regions = newsroom(n, 0).Regions },
		"region names": func(c *Config, n int) { c.Regions[0] = strings.Repeat("r", 1000*n) },
		"sources":      func(c *Config, n int) { c.Sources = newsroom(n, 0).Regions },
		"source names": func(c *Config, n int) { c.Sources[0] = strings.Repeat("s", 1000*n) },
		"ahead":        func(c *Config, n int) { c.MaxLead = time.Duration(n) * time.Second },
		"sources, and ahead": func(c *Config, n int) {
			c.Sources, c.MaxLead = newsroom(100, 0).Regions, time.Duration(n)*time.Second
		},
	} {
		for _, n := range []int{1, 2, 3, 5, 17, 65, 257} {
			config := Config{Regions: []string{"eu"}, Windows: []Window{{time.Second, time.Second}}, Sources: []string{"a"}}
			grow(&config, n)
			t.Run(fmt.Sprint(n, " ", name), func(t *testing.T) { check(t, config) })
		}
	}
}

// Every other second comes first, which leaves the most gaps to keep track of.
func TestAReceiverStaysWithinTheLimitAsEachSettingGrows(t *testing.T) {
	grown(t, func(t *testing.T, config Config) {
		s := &site{T: t, receiver: startCapped(t, config)}
		lead := int(inSeconds(config.MaxLead))
		for second := range lead + 1 {
			recordAll(t, s.receiver, 1, Measurement{Region: config.Regions[0], At: noonPlus(second)})
		}
		for _, source := range config.Sources {
			for second := 1; second <= lead; second += 2 {
				s.offer(nil, forge(source, noonPlus(second)))
			}
		}
		s.offer(nil, forge(config.Sources[0], noon, forgeRegion(config.Regions[0], 20_000, 1)))
		advance(t, s.receiver, noonPlus(1))
		if err := finishWithinLimit(s.receiver); err != nil {
			t.Error(err)
		}
	})
}

func TestASenderStaysWithinTheLimitAsEachSettingGrows(t *testing.T) {
	grown(t, func(t *testing.T, config Config) {
		config.Name, config.Send, config.Sources = config.Sources[0], func([]byte) {}, nil
		sender := startCapped(t, config)
		for _, region := range config.Regions {
			for bit := range 64 {
				recordAll(t, sender, 1, Measurement{Region: region, At: noon, LoadTime: math.MaxInt64 >> bit})
			}
		}
		for second := range int(inSeconds(config.MaxLead)) + 1 {
			recordAll(t, sender, 1, Measurement{Region: config.Regions[0], At: noonPlus(second)})
		}
		advance(t, sender, noonPlus(1))
		if err := finishWithinLimit(sender); err != nil {
			t.Error(err)
		}
	})
}

func TestAReceiverForgetsTheGapsInClosedSeconds(t *testing.T) {
	s := &site{T: t, receiver: startCapped(t, receiverConfig())}
	for second := 0; second < 40_000; second += 2 {
		advance(t, s.receiver, noonPlus(second))
		s.offer(nil, forge("a", noonPlus(second)))
	}
}
