package main

import (
	"math/rand/v2"
	"net"
	"slices"
	"strconv"
	"strings"
	"testing"
	"time"

	"pageload"
)

// expectRefusal wants the collector to name something in its first line, and exit before it listens.
func expectRefusal(t *testing.T, named string, flags ...string) {
	t.Helper()
	p := newProcess(t, flags...)
	// If it tried to listen, it would exit with status 1.
	listener, err := net.Listen("tcp", p.address)
	if err != nil {
		t.Fatal(err)
	}
	defer listener.Close()

	if message, _, _ := strings.Cut(p.runToExit(2), "\n"); !strings.Contains(message, named) {
		t.Errorf("%q: want %s to be refused, and got %q", flags, named, message)
	}
}

func TestAStrayWordIsRefused(t *testing.T) {
	expectRefusal(t, `"us"`, "-regions", "eu,", "us", "-name", "a", "-send-to", "http://127.0.0.1:1")
	expectRefusal(t, `"extra"`, "-regions", "eu,us", "extra")

	p := newProcess(t, "-regions", "eu,us")
	p.start()
	p.postLoads(1, oneLoad)
	p.stop()
	p.expectLoads(1)
}

func TestAnOptionMayBeRepeatedWithTheSameValue(t *testing.T) {
	p := newProcess(t, "-regions", "eu", "-regions=eu")
	p.start()
	p.stop()
}

// This takes some good options in any order and spelling, and puts in a part that couldn't take effect.
func TestNoPartOfACommandLineIsIgnored(t *testing.T) {
	options := []struct{ name, value, other string }{
		{"regions", "eu,us", "asia"}, {"window", "20s", "40s"}, {"step", "5s", "10s"}, {"lateness", "1s", "2s"},
		{"memory", "5000000", "6000000"}, {"sources", "a", "b"}, {"name", "a", "b"}, {"send-to", "http://a", "http://b"},
	}
	for seed := range uint64(60) {
		random := rand.New(rand.NewPCG(seed, 13))
		spell := func(name, value string) []string {
			return [][]string{{"-" + name, value}, {"--" + name, value}, {"-" + name + "=" + value}}[random.IntN(3)]
		}
		var parts [][]string
		chosen := random.Perm(len(options))[:1+random.IntN(len(options))]
		for _, i := range chosen {
			parts = append(parts, spell(options[i].name, options[i].value))
		}

		at := random.IntN(len(parts) + 1)
		if seed%3 == 0 {
			again := options[chosen[0]]
			expectRefusal(t, "-"+again.name, slices.Concat(slices.Insert(parts, at, spell(again.name, again.other))...)...)
		} else {
			word := []string{"us", "", " ", "-", "name=a", "–name"}[random.IntN(6)]
			stray := [][]string{{word}, {word, "later"}, {word, "-unknown"}, {"--", word}}[random.IntN(4)]
			expectRefusal(t, strconv.Quote(word), slices.Concat(slices.Insert(parts, at, stray)...)...)
		}
	}
}

func TestOnlyOneFaultInACommandLineIsNamed(t *testing.T) {
	const repeat = `invalid value "1m" for flag -window: it was already given as "60s"`
	expectRefusal(t, repeat, "-window", "60s", "-window", "1m", "-window", "2m", "-name", "a", "-name", "b")
	expectRefusal(t, `"extra" is neither`, "-window", "60s", "-window", "1m", "extra")
	expectRefusal(t, `invalid value "x" for flag -step: parse error`, "-window", "60s", "-window", "1m", "-step", "x", "extra")
}

func TestAReceiverWaitsLongerForLateLoadsUnlessItIsToldOtherwise(t *testing.T) {
	for flags, isAccepted := range map[string]bool{"": false, "-sources a": true, "-sources a -lateness 5s": false} {
		t.Run(flags, func(t *testing.T) {
			p := newProcess(t, strings.Fields(flags)...)
			p.start()
			if load := loadAt(time.Now().Add(-20 * time.Second)); isAccepted {
				p.postLoads(1, load)
			} else {
				p.expectRefusedLoad(load, pageload.ErrTooLate)
			}
			p.stop()
		})
	}
}

func TestOptionsThatDoNotGoTogetherAreExplained(t *testing.T) {
	for flags, message := range map[string]string{
		"-name a":                     "a sender needs both -name and -send-to",
		"-send-to http://127.0.0.1:1": "a sender needs both -name and -send-to",
		"-name a -send-to http://127.0.0.1:1 -sources b": "a tracker can't have both a name and sources",
	} {
		if logged := newProcess(t, strings.Fields(flags)...).runToExit(1); !strings.HasSuffix(logged, " "+message+"\n") {
			t.Errorf("%s: want %q, and got %q", flags, message, logged)
		}
	}
}

func TestHelpGivesEachOptionsKindAndDefault(t *testing.T) {
	usage := newProcess(t, "-h").runToExit(0)
	for _, want := range []string{"Usage of ", "-listen string\n", `(default "127.0.0.1:8080")`, "-window duration\n", "(default 1m0s)"} {
		if !strings.Contains(usage, want) {
			t.Errorf("want %q in\n%s", want, usage)
		}
	}
}
