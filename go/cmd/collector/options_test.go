package main

import (
	"net"
	"strings"
	"testing"
)

// expectRefusal wants the collector to name something in its first line, and exit before it listens.
func expectRefusal(t *testing.T, named string, flags ...string) {
	t.Helper()
	p := newProcess(t, flags...)
	// If it tried to listen, it would exit with status 1.
	listener, err := net.Listen("tcp", strings.TrimPrefix(p.url, "http://"))
	if err != nil {
		t.Fatal(err)
	}
	defer listener.Close()

	var out strings.Builder
	p.command.Stdout = &out
	err = p.command.Run()
	message, _, _ := strings.Cut(p.printed(), "\n")
	if p.command.ProcessState.ExitCode() != 2 || !strings.Contains(message, named) || out.Len() > 0 {
		t.Errorf("%q: want %s to be refused, and got %v, %q and %q", flags, named, err, message, &out)
	}
}

func TestAStrayWordIsRefused(t *testing.T) {
	expectRefusal(t, `"us"`, "-regions", "eu,", "us", "-name", "a", "-send-to", "http://127.0.0.1:1")
	expectRefusal(t, `"extra"`, "-regions", "eu,us", "extra")

	p := newProcess(t, "-regions", "eu,us")
	p.start()
	p.postLoads(1)
	p.stop()
	p.expectLoads(1)
}
