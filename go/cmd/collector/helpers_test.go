package main

// This has the helpers that several test files share, other than those for real processes.

import (
	"net"
	"time"

	"pageload"
)

// The window is so long that none closes during a test.
const century = 100 * 365 * 24 * time.Hour

var testConfig = pageload.Config{
	Regions:     []string{"eu", "us"},
	Windows:     []pageload.Window{{Length: century, Step: century}},
	Percentiles: []float64{50},
	MaxLateness: time.Minute,
	MaxLead:     time.Minute,
	MemoryLimit: 1 << 20,
}

const oneLoad = `{"region": "eu", "took": "1s"}`

// A pipeListener accepts the connections that it's given, so it works on a simulated clock.
type pipeListener chan net.Conn

func (l pipeListener) Accept() (net.Conn, error) {
	if conn, isOpen := <-l; isOpen {
		return conn, nil
	}
	return nil, net.ErrClosed
}

func (l pipeListener) Close() error   { close(l); return nil }
func (l pipeListener) Addr() net.Addr { return &net.UnixAddr{} }
