#!/bin/sh
# Builds the library for Go, and runs the Go tests. It runs in the package's folder.
set -e

stet build pageload.stet --lib c -o go/lib
cd go
go vet ./...

# These run side by side, since the collector's tests mostly wait.
go test -count=1 ./footprint & footprint=$!
status=0
go test -race -count=1 ./... || status=$?
wait $footprint
exit $status
