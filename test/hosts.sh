#!/bin/sh
# Builds the library for Go, and runs the tests of the Go package and its demo.
set -eu

stet build --lib c waveplan.stet -o hosts/go/lib
cd hosts/go
go vet ./...
go test -race -count=1 .
go test -count=1 ./demo
