#!/bin/sh
# Builds the library for Go, and runs the Go package's tests. It starts in the project's folder.
set -eu

stet build --lib c waveplan.stet -o hosts/go/lib
cd hosts/go
go vet ./...
go test -race -count=1 ./...
