#!/bin/sh
# Builds the library for Go, and runs the tests of the Go package, its demo and README.md's example.
set -eu

stet build --lib c waveplan.stet -o hosts/go/lib

project=$PWD
example=$(mktemp -d)
trap 'rm -r "$example"' EXIT
sed -n '/^module example$/,/^replace /p' README.md | sed "s|PATH|$project|" > "$example/go.mod"
sed -n '/^```go$/,/^```$/p' README.md | grep -v '^```' > "$example/main.go"
test "$(go run -C "$example" .)" = "widen van 1"

cd hosts/go
go vet ./...
go test -race -count=1 .
go test -count=1 ./demo
