#!/bin/sh
# Builds the library for Go, and runs the Go tests against it. It starts in the project's folder.
set -e

stet build --lib c frontpage.stet -o hosts/go/frontpage/lib
cd hosts/go
go vet ./...
go test -count=1 ./...
