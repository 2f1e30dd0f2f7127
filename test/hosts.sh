#!/bin/sh
# Builds the library for Go, and runs the Go tests and README.md's example against it.
# It starts in the project's folder.
set -e

stet build --lib c frontpage.stet -o hosts/go/frontpage/lib
cd hosts/go
go vet ./...
go test -count=1 ./...

# Prints README.md's first block of code in this language.
readme_block() {
  awk -v start="\`\`\`$1" 'inside && /^```/ { exit } inside { print } $0 == start { inside = 1 }' ../../README.md
}

# README.md's program has to print what README.md says it does.
example=$(mktemp -d)
trap 'rm -r "$example"' EXIT
readme_block go > "$example/main.go"
go run "$example/main.go" > "$example/printed"
readme_block text | diff - "$example/printed"
