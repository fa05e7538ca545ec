#!/bin/sh
# Builds the library for Go, and runs the Go tests. It runs in the package's folder.
set -e

stet build standby.stet --lib c -o hosts/go/lib
cd hosts/go
go vet ./...
go test -count=1 ./...

# A service that vendors the package has to get all that it's built from.
package=$PWD
service=$(mktemp -d)
trap 'rm -rf "$service"' EXIT
cp demo/*.go "$service"
cd "$service"
go mod init service
go mod edit -require standby@v0.0.0 -replace "standby=$package"
go mod vendor
go test -mod=vendor .

# The example in README.md has to print what's shown below it.
readme_block() { sed -n "/^\`\`\`$1\$/,/^\`\`\`\$/p" "$package/../../README.md" | sed '1d;$d'; }
readme_block go > main.go
go run -mod=vendor . > printed.txt
readme_block text | diff - printed.txt
