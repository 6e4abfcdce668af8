#!/bin/sh
# Runs the older Go module's own tests.
set -e

cd "$(dirname "$0")/.."
go vet ./legacy
go test -count=1 ./legacy
