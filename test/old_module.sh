#!/bin/sh
# Runs the old Go module's own tests.
set -e

export GOCACHE="$PWD/go-cache" GOPATH="$PWD/go"
cd "$(dirname "$0")/../matatu"
go test ./...
