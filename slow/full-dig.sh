#!/bin/sh
# Runs test/largest.py with as many fragments as a server can hold, which takes some minutes.
# It needs the built program's full path in PROGRAM, and a free port in PORT.
set -e
script="$(cd "$(dirname "$0")/../test" && pwd)/largest.py"
folder="$(mktemp -d)"
trap 'rm -rf "$folder"' EXIT
cd "$folder"
FRAGMENTS=500000 "$script"
