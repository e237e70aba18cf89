#!/bin/sh
# Runs two scripts with as many fragments as a server can hold, which takes some minutes for each.
# It needs the built program's full path in PROGRAM, and a free port in PORT.
set -e
tests="$(cd "$(dirname "$0")/../test" && pwd)"
folder="$(mktemp -d)"
trap 'rm -rf "$folder"' EXIT
for script in largest large_reports; do
  mkdir "$folder/$script"
  cd "$folder/$script"
  FRAGMENTS=500000 "$tests/$script.py"
done
