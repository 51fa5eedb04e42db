#!/bin/sh
# Runs the built program, $PROGRAM, with the most servers and then the most filings that it allows.
# That takes over a minute and 2 GB.
set -eu

out=$(mktemp)
trap 'rm -f "$out"' EXIT

# Checks that a run passes its audit, and numbers each of its filings.
check_run() {
  "$PROGRAM" --servers "$1" --filings "$2" > "$out"
  [ "$(awk '$2 ~ /^F[0-9]+$/ && $1 == count + 1 { count++ } END { print count }' "$out")" = "$2" ]
}

check_run 300 10
check_run 4 1000000
