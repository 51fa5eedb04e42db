#!/bin/sh
# Runs the built program, $PROGRAM, on large inputs. It exits with 0 only if its audit passes.
set -eu

# Checks that a run's register has each of its filings once, by time and then by number.
check_run() {
  count=$1
  shift
  "$PROGRAM" --filings "$count" "$@" > out
  awk '$1 != "Far" && $2 ~ /^F[0-9]+$/ { print $5, substr($2, 2) }' out > places
  sort -c -k1,1n -k2,2n places
  seq "$count" > expected
  cut -d' ' -f2 places | sort -n | cmp - expected
}

check_run 20000 --span 600000 --loss 20
check_run 20000 --span 400
check_run 200 --servers 31 --liar 2 --loss 10
check_run 500 --window 100 --grace 0 --loss 40
check_run 10000 --span 600000 --loss 10 --grace 1000 \
  --far "$(seq 10000 | awk '{ print $1 ":" $1 % 300 }' | paste -sd, -)"

# Checks that a long run takes only seconds, and exits with the given code.
check_quick() {
  expected=$1
  shift
  code=0
  timeout 20 "$PROGRAM" "$@" > out 2> errors || code=$?
  [ "$code" = "$expected" ] || { echo "$*: exited with $code"; exit 1; }
}

check_quick 2 --servers 100000000000
grep -q -e '--servers.* 300 ' errors
check_quick 2 --filings 4294967295
grep -q -e '--filings.* 1000000 ' errors

check_quick 0 --skew 3600000
check_quick 1 --loss 100 --window 1
check_quick 0 --window 86400000 --span 2592000000 --delay 1
check_quick 0 0 1000000000000 --window 1000000000000 --grace 1000000000000
check_quick 0 --lie silent --loss 30 --span 14400000
check_quick 0 0:a:swap 1:a:swap 2:a:double 1000000000000:a:shop --delay 1 --lie favor \
  --window 1000000000000 --grace 1000000000000
check_quick 1 --far 1:10000 --delay 1
check_quick 0 0:a:swap 1:a:double 2:a:shop --far 1:10000,2:10000,3:10000 --delay 1 \
  --window 1000000000000 --grace 1000000000000

# Checks that 20,000 filings, three quarters of them by cheats, are numbered once each, and that each
# subject goes to its first row.
check_contest() {
  subjects=$1
  shift
  "$PROGRAM" "$@" $(seq 20000 | awk -v subjects="$subjects" '
    BEGIN { split(":shop :double :swap", cheats) }
    { print $1 * 7919 % 60000 ":s" $1 % subjects cheats[$1 % 4] }') > out
  seq 20000 > expected
  awk '$1 ~ /^[0-9]+$/ { print $1 }' out | cmp - expected
  awk '$1 ~ /^[0-9]+$/ { print substr($2, 2) }' out | sort -n | cmp - expected
  awk -v subjects="$subjects" '$1 ~ /^[0-9]+$/ && !seen[substr($2, 2) % subjects]++ {
    print "s" substr($2, 2) % subjects, $2, $5 ","
  }' out | LC_ALL=C sort > expected
  awk '$3 == "at" { sub(":", "", $1); print $1, $2, $4 }' out | cmp - expected
}

check_contest 1 --lie favor
check_contest 7001 --loss 20
