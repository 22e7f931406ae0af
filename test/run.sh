#!/bin/sh
# Tries the built program, $PROGRAM, with real processes, locks and signals.
set -eu

started=
trap 'kill -KILL $started 2> /dev/null || true' EXIT

# arrive ROLE NAME OPTIONS… starts a waiter, which prints to NAME.out, and sets $pid.
arrive() {
  "$PROGRAM" desk "$@" > "$2.out" &
  pid=$!
  started="$started $pid"
}

mkdir desk
arrive caller ann -l asl --minutes 90; ann=$pid
arrive interpreter bob -l asl; bob=$pid
arrive interpreter dan -l asl; dan=$pid
for party in $ann $bob $dan; do wait $party; done
started=
grep -q '^{"type":"session","id":1,' ann.out
cmp ann.out bob.out
cmp ann.out dan.out
