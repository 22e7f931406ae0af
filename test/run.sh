#!/bin/sh
# Tries the built program, $PROGRAM, with real processes, locks and signals.
set -eu

started=
trap 'kill -KILL $started 2> /dev/null || true' EXIT

# arrive ROLE NAME OPTIONS… starts a waiter, which prints to NAME.out, and sets $pid.
arrive() {
  "$PROGRAM" desk "$@" > "$2.out" &
  pid=$!
  started="$started $pid"
}

mkdir desk
arrive caller ann -l asl --minutes 90; ann=$pid
arrive interpreter bob -l asl; bob=$pid
arrive interpreter dan -l asl; dan=$pid
for party in $ann $bob $dan; do wait $party; done
started=
grep -q '^{"type":"session","id":1,' ann.out
cmp ann.out bob.out
cmp ann.out dan.out

# await TEXT waits until the supervisor's report has that in it.
await() {
  for _ in $(seq 300); do
    "$PROGRAM" desk status > report
    if grep -qF -- "$1" report; then return; fi
    sleep 0.1
  done
  echo "expected '$1', but got: $(cat report)"
  exit 1
}

expect_exit() {
  code=0
  wait "$1" || code=$?
  [ "$code" = "$2" ] || { echo "expected exit code $2, but got $code"; exit 1; }
}

# Ann's partners are killed, interrupted and silent in turn, and she stays ahead of Cat.
"$PROGRAM" desk end 1
arrive caller ann -l asl --answer-within 2s; ann=$pid
await 'caller ann'
arrive caller cat -l asl -x eve; cat=$pid
await 'caller cat'

arrive interpreter bob -l asl --ask
await "offer 2, ann with bob, isn't confirmed by bob"
kill -KILL $pid
expect_exit $pid 137

arrive interpreter dan -l asl --ask
await "offer 3, ann with dan, isn't confirmed by dan"
kill -TERM $pid
expect_exit $pid 143

arrive interpreter eve -l asl --ask --answer-within 2s; eve=$pid
await "didn't answer offer 4"

arrive interpreter gus -l asl --ask; gus=$pid
await 'offer 5, ann with gus'
"$PROGRAM" desk confirm gus 5
expect_exit $ann 0
expect_exit $gus 0
tail -n 1 gus.out | cmp - ann.out

for name in cat eve; do "$PROGRAM" desk cancel $name; done
expect_exit $cat 3
expect_exit $eve 3
started=
