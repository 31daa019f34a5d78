#!/bin/sh
# Checks that a wait costs the built program, $PROGRAM, no more for the work that came before it.
#
# Each plan does a lot of one thing, and then calls a child, saves and commits. Either vault is then
# crashed or isolated for an hour, at each moment of that ending. The work and the wait take a
# fraction of a second each, so a run that's stopped has paid for their product.
set -eu

check_waits() {
  name=$1
  {
    printf 'vault office\nvault gears\n part pinion r3 spur\nchange quiet on office\n'
    cat
    printf ' try last on gears\n  work 3600000\n  edit pinion last\n save\n'
  } > work

  # A packet takes 1 ms, so the ending is the last 10 ms.
  "$PROGRAM" work --delay 1 --trace > trace
  end=$(awk '$2 == "ms" { end = $1 } END { print end }' trace)
  for start in $(seq $((end - 10)) "$end"); do
    for outage in 'crash office' 'crash gears' 'isolate office' 'isolate gears'; do
      { cat work; echo "$outage at $start for 3600000"; } > plan
      code=0
      timeout 10 "$PROGRAM" plan --delay 1 > out || code=$?
      [ "$code" -le 1 ] || { echo "$name, then $outage at $start: exit code $code"; exit 1; }
    done
  done
}

{ echo ' try many on gears'; seq -f '  edit pinion d%g' 20000; } | check_waits '20,000 edits'

awk 'BEGIN {
  for (i = 1; i <= 10000; i++) print " try bad" i " on gears\n  reject no\n or good" i " on gears"
}' | check_waits '10,000 failures'
