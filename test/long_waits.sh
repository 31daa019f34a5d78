#!/bin/sh
# Checks that a wait costs the built program no more for the work that came before it.
#
# The work and the wait take a fraction of a second each, so a run that's stopped has paid for their
# product.
. "$(dirname "$0")/helpers.sh"
time_limit=10

# One child that makes this many edits.
many_edits() {
  echo ' try many on gears'
  repeat "$1" '  edit pinion d@'
}

name='a save of 2,000 edits waits for a day'
{ header; many_edits 2000; printf ' work 100\n save\ncrash gears at 50 for 86400000\n'; } > plan
echo '  quiet  lost when gears crashed' | abort_report 'the change failed' > expected
expect_report 1 plan --delay 1

name='a vote on 1,000 edits waits for a day'
{ header; many_edits 1000; echo 'isolate gears at 5 for 86400000'; } > plan
{
  printf 'quiet committed\n\nFailed attempts: none\n\nOrphans stopped: none\n\nSurviving edits:\n'
  seq 1000 | awk '{ printf "  pinion  r%-4d  d%-4d  by quiet/many\n", $1, $1 }'
  pinion_revised r1000 d1000
} > expected
expect_report 0 plan --delay 1

# The change takes the steps on standard input, and then calls a child, saves and commits. Either
# vault is crashed or isolated for an hour, at each moment of that ending.
check_endings() {
  { header; cat; printf ' try last on gears\n  work 3600000\n  edit pinion last\n save\n'; } > work

  # A packet takes 1 ms, so the ending is the last 10 ms.
  name=$1
  expect_exit 0 work --delay 1 --trace
  end=$(awk '$2 == "ms" { end = $1 } END { print end }' out)
  for start in $(seq $((end - 10)) "$end"); do
    for outage in 'crash office' 'crash gears' 'isolate office' 'isolate gears'; do
      name="$1, then $outage at $start"
      { cat work; echo "$outage at $start for 3600000"; } > plan
      expect_exit '[01]' plan --delay 1
    done
  done
}

many_edits 20000 | check_endings '20,000 edits'
repeat 10000 ' try t@ on gears\n  reject no\n or u@ on gears' | check_endings '10,000 failures'
