#!/bin/sh
# Runs plans that have a long wait or many failures through the built program, $PROGRAM. Each has to
# print just the right report, and soon. None needs more than a second or two.
set -eu

header() {
  printf 'vault office\nvault gears\n  part pinion r3 spur\nchange quiet on office\n'
}

# Runs the file `plan` with the given options, and saves the report in the file `out`.
expect_exit() {
  expected_code=$1
  shift
  code=0
  timeout 20 "$PROGRAM" plan "$@" > out || code=$?
  [ "$code" != 124 ] || { echo "$name: stopped after 20 s"; exit 1; }
  [ "$code" = "$expected_code" ] || { echo "$name: exit code $code"; exit 1; }
}

# The same, and the report has to be the one in the file `expected`.
expect_report() {
  expect_exit "$@"
  cmp expected out || { echo "$name: the report is wrong"; exit 1; }
}

# The report of an abort for this reason, whose failed attempts are on standard input.
abort_report() {
  printf 'quiet aborted: %s\n\nFailed attempts:\n' "$1"
  cat
  printf '\nOrphans stopped: none\n\nSurviving edits: none\n\n'
  printf 'Part revisions:\n  gears  pinion  r3  spur\n'
}

name='a save of 2,000 edits waits for a day'
{
  header
  echo '  try helical on gears'
  seq -f '    edit pinion d%g' 2000
  printf '  work 100\n  save\ncrash gears at 50 for 86400000\n'
} > plan
echo '  quiet  lost when gears crashed' | abort_report 'the change failed' > expected
expect_report 1 --delay 1

name='a vote on 1,000 edits waits for a day'
{
  header
  echo '  try helical on gears'
  seq -f '    edit pinion d%g' 1000
  echo 'isolate gears at 5 for 86400000'
} > plan
{
  printf 'quiet committed\n\nFailed attempts: none\n\nOrphans stopped: none\n\nSurviving edits:\n'
  seq 1000 | awk '{ printf "  pinion  r%-4d  d%-4d  by quiet/helical\n", $1 + 3, $1 }'
  printf '\nPart revisions:\n  gears  pinion  r3 -> r1003  d1000\n'
} > expected
expect_report 0 --delay 1

# The rows for this many tries at `helical` that got no answer.
silent_tries() {
  seq "$1" | awk -v width=$((${#1} + 1)) '{
    printf "  quiet/helical%-" width "s  no answer from gears\n", $1 == 1 ? "" : "#" $1
  }'
}

{
  header
  printf '  try helical on gears\n    edit pinion helical\ncrash gears at 0 for 86400000\n'
} > plan

name='trying for five minutes'
silent_tries 1499 | abort_report 'the deadline passed' > expected
expect_report 1 --delay 1 --tries 1000000 --deadline 300000

name='trying for an hour'
silent_tries 17999 | abort_report 'the deadline passed' > expected
expect_report 1 --tries 1000000 --deadline 3600000

name='100,000 children, of which every tenth is rejected'
{
  header
  seq 100000 | awk '{
    print "  try t" $1 " on gears\n    edit pinion helical"
    if ($1 % 10 == 0) print "    reject no\n  or u" $1 " on gears"
  }'
} > plan
{
  printf 'quiet committed\n\nFailed attempts:\n'
  seq 10 10 100000 | awk '{ printf "  quiet/t%-6d  rejected: no\n", $1 }'
  printf '\nOrphans stopped: none\n\nSurviving edits:\n'
  seq 100000 | awk '$1 % 10 { printf "  pinion  r%-5d  helical  by quiet/t%d\n", ++n + 3, $1 }'
  printf '\nPart revisions:\n  gears  pinion  r3 -> r90003  helical\n'
} > expected
expect_report 0

# The seed decides which children are retried, so this report is known by its checksum.
name='100,000 children on a poor network'
{ header; seq 100000 | awk '{ print "  try t" $1 " on gears\n    edit pinion helical" }'; } > plan
expect_exit 0 --loss 30 --tries 20
[ "$(cksum < out)" = '286095282 4538048' ] || { echo "$name: the report is wrong"; exit 1; }
