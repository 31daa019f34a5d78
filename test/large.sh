#!/bin/sh
# Runs large plans through the built program, $PROGRAM, and checks the revision that each ends on.
set -eu

header() {
  printf 'vault v0\n part p0 r0 old\nvault v1\n part p1 r0 old\nchange large on v0\n'
}

# Runs the file `plan` with the given options, and looks for a line of the report.
expect_line() {
  line=$1
  shift
  "$PROGRAM" plan "$@" > out
  grep -qF -- "$line" out || { echo "expected '$line', but the report ends:"; tail -n 3 out; exit 1; }
}

# The same for a run that the deadline aborts.
expect_deadline() {
  code=0
  "$PROGRAM" plan "$@" > out || code=$?
  [ "$code" = 1 ] && grep -qxF 'large aborted: the deadline passed' out ||
    { echo "expected an abort at the deadline, but got code $code:"; head -n 1 out; exit 1; }
}

# 100,000 subtransactions in a row.
{ header; awk 'BEGIN { for (i = 1; i <= 100000; i++) print " try t" i " on v1\n  edit p1 d" i }'; } > plan
expect_line 'r0 -> r100000  d100000'

# 2,000 rejected branches, each with an alternative, on a bad network.
{
  header
  awk 'BEGIN {
    for (i = 1; i <= 2000; i++) {
      print " try bad" i " on v1\n  edit p1 bad\n  reject no good"
      print " or good" i " on v1\n  edit p1 d" i
    }
  }'
} > plan
expect_line 'r0 -> r2000  d2000' --loss 20 --duplicates 20 --tries 10

# A tree that's 300 deep, with a crash that orphans most of it.
{
  header
  awk 'BEGIN {
    indent = " "
    for (i = 1; i <= 300; i++) {
      print indent "try t" i " on " (i == 1 ? "v1" : "v0")
      indent = indent " "
      if (i > 1) print indent "edit p0 d" i
    }
    print indent "work 1000"
  }'
  echo 'crash v1 at 500 for 10'
} > plan
expect_line 'r0 -> r299  d300'
[ "$(grep -c ' on v0 at ' out)" = 299 ]

# A deadline stops all of that tree's levels at once.
expect_deadline --deadline 400
[ "$(grep -c ' at 400 ms$' out)" = 300 ]

# 100,000 subtransactions with a save after each, and crashes of both vaults on the way.
{
  header
  awk 'BEGIN { for (i = 1; i <= 100000; i++) print " try t" i " on v1\n  edit p1 d" i "\n save" }'
  awk 'BEGIN { for (i = 1; i <= 20; i++) print "crash v" i % 2 " at " i * 100003 " for 5" }'
} > plan
expect_line 'r0 -> r100000  d100000'
grep -qF 'undone when its parent went back to a save' out

# One save of 100,000 edits.
{
  header
  awk 'BEGIN { for (i = 1; i <= 100000; i++) print " try t" i " on v1\n  edit p1 d" i }'
  printf ' save\n work 1000000\ncrash v1 at 500000 for 10\n'
} > plan
expect_line 'r0 -> r100000  d100000' --delay 1

# A deadline drops those saved edits, on a vault that's down when it comes.
expect_deadline --delay 1 --deadline 500005
grep -qxF '  v1  p1  r0  old' out

# Going back past 2,000 children that had saved.
{
  header
  echo ' save'
  awk 'BEGIN { for (i = 1; i <= 2000; i++) print " try t" i " on v1\n  edit p1 d" i "\n  save" }'
  printf ' work 100000\ncrash v0 at 50000 for 10\n'
} > plan
expect_line 'r0 -> r2000  d2000'
[ "$(grep -c 'undone when' out)" = 2000 ]

# The latest deadline, for 10,000 vaults.
{
  awk 'BEGIN { for (i = 2; i < 10000; i++) print "vault v" i }'
  header
  echo ' work 4294967295'
} > plan
expect_deadline --deadline 4294967295 --trace
[ "$(grep -c 'gives up at the deadline' out)" = 10000 ]
