#!/bin/sh
# Checks that the built program gets through plans that are long, deep or have many vaults.
. "$(dirname "$0")/helpers.sh"
time_limit=60

expect_deadline() {
  expect_exit 1 plan "$@"
  expect_count 1 '^quiet aborted: the deadline passed$'
}

name='100,000 children in a row'
{ header; row 100000; } > plan
expect_exit 0 plan
expect_text 'r0 -> r100000  d100000'

name="a tree that's 300 deep, with a crash that orphans most of it"
{
  header
  awk 'BEGIN {
    indent = " "
    for (i = 1; i <= 300; i++) {
      print indent "try t" i " on " (i == 1 ? "gears" : "office")
      indent = indent " "
      if (i > 1) print indent "edit case d" i
    }
    print indent "work 1000"
  }'
  echo 'crash gears at 500 for 10'
} > plan
expect_exit 0 plan
expect_text 'r0 -> r299  d300'
expect_count 299 ' on office at '

name="a deadline stops all of that tree's levels at once"
expect_deadline --deadline 400
expect_count 300 ' at 400 ms$'

name='100,000 children with a save after each, and crashes of both vaults on the way'
{
  header
  row 100000 ' save'
  seq 20 | awk '{ print "crash " ($1 % 2 ? "gears" : "office") " at " $1 * 100003 " for 5" }'
} > plan
expect_exit 0 plan
expect_text 'r0 -> r100000  d100000'
expect_text 'undone when its parent went back to a save'

name='one save of 100,000 edits'
{ header; row 100000; printf ' save\n work 1000000\ncrash gears at 500000 for 10\n'; } > plan
expect_exit 0 plan --delay 1
expect_text 'r0 -> r100000  d100000'

name="a deadline drops those saved edits, on a vault that's down when it comes"
expect_deadline --delay 1 --deadline 500005
expect_count 1 '^  gears   pinion  r0  old$'

name='going back past 2,000 children that had saved'
{
  header
  echo ' save'
  row 2000 '  save'
  printf ' work 100000\ncrash office at 50000 for 10\n'
} > plan
expect_exit 0 plan
expect_text 'r0 -> r2000  d2000'
expect_count 2000 'undone when'

name='the latest deadline, for 10,000 vaults'
{ repeat 9997 'vault v@'; header; echo ' work 4294967295'; } > plan
expect_deadline --deadline 4294967295 --trace
expect_count 10000 'gives up at the deadline'
