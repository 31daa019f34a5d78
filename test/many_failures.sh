#!/bin/sh
# Checks that a failure or a retry costs the built program no more for the work that came before it.
#
# Each plan has thousands of failures of one kind. That takes a second or two, so a run that's
# stopped has paid for their square, or for their product with the plan's length.
. "$(dirname "$0")/helpers.sh"
time_limit=20

# expect_commit TEXT OPTIONS...
# The change commits, with this text in its report, after at least 10,000 failed attempts.
expect_commit() {
  text=$1
  shift
  expect_exit 0 plan "$@"
  expect_text "$text"
  [ "$(grep -c '^  quiet/' out)" -ge 10000 ] || fail 'too little failed'
}

# The rows for this many tries at `t1` that got no answer.
silent_tries() {
  seq "$1" | awk -v width=$((${#1} + 1)) '{
    printf "  quiet/t1%-" width "s  no answer from gears\n", $1 == 1 ? "" : "#" $1
  }'
}

name='trying for five minutes'
{ header; row 1; echo 'crash gears at 0 for 86400000'; } > plan
silent_tries 1499 | abort_report 'the deadline passed' > expected
expect_report 1 plan --delay 1 --tries 1000000 --deadline 300000

name='trying for an hour'
silent_tries 17999 | abort_report 'the deadline passed' > expected
expect_report 1 plan --tries 1000000 --deadline 3600000

# One child is tried 72,000 times. The vault that comes back has all of that to hear of.
for outage in 'crash gears' 'isolate gears' 'isolate office'; do
  name="retries through $outage"
  { header; row 1; echo "$outage at 0 for 14400000"; } > plan
  expect_commit 'r0 -> r1  d1' --tries 1000000
  expect_commit 'r0 -> r1  d1' --tries 1000000 --delay 1000 --loss 20 --duplicates 50
done

# Packets take so long that thousands of failures overtake them.
name='retries on a slow network'
{ header; row 1 ' or u@ on office\n  edit case d@'; } > plan
expect_commit 'r0 -> r1  d1' --tries 30000 --delay 3600000

# The seed decides which children are retried, so this report is known by its checksum.
name='100,000 children on a poor network'
{ header; row 100000; } > plan
expect_exit 0 plan --loss 30 --tries 20
[ "$(cksum < out)" = '2975857860 4538123' ] || fail 'the report is wrong'

name='100,000 children, of which every tenth is rejected'
{
  header
  row 100000 | awk '{ print } /^  edit .*0$/ { print "  reject no\n or u" NR / 2 " on gears" }'
} > plan
{
  printf 'quiet committed\n\nFailed attempts:\n'
  seq 10 10 100000 | awk '{ printf "  quiet/t%-6d  rejected: no\n", $1 }'
  printf '\nOrphans stopped: none\n\nSurviving edits:\n'
  seq 100000 | awk '$1 % 10 { printf "  pinion  r%-5d  d%-5d  by quiet/t%d\n", ++n, $1, $1 }'
  pinion_revised r90000 d99999
} > expected
expect_report 0 plan

name='2,000 rejected branches, each with an alternative, on a bad network'
{ header; row 2000 '  reject no good\n or u@ on gears\n  edit pinion good@'; } > plan
expect_exit 0 plan --loss 20 --duplicates 20 --tries 10
expect_text 'r0 -> r2000  good2000'

# A vault forgets the failures whenever it crashes, and hears of them all again.
name='rejections among crashes'
{
  header
  repeat 30000 ' try t@ on shafts\n  reject no\n or u@ on gears'
  echo ' edit case new'
  seq -f 'crash shafts at %.0f for 5' 20000 20000 600000
} > plan
expect_commit 'r0 -> r1  new'

# check_long_plan NAME STEPS OPTIONS...
# Each of 60,000 children makes an edit and takes these steps, and its parent then makes another.
# All of those edits survive.
check_long_plan() {
  name=$1
  { header; row 60000 "$2\n edit case d@"; } > plan
  shift 2
  expect_commit 'r0 -> r60000  d60000' "$@"
  expect_count 2 'r0 -> r60000  d60000'
}

check_long_plan 'a failure with no edit' '  try a on shafts\n   reject no\n  or b on shafts'
check_long_plan 'a failure with an edit' \
  '  try a on gears\n   edit pinion bad\n   reject no\n  or b on gears'
check_long_plan 'a failure with a saved edit' \
  '  save\n  try a on office\n   edit case bad\n   save\n   reject no\n  or b on gears'
check_long_plan 'a failure after a success' \
  '  try a on shafts\n   try c on gears\n    edit pinion bad\n   reject no\n  or b on gears'
check_long_plan 'retries on a poor network' '' --loss 55 --duplicates 20 --tries 50

# Each failed branch edits a part whose last edit is far back.
name='a failure on another part'
{
  header
  printf ' try first on gears\n  edit wheel kept\n'
  repeat 300000 '  edit pinion d@'
  repeat 60000 ' try t@ on gears\n  edit wheel bad\n  reject no\n or u@ on gears'
} > plan
expect_commit 'r0 -> r1       kept'

# A vault that has many later edits hears at last of all that failed in an orphan.
name="an orphan's failures"
{
  header
  printf ' try cut-off on shafts\n  work 100\n'
  repeat 60000 '  try t@ on shafts\n   reject no\n  or u@ on shafts'
  echo ' or instead on gears'
  repeat 200000 '  edit pinion d@'
  echo 'isolate shafts at 50 for 10000'
} > plan
expect_commit 'r0 -> r200000  d200000' --tries 1
