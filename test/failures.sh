#!/bin/sh
# Checks that a failure costs the built program, $PROGRAM, no more for the work that came before it.
#
# Each plan has tens of thousands of failures of one kind. That takes a second or two, so a run
# that's stopped has paid for their square, or for their product with the plan's length.
set -eu

header() {
  printf 'vault office\n part case r0 old\nvault gears\n part pinion r0 old\n part wheel r0 old\n'
  printf 'vault shafts\nchange quiet on office\n'
}

# Runs the file `plan` with the given options. The change has to commit, with this line in its
# report, after at least 10,000 failed attempts.
expect_commit() {
  line=$1
  shift
  timeout 30 "$PROGRAM" plan "$@" > out || { echo "$name $*: exit code $?"; exit 1; }
  grep -qF -- "$line" out || { echo "$name $*: expected '$line'"; exit 1; }
  [ "$(grep -c '^  quiet/' out)" -ge 10000 ] || { echo "$name $*: too little failed"; exit 1; }
}

# One child is tried 72,000 times. The vault that comes back has all of that to hear of.
for outage in 'crash gears' 'isolate gears' 'isolate office'; do
  name="retries through $outage"
  { header; printf ' try t on gears\n  edit pinion new\n%s at 0 for 14400000\n' "$outage"; } > plan
  expect_commit 'r0 -> r1  new' --tries 1000000
  expect_commit 'r0 -> r1  new' --tries 1000000 --delay 1000 --loss 20 --duplicates 50
done

# Packets take so long that thousands of failures overtake them.
name='retries on a slow network'
{ header; printf ' try t on gears\n  edit pinion new\n or u on office\n  edit case new\n'; } > plan
expect_commit 'r0 -> r1  new' --tries 30000 --delay 3600000

# A vault forgets the failures whenever it crashes, and hears of them all again.
name='rejections among crashes'
{
  header
  awk 'BEGIN {
    for (i = 1; i <= 30000; i++) print " try t" i " on shafts\n  reject no\n or u" i " on gears"
    print " edit case new"
    for (i = 1; i <= 30; i++) print "crash shafts at " i * 20000 " for 5"
  }'
} > plan
expect_commit 'r0 -> r1  new'

# Each of 60,000 children makes two edits that survive, and has a branch that fails in this way.
check_long_plan() {
  name=$1
  steps=$2
  shift 2
  {
    header
    seq 60000 | awk -v steps="$steps" '{
      print " edit case kept\n try t" $1 " on gears\n  edit pinion kept\n" steps
    }'
  } > plan
  expect_commit 'r0 -> r60000  kept' "$@"
  [ "$(grep -c 'r0 -> r60000  kept' out)" = 2 ] || { echo "$name: an edit is missing"; exit 1; }
}

check_long_plan 'a failure with no edit' '  try a on shafts\n   reject no\n  or b on shafts'
check_long_plan 'a failure with an edit' \
  '  try a on gears\n   edit pinion bad\n   reject no\n  or b on gears'
check_long_plan 'a failure with a saved edit' \
  '  save\n  try a on office\n   edit case bad\n   save\n   reject no\n  or b on gears'
check_long_plan 'a failure after a success' \
  '  try a on shafts\n   try c on gears\n    edit pinion bad\n   reject no\n  or b on gears'
check_long_plan 'retries on a poor network' '' --loss 55 --duplicates 20 --tries 50

# Each failed branch edits a part whose last edit is far back.
name='a failure on another part'
{
  header
  printf ' try first on gears\n  edit wheel kept\n'
  seq -f '  edit pinion d%g' 300000
  seq 60000 | awk '{
    print " try t" $1 " on gears\n  edit wheel bad\n  reject no\n or u" $1 " on gears"
  }'
} > plan
expect_commit 'r0 -> r1       kept'

# A vault that has many later edits hears at last of all that failed in an orphan.
name="an orphan's failures"
{
  header
  echo ' try cut-off on shafts'
  echo '  work 100'
  seq 60000 | awk '{ print "  try t" $1 " on shafts\n   reject no\n  or u" $1 " on shafts" }'
  echo ' or instead on gears'
  seq -f '  edit pinion d%g' 200000
  echo 'isolate shafts at 50 for 10000'
} > plan
expect_commit 'r0 -> r200000  d200000' --tries 1
