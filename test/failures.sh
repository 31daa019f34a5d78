#!/bin/sh
# Checks that a failure costs the built program, $PROGRAM, no more for the work that came before it.
#
# Each plan has tens of thousands of failures of one kind. That takes a second or two, so a run
# that's stopped has paid for their square, or for their product with the plan's length.
set -eu

header() {
  printf 'vault office\n part case r0 old\nvault gears\n part pinion r0 old\nvault shafts\n'
  printf 'change quiet on office\n'
}

# Runs the file `plan` with the given options. The change has to commit, with this line in its
# report, after at least 10,000 failed attempts.
expect_commit() {
  line=$1
  shift
  timeout 30 "$PROGRAM" plan "$@" > out || { echo "$name $*: exit code $?"; exit 1; }
  grep -qF -- "$line" out || { echo "$name $*: expected '$line'"; exit 1; }
  [ "$(grep -c '^  quiet/' out)" -ge 10000 ] || { echo "$name $*: too little failed"; exit 1; }
}

# One child is tried 72,000 times. The vault that comes back has all of that to hear of.
for outage in 'crash gears' 'isolate gears' 'isolate office'; do
  name="retries through $outage"
  { header; printf ' try t on gears\n  edit pinion new\n%s at 0 for 14400000\n' "$outage"; } > plan
  expect_commit 'r0 -> r1  new' --tries 1000000
  expect_commit 'r0 -> r1  new' --tries 1000000 --delay 1000 --loss 20 --duplicates 50
done

# Packets take so long that thousands of failures overtake them.
name='retries on a slow network'
{ header; printf ' try t on gears\n  edit pinion new\n or u on office\n  edit case new\n'; } > plan
expect_commit 'r0 -> r1  new' --tries 30000 --delay 3600000

# A vault forgets the failures whenever it crashes, and hears of them all again.
name='rejections among crashes'
{
  header
  awk 'BEGIN {
    for (i = 1; i <= 30000; i++) print " try t" i " on shafts\n  reject no\n or u" i " on gears"
    print " edit case new"
    for (i = 1; i <= 30; i++) print "crash shafts at " i * 20000 " for 5"
  }'
} > plan
expect_commit 'r0 -> r1  new'
