#!/bin/sh
# Checks the built program's exit codes, and how it uses real files and streams.
. "$(dirname "$0")/helpers.sh"
time_limit=10

name='a commit, from a file'
{ header; row 1; echo ' work 300'; } > plan
expect_exit 0 plan
expect_text 'r0 -> r1  d1'

name='an abort, from standard input'
echo 'crash gears at 100 for 50' >> plan
expect_exit 1 < plan
expect_text 'gears lost tentative work in a crash, and voted no'
expect_text 'pinion  r0  old'

name='a full disk'
ln -sf /dev/full out
expect_exit 3 plan
expect_text 'the output is incomplete' err
rm out

name='a missing file'
expect_exit 2 missing
expect_text 'no such file or folder' err

name='help'
expect_exit 0 --help
expect_text usage
