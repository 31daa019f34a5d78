# What the scripts here share. Each runs the built program, $PROGRAM, in an empty folder.
#
# A script sets `time_limit` to the seconds that one run may take, and `name` before each case.
set -eu

fail() {
  echo "$name: $1"
  exit 1
}

# The start of every plan. The change's steps follow, indented by one space.
header() {
  printf 'vault office\n part case r0 old\nvault gears\n part pinion r0 old\n part wheel r0 old\n'
  printf 'vault shafts\nchange quiet on office\n'
}

# repeat COUNT LINES
# Prints the lines that many times, with the round's number in place of each @.
repeat() {
  seq "$1" | awk -v lines="$2" '
    BEGIN { count = split(lines, pieces, "@") }
    { for (i = 1; i < count; i++) printf "%s%s", pieces[i], $1; print pieces[count] }'
}

# row COUNT [LINES]
# Children t1, t2 and so on, which give the pinion the designs d1, d2 and so on. The lines follow
# each one's edit, as in `repeat`.
row() {
  repeat "$1" " try t@ on gears\n  edit pinion d@${2:+\n$2}"
}

# expect_exit CODE ARGUMENTS...
# Runs the program, and saves what it prints in the files `out` and `err`. CODE may be a pattern.
expect_exit() {
  expected_code=$1
  shift
  code=0
  timeout "$time_limit" "$PROGRAM" "$@" > out 2> err || code=$?
  case $code in
    $expected_code) ;;
    124) fail "stopped after $time_limit s, with $*" ;;
    *) fail "expected exit code $expected_code, but got $code, with $*: $(cat err)" ;;
  esac
}

# expect_text TEXT [FILE]
expect_text() {
  grep -qF -- "$1" "${2:-out}" || fail "expected '$1', but the end is: $(tail -n 3 "${2:-out}")"
}

# expect_count COUNT PATTERN
# Just that many lines of the output match.
expect_count() {
  count=$(grep -c -- "$2" out || true)
  [ "$count" = "$1" ] || fail "expected $1 lines with '$2', but got $count"
}

# expect_report CODE ARGUMENTS...
# As `expect_exit`, and the output has to be just what's in the file `expected`.
expect_report() {
  expect_exit "$@"
  cmp expected out || fail 'the report is wrong'
}

# abort_report REASON
# The report of an abort with no orphans, whose failed attempts are on standard input.
abort_report() {
  printf 'quiet aborted: %s\n\nFailed attempts:\n' "$1"
  cat
  printf '\nOrphans stopped: none\n\nSurviving edits: none\n\nPart revisions:\n'
  printf '  office  case    r0  old\n  gears   pinion  r0  old\n  gears   wheel   r0  old\n'
}

# pinion_revised REVISION DESIGN
# The end of the report of a commit that changed only the pinion.
pinion_revised() {
  step="r0 -> $1"
  printf '\nPart revisions:\n'
  printf "  %-6s  %-6s  %-${#step}s  %s\n" \
    office case r0 old  gears pinion "$step" "$2"  gears wheel r0 old
}
