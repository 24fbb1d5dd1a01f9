#!/bin/sh
# Tests the output and exit codes of the built program, $PROGRAM. It runs in an empty folder.
set -eu

# Runs a command, saves what it prints in the files out and err, and checks its exit code.
expect_exit() {
  expected_code=$1
  shift
  code=0
  "$@" > out 2> err || code=$?
  if [ "$code" != "$expected_code" ]; then
    echo "$*: expected exit code $expected_code, but got $code: $(cat err)"
    exit 1
  fi
}

expect_text() {
  grep -qF -- "$2" "$1" || { echo "expected '$2' in $1, but got: $(cat "$1")"; exit 1; }
}

printf 'job j\nann: add matches 1; worst slow 9 m1\nbob: add matches 2\n' > script
expect_exit 0 "$PROGRAM" run db script
expect_exit 0 "$PROGRAM" show db
printf 'matches = 3\nslow = [9 m1]\n' | diff - out

# This cuts a log of five jobs about halfway through its entries.
for job in a b c d e; do
  printf 'job %s\nann: add k 1\n' "$job" > script
  expect_exit 0 "$PROGRAM" run cut script
done
head -c 250 cut/commits.0 > half
cp half cut/commits.0
expect_exit 3 "$PROGRAM" show cut
expect_text err "the log is damaged"
expect_exit 3 "$PROGRAM" run cut script

# A report that a full disk refused is printed by the next run.
printf 'job full\nann: get matches\n' > script
expect_exit 4 sh -c '"$PROGRAM" run db script > /dev/full'
expect_exit 0 "$PROGRAM" run db script
expect_text out "joined phase: 1 committed earlier"
expect_text out "ann, line 2: matches = 3"

# Its name is free once it's forgotten, which happens even if that can't be printed.
expect_exit 4 sh -c '"$PROGRAM" forget db full > /dev/full'
expect_exit 0 "$PROGRAM" run db script
expect_text out "job full is complete: 0 committed now, 1 earlier"
echo '# This is another script.' >> script
expect_exit 0 "$PROGRAM" run db script
expect_text out "job full is complete: 1 committed now, 0 earlier"
expect_exit 2 "$PROGRAM" forget missing full
test ! -e missing
mkdir empty
expect_exit 2 "$PROGRAM" forget empty full
rmdir empty

expect_exit 2 "$PROGRAM" show missing
expect_text err "there's no store"

expect_exit 0 "$PROGRAM" --help
expect_text out usage
expect_text out "tally KEY N"
expect_text out "forget STORE JOB..."
expect_exit 0 "$PROGRAM" percentiles --help
for option in "--prefix TEXT" "--at P" "--over N"; do expect_text out "$option"; done
expect_exit 0 "$PROGRAM" run --help
expect_text out "a sixteenth of the most that one worker has left"
