#!/bin/sh
# Tests the output and exit codes of the built program, $PROGRAM. It runs in an empty folder.
set -eu

# Runs a command, saves what it prints in the files out and err, and checks its exit code.
expect_exit() {
  expected_code=$1
  shift
  code=0
  "$@" > out 2> err || code=$?
  if [ "$code" != "$expected_code" ]; then
    echo "$*: expected exit code $expected_code, but got $code: $(cat err)"
    exit 1
  fi
}

expect_text() {
  grep -qF -- "$2" "$1" || { echo "expected '$2' in $1, but got: $(cat "$1")"; exit 1; }
}

printf 'Mintaka 05h32m00.4s -00d17m57s\n' > clear
expect_exit 0 "$PROGRAM" clear
expect_text out '05:32:00.400  -00:17:57.00  clear        1  Mintaka'

printf 'Mintaka 05:32:00.4 -00:17:57\n' > unclear
expect_exit 1 "$PROGRAM" unclear
expect_text out 'could equally be in hours or degrees'

# One enormous line neither stalls the run nor widens the other rows.
{ printf '# RA '; yes h | head -n 200000 | tr '\n' ' '; echo; } > huge
{ yes long | head -n 200000 | tr '\n' ' '; echo '1h00m +1d'; yes 'X 2h00m +1d' | head -n 100; } >> huge
expect_exit 0 timeout 20 "$PROGRAM" huge
[ "$(wc -c < out)" -lt 1100000 ]

# Nor does a long row below many comments that might be its header.
{ yes '# name,a' | head -n 20000; printf 'A,1.0,2.0,'; yes x | head -n 100000 | tr '\n' ,; echo; } > wide
expect_exit 0 timeout 20 "$PROGRAM" wide

expect_exit 3 sh -c '"$PROGRAM" clear > /dev/full'
expect_text err 'the output is incomplete'

expect_exit 2 "$PROGRAM" missing
expect_text err 'no such file or folder'

expect_exit 0 "$PROGRAM" --help
expect_text out usage
