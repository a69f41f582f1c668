#!/bin/sh
# Tests the output and exit codes of the built program, $PROGRAM. It runs in an empty folder.
set -eu

# Runs the program, saves what it prints in the files out and err, and checks its exit code.
expect_exit() {
  expected_code=$1
  shift
  code=0
  "$PROGRAM" "$@" > out 2> err || code=$?
  if [ "$code" != "$expected_code" ]; then
    echo "$*: expected exit code $expected_code, but got $code: $(cat err)"
    exit 1
  fi
}

expect_text() {
  grep -qF -- "$2" "$1" || { echo "expected '$2' in $1, but got: $(cat "$1")"; exit 1; }
}

cat > page.wire <<'END'
layout phone 320 gap=8
+~~~~~~~~~~~+ +-----------------+
| lead h=90 | | live w=100 h=90 |
+~~~~~~~~~~~+ +-----------------+
END
expect_exit 0 page.wire --width 375
expect_text out 'row at 0,0: lead 267 + gap 8 + live 100 = 375'

code=0
"$PROGRAM" page.wire >&- 2> err || code=$?
echo "exit $code" >> err
expect_text err 'the output is incomplete'
expect_text err 'exit 3'

# This writes megabytes, which is more than a pipe holds.
{ "$PROGRAM" page.wire $(seq -f '-w%g' 400 20000) || echo "exit $?" > err; } | true
expect_text err 'exit 141'

echo 'required masthead' >> page.wire
expect_exit 1 page.wire
expect_text err 'page.wire:1: layout phone is missing the required box masthead'

expect_exit 2 missing
expect_text err 'no such file or folder'

expect_exit 0 --help
expect_text out usage
