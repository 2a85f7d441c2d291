#!/bin/sh
# Tests the output and exit codes of the built program, $PROGRAM. It runs in an empty folder.
set -eu

# Runs a command, saves what it prints in the files out and err, and checks its exit code.
expect_exit() {
  expected_code=$1
  shift
  code=0
  "$@" > out 2> err || code=$?
  if [ "$code" != "$expected_code" ]; then
    echo "$*: expected exit code $expected_code, but got $code: $(cat err)"
    exit 1
  fi
}

expect_text() {
  grep -qF -- "$2" "$1" || { echo "expected '$2' in $1, but got: $(cat "$1")"; exit 1; }
}

printf 'function main 8\nfunction step 4\ncall main -> step\nstart main\n' > in
expect_exit 0 "$PROGRAM" in
expect_text out 'Total: 12 bytes, from 0x0000 to 0x000b'

if [ -w /dev/full ]; then
  expect_exit 3 sh -c '"$PROGRAM" in > /dev/full'
  expect_text err 'the output is incomplete'
  expect_exit 3 sh -c '"$PROGRAM" --emit header in > /dev/full'
  expect_text err 'the output is incomplete'
fi

# The chain and the message are written in different ways, but have to come out in order.
{ cat in; echo 'memory 0 10'; } > small
expect_exit 1 "$PROGRAM" small
cat out err > expected
expect_exit 1 "$PROGRAM" --emit linker small
[ ! -s out ]
cmp err expected

echo 'call step -> main' >> in
expect_exit 1 "$PROGRAM" in
expect_text err 'step -> main'

expect_exit 2 "$PROGRAM" missing
expect_text err 'no such file or folder'

expect_exit 0 "$PROGRAM" --help
expect_text out usage
expect_text out 'function NAME BYTES [align BYTES] [at ADDRESS]'
expect_text out 'switch FUNCTION to MODE [in MODE...]'
expect_text out '--emit FORM'
expect_text out 'header, linker'
expect_text out '--prefix WORD'
