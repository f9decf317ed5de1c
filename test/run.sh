#!/bin/sh
# Tests the output and exit codes of the built program, $PROGRAM. It runs in an empty folder.
set -eu

# Runs a command, saves what it prints in the files out and err, and checks its exit code.
expect_exit() {
  expected_code=$1
  shift
  code=0
  "$@" > out 2> err || code=$?
  if [ "$code" != "$expected_code" ]; then
    echo "$*: expected exit code $expected_code, but got $code: $(cat err)"
    exit 1
  fi
}

expect_text() {
  grep -qF -- "$2" "$1" || { echo "expected '$2' in $1, but got: $(cat "$1")"; exit 1; }
}

mkdir dumps
cat > dumps/A00017.txt <<'END'
VOL1A00017
HDR1RUN0042.RAW      A0001700010001000100 87073 99365 000000
EOF1RUN0042.RAW      A0001700010001000100 87073 99365 012345
END
printf 'name,date,blocks\nRUN0042.RAW,1987-03-14,12345\n' > catalog.csv

expect_exit 0 "$PROGRAM" inventory dumps --catalog catalog.csv
expect_text out '1 complete, 0 broken, 0 missing'

expect_exit 2 "$PROGRAM" inventory missing --catalog catalog.csv
expect_text err 'no such file or folder'

expect_exit 0 "$PROGRAM" --help
expect_text out usage

# Output that can't be written isn't taken for success.
if [ -c /dev/full ]; then
  expect_exit 3 sh -c '"$PROGRAM" mount dumps --catalog catalog.csv --name RUN0042.RAW > /dev/full'
  expect_text err 'the output is incomplete'
fi
