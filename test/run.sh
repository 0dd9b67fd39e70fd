#!/bin/sh
# Tests the output and exit codes of the built program, $PROGRAM. It runs in an empty folder.
set -eu

# Runs a command, saves what it prints in the files out and err, and checks its exit code.
expect_exit() {
  expected_code=$1
  shift
  code=0
  "$@" > out 2> err || code=$?
  if [ "$code" != "$expected_code" ]; then
    echo "$*: expected exit code $expected_code, but got $code: $(cat err)"
    exit 1
  fi
}

expect_text() {
  grep -qF -- "$2" "$1" || { echo "expected '$2' in $1, but got: $(cat "$1")"; exit 1; }
}

printf 'word,pinyin,lesson\n先,xiān,1\n西安,xi1 an1,2\n' > words.csv
expect_exit 0 "$PROGRAM" build words.csv -o class.dict
expect_text out 'wrote 2 words'

expect_exit 0 "$PROGRAM" lookup class.dict "xi'an" --lesson 2
echo '1  西安  xī ān  lesson 2  complete' | diff - out
expect_exit 1 "$PROGRAM" lookup class.dict "xi'an" --lesson 1

# A build that has saved its dictionary hasn't failed, even if it can't print that.
to_full_disk() { "$@" > /dev/full; }
if [ -c /dev/full ]; then
  expect_exit 0 to_full_disk "$PROGRAM" build words.csv -o other.dict
  expect_text err "saved other.dict, but couldn't say so"
  cmp class.dict other.dict
  expect_exit 2 to_full_disk "$PROGRAM" lookup class.dict xian --lesson 2
fi

# Standard output can't hold the dictionary, even if it's redirected to a file.
expect_exit 2 "$PROGRAM" build words.csv --out /dev/stdout
expect_text err "/dev/stdout is a device or this command's own output"
[ ! -s out ]

expect_exit 2 "$PROGRAM" build missing.csv -o class.dict
expect_text err 'no such file or folder'

expect_exit 0 "$PROGRAM" --help
expect_text out usage
