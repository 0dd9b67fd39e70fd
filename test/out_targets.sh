#!/bin/sh
# A build that exits with 0 leaves just the bytes of an ordinary build, whatever --out names and
# wherever its output goes. Any other leaves the file as it was. A simulated machine has no /dev.
set -eu

printf 'word,pinyin,lesson\n先,xiān,1\n' > words.csv
printf 'word,pinyin,lesson\n西安,xi1 an1,2\n' > older.csv
"$PROGRAM" build words.csv -o ordinary.dict > /dev/null
"$PROGRAM" build words.csv older.csv -o older.dict > /dev/null
: > empty.dict
ln -s class.dict to_file
ln -s /dev/stdout to_stdout
ln -s /dev/null to_null
mkfifo pipe

failures=0

# Builds with this --out and these redirections, over an empty class.dict and over an older one.
expect_build() {
  for before in empty.dict older.dict; do
    cp "$before" class.dict
    code=0
    eval '"$PROGRAM" build words.csv --out' "$2" > out 2> err || code=$?

    # If standard error goes there too, the reason for a refusal is all that may be added.
    if [ "$code" = 0 ]; then
      cp ordinary.dict expected
    else
      { cat "$before"; grep -ao 'pinyin: .*' class.dict || true; } > expected
    fi

    if [ "$code" != "$1" ] || ! cmp -s expected class.dict; then
      echo "--out $2, over $before: exit code $code, and $(wc -c < class.dict) bytes"
      failures=$((failures + 1))
    fi
  done
}

for name in class.dict to_file; do
  expect_build 0 "$name"
  grep -q '^wrote 1 word' out
  expect_build 0 "$name >&- 2>&-"
done

expect_build 0 'class.dict > class.dict'
expect_build 0 'class.dict >> class.dict 2>&1'
expect_build 0 '/dev/fd/3 3> class.dict'
expect_build 0 '/dev/fd/3 3>> class.dict'

for name in /dev/stdout /dev/fd/1 //dev/./stdout to_stdout; do
  expect_build 2 "$name >> class.dict"
  expect_build 2 "$name 1<> class.dict"
  expect_build 2 "$name > /dev/null"
done

expect_build 2 '/dev/stdout >&-'
expect_build 2 '/dev/stderr 2>> class.dict'
expect_build 2 '/dev/stderr >> class.dict 2>&1'
expect_build 2 '/dev/fd/3 3>> class.dict >&3'
expect_build 2 '/dev/fd/3 3>> class.dict 2>&3'

for name in /dev/null to_null pipe .; do
  expect_build 2 "$name"
done

[ "$failures" = 0 ]
