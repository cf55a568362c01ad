#!/bin/sh
# Tests the built program, $PROGRAM, on real files and pipes. It runs in an empty folder.
set -eu

expect_exit() {
  expected_code=$1
  shift
  code=0
  "$@" > out 2> err || code=$?
  if [ "$code" != "$expected_code" ]; then
    echo "$*: expected exit code $expected_code, but got $code: $(cat err)"
    exit 1
  fi
}

expect_text() {
  grep -qF -- "$2" "$1" || { echo "expected '$2' in $1, but got: $(cat "$1")"; exit 1; }
}

# A line's bytes are passed on as they are, even if they aren't text.
printf 't=1000 event=send id=\377 raw=\001\n' > base
printf 't=10 event=recv id=\377\r\n' > robot
expect_exit 0 "$PROGRAM" base robot
tail -n 2 out > merged
{
  printf 'at=1000 uncertainty=0 stretch=base#1 line=1 | t=1000 event=send id=\377 raw=\001\n'
  printf 'at=1000 uncertainty=unbounded stretch=robot#1 line=1 | t=10 event=recv id=\377\n'
} | cmp - merged

# So are those of a line that's cut short, such as the zeros that a power cut leaves.
printf 't=10 event=recv id=\377\nt=\342\000\000' > flat
expect_exit 0 "$PROGRAM" base flat
expect_text err 'flat:2: the last line is cut short'
tail -n 1 out > stump
printf 'log=flat line=2 | t=\342\000\000\n' | cmp - stump

# A log may come from a pipe.
cat robot | expect_exit 0 "$PROGRAM" base /dev/stdin
expect_text out 'stretch=/dev/stdin#1 lines=1-1 offset=990'

# Two pipes are two logs, but a link to a log isn't another.
cat base | { cat robot | expect_exit 0 "$PROGRAM" /dev/fd/3 /dev/stdin; } 3<&0
expect_text out 'stretch=/dev/stdin#1 lines=1-1 offset=990'
ln -s robot latest
expect_exit 2 "$PROGRAM" base robot latest
expect_text err 'latest is the same file as robot'

# Output that can't be written is never taken for success, or for a contradiction.
if [ -c /dev/full ]; then
  printf 't=1 event=recv id=x\nt=4 event=send id=x\n' > backward
  for log in base backward; do
    expect_exit 3 sh -c '"$PROGRAM" "$1" > /dev/full' sh "$log"
    expect_text err 'the output is incomplete'
  done
fi

expect_exit 2 "$PROGRAM" missing
expect_text err 'no such file or folder'

expect_exit 0 "$PROGRAM" --help
expect_text out usage
