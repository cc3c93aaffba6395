#!/bin/sh
# Tries the built program, $PROGRAM, on real files and pipes. It runs in an empty folder.
set -eu

# check CODE STDOUT STDERR [ARGUMENT...] runs it with the usual options, and compares all it prints.
check() {
  expected_code=$1
  printf '%b' "$2" > expected_out
  printf '%b' "$3" > expected_err
  shift 3
  code=0
  "$PROGRAM" --target 30 --datum 0 --max-gap 60 "$@" > out 2> err || code=$?
  diff expected_out out
  diff expected_err err
  [ "$code" = "$expected_code" ] || { echo "$*: exited with $code, not $expected_code"; exit 1; }
}

certificate='status certified\nmaturity 30.0\nstrike 90\n'
printf '0,20\n60,20\n120,20\n' > log

check 0 "$certificate" '' < log
printf '0,20\n' | check 1 'status pending\nmaturity 0.0\nestimate 90\n' ''
printf '0,20\n61,20\n' | check 3 'status refused\nmaturity 0.0\ngap 0 61\n' 'refused: gap\n'

# FILE may be any name that doesn't start with two dashes, a link or a pipe.
for name in slab.txt - -x "$(printf 'caf\351')"; do
  cp log "./$name"
  check 0 "$certificate" '' "$name"
done
ln -s log link
check 0 "$certificate" '' "$PWD/link"
cat log | check 0 "$certificate" '' /dev/stdin

# The runtime denies a link that's named through an open folder. README.md gives the way round it.
if [ -r /dev/fd/7/link ]; then
  check 0 "$certificate" '' /dev/fd/7/log
  check 0 "$certificate" '' < /dev/fd/7/link
  code=0
  "$PROGRAM" --target 30 --datum 0 --max-gap 60 /dev/fd/7/link > out 2> err || code=$?
  [ "$code" = 2 ]
  [ ! -s out ]
  [ "$(sed '1s/^Limits: denied .*/denied/' err)" = "$(printf 'denied\nerror: unreadable')" ]
fi 7< .

for name in absent . '' log/below; do
  check 2 '' 'error: unreadable\n' "$name"
done
check 2 '' 'error: unreadable\n' < .
check 2 '' 'error: bad-option\n' --help
check 2 '' 'error: bad-option\n' --sensors "$(printf 'caf\351')" log

# A sensor's name isn't taken for FILE, even if there's such a file.
check 0 "${certificate}governs link\nsensor link certified 30.0 strike 90\n" '' --sensors link log
check 2 '' 'error: empty log\n' --sensors log < /dev/null

# A certificate that can't be written mustn't look like a success.
if [ -w /dev/full ]; then
  code=0
  "$PROGRAM" --target 30 --datum 0 --max-gap 60 log > /dev/full 2> err || code=$?
  echo 'error: unwritable' | diff - err
  [ "$code" = 2 ]
fi
