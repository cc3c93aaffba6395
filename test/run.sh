#!/bin/sh
# Tries the built program, $PROGRAM, on real files and pipes. It runs in an empty folder.
set -eu
. "$(dirname "$0")/check.sh"

usual='--target 30 --datum 0 --max-gap 60'
certificate='status certified\nmaturity 30.0\nstrike 90\n'
printf '0,20\n60,20\n120,20\n' > log

check 0 "$certificate" '' $usual < log
printf '0,20\n' | check 1 'status pending\nmaturity 0.0\nestimate 90\n' '' $usual
printf '0,20\n61,20\n' | check 3 'status refused\nmaturity 0.0\ngap 0 61\n' 'refused: gap\n' $usual

# FILE may be any name that doesn't start with two dashes, a link or a pipe.
for name in slab.txt - -x "$(printf 'caf\351')"; do
  cp log "./$name"
  check 0 "$certificate" '' $usual "$name"
done
ln -s log link
check 0 "$certificate" '' $usual "$PWD/link"
cat log | check 0 "$certificate" '' $usual /dev/stdin

# The runtime denies a link that's named through an open folder. README.md gives the way round it.
if [ -r /dev/fd/7/link ]; then
  check 0 "$certificate" '' $usual /dev/fd/7/log
  check 0 "$certificate" '' $usual < /dev/fd/7/link
  code=0
  "$PROGRAM" $usual /dev/fd/7/link > out 2> err || code=$?
  [ "$code" = 2 ]
  [ ! -s out ]
  [ "$(sed '1s/^Limits: denied .*/denied/' err)" = "$(printf 'denied\nerror: unreadable')" ]
fi 7< .

for name in absent . '' log/below; do
  check 2 '' 'error: unreadable\n' $usual "$name"
done
check 2 '' 'error: unreadable\n' $usual < .
check 2 '' 'error: bad-option\n' $usual --help
check 2 '' 'error: bad-option\n' $usual --sensors "$(printf 'caf\351')" log

# A sensor's name isn't taken for FILE, even if there's such a file.
check 0 "${certificate}governs link\nsensor link certified 30.0 strike 90\n" '' \
  $usual --sensors link log
check 2 '' 'error: empty log\n' $usual --sensors log < /dev/null

# A certificate that can't be written mustn't look like a success.
if [ -w /dev/full ]; then
  code=0
  "$PROGRAM" $usual log > /dev/full 2> err || code=$?
  echo 'error: unwritable' | diff - err
  [ "$code" = 2 ]
fi
