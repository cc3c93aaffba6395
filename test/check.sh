# A helper that the other scripts source. It has no #! line, so it isn't run as a test.

# check CODE STDOUT STDERR [ARGUMENT...] runs $PROGRAM, and compares its exit code and streams.
check() {
  expected_code=$1
  printf '%b' "$2" > expected_out
  printf '%b' "$3" > expected_err
  shift 3
  code=0
  "$PROGRAM" "$@" > out 2> err || code=$?
  diff expected_out out
  diff expected_err err
  [ "$code" = "$expected_code" ] || { echo "$*: exited with $code, not $expected_code"; exit 1; }
}
