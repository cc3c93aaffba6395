#!/bin/sh
# Runs the built program, $PROGRAM, on a reading for every minute allowed, on very long lines, and
# on a pour of 16 sensors, with and without spikes.
set -eu
. "$(dirname "$0")/check.sh"

long_run_of() { head -c 100000000 /dev/zero | tr '\0' "$1"; }

# At 6 °C above the datum, the largest target is reached in the very last minute.
awk 'BEGIN { for (minute = 0; minute <= 1000000; minute++) printf "%07d,-001.00\r\n", minute }' > log
check 0 'status certified\nmaturity 100000.0\nstrike 1000000\n' '' \
  --target 100000 --datum -7 --max-gap 1 log
check 1 'status pending\nmaturity 166.6\nestimate 600000000\n' '' \
  --target 100000 --datum -1.01 --max-gap 1 < log
{ cat log; echo 1000000,; } | check 2 '' 'error: order 1000002\n' --target 1 --datum -7 --max-gap 1

# The sensor dies after its first reading, and its logger carries on to the last minute.
awk 'BEGIN { print "0,20"; for (minute = 1; minute <= 1000000; minute++) print minute "," }' |
  check 3 'status refused\nmaturity 0.0\ngap 0 1000000\n' 'refused: gap\n' \
    --target 1 --datum 0 --max-gap 1440

{ printf '0,20\n#'; long_run_of x; printf '\n60,20\n'; } |
  check 0 'status certified\nmaturity 20.0\nstrike 60\n' '' --target 20 --datum 0 --max-gap 60
{ long_run_of 0; echo; } | check 2 '' 'error: malformed 1\n' --target 20 --datum 0 --max-gap 60
long_run_of 0 | check 2 '' 'error: unfinished 1\n' --target 20 --datum 0 --max-gap 60
{ long_run_of '\n'; echo hot; } |
  check 2 '' 'error: malformed 100000001\n' --target 20 --datum 0 --max-gap 60

# The widest line at every minute, for 16 sensors with the longest names. The last is the coldest.
awk 'BEGIN {
  for (column = 1; column < 16; column++) fields = fields ",-000.50"
  for (minute = 0; minute <= 1000000; minute++) printf "%07d%s,-001.00\r\n", minute, fields
}' > log
names=$(seq -s , -f 'north-edge-%05g' 16)

# pour_report STATUS MATURITY THIRD_LINE GOVERNING [OTHERS] is those sensors' output, for `check`.
# GOVERNING is a sensor's number, and OTHERS is the third line of the rest, if it differs.
pour_report() {
  printf 'status %s\\nmaturity %s\\n%s\\ngoverns north-edge-%05d\\n' "$1" "$2" "$3" "$4"
  for number in $(seq 16); do
    if [ "$number" = "$4" ]; then third_line=$3; else third_line=${5:-$3}; fi
    printf 'sensor north-edge-%05d %s %s %s\\n' "$number" "$1" "$2" "$third_line"
  done
}

check 0 "$(pour_report certified 100000.0 'strike 1000000' 16 'strike 923077')" '' \
  --target 100000 --datum -7 --max-gap 1 --sensors "$names" log

# The same columns as one sensor's probes.
summary='status certified\nmaturity 100000.0\nstrike 1000000\n'
check 0 "${summary}governs a\nsensor a certified 100000.0 strike 1000000\n" '' \
  --target 100000 --datum -7 --max-gap 1 --sensors a,a,a,a,a,a,a,a,a,a,a,a,a,a,a,a < log

{ printf 0; long_run_of ,; echo; } |
  check 2 '' 'error: malformed 1\n' --target 20 --datum 0 --max-gap 60 --sensors "$names"

# As many spikes as 16 sensors can have. Without them, each is 6 °C above the datum throughout.
awk 'BEGIN {
  for (column = 1; column <= 16; column++) { cold = cold ",-001.00"; hot = hot ",120.00" }
  for (minute = 0; minute <= 1000000; minute++) printf "%07d%s\r\n", minute, minute % 2 ? hot : cold
}' > log
check 0 "$(pour_report certified 100000.0 'strike 1000000' 1)" '' \
  --target 100000 --datum -7 --max-gap 2 --max-spike 100 --sensors "$names" log

# Without its last line, that log ends in a held reading for each sensor.
head -n 1000000 log | check 1 "$(pour_report pending 99999.8 'estimate 1000000' 1)" '' \
  --target 100000 --datum -7 --max-gap 2 --max-spike 100 --sensors "$names"
