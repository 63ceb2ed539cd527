#!/bin/sh
# Tests that the work is shared among the cores. It goes by each thread's processor time, so that a
# busy machine can't fail it.
set -eu

if [ "$(nproc)" -lt 2 ] || [ ! -d /proc/self/task ]; then
  echo "it needs two cores, and /proc" > "$SKIP_FILE"
  exit 0
fi

# Runs the program, and fails if one thread had done over 80% of the work when it was last seen.
expect_shared() {
  "$PROGRAM" "$@" -o race.svg > out &
  pid=$!
  while cat /proc/$pid/task/*/stat > sample 2> /dev/null && ! grep -q ') Z ' sample; do
    awk '{ sub(/.*\) /, ""); all += $12; if ($12 > most) most = $12 } END { print all + 0, most + 0 }' sample
    sleep 0.05
  done > seen
  wait $pid
  sort -n seen | awk 'END { exit !($2 < 0.8 * $1) }' || { echo "$*: ran on one core"; exit 1; }
}

sed -n '/^design Long bogie/,/^$/p' "$(dirname "$0")/../examples/club.rovers" > one.rovers
expect_shared one.rovers --trials 100
