#!/bin/sh
# Tests that the work is shared among the cores, and that one core gives the same answer. It goes by
# each thread's processor time, so that a busy machine can't fail it.
set -eu

if [ "$(nproc)" -lt 2 ] || [ ! -d /proc/self/task ]; then
  echo "it needs two cores, and /proc" > "$SKIP_FILE"
  exit 0
fi

# Runs the program, and fails if one thread had done over 80% of the work when it was last seen.
expect_shared() {
  "$PROGRAM" "$@" -o race.svg > out &
  pid=$!
  while cat /proc/$pid/task/*/stat > sample 2> /dev/null && ! grep -q ') Z ' sample; do
    awk '{ sub(/.*\) /, ""); all += $12; if ($12 > most) most = $12 } END { print all + 0, most + 0 }' sample
    sleep 0.05
  done > seen
  wait $pid
  sort -n seen | awk 'END { exit !($2 < 0.8 * $1) }' || { echo "$*: ran on one core"; exit 1; }

  STET_CORES=1 "$PROGRAM" "$@" -o alone.svg | cmp - out
  cmp alone.svg race.svg
}

sed -n '/^design Long bogie/,/^$/p' "$(dirname "$0")/../examples/club.rovers" > one.rovers
printf 'vary middle from 200 to 240 by 2\n' | cat one.rovers - > variants

# This one stops at the first pebble, so nearly all of the work is the other's.
sed 's/Long/Locked/; s/travel 45/travel 0/' one.rovers | cat one.rovers - > uneven

expect_shared variants --rocks 60
expect_shared variants --trials 3
expect_shared uneven --trials 60
expect_shared one.rovers --trials 8 --length 50000 --rocks 60
expect_shared one.rovers --trials 300 --length 3000
