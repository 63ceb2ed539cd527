#!/bin/sh
# Races one design over the longest seeded ground, and over a drawn one with 50,000 points.
set -eu

sed -n '/^design Long bogie/,/^$/p' "$(dirname "$0")/../examples/club.rovers" > one.rovers

"$PROGRAM" one.rovers --length 1000000 --rocks 60 -o race.svg > out
grep -q ' 1000000 mm .* finished$' out

awk 'BEGIN { for (i = 0; i <= 50000; i++) printf "%d,%d\n", i, 40 * sin(i / 300) + i * 7 % 3 }' > dense
"$PROGRAM" one.rovers --ground dense -o race.svg > out
grep -q ' 50000 mm .* finished$' out
tail -n 1 race.svg | grep -q '</svg>$'
