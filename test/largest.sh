#!/bin/sh
# Races one design over the longest seeded ground, and over a drawn one with 50,000 points. Then
# races the most variants, and the most trials.
set -eu

sed -n '/^design Long bogie/,/^$/p' "$(dirname "$0")/../examples/club.rovers" > one.rovers

"$PROGRAM" one.rovers --length 1000000 --rocks 60 -o race.svg > out
grep -q ' 1000000 mm .* finished$' out

awk 'BEGIN { for (i = 0; i <= 50000; i++) printf "%d,%d\n", i, 40 * sin(i / 300) + i * 7 % 3 }' > dense
"$PROGRAM" one.rovers --ground dense -o race.svg > out
grep -q ' 50000 mm .* finished$' out
tail -n 1 race.svg | grep -q '</svg>$'

printf 'vary middle from 200 to 224 by 1\nvary front from 200 to 219 by 1\n' | cat one.rovers - > many
"$PROGRAM" many --length 1000 --rocks 0 -o race.svg > out
[ "$(grep -c ' 1000 mm .* finished$' out)" = 500 ]
[ "$(grep -c "class='bubble'" race.svg)" = 1 ]

"$PROGRAM" one.rovers --trials 1000 --length 1000 --rocks 0 -o race.svg > out
grep -q ' 1000/1000  *1000 mm .* none$' out

# Both again, with tires. The thickest leave room for only some of the variants.
"$PROGRAM" many --length 1000 --rocks 0 --tires 100 -o race.svg > out
[ "$(grep -c " 1000 mm .* 315 mm  finished$\|^Skipped .* overlap$" out)" = 500 ]
grep -q '^Skipped' out

"$PROGRAM" one.rovers --trials 1000 --length 1000 --rocks 0 --tires 97.5 -o race.svg > out
grep -q ' 1000/1000  *1000 mm .* none$' out
