#!/bin/sh
# Runs the built program, $PROGRAM, on a building as tall as the world's tallest.
set -eu

populations=$(seq 0 162 | awk '{ print 40 + $1 * 37 % 120 }')
"$PROGRAM" --cars 20,22,24,26 --travel 2 --doors 8 --boarding 1 $populations > out

cat > expected <<'END'
Sign            Cars  People   Clear in
Floors 1-55     1      5,305  1733m 57s
Floors 56-95    2      4,100  1748m 09s
Floors 96-130   3      3,520  1736m 55s
Floors 131-163  4      3,186  1742m 06s
END
head -n 5 out | diff expected -

# Each car's odds add up to exactly 1, which is the only chance that's printed as 100.
[ "$(grep -c '^ *Any .* 100$' out)" = 4 ]

# Those signs, given back, get the same tables. Only the verdict changes.
tall="--cars 20,22,24,26 --travel 2 --doors 8 --boarding 1 $populations"
"$PROGRAM" $tall --sign 1-55:1 --sign 56-95:2 --sign 96-130:3 --sign 131-163:4 > again
grep -qx 'No other signs are quicker.' again
grep -vx 'No other signs are quicker.' again | diff out -

# Other signs are kept, and are compared with those.
"$PROGRAM" $tall --sign 60-90 --sign 150-163:1 > out
cat > expected <<'END'
Sign            Cars  People   Clear in
Floors 1-59     3      5,787  1777m 40s
Floors 60-90    2      3,078  1240m 11s
Floors 91-149   4      5,817  3038m 51s
Floors 150-163  1      1,429   937m 52s

The last car is back in 3038m 51s. With no signs it would take 2498m 28s.
The best signs would take 1748m 09s.
END
head -n 8 out | diff expected -

# A car that's out changes just the others' numbers, from those that leaving it out would give.
rest="--travel 2 --doors 8 --boarding 1 $populations"
"$PROGRAM" --cars 500,22,24,26 --out 1 $rest > out
"$PROGRAM" --cars 22,24,26 $rest > fewer
awk '
  /^Floors [0-9-]+ / { $3 += 1 }
  /^[0-9] +Floors/ { $1 += 1 }
  /: odds for/ { $4 = ($4 + 1) ":" }
  { $1 = $1; print }
' fewer > expected
awk '{ $1 = $1; print }' out | diff expected -

# The largest cars that are accepted get their odds too.
"$PROGRAM" --cars 500,500,500,500 --travel 2 --doors 8 --boarding 1 $(seq 500 100 1600) > out
grep -q 'odds for 500 riders' out
[ "$(grep -c '^ *Any .* 100$' out)" = "$(grep -c 'odds for' out)" ]

code=0
"$PROGRAM" --cars 0 --travel 2 --doors 8 --boarding 1 10 2> err || code=$?
[ "$code" = 2 ]
grep -q -- '--cars must be' err

# Output that's lost isn't passed off as a success.
if [ -w /dev/full ]; then
  code=0
  "$PROGRAM" --cars 4 --travel 2 --doors 8 --boarding 1 10 > /dev/full 2> err || code=$?
  [ "$code" = 1 ]
  grep -q 'the output is incomplete' err
fi
