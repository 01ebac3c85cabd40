#!/bin/sh
# Runs the built program, $PROGRAM, in an empty folder, for what a simulated machine can't show:
# - a real scarf, with its picture on a real disk
# - the largest scarves and setts: singly, in pairs, moved, short of yarn and with a stray word
# - that a refused picture leaves no file, that lost output is a failure, and that --help works
set -eu

# Adds up the Wind column of the plan in the file named.
wound() {
  awk '/^Warp:/ { on = 1; getline; next } /^$/ { on = 0 } on { n += $2 } END { print n }' "$1"
}

# Runs the program with the arguments after the first, which is the exit code that it must give.
# Its messages go to the file `errors`.
exits_with() {
  expected=$1
  shift
  code=0
  "$PROGRAM" "$@" 2> errors || code=$?
  test "$code" -eq "$expected"
}

"$PROGRAM" R/72 B8 K12 Y2 K4 W4 K4 G16 R8 K4 R4 W/2 --width 8 --length 60 --epi 20 \
  --stock R=500 --stock G=200 --out scarf.ppm > plan
test "$(wound plan)" -eq 160
test "$(head -n 2 scarf.ppm | tr '\n' ' ')" = 'P6 640 4800 '
test "$(wc -c < scarf.ppm)" -eq $((16 + 640 * 4800 * 3))

# The most threads each way, and a stripe for every thread. The shortage makes it search twice.
exits_with 1 K1 R1 --threads 100000 --length 100 --epi 1000 --stock K=1 > plan
test "$(wound plan)" -eq 100000
grep -q 'short by' plan

# The most stripes that can fit, with counts of every size.
awk 'BEGIN { for (i = 0; i < 50000; i++) print (i % 2 ? "K" : "R") (i * 7919 % 100000 + 1) }' > sett
"$PROGRAM" $(cat sett) --threads 100000 --thinnest 1 > plan
test "$(wound plan)" -eq 100000

# Half as many, which leaves the most lengths of weft to judge. This one ends poorly.
"$PROGRAM" $(head -n 25000 sett) --threads 100000 --thinnest 1 --length 99.99 --epi 1000 > plan
grep -q 'It would end well at 99976 or 99994 picks' plan

# The same in pairs, where half as many stripes fit.
"$PROGRAM" $(head -n 25000 sett) --threads 100000 --length 100 --epi 1000 --pairs > plan
test "$(wound plan)" -eq 100000
grep -q 'Each edge has a single thread left over' plan
"$PROGRAM" $(head -n 12500 sett) --threads 100000 --length 99.99 --epi 1000 --pairs > plan
grep -q 'It would end well at 99954 or 99998 picks' plan

# The two wefts that end poorly can be moved.
"$PROGRAM" $(head -n 25000 sett) --threads 100000 --thinnest 1 --length 99.99 --epi 1000 \
  --end-well > plan
grep -q '^Weft: 99994 picks' plan
"$PROGRAM" $(head -n 12500 sett) --threads 100000 --length 99.99 --epi 1000 --pairs \
  --end-well > plan
grep -q '^Weft: 99998 picks' plan

# With no yarn to spare, the first takes its other length. With a yard less, it has another layout.
long="$(head -n 25000 sett) --threads 100000 --thinnest 1 --length 99.99 --epi 1000 --end-well"
"$PROGRAM" $long --stock K=338829 > plan
grep -q '^Weft: 99976 picks' plan
grep -qx 'At 99994 picks, K would be short by 12 yards.' plan
"$PROGRAM" $long --stock K=338828 > plan
grep -qx 'With the best-looking layout and 99990 picks, K would be short by 1 yard.' plan

# A stray word is found after the longest sett.
exits_with 2 $(cat sett) --threads 100000 --thinnest 1 G100 > plan
test ! -s plan
grep -q 'G100 stands apart' errors

# A picture that's refused leaves nothing behind, not even a hidden file, and spares the old one.
mkdir pictures
echo 'as it was' > pictures/old.ppm
for name in old new; do
  exits_with 2 K4 R6 --threads 100000 --zoom 32 --out "pictures/$name.ppm" > plan
  test ! -s plan
  grep -q 'too large to draw at any zoom' errors
done
test "$(ls -A pictures)" = old.ppm
test "$(cat pictures/old.ppm)" = 'as it was'

# A plan that can't be printed isn't a success.
if [ -w /dev/full ]; then
  exits_with 3 K4 R6 --threads 30 > /dev/full
fi

"$PROGRAM" --help | grep -q usage
