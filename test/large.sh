#!/bin/sh
# Runs a board of 100,000 nails through the built program, $PROGRAM.
set -eu

cat > large.nails <<'END'
ring rim 100000 radius 100000 wraps 6
thread red #ff0000
  join rim[n] to rim[2n]
thread blue #0000ff
  join rim[n] to rim[n + 20000]
END
"$PROGRAM" large.nails --svg large.svg > out

# Red has a loose end at every nail, and blue is 20,000 pentagons. Each needs just one winding.
awk '$1 == "red" || $1 == "blue" { print $1, $4, $6, $7 }' out > totals
printf 'red 99999 49999 2\nblue 100000 19999 2\n' | diff - totals
test "$(grep -c '<line' large.svg)" = $((99999 + 49999 + 100000 + 19999))

# Each 25 nails hold two chords, and a loop between their ends. Two hops make that one winding.
cat > needless.nails <<'END'
ring rim 100000 radius 100000
thread red #ff0000
  join rim[n] to rim[n + 5] for 0..99999 by 25
  join rim[n + 7] to rim[n + 19] for 0..99999 by 25
  join rim[n + 6] to rim[n + 12] for 0..99999 by 25
  join rim[n + 12] to rim[n + 14] for 0..99999 by 25
  join rim[n + 14] to rim[n + 6] for 0..99999 by 25
END
"$PROGRAM" needless.nails > out
test "$(awk '$1 == "red" { print $6, $7 }' out)" = '8000 8000'

# Each ten nails hold a loop and a chord of each color. The way into each loop is blocked by the knot
# of the next, so the 20,000 runs open one at a time. A pass over the board for each takes minutes.
cat > chain.nails <<'END'
line r 100010 from 0,0 to 200000,0 wraps 2
line far 100000 from 0,100 to 200000,100 wraps 0
hops 2
thread red #ff0000
  join r[n + 1] to r[n + 5] for 0..99999 by 10
  join r[n + 5] to far[n] for 0..99999 by 10
  join far[n] to r[n + 1] for 0..99999 by 10
  join r[n + 7] to far[n + 1] for 0..99999 by 10
thread blue #0000ff
  join r[n + 6] to r[n + 10] for 0..99999 by 10
  join r[n + 10] to far[n + 2] for 0..99999 by 10
  join far[n + 2] to r[n + 6] for 0..99999 by 10
  join r[n + 12] to far[n + 3] for 0..99999 by 10
END
timeout 60 "$PROGRAM" chain.nails > out
awk '$1 == "red" || $1 == "blue" { print $1, $6, $7 }' out > totals
printf 'red 20000 20000\nblue 20000 20000\n' | diff - totals

# 1,000,003 equal chords, whose rounding errors would add up to 3 cm too little. With its wraps and
# knots, this takes 1,902,127,234.019 m.
cat > long.nails <<'END'
ring rim 1000003 radius 1000000
thread red #ff0000
  join rim[n] to rim[n + 400003]
END
"$PROGRAM" long.nails > out
grep -qx 'red, winding 1 of 1: cut 1902127234.02 m' out

# The first column is as wide as the last count.
grep -q '^      1:   rim.0  ' out
tail -n 1 out | grep -q '^1000001:   rim'

# That loop can start anywhere, for the same length.
echo 'start rim[777777]' >> long.nails
"$PROGRAM" long.nails > out
grep -qx 'red, winding 1 of 1: cut 1902127234.02 m' out
grep -q '^      1:   rim.777777 ' out
tail -n 1 out | grep -q ' rim.777777$'

# Red hops past 300 full nails, which are where 300 loops would start. Each loop also has a nail where
# it can.
for offset in 6 12; do
  awk -v offset=$offset 'BEGIN {
    print "line r 7500 from 0,0 to 20000,0\nthread red #ff0000"
    print "join r[n] to r[n + 5] for 0..7499 by 25\njoin r[n + 7] to r[n + 19] for 0..7499 by 25"
    for (n = 0; n < 7500; n += 25) {
      printf "nail r[%d] wraps 2\nthread c%d #0000ff\nstart r[%d]\n", n + 6, n, n + offset
      printf "join r[%d] to r[n] for %d..%d by 2\n", n + 6, n + 10, n + 12
      printf "join r[%d] to r[%d]\n", n + 10, n + 12
    }
  }' > starts.nails
  timeout 60 "$PROGRAM" starts.nails > "out-$offset"
done
test "$(grep -c '^Note:' out-6)" = 300
test "$(grep -c '^Note:' out-12)" = 0

# Each of 1,000 loops is tied on one of two nails that red would hop past, and starts on one of the
# next two. So a knot can only leave if the one before it takes its place, and the first can only
# leave if r.2 has no room for red.
for limit in 0 1; do
  awk -v limit=$limit 'BEGIN {
    print "line r 5005 from 0,0 to 9000,0 wraps 0\nline far 5005 from 0,100 to 9000,100 wraps 0"
    for (n = 4995; n >= 0; n -= 5) {
      printf "thread c%d #0000ff\nstart r[%d]\n", n, n + 7
      printf "join r[%d] to r[%d]\njoin far[9] to r[n] for %d..%d by 6\n", n + 1, n + 7, n + 1, n + 7
      printf "nail r[%d] wraps 2\nnail r[%d] wraps 2\n", n + 1, n + 7
      printf "nail r[%d] wraps 1\nnail r[%d] wraps 1\n", n, n + 3
    }
    print "thread red #ff0000\nnail r[2] wraps " limit
    print "join r[n] to far[n] for 0..4999 by 5\njoin r[n] to far[n] for 3..4999 by 5"
  }' > starts.nails
  timeout 60 "$PROGRAM" starts.nails > "out-$limit"
done
test "$(grep -c '^Note:' out-0)" = 0
test "$(grep -c '^Note:' out-1)" = 1000

# The longest range that's allowed gives n ten million values.
cat > range.nails <<'END'
ring rim 4 radius 101
thread red #cc2233
  join rim[n] to rim[n + 2] for 0..19999999 by 2
END
"$PROGRAM" range.nails > out
grep -qx 'red    0.42 m       1  9999999     0      2            0' out

# The largest template is 100 sheets. These are an exact fit, and have 147,000 nails to number.
awk 'BEGIN {
  for (i = 0; i < 350; i++) printf "line row%d 420 from 0,%.3f to 2570,%.3f\n", i, i * 3800 / 349, i * 3800 / 349
  print "thread red #ff0000\njoin row0[n] to row349[n]\nhops 0"
}' > full.nails
timeout 60 "$PROGRAM" full.nails --template sheets --paper a3 > out
grep -qx 'Nails: 840 to drive and 146160 spare, within 2570 by 3800 mm' out
test "$(ls sheets | wc -l)" = 100
test "$(grep -c '<path' sheets/sheet-1.svg)" = 44
grep -q '>row349\.' sheets/sheet-100.svg
