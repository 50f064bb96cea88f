#!/bin/sh
# Runs each command of the built program, $PROGRAM, on a box far larger than any car's.
set -eu

# Writes a row of gearsets. Each gives 101/30 with its band on, and 1 with its clutch on.
write_box() {
  echo "input s0"
  bands=
  clutches=
  for i in $(seq "$1"); do
    if [ "$i" = "$1" ]; then echo "output s$i"; else echo "shaft s$i"; fi
    echo "shaft r$i"
    echo "carrier s$i carries p$i"
    echo "sun s$((i - 1)) 30 meshes p$i 20"
    echo "ring r$i 71 meshes p$i 20"
    echo "band b$i holds r$i"
    echo "clutch c$i joins r$i s$i"
    bands="$bands b$i"
    clutches="$clutches c$i"
  done
  echo "gear low applies $bands"
  echo "gear top applies $clutches"
}

write_box 20 > twenty.box

# This is 101^20 / 30^20, which no machine word holds.
ratio=12201900399479668244827490915525641902001/348678440100000000000000000000
"$PROGRAM" chart twenty.box > out
grep -q "drive  *$ratio " out

"$PROGRAM" solve twenty.box low > out
grep -q "the load  *-$ratio " out

# The last band holds 71/30 of the 101^19 / 30^19 that reaches its sun.
"$PROGRAM" loads twenty.box > out
test "$(wc -l < out)" -eq 41
grep -q "^b20  *low  *8577573548149073716660909455468520544971/${ratio#*/} " out

# Any of the 20 clutches may be stuck, or any of the 20 planets seized.
"$PROGRAM" diagnose twenty.box --binds low --works top > out
grep -q '^40 single faults' out

# Low slips if it loses any of 20 bands, 40 meshes, 20 planets, 20 ring drums or the 2 end shafts.
"$PROGRAM" diagnose twenty.box --slips low > out
grep -q '^102 single faults' out
test "$(grep -c ' r[0-9]* is sheared' out)" -eq 20

# A box drives only if each gearset has just one of its band and its clutch on.
write_box 6 > six.box
"$PROGRAM" survey six.box > out
test "$(wc -l < out)" -eq 4096
test "$(grep -c ratio out)" -eq 64

# Adds the most freewheels that a box can have, which do the jobs of the first six bands.
add_freewheels() {
  for i in $(seq 6); do echo "freewheel f$i lets r$i overrun case"; done
}

add_freewheels >> twenty.box
echo "gear first applies $(seq -s ' ' -f 'b%g' 7 20)" >> twenty.box
"$PROGRAM" solve twenty.box first > out
grep -q "drive (coasts), ratio $ratio .* and f1 + f2 + f3 + f4 + f5 + f6 holding" out
grep -q "the load  *-$ratio " out

"$PROGRAM" loads twenty.box > out
test "$(grep -c '^f[1-6]  *first ' out)" -eq 6
grep -q '^f2  *first  *7171/900 ' out

# A stuck clutch or a seized planet overruns any of the six freewheels, and the others still coast.
"$PROGRAM" diagnose twenty.box --too-high first --coasts first > out
grep -q '^12 single faults' out

# A backward freewheel lets its ring turn back in first, and stops it turning forward in top.
"$PROGRAM" diagnose twenty.box --slips first --binds top > out
grep -q '^6 single faults' out
test "$(grep -c '^  f[1-6] is fitted backward  *works  *binds  *slips$' out)" -eq 6

# Now a gearset drives with neither on as well, and the box coasts if any gearset does that.
add_freewheels >> six.box
"$PROGRAM" survey six.box > out
test "$(grep -c ratio out)" -eq 729
test "$(grep -c coasts out)" -eq 665
