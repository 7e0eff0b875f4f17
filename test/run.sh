#!/bin/sh
# Runs the built program, $PROGRAM, on real threads. Who finishes what depends on the machine, so
# this compares what mustn't: the ranges cover the film, and its checksum is an untroubled run's.
set -e

awk 'BEGIN { printf "film a\nshots 1ms"; for (i = 0; i < 200; i++) printf " %d", 5 + i % 11; print "" }' > job
"$PROGRAM" job --simulate --troubles 0 | grep -A1 CHECKSUM > expected

check() {
  "$PROGRAM" "$@" > out
  grep -A1 CHECKSUM out | diff expected -
  awk '/ (planned|split|backup|retry)$/ {
      split($2, range, "-")
      if (range[1] != next_frame + 0) exit 1
      next_frame = range[2] + 1
    }
    END { exit next_frame != 1991 }' out
}

for seed in 1 2 3 4 5; do check job --seed "$seed" --troubles 8 --budget 30; done
check job --workers 255 --troubles 200

# Only one worker is left, and it has to take over the others' ranges.
{ cat job; echo 'freeze 1 at 20ms'; echo 'mute 2 at 30ms'; } > deaths
check deaths --workers 3

code=0
"$PROGRAM" deaths --workers 2 2> err || code=$?
[ "$code" = 1 ]
grep -q 'every worker went silent' err
