#!/bin/sh
# Simulates 2,000 feature films, with a million shots and some 300 million frames, on the most
# workers. Rescue has to give the same films as leaving the laggards alone, and give them sooner.
# So does saving at every cut, which makes a million saves. Draining the workers one by one
# gives the same films too.
set -e

awk -v films=2000 -v shots=500 -v min_cost=20 -v max_cost=79 -v max_frames=573 \
  -f "$(dirname "$0")/big_job.awk" > job

"$PROGRAM" job --simulate --workers 255 > rescued
"$PROGRAM" job --simulate --workers 255 --no-splits --budget 0 > alone
"$PROGRAM" job --simulate --workers 255 --save-every 1ms --save-cost 10ms > saving
awk '{ print } END { for (n = 1; n <= 255; n++) print "drain", n, "at", n * 10 "m" }' job > drains
"$PROGRAM" drains --simulate --workers 255 > draining

for run in rescued saving; do awk -v percent=10 -f "$(dirname "$0")/rules.awk" job "$run"; done
awk -v percent=10 -f "$(dirname "$0")/rules.awk" drains draining

for run in rescued alone saving draining; do grep -A2000 CHECKSUM "$run" > "$run.films"; done
cmp rescued.films alone.films
cmp saving.films alone.films
cmp draining.films alone.films

finish() { sed -n 's/^Finished .* in \([0-9]*\)\..*/\1/p' "$1"; }
[ "$(finish rescued)" -lt "$(finish alone)" ]
[ "$(finish saving)" -lt "$(finish alone)" ]
