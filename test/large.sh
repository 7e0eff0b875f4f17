#!/bin/sh
# Simulates 2,000 feature films, with a million shots and some 300 million frames, on the most
# workers. Rescue has to give the same films as leaving the laggards alone, and give them sooner.
# So does saving at every cut, which makes a million saves.
set -e

awk 'BEGIN {
  for (film = 0; film < 2000; film++) {
    printf "film f%d\nshots %dms", film, 20 + film % 60
    for (shot = 0; shot < 500; shot++) printf " %d", 24 + (film * 31 + shot * 17) % 550
    print ""
  }
}' > job

"$PROGRAM" job --simulate --workers 255 > rescued
"$PROGRAM" job --simulate --workers 255 --no-splits --budget 0 > alone
"$PROGRAM" job --simulate --workers 255 --save-every 1ms --save-cost 10ms > saving

for run in rescued saving; do awk -v percent=10 -f "$(dirname "$0")/rules.awk" job "$run"; done

for run in rescued alone saving; do grep -A2000 CHECKSUM "$run" > "$run.films"; done
cmp rescued.films alone.films
cmp saving.films alone.films

finish() { sed -n 's/^Finished .* in \([0-9]*\)\..*/\1/p' "$1"; }
[ "$(finish rescued)" -lt "$(finish alone)" ]
[ "$(finish saving)" -lt "$(finish alone)" ]
