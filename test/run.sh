#!/bin/sh
# Runs the built program, $PROGRAM, on real threads. Who finishes what depends on the machine, so
# this checks what mustn't: each report keeps the rules, and its checksum is an untroubled run's.
set -e

rules="$(dirname "$0")/rules.awk"

# check JOB BUDGET [OPTIONS] leaves the report in JOB.out.
check() {
  job=$1 budget=$2
  shift 2
  "$PROGRAM" "$job" --budget "$budget" "$@" > "$job.out"
  awk -v percent="$budget" -f "$rules" "$job" "$job.out" || { cat "$job.out"; exit 1; }

  grep -e '^film' -e '^shots' "$job" | "$PROGRAM" - --simulate --troubles 0 > "$job.calm"
  sed -n '/CHECKSUM/,/^$/p' "$job.calm" > "$job.films"
  sed -n '/CHECKSUM/,/^$/p' "$job.out" | diff "$job.films" -
}

printed() { grep -Eq "$2" "$1.out" || { echo "expected $2 in:"; cat "$1.out"; exit 1; }; }

awk 'BEGIN { printf "film a\nshots 1ms"; for (i = 0; i < 200; i++) printf " %d", 5 + i % 11; print "" }' > film

for seed in 1 2 3 4 5; do check film 30 --seed "$seed" --troubles 8; done
check film 10 --workers 255 --troubles 200

# A slow worker has half the film, so its range is split.
{ cat film; echo 'slow 1 by 20 at 0s'; } > slow
check slow 0 --workers 2 --pieces 1 --report-every 200ms
printed slow 'split at .* with worker'

# Four ranges need a backup, and the budget only has room for two.
for n in 1 2 3 4; do printf 'film f%s\nshots 1ms 500\nmute %s at 100ms\n' $n $n; done > tight
check tight 60 --workers 8 --report-every 50ms --give-up-after 1s

# Worker 1 is given up while it works on unheard. It's back with all of the film before worker 2 has
# finished, as its cost of 2.010s shows, and yet its output isn't used. Each of these events is over
# half a second from the next, so that a busy machine doesn't reorder them.
printf 'film a\nshots 1ms 2000\nmute 1 at 500ms for 2200ms\n' > late
check late 0 --workers 2 --report-every 200ms --give-up-after 1s
printed late '^a +0-1999 +2 .* retry$'
printed late ' 2\.010s  retry'
check late 110 --workers 2 --report-every 200ms --give-up-after 1500ms
printed late '^a +0-1999 +2 .* backup$'
printed late ' 2\.010s  backup on worker 2'

# The same troubles, with saves.
for seed in 1 2 3; do check film 30 --seed "$seed" --troubles 8 --save-every 20ms --save-cost 1ms; done

# Worker 1 saves the first shot of its film, and freezes half a second into the other.
{ printf 'film %s\nshots 1ms 200 1000\n' a b; echo 'freeze 1 at 700ms'; } > saving
check saving 0 --workers 2 --pieces 1 --report-every 200ms --give-up-after 1s --save-every 200ms
printed saving '^[ab] +0-199 +1 .* saved$'
printed saving '^[ab] +200-1199 +2 .* retry$'
printed saving '^Saves cost 0.000s, and kept 0.200s of work'

# Worker 1 is drained halfway through its first film, so worker 2 does the other three.
{ printf 'film %s\nshots 1ms 1000\n' a b; printf 'film %s\nshots 1ms 100\n' c d; } > drained
echo 'drain 1 at 500ms' >> drained
check drained 0 --workers 2 --troubles 0 --report-every 200ms
printed drained '^[ab] +0-999 +1 .* planned$'
for film in c d; do printed drained "^$film +0-99 +2 .* planned\$"; done
printed drained '^ +1 +0\.500s +[0-9.]+s$'

# The only worker that keeps answering is drained, and it has to finish the job all the same.
{ cat film; echo 'drain 1 at 0s'; echo 'freeze 2 at 500ms'; } > needed
check needed 10 --workers 2

# Only one worker is left, and it has to take over the others' ranges.
{ cat film; echo 'freeze 1 at 20ms'; echo 'mute 2 at 30ms'; } > deaths
check deaths 10 --workers 3

code=0
"$PROGRAM" deaths --workers 2 2> err || code=$?
[ "$code" = 1 ]
grep -q 'every worker went silent' err

for words in --help -h 'film --simulate'; do
  code=0
  "$PROGRAM" $words > /dev/full 2> err || code=$?
  [ "$code" = 3 ] || { echo "$words exits with $code on a full disk"; exit 1; }
done
