#!/bin/sh
# Whatever keeps idle workers from helping, a simulation with saves may only take 20 times the
# processor time of one in which they can, rounded up to a second. The worst takes about 6 times.
set -e

awk -v films=250 -v shots=1000 -v min_cost=60 -v max_cost=60 -v max_frames=173 \
  -f "$(dirname "$0")/big_job.awk" > calm

# troubled FIRST LAST LINE prints the job, with this line for each of those workers.
troubled() {
  awk -v first="$1" -v last="$2" -v line="$3\n" \
    '{ print } END { for (n = first; n <= last; n++) printf line, n }' calm
}

troubled 251 255 'slow %d by 1000 at 0s' > slow_helpers
troubled 1 250 'slow %d by 2 at 0s' > slow_owners
troubled 1 125 'freeze %d at 1s' > silent_owners

# The second line of `times` is for the shell's children, as in 0m0.30s 0m0.01s.
("$PROGRAM" calm --simulate -w 255 --save-every 1ms --troubles 0 > out; times) > used
limit=$(awk -F '[ms ]+' 'NR == 2 { print int(20 * (60 * ($1 + $3) + $2 + $4)) + 1 }' used)

code=0
for job in calm slow_helpers slow_owners silent_owners; do
  for options in '' '--report-every 1h' '--setup 1m --latency 1m' \
    '--pieces 1 --no-splits --budget 0' '--pieces 1 --no-splits --budget 1000'; do
    (
      ulimit -t "$limit"
      "$PROGRAM" $job --simulate -w 255 --save-every 1ms --troubles 0 $options > out
    ) || { echo "not finished in ${limit}s: $job $options"; code=1; }
  done
done

exit $code
