#!/bin/sh
# Simulates a million saves beside idle workers that can't help. Each run takes about 5s to 20s,
# depending on the machine, and is killed after a minute of processor time. The checksums pin the
# reports.
set -e
ulimit -t 60

awk -v films=250 -v shots=4000 -v min_cost=60 -v max_cost=60 -v max_frames=173 \
  -f "$(dirname "$0")/big_job.awk" > job
{ cat job; echo 'slow 255 by 1000 at 0s'; } > slow

# check CHECKSUM JOB [OPTIONS]
check() {
  expected=$1
  shift
  "$PROGRAM" "$@" --simulate -w 255 --save-every 1ms > out || { echo "not finished: $*"; exit 1; }
  [ "$(cksum < out)" = "$expected" ] || { echo "another report: $*"; exit 1; }
}

check '2797660571 113455' slow --troubles 0
check '1228889334 69011' job --troubles 0 --report-every 1h
check '801032081 66283' job --pieces 1 --no-splits
