#!/bin/sh
# examples/mean_finish.sh JOB [OPTIONS]
#
# Simulates a job with seeds 0 to 299, for the figures in README.md. Run `stet build` first.

seed=0
while [ "$seed" -lt 300 ]; do
  "$(dirname "$0")/../tmp/main" "$@" --simulate --seed "$seed" || exit
  seed=$((seed + 1))
done | awk '
  /^Finished .* of work on / { runs++; finishes += $9; if ($9 + 0 > worst) worst = $9 + 0 }
  /^Backups wasted / { waste += $(NF - 5) }

  END {
    if (runs < 300) exit 1
    printf "mean finish %.2fs, worst finish %.2fs, ", finishes / runs, worst
    printf "mean waste %.2fs\n", waste / runs
  }'
