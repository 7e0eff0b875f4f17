# awk -v percent=BUDGET -f rules.awk JOB REPORT
#
# Checks a report against the rules, taking the cuts and the work from the job file, whose costs
# have to be in milliseconds.

function need(holds, rule) { if (!holds) { print "broken: " rule ": " $0; is_broken = 1 } }
function ms(time) { gsub(/[^0-9]/, "", time); return time + 0 }
function distance(a, b) { return a > b ? a - b : b - a }

FILENAME == ARGV[1] {
  if ($1 == "film") film = $2
  if ($1 == "drain") drains++
  if ($1 == "shots") for (i = 3; i <= NF; i++) {
    is_cut[film, frames[film] + 0] = 1
    work_before[film, frames[film] + 0] = work
    frames[film] += $i
    work += $i * ms($2)
  }
  next
}

# FILM FRAMES WORKER STARTED FINISHED AS
/ (planned|split|backup|retry|saved)$/ {
  split($2, range, "-")
  need(range[1] == covered[$1] + 0, "each range starts where the last one ended")
  need(($1, range[1]) in is_cut, "each range starts at an allowed cut")
  covered[$1] = range[2] + 1
  winner[$1, range[1]] = $3 " " $4 " " $6
  started[$1, range[1]] = ms($4)
  if (ms($5) > last_finish[$3]) last_finish[$3] = ms($5)
  if ($6 == "backup") backups_used++
  if ($6 == "saved") kept += work_before[$1, range[2] + 1] - work_before[$1, range[1]]
  next
}

# AT WORKER FILM FRAMES COST DECISION
$6 == "split" {
  split($4, range, "-")
  need(($3, $8) in is_cut && range[1] < $8 && $8 <= range[2], "a split is at a cut in its range")
  if (/with worker/) need(($3, $8) in winner, "a split starts a range")
}

$6 == "backup" {
  split($4, range, "-")
  is_used = winner[$3, range[1]] == ($9 + 0) " " $1 " backup"
  need(is_used == ($NF == "won"), "a backup's output is used just if it won")
  need(ms($13) < ms($16), "a backup is predicted to be first")
  backups++
  backups_won += ($NF == "won")
  costs += ms($5)
}

$6 == "retry:" {
  split($4, range, "-")
  need(started[$3, range[1]] >= ms($1), "an abandoned attempt's output isn't used")
}

# WORKER DRAINED FREE
NF == 3 && $2 ~ /s$/ {
  if ($3 != "unknown") {
    need(ms($3) >= ms($2) && ms($3) >= last_finish[$1], "a worker is free after its drain and its work")
  }
  drain_rows++
}

# Each printed time may be half a millisecond out.
/^Backups wasted/ {
  waste = ms($(NF - 5))
  need(distance(ms($NF), work * percent / 100) <= 0.5, "the budget is the one that was asked for")
  need(waste <= ms($NF), "the waste is within the budget")
  need(distance(costs, waste) <= (backups + 1) / 2, "the backups' costs add up to the waste")
  has_totals = 1
}

/^Saves cost/ { printed_kept = ms($6) }

END {
  $0 = ""
  for (film in frames) need(covered[film] == frames[film], "the ranges cover " film)
  need(backups_used == backups_won, "each backup that's used has a decision")
  need(printed_kept == kept, "the work that was kept is that of the saved rows")
  need(drain_rows == drains, "each drain has a row")
  need(has_totals, "the report has its totals")
  exit is_broken
}
