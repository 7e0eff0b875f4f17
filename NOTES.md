# Notes

## Rules that must always hold
1. Every frame of every film is accepted exactly once, from output that its worker really sent, and
   an accepted frame is never handed out again.
2. Once an attempt has lost or been abandoned, nothing more of its output is ever accepted, however
   late it arrives, held saves included. The saves that were accepted before then stay so.
3. A range is only split at an allowed cut that its worker hadn't reached when it agreed to it.
4. A backup only starts if it's predicted to finish before every attempt that it races.
5. Races never waste more than the budget, even if a loser works on unheard.
6. The job finishes as long as one worker keeps answering, even a drained or unmeasured one.
7. A worker is given no split or backup before it's measured, or from the instant of its drain. Nor
   is a drained one given a queued piece or a retry, unless every worker is drained or silent for good.
8. A drain never stops an attempt or throws its work away.
9. A worker with a steady speed is judged at that speed:
   - to within 1% of full speed, once it has been idle and answering at that speed for twenty report
     periods, whatever happened to it before;
   - from its first measurement, apart from rounding, if it's simulated and its speed has never
     changed. This part doesn't cover a worker that reports late after a mute that's too short to be
     a silence. That report counts as slowness, even as a first measurement.
10. The list of troubles says what really happens to each worker, so no two of a worker's troubles
    overlap, apart from rounding.

## Other rules

### Handing out work
- Queued pieces go to the fastest idle workers: retries first, and then the largest. Help starts once
  none is left, with the range that's predicted to finish last. A healthy worker's range may be
  split too.
- Help has to gain more than both `--setup` and `--report-every`.
- A split's helper is kept idle until the owner answers, finishes or goes silent.
- A range that's being raced isn't split, but it may get another backup.

### Estimates and predictions
- A prediction allows for the messages that have to pass before a helper starts: one for a backup, and
  three for a split. Each is taken to last as long as the latest report did.
- An unmeasured worker's own range is predicted at full speed, and can be split, raced or left alone.
- An idle worker is timed from its last report of any kind, so its very first measures nothing.
  Neither a silence nor waiting at a promised cut measures a worker or changes its estimate. A freeze
  that's too short to be a silence counts as slowness, idle or not.

### Silences and troubles
- A worker is silent after three report periods with no word. A silence is predicted to last as long
  again. A racer that's silent for `--give-up-after` loses.
- If a worker whose attempt was abandoned comes back, that range's later attempts are allowed twice
  its silence in place of `--give-up-after`, even once saves have shortened the range. So silences
  that keep coming can't restart it for ever.
- Which silences are for good is known from the troubles. That only decides exit code 1, and whether
  queued work goes to drained workers.
- Of a worker's troubles that start together, the last one given takes effect, and the others are
  listed as 0.000s. Random ones are given after the file's. The job's end shortens none.

### Saves
- A film's end isn't a save point. Saves don't change the plan, a worker's share or the budget's size.
- At a cut that it has promised, a worker saves only if the split is withdrawn. One that has begun a
  save has reached that cut, so it can only promise a later one.
- A save is also a report of its worker's progress, as that is when the save is sent.
- Overtaking goes by when saves arrive. Reports that arrive together in a simulation are heard in the
  order of the workers' numbers, which settles a tie.

### The report
- Costs count work at a healthy worker's speed, and not waiting, so a withdrawn split costs 0.000s.
- A `<=` cost includes a setup, even if a save has covered it.
- Each loser's work is printed as the cost of one backup: its own, or if it was the oldest attempt
  still in the race, the next oldest's. So the backups' costs add up to the waste. An abandoned
  backup's work is its retry's cost.
- A backup that overtakes its rivals has only "won" if it goes on to finish its range.
- A decision's FRAMES is the range as it stood then, or for a late answer to an offer, as it stood
  when the attempt lost or was abandoned.
- "Left alone" is only printed for a worker that's silent or below 70% of full speed, while another
  is free to help, and once for each reason that it got no backup.
- A drain that comes after the job's end still has its row. The run waits neither for a drain, nor
  for a silent worker's FREE to be known.

### Limits
- So that times fit in their numbers, a job has at most ten years of work, counting one save at each
  save point, and names no longer time.
- There are at most 255 workers, since the runtime starts at most 256 threads.
