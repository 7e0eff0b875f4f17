# Notes

## Open questions about the spec
- Is a short mute a change of speed, for rule 15? If a worker finishes its range during a mute that's
  too short to be a silence, its late report counts as slowness, as it always has. That can now be its
  first measurement: 11ms of work that's reported after 101ms sets its estimate to 0.11, until its
  idle timings mend it. For now it counts, since the rule for first measurements keeps what counts as
  it was. The other choice is to leave such a report out, which would change what other runs print.

## Rules that must always hold
1. Every frame of every film is accepted exactly once, from output that its worker really sent, and
   an accepted frame is never handed out again.
2. Once an attempt has lost or been abandoned, nothing more of its output is ever accepted, however
   late it arrives, held saves included. The saves that were accepted before then stay so.
3. A range is only split at an allowed cut that its worker hadn't reached when it agreed to it.
4. A backup only starts if it's predicted to finish before every attempt that it races.
5. Races never waste more than the budget, even if a loser works on unheard.
6. The job finishes as long as one worker keeps answering, even a drained or unmeasured one.
7. An idle worker that has answered at one steady speed for twenty report periods is judged at that
   speed, to within 1% of full speed, whatever happened to it before.
8. After a worker's first measurement, its idle timings change nothing that a simulated run with no
   troubles prints.
9. The list of troubles says what really happens to each worker, so no two of a worker's troubles
   overlap, apart from rounding.
10. Without `--save-every`, saving changes nothing that a simulated run prints.
11. From the instant of its drain, a worker is given no split or backup. Nor is it given a queued
    piece or a retry, unless every worker is drained or silent for good.
12. A drain never stops an attempt or throws its work away.
13. Without a `drain` line, draining changes nothing that a simulated run prints.
14. No split or backup goes to a worker that hasn't been measured.
15. From its first measurement, a simulated worker whose speed has never changed is judged at that
    speed, apart from rounding.

## Other rules
- Queued pieces go to the fastest idle workers: retries first, and then the largest. Help starts once
  none is left, with the range that's predicted to finish last. A healthy worker's range may be
  split too.
- Help has to gain more than both `--setup` and `--report-every`.
- A prediction allows for the messages that have to pass before a helper starts: one for a backup, and
  three for a split. Each is taken to last as long as the latest report did.
- A split's helper is kept idle until the owner answers, finishes or goes silent.
- A range that's being raced isn't split, but it may get another backup.
- A retry needs no prediction, and isn't charged to the budget. The attempt that was given up never
  wins, since racing it would be a backup that nobody predicted or paid for.
- The budget is a hard limit, so a backup reserves its worst case: a setup, and the frames and saves
  of its range as it now stands. A `<=` cost is the same sum, even if a save has covered the setup.
- Waste is the work of the attempts that lose races, at a healthy worker's speed: what each did since
  its last accepted save, or all of it, setup included, if it has none. A split's extra setup isn't
  waste, and an abandoned backup's work is its retry's cost.
- Costs count work and not waiting, so a withdrawn split costs 0.000s.
- Each loser's work is printed as the cost of one backup: its own, or if it was the oldest attempt
  still in the race, the next oldest's. So the backups' costs add up to the waste.
- A film's save points are fixed, wherever its ranges start, and its end isn't one. Saves don't change
  the plan, a worker's share or the budget's size.
- At a cut that it has promised, a worker saves only if the split is withdrawn. One that has begun a
  save has reached that cut, so it can only promise a later one.
- A save is also a report of its worker's progress, as that is when the save is sent.
- A save is accepted on arrival if its sender has no rival, and otherwise once it has none left. An
  older rival whose save of that point hasn't arrived loses at once. Reports that arrive together in
  a simulation are heard in the order of the workers' numbers, which settles a tie.
- A backup that overtakes its rivals has only "won" if it goes on to finish its range.
- A decision's FRAMES is the range as it stood then, or for a late answer to an offer, as it stood
  when the attempt lost or was abandoned.
- A worker is silent after three report periods with no word. A silence is predicted to last as long
  again. A racer that's silent for `--give-up-after` loses.
- If a worker whose attempt was abandoned comes back, that range's later attempts are allowed twice
  its silence in place of `--give-up-after`, even once saves have shortened the range. So silences
  that keep coming can't restart it for ever.
- An unmeasured worker's own range is predicted at full speed, and can be split, raced or left alone.
- An idle worker is timed from its last report of any kind, so its very first measures nothing.
  Neither a silence nor waiting at a promised cut measures a worker or changes its estimate. A freeze
  that's too short to be a silence counts as slowness, idle or not.
- "Left alone" is only printed for a worker that's silent or below 70% of full speed, while another
  is free to help, and once for each reason that it got no backup.
- A worker has one trouble at a time: a later one ends the one before, even one that's "for good".
  Of those that start together, the last one given takes effect, and the others are listed as 0.000s.
  The job's end shortens none. Random ones are given after the file's, start within the first share,
  and always pass.
- Queued work waits for an undrained worker whose silence will end, however long that takes. Which
  silences are for good is known from the troubles, as it is for exit code 1, and decides nothing else.
- A drain goes by when an order is sent, so one that was sent just before it is still carried out.
- A drain that comes after the job's end still has its row. The run waits neither for a drain, nor
  for a silent worker's FREE to be known.
- So that times fit in their numbers, a job has at most ten years of work, counting one save at each
  save point, and names no longer time. There are at most 255 workers, since the runtime starts at
  most 256 threads.
- Workers are numbered from 1, and each film's frames from 0. A printed range includes both ends.
