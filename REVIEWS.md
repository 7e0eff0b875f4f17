# Reviews

## 2027-01-07, after drains (eeb1637)

I found no run that breaks SPEC.md's rules or the numbered ones in NOTES.md, and no panic or hang.
Two runs contradict other things that README.md or NOTES.md said. Below, `/` separates a job's lines.

### Tried
- 60,000 random simulated jobs and 2,000 on threads, mixing drains, saves, troubles, ties and slow
  messages. A separate model checked each report's coverage, cuts, checksums, finishing times, waste,
  saves, FREE, what drained workers were given, and the exit code.
- 20,000 jobs at steady speeds, each with help and without.
- Odd and bad drain lines, a byte order mark, CR LF, Unicode names, a report fed back in as a job, a
  folder as the job, a full disk, signals, a pause of 3s, and 255 threads on one core.
- Jobs of 1us and of ten years, and a million shots, pieces, saves or troubles. The slowest took 25s,
  beside three other runs: 300,000 saves with `-w 255 --pieces 1 --no-splits --budget 0`.
- README.md's mean and worst finishes for the example, and its table of drains. They hold.

### Bugs, worst first
1. **At steady speeds, a split can make a job much later.**
   - Input: `film a / shots 1s 49 51 / slow 2 by 8 at 0s`, with `--simulate -w 2 --pieces 1`.
   - Right: at most the 100.010s that it takes with `--no-splits`, since README.md said that with
     steady speeds "help never makes a job later".
   - Seen: 408.081s. At 0.000s, frames 49-99 go to worker 2, "to finish at 51.010s".
   - Help made 135 of the 20,000 jobs later, by up to 16 times, and four were at the default
     `--pieces`. But the owner asked that a worker be taken as healthy until it's measured, so this
     may be wanted. README.md's sentence is corrected in the next commit. **Owner:** should a split
     wait until its helper has been measured?
2. **Minor: a worker's share can count setups that aren't planned.**
   - Input: `film a / shots 1s 1 1 1 1 1 1 1 93 / freeze 1 at 1ms`, with
     `--simulate -w 2 --setup 10s`. One piece is planned.
   - Right: a retry at about 55s. NOTES.md says that a share, the default `--give-up-after`, is "the
     job's work and planned setups, divided by the workers", which is (100s + 10s) / 2.
   - Seen: a retry at 90.450s. With `--troubles 4` in place of the freeze, a random trouble starts at
     86.130s, and not "within the first share".
   - Rules 8, 10 and 13 pin what such runs print, so the owner may prefer to reword NOTES.md.

### Known gaps that could hurt, for the owner to decide
All are with `--simulate -w 2`.
- **A drained worker can be given new work,** though the ticket says that it goes to the others. This
  is the open question in NOTES.md. With `film a / shots 1s 10 / drain 1 at 0s / freeze 2 at 1s`,
  worker 1 sits drained and idle until 5.981s, and is then given the retry. Its FREE is 15.991s, and
  no line says that its drain was overridden.
- **A silence that ends can cost far more than one that doesn't.** Make that freeze `for 24h`, and
  the job takes 86,411s in place of 16s.
- **FREE can be `unknown` for a worker that's about to answer.** With `--budget 200` and
  `film a / shots 1s 10 / drain 1 at 1s / mute 1 at 2s for 12s`, the run ends 11ms before it would.
- **A range larger than the budget gets no backup,** as the owner has already settled.
  `film a / shots 1s 100 / slow 1 by 1000 at 0s` takes 100,010s beside a healthy idle worker.

## 2027-01-07, a second look (ce5a3d1)

I again found no run that breaks SPEC.md's rules or the numbered ones in NOTES.md, and no panic. One
simulation takes minutes where seconds would do, and two runs contradict README.md.

### Tried
- 12,000 random troubled jobs, each with help and without, looking for endless offers, retries or
  backups, and for help that hurts. 10,000 more at steady speeds, with a film for every worker.
- 6,000 jobs rewritten in ways that should change nothing: troubles and drains moved among the films,
  one shot to a line, a drain after the end, and saving with no save point. The reports were the same.
  In those, "left alone" only named troubled workers, and no help came before the tail. "Over the
  budget" was true where I could work it out, in runs with no saves or backups.
- A million shots with saves, beside an idle worker that can't help, and with long report periods.
- Threads against the simulation, with a million shots, pieces or troubles, and few file descriptors.
- Odd spellings of times, numbers and options, `#` and odd spaces in names, and closed input and output.

### Bugs, worst first
1. **With saves, one slow worker can take a simulation from 4 seconds to 4 minutes.**
   - Input: this job of 250 films and a million shots, with `--simulate -w 255 --save-every 1ms`.

         awk 'BEGIN { for (f = 0; f < 250; f++) { printf "film f%d\nshots 60ms", f
           for (s = 0; s < 4000; s++) printf " %d", 24 + (f * 31 + s * 17) % 150; print "" }
           print "slow 255 by 1000 at 0s" }' > job

   - Right: seconds. README.md gives 14s for a million saves on 255 workers, and only warns of minutes
     for billions of reports. This run has about a million. With `--troubles 0` in place of the
     `slow` line it takes 4s, and simulates almost the same time (23,270s against 23,274s).
   - Seen: 239s on an idle machine, and 38s with `--save-every 1m`. With no saves it takes 0.7s.
   - Without the `slow` line, adding `--pieces 1 --no-splits` took 272s, beside two other runs.
   - README.md's advice for slow simulations, a longer `--report-every`, can make one with saves slower.
     test/large.sh's job with `--save-every 1ms` takes 16s, and 59s with `--report-every 1h`.
2. **At steady speeds, help can make a job much later even if every worker starts on a piece.**
   - Input: `film a / shots 1s 49 51 / film b / shots 1ms 1 / slow 2 by 8 at 0s`, with
     `--simulate -w 2 --pieces 1`.
   - Right: at most the 100.010s that it takes with `--no-splits`. README.md, as corrected after the
     last review, says that with "a piece for every worker to start on", help doesn't make a job later.
   - Seen: 408.169s. Worker 2 takes 0.088s over film b's 0.011s of work, and is then given frames
     49-99, "to finish at 66.145s".
   - It's rare: 1 of the 10,000 steady jobs was later, by 46%. But it bears on the question in the last
     review's first bug, since this helper had been measured, if only briefly.
3. **Minor: `--help > /dev/full` exits with 101.** README.md gives 3 for output that can't be written.

### Known gaps that could hurt, for the owner to decide
- **A split for a tiny gain can move a range to where no backup can reach it.** With
  `film a / shots 1s 1 99 / slow 2 by 100 at 2s` and `--simulate -w 2`, 99 frames leave healthy
  worker 1 to gain 1s. They're over the budget, so the job takes 9,703s, against 100s with
  `--no-splits`. The rules allow each step. Should a split have to gain some part of what it moves?
- **On threads, pieces of under about 1ms make healthy workers look slow.** One film of 40,000 shots
  of 30 frames at 1us, with `--pieces 1000000 --setup 0s --troubles 0`, takes 5.550s against 1.150s
  simulated, and five of the eight workers are "left alone" as laggards.
- **Many threads need many file descriptors,** which README.md doesn't say. Under `ulimit -n 256`, the
  example with `-w 128` exits with 102: "the event loop's file descriptor couldn't be created". With
  1,024, all 255 workers run.
