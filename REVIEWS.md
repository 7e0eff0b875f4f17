# Reviews

## 2027-01-07, after drains (eeb1637)

I found no run that breaks SPEC.md's rules or the numbered ones in NOTES.md, and no panic or hang.
Two runs contradict other things that README.md or NOTES.md said. Below, `/` separates a job's lines.

### Tried
- 60,000 random simulated jobs and 2,000 on threads, mixing drains, saves, troubles, ties and slow
  messages. A separate model checked each report's coverage, cuts, checksums, finishing times, waste,
  saves, FREE, what drained workers were given, and the exit code.
- 20,000 jobs at steady speeds, each with help and without.
- Odd and bad drain lines, a byte order mark, CR LF, Unicode names, a report fed back in as a job, a
  folder as the job, a full disk, signals, a pause of 3s, and 255 threads on one core.
- Jobs of 1us and of ten years, and a million shots, pieces, saves or troubles. The slowest took 25s,
  beside three other runs: 300,000 saves with `-w 255 --pieces 1 --no-splits --budget 0`.
- README.md's mean and worst finishes for the example, and its table of drains. They hold.

### Bugs, worst first
1. **At steady speeds, a split can make a job much later.**
   - Input: `film a / shots 1s 49 51 / slow 2 by 8 at 0s`, with `--simulate -w 2 --pieces 1`.
   - Right: at most the 100.010s that it takes with `--no-splits`, since README.md said that with
     steady speeds "help never makes a job later".
   - Seen: 408.081s. At 0.000s, frames 49-99 go to worker 2, "to finish at 51.010s".
   - Help made 135 of the 20,000 jobs later, by up to 16 times, and four were at the default
     `--pieces`. But the owner asked that a worker be taken as healthy until it's measured, so this
     may be wanted. README.md's sentence is corrected in the next commit. **Owner:** should a split
     wait until its helper has been measured?
2. **Minor: a worker's share can count setups that aren't planned.**
   - Input: `film a / shots 1s 1 1 1 1 1 1 1 93 / freeze 1 at 1ms`, with
     `--simulate -w 2 --setup 10s`. One piece is planned.
   - Right: a retry at about 55s. NOTES.md says that a share, the default `--give-up-after`, is "the
     job's work and planned setups, divided by the workers", which is (100s + 10s) / 2.
   - Seen: a retry at 90.450s. With `--troubles 4` in place of the freeze, a random trouble starts at
     86.130s, and not "within the first share".
   - Rules 8, 10 and 13 pin what such runs print, so the owner may prefer to reword NOTES.md.

### Known gaps that could hurt, for the owner to decide
All are with `--simulate -w 2`.
- **A drained worker can be given new work,** though the ticket says that it goes to the others. This
  is the open question in NOTES.md. With `film a / shots 1s 10 / drain 1 at 0s / freeze 2 at 1s`,
  worker 1 sits drained and idle until 5.981s, and is then given the retry. Its FREE is 15.991s, and
  no line says that its drain was overridden.
- **A silence that ends can cost far more than one that doesn't.** Make that freeze `for 24h`, and
  the job takes 86,411s in place of 16s.
- **FREE can be `unknown` for a worker that's about to answer.** With `--budget 200` and
  `film a / shots 1s 10 / drain 1 at 1s / mute 1 at 2s for 12s`, the run ends 11ms before it would.
- **A range larger than the budget gets no backup,** as the owner has already settled.
  `film a / shots 1s 100 / slow 1 by 1000 at 0s` takes 100,010s beside a healthy idle worker.
