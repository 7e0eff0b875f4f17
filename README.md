# rescue

When several workers share the job of converting some films, it isn't done until the slowest of them
is. `rescue` lets you try out ways of helping a worker that lags. It converts made-up films on
workers that sometimes slow down or go silent, and estimates from their reports when each will
finish. When one has nothing to do, it can take over part of a laggard's work, or race it for all of
that work. At the end, `rescue` prints who finished which frames, and what each decision cost.

## A first run

The file examples/small.job has two films. `intro` is one shot of 40 frames, and `harbor` is two
shots of 20. A frame takes a healthy worker 10ms, but worker 2 takes ten times as long.

    film intro
      shots 10ms 40
    film harbor
      shots 10ms 20 20
    slow 2 by 10 at 0s

Build the program, and simulate that job on two workers:

    stet build
    tmp/main examples/small.job --simulate -w 2 --pieces 1 --budget 30

It prints this report:

        AT  WORKER   FOR  TROUBLE
    0.000s       2  good  slows down 10 times

    FILM    FRAMES  WORKER  STARTED  FINISHED  AS
    intro     0-39       1   0.000s    0.410s  planned
    harbor    0-19       1   0.621s    0.831s  backup
    harbor   20-39       1   0.410s    0.621s  split

        AT  WORKER  FILM    FRAMES    COST  DECISION
    0.410s       2  harbor    0-39  0.010s  split at 20 with worker 1, to finish at 2.100s and not 4.100s
    0.621s       2  harbor    0-19  0.083s  backup on worker 1, to finish at 0.831s and not 2.100s: it won

    FILM    FRAMES  CHECKSUM
    intro       40  5233abae44cbac94
    harbor      40  904d89577f785579

    Finished 0.800s of work on 2 workers in 0.831s, with a tail of 0.421s.
    Backups wasted 0.083s of a budget of 0.240s.

Each worker was given a film. When worker 1 had finished `intro`, it took the second half of `harbor`
from worker 2, which is a *split*. Then it raced worker 2 for the first half and won, which is a
*backup*. So the job took 0.831s, and not 4.100s.

### The words that are used here

- *Work* is measured in the time that a healthy worker takes to do it.
- A *range* is a run of one film's frames. It can only start at a *cut*, which is where a shot starts.
- The *coordinator* hands out the work and makes the decisions. It begins by dividing the job into
  ranges called *pieces*, about `--pieces` for each worker, and these wait in a queue.
- An *attempt* is one worker's try at one range, and that worker is the range's *owner*.
- Every attempt begins with a *setup*, which is `--setup` of work (10ms by default).
- A *retry* is a new attempt in place of one whose worker has been silent for too long.
- *Waste* is the work of the attempts that lose races. The *budget* is the most waste that's allowed,
  and `--budget` gives it as a percentage of the work of the job's frames.

### Reading the report

1. The first table lists the *troubles*, which are what goes wrong for the workers. FOR is how long
   each really lasts: its own length, or the time until that worker's next trouble, whichever is
   shorter. If there's neither, it lasts for "good".
2. The second table says who finished each range, and when. AS says why that attempt was started:
   as a `planned` piece, a `split`, a `backup` or a `retry`. Workers are numbered from 1 and each
   film's frames from 0, and a range includes both of its ends.
3. The third table lists the decisions. WORKER is the one that lagged, and FRAMES is its range at the
   time. Here the split cost one more setup, and the backup cost the 0.083s of work that worker 2 had
   done when it lost. A cost with `<=` is the worst case for a worker who was never heard from again.
4. The fourth table has each film's checksum, which is the same however the film was divided.
5. The last lines are the totals. The *tail* runs from when a worker that could be given work first
   had nothing to do, until the job's end.

A table with no rows is left out.

## Running a job

Without `--simulate`, each worker is a real thread, so the run takes real time and its report can
vary. These commands run a larger example, with the default 8 workers and some random troubles:

    tmp/main examples/festival.job               # on threads, in about 3 seconds
    tmp/main examples/festival.job --simulate    # on a simulated clock: quick, and repeatable
    tmp/main examples/festival.job --simulate --no-splits --budget 0    # no splits or backups
    tmp/main examples/festival.job --simulate --save-every 100ms        # workers save as they go

The second run finishes in 3.469s of simulated time, with a tail of 0.802s. The third takes 7.509s,
with a tail of 4.841s. `tmp/main --help` lists all the options.

The exit code is 1 if every worker goes silent for good before the job is done, 2 for a bad job or
option, and 3 if the output can't be written.

## A job file

    film harbor                   # a name, in one word
      shots 2ms 48 120 36         # the cost of a frame, and then the frames in each shot
      shots 5ms 72 24

    slow 1 by 8 at 50ms for 2s    # worker 1 takes 8 times as long
    freeze 2 at 100ms for 500ms   # it does nothing and says nothing
    mute 3 at 20ms                # it works on unheard; with no `for`, until its next trouble

    drain 4 at 1s                 # it finishes what it has, and is given nothing more

A film may be cut between any two shots, and nowhere else. If the file names no troubles, some are
drawn from `--seed`. The work is synthetic: a worker hashes each frame, and is paced to take the
frame's cost.

A frame's cost below 1ms has to be a whole number of microseconds, in whatever unit it's written. So
`0.002ms` is fine, and `1.5us` makes a bad job. Costs from 1ms up, such as `41.6667ms`, and all other
times are rounded down to the microsecond.

## A worker's share

Some defaults follow a worker's *share*, which is about how long healthy workers would take:

    setups = min(shots, max(films, --workers * --pieces))
    share  = (the work of all the frames + setups * --setup) / --workers

Here `shots` and `films` are how many the job has. The pieces that are really planned don't come into
it, and there may be more or fewer of them than `setups`.

- `--report-every` defaults to 1/200 of a share, or 5ms if that's longer.
- `--give-up-after` defaults to a share, or 100ms if that's longer.
- Random troubles start within the first share, and are drawn to last from about 0.2 to 3 shares.

So one film of `shots 1s 1 1 1 1 1 1 1 93`, with `-w 2 --setup 10s`, counts 8 setups, though it's
planned as one piece. Its share is (100s + 80s) / 2 = 90s, and reports are 0.450s apart. With
`freeze 1 at 1ms`, the retry comes at 90.450s, with the first report after 90s of silence.

## What it does about a laggard

| Decision | When | Cost |
|-|-|-|
| Split | The owner is answering, and sharing what's left would finish sooner. The coordinator offers a cut, the owner promises not to pass it (or a later one, if it's already there), and the coordinator confirms or withdraws. | One more setup |
| Backup | There's no useful split, a fresh attempt at the whole range is predicted to finish first, and the budget can pay for the worst case. The first to finish wins. | What the loser spent |
| Retry | A range's only worker has been silent for `--give-up-after`, or for longer if that has already proved too soon for this range. | What it had spent |
| Leave alone | None of those applies. The reasons are printed. | Nothing |

An idle worker times itself: each of its reports says how fast it could have worked since its last.
Every choice of a worker and every prediction goes by the estimate that follows these reports. So
one that recovers is used again, and one that slows down is passed over if a faster one is free. The
timing isn't work, and costs nothing.

A worker's first timing or progress that covers any time sets its estimate outright, and later ones
blend in. Until that *first measurement*, it's passed over for splits and backups, and its idleness
causes no "left alone" row. It still takes queued pieces and retries as a healthy worker would, and
its idleness still starts the tail.

**Help can still hurt if speeds change.** A split that gains a second can move most of a film to a
worker that then slows down, and that range may be too large for a backup.

The budget is a hard limit, so a backup reserves its worst case, which is a setup and all of its range
as it now stands. A range that's larger than the budget therefore gets no backup, however little
would really be wasted. Short jobs often need a larger `--budget`.

A retry needs no prediction, and isn't charged to the budget. The attempt that was given up never
wins, even if its output arrives long before the retry's, since racing it would be a backup that
nobody predicted or paid for. A longer `--give-up-after` waits for such output.

On festival.job, over seeds 0 to 299, splits and backups take the mean finish from 4.25s to 2.97s,
and the worst from 7.51s to 4.19s. With no troubles it's 2.09s. To rerun those, use
`examples/mean_finish.sh examples/festival.job`, with any other options after it.

## Saving

With `--save-every TIME`, workers save the shots that they've finished, so that a retry, a split or
a backup is only for what's left. A film's *save points* are fixed: each is the first cut with at
least that much work since the film's start, or since the point before. A worker saves at each one
inside its range. That takes `--save-cost` of work (0s by default), and it then sends the save.

- A save from a range's only attempt is accepted at once, and its frames are finished for good.
- In a race, saves are held until one attempt is left. That one's are accepted, and the losers' are
  dropped. A racer that saves a point before an older rival does has *overtaken* it, and the rival
  loses at once. So a race can end early, and its backup can then be split.
- An attempt that loses or is given up only costs what it did since its last accepted save. The
  frames that it had saved get a row of their own, whose AS is `saved`, and whose FINISHED is when
  the last of those saves was accepted. Any later save of its is ignored.
- Predictions, and what a backup reserves, include the saves that are still to be made.

The report then ends with a line like `Saves cost 1.500s, and kept 4.000s of work.` The first figure
is for all the accepted saves, and the second is the work in the `saved` rows.

### Choosing `--save-every`

Start at about 50 times `--save-cost`, so that saves add about 2% to a run with no troubles. Keep it
to a quarter of a planned piece or less if you can, since a piece with no save point inside it gains
nothing. If saves are free, save often, though there's little more to gain below a tenth of a piece.

The table below has the mean finish over seeds 0 to 299, for one film of 1,440 shots that each take a
minute. On the default 8 workers, a piece is 45 minutes. These are simulated times, so they don't
depend on the machine. To make the job, and rerun the figure for no saves (15,013s) and for one cell:

    awk 'BEGIN { print "film day"; for (n = 0; n < 1440; n++) print "shots 1s 60" }' > tmp/day.job
    examples/mean_finish.sh tmp/day.job
    examples/mean_finish.sh tmp/day.job --save-every 5m --save-cost 1s

Each column is for a `--save-every`, and each row's best is in bold.

| `--save-cost` | 1m (every cut) | 2m | 5m | 10m | 20m | 1h |
|-|-:|-:|-:|-:|-:|-:|
| 0s | **13,929s** | 13,938s | 13,972s | 14,025s | 14,178s | 14,711s |
| 1s | 14,182s | 14,066s | **14,023s** | 14,046s | 14,188s | 14,727s |
| 10s | 16,421s | 15,211s | 14,441s | **14,266s** | 14,291s | 14,729s |
| 1m | 27,408s | 21,065s | 16,702s | 15,404s | **14,861s** | 14,868s |

Saving too seldom only loses the gain, but saving too often can be far worse than not saving. With
1s saves every 5m, the backups' mean waste falls from 3.2% of the work to 1.8%, and the worst finish
from 21,756s to 18,354s. On festival.job, 2ms saves every 100ms take the mean finish from 2.97s to
2.84s, while 20ms saves gain next to nothing at any interval.

## Draining a worker

To take a machine out for maintenance without losing its work, put a line like `drain 3 at 20m`
anywhere in the job file. A worker can have only one.

- From that time on, the instant itself included, the worker doesn't count as free. Queued pieces,
  retries, splits and backups go to the others, and its idleness neither starts the tail nor causes
  a "left alone" row. A split is withdrawn if its helper is drained by the time of the promise.
- It goes on reporting, and goes on with any attempt that it has, even one that was sent just before
  the drain. That range can be split, raced or retried like any other.
- A drain isn't a trouble. It neither ends one nor is ended by one, and random ones are still drawn.
  It doesn't change the plan, a worker's share or the budget.

The report gets a table of the drains, just before the checksums. With `drain 3 at 1s` and
`drain 7 at 1s` added to festival.job, a simulated run prints:

    WORKER  DRAINED    FREE
         3   1.000s  1.244s
         7   1.000s  2.708s

FREE is when the machine could be switched off: the later of DRAINED and when the end of its last
attempt, if it had any, was heard. It's `unknown` if that end wasn't heard before the run was over.

**There's one exception, so that the job still finishes.** Once every worker is drained or silent
for good, queued pieces and retries go to the drained workers after all, and their FREE includes
that work. They still get no splits or backups. If an undrained worker's silence will end, the work
waits for it, however long that takes.

## How long a simulation takes

These timings depend on the machine and on what else it's doing, so take them as rough guides and
not as limits. The `--no-splits` run in test/million_saves.sh took 10s on one machine, and 21s on
another.

Simulating 2,000 films with 300 million frames on 255 workers takes under a second and 50 MB. With a
save at each of their million cuts, it takes about 3s and 130 MB. But a simulation still sends every
report and save, and hashes every frame, so enough of any of them takes minutes. On 255 workers:

| What | Takes about | What helps |
|-|-|-|
| A million saves | 3s, or several times that while some worker is idle and can't help | A longer `--save-every`, or fewer workers |
| 100 million reports | 3s from idle workers, or 40s from busy ones | A longer `--report-every`, or fewer idle workers |
| 10 billion frames | 5s | Fewer frames that cost more |

Every worker reports for as long as the job lasts, so 254 that wait for one that's slow by 1000 can
send billions of reports. A longer `--report-every` does nothing about saves, and can make them a
little slower: help has to gain more than that period, so more workers stay idle. Each of these
remedies changes the run, and so its report.

## Limits on threads

- Threads need file descriptors. Under a limit of 256 (`ulimit -n`), `-w 128` exits with 102. A limit
  of 1,024 is enough for 255 workers.
- Pieces of under about 1ms make healthy workers look slow. Ask for fewer `--pieces`, or simulate.

## What is proved, and what is only tested

In short, the compiler proves rules about what mustn't happen, such as a frame being accepted twice
or waste going over the budget. It's only tested that the job ends, that help comes when it should,
and that the report is right. `stet prove --thorough` checks the proofs, and
`stet test --thorough --scripts` runs the tests.

### Proved

The coordinator and the worker are proved separately, and for calls that don't panic. It's only
tested that each message arrives unchanged and in order, so that both agree on a worker's range.

**The coordinator** keeps these rules whatever reports it's given. They go by its own record of the
time, and it's only tested that this record is kept up to date.

| About | This is proved | This is only tested |
|-|-|-|
| Frames | Once the job is complete, the accepted outputs have every frame exactly once. No accepted frame is in any running attempt's range. | A worker has really converted the frames that its output names. |
| Output | Only two things are accepted: a winner's output, for exactly the rest of its range, and a save from a range's only running attempt, for that range's first frames. Each is what the attempt's own worker sent, and is never replaced. | The save points are in the right places. Saves are made, are accepted and overtake when they should. |
| Losers | Once an attempt has lost or been given up, it never wins, and no more of its saves are accepted, held or not. | |
| Splits | Every range starts at an allowed cut. After planning, a range is only split at the cut that its own worker has just promised. | Splits happen when they should. No range crosses from one film into the next. |
| Backups | A backup only starts if it's predicted to finish all of its range, saves included, before every attempt that it races. | Backups happen when they should. The estimates and predictions are good. |
| Waste | The work wasted by the losers of races never adds up to more than the budget, and the coordinator's final total is exactly that sum. | A worker doesn't understate its work. |
| Measuring | No split or backup goes to a worker until it has sent a timing or progress that covers some time. | Those that span a silence or a wait at a promised cut are left out. |
| Drains | From the instant of its drain, a worker is sent no split or backup. It's only sent a queued piece or a retry if every worker is drained or silent for good. | The coordinator knows which workers are silent for good. Each drain's FREE is right. |
| Stopping | An attempt only loses or is given up when a running rival's save or output arrives, or the coordinator finds that its worker has been silent for too long. | That silence is measured correctly. A drain never stops an attempt or throws its work away. |

In the sum of waste, a loser counts for what it reported spending since its last accepted save, or
for all that it reported if it has none. Until it reports its end, it counts for a setup and all the
frames and saves that it had left. An attempt that's given up for a retry isn't counted, even if it
was a backup.

**A worker** keeps these rules whatever orders it's given:
- A cut that it promises is an allowed one, and is beyond its progress.
- It doesn't pass that cut, unless the split is withdrawn or it's given another offer or range.
- It never reports more work than its setup, its frames and its saves take, up to the end of its
  range or to a cut that it has promised.

**In the list of troubles,** each is over, by its listed length, when any later trouble of its worker
starts. It's only tested that the lengths are otherwise right, and that the workers behave as listed.

### Checked as it runs

The proofs rely on these checks, and the program panics if one fails:
- Each promised cut is an allowed one, and is beyond the progress that's reported with it.
- A winner's output is for exactly its attempt and its range.
- A save is for its own attempt, follows on from the one before, and ends at an allowed cut.
- A worker only ends an attempt when it has finished or been stopped.
- A loser never reports more work than was reserved for it.

### Only tested

Nothing else above is proved. In particular, it's only tested that the job ends while one worker
answers, even a drained or unmeasured one. The same goes for the threads, for reading the job and the
options, and for printing the report. These are the main tests:

- **Examples** run the whole command, and most compare its whole report (src/main.tests and
  src/end_to_end/). The reasons for leaving a worker alone are only tested on examples.
- **Audits** check generated runs from their messages, and from when each worker goes silent for good
  (src/audit.tests). The runs have slow, crossing messages, and some have saves and drains.
  - A separate model judges each backup. It checks that none is missed while a worker is free, and
    that backups and queued pieces go to the fastest free worker (src/replay.tests).
  - The printed ranges, decisions, costs and totals have to match the messages, and the backups'
    costs have to add up to the waste (src/report_audit.tests).
- **Outcomes** of other generated runs are judged too (src/simulation.tests).
  - With steady speeds, a backup beats its rivals and help doesn't make a job later.
  - With no troubles, nobody is found to lag, and every attempt wins, whoever is drained.
  - A job ends even while every worker keeps going silent.
  - Checksums pin what 2,000 runs with no drains print.
- **Estimates** are compared with true speeds (src/coordinator.tests). After twenty report periods at
  one speed, an idle worker's is out by at most 1% of full speed. A simulated worker with one speed
  from the start, and no mute, is judged at that speed from its first measurement.
- **Lists of troubles** are generated and read back as printed. They have to name just what's wrong
  with each worker in each second (src/summary.tests).
- **A failed search for a split** is remembered until something changes. On generated changes, it has
  to give the answer that a new search would (src/policy.tests).
- **Scripts** in test/ run the built program on real threads, and simulate 2,000 films. They check the
  report's cuts, winners, predictions and waste against the job file (test/rules.awk). Others limit
  the processor time of simulations with saves.
