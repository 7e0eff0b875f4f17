# rescue

A conversion job is only as fast as its slowest piece. `rescue` converts made-up films on threads
that sometimes slow down or go silent. From their progress reports it estimates when each range will
finish, and when a worker has nothing to do, it splits a lagging range, races a backup against it,
or leaves it alone. Then it prints who finished each range, and what each decision cost.

    stet build
    tmp/main examples/festival.job               # on threads, in about 3 seconds
    tmp/main examples/festival.job --simulate    # on a simulated clock: instant, and repeatable
    tmp/main examples/festival.job --simulate --no-splits --budget 0    # no splits or backups
    tmp/main --help

The second run's output includes these lines. The third takes 7.509s, with a tail of 4.841s.

        AT  WORKER  FILM            FRAMES    COST  DECISION
    2.175s       7  night-train  1176-1265  0.143s  retry: silent for too long
    2.667s       6  dunes            0-467  0.010s  split at 84 with worker 5, to finish at 3.061s and not 7.508s
    2.691s       1  night-train  1266-1361  0.570s  backup on worker 2, to finish at 3.469s and not 6.941s: it won

    Finished 15.870s of work on 8 workers in 3.469s, with a tail of 0.802s.
    Backups wasted 0.656s of a budget of 1.587s.

The tail runs from when a worker first had nothing to do. A cost with `<=` is that of a worker who
was never heard from again. The exit code is 1 if every worker goes silent for good before the job
is done, 2 for a bad job or option, and 3 if the output can't be written.

## A job file

    film harbor                   # a name, in one word
      shots 2ms 48 120 36         # the cost of a frame, and then the frames in each shot
      shots 5ms 72 24

    slow 1 by 8 at 50ms for 2s    # worker 1 takes 8 times as long
    freeze 2 at 100ms for 500ms   # it does nothing and says nothing
    mute 3 at 20ms                # it works on unheard; with no `for`, for good

A film may be cut between any two shots, and nowhere else. If the file names no troubles, some are
drawn from `--seed`. The work is synthetic: a worker hashes each frame, and is paced to take the
frame's cost. So a film's checksum is the same however it was divided.

## What it does about a laggard

| Decision | When | Cost |
|-|-|-|
| Split | The owner is answering, and sharing what's left would finish sooner. The coordinator offers a cut, the owner promises not to pass it (or a later one, if it's already there), and the coordinator confirms or withdraws. | One more setup |
| Backup | There's no useful split, a fresh attempt at the whole range is predicted to finish first, and the budget can pay for the worst case. The first to finish wins. | What the loser spent |
| Retry | A range's only worker has been silent for `--give-up-after`. | What it had spent |
| Leave alone | None of those applies. The reasons are printed. | Nothing |

On the example, over seeds 0 to 299, splits and backups take the mean finish from 4.25s to 2.97s,
and the worst from 7.51s to 4.19s. With no troubles it's 2.09s. Simulating 2,000 films with 300
million frames on 255 workers takes under a second and 50 MB.

## How sure it is

**Proved,** for every input:
- Once the job is complete, the accepted outputs have every frame exactly once.
- Output is only accepted from an attempt that's still in the race for exactly that range, and it's
  never replaced. An attempt that's been taken out of a race can't get back in.
- A cut that a worker promises is an allowed one, and is beyond its progress.
- The step that starts a backup only does so once it's predicted to finish before each of the rivals
  that it was compared with, and a reservation in the budget has succeeded.
- Reservations and spending together never exceed the budget.

**Checked as it runs:** a worker never passes a cut that it has promised, and a loser never reports
more work than was reserved for it.

**Only tested:** that splits and backups happen when they should; that the coordinator splits at the
promised cut, compares a backup with all of its rivals, and reserves enough for every race; the
estimates themselves; that the job ends while one worker answers; the threads; and reading the job
and printing the result. Generated runs with deaths and slow, crossing messages are audited from
their messages alone (src/audit.tests), and the scripts in test/ run the built program on real
threads and at the size above.
