# Notes

## Open questions about the spec
- **What if a worker never comes back, and the budget can't pay for a backup?** The job would never
  end. So after a long silence the attempt is abandoned, and its range is queued again. That's a
  retry and not a race: what it loses is printed, but isn't charged to the waste budget.
- **What is waste?** It's taken to be the work, setup included, of the attempts that lose a race,
  measured at a healthy worker's speed. A split's extra setup is printed, but isn't waste.

## Rules that must always hold
1. Every frame of every film is in exactly one accepted piece.
2. The output of an attempt that lost, or was abandoned, is never used, however late it arrives.
3. A range is only split at an allowed cut that its worker hasn't reached.
4. A backup only starts if it's predicted to finish before every attempt that it races.
5. Races never waste more than the budget, even if a loser works on unheard.
6. The job finishes as long as one worker keeps answering.
