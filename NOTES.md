# Notes

## Open questions about the spec
None.

## Rules that must always hold
1. Two samples with the same tag never share a planned run.
2. Reads from a failed run never count toward my order, even if it's only found to have failed later.
3. I never pay for more reads than I ordered, or for reads that I didn't get.
4. I never pay for a top-up of a sample that passed intake checks, even if that was only recorded
   after the top-up was run.
5. A sample that's short isn't forgotten, and is never in two planned runs at once.
6. A comparison is never called ready while one of its samples is short.
7. No other researcher sees or changes my orders, bills or comparisons.
8. Once my sample is in a run, no change to its intake check can raise my bill.
9. Once a sample is in a run, only an admin can change its intake check.

## Other rules
- A sample isn't run until its intake check is recorded. One that failed the check is still run.
- Any staff can correct an intake check while the sample has no planned or finished run, as when its
  only plan has been canceled. They can always record the result that it already has.
- Once a sample has such a run, any admin can still change failed to passed, even if it's complete or
  stopped. A technician gets 409, which says that an admin can. Passed to failed is 409 for everyone.
  A request with any refused change saves nothing.
- A corrected sample is treated as if it had passed from the start, so its past, planned and future
  top-ups are the lab's. Its other charges, reads, status, place in the queue and plans don't change.
- A customer pays for usable reads as they arrive, up to the amount ordered, and not a flat price. A
  sample that passed intake and got 60 of its 100 reads costs 60 reads, even once it's topped up.
- The customer pays to top up a sample that failed intake, and isn't asked first. They can stop it.
- A failed run is free. Its repeat isn't a top-up for that reason, but has the same terms as before.
  If a top-up and the run that it made up for are both failed, those reads are run again as initial
  ones, and charged.
- Extra reads that cover an earlier shortfall are charged, since no top-up was run. An order of 100
  that's split into 70 and 30, which give 40 and 60, costs 100 reads.
- A run takes top-ups first and then initial reads, the oldest sample first within each. Researchers
  don't take turns, and a plan is never added to.
- The last sample that a run takes may get only part of what it needs. The rest of an order that was
  split like that isn't a top-up. It's charged as usual, and is run before any shortfall is topped up.
- A shortfall is topped up only once, even if another run of the same order is failed afterward.
- A top-up only makes up for runs that came before it. If those are failed, its reads still count
  toward the order, and a repeat that falls short gets a top-up of its own.
- Samples can share a run if they have the same read type, and tags that differ by even one base.
- Tags also clash if each index of one begins like the other's for as long as both go, as `ACGT` does
  with `ACGTAA+CC`. A tag has to be in capitals.
- A shortfall of even one read is topped up, with no margin added, for as many runs as it takes. A
  sample that never yields goes first in every run, and keeps its tag and its room from others. It's
  for staff to stop it.
- Stopping a sample is final. A run that's already planned for it goes ahead, and is billed as usual.
  If it stays short, it goes on holding up its comparisons.
- The reads in a run's results are those that passed the lab's quality filter. Results list every
  sample of the run, and loading them again replaces them.
- Failing a run is final, and can be done at any time. Bills and comparisons change to match, so a
  bill is a running total and not an invoice. Taking payment is left to the lab.
- Reads are counted toward an order oldest run first. Each line of a bill is rounded down to a cent.
- An order keeps the price that it was placed at, and can't be edited.
- An account can have 10,000 orders and 10,000 comparisons. A number of reads is at most a trillion.
  Nothing else limits what an account stores, which can reach some 5 GB, or its rate of requests.
- A researcher may tell how busy the lab is, from ids that are numbered across it and from a sample
  that's left waiting. Neither says whose the other samples are.
