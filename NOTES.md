# Notes

## Open questions about the spec
None.

## Rules that must always hold
1. Two samples with the same tag never share a planned run, even after a tag is corrected.
2. Reads from a failed run never count toward my order, even if it's only found to have failed later.
3. I never pay for more reads than I ordered, or for reads that I didn't get.
4. I never pay for a top-up of a sample that passed intake checks, even if that was only recorded
   after the top-up was run.
5. A sample that's short isn't forgotten: unless it's stopped or awaiting intake, it's planned,
   waiting, or listed as on hold. It's never in two planned runs at once.
6. A comparison is never called ready while one of its samples is short.
7. No other researcher sees or changes my orders, bills or comparisons.
8. Once my sample is in a run, no change to its intake check can raise my bill.
9. Once a sample is in a run, only an admin can change its intake check.
10. Changing a policy never changes my existing order's bill, or which of its samples are complete.
11. No new plan has a held sample, or a top-up below the minimum.
12. Correcting a tag never changes my sample's usable reads or my bill.
13. A finished run always shows the tags that it finished with.
14. A good run's reads never change or stop counting, unless the request says to overwrite them.
15. Samples that are awaiting intake never keep mine from being planned.
16. A list never answers as if it had applied a filter that it ignored.

## Other rules
- A sample is complete once its usable reads are at least (100 − tolerance) percent of those ordered,
  with no rounding. Below that it's short, in every rule here. `missing_reads` is the gap to the full
  order even when it's complete. Failing a run or overwriting results can make it short again.
- Setting a policy replaces all of it. An order keeps the tolerance that it was placed at. The margin,
  minimum and limit apply at once to every order, but change no run that's already planned. Later
  top-ups may then give more reads or fewer, and those are billed as usual.
- A sample isn't run until its intake check is recorded. One that failed the check is still run.
- Any staff can correct an intake check while the sample has no planned or finished run, as when its
  only plan has been canceled. They can always record the result that it already has.
- Once a sample has such a run, any admin can still change failed to passed, even if it's complete or
  stopped. A technician gets 409, which says that an admin can. Passed to failed is 409 for everyone.
  A request with any refused change saves nothing.
- A sample that's passed late is treated as if it had from the start, so its past, planned and future
  top-ups are the lab's. Its other charges, reads, status, place in the queue and plans don't change.
- A customer pays for usable reads as they arrive, up to the amount ordered, and not a flat price. A
  sample that passed intake and got 60 of its 100 reads costs 60 reads, even once it's topped up.
- The customer pays to top up a sample that failed intake, and isn't asked first. They can stop it.
- A failed run is free. Its repeat isn't a top-up for that reason, but has the same terms as before.
  If a top-up and the run that it made up for are both failed, those reads are run again as initial
  ones, and charged.
- Extra reads that cover an earlier shortfall are charged, since no top-up was run. An order of 100
  that's split into 70 and 30, which give 40 and 60, costs 100 reads.
- A run takes top-ups first and then initial reads, the oldest sample first within each. Researchers
  don't take turns, and a plan is never added to.
- The last sample that a run takes may get only part of what it needs. The rest of an order that was
  split like that isn't a top-up. It's charged as usual, and is run before any shortfall is topped up.
- A top-up isn't cut below the minimum. If its tag fits but less room than that is left, the plan ends
  there, even if initial reads would fit. If the plan is then empty, that's 409 `capacity_too_small`.
- A shortfall is topped up only once, even if another run of the same order is failed afterward.
- A top-up only makes up for runs that came before it. If those are failed, its reads still count
  toward the order, and a repeat that falls short gets a top-up of its own.
- Samples can share a run if they have the same read type, and tags that differ by even one base.
- Tags also clash if each index of one begins like the other's for as long as both go, as `ACGT` does
  with `ACGTAA+CC`. A tag has to be in capitals.
- Staff can correct a sample's tag any number of times, whatever its status. Its planned run and later
  plans take the new tag. Nothing else about it changes, and it doesn't count as a run or a release.
  Sending the tag that it already has is always 204.
- A new tag that clashes with another sample's in the same planned run is 409 `tag_clash`, and changes
  nothing. So to swap two tags in a plan, one goes by way of a spare tag. A clash with any other sample
  is allowed, and keeps the two in different runs from then on.
- A top-up asks for `missing_reads` plus the margin, rounded up, or for the minimum if that's more,
  and never for over a trillion. Initial reads have no margin or minimum.
- A sample that would be waiting for a top-up is on hold if it has had `max_top_ups` or more in good
  runs, counting any that were cut short. Initial reads are never held. With no limit, a sample that
  never yields goes first in every run until it's stopped.
- A held sample has no `next_run`, isn't in the queue's totals, still holds up its comparisons, and
  can be stopped. It waits again if the limit is raised far enough, or a failed run lowers its count.
- Staff can release a sample that's on hold, and any other is 409. Whatever the limit, it then isn't
  held until it has one more good top-up than it had when released. It takes its usual place in the
  queue, with the usual payer.
- A release goes by that count alone. So a canceled or failed run doesn't use it up, and it applies
  again if the count falls back because any of the sample's top-ups is failed later.
- Stopping a sample is final. A run that's already planned for it goes ahead, and is billed as usual.
  If it stays short, it goes on holding up its comparisons.
- The reads in a run's results are those that passed the lab's quality filter. Results list every
  sample of the run. A run that gave no reads is as good as any other.
- `overwrite` is `true` or `false`, and any other value is 400, whatever the run's state. A request is
  only refused with `run_has_results` if nothing else is wrong with it.
- Failing a run is final, and can be done at any time. Bills and comparisons change to match, so a
  bill is a running total and not an invoice. Taking payment is left to the lab.
- Reads are counted toward an order oldest run first. Each line of a bill is rounded down to a cent.
- An order keeps the price that it was placed at, and can't be edited, apart from its samples' tags.
- An account can have 10,000 orders and 10,000 comparisons. A number of reads is at most a trillion.
  Nothing else limits what an account stores, which can take some 10 GB of disk, or its rate of
  requests.
- A researcher may tell how busy the lab is, from ids that are numbered across it and from a sample
  that's left waiting. Neither says whose the other samples are.
