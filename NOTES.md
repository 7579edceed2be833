# Notes

## Open questions about the spec
None.

## Rules that must always hold
1. Two samples with the same tag never share a planned run, even after a tag is corrected.
2. Reads from a failed run never count toward my order, even if it's only found to have failed later.
3. I never pay for more reads than I ordered, or for reads that I didn't get.
4. I never pay for a top-up of a sample that passed intake checks, even if that was only recorded
   after the top-up was run.
5. A sample that's short isn't forgotten: unless it's stopped or awaiting intake, it's planned,
   waiting, or listed as on hold. It's never in two planned runs at once.
6. A comparison is never called ready while one of its samples is short.
7. No other researcher sees or changes my orders, bills or comparisons.
8. Once my sample is in a run, no change to its intake check can raise my bill.
9. Once a sample is in a run, only an admin can change its intake check.
10. Changing a policy never changes my existing order's bill, or which of its samples are complete.
11. No new plan has a held sample, or a top-up below the minimum.
12. Correcting a tag never changes my sample's usable reads or my bill.
13. A finished run always shows the tags that it finished with.
14. A good run's reads never change or stop counting, unless the request says to overwrite them.
15. Samples that are awaiting intake never keep mine from being planned.
16. A list never answers as if it had applied a filter that it ignored.

## Other rules
These are the ones that neither SPEC.md nor README.md gives.

### Orders and results
- An order can't be edited, apart from its samples' tags.
- The tolerance isn't rounded, so at 5 percent an order of 19 needs all 19 reads.
- Stopping a sample is final. A run that's already planned for it goes ahead, and is billed as usual.
- The reads in a run's results are those that passed the lab's quality filter. Results list every
  sample of the run. A run that gave no reads is as good as any other.
- `overwrite` is `true` or `false`, and any other value is 400, whatever the run's state. A request is
  only refused with `run_has_results` if nothing else is wrong with it.
- A researcher may tell how busy the lab is, from ids that are numbered across it and from a sample
  that's left waiting. Neither says whose the other samples are.

### Plans
- Researchers don't take turns, and a plan is never added to.
- Initial reads have no margin or minimum. But a plan that ends at a top-up with no room for the
  minimum takes no initial reads, even if they'd fit.

### After a run is failed
- Its reads are run again on the same terms as before. So if a top-up and the run that it made up for
  are both failed, those reads are run again as initial ones, and charged.
- A top-up only makes up for runs that came before it. If one of those is failed, the top-up's reads
  still count toward the order, and a repeat that falls short gets a top-up of its own. A shortfall
  that a good top-up has made up isn't topped up again.

### Holds and releases
- A top-up that was cut short to fill a run counts toward `max_top_ups`. With no limit, a sample that
  never yields goes first in every run until it's stopped.
- A held sample isn't in the queue's totals, and can be stopped. Releasing a sample that isn't held is
  409.
- A released sample isn't held until it has one more good top-up than it had when it was released. So a
  canceled plan doesn't use a release up, and a release applies again if any of the sample's top-ups is
  failed later.

### Corrections
- Any staff can change an intake check while the sample has no planned or finished run, as when its
  only plan has been canceled. They can always record the result that it already has.
- A sample can be passed late even if it's complete or stopped. A technician who tries gets 409, which
  says that an admin can. Once a sample is in a run, passed to failed is 409 for everyone.
- A tag can be corrected any number of times, and sending the one that it already has is always 204. It
  may clash with any sample outside its planned run. To swap two tags in a plan, one goes by way of a
  spare tag.
