# Notes

## Open questions about the spec
1. **What does a customer pay for?** The spec only says what they never pay for. Here they pay for
   usable reads as those arrive, up to the amount ordered, and the lab's top-ups are free. So a
   sample that passed intake and got 60 of its 100 reads costs 60 reads, even once it's topped up.
   The other reading is a flat price for the order, with a customer's top-up charged on top of that.
2. **Is the repeat of a failed run a top-up?** Here it isn't. The failed run is free, and the sample
   is run again on the same terms as before. Otherwise one broken run would make whole orders free.
3. **Who pays to top up a sample that failed intake?** Here the customer does, and isn't asked first,
   since that can't take the bill past the price of what they ordered. They can stop the sample.
4. **What makes samples compatible?** Here it's the same read type, and tags that can be told apart.
   Tags that differ by a single base may share a run, though some labs ask for more than that.
5. **Are extra reads free if they cover an earlier shortfall?** Here they aren't, since no top-up was
   run. Say an order of 100 is split into 70 and 30, and those runs give 40 and 60. It costs 100 reads.
   Had the second run given just 30, it would have cost 70, with a free top-up.
6. **May a researcher tell how busy the lab is?** Here they can. Ids are numbered across the lab, and
   a sample that's left waiting shows that others took its tag or the room. Neither says whose those are.
7. **Can a wrong intake check be put right after a run?** Here it can't, even in the customer's favor.
   A sound sample that was recorded as failed has its top-ups billed. Allowing just failed to passed
   would mend that, but would let a technician waive a bill.
8. **Should top-ups ever give up?** Here they don't. A sample that yields nothing goes first in every
   run, at the lab's cost, until someone stops it. If it asks for a whole run, nobody else gets in.
9. **Is a failed top-up repeated for free if the run that it made up for is failed too?** Here it isn't,
   since no good run fell short. Those reads are run again as initial ones, and charged.
10. **How much may one account store?** Its quota of orders allows 10 million samples, or some 5 GB.
    Nothing is ever deleted, and there's no limit on its rate of requests.

## Rules that must always hold
1. Two samples with the same tag never share a planned run.
2. Reads from a failed run never count toward my order, even if it's only found to have failed later.
3. I never pay for more reads than I ordered, or for reads that I didn't get.
4. I never pay for a top-up of a sample that passed intake checks.
5. A sample that's short isn't forgotten, and is never in two planned runs at once.
6. A comparison is never called ready while one of its samples is short.
7. No other researcher sees or changes my orders, bills or comparisons.

## Other rules
- A sample isn't run until its intake check is recorded. One that failed the check is still run.
- An intake check can be corrected only while the sample has no planned or finished run.
- A run takes top-ups first and then initial reads, the oldest sample first within each. Researchers
  don't take turns, and a plan is never added to.
- The last sample that a run takes may get only part of what it needs. The rest of an order that was
  split like that isn't a top-up. It's charged as usual, and is run before any shortfall is topped up.
- A shortfall is topped up only once, even if another run of the same order is failed afterward.
- A top-up only makes up for runs that came before it. If those are failed, its reads still count
  toward the order, and a repeat that falls short gets a top-up of its own.
- Tags also clash if each index of one begins like the other's for as long as both go, as `ACGT` does
  with `ACGTAA+CC`. A tag has to be in capitals.
- A shortfall of even one read is topped up, with no margin added, for as many runs as it takes. A
  sample that never yields keeps its tag busy until someone stops it.
- Stopping a sample is final. A run that's already planned for it goes ahead, and is billed as usual.
  If it stays short, it goes on holding up its comparisons.
- The reads in a run's results are those that passed the lab's quality filter. Results list every
  sample of the run, and loading them again replaces them.
- Failing a run is final, and can be done at any time. Bills and comparisons change to match, so a
  bill is a running total and not an invoice. Taking payment is left to the lab.
- Reads are counted toward an order oldest run first. Each line of a bill is rounded down to a cent.
- An order keeps the price that it was placed at, and can't be edited.
- An account can have 10,000 orders and 10,000 comparisons. A number of reads is at most a trillion.
