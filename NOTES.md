# Notes

## Open questions about the spec
1. **What does a customer pay for?** The spec only says what they never pay for. Here they pay for
   usable reads as those arrive, up to the amount ordered, and the lab's top-ups are free. So a
   sample that passed intake and got 60 of its 100 reads costs 60 reads, even once it's topped up.
   The other reading is a flat price for the order, with a customer's top-up charged on top of that.
2. **Is the repeat of a failed run a top-up?** Here it isn't. The failed run is free, and the sample
   is run again on the same terms as before. Otherwise one broken run would make whole orders free.
3. **Who pays to top up a sample that failed intake?** Here the customer does, and isn't asked first,
   since that can't take the bill past the price of what they ordered. They can stop the sample.
4. **What makes samples compatible?** Here it's the same read type, and tags that can be told apart.
   Tags that differ by a single base may share a run, though some labs ask for more than that.

## Rules that must always hold
1. Two samples with the same tag never share a planned run.
2. Reads from a failed run never count toward my order, even if it's only found to have failed later.
3. I never pay for more reads than I ordered, or for reads that I didn't get.
4. I never pay for a top-up of a sample that passed intake checks.
5. A sample that's short isn't forgotten, and is never in two planned runs at once.
6. A comparison is never called ready while one of its samples is short.
7. No other researcher sees or changes my orders, bills or comparisons.
