# Reviews
The owner has ruled on cases 1 to 17. Cases 7, 11, 12, 16 and 17 are fixed, and the rest stand as built.

## 2027-01-07, at 666653f
**No bug found.**

### What I tried
All of it was on the built server and a real Postgres.
- **Input and access.** Odd names, tags, ids, bodies and paging. A stranger and another researcher on
  someone's orders, bills, samples and comparisons, and on staff routes. One idempotency key repeated,
  reused by another caller, sent 16 times at once, and sent after a restart.
- **Rules that meet.** Split orders, reloaded results, runs failed late, the edge of a tolerance, holds,
  stops and late passes. Tags corrected in planned and finished runs, and into clashes.
- **Callers at once.** In 250 rounds on two servers, three corrections raced two plans and a mix of
  results, a cancel and a failing. No run had a clash, no plan a stale tag, and no reply was a 5xx.
- **Restarts.** 40 kills during results, an order and a correction. Nothing that had been answered was
  lost, no results or order were half saved, and no retried order was doubled.
- **Size.** 1,000 samples through 101 runs, 300,000 waiting with different tags that clash, 300,000
  finished, up to 1.4 million waiting, and the quota of 10,000 orders.

### For the owner to decide
I saw each of these. They follow a ticket or NOTES.md, or take more samples than a lab is likely to
have, so I don't count them as bugs. Unless it says otherwise, a sample passed intake and is ordered
for 100 reads at a cent each.

1. **Failing a run can raise a bill.** A run gives 0, and its top-up 50. The last 50 are shown as the
   lab's to pay. Once the empty run is failed they're the customer's, and the order costs 50 where it
   would have cost 0. And if a run of 60 and its top-up of 40 are both failed, the repeat takes the
   bill from 60 to 100.
2. **A customer can pay for reads that cover the lab's shortfall.** An order is split into 70 and 30,
   which give 0 and 100. It costs 100. Had the second given its 30, the other 70 would have been free.
3. **A mistyped tag can make an order free.** A sample gets 0, its tag is corrected, and its top-up
   gives 100. The bill is 0, though the mistake was the researcher's. The ticket leaves the payer as it was.
4. **A refused correction leaves the wrong tag in the plan.** `ACGTACGT` and `GGGGTTTT` share a run, and
   the first tube turns out to be `GGGGTTTT` too. The correction is 409, nothing records it, and the run
   still takes results. With 0 and 200 loaded, the second sample is complete and billed, on reads that
   may be the first's. Staff have to cancel or fail the run. This bears on NOTES.md's open question.
5. **A few samples can hold up a whole read type.** With no `max_top_ups`, one that yields nothing and
   asks for the whole capacity took four runs of four. With a minimum of 1,001 and one top-up waiting, a
   run of 1,000 is 409, though initial reads are waiting too. And four samples tagged `A`, `C`, `G` and
   `T` kept a plate of 96 out of a nearly empty run.
6. **One release can be worth several top-ups.** With a limit of 0, a sample was released and topped up
   three times, and those runs were then failed. It got three more top-ups with no new release.
7. **Failing the wrong run can't be undone.** One request from a technician takes away its reads and
   charges for good, and loading its results again is 409.
8. **Tags one base apart share a run,** as `GGGGTTTA` and `GGGGTTTT` did. One misread base would then
   give a read to the wrong sample.
9. **A huge backlog stops planning before memory runs out.** With 900,000 waiting, a plan took under 3 s
   in a quiet lab. With one intake check a second, for another read type, it was 503 after some 22 s,
   both times, and saved nothing. With 600,000 it got through in 7 to 9 s. With 1.4 million, planning is
   500 and the queue 507, as README.md warns.
10. **A build from before policies plans a held sample,** if it shares the database, as README.md warns.

## 2027-01-07, a second review, at 313b8dc
**No bug found.** I looked where the review above didn't.

### What I tried
All of it was on the built server and a real Postgres.
- **A database that fails.** 198 orders went from intake to their last top-up while a proxy cut some
  9,300 connections, even partway through a message. Each call was retried under its key, including 306
  whose outcome was unknown. No order, run or comparison was lost or doubled, and every bill was right.
  With the database down or silent, calls were 503, and the server recovered by itself.
- **Stored data.** Rows and idempotency keys from the builds at cdb834a and 2e76e72 read the same on this
  one, and their samples took corrections. A dump and restore kept the rows and the database's refusals.
- **Input and access.** Misspelled, repeated, null and fractional fields, wrong methods, a key reused on
  another path, a queue whose total is over 2^53, and a replaced token on two servers.
- **Busy callers.** Up to 200 orders or intake checks at once. Plans and results while one researcher
  sent stops, orders or large reads as fast as they could.
- **Size.** A database that grows under a running server, 20 comparisons of 1,000 samples after 60
  runs, and nearly the most that one account can store.

### For the owner to decide
I saw each of these. They follow a ticket or NOTES.md, or nothing promises otherwise, so I don't count
them as bugs. They're numbered on from the list above, and samples are as described there.

11. **One researcher can stop a read type from being planned.** Unlike case 9, this needs no sample of
    theirs to have had its intake check. In three minutes, and within the quota, one account placed
    9,974 orders of 1,000 samples with the longest names. With about 2,000 other samples waiting, a plan
    went from 0.1 s to 3 s or more. With one intake check a second, for another read type, it was 503
    after 26 to 30 s, five times of five, three of them after a vacuum and a restart. The researcher
    could do that alone too, with some 300 stops a second. At one check in 5 s, plans got through, and
    so they did with a fifth as many orders, in up to 4 s. The other read type was planned as fast as
    ever. No route removes an order, so replacing the account's token doesn't undo it. The samples took
    10 GB of disk, for 4.5 GB of rows, where NOTES.md says some 5 GB. It takes deliberate abuse, or a
    script that runs away, under an account that an admin made.
12. **Results sent to the wrong run replace its own, with no warning.** A run gives 60, and its top-up
    has the same sample. The top-up's 40 is sent to the first run's id, which is 204. Usable reads and
    the bill fall from 60 to 40, and no route shows the 60 again. With 10 and then 100, the sample is
    complete and the bill goes from 10 to 100, so the customer pays for what was the lab's top-up.
13. **A tolerance can end an order that was never run in full.** At a tolerance of 20, a sample is cut to
    80 to fill a run, and gets all 80. It's complete, and its last 20 are never planned. It costs 80.
14. **A sample can be held after a top-up that gave all it was planned for.** With a limit of 1 and the
    default minimum, a top-up of 40 is cut to 1 to fill a run, and gives 1. The sample is then on hold.
15. **A technician can make an order free.** One set the price to 0, placed an order and put the price
    back, and its 100 reads cost nothing. Yet a late pass needs an admin, since it takes money off a bill.
16. **An unknown filter is ignored.** `GET /samples?status=on_hold` is 200, and lists complete and planned
    samples too. An unknown field in a body is 400.
17. **`/healthz` is 200 while the database is down,** so a monitor that relies on it sees no outage.
