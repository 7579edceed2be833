# Sequencing top-up orders
This is an HTTP service for a university's sequencing lab, and it keeps its data in Postgres.
Researchers send in samples, and order an amount of sequencing for each. Many samples share one run of
the sequencer, and some come out of it with too little. The service finds those, puts them in the next
run, works out who pays, and shows each researcher which samples still hold up a planned comparison.

## The lab's words
- A **read** is a short stretch of decoded DNA. Each sample is ordered for a number of reads.
- A **read type**, such as `2x150`, is a way to set up the sequencer, and has a price. Samples only
  share a run if they were ordered as the same read type.
- A **tag** is a short piece of DNA that's added to a sample, so that its reads can be told from the
  others in its run. Two tags **clash** if they can't be told apart, and then can't share a run.
- An **intake check** is the lab's test of a sample's quality when it arrives. A sample isn't run until
  its check is recorded, and is then run whether it passed or failed.
- A **run** is planned first. It becomes *good* when its results are loaded, and can be marked as
  *failed* at any time. Only the reads of good runs are **usable**.
- A sample is **complete** while it has enough usable reads, and is otherwise **short**.
- A **top-up** is a sample's place in a later run, to make up for reads that a good run was planned to
  give and didn't. All other reads are **initial**. Those include the repeat of a failed run, and the
  rest of an order that didn't fit in one run.

## Who pays
The customer pays for usable reads as they arrive, up to the number ordered, at the price that the
order was placed at. Reads beyond the order are free, and so is a failed run.

The lab pays for the top-ups of a sample that passed its intake check. So if such a sample gets 60 of
its 100 reads and is then topped up, the customer pays for 60. If the sample failed its check, the
customer pays for its top-ups too. They aren't asked first, but they can stop the sample.

A bill is a running total and not an invoice, since it changes when a run is failed or corrected.
Taking payment is left to the lab.

## Trying it
Postgres 14 or later has to be installed. This starts a development database too:

    stet build
    export ADMIN_TOKEN=$(openssl rand -hex 16)
    kit/bin/with-database tmp/main &

Once the server is listening, this takes an order through a top-up, with the admin playing every part:

    api() { curl -s -X "$1" "127.0.0.1:8080$2" -H "Authorization: Bearer $ADMIN_TOKEN" ${3:+--json} ${3:+"$3"}; echo; }
    api POST /read-types '{"name": "2x150", "cents_per_million": 300}'
    api POST /orders '{"name": "leaves", "read_type_id": 1, "samples": [
      {"name": "dry", "tag": "ACGTACGT", "reads_ordered": 20000000},
      {"name": "wet", "tag": "TTGGCCAA", "reads_ordered": 20000000}]}'
    api POST /comparisons '{"name": "drought", "sample_ids": [1, 2]}'
    api POST /intake-checks '{"passed": [1, 2]}'
    api POST /runs '{"read_type_id": 1, "capacity": 400000000}'
    api PUT /runs/1/results '{"samples": [{"sample_id": 1, "reads": 15000000}, {"sample_id": 2, "reads": 26000000}]}'
    api GET /comparisons/1    # "dry" holds it up, and the lab pays for its 5 million reads
    api POST /runs '{"read_type_id": 1, "capacity": 400000000}'
    api PUT /runs/2/results '{"samples": [{"sample_id": 1, "reads": 5500000}]}'
    api GET /orders/1/bill    # 10,500 cents, for 15 and 20 million reads

## Routes
A caller sends their token as `Authorization: Bearer …`. A researcher reaches only their own orders,
samples and comparisons. Staff, who are the technicians and admins, see everyone's.

| Route | Who | What it does |
|-|-|-|
| `POST /accounts` | admin | Adds a `name`, with a `role` of `researcher`, `technician` or `admin` |
| `POST /accounts/:id/token` | admin | Gives the account a new token, and ends its last one |
| `GET /read-types` | any account | Lists the read types, with their prices and top-up policies |
| `POST /read-types` | staff | Adds a read type |
| `PUT /read-types/:id/price` | staff | Sets its `cents_per_million` |
| `PUT /read-types/:id/top-up-policy` | staff | Sets its top-up policy |
| `GET /read-types/:id/queue` | staff | Shows how much is waiting, and the ids that are `on_hold`, lowest first |
| `POST /orders` | any account | Places an order |
| `GET /orders`, `/orders/:id` | owner, staff | Lists orders, or shows one with its samples' progress |
| `GET /orders/:id/bill` | owner, staff | Shows the bill so far |
| `GET /samples?intake=`, `/samples/:id` | owner, staff | Lists samples, or shows one |
| `POST /samples/:id/stop` | owner, staff | Keeps the sample out of any further plan |
| `POST /samples/:id/release` | staff | Gives a sample that's on hold one more top-up |
| `PUT /samples/:id/tag` | staff | Corrects the sample's `tag` |
| `POST /intake-checks` | staff | Records the ids that `passed` and that `failed` |
| `POST /runs` | staff | Plans a read type's next run, of up to `capacity` reads |
| `GET /runs?state=`, `/runs/:id` | staff | Lists runs, or shows one with its samples |
| `DELETE /runs/:id` | staff | Cancels a run that's still planned |
| `PUT /runs/:id/results` | staff | Loads each sample's reads |
| `POST /runs/:id/fail` | staff | Marks the run as failed |
| `POST /comparisons`, `DELETE /comparisons/:id` | owner | Plans a comparison of samples, or drops one |
| `GET /comparisons`, `/comparisons/:id` | owner, staff | Shows whether each `is_ready`, and what it's `held_up_by` |
| `GET /healthz` | anyone, with no token | Says whether the database is answering |

A list takes `limit`, `after` from the last page's `next`, and the filter that's shown above, if it has
one. Any other parameter is 400, with its name in `field`. A write that's sent again with the same
`Idempotency-Key` header within a day is only done once, apart from making a token.

## Day to day
NOTES.md has the finer rules that this section leaves out.

**Samples.** A tag is written in capitals, as `ACGTACGT`, or as `ACGTACGT+TTGGCCAA` if it has two
parts, which are called indexes. A sample's `status` is `awaiting_intake`, `waiting`, `on_hold`,
`planned`, `complete` or `stopped`. While it's waiting, its `next_run` says what it needs and who pays.

**Planning.** A run takes top-ups first and then initial reads, with the oldest sample first within
each. If nothing is waiting, a plan is refused with 409 `nothing_to_run`. If the run has no room for
the first top-up's minimum, it's refused with 409 `capacity_too_small`.

**Top-up policies.** Each read type has a policy. Setting it replaces all four fields, so one that's
left out takes its default.

| Field | What it says | Range | Default |
|-|-|-|-|
| `tolerance_percent` | How far under its order a sample may be, and still be complete | 0 to 20 | 0 |
| `margin_percent` | How much a top-up asks for beyond what's missing | 0 to 200 | 0 |
| `min_top_up_reads` | The smallest top-up that's planned | 1 to a trillion | 1 |
| `max_top_ups` | How many good top-ups a sample gets before it's put on hold | 0 to 100, or null for no limit | null |

An order keeps the tolerance that it was placed at. The other three apply at once to every order, but
change no run that's already planned.

**Correcting an intake check.** Once a sample is in a run, only an admin can change its check, and only
from failed to passed. That's called a *late pass*, and it takes the sample's top-ups off the bill.

**Correcting a tag.** Staff can correct a tag whatever the sample's status. Its planned run and later
plans take the new tag, and finished runs keep the one that they had. A tag that clashes with another
in its planned run is refused with 409 `tag_clash`, since the sample may already be on the sequencer.
If the tags really do clash, staff should cancel or fail that run.

**Correcting a run.** To change a good run's results, or to fail it, add `?overwrite=true`. Without
that, even an admin gets 409 `run_has_results`, since the run's id may have been mistyped. The results
that a good run already has can always be sent again. Failing a run is final.

## Running it for a lab
Set `DATABASE_URL` to your database, and `ADMIN_TOKEN` to a secret of at least 16 bytes. The server
listens on `HOST` and `PORT`, which are 127.0.0.1 and 8080 unless you set them. Any number of copies
can share one database.

`ADMIN_TOKEN` is the token of account 1, the first admin, so that account can't be given another. To
replace it, change the setting and restart. Point a monitor at `/healthz`, which is 200 if the database
answers within 3 s, and otherwise 503.

### Limits on size
An order has up to 1,000 samples, a comparison 2 to 1,000, and a run up to 2,000. A number of reads is
at most a trillion. An account can have 10,000 orders and 10,000 comparisons, which can take some 10 GB
of disk. Nothing else limits what an account stores, or its rate of requests.

Planning slows as a read type's waiting and finished samples grow. It has taken about 4 s with 300,000
waiting, or with 500,000 finished. It runs out of memory at about 1.3 million that are waiting or on
hold, and sooner if they have long names or many runs. Other writes can stop it sooner too: with
900,000 waiting, one intake check a second made it answer 503.

### Upgrading
A new build migrates the database when it starts. Older builds still run on it, with two cautions:
- A build from before top-up policies ignores them. So set a policy only once every copy of the server
  has been replaced.
- A build from before `overwrite` can't change or fail a good run.

## What's proved, and what isn't
### Proved
These are proved of the functions that make each decision, for any history of runs, whenever they
return. The code around those functions is only tested. It finds the samples and their runs, price,
tolerance and policy, acts on the decision, saves it, and sends the reply.

- **Plans.** No two samples in a plan have tags that clash. Two tags clash unless they differ at a
  position that both have, in either index. A plan stays within its capacity, and has at most 2,000
  samples. Each gets what it asked for, except that the last may get less if that fills the run. No new
  plan has a held sample, or a top-up below the minimum. A plan is only empty if nothing is waiting, or
  if a top-up is waiting and the capacity is under the minimum.
- **The queue.** Each short sample is waiting or listed as on hold, unless it's awaiting intake, stopped
  or already planned. Top-ups go first, and then the oldest samples. None loses its tag or its room to
  a sample that's behind it. A waiting sample is only left out of a plan if its tag clashes, the plan
  is full, or the plan ended at a top-up that had no room for the minimum.
- **Yield.** A sample's usable reads are exactly those of its good runs. It's shown as complete
  exactly when they reach its order, less the tolerance. An order is complete when all of its samples
  are. A sample's missing reads are the gap to the full order.
- **Top-ups.** A waiting sample first asks for any initial reads that are still to be run. What its good
  runs fell short by is left to a top-up, if it's still missing by then. A top-up asks for what's
  missing plus the margin, rounded up, or for the minimum if that's more, up to a trillion. However few
  reads a good run gives, its shortfall isn't asked for as initial reads, unless an earlier run is
  failed or has its results overwritten. If runs give a waiting sample what it asks for, it's complete
  after two at most, unless it's put on hold before its top-up.
- **Holds.** A sample is on hold exactly when it would be waiting for a top-up, has had as many good
  ones as the limit allows, and has no release left. Only such a sample can be released, and it then
  waits for a top-up whatever the policy becomes. If that top-up fails, it waits again. If it's good,
  the sample is complete or back on hold, so long as the policy and its earlier runs haven't changed.
- **Policies.** Changing a policy changes neither a sample's charges so far nor whether it's complete.
  That an order keeps the tolerance that it was placed at is only tested.
- **Bills.** Each run of each sample has a line, and the total is their sum. Runs fill an order oldest
  first, and reads beyond the order are free. So is a failed run, and so is a top-up of a sample that
  passed intake. Other reads cost the order's price, with each line rounded down to a cent. That
  includes extra initial reads that happen to cover an earlier shortfall. The payer that's shown for a
  next run is the lab exactly when it's a top-up of a sample that passed intake.
- **Late passes.** Changing a sample's check from failed to passed never raises what it costs.
  Its top-ups become the lab's, and the rest of its charges stay as they were. So do its status and
  what it asks of the next run. That no other change is allowed after a run is checked at run time.
- **Tag corrections.** A new tag is refused as a clash exactly when it clashes with another sample's in
  the same planned run. So a plan that had no clash has none afterward. A sample's tag has no effect on
  its usable reads, its status, its charges so far, or the reads that it asks for next and who pays for
  them. A new tag can still change which later run it gets into.
- **Comparisons.** One is held up by exactly those of its samples that are short, and is ready only if
  there are none.

### Checked at run time
Whichever route writes to it, the database refuses:
- a repeated tag in a run, or a sample in two planned runs;
- a plan that takes a sample's initial reads past its order, leaving out failed runs;
- a change to a planned amount, or to whether it's initial or a top-up;
- a failed run that comes back, or a finished run that's canceled or goes back to being planned;
- a change to a good run's reads, or its failing, unless the server has declared that the transaction
  overwrites that run;
- a change to an intake check once the sample is in a run, unless it's from failed to passed, in a
  transaction that the server has declared to be an admin's;
- a change to a finished run's tags, or a tag in a planned run that isn't its sample's;
- a change to an order, or to a sample's amount, or a stop that's undone;
- a second token for the admin who has `ADMIN_TOKEN`.

### Only tested
- **Finding the waiting samples.** That query has its own copy of the rule for being short, so that
  finished work isn't loaded. A test compares it with the proved rule on 1,736 histories of up to two
  finished runs. Another counts the rows that it reads, to show that it skips samples awaiting intake.
- **Loading and saving.** This includes keeping read types apart, the order of a sample's runs, an
  order's price and tolerance, and the queue's totals. The tests in src/model/ compare the server with
  a plain model after every step of many random histories, nineteen of which have 120 steps.
- **Who may see and do what.** Each route is tried as another researcher, apart from making a token,
  which has its own tests. A scene is also played twice, with different orders and results for one
  researcher, and another has to be sent the same replies both times.
- **Refusing a request.** Tests show that bad input and unknown filters are refused, and that a refused
  request saves nothing. They also show that the server only declares a transaction to be an admin's,
  or an overwrite, when it is one. The database refuses equal tags in a run, but only the server
  refuses other clashes.
- **Callers who act at once, and faults.** Plans, results, releases and corrections race other requests,
  in a few orders each. Results are loaded, and a tag is corrected, under simulated faults. The health
  check is taken through generated outages.
- **Upgrading.** The server is started on rows that were stored under each of four earlier schemas.
- **Size.** test/full_size.py sends the largest requests to two real servers, and plans a run from a
  backlog of 80,000 samples. slow/flood.py times plans beside 9.9 million samples that are awaiting
  intake.

To check all of this, run `stet prove --thorough` and `stet test --thorough --scripts`. Those leave out
slow/flood.py, whose first lines say how to run it.
