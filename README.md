# Sequencing top-up orders
A lab's HTTP service, on Postgres. Researchers order a number of reads for each sample. Technicians
plan runs and load their results. The service totals each sample's usable reads, puts those that
fell short into the next run, decides who pays, and shows which samples hold up each comparison. Each
read type's top-up policy says how close is enough, how large a top-up is, and how many a sample gets
before it's put on hold.

## Running it
Postgres 14 or later has to be installed. This starts a development database too:

    stet build
    export ADMIN_TOKEN=$(openssl rand -hex 16)
    kit/bin/with-database tmp/main &

To use your own database, set `DATABASE_URL`. The server listens on `HOST` and `PORT`, which are
127.0.0.1 and 8080 unless you set them. Once it's listening, this takes an order through a top-up,
with the admin playing every part:

    api() { curl -s -X "$1" "127.0.0.1:8080$2" -H "Authorization: Bearer $ADMIN_TOKEN" ${3:+--json} ${3:+"$3"}; echo; }
    api POST /read-types '{"name": "2x150", "cents_per_million": 300}'
    api POST /orders '{"name": "leaves", "read_type_id": 1, "samples": [
      {"name": "dry", "tag": "ACGTACGT", "reads_ordered": 20000000},
      {"name": "wet", "tag": "TTGGCCAA", "reads_ordered": 20000000}]}'
    api POST /comparisons '{"name": "drought", "sample_ids": [1, 2]}'
    api POST /intake-checks '{"passed": [1, 2]}'
    api POST /runs '{"read_type_id": 1, "capacity": 400000000}'
    api PUT /runs/1/results '{"samples": [{"sample_id": 1, "reads": 15000000}, {"sample_id": 2, "reads": 26000000}]}'
    api GET /comparisons/1    # "dry" holds it up, and the lab pays for its 5 million reads
    api POST /runs '{"read_type_id": 1, "capacity": 400000000}'
    api PUT /runs/2/results '{"samples": [{"sample_id": 1, "reads": 5500000}]}'
    api GET /orders/1/bill    # 10,500 cents, for 15 and 20 million reads

## Routes
A researcher reaches only their own orders, samples and comparisons. Staff, who are the technicians
and admins, see everyone's.

| Route | Who | What it does |
|-|-|-|
| `POST /accounts` | admin | Adds a `name` with a `role` of `researcher`, `technician` or `admin` |
| `POST /accounts/:id/token` | admin | Gives the account a new bearer token, and ends its last one. Account 1 is refused, since its token is `ADMIN_TOKEN`: change that and restart |
| `GET /read-types` | any account | The price list, with each read type's top-up policy |
| `POST /read-types`, `PUT /read-types/:id/price` | staff | Adds a read type, or sets its `cents_per_million` |
| `PUT /read-types/:id/top-up-policy` | staff | Sets `tolerance_percent` (0 to 20), `margin_percent` (0 to 200), `min_top_up_reads` (1 to a trillion) and `max_top_ups` (0 to 100, or null for no limit). One that's left out takes its default, which is 0, 0, 1 and null |
| `POST /orders` | any account | Orders up to 1,000 samples. A tag is `ACGT…`, or `ACGT…+ACGT…` for two indexes |
| `GET /orders`, `/orders/:id`, `/orders/:id/bill` | owner, staff | Orders, their samples' progress, and the bill so far |
| `GET /samples?intake=`, `/samples/:id` | owner, staff | A `status` is `awaiting_intake`, `waiting`, `on_hold`, `planned`, `complete` or `stopped`. A waiting sample's `next_run` says what it needs and who pays |
| `POST /samples/:id/stop` | owner, staff | Keeps the sample out of any further run |
| `POST /samples/:id/release` | staff | Gives a sample that's on hold one more top-up |
| `PUT /samples/:id/tag` | staff | Corrects the sample's `tag`, whatever its status. Its planned run shows the new one, and finished runs keep theirs. A tag that clashes with another in its planned run is 409 `tag_clash`, since the sample may already be on the sequencer. If the tags really do clash, staff should cancel or fail that run |
| `POST /intake-checks` | staff | Records the ids that `passed` and that `failed`. Once a sample is in a run, only an admin can change its check, and only from failed to passed, which takes its top-ups off the bill |
| `GET /read-types/:id/queue` | staff | How many samples and reads are waiting, and the ids that are `on_hold`, lowest first |
| `POST /runs`, `DELETE /runs/:id` | staff | Plans the next run, of `capacity` reads and up to 2,000 samples, or cancels a plan. With nothing waiting that's 409 `nothing_to_run`, and with no room for the first top-up's minimum, 409 `capacity_too_small` |
| `GET /runs?state=`, `/runs/:id` | staff | Runs, which are `planned`, `good` or `failed`, and their samples |
| `PUT /runs/:id/results`, `POST /runs/:id/fail` | staff | Loads each sample's reads, or marks the run as failed. To change a good run's results or to fail it, add `?overwrite=true`. Otherwise that's 409 `run_has_results`, even for an admin, since the id may be mistyped. The results that it already has can always be sent again |
| `POST /comparisons`, `DELETE /comparisons/:id` | owner | Plans a comparison of 2 to 1,000 samples, or drops one |
| `GET /comparisons`, `/comparisons/:id` | owner, staff | Whether each `is_ready`, and what it's `held_up_by` |
| `GET /healthz` | anyone, with no token | 200 if the database answers within 3 s, and otherwise 503 |

A list takes `limit`, `after` from the last page's `next`, and the filter that's shown above, if it has
one. Any other parameter is 400, with its name in `field`. A write that's sent again with the same
`Idempotency-Key` header within a day is only done once, apart from making a token. NOTES.md has the
finer rules, such as who pays for what.

A build from before top-up policies still runs on this database, but ignores them. So set a policy
only once every copy of the server has been replaced. A build from before `overwrite` runs too, but
can't change or fail a good run.

## What's proved, and what isn't
### Proved
These are proved of the functions that make each decision, for any history of runs, whenever they
return. The code around those functions is only tested. It finds the samples and their runs, price,
tolerance and policy, acts on the decision, saves it, and sends the reply.

A sample is *short* until it's complete. *Initial* reads are any that aren't a top-up.
- **Plans.** No two samples in a plan have tags that clash. Two tags clash unless they differ at a
  position that both have, in either index. A plan stays within its capacity, and has at most 2,000
  samples. Each gets what it asked for, except that the last may get less if that fills the run. No new
  plan has a held sample, or a top-up below the minimum. A plan is only empty if nothing is waiting, or
  if a top-up is waiting and the capacity is under the minimum.
- **The queue.** Each short sample is waiting or listed as on hold, unless it's awaiting intake, stopped
  or already planned. Top-ups go first, and then the oldest samples. None loses its tag or its room to
  a sample that's behind it. A waiting sample is only left out of a plan if its tag clashes, the plan
  is full, or the plan ended at a top-up that had no room for the minimum.
- **Yield.** A sample's usable reads are exactly those of its good runs. It's shown as complete
  exactly when they reach its order, less the tolerance. An order is complete when all of its samples
  are. A sample's missing reads are the gap to the full order.
- **Top-ups.** A waiting sample first asks for any initial reads that are still to be run. What its good
  runs fell short by is left to a top-up, if it's still missing by then. A top-up asks for what's
  missing plus the margin, rounded up, or for the minimum if that's more, up to a trillion. However few
  reads a good run gives, its shortfall isn't asked for as initial reads, unless an earlier run is
  failed or has its results overwritten. If runs give a waiting sample what it asks for, it's complete
  after two at most, unless it's put on hold before its top-up.
- **Holds.** A sample is on hold exactly when it would be waiting for a top-up, has had as many good
  ones as the limit allows, and has no release left. Only such a sample can be released, and it then
  waits for a top-up whatever the policy becomes. If that top-up fails, it waits again. If it's good,
  the sample is complete or back on hold, so long as the policy and its earlier runs haven't changed.
- **Policies.** Changing a policy changes neither a sample's charges so far nor whether it's complete.
  That an order keeps the tolerance that it was placed at is only tested.
- **Bills.** Each run of each sample has a line, and the total is their sum. Runs fill an order oldest
  first, and reads beyond the order are free. So is a failed run, and so is a top-up of a sample that
  passed intake. Other reads cost the order's price, with each line rounded down to a cent. That
  includes extra initial reads that happen to cover an earlier shortfall. The payer that's shown for a
  next run is the lab exactly when it's a top-up of a sample that passed intake.
- **Intake corrections.** Changing a sample's check from failed to passed never raises what it costs.
  Its top-ups become the lab's, and the rest of its charges stay as they were. So do its status and
  what it asks of the next run. That no other change is allowed after a run is checked at run time.
- **Tag corrections.** A new tag is refused as a clash exactly when it clashes with another sample's in
  the same planned run. So a plan that had no clash has none afterward. A sample's tag has no effect on
  its usable reads, its status, its charges so far, or the reads that it asks for next and who pays for
  them. A new tag can still change which later run it gets into.
- **Comparisons.** One is held up by exactly those of its samples that are short, and is ready only if
  there are none.

### Checked at run time
Whichever route writes to it, the database refuses:
- a repeated tag in a run, or a sample in two planned runs;
- a plan that takes a sample's initial reads past its order, leaving out failed runs;
- a change to a planned amount, or to whether it's initial or a top-up;
- a failed run that comes back, or a finished run that's canceled or goes back to being planned;
- a change to a good run's reads, or its failing, unless the server has declared that the transaction
  overwrites that run;
- a change to an intake check once the sample is in a run, unless it's from failed to passed, in a
  transaction that the server has declared to be an admin's;
- a change to a finished run's tags, or a tag in a planned run that isn't its sample's;
- a change to an order, or to a sample's amount, or a stop that's undone;
- a second token for the admin who has `ADMIN_TOKEN`.

### Only tested
- **Finding the waiting samples.** That query has its own copy of the rule for being short, so that
  finished work isn't loaded. src/runs.tests compares it with the proved rule on 1,736 histories,
  which have up to two finished runs each, at tolerances of 0 and 7 percent.
- **Loading and saving rows,** which includes keeping read types apart, the order of a sample's runs,
  an order's price and tolerance, releases, the queue's totals and the order of its held ids.
  src/model.tests compares the server with a plain model, on generated histories of up to 20 steps and
  nineteen of 120. They have two researchers, two read types, tags of several lengths, changed prices
  and policies, releases, corrected tags, intake checks and results, mistyped run ids, and restarts.
- **Setting a policy.** src/policies.tests checks its ranges and defaults, that it leaves a planned run
  alone, and that rows stored before policies have the defaults.
- **Who may see and do what.** src/main.tests tries each route as another researcher, apart from making
  a token, which src/accounts.tests covers. It also plays a scene twice, with different orders and
  results for one researcher, and expects another to be sent the same replies and refusals.
- **Correcting an intake check.** src/samples.tests checks that only an admin's request is declared to
  be one, that a refused request saves nothing, and that a sample stored by the last release can be
  corrected. The model's histories have corrections by both kinds of staff.
- **Correcting a tag.** src/tag_corrections.tests checks what samples, orders and runs then show,
  including runs stored by the last release, and that a refused request saves nothing. The database
  refuses equal tags in a run, but only the server refuses other clashes.
- **Overwriting a run.** src/overwrites.tests checks that only a request with `overwrite=true` is
  declared to overwrite, and that runs stored by an earlier release are kept too.
- **Callers who act at once, and faults.** Plans race each other, and results race other results, a
  plan, a cancel and a failing of their run, in a few orders each. An intake correction races results
  and other checks. A release races another and a stop, and a new policy races a plan. A tag's
  correction races another, a plan, results and a failing of its run. Results are also loaded, and a
  tag corrected, under simulated faults.
- **Lists.** src/inputs.tests sends each one generated parameters, and expects it to take only its own.
- **The health check.** src/health.tests takes the database through generated outages and returns.
- **Size.** test/full_size.py sends the largest requests to two real servers, and plans a run from a
  backlog of 80,000 samples. Planning slows as a read type's waiting and finished samples grow. It has
  taken about 4 s with 300,000 waiting, or with 500,000 finished. It runs out of memory at about
  1.3 million that are waiting or on hold, and sooner if they have long names or many runs. Other
  writes can stop it sooner too: with 900,000 waiting, one intake check a second made it answer 503.
- **Samples that are awaiting intake.** src/runs.tests has Postgres count the rows that a plan reads,
  to show that it skips them. slow/flood.py, which the gate doesn't run, times plans and the queue
  beside 9.9 million of them, during intake checks.
