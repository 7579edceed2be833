# Sequencing top-up orders
A lab's HTTP service, on Postgres. Researchers order a number of reads for each sample. Technicians
plan runs and load their results. The service totals each sample's usable reads, puts those that
fell short into the next run, decides who pays, and shows which samples hold up each comparison.

## Running it
Postgres 14 or later has to be installed. This starts a development database too:

    stet build
    export ADMIN_TOKEN=$(openssl rand -hex 16)
    kit/bin/with-database tmp/main &

To use your own database, set `DATABASE_URL`. The server listens on `HOST` and `PORT`, which are
127.0.0.1 and 8080 unless you set them. Once it's listening, this takes an order through a top-up,
with the admin playing every part:

    api() { curl -s -X "$1" "127.0.0.1:8080$2" -H "Authorization: Bearer $ADMIN_TOKEN" ${3:+--json} ${3:+"$3"}; echo; }
    api POST /read-types '{"name": "2x150", "cents_per_million": 300}'
    api POST /orders '{"name": "leaves", "read_type_id": 1, "samples": [
      {"name": "dry", "tag": "ACGTACGT", "reads_ordered": 20000000},
      {"name": "wet", "tag": "TTGGCCAA", "reads_ordered": 20000000}]}'
    api POST /comparisons '{"name": "drought", "sample_ids": [1, 2]}'
    api POST /intake-checks '{"passed": [1, 2]}'
    api POST /runs '{"read_type_id": 1, "capacity": 400000000}'
    api PUT /runs/1/results '{"samples": [{"sample_id": 1, "reads": 15000000}, {"sample_id": 2, "reads": 26000000}]}'
    api GET /comparisons/1    # "dry" holds it up, and the lab pays for its 5 million reads
    api POST /runs '{"read_type_id": 1, "capacity": 400000000}'
    api PUT /runs/2/results '{"samples": [{"sample_id": 1, "reads": 5500000}]}'
    api GET /orders/1/bill    # 10,500 cents, for 15 and 20 million reads

## Routes
A researcher reaches only their own orders, samples and comparisons. Staff, who are the technicians
and admins, see everyone's.

| Route | Who | What it does |
|-|-|-|
| `POST /accounts` | admin | Adds a `name` with a `role` of `researcher`, `technician` or `admin` |
| `POST /accounts/:id/token` | admin | Gives the account a new bearer token, and ends its last one |
| `GET /read-types` | any account | The price list |
| `POST /read-types`, `PUT /read-types/:id/price` | staff | Adds a read type, or sets its `cents_per_million` |
| `POST /orders` | any account | Orders up to 1,000 samples. A tag is `ACGT…`, or `ACGT…+ACGT…` for two indexes |
| `GET /orders`, `/orders/:id`, `/orders/:id/bill` | owner, staff | Orders, their samples' progress, and the bill so far |
| `GET /samples?intake=`, `/samples/:id` | owner, staff | A `status` is `awaiting_intake`, `waiting`, `planned`, `complete` or `stopped`. A waiting sample's `next_run` says what it needs and who pays |
| `POST /samples/:id/stop` | owner, staff | Keeps the sample out of any further run |
| `POST /intake-checks` | staff | Records the ids that `passed` and that `failed` |
| `GET /read-types/:id/queue` | staff | How many samples and reads are waiting |
| `POST /runs`, `DELETE /runs/:id` | staff | Plans the next run, of `capacity` reads and up to 2,000 samples, or cancels a plan |
| `GET /runs?state=`, `/runs/:id` | staff | Runs, which are `planned`, `good` or `failed`, and their samples |
| `PUT /runs/:id/results`, `POST /runs/:id/fail` | staff | Loads each sample's reads, or marks the run as failed |
| `POST /comparisons`, `DELETE /comparisons/:id` | owner | Plans a comparison of 2 to 1,000 samples, or drops one |
| `GET /comparisons`, `/comparisons/:id` | owner, staff | Whether each `is_ready`, and what it's `held_up_by` |

A list takes `limit`, and `after` from the last page's `next`. A write that's sent again with the
same `Idempotency-Key` header is only done once, apart from making a token. NOTES.md has the finer
rules, and the open questions about who pays.

## What's proved, and what isn't
These are proved of the functions that make each decision, for any history of runs:
- A plan never has two samples with the same tag, exceeds its capacity, or gives a sample more reads
  than it asked for. While it has room, only a clash of tags keeps a waiting sample out.
- A sample's usable reads are exactly those of its good runs, and it's complete exactly when they
  reach its order. One that's short asks for more, unless it's unchecked, stopped or already planned.
- A sample never costs more than the price of the reads that were both ordered and delivered. A
  failed run costs nothing, and nor does a top-up of a sample that passed intake.
- A comparison is held up by exactly those of its samples that are short.

The database itself refuses a repeated tag in a run, a sample in two planned runs, a failed run that
comes back, and a change to an intake check once the sample is in a run.

The rest is only tested: reading and saving the rows that those functions work on, which reads count
as a top-up, which run a surplus falls in, the order of the queue, clashes between tags of different
lengths, adding up the bill, who may call what, and callers who act at once. Generated histories are
compared with a plain model, and test/full_size.py sends the largest requests to two real servers.
