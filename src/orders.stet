// Researchers order reads for their samples, and see what those have cost.
import error
import format
import json { Json }
import sql { Row }
import server/db { Page, Tx }
import server/http { Created, MaybeStaff, SignedIn }
import server/row
import server/verbs { Verbs }
import ./access
import ./billing { Charge, Price }
import ./inputs { Name, Paging }
import ./policies { Tolerance }
import ./progress { Kind, PositiveReads, RunState }
import ./read_types
import ./samples { Sample, SampleView }
import ./tags { Tag }

pub fn add_routes(edit router: http.Router<Text>) {
  router.change("POST /orders", place_order)
  router.read("GET /orders", list_orders)
  router.query("GET /orders/:id", show_order)
  router.query("GET /orders/:id/bill", show_bill)
}

data NewSample is Json, Row { name: Name, tag: Tag, reads_ordered: PositiveReads }
type NewSamples = List<NewSample> where 1 <= it.size <= 1_000
data NewOrder is Json { name: Name, read_type_id: Int, samples: NewSamples }
data Placed is Json { id: Int, sample_ids: List<Int> }

// An order's samples may share a tag. They then go in different runs.
fn place_order(caller: SignedIn<Text>, edit tx: Tx, new: NewOrder) -> Created<Placed> {
  read_type = read_types.named_in_body(edit tx, new.read_type_id)
  tolerance = read_type.policy.value.tolerance_percent
  id = row.required(tx.execute_one<Int>("""
    insert into {access.own_orders(caller)} (name, read_type_id, cents_per_million, tolerance_percent)
    values ({new.name}, {new.read_type_id}, {read_type.cents_per_million}, {tolerance}) returning id
    """))

  own_samples = access.own(caller).samples()
  _ = tx.insert_all(own_samples.under_parent(id), new.samples)
  sample_ids = tx.all<Int>("select id from {own_samples} where order_id = {id} order by id")
  Created(Placed { id, sample_ids })
}

data Order is Json, Row {
  id: Int,
  researcher_id: Int,
  name: Text,
  read_type_id: Int,
  cents_per_million: Price,
  tolerance_percent: Tolerance,
  placed_at: Moment,
}

fn list_orders(user: MaybeStaff<Text>, request: http.Request, paging: Paging) -> Page<Order> {
  db.page<Order>(access.visible(user).orders, "id", inputs.page(request, paging))
}

data OrderView is Json { order: format.Flat<Order>, is_complete: Bool, samples: List<SampleView> }

fn Order.view(take self, ordered: [Sample]) -> OrderView {
  claim result.is_complete == not ordered.any(sample => progress.is_short(sample.progress))

  views = ordered.map(sample => sample.view())
  OrderView {
    order: format.Flat(self),
    is_complete: views.all(view => view.status == :complete),
    samples: views,
  }
}

fn show_order(user: MaybeStaff<Text>, edit tx: Tx, id: Int) -> OrderView {
  reach = access.visible(user)
  order = error.found(tx.find<Order>(reach.orders, id))
  order.view(samples.load(edit tx, reach, "order_id = {id}"))
}

data BillLine is Json {
  sample_id: Int,
  run_id: Int,
  run_state: RunState,
  kind: Kind,
  charge: format.Flat<Charge>,
}

data Bill is Json { cents_per_million: Price, total_cents: Int, lines: List<BillLine> }

fn bill_lines(sample: Sample, price: Price) -> List<BillLine> {
  // Each run has one line, with its own charge.
  claim result.size == sample.progress.placements.size
  claim every at, line in result {
    run = sample.progress.placements[at]
    line.sample_id == sample.id
      and line.run_id == run.run_id
      and line.run_state == run.run_state
      and line.kind == run.kind
  }

  claim result.map(line => line.charge.value) == billing.charges(sample.progress, price)
  claim result.sum(line => line.charge.value.cents) * 1_000_000
    <= billing.chargeable_reads(sample.progress) * price

  var lines = List<BillLine>()
  for at, charge in billing.charges(sample.progress, price) {
    placement = sample.progress.placements[at]
    lines.push(BillLine {
      sample_id: sample.id,
      run_id: placement.run_id,
      run_state: placement.run_state,
      kind: placement.kind,
      charge: format.Flat(charge),
    })
  }

  lines
}

pub proof fn a_tag_never_changes_a_bill(sample: Sample, tag: Tag, price: Price) {
  claim bill_lines(Sample { ..sample, tag }, price) == bill_lines(sample, price)
}

fn bill(ordered: [Sample], price: Price) -> Bill {
  claim result.cents_per_million == price
  claim result.lines == ordered.flat_map(sample => bill_lines(sample, price))
  claim result.total_cents == result.lines.sum(line => line.charge.value.cents)
  claim result.total_cents * 1_000_000
    <= ordered.sum(sample => billing.chargeable_reads(sample.progress)) * price

  var lines = List<BillLine>()
  for at, sample in ordered {
    invariant lines.sum(line => line.charge.value.cents) * 1_000_000
      <= ordered[..at].sum(each => billing.chargeable_reads(each.progress)) * price

    lines.append(bill_lines(sample, price))
  }

  Bill { cents_per_million: price, total_cents: lines.sum(line => line.charge.value.cents), lines }
}

// The bill so far, with a line for each run of each sample.
fn show_bill(user: MaybeStaff<Text>, edit tx: Tx, id: Int) -> Bill {
  reach = access.visible(user)
  order = error.found(tx.find<Order>(reach.orders, id))
  bill(samples.load(edit tx, reach, "order_id = {id}"), order.cents_per_million)
}
