// Technicians plan runs. A run holds many researchers' samples, so only staff see one.
import error
import format
import json { Json }
import sql { Row }
import server/db { Page, Tx }
import server/http { Created, Staff }
import server/row
import server/verbs { Verbs }
import ./access { ReadType }
import ./inputs { Paging }
import ./planner { Slot }
import ./progress { Kind, Need, PositiveReads, RunState }
import ./read_types
import ./samples { Sample }

pub fn add_routes(edit router: http.Router<Text>) {
  // These two read every waiting or held sample of a read type.
  router.with(http.Options { cpu: 10s, memory: 512 << 20 }, group => {
    group.query("GET /read-types/:id/queue", show_queue)
    group.change("POST /runs", plan_run)
  })

  router.read("GET /runs", list_runs)
  router.query("GET /runs/:id", show_run)
  router.change("DELETE /runs/:id", cancel_run)
}

fn requests(candidates: [Sample]) -> List<Slot> {
  // Each sample that's waiting asks once, under its own tag, for just what it needs.
  spec asking = candidates.filter(sample => progress.is_waiting(sample.progress))
  claim result.size == asking.size
  claim every at, slot in result {
    sample = asking[at]
    slot.sample_id == sample.id
      and slot.tag == sample.tag
      and sample.progress.need() == Need { kind: slot.kind, reads: slot.reads }
      and (slot.kind == :initial or slot.reads >= sample.progress.policy.min_top_up_reads)
  }

  candidates.filter_map(sample => {
    need = try sample.progress.need()
    Slot { sample_id: sample.id, tag: sample.tag, kind: need.kind, reads: need.reads }
  })
}

// Until Postgres's statistics catch up with a flood of orders, it expects millions of rows from
// `load_candidates`, and would spend much longer compiling that query than running it. This lasts
// until the transaction ends.
fn turn_off_jit(edit tx: Tx) { _ = tx.one<Text>("select set_config('jit', 'off', true)") }

// Returns a read type's samples that are short, have had their intake check and aren't stopped.
// Each is waiting, on hold or already planned. The rest of the lab's work isn't loaded.
fn load_candidates(edit tx: Tx, staff: Staff<Text>, read_type_id: Int) -> List<Sample> {
  lab = access.whole_lab(staff)

  // This has to match checked_sample_by_order's test, or Postgres reads all that are awaiting
  // intake.
  is_checked: sql.Where<access.Samples> = "intake <> 'pending'"

  // With a join in place of the array, Postgres scans every read type's samples.
  is_of_read_type: sql.Where<access.Samples> = """
    order_id = any(array(
      select orders.id from {lab.orders} where orders.read_type_id = {read_type_id}))
    """

  // This repeats progress.is_short where no proof can see it, so runs.tests compares it with `need`
  // on every short history.
  is_short: sql.Where<access.Samples> = """
    exists (
      select 1 from {lab.orders} where orders.id = sample.order_id
      and (100 - orders.tolerance_percent) * sample.reads_ordered > 100 * (
        select coalesce(sum(placement.reads), 0) from {lab.placements()}
        where placement.sample_id = sample.id and placement.run_state = 'good'))
    """

  samples.load(edit tx, lab, "{is_checked} and not is_stopped and {is_of_read_type} and {is_short}")
}

data Demand is Json { samples: Int, reads: Int }
data Queue is Json { top_up: Demand, initial: Demand, on_hold: List<Int> }

fn demand(slots: [Slot], kind: Kind) -> Demand {
  of_kind = slots.filter(slot => slot.kind == kind)
  Demand { samples: of_kind.size, reads: of_kind.sum(slot => Int(slot.reads)) }
}

fn held_ids(candidates: [Sample]) -> List<Int> {
  claim result
    == candidates.filter(sample => progress.is_held(sample.progress)).map(sample => sample.id)

  candidates.filter(sample => sample.progress.status() == :on_hold).map(sample => sample.id)
}

pub proof fn no_short_sample_is_forgotten(candidates: [Sample]) {
  claim every sample in candidates {
    if progress.is_short(sample.progress) {
      sample.progress.is_stopped
        or sample.progress.intake == :pending
        or sample.progress.placements.any(each => each.run_state == :planned)
        or requests(candidates).any(slot => slot.sample_id == sample.id)
        or held_ids(candidates).has(sample.id)
    }
  }
}

pub proof fn no_held_sample_is_planned(
  candidates: [Sample],
  capacity: PositiveReads,
  min_top_up: PositiveReads,
) {
  require every sample in candidates { sample.progress.policy.min_top_up_reads == min_top_up }

  claim every slot in planner.plan(requests(candidates), capacity, min_top_up) {
    any sample in candidates {
      sample.id == slot.sample_id and not progress.is_held(sample.progress)
    }
  }
}

fn show_queue(staff: Staff<Text>, edit tx: Tx, id: Int) -> Queue {
  _ = error.found(tx.find<ReadType>(access.read_types(), id))
  turn_off_jit(edit tx)
  candidates = load_candidates(edit tx, staff, id)
  slots = requests(candidates)
  Queue {
    top_up: demand(slots, :top_up),
    initial: demand(slots, :initial),
    on_hold: held_ids(candidates),
  }
}

data NewRun is Json { read_type_id: Int, capacity: PositiveReads }
data Planned is Json { id: Int, sample_ids: List<Int> }

data NewPlacement is Row { run_id: Int, sample_id: Int, tag: Text, kind: Kind, planned_reads: Int }

fn plan_run(staff: Staff<Text>, edit tx: Tx, new: NewRun) -> Created<Planned> {
  policy = read_types.named_in_body(edit tx, new.read_type_id).policy.value
  turn_off_jit(edit tx)
  waiting = requests(load_candidates(edit tx, staff, new.read_type_id))
  if waiting.is_empty() {
    fail error.conflict("No sample of that read type is waiting.", code: "nothing_to_run")
  }

  slots = planner.plan(waiting, new.capacity, policy.min_top_up_reads)
  if slots.is_empty() {
    fail error.conflict(
      "A top-up is waiting, and that capacity is under the minimum for one.",
      code: "capacity_too_small",
    )
  }

  id = row.required(tx.execute_one<Int>("""
    insert into {access.runs(staff)} (read_type_id, capacity)
    values ({new.read_type_id}, {new.capacity}) returning id
    """))

  _ = tx.insert_all(
    access.placements(staff),
    slots.map(slot => NewPlacement {
      run_id: id,
      sample_id: slot.sample_id,
      tag: slot.tag,
      kind: slot.kind,
      planned_reads: slot.reads,
    }),
  )

  Created(Planned { id, sample_ids: slots.map(slot => slot.sample_id).sorted() })
}

data Run is Json, Row {
  id: Int,
  read_type_id: Int,
  capacity: Int,
  state: RunState,
  planned_at: Moment,
}

data Filter is http.Query { state: RunState? = none }
const filter_names = inputs.filter_names<Filter>()

fn list_runs(
  staff: Staff<Text>,
  request: http.Request,
  filter: Filter,
  paging: Paging,
) -> Page<Run> {
  var rows = access.runs(staff)
  if filter.state is some(state) { rows = rows.where("state = {state}") }
  db.page<Run>(rows, "id", inputs.page(request, paging, filter_names))
}

data Entry is Json, Row {
  sample_id: Int,
  name: Text,
  tag: Text,
  kind: Kind,
  planned_reads: Int,
  reads: Int,
}

data RunView is Json { run: format.Flat<Run>, samples: List<Entry> }

fn show_run(staff: Staff<Text>, edit tx: Tx, id: Int) -> RunView {
  run = error.found(tx.find<Run>(access.runs(staff), id))
  entries = tx.all<Entry>("""
    select placement.*, sample.name from {access.placements(staff)}
    join {access.whole_lab(staff).samples()} on sample.id = placement.sample_id
    where placement.run_id = {id} order by placement.sample_id
    """)
  RunView { run: format.Flat(run), samples: entries }
}

// Its samples go back to waiting.
fn cancel_run(staff: Staff<Text>, edit tx: Tx, id: Int) {
  tx.must_change("delete from {access.runs(staff)} where id = {id}")
}
