// Samples: their progress, their tags and intake checks, and stopping or releasing them.
import error
import json { Json }
import sql { Row }
import server/db { Page, Tx }
import server/http { MaybeStaff, Staff }
import server/verbs { Verbs }
import ./access { Reach }
import ./billing { Payer }
import ./inputs { Paging }
import ./permits
import ./policies { Policy, Tolerance }
import ./progress { Intake, Kind, Placement, PositiveReads, Progress, Status }
import ./tags { Tag }

pub fn add_routes(edit router: http.Router<Text>) {
  router.query("GET /samples", list_samples)
  router.query("GET /samples/:id", show_sample)
  router.change("POST /samples/:id/stop", stop)
  router.change("POST /samples/:id/release", release)
  router.change("PUT /samples/:id/tag", correct_tag)
  router.change("POST /intake-checks", record_intake)
}

pub data Sample { id: Int, order_id: Int, name: Text, tag: Tag, progress: Progress }

data SampleRow is Row {
  id: Int,
  order_id: Int,
  name: Text,
  tag: Tag,
  reads_ordered: PositiveReads,
  order_tolerance: Tolerance,
  policy: Policy,
  intake: Intake,
  is_stopped: Bool,
  top_ups_at_release: Int?,
}

data PlacementRow is Row { sample_id: Int, placement: Placement }

// Returns the samples within reach that meet `condition`, oldest first.
pub fn load(edit tx: Tx, reach: Reach, take condition: sql.Where<access.Samples>) -> List<Sample> {
  rows = tx.all<SampleRow>("""
    select sample.*, orders.tolerance_percent as order_tolerance, read_type.tolerance_percent,
      read_type.margin_percent, read_type.min_top_up_reads, read_type.max_top_ups
    from {reach.samples().where(condition)}
    join {reach.orders} on orders.id = sample.order_id
    join {access.read_types()} on read_type.id = orders.read_type_id
    order by sample.id
    """)
  var placements = Map.of(rows, row => (row.id, List<Placement>()))
  for found in tx.all<PlacementRow>(
    "select * from {reach.placements()} where sample_id = any({placements.keys()}) order by run_id"
  ) {
    placements[found.sample_id].push(found.placement)
  }

  rows.map(row => Sample {
    id: row.id,
    order_id: row.order_id,
    name: row.name,
    tag: row.tag,
    progress: Progress {
      reads_ordered: row.reads_ordered,
      tolerance_percent: row.order_tolerance,
      policy: row.policy,
      intake: row.intake,
      is_stopped: row.is_stopped,
      top_ups_at_release: row.top_ups_at_release,
      placements: placements[row.id],
    },
  })
}

pub data NextRun is Json { kind: Kind, reads: Int, payer: Payer }

pub data SampleView is Json {
  id: Int,
  order_id: Int,
  name: Text,
  tag: Text,
  intake: Intake,
  is_stopped: Bool,
  status: Status,
  reads_ordered: Int,
  usable_reads: Int,
  missing_reads: Int,
  next_run: NextRun?,  // only while it's waiting
}

pub fn Sample.view(self) -> SampleView {
  claim result.id == @id and result.tag == @tag and result.status == @progress.status()
  claim result.usable_reads == progress.good_reads(@progress.placements)
  claim result.missing_reads == max(@progress.reads_ordered - result.usable_reads, 0)
  claim result.next_run.map(next => (next.kind, next.reads))
    == @progress.need().map(need => (need.kind, Int(need.reads)))
  claim if result.next_run is some(next) {
    (next.payer == :lab) == (next.kind == :top_up and @progress.intake == :passed)
  }

  SampleView {
    id: @id,
    order_id: @order_id,
    name: @name,
    tag: @tag,
    intake: @progress.intake,
    is_stopped: @progress.is_stopped,
    status: @progress.status(),
    reads_ordered: @progress.reads_ordered,
    usable_reads: @progress.usable_reads(),
    missing_reads: @progress.missing_reads(),
    next_run: @progress.need().map(need => NextRun {
      kind: need.kind,
      reads: need.reads,
      payer: billing.payer(need.kind, @progress.intake),
    }),
  }
}

pub proof fn a_tag_never_changes_progress(sample: Sample, tag: Tag) {
  claim Sample { ..sample, tag }.view() == SampleView { ..sample.view(), tag }
}

data Filter is http.Query { intake: Intake? = none }
data Listed is Row { id: Int }

fn list_samples(
  user: MaybeStaff<Text>,
  edit tx: Tx,
  request: http.Request,
  filter: Filter,
  paging: Paging,
) -> Page<SampleView> {
  reach = access.visible(user)
  var rows = reach.samples()
  if filter.intake is some(intake) { rows = rows.where("intake = {intake}") }
  page = tx.page<Listed>(rows, "id", inputs.page(request, paging, filters: ["intake"]))
  ids = page.items.map(listed => listed.id)
  Page {
    items: load(edit tx, reach, "id = any({ids})").map(sample => sample.view()),
    next: page.next,
  }
}

fn show_sample(user: MaybeStaff<Text>, edit tx: Tx, id: Int) -> SampleView {
  [sample] = load(edit tx, access.visible(user), "id = {id}") else fail error.not_found()
  sample.view()
}

// A run that's already planned goes ahead, since it may be on the sequencer by now.
fn stop(user: MaybeStaff<Text>, edit tx: Tx, id: Int) {
  tx.must_change("update {access.visible(user).samples()} set is_stopped = true where id = {id}")
}

fn release(staff: Staff<Text>, edit tx: Tx, id: Int) {
  lab = access.whole_lab(staff)
  var found = load(edit tx, lab, "id = {id}")
  edit sample = found.first() else fail error.not_found()
  if not sample.progress.release() { fail error.conflict("That sample isn't on hold.") }
  tx.must_change("""
    update {lab.samples()} set top_ups_at_release = {sample.progress.top_ups_at_release}
    where id = {id}
    """)
}

data Tagged is Row { sample_id: Int, tag: Tag }

// Returns the id of a sample in this planned run that keeps sample `id` from having `tag`.
fn clashing_sample(run: [Tagged], id: Int, tag: Tag) -> Int? {
  claim (result is none)
    == run.all(other => other.sample_id == id or not tags.clash(other.tag, tag))
  claim if result is some(found) {
    found != id and run.any(other => other.sample_id == found and tags.clash(other.tag, tag))
  }

  run.first_where(other => other.sample_id != id and tags.clash(other.tag, tag))?.sample_id
}

spec fn can_be_told_apart(run: [Tagged]) -> Bool {
  every i in 0..run.size {
    every j in 0..i {
      run[j].sample_id != run[i].sample_id
        and run[j].tag != run[i].tag
        and not tags.clash(run[j].tag, run[i].tag)
    }
  }
}

// No correction that's allowed lets one sample's reads be taken for another's.
pub proof fn a_corrected_plan_has_no_clash(run: [Tagged], id: Int, tag: Tag) {
  require can_be_told_apart(run) and clashing_sample(run, id, tag) is none

  claim can_be_told_apart(run.map(each => if each.sample_id == id {
    Tagged { ..each, tag }
  } else {
    each
  }))
}

data NewTag is Json { tag: Tag }

// The database carries the tag to the sample's planned run. It only refuses an equal tag there, so
// this has to look for a clash.
fn correct_tag(staff: Staff<Text>, edit tx: Tx, id: Int, new: NewTag) {
  lab = access.whole_lab(staff)
  current = error.found(tx.one<Text>("select tag from {lab.samples()} where id = {id}"))
  if new.tag == current { return }

  planned_run = tx.all<Tagged>("""
    select sample_id, tag from {access.placements(staff)} where run_id = (
      select run_id from {access.placements(staff)} where sample_id = {id} and run_state = 'planned')
    order by sample_id
    """)
  if clashing_sample(planned_run, id, new.tag) is some(other) {
    fail error.conflict(
      "That tag clashes with sample {other}'s, in the same planned run. Correct that one or cancel the run first.",
      code: "tag_clash",
    )
  }

  tx.must_change("update {lab.samples()} set tag = {new.tag} where id = {id}")
}

type SampleIds = List<Int> where it.size <= 2_000
data IntakeChecks is Json { passed: SampleIds = [], failed: SampleIds = [] }

// Once a sample is in a run, the database only lets an admin change it, and only to passed. Bills
// are worked out from the check as it now stands, so there's nothing else to put right.
fn record_intake(staff: Staff<Text>, edit tx: Tx, checks: IntakeChecks) {
  (samples, ids) = (access.whole_lab(staff).samples(), checks.passed + checks.failed)
  error.check(
    tx.one<Int>("select count(*) from {samples} where id = any({ids})") == ids.size,
    "Each id must be a sample's, and be listed once.",
    code: "bad_samples",
  )

  _ = permits.write(edit tx, :late_pass, is_granted: access.is_admin(staff), """
    update {samples}
    set intake = case when id = any({checks.passed}) then 'passed' else 'failed' end
    where id = any({ids})
    """)
}
