// A sample as the other modules use it: loaded with all of its runs, and shown to a caller.
import json { Json }
import sql { Row }
import server/db { Tx }
import ./access { Reach }
import ./billing { Payer }
import ./policies { Policy, Tolerance }
import ./progress { Intake, Kind, Placement, PositiveReads, Progress, Status }
import ./tags { Tag }

pub data Sample { id: Int, order_id: Int, name: Text, tag: Tag, progress: Progress }

data SampleRow is Row {
  id: Int,
  order_id: Int,
  name: Text,
  tag: Tag,
  reads_ordered: PositiveReads,
  order_tolerance: Tolerance,
  policy: Policy,
  intake: Intake,
  is_stopped: Bool,
  top_ups_at_release: Int?,
}

data PlacementRow is Row { sample_id: Int, placement: Placement }

// Returns the samples within reach that meet `condition`, oldest first.
pub fn load(edit tx: Tx, reach: Reach, take condition: sql.Where<access.Samples>) -> List<Sample> {
  rows = tx.all<SampleRow>("""
    select sample.*, orders.tolerance_percent as order_tolerance, read_type.tolerance_percent,
      read_type.margin_percent, read_type.min_top_up_reads, read_type.max_top_ups
    from {reach.samples().where(condition)}
    join {reach.orders} on orders.id = sample.order_id
    join {access.read_types()} on read_type.id = orders.read_type_id
    order by sample.id
    """)
  var placements = Map.of(rows, row => (row.id, List<Placement>()))
  for found in tx.all<PlacementRow>(
    "select * from {reach.placements()} where sample_id = any({placements.keys()}) order by run_id"
  ) {
    placements[found.sample_id].push(found.placement)
  }

  rows.map(row => Sample {
    id: row.id,
    order_id: row.order_id,
    name: row.name,
    tag: row.tag,
    progress: Progress {
      reads_ordered: row.reads_ordered,
      tolerance_percent: row.order_tolerance,
      policy: row.policy,
      intake: row.intake,
      is_stopped: row.is_stopped,
      top_ups_at_release: row.top_ups_at_release,
      placements: placements[row.id],
    },
  })
}

pub data NextRun is Json { kind: Kind, reads: Int, payer: Payer }

pub data SampleView is Json {
  id: Int,
  order_id: Int,
  name: Text,
  tag: Text,
  intake: Intake,
  is_stopped: Bool,
  status: Status,
  reads_ordered: Int,
  usable_reads: Int,
  missing_reads: Int,
  next_run: NextRun?,  // only while it's waiting
}

pub fn Sample.view(self) -> SampleView {
  claim result.id == @id and result.tag == @tag and result.status == @progress.status()
  claim result.usable_reads == progress.good_reads(@progress.placements)
  claim result.missing_reads == max(@progress.reads_ordered - result.usable_reads, 0)
  claim result.next_run.map(next => (next.kind, next.reads))
    == @progress.need().map(need => (need.kind, Int(need.reads)))
  claim if result.next_run is some(next) {
    (next.payer == :lab) == (next.kind == :top_up and @progress.intake == :passed)
  }

  SampleView {
    id: @id,
    order_id: @order_id,
    name: @name,
    tag: @tag,
    intake: @progress.intake,
    is_stopped: @progress.is_stopped,
    status: @progress.status(),
    reads_ordered: @progress.reads_ordered,
    usable_reads: @progress.usable_reads(),
    missing_reads: @progress.missing_reads(),
    next_run: @progress.need().map(need => NextRun {
      kind: need.kind,
      reads: need.reads,
      payer: billing.payer(need.kind, @progress.intake),
    }),
  }
}

pub proof fn a_tag_never_changes_progress(sample: Sample, tag: Tag) {
  claim Sample { ..sample, tag }.view() == SampleView { ..sample.view(), tag }
}
