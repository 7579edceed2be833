// Reads samples along with their progress.
import json { Json }
import sql { Row }
import server/db { Tx }
import ./access { Reach }
import ./progress { Intake, PositiveReads, Progress, Status }
import ./tags { Tag }

pub data Sample { id: Int, order_id: Int, name: Text, tag: Tag, progress: Progress }

data SampleRow is Row {
  id: Int,
  order_id: Int,
  name: Text,
  tag: Tag,
  reads_ordered: PositiveReads,
  intake: Intake,
  is_stopped: Bool,
}

// Returns the samples within reach that meet `condition`, oldest first.
pub fn load(edit tx: Tx, reach: Reach, take condition: sql.Where<access.Samples>) -> List<Sample> {
  rows = tx.all<SampleRow>("select * from {reach.samples().where(condition)} order by id")
  rows.map(row => Sample {
    id: row.id,
    order_id: row.order_id,
    name: row.name,
    tag: row.tag,
    progress: Progress {
      reads_ordered: row.reads_ordered,
      intake: row.intake,
      is_stopped: row.is_stopped,
    },
  })
}

pub data SampleView is Json {
  id: Int,
  order_id: Int,
  name: Text,
  tag: Text,
  intake: Intake,
  is_stopped: Bool,
  status: Status,
  reads_ordered: Int,
  usable_reads: Int,
  missing_reads: Int,
}

pub fn Sample.view(self) -> SampleView {
  SampleView {
    id: @id,
    order_id: @order_id,
    name: @name,
    tag: @tag,
    intake: @progress.intake,
    is_stopped: @progress.is_stopped,
    status: @progress.status(),
    reads_ordered: @progress.reads_ordered,
    usable_reads: @progress.usable_reads(),
    missing_reads: @progress.missing_reads(),
  }
}
