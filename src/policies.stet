// A read type's top-up policy, which says when an order is filled closely enough, how much a top-up
// asks for, and how many a sample gets.
import json { Json }
import sql { Row }
import ./progress { PositiveReads }

pub type Tolerance = Int where 0 <= it <= 20
pub type Margin = Int where 0 <= it <= 200
pub type TopUpLimit = Int where 0 <= it <= 100

// The defaults top up exactly what's missing, for as many runs as it takes.
pub data Policy {
  tolerance_percent: Tolerance = 0,  // only for new orders, since each keeps its own
  margin_percent: Margin = 0,
  min_top_up_reads: PositiveReads = 1,
  max_top_ups: TopUpLimit? = none,
}

pub Policy is Json { writes_null = true }
pub Policy is Row
