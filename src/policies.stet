// A read type's top-up policy, which says when an order is filled closely enough, how much a top-up
// asks for, and how many a sample gets.
import json { Json }
import sql { Row }
import ./progress { PositiveReads, Reads, max_reads }

pub type Tolerance = Int where 0 <= it <= 20
pub type Margin = Int where 0 <= it <= 200
pub type TopUpLimit = Int where 0 <= it <= 100

// The defaults top up exactly what's missing, for as many runs as it takes.
pub data Policy {
  tolerance_percent: Tolerance = 0,  // only for new orders, since each keeps its own
  margin_percent: Margin = 0,
  min_top_up_reads: PositiveReads = 1,
  max_top_ups: TopUpLimit? = none,
}

pub Policy is Json { writes_null = true }
pub Policy is Row

// Whether `reads` is at least `missing` plus the margin, and at least the minimum.
pub spec fn is_ample(policy: Policy, missing: Int, reads: Int) -> Bool {
  100 * reads >= (100 + policy.margin_percent) * missing and reads >= policy.min_top_up_reads
}

pub fn Policy.top_up_reads(self, missing: Reads) -> PositiveReads {
  // It's the least amount that's ample, or a trillion if that isn't.
  claim is_ample(self, missing, result) or result == max_reads
  claim not is_ample(self, missing, result - 1)

  // The limit of a trillion never leaves it under what's missing, or under the minimum.
  claim result >= missing and result >= @min_top_up_reads

  with_margin = missing + (missing * @margin_percent).ceil_div(100)
  min(max(with_margin, @min_top_up_reads), max_reads)
}
