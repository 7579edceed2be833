pub fn ran(
  run_state: RunState,
  kind: Kind,
  planned_reads: PositiveReads,
  reads: Reads,
) -> Placement {
  Placement { run_id: 1, run_state, kind, planned_reads, reads }
}

fn order_of_100(take placements: List<Placement>) -> Progress {
  Progress { reads_ordered: 100, intake: :passed, placements }
}

test "a new sample asks for its whole order, once it has been checked" {
  expect order_of_100([]).need() == Need { kind: :initial, reads: 100 }
  unchecked = Progress { reads_ordered: 100, intake: :pending }
  expect unchecked.status() == :awaiting_intake and unchecked.need() is none
}

test "a sample is topped up until it has every read" {
  var sample = order_of_100([ran(:good, :initial, 100, 60)])
  expect sample.need() == Need { kind: :top_up, reads: 40 }
  sample.placements.push(ran(:good, :top_up, 40, 39))
  expect sample.need() == Need { kind: :top_up, reads: 1 }
  sample.placements.push(ran(:good, :top_up, 1, 1))
  expect sample.status() == :complete and sample.need() is none
}

test "a failed run is repeated on the same terms" {
  expect order_of_100([ran(:failed, :initial, 100, 500)]).need()
    == Need { kind: :initial, reads: 100 }
  expect order_of_100([ran(:good, :initial, 100, 60), ran(:failed, :top_up, 40, 40)]).need()
    == Need { kind: :top_up, reads: 40 }
}

test "a top-up still counts when the run before it turns out to have failed" {
  sample = order_of_100([ran(:failed, :initial, 100, 60), ran(:good, :top_up, 40, 40)])
  expect sample.need() == Need { kind: :initial, reads: 60 }
}

test "the rest of a split order isn't a top-up, and comes before one" {
  var sample = order_of_100([ran(:good, :initial, 70, 65)])
  expect sample.need() == Need { kind: :initial, reads: 30 }
  sample.placements.push(ran(:good, :initial, 30, 30))
  expect sample.need() == Need { kind: :top_up, reads: 5 }
}

// Its usable, owed and tried reads.
fn tally(sample: Progress) -> (Int, Int, Int) {
  (usable, tried) = (sample.usable_reads(), sample.tried_reads())
  (usable, tried - usable, tried)
}

test "the example at the top of progress.stet" {
  var sample = order_of_100([ran(:good, :initial, 70, 40)])
  expect tally(sample) == (40, 30, 70) and sample.need() == Need { kind: :initial, reads: 30 }
  sample.placements.push(ran(:good, :initial, 30, 45))
  expect tally(sample) == (85, 30, 115) and sample.need() == Need { kind: :top_up, reads: 15 }
  sample.placements.push(ran(:good, :top_up, 15, 5))
  expect tally(sample) == (90, 25, 115) and sample.need() == Need { kind: :top_up, reads: 10 }
  sample.placements[1].run_state = :failed
  expect tally(sample) == (45, 25, 70) and sample.need() == Need { kind: :initial, reads: 30 }
}

test "a sample that's planned or stopped asks for nothing" {
  planned = order_of_100([ran(:planned, :initial, 100, 0)])
  expect planned.status() == :planned and planned.need() is none
  stopped = Progress { ..order_of_100([]), is_stopped: true }
  expect stopped.status() == :stopped and stopped.need() is none
}

test "a shortfall that was topped up isn't topped up again when another run is failed" {
  var sample = order_of_100([
    ran(:failed, :initial, 70, 70),
    ran(:good, :initial, 30, 10),
    ran(:good, :top_up, 20, 20),
  ])
  expect sample.need() == Need { kind: :initial, reads: 70 }

  // If the top-up fell short too, the rest of it is still owed.
  sample.placements[2].reads = 15
  expect sample.need() == Need { kind: :initial, reads: 70 }
  sample.placements.push(ran(:good, :initial, 70, 70))
  expect sample.need() == Need { kind: :top_up, reads: 5 }
}

test "a top-up's extra reads don't make up for a later run's shortfall" {
  // The first run was loaded as 90 reads, and corrected after the top-up.
  sample = order_of_100([
    ran(:good, :initial, 70, 70),
    ran(:good, :initial, 10, 0),
    ran(:good, :top_up, 10, 25),
    ran(:good, :initial, 5, 1),
  ])
  expect sample.need() == Need { kind: :top_up, reads: 4 }
}

test "a sample is complete within its tolerance, which isn't rounded" {
  most = max_reads
  for (reads_ordered, tolerance_percent, enough) in [
    (100, 5, 95),
    (101, 5, 96),
    (19, 5, 19),
    (20, 5, 19),
    (1, 20, 1),
    (most, 20, most / 5 * 4),
    (most - 1, 1, most / 100 * 99),
  ] {
    var sample = Progress { reads_ordered, tolerance_percent, intake: :passed }
    sample.placements.push(ran(:good, :initial, reads_ordered, enough))
    expect sample.status() == :complete and sample.missing_reads() == reads_ordered - enough
    sample.placements[0].reads -= 1
    expect sample.need() == Need { kind: :top_up, reads: reads_ordered - enough + 1 }
  }
}

test "the rest of a split order isn't run once the sample is within its tolerance" {
  sample = Progress { ..order_of_100([ran(:good, :initial, 70, 95)]), tolerance_percent: 5 }
  expect sample.status() == :complete and sample.need() is none
}
