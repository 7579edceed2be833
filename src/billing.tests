import ./progress { ran }

// At this price, a read costs a cent.
fn cents_for_100(intake: Intake, take placements: List<Placement>) -> List<Int> {
  charges(Progress { reads_ordered: 100, intake, placements }, 1_000_000).map(due => due.cents)
}

test "intake decides who pays for a top-up" {
  runs: List<Placement> = [ran(:good, :initial, 100, 60), ran(:good, :top_up, 40, 40)]
  expect cents_for_100(:passed, runs) == [60, 0]
  expect cents_for_100(:failed, runs) == [60, 40]
}

test "surplus reads are free, in any kind of run" {
  expect cents_for_100(each(Intake.passed, :failed), [ran(:good, :initial, 100, 250)]) == [100]
  expect cents_for_100(:failed, [ran(:good, :initial, 100, 60), ran(:good, :top_up, 40, 90)])
    == [60, 40]
}

test "a failed run is free, and its repeat only costs what was still missing" {
  runs: List<Placement> = [
    ran(:failed, :initial, 100, 60),
    ran(:good, :top_up, 40, 40),
    ran(:good, :initial, 60, 100),
  ]
  expect cents_for_100(:passed, runs) == [0, 0, 60]
}

test "part of a cent isn't charged" {
  placements: List<Placement> = [ran(:good, :initial, 2_000_000, 1_999_999)]
  sample = Progress { reads_ordered: 2_000_000, intake: :passed, placements }
  expect charges(sample, 150)[0].cents == 299
}

test "the largest order at the highest price doesn't overflow" {
  most = progress.max_reads
  sample = Progress {
    reads_ordered: most,
    intake: :passed,
    placements: [ran(:good, :initial, most, most)],
  }

  expect charges(sample, 1_000_000)[0].cents == most
}
