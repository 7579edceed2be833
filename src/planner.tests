fn asks(sample_id: Int, take tag: Tag, kind: Kind, reads: PositiveReads) -> Slot {
  Slot { sample_id, tag, kind, reads }
}

fn granted(
  waiting: [Slot],
  capacity: PositiveReads,
  min_top_up: PositiveReads = 1,
) -> List<(Int, Int)> {
  plan(waiting, capacity, min_top_up).map(slot => (slot.sample_id, Int(slot.reads)))
}

expect granted([], 100).is_empty()

test "of two samples with one tag, the older goes and the other waits" {
  waiting = [asks(3, "CC", :top_up, 5), asks(2, "AA", :top_up, 5), asks(1, "AA", :top_up, 5)]
  expect granted(waiting, 100) == [(1, 5), (3, 5)]
}

test "a top-up gets its tag and its room before an older sample's first run" {
  waiting = [asks(1, "AA", :initial, 50), asks(2, "CC", :initial, 50), asks(3, "AA", :top_up, 10)]
  expect granted(waiting, 100) == [(3, 10), (2, 50)]
  expect granted(waiting, 10) == [(3, 10)]
}

test "a sample that doesn't fit gets the room that's left" {
  waiting = [asks(1, "AA", :initial, 70), asks(2, "CC", :initial, 900), asks(3, "GG", :initial, 1)]
  expect granted(waiting, 100) == [(1, 70), (2, 30)]
}

test "a run stops at its limit on samples" {
  waiting = List.filled_by(max_samples + 1, n => {
    bases = n.to_radix(2, 12).replace("0", "A").replace("1", "C")
    asks(n, bases, :initial, 1)
  })

  expect plan(waiting, 1_000_000, 1).size == max_samples
}

test "too little room for a top-up only ends the plan if its tag fits" {
  (first, initial) = (asks(1, "AA", :top_up, 50), asks(3, "GG", :initial, 100))
  for (tag, expected) in [("CC", 1), ("AA", 2), ("AAT", 2)] {
    waiting = [first, asks(2, tag, :top_up, 50), initial]
    expect granted(waiting, 69, min_top_up: 20) == [(1, 50), (3, 19)][..expected]
  }
}

expect granted([asks(1, "AA", :initial, 100)], 1, min_top_up: 20) == [(1, 1)]
