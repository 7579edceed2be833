// Chooses the samples for the next run.
import ./progress { Kind, PositiveReads }
import ./tags { Tag }

// Four full plates are 1,536. This bounds the size of a run's results.
pub const max_samples = 2_000

// Reads for one sample, either as it asks for them or as a run grants them.
pub data Slot { sample_id: Int, tag: Tag, kind: Kind, reads: PositiveReads }

pub spec fn total_reads(slots: [Slot]) -> Int { slots.sum(slot => slot.reads) }

spec fn grants(slot: Slot, asked: Slot) -> Bool {
  slot.sample_id == asked.sample_id
    and slot.tag == asked.tag
    and slot.kind == asked.kind
    and slot.reads <= asked.reads
}

spec fn is_ahead_of(a: Slot, b: Slot) -> Bool {
  if a.kind != b.kind { a.kind == :top_up } else { a.sample_id < b.sample_id }
}

fn is_taken(tag: Tag, slots: [Slot]) -> Bool { slots.any(slot => tags.clash(slot.tag, tag)) }

// Takes each sample in turn unless its tag clashes with one that's in. The last one may get only
// part of what it asks for, so that even an order that's larger than any run makes progress.
// But a top-up isn't cut below `min_top_up`. The plan ends at one that would have to be.
pub fn plan(waiting: [Slot], capacity: PositiveReads, min_top_up: PositiveReads) -> List<Slot> {
  require every asked in waiting { asked.kind == :initial or asked.reads >= min_top_up }

  claim every slot in result { slot.kind == :initial or slot.reads >= min_top_up }
  claim every i in 0..result.size {
    every j in 0..i {
      result[j].tag != result[i].tag and not tags.clash(result[j].tag, result[i].tag)
    }
  }

  claim total_reads(result) <= capacity and result.size <= max_samples
  claim every slot in result {
    any asked in waiting { grants(slot, asked) }
  }

  // While there's room, only a clash keeps a sample out. Less than the minimum isn't room, if a
  // top-up's tag would fit.
  spec needs_more_room = capacity - total_reads(result) < min_top_up and waiting.any(asked => {
    asked.kind == :top_up and not result.any(slot => tags.clash(slot.tag, asked.tag))
  })

  claim if total_reads(result) < capacity and result.size < max_samples and not needs_more_room {
    every asked in waiting {
      result.has(asked) or result.any(slot => tags.clash(slot.tag, asked.tag))
    }
  }

  claim result.is_empty()
    == (waiting.is_empty()
      or (capacity < min_top_up and waiting.any(asked => asked.kind == :top_up)))

  // Nobody loses a tag or room to a sample that's behind them in the queue.
  claim every asked in waiting {
    result.has(asked)
      or result.any(slot => tags.clash(slot.tag, asked.tag) and not is_ahead_of(asked, slot))
      or not result.any(slot => is_ahead_of(asked, slot))
  }

  // Only the last sample gets less than it asked for, and only if that fills the run.
  claim every at, slot in result {
    waiting.has(slot) or (at == result.size - 1 and total_reads(result) == capacity)
  }

  // A plan is in the queue's order, so the one that's cut short is behind all the others.
  claim every i in 0..result.size {
    every j in 0..i { not is_ahead_of(result[i], result[j]) }
  }

  // However many samples wait, the plan is searched at most once for each of their tags.
  claim every tag: Tag { is_taken(tag).calls.size <= 1 }

  // Top-ups go first, since their customers have already waited for one run. Within a kind, the
  // sample that was ordered first does.
  queue = waiting.sorted_by(slot => (slot.kind != :top_up, slot.sample_id))
  var slots = List<Slot>(), room: Int = capacity, seen = Set<Tag>()
  for at, asked in queue {
    invariant room == capacity - total_reads(slots)

    // While there's room, every slot is whole, and only a clash has kept a sample out.
    invariant every i, slot in slots { waiting.has(slot) or (i == slots.size - 1 and room == 0) }
    invariant every earlier in queue[..at] { slots.any(slot => tags.clash(slot.tag, earlier.tag)) }
    invariant every slot in slots {
      every later in queue[at..] { not is_ahead_of(later, slot) }
    }

    invariant every tag in seen { slots.any(slot => tags.clash(slot.tag, tag)) }
    invariant every tag: Tag {
      is_taken(tag).calls.size <= if seen.has(tag) { 1 } else { 0 }
    }

    if room == 0 or slots.size == max_samples { break }

    // A tag that has come up before is in the plan, or clashes with one that is.
    is_new = seen.add(asked.tag)
    if not is_new or is_taken(asked.tag, slots) { continue }
    if asked.kind == :top_up and room < min_top_up { break }
    reads = min(asked.reads, room)
    slots.push(Slot { ..asked, reads })
    room -= reads
  }

  slots
}
