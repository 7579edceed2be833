// How far a sample's order has been filled, and what it needs next. All of that is worked out from
// the sample's runs each time, so there's no stored total to put right when a run is failed later.
//
// What a sample is missing has two parts, which may have different payers. Its *owed* reads are
// what good initial runs were planned to give and didn't, less what later top-ups gave. The rest
// hasn't had its turn. So usable and owed reads together are the *tried* ones. While those are
// under the order, it asks for the difference as initial reads, and after that for a top-up of
// what's missing.
//
// Here's an order of 100, which progress.tests follows too:
//
//     what happens                           usable  owed  tried  it then asks for
//     run 1 is for 70 initial, and gives 40      40    30     70  30 initial
//     run 2 is for 30 initial, and gives 45      85    30    115  a top-up of 15
//     run 3 is a top-up of 15, and gives 5       90    25    115  a top-up of 10
//     run 2 is failed                            45    25     70  30 initial
//
// Run 2's extra reads leave what's owed as it was, though less is then missing. Once that run is
// failed, its 30 haven't had their turn, and the 25 that are owed wait for them.
import json { Json }
import sql { Row }
import ./policies { Policy, Tolerance }

part progress_proofs

// A trillion is many times what the largest sequencer gives in a run.
pub const max_reads = 1_000_000_000_000

pub type Reads = Int where 0 <= it <= max_reads
pub type PositiveReads = Int where 1 <= it <= max_reads

pub type Intake = pending | passed | failed
pub Intake is Json, Row

pub type RunState = planned | good | failed
pub RunState is Json, Row

// A top-up makes up for what a good run was planned to give and didn't. Anything else is initial,
// including the repeat of a failed run and the rest of an order that didn't fit in one run.
pub type Kind = initial | top_up
pub Kind is Json, Row

// A sample's place in one run. `reads` is 0 until the run's results are loaded.
pub data Placement is Row {
  run_id: Int,
  run_state: RunState,
  kind: Kind,
  planned_reads: PositiveReads,
  reads: Reads,
}

pub data Progress {
  reads_ordered: PositiveReads,
  tolerance_percent: Tolerance = 0,  // its order's
  policy: Policy = Policy {},        // its read type's, as that now stands
  intake: Intake,
  is_stopped: Bool = false,
  top_ups_at_release: Int? = none,   // the good ones that it had when it was last released
  placements: List<Placement> = [],  // oldest first
}

pub type Status = awaiting_intake | waiting | on_hold | planned | complete | stopped
pub Status is Json

// What a sample asks of the next run.
pub data Need { kind: Kind, reads: PositiveReads }

// ## The rules, in the claims' terms
// The code below works these out in its own way, and is proved to agree.

// The spec's "usable yield".
pub spec fn good_reads(placements: [Placement]) -> Int {
  placements.filter(each => each.run_state == :good).sum(each => each.reads)
}

pub spec fn good_runs(placements: [Placement], kind: Kind) -> [Placement] {
  placements.filter(each => each.run_state == :good and each.kind == kind)
}

// What good runs were planned to give as initial reads and didn't.
spec fn fell_short_by(placements: [Placement]) -> Int {
  good_runs(placements, :initial).sum(each => max(each.planned_reads - each.reads, 0))
}

// What's left of that after top-ups. One can't make up for a run that came after it.
pub spec fn owed_reads(placements: [Placement]) -> Int {
  claim 0 <= result <= fell_short_by(placements)
  claim good_runs(placements, :initial).sum(each => each.planned_reads)
    <= good_reads(placements) + result

  last = placements.last() else return 0
  before = owed_reads(placements[..placements.size - 1])
  if last.run_state != :good { return before }
  match last.kind {
    :initial => before + max(last.planned_reads - last.reads, 0)
    :top_up => max(before - last.reads, 0)
  }
}

pub spec fn is_short(sample: Progress) -> Bool {
  100 * good_reads(sample.placements) < (100 - sample.tolerance_percent) * sample.reads_ordered
}

// A sample that's short is due for another run, unless one of these three things is in the way.
spec fn is_due(sample: Progress) -> Bool {
  is_short(sample)
    and sample.intake != :pending
    and not sample.is_stopped
    and not sample.placements.any(each => each.run_state == :planned)
}

// It's due for a top-up, since all that it's missing is owed, and it has had as many as it may.
pub spec fn is_held(sample: Progress) -> Bool {
  limit = sample.policy.max_top_ups else return false
  top_ups = good_runs(sample.placements, :top_up).size
  if sample.top_ups_at_release is some(had) and top_ups < had + 1 { return false }
  is_due(sample)
    and sample.reads_ordered - good_reads(sample.placements) <= owed_reads(sample.placements)
    and top_ups >= limit
}

pub spec fn is_waiting(sample: Progress) -> Bool { is_due(sample) and not is_held(sample) }

// ## The code
pub fn Placement.usable_reads(self) -> Reads {
  if @run_state == :good { @reads } else { 0 }
}

pub fn Progress.usable_reads(self) -> Int {
  claim result == good_reads(@placements)
  claim result >= 0

  @placements.sum(each => each.usable_reads())
}

// This is the gap to the full order, so a complete sample may have one too.
pub fn Progress.missing_reads(self) -> Reads {
  claim result == max(@reads_ordered - good_reads(@placements), 0)

  max(@reads_ordered - @usable_reads(), 0)
}

fn Progress.good_top_ups(self) -> Int {
  claim result == good_runs(@placements, :top_up).size

  @placements.count(each => each.run_state == :good and each.kind == :top_up)
}

fn Progress.may_top_up(self) -> Bool {
  limit = @policy.max_top_ups else return true
  top_ups = @good_top_ups()
  top_ups < limit or (@top_ups_at_release is some(had) and top_ups <= had)
}

pub fn Progress.status(self) -> Status {
  claim (result == :complete) == not is_short(self)
  claim (result == :waiting) == is_waiting(self)
  claim (result == :on_hold) == is_held(self)
  claim (result == :planned)
    == (is_short(self) and @placements.any(each => each.run_state == :planned))
  claim if result == :stopped { @is_stopped }
  claim if result == :awaiting_intake { @intake == :pending and not @is_stopped }

  if 100 * @missing_reads() <= @tolerance_percent * @reads_ordered { return :complete }
  if @placements.any(each => each.run_state == :planned) { return :planned }
  if @is_stopped { return :stopped }
  if @intake == :pending { return :awaiting_intake }
  if @may_top_up() or @tried_reads() < @reads_ordered { :waiting } else { :on_hold }
}

// How much of the order has had its turn: the reads that arrived, and those that are owed. The top
// of this file has an example.
fn Progress.tried_reads(self) -> Int {
  claim result == good_reads(@placements) + owed_reads(@placements)

  var arrived = 0, tried = 0
  for at, each in @placements {
    invariant arrived == good_reads(@placements[..at])
    invariant tried == arrived + owed_reads(@placements[..at])

    if each.run_state != :good { continue }
    arrived += each.reads
    tried = match each.kind {
      :initial => tried + max(each.planned_reads, each.reads)
      :top_up => max(tried, arrived)  // It pays off what's owed before it adds anything.
    }
  }

  tried
}

// Initial reads and a top-up are never asked for together, since they may have different payers.
pub fn Progress.need(self) -> Need? {
  claim (result is not none) == is_waiting(self)

  // It asks for all that it's missing. What's owed is a top-up, and waits for the rest to be run.
  spec short_by = @reads_ordered - good_reads(@placements)
  spec owed = owed_reads(@placements)
  claim if result is some(need) {
    match need.kind {
      :initial => need.reads == short_by - owed
      :top_up => need.reads == @policy.top_up_reads(short_by) and short_by <= owed
    }
  }

  // The customer is never asked twice for the same part of an order, however it was split.
  claim if result is some(need) and need.kind == :initial {
    good_runs(@placements, :initial).sum(each => each.planned_reads) + need.reads <= @reads_ordered
  }

  // Margin and minimum aside, a top-up is never for more than good runs fell short by.
  claim if result is some(need) and need.kind == :top_up {
    not policies.is_ample(@policy, fell_short_by(@placements), need.reads - 1)
  }

  if @status() != :waiting { return none }
  not_yet_run = @reads_ordered - @tried_reads()
  if not_yet_run > 0 { return Need { kind: :initial, reads: not_yet_run } }
  Need { kind: :top_up, reads: @policy.top_up_reads(@missing_reads()) }
}

// Returns false if it isn't on hold. A release records a count and isn't a flag to be cleared, so
// there's nothing to put back when the run that used it is canceled or failed.
pub fn Progress.release(edit self) -> Bool {
  claim result == is_held(old self)
  claim if result {
    self == Progress { ..old self, top_ups_at_release: @good_top_ups() }
  } else {
    self == old self
  }

  if @status() != :on_hold { return false }
  @top_ups_at_release = @good_top_ups()
  true
}
