// Who pays for each of a sample's runs, and how much.
import json { Json }
import ./policies { Policy }
import ./progress { Intake, Kind, Placement, Progress, Reads }

// In cents for a million reads. The limit keeps a price times any number of reads inside an Int.
pub type Price = Int where 0 <= it <= 1_000_000

pub type Payer = lab | customer
pub Payer is Json

// A failed intake check is the only thing that makes a shortfall the customer's.
pub table payer(kind: Kind, intake: Intake) -> Payer {
  :initial | _                   => :customer
  :top_up  | :failed             => :customer
  :top_up  | :passed or :pending => :lab
}

// What one run comes to. `counted_reads` went toward the order, and `cents` is the customer's part.
pub data Charge { payer: Payer, counted_reads: Reads, surplus_reads: Reads, cents: Int }
pub Charge is Json

fn charge(placement: Placement, intake: Intake, missing: Reads, price: Price) -> Charge {
  usable = placement.usable_reads()
  counted_reads = min(usable, missing)
  who = if placement.run_state == :failed { Payer.lab } else { payer(placement.kind, intake) }
  Charge {
    payer: who,
    counted_reads,
    surplus_reads: usable - counted_reads,
    cents: if who == :customer { counted_reads * price / 1_000_000 } else { 0 },
  }
}

spec fn is_fair(due: Charge, run: Placement, intake: Intake, price: Int) -> Bool {
  is_the_labs = run.run_state == :failed or (run.kind == :top_up and intake != :failed)
  if (due.payer == :lab) != is_the_labs { return false }
  if run.run_state != :good {
    return due.cents == 0 and due.counted_reads == 0 and due.surplus_reads == 0
  }

  if due.counted_reads + due.surplus_reads != run.reads { return false }
  due.cents == if is_the_labs { 0 } else { due.counted_reads * price / 1_000_000 }
}

// How much of an order these runs fill.
spec fn filled_by(runs: [Placement], reads_ordered: Int) -> Int {
  min(progress.good_reads(runs), reads_ordered)
}

// The most reads that a customer can be asked to pay for. They were ordered and delivered, and if
// the sample didn't fail intake, not by a top-up.
pub spec fn chargeable_reads(sample: Progress) -> Int {
  if sample.intake == :failed { return filled_by(sample.placements, sample.reads_ordered) }
  min(progress.good_runs(sample.placements, :initial).sum(each => each.reads), sample.reads_ordered)
}

// Returns a charge for each of the sample's placements. Runs fill the order oldest first, so any
// surplus falls in the later ones.
pub fn charges(sample: Progress, price: Price) -> List<Charge> {
  spec delivered = filled_by(sample.placements, sample.reads_ordered)
  claim result.size == sample.placements.size
  claim every at, due in result { is_fair(due, sample.placements[at], sample.intake, price) }
  claim result.sum(due => due.counted_reads) == delivered
  claim every at, due in result {
    due.counted_reads
      == filled_by(sample.placements[..at + 1], sample.reads_ordered)
        - filled_by(sample.placements[..at], sample.reads_ordered)
  }

  // Whatever happened in the runs, nobody pays for reads that they didn't both order and get.
  claim result.sum(due => due.cents) * 1_000_000 <= delivered * price

  // Nor for those that a top-up gave, unless the sample failed intake.
  claim result.sum(due => due.cents) * 1_000_000 <= chargeable_reads(sample) * price

  var all_due = List<Charge>(), missing: Reads = sample.reads_ordered
  for at, placement in sample.placements {
    spec filled = sample.reads_ordered - missing

    invariant filled == filled_by(sample.placements[..at], sample.reads_ordered)
    invariant all_due.sum(due => due.counted_reads) == filled
    invariant all_due.sum(due => due.cents) * 1_000_000 <= filled * price
    invariant if sample.intake != :failed {
      all_due.sum(due => due.cents) * 1_000_000
        <= progress.good_runs(sample.placements[..at], :initial).sum(each => each.reads) * price
    }

    due = charge(placement, sample.intake, missing, price)
    missing -= due.counted_reads
    all_due.push(due)
  }

  all_due
}

// The one change that an intake check can have after a run never costs the customer more.
pub proof fn a_late_pass_only_waives_top_ups(sample: Progress, price: Price) {
  require sample.intake == :failed

  spec before = charges(sample, price)
  spec after = charges(Progress { ..sample, intake: :passed }, price)
  claim after.sum(due => due.cents) <= before.sum(due => due.cents)
  claim every at, due in after {
    if sample.placements[at].kind == :top_up {
      due == Charge { ..before[at], payer: :lab, cents: 0 }
    } else {
      due == before[at]
    }
  }
}

pub proof fn a_policy_never_changes_a_bill(sample: Progress, policy: Policy, price: Price) {
  claim charges(Progress { ..sample, policy }, price) == charges(sample, price)
}
