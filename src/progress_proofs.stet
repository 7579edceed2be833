// Rules about a sample's progress that span several calls. The server calls nothing here, and each
// is `pub` so that it's proved for every input.
part of progress

// ## Rules that compare two samples
// These change nothing, so each is a `proof fn`.

// Passing a sample that had failed intake changes who pays, and not what's run.
pub proof fn a_late_pass_keeps_its_place(sample: Progress) {
  require sample.intake == :failed

  spec passed = Progress { ..sample, intake: :passed }
  claim passed.status() == sample.status() and passed.need() == sample.need()
}

pub proof fn a_policy_never_changes_what_is_complete(sample: Progress, policy: Policy) {
  claim (Progress { ..sample, policy }.status() == :complete) == (sample.status() == :complete)
}

// ## Rules about a sequence of changes
// A claim can't make a call that edits its argument, as `push` and `release` do. So each of these
// is a plain function that makes the changes and returns whether its rule held, and `claim result`
// says that it always does.

// If runs give a waiting sample what it asks for, it's complete after two at most: the rest of its
// order, and a top-up. Only a hold can keep it from that top-up.
pub fn two_full_runs_are_enough(take sample: Progress) -> Bool {
  claim result

  if sample.status() != :waiting { return true }
  top_ups = sample.good_top_ups()
  for run_id in 0..2 {
    Need { kind, reads } = sample.need() else break
    sample.placements.push(Placement {
      run_id,
      run_state: :good,
      kind,
      planned_reads: reads,
      reads,
    })
  }

  sample.status() == :complete or (sample.status() == :on_hold and sample.good_top_ups() == top_ups)
}

// However few reads a good run gives, nothing that it was planned for comes back as initial reads,
// which the customer would pay for.
pub fn a_shortfall_is_never_initial(
  take sample: Progress,
  planned_reads: PositiveReads,
  reads: Reads,
) -> Bool {
  claim result

  asked = sample.need() else return true
  if planned_reads > asked.reads { return true }
  sample.placements.push(Placement {
    run_id: 0,
    run_state: :good,
    kind: asked.kind,
    planned_reads,
    reads,
  })

  next = sample.need() else return true
  next.kind == :top_up or (asked.kind == :initial and next.reads <= asked.reads - planned_reads)
}

// Whatever the limit becomes, a released sample waits for a top-up.
pub fn a_release_outlasts_any_policy(take sample: Progress, policy: Policy) -> Bool {
  claim result

  if not sample.release() { return true }
  sample.policy = policy
  sample.need() is some(need) and need.kind == :top_up
}

// A failed run doesn't use a release up, and one good top-up does.
pub fn a_release_is_for_one_top_up(take sample: Progress, run: Placement) -> Bool {
  claim result

  if run.kind != :top_up or not sample.release() { return true }
  sample.placements.push(run)
  match run.run_state {
    :planned => sample.status() == :planned
    :failed => sample.status() == :waiting
    :good => sample.status() is :complete | :on_hold
  }
}
