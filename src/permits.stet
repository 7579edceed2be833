// Two of the database's rules refuse a write unless its transaction has a permit, which is a
// Postgres setting. A handler says whether the request gets the permit, and the database decides
// whether the write needed it. The setting ends with the transaction, so the next request doesn't
// inherit it.
import error
import sql
import server/db { Tx }

pub type Permit =
  | late_pass       // to pass a sample that failed intake and is already in a run
  | overwrite(Int)  // to change or discard the reads of the good run with this id

fn Permit.grant(self, edit tx: Tx) {
  match self {
    :late_pass => tx.execute("select set_config('lab.is_admin', 'true', true)")
    :overwrite(run_id) => tx.execute("select set_config('lab.open_run', {run_id}::text, true)")
  }
}

// The trigger in database.stet that asks for it.
fn Permit.rule(self) -> Str {
  match self {
    :late_pass => "a_late_pass_needs_an_admin"
    :overwrite(_) => "a_good_run_keeps_its_reads"
  }
}

fn Permit.refusal(self) -> error.Error {
  match self {
    :late_pass =>
      error.conflict("Once a sample is in a run, only an admin can correct its intake to passed.")
    :overwrite(_) => error.conflict(
      "That run already has results. If it's the run that you meant, send this again with ?overwrite=true.",
      code: "run_has_results",
    )
  }
}

// Returns how many rows `statement` changed. It fails with 409 if the write needed the permit and
// didn't have it.
pub fn write(edit tx: Tx, permit: Permit, is_granted: Bool, statement: sql.Statement) -> Int {
  if is_granted { permit.grant(edit tx) }

  // Unlike `execute`, this waits for the database's answer, so that a refusal can be caught.
  tx.execute_and_count(statement) catch e {
    if e.cause is :constraint(rule) and rule == permit.rule() { fail permit.refusal() }
    fail e
  }
}
