// Staff record whether each sample was fit to sequence when it arrived, which decides who pays for
// its top-ups.
import error
import json { Json }
import server/db { Tx }
import server/http { Staff }
import server/verbs { Verbs }
import ./access
import ./permits

pub fn add_routes(edit router: http.Router<Text>) {
  router.change("POST /intake-checks", record_intake)
}

type SampleIds = List<Int> where it.size <= 2_000
data IntakeChecks is Json { passed: SampleIds = [], failed: SampleIds = [] }

// Once a sample is in a run, the database only lets an admin change it, and only to passed. Bills
// are worked out from the check as it now stands, so there's nothing else to put right.
fn record_intake(staff: Staff<Text>, edit tx: Tx, checks: IntakeChecks) {
  (samples, ids) = (access.whole_lab(staff).samples(), checks.passed + checks.failed)
  error.check(
    tx.one<Int>("select count(*) from {samples} where id = any({ids})") == ids.size,
    "Each id must be a sample's, and be listed once.",
    code: "bad_samples",
  )

  _ = permits.write(edit tx, :late_pass, is_granted: access.is_admin(staff), """
    update {samples}
    set intake = case when id = any({checks.passed}) then 'passed' else 'failed' end
    where id = any({ids})
    """)
}
