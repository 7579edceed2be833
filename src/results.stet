// Technicians say how each run turned out.
import error
import json { Json }
import server/db { Tx }
import server/http { Staff }
import server/verbs { Verbs }
import ./access
import ./planner
import ./progress { Reads }

pub fn add_routes(edit router: http.Router<Text>) {
  router.change("PUT /runs/:id/results", load_results)
  router.change("POST /runs/:id/fail", fail_run)
}

data Yield is Json { sample_id: Int, reads: Reads }
type Yields = List<Yield> where it.size <= planner.max_samples
data Results is Json { samples: Yields }

// Results that are loaded again replace the last ones, so they can be corrected and never count
// twice. Every sample has to be listed, or one that was left out by mistake would be topped up.
fn load_results(staff: Staff<Text>, edit tx: Tx, id: Int, results: Results) {
  tx.must_change("update {access.runs(staff)} set state = 'good' where id = {id}")

  placements = access.placements(staff).where("run_id = {id}")
  ids = results.samples.map(each => each.sample_id)
  error.check(
    ids.sorted() == tx.all<Int>("select sample_id from {placements} order by sample_id"),
    "Results must list each of the run's samples once, and no others.",
    code: "bad_samples",
  )

  reads = results.samples.map(each => Int(each.reads))
  tx.execute("""
    update {placements} set reads = ({reads}::bigint[])[array_position({ids}::bigint[], sample_id)]
    """)
}

// A run can be failed before its results are loaded or at any time after. Its reads stay on record.
fn fail_run(staff: Staff<Text>, edit tx: Tx, id: Int) {
  tx.must_change("update {access.runs(staff)} set state = 'failed' where id = {id}")
}
