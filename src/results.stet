// Technicians say how each run turned out.
import error
import json { Json }
import server/db { Tx }
import server/http { Staff }
import server/verbs { Verbs }
import ./access
import ./permits
import ./planner
import ./progress { Reads }

pub fn add_routes(edit router: http.Router<Text>) {
  router.change("PUT /runs/:id/results", load_results)
  router.change("POST /runs/:id/fail", fail_run)
}

data Yield is Json { sample_id: Int, reads: Reads }
type Yields = List<Yield> where it.size <= planner.max_samples
data Results is Json { samples: Yields }

// A Bool would take other words for true as well.
type Flag = Text where it == "true" or it == "false", "must be true or false"

// A mistyped id looks just like a correction, so a good run is only changed if the request says to.
data Consent is http.Query { overwrite: Flag = "false" }

fn Consent.is_given(self) -> Bool { @overwrite == "true" }

// Results that overwrite a run's replace them, so they can be corrected and never count twice.
// Every sample has to be listed, or one that was left out by mistake would be topped up.
fn load_results(staff: Staff<Text>, edit tx: Tx, id: Int, consent: Consent, results: Results) {
  // This has to come first. By making a planned run good, it has the database open that run for the
  // update of its reads below, which then needs no consent. A run that was already good stays shut.
  tx.must_change("update {access.runs(staff)} set state = 'good' where id = {id}")

  placements = access.placements(staff).where("run_id = {id}")
  ids = results.samples.map(each => each.sample_id)
  error.check(
    ids.sorted() == tx.all<Int>("select sample_id from {placements} order by sample_id"),
    "Results must list each of the run's samples once, and no others.",
    code: "bad_samples",
  )

  reads = results.samples.map(each => Int(each.reads))
  _ = permits.write(edit tx, :overwrite(id), is_granted: consent.is_given(), """
    update {placements} set reads = ({reads}::bigint[])[array_position({ids}::bigint[], sample_id)]
    """)
}

// A run can be failed before its results are loaded or at any time after. Its reads stay on record.
fn fail_run(staff: Staff<Text>, edit tx: Tx, id: Int, consent: Consent) {
  changed = permits.write(
    edit tx,
    :overwrite(id),
    is_granted: consent.is_given(),
    "update {access.runs(staff)} set state = 'failed' where id = {id}",
  )
  if changed == 0 { fail error.not_found() }
}
