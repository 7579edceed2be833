// Staff release a sample that's on hold, for one more top-up. A hold isn't stored: progress.stet
// works it out from the sample's top-ups and its read type's limit.
import error
import server/db { Tx }
import server/http { Staff }
import server/verbs { Verbs }
import ./access
import ./samples

pub fn add_routes(edit router: http.Router<Text>) {
  router.change("POST /samples/:id/release", release)
}

fn release(staff: Staff<Text>, edit tx: Tx, id: Int) {
  lab = access.whole_lab(staff)
  var found = samples.load(edit tx, lab, "id = {id}")
  edit sample = found.first() else fail error.not_found()
  if not sample.progress.release() { fail error.conflict("That sample isn't on hold.") }
  tx.must_change("""
    update {lab.samples()} set top_ups_at_release = {sample.progress.top_ups_at_release}
    where id = {id}
    """)
}
