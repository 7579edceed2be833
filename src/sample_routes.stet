// Researchers and staff list samples, look at one, or stop it.
import error
import sql { Row }
import server/db { Page, Tx }
import server/http { MaybeStaff }
import server/verbs { Verbs }
import ./access
import ./inputs { Paging }
import ./progress { Intake }
import ./samples { SampleView }

pub fn add_routes(edit router: http.Router<Text>) {
  router.query("GET /samples", list_samples)
  router.query("GET /samples/:id", show_sample)
  router.change("POST /samples/:id/stop", stop)
}

data Filter is http.Query { intake: Intake? = none }
const filter_names = inputs.filter_names<Filter>()

data Listed is Row { id: Int }

fn list_samples(
  user: MaybeStaff<Text>,
  edit tx: Tx,
  request: http.Request,
  filter: Filter,
  paging: Paging,
) -> Page<SampleView> {
  reach = access.visible(user)
  var rows = reach.samples()
  if filter.intake is some(intake) { rows = rows.where("intake = {intake}") }
  page = tx.page<Listed>(rows, "id", inputs.page(request, paging, filter_names))
  ids = page.items.map(listed => listed.id)
  Page {
    items: samples.load(edit tx, reach, "id = any({ids})").map(sample => sample.view()),
    next: page.next,
  }
}

fn show_sample(user: MaybeStaff<Text>, edit tx: Tx, id: Int) -> SampleView {
  [sample] = samples.load(edit tx, access.visible(user), "id = {id}") else fail error.not_found()
  sample.view()
}

// A run that's already planned goes ahead, since it may be on the sequencer by now.
fn stop(user: MaybeStaff<Text>, edit tx: Tx, id: Int) {
  tx.must_change("update {access.visible(user).samples()} set is_stopped = true where id = {id}")
}
