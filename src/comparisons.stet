// Researchers plan comparisons of their samples, and see which samples still hold each one up.
import error
import json { Json }
import sql { Row }
import server/db { Page, Tx }
import server/http { Created, MaybeStaff, SignedIn }
import server/owned
import server/row
import server/verbs { Verbs }
import ./access
import ./inputs { Name }
import ./progress { is_short }
import ./samples { Sample, SampleView }

pub fn add_routes(edit router: http.Router<Text>) {
  router.change("POST /comparisons", add_comparison)
  router.query("GET /comparisons", list_comparisons)
  router.query("GET /comparisons/:id", show_comparison)
  router.change("DELETE /comparisons/:id", delete_comparison)
}

type Compared = List<Int> where 2 <= it.size <= 1_000
data NewComparison is Json { name: Name, sample_ids: Compared }
data Added is Json { id: Int }

// The samples may come from any of the caller's orders. A sample is never deleted, so their ids are
// kept in an array, with no foreign key.
fn add_comparison(caller: SignedIn<Text>, edit tx: Tx, new: NewComparison) -> Created<Added> {
  found = tx.all<Int>(
    "select id from {access.own(caller).samples()} where id = any({new.sample_ids}) order by id"
  )
  error.check(
    found.size == new.sample_ids.size,
    "Each id must be one of your samples', and be listed once.",
    code: "bad_samples",
  )

  id = row.required(tx.execute_one<Int>("""
    insert into {access.own_comparisons(caller)} (name, sample_ids)
    values ({new.name}, {found}::bigint[]) returning id
    """))
  Created(Added { id })
}

data Comparison is Row { id: Int, researcher_id: Int, name: Text, sample_ids: List<Int> }

data ComparisonView is Json {
  id: Int,
  researcher_id: Int,
  name: Text,
  sample_ids: List<Int>,
  is_ready: Bool,
  held_up_by: List<SampleView>,
}

// A stopped sample that's short still holds a comparison up, since its reads aren't there.
fn Comparison.view(self, compared: [Sample]) -> ComparisonView {
  claim result.is_ready == not compared.any(sample => is_short(sample.progress))
  claim result.held_up_by.map(shown => shown.id)
    == compared.filter(sample => is_short(sample.progress)).map(sample => sample.id)

  short = compared.filter(sample => sample.progress.status() != :complete)
  ComparisonView {
    id: @id,
    researcher_id: @researcher_id,
    name: @name,
    sample_ids: @sample_ids,
    is_ready: short.is_empty(),
    held_up_by: short.map(sample => sample.view()),
  }
}

fn load_view(edit tx: Tx, user: MaybeStaff<Text>, comparison: Comparison) -> ComparisonView {
  compared = samples.load(edit tx, access.visible(user), "id = any({comparison.sample_ids})")
  if compared.size != comparison.sample_ids.size { panic("a comparison has lost a sample") }
  comparison.view(compared)
}

// Pages are short, since each comparison may show 1,000 samples.
fn list_comparisons(
  user: MaybeStaff<Text>,
  edit tx: Tx,
  request: http.Request,
  paging: owned.Wanted<20>,
) -> Page<ComparisonView> {
  page = tx.page<Comparison>(access.visible_comparisons(user), "id", inputs.page(request, paging))
  Page { items: page.items.map(each => load_view(edit tx, user, each)), next: page.next }
}

fn show_comparison(user: MaybeStaff<Text>, edit tx: Tx, id: Int) -> ComparisonView {
  comparison = error.found(tx.find<Comparison>(access.visible_comparisons(user), id))
  load_view(edit tx, user, comparison)
}

fn delete_comparison(caller: SignedIn<Text>, edit tx: Tx, id: Int) {
  tx.must_change("delete from {access.own_comparisons(caller)} where id = {id}")
}
