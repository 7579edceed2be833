// Staff correct a sample's tag, unless the new one would clash with another in its planned run.
import error
import json { Json }
import sql { Row }
import server/db { Tx }
import server/http { Staff }
import server/verbs { Verbs }
import ./access
import ./tags { Tag }

pub fn add_routes(edit router: http.Router<Text>) {
  router.change("PUT /samples/:id/tag", correct_tag)
}

data Tagged is Row { sample_id: Int, tag: Tag }

// Returns the id of a sample in this planned run that keeps sample `id` from having `tag`.
fn clashing_sample(run: [Tagged], id: Int, tag: Tag) -> Int? {
  claim (result is none)
    == run.all(other => other.sample_id == id or not tags.clash(other.tag, tag))
  claim if result is some(found) {
    found != id and run.any(other => other.sample_id == found and tags.clash(other.tag, tag))
  }

  run.first_where(other => other.sample_id != id and tags.clash(other.tag, tag))?.sample_id
}

spec fn can_be_told_apart(run: [Tagged]) -> Bool {
  every i in 0..run.size {
    every j in 0..i {
      run[j].sample_id != run[i].sample_id
        and run[j].tag != run[i].tag
        and not tags.clash(run[j].tag, run[i].tag)
    }
  }
}

// No correction that's allowed lets one sample's reads be taken for another's.
pub proof fn a_corrected_plan_has_no_clash(run: [Tagged], id: Int, tag: Tag) {
  require can_be_told_apart(run) and clashing_sample(run, id, tag) is none

  claim can_be_told_apart(run.map(each => if each.sample_id == id {
    Tagged { ..each, tag }
  } else {
    each
  }))
}

data NewTag is Json { tag: Tag }

// The database carries the tag to the sample's planned run. It only refuses an equal tag there, so
// this has to look for a clash.
fn correct_tag(staff: Staff<Text>, edit tx: Tx, id: Int, new: NewTag) {
  lab = access.whole_lab(staff)
  current = error.found(tx.one<Text>("select tag from {lab.samples()} where id = {id}"))
  if new.tag == current { return }

  planned_run = tx.all<Tagged>("""
    select sample_id, tag from {access.placements(staff)} where run_id = (
      select run_id from {access.placements(staff)} where sample_id = {id} and run_state = 'planned')
    order by sample_id
    """)
  if clashing_sample(planned_run, id, new.tag) is some(other) {
    fail error.conflict(
      "That tag clashes with sample {other}'s, in the same planned run. Correct that one or cancel the run first.",
      code: "tag_clash",
    )
  }

  tx.must_change("update {lab.samples()} set tag = {new.tag} where id = {id}")
}
