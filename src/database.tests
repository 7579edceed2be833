import keys
import sql
import server/scenarios
import server/test_db
import ./lab { with_server }

with scenarios, Keys, keys.KeyChecks = lab.fake_keys()

// Sends a write straight to the scene's database, and returns the unique key that refused it.
fn refusing_key(write: sql.Statement) -> Text? {
  with db.Pool = db.new_pool(), db.Db = test_db.of_scene() {
    db.transaction(tx => tx.execute(write)) catch e {
      :duplicate(key) = e.cause else fail e
      return key
    }
  }

  none
}

test "the database refuses a shared tag or a second plan, whatever writes to it" {
  with_server(() => {
    (tess, read_type) = (lab.technician(), lab.add_read_type())
    _ = lab.passed_order(lab.researcher("ann"), read_type, [("AA", 1), ("AA", 1), ("CC", 1)])
    expect lab.plan(tess, read_type).sample_ids == [1, 3]

    expect refusing_key("""
      insert into placement (run_id, sample_id, tag, kind, planned_reads)
      values (1, 2, 'AA', 'initial', 1)
      """)
      == "tag_once_in_a_run"

    expect lab.plan(tess, read_type).sample_ids == [2]
    expect refusing_key("""
      insert into placement (run_id, sample_id, tag, kind, planned_reads)
      values (2, 3, 'CC', 'initial', 1)
      """)
      == "one_planned_run"
  })
}

test "an account stops at its quotas, and others don't" {
  with_server(() => {
    (ann, bo, read_type) = (lab.researcher("ann"), lab.researcher("bo"), lab.add_read_type())
    expect refusing_key("""
      insert into orders (researcher_id, name, read_type_id, cents_per_million)
      select 2, 'old', 1, 0 from generate_series(1, 9999)
      """)
      is none
    expect refusing_key("""
      insert into comparison (researcher_id, name, sample_ids)
      select 2, 'old', array[]::bigint[] from generate_series(1, 9999)
      """)
      is none

    ids = lab.order(ann, read_type, [("AA", 1), ("CC", 1)]).sample_ids
    body = lab.order_body(read_type, [("AA", 1)])
    expect ann.post("/orders", body).status() == 409 and bo.post("/orders", body).status() == 201
    expect lab.compare(ann, ids).status() == 201
    expect lab.compare(ann, ids).status() == 409
  })
}
