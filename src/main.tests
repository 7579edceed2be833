// Tests that find each route by themselves, and so cover any that's added.
import keys
import server/access_test { Customer }
import server/scenarios { Reply, TestClient, anonymous }
import server/test_db
import server/two_worlds
import ./lab { with_server }

with scenarios, Keys, keys.KeyChecks = lab.fake_keys()

fn set_up_researcher(name: Str) -> Customer {
  (client, tess) = (lab.researcher(name), lab.technician("tess for {name}"))

  // Everyone sees a read type's name, so it mustn't have the researcher's in it.
  read_type = lab.add_read_type("type {client.get("/read-types").int_at("items.size")}")
  for _ in 0..2 {
    ids = lab.order(client, read_type, [("AA", 100), ("CC", 100)], name).sample_ids
    _ = lab.check_in(tess, failed: ids)
    _ = lab.check_in(tess, passed: ids)
    _ = lab.load(tess, lab.plan(tess, read_type).id, ids.map(id => (id, 100)), lab.overwrite)
    _ = lab.compare(client, ids, name)
  }

  // Two samples are put on hold, and one of them is released.
  _ = lab.set_policy(tess, read_type, `{"max_top_ups":0}`)
  held = lab.passed_order(client, read_type, [("TA", 100), ("TC", 100)]).sample_ids
  _ = lab.load(tess, lab.plan(tess, read_type).id, held.map(id => (id, 0)))
  _ = lab.release(tess, held[0])

  mistyped = lab.passed_order(client, read_type, [("GG", 100)]).sample_ids[0]
  _ = lab.cancel(tess, lab.plan(tess, read_type).id)
  _ = lab.plan(tess, read_type)
  _ = lab.correct_tag(tess, mistyped, "GT")
  for path in ["/orders", "/samples", "/comparisons"] {
    _ = client.get("{path}?after={client.get("{path}?limit=1").text_at("next")}")
  }

  Customer {
    people: [client],
    staff: [lab.admin(), tess],
    staff_only: [
      "POST /accounts",
      "/runs/*",
      "/intake-checks",
      "POST /samples/:id/release",
      "PUT /samples/:id/tag",
      "POST /read-types",
      "/read-types/:id/*",
    ],
    // A researcher could lower their own bill through any of these.
    never_changes: [
      ([client], "select * from placement"),
      ([client], "select * from run"),
      ([client], "select * from read_type"),
      ([client], "select id, intake, tag from sample where intake <> 'pending'"),
      ([client], "select id, top_ups_at_release from sample where top_ups_at_release is not null"),
      ([client, tess], "select id, role, token_hash::text from account"),
    ],
  }
}

// This finds each route by itself, and fails if one researcher can see or change another's data.
test "each route keeps researchers apart" {
  set_time_limit(5m)
  access_test.run(
    with_server,
    set_up_researcher,
    [
      :shared("GET /read-types"),
      // Trying this would end the researcher's own token. accounts.tests covers it.
      :untested("POST /accounts/:id/token"),
      :shared_input("POST /orders", "read_type_id"),
    ],
    read_rows: test_db.rows,
  )
}

// Ann's order shares a run with Bo's. Her samples yield `reads` each, and she compares two of them.
fn sequence_beside_bo(
  ann: TestClient,
  tess: TestClient,
  name: Str,
  tags: [Str],
  reads: Int,
  has_passed: Bool,
) -> Reply {
  ids = lab.order(ann, 1, tags.map(tag => (tag, 2 * reads)), name).sample_ids
  _ = if has_passed { lab.check_in(tess, passed: ids) } else { lab.check_in(tess, failed: ids) }
  run = lab.plan(tess, 1)
  expect run.sample_ids.size == 4
  _ = lab.load(tess, run.id, run.sample_ids.map(id => (id, if ids.has(id) { reads } else { 60 })))
  if not has_passed { _ = lab.stop(ann, ids[0]) }
  lab.compare(ann, ids, name)
}

// Ids are numbered across the lab, so Bo can tell that there's an order. NOTES.md says so.
test "no reply or refusal tells Bo what Ann ordered, or how it went" {
  set_time_limit(5m)
  two_worlds.run(with_server, worlds => {
    (tess, ann, bo) = (lab.technician(), lab.researcher("ann"), lab.researcher("bo"))
    bos = lab.passed_order(bo, lab.add_read_type(), [("AA", 100), ("CC", 100)]).sample_ids
    _ = lab.compare(bo, bos)
    _ = worlds.secretly_either(
      owner: ann,
      outsiders: [bo, anonymous()],
      () => sequence_beside_bo(ann, tess, "roots", ["GG", "TT"], 40, has_passed: true),
      () => sequence_beside_bo(ann, tess, "petals", ["GA", "TC+A"], 7, has_passed: false),
    )

    // Bo uses a name and a tag that Ann has in only one world, and names her samples.
    _ = bo.post("/orders", lab.order_body(1, [("GG", 1)], "roots"))
    _ = lab.compare(bo, bos, "roots")
    for id in 3..=4 {
      _ = lab.compare(bo, [bos[0], id])
      _ = lab.stop(bo, id)
    }

    worlds.also_get([
      "/samples?intake=passed", "/samples?intake=failed", "/samples?limit=2",
      "/comparisons?limit=1",
    ])
  })
}
