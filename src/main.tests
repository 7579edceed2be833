// Tests that find each route by themselves, and so cover any that's added.
import keys
import server/access_test { Customer }
import server/scenarios
import ./lab { with_server }

with scenarios, Keys, keys.KeyChecks = lab.fake_keys()

fn set_up_researcher(name: Str) -> Customer {
  (client, tess) = (lab.researcher(name), lab.technician("tess for {name}"))

  // Everyone sees a read type's name, so it mustn't have the researcher's in it.
  read_type = lab.add_read_type("type {client.get("/read-types").int_at("items.size")}")
  for _ in 0..2 {
    ids = lab.order(client, read_type, [("AA", 100), ("CC", 100)], name).sample_ids
    _ = lab.check_in(tess, failed: ids)
    _ = lab.check_in(tess, passed: ids)
    _ = lab.load(tess, lab.plan(tess, read_type).id, ids.map(id => (id, 100)))
    _ = lab.compare(client, ids, name)
  }

  _ = lab.passed_order(client, read_type, [("GG", 100)])
  _ = lab.plan(tess, read_type)
  for path in ["/orders", "/samples", "/comparisons"] {
    _ = client.get("{path}?after={client.get("{path}?limit=1").text_at("next")}")
  }

  Customer {
    people: [client],
    staff: [lab.admin(), tess],
    staff_only: [
      "POST /accounts",
      "/runs/*",
      "/intake-checks",
      "POST /read-types",
      "/read-types/:id/*",
    ],
  }
}

// This finds each route by itself, and fails if one researcher can see or change another's data.
test "each route keeps researchers apart" {
  set_time_limit(5m)
  access_test.run(with_server, set_up_researcher, [
    :shared("GET /read-types"),
    // Trying this would end the researcher's own token. accounts.tests covers it.
    :untested("POST /accounts/:id/token"),
    :shared_input("POST /orders", "read_type_id"),
  ])
}
