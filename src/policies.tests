import keys
import server/scenarios { TestClient }
import ./lab { add_read_type, researcher, set_policy, technician, with_server }

with scenarios, Keys, keys.KeyChecks = lab.fake_keys()

// ## Setting a policy
fn shown_policy(client: TestClient, at: Int = 0) -> Text {
  listed = client.get("/read-types")
  fields = ["tolerance_percent", "margin_percent", "min_top_up_reads", "max_top_ups"]
  fields.map(field => listed.json_at("items.{at}.{field}")).join(" ")
}

test "a read type starts with the default policy, and staff replace all of it at once" {
  with_server(() => {
    (tess, ann) = (technician(), researcher("ann"))
    expect tess.post("/read-types", `{"name":"2x150","cents_per_million":300}`).body
      == `{"id":1,"name":"2x150","cents_per_million":300,"tolerance_percent":0,`
        + `"margin_percent":0,"min_top_up_reads":1,"max_top_ups":null}`
    _ = add_read_type("1x50")

    for (body, shown) in [
      (lab.usual_policy, "5 25 20 2"),
      (`{"tolerance_percent":20,"min_top_up_reads":1000000000000}`, "20 0 1000000000000 null"),
      (`{"margin_percent":200,"max_top_ups":100}`, "0 200 1 100"),
      (`{"max_top_ups":null}`, "0 0 1 null"),
      (`{"max_top_ups":0}`, "0 0 1 0"),
      (`{}`, "0 0 1 null"),
    ] {
      expect set_policy(tess, 1, body).status() == 204
      expect shown_policy(ann) == shown and shown_policy(ann, 1) == "0 0 1 null"
    }
  })
}

test "a policy that's refused changes nothing" {
  with_server(() => {
    (tess, ann, read_type) = (technician(), researcher("ann"), add_read_type())
    expect set_policy(tess, read_type).status() == 204
    for (field, values) in [
      ("tolerance_percent", ["-1", "21", "1.5", "null"]),
      ("margin_percent", ["-1", "201", `"25"`, "null"]),
      ("min_top_up_reads", ["0", "1000000000001", "true", "null"]),
      ("max_top_ups", ["-1", "101", "0.5", `"none"`]),
    ] {
      for value in values {
        expect set_policy(tess, read_type, "\{\"{field}\":{value}}").status() == 400
      }
    }

    expect set_policy(tess, read_type, `{"margin_percent":1,"tolerance":1}`).status() == 400
    expect set_policy(tess, 99, `{}`).status() == 404
    expect set_policy(ann, read_type, `{}`).status() == 403
    expect shown_policy(ann) == "5 25 20 2"
  })
}
