import keys
import server/scenarios
import ./lab { researcher, technician, with_server }

with scenarios, Keys, keys.KeyChecks = lab.fake_keys()

test "technicians keep the price list, and researchers read it" {
  with_server(() => {
    (tess, ann) = (technician(), researcher("ann"))
    paired = `{"name":"2x150","cents_per_million":300}`
    expect ann.post("/read-types", paired).status() == 403
    id = tess.post("/read-types", paired).int_at("id")
    expect tess.post("/read-types", paired).text_at("code") == "name_taken"

    expect ann.put("/read-types/{id}/price", `{"cents_per_million":0}`).status() == 403
    expect tess.put("/read-types/{id}/price", `{"cents_per_million":-1}`).status() == 400
    expect tess.put("/read-types/{id}/price", `{"cents_per_million":250}`).status() == 204
    expect tess.put("/read-types/99/price", `{"cents_per_million":250}`).status() == 404
    expect ann.get("/read-types").int_at("items.0.cents_per_million") == 250
  })
}
