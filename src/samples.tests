import keys
import server/scenarios
import ./lab { add_read_type, check_in, order, researcher, technician, with_server }

with scenarios, Keys, keys.KeyChecks = lab.fake_keys()

test "technicians find the unchecked samples, and record their intake checks" {
  with_server(() => {
    (tess, ann) = (technician(), researcher("ann"))
    ids = order(ann, add_read_type(), [("AA", 1), ("CC", 1), ("GG", 1)]).sample_ids
    expect check_in(ann, passed: ids).status() == 403
    expect check_in(tess, passed: [ids[0]], failed: [ids[1]]).status() == 204

    unchecked = tess.get("/samples?intake=pending")
    expect unchecked.int_at("items.size") == 1 and unchecked.int_at("items.0.id") == ids[2]
    shown = ann.get("/samples/{ids[1]}")
    expect shown.text_at("intake") == "failed" and shown.text_at("status") == "waiting"

    next = ann.get("/samples?limit=2").text_at("next")
    expect ann.get("/samples?after={next}").int_at("items.0.id") == ids[2]
  })
}

test "intake checks with a repeated or unknown sample save nothing" {
  with_server(() => {
    tess = technician()
    ids = order(researcher("ann"), add_read_type(), [("AA", 1)]).sample_ids
    expect check_in(tess, passed: ids, failed: ids).status() == 400
    expect check_in(tess, passed: ids, failed: [99]).status() == 400
    expect tess.get("/samples/{ids[0]}").text_at("intake") == "pending"
  })
}

test "a sample's researcher or the lab can stop it" {
  with_server(() => {
    (tess, ann, bo) = (technician(), researcher("ann"), researcher("bo"))
    ids = order(ann, add_read_type(), [("AA", 1), ("CC", 1)]).sample_ids
    expect bo.post("/samples/{ids[0]}/stop", "").status() == 404
    expect bo.get("/samples/{ids[0]}").status() == 404
    for (client, id) in [(ann, ids[0]), (tess, ids[1])] {
      expect client.post("/samples/{id}/stop", "").status() == 204
      expect ann.get("/samples/{id}").text_at("status") == "stopped"
    }
  })
}
