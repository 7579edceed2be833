import keys
import server/scenarios
import ./lab { add_read_type, ann_orders, order, researcher, technician, with_server }

with scenarios, Keys, keys.KeyChecks = lab.fake_keys()

test "a sample's researcher or the lab can stop it" {
  with_server(() => {
    (tess, ann, bo) = (technician(), researcher("ann"), researcher("bo"))
    ids = order(ann, add_read_type(), [("AA", 1), ("CC", 1)]).sample_ids
    expect lab.stop(bo, ids[0]).status() == 404
    expect bo.get("/samples/{ids[0]}").status() == 404
    for (client, id) in [(ann, ids[0]), (tess, ids[1])] {
      expect lab.stop(client, id).status() == 204
      expect ann.get("/samples/{id}").text_at("status") == "stopped"
    }
  })
}

test "a run that was planned before a sample was stopped goes ahead, and is billed" {
  with_server(() => {
    (tess, ann) = ann_orders(["AA"])
    run = lab.plan(tess, 1).id
    expect lab.stop(ann, 1).status() == 204
    shown = ann.get("/samples/1")
    expect shown.text_at("status") == "planned" and shown.json_at("is_stopped") == "true"

    expect lab.load(tess, run, [(1, 60)]).status() == 204
    expect lab.state(ann) == "stopped, 40 missing" and lab.bill(ann) == 60
    refusal = lab.try_plan(tess, 1)
    expect refusal.status() == 409 and refusal.text_at("code") == "nothing_to_run"
  })
}
