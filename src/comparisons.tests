import json
import keys
import server/scenarios
import ./lab {
  add_read_type, compare, load, order, passed_order, plan, researcher, technician, with_server,
}

with scenarios, Keys, keys.KeyChecks = lab.fake_keys()

test "a comparison across two orders is ready only while all of its samples are complete" {
  with_server(() => {
    (tess, ann, read_type) = (technician(), researcher("ann"), add_read_type())
    dry = passed_order(ann, read_type, [("AA", 100)]).sample_ids[0]
    wet = passed_order(ann, read_type, [("CC", 100)]).sample_ids[0]
    path = "/comparisons/{compare(ann, [dry, wet]).int_at("id")}"
    expect ann.get(path).int_at("held_up_by.size") == 2

    first = plan(tess, read_type).id
    expect load(tess, first, [(dry, 99), (wet, 900)]).status() == 204
    listed = ann.get("/comparisons")
    expect listed.json_at("items.0.is_ready") == "false"
    expect listed.int_at("items.0.held_up_by.size") == 1
    expect listed.int_at("items.0.held_up_by.0.id") == dry
    expect listed.int_at("items.0.held_up_by.0.missing_reads") == 1

    expect load(tess, plan(tess, read_type).id, [(dry, 1)]).status() == 204
    expect ann.get(path).json_at("is_ready") == "true"

    expect lab.fail_run(tess, first, lab.overwrite).status() == 204
    expect lab.stop(ann, dry).status() == 204
    shown = ann.get(path)
    expect shown.json_at("is_ready") == "false" and shown.int_at("held_up_by.size") == 2
    expect shown.text_at("held_up_by.0.status") == "stopped"
  })
}

test "a comparison is of two or more of a researcher's own samples" {
  with_server(() => {
    (tess, ann, bo) = (technician(), researcher("ann"), researcher("bo"))
    ids = order(ann, add_read_type(), [("AA", 1), ("CC", 1)]).sample_ids
    expect compare(bo, ids).status() == 400
    expect compare(ann, [ids[0]]).status() == 400
    expect compare(ann, [ids[0], ids[0]]).status() == 400

    path = "/comparisons/{compare(ann, ids).int_at("id")}"
    expect bo.get(path).status() == 404 and bo.delete(path).status() == 404
    expect tess.get(path).status() == 200 and tess.delete(path).status() == 404
    expect ann.delete(path).status() == 204 and ann.get(path).status() == 404
  })
}

test "staff can't compare a researcher's samples" {
  with_server(() => {
    (tess, _) = lab.ann_orders(["AA", "CC"])
    refusal = compare(tess, [1, 2])
    expect refusal.status() == 400 and refusal.text_at("code") == "bad_samples"
  })
}

test "comparisons are listed 20 to a page, oldest first, with their samples in order" {
  with_server(() => {
    (_, ann) = lab.ann_orders(["AA", "CC"])
    ids = List.filled_by(21, _ => compare(ann, [2, 1]).int_at("id"))
    first = ann.get(each("/comparisons?limit=20", "/comparisons"))
    expect first.int_at("items.size") == 20
    for at in 0..20 { expect first.int_at("items.{at}.id") == ids[at] }

    last = ann.get("/comparisons?limit=20&after={first.text_at("next")}")
    expect last.int_at("items.size") == 1 and last.int_at("items.0.id") == ids[20]
    expect last.json_at("items.0.sample_ids") == "[1,2]"
    expect json.parse(last.body).at("next").opt_text() is none
  })
}
