import keys
import tasks
import server/scenarios
import ./lab {
  add_read_type, check_in, order, passed_order, plan, researcher, technician, with_server,
}

with scenarios, Keys, keys.KeyChecks = lab.fake_keys()

test "two researchers' samples with one tag go in different runs" {
  with_server(() => {
    (tess, read_type) = (technician(), add_read_type())
    anns = passed_order(researcher("ann"), read_type, [("AAAA", 100), ("CCCC", 100)]).sample_ids
    bos = passed_order(researcher("bo"), read_type, [("AAAA", 100), ("GGGG", 100)]).sample_ids
    expect tess.get("/read-types/{read_type}/queue").json_at("initial")
      == `{"samples":4,"reads":400}`

    expect plan(tess, read_type).sample_ids == [anns[0], anns[1], bos[1]]
    second = tess.get("/runs/{plan(tess, read_type).id}")
    expect second.int_at("samples.size") == 1 and second.int_at("samples.0.sample_id") == bos[0]
    expect lab.try_plan(tess, read_type).text_at("code") == "nothing_to_run"
    expect tess.get("/runs?state=planned").int_at("items.size") == 2
  })
}

test "a run leaves out samples that are unchecked, stopped or of another read type" {
  with_server(() => {
    (tess, ann, read_type) = (technician(), researcher("ann"), add_read_type())
    _ = passed_order(ann, add_read_type("1x50"), [("TT", 1)])
    ids = order(ann, read_type, [("AA", 1), ("CC", 1), ("GG", 1)]).sample_ids
    expect check_in(tess, passed: [ids[1]], failed: [ids[2]]).status() == 204
    expect ann.post("/samples/{ids[1]}/stop", "").status() == 204
    expect plan(tess, read_type).sample_ids == [ids[2]]
    expect lab.try_plan(tess, 99).status() == 400
  })
}

test "a sample's intake check is fixed while it's in a run, and canceling the run frees it" {
  with_server(() => {
    (tess, ann, read_type) = (technician(), researcher("ann"), add_read_type())
    ids = passed_order(ann, read_type, [("AA", 100)]).sample_ids
    run = plan(tess, read_type)
    expect ann.get("/samples/{ids[0]}").text_at("status") == "planned"
    expect check_in(tess, failed: ids).status() == 409
    expect check_in(tess, passed: ids).status() == 204

    expect ann.delete("/runs/{run.id}").status() == 403
    expect tess.delete("/runs/{run.id}").status() == 204
    expect check_in(tess, failed: ids).status() == 204
    expect plan(tess, read_type).sample_ids == ids
  })
}

test "when technicians plan at once, each sample gets one place" {
  with_server(() => {
    (staff, read_type) = ([technician(), technician("tom"), technician("tia")], add_read_type())
    _ = passed_order(researcher("ann"), read_type, [("AA", 100), ("AA", 100), ("CC", 100)])
    statuses = tasks.map_index(3, i => lab.try_plan(staff[i], read_type).status())
    expect statuses.sorted() == [201, 201, 409]
    expect lab.count("select count(*) from placement") == 3
  })
}
