import keys
import tasks
import server/scenarios { kill, start }
import ./lab { add_read_type, load, passed_order, plan, researcher, technician, with_server }

with scenarios, Keys, keys.KeyChecks = lab.fake_keys()

test "a short sample is topped up in the next run, and one with too many reads isn't" {
  with_server(() => {
    (tess, ann, read_type) = (technician(), researcher("ann"), add_read_type())
    placed = passed_order(ann, read_type, [("AA", 100), ("CC", 100)])
    (short, long) = (placed.sample_ids[0], placed.sample_ids[1])
    expect load(tess, plan(tess, read_type).id, [(long, 130), (short, 60)]).status() == 204
    kill()
    start([])

    top_up = plan(tess, read_type)
    expect top_up.sample_ids == [short]
    shown = tess.get("/runs/{top_up.id}")
    expect shown.text_at("samples.0.kind") == "top_up"
    expect shown.int_at("samples.0.planned_reads") == 40
    expect load(tess, top_up.id, [(short, 40)]).status() == 204
    expect ann.get("/orders/{placed.id}").json_at("is_complete") == "true"
  })
}

test "a run that's failed later stops counting for good" {
  with_server(() => {
    (tess, ann, read_type) = (technician(), researcher("ann"), add_read_type())
    id = passed_order(ann, read_type, [("AA", 100)]).sample_ids[0]
    run = plan(tess, read_type).id
    expect load(tess, run, [(id, 100)]).status() == 204
    expect lab.fail_run(ann, run).status() == 403
    expect lab.fail_run(tess, run, lab.overwrite).status() == 204

    expect load(tess, run, [(id, 100)]).status() == 409
    expect lab.cancel(tess, run).status() == 409
    expect ann.get("/samples/{id}").int_at("usable_reads") == 0
    expect tess.get("/runs/{run}").int_at("samples.0.reads") == 100
    expect plan(tess, read_type).sample_ids == [id]
  })
}

test "results must match the run, and overwriting them replaces them" {
  with_server(() => {
    (tess, ann, read_type) = (technician(), researcher("ann"), add_read_type())
    ids = passed_order(ann, read_type, [("AA", 100), ("CC", 100)]).sample_ids
    (a, b, run) = (ids[0], ids[1], plan(tess, read_type).id)
    expect load(tess, run, [(a, 1)]).status() == 400
    expect load(tess, run, [(a, 1), (a, 1)]).status() == 400
    expect load(tess, run, [(a, 1), (b, 1), (99, 1)]).status() == 400
    expect load(tess, run, [(a, 1), (b, -1)]).status() == 400
    expect load(tess, 99, [(a, 1), (b, 1)]).status() == 404
    expect load(ann, run, [(a, 1), (b, 1)]).status() == 403
    expect tess.get("/runs/{run}").text_at("state") == "planned"

    for reads in [70, 70, 7] {
      expect load(tess, run, [(a, reads), (b, 0)], lab.overwrite).status() == 204
      expect ann.get("/samples/{a}").int_at("usable_reads") == reads
    }

    expect lab.cancel(tess, run).status() == 409
  })
}

test "a run that's failed while its results are being loaded ends up failed" {
  with_server(() => {
    (tess, tom, read_type) = (technician(), technician("tom"), add_read_type())
    id = passed_order(researcher("ann"), read_type, [("AA", 100)]).sample_ids[0]
    run = plan(tess, read_type).id
    statuses = simulate(only: [], () => tasks.map_index(2, i => {
      reply = if i == 0 {
        load(tess, run, [(id, 100)])
      } else {
        lab.fail_run(tom, run, lab.overwrite)
      }

      reply.status()
    }))

    expect statuses == [204, 204] or statuses == [409, 204]
    expect tess.get("/samples/{id}").int_at("usable_reads") == 0
  })
}

test "results that were accepted aren't lost to a cancel at the same time" {
  with_server(() => {
    (tess, tom, read_type) = (technician(), technician("tom"), add_read_type())
    id = passed_order(researcher("ann"), read_type, [("AA", 100)]).sample_ids[0]
    run = plan(tess, read_type).id
    statuses = simulate(only: [], () => tasks.map_index(2, i => {
      reply = if i == 0 { load(tess, run, [(id, 60)]) } else { lab.cancel(tom, run) }
      reply.status()
    }))

    expect statuses == [204, 409] or statuses == [404, 204]
    expect lab.next_run(tess, id)
      == if statuses[0] == 204 {
        `{"kind":"top_up","reads":40,"payer":"lab"}`
      } else {
        `{"kind":"initial","reads":100,"payer":"customer"}`
      }
  })
}

test "a plan that's made as results arrive sees all of them or none" {
  with_server(() => {
    (tess, tom, read_type) = (technician(), technician("tom"), add_read_type())
    ids = passed_order(researcher("ann"), read_type, [("AA", 100), ("CC", 100)]).sample_ids
    run = plan(tess, read_type).id
    replies = simulate(only: [], () => tasks.map_index(2, i => {
      if i == 0 {
        load(tess, run, [(ids[0], 60), (ids[1], 100)])
      } else {
        lab.try_plan(tom, read_type)
      }
    }))

    expect replies[0].status() == 204
    second = if replies[1].status() == 409 {
      plan(tom, read_type).id
    } else {
      replies[1].int_at("id")
    }

    shown = tom.get("/runs/{second}")
    expect shown.int_at("samples.size") == 1 and shown.int_at("samples.0.planned_reads") == 40
  })
}

test "results are saved whole or not at all, whatever fails" {
  with_server(() => {
    (tess, read_type) = (technician(), add_read_type())
    ids = passed_order(researcher("ann"), read_type, [("AA", 100), ("CC", 100)]).sample_ids
    run = plan(tess, read_type).id
    reply = simulate(() => load(tess, run, [(ids[0], 60), (ids[1], 70)]))

    // A good run without its reads would have both samples topped up in full, at the lab's cost.
    saved = lab.count("select count(*) from placement where run_state = 'good' and reads > 0")
    untouched =
      lab.count("select count(*) from placement where run_state = 'planned' and reads = 0")
    expect saved == 2 or (untouched == 2 and reply.end is not :status(204))
  })
}
