// Staff load a run's results or fail it, and may overwrite what they loaded.
import keys
import tasks
import server/scenarios { kill, start }
import ./lab {
  ann_orders, bill, expect_kept, load, next_run, overwrite, plan, technician, with_server,
}

with scenarios, Keys, keys.KeyChecks = lab.fake_keys()

// ## Loading results
test "a short sample is topped up in the next run, and one with too many reads isn't" {
  with_server(() => {
    (tess, ann) = ann_orders(["AA", "CC"])
    (short, long) = (1, 2)
    expect load(tess, plan(tess, 1).id, [(long, 130), (short, 60)]).status() == 204
    kill()
    start([])

    top_up = plan(tess, 1)
    expect top_up.sample_ids == [short]
    shown = tess.get("/runs/{top_up.id}")
    expect shown.text_at("samples.0.kind") == "top_up"
    expect shown.int_at("samples.0.planned_reads") == 40
    expect load(tess, top_up.id, [(short, 40)]).status() == 204
    expect ann.get("/orders/1").json_at("is_complete") == "true"
  })
}

test "a run that's failed later stops counting for good" {
  with_server(() => {
    (tess, ann) = ann_orders(["AA"])
    run = plan(tess, 1).id
    expect load(tess, run, [(1, 100)]).status() == 204
    expect lab.fail_run(ann, run).status() == 403
    expect lab.fail_run(tess, run, overwrite).status() == 204

    expect load(tess, run, [(1, 100)]).status() == 409
    expect lab.cancel(tess, run).status() == 409
    expect ann.get("/samples/1").int_at("usable_reads") == 0
    expect tess.get("/runs/{run}").int_at("samples.0.reads") == 100
    expect plan(tess, 1).sample_ids == [1]
  })
}

test "results must match the run, and overwriting them replaces them" {
  with_server(() => {
    (tess, ann) = ann_orders(["AA", "CC"])
    (a, b, run) = (1, 2, plan(tess, 1).id)
    expect load(tess, run, [(a, 1)]).status() == 400
    expect load(tess, run, [(a, 1), (a, 1)]).status() == 400
    expect load(tess, run, [(a, 1), (b, 1), (99, 1)]).status() == 400
    expect load(tess, run, [(a, 1), (b, -1)]).status() == 400
    expect load(tess, 99, [(a, 1), (b, 1)]).status() == 404
    expect load(ann, run, [(a, 1), (b, 1)]).status() == 403
    expect tess.get("/runs/{run}").text_at("state") == "planned"

    for reads in [70, 70, 7] {
      expect load(tess, run, [(a, reads), (b, 0)], overwrite).status() == 204
      expect ann.get("/samples/{a}").int_at("usable_reads") == reads
    }

    expect lab.cancel(tess, run).status() == 409
  })
}

// ## Overwriting a good run
// Its reads never change or stop counting, unless the request says to overwrite them.

test "a top-up's results that are sent to the first run are refused" {
  with_server(() => {
    (tess, ann) = ann_orders(["AA"])
    _ = plan(tess, 1)
    expect load(tess, 1, [(1, 10)]).status() == 204
    expect tess.get("/runs/{plan(tess, 1).id}").int_at("samples.0.planned_reads") == 90

    expect_kept(load(tess, 1, [(1, 100)]))
    expect_kept(load(lab.admin(), 1, [(1, 100)]))
    expect_kept(load(tess, 1, [(1, 100)], "?overwrite=false"))
    expect tess.get("/runs/1").int_at("samples.0.reads") == 10
    expect ann.get("/samples/1").text_at("status") == "planned" and bill(tess) == 10

    expect load(tess, 2, [(1, 100)]).status() == 204
    expect ann.get("/samples/1").text_at("status") == "complete" and bill(tess) == 10
  })
}

test "a good run takes the same results again, and others only if told to overwrite" {
  with_server(() => {
    (tess, _) = ann_orders(["AA", "CC"])
    _ = plan(tess, 1)
    expect load(tess, 1, [(1, 60), (2, 100)]).status() == 204
    expect load(tess, 1, [(2, 100), (1, 60)]).status() == 204 and bill(tess) == 160
    expect_kept(load(tess, 1, [(1, 100), (2, 60)]))
    expect bill(tess) == 160
    expect load(tess, 1, [(1, 70)]).text_at("code") == "bad_samples" and bill(tess) == 160
    for value in ["maybe", "", "1", "on", "yes", "TRUE", "false&overwrite=true"] {
      expect load(tess, 1, [(1, 70), (2, 100)], "?overwrite={value}").status() == 400
      expect lab.fail_run(tess, 1, "?overwrite={value}").status() == 400 and bill(tess) == 160
    }

    expect load(tess, 1, [(1, 70), (2, 100)], overwrite).status() == 204 and bill(tess) == 170
    expect next_run(tess) == `{"kind":"top_up","reads":30,"payer":"lab"}`

    // That was for one request only.
    expect_kept(load(tess, 1, [(1, 60), (2, 100)]))
  })
}

test "a good run is only failed if told to overwrite" {
  with_server(() => {
    (tess, ann) = ann_orders(["AA"])
    _ = plan(tess, 1)
    expect load(tess, 1, [(1, 100)]).status() == 204
    expect_kept(lab.fail_run(tess, 1))
    expect_kept(lab.fail_run(lab.admin(), 1, "?overwrite=false"))
    expect tess.get("/runs/1").text_at("state") == "good" and bill(tess) == 100

    expect load(ann, 1, [(1, 0)], overwrite).status() == 403
    expect lab.fail_run(ann, 1, overwrite).status() == 403
    expect lab.fail_run(tess, 99).status() == 404
      and lab.fail_run(tess, 99, overwrite).status() == 404
    expect lab.fail_run(tess, 1, overwrite).status() == 204 and bill(tess) == 0
    expect next_run(tess) == `{"kind":"initial","reads":100,"payer":"customer"}`

    expect lab.fail_run(tess, 1).status() == 204
    refusal = load(tess, 1, [(1, each(100, 7))], each("", overwrite))
    expect refusal.status() == 409 and refusal.contains("That run has failed")
  })
}

test "a planned run needs no overwrite, and one that gave no reads is kept like any other" {
  with_server(() => {
    (tess, _) = ann_orders(["AA"])
    _ = plan(tess, 1)
    expect lab.fail_run(tess, 1).status() == 204
    expect load(tess, plan(tess, 1).id, [(1, 0)], overwrite).status() == 204
    expect_kept(load(tess, 2, [(1, 100)]))
    expect_kept(lab.fail_run(tess, 2))
    expect next_run(tess) == `{"kind":"top_up","reads":100,"payer":"lab"}`
  })
}

// ## Callers who act at once, and faults
test "of two sets of results and a failing that arrive at once, just one is taken" {
  with_server(() => {
    (tess, _) = ann_orders(["AA"])
    _ = plan(tess, 1)
    staff = [tess, technician("tom"), technician("tia")]
    statuses = simulate(only: [], () => tasks.map_index(3, i => {
      reply = if i == 0 { lab.fail_run(staff[i], 1) } else { load(staff[i], 1, [(1, 10 * i)]) }
      reply.status()
    }))

    expect statuses.sorted() == [204, 409, 409]
    expect statuses.find(204).map(i => 10 * i) == bill(tess)
  })
}

test "a run that's failed while its results are being loaded ends up failed" {
  with_server(() => {
    (tess, _) = ann_orders(["AA"])
    (run, tom) = (plan(tess, 1).id, technician("tom"))
    statuses = simulate(only: [], () => tasks.map_index(2, i => {
      reply = if i == 0 { load(tess, run, [(1, 100)]) } else { lab.fail_run(tom, run, overwrite) }

      reply.status()
    }))

    expect statuses == [204, 204] or statuses == [409, 204]
    expect tess.get("/samples/1").int_at("usable_reads") == 0
  })
}

test "results that were accepted aren't lost to a cancel at the same time" {
  with_server(() => {
    (tess, _) = ann_orders(["AA"])
    (run, tom) = (plan(tess, 1).id, technician("tom"))
    statuses = simulate(only: [], () => tasks.map_index(2, i => {
      reply = if i == 0 { load(tess, run, [(1, 60)]) } else { lab.cancel(tom, run) }
      reply.status()
    }))

    expect statuses == [204, 409] or statuses == [404, 204]
    expect next_run(tess)
      == if statuses[0] == 204 {
        `{"kind":"top_up","reads":40,"payer":"lab"}`
      } else {
        `{"kind":"initial","reads":100,"payer":"customer"}`
      }
  })
}

test "a plan that's made as results arrive sees all of them or none" {
  with_server(() => {
    (tess, _) = ann_orders(["AA", "CC"])
    (run, tom) = (plan(tess, 1).id, technician("tom"))
    replies = simulate(only: [], () => tasks.map_index(2, i => {
      if i == 0 { load(tess, run, [(1, 60), (2, 100)]) } else { lab.try_plan(tom, 1) }
    }))

    expect replies[0].status() == 204
    second = if replies[1].status() == 409 { plan(tom, 1).id } else { replies[1].int_at("id") }

    shown = tom.get("/runs/{second}")
    expect shown.int_at("samples.size") == 1 and shown.int_at("samples.0.planned_reads") == 40
  })
}

test "results are saved whole or not at all, whatever fails" {
  with_server(() => {
    (tess, _) = ann_orders(["AA", "CC"])
    run = plan(tess, 1).id
    reply = simulate(() => load(tess, run, [(1, 60), (2, 70)]))

    // A good run without its reads would have both samples topped up in full, at the lab's cost.
    saved = lab.count("select count(*) from placement where run_state = 'good' and reads > 0")
    untouched =
      lab.count("select count(*) from placement where run_state = 'planned' and reads = 0")
    expect saved == 2 or (untouched == 2 and reply.end is not :status(204))
  })
}
