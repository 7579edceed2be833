import keys
import tasks
import server/scenarios
import ./lab {
  add_read_type, ann_orders, bill, researcher, sequence, set_policy, shown_policy, state,
  technician, usual_policy, with_server,
}

with scenarios, Keys, keys.KeyChecks = lab.fake_keys()

// ## Setting a policy
test "a read type starts with the default policy, and staff replace all of it at once" {
  with_server(() => {
    (tess, ann) = (technician(), researcher("ann"))
    expect tess.post("/read-types", `{"name":"2x150","cents_per_million":300}`).body
      == `{"id":1,"name":"2x150","cents_per_million":300,"tolerance_percent":0,`
        + `"margin_percent":0,"min_top_up_reads":1,"max_top_ups":null}`
    _ = add_read_type("1x50")

    for (body, shown) in [
      (usual_policy, "5 25 20 2"),
      (`{"tolerance_percent":20,"min_top_up_reads":1000000000000}`, "20 0 1000000000000 null"),
      (`{"margin_percent":200,"max_top_ups":100}`, "0 200 1 100"),
      (`{"max_top_ups":null}`, "0 0 1 null"),
      (`{"max_top_ups":0}`, "0 0 1 0"),
      (`{}`, "0 0 1 null"),
    ] {
      expect set_policy(tess, 1, body).status() == 204
      expect shown_policy(ann) == shown and shown_policy(ann, 1) == "0 0 1 null"
    }
  })
}

test "a policy that's refused changes nothing" {
  with_server(() => {
    (tess, ann, read_type) = (technician(), researcher("ann"), add_read_type())
    expect set_policy(tess, read_type).status() == 204
    for (field, values) in [
      ("tolerance_percent", ["-1", "21", "1.5", "null"]),
      ("margin_percent", ["-1", "201", `"25"`, "null"]),
      ("min_top_up_reads", ["0", "1000000000001", "true", "null"]),
      ("max_top_ups", ["-1", "101", "0.5", `"none"`]),
    ] {
      for value in values {
        expect set_policy(tess, read_type, "\{\"{field}\":{value}}").status() == 400
      }
    }

    expect set_policy(tess, read_type, `{"margin_percent":1,"tolerance":1}`).status() == 400
    expect set_policy(tess, 99, `{}`).status() == 404
    expect set_policy(ann, read_type, `{}`).status() == 403
    expect shown_policy(ann) == "5 25 20 2"
  })
}

// ## Tolerance
test "an order within its tolerance is complete, until its results are reloaded" {
  with_server(() => {
    (tess, ann) = ann_orders(["AA", "CC"], policy: `{"tolerance_percent":5}`)
    expect lab.compare(ann, [1, 2]).status() == 201
    run = sequence(tess, [95, 100])

    // The order keeps its own tolerance, whichever way the policy's goes.
    expect set_policy(tess, 1, `{}`).status() == 204
    expect state(ann) == "complete, 5 missing" and bill(ann) == 195
    expect ann.get("/orders").int_at("items.0.tolerance_percent") == 5
    expect ann.get("/orders/1").json_at("is_complete") == "true"
    expect ann.get("/comparisons/1").json_at("is_ready") == "true"
    expect lab.try_plan(tess, 1).text_at("code") == "nothing_to_run"

    expect set_policy(tess, 1, `{"tolerance_percent":20}`).status() == 204
    expect lab.load(tess, run, [(1, 94), (2, 100)], lab.overwrite).status() == 204
    expect state(ann) == "waiting, 6 missing: top_up of 6, lab pays"
    expect ann.get("/orders/1").json_at("is_complete") == "false"
    expect ann.get("/comparisons/1").int_at("held_up_by.0.id") == 1
    expect lab.plan(tess, 1).sample_ids == [1]
  })
}

// ## The size of a top-up
test "a top-up's margin is rounded up, and it's between the minimum and a trillion" {
  policy = Policy { margin_percent: 25, min_top_up_reads: 20 }
  for (missing, reads) in [(1, 20), (16, 20), (17, 22), (40, 50), (41, 52)] {
    expect policy.top_up_reads(missing) == reads
  }

  widest = Policy { margin_percent: 200 }
  expect widest.top_up_reads(max_reads / 3) == max_reads - 1
  expect widest.top_up_reads(each(max_reads / 3 + 1, max_reads)) == max_reads
}

test "short samples are topped up with a margin or the minimum, at the lab's cost" {
  with_server(() => {
    (tess, ann) = ann_orders(["AA", "CC", "GG"], policy: usual_policy)
    expect lab.compare(ann, [1, 2, 3]).status() == 201
    _ = sequence(tess, [95, 94, 59])
    expect state(ann, 1) == "complete, 5 missing"
    expect state(ann, 2) == "waiting, 6 missing: top_up of 20, lab pays"
    expect state(ann, 3) == "waiting, 41 missing: top_up of 52, lab pays"
    expect tess.get("/read-types/1/queue").json_at("top_up") == `{"samples":2,"reads":72}`

    _ = sequence(tess, [1, 60])
    expect state(ann, 2) == "complete, 5 missing" and state(ann, 3) == "complete, 0 missing"
    expect ann.get("/comparisons/1").json_at("is_ready") == "true" and bill(ann) == 248
  })
}

test "a customer who pays for a top-up doesn't pay for its margin" {
  with_server(() => {
    (tess, ann) = ann_orders(["AA"], policy: usual_policy)
    expect lab.check_in(tess, failed: [1]).status() == 204
    _ = sequence(tess, [60])
    expect state(ann) == "waiting, 40 missing: top_up of 50, customer pays"

    _ = sequence(tess, [50])
    shown = ann.get("/orders/1/bill")
    expect shown.int_at("lines.1.counted_reads") == 40
      and shown.int_at("lines.1.surplus_reads") == 10
    expect shown.int_at("lines.1.cents") == 40 and bill(ann) == 100
  })
}

test "failing a top-up makes a sample that was within its tolerance short again" {
  with_server(() => {
    (tess, ann) = ann_orders(["AA"], policy: usual_policy)
    _ = sequence(tess, [60])
    top_up = sequence(tess, [36])
    expect state(ann) == "complete, 4 missing"
    expect lab.fail_run(tess, top_up, lab.overwrite).status() == 204
    expect state(ann) == "waiting, 40 missing: top_up of 50, lab pays" and bill(ann) == 60
  })
}

test "an order keeps its tolerance, and the rest of a new policy applies at once" {
  with_server(() => {
    (tess, ann) = ann_orders(["AA"])
    expect set_policy(tess, 1).status() == 204
    _ = lab.passed_order(ann, 1, [("CC", 100)])
    _ = sequence(tess, [96, 96])
    expect state(ann, 1) == "waiting, 4 missing: top_up of 20, lab pays"
    expect state(ann, 2) == "complete, 4 missing"

    expect set_policy(tess, 1, `{}`).status() == 204
    expect [1, 2].map(id => ann.get("/orders/{id}").int_at("tolerance_percent")) == [0, 5]
    expect state(ann, 1) == "waiting, 4 missing: top_up of 4, lab pays"
    expect state(ann, 2) == "complete, 4 missing"
    expect bill(ann, 1) == 96 and bill(ann, 2) == 96
  })
}

test "a new policy changes no run that's already planned" {
  with_server(() => {
    (tess, ann) = ann_orders(["AA"], policy: usual_policy)
    _ = sequence(tess, [60])
    run = lab.plan(tess, 1).id
    expect set_policy(tess, 1, `{"min_top_up_reads":500,"max_top_ups":0}`).status() == 204
    expect tess.get("/runs/{run}").int_at("samples.0.planned_reads") == 50
    expect state(ann) == "planned, 40 missing"
  })
}

test "a top-up is cut short to fill a run, but not below the minimum" {
  with_server(() => {
    (tess, ann) = ann_orders(["AA", "CC"], policy: usual_policy)
    _ = sequence(tess, [60, 60])
    _ = lab.passed_order(ann, 1, [("GG", 100)])
    refusal = lab.try_plan(tess, 1, 19)
    expect refusal.status() == 409 and refusal.text_at("code") == "capacity_too_small"
    expect tess.get("/runs").int_at("items.size") == 1

    plans: List<(Int, List<Int>)> = [(20, [20]), (69, [50]), (70, [50, 20]), (101, [50, 50, 1])]
    for (capacity, reads) in plans {
      run = lab.plan(tess, 1, capacity)
      expect run.sample_ids == [1, 2, 3][..reads.size]
      shown = tess.get("/runs/{run.id}")
      expect List.filled_by(reads.size, at => shown.int_at("samples.{at}.planned_reads")) == reads
      expect lab.cancel(tess, run.id).status() == 204
    }
  })
}

// ## Callers who act at once
test "a plan that's made as the policy changes follows all of the old one or all of the new" {
  with_server(() => {
    (tess, _) = ann_orders(["AA", "CC"], policy: usual_policy)
    _ = sequence(tess, [60, 60])
    tom = technician("tom")
    statuses = simulate(only: [], () => tasks.map_index(2, i => {
      reply = if i == 0 {
        set_policy(tess, 1, `{"min_top_up_reads":60}`)
      } else {
        lab.try_plan(tom, 1, 90)
      }

      reply.status()
    }))

    expect statuses == [204, 201]
    shown = tom.get("/runs/2")
    reads =
      List.filled_by(shown.int_at("samples.size"), at => shown.int_at("samples.{at}.planned_reads"))
    expect reads == [50, 40] or reads == [60]
  })
}
