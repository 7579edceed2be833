import keys
import tasks
import server/scenarios
import ./lab {
  add_read_type, admin, ann_orders, check_in, intake_and_bill, order, researcher, sequence,
  technician, with_server,
}

with scenarios, Keys, keys.KeyChecks = lab.fake_keys()

// ## Recording a check
test "technicians find the unchecked samples, and record their intake checks" {
  with_server(() => {
    (tess, ann) = (technician(), researcher("ann"))
    ids = order(ann, add_read_type(), [("AA", 1), ("CC", 1), ("GG", 1)]).sample_ids
    expect check_in(ann, passed: ids).status() == 403
    expect check_in(tess, passed: [ids[0]], failed: [ids[1]]).status() == 204

    unchecked = tess.get("/samples?intake=pending")
    expect unchecked.int_at("items.size") == 1 and unchecked.int_at("items.0.id") == ids[2]
    shown = ann.get("/samples/{ids[1]}")
    expect shown.text_at("intake") == "failed" and shown.text_at("status") == "waiting"

    next = ann.get("/samples?limit=2").text_at("next")
    expect ann.get("/samples?after={next}").int_at("items.0.id") == ids[2]
  })
}

test "intake checks with a repeated or unknown sample save nothing" {
  with_server(() => {
    tess = technician()
    ids = order(researcher("ann"), add_read_type(), [("AA", 1)]).sample_ids
    expect check_in(tess, passed: ids, failed: ids).status() == 400
    expect check_in(tess, passed: ids, failed: [99]).status() == 400
    expect tess.get("/samples/{ids[0]}").text_at("intake") == "pending"
  })
}

test "a passed intake check is fixed while its sample is in a run, and canceling the run frees it" {
  with_server(() => {
    (tess, ann, read_type) = (technician(), researcher("ann"), add_read_type())
    ids = lab.passed_order(ann, read_type, [("AA", 100)]).sample_ids
    run = lab.plan(tess, read_type)
    expect ann.get("/samples/{ids[0]}").text_at("status") == "planned"
    expect check_in(tess, failed: ids).status() == 409
    expect check_in(tess, passed: ids).status() == 204

    expect lab.cancel(ann, run.id).status() == 403
    expect lab.cancel(tess, run.id).status() == 204
    expect check_in(tess, failed: ids).status() == 204
    expect lab.plan(tess, read_type).sample_ids == ids
  })
}

// ## Passing a sample late, once it's in a run
test "an admin's late pass takes a finished top-up off the bill" {
  with_server(() => {
    (tess, ann) = ann_orders(["AA"], intake: :failed)
    for reads in [60, 40] { _ = sequence(tess, [reads]) }
    expect intake_and_bill(ann) == ("failed", 100)
    expect check_in(admin(), passed: [1]).status() == 204
    expect intake_and_bill(ann) == ("passed", 60)

    bill = ann.get("/orders/1/bill")
    expect bill.text_at("lines.1.payer") == "lab"
    expect bill.int_at("lines.1.counted_reads") == 40 and bill.int_at("lines.1.cents") == 0
  })
}

test "a technician who tries a late pass is sent to an admin, and a researcher is refused" {
  with_server(() => {
    (tess, ann) = ann_orders(["AA"], intake: :failed)
    for reads in [60, 40] { _ = sequence(tess, [reads]) }

    // The admin's rights mustn't stay behind on the connection that the next request gets.
    expect check_in(admin(), failed: [1]).status() == 204
    refusal = check_in(tess, passed: [1])
    expect refusal.status() == 409 and refusal.contains("an admin can correct")
    expect check_in(ann, passed: [1]).status() == 403
    expect check_in(tess, failed: [1]).status() == 204
    expect intake_and_bill(ann) == ("failed", 100)
  })
}

test "nobody can undo a late pass, and any staff can repeat it" {
  with_server(() => {
    (tess, ann) = ann_orders(["AA"], intake: :failed)
    for reads in [60, 40] { _ = sequence(tess, [reads]) }
    expect check_in(admin(), passed: [1]).status() == 204
    for client in [admin(), tess] {
      refusal = check_in(client, failed: [1])
      expect refusal.status() == 409 and not refusal.contains("admin")
    }

    expect check_in(tess, passed: [1]).status() == 204
    expect intake_and_bill(ann) == ("passed", 60)
  })
}

test "an added admin's late pass has the lab pay for the next top-up" {
  with_server(() => {
    (tess, ann) = ann_orders(["AA"], intake: :failed)
    _ = sequence(tess, [60])
    expect lab.next_run(ann) == `{"kind":"top_up","reads":40,"payer":"customer"}`
    expect check_in(lab.add_account("ada", "admin"), passed: [1]).status() == 204
    expect lab.next_run(ann) == `{"kind":"top_up","reads":40,"payer":"lab"}`
    expect intake_and_bill(ann) == ("passed", 60)
  })
}

test "a late pass leaves a planned top-up as it is, and the lab pays for it" {
  with_server(() => {
    (tess, ann) = ann_orders(["AA"], intake: :failed)
    _ = sequence(tess, [60])
    run = lab.plan(tess, 1).id
    planned = tess.get("/runs/{run}").body
    expect check_in(admin(), passed: [1]).status() == 204
    expect tess.get("/runs/{run}").body == planned

    expect lab.load(tess, run, [(1, 50)]).status() == 204
    bill = ann.get("/orders/1/bill")
    expect bill.text_at("lines.1.payer") == "lab" and bill.int_at("total_cents") == 60
    expect bill.int_at("lines.1.counted_reads") == 40 and bill.int_at("lines.1.surplus_reads") == 10
  })
}

test "a stopped sample can be passed late, and stays stopped" {
  with_server(() => {
    (tess, ann) = ann_orders(["AA"], intake: :failed)
    for reads in [60, 10] { _ = sequence(tess, [reads]) }
    expect lab.stop(ann, 1).status() == 204
    expect intake_and_bill(ann) == ("failed", 70)
    expect check_in(admin(), passed: [1]).status() == 204

    shown = ann.get("/samples/1")
    expect shown.text_at("status") == "stopped" and shown.int_at("usable_reads") == 70
    expect intake_and_bill(ann) == ("passed", 60)
  })
}

test "a late pass needs an admin even if the sample's only run is planned or failed" {
  with_server(() => {
    (tess, ann) = ann_orders(["AA"], intake: :failed)
    run = lab.plan(tess, 1).id
    if each(false, true) { expect lab.fail_run(tess, run).status() == 204 }
    expect check_in(tess, passed: [1]).status() == 409
    expect check_in(admin(), passed: [1]).status() == 204
    expect intake_and_bill(ann) == ("passed", 0)
  })
}

test "a late pass isn't saved if the rest of its request is refused" {
  with_server(() => {
    (tess, ann) = ann_orders(["AA", "CC"], intake: :pending)
    expect check_in(tess, passed: [2], failed: [1]).status() == 204
    for reads in [60, 40] { _ = sequence(tess, [reads, reads]) }

    expect intake_and_bill(ann) == ("failed", 160)
    expect check_in(admin(), passed: [1], failed: [2]).status() == 409
    for client in [admin(), tess] { expect check_in(client, passed: [1, 99]).status() == 400 }
    expect intake_and_bill(ann) == ("failed", 160)
    expect ann.get("/samples/2").text_at("intake") == "passed"
  })
}

// ## Callers who act at once
test "a late pass stands if results and a stale failed check arrive at the same time" {
  with_server(() => {
    (tess, ann) = ann_orders(["AA"], intake: :failed)
    _ = sequence(tess, [60])
    (run, ada) = (lab.plan(tess, 1).id, lab.add_account("ada", "admin"))
    statuses = simulate(only: [], () => tasks.map_index(3, i => {
      reply = match i {
        0 => check_in(admin(), passed: [1])
        1 => lab.load(tess, run, [(1, 40)])
        else => check_in(ada, failed: [1])
      }

      reply.status()
    }))

    expect statuses == [204, 204, 204] or statuses == [204, 204, 409]
    expect intake_and_bill(ann) == ("passed", 60)
  })
}

test "a technician gains nothing from an admin's late pass at the same time" {
  with_server(() => {
    (tess, ann) = ann_orders(["AA", "CC"], intake: :failed)
    ids = lab.plan(tess, 1).sample_ids
    clients = [admin(), tess]
    statuses = simulate(only: [], () => tasks.map_index(2, i => {
      check_in(clients[i], passed: [ids[i]]).status()
    }))

    expect statuses == [204, 409]
    expect ids.map(id => ann.get("/samples/{id}").text_at("intake")) == ["passed", "failed"]
  })
}
