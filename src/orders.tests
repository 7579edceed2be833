import keys
import server/scenarios
import ./lab {
  add_read_type, ann_orders, check_in, load, order, plan, researcher, sequence, state, technician,
  with_server,
}

with scenarios, Keys, keys.KeyChecks = lab.fake_keys()

test "an order is seen by its researcher and the lab, and by nobody else" {
  with_server(() => {
    (tess, ann, bo) = (technician(), researcher("ann"), researcher("bo"))
    placed = order(ann, add_read_type(), [("AAAA", 100), ("CCCC+GG", 200)])
    for client in [ann, tess] {
      shown = client.get("/orders/{placed.id}")
      expect shown.int_at("samples.1.id") == placed.sample_ids[1]
      expect shown.int_at("samples.1.missing_reads") == 200
      expect shown.text_at("samples.1.status") == "awaiting_intake"
      expect shown.json_at("is_complete") == "false"
      expect client.get("/orders").int_at("items.size") == 1
    }

    expect bo.get("/orders/{placed.id}").status() == 404
    expect bo.get("/orders").int_at("items.size") == 0
  })
}

test "an order keeps the price that it was placed at" {
  with_server(() => {
    (ann, read_type) = (researcher("ann"), add_read_type())
    id = order(ann, read_type, [("AAAA", 100)]).id
    expect technician().put("/read-types/{read_type}/price", `{"cents_per_million":7}`).status()
      == 204
    expect ann.get("/orders/{id}").int_at("cents_per_million") == 1_000_000
  })
}

test "a bad order is refused whole" {
  with_server(() => {
    (ann, read_type) = (researcher("ann"), add_read_type())
    for body in [
      lab.order_body(read_type, []),
      lab.order_body(read_type, [("AAAA", 1), ("aaaa", 1)]),
      lab.order_body(read_type, [("AAAA", 0)]),
      lab.order_body(read_type, [("AAAA", 1_000_000_000_001)]),
      lab.order_body(99, [("AAAA", 1)]),
    ] {
      expect ann.post("/orders", body).status() == 400
    }

    expect ann.get("/orders").int_at("items.size") == 0
  })
}

test "an order's name, and a sample's, has 1 to 100 characters" {
  with_server(() => {
    (ann, read_type) = (researcher("ann"), add_read_type())
    body = lab.order_body(read_type, [("AA", 100)], name: "leaf")

    // The order's name comes first in the body, and the sample's second.
    parts = body.split_text("leaf").list()
    for (size, status) in [(0, 400), (101, 400), (100, 201)] {
      name = "é".repeat(size)
      expect ann.post("/orders", "{parts[0]}{name}{parts[1]}leaf{parts[2]}").status() == status
      expect ann.post("/orders", "{parts[0]}leaf{parts[1]}{name}{parts[2]}").status() == status
    }
  })
}

test "an order has at most 1,000 samples" {
  with_server(() => {
    (ann, read_type) = (researcher("ann"), add_read_type())
    for (size, status) in [(1_001, 400), (1_000, 201)] {
      body = lab.order_body(read_type, List.filled(size, ("AA", 100)))
      expect ann.post("/orders", body).status() == status
    }
  })
}

test "a retry doesn't order twice, even if a reply is lost" {
  with_server(() => {
    ann = researcher("ann").with_header("idempotency-key", "k")
    body = lab.order_body(add_read_type(), [("AAAA", 100)])
    _ = simulate(only: [:lost_reply], () => ann.post("/orders", body))
    expect ann.post("/orders", body).status() == 201
    expect ann.get("/orders").int_at("items.size") == 1
  })
}

// ## Bills
test "the lab pays to top up a sample that passed intake, and the customer one that failed" {
  with_server(() => {
    (tess, ann, read_type) = (technician(), researcher("ann"), add_read_type())
    placed = order(ann, read_type, [("AA", 100), ("CC", 100)])
    (sound, poor) = (placed.sample_ids[0], placed.sample_ids[1])
    expect check_in(tess, passed: [sound], failed: [poor]).status() == 204
    first = plan(tess, read_type).id
    expect load(tess, first, [(sound, 60), (poor, 70)]).status() == 204

    shown = ann.get("/orders/{placed.id}")
    expect shown.json_at("samples.0.next_run") == `{"kind":"top_up","reads":40,"payer":"lab"}`
    expect shown.json_at("samples.1.next_run") == `{"kind":"top_up","reads":30,"payer":"customer"}`

    expect load(tess, plan(tess, read_type).id, [(sound, 50), (poor, 50)]).status() == 204
    bill = ann.get("/orders/{placed.id}/bill")
    expect bill.int_at("total_cents") == 60 + 70 + 30
    expect bill.text_at("lines.1.payer") == "lab" and bill.int_at("lines.1.cents") == 0
    expect bill.int_at("lines.3.counted_reads") == 30 and bill.int_at("lines.3.surplus_reads") == 20
    expect researcher("bo").get("/orders/{placed.id}/bill").status() == 404

    expect lab.fail_run(tess, first, lab.overwrite).status() == 204
    expect lab.bill(ann, placed.id) == 50
  })
}

test "the lab also pays when the repeat of a failed run falls short, after an earlier top-up" {
  with_server(() => {
    (tess, ann, read_type) = (technician(), researcher("ann"), add_read_type())
    placed = lab.passed_order(ann, read_type, [("AA", 100)])
    (id, first) = (placed.sample_ids[0], plan(tess, read_type).id)
    expect load(tess, first, [(id, 60)]).status() == 204
    expect load(tess, plan(tess, read_type).id, [(id, 40)]).status() == 204
    expect lab.fail_run(tess, first, lab.overwrite).status() == 204

    // The repeat is planned for all 60 reads that are missing, and gives half of them.
    expect load(tess, plan(tess, read_type).id, [(id, 30)]).status() == 204
    expect lab.next_run(ann, id) == `{"kind":"top_up","reads":30,"payer":"lab"}`
    expect load(tess, plan(tess, read_type).id, [(id, 30)]).status() == 204
    expect lab.bill(ann, placed.id) == 30
  })
}

test "extra reads in the rest of a split order cover a shortfall, and are charged" {
  with_server(() => {
    (tess, ann) = ann_orders(["AA"])
    _ = sequence(tess, [40], capacity: 70)
    expect state(ann) == "waiting, 60 missing: initial of 30, customer pays"
    _ = sequence(tess, [60])
    expect state(ann) == "complete, 0 missing"

    shown = ann.get("/orders/1/bill")
    expect shown.int_at("lines.size") == 2
    for at, cents in [40, 60] {
      expect shown.text_at("lines.{at}.kind") == "initial"
      expect shown.int_at("lines.{at}.cents") == cents
    }
  })
}

test "if a run and its top-up are both failed, their reads are run again and charged" {
  with_server(() => {
    (tess, ann) = ann_orders(["AA"])
    runs = [60, 40].map(reads => sequence(tess, [reads]))
    expect lab.bill(ann) == 60
    for run in runs {
      expect lab.fail_run(tess, run, lab.overwrite).status() == 204
    }

    expect lab.bill(ann) == 0
    expect state(ann) == "waiting, 100 missing: initial of 100, customer pays"

    _ = sequence(tess, [100])
    expect lab.bill(ann) == 100 and ann.get("/orders/1/bill").int_at("lines.size") == 3
  })
}
