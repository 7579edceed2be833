import keys
import sql
import server/scenarios
import ./lab { ann_orders, sequence, with_server }

with scenarios, Keys, keys.KeyChecks = lab.fake_keys()

// Sends a write straight to the scene's database, and returns the key or rule that refused it.
fn refusing_key(write: sql.Statement) -> Text? {
  lab.write([write]) catch e {
    if e.cause == :rejected { return "{e.log_tag()}" }
    (:duplicate(key) | :constraint(key) | :foreign_key(key)) = e.cause else fail e
    return key
  }

  none
}

test "the database refuses a shared tag or a second plan, whatever writes to it" {
  with_server(() => {
    (tess, read_type) = (lab.technician(), lab.add_read_type())
    _ = lab.passed_order(lab.researcher("ann"), read_type, [("AA", 1), ("AA", 1), ("CC", 1)])
    expect lab.plan(tess, read_type).sample_ids == [1, 3]

    expect refusing_key("""
      insert into placement (run_id, sample_id, tag, kind, planned_reads)
      values (1, 2, 'AA', 'initial', 1)
      """)
      == "tag_once_in_a_run"

    expect lab.plan(tess, read_type).sample_ids == [2]
    expect refusing_key("""
      insert into placement (run_id, sample_id, tag, kind, planned_reads)
      values (2, 3, 'CC', 'initial', 1)
      """)
      == "one_planned_run"
  })
}

test "the database refuses to make a shortfall chargeable, whatever writes to it" {
  with_server(() => {
    (tess, _) = ann_orders(["AA"])
    for _ in 0..2 { _ = sequence(tess, [30], capacity: 40) }

    // Runs were planned for 80 of its reads and gave 60, so only 20 more can be initial.
    lab.write(["insert into run (read_type_id, capacity) values (1, 100)"])
    for (reads, refusal) in [(21, some("initial_reads_fit_the_order")), (20, none)] {
      expect refusing_key("""
        insert into placement (run_id, sample_id, tag, kind, planned_reads)
        values (3, 1, 'AA', 'initial', {reads})
        """)
        == refusal
    }

    expect refusing_key("update placement set kind = 'initial'") == "a_placement_keeps_its_terms"
    expect refusing_key("update placement set planned_reads = 1") == "a_placement_keeps_its_terms"
  })
}

test "the database refuses to rewrite what was ordered or run, whatever writes to it" {
  with_server(() => {
    (tess, _) = ann_orders(["AA"])
    _ = sequence(tess, [60])
    expect lab.stop(tess, 1).status() == 204

    expect refusing_key("update orders set cents_per_million = 7") == "an_order_is_final"
    sample_rule = "a_sample_keeps_its_order_and_stop"
    expect refusing_key("update sample set reads_ordered = 200") == sample_rule
    expect refusing_key("update sample set is_stopped = false") == sample_rule
    expect refusing_key("update run set state = 'planned'") == "a_run_is_planned_once"

    // A placement's copies can't drift from its run and its sample.
    expect lab.fail_run(tess, 1, lab.overwrite).status() == 204
    expect refusing_key("update placement set run_state = 'good'")
      == "placement_run_id_run_state_fkey"
    expect refusing_key("update placement set tag = 'CC'") == "only_a_plan_follows_a_tag"
  })
}

test "the database has a plan follow its sample's tag and a finished run keep its own" {
  with_server(() => {
    (tess, _) = ann_orders(["AA", "CC", "CC"])
    _ = sequence(tess, [60, 60])
    expect lab.fail_run(tess, lab.plan(tess, 1).id).status() == 204
    expect lab.plan(tess, 1).sample_ids == [1, 2]

    expect refusing_key("update sample set tag = 'CC' where id = 1") == "tag_once_in_a_run"
    expect refusing_key("update sample set tag = 'GG' where id = 1") is none
    for (run, kept, other) in [(1, "AA", "GG"), (2, "AA", "GG"), (3, "GG", "AA")] {
      expect refusing_key(
        "update placement set tag = {other} where sample_id = 1 and run_id = {run}"
      ) == "only_a_plan_follows_a_tag"
      expect tess.get("/runs/{run}").text_at("samples.0.tag") == kept
    }

    expect refusing_key("""
      insert into placement (run_id, sample_id, tag, kind, planned_reads)
      values (3, 3, 'TT', 'initial', 1)
      """)
      == "a_placement_has_its_samples_tag"
  })
}

test "the database only lets a declared admin change a run sample's intake, and only to passed" {
  with_server(() => {
    (tess, _) = ann_orders(["AA"], intake: :failed)
    _ = lab.plan(tess, 1)

    expect refusing_key("update sample set intake = 'passed'") == "a_late_pass_needs_an_admin"
    for (intake, is_refused) in [("pending", true), ("passed", false), ("failed", true)] {
      expect refusing_key("""
        update sample set intake = {intake} where set_config('lab.is_admin', 'true', true) = 'true'
        """)
        == if is_refused { some("intake_only_passes_once_placed") } else { none }
    }
  })
}

test "the database keeps a good run's reads, unless the transaction has opened that very run" {
  with_server(() => {
    (tess, _) = ann_orders(["AA"])
    _ = sequence(tess, [60])

    rule = "a_good_run_keeps_its_reads"
    expect refusing_key("update placement set reads = 61") == rule
    expect refusing_key("update run set state = 'failed'") == rule
    for (run, refusal) in [("2", some(rule)), ("1", none)] {
      expect refusing_key(
        "update placement set reads = 61 where set_config('lab.open_run', {run}, true) <> ''"
      ) == refusal
      expect refusing_key(
        "update run set state = 'failed' where set_config('lab.open_run', {run}, true) <> ''"
      ) == refusal
    }
  })
}

test "an account stops at its quotas, and others don't" {
  with_server(() => {
    (ann, bo, read_type) = (lab.researcher("ann"), lab.researcher("bo"), lab.add_read_type())
    expect refusing_key("""
      insert into orders (researcher_id, name, read_type_id, cents_per_million)
      select 2, 'old', 1, 0 from generate_series(1, 9999)
      """)
      is none
    expect refusing_key("""
      insert into comparison (researcher_id, name, sample_ids)
      select 2, 'old', array[]::bigint[] from generate_series(1, 9999)
      """)
      is none

    ids = lab.order(ann, read_type, [("AA", 1), ("CC", 1)]).sample_ids
    body = lab.order_body(read_type, [("AA", 1)])
    expect ann.post("/orders", body).status() == 409 and bo.post("/orders", body).status() == 201
    expect lab.compare(ann, ids).status() == 201
    expect lab.compare(ann, ids).status() == 409
  })
}
