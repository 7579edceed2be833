// The server starts on a database that an earlier release filled, and migrates it.
import keys
import sql
import server/db
import server/scenarios
import server/test_db
import ./database
import ./lab {
  admin, bill, check_in, expect_kept, intake_and_bill, load, shown_policy, state, tag_summary,
  tags_at, technician,
}
import ./main
import ./progress { Intake, Placement, ran }

with scenarios, Keys, keys.KeyChecks = lab.fake_keys()

// The old database has one order at a cent a read, whose sample 1 is for 100 reads and has the tag
// AA. It had these places in runs 1, 2 and so on.
fn upgrade(from: [db.Step], intake: Intake, places: [Placement], scene: fn()) {
  var old_rows: List<Sql> = [
    "insert into read_type (name, cents_per_million) values ('2x150', 1000000)",
    """
      insert into orders (researcher_id, name, read_type_id, cents_per_million)
      values (1, 'leaf', 1, 1000000)
      """,
    """
      insert into sample (order_id, name, tag, reads_ordered, intake)
      values (1, 'leaf', 'AA', 100, {intake})
      """,
  ]
  for at, Placement { run_state, kind, planned_reads, reads, .. } in places {
    old_rows.push("insert into run (read_type_id, capacity, state) values (1, 100, {run_state})")
    old_rows.push("""
      insert into placement (run_id, run_state, sample_id, tag, kind, planned_reads, reads)
      values ({at + 1}, {run_state}, 1, 'AA', {kind}, {planned_reads}, {reads})
      """)
  }

  test_db.run(main.main, from, inserts: old_rows, scene)
}

test "a sample that was stored before late passes were allowed can be passed late" {
  places = [ran(:good, :initial, 100, 60), ran(:good, :top_up, 40, 40)]
  upgrade(database.first_schema, :failed, places, () => {
    expect check_in(technician(), passed: [1]).status() == 409
    expect intake_and_bill(admin()) == ("failed", 100)
    expect check_in(admin(), passed: [1]).status() == 204
    expect intake_and_bill(admin()) == ("passed", 60)
  })
}

test "a read type, an order and a sample that were stored before policies have the defaults" {
  places = [ran(:good, :initial, 100, 60), ran(:good, :top_up, 40, 36)]
  upgrade(database.schema_with_late_passes, :passed, places, () => {
    tess = technician()
    expect shown_policy(tess) == "0 0 1 null"
    expect state(tess) == "waiting, 4 missing: top_up of 4, lab pays"

    expect lab.set_policy(tess, 1, `{"tolerance_percent":5,"max_top_ups":1}`).status() == 204
    expect tess.get("/orders/1").int_at("tolerance_percent") == 0
    expect state(tess) == "on_hold, 4 missing" and bill(tess) == 60
    expect lab.release(tess, 1).status() == 204 and lab.plan(tess, 1).sample_ids == [1]
  })
}

test "runs that were stored before tags could be corrected keep theirs, unless they're planned" {
  places = [
    ran(:good, :initial, 100, 60),
    ran(:failed, :top_up, 40, 0),
    ran(:planned, :top_up, 40, 0),
  ]
  upgrade(database.schema_with_policies, :passed, places, () => {
    expect lab.correct_tag(admin(), 1, "CC").status() == 204
    expect [1, 2, 3].flat_map(run => tags_at(admin(), "/runs/{run}")) == ["AA", "AA", "CC"]
    expect tag_summary(admin()) == "CC planned, 60 reads, 60 cents"
  })
}

test "a good run that was stored before its reads were guarded is kept too" {
  upgrade(database.schema_with_tag_corrections, :passed, [ran(:good, :initial, 100, 60)], () => {
    expect_kept(load(admin(), 1, [(1, 70)]))
    expect_kept(lab.fail_run(admin(), 1))
    expect load(admin(), 1, [(1, 60)]).status() == 204 and bill(admin()) == 60
    expect load(admin(), 1, [(1, 70)], lab.overwrite).status() == 204 and bill(admin()) == 70
  })
}
