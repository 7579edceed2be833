import keys
import tasks
import server/scenarios { TestClient, kill, start }
import ./lab {
  add_read_type, check_in, order, passed_order, plan, researcher, technician, with_server,
}
import ./policies { Tolerance }
import ./progress { Intake, Placement, Progress }

with scenarios, Keys, keys.KeyChecks = lab.fake_keys()

test "two researchers' samples with one tag go in different runs" {
  with_server(() => {
    (tess, read_type) = (technician(), add_read_type())
    anns = passed_order(researcher("ann"), read_type, [("AAAA", 100), ("CCCC", 100)]).sample_ids
    bos = passed_order(researcher("bo"), read_type, [("AAAA", 100), ("GGGG", 100)]).sample_ids
    expect tess.get("/read-types/{read_type}/queue").json_at("initial")
      == `{"samples":4,"reads":400}`

    expect plan(tess, read_type).sample_ids == [anns[0], anns[1], bos[1]]
    second = tess.get("/runs/{plan(tess, read_type).id}")
    expect second.int_at("samples.size") == 1 and second.int_at("samples.0.sample_id") == bos[0]
    expect lab.try_plan(tess, read_type).text_at("code") == "nothing_to_run"
    expect tess.get("/runs?state=planned").int_at("items.size") == 2
  })
}

test "a run leaves out samples that are unchecked, stopped or of another read type" {
  with_server(() => {
    (tess, ann, read_type) = (technician(), researcher("ann"), add_read_type())
    _ = passed_order(ann, add_read_type("1x50"), [("TT", 1)])
    ids = order(ann, read_type, [("AA", 1), ("CC", 1), ("GG", 1)]).sample_ids
    expect check_in(tess, passed: [ids[1]], failed: [ids[2]]).status() == 204
    expect lab.stop(ann, ids[1]).status() == 204
    expect plan(tess, read_type).sample_ids == [ids[2]]
    expect lab.try_plan(tess, 99).status() == 400
  })
}

test "a plan that's sent twice under one idempotency key is one run" {
  with_server(() => {
    (tess, ann) = lab.ann_orders(["AA", "AA"])
    keyed = tess.with_header("idempotency-key", "first")
    for _ in 0..2 {
      expect plan(keyed, 1) == lab.Placed { id: 1, sample_ids: [1] }
    }

    expect ann.get("/samples/2").text_at("status") == "waiting"

    // A refusal isn't kept under its key, so the same key can be used to overwrite.
    expect lab.load(tess, 1, [(1, 60)]).status() == 204
    rekeyed = tess.with_header("idempotency-key", "second")
    expect lab.load(rekeyed, 1, [(1, 80)]).status() == 409
    expect lab.load(rekeyed, 1, [(1, 80)], lab.overwrite).status() == 204 and lab.bill(ann) == 80
  })
}

test "when technicians plan at once, each sample gets one place" {
  with_server(() => {
    (staff, read_type) = ([technician(), technician("tom"), technician("tia")], add_read_type())
    _ = passed_order(researcher("ann"), read_type, [("AA", 100), ("AA", 100), ("CC", 100)])
    statuses = tasks.map_index(3, i => lab.try_plan(staff[i], read_type).status())
    expect statuses.sorted() == [201, 201, 409]
    expect lab.count("select count(*) from placement") == 3
  })
}

// ## Samples that are awaiting intake
// Statements take none of a scene's time, so this has Postgres count the rows of samples that are
// read, up to the plan's commit. Its count includes a connection's earlier work, hence the restart.
fn plan_and_count_rows(tess: TestClient) -> (List<Int>, Int) {
  lab.write([
    "create table rows_read (total bigint)",
    """
      create function count_rows() returns trigger language plpgsql as $$ begin
        insert into rows_read
          select seq_tup_read + idx_tup_fetch from pg_stat_xact_user_tables where relname = 'sample';
        return null;
      end $$
      """,
    """
      create constraint trigger count_rows after insert on run initially deferred for each row
        execute function count_rows()
      """,
  ])
  kill()
  start([])
  (plan(tess, 1).sample_ids, lab.count("select total from rows_read"))
}

// When Postgres last gathered the statistics by which it chooses how to run a query.
type Analyzed = not_yet | before_flood | after_flood

test "a plan doesn't read the samples that are awaiting intake, wherever they are" {
  set_time_limit(2m)
  analyzed = each(Analyzed.all)

  // Order 1 has the waiting samples. The next 20 are of its read type, and the last 20 of another.
  (first, last) = each((1, 1), (2, 21), (22, 41))
  with_server(() => {
    (tess, ann) = (technician(), researcher("ann"))
    waiting = passed_order(ann, add_read_type(), [("AA", 100), ("CC", 100)]).sample_ids
    _ = add_read_type("1x50")
    expect lab.load(tess, plan(tess, 1).id, waiting.map(id => (id, 60))).status() == 204

    if analyzed == :before_flood { lab.write(["analyze"]) }
    lab.write([
      """
        insert into orders (researcher_id, name, read_type_id, cents_per_million)
        select 1, 'flood', 1 + number / 20, 0 from generate_series(0, 39) as number
        """,
      """
        insert into sample (order_id, name, tag, reads_ordered)
        select id, 'flood', 'GG', 100 from orders, generate_series(1, {20_000 / (last - first + 1)})
        where id between {first} and {last} order by id
        """,
    ])
    if analyzed == :after_flood { lab.write(["analyze"]) }

    (planned, rows_read) = plan_and_count_rows(tess)
    expect planned == waiting and waiting.size <= rows_read < 100
  })
}

// ## The query for waiting samples against the proved rule
// This is large, so that a query which let a sample off its last fraction of a percent would fail.
const ordered = 300_000_000

// No place in a run, or any place in good run `id` or failed run `id + 1`. Two of these can add up
// to one read under what's enough, to exactly that, or to more.
fn outcomes(id: Int, enough: Int) -> List<List<Placement>> {
  var all: List<List<Placement>> = [[]]
  for (run_id, run_state) in [(id, RunState.good), (id + 1, RunState.failed)] {
    for kind in Kind.all {
      for reads in [0, 1, enough - 1, enough] {
        all.push([Placement { run_id, run_state, kind, planned_reads: ordered / 2, reads }])
      }
    }
  }

  all
}

fn short_histories(tolerance_percent: Tolerance) -> List<Progress> {
  enough = ordered / 100 * (100 - tolerance_percent)
  planned = Placement { run_id: 5, run_state: :planned, kind: :top_up, planned_reads: 1, reads: 0 }
  var all = [false, true].map(is_stopped => Progress {
    reads_ordered: ordered,
    tolerance_percent,
    intake: :pending,
    is_stopped,
  })

  (firsts, seconds) = (outcomes(1, enough), outcomes(3, enough))
  for placements in firsts.flat_map(first => seconds.map(second => first + second)) {
    for intake in [Intake.passed, :failed] {
      sample = Progress { reads_ordered: ordered, tolerance_percent, intake, placements }
      all.push(sample)
      all.push(Progress { ..sample, is_stopped: true })
      all.push(Progress { ..sample, placements: placements + [planned] })
    }
  }

  all
}

// Saves these as samples 1, 2 and so on of order 1, with tags that don't clash.
fn save(histories: [Progress]) {
  var places = List<(Int, Placement)>()
  for at, sample in histories {
    places.append(sample.placements.map(place => (at + 1, place)))
  }

  lab.write([
    """
      insert into orders (researcher_id, name, read_type_id, cents_per_million, tolerance_percent)
      values (1, 'all', 1, 0, {histories[0].tolerance_percent})
      """,
    """
      insert into run (read_type_id, capacity, state)
      select 1, 1, unnest(array['good', 'failed', 'good', 'failed', 'planned'])
      """,
    """
      insert into sample (id, order_id, name, tag, reads_ordered, intake, is_stopped)
      select id, 1, 'one', translate(id::bit(16)::text, '01', 'AC'), {ordered}, intake, is_stopped
      from unnest({histories.map(each => each.intake.name)}::text[], {histories.map(each => each.is_stopped)}::boolean[])
        with ordinality as given (intake, is_stopped, id)
      """,
    """
      insert into placement (sample_id, tag, run_id, run_state, kind, planned_reads, reads)
      select sample.id, tag, run_id, state, kind, planned_reads, reads
      from unnest(
        {places.map(((id, _)) => id)}::bigint[],
        {places.map(((_, place)) => place.run_id)}::bigint[],
        {places.map(((_, place)) => place.kind.name)}::text[],
        {places.map(((_, place)) => Int(place.planned_reads))}::bigint[],
        {places.map(((_, place)) => Int(place.reads))}::bigint[]
      ) as given (sample_id, run_id, kind, planned_reads, reads)
      join sample on sample.id = sample_id join run on run.id = run_id
      """,
  ])
}

test "whatever came of its last two runs, a sample is planned for exactly what it needs" {
  set_time_limit(2m)
  histories = short_histories(each(0, 7))
  with_server(() => {
    (tess, read_type) = (technician(), add_read_type())
    save(histories)
    var needs = List<(Int, Kind, Int)>()
    for at, sample in histories {
      if sample.need() is some(need) { needs.push((at + 1, need.kind, need.reads)) }
    }

    queue = tess.get("/read-types/{read_type}/queue")
    for kind in Kind.all {
      reads = needs.filter(need => need.1 == kind).map(need => need.2)
      expect not reads.is_empty()
      expect queue.json_at(kind.name)
        == json.encode(Demand { samples: reads.size, reads: reads.sum() })
    }

    run = tess.get("/runs/{plan(tess, read_type, progress.max_reads).id}")
    entries = json.decode<List<Entry>>(run.json_at("samples"))
    expect entries.map(entry => (entry.sample_id, entry.kind, entry.planned_reads)) == needs
  })
}
