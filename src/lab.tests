// Helpers for the tests that run the real server beside an empty database, on a simulated network
// and clock.
import json { Json }
import keys { FakeKeys }
import sql
import server/db { Schema }
import server/scenarios { Reply, TestClient, as_user }
import server/test_db
import ./database
import ./main
import ./progress { Intake }

// ## The server and its database
const admin_token: Str = "the admin's token for tests"

// The test database accepts any client, so its password is empty.
pub fn fake_keys() -> FakeKeys {
  FakeKeys.with_keys([("DATABASE_URL", "".bytes), ("ADMIN_TOKEN", admin_token.bytes)])
}

pub fn with_server(scene: fn()) { test_db.run(main.main, database.Migrations.steps, scene) }

pub fn count(query: Sql) -> Int {
  test_db.rows(query)[0][0]?.to_int() else panic("not a count")
}

// Sends writes straight to the scene's database, as one transaction.
pub fn write(statements: [sql.Statement]) {
  with db.Pool = db.new_pool(), db.Db = test_db.of_scene() {
    db.transaction(tx => for statement in statements { tx.execute(statement) })
  }
}

// ## Callers
pub fn with_token(name: Str, token: Str) -> TestClient {
  as_user(name).with_header("authorization", "Bearer {token}")
}

pub fn admin() -> TestClient { with_token("admin", admin_token) }

pub fn add_account(name: Str, role: Str) -> TestClient {
  body = json.object().text("name", name).text("role", role).finish()
  id = admin().post("/accounts", body).int_at("id")
  with_token(name, admin().post("/accounts/{id}/token", "").text_at("token"))
}

pub fn researcher(name: Str) -> TestClient { add_account(name, "researcher") }
pub fn technician(name: Str = "tess") -> TestClient { add_account(name, "technician") }

// ## Requests
// At this price, a read costs a cent.
pub fn add_read_type(name: Str = "2x150") -> Int {
  body = json.object().text("name", name).int("cents_per_million", 1_000_000).finish()
  admin().post("/read-types", body).int_at("id")
}

pub const usual_policy: Str =
  `{"tolerance_percent":5,"margin_percent":25,"min_top_up_reads":20,"max_top_ups":2}`

pub fn set_policy(client: TestClient, read_type: Int, body: Str = usual_policy) -> Reply {
  client.put("/read-types/{read_type}/top-up-policy", body)
}

data NewSample is Json { name: Text, tag: Text, reads_ordered: Int }

// Each sample is a tag and a number of reads.
pub fn order_body(read_type: Int, samples: [(Str, Int)], name: Str = "leaf") -> Text {
  new = samples.map(((tag, reads_ordered)) => NewSample { name, tag, reads_ordered })
  json.object().text("name", name).int("read_type_id", read_type).put("samples", new).finish()
}

// An order or a run.
pub data Placed is Json { id: Int, sample_ids: List<Int> }

fn read_placed(reply: Reply) -> Placed {
  json.try_decode<Placed>(reply.body) else panic("it was refused with {reply.status()}")
}

pub fn order(
  client: TestClient,
  read_type: Int,
  samples: [(Str, Int)],
  name: Str = "leaf",
) -> Placed {
  read_placed(client.post("/orders", order_body(read_type, samples, name)))
}

pub fn check_in(client: TestClient, passed: [Int] = [], failed: [Int] = []) -> Reply {
  client.post("/intake-checks", json.object().put("passed", passed).put("failed", failed).finish())
}

pub fn correct_tag(client: TestClient, sample: Int, tag: Str) -> Reply {
  client.put("/samples/{sample}/tag", json.object().text("tag", tag).finish())
}

// Places an order whose samples all pass intake.
pub fn passed_order(client: TestClient, read_type: Int, samples: [(Str, Int)]) -> Placed {
  placed = order(client, read_type, samples)
  expect check_in(admin(), passed: placed.sample_ids).status() == 204
  placed
}

pub fn try_plan(client: TestClient, read_type: Int, capacity: Int = 1_000) -> Reply {
  client.post(
    "/runs",
    json.object().int("read_type_id", read_type).int("capacity", capacity).finish(),
  )
}

pub fn plan(client: TestClient, read_type: Int, capacity: Int = 1_000) -> Placed {
  read_placed(try_plan(client, read_type, capacity))
}

data Yield is Json { sample_id: Int, reads: Int }

pub const overwrite: Str = "?overwrite=true"

// Each result is a sample's id and its reads.
pub fn load(client: TestClient, run: Int, results: [(Int, Int)], query: Str = "") -> Reply {
  yields = results.map(((sample_id, reads)) => Yield { sample_id, reads })
  client.put("/runs/{run}/results{query}", json.object().put("samples", yields).finish())
}

pub fn fail_run(client: TestClient, run: Int, query: Str = "") -> Reply {
  client.post("/runs/{run}/fail{query}", "")
}

pub fn cancel(client: TestClient, run: Int) -> Reply { client.delete("/runs/{run}") }

pub fn stop(client: TestClient, sample: Int) -> Reply { client.post("/samples/{sample}/stop", "") }

pub fn release(client: TestClient, sample: Int) -> Reply {
  client.post("/samples/{sample}/release", "")
}

pub fn compare(client: TestClient, sample_ids: [Int], name: Str = "drought") -> Reply {
  client.post(
    "/comparisons",
    json.object().text("name", name).put("sample_ids", sample_ids).finish(),
  )
}

// ## The usual scene
// Ann orders 100 reads of each tag, at a cent a read, and their intake check is recorded. They're
// samples 1, 2 and so on of order 1, of read type 1. Returns a technician and Ann.
pub fn ann_orders(
  tags: [Str],
  intake: Intake = :passed,
  policy: Str? = none,
) -> (TestClient, TestClient) {
  (tess, ann, read_type) = (technician(), researcher("ann"), add_read_type())
  if policy is some(body) { expect set_policy(tess, read_type, body).status() == 204 }
  ids = order(ann, read_type, tags.map(tag => (tag, 100))).sample_ids
  match intake {
    :pending => {}
    :passed => expect check_in(tess, passed: ids).status() == 204
    :failed => expect check_in(tess, failed: ids).status() == 204
  }

  (tess, ann)
}

// Plans a run of read type 1, and loads these reads for its samples, lowest id first. Returns the
// run's id.
pub fn sequence(client: TestClient, reads: [Int], capacity: Int = 1_000) -> Int {
  run = plan(client, 1, capacity)
  expect run.sample_ids.size == reads.size
  results = List.filled_by(reads.size, at => (run.sample_ids[at], reads[at]))
  expect load(client, run.id, results).status() == 204
  run.id
}

// ## What callers are shown
// A sample's status and missing reads, and any next run's kind, reads and payer.
pub fn state(client: TestClient, sample: Int = 1) -> Text {
  shown = client.get("/samples/{sample}")
  summary = "{shown.text_at("status")}, {shown.int_at("missing_reads")} missing"
  if not shown.contains("next_run") { return summary }
  (kind, payer) = (shown.text_at("next_run.kind"), shown.text_at("next_run.payer"))
  "{summary}: {kind} of {shown.int_at("next_run.reads")}, {payer} pays"
}

// A waiting sample's `next_run`, as JSON.
pub fn next_run(client: TestClient, sample: Int = 1) -> Text {
  client.get("/samples/{sample}").json_at("next_run")
}

// An order's total so far, in cents.
pub fn bill(client: TestClient, order_id: Int = 1) -> Int {
  client.get("/orders/{order_id}/bill").int_at("total_cents")
}

// Sample 1's intake check, and its order's bill.
pub fn intake_and_bill(client: TestClient) -> (Text, Int) {
  (client.get("/samples/1").text_at("intake"), bill(client))
}

// The four fields of the policy of the read type that's listed `at`.
pub fn shown_policy(client: TestClient, at: Int = 0) -> Text {
  listed = client.get("/read-types")
  fields = ["tolerance_percent", "margin_percent", "min_top_up_reads", "max_top_ups"]
  fields.map(field => listed.json_at("items.{at}.{field}")).join(" ")
}

// The tags of the run or the order at `path`.
pub fn tags_at(client: TestClient, path: Str) -> List<Text> {
  shown = client.get(path)
  List.filled_by(shown.int_at("samples.size"), at => shown.text_at("samples.{at}.tag"))
}

// Sample 1's tag, beside all that correcting it has to leave alone.
pub fn tag_summary(client: TestClient) -> Text {
  shown = client.get("/samples/1")
  (tag, status) = (shown.text_at("tag"), shown.text_at("status"))
  "{tag} {status}, {shown.int_at("usable_reads")} reads, {bill(client)} cents"
}

// Expects the refusal that keeps a good run's reads.
pub fn expect_kept(reply: Reply) {
  expect reply.status() == 409
  expect reply.text_at("code") == "run_has_results" and reply.contains("?overwrite=true")
}
