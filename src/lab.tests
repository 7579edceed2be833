// Helpers for the tests that run the real server beside an empty database, on a simulated network
// and clock.
import json { Json }
import keys { FakeKeys }
import sql
import server/db { Schema }
import server/scenarios { Reply, TestClient, as_user }
import server/test_db
import ./database
import ./main

const admin_token: Str = "the admin's token for tests"

// The test database accepts any client, so its password is empty.
pub fn fake_keys() -> FakeKeys {
  FakeKeys.with_keys([("DATABASE_URL", "".bytes), ("ADMIN_TOKEN", admin_token.bytes)])
}

pub fn with_server(scene: fn()) { test_db.run(main.main, database.Migrations.steps, scene) }

pub fn with_token(name: Str, token: Str) -> TestClient {
  as_user(name).with_header("authorization", "Bearer {token}")
}

pub fn admin() -> TestClient { with_token("admin", admin_token) }

pub fn add_account(name: Str, role: Str) -> TestClient {
  body = json.object().text("name", name).text("role", role).finish()
  id = admin().post("/accounts", body).int_at("id")
  with_token(name, admin().post("/accounts/{id}/token", "").text_at("token"))
}

pub fn researcher(name: Str) -> TestClient { add_account(name, "researcher") }
pub fn technician(name: Str = "tess") -> TestClient { add_account(name, "technician") }

// At this price, a read costs a cent.
pub fn add_read_type(name: Str = "2x150") -> Int {
  body = json.object().text("name", name).int("cents_per_million", 1_000_000).finish()
  admin().post("/read-types", body).int_at("id")
}

pub const usual_policy: Str =
  `{"tolerance_percent":5,"margin_percent":25,"min_top_up_reads":20,"max_top_ups":2}`

pub fn set_policy(client: TestClient, read_type: Int, body: Str = usual_policy) -> Reply {
  client.put("/read-types/{read_type}/top-up-policy", body)
}

data NewSample is Json { name: Text, tag: Text, reads_ordered: Int }

// Each sample is a tag and a number of reads.
pub fn order_body(read_type: Int, samples: [(Str, Int)], name: Str = "leaf") -> Text {
  new = samples.map(((tag, reads_ordered)) => NewSample { name, tag, reads_ordered })
  json.object().text("name", name).int("read_type_id", read_type).put("samples", new).finish()
}

// An order or a run.
pub data Placed is Json { id: Int, sample_ids: List<Int> }

fn read_placed(reply: Reply) -> Placed {
  json.try_decode<Placed>(reply.body) else panic("it was refused with {reply.status()}")
}

pub fn order(
  client: TestClient,
  read_type: Int,
  samples: [(Str, Int)],
  name: Str = "leaf",
) -> Placed {
  read_placed(client.post("/orders", order_body(read_type, samples, name)))
}

pub fn check_in(client: TestClient, passed: [Int] = [], failed: [Int] = []) -> Reply {
  client.post("/intake-checks", json.object().put("passed", passed).put("failed", failed).finish())
}

pub fn correct_tag(client: TestClient, sample: Int, tag: Str) -> Reply {
  client.put("/samples/{sample}/tag", json.object().text("tag", tag).finish())
}

// Places an order whose samples all pass intake.
pub fn passed_order(client: TestClient, read_type: Int, samples: [(Str, Int)]) -> Placed {
  placed = order(client, read_type, samples)
  expect check_in(admin(), passed: placed.sample_ids).status() == 204
  placed
}

pub fn try_plan(client: TestClient, read_type: Int, capacity: Int = 1_000) -> Reply {
  client.post(
    "/runs",
    json.object().int("read_type_id", read_type).int("capacity", capacity).finish(),
  )
}

pub fn plan(client: TestClient, read_type: Int, capacity: Int = 1_000) -> Placed {
  read_placed(try_plan(client, read_type, capacity))
}

pub fn count(query: Sql) -> Int {
  test_db.rows(query)[0][0]?.to_int() else panic("not a count")
}

// Sends writes straight to the scene's database, as one transaction.
pub fn write(statements: [sql.Statement]) {
  with db.Pool = db.new_pool(), db.Db = test_db.of_scene() {
    db.transaction(tx => for statement in statements { tx.execute(statement) })
  }
}

data Yield is Json { sample_id: Int, reads: Int }

pub const overwrite: Str = "?overwrite=true"

// Each result is a sample's id and its reads.
pub fn load(client: TestClient, run: Int, results: [(Int, Int)], query: Str = "") -> Reply {
  yields = results.map(((sample_id, reads)) => Yield { sample_id, reads })
  client.put("/runs/{run}/results{query}", json.object().put("samples", yields).finish())
}

pub fn fail_run(client: TestClient, run: Int, query: Str = "") -> Reply {
  client.post("/runs/{run}/fail{query}", "")
}

pub fn compare(client: TestClient, sample_ids: [Int], name: Str = "drought") -> Reply {
  client.post(
    "/comparisons",
    json.object().text("name", name).put("sample_ids", sample_ids).finish(),
  )
}
