import json
import keys
import tasks
import server/scenarios { TestClient }
import ./lab {
  add_read_type, ann_orders, bill, sequence, set_policy, state, technician, usual_policy,
  with_server,
}

with scenarios, Keys, keys.KeyChecks = lab.fake_keys()

// ## Holds
fn queue(tess: TestClient) -> Text { tess.get("/read-types/1/queue").body }

// A queue whose totals are 0.
fn only_held(ids: [Int]) -> Text {
  nothing = json.object().int("samples", 0).int("reads", 0)
  json.object().object("top_up", nothing).object("initial", nothing).put("on_hold", ids).finish()
}

// Sample 1 gets nothing in run 1, and its two top-ups give 0 and 10 in runs 2 and 3.
fn held_sample() -> (TestClient, TestClient) {
  (tess, ann) = ann_orders(["AA"], policy: usual_policy)
  _ = sequence(tess, [0])
  for reads in [0, 10] {
    expect state(ann) == "waiting, 100 missing: top_up of 125, lab pays"
    _ = sequence(tess, [reads])
  }

  (tess, ann)
}

test "a sample that has had its top-ups is on hold, and leaves its tag to others" {
  with_server(() => {
    (tess, ann) = held_sample()
    expect state(ann) == "on_hold, 90 missing" and queue(tess) == only_held([1])
    refusal = lab.try_plan(tess, 1)
    expect refusal.status() == 409 and refusal.text_at("code") == "nothing_to_run"

    _ = lab.passed_order(ann, 1, [("AA", 100)])
    _ = sequence(tess, [100])
    expect lab.compare(ann, [1, 2]).status() == 201
    shown = ann.get("/comparisons/1")
    expect shown.json_at("is_ready") == "false" and shown.int_at("held_up_by.size") == 1
    expect shown.text_at("held_up_by.0.status") == "on_hold"
    expect ann.get("/orders/1").json_at("is_complete") == "false"
    expect tess.get("/read-types/{add_read_type("1x50")}/queue").body == only_held([])
  })
}

test "a held sample waits again if the limit is raised far enough, or a top-up is failed" {
  with_server(() => {
    (tess, ann) = held_sample()
    waiting = "waiting, 90 missing: top_up of 90, lab pays"
    for (limit, is_held) in [("1", true), ("3", false), ("null", false), ("2", true)] {
      expect set_policy(tess, 1, "\{\"max_top_ups\":{limit}}").status() == 204
      expect state(ann) == if is_held { "on_hold, 90 missing" } else { waiting }
    }

    expect lab.fail_run(tess, 2, lab.overwrite).status() == 204
    expect state(ann) == waiting and lab.plan(tess, 1).sample_ids == [1]
  })
}

test "a top-up that was cut short counts toward the limit, and held samples are listed in order" {
  with_server(() => {
    (tess, _) = ann_orders(["AA", "CC", "GG"], policy: usual_policy)
    _ = sequence(tess, [0, 100, 0])
    for _ in 0..4 { _ = sequence(tess, [20], capacity: 20) }
    expect queue(tess) == only_held([1, 3])
  })
}

test "initial reads are never held, and a held sample can be stopped" {
  with_server(() => {
    (tess, ann) = ann_orders(["AA"], policy: usual_policy)
    policy = usual_policy.replace(`"max_top_ups":2`, `"max_top_ups":0`)
    expect set_policy(tess, 1, policy).status() == 204
    _ = sequence(tess, [40], capacity: 70)
    expect state(ann) == "waiting, 60 missing: initial of 30, customer pays"
    _ = sequence(tess, [30])
    expect state(ann) == "on_hold, 30 missing" and bill(ann) == 70

    expect lab.stop(ann, 1).status() == 204
    expect state(ann) == "stopped, 30 missing" and queue(tess) == only_held([])
    expect lab.release(tess, 1).status() == 409
  })
}

// ## Releases
const released: Str = "waiting, 90 missing: top_up of 113, lab pays"

test "only staff release a sample, and only while it's on hold" {
  with_server(() => {
    (tess, ann) = held_sample()
    expect lab.release(ann, 1).status() == 403
      and lab.release(ann, 99).status() == 403
      and lab.release(tess, 99).status() == 404
    expect state(ann) == "on_hold, 90 missing"
    expect lab.release(tess, 1).status() == 204
    expect lab.release(tess, 1).status() == 409
    expect state(ann) == released and tess.get("/read-types/1/queue").int_at("on_hold.size") == 0

    run = lab.plan(tess, 1).id
    expect lab.release(tess, 1).status() == 409
    expect lab.load(tess, run, [(1, 113)]).status() == 204
    expect lab.release(tess, 1).status() == 409
    expect lab.release(tess, lab.order(ann, 1, [("CC", 1)]).sample_ids[0]).status() == 409
  })
}

test "a release lasts for one good top-up, and a canceled or failed run doesn't use it up" {
  with_server(() => {
    (tess, ann) = held_sample()
    expect lab.release(tess, 1).status() == 204
    expect lab.cancel(tess, lab.plan(tess, 1).id).status() == 204
    expect state(ann) == released
    expect lab.fail_run(tess, lab.plan(tess, 1).id).status() == 204
    expect state(ann) == released

    _ = sequence(tess, [10])
    expect state(ann) == "on_hold, 80 missing"
    policy = usual_policy.replace(`"max_top_ups":2`, `"max_top_ups":4`)
    expect set_policy(tess, 1, policy).status() == 204
    expect state(ann) == "waiting, 80 missing: top_up of 100, lab pays"
  })
}

test "a release outlasts a lower limit, and a top-up that's only failed later" {
  with_server(() => {
    (tess, ann) = held_sample()
    expect lab.release(tess, 1).status() == 204
    expect set_policy(tess, 1, `{"margin_percent":25,"max_top_ups":0}`).status() == 204
    expect state(ann) == released
    run = sequence(tess, [10])
    expect state(ann) == "on_hold, 80 missing"
    expect lab.fail_run(tess, run, lab.overwrite).status() == 204
    expect state(ann) == released

    // It had two when it was released, so with one of those failed it gets two more.
    expect lab.fail_run(tess, 2, lab.overwrite).status() == 204
    for _ in 0..2 { _ = sequence(tess, [10]) }
    expect state(ann) == "on_hold, 70 missing"
    expect lab.release(tess, 1).status() == 204
    expect state(ann) == "waiting, 70 missing: top_up of 88, lab pays"
  })
}

// ## Callers who act at once
test "of two releases at once, one is refused, and the sample gets one more top-up" {
  with_server(() => {
    (tess, ann) = held_sample()
    staff = [tess, technician("tom")]
    statuses = simulate(only: [], () => tasks.map_index(2, i => lab.release(staff[i], 1).status()))
    expect statuses.sorted() == [204, 409]
    _ = sequence(tess, [10])
    expect state(ann) == "on_hold, 80 missing"
  })
}

test "a release and a stop at once leave the sample stopped" {
  with_server(() => {
    (tess, ann) = held_sample()
    statuses = simulate(only: [], () => tasks.map_index(2, i => {
      if i == 0 { lab.release(tess, 1).status() } else { lab.stop(ann, 1).status() }
    }))

    expect statuses == [204, 204] or statuses == [409, 204]
    expect state(ann) == "stopped, 90 missing" and queue(tess) == only_held([])
  })
}
