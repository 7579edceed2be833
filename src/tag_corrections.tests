import keys
import tasks
import server/scenarios { TestClient }
import ./lab { ann_orders, load, plan, sequence, tag_summary, tags_at, technician, with_server }

with scenarios, Keys, keys.KeyChecks = lab.fake_keys()

fn correct(client: TestClient, tag: Str, sample: Int = 1) -> Int {
  lab.correct_tag(client, sample, tag).status()
}

// ## What a correction changes
test "a tag that's corrected before intake is the one that's run" {
  with_server(() => {
    (tess, ann) = ann_orders(["ACGTACGT"], intake: :pending)
    expect correct(tess, "ACGTACGA") == 204
    expect tag_summary(ann) == "ACGTACGA awaiting_intake, 0 reads, 0 cents"
    expect tags_at(ann, "/orders/1") == ["ACGTACGA"]

    expect lab.check_in(tess, passed: [1]).status() == 204
    expect tags_at(tess, "/runs/{plan(tess, 1).id}") == ["ACGTACGA"]
  })
}

test "a planned run shows a corrected tag, and is otherwise as it was" {
  with_server(() => {
    (tess, ann) = ann_orders(["ACGTACGT", "GGGGTTTT"])
    planned = tess.get("/runs/{plan(tess, 1).id}")
    for at in 0..2 { expect planned.int_at("samples.{at}.planned_reads") == 100 }
    expect correct(tess, "ACGTACGA+TTGGCCAA") == 204
    expect tags_at(tess, "/runs/1") == ["ACGTACGA+TTGGCCAA", "GGGGTTTT"]
    expect tess.get("/runs/1").body == planned.body.replace("ACGTACGT", "ACGTACGA+TTGGCCAA")

    expect load(tess, 1, [(1, 100), (2, 100)]).status() == 204
    expect tag_summary(ann) == "ACGTACGA+TTGGCCAA complete, 100 reads, 200 cents"
    expect ann.get("/samples/2").text_at("status") == "complete"
  })
}

test "a good run keeps the old tag, and the lab's top-up has the new one" {
  with_server(() => {
    (tess, ann) = ann_orders(["ACGTACGT"])
    _ = sequence(tess, [60])
    expect correct(tess, "ACGTACGA") == 204
    expect tag_summary(ann) == "ACGTACGA waiting, 60 reads, 60 cents"
    expect lab.next_run(ann) == `{"kind":"top_up","reads":40,"payer":"lab"}`

    _ = sequence(tess, [40])
    expect tags_at(tess, "/runs/1") == ["ACGTACGT"] and tags_at(tess, "/runs/2") == ["ACGTACGA"]
    expect tag_summary(ann) == "ACGTACGA complete, 100 reads, 60 cents"
  })
}

test "a run keeps its tag when its results are loaded again, or it's failed later" {
  with_server(() => {
    (tess, ann) = ann_orders(["ACGTACGT"])
    _ = sequence(tess, [0])
    expect correct(tess, "TGCATGCA") == 204
    expect load(tess, 1, [(1, 100)], lab.overwrite).status() == 204
    expect tag_summary(ann) == "TGCATGCA complete, 100 reads, 100 cents"
    expect tags_at(tess, "/runs/1") == ["ACGTACGT"]

    expect lab.fail_run(tess, 1, lab.overwrite).status() == 204
    expect tags_at(tess, "/runs/1") == ["ACGTACGT"]
  })
}

test "a failed run keeps the tag that it had when it failed" {
  with_server(() => {
    (tess, ann) = ann_orders(["ACGTACGT"])
    _ = plan(tess, 1)
    expect correct(tess, "CCCCAAAA") == 204
    expect lab.fail_run(tess, 1).status() == 204
    expect correct(tess, "CCCCAAAT") == 204
    expect tag_summary(ann) == "CCCCAAAT waiting, 0 reads, 0 cents"
    expect lab.next_run(ann) == `{"kind":"initial","reads":100,"payer":"customer"}`

    _ = plan(tess, 1)
    expect tags_at(tess, "/runs/1") == ["CCCCAAAA"] and tags_at(tess, "/runs/2") == ["CCCCAAAT"]
  })
}

test "a corrected tag neither releases a sample nor undoes its stop" {
  with_server(() => {
    (tess, ann) = ann_orders(["ACGTACGT"])
    expect lab.set_policy(tess, 1, `{"max_top_ups":0}`).status() == 204
    _ = sequence(tess, [10])
    expect tag_summary(ann) == "ACGTACGT on_hold, 10 reads, 10 cents"
    expect correct(tess, "ACGTACGA") == 204
    expect tag_summary(ann) == "ACGTACGA on_hold, 10 reads, 10 cents"

    expect lab.stop(ann, 1).status() == 204
    expect correct(tess, "ACGTACGC") == 204
    expect tag_summary(ann) == "ACGTACGC stopped, 10 reads, 10 cents"
  })
}

test "a bad tag, an unknown sample, a researcher and the same tag all change nothing" {
  with_server(() => {
    (tess, ann) = ann_orders(["ACGTACGT"])
    for tag in ["acgtacga", "ACGT+", "", "A".repeat(33)] { expect correct(tess, tag) == 400 }
    for body in [`{}`, `{"tag":null}`, `{"tag":"ACGTACGA","reads_ordered":5}`] {
      expect tess.put("/samples/1/tag", body).status() == 400
    }

    expect correct(tess, "ACGTACGA", sample: 99) == 404
    expect correct(ann, "ACGTACGA") == 403
    expect correct(tess, "ACGTACGT") == 204
    expect tag_summary(ann) == "ACGTACGT waiting, 0 reads, 0 cents"
  })
}

// ## Clashes
test "a tag that clashes in the sample's planned run is refused until that's canceled" {
  tag = each("GGTT+CA", "GGTT", "G", "GGTTA+C", "GG+CAT")
  with_server(() => {
    (tess, ann) = ann_orders(["ACGT", "GGTT+CA"])
    planned = tess.get("/runs/{plan(tess, 1).id}").body
    refusal = lab.correct_tag(tess, 1, tag)
    expect refusal.status() == 409 and refusal.text_at("code") == "tag_clash"
    expect refusal.contains("sample 2")
    expect tess.get("/runs/1").body == planned
      and tag_summary(ann) == "ACGT planned, 0 reads, 0 cents"

    // It's still first in the queue, so it's the other sample that waits.
    expect lab.cancel(tess, 1).status() == 204
    expect correct(tess, tag) == 204
    expect plan(tess, 1).sample_ids == [1] and plan(tess, 1).sample_ids == [2]
  })
}

test "a clash is refused in a planned run whose samples are now complete or stopped" {
  with_server(() => {
    (tess, ann) = ann_orders(["AA"])
    _ = lab.passed_order(lab.researcher("bo"), 1, [("CC", 100)])
    _ = sequence(tess, [60, 60])
    expect plan(tess, 1).sample_ids == [1, 2]
    expect load(tess, 1, [(1, 100), (2, 60)], lab.overwrite).status() == 204
    expect lab.stop(tess, 2).status() == 204

    expect correct(tess, "CC") == 409 and correct(tess, "A", sample: 2) == 409
    expect correct(tess, "GG") == 204
    expect tag_summary(ann) == "GG complete, 100 reads, 100 cents"
    expect tags_at(tess, "/runs/2") == ["GG", "CC"]
  })
}

test "a new tag may clash with the old one, or with any sample outside its planned run" {
  with_server(() => {
    (tess, _) = ann_orders(["AA", "CC", "GG", "TT"])
    expect load(tess, plan(tess, 1, 200).id, [(1, 0), (2, 100)]).status() == 204
    expect plan(tess, 1, 100).sample_ids == [1] and plan(tess, 1, 100).sample_ids == [3]
    for tag in ["AAT", "CC", "GG", "TT"] {
      expect correct(tess, tag) == 204
      expect tags_at(tess, "/runs/1") == ["AA", "CC"] and tags_at(tess, "/runs/2") == [tag]
    }
  })
}

test "two tags in a plan can be swapped by way of a spare one" {
  with_server(() => {
    (tess, _) = ann_orders(["AA", "CC"])
    _ = plan(tess, 1)
    for (sample, tag) in [(1, "TT"), (2, "AA"), (1, "CC")] {
      expect correct(tess, tag, sample) == 204
    }

    expect tags_at(tess, "/runs/1") == ["CC", "AA"]
  })
}

// ## Callers who act at once, and faults
test "of two corrections at once that would clash in a plan, one is refused" {
  wanted: List<Text> = ["GG", each("GG", "GGT")]
  with_server(() => {
    (tess, ann) = ann_orders(["AA", "CC"])
    _ = plan(tess, 1)
    staff = [tess, technician("tom")]
    replies = simulate(only: [], () => tasks.map_index(2, i => {
      lab.correct_tag(staff[i], i + 1, wanted[i])
    }))

    expect replies.map(reply => reply.status()).sorted() == [204, 409]
    expect replies.any(reply => reply.contains("tag_clash"))
    tags: List<Text> = if replies[0].status() == 204 { ["GG", "CC"] } else { ["AA", wanted[1]] }
    expect tags_at(tess, "/runs/1") == tags and tags_at(ann, "/orders/1") == tags
  })
}

test "a plan that's made as a tag is corrected has neither a stale tag nor a clash" {
  tag = each("CC", "CCT")
  with_server(() => {
    (tess, ann) = ann_orders(["AA", "CC"])
    tom = technician("tom")
    statuses = simulate(only: [], () => tasks.map_index(2, i => {
      if i == 0 { correct(tess, tag) } else { lab.try_plan(tom, 1).status() }
    }))

    // A plan that's tried again skips an id.
    run = tom.get("/runs").int_at("items.0.id")
    (in_run, in_order) = (tags_at(tom, "/runs/{run}"), tags_at(ann, "/orders/1"))
    if statuses == [204, 201] {
      expect in_run == [tag] and in_order == [tag, "CC"]
    } else {
      expect statuses == [409, 201] and in_run == ["AA", "CC"] and in_order == in_run
    }
  })
}

test "a run that finishes as a tag is corrected goes on showing what it first showed" {
  has_failed = each(false, true)
  with_server(() => {
    (tess, ann) = ann_orders(["AA"])
    (run, tom) = (plan(tess, 1).id, technician("tom"))
    shown = simulate(only: [], () => tasks.map_index(2, i => {
      reply = match i {
        0 => lab.correct_tag(tess, 1, "CC")
        _ if has_failed => lab.fail_run(tom, run)
        else => load(tom, run, [(1, 60)])
      }

      expect reply.status() == 204
      tags_at(tom, "/runs/{run}")
    }))

    expect tags_at(tom, "/runs/{run}") == shown[1] and shown[0] == shown[1]
    reads = if has_failed { 0 } else { 60 }
    expect tag_summary(ann) == "CC waiting, {reads} reads, {reads} cents"
  })
}

test "a sample and its planned run are corrected together or not at all, whatever fails" {
  with_server(() => {
    (tess, _) = ann_orders(["AA"])
    _ = plan(tess, 1)
    reply = simulate(() => lab.correct_tag(tess, 1, "CC"))
    corrected = lab.count("""
      select count(*) from (select tag from sample union all select tag from placement) as saved
      where tag = 'CC'
      """)
    expect corrected == 2 or (corrected == 0 and reply.end is not :status(204))
  })
}
