import keys
import server/scenarios { anonymous }
import ./lab { with_server }

with scenarios, Keys, keys.KeyChecks = lab.fake_keys()

test "a list refuses a filter that it doesn't have, and names it" {
  with_server(() => {
    tess = lab.technician()
    for (target, name) in [
      ("/samples?status=on_hold", "status"),
      ("/samples?intake=passed&intak=failed", "intak"),
      ("/runs?status=planned", "status"),
      ("/runs?intake=passed", "intake"),
      ("/orders?researcher_id=2", "researcher_id"),
      ("/comparisons?is_ready=true", "is_ready"),
      ("/read-types?name=x", "name"),
    ] {
      refusal = tess.get(target)
      expect refusal.status() == 400
      expect refusal.text_at("field") == name and refusal.text_at("error").contains(name)
      expect anonymous().get(target).status() == 401
    }

    expect lab.researcher("ann").get("/runs?status=planned").status() == 403
  })
}

test "a list applies its own filter, however that's spelled, and pages it" {
  with_server(() => {
    tess = lab.technician()
    _ = lab.order(tess, lab.add_read_type(), [("AA", 1), ("CC", 1), ("GG", 1)])
    expect lab.check_in(tess, passed: [1, 3]).status() == 204
    expect lab.fail_run(tess, lab.plan(tess, 1).id).status() == 204
    _ = lab.plan(tess, 1)

    first = tess.get("/samples?intake=passed&limit=1")
    expect first.int_at("items.size") == 1 and first.int_at("items.0.id") == 1
    second = tess.get("/samples?intake=passed&limit=1&after={first.text_at("next")}")
    expect second.int_at("items.0.id") == 3
    for (target, size) in [
      ("/samples?intake=", 3),
      ("/samples?", 3),
      ("/samples?&%69ntake=passed&", 2),
      ("/runs?state=planned", 1),
    ] {
      expect tess.get(target).int_at("items.size") == size
    }

    for query in ["intake=passed&intake=failed", "intake=&intake=failed", "limit=1;intake=failed"] {
      expect tess.get("/samples?{query}").status() == 400
    }
  })
}

test "a list refuses a limit that's out of its range, and names it" {
  with_server(() => {
    ann = lab.researcher("ann")
    for target in ["/comparisons?limit=21", "/samples?limit=101", "/samples?limit=0"] {
      refusal = ann.get(target)
      expect refusal.status() == 400 and refusal.text_at("field") == "limit"
    }
  })
}

table Listing | path: Str      | filter: Str? {
  read_types  | "/read-types"  | none
  orders      | "/orders"      | none
  samples     | "/samples"     | "intake"
  runs        | "/runs"        | "state"
  comparisons | "/comparisons" | none
}

type ShortText = Text where it.size <= 40

test "a list only answers if it knows every parameter" (other: ShortText, is_first: Bool) {
  set_time_limit(2m)
  names: List<Text> = ["after", "intake", "state", "Limit", "state{other}", "{other}intake", other]
  with_server(
    () => for list in Listing.all {
      for name in names {
        pair = "{name.percent_encode()}="
        query = if is_first { "{pair}&limit=1" } else { "limit=1&{pair}" }
        is_known = name == "after" or list.filter == name
        expect lab.admin().get("{list.path}?{query}").status() == if is_known { 200 } else { 400 }
      }
    }
  )
}
