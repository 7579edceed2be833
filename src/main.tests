// Tests of the rules in NOTES.md, across the whole server.
import keys
import server/access_test { Customer }
import server/scenarios { TestClient }
import ./lab { with_server }

with scenarios, Keys, keys.KeyChecks = lab.fake_keys()

// ## The server against a plain model
// One order has these samples, each of 10 reads at a cent each. The last two fail intake.
const sample_tags: List<Text> = ["AA", "AA", "CC", "CC", "GG"]
const ordered = 10

fn passed_intake(sample: Int) -> Bool { sample < 3 }

table Capacity | reads: Int {
  tight        | 7
  middling     | 25
  ample        | 100
}

type Outcome = Int where 0 <= it <= 15
type Pick = Int where 0 <= it <= 4

// A Pick of a run counts back from the newest.
type Step =
  | plan(Capacity)
  | sequence(Capacity, Outcome)
  | load(Pick, Outcome)
  | fail_run(Pick)
  | cancel(Pick)
  | stop(Pick)

type Steps = List<Step> where it.size <= 10

data Place { sample: Int, is_top_up: Bool, planned: Int, reads: Int = 0 }
type State = planned | good | failed
data ModelRun { id: Int, state: State, places: List<Place> }

type Model {
  read_type: Int,
  order: lab.Placed,
  comparison: Int,
  runs: List<ModelRun> = [],
  stopped: Set<Int> = Set(),
}

fn Model.places(self, sample: Int, state: State) -> List<Place> {
  @runs
    .filter(run => run.state == state)
    .flat_map(run => run.places.filter(place => place.sample == sample))
}

fn Model.usable(self, sample: Int) -> Int { @places(sample, :good).sum(place => place.reads) }

// Goes through the reads one at a time, in the order that they came.
fn Model.cents(self, sample: Int) -> Int {
  is_free = @places(sample, :good).flat_map(place => {
    List.filled(place.reads, place.is_top_up and passed_intake(sample))
  })

  is_free.first_items(ordered).count(free => not free)
}

fn Model.next_run(self, capacity: Int) -> List<Place> {
  var places = List<Place>()
  for is_top_up in [true, false] {
    for sample, tag in sample_tags {
      if @stopped.has(sample) or not @places(sample, :planned).is_empty() { continue }
      if places.any(place => sample_tags[place.sample] == tag) { continue }

      initial = @places(sample, :good).filter(place => not place.is_top_up)
      tried = max(initial.sum(place => max(place.planned, place.reads)), @usable(sample))

      if is_top_up != (tried >= ordered) { continue }
      wanted = ordered - if is_top_up { @usable(sample) } else { tried }
      planned = min(wanted, capacity - places.sum(place => place.planned))
      if planned > 0 { places.push(Place { sample, is_top_up, planned }) }
    }
  }

  places.sorted_by(place => place.sample)
}

fn Model.plan(edit self, tess: TestClient, capacity: Capacity) {
  places = @next_run(capacity.reads)
  reply = lab.try_plan(tess, @read_type, capacity.reads)
  expect reply.status() == if places.is_empty() { 409 } else { 201 }
  if places.is_empty() { return }

  id = reply.int_at("id")
  shown = tess.get("/runs/{id}")
  expect shown.int_at("samples.size") == places.size
  for at, place in places {
    expect shown.int_at("samples.{at}.sample_id") == @order.sample_ids[place.sample]
    expect shown.int_at("samples.{at}.planned_reads") == place.planned
    expect (shown.text_at("samples.{at}.kind") == "top_up") == place.is_top_up
  }

  @runs.push(ModelRun { id, state: :planned, places })
}

fn Model.picked(self, pick: Pick) -> Int? {
  if @runs.is_empty() { none } else { @runs.size - 1 - pick % @runs.size }
}

fn Model.load(edit self, tess: TestClient, pick: Pick, outcome: Outcome) {
  at = @picked(pick) else return
  edit run = @runs[at]
  for edit place in run.places { place.reads = (outcome + place.sample * 5) % 13 }
  results = run.places.map(place => (@order.sample_ids[place.sample], place.reads))
  expect lab.load(tess, run.id, results).status() == if run.state == :failed { 409 } else { 204 }
  if run.state != :failed { run.state = :good }
}

fn Model.take_step(edit self, tess: TestClient, step: Step) {
  match step {
    :plan(capacity) => @plan(tess, capacity)
    :sequence(capacity, outcome) => {
      @plan(tess, capacity)
      @load(tess, 0, outcome)
    }
    :load(pick, outcome) => @load(tess, pick, outcome)
    :fail_run(pick) => if @picked(pick) is some(at) {
      expect tess.post("/runs/{@runs[at].id}/fail", "").status() == 204
      @runs[at].state = :failed
    }
    :cancel(pick) => if @picked(pick) is some(at) {
      is_planned = @runs[at].state == :planned
      expect tess.delete("/runs/{@runs[at].id}").status() == if is_planned { 204 } else { 409 }
      if is_planned { @runs.remove(at) }
    }
    :stop(sample) => {
      expect tess.post("/samples/{@order.sample_ids[sample]}/stop", "").status() == 204
      @stopped.add(sample)
    }
  }
}

fn Model.expect_shown_to(self, ann: TestClient) {
  shown = ann.get("/orders/{@order.id}")
  held_up = ann.get("/comparisons/{@comparison}")
  var cents = 0, short = 0
  for sample, id in @order.sample_ids {
    expect shown.int_at("samples.{sample}.usable_reads") == @usable(sample)
    cents += @cents(sample)
    if @usable(sample) < ordered {
      expect held_up.int_at("held_up_by.{short}.id") == id
      short += 1
    }
  }

  expect held_up.int_at("held_up_by.size") == short
  expect ann.get("/orders/{@order.id}/bill").int_at("total_cents") == cents
}

test "plans, yields, bills and comparisons agree with a plain model" (steps: Steps) {
  set_time_limit(5m)
  with_server(() => {
    (tess, ann, read_type) = (lab.technician(), lab.researcher("ann"), lab.add_read_type())
    order = lab.order(ann, read_type, sample_tags.map(tag => (tag[..], ordered)))
    ids = order.sample_ids
    expect lab.check_in(tess, passed: ids[..3], failed: ids[3..]).status() == 204

    var model = Model { read_type, order, comparison: lab.compare(ann, ids).int_at("id") }
    for step in steps {
      model.take_step(tess, step)
      model.expect_shown_to(ann)
    }
  })
}

// ## Access
fn set_up_researcher(name: Str) -> Customer {
  (client, tess) = (lab.researcher(name), lab.technician("tess for {name}"))

  // Everyone sees a read type's name, so it mustn't have the researcher's in it.
  read_type = lab.add_read_type("type {client.get("/read-types").int_at("items.size")}")
  for _ in 0..2 {
    ids = lab.order(client, read_type, [("AA", 100), ("CC", 100)], name).sample_ids
    _ = lab.check_in(tess, failed: ids)
    _ = lab.check_in(tess, passed: ids)
    _ = lab.load(tess, lab.plan(tess, read_type).id, ids.map(id => (id, 100)))
    _ = lab.compare(client, ids, name)
  }

  _ = lab.passed_order(client, read_type, [("GG", 100)])
  _ = lab.plan(tess, read_type)
  for path in ["/orders", "/samples", "/comparisons"] {
    _ = client.get("{path}?after={client.get("{path}?limit=1").text_at("next")}")
  }

  Customer {
    people: [client],
    staff: [lab.admin(), tess],
    staff_only: [
      "POST /accounts",
      "/runs/*",
      "/intake-checks",
      "POST /read-types",
      "/read-types/:id/*",
    ],
  }
}

// This finds each route by itself, and fails if one researcher can see or change another's data.
test "each route keeps researchers apart" {
  set_time_limit(5m)
  access_test.run(with_server, set_up_researcher, [
    :shared("GET /read-types"),
    // Trying this would end the researcher's own token. accounts.tests covers it.
    :untested("POST /accounts/:id/token"),
    :shared_input("POST /orders", "read_type_id"),
  ])
}
