// Takes a step on the server and on the model, and expects the server's reply to be the model's.
import json { Json }
import random
import server/scenarios { Reply, TestClient, kill, start }
import ../lab
import ./model {
  Comparison, Intake, Kind, Model, Order, Place, Policy, Rate, ReadType, Researcher, Run, Sample,
  can_tell_apart,
}

// ## Steps
// Some of these are equal as far as both go, and some differ only in a second index.
const tag_pool: List<Text> = ["AC", "ACGT", "ACTT", "ACGT+TT", "ACGT+TG", "AC+T", "GG", "GG+A"]

pub table Capacity | reads: Int {
  tight            | 7
  middling         | 25
  ample            | 100
}

pub table Overwrite | query: Str {
  unsaid            | ""
  no                | "?overwrite=false"
  yes               | "?overwrite=true"
}

pub type Checker = technician | admin

// This decides an order's tags and amounts, a corrected tag, or a run's results.
pub type Seed = Int where 0 <= it <= 999

// This counts back from the newest run or sample.
pub type Pick = Int where 0 <= it <= 11

pub type Step =
  | order(Researcher, ReadType, Intake, Seed)
  | check(Checker, Pick, Bool)
  | set_price(ReadType, Rate)
  | set_policy(ReadType, Policy)
  | plan(ReadType, Capacity)
  | sequence(ReadType, Capacity, Seed)
  | load(Pick, Seed, Overwrite)
  | resend(Pick, Overwrite)
  | fail_run(Pick, Overwrite)
  | cancel(Pick)
  | stop(Researcher, Pick)
  | release(Pick)
  | release_held(Pick)
  | correct_tag(Pick, Seed)
  | correct_planned_tag(Pick, Seed)
  | compare(Researcher, Pick, Pick)
  | restart

// ## Taking a step on both
// The model, and the clients and ids by which the server is reached.
pub data Driver {
  tess: TestClient,
  researchers: List<TestClient>,
  read_type_ids: List<Int>,
  model: Model = Model {},
}

// Adds the accounts and the read types to a server that's running.
pub fn Driver.new() -> Driver {
  Driver {
    tess: lab.technician(),
    researchers: Researcher.all.map(who => lab.researcher(who.name)),
    read_type_ids: ReadType.all.map(read_type => lab.add_read_type(read_type.name)),
  }
}

pub fn list_at<T: Json + Owned>(reply: Reply, path: Str) -> List<T> {
  json.try_decode<List<T>>(reply.json_at(path)) else panic("{path} has another shape")
}

fn picked(size: Int, pick: Pick) -> Int? {
  if size == 0 { none } else { size - 1 - pick % size }
}

fn Driver.order(edit self, owner: Researcher, read_type: ReadType, intake: Intake, seed: Seed) {
  var rng = random.new(seed)
  wanted = List.filled_by(
    1 + rng.below(3),
    _ => (tag_pool[rng.below(tag_pool.size)][..], [3, 10, 10, 30][rng.below(4)]),
  )
  placed = lab.order(@researchers[Int(owner)], @read_type_ids[Int(read_type)], wanted)
  (rate, tolerance) = (@model.rates[Int(read_type)], @model.policies[Int(read_type)].tolerance)
  order = Order { id: placed.id, owner, read_type, rate, tolerance }
  @model.orders.push(order)
  for at, (tag, ordered) in wanted {
    @model.samples.push(Sample { id: placed.sample_ids[at], order, tag, ordered })
    if intake != :pending { @check(:technician, 0, intake == :passed) }
  }
}

fn Driver.check(edit self, who: Checker, pick: Pick, has_passed: Bool) {
  at = picked(@model.samples.size, pick) else return
  (id, intake) = (@model.samples[at].id, if has_passed { Intake.passed } else { :failed })
  client = if who == :admin { lab.admin() } else { @tess }
  reply = if has_passed {
    lab.check_in(client, passed: [id])
  } else {
    lab.check_in(client, failed: [id])
  }

  is_put_right = who == :admin and @model.samples[at].intake == :failed and has_passed
  is_refused = intake != @model.samples[at].intake
    and not is_put_right
    and @model.runs.any(run => run.places.any(place => place.sample_id == id))
  expect reply.status() == if is_refused { 409 } else { 204 }
  if not is_refused { @model.samples[at].intake = intake }
}

fn Driver.set_policy(edit self, read_type: ReadType, policy: Policy) {
  var body = json.object()
    .int("tolerance_percent", policy.tolerance)
    .int("margin_percent", policy.margin)
    .int("min_top_up_reads", policy.minimum)
  if policy.limit is some(limit) { body = body.int("max_top_ups", limit) }
  expect lab.set_policy(@tess, @read_type_ids[Int(read_type)], body.finish()).status() == 204
  @model.policies[Int(read_type)] = policy
}

pub fn Driver.release(edit self, id: Int) {
  at = @model.samples.find_where(sample => sample.id == id) else panic("no such sample")
  is_held = @model.status(@model.samples[at]) == "on_hold"
  expect lab.release(@tess, id).status() == if is_held { 204 } else { 409 }
  if is_held {
    @model.samples[at].released_until = @model.top_ups(@model.samples[at]) + 1
  }
}

fn Driver.correct_tag(edit self, id: Int, seed: Seed) {
  at = @model.samples.find_where(sample => sample.id == id) else panic("no such sample")
  tag = tag_pool[seed % tag_pool.size]
  is_refused = @model.runs.any(run => {
    run.state == :planned
      and run.places.any(place => place.sample_id == id)
      and run.places.any(place => place.sample_id != id and not can_tell_apart(place.tag, tag))
  })

  expect lab.correct_tag(@tess, id, tag).status() == if is_refused { 409 } else { 204 }
  if is_refused { return }
  @model.samples[at].tag = tag
  for edit run in @model.runs {
    for edit place in run.places {
      if run.state == :planned and place.sample_id == id { place.tag = tag }
    }
  }
}

// Returns whether a run was planned.
pub fn Driver.plan(edit self, read_type: ReadType, capacity: Capacity) -> Bool {
  places = @model.next_plan(read_type, capacity.reads).sorted_by(place => place.sample_id)
  reply = lab.try_plan(@tess, @read_type_ids[Int(read_type)], capacity.reads)
  expect reply.status() == if places.is_empty() { 409 } else { 201 }
  if places.is_empty() {
    is_idle = Kind.all.all(kind => @model.queue(read_type, kind).is_empty())
    expect reply.text_at("code") == if is_idle { "nothing_to_run" } else { "capacity_too_small" }
    return false
  }

  id = reply.int_at("id")
  expect list_at<Place>(@tess.get("/runs/{id}"), "samples") == places
  @model.runs.push(Run { id, state: :planned, places })
  true
}

pub fn Driver.load(edit self, at: Int, overwrite: Overwrite, reads_for: fn(Place) -> Int) {
  edit run = @model.runs[at]
  places = run.places.map(place => Place { ..place, reads: reads_for(place) })
  results = places.reversed().map(place => (place.sample_id, place.reads))
  is_refused =
    run.state == :failed or (run.state == :good and places != run.places and overwrite != :yes)
  reply = lab.load(@tess, run.id, results, overwrite.query)
  expect reply.status() == if is_refused { 409 } else { 204 }
  if not is_refused { run = Run { id: run.id, state: :good, places } }
}

fn Driver.load_uneven(edit self, pick: Pick, seed: Seed, overwrite: Overwrite = :unsaid) {
  at = picked(@model.runs.size, pick) else return
  var rng = random.new(seed)
  @load(at, overwrite, place => {
    planned = place.planned_reads
    [0, planned / 2, planned - 1, planned, planned + 1, planned * 2][rng.below(6)]
  })
}

fn Driver.fail_run(edit self, pick: Pick, overwrite: Overwrite) {
  at = picked(@model.runs.size, pick) else return
  is_refused = @model.runs[at].state == :good and overwrite != :yes
  reply = lab.fail_run(@tess, @model.runs[at].id, overwrite.query)
  expect reply.status() == if is_refused { 409 } else { 204 }
  if not is_refused { @model.runs[at].state = :failed }
}

fn Driver.compare(edit self, owner: Researcher, picks: [Pick]) {
  compared = picks.filter_map(pick => @model.samples[try picked(@model.samples.size, pick)])
  sample_ids = compared.map(sample => sample.id)
  is_valid = Set.of(sample_ids).size == 2 and compared.all(sample => sample.order.owner == owner)
  expect lab.compare(@researchers[Int(owner)], sample_ids).status()
    == if is_valid { 201 } else { 400 }
  if is_valid { @model.comparisons.push(Comparison { owner, sample_ids }) }
}

pub fn Driver.take_step(edit self, step: Step) {
  match step {
    :order(owner, read_type, intake, seed) => @order(owner, read_type, intake, seed)
    :check(who, pick, has_passed) => @check(who, pick, has_passed)
    :set_price(read_type, rate) => {
      body = json.object().int("cents_per_million", rate.cents_per_million).finish()
      expect @tess.put("/read-types/{@read_type_ids[Int(read_type)]}/price", body).status() == 204
      @model.rates[Int(read_type)] = rate
    }
    :set_policy(read_type, policy) => @set_policy(read_type, policy)
    :plan(read_type, capacity) => _ = @plan(read_type, capacity)
    :sequence(read_type, capacity, seed) => if @plan(read_type, capacity) { @load_uneven(0, seed) }
    :load(pick, seed, overwrite) => @load_uneven(pick, seed, overwrite)
    :resend(pick, overwrite) => if picked(@model.runs.size, pick) is some(at) {
      @load(at, overwrite, place => place.reads)
    }
    :fail_run(pick, overwrite) => @fail_run(pick, overwrite)
    :cancel(pick) => if picked(@model.runs.size, pick) is some(at) {
      is_planned = @model.runs[at].state == :planned
      expect lab.cancel(@tess, @model.runs[at].id).status() == if is_planned { 204 } else { 409 }
      if is_planned { @model.runs.remove(at) }
    }
    :stop(who, pick) => if picked(@model.samples.size, pick) is some(at) {
      is_theirs = @model.samples[at].order.owner == who
      reply = lab.stop(@researchers[Int(who)], @model.samples[at].id)
      expect reply.status() == if is_theirs { 204 } else { 404 }
      if is_theirs { @model.samples[at].is_stopped = true }
    }
    :release(pick) => if picked(@model.samples.size, pick) is some(at) {
      @release(@model.samples[at].id)
    }
    :release_held(pick) => {
      held = ReadType.all.flat_map(read_type => @model.held(read_type))
      if picked(held.size, pick) is some(at) { @release(held[at]) }
    }
    :correct_tag(pick, seed) => if picked(@model.samples.size, pick) is some(at) {
      @correct_tag(@model.samples[at].id, seed)
    }
    :correct_planned_tag(pick, seed) => {
      planned = @model.samples.flat_map(sample => @model.places(sample, :planned))
      if picked(planned.size, pick) is some(at) { @correct_tag(planned[at].sample_id, seed) }
    }
    :compare(owner, first, second) => @compare(owner, [first, second])
    :restart => {
      kill()
      start([])
    }
  }
}

// An admin passes each sample that failed, whatever became of it.
pub fn Driver.pass_all_late(edit self) {
  failed = @model.samples.filter(sample => sample.intake == :failed).map(sample => sample.id)
  expect lab.check_in(lab.admin(), passed: failed).status() == 204
  for edit sample in @model.samples {
    if sample.intake == :failed { sample.intake = :passed }
  }
}
