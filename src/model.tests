// The server against a plain model of the lab, which shares no code with it.
import json { Json }
import keys
import random
import server/scenarios { Reply, TestClient, kill, start }
import server/test_db
import ./lab { with_server }

with scenarios, Keys, keys.KeyChecks = lab.fake_keys()

// ## Steps
// Some of these are equal as far as both go, and some differ only in a second index.
const tag_pool: List<Text> = ["AC", "ACGT", "ACTT", "ACGT+TT", "ACGT+TG", "AC+T", "GG", "GG+A"]

table Capacity | reads: Int {
  tight        | 7
  middling     | 25
  ample        | 100
}

// Only the full price comes to whole cents.
table Rate | cents_per_million: Int {
  full     | 1_000_000
  reduced  | 350_000
  free     | 0
}

// The widest policy's minimum is more than a tight run holds.
table Policy | tolerance: Int | margin: Int | minimum: Int | limit: Int? {
  exact      | 0              | 0           | 1            | none
  generous   | 5              | 50          | 2            | none
  usual      | 10             | 25          | 4            | 2
  strict     | 0              | 0           | 1            | 0
  widest     | 20             | 200         | 9            | 1
}

table Overwrite | query: Str {
  unsaid        | ""
  no            | "?overwrite=false"
  yes           | "?overwrite=true"
}

type Researcher = ann | bo
type Checker = technician | admin
type ReadType = paired | single
type Intake = pending | passed | failed
Intake is Json

// This decides an order's tags and amounts, a corrected tag, or a run's results.
type Seed = Int where 0 <= it <= 999

// This counts back from the newest run or sample.
type Pick = Int where 0 <= it <= 11

type Step =
  | order(Researcher, ReadType, Intake, Seed)
  | check(Checker, Pick, Bool)
  | set_price(ReadType, Rate)
  | set_policy(ReadType, Policy)
  | plan(ReadType, Capacity)
  | sequence(ReadType, Capacity, Seed)
  | load(Pick, Seed, Overwrite)
  | resend(Pick, Overwrite)
  | fail_run(Pick, Overwrite)
  | cancel(Pick)
  | stop(Researcher, Pick)
  | release(Pick)
  | release_held(Pick)
  | correct_tag(Pick, Seed)
  | correct_planned_tag(Pick, Seed)
  | compare(Researcher, Pick, Pick)
  | restart

// ## The model
data Order { id: Int, owner: Researcher, read_type: ReadType, rate: Rate, tolerance: Int }

data Sample {
  id: Int,
  order: Order,
  tag: Text,
  ordered: Int,
  intake: Intake = :pending,
  is_stopped: Bool = false,
  released_until: Int = 0,  // It isn't held until it has this many good top-ups.
}

type Kind = top_up | initial
Kind is Json

type State = planned | good | failed
State is Json

data Place is Json { sample_id: Int, tag: Text, kind: Kind, planned_reads: Int, reads: Int = 0 }
data Run { id: Int, state: State, places: List<Place> }
data Comparison { owner: Researcher, sample_ids: List<Int> }

type Model {
  tess: TestClient,
  researchers: List<TestClient>,
  read_type_ids: List<Int>,
  rates: List<Rate> = [:full, :full],
  policies: List<Policy> = [:exact, :exact],
  orders: List<Order> = [],
  samples: List<Sample> = [],
  runs: List<Run> = [],
  comparisons: List<Comparison> = [],
}

// Lines each index up in eight columns, with a dot where it has no base.
fn in_columns(tag: Str) -> Text {
  tag.split('+').map(index => index.pad_end(8, '.')).join("").pad_end(16, '.')
}

fn can_tell_apart(a: Str, b: Str) -> Bool {
  (left, right) = (in_columns(a), in_columns(b))
  for at, base in left.bytes {
    if base != '.' and right[at] != '.' and base != right[at] { return true }
  }

  false
}

fn Model.places(self, sample: Sample, state: State) -> List<Place> {
  @runs
    .filter(run => run.state == state)
    .flat_map(run => run.places.filter(place => place.sample_id == sample.id))
}

fn Model.usable(self, sample: Sample) -> Int { @places(sample, :good).sum(place => place.reads) }

fn Model.is_short(self, sample: Sample) -> Bool {
  @usable(sample) < (sample.ordered * (100 - sample.order.tolerance)).ceil_div(100)
}

fn Model.top_ups(self, sample: Sample) -> Int {
  @places(sample, :good).count(place => place.kind == :top_up)
}

fn Model.policy(self, sample: Sample) -> Policy { @policies[Int(sample.order.read_type)] }

fn Model.status(self, sample: Sample) -> Str {
  if not @is_short(sample) { return "complete" }
  if not @places(sample, :planned).is_empty() { return "planned" }
  if sample.is_stopped { return "stopped" }
  if sample.intake == :pending { return "awaiting_intake" }
  limit = @policy(sample).limit else return "waiting"
  is_held = @next_kind(sample) == :top_up and @top_ups(sample) >= max(limit, sample.released_until)
  if is_held { "on_hold" } else { "waiting" }
}

fn payer(sample: Sample, kind: Kind) -> Str {
  if kind == :top_up and sample.intake == :passed { "lab" } else { "customer" }
}

data NextRun is Json { kind: Kind, reads: Int, payer: Text }

// Goes through the reads one at a time. Each that an initial run didn't give leaves a gap, and each
// of a top-up's fills a gap if there's one by then.
fn Model.gaps(self, sample: Sample) -> Int {
  var gaps = 0
  for place in @places(sample, :good) {
    for number in 0..max(place.planned_reads, place.reads) {
      has_arrived = number < place.reads
      if place.kind == :initial and not has_arrived { gaps += 1 }
      if place.kind == :top_up and has_arrived and gaps > 0 { gaps -= 1 }
    }
  }

  gaps
}

fn Model.next_kind(self, sample: Sample) -> Kind {
  if @gaps(sample) < sample.ordered - @usable(sample) { :initial } else { :top_up }
}

// Adds a read at a time, until there's enough of a margin and the minimum is met.
fn Policy.top_up(self, missing: Int) -> Int {
  var reads = missing
  while 100 * (reads - missing) < @margin * missing or reads < @minimum { reads += 1 }
  reads
}

fn Model.next_run(self, sample: Sample) -> NextRun? {
  if @status(sample) != "waiting" { return none }
  (missing, kind) = (sample.ordered - @usable(sample), @next_kind(sample))
  reads = if kind == :initial { missing - @gaps(sample) } else { @policy(sample).top_up(missing) }
  NextRun { kind, reads, payer: payer(sample, kind) }
}

fn Model.queue(self, read_type: ReadType, kind: Kind) -> List<(Sample, Int)> {
  @samples.filter_map(sample => {
    next = try @next_run(sample)
    if sample.order.read_type != read_type or next.kind != kind { return none }
    (sample, next.reads)
  })
}

fn Model.held(self, read_type: ReadType) -> List<Int> {
  @samples
    .filter(sample => sample.order.read_type == read_type and @status(sample) == "on_hold")
    .map(sample => sample.id)
}

fn Model.next_plan(self, read_type: ReadType, capacity: Int) -> List<Place> {
  var places = List<Place>(), tags = List<Text>()
  for kind in [Kind.top_up, :initial] {
    for (sample, reads) in @queue(read_type, kind) {
      planned_reads = min(reads, capacity - places.sum(place => place.planned_reads))
      if planned_reads == 0 or not tags.all(tag => can_tell_apart(tag, sample.tag)) { continue }
      if kind == :top_up and planned_reads < @policies[Int(read_type)].minimum { return places }
      places.push(Place { sample_id: sample.id, tag: sample.tag, kind, planned_reads })
      tags.push(sample.tag)
    }
  }

  places
}

data Line is Json {
  sample_id: Int,
  run_id: Int,
  run_state: State,
  kind: Kind,
  payer: Text,
  counted_reads: Int = 0,
  surplus_reads: Int = 0,
  cents: Int = 0,
}

// Goes through the reads one at a time, in the order that they came.
fn Model.bill_lines(self, sample: Sample) -> List<Line> {
  var lines = List<Line>(), arrived = 0
  for run in @runs {
    Place { kind, reads, .. } =
      run.places.first_where(place => place.sample_id == sample.id) else continue
    who = if run.state == :failed { "lab" } else { payer(sample, kind) }
    var line = Line { sample_id: sample.id, run_id: run.id, run_state: run.state, kind, payer: who }
    for _ in 0..if run.state == :good { reads } else { 0 } {
      arrived += 1
      if arrived <= sample.ordered { line.counted_reads += 1 } else { line.surplus_reads += 1 }
    }

    if who == "customer" {
      line.cents = line.counted_reads * sample.order.rate.cents_per_million / 1_000_000
    }

    lines.push(line)
  }

  lines
}

// ## Taking a step on both
fn picked(size: Int, pick: Pick) -> Int? {
  if size == 0 { none } else { size - 1 - pick % size }
}

fn Model.order(edit self, owner: Researcher, read_type: ReadType, intake: Intake, seed: Seed) {
  var rng = random.new(seed)
  wanted = List.filled_by(
    1 + rng.below(3),
    _ => (tag_pool[rng.below(tag_pool.size)][..], [3, 10, 10, 30][rng.below(4)]),
  )
  placed = lab.order(@researchers[Int(owner)], @read_type_ids[Int(read_type)], wanted)
  (rate, tolerance) = (@rates[Int(read_type)], @policies[Int(read_type)].tolerance)
  order = Order { id: placed.id, owner, read_type, rate, tolerance }
  @orders.push(order)
  for at, (tag, ordered) in wanted {
    @samples.push(Sample { id: placed.sample_ids[at], order, tag, ordered })
    if intake != :pending { @check(:technician, 0, intake == :passed) }
  }
}

fn Model.check(edit self, who: Checker, pick: Pick, has_passed: Bool) {
  at = picked(@samples.size, pick) else return
  (id, intake) = (@samples[at].id, if has_passed { Intake.passed } else { :failed })
  client = if who == :admin { lab.admin() } else { @tess }
  reply = if has_passed {
    lab.check_in(client, passed: [id])
  } else {
    lab.check_in(client, failed: [id])
  }

  is_put_right = who == :admin and @samples[at].intake == :failed and has_passed
  is_refused = intake != @samples[at].intake
    and not is_put_right
    and @runs.any(run => run.places.any(place => place.sample_id == id))
  expect reply.status() == if is_refused { 409 } else { 204 }
  if not is_refused { @samples[at].intake = intake }
}

fn Model.set_policy(edit self, read_type: ReadType, policy: Policy) {
  var body = json.object()
    .int("tolerance_percent", policy.tolerance)
    .int("margin_percent", policy.margin)
    .int("min_top_up_reads", policy.minimum)
  if policy.limit is some(limit) { body = body.int("max_top_ups", limit) }
  expect lab.set_policy(@tess, @read_type_ids[Int(read_type)], body.finish()).status() == 204
  @policies[Int(read_type)] = policy
}

fn Model.release(edit self, id: Int) {
  at = @samples.find_where(sample => sample.id == id) else panic("no such sample")
  is_held = @status(@samples[at]) == "on_hold"
  expect lab.release(@tess, id).status() == if is_held { 204 } else { 409 }
  if is_held { @samples[at].released_until = @top_ups(@samples[at]) + 1 }
}

fn Model.correct_tag(edit self, id: Int, seed: Seed) {
  at = @samples.find_where(sample => sample.id == id) else panic("no such sample")
  tag = tag_pool[seed % tag_pool.size]
  is_refused = @runs.any(run => {
    run.state == :planned
      and run.places.any(place => place.sample_id == id)
      and run.places.any(place => place.sample_id != id and not can_tell_apart(place.tag, tag))
  })

  expect lab.correct_tag(@tess, id, tag).status() == if is_refused { 409 } else { 204 }
  if is_refused { return }
  @samples[at].tag = tag
  for edit run in @runs {
    for edit place in run.places {
      if run.state == :planned and place.sample_id == id { place.tag = tag }
    }
  }
}

// Returns whether a run was planned.
fn Model.plan(edit self, read_type: ReadType, capacity: Capacity) -> Bool {
  places = @next_plan(read_type, capacity.reads).sorted_by(place => place.sample_id)
  reply = lab.try_plan(@tess, @read_type_ids[Int(read_type)], capacity.reads)
  expect reply.status() == if places.is_empty() { 409 } else { 201 }
  if places.is_empty() {
    is_idle = Kind.all.all(kind => @queue(read_type, kind).is_empty())
    expect reply.text_at("code") == if is_idle { "nothing_to_run" } else { "capacity_too_small" }
    return false
  }

  id = reply.int_at("id")
  expect list_at<Place>(@tess.get("/runs/{id}"), "samples") == places
  @runs.push(Run { id, state: :planned, places })
  true
}

fn Model.load(edit self, at: Int, overwrite: Overwrite, reads_for: fn(Place) -> Int) {
  edit run = @runs[at]
  places = run.places.map(place => Place { ..place, reads: reads_for(place) })
  results = places.reversed().map(place => (place.sample_id, place.reads))
  is_refused =
    run.state == :failed or (run.state == :good and places != run.places and overwrite != :yes)
  reply = lab.load(@tess, run.id, results, overwrite.query)
  expect reply.status() == if is_refused { 409 } else { 204 }
  if not is_refused { run = Run { id: run.id, state: :good, places } }
}

fn Model.load_uneven(edit self, pick: Pick, seed: Seed, overwrite: Overwrite = :unsaid) {
  at = picked(@runs.size, pick) else return
  var rng = random.new(seed)
  @load(at, overwrite, place => {
    planned = place.planned_reads
    [0, planned / 2, planned - 1, planned, planned + 1, planned * 2][rng.below(6)]
  })
}

fn Model.fail_run(edit self, pick: Pick, overwrite: Overwrite) {
  at = picked(@runs.size, pick) else return
  is_refused = @runs[at].state == :good and overwrite != :yes
  reply = lab.fail_run(@tess, @runs[at].id, overwrite.query)
  expect reply.status() == if is_refused { 409 } else { 204 }
  if not is_refused { @runs[at].state = :failed }
}

fn Model.compare(edit self, owner: Researcher, picks: [Pick]) {
  compared = picks.filter_map(pick => @samples[try picked(@samples.size, pick)])
  sample_ids = compared.map(sample => sample.id)
  is_valid = Set.of(sample_ids).size == 2 and compared.all(sample => sample.order.owner == owner)
  expect lab.compare(@researchers[Int(owner)], sample_ids).status()
    == if is_valid { 201 } else { 400 }
  if is_valid { @comparisons.push(Comparison { owner, sample_ids }) }
}

fn Model.take_step(edit self, step: Step) {
  match step {
    :order(owner, read_type, intake, seed) => @order(owner, read_type, intake, seed)
    :check(who, pick, has_passed) => @check(who, pick, has_passed)
    :set_price(read_type, rate) => {
      body = json.object().int("cents_per_million", rate.cents_per_million).finish()
      expect @tess.put("/read-types/{@read_type_ids[Int(read_type)]}/price", body).status() == 204
      @rates[Int(read_type)] = rate
    }
    :set_policy(read_type, policy) => @set_policy(read_type, policy)
    :plan(read_type, capacity) => _ = @plan(read_type, capacity)
    :sequence(read_type, capacity, seed) => if @plan(read_type, capacity) { @load_uneven(0, seed) }
    :load(pick, seed, overwrite) => @load_uneven(pick, seed, overwrite)
    :resend(pick, overwrite) => if picked(@runs.size, pick) is some(at) {
      @load(at, overwrite, place => place.reads)
    }
    :fail_run(pick, overwrite) => @fail_run(pick, overwrite)
    :cancel(pick) => if picked(@runs.size, pick) is some(at) {
      is_planned = @runs[at].state == :planned
      expect lab.cancel(@tess, @runs[at].id).status() == if is_planned { 204 } else { 409 }
      if is_planned { @runs.remove(at) }
    }
    :stop(who, pick) => if picked(@samples.size, pick) is some(at) {
      is_theirs = @samples[at].order.owner == who
      reply = lab.stop(@researchers[Int(who)], @samples[at].id)
      expect reply.status() == if is_theirs { 204 } else { 404 }
      if is_theirs { @samples[at].is_stopped = true }
    }
    :release(pick) => if picked(@samples.size, pick) is some(at) { @release(@samples[at].id) }
    :release_held(pick) => {
      held = ReadType.all.flat_map(read_type => @held(read_type))
      if picked(held.size, pick) is some(at) { @release(held[at]) }
    }
    :correct_tag(pick, seed) => if picked(@samples.size, pick) is some(at) {
      @correct_tag(@samples[at].id, seed)
    }
    :correct_planned_tag(pick, seed) => {
      planned = @samples.flat_map(sample => @places(sample, :planned))
      if picked(planned.size, pick) is some(at) { @correct_tag(planned[at].sample_id, seed) }
    }
    :compare(owner, first, second) => @compare(owner, [first, second])
    :restart => {
      kill()
      start([])
    }
  }
}

// ## What each person is shown
fn list_at<T: Json + Owned>(reply: Reply, path: Str) -> List<T> {
  json.try_decode<List<T>>(reply.json_at(path)) else panic("{path} has another shape")
}

data Shown is Json {
  id: Int,
  tag: Text,
  intake: Intake,
  status: Text,
  usable_reads: Int,
  missing_reads: Int,
  next_run: NextRun?,
}

data ShownComparison is Json { is_ready: Bool, held_up_by: List<Shown> }

fn Model.shown(self, sample: Sample) -> Shown {
  Shown {
    id: sample.id,
    tag: sample.tag,
    intake: sample.intake,
    status: @status(sample),
    usable_reads: @usable(sample),
    missing_reads: max(sample.ordered - @usable(sample), 0),
    next_run: @next_run(sample),
  }
}

fn Model.expect_shown_to(self, who: Researcher) {
  client = @researchers[Int(who)]
  own = @samples.filter(sample => sample.order.owner == who)
  expect list_at<Shown>(client.get("/samples?limit=100"), "items")
    == own.map(sample => @shown(sample))

  for order in @orders.filter(each => each.owner == who) {
    lines = own.filter(sample => sample.order == order).flat_map(sample => @bill_lines(sample))
    bill = client.get("/orders/{order.id}/bill")
    expect list_at<Line>(bill, "lines") == lines
    expect bill.int_at("total_cents") == lines.sum(line => line.cents)
  }

  comparisons = @comparisons.filter(each => each.owner == who).map(comparison => {
    short = own.filter(sample => comparison.sample_ids.has(sample.id) and @is_short(sample))
    ShownComparison { is_ready: short.is_empty(), held_up_by: short.map(sample => @shown(sample)) }
  })

  expect list_at<ShownComparison>(client.get("/comparisons?limit=20"), "items")
    == comparisons.first_items(20)
}

fn Model.expect_all_shown(self) {
  for who in Researcher.all { @expect_shown_to(who) }
  @expect_tags_of(@runs.filter(run => run.state == :planned))
  for read_type in ReadType.all {
    shown = @tess.get("/read-types/{@read_type_ids[Int(read_type)]}/queue")
    expect list_at<Int>(shown, "on_hold") == @held(read_type)
    for kind in Kind.all {
      queue = @queue(read_type, kind)
      expect shown.int_at("{kind.name}.samples") == queue.size
      expect shown.int_at("{kind.name}.reads") == queue.sum(((_, reads)) => reads)
    }
  }
}

fn Model.expect_tags_of(self, runs: [Run]) {
  for run in runs {
    shown = list_at<Place>(@tess.get("/runs/{run.id}"), "samples").map(place => place.tag)
    expect shown == run.places.map(place => place.tag)
    for at, tag in shown { expect shown[..at].all(other => can_tell_apart(other, tag)) }
  }
}

// Whatever has happened, runs that give what was planned leave no sample short, unless it's stopped
// or unchecked. Staff only have to release those that the queue lists as on hold.
fn Model.expect_nothing_forgotten(edit self) {
  for at in 0..@runs.size {
    if @runs[at].state == :planned { @load(at, :unsaid, place => place.planned_reads) }
  }

  for read_type in ReadType.all {
    loop {
      queue = @tess.get("/read-types/{@read_type_ids[Int(read_type)]}/queue")
      for id in list_at<Int>(queue, "on_hold") { @release(id) }
      if not @plan(read_type, :ample) { break }
      @load(@runs.size - 1, :unsaid, place => place.planned_reads)
    }
  }

  for order in @orders {
    shown = @tess.get("/orders/{order.id}")
    ordered = @samples.filter(sample => sample.order == order)
    for at, sample in ordered {
      usable = shown.int_at("samples.{at}.usable_reads")
      is_filled = 100 * usable >= (100 - order.tolerance) * sample.ordered
      expect is_filled or sample.is_stopped or sample.intake == :pending
    }

    expect shown.int_at("tolerance_percent") == order.tolerance
    expect shown.json_at("is_complete") == "{not ordered.any(sample => @is_short(sample))}"
  }
}

// Every history ends with an admin passing each sample that failed, whatever became of it.
fn Model.put_all_right(edit self) {
  failed = @samples.filter(sample => sample.intake == :failed).map(sample => sample.id)
  expect lab.check_in(lab.admin(), passed: failed).status() == 204
  for edit sample in @samples {
    if sample.intake == :failed { sample.intake = :passed }
  }
}

// ## Tests
// Every history begins with these, so that even a short one has tags to clash and reads to bill.
const opening: List<Step> = [
  :order(:ann, :paired, :passed, 1),
  :set_price(:paired, :reduced),
  :order(:bo, :paired, :passed, 2),
  :order(:ann, :paired, :failed, 3),
  :order(:bo, :single, :passed, 4),
]

// Each good run's reads as the database has them, which owes nothing to the model.
fn good_reads() -> List<List<Text?>> {
  test_db.rows("select run_id, sample_id, reads from placement where run_state = 'good'")
}

fn play(steps: [Step]) {
  with_server(() => {
    var model = Model {
      tess: lab.technician(),
      researchers: Researcher.all.map(who => lab.researcher(who.name)),
      read_type_ids: ReadType.all.map(read_type => lab.add_read_type(read_type.name)),
    }

    for step in opening { model.take_step(step) }
    for step in steps {
      earlier = good_reads()
      model.take_step(step)
      if step is not (:load(_, _, :yes) | :fail_run(_, :yes)) {
        kept = good_reads()
        expect earlier.all(row => kept.has(row))
      }

      model.expect_all_shown()
    }

    model.expect_nothing_forgotten()
    model.expect_all_shown()
    model.put_all_right()
    model.expect_all_shown()
    model.expect_tags_of(model.runs)
  })
}

type Steps = List<Step> where it.size <= 20

test "any short history agrees with a plain model" (steps: Steps) {
  set_time_limit(5m)
  play(steps)
}

// Most steps finish a run, and most runs are tight, so that orders are split and topped up many
// times before one of their runs is corrected or failed.
fn random_step(edit rng: random.Rng) -> Step {
  who = Researcher.all[rng.below(2)]
  read_type = if rng.chance(0.75) { ReadType.paired } else { :single }
  capacity = if rng.chance(0.5) { Capacity.tight } else { Capacity.all[rng.below(3)] }
  (pick, seed) = (rng.below(12), rng.below(1_000))
  match rng.below(100) {
    0..=7 => :order(who, read_type, Intake.all[rng.below(3)], seed)
    8..=15 => :check(Checker.all[seed % 2], pick, rng.chance(0.5))
    16..=17 => :set_price(read_type, Rate.all[rng.below(3)])
    18..=24 => :plan(read_type, capacity)
    25..=36 => :load(pick, seed, :yes)
    37..=45 => :fail_run(pick, :yes)
    46..=49 => :cancel(pick % 3)
    50..=52 => :stop(who, pick)
    53..=60 => :compare(who, pick, rng.below(12))
    61 => :restart
    else => :sequence(read_type, capacity, seed)
  }
}

// The seeds are fixed, since a test with a parameter would be run 200 times.
test "long histories agree with a plain model" {
  set_time_limit(5m)
  var rng = random.new(each(0..6))
  play(List.filled_by(120, _ => random_step(edit rng)))
}

test "long histories with changing policies and releases agree with a plain model" {
  set_time_limit(5m)
  var rng = random.new(each(6..12))
  play(List.filled_by(120, at => {
    if at % 15 == 0 {
      read_type = if rng.chance(0.75) { ReadType.paired } else { :single }
      return :set_policy(read_type, Policy.all[rng.below(Policy.all.size)])
    }

    match rng.below(100) {
      0..=2 => :release(rng.below(12))
      3..=14 => :release_held(rng.below(12))
      15..=24 => :order(Researcher.all[rng.below(2)], :paired, :passed, rng.below(1_000))
      25..=34 => :sequence(:paired, :ample, rng.below(1_000))
      else => random_step(edit rng)
    }
  }))
}

test "long histories with corrected tags agree with a plain model" {
  set_time_limit(5m)
  var rng = random.new(each(12..16))
  play(List.filled_by(120, _ => match rng.below(100) {
    0..=14 => :correct_tag(rng.below(12), rng.below(1_000))
    15..=29 => :correct_planned_tag(rng.below(12), rng.below(1_000))
    30..=37 => :order(Researcher.all[rng.below(2)], :paired, :passed, rng.below(1_000))
    38..=45 => :plan(:paired, :ample)
    46..=48 => :set_policy(:paired, Policy.all[rng.below(Policy.all.size)])
    49..=51 => :release_held(rng.below(12))
    else => random_step(edit rng)
  }))
}

test "long histories with mistyped run ids agree with a plain model" {
  set_time_limit(5m)
  var rng = random.new(each(16..19))
  play(List.filled_by(120, _ => {
    (pick, overwrite) = (rng.below(12), Overwrite.all[rng.below(3)])
    match rng.below(100) {
      0..=14 => :load(pick, rng.below(1_000), overwrite)
      15..=22 => :resend(pick, overwrite)
      23..=32 => :fail_run(pick, overwrite)
      33..=40 => :order(Researcher.all[rng.below(2)], :paired, :passed, rng.below(1_000))
      else => random_step(edit rng)
    }
  }))
}
