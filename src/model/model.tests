// A plain model of the lab, which shares no code with the server. It only says what the answers
// should be. driver.tests takes each step on both, checks.tests compares what they show, and
// histories.tests chooses the steps.
import json { Json }

// ## What it keeps
// Only the full price comes to whole cents.
pub table Rate | cents_per_million: Int {
  full         | 1_000_000
  reduced      | 350_000
  free         | 0
}

// The widest policy's minimum is more than a tight run holds.
pub table Policy | tolerance: Int | margin: Int | minimum: Int | limit: Int? {
  exact          | 0              | 0           | 1            | none
  generous       | 5              | 50          | 2            | none
  usual          | 10             | 25          | 4            | 2
  strict         | 0              | 0           | 1            | 0
  widest         | 20             | 200         | 9            | 1
}

pub type Researcher = ann | bo
pub type ReadType = paired | single
pub type Intake = pending | passed | failed
pub Intake is Json

pub data Order { id: Int, owner: Researcher, read_type: ReadType, rate: Rate, tolerance: Int }

pub data Sample {
  id: Int,
  order: Order,
  tag: Text,
  ordered: Int,
  intake: Intake = :pending,
  is_stopped: Bool = false,
  released_until: Int = 0,  // It isn't held until it has this many good top-ups.
}

pub type Kind = top_up | initial
pub Kind is Json

pub type State = planned | good | failed
pub State is Json

pub data Place is Json { sample_id: Int, tag: Text, kind: Kind, planned_reads: Int, reads: Int = 0 }
pub data Run { id: Int, state: State, places: List<Place> }
pub data Comparison { owner: Researcher, sample_ids: List<Int> }

pub data Model {
  rates: List<Rate> = [:full, :full],
  policies: List<Policy> = [:exact, :exact],
  orders: List<Order> = [],
  samples: List<Sample> = [],
  runs: List<Run> = [],
  comparisons: List<Comparison> = [],
}

// ## Tags
// Lines each index up in eight columns, with a dot where it has no base.
fn in_columns(tag: Str) -> Text {
  tag.split('+').map(index => index.pad_end(8, '.')).join("").pad_end(16, '.')
}

pub fn can_tell_apart(a: Str, b: Str) -> Bool {
  (left, right) = (in_columns(a), in_columns(b))
  for at, base in left.bytes {
    if base != '.' and right[at] != '.' and base != right[at] { return true }
  }

  false
}

// ## A sample's progress
pub fn Model.places(self, sample: Sample, state: State) -> List<Place> {
  @runs
    .filter(run => run.state == state)
    .flat_map(run => run.places.filter(place => place.sample_id == sample.id))
}

pub fn Model.usable(self, sample: Sample) -> Int {
  @places(sample, :good).sum(place => place.reads)
}

pub fn Model.is_short(self, sample: Sample) -> Bool {
  @usable(sample) < (sample.ordered * (100 - sample.order.tolerance)).ceil_div(100)
}

pub fn Model.top_ups(self, sample: Sample) -> Int {
  @places(sample, :good).count(place => place.kind == :top_up)
}

fn Model.policy(self, sample: Sample) -> Policy { @policies[Int(sample.order.read_type)] }

pub fn Model.status(self, sample: Sample) -> Str {
  if not @is_short(sample) { return "complete" }
  if not @places(sample, :planned).is_empty() { return "planned" }
  if sample.is_stopped { return "stopped" }
  if sample.intake == :pending { return "awaiting_intake" }
  limit = @policy(sample).limit else return "waiting"
  is_held = @next_kind(sample) == :top_up and @top_ups(sample) >= max(limit, sample.released_until)
  if is_held { "on_hold" } else { "waiting" }
}

fn payer(sample: Sample, kind: Kind) -> Str {
  if kind == :top_up and sample.intake == :passed { "lab" } else { "customer" }
}

pub data NextRun is Json { kind: Kind, reads: Int, payer: Text }

// Goes through the reads one at a time. Each that an initial run didn't give leaves a gap, and each
// of a top-up's fills a gap if there's one by then.
fn Model.gaps(self, sample: Sample) -> Int {
  var gaps = 0
  for place in @places(sample, :good) {
    for number in 0..max(place.planned_reads, place.reads) {
      has_arrived = number < place.reads
      if place.kind == :initial and not has_arrived { gaps += 1 }
      if place.kind == :top_up and has_arrived and gaps > 0 { gaps -= 1 }
    }
  }

  gaps
}

fn Model.next_kind(self, sample: Sample) -> Kind {
  if @gaps(sample) < sample.ordered - @usable(sample) { :initial } else { :top_up }
}

// Adds a read at a time, until there's enough of a margin and the minimum is met.
fn Policy.top_up(self, missing: Int) -> Int {
  var reads = missing
  while 100 * (reads - missing) < @margin * missing or reads < @minimum { reads += 1 }
  reads
}

pub fn Model.next_run(self, sample: Sample) -> NextRun? {
  if @status(sample) != "waiting" { return none }
  (missing, kind) = (sample.ordered - @usable(sample), @next_kind(sample))
  reads = if kind == :initial { missing - @gaps(sample) } else { @policy(sample).top_up(missing) }
  NextRun { kind, reads, payer: payer(sample, kind) }
}

// ## The queue and the next plan
pub fn Model.queue(self, read_type: ReadType, kind: Kind) -> List<(Sample, Int)> {
  @samples.filter_map(sample => {
    next = try @next_run(sample)
    if sample.order.read_type != read_type or next.kind != kind { return none }
    (sample, next.reads)
  })
}

pub fn Model.held(self, read_type: ReadType) -> List<Int> {
  @samples
    .filter(sample => sample.order.read_type == read_type and @status(sample) == "on_hold")
    .map(sample => sample.id)
}

pub fn Model.next_plan(self, read_type: ReadType, capacity: Int) -> List<Place> {
  var places = List<Place>(), tags = List<Text>()
  for kind in [Kind.top_up, :initial] {
    for (sample, reads) in @queue(read_type, kind) {
      planned_reads = min(reads, capacity - places.sum(place => place.planned_reads))
      if planned_reads == 0 or not tags.all(tag => can_tell_apart(tag, sample.tag)) { continue }
      if kind == :top_up and planned_reads < @policies[Int(read_type)].minimum { return places }
      places.push(Place { sample_id: sample.id, tag: sample.tag, kind, planned_reads })
      tags.push(sample.tag)
    }
  }

  places
}

// ## Bills
pub data Line is Json {
  sample_id: Int,
  run_id: Int,
  run_state: State,
  kind: Kind,
  payer: Text,
  counted_reads: Int = 0,
  surplus_reads: Int = 0,
  cents: Int = 0,
}

// Goes through the reads one at a time, in the order that they came.
pub fn Model.bill_lines(self, sample: Sample) -> List<Line> {
  var lines = List<Line>(), arrived = 0
  for run in @runs {
    Place { kind, reads, .. } =
      run.places.first_where(place => place.sample_id == sample.id) else continue
    who = if run.state == :failed { "lab" } else { payer(sample, kind) }
    var line = Line { sample_id: sample.id, run_id: run.id, run_state: run.state, kind, payer: who }
    for _ in 0..if run.state == :good { reads } else { 0 } {
      arrived += 1
      if arrived <= sample.ordered { line.counted_reads += 1 } else { line.surplus_reads += 1 }
    }

    if who == "customer" {
      line.cents = line.counted_reads * sample.order.rate.cents_per_million / 1_000_000
    }

    lines.push(line)
  }

  lines
}
