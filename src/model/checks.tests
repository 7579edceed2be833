// Compares what the server shows each person with what the model says.
import json { Json }
import ./driver { Driver, list_at }
import ./model {
  Intake, Kind, Line, Model, NextRun, Place, ReadType, Researcher, Run, Sample, can_tell_apart,
}

data Shown is Json {
  id: Int,
  tag: Text,
  intake: Intake,
  status: Text,
  usable_reads: Int,
  missing_reads: Int,
  next_run: NextRun?,
}

data ShownComparison is Json { is_ready: Bool, held_up_by: List<Shown> }

fn shown_as(model: Model, sample: Sample) -> Shown {
  Shown {
    id: sample.id,
    tag: sample.tag,
    intake: sample.intake,
    status: model.status(sample),
    usable_reads: model.usable(sample),
    missing_reads: max(sample.ordered - model.usable(sample), 0),
    next_run: model.next_run(sample),
  }
}

fn expect_shown_to(driver: Driver, who: Researcher) {
  model = driver.model
  client = driver.researchers[Int(who)]
  own = model.samples.filter(sample => sample.order.owner == who)
  expect list_at<Shown>(client.get("/samples?limit=100"), "items")
    == own.map(sample => shown_as(model, sample))

  for order in model.orders.filter(each => each.owner == who) {
    lines = own.filter(sample => sample.order == order).flat_map(sample => model.bill_lines(sample))
    bill = client.get("/orders/{order.id}/bill")
    expect list_at<Line>(bill, "lines") == lines
    expect bill.int_at("total_cents") == lines.sum(line => line.cents)
  }

  comparisons = model.comparisons.filter(each => each.owner == who).map(comparison => {
    short = own.filter(sample => comparison.sample_ids.has(sample.id) and model.is_short(sample))
    ShownComparison {
      is_ready: short.is_empty(),
      held_up_by: short.map(sample => shown_as(model, sample)),
    }
  })

  expect list_at<ShownComparison>(client.get("/comparisons?limit=20"), "items")
    == comparisons.first_items(20)
}

pub fn expect_all_shown(driver: Driver) {
  model = driver.model
  for who in Researcher.all { expect_shown_to(driver, who) }
  expect_tags_of(driver, model.runs.filter(run => run.state == :planned))
  for read_type in ReadType.all {
    shown = driver.tess.get("/read-types/{driver.read_type_ids[Int(read_type)]}/queue")
    expect list_at<Int>(shown, "on_hold") == model.held(read_type)
    for kind in Kind.all {
      queue = model.queue(read_type, kind)
      expect shown.int_at("{kind.name}.samples") == queue.size
      expect shown.int_at("{kind.name}.reads") == queue.sum(((_, reads)) => reads)
    }
  }
}

pub fn expect_tags_of(driver: Driver, runs: [Run]) {
  for run in runs {
    shown = list_at<Place>(driver.tess.get("/runs/{run.id}"), "samples").map(place => place.tag)
    expect shown == run.places.map(place => place.tag)
    for at, tag in shown { expect shown[..at].all(other => can_tell_apart(other, tag)) }
  }
}

// Whatever has happened, runs that give what was planned leave no sample short, unless it's stopped
// or unchecked. Staff only have to release those that the queue lists as on hold.
pub fn expect_nothing_forgotten(edit driver: Driver) {
  for at in 0..driver.model.runs.size {
    if driver.model.runs[at].state == :planned {
      driver.load(at, :unsaid, place => place.planned_reads)
    }
  }

  for read_type in ReadType.all {
    loop {
      queue = driver.tess.get("/read-types/{driver.read_type_ids[Int(read_type)]}/queue")
      for id in list_at<Int>(queue, "on_hold") { driver.release(id) }
      if not driver.plan(read_type, :ample) { break }
      driver.load(driver.model.runs.size - 1, :unsaid, place => place.planned_reads)
    }
  }

  for order in driver.model.orders {
    shown = driver.tess.get("/orders/{order.id}")
    ordered = driver.model.samples.filter(sample => sample.order == order)
    for at, sample in ordered {
      usable = shown.int_at("samples.{at}.usable_reads")
      is_filled = 100 * usable >= (100 - order.tolerance) * sample.ordered
      expect is_filled or sample.is_stopped or sample.intake == :pending
    }

    expect shown.int_at("tolerance_percent") == order.tolerance
    expect shown.json_at("is_complete")
      == "{not ordered.any(sample => driver.model.is_short(sample))}"
  }
}
