// Plays random histories on the server and on the model, and compares them after every step.
import keys
import random
import server/scenarios
import server/test_db
import ../lab { with_server }
import ./checks
import ./driver { Capacity, Checker, Driver, Overwrite, Pick, Seed, Step }
import ./model { Intake, Policy, Rate, ReadType, Researcher }

with scenarios, Keys, keys.KeyChecks = lab.fake_keys()

// ## Playing a history
// Every history begins with these, so that even a short one has tags to clash and reads to bill.
const opening: List<Step> = [
  :order(:ann, :paired, :passed, 1),
  :set_price(:paired, :reduced),
  :order(:bo, :paired, :passed, 2),
  :order(:ann, :paired, :failed, 3),
  :order(:bo, :single, :passed, 4),
]

// Each good run's reads as the database has them, which owes nothing to the model.
fn good_reads() -> List<List<Text?>> {
  test_db.rows("select run_id, sample_id, reads from placement where run_state = 'good'")
}

fn play(steps: [Step]) {
  with_server(() => {
    var driver = Driver()
    for step in opening { driver.take_step(step) }
    for step in steps {
      earlier = good_reads()
      driver.take_step(step)
      if step is not (:load(_, _, :yes) | :fail_run(_, :yes)) {
        kept = good_reads()
        expect earlier.all(row => kept.has(row))
      }

      checks.expect_all_shown(driver)
    }

    checks.expect_nothing_forgotten(edit driver)
    checks.expect_all_shown(driver)
    driver.pass_all_late()
    checks.expect_all_shown(driver)
    checks.expect_tags_of(driver, driver.model.runs)
  })
}

// ## Short histories
type Steps = List<Step> where it.size <= 20

test "any short history agrees with a plain model" (steps: Steps) {
  set_time_limit(5m)
  play(steps)
}

// ## Long histories
// Each kind of history has a table of how often it draws each step. To add a step, give it a row,
// and take its share from the last one. The seeds are fixed, since a test with a parameter would be
// run 200 times.
const long = 120

// Returns one of `rows`, each as often as its percent says.
fn draw<Row: Copy>(edit rng: random.Rng, rows: [Row], percent: fn(Row) -> Int) -> Row {
  expect rows.sum(percent) == 100
  var left = rng.below(100)
  for row in rows {
    left -= percent(row)
    if left < 0 { return row }
  }

  panic("the percents add up to 100")
}

fn any_pick(edit rng: random.Rng) -> Pick { rng.below(12) }
fn any_seed(edit rng: random.Rng) -> Seed { rng.below(1_000) }
fn one_of<T: Copy>(edit rng: random.Rng, all: [T]) -> T { all[rng.below(all.size)] }

fn mostly_paired(edit rng: random.Rng) -> ReadType {
  if rng.chance(0.75) { :paired } else { :single }
}

// An order that's ready for the busier read type's next run.
fn ready_order(edit rng: random.Rng) -> Step {
  :order(one_of(edit rng, Researcher.all), :paired, :passed, any_seed(edit rng))
}

// ## Everyday work
// Most steps finish a run, and most runs are tight, so that orders are split and topped up many
// times before one of their runs is corrected or failed.
table Everyday | percent: Int {
  order        | 8
  check        | 8
  set_price    | 2
  plan         | 7
  load         | 12
  fail_run     | 9
  cancel       | 4
  stop         | 3
  compare      | 8
  restart      | 1
  sequence     | 38
}

// It always overwrites. Most runs are good, so otherwise nearly every load and failing would be
// refused, and would change nothing. The histories with mistyped run ids try those refusals.
fn everyday_step(edit rng: random.Rng) -> Step {
  (who, read_type) = (one_of(edit rng, Researcher.all), mostly_paired(edit rng))
  capacity = if rng.chance(0.5) { Capacity.tight } else { one_of(edit rng, Capacity.all) }
  (pick, seed) = (any_pick(edit rng), any_seed(edit rng))
  match draw(edit rng, Everyday.all, row => row.percent) {
    :order => :order(who, read_type, one_of(edit rng, Intake.all), seed)
    :check => :check(Checker.all[seed % 2], pick, rng.chance(0.5))
    :set_price => :set_price(read_type, one_of(edit rng, Rate.all))
    :plan => :plan(read_type, capacity)
    :load => :load(pick, seed, :yes)
    :fail_run => :fail_run(pick, :yes)
    :cancel => :cancel(pick % 3)
    :stop => :stop(who, pick)
    :compare => :compare(who, pick, any_pick(edit rng))
    :restart => :restart
    :sequence => :sequence(read_type, capacity, seed)
  }
}

test "long histories agree with a plain model" {
  set_time_limit(5m)
  var rng = random.new(each(0..6))
  play(List.filled_by(long, _ => everyday_step(edit rng)))
}

// ## Policies and releases
table WithPolicies | percent: Int {
  release          | 3
  release_held     | 12
  order            | 10
  ample_run        | 10
  everyday         | 65
}

// The first step and every 15th after it set a policy, and the table is for the rest.
fn step_with_policies(edit rng: random.Rng, at: Int) -> Step {
  if at % 15 == 0 {
    return :set_policy(mostly_paired(edit rng), one_of(edit rng, Policy.all))
  }

  match draw(edit rng, WithPolicies.all, row => row.percent) {
    :release => :release(any_pick(edit rng))
    :release_held => :release_held(any_pick(edit rng))
    :order => ready_order(edit rng)
    :ample_run => :sequence(:paired, :ample, any_seed(edit rng))
    :everyday => everyday_step(edit rng)
  }
}

test "long histories with changing policies and releases agree with a plain model" {
  set_time_limit(5m)
  var rng = random.new(each(6..12))
  play(List.filled_by(long, at => step_with_policies(edit rng, at)))
}

// ## Corrected tags
table WithTags        | percent: Int {
  correct_tag         | 15
  correct_planned_tag | 15
  order               | 8
  ample_plan          | 8
  set_policy          | 3
  release_held        | 3
  everyday            | 48
}

fn step_with_tags(edit rng: random.Rng) -> Step {
  match draw(edit rng, WithTags.all, row => row.percent) {
    :correct_tag => :correct_tag(any_pick(edit rng), any_seed(edit rng))
    :correct_planned_tag => :correct_planned_tag(any_pick(edit rng), any_seed(edit rng))
    :order => ready_order(edit rng)
    :ample_plan => :plan(:paired, :ample)
    :set_policy => :set_policy(:paired, one_of(edit rng, Policy.all))
    :release_held => :release_held(any_pick(edit rng))
    :everyday => everyday_step(edit rng)
  }
}

test "long histories with corrected tags agree with a plain model" {
  set_time_limit(5m)
  var rng = random.new(each(12..16))
  play(List.filled_by(long, _ => step_with_tags(edit rng)))
}

// ## Mistyped run ids
// Results and failings go to any recent run, and only one in three of them says to overwrite.
table WithMistypedIds | percent: Int {
  load                | 15
  resend              | 8
  fail_run            | 10
  order               | 8
  everyday            | 59
}

fn step_with_mistyped_ids(edit rng: random.Rng) -> Step {
  (pick, overwrite) = (any_pick(edit rng), one_of(edit rng, Overwrite.all))
  match draw(edit rng, WithMistypedIds.all, row => row.percent) {
    :load => :load(pick, any_seed(edit rng), overwrite)
    :resend => :resend(pick, overwrite)
    :fail_run => :fail_run(pick, overwrite)
    :order => ready_order(edit rng)
    :everyday => everyday_step(edit rng)
  }
}

test "long histories with mistyped run ids agree with a plain model" {
  set_time_limit(5m)
  var rng = random.new(each(16..19))
  play(List.filled_by(long, _ => step_with_mistyped_ids(edit rng)))
}
