// Plays random histories on the server and on the model, and compares them after every step.
import keys
import random
import server/scenarios
import server/test_db
import ../lab { with_server }
import ./checks
import ./driver { Capacity, Checker, Driver, Overwrite, Step }
import ./model { Intake, Policy, Rate, ReadType, Researcher }

with scenarios, Keys, keys.KeyChecks = lab.fake_keys()

// Every history begins with these, so that even a short one has tags to clash and reads to bill.
const opening: List<Step> = [
  :order(:ann, :paired, :passed, 1),
  :set_price(:paired, :reduced),
  :order(:bo, :paired, :passed, 2),
  :order(:ann, :paired, :failed, 3),
  :order(:bo, :single, :passed, 4),
]

// Each good run's reads as the database has them, which owes nothing to the model.
fn good_reads() -> List<List<Text?>> {
  test_db.rows("select run_id, sample_id, reads from placement where run_state = 'good'")
}

fn play(steps: [Step]) {
  with_server(() => {
    var driver = Driver()
    for step in opening { driver.take_step(step) }
    for step in steps {
      earlier = good_reads()
      driver.take_step(step)
      if step is not (:load(_, _, :yes) | :fail_run(_, :yes)) {
        kept = good_reads()
        expect earlier.all(row => kept.has(row))
      }

      checks.expect_all_shown(driver)
    }

    checks.expect_nothing_forgotten(edit driver)
    checks.expect_all_shown(driver)
    driver.pass_all_late()
    checks.expect_all_shown(driver)
    checks.expect_tags_of(driver, driver.model.runs)
  })
}

type Steps = List<Step> where it.size <= 20

test "any short history agrees with a plain model" (steps: Steps) {
  set_time_limit(5m)
  play(steps)
}

// Most steps finish a run, and most runs are tight, so that orders are split and topped up many
// times before one of their runs is corrected or failed.
fn random_step(edit rng: random.Rng) -> Step {
  who = Researcher.all[rng.below(2)]
  read_type = if rng.chance(0.75) { ReadType.paired } else { :single }
  capacity = if rng.chance(0.5) { Capacity.tight } else { Capacity.all[rng.below(3)] }
  (pick, seed) = (rng.below(12), rng.below(1_000))
  match rng.below(100) {
    0..=7 => :order(who, read_type, Intake.all[rng.below(3)], seed)
    8..=15 => :check(Checker.all[seed % 2], pick, rng.chance(0.5))
    16..=17 => :set_price(read_type, Rate.all[rng.below(3)])
    18..=24 => :plan(read_type, capacity)
    25..=36 => :load(pick, seed, :yes)
    37..=45 => :fail_run(pick, :yes)
    46..=49 => :cancel(pick % 3)
    50..=52 => :stop(who, pick)
    53..=60 => :compare(who, pick, rng.below(12))
    61 => :restart
    else => :sequence(read_type, capacity, seed)
  }
}

// The seeds are fixed, since a test with a parameter would be run 200 times.
test "long histories agree with a plain model" {
  set_time_limit(5m)
  var rng = random.new(each(0..6))
  play(List.filled_by(120, _ => random_step(edit rng)))
}

test "long histories with changing policies and releases agree with a plain model" {
  set_time_limit(5m)
  var rng = random.new(each(6..12))
  play(List.filled_by(120, at => {
    if at % 15 == 0 {
      read_type = if rng.chance(0.75) { ReadType.paired } else { :single }
      return :set_policy(read_type, Policy.all[rng.below(Policy.all.size)])
    }

    match rng.below(100) {
      0..=2 => :release(rng.below(12))
      3..=14 => :release_held(rng.below(12))
      15..=24 => :order(Researcher.all[rng.below(2)], :paired, :passed, rng.below(1_000))
      25..=34 => :sequence(:paired, :ample, rng.below(1_000))
      else => random_step(edit rng)
    }
  }))
}

test "long histories with corrected tags agree with a plain model" {
  set_time_limit(5m)
  var rng = random.new(each(12..16))
  play(List.filled_by(120, _ => match rng.below(100) {
    0..=14 => :correct_tag(rng.below(12), rng.below(1_000))
    15..=29 => :correct_planned_tag(rng.below(12), rng.below(1_000))
    30..=37 => :order(Researcher.all[rng.below(2)], :paired, :passed, rng.below(1_000))
    38..=45 => :plan(:paired, :ample)
    46..=48 => :set_policy(:paired, Policy.all[rng.below(Policy.all.size)])
    49..=51 => :release_held(rng.below(12))
    else => random_step(edit rng)
  }))
}

test "long histories with mistyped run ids agree with a plain model" {
  set_time_limit(5m)
  var rng = random.new(each(16..19))
  play(List.filled_by(120, _ => {
    (pick, overwrite) = (rng.below(12), Overwrite.all[rng.below(3)])
    match rng.below(100) {
      0..=14 => :load(pick, rng.below(1_000), overwrite)
      15..=22 => :resend(pick, overwrite)
      23..=32 => :fail_run(pick, overwrite)
      33..=40 => :order(Researcher.all[rng.below(2)], :paired, :passed, rng.below(1_000))
      else => random_step(edit rng)
    }
  }))
}
