// Today's tables, and the rules that the database keeps whichever route writes to them. Each is a
// step that has run, so it can't be edited. migrations.stet puts the steps in order, and has those
// that no longer say anything about today.
//
// If a request breaks a rule that has a `message`, it gets that in a 409. Two other rules refuse
// requests by design, a_late_pass_needs_an_admin and a_good_run_keeps_its_reads, and permits.stet
// has their settings and their 409s. The rest are there to catch a bug.
import server/db
import server/db_rules
import server/idempotency_sql

part migrations

// ## Accounts
const create_account = db.step(
  "create_account",
  """
    create table account (
      id bigserial primary key,
      name text not null,
      role text not null check (role in ('researcher', 'technician', 'admin')),
      token_hash bytea unique);
    insert into account (name, role) values ('admin', 'admin')
    """,
)

// The first admin signs in by a setting, which a stored token couldn't end and would outlast.
const first_admin_has_no_stored_token = db_rules.always(
  "first_admin_has_no_stored_token",
  "account",
  "account.id <> 1 or account.token_hash is null",
  message: "That account's token is ADMIN_TOKEN. To replace it, change that setting and restart.",
)

// ## Read types
const create_read_type = db.step(
  "create_read_type",
  """
    create table read_type (
      id bigserial primary key,
      name text not null unique,
      cents_per_million bigint not null check (cents_per_million >= 0))
    """,
)

const add_top_up_policy = db.step(
  "add_top_up_policy",
  """
    alter table read_type
      add tolerance_percent bigint not null default 0 check (tolerance_percent between 0 and 20),
      add margin_percent bigint not null default 0 check (margin_percent between 0 and 200),
      add min_top_up_reads bigint not null default 1 check (min_top_up_reads > 0),
      add max_top_ups bigint check (max_top_ups between 0 and 100)
    """,
)

// ## Orders and their samples
const create_orders = db.step(
  "create_orders",
  """
    create table orders (
      id bigserial primary key,
      researcher_id bigint not null references account,
      name text not null,
      read_type_id bigint not null references read_type,
      cents_per_million bigint not null check (cents_per_million >= 0),
      placed_at timestamptz not null default now());
    create index orders_by_researcher on orders (researcher_id, id);

    create table sample (
      id bigserial primary key,
      order_id bigint not null references orders,
      name text not null,
      tag text not null check (tag ~ '^[ACGT]+([+][ACGT]+)?$'),
      reads_ordered bigint not null check (reads_ordered > 0),
      intake text not null default 'pending' check (intake in ('pending', 'passed', 'failed')),
      is_stopped boolean not null default false);
    create index sample_by_order on sample (order_id, id)
    """,
)

const add_order_tolerance = db.step(
  "add_order_tolerance",
  """
    alter table orders
      add tolerance_percent bigint not null default 0 check (tolerance_percent between 0 and 20)
    """,
)

const add_sample_release =
  db.step("add_sample_release", "alter table sample add top_ups_at_release bigint")

// runs.load_candidates finds its samples by this. Only staff can add one to it, by an intake check.
const index_checked_samples = db.step(
  "index_checked_samples",
  """
    create index concurrently if not exists checked_sample_by_order on sample (order_id)
    where intake <> 'pending'
    """,
)

const order_quota = db_rules.on_insert(
  "order_quota",
  "orders",
  "(select count(*) from orders where researcher_id = new.researcher_id) <= 10000",
  message: "An account can place at most 10,000 orders.",
)

const an_order_is_final = db_rules.on_update("an_order_is_final", "orders", "false")

const a_sample_keeps_its_order_and_stop = db_rules.on_update(
  "a_sample_keeps_its_order_and_stop",
  "sample",
  """
    (new.order_id, new.reads_ordered) = (old.order_id, old.reads_ordered)
    and (new.is_stopped or not old.is_stopped)
    """,
)

// ## Runs, and their samples' places in them
// A placement has copies of its run's state and its sample's tag, so that unique keys can keep the
// rules about them. A foreign key keeps the state true. The two keys here on a sample's id and tag
// have since been dropped, and the triggers under "Tags" keep the tag true.
const create_run = db.step(
  "create_run",
  """
    create table run (
      id bigserial primary key,
      read_type_id bigint not null references read_type,
      capacity bigint not null check (capacity > 0),
      state text not null default 'planned' check (state in ('planned', 'good', 'failed')),
      planned_at timestamptz not null default now(),
      unique (id, state));

    alter table sample add unique (id, tag);

    create table placement (
      run_id bigint not null,
      run_state text not null default 'planned',
      sample_id bigint not null references sample,
      tag text not null,
      kind text not null check (kind in ('initial', 'top_up')),
      planned_reads bigint not null check (planned_reads > 0),
      reads bigint not null default 0 check (reads >= 0),
      primary key (sample_id, run_id),
      foreign key (run_id, run_state) references run (id, state)
        on update cascade on delete cascade,
      foreign key (sample_id, tag) references sample (id, tag),
      constraint tag_once_in_a_run unique (run_id, tag));
    create unique index one_planned_run on placement (sample_id) where run_state = 'planned'
    """,
)

const only_a_plan_is_canceled = db_rules.on_delete(
  "only_a_plan_is_canceled",
  "run",
  "old.state = 'planned'",
  message: "Only a run that's still planned can be canceled.",
)

const a_failed_run_stays_failed = db_rules.on_update(
  "a_failed_run_stays_failed",
  "run",
  "old.state <> 'failed' or new.state = 'failed'",
  message: "That run has failed, so it can't take results.",
)

// Otherwise a finished run could be canceled, and its samples' intake checks then changed.
const a_run_is_planned_once = db_rules.on_update(
  "a_run_is_planned_once",
  "run",
  "old.state = 'planned' or new.state <> 'planned'",
)

// These two keep a shortfall from becoming initial reads, which the customer would pay for. They're
// triggers on whole statements, since db_rules checks each row, which slows a full run by half.
const guard_initial_reads = db.step(
  "guard_initial_reads",
  """
    create function check_initial_reads() returns trigger language plpgsql as $$ begin
      if exists (
        select 1 from added join sample on sample.id = added.sample_id
        where sample.reads_ordered < (
          select sum(planned_reads) from placement
          where sample_id = sample.id and kind = 'initial' and run_state <> 'failed'))
      then raise check_violation using constraint = tg_name;
      end if;
      return null;
    end $$;
    create trigger initial_reads_fit_the_order after insert on placement
      referencing new table as added execute function check_initial_reads();

    create function refuse_write() returns trigger language plpgsql as $$ begin
      raise check_violation using constraint = tg_name;
    end $$;
    create trigger a_placement_keeps_its_terms
      before update of sample_id, kind, planned_reads on placement
      execute function refuse_write()
    """,
)

// ## Intake checks, once a sample is in a run
// Failing a sample late would charge for its top-ups, so nobody may.
const intake_only_passes_once_placed = db_rules.on_update(
  "intake_only_passes_once_placed",
  "sample",
  """
    new.intake = old.intake or (old.intake = 'failed' and new.intake = 'passed')
    or not exists (select 1 from placement where sample_id = new.id)
    """,
  message: "A sample's intake check can't change once the sample is in a run.",
)

// Passing it late waives them, so that takes the setting lab.is_admin, which an older build never
// makes. This is a trigger, since db_rules can't read a setting.
const guard_late_passes = db.step(
  "guard_late_passes",
  """
    create function check_late_pass() returns trigger language plpgsql as $$ begin
      if current_setting('lab.is_admin', true) is distinct from 'true'
        and exists (select 1 from placement where sample_id = new.id)
      then raise check_violation using constraint = tg_name;
      end if;
      return null;
    end $$;
    create trigger a_late_pass_needs_an_admin after update of intake on sample for each row
      when (old.intake = 'failed' and new.intake = 'passed') execute function check_late_pass()
    """,
)

// ## Tags
// A placement starts with its sample's tag, follows it while the run is planned, and then keeps it
// for good. These are triggers, since a foreign key can't stop following.
const carry_tags_to_plans = db.step(
  "carry_tags_to_plans",
  """
    create function carry_tag() returns trigger language plpgsql as $$ begin
      update placement set tag = new.tag where sample_id = new.id and run_state = 'planned';
      return null;
    end $$;
    create trigger a_plan_follows_a_tag after update of tag on sample for each row
      execute function carry_tag()
    """,
)

const guard_placed_tags = db.step(
  "guard_placed_tags",
  """
    create function check_added_tags() returns trigger language plpgsql as $$ begin
      if exists (
        select 1 from added where tag <> (select tag from sample where id = added.sample_id))
      then raise check_violation using constraint = tg_name;
      end if;
      return null;
    end $$;
    create trigger a_placement_has_its_samples_tag after insert on placement
      referencing new table as added execute function check_added_tags();

    create function check_changed_tag() returns trigger language plpgsql as $$ begin
      if old.run_state <> 'planned'
        or new.tag <> (select tag from sample where id = new.sample_id)
      then raise check_violation using constraint = tg_name;
      end if;
      return null;
    end $$;
    create trigger only_a_plan_follows_a_tag after update of tag on placement for each row
      execute function check_changed_tag()
    """,
)

// ## A good run's reads
// A transaction can only change or fail the good run that its lab.open_run names. That's the one
// that it has just made good, or the one that its request said to overwrite. A failed run is opened
// too, so that it's a_failed_run_stays_failed that refuses its results, at the commit.
const guard_good_runs = db.step(
  "guard_good_runs",
  """
    create function open_run() returns trigger language plpgsql as $$ begin
      perform set_config('lab.open_run', new.id::text, true);
      return null;
    end $$;
    create trigger a_run_opens_for_its_results after update of state on run for each row
      when (old.state <> 'good' and new.state = 'good') execute function open_run();

    create trigger a_good_run_keeps_its_reads before update of state on run for each row
      when (old.state = 'good' and new.state = 'failed'
        and current_setting('lab.open_run', true) is distinct from old.id::text)
      execute function refuse_write()
    """,
)

const guard_good_reads = db.step(
  "guard_good_reads",
  """
    create trigger a_good_run_keeps_its_reads before update of reads on placement for each row
      when (old.run_state = 'good' and new.reads <> old.reads
        and current_setting('lab.open_run', true) is distinct from old.run_id::text)
      execute function refuse_write()
    """,
)

// ## Comparisons
const create_comparison = db.step(
  "create_comparison",
  """
    create table comparison (
      id bigserial primary key,
      researcher_id bigint not null references account,
      name text not null,
      sample_ids bigint[] not null);
    create index comparison_by_researcher on comparison (researcher_id, id)
    """,
)

const comparison_quota = db_rules.on_insert(
  "comparison_quota",
  "comparison",
  "(select count(*) from comparison where researcher_id = new.researcher_id) <= 10000",
  message: "An account can keep at most 10,000 comparisons.",
)
