// The order in which the database's steps ran. Those that still apply are in database.stet, and
// those written out here are history: rules that were later dropped, and one-off changes.
part of database

pub type Migrations {}

// At startup the server runs any of these that it hasn't run before. To change a table, write a
// step in database.stet and add it at the end here. Never edit or reorder one that has run. If a
// new step drops a rule, move that rule's step into this file.
pub Migrations is db.Schema {
  steps = schema_with_tag_corrections + [guard_good_runs, guard_good_reads, index_checked_samples]
}

// ## Earlier schemas
// Each adds to the one before it. They have names so that a test can upgrade from them.
pub const first_schema: List<db.Step> = [
  db.app_id("cc8662c9576f9987"),
  idempotency_sql.create_table,
  create_account,
  create_read_type,
  create_orders,
  order_quota,
  create_run,
  db_rules.on_update(
    "intake_is_fixed_once_placed",
    "sample",
    "new.intake = old.intake or not exists (select 1 from placement where sample_id = new.id)",
    message: "A sample's intake check can't change once the sample is in a run.",
  ),
  only_a_plan_is_canceled,
  a_failed_run_stays_failed,
  create_comparison,
  comparison_quota,
  guard_initial_reads,
  a_run_is_planned_once,
  an_order_is_final,
  db_rules.on_update(
    "a_sample_keeps_its_terms",
    "sample",
    """
      (new.order_id, new.tag, new.reads_ordered) = (old.order_id, old.tag, old.reads_ordered)
      and (new.is_stopped or not old.is_stopped)
      """,
  ),
  db.step("clear_first_admins_token", "update account set token_hash = null where id = 1"),
  first_admin_has_no_stored_token,
]

pub const schema_with_late_passes = first_schema + [
  intake_only_passes_once_placed,
  guard_late_passes,
  db_rules.drop("intake_is_fixed_once_placed"),
]

pub const schema_with_policies =
  schema_with_late_passes + [add_top_up_policy, add_order_tolerance, add_sample_release]

pub const schema_with_tag_corrections = schema_with_policies + [
  carry_tags_to_plans,
  guard_placed_tags,
  db.step(
    "drop_tag_foreign_key",
    "alter table placement drop constraint placement_sample_id_tag_fkey",
  ),
  // Only that foreign key needed this. It would make a correction lock the sample against the
  // checks of its other one, and so deadlock with results that are being loaded.
  db.step("drop_sample_tag_key", "alter table sample drop constraint sample_id_tag_key"),
  a_sample_keeps_its_order_and_stop,
  db_rules.drop("a_sample_keeps_its_terms"),
]
