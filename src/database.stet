// The tables.
import server/db
import server/db_rules
import server/idempotency_sql

pub type Migrations {}

// At startup the server runs any of these that it hasn't run before. To change a table, add a step
// at the end, and never edit one that has run.
pub Migrations is db.Schema {
  steps = [
    // Another app has another id, so neither starts on the other's database. Only change it if you
    // copy this project to begin a new app.
    db.app_id("9885f75030313767"),
    idempotency_sql.create_table,
    db.step(
      "create_account",
      """
        create table account (
          id bigserial primary key,
          name text not null,
          role text not null,
          token_hash bytea unique);
        insert into account (name, role) values ('admin', 'staff')
        """,
    ),
    db.step(
      "create_farm",
      """
        create table farm (
          id bigserial primary key,
          supplier_number text not null unique,
          name text not null,
          joined_on date not null)
        """,
    ),
    // The first policy has the EU's limits for raw cow's milk, from the earliest date that's
    // accepted.
    db.step(
      "create_policy",
      """
        create table policy (
          first_day date primary key,
          mean text not null,
          cell_limit bigint not null,
          cell_window_days bigint not null,
          bacteria_limit bigint not null,
          bacteria_window_days bigint not null,
          warning_days bigint not null,
          recovery_samples bigint not null,
          max_gap_days bigint not null);
        insert into policy values ('2000-01-01', 'geometric', 400000, 90, 100000, 60, 30, 3, 31)
        """,
    ),
    db_rules.on_delete(
      "every_day_has_a_policy",
      "policy",
      "old.first_day > '2000-01-01'",
      message: "The first policy can be changed, but not removed.",
    ),
    db.step(
      "create_dry_period",
      """
        create table dry_period (
          farm_id bigint not null references farm,
          first_day date not null,
          last_day date check (last_day >= first_day),
          primary key (farm_id, first_day))
        """,
    ),
    // Rows are only ever added. A correction is another row, with a higher revision.
    db.step(
      "create_lab_result",
      """
        create table lab_result (
          id bigserial primary key,
          reference text not null,
          revision bigint not null,
          farm_id bigint not null references farm,
          sampled_on date not null,
          cells bigint not null,
          bacteria bigint not null,
          is_withdrawn boolean not null,
          entered_by bigint not null references account,
          received_at timestamptz not null default now(),
          unique (reference, revision));
        create index lab_result_by_farm on lab_result (farm_id, sampled_on, id)
        """,
    ),
    db_rules.always(
      "sampled_after_joining",
      "lab_result",
      "sampled_on >= (select joined_on from farm where id = lab_result.farm_id)",
      message: "A farm can't have a sample from before it joined.",
    ),
    // A farm is never deleted, so an id in `farm_ids` only has to be checked when it's written.
    db.step(
      "create_tanker_route",
      """
        create table tanker_route (
          id bigserial primary key,
          name text not null unique,
          weekdays bigint[] not null,
          farm_ids bigint[] not null)
        """,
    ),
    db.step(
      "create_pickup",
      """
        create table pickup (
          id bigserial primary key,
          farm_id bigint not null references farm,
          collected_at timestamptz not null,
          day date not null,
          liters bigint not null check (liters > 0),
          driver_id bigint not null references account,
          standing_at_the_time text not null,
          canceled_at timestamptz);
        create unique index recorded_once on pickup (farm_id, collected_at)
          where canceled_at is null;
        create index pickup_by_farm on pickup (farm_id, day, id)
        """,
    ),
    db_rules.always(
      "collected_after_joining",
      "pickup",
      "canceled_at is not null or day >= (select joined_on from farm where id = pickup.farm_id)",
      message: "A farm can't have a pickup from before it joined.",
    ),
    // The first admin only signs in with ADMIN_TOKEN.
    db.step("mend_first_admin", "update account set role = 'admin', token_hash = null where id = 1")
      .ignorable(),
    // A revision that has been corrected or withdrawn says nothing about when a farm joined.
    db_rules.always(
      "counted_after_joining",
      "lab_result",
      """
        sampled_on >= (select joined_on from farm where id = lab_result.farm_id)
          or is_withdrawn
          or exists (select 1 from lab_result later
            where later.reference = lab_result.reference and later.revision > lab_result.revision)
        """,
      message: "A farm can't have a sample from before it joined.",
    ).ignorable(),
    db_rules.drop("sampled_after_joining").ignorable(),
    // It's only for new rows, since a stored pickup may repeat one that was canceled wrongly.
    db_rules.on_insert(
      "canceled_stays_canceled",
      "pickup",
      """
        not exists (select 1 from pickup earlier
          where earlier.farm_id = new.farm_id and earlier.day = new.day
            and earlier.collected_at = new.collected_at and earlier.liters = new.liters
            and earlier.driver_id = new.driver_id
            and earlier.id < new.id and earlier.canceled_at is not null)
        """,
      message: "That pickup was canceled.",
    ).ignorable(),
    // It's null if the laboratory didn't say, and `received_at` then stands in for it.
    db.step("add_reported_at", "alter table lab_result add column reported_at timestamptz"),
    // This is kept as lab_result is, but has its own references.
    db.step(
      "create_residue_test",
      """
        create table residue_test (
          id bigserial primary key,
          reference text not null,
          revision bigint not null,
          farm_id bigint not null references farm,
          sampled_on date not null,
          is_positive boolean not null,
          is_withdrawn boolean not null,
          entered_by bigint not null references account,
          received_at timestamptz not null default now(),
          reported_at timestamptz,
          unique (reference, revision));
        create index residue_test_by_farm on residue_test (farm_id, sampled_on, id)
        """,
    ),
    db_rules.always(
      "tested_after_joining",
      "residue_test",
      """
        sampled_on >= (select joined_on from farm where id = residue_test.farm_id)
          or is_withdrawn
          or exists (select 1 from residue_test later
            where later.reference = residue_test.reference
              and later.revision > residue_test.revision)
        """,
      message: "A farm can't have a sample from before it joined.",
    ),
    db.step(
      "add_held_at_the_time",
      "alter table pickup add column held_at_the_time boolean not null default false",
    ),
    db.step("add_load", "alter table pickup add column load text"),
    db.step(
      "index_pickup_by_load",
      "create index concurrently if not exists pickup_by_load on pickup (load) where load is not null",
    ),
    db.step(
      "index_pickup_by_driver",
      """
        create index concurrently if not exists pickup_by_driver on pickup (driver_id, day)
          where load is null
        """,
    ),
    // What a pickup had before each correction, which is how its tanker's retry is recognized.
    db.step(
      "create_former_value",
      """
        create table former_value (
          id bigserial primary key,
          pickup_id bigint not null references pickup,
          farm_id bigint not null,
          collected_at timestamptz not null,
          liters bigint not null,
          load text);
        create index former_value_by_pickup on former_value (pickup_id, liters)
        """,
    ).ignorable(),
    // Each table is tied to `new` by farm and time, or pickups from other farms would take turns.
    db_rules.on_insert(
      "corrected_stays_canceled",
      "pickup",
      """
        not exists (select 1 from pickup earlier
          join former_value former on former.pickup_id = earlier.id
          where earlier.farm_id = new.farm_id and earlier.day = new.day
            and earlier.collected_at = new.collected_at and earlier.driver_id = new.driver_id
            and former.farm_id = new.farm_id and former.collected_at = new.collected_at
            and former.liters = new.liters
            and earlier.id < new.id and earlier.canceled_at is not null)
        """,
      message: "That pickup was canceled.",
    ).ignorable(),
    db.step(
      "add_result_changes_farm",
      "alter table lab_result add column changes_farm boolean not null default false",
    ),
    db.step(
      "add_test_changes_farm",
      "alter table residue_test add column changes_farm boolean not null default false",
    ),
    // These are only for new rows, since a stored correction may have moved a sample without
    // saying.
    db_rules.on_insert(
      "result_keeps_its_farm",
      "lab_result",
      """
        not exists (select 1 from lab_result other
          where other.reference = new.reference and other.farm_id <> new.farm_id
            and (other.revision < new.revision and not new.changes_farm
              or other.revision > new.revision and not other.changes_farm))
        """,
      message: "Another revision of that reference names another farm.",
    ),
    db_rules.on_insert(
      "test_keeps_its_farm",
      "residue_test",
      """
        not exists (select 1 from residue_test other
          where other.reference = new.reference and other.farm_id <> new.farm_id
            and (other.revision < new.revision and not new.changes_farm
              or other.revision > new.revision and not other.changes_farm))
        """,
      message: "Another revision of that reference names another farm.",
    ),
    // A farm's rows are scattered through the tables, a page for each. These keep them together.
    db.step(
      "index_reports_of_results",
      """
        create index concurrently if not exists lab_result_reports
          on lab_result (farm_id, reference)
          include (revision, sampled_on, cells, bacteria, is_withdrawn,
            changes_farm, received_at, reported_at)
        """,
    ),
    db.step(
      "index_reports_of_tests",
      """
        create index concurrently if not exists residue_test_reports
          on residue_test (farm_id, reference)
          include (revision, sampled_on, is_positive, is_withdrawn,
            changes_farm, received_at, reported_at)
        """,
    ),
    db.step(
      "index_positive_tests",
      """
        create index concurrently if not exists residue_test_positives
          on residue_test (farm_id) where is_positive
        """,
    ),
    // If a reference's revisions name several farms, this has a row for each. Results and residue
    // tests share it, since a needless row only finds revisions that don't count for its farm.
    db.step(
      "create_moved_sample",
      """
        create table moved_sample (farm_id bigint, reference text, primary key (farm_id, reference));
        create function note_moved_samples() returns trigger language plpgsql as $$ begin
          execute format('
            insert into moved_sample
            select unnest(array[added.farm_id, other.farm_id]), reference
            from added join %I other using (reference) where other.farm_id <> added.farm_id
            on conflict do nothing', tg_table_name);
          return null;
        end $$
        """,
    ).ignorable(),
    db.step(
      "note_moved_results",
      """
        create trigger note_moved_samples after insert on lab_result
          referencing new table as added execute function note_moved_samples()
        """,
    ).ignorable(),
    db.step(
      "fill_moved_results",
      """
        insert into moved_sample
        select unnest(array[later.farm_id, other.farm_id]), reference
        from lab_result later join lab_result other using (reference)
        where later.revision > 1 and other.farm_id <> later.farm_id
        on conflict do nothing
        """,
    ).ignorable(),
    db.step(
      "note_moved_tests",
      """
        create trigger note_moved_samples after insert on residue_test
          referencing new table as added execute function note_moved_samples()
        """,
    ).ignorable(),
    db.step(
      "fill_moved_tests",
      """
        insert into moved_sample
        select unnest(array[later.farm_id, other.farm_id]), reference
        from residue_test later join residue_test other using (reference)
        where later.revision > 1 and other.farm_id <> later.farm_id
        on conflict do nothing
        """,
    ).ignorable(),
    // These replace two rules that only applied to the canceled pickup's own driver.
    db_rules.on_insert(
      "canceled_for_all_drivers",
      "pickup",
      """
        not exists (select 1 from pickup earlier
          where earlier.farm_id = new.farm_id and earlier.day = new.day
            and earlier.collected_at = new.collected_at and earlier.liters = new.liters
            and earlier.id < new.id and earlier.canceled_at is not null)
        """,
      message: "That pickup was canceled.",
    ).ignorable(),
    db_rules.on_insert(
      "corrected_canceled_for_all_drivers",
      "pickup",
      """
        not exists (select 1 from pickup earlier
          join former_value former on former.pickup_id = earlier.id
          where earlier.farm_id = new.farm_id and earlier.day = new.day
            and earlier.collected_at = new.collected_at
            and former.farm_id = new.farm_id and former.collected_at = new.collected_at
            and former.liters = new.liters
            and earlier.id < new.id and earlier.canceled_at is not null)
        """,
      message: "That pickup was canceled.",
    ).ignorable(),
    db_rules.drop("canceled_stays_canceled").ignorable(),
    db_rules.drop("corrected_stays_canceled").ignorable(),
  ]
}
