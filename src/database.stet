// The tables.
import server/db
import server/db_rules
import server/idempotency_sql

pub type Migrations {}

// To change a table, add a step at the end, and never edit one that has run.
pub Migrations is db.Schema {
  steps = [
    db.app_id("ea98bee88690a80f"),
    idempotency_sql.create_table,
    db.step(
      "create_well",
      """
        create table well (
          id bigserial primary key,
          revision bigint not null default 1,
          program jsonb not null)
        """,
    ),
    db.step(
      "create_account",
      """
        create table account (
          id bigserial primary key,
          name text not null,
          role text not null,
          token_hash bytea unique);
        insert into account (name, role) values ('admin', 'admin')
        """,
    ),
    db.step(
      "create_entry",
      """
        create table entry (
          id bigserial primary key,
          well_id bigint not null references well,
          at timestamptz not null,
          event jsonb not null,
          recorded_by bigint not null references account,
          recorded_at timestamptz not null);
        create index entry_by_well on entry (well_id, id)
        """,
    ),
    db.step(
      "add_corrections",
      """
        alter table entry
          add column original_id bigint references entry,
          add column withdrawn_by bigint references account,
          add column withdrawn_at timestamptz,
          add constraint withdrawn_by_someone check ((withdrawn_by is null) = (withdrawn_at is null))
        """,
    ),
    db.step(
      "count_each_entry_once",
      """
        create unique index one_standing_version on entry (coalesce(original_id, id))
        where withdrawn_at is null
        """,
    ),
    db_rules.on_delete("entry_is_never_erased", "entry", "false"),
    db_rules.on_update(
      "entry_is_only_withdrawn",
      "entry",
      """
        old.withdrawn_at is null
        and (new.id, new.well_id, new.at, new.event, new.recorded_by, new.recorded_at, new.original_id)
          is not distinct from
          (old.id, old.well_id, old.at, old.event, old.recorded_by, old.recorded_at, old.original_id)
        """,
    ),
    db_rules.on_update(
      "withdrawn_by_author_or_engineer",
      "entry",
      """
        exists (
          select 1 from account
          where id = new.withdrawn_by and (id = new.recorded_by or role in ('engineer', 'admin')))
        """,
    ),
  ]
}
