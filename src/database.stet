// The tables. Every statement in the program is checked against them.
import server/db
import server/idempotency_sql
import server/jobs_sql

pub type Migrations {}

// At startup the server runs any of these that it hasn't run before. To change a table, add a step
// at the end, and never edit one that has run.
pub Migrations is db.Schema {
  steps = [
    db.app_id("d76ea382c3a43a27"),
    idempotency_sql.create_table,
    db.step(
      "create_shipper",
      """
        create table shipper (
          id bigserial primary key,
          name text not null,
          email text not null,
          token_hash bytea unique)
        """,
    ),
    db.step(
      "create_wagon",
      """
        create table wagon (
          number text collate "C" primary key,
          tare_kg integer not null,
          axles integer not null,
          length_mm integer not null,
          covered boolean not null,
          depot text not null)
        """,
    ),
    db.step(
      "create_line_class",
      """
        create table line_class (
          name text collate "C" primary key,
          kg_per_axle integer not null,
          kg_per_meter integer not null);
        create table fleet_lock (id integer primary key);
        insert into fleet_lock values (1);
        alter table wagon
          add column payload_kg jsonb not null default jsonb_build_object(),
          add column unusable jsonb not null default jsonb_build_object()
        """,
    ),
    db.step(
      "create_search",
      """
        create table search (
          id bigserial primary key,
          shipper_id bigint not null references shipper on delete cascade,
          name text not null,
          filter_text text not null);
        create index search_by_shipper on search (shipper_id, id)
        """,
    ),
    jobs_sql.create_calls_table,

    // mailed_wagon has no foreign key to wagon, since one that's removed and added again has still
    // been mailed.
    db.step(
      "create_mail",
      """
        alter table search add column due_at timestamptz not null default now();
        create index search_by_due_at on search (due_at, id);
        create table mail (
          id uuid primary key default gen_random_uuid(),
          search_id bigint not null references search on delete cascade,
          status text not null,
          written_at timestamptz not null default now(),
          unique (search_id, id));
        create index mail_by_search on mail (search_id, written_at, id);
        create table mailed_wagon (
          search_id bigint not null references search on delete cascade,
          wagon_number text collate "C" not null,
          mail_id uuid not null,
          foreign key (search_id, mail_id) references mail (search_id, id) on delete cascade,
          constraint mailed_once primary key (search_id, wagon_number));
        create index mailed_wagon_by_mail on mailed_wagon (search_id, mail_id)
        """,
    ),
  ]
}
