// The tables. Every statement in the program is checked against them.
//
// ## A wagon's id and its number, once all the steps have run
// Callers know a wagon by `wagon.number`, which staff may change. It keeps its `wagon.id` under any
// number, and the constraints mailed_once and hired_once go by that id.
//
// - Every number stands for an id, whether or not a wagon has it, and `wagon_id_of(number)` gives
//   that id. It's the number itself, unless `reassigned_number` has another.
// - `freed_number` has each number that its last wagon left by renumbering. It plays no part in
//   ids. It's only read to refuse a plain `PUT`, and only if no wagon has the number now.
//
// Triggers keep all three, whichever program writes:
// - A wagon that's added gets the id that its number stands for.
// - When a wagon is renumbered, its new number comes to stand for its id. The old number gets a
//   fresh id, so a wagon that's added there is a new one, and it goes in freed_number.
// - When a wagon is removed, its number still stands for its id, so a wagon that's added there is
//   the same one. The number leaves freed_number.
//
// `mailed_wagon` and `hired_wagon` have both a wagon's id and a number. A mail's number never
// changes. A hire's is changed by `taken.renumber` until the hire has ended, and a trigger looks
// up the id from that number.

import server/db
import server/db_rules
import server/idempotency_sql
import server/jobs_sql

pub type Migrations {}

// At startup the server runs any of these that it hasn't run before. To change a table, add a step
// at the end, and never edit one that has run.
pub Migrations is db.Schema {
  steps = [
    db.app_id("d76ea382c3a43a27"),
    idempotency_sql.create_table,
    db.step(
      "create_shipper",
      """
        create table shipper (
          id bigserial primary key,
          name text not null,
          email text not null,
          token_hash bytea unique)
        """,
    ),
    db.step(
      "create_wagon",
      """
        create table wagon (
          number text collate "C" primary key,
          tare_kg integer not null,
          axles integer not null,
          length_mm integer not null,
          covered boolean not null,
          depot text not null)
        """,
    ),
    db.step(
      "create_line_class",
      """
        create table line_class (
          name text collate "C" primary key,
          kg_per_axle integer not null,
          kg_per_meter integer not null);
        create table fleet_lock (id integer primary key);
        insert into fleet_lock values (1);
        alter table wagon
          add column payload_kg jsonb not null default jsonb_build_object(),
          add column unusable jsonb not null default jsonb_build_object()
        """,
    ),
    db.step(
      "create_search",
      """
        create table search (
          id bigserial primary key,
          shipper_id bigint not null references shipper on delete cascade,
          name text not null,
          filter_text text not null);
        create index search_by_shipper on search (shipper_id, id)
        """,
    ),
    jobs_sql.create_calls_table,

    // mailed_wagon has no foreign key to wagon, since one that's removed and added again has still
    // been mailed.
    db.step(
      "create_mail",
      """
        alter table search add column due_at timestamptz not null default now();
        create index search_by_due_at on search (due_at, id);
        create table mail (
          id uuid primary key default gen_random_uuid(),
          search_id bigint not null references search on delete cascade,
          status text not null,
          written_at timestamptz not null default now(),
          unique (search_id, id));
        create index mail_by_search on mail (search_id, written_at, id);
        create table mailed_wagon (
          search_id bigint not null references search on delete cascade,
          wagon_number text collate "C" not null,
          mail_id uuid not null,
          foreign key (search_id, mail_id) references mail (search_id, id) on delete cascade,
          constraint mailed_once primary key (search_id, wagon_number));
        create index mailed_wagon_by_mail on mailed_wagon (search_id, mail_id)
        """,
    ),

    // No commit leaves a wagon whose payload on some class is missing or wrong. The view works it
    // out from SPEC.md, apart from payload.stet, so each checks the other. db_rules would hold a
    // copy of every wagon in memory while a class changes, which made that much slower.
    db.step(
      "check_payloads",
      """
        create view true_payload as
          select number, name as class, kg,
            ((payload_kg -> name)::numeric, (unusable -> name)::boolean)
              is not distinct from (kg, kg = 0) as is_stored
          from wagon, line_class, lateral (
            select greatest(0, least(
              kg_per_axle::bigint * axles, kg_per_meter::bigint * length_mm / 1000
            ) - tare_kg) as kg
          ) worked_out;
        create function check_payloads() returns trigger language plpgsql as $$
        begin
          perform from fleet_lock for update;
          if tg_table_name = 'wagon' then
            perform from true_payload where number = new.number and not is_stored;
          else
            perform from true_payload where class = new.name and not is_stored;
          end if;
          if found then raise 'a payload is missing or wrong'; end if;
          return null;
        end $$;
        create constraint trigger payloads_are_true after insert or update on line_class
          initially deferred for each row execute function check_payloads();
        create constraint trigger payloads_are_true after insert or update on wagon
          initially deferred for each row execute function check_payloads()
        """,
    ).ignorable(),

    // Until now, a row that was written by hand could be wrong.
    db.step(
      "mend_payloads",
      """
        update wagon set (payload_kg, unusable) = (
          select jsonb_object_agg(class, kg), jsonb_object_agg(class, kg = 0)
          from true_payload where true_payload.number = wagon.number)
        where number in (select number from true_payload where not is_stored)
        """,
    ).ignorable(),

    // mailed_once only helps while the record is there, so these keep it for as long as its search.
    // An unconfirmed mail has to be deleted if the relay defers or refuses it.
    db_rules.on_delete(
      "sent_mail_is_kept",
      "mail",
      "old.status <> 'sent' or not exists (select 1 from search where search.id = old.search_id)",
    ).ignorable(),
    db_rules.on_update(
      "mail_never_goes_back",
      "mail",
      "old.status = 'draft' or new.status in (old.status, 'sent')",
    ).ignorable(),

    // A wagon's record only goes by a cascade from its mail or its search, and that runs inside a
    // trigger. A rule would be checked for each row, and removing a shipper may delete millions.
    db.step(
      "keep_mailed_wagons",
      """
        create function keep_mailed_wagons() returns trigger language plpgsql as $$
        begin raise 'a mailed wagon only goes with its mail'; end $$;
        create trigger keep_mailed_wagons before update or delete or truncate on mailed_wagon
          when (pg_trigger_depth() = 0) execute function keep_mailed_wagons()
        """,
    ).ignorable(),

    // Above read committed, check_payloads sees the fleet as it was when its transaction began. So
    // each change to the fleet writes the lock's row, and Postgres refuses a transaction that has
    // missed one. `xmin` keeps that to one write, however many wagons change.
    db.step(
      "check_payloads_at_any_level",
      """
        create or replace function check_payloads() returns trigger language plpgsql as $$
        begin
          update fleet_lock set id = id where xmin <> pg_current_xact_id()::xid;
          if tg_table_name = 'wagon' then
            perform from true_payload where number = new.number and not is_stored;
          else
            perform from true_payload where class = new.name and not is_stored;
          end if;
          if found then raise 'a payload is missing or wrong'; end if;
          return null;
        end $$
        """,
    ).ignorable(),

    // If an older build mails a search meanwhile, its next run by this one clears the failure.
    db.step("add_mail_failure", "alter table search add column mail_failure jsonb").ignorable(),

    // A hire with no shipper holds wagons back. hired_wagon repeats its hire's days so that
    // hired_once can compare them, and has no foreign key to wagon, since an ended hire still lists
    // one that's removed. An older build would remove what's on hire, so this isn't ignorable.
    db.step(
      "create_hire",
      """
        create extension if not exists btree_gist;
        create table hire (
          id bigserial primary key,
          shipper_id bigint references shipper on delete cascade,
          first_day date not null,
          last_day date not null check (first_day <= last_day),
          unique (id, first_day, last_day));
        create index hire_by_shipper on hire (shipper_id, id);
        create table hired_wagon (
          hire_id bigint not null,
          wagon_number text collate "C" not null,
          first_day date not null,
          last_day date not null,
          primary key (hire_id, wagon_number),
          foreign key (hire_id, first_day, last_day) references hire (id, first_day, last_day)
            on delete cascade,
          constraint hired_once
            exclude using gist (wagon_number with =, daterange(first_day, last_day, '[]') with &&))
        """,
    ),

    // Finds a wagon's hires that haven't ended, however many have.
    db.step(
      "index_hired_wagon",
      "create index hired_wagon_by_end on hired_wagon (wagon_number, last_day, first_day)",
    ),

    // These are text, since a `date` can't be in the year 0000. An older build would ignore them,
    // and mail wagons while they're taken.
    db.step(
      "add_search_days",
      """
        alter table search add column free_from text collate "C", add column free_to text collate "C",
          add check ((free_from is null) = (free_to is null) and free_from <= free_to)
        """,
    ),

    // A wagon has an id, which it keeps under any number. The id goes with the number that it's
    // added under, so one that's removed and added again is the same wagon. That id is the number
    // itself, until a renumbering takes the wagon's id to its new number and gives the old one a
    // fresh id. `using` fills the column without checking every payload again.
    db.step(
      "add_wagon_id",
      """
        alter table wagon add column id text;
        alter table wagon alter id type text collate "C" using number, alter id set not null,
          add unique (id);
        create table reassigned_number (
          number text collate "C" primary key,
          wagon_id text collate "C" not null);
        create function wagon_id_of(wanted text) returns text language plpgsql stable as $$
        begin
          return coalesce((select wagon_id from reassigned_number where number = wanted), wanted);
        end $$;
        create function give_wagon_id() returns trigger language plpgsql as $$
        begin
          new.id = wagon_id_of(new.number);
          return new;
        end $$;
        create trigger give_wagon_id before insert on wagon
          for each row when (new.id is null) execute function give_wagon_id();
        create function reassign_numbers() returns trigger language plpgsql as $$
        begin
          insert into reassigned_number
            values (new.number, new.id), (old.number, gen_random_uuid()::text)
            on conflict (number) do update set wagon_id = excluded.wagon_id;
          return null;
        end $$;
        create trigger reassign_numbers after update of number on wagon
          for each row when (new.number <> old.number) execute function reassign_numbers()
        """,
    ),

    // wagon_number stays as it was mailed. An older build couldn't record a mail.
    db.step(
      "mail_by_wagon_id",
      """
        alter table mailed_wagon add column wagon_id text, drop constraint mailed_once;
        alter table mailed_wagon alter wagon_id type text collate "C" using wagon_number,
          add constraint mailed_once primary key (search_id, wagon_id)
        """,
    ).block_rollback(),

    // An ended hire keeps its numbers. So a hire that has begun may come to have a number that
    // another wagon's had on the same day, and hired_once has to compare ids.
    db.step(
      "hire_by_wagon_id",
      """
        alter table hired_wagon add column wagon_id text, drop constraint hired_once;
        alter table hired_wagon alter wagon_id type text collate "C" using wagon_number,
          alter wagon_id set not null,
          add constraint hired_once
            exclude using gist (wagon_id with =, daterange(first_day, last_day, '[]') with &&);
        create function find_hired_wagon() returns trigger language plpgsql as $$
        begin
          new.wagon_id = wagon_id_of(new.wagon_number);
          return new;
        end $$;
        create trigger find_hired_wagon before insert or update of wagon_number, wagon_id
          on hired_wagon for each row execute function find_hired_wagon()
        """,
    ),

    // A number is here if the last wagon to leave it did so by renumbering. Another may have it
    // now.
    db.step(
      "create_freed_number",
      """
        create table freed_number (number text collate "C" primary key);
        create function note_how_wagon_left() returns trigger language plpgsql as $$
        begin
          if tg_op = 'DELETE' then
            delete from freed_number where number = old.number;
          elsif new.number <> old.number then
            insert into freed_number values (old.number) on conflict do nothing;
          end if;
          return null;
        end $$;
        create trigger note_how_wagon_left after delete or update of number on wagon
          for each row execute function note_how_wagon_left()
        """,
    ).ignorable(),
  ]
}
