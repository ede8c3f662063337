// The tables.
import server/db
import server/idempotency_sql

pub type Migrations {}

// At startup the server runs any of these that it hasn't run before. To change a table, add a step
// at the end, and never edit one that has run.
pub Migrations is db.Schema {
  steps = [
    // Another app has another id, so neither starts on the other's database. Only change it if you
    // copy this project to begin a new app.
    db.app_id("729b726e60181e93"),
    idempotency_sql.create_table,
    db.step(
      "create_account",
      """
        create table account (
          id bigserial primary key,
          name text not null unique,
          role text not null check (role in ('operator', 'curator', 'admin')),
          clearance text not null check (clearance in ('public', 'reading_room', 'staff')),
          token_hash bytea unique);
        insert into account (name, role, clearance) values ('admin', 'admin', 'staff')
        """,
    ),

    // `refers_to` is a JSON list of references, which are only ever read together.
    db.step(
      "create_capture",
      """
        create table capture (
          id bigserial primary key,
          address text collate "C" not null,
          captured_at timestamptz not null,
          status integer not null,
          is_replayable boolean not null,
          access text not null check (access in ('public', 'reading_room', 'staff')),
          refers_to text not null,
          digest bytea not null,
          constraint captured_once unique (address, captured_at))
        """,
    ),
    db.step(
      "create_collection",
      """
        create table collection (id bigserial primary key, name text not null unique);
        create table collection_page (
          collection_id bigint not null references collection on delete cascade,
          address text collate "C" not null,
          primary key (collection_id, address))
        """,
    ),
  ]
}
