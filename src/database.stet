// The tables.
import server/db
import server/db_rules
import server/idempotency_sql

pub type Migrations {}

// At startup the server runs any of these that it hasn't run before. To change a table, add a step
// at the end, and never edit one that has run.
pub Migrations is db.Schema {
  steps = [
    // Another app has another id, so neither starts on the other's database. Only change it if you
    // copy this project to begin a new app.
    db.app_id("729b726e60181e93"),
    idempotency_sql.create_table,
    db.step(
      "create_account",
      """
        create table account (
          id bigserial primary key,
          name text not null unique,
          role text not null check (role in ('operator', 'curator', 'admin')),
          clearance text not null check (clearance in ('public', 'reading_room', 'staff')),
          token_hash bytea unique);
        insert into account (name, role, clearance) values ('admin', 'admin', 'staff')
        """,
    ),

    // `refers_to` is a JSON list of references, which are only ever read together.
    db.step(
      "create_capture",
      """
        create table capture (
          id bigserial primary key,
          address text collate "C" not null,
          captured_at timestamptz not null,
          status integer not null,
          is_replayable boolean not null,
          access text not null check (access in ('public', 'reading_room', 'staff')),
          refers_to text not null,
          digest bytea not null,
          constraint captured_once unique (address, captured_at))
        """,
    ),
    db.step(
      "create_collection",
      """
        create table collection (id bigserial primary key, name text not null unique);
        create table collection_page (
          collection_id bigint not null references collection on delete cascade,
          address text collate "C" not null,
          primary key (collection_id, address))
        """,
    ),

    // `closed_to` is the access that a curator set or that a revisit inherited (src/closings.stet).
    // A closed capture keeps its row when it's removed, so an upload that races with the closing
    // meets that row's key. It could miss a row in another table, which its snapshot wouldn't have.
    // An older build would show removed captures.
    db.step(
      "add_capture_closed_to",
      """
        alter table capture
          add column closed_to text not null default 'public'
            check (closed_to in ('public', 'reading_room', 'staff')),
          add column is_removed boolean not null default false,
          add constraint stays_closed check (closed_to in ('public', access) or access = 'staff')
        """,
    ).block_rollback(),

    // Only the row that a removed capture has left may go, as it does when an upload replaces it.
    // A subquery here would cost every upload a trigger for each record.
    db_rules.on_delete(
      "closed_row_is_kept",
      "capture",
      "old.closed_to = 'public' or old.is_removed",
    ),

    // A digest has the access that was uploaded (src/records.stet). If it doesn't fit the access
    // that the capture has now, a curator set that.
    db.step(
      "fill_capture_closed_to",
      """
        update capture set closed_to = access
        where access <> 'public' and digest <> sha256(convert_to(concat(status, ' ', access, (
          select string_agg(concat(chr(10), address, ' ', kind, ' ', required), '' order by position)
          from rows from (json_to_recordset(refers_to::json) as (address text, kind text, required text))
            with ordinality as reference (address, kind, required, position)
        )), 'UTF8'))
        """,
    ),

    // Early builds saved a redirect as leading nowhere if they couldn't read its location
    // (src/older_redirects.stet).
    db.step(
      "add_capture_may_lack_location",
      """
        alter table capture add column may_lack_location boolean not null default false;
        update capture set may_lack_location = true
        where status in (301, 302, 303, 307, 308) and not is_replayable
        """,
    ),

    // A revisit names its original, which may not be held. Its row has nothing to replay, and keeps
    // no copy of anything about the original, so nothing in it can go stale.
    db.step(
      "add_capture_original",
      """
        alter table capture
          add column original_address text collate "C",
          add column original_at timestamptz,
          add constraint names_whole_original check ((original_address is null) = (original_at is null)),
          add constraint revisit_holds_nothing check (original_at is null
            or (original_at < captured_at and not is_replayable and refers_to = '[]'))
        """,
    ),

    // With this, looking for orphaned revisits doesn't read every capture.
    db.step(
      "index_revisits",
      """
        create index concurrently if not exists revisit_by_address on capture (address, captured_at)
        where original_at is not null
        """,
    ),
  ]
}
