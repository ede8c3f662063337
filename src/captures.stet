// The routes that upload captures and look after them.
import error
import format
import json { Json }
import sql { Row }
import server/db { Page, Tx }
import server/http
import server/owned
import server/verbs { Verbs }
import ./access { Bearer, Curator, Member, Operator }
import ./address { Address }
import ./capture { Capture, CaptureRow, Reference }
import ./closings
import ./ids
import ./level { Level }
import ./records { NewCapture, Upload }
import ./revisits { Resolved }

pub fn add_routes(edit router: http.Router<Bearer>) {
  router.with(http.Options { max_body: 8 << 20, cpu: 5s }, large => {
    large.change_after("POST /captures", prepare, upload)
  })

  router.query("GET /captures", list_captures)
  router.query("GET /captures/:id", show_capture)
  router.change("PUT /captures/:id/access", set_access)
  router.change("DELETE /captures/:id", remove_capture)
  router.query("GET /revisits/orphaned", list_orphaned)
}

data Numbered is Row { id: Int, capture: NewCapture }
data Uploaded is Json { added: Int, replaced: Int?, already_held: Int }

data Prepared {
  replace: Bool,
  rows: List<NewCapture>,
  older_digests: List<List<u8>?>,
  sorted: List<Numbered>,
}

// This can take a while, so it's done before the transaction begins.
fn prepare(_: Operator, take _key: http.CallKey, request: http.Request, sent: Upload) -> Prepared {
  claim if succeeds { result.replace == sent.replace }

  rows = request.compute(() => sent.rows())
  drawn = ids.draw(rows.size)

  // With `replace`, a redirect that an early build saved without its location is corrected too.
  older_digests =
    sent.captures.map(it => if sent.replace { none } else { it.digest_without_location() })

  // Two uploads that overlap take their keys in the same order, so they can't deadlock.
  var sorted = List.filled_by(rows.size, at => Numbered { id: drawn[at], capture: rows[at] })
  sorted.sort_by(it => (Str(it.capture.address), it.capture.captured_at))
  Prepared { replace: sent.replace, rows, older_digests, sorted }
}

fn upload(operator: Operator, edit tx: Tx, sent: Prepared) -> Uploaded {
  // Of an upload's writes, only `correct_held` changes a capture that's held.
  claim never uses db.Db.write except [insert_new, replace_removed, correct_held]
  claim if not sent.replace { correct_held never called }

  rows = sent.rows
  var added = insert_new(operator, edit tx, sent.sorted), replaced = 0
  if added < rows.size and first_unheld(operator, edit tx, rows, sent.older_digests) is not none {
    added += replace_removed(operator, edit tx, sent.sorted)
    if sent.replace { replaced = correct_held(operator, edit tx, sent.sorted) }
    if first_unheld(operator, edit tx, rows, sent.older_digests) is some(index) {
      refusal =
        error.conflict("differs from another record of that address and time", "contradicts")
      fail error.with_field(refusal, "captures[{index}]")
    }
  }

  Uploaded {
    added,
    replaced: if sent.replace { replaced } else { none },
    already_held: rows.size - added - replaced,
  }
}

// Returns how many weren't held already. The only other key that can clash is an id.
fn insert_new<R: Row>(operator: Operator, edit tx: Tx, rows: [R]) -> Int {
  table = operator.captures_to_upload()
  tx.insert_all_new_and_count(
    table,
    "address, captured_at",
    rows,
  ) catch error.Error { status: 409, .. } {
    fail error.unavailable("an id was already taken")
  }
}

// Saves the records of captures that were closed and then removed, and returns how many it added.
fn replace_removed(operator: Operator, edit tx: Tx, rows: [Numbered]) -> Int {
  (addresses, times) = (rows.map(it => it.capture.address), rows.map(it => it.capture.captured_at))
  remembered = closings.take_remembered(operator, edit tx, addresses, times)
  closed = rows.filter_map(it => {
    closed_to = try remembered.get((it.capture.address, it.capture.captured_at))
    closings.kept_closed(it.id, it.capture, closed_to)
  })

  insert_new(operator, edit tx, closed)
}

data Contradicted is Row { index: Int, held: closings.Closing }

// Corrects the captures that these sorted records contradict, and returns how many it changed. Only
// the first record of an address and time is used, so a later one that differs is left unheld.
fn correct_held(operator: Operator, edit tx: Tx, rows: [Numbered]) -> Int {
  table = operator.captures_to_correct()
  contradicted = tx.execute_all<Contradicted>("""
    select sent.position - 1 as index, capture.id, capture.closed_to,
      capture.original_address, capture.original_at
    from (
      select distinct on (address, captured_at) * from unnest(
        {rows.map(it => it.capture.address)}::text[],
        {rows.map(it => it.capture.captured_at)}::timestamptz[],
        {rows.map(it => it.capture.digest)}::bytea[]
      ) with ordinality as sent (address, captured_at, digest, position)
      order by address, captured_at, position
    ) as sent
    join {table} on capture.address = sent.address and capture.captured_at = sent.captured_at
    where capture.digest <> sent.digest
    order by sent.position for update of capture
    """)
  changes =
    contradicted.map(it => closings.Change { held: it.held, record: rows[it.index].capture })
  closed_to = closings.after_changes(operator, edit tx, changes)
  corrections = List.filled_by(contradicted.size, at => {
    it = contradicted[at]
    closings.kept_closed(it.held.id, rows[it.index].capture, closed_to[at])
  })

  // Those rows are locked, so each of these updates one, and none is added.
  tx.insert_all(table, corrections, on_conflict: """
    (address, captured_at) do update set
      status = excluded.status, is_replayable = excluded.is_replayable, access = excluded.access,
      refers_to = excluded.refers_to, original_address = excluded.original_address,
      original_at = excluded.original_at, digest = excluded.digest, may_lack_location = false,
      closed_to = excluded.closed_to
    """)
}

// Finds the first record whose address and time have another record, or a removed capture's row.
fn first_unheld(
  operator: Operator,
  edit tx: Tx,
  rows: [NewCapture],
  older_digests: [List<u8>?],
) -> Int? {
  tx.one<Int>("""
    select sent.position - 1
    from unnest(
      {rows.map(it => it.address)}::text[],
      {rows.map(it => it.captured_at)}::timestamptz[],
      {rows.map(it => it.digest)}::bytea[],
      {older_digests}::bytea[]
    ) with ordinality as sent (address, captured_at, digest, older_digest, position)
    join {operator.captures_to_upload()}
      on capture.address = sent.address and capture.captured_at = sent.captured_at
    where capture.is_removed or (capture.digest <> sent.digest
      and not (capture.may_lack_location and capture.digest is not distinct from sent.older_digest))
    order by sent.position limit 1
    """)
}

data OfAddress is http.Query { address: Text }

fn list_captures(
  member: Member,
  edit tx: Tx,
  query: OfAddress,
  paging: owned.Wanted<1_000>,
) -> Page<Capture> {
  wanted = Address.parse(query.address) else fail address.invalid("address")
  revisits.keep_to_indexes(edit tx)
  rows = revisits.resolve(member.captures()).where("address = {wanted}")
  page = tx.page<CaptureRow>(rows, "captured_at", paging.page())
  Page { items: page.items.map(row => row.capture()), next: page.next }
}

data Orphan is Json { capture: format.Flat<Capture>, address: Address }

fn list_orphaned(member: Member, edit tx: Tx, paging: owned.Wanted<1_000>) -> Page<Orphan> {
  revisits.keep_to_indexes(edit tx)
  rows = revisits.resolve(member.captures()).where("is_orphaned")
  page = tx.page<Resolved>(rows, "address, captured_at", paging.page())
  items =
    page.items.map(it => Orphan { capture: format.Flat(it.row.capture()), address: it.address })
  Page { items, next: page.next }
}

data Detail is Json { capture: format.Flat<Capture>, address: Address, references: List<Reference> }

fn show_capture(member: Member, edit tx: Tx, id: Int) -> Detail {
  found = error.found(tx.find<Resolved>(revisits.resolve(member.captures()), id))
  Detail {
    capture: format.Flat(found.row.capture()),
    address: found.address,
    references: found.refers_to.value,
  }
}

data NewAccess is Json { access: Level }

fn set_access(curator: Curator, edit tx: Tx, id: Int, new: NewAccess) {
  closings.set(curator, edit tx, id, new.access)
}

fn remove_capture(operator: Operator, edit tx: Tx, id: Int) {
  closings.remove(operator, edit tx, id)
}
