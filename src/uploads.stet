// The route that saves an upload, whole or not at all. src/records.stet checks its records first.
import error
import json { Json }
import sql { Row }
import server/db { Tx }
import server/http
import server/verbs { Verbs }
import ./access { Bearer, Operator }
import ./closings
import ./ids
import ./older_redirects
import ./records { NewCapture, Upload }

pub fn add_routes(edit router: http.Router<Bearer>) {
  router.with(http.Options { max_body: 8 << 20, cpu: 5s }, large => {
    large.change_after("POST /captures", prepare, upload)
  })
}

// A record on its way to the table, with the id that it gets if it's new.
data Pending {
  id: Int,
  capture: NewCapture,
  place: Int = 0,  // Its index in the upload as that was sent, which a refusal gives.
  older_digest: List<u8>? = none,  // See src/older_redirects.stet.
}

Pending is Row {
  skip place
  skip older_digest
}

// The rows are sorted by address and time, and those that share both are in the order sent.
data Prepared { replace: Bool, rows: List<Pending> }

// This can take a while, so it's done before the transaction begins.
fn prepare(_: Operator, take _key: http.CallKey, request: http.Request, sent: Upload) -> Prepared {
  claim if succeeds { result.replace == sent.replace }

  checked = request.compute(() => sent.rows())
  drawn = ids.draw(checked.size)
  var rows = List<Pending>()
  for capture in take checked {
    place = rows.size
    older_digest = older_redirects.digest_of(sent.captures[place], sent.replace)
    rows.push(Pending { id: drawn[place], capture, place, older_digest })
  }

  // Two uploads that overlap take their keys in the same order, so they can't deadlock.
  rows.sort_by(it => (Str(it.capture.address), it.capture.captured_at))
  Prepared { replace: sent.replace, rows }
}

data Uploaded is Json { added: Int, replaced: Int?, already_held: Int }

fn upload(operator: Operator, edit tx: Tx, sent: Prepared) -> Uploaded {
  // Of an upload's writes, only `correct_held` changes a capture that's held.
  claim never uses db.Db.write except [insert_new, replace_removed, correct_held]
  claim if not sent.replace { correct_held never called }

  rows = sent.rows
  var added = insert_new(operator, edit tx, rows), replaced = 0

  // Usually every record is now held. This first look spares such an upload the steps below.
  if added < rows.size and first_unheld(operator, edit tx, rows) is not none {
    added += replace_removed(operator, edit tx, rows)
    if sent.replace { replaced = correct_held(operator, edit tx, rows) }

    // This second look gives the verdict, since a record that those steps left can't be saved.
    if first_unheld(operator, edit tx, rows) is some(place) {
      refusal =
        error.conflict("differs from another record of that address and time", "contradicts")
      fail error.with_field(refusal, "captures[{place}]")
    }
  }

  Uploaded {
    added,
    replaced: if sent.replace { replaced } else { none },
    already_held: rows.size - added - replaced,
  }
}

// Returns how many weren't held already. The only other key that can clash is an id.
fn insert_new<R: Row>(operator: Operator, edit tx: Tx, rows: [R]) -> Int {
  table = operator.captures_to_upload()
  tx.insert_all_new_and_count(
    table,
    "address, captured_at",
    rows,
  ) catch error.Error { status: 409, .. } {
    fail error.unavailable("an id was already taken")
  }
}

// Saves the records of captures that were closed and then removed, and returns how many it added.
fn replace_removed(operator: Operator, edit tx: Tx, rows: [Pending]) -> Int {
  (addresses, times) = (rows.map(it => it.capture.address), rows.map(it => it.capture.captured_at))
  remembered = closings.take_remembered(operator, edit tx, addresses, times)
  closed = rows.filter_map(it => {
    closed_to = try remembered.get((it.capture.address, it.capture.captured_at))
    closings.kept_closed(it.id, it.capture, closed_to)
  })

  insert_new(operator, edit tx, closed)
}

data Contradicted is Row { index: Int, held: closings.Closing }

// Corrects the captures that these sorted records contradict, and returns how many it changed. Only
// the first record of an address and time is used, so a later one that differs is left unheld.
fn correct_held(operator: Operator, edit tx: Tx, rows: [Pending]) -> Int {
  table = operator.captures_to_correct()
  contradicted = tx.execute_all<Contradicted>("""
    select sent.position - 1 as index, capture.id, capture.closed_to,
      capture.original_address, capture.original_at
    from (
      select distinct on (address, captured_at) * from unnest(
        {rows.map(it => it.capture.address)}::text[],
        {rows.map(it => it.capture.captured_at)}::timestamptz[],
        {rows.map(it => it.capture.digest)}::bytea[]
      ) with ordinality as sent (address, captured_at, digest, position)
      order by address, captured_at, position
    ) as sent
    join {table} on capture.address = sent.address and capture.captured_at = sent.captured_at
    where capture.digest <> sent.digest
    order by sent.position for update of capture
    """)
  changes =
    contradicted.map(it => closings.Change { held: it.held, record: rows[it.index].capture })
  closed_to = closings.after_changes(operator, edit tx, changes)
  corrections = List.filled_by(contradicted.size, at => {
    it = contradicted[at]
    closings.kept_closed(it.held.id, rows[it.index].capture, closed_to[at])
  })

  // Those rows are locked, so each of these updates one, and none is added.
  tx.insert_all(table, corrections, on_conflict: """
    (address, captured_at) do update set
      status = excluded.status, is_replayable = excluded.is_replayable, access = excluded.access,
      refers_to = excluded.refers_to, original_address = excluded.original_address,
      original_at = excluded.original_at, digest = excluded.digest, may_lack_location = false,
      closed_to = excluded.closed_to
    """)
}

// Returns the place of the first record, as they were sent, whose address and time have another
// record or a removed capture's row. Sorting before the join lets Postgres stop at that one.
fn first_unheld(operator: Operator, edit tx: Tx, rows: [Pending]) -> Int? {
  tx.one<Int>("""
    select sent.place
    from (
      select * from unnest(
        {rows.map(it => it.place)}::bigint[],
        {rows.map(it => it.capture.address)}::text[],
        {rows.map(it => it.capture.captured_at)}::timestamptz[],
        {rows.map(it => it.capture.digest)}::bytea[],
        {rows.map(it => it.older_digest)}::bytea[]
      ) as sent (place, address, captured_at, digest, older_digest)
      order by place
    ) as sent
    join {operator.captures_to_upload()}
      on capture.address = sent.address and capture.captured_at = sent.captured_at
    where capture.is_removed or (capture.digest <> sent.digest and not ({older_redirects.matches}))
    order by sent.place limit 1
    """)
}
