// Joins each revisit to its original. That's done afresh in every statement, so a change to an
// original reaches all of its revisits at once, and it doesn't matter which was uploaded first.
import json
import sql { Row }
import server/db { Tx }
import ./access { Captures }
import ./address { Address }
import ./capture { CaptureRow, Reference }

pub data Resolved is Row {
  address: Address,
  row: CaptureRow,
  is_orphaned: Bool,
  refers_to: json.AsText<List<Reference>>,
}

// The same captures, in which a revisit that can be replayed has its original's references.
// An original is only looked for among these captures, so one that's hidden counts as not held.
pub fn resolve(captures: sql.Rows<Captures>) -> sql.Rows<Resolved> {
  """
    select own.address, own.id, own.captured_at, own.status, own.access,
      own.original_address, own.original_at, original.access as original_access,
      own.is_replayable or original.can_stand_in is true as is_replayable,
      own.original_at is not null and original.access is null as is_orphaned,
      case when original.can_stand_in then original.refers_to else own.refers_to end as refers_to
    from {captures} own left join lateral (
      select held.access, held.refers_to,
        held.original_at is null and held.status between 200 and 299 and held.status <> 206
          and (held.address = own.address or held.refers_to = '[]') as can_stand_in
      from {captures} held
      where own.original_at is not null
        and held.address = own.original_address and held.captured_at = own.original_at
      limit 1
    ) as original on true
    """
}

// Those that can be replayed. Errors are left out before the join, which makes them cheap to pass
// over.
pub fn replayable(captures: sql.Rows<Captures>) -> sql.Rows<Resolved> {
  resolve(captures.where("is_replayable or original_at is not null")).where("is_replayable")
}

// Call this before searching resolved captures. For the rest of the transaction, Postgres then
// walks an index in order, and stops once it has enough. If its statistics are stale, as after a
// large upload, it may otherwise resolve every capture and sort them, or scan the table for each
// original. It would also spend longer compiling these statements than running them.
pub fn keep_to_indexes(edit tx: Tx) {
  _ = tx.all<Text>("""
    select set_config(name, 'off', true)
    from unnest(array['enable_seqscan', 'enable_bitmapscan', 'enable_sort', 'jit']) as name
    """)
}
