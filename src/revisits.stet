// Joins each revisit to its original. That's done afresh in every statement, so a change to an
// original reaches all of its revisits at once, and it doesn't matter which was uploaded first.
import json
import sql { Row }
import server/db { Tx }
import ./access { Captures }
import ./address { Address }
import ./capture { CaptureRow, Reference }

// A capture as it's fetched. A statement may leave its references unread, and give an empty list.
pub data Fetched is Row {
  address: Address,
  row: CaptureRow,
  refers_to: json.AsText<List<Reference>>,
  reference_bytes: Int,  // The size of the references as they're saved, for a report's limits.
}

// Each column of a Fetched but the two about its references.
pub const columns: Sql = """
  address, id, captured_at, status, can_be_replayed, access,
  original_address, original_at, original_access
  """

// A condition on fetched captures: it's a revisit whose original isn't among them.
pub const is_orphaned: Sql = "original_at is not null and original_access is null"

// The same captures, in which a revisit that can be replayed has its original's references.
// An original is only looked for among these captures, so one that's hidden counts as not held.
pub fn with_originals(captures: sql.Rows<Captures>) -> sql.Rows<Fetched> {
  """
    select own.address, own.id, own.captured_at, own.status, own.access,
      own.original_address, own.original_at, original.access as original_access,
      own.is_replayable or original.can_stand_in is true as can_be_replayed,
      used.refers_to, octet_length(used.refers_to) as reference_bytes
    from {captures} own left join lateral (
      select held.access, held.refers_to,
        held.original_at is null and held.status between 200 and 299 and held.status <> 206
          and (held.address = own.address or held.refers_to = '[]') as can_stand_in
      from {captures} held
      where own.original_at is not null
        and held.address = own.original_address and held.captured_at = own.original_at
      limit 1
    ) as original on true
    cross join lateral (
      select case when original.can_stand_in then original.refers_to else own.refers_to end
    ) as used (refers_to)
    """
}

// Those that can be replayed. Errors are left out before the join, which makes them cheap to pass
// over.
pub fn replayable(captures: sql.Rows<Captures>) -> sql.Rows<Fetched> {
  with_originals(captures.where("is_replayable or original_at is not null"))
    .where("can_be_replayed")
}

// Call this before searching joined captures. For the rest of the transaction, Postgres then
// walks an index in order, and stops once it has enough. If its statistics are stale, as after a
// large upload, it may otherwise join every capture and sort them, or scan the table for each
// original. It would also spend longer compiling these statements than running them.
pub fn keep_to_indexes(edit tx: Tx) {
  _ = tx.all<Text>("""
    select set_config(name, 'off', true)
    from unnest(array['enable_seqscan', 'enable_bitmapscan', 'enable_sort', 'jit']) as name
    """)
}
