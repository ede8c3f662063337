// The rule that a closing lasts. A capture's row has `closed_to`, and whatever an operator removes
// or uploads, no capture at that address and time is more open than that.
//
// `closed_to` is the access that a curator last set there, unless the capture has inherited a
// stricter one since. A revisit is closed along with its original, so it inherits the original's
// `closed_to` when it's removed or stops naming it. Having none is the same as `public`.
import error
import sql { Row }
import server/db { Tx }
import ./access { Curator, Operator }
import ./address { Address }
import ./level { Level }
import ./records { NewCapture }

// This is the only way to loosen a closing. The digest stays as it was, so uploading the same
// record again doesn't undo it.
pub fn set(curator: Curator, edit tx: Tx, id: Int, setting: Level) {
  tx.must_change("""
    update {curator.captures_to_open_or_close()}
    set access = {setting}, closed_to = {setting} where id = {id}
    """)
}

// ## Saving a record under a closing

pub data KeptClosed is Row { id: Int, capture: NewCapture, closed_to: Level }

// The row for a record, given the closing at its address and time.
pub fn kept_closed(id: Int, record: NewCapture, closed_to: Level) -> KeptClosed {
  claim result.id == id and result.closed_to == closed_to
  claim Int(result.capture.access) == max(Int(record.access), Int(closed_to))

  // No record lets in a reader whom the curator shut out.
  claim every reader: Level {
    if level.may_open(reader, result.capture.access) { level.may_open(reader, closed_to) }
  }

  access = level.stricter(closed_to, record.access)
  KeptClosed { id, capture: NewCapture { ..copy record, access }, closed_to }
}

// ## Removed captures

// Removes a capture. If it's closed, itself or through its original, its row stays behind to
// remember that.
pub fn remove(operator: Operator, edit tx: Tx, id: Int) {
  table = operator.captures_to_remove()
  held = error.found(tx.find_for_update<Closing>(table, id))
  closed_to = after_changes(operator, edit tx, [Change { held, record: none }])[0]
  if closed_to == :public { return tx.must_change("delete from {table} where id = {id}") }
  tx.must_change("""
    update {table}
    set is_removed = true, refers_to = '[]', access = {closed_to}, closed_to = {closed_to}
    where id = {id}
    """)
}

data Remembered is Row { address: Address, captured_at: Moment, closed_to: Level }

// Deletes the rows that removed captures have left at these addresses and times, and returns their
// closings. The caller has to save a capture under each of those in the same transaction.
pub fn take_remembered(
  operator: Operator,
  edit tx: Tx,
  addresses: [Address],
  times: [Moment],
) -> Map<(Address, Moment), Level> {
  removed = tx.execute_all<Remembered>("""
    delete from {operator.captures_to_upload()}
    where is_removed and (address, captured_at) in (
      select * from unnest({addresses}::text[], {times}::timestamptz[]))
    returning address, captured_at, closed_to
    """)
  Map.of(removed, it => ((it.address, it.captured_at), it.closed_to))
}

// ## What a revisit inherits

// A held capture's own closing, and the original that it may inherit another from.
pub data Closing is Row {
  id: Int,
  closed_to: Level,
  original_address: Address?,
  original_at: Moment?,
}

// A held capture is about to be corrected to this record, or removed if there's none.
pub data Change { held: Closing, record: read NewCapture? }

fn Change.leaves_original(self) -> Bool {
  if @held.original_at is none { return false }
  record = @record else return true
  record.original_address != @held.original_address or record.original_at != @held.original_at
}

// Returns the `closed_to` that each capture has after its change. Call it before making any of the
// changes, so that what's inherited doesn't depend on their order.
pub fn after_changes(operator: Operator, edit tx: Tx, changes: [Change]) -> List<Level> {
  leaving = changes.filter(it => it.leaves_original()).map(it => it.held.id)
  inherited = lock_originals(operator, edit tx, leaving)
  changes.map(it => level.stricter(it.held.closed_to, inherited.get(it.held.id) else :public))
}

data Inherited is Row { id: Int, closed_to: Level }

// Locks the original of each of these revisits, even one that's hidden, removed or not there yet,
// and returns its `closed_to` by the revisit's id. It writes to do that, but leaves no row changed.
fn lock_originals(operator: Operator, edit tx: Tx, ids: [Int]) -> Map<Int, Level> {
  if ids.is_empty() { return Map() }
  table = operator.captures_to_inherit_from()

  // This transaction doesn't see a closing that was made since it began, so it has to conflict with
  // one, and be run again. It locks each original that it sees. For any other, it takes the key
  // with a row that it then deletes.
  placeholders = tx.execute_all<Int>("""
    insert into {table} (address, captured_at, status, is_replayable, access, refers_to, digest)
    select original_address, original_at, 0, false, 'public', '[]', ''::bytea
    from {table} revisit where revisit.id = any({ids}) and original_at is not null
    order by original_address, original_at
    on conflict (address, captured_at) do nothing returning id
    """)
  tx.execute("delete from {table} where id = any({placeholders})")
  found = tx.execute_all<Inherited>("""
    select revisit.id, original.closed_to
    from {table} revisit join {table} original
      on original.address = revisit.original_address and original.captured_at = revisit.original_at
    where revisit.id = any({ids})
    order by original.address, original.captured_at for share of original
    """)
  Map.of(found, it => (it.id, it.closed_to))
}
