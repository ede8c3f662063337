// The routes that show the captures that are held, set their access and remove them.
import error
import format
import json { Json }
import server/db { Page, Tx }
import server/http
import server/owned
import server/verbs { Verbs }
import ./access { Bearer, Curator, Member, Operator }
import ./address { Address }
import ./capture { Capture, CaptureRow, Reference }
import ./closings
import ./level { Level }
import ./revisits { Fetched }

pub fn add_routes(edit router: http.Router<Bearer>) {
  router.query("GET /captures", list_captures)
  router.query("GET /captures/:id", show_capture)
  router.change("PUT /captures/:id/access", set_access)
  router.change("DELETE /captures/:id", remove_capture)
  router.query("GET /revisits/orphaned", list_orphaned)
}

data OfAddress is http.Query { address: Text }

fn list_captures(
  member: Member,
  edit tx: Tx,
  query: OfAddress,
  paging: owned.Wanted<1_000>,
) -> Page<Capture> {
  wanted = Address.parse(query.address) else fail address.invalid("address")
  revisits.keep_to_indexes(edit tx)
  rows = revisits.with_originals(member.captures()).where("address = {wanted}")
  page = tx.page<CaptureRow>(rows, "captured_at", paging.page())
  Page { items: page.items.map(row => row.capture()), next: page.next }
}

data Orphan is Json { capture: format.Flat<Capture>, address: Address }

fn list_orphaned(member: Member, edit tx: Tx, paging: owned.Wanted<1_000>) -> Page<Orphan> {
  revisits.keep_to_indexes(edit tx)
  rows = revisits.with_originals(member.captures()).where("{revisits.is_orphaned}")
  page = tx.page<Fetched>(rows, "address, captured_at", paging.page())
  items =
    page.items.map(it => Orphan { capture: format.Flat(it.row.capture()), address: it.address })
  Page { items, next: page.next }
}

data Detail is Json { capture: format.Flat<Capture>, address: Address, references: List<Reference> }

fn show_capture(member: Member, edit tx: Tx, id: Int) -> Detail {
  found = error.found(tx.find<Fetched>(revisits.with_originals(member.captures()), id))
  Detail {
    capture: format.Flat(found.row.capture()),
    address: found.address,
    references: found.refers_to.value,
  }
}

data NewAccess is Json { access: Level }

fn set_access(curator: Curator, edit tx: Tx, id: Int, new: NewAccess) {
  closings.set(curator, edit tx, id, new.access)
}

fn remove_capture(operator: Operator, edit tx: Tx, id: Int) {
  closings.remove(operator, edit tx, id)
}
