// Collections, which are the lists of pages that curators care about.
import error
import json { Json }
import sql { Row }
import server/db { Page, Tx }
import server/http { Created }
import server/owned
import server/row
import server/verbs { Verbs }
import ./access { Bearer, CollectionPages, Curator, Member }
import ./address { Address }

// A collection is judged in one request.
const max_pages = 10_000

pub fn add_routes(edit router: http.Router<Bearer>) {
  router.query("GET /collections", list_collections)
  router.change("POST /collections", add_collection)
  router.change("DELETE /collections/:id", remove_collection)
  router.query("GET /collections/:id/pages", list_pages)
  router.change("DELETE /collections/:id/pages", remove_page)
  router.with(http.Options { max_body: 2 << 20, cpu: 2s }, large => {
    large.change("POST /collections/:id/pages", add_pages)
  })
}

data Collection is Json, Row { id: Int, name: Text }

fn list_collections(member: Member, edit tx: Tx, paging: owned.Wanted<100>) -> Page<Collection> {
  tx.page<Collection>(member.collections(), "id", paging.page())
}

type Name = Text where 1 <= it.char_count() <= 200
data NewCollection is Json { name: Name }
data Added is Json, Row { id: Int }

fn add_collection(curator: Curator, edit tx: Tx, new: NewCollection) -> Created<Added> {
  added = tx.execute_one<Added>("""
    insert into {curator.collections()} (name) values ({new.name})
    on conflict (name) do nothing returning id
    """)
  Created(added else fail error.conflict("That name is taken.", code: "name_taken"))
}

fn remove_collection(curator: Curator, edit tx: Tx, id: Int) {
  tx.must_change("delete from {curator.collections()} where id = {id}")
}

// Fails with 404 if there's no such collection.
fn pages_in(member: Member, edit tx: Tx, id: Int) -> sql.Rows<CollectionPages> {
  _ = error.found(tx.find<Collection>(member.collections(), id))
  member.collection_pages().where("collection_id = {id}")
}

pub fn all_pages(member: Member, edit tx: Tx, id: Int) -> List<Address> {
  pages = pages_in(member, edit tx, id)
  tx.all<Address>("select address from {pages} order by address")
}

data Listed is Json, Row { address: Address }

fn list_pages(member: Member, edit tx: Tx, id: Int, paging: owned.Wanted<1_000>) -> Page<Listed> {
  pages = pages_in(member, edit tx, id)
  tx.page<Listed>(pages, "address", paging.page())
}

type SentPages = List<Text> where it.size <= max_pages
data NewPages is Json { pages: SentPages }
data NewPage is Row { collection_id: Int, address: Address }
data Counts is Json { added: Int, pages: Int }

fn add_pages(curator: Curator, edit tx: Tx, id: Int, new: NewPages) -> Counts {
  pages = pages_in(curator.member, edit tx, id)
  var rows = List<NewPage>()
  for index, text in new.pages {
    page = Address.parse(text) else fail address.invalid("pages[{index}]")
    rows.push(NewPage { collection_id: id, address: page })
  }

  // Two requests that overlap take their keys in the same order, so they can't deadlock.
  rows.sort_by(it => Str(it.address))
  added = tx.insert_all_new_and_count(curator.collection_pages(), "collection_id, address", rows)
  total = row.required(tx.one<Int>("select count(*) from {pages}"))
  if total > max_pages {
    fail error.conflict("A collection can have at most {max_pages} pages.", code: "collection_full")
  }

  Counts { added, pages: total }
}

data OfAddress is http.Query { address: Text }

fn remove_page(curator: Curator, edit tx: Tx, id: Int, query: OfAddress) {
  page = Address.parse(query.address) else fail address.invalid("address")
  tx.must_change(
    "delete from {curator.collection_pages()} where collection_id = {id} and address = {page}"
  )
}
