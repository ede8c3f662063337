// A curator's closing lasts, whatever an operator does. ./closing_model draws these steps at
// random.
import error
import sql
import tasks
import server/db
import server/scenarios
import server/test_db
import /src/access
import /src/level { Level }
import /src/main { with_server }
import ./helpers {
  Record, access_of, add_account, admin, contradicts, counts, detail, held, id_of, keyed, listing,
  on_site, orphans, record, remove, replacing, report, revisit, set_access, sheet_revisit, summary,
  upload,
}

with main

// ## Uploads and removals

test "a curator closes a capture, and uploading it again doesn't open it" {
  with_server(() => {
    (olu, cy) = (add_account("olu", "operator", "public"), add_account("cy", "curator", "public"))
    _ = upload([record("p", ["a"])], olu)
    id = id_of("p")
    expect cy.get("/captures/{id}").text_at("references.0.address") == on_site("a")
    expect set_access(id, :staff, olu) == 403 and set_access(id, :staff, cy) == 204

    expect upload([record("p", ["a"])], olu).int_at("already_held") == 1
    expect admin().get("/captures/{id}").text_at("access") == "staff"

    // It's now above both of their clearances.
    expect cy.get("/captures/{id}").status() == 404 and set_access(id, :public, cy) == 404
    expect remove(id, olu) == 404
  })
}

// Removes the only capture of p, uploads it at this level, and returns the access that it then has.
fn remove_and_upload(access: Level) -> Level? {
  expect remove(id_of("p")) == 204
  expect upload([record("p", access: access)]).body == `{"added":1,"already_held":0}`
  access_of("p")
}

test "a closing outlasts removals and a restart, until a curator opens the capture" {
  with_server(() => {
    (olu, cy) = (add_account("olu", "operator"), add_account("cy", "curator"))
    _ = upload([record("p")], olu)
    id = id_of("p")
    expect set_access(id, :staff, cy) == 204 and remove(id, olu) == 204
    expect admin().get("/captures/{id}").status() == 404
    expect summary(report("p")) == "p:not_captured"
    expect held("p").is_empty()

    again = [record("p", ["a.css"])]
    expect upload(again, olu).body == `{"added":1,"already_held":0}`
    expect summary(report("p")) == "p:closed" and access_of("p") == :staff
    expect upload(again, olu).body == `{"added":0,"already_held":1}`

    scenarios.kill()
    scenarios.start([])
    expect remove_and_upload(:public) == :staff
    expect set_access(id_of("p"), :public, cy) == 204
    expect remove_and_upload(:public) == :public
  })
}

test "a stricter record doesn't change what a curator set" {
  with_server(() => {
    _ = upload([record("p")])
    expect set_access(id_of("p"), :reading_room) == 204
    expect remove_and_upload(:staff) == :staff
    expect remove_and_upload(:public) == :reading_room
  })
}

test "an access that no curator set is forgotten with its capture" {
  with_server(() => {
    _ = upload([record("p", access: :staff)])
    expect remove_and_upload(:public) == :public
    expect report("p").json_at("complete") == "true"
  })
}

fn is_refused(statement: sql.Statement) -> Bool {
  with db.Pool = db.new_pool(), db.Db = test_db.of_scene() {
    db.transaction(tx => {
      _ = tx.execute_and_count(statement)
      false
    }) catch error.Error { .. } {
      true
    }
  }
}

test "the database won't open a closed capture, or delete its row" {
  with_server(() => {
    _ = upload([record("p")])
    expect set_access(id_of("p"), :reading_room) == 204
    table = access.every_capture_to_change()
    expect not is_refused("update {table} set access = 'staff' where id > 0")
    expect is_refused("update {table} set access = 'public' where id > 0")
    expect is_refused("delete from {table} where id > 0")
  })
}

// ## Corrections

test "a curator's opening lasts while its record is sent again, and a correction may undo it" {
  with_server(() => {
    hidden = record("p", access: :staff)
    _ = upload([hidden])
    expect set_access(id_of("p"), :public) == 204 and report("p").json_at("complete") == "true"
    expect replacing([hidden]).body == counts(already_held: 1)
    expect report("p").json_at("complete") == "true"

    expect replacing([Record { ..hidden, status: 203 }]).body == counts(replaced: 1)
    expect summary(report("p")) == "p:closed"
  })
}

test "one upload keeps a removed capture's closing and an original's, once it has `replace`" {
  with_server(() => {
    _ = upload([
      record("p", date: "2018-01-10"),
      revisit("p", "2020-01-10", "2018-01-10"),
      record("a"),
      record("b"),
    ])
    id = id_of("p")
    expect set_access(id_of("p", "2018-01-10"), :reading_room) == 204
    expect set_access(id_of("a"), :staff) == 204 and remove(id_of("a")) == 204

    (records, client) = (["c", "a", "p", "b"].map(name => record(name)), keyed(admin(), "k"))
    expect contradicts(upload(records, client), 2)
    expect held("a").is_empty() and held("c").is_empty()

    expect replacing(records, client).body == counts(added: 2, replaced: 1, already_held: 1)
    expect access_of("a") == :staff
    expect id_of("p") == id and access_of("p") == :reading_room
  })
}

// ## Revisits

test "a revisit competes with other captures, and closing it closes only that one" {
  with_server(() => {
    _ = upload([
      record("site.css", ["a.png"], date: "2018-01-10"),
      revisit("site.css", "2020-01-08", "2018-01-10"),
      revisit("site.css", "2020-01-10", "2019-01-01"),
      record("site.css", ["b.png"], date: "2020-01-12"),
    ])
    expect summary(report("site.css")) == "site.css:present@2020-01-08 a.png:not_captured"

    expect set_access(id_of("site.css", "2020-01-08"), :staff) == 204
    expect summary(report("site.css")) == "site.css:present@2020-01-12 b.png:not_captured"
    expect report("site.css", "at=2018-01-10").int_at("resources.0.capture.id")
      == id_of("site.css", "2018-01-10")
  })
}

test "a revisit's closing outlasts its removal" {
  with_server(() => {
    _ = upload([record("site.css", date: "2018-01-10"), sheet_revisit()])
    id = id_of("site.css", "2020-01-09")
    expect set_access(id, :staff) == 204 and remove(id) == 204
    expect summary(report("site.css", "at=2020-01-10&reader=staff"))
      == "site.css:outside_window@2018-01-10"

    expect upload([sheet_revisit()]).int_at("added") == 1
    expect summary(report("site.css")) == "site.css:outside_window@2018-01-10"
    expect summary(report("site.css", "at=2020-01-10&reader=staff"))
      == "site.css:present@2020-01-09"
  })
}

test "closing an original closes its revisits, and to those below it, it's as if it were gone" {
  with_server(() => {
    original = record("site.css", ["logo.png"], date: "2018-01-10")
    _ = upload([record("page", ["site.css"]), original, sheet_revisit(), record("logo.png")])
    expect set_access(id_of("site.css", "2018-01-10"), :staff) == 204
    expect summary(report("page")) == "page:present@2020-01-10 site.css:closed"
    expect summary(report("page", "at=2020-01-10&reader=staff"))
      == "page:present@2020-01-10 site.css:present@2020-01-09 logo.png:present@2020-01-10"

    outside = add_account("outside", "curator", "public")
    expect summary(report("page", client: outside))
      == "page:present@2020-01-10 site.css:original_missing"
    expect orphans().is_empty() and orphans(outside) == ["site.css@2020-01-09"]
    shown = detail("site.css", "2020-01-09", outside)
    expect shown.json_at("is_replayable") == "false" and shown.json_at("references") == "[]"

    paths: List<Text> = [
      "/report?page={on_site("page")}&at=2020-01-10",
      "/captures?address={on_site("site.css")}",
      "/captures/{shown.int_at("id")}",
      "/revisits/orphaned",
    ]
    before = paths.map(path => outside.get(path).body)
    expect remove(id_of("site.css", "2018-01-10")) == 204
    expect paths.map(path => outside.get(path).body) == before

    // The row that remembers the closing isn't an original.
    expect summary(report("site.css", "at=2020-01-10&reader=staff")) == "site.css:original_missing"
    expect upload([original]).int_at("added") == 1
    expect summary(report("page")) == "page:present@2020-01-10 site.css:closed"
    expect paths.map(path => outside.get(path).body) == before
  })
}

test "a correction doesn't open a closed capture or its revisit, and the closing is still remembered" {
  with_server(() => {
    _ = upload([record("site.css", date: "2018-01-10"), sheet_revisit()])
    id = id_of("site.css", "2018-01-10")
    expect set_access(id, :reading_room) == 204
    corrected = record("site.css", ["new.png"], date: "2018-01-10")
    expect replacing([Record { ..copy corrected, access: :staff }]).body == counts(replaced: 1)
    expect summary(report("site.css", "at=2020-01-10&reader=reading_room")) == "site.css:closed"

    expect replacing([corrected]).body == counts(replaced: 1)
    expect replacing([corrected]).body == counts(already_held: 1)
    expect summary(report("site.css")) == "site.css:closed"
    expect summary(report("site.css", "at=2020-01-10&reader=reading_room"))
      == "site.css:present@2020-01-09 new.png:not_captured"

    expect remove(id) == 204 and replacing([corrected]).body == counts(added: 1)
    expect admin().get("/captures/{id}").status() == 404
    expect summary(report("site.css")) == "site.css:closed"
  })
}

test "a revisit that's corrected into a full record keeps its original's closing, as its own" {
  with_server(() => {
    (olu, cy) = (add_account("olu", "operator", "public"), add_account("cy", "curator"))
    _ = upload([record("d/p", date: "2018-01-10"), revisit("d/p", "2020-01-10", "2018-01-10")])
    expect set_access(id_of("d/p", "2018-01-10"), :staff, cy) == 204
    expect replacing([record("d/p")], olu).body == counts(replaced: 1)
    shown = detail("d/p")
    expect shown.text_at("access") == "staff" and not shown.contains("revisit_of")
    expect summary(report("d/p", client: cy)) == "d/p:closed"
    expect replacing([record("d/p")], olu).body == counts(already_held: 1)

    expect set_access(id_of("d/p", "2018-01-10"), :public, cy) == 204
    expect summary(report("d/p", client: cy)) == "d/p:outside_window@2018-01-10"
    expect set_access(id_of("d/p"), :public, cy) == 204
    expect report("d/p").json_at("complete") == "true"
  })
}

test "a removed revisit keeps the closing of its removed original" {
  with_server(() => {
    _ = upload([record("d/p", date: "2018-01-10"), revisit("d/p", "2020-01-10", "2018-01-10")])
    expect set_access(id_of("d/p", "2018-01-10"), :reading_room) == 204
    for it in held("d/p") { expect remove(it.id) == 204 }
    expect upload([record("d/p")]).int_at("added") == 1
    expect detail("d/p").text_at("access") == "reading_room"
    expect summary(report("d/p")) == "d/p:closed"
    expect summary(report("d/p", "at=2020-01-10&reader=reading_room")) == "d/p:present@2020-01-10"
  })
}

test "a removed revisit keeps nothing of an access that no curator set" {
  with_server(() => {
    _ = upload([
      record("d/p", access: :staff, date: "2018-01-10"),
      revisit("d/p", "2020-01-10", "2018-01-10"),
    ])
    for it in held("d/p") { expect remove(it.id) == 204 }
    expect upload([record("d/p")]).int_at("added") == 1
    expect detail("d/p").text_at("access") == "public"
    expect report("d/p").json_at("complete") == "true"
  })
}

// ## Races

test "however uploads race with a closing and a removal, the capture stays closed" {
  set_time_limit(120s)
  with_server(() => {
    records = [record("p")]
    _ = upload(records)
    id = id_of("p")
    added = simulate(only: [], () => tasks.map_index(3, i => {
      if i > 0 { return upload(records).int_at("added") }
      expect set_access(id, :staff) == 204 and remove(id) == 204
      0
    }))

    expect added.sum() + upload(records).int_at("added") == 1
    expect access_of("p") == :staff
  })
}

test "however a correction races with a closing and a removal, the capture stays closed" {
  set_time_limit(120s)
  (is_closed, is_removed) = each((true, false), (true, true), (false, true))
  with_server(() => {
    _ = upload([record("p")])
    (id, corrected) = (id_of("p"), [record("p", ["a"])])
    added = simulate(only: [], () => tasks.map_index(2, i => {
      if i == 0 { return replacing(corrected).int_at("added") }
      if is_closed { expect set_access(id, :staff) == 204 }
      if is_removed { expect remove(id) == 204 }
      0
    }))

    expect added.sum() + upload(corrected).int_at("added") == if is_removed { 1 } else { 0 }
    expect (id_of("p") != id) == is_removed and (access_of("p") == :staff) == is_closed
  })
}

test "however a revisit and a report race with its original's removal and return, a closing holds" {
  set_time_limit(120s)
  with_server(() => {
    _ = upload([record("site.css", date: "2018-01-10")])
    id = id_of("site.css", "2018-01-10")
    expect set_access(id, :staff) == 204
    _ = simulate(only: [], () => tasks.map_index(3, i => {
      match i {
        0 => expect upload([sheet_revisit()]).int_at("added") == 1
        1 => expect remove(id) == 204
          and upload([record("site.css", ["new.png"], date: "2018-01-10")]).status() == 200
        else => expect summary(report("site.css")) is "site.css:closed"
          | "site.css:original_missing" | "site.css:not_captured"
      }
    }))

    expect summary(report("site.css")) == "site.css:closed"
    expect summary(report("site.css", "at=2020-01-10&reader=staff"))
      == "site.css:present@2020-01-09 new.png:not_captured"
  })
}

test "a revisit that a curator has seen closed stays closed, whatever an operator had begun" {
  set_time_limit(120s)
  (is_removed, is_original_late) = (each(false, true), each(false, true))
  with_server(() => {
    _ = upload([revisit("d/p", "2020-01-10", "2018-01-10")])
    id = id_of("d/p")
    if not is_original_late { _ = upload([record("d/p", date: "2018-01-10")]) }
    seen_closed = simulate(only: [], () => tasks.map_index(2, i => {
      if i == 0 {
        if is_removed { expect remove(id) == 204 }
        expect replacing([record("d/p")]).status() == 200
        return false
      }

      if is_original_late { _ = upload([record("d/p", date: "2018-01-10")]) }
      expect set_access(id_of("d/p", "2018-01-10"), :staff) == 204
      listing("d/p").contains("revisit_of")
    }))

    if seen_closed[1] { expect summary(report("d/p")) == "d/p:closed" }
  })
}
