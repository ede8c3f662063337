// Uploads with `replace`. What they do to a closed capture is in ./closings.
import tasks
import server/scenarios { TestClient }
import /src/main { with_server }
import ./helpers {
  Record, access_of, add_account, contradicts, counts, detail, held, id_of, is_bad, listing,
  missing_from, orphans, record, replacing, report, revisit, sheet_revisit, summary, upload,
  upload_with,
}

with main

fn sheet_304() -> Record { Record { ..sheet_revisit(), revisit_of: none } }

// Uploads a page whose sheet has a plain 304, makes that a revisit, and returns the operator.
fn upgrade_sheet() -> TestClient {
  olu = add_account("olu", "operator")
  _ = upload(
    [record("page", ["site.css"]), record("site.css", date: "2018-01-10"), sheet_304()],
    olu,
  )
  ids = held("site.css").map(it => it.id)
  expect contradicts(upload([sheet_revisit()], olu))
  expect contradicts(upload_with("false", [sheet_revisit()], olu))
  expect summary(report("page")) == "page:present@2020-01-10 site.css:outside_window@2018-01-10"

  expect replacing([sheet_revisit()], olu).body == counts(replaced: 1)
  reply = report("page")
  expect reply.json_at("complete") == "true" and reply.int_at("spread.seconds") == 86_400
  expect ids.size == 2 and held("site.css").map(it => it.id) == ids
  olu
}

test "one upload adds, corrects and recognizes, and a revisit follows its corrected original" {
  with_server(() => {
    olu = upgrade_sheet()
    records = [
      record("page", ["site.css"]),
      record("logo.png"),
      record("site.css", ["logo.png", "new.png"], date: "2018-01-10"),
    ]
    expect replacing(records, olu).body == counts(added: 1, replaced: 1, already_held: 1)
    expect summary(report("page"))
      == "page:present@2020-01-10 site.css:present@2020-01-09 logo.png:present@2020-01-10 "
        + "new.png:not_captured"
    expect missing_from(report("page")) == ["http://a.example/new.png"]
    expect replacing(records, olu).body == counts(already_held: 3)
  })
}

test "after a correction, the new record is already held and the old one contradicts" {
  with_server(() => {
    olu = upgrade_sheet()
    expect upload([sheet_revisit()], olu).body == `{"added":0,"already_held":1}`
    expect contradicts(upload([sheet_304()], olu))
    expect replacing([sheet_304()], olu).body == counts(replaced: 1)
    expect not detail("site.css", "2020-01-09").contains("revisit_of")
    expect summary(report("page")) == "page:present@2020-01-10 site.css:outside_window@2018-01-10"
  })
}

test "a correction can make an original an error, or a revisit an orphan" {
  with_server(() => {
    olu = upgrade_sheet()
    _ = replacing([Record { ..record("site.css", date: "2018-01-10"), status: 404 }], olu)
    expect summary(report("page")) == "page:present@2020-01-10 site.css:failed"
    expect orphans().is_empty()

    _ = replacing([revisit("site.css", "2020-01-09", "2017-01-01")], olu)
    expect summary(report("page")) == "page:present@2020-01-10 site.css:original_missing"
    expect orphans() == ["site.css@2020-01-09"]
  })
}

test "a correction opens a capture that no curator closed, however its address and time are written" {
  with_server(() => {
    olu = add_account("olu", "operator")
    _ = upload([record("logo.png", access: :staff)], olu)
    expect summary(report("logo.png")) == "logo.png:closed"

    respelled = Record {
      address: "HTTP://A.example:80/logo.png",
      captured_at: "2020-01-10T01:00:00+01:00",
    }

    expect replacing([respelled], olu).body == counts(replaced: 1)
    expect held("logo.png").size == 1 and report("logo.png").json_at("complete") == "true"
  })
}

test "content that's corrected to a redirect loses its references" {
  with_server(() => {
    _ = upload([record("site.css", ["a.png"])])
    _ = replacing([Record { ..record("site.css"), status: 301, location: "b.css" }])
    expect summary(report("site.css")) == "site.css:present@2020-01-10 b.css:not_captured"
    expect missing_from(report("site.css")) == ["http://a.example/b.css"]
  })
}

test "a bad `replace`, a bad record or a curator corrects nothing" {
  with_server(() => {
    _ = upload([sheet_304()])
    before = listing("site.css").body
    for bad in [`"yes"`, `"true"`, "1", "0", "null"] {
      expect is_bad(upload_with(bad, [sheet_revisit()]), "replace")
      expect listing("site.css").body == before
    }

    expect is_bad(replacing([Record { ..sheet_revisit(), status: 301 }]), "captures[0].status")
    expect listing("site.css").body == before

    expect replacing([sheet_revisit()], add_account("cy", "curator")).status() == 403
    expect listing("site.css").body == before
  })
}

test "a reply has `replaced` exactly if `replace` is true" {
  with_server(() => {
    expect replacing([]).body == counts()
    expect replacing([record("p")]).body == counts(added: 1)
    expect upload_with("false", [record("p")]).body == `{"added":0,"already_held":1}`
  })
}

test "one upload turns 1,000 plain 304s into revisits" {
  with_server(() => {
    revisits = List.filled_by(1_000, n => revisit("{n}", "2020-01-10", "2018-01-10"))
    _ = upload(revisits.map(it => Record { ..copy it, revisit_of: none }))
    expect replacing(revisits + [sheet_revisit()]).status() == 400
    expect replacing(revisits).body == counts(replaced: 1_000)
    expect orphans().size == 1_000
  })
}

test "an operator can correct a capture to any level, but not one that's above their clearance" {
  with_server(() => {
    olu = add_account("olu", "operator", "reading_room")
    _ = upload([record("p"), record("q")], olu)
    hidden = record("p", access: :staff)
    expect replacing([hidden], olu).body == counts(replaced: 1)
    expect replacing([hidden], olu).body == counts(already_held: 1)

    expect contradicts(replacing([record("q", ["a"]), record("r"), record("p")], olu), 2)
    expect replacing([record("p")], olu).body == upload([record("p")], olu).body
    expect access_of("p") == :staff and held("r").is_empty()
    expect summary(report("q")) == "q:present@2020-01-10"
  })
}

test "records of one capture in one upload have to agree, even with `replace`" {
  with_server(() => {
    (first, one, other) = (record("p"), record("p", ["a"]), record("p", ["b"]))
    expect contradicts(replacing([one, other]), 1) and upload([first]).int_at("added") == 1
    for pair in [[one, other], [first, one], [one, first]] {
      expect contradicts(replacing(pair), 1)
      expect summary(report("p")) == "p:present@2020-01-10"
    }

    expect replacing([one, one]).body == counts(replaced: 1, already_held: 1)
  })
}

// ## Races and failures

test "a report finds captures as they were or as they become, and never absent" {
  set_time_limit(120s)
  with_server(() => {
    _ = upload([record("page", ["a"]), record("a", ["old"])])
    corrections = [record("page", ["a", "b"]), record("a", ["new"])]
    _ = simulate(only: [], () => tasks.map_index(2, i => {
      if i == 0 {
        expect replacing(corrections).body == counts(replaced: 2)
      } else {
        for _ in 0..2 {
          expect summary(
            report("page")
          ) is "page:present@2020-01-10 a:present@2020-01-10 old:not_captured"
            | "page:present@2020-01-10 a:present@2020-01-10 b:not_captured new:not_captured"
        }
      }
    }))
  })
}

test "of corrections that race, those that agree count once, and rivals aren't mixed" {
  set_time_limit(120s)
  needs: List<Str> = ["x", each("x", "y")]
  with_server(() => {
    _ = upload([record("p"), record("q")])
    rivals = [
      [record("p", [needs[0]]), record("q", [needs[0]])],
      [record("q", [needs[1]]), record("p", [needs[1]])],
    ]
    replaced =
      simulate(only: [], () => tasks.map_index(2, i => replacing(rivals[i]).int_at("replaced")))
    statuses = rivals.map(records => upload(records).status()).sorted()
    if needs[0] == needs[1] {
      expect replaced.sorted() == [0, 2] and statuses == [200, 200]
    } else {
      expect replaced == [2, 2] and statuses == [200, 409]
    }
  })
}

test "whatever fails, a correction is saved with all of its upload or not at all" {
  set_time_limit(120s)
  with_server(() => {
    _ = upload([record("p")])
    (id, records) = (id_of("p"), [record("p", ["a"]), record("p", date: "2020-01-11")])
    first = simulate(() => replacing(records))
    again = replacing(records)
    expect again.body == counts(already_held: 2)
      or (again.body == counts(added: 1, replaced: 1) and first.end is not :status(200))
    expect id_of("p") == id
  })
}
