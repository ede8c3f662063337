// Revisits and their originals. Closing either is in ./closings.
import json
import server/scenarios { anonymous }
import /src/main { with_server }
import ./helpers {
  Link, Named, Record, add_account, add_collection, admin, contradicts, counts, detail, held, id_of,
  is_bad, listing, missing_from, name_of, on_site, orphans, orphans_in, record, remove, replacing,
  report, revisit, sheet_revisit, summary, upload,
}

with main

// The same revisit, with its original's address written just like this.
fn with_original_at(sent: Record, address: Str) -> Record {
  Record { ..sent, revisit_of: sent.revisit_of.map(it => Named { ..it, address }) }
}

const names_old_sheet: Str =
  `{"address":"http://a.example/site.css","captured_at":"2018-01-10T00:00:00.000Z"}`

// ## Uploading and showing

test "a revisit that says what a revisit can't is refused by name, and stops its whole upload" {
  with_server(() => {
    for (bad, field) in [
      (Record { ..sheet_revisit(), status: 301 }, "status"),
      (Record { ..sheet_revisit(), status: 206 }, "status"),
      (Record { ..sheet_revisit(), status: 404 }, "status"),
      (Record { ..sheet_revisit(), references: [Link { address: "a.png" }] }, "references"),
      (Record { ..sheet_revisit(), references: [Link { address: "data:,x" }] }, "references"),
      (Record { ..sheet_revisit(), location: on_site("logo.png") }, "location"),
      (Record { ..sheet_revisit(), location: "" }, "location"),
      (revisit("site.css", "2020-01-09", "2020-01-09"), "revisit_of.captured_at"),
      (revisit("site.css", "2020-01-09", "2020-01-10", "logo.png"), "revisit_of.captured_at"),
      (revisit("site.css", "2020-01-09", "-000001-12-31"), "revisit_of.captured_at"),
      (with_original_at(sheet_revisit(), "site.css"), "revisit_of.address"),
      (with_original_at(sheet_revisit(), ""), "revisit_of.address"),
    ] {
      expect is_bad(upload([bad, record("logo.png")]), "captures[0].{field}")
    }

    expect held("site.css").is_empty() and held("logo.png").is_empty()
  })
}

test "a revisit is already held however its original is written, and contradicts another or none" {
  with_server(() => {
    shortest =
      `{"captures":[{"address":"http://a.example/site.css","captured_at":"2020-01-09T00:00:00Z",`
        + `"status":304,"access":"public","revisit_of":{"captured_at":"2018-01-10T00:00:00Z"}}]}`
    expect admin().post("/captures", shortest).int_at("added") == 1
    respelled = Named {
      address: "http://A.example/site.css#x",
      captured_at: "2018-01-10T01:00:00+01:00",
    }

    for same in [sheet_revisit(), Record { ..sheet_revisit(), revisit_of: respelled }] {
      expect upload([same]).body == `{"added":0,"already_held":1}`
    }

    plain_304 = Record { ..record("logo.png", date: "2020-01-09"), status: 304 }
    expect upload([plain_304]).int_at("added") == 1
    for other in [
      revisit("site.css", "2020-01-09", "2018-01-11"),
      revisit("site.css", "2020-01-09", "2018-01-10", "logo.png"),
      Record { ..sheet_revisit(), revisit_of: none },
      revisit("logo.png", "2020-01-09", "2018-01-10"),
    ] {
      expect contradicts(upload([other]))
    }

    expect listing("site.css").json_at("items.0.revisit_of") == names_old_sheet
    expect not listing("logo.png").contains("revisit_of")
  })
}

test "a revisit is shown as itself, with the references of an original within the clearance" {
  with_server(() => {
    outside = add_account("outside", "curator", "public")
    _ = upload([sheet_revisit()])
    alone = detail("site.css", "2020-01-09")
    expect alone.json_at("is_replayable") == "false" and alone.json_at("references") == "[]"
    expect alone.json_at("revisit_of") == names_old_sheet

    _ = upload([record("site.css", ["logo.png"], :staff, date: "2018-01-10")])
    expect detail("site.css", "2020-01-09").text_at("references.0.address") == on_site("logo.png")
    expect listing("site.css").json_at("items.1")
      == "\{\"id\":{alone.int_at("id")},"
        + `"captured_at":"2020-01-09T00:00:00.000Z","status":304,"is_replayable":true,`
        + `"access":"public","revisit_of":`
        + "{names_old_sheet}}"
    expect detail("site.css", "2020-01-09", outside).body == alone.body
    expect listing("site.css", outside).json_at("items.0.is_replayable") == "false"
  })
}

test "a revisit can be replayed from whole content, and from elsewhere if that has no references" {
  plain = record("site.css", date: "2018-01-10")
  (original, can_be_replayed) = each(
    (copy plain, true),
    (Record { ..copy plain, status: 204 }, true),
    (Record { ..copy plain, status: 299 }, true),
    (Record { ..copy plain, status: 199 }, false),
    (Record { ..copy plain, status: 206 }, false),
    (Record { ..copy plain, status: 304 }, false),
    (Record { ..copy plain, status: 301, location: on_site("logo.png") }, false),
    (Record { ..revisit("site.css", "2018-01-10", "2017-01-10"), status: 200 }, false),
    (record("logo.png", ["data:,x"], date: "2018-01-10"), true),
    (record("logo.png", [on_site("page")], date: "2018-01-10"), false),
  )
  with_server(() => {
    later = revisit("site.css", "2020-01-09", "2018-01-10", name_of(original.address))
    expect upload([record("site.css", date: "2017-01-10"), original, later]).int_at("added") == 3
    shown = detail("site.css", "2020-01-09")
    expect shown.json_at("is_replayable") == "{can_be_replayed}"
      and shown.json_at("references") == "[]"
  })
}

// ## Reports

test "a revisit is judged at its own time, and leads where its original does" {
  with_server(() => {
    _ = upload([
      record("page", ["site.css"]),
      record("site.css", ["logo.png"], date: "2018-01-10"),
      sheet_revisit(),
    ])
    expect summary(report("page"))
      == "page:present@2020-01-10 site.css:present@2020-01-09 logo.png:not_captured"

    reply = report("page")
    expect reply.json_at("resources.1.capture") == listing("site.css").json_at("items.1")
    expect reply.int_at("resources.1.capture.status") == 304
    expect reply.json_at("resources.1.capture.is_replayable") == "true"
    expect reply.json_at("resources.1.capture.revisit_of") == names_old_sheet
    expect missing_from(reply) == [on_site("logo.png")]
    expect reply.text_at("resources.2.referrer") == on_site("site.css")
    expect reply.int_at("spread.seconds") == 86_400

    _ = upload([record("logo.png")])
    expect report("page").json_at("complete") == "true"
  })
}

test "a revisit of another address is used only if its original has no references" {
  with_server(() => {
    other_logo = revisit("logo.png?v=2", "2020-01-10", "2018-01-10")
    _ = upload([
      record("logo.png", date: "2018-01-10"),
      record("site.css", ["logo.png"], date: "2018-01-10"),
      Record { ..with_original_at(other_logo, "HTTP://A.example:80/logo.png"), status: 200 },
      Record { ..revisit("site.css?v=2", "2020-01-10", "2018-01-10", "site.css"), status: 200 },
    ])
    reply = report("logo.png?v=2")
    expect reply.json_at("complete") == "true" and reply.int_at("resources.size") == 1
    expect reply.int_at("spread.seconds") == 0
    expect summary(report("site.css?v=2")) == "site.css?v=2:failed" and orphans().is_empty()
  })
}

test "an original's reference to its own fragment strands a revisit of another address" {
  with_server(() => {
    later = revisit("p", "2020-01-10", "2018-01-10", "i.svg")
    _ = upload([record("i.svg", ["#grad"], date: "2018-01-10"), later])
    expect summary(report("p")) == "p:failed" and orphans().is_empty()

    expect replacing([record("i.svg", date: "2018-01-10")]).body == counts(replaced: 1)
    expect report("p").json_at("complete") == "true"
  })
}

test "an original that arrives late, or is removed and uploaded again, takes effect on its revisit" {
  with_server(() => {
    _ = upload([record("page", ["site.css"]), sheet_revisit()])
    expect summary(report("page")) == "page:present@2020-01-10 site.css:original_missing"
    path = "/collections/{add_collection("News", ["page"])}"
    expect admin().get("{path}/report?at=2020-01-10").json_at("absent")
      == `[{"address":"http://a.example/site.css","state":"original_missing","pages_affected":1}]`
    expect orphans() == ["site.css@2020-01-09"]

    _ = upload([record("site.css", date: "2018-01-10")])
    expect report("page").json_at("complete") == "true" and orphans().is_empty()

    expect remove(id_of("site.css", "2018-01-10")) == 204
    _ = upload([record("site.css", ["new.png"], date: "2018-01-10")])
    expect missing_from(report("page")) == ["http://a.example/new.png"]
  })
}

test "a revisit of a revisit or of an error is passed over, though its original isn't missing" {
  with_server(() => {
    _ = upload([
      record("site.css", date: "2018-01-10"),
      revisit("site.css", "2019-01-10", "2018-01-10"),
      revisit("site.css", "2020-01-10", "2019-01-10"),
      Record { ..record("logo.png", date: "2018-01-10"), status: 404 },
      revisit("logo.png", "2020-01-10", "2018-01-10"),
    ])
    expect summary(report("site.css")) == "site.css:outside_window@2019-01-10"
    expect summary(report("logo.png")) == "logo.png:failed"

    _ = upload([revisit("logo.png", "2020-01-11", "2017-01-01")])
    expect summary(report("logo.png")) == "logo.png:original_missing"
    expect orphans() == ["logo.png@2020-01-11"]
  })
}

// ## Orphans

test "orphaned revisits are listed as captures are, by address and time, in pages" {
  with_server(() => {
    outside = add_account("outside", "operator", "public")
    longest = "m".repeat(2_048 - on_site("").size)
    _ = upload([
      sheet_revisit(),
      revisit("site.css", "0000-01-02", "0000-01-01"),
      revisit(longest, "2020-01-01", "2018-01-10"),
      revisit("logo.png", "2020-01-20", "2018-01-10"),
      Record { ..revisit("logo.png", "2020-01-21", "2018-01-10"), access: :staff },
    ])

    var reply = outside.get("/revisits/orphaned?limit=1"), listed = orphans_in(reply)
    expect reply.json_at("items.0")
      == listing("logo.png").json_at("items.0").trim_suffix("}")
        + `,"address":"http://a.example/logo.png"}`
    while json.parse(reply.body).at("next").opt_text() is some(next) {
      reply = outside.get("/revisits/orphaned?limit=1&after={next}")
      listed += orphans_in(reply)
    }

    expect listed == [
      "logo.png@2020-01-20",
      "{longest}@2020-01-01",
      "site.css@0000-01-02",
      "site.css@2020-01-09",
    ]
    expect orphans().size == 5 and anonymous().get("/revisits/orphaned").status() == 401
  })
}
