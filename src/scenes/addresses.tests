// How addresses, references and locations are read in a request.
import json
import /src/main { with_server }
import ./helpers {
  Record, add_collection, admin, is_bad, missing_from, on_site, record, report, summary, upload,
}

with main

// ## Escapes

test "only a needless escape makes no difference to an address" {
  with_server(() => {
    _ = upload([record("d/p", ["logo@2x.png", "a~.png", "./cam12:30.jpg"])])
    _ = upload([record("d/logo%402x.png"), record("d/a%7E.png"), record("d/cam12:30.jpg")])
    reply = report("d/p")
    expect reply.int_at("resources.size") == 4 and missing_from(reply) == [on_site("d/logo@2x.png")]
  })
}

// ## Backslashes and line breaks

test "a file that's written with backslashes or line breaks is the same file" {
  with_server(() => {
    image = record("d/img/a.png")
    page = record("d/p", ["img/a.png", `img\a.png`, `\d\img\a.png`, "img/\n\ta.png"])
    expect upload([image, page]).status() == 200

    reply = report("d/p")
    expect reply.json_at("complete") == "true" and reply.int_at("resources.size") == 2
    expect admin().get("/report?page={`http://a.example\d\p`.percent_encode()}&at=2020-01-10").body
      == reply.body
  })
}

test "backslashes can begin a host, but aren't slashes when they're escaped or in a query" {
  with_server(() => {
    page = record("d/p", [`\\cdn.example\x.js`, "a%5Cb.png", `q?p=x\y`, "da\nta:,x"])
    expect upload([page]).status() == 200
    expect missing_from(report("d/p")).sorted() == [
      "http://a.example/d/a%5Cb.png",
      "http://a.example/d/q?p=x%5Cy",
      "http://cdn.example/x.js",
    ]
  })
}

test "a redirect requires a location that's written with a backslash" {
  with_server(() => {
    expect upload([Record { ..record("d/p"), status: 301, location: `..\home` }]).status() == 200
    expect missing_from(report("d/p")) == ["http://a.example/home"]
  })
}

test "every route that takes an address reads it in the same way" {
  loose = each(`http:\\a.example\d\p`, "ht\ttp://a.\r\nexample/d/\np")
  with_server(() => {
    expect upload([Record { ..record("d/p"), address: loose }]).status() == 200
    expect upload([record("d/p")]).int_at("already_held") == 1
    escaped = loose.percent_encode()
    expect admin().get("/report?page={escaped}&at=2020-01-10").body == report("d/p").body
    expect admin().get("/captures?address={escaped}").int_at("items.size") == 1

    pages = "/collections/{add_collection("News", [])}/pages"
    both = json.object().put("pages", [loose, on_site("d/p")]).finish()
    expect admin().post(pages, both).body == `{"added":1,"pages":1}`
    expect admin().delete("{pages}?address={escaped}").status() == 204
  })
}

// ## Colons

test "a colon in a file name, or the capture's own scheme, leaves a reference relative" {
  with_server(() => {
    page = record("d/p", [
      "12:30.jpg", "cam_12:30.jpg", "Shot at 12:30.png", "HTTP:a.png", "http:/a.png",
    ])
    expect upload([page]).status() == 200
    paths = ["/a.png", "/d/12:30.jpg", "/d/Shot%20at%2012:30.png", "/d/a.png", "/d/cam_12:30.jpg"]
    expect missing_from(report("d/p")).sorted() == paths.map(path => "http://a.example{path}")
  })
}

test "a reference with another scheme is refused, and a location may have a colon" {
  with_server(() => {
    for reference in ["cam12:30.jpg", "https:a.png"] {
      expect is_bad(upload([record("d/p", [reference])]), "captures[0].references[0].address")
    }

    expect upload([Record { ..record("d/p"), status: 301, location: "12:30.html" }]).status() == 200
    expect summary(report("d/p")) == "d/p:present@2020-01-10 d/12:30.html:not_captured"
    expect missing_from(report("d/p")) == ["http://a.example/d/12:30.html"]
  })
}

// ## What can't be read

test "a reference that still can't be read is still refused" {
  with_server(() => {
    for reference in [`file:///C:\a.gif`, "http://bücher.example/a"] {
      expect is_bad(upload([record("d/p", [reference])]), "captures[0].references[0].address")
      expect summary(report("d/p")) == "d/p:not_captured"
    }
  })
}

test "a redirect whose location can't be read is refused, and not passed over for an older page" {
  with_server(() => {
    moved = Record {
      ..record("page", date: "2020-01-11"),
      status: 301,
      location: "http://bücher.example/",
    }

    refused = upload([record("page"), moved])
    expect report("page", "at=2020-01-11").json_at("complete") == "false"
    expect is_bad(refused, "captures[1].location")
  })
}
