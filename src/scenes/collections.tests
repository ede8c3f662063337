// Collections, and the report that ranks their absent files.
import tasks
import /src/main { with_server }
import ./helpers {
  Link, Record, absent_files, add_account, add_collection, add_pages, admin, is_bad, on_site,
  record, upload,
}

with main

test "curators keep collections, which have each page once" {
  with_server(() => {
    (olu, cy) = (add_account("olu", "operator"), add_account("cy", "curator"))
    (id, other) = (add_collection("Election", ["b"], cy), add_collection("Floods", ["a"], cy))
    expect cy.post("/collections", `{"name":"Election"}`).status() == 409
    expect add_pages(id, ["a", "./a#top", "b"], cy).body == `{"added":1,"pages":2}`
    expect is_bad(add_pages(id, ["c", "\0"], cy), "pages[1]")
    expect add_pages(id, ["c"], olu).status() == 403

    expect cy.delete("/collections/{id}/pages?address={on_site("a")}").status() == 204
    expect olu.get("/collections/{id}/pages").json_at("items")
      == `[{"address":"http://a.example/b"}]`
    expect olu.get("/collections/{other}/pages").int_at("items.size") == 1

    expect cy.delete("/collections/{id}").status() == 204
    expect olu.get("/collections").int_at("items.size") == 1
    expect olu.get("/collections/{id}/pages").status() == 404
      and add_pages(id, ["c"]).status() == 404
  })
}

test "when two curators add a page at once, only one gets a collection's last place" {
  with_server(() => {
    names = List.filled_by(9_999, n => "{n}")
    id = add_collection("Large", names.map(name => name[..]))
    expect tasks.map_index(2, i => add_pages(id, ["last-{i}"]).status()).sorted() == [200, 409]
    expect add_pages(id, []).int_at("pages") == 10_000
  })
}

test "a collection's report ranks what's absent, as the archive now stands" {
  with_server(() => {
    _ = upload([
      record("one", ["style", "font", "logo"]),
      record("two", ["style"]),
      Record { ..record("three"), references: [Link { address: "logo", required: false }] },
      record("style", ["font"]),
      record("logo", access: :staff),
    ])
    path = "/collections/{add_collection("News", ["one", "two", "three"])}/report?at=2020-01-10"
    reply = admin().get(path)
    expect absent_files(reply) == "font:not_captured:2 logo:closed:1"
    expect reply.int_at("pages") == 3 and reply.int_at("complete_pages") == 1

    cy = add_account("cy", "curator", "public")
    expect absent_files(cy.get(path)) == "font:not_captured:2 logo:not_captured:1"
    expect cy.get("{path}&reader=staff").status() == 403

    first = admin().get("{path}&limit=1")
    expect absent_files(first) == "font:not_captured:2" and first.int_at("absent_files") == 2

    _ = upload([record("font", date: "2020-01-11")])
    expect admin().get(path).json_at("incomplete") == `["http://a.example/one"]`
    expect admin().get("{path}&reader=staff").int_at("complete_pages") == 3
    expect admin().get("/collections/99/report?at=2020-01-10").status() == 404
  })
}
