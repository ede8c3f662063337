// Uploading records without `replace`, listing them and removing them.
import sql
import tasks
import /src/main { with_server }
import ./helpers {
  Link, Record, add_account, admin, contradicts, held, id_of, listing, midnight, record, remove,
  upload,
}

with main

test "operators upload, and each member lists the captures within their clearance" {
  with_server(() => {
    (olu, cy) = (add_account("olu", "operator"), add_account("cy", "curator", "reading_room"))
    records = [
      record("p", access: :reading_room, date: "2020-01-12"),
      record("p", access: :staff, date: "2020-01-11"),
      record("p"),
    ]
    expect upload(records, cy).status() == 403
    expect upload(records, olu).body == `{"added":3,"already_held":0}`
    expect upload([], olu).body == `{"added":0,"already_held":0}`

    expect listing("p", olu).int_at("items.size") == 3
    listed = listing("./p#top", cy)
    expect listed.int_at("items.size") == 2
      and listed.text_at("items.1.captured_at") == midnight("2020-01-12")
  })
}

test "a record that's sent again changes nothing, and one that differs stops its whole upload" {
  with_server(() => {
    _ = upload([record("p", ["a"])])
    again = upload([record("p", ["./a"]), record("q"), record("q")])
    expect again.body == `{"added":1,"already_held":2}`

    for other in [record("p", ["b"]), record("p", ["a"], :staff), record("r", ["a"])] {
      expect contradicts(upload([record("r"), other]), 1)
      expect held("r").is_empty()
    }
  })
}

test "a bad record stops its whole upload" {
  with_server(() => {
    for bad in [
      Record { ..record("q"), address: "q" },
      Record { ..record("q"), status: 600 },
      Record { ..record("q"), captured_at: "yesterday" },
      Record { ..record("q"), references: [Link { address: "a", kind: "redirect" }] },
      record("q", ["a\0"]),
    ] {
      refused = upload([record("p"), bad])
      expect refused.status() == 400 and refused.text_at("field").starts_with("captures[1].")
    }

    no_access = `{"address":"http://a.example/p","captured_at":"2020-01-01T00:00:00Z","status":200}`
    expect admin().post("/captures", "\{\"captures\":[{no_access}]}").status() == 400
    expect held("p").is_empty()
  })
}

test "an operator removes a capture, and can then upload another record in its place" {
  with_server(() => {
    (olu, cy) = (add_account("olu", "operator"), add_account("cy", "curator"))
    _ = upload([record("p", ["a"])], olu)
    id = id_of("p")
    expect remove(id, cy) == 403
    expect remove(id, olu) == 204
    expect upload([record("p", ["b"])], olu).int_at("added") == 1
  })
}

test "an upload that draws an id which is taken saves nothing, and is told to try again" {
  one_id: Sql = "create unique index as_if_every_id_were_the_same on capture ((1))"
  with_server(inserts: [one_id], () => {
    expect upload([record("p"), record("p", date: "2020-01-11")]).status() == 503
    expect held("p").is_empty()
  })
}

// ## Races and failures

test "of uploads that race, those that agree add each record once, and one that differs is refused" {
  with_server(() => {
    same = [[record("a"), record("b")], [record("b"), record("a")]]
    expect tasks.map_index(4, i => upload(same[i % 2]).int_at("added")).sum() == 2

    rivals = ["x", "y"].map(name => [record(name), record("p", [name])])
    statuses = tasks.map_index(2, i => upload(rivals[i]).status())
    expect statuses.sorted() == [200, 409]
    expect held("x").size + held("y").size == 1
  })
}

test "whatever fails, an upload is saved whole or not at all, and can be sent again" {
  set_time_limit(120s)
  with_server(() => {
    records = [record("p", ["a"]), record("p", date: "2020-01-11")]
    first = simulate(() => upload(records))
    again = upload(records)
    expect again.int_at("added") == 0
      or (again.int_at("added") == 2 and first.end is not :status(200))
    expect held("p").size == 2
  })
}
