// What each role may do, and what's hidden above a clearance. ./report_model tries clearances on
// drawn archives too.
import server/access_test { Customer }
import server/scenarios { anonymous }
import server/test_db
import server/two_worlds
import /src/main { with_server }
import ./helpers {
  Record, add_account, add_collection, add_pages, admin, january, listing, on_site, record, remove,
  replacing, report, revisit, set_access, upload,
}

with main

// ## Roles

fn set_up_staff(name: Str) -> Customer {
  operator = add_account("{name} operator", "operator", "public")
  curator = add_account("{name} curator", "curator", "public")
  _ = upload(
    [
      record(name, ["logo"], date: "2020-01-01"),
      record(name, ["closed-{name}"], :staff, date: "2020-01-02"),
    ],
    operator,
  )
  _ = upload([1, 2, 3, 4, 5].map(day => record("{name}-spare", date: january(day))), operator)
  _ = replacing([record("{name}-spare", ["logo"], date: "2020-01-05")], operator)
  spares = listing("{name}-spare", operator)
  _ = remove(spares.int_at("items.0.id"), operator)
  _ = set_access(spares.int_at("items.1.id"), :reading_room, curator)
  _ = set_access(spares.int_at("items.2.id"), :staff, curator)
  first = "/captures?address={on_site("{name}-spare")}&limit=1"
  _ = curator.get("{first}&after={curator.get(first).text_at("next")}")
  _ = report(name, "at=2020-01-02", curator)
  _ = upload(
    [revisit(name, "2020-01-03", "2020-01-02"), revisit(name, "2020-01-04", "2020-01-02", "lost")],
    operator,
  )
  orphaned = "/revisits/orphaned?limit=1"
  _ = operator.get("{orphaned}&after={operator.get(orphaned).text_at("next")}")

  id = add_collection(name, [name, "spare"], curator)
  _ = curator.get("/collections/{id}/report?at=2020-01-02")
  _ = curator.delete("/collections/{id}/pages?address={on_site("spare")}")
  _ = add_pages(id, ["spare"], curator)

  members = [curator, operator]
  Customer {
    people: members,
    staff: [admin()],
    staff_only: ["/accounts/*"],
    refused: [
      (operator, "POST PUT DELETE /collections/*"),
      (operator, "PUT /captures/*"),
      (curator, "POST DELETE /captures/*"),
    ],
    never_sees: [
      (
        members,
        "select refers_to::json -> 0 ->> 'address' from capture where access = 'staff' and refers_to like '%closed-%'",
      ),
    ],
  }
}

// This finds each route by itself. Everyone works on one archive, so only roles and clearances
// keep anything apart.
test "each route keeps to its roles and to the caller's clearance" {
  set_time_limit(5m)
  access_test.run(with_server, set_up_staff, [:shared("/*")], read_rows: test_db.rows)
}

// ## Clearances

test "captures above a member's clearance make no difference to their report" {
  with_server(() => {
    cy = add_account("cy", "curator", "reading_room")
    _ = upload([record("page", ["a", "b"])])
    before = report("page", "at=2020-01-11&reader=reading_room", cy)
    _ = upload([
      record("page", ["secret"], :staff, date: "2020-01-11"),
      record("a", access: :staff, date: "2020-01-11"),
      Record { ..record("b", access: :staff, date: "2020-01-11"), status: 404 },
    ])

    expect report("page", "at=2020-01-11&reader=reading_room", cy).body == before.body
    expect report("page", "at=2020-01-11&reader=staff", cy).status() == 403
  })
}

// An upload is left out, since a record that contradicts a hidden capture has to be refused.
test "no route tells a member that captures above their clearance were uploaded" {
  set_time_limit(5m)
  two_worlds.run(with_server, except: ["POST /captures"], worlds => {
    cy = add_account("cy", "curator", "reading_room")
    olu = add_account("olu", "operator", "public")
    id = add_collection("News", ["page", "a"])
    _ = upload([record("page", ["a", "b", "c", "d", "e"])])
    _ = upload([
      revisit("page", "2020-01-12", "2020-01-11"),
      revisit("d", "2020-01-12", "2020-01-11", "a"),
      revisit("e", "2020-01-12", "2020-01-11", "b"),
    ])
    _ = worlds.secretly(owner: admin(), outsiders: [cy, olu, anonymous()], () => upload([
      record("page", ["secret"], :staff, date: "2020-01-11"),
      record("a", access: :staff, date: "2020-01-11"),
      Record { ..record("b", access: :staff, date: "2020-01-11"), status: 404 },
    ]))

    _ = upload([record("c", date: "2020-01-12")])
    worlds.also_get([
      "/report?page={on_site("page")}&at=2020-01-11",
      "/report?page={on_site("page")}&at=2020-01-11&reader=reading_room",
      "/report?page={on_site("page")}&at=2020-01-11&reader=staff",
      "/collections/{id}/report?at=2020-01-11",
      "/captures?address={on_site("page")}&limit=1",
    ])
  })
}
