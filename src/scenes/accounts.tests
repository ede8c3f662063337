// Accounts, and when their tokens end.
import tasks
import server/scenarios { anonymous, wait }
import /src/main { with_server }
import ./helpers { add_account, admin, with_token }

with main

test "only admins manage accounts, and a token ends when it's replaced or revoked" {
  with_server(() => {
    (ann, bo) = (add_account("ann", "admin"), add_account("bo", "curator", "reading_room"))
    expect ann.get("/accounts").text_at("items.2.clearance") == "reading_room"
    expect bo.get("/accounts").status() == 403 and anonymous().get("/accounts").status() == 401
    expect bo.post("/accounts/2/token", "").status() == 403
    expect ann.post("/accounts", `{"name":"bo","role":"admin","clearance":"staff"}`).status() == 409

    expect ann.delete("/accounts/3/token").status() == 204
    expect bo.get("/accounts").status() == 401
    expect admin().post("/accounts/2/token", "").status() == 201
    expect ann.get("/accounts").status() == 401
  })
}

test "an admin whose token is revoked can't finish a request that gives them a new one" {
  with_server(() => {
    ann = add_account("ann", "admin")
    statuses = tasks.map_index(2, i => {
      if i == 0 {
        return ann.with_slow_body(400ms).post("/accounts/2/token", `{ }`).status()
      }

      wait(100ms)
      admin().delete("/accounts/2/token").status()
    })

    expect statuses == [401, 204]
  })
}

test "however a renewal races with its token's revocation, no token is left working" {
  with_server(() => {
    ann = add_account("ann", "admin")
    replies = simulate(only: [], () => tasks.map_index(2, i => {
      if i == 0 { ann.post("/accounts/2/token", "") } else { admin().delete("/accounts/2/token") }
    }))

    expect replies[1].status() == 204
    if replies[0].status() != 401 {
      expect with_token("ann", replies[0].text_at("token")).get("/accounts").status() == 401
    }
  })
}

// There's a route here for each kind of caller in src/access.stet.
test "a request that was begun before its token was revoked or replaced is refused" {
  (role, method, path, body) = each(
    ("admin", "POST", "/accounts", `{"name":"bo","role":"admin","clearance":"staff"}`),
    ("admin", "GET", "/accounts", `{ }`),
    ("operator", "POST", "/captures", `{"captures":[]}`),
    ("curator", "POST", "/collections", `{"name":"News"}`),
    ("curator", "GET", "/report?page=http://a.example/&at=2020-01-01", `{ }`),
  )
  ending = each("DELETE", "POST")
  with_server(() => {
    slow = add_account("ann", role).with_slow_body(400ms)
    replies = tasks.map_index(2, i => {
      if i == 0 { return slow.call(method, path, body) }
      wait(100ms)
      admin().call(ending, "/accounts/2/token", "")
    })

    expect replies[0].status() == 401
  })
}
