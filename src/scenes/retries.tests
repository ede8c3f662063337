// Requests that are sent again under an `Idempotency-Key`.
import json
import random
import tasks
import server/scenarios { wait }
import /src/level { Level }
import /src/main { with_server }
import ./helpers {
  Record, add_account, add_collection, add_pages, admin, counts, held, held_on, id_of, is_bad,
  is_key_reused, keyed, listing, missing_from, on_site, record, remove, replacing, report,
  set_access, summary, upload,
}

with main

test "a late retry doesn't undo a newer correction, unless it has no key" {
  with_server(() => {
    olu = add_account("olu", "operator")
    _ = upload([Record { ..record("d/p"), status: 404 }], olu)
    expect replacing([record("d/p")], keyed(olu, "k1")).body == counts(replaced: 1)
    expect replacing([record("d/p", ["b.png"])], keyed(olu, "k2")).body == counts(replaced: 1)
    expect replacing([record("d/p")], keyed(olu, "k1")).body == counts(replaced: 1)
    expect missing_from(report("d/p")) == ["http://a.example/d/b.png"]
    expect is_key_reused(replacing([Record { ..record("d/p"), status: 500 }], keyed(olu, "k1")))

    expect replacing([record("d/p")], olu).body == counts(replaced: 1)
    expect report("d/p").json_at("complete") == "true"
  })
}

test "a retry doesn't bring back a removed capture, and each operator has their own keys" {
  with_server(() => {
    (olu, pat) = (add_account("olu", "operator"), add_account("pat", "operator"))
    first = upload([record("d/p")], keyed(olu, "k3"))
    expect first.int_at("added") == 1 and remove(id_of("d/p")) == 204
    expect upload([record("d/p")], keyed(olu, "k3")).body == first.body
    expect summary(report("d/p")) == "d/p:not_captured"

    expect upload([record("d/p")], keyed(pat, "k3")).int_at("added") == 1
    expect report("d/p").json_at("complete") == "true"
  })
}

// All that a member can see of the captures of p and q.
fn both_listings() -> List<Text> { [listing("p").body, listing("q").body] }

data SavedUpload { request: Text, reply: Text }

test "whatever has happened since, a saved upload's key repeats its reply or refuses, and saves nothing" {
  set_time_limit(120s)
  var rng = random.new(u64(each(0..8)))
  with_server(() => {
    places = [("p", "2020-01-01"), ("p", "2020-01-02"), ("q", "2020-01-01")]
    var saved = Map<Text, SavedUpload>()
    for turn in 0..60 {
      if rng.below(4) == 0 {
        (name, date) = places[rng.below(3)]
        if held_on(name, date) is some(it) { expect remove(it.id) == 204 }
      }

      // This may be empty, already held or refused.
      (key, level) = ("k{rng.below(1 + turn / 2)}", Level.all[rng.below(3)])
      records = places
        .filter(_ => rng.below(2) == 0)
        .map(((name, date)) => record(name, access: level, date: date))
      request = json.object().put("captures", records).put("replace", rng.below(2) == 0).finish()
      before = both_listings()
      reply = keyed(admin(), key).post("/captures", request)
      first = saved.get(key) else {
        expect not is_key_reused(reply)
        if reply.status() == 200 { saved[key] = SavedUpload { request, reply: reply.body } }
        continue
      }

      expect if request == first.request { reply.body == first.reply } else { is_key_reused(reply) }
      expect keyed(admin(), key).post("/captures", first.request).body == first.reply
      expect both_listings() == before
    }
  })
}

test "a key that's been used is refused by every other change, apart from a new token" {
  with_server(() => {
    _ = upload([record("p")])
    (id, news, used) = (id_of("p"), add_collection("News", ["p"]), keyed(admin(), "k"))
    expect set_access(id, :public, used) == 204
    for reply in [
      upload([], used),
      used.put("/captures/{id}/access", `{"access":"staff"}`),
      used.delete("/captures/{id}"),
      used.post("/collections", `{"name":"Floods"}`),
      used.delete("/collections/{news}"),
      add_pages(news, ["q"], used),
      used.delete("/collections/{news}/pages?address={on_site("p")}"),
      used.post("/accounts", `{"name":"bo","role":"admin","clearance":"staff"}`),
      used.delete("/accounts/1/token"),
    ] {
      expect is_key_reused(reply)
    }
  })
}

test "a malformed upload under a used key gets 400, and the first reply is still repeated" {
  with_server(() => {
    client = keyed(admin(), "k")
    first = upload([record("p")], client)
    expect is_bad(upload([Record { ..record("p"), status: 600 }], client), "captures[0].status")
    expect first.int_at("added") == 1 and upload([record("p")], client).body == first.body
  })
}

test "an upload's key outlasts a restart, and lasts for a day" {
  with_server(() => {
    olu = keyed(add_account("olu", "operator"), "k")
    _ = upload([record("p")], olu)
    expect remove(id_of("p")) == 204
    scenarios.kill()
    wait(23h + 59m)
    scenarios.start([])
    expect upload([record("p")], olu).int_at("added") == 1 and held("p").is_empty()
    wait(2m)
    expect upload([record("p")], olu).int_at("added") == 1 and held("p").size == 1
  })
}

// ## Races and failures

test "retries that race all get the one reply" {
  set_time_limit(120s)
  with_server(() => {
    _ = upload([record("p")])
    records = [record("p", ["a"]), record("q")]
    replies =
      simulate(only: [], () => tasks.map_index(3, _ => replacing(records, keyed(admin(), "k"))))
    for reply in replies { expect reply.body == counts(added: 1, replaced: 1) }
  })
}

test "whatever fails, an upload and its key are saved together" {
  set_time_limit(120s)
  with_server(() => {
    _ = upload([record("p")])
    (records, client) = ([record("p", ["a"]), record("p", date: "2020-01-11")], keyed(admin(), "k"))
    _ = simulate(() => replacing(records, client))
    wait(30s)  // A request that lost its database counts as still running, until its hold lapses.
    expect replacing(records, client).body == counts(added: 1, replaced: 1)
    expect upload(records).int_at("already_held") == 2
  })
}
