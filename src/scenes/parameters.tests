// The query names that each route takes, and the refusal of any other.
import json
import server/scenarios { Reply, TestClient, anonymous }
import /src/main { with_server }
import ./helpers {
  add_account, add_collection, admin, held, id_of, is_bad, on_site, record, report, revisit,
  sheet_revisit, upload,
}

with main

test "a misspelled parameter, or the rest of an address that wasn't escaped, is refused" {
  with_server(() => {
    _ = upload([record("a?id=1"), record("a?id=1&p=2")])
    path = "/collections/{add_collection("News", ["a?id=1", "a?id=1&p=2"])}"
    expect is_bad(report("a?id=1", "at=2020-01-10&window=3600"), "window")
    expect is_bad(admin().get("{path}/report?at=2020-01-10&window=3600"), "window")

    unescaped = on_site("a?id=1&p=2")
    expect is_bad(admin().get("/report?page={unescaped}&at=2020-01-10"), "p")
    expect is_bad(admin().get("/captures?address={unescaped}"), "p")
    expect is_bad(admin().delete("{path}/pages?address={unescaped}"), "p")
    expect admin().get("{path}/pages").int_at("items.size") == 2

    body = json.object().put("captures", [record("d/p")]).finish()
    expect is_bad(admin().post("/captures?replace=true", body), "replace")
    expect held("d/p").is_empty()
    expect anonymous().post("/captures?replace=true", body).status() == 401
    expect anonymous().get("/healthz?x=1").status() == 200
  })
}

test "a parameter that's given twice is refused, and a spare `&` is passed over" {
  with_server(() => {
    expect is_bad(report("p", "at=2020-01-10&window_seconds=1&window_seconds=2"), "window_seconds")
    expect report("p", "&at=2020-01-10&").status() == 200
  })
}

test "each list takes `after` and `limit`" {
  with_server(() => {
    _ = add_account("ann", "curator")
    _ = add_collection("Floods", [])
    _ = upload([sheet_revisit(), revisit("site.css", "2020-01-10", "2018-01-10")])
    pages = "/collections/{add_collection("News", ["a", "b"])}/pages?"
    for path in [
      pages,
      "/accounts?",
      "/collections?",
      "/revisits/orphaned?",
      "/captures?address={on_site("site.css")}&",
    ] {
      first = admin().get("{path}limit=1")
      second = admin().get("{path}limit=1&after={first.text_at("next")}")
      expect second.json_at("items.0") == admin().get(path).json_at("items.1")
    }
  })
}

// A request that would succeed, and the query names that its route takes.
data Sample { method: Text, target: Text, body: Text = "", takes: List<Text> = [] }

fn Sample.send(self, extra: Str, client: TestClient = admin()) -> Reply {
  client.call(@method, "{@target}{if @target.has('?') { "&" } else { "?" }}{extra}", @body)
}

// There's one for each route but /healthz. They can be sent in this order.
fn set_up_samples() -> List<Sample> {
  _ = upload([record("p")])
  (page, shown, news) =
    (on_site("p"), "/captures/{id_of("p")}", "/collections/{add_collection("News", ["p"])}")
  paging: List<Text> = ["after", "limit"]
  terms: List<Text> = ["at", "window_seconds", "reader"]
  [
    Sample { method: "GET", target: "/report?page={page}&at=2020-01-10", takes: terms + ["page"] },
    Sample { method: "GET", target: "{news}/report?at=2020-01-10", takes: terms + ["limit"] },
    Sample { method: "GET", target: "/captures?address={page}", takes: paging + ["address"] },
    Sample { method: "GET", target: "/revisits/orphaned", takes: paging },
    Sample { method: "GET", target: "/collections", takes: paging },
    Sample { method: "GET", target: "{news}/pages", takes: paging },
    Sample { method: "GET", target: "/accounts", takes: paging },
    Sample { method: "GET", target: shown },
    Sample {
      method: "POST",
      target: "/captures",
      body: json.object().put("captures", [record("p", date: "2020-01-11")]).finish(),
    },
    Sample { method: "PUT", target: "{shown}/access", body: `{"access":"staff"}` },
    Sample { method: "DELETE", target: shown },
    Sample { method: "POST", target: "/collections", body: `{"name":"Floods"}` },
    Sample { method: "POST", target: "{news}/pages", body: `{"pages":["http://b.example/"]}` },
    Sample { method: "DELETE", target: "{news}/pages?address={page}", takes: ["address"] },
    Sample { method: "DELETE", target: news },
    Sample {
      method: "POST",
      target: "/accounts",
      body: `{"name":"bo","role":"admin","clearance":"staff"}`,
    },
    Sample { method: "POST", target: "/accounts/1/token" },
    Sample { method: "DELETE", target: "/accounts/1/token" },
  ]
}

// Each name that any route takes, with a good value, and some that none does.
const parameters: List<(Text, Text)> = [
  ("page", "http://a.example/"),
  ("address", "http://a.example/"),
  ("at", "2020-01-01"),
  ("window_seconds", "1"),
  ("reader", "public"),
  ("limit", "1"),
  ("after", ""),
  ("id", "1"),
  ("Limit", "1"),
  ("limit[]", "1"),
  ("é a.b", "%zz"),
]

test "each route reads a parameter, or refuses the first that it doesn't take and changes nothing" {
  with_server(() => {
    samples = set_up_samples()
    reads = samples.filter(it => it.method == "GET")
    before = reads.map(it => it.send("").body)
    for sample in samples {
      for (name, value) in parameters {
        if sample.takes.has(name) {
          refused = sample.send("{name}=!")
          expect refused.status() == 400 and refused.text_at("error").starts_with(name)
        } else {
          expect is_bad(sample.send("{name.percent_encode()}={value}&another"), name)
        }
      }

      expect is_bad(sample.send("no_value"), "no_value")
      nameless = sample.send("=1&another")
      expect nameless.status() == 400 and not nameless.contains("field")
    }

    expect reads.map(it => it.send("").body) == before
    for it in reads {
      expect Sample { ..copy it, method: "HEAD" }.send("").status() == 200
    }

    for sample in samples {
      rest = parameters.filter(
        ((name, _)) => sample.takes.has(name) and not sample.target.contains("{name}=")
      )
      expect sample.send(
        rest.map(((name, value)) => "{name.replace("_", "%5F")}={value}").join("&")
      ).status() < 300
    }
  })
}

test "401 and 403 come before an unknown parameter, and other refusals come after" {
  with_server(() => {
    (olu, cy) = (add_account("olu", "operator", "public"), add_account("cy", "curator", "public"))
    for sample in set_up_samples() {
      expect sample.send("x=1", anonymous()).status() == 401
      if sample.takes.has("reader") {
        expect sample.send("x=1&reader=staff", cy).text_at("code") == "above_clearance"
      }

      for client in [olu, cy] {
        status = sample.send("x=1", client).status()
        expect status == if sample.send("", client).status() == 403 { 403 } else { 400 }
      }
    }

    expect is_bad(admin().get("/report?pge={on_site("p")}&at=2020-01-01&reader=staff"), "pge")
    expect is_bad(admin().get("/captures/1?x=1"), "x")
    for path in ["/captures", "/collections"] {
      expect is_bad(admin().post("{path}?x=1", `{ }`), "x")
    }
  })
}
