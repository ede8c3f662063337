// What the scenes share: callers, records to upload, requests, and ways to read a reply.
import json { Json }
import server/scenarios { Reply, TestClient, as_user }
import /src/level { Level }
import /src/main { admin_token }

// ## Callers

pub fn with_token(name: Str, token: Str) -> TestClient {
  as_user(name).with_header("authorization", "Bearer {token}")
}

pub fn admin() -> TestClient { with_token("admin", admin_token) }

pub fn add_account(name: Str, role: Str, clearance: Str = "staff") -> TestClient {
  body = json.object().put("name", name).put("role", role).put("clearance", clearance).finish()
  id = admin().post("/accounts", body).int_at("id")
  with_token(name, admin().post("/accounts/{id}/token", "").text_at("token"))
}

pub fn keyed(client: TestClient, key: Str) -> TestClient {
  client.with_header("idempotency-key", key)
}

// ## Records
// Every address is a name on one site, and every time is midnight UTC on a date.

// The date of a record or a report, unless its test gives another.
pub const usual_date: Str = "2020-01-10"

pub fn on_site(name: Str) -> Text { "http://a.example/{name}" }

pub fn name_of(address: Str) -> Text { address.trim_prefix(on_site("")) }

pub fn january(day: Int) -> Text { "2020-01-{day.zero_pad(2)}" }

pub fn midnight(date: Str) -> Text { "{date}T00:00:00.000Z" }

pub data Link is Json { address: Text, kind: Text = "other", required: Bool = true }
pub data Named is Json { address: Text? = none, captured_at: Text }

pub data Record is Json {
  address: Text,
  captured_at: Text,
  status: Int = 200,
  access: Level = :public,
  location: Text? = none,
  references: List<Link> = [],
  revisit_of: Named? = none,
}

pub fn record(
  name: Str,
  needs: [Str] = [],
  access: Level = :public,
  date: Str = usual_date,
) -> Record {
  references = needs.map(need => Link { address: need })
  Record { address: on_site(name), captured_at: midnight(date), access, references }
}

pub fn revisit(name: Str, date: Str, of_date: Str, of_name: Str? = none) -> Record {
  revisit_of = Named { address: of_name.map(it => on_site(it)), captured_at: midnight(of_date) }
  Record { ..record(name, date: date), status: 304, revisit_of }
}

pub fn sheet_revisit() -> Record { revisit("site.css", "2020-01-09", "2018-01-10") }

// ## Changes

pub fn upload(records: [Record], client: TestClient = admin()) -> Reply {
  client.post("/captures", json.object().put("captures", records).finish())
}

pub fn upload_with(replace_json: Str, records: [Record], client: TestClient = admin()) -> Reply {
  client.post("/captures", "\{\"captures\":{json.encode(records)},\"replace\":{replace_json}}")
}

pub fn replacing(records: [Record], client: TestClient = admin()) -> Reply {
  upload_with("true", records, client)
}

pub fn set_access(id: Int, access: Level, client: TestClient = admin()) -> Int {
  client.put("/captures/{id}/access", json.object().put("access", access.name).finish()).status()
}

pub fn remove(id: Int, client: TestClient = admin()) -> Int {
  client.delete("/captures/{id}").status()
}

pub fn add_pages(id: Int, names: [Str], client: TestClient = admin()) -> Reply {
  client.post(
    "/collections/{id}/pages",
    json.object().put("pages", names.map(name => on_site(name))).finish(),
  )
}

pub fn add_collection(name: Str, pages: [Str], client: TestClient = admin()) -> Int {
  id = client.post("/collections", json.object().put("name", name).finish()).int_at("id")
  expect add_pages(id, pages, client).status() == 200
  id
}

// ## What is held

pub fn listing(name: Str, client: TestClient = admin()) -> Reply {
  client.get("/captures?address={on_site(name).percent_encode()}")
}

pub data Shown is Json { id: Int, captured_at: Text, access: Level }

// The captures of an address, as the admin is shown them.
pub fn held(name: Str) -> List<Shown> { json.decode<List<Shown>>(listing(name).json_at("items")) }

pub fn held_on(name: Str, date: Str = usual_date) -> Shown? {
  held(name).first_where(it => it.captured_at == midnight(date))
}

pub fn id_of(name: Str, date: Str = usual_date) -> Int {
  held_on(name, date)?.id else panic("it isn't listed")
}

pub fn access_of(name: Str, date: Str = usual_date) -> Level? { held_on(name, date)?.access }

pub fn detail(name: Str, date: Str = usual_date, client: TestClient = admin()) -> Reply {
  client.get("/captures/{id_of(name, date)}")
}

data Orphan is Json { address: Text, captured_at: Text }

// Each orphaned revisit, as "name@date".
pub fn orphans_in(reply: Reply) -> List<Text> {
  json.decode<List<Orphan>>(reply.json_at("items"))
    .map(it => "{name_of(it.address)}@{it.captured_at[..10]}")
}

pub fn orphans(client: TestClient = admin()) -> List<Text> {
  orphans_in(client.get("/revisits/orphaned"))
}

// ## Reports

pub fn report(name: Str, terms: Str = "at={usual_date}", client: TestClient = admin()) -> Reply {
  client.get("/report?page={on_site(name).percent_encode()}&{terms}")
}

// Each resource, as "name:state", with the date of its capture if it has one.
pub fn summary(reply: Reply) -> Text {
  List
    .filled_by(reply.int_at("resources.size"), index => {
      resource = json.parse(reply.json_at("resources.{index}"))
      name = name_of(resource.at("address").text())
      date = resource.at("capture").at("captured_at").opt_text().map(at => "@{at[..10]}")
      "{name}:{resource.at("state").text()}{date else ""}"
    })
    .join(" ")
}

pub fn missing_from(reply: Reply) -> List<Text> {
  json.decode<List<Text>>(reply.json_at("missing"))
}

pub fn absent_files(reply: Reply) -> Text {
  files = List.filled_by(reply.int_at("absent.size"), index => {
    name = name_of(reply.text_at("absent.{index}.address"))
    "{name}:{reply.text_at("absent.{index}.state")}:{reply.int_at("absent.{index}.pages_affected")}"
  })

  files.join(" ")
}

// ## Replies

pub fn counts(added: Int = 0, replaced: Int = 0, already_held: Int = 0) -> Text {
  "\{\"added\":{added},\"replaced\":{replaced},\"already_held\":{already_held}}"
}

pub fn is_bad(reply: Reply, field: Str) -> Bool {
  reply.status() == 400 and reply.text_at("field") == field
}

pub fn contradicts(reply: Reply, index: Int = 0) -> Bool {
  reply.status() == 409
    and reply.text_at("code") == "contradicts"
    and reply.text_at("field") == "captures[{index}]"
}

pub fn is_key_reused(reply: Reply) -> Bool {
  reply.status() == 409 and reply.text_at("code") == "key_reused"
}
