// Reports on drawn archives, against a plain model. The model is written from the spec, README.md
// and NOTES.md, and looks at every capture. So it also checks that the statements which narrow
// them down leave out none that matters.
import error
import json { Json }
import random
import time
import server/db
import server/scenarios { TestClient }
import server/test_db
import /src/access
import /src/address
import /src/archive
import /src/capture
import /src/level { Level }
import /src/main { with_server }
import /src/records
import ./helpers {
  Link, Named, Record, absent_files, add_account, add_collection, admin, held, january, listing,
  midnight, missing_from, name_of, on_site, orphans, record, remove, replacing, report, revisit,
  set_access, summary, upload,
}

with main

// ## The model

type File = a | b | c | d
type Links = List<(File, Bool)>  // The Bool says whether it's required.
type Answer = content(Links) | redirect(File) | error | revisit(file: File, day: Int)
data Crawl { file: File, day: Int, access: Level, answer: Answer }

fn Crawl.record(self) -> Record {
  plain = record(@file.name, access: @access, date: january(@day))
  match @answer {
    :content(links) => Record {
      ..plain,
      references: links.map(((file, required)) => Link { address: file.name, required }),
    }
    :redirect(file) => Record { ..plain, status: 301, location: file.name }
    :error => Record { ..plain, status: 404 }
    :revisit(file, day) => Record {
      ..plain,
      status: if @day % 2 == 0 { 200 } else { 304 },
      revisit_of: Named { address: on_site(file.name), captured_at: midnight(january(day)) },
    }
  }
}

data Model { crawls: List<Crawl>, day: Int, window_days: Int, reader: Level }

fn Model.held(self, file: File, day: Int) -> Crawl? {
  @crawls.first_where(it => it.file == file and it.day == day)
}

// A crawl as it's replayed, if it can be. A revisit has its original's answer, and needs a reader
// who may open both.
fn Model.replayed(self, crawl: Crawl) -> Crawl? {
  if crawl.answer == :error or crawl.answer == :redirect(crawl.file) { return none }
  :revisit(file, day) = crawl.answer else return crawl
  original = try @held(file, day)
  :content(links) = original.answer else return none
  if file != crawl.file and not links.is_empty() { return none }
  access = Level.all[max(Int(crawl.access), Int(original.access))]
  Crawl { file: crawl.file, day: crawl.day, access, answer: original.answer }
}

fn Model.is_orphaned(self, crawl: Crawl) -> Bool {
  crawl.answer is :revisit(file, day) and @held(file, day) is none
}

// Looks outward from the day, at the earlier side first.
fn Model.chosen(self, file: File) -> Crawl? {
  for distance in 0..5 {
    for day in [@day - distance, @day + distance] {
      crawl = @held(file, day) else continue
      if @replayed(crawl) is some(it) and Int(it.access) <= Int(@reader) { return it }
    }
  }

  none
}

fn Model.reached(self, page: File, is_required_only: Bool) -> List<File> {
  var files: List<File> = [page]
  for _ in File.all {
    for file in copy files {
      match @chosen(file)?.answer {
        some(:content(links)) => for (next, required) in links {
          if required or not is_required_only { files.push_unique(next) }
        }
        some(:redirect(next)) => files.push_unique(next)
        else => {}
      }
    }
  }

  files
}

fn Model.state(self, file: File) -> Str {
  chosen = @chosen(file) else {
    if @crawls.any(it => it.file == file and @replayed(it) is not none) { return "closed" }
    if @crawls.any(it => it.file == file and @is_orphaned(it)) { return "original_missing" }
    return if @crawls.any(it => it.file == file) { "failed" } else { "not_captured" }
  }

  if (chosen.day - @day).abs() > @window_days { return "outside_window" }
  var current = file
  for _ in File.all {
    some(:redirect(next)) = @chosen(current)?.answer else return "present"
    current = next
  }

  "redirect_loop"
}

fn Model.lacks(self, page: File, file: File) -> Bool {
  @reached(page, true).has(file) and @state(file) != "present"
}

// ## Comparing replies with it

fn Model.terms(self) -> Text {
  "at={january(@day)}&window_seconds={@window_days * 86_400}&reader={@reader.name}"
}

data Listed is Json { address: Text, required: Bool, kind: Text?, referrer: Text? }

fn addresses_of(files: [File]) -> List<Text> { files.map(file => on_site(file.name)) }

fn file_at(address: Str) -> File {
  File.from_name(name_of(address)) else panic("only the model's files are listed")
}

fn Model.check_referrer(self, page: File, resource: Listed) {
  file = file_at(resource.address)
  expect resource.required == @reached(page, true).has(file)
  referrer = resource.referrer.map(address => file_at(address)) else {
    expect file == page and resource.kind is none
    return
  }

  expect file != page and @reached(page, resource.required).has(referrer)
  expect match @chosen(referrer)?.answer {
    some(:redirect(target)) => target == file and resource.kind == "redirect"
    some(:content(links)) => resource.kind == "other"
      and links.any(((to, required)) => to == file and (required or not resource.required))
    else => false
  }
}

fn Model.check_page(self, page: File, client: TestClient) {
  reply = report(page.name, @terms(), client)
  files = @reached(page, false)
  expected = files.map(file => {
    day = @chosen(file).map(it => "@{january(it.day)}")
    "{file.name}:{@state(file)}{day else ""}"
  })

  expect summary(reply).split(' ').list().sorted().join(" ") == expected.sorted().join(" ")

  gaps = File.all.count(file => @lacks(page, file))
  expect reply.int_at("missing.size") == gaps and reply.json_at("complete") == "{gaps == 0}"

  expect missing_from(reply).sorted() == addresses_of(File.all.filter(file => @lacks(page, file)))
  for resource in json.decode<List<Listed>>(reply.json_at("resources")) {
    @check_referrer(page, resource)
  }

  days = files.filter_map(file => @chosen(file)?.day)
  if days.min() is some(first) and days.max() is some(last) {
    expect reply.text_at("spread.earliest") == midnight(january(first))
    expect reply.int_at("spread.seconds") == (last - first) * 86_400
  } else {
    expect not reply.contains("spread")
  }
}

fn Model.check_collection(self, id: Int, client: TestClient) {
  var expected = List<Text>()
  for count in reverse 1..=File.all.size {
    for file in File.all {
      if File.all.count(page => @lacks(page, file)) == count {
        expected.push("{file.name}:{@state(file)}:{count}")
      }
    }
  }

  expect absent_files(client.get("/collections/{id}/report?{@terms()}")) == expected.join(" ")

  // A limit shortens the list, and changes no total.
  limit = @day - 1
  reply = client.get("/collections/{id}/report?{@terms()}&limit={limit}")
  incomplete = File.all.filter(page => File.all.any(file => @lacks(page, file)))
  expect absent_files(reply) == expected.first_items(limit).join(" ")
  expect reply.int_at("absent_files") == expected.size and reply.int_at("pages") == 4
  expect reply.int_at("complete_pages") == 4 - incomplete.size
  expect reply.json_at("incomplete") == json.encode(addresses_of(incomplete))
}

fn Model.check_listings(self, client: TestClient) {
  for file in File.all {
    listed = listing(file.name, client)
    for index, crawl in @crawls.filter(it => it.file == file) {
      expect listed.json_at("items.{index}.is_replayable") == "{@replayed(crawl) is not none}"
    }
  }

  orphaned = @crawls.filter(it => @is_orphaned(it))
  expect orphans(client) == orphaned.map(it => "{it.file.name}@{january(it.day)}")
}

// ## Drawn archives

fn random_answer(edit rng: random.Rng) -> Answer {
  match rng.below(6) {
    0 => :error
    1 | 2 => :redirect(File.all[rng.below(4)])
    else => :content(List.filled_by(rng.below(4), _ => (File.all[rng.below(4)], rng.below(3) > 0)))
  }
}

// Generated lists are too sparse to put several captures on one side of a day, so these archives
// are drawn by hand, from a quarter full to wholly full.
fn random_model(seed: Size) -> Model {
  var rng = random.new(u64(seed)), crawls = List<Crawl>()
  for file in File.all {
    for day in 1..=5 {
      if rng.below(4) > seed % 4 { continue }
      crawls.push(Crawl {
        file,
        day,
        access: Level.all[rng.below(3)],
        answer: random_answer(edit rng),
      })
    }
  }

  Model { crawls, day: 1 + rng.below(5), window_days: rng.below(4), reader: :public }
}

// Turns about half of the later crawls into revisits, mostly of their own address. What they name
// may be any kind of crawl, or none.
fn Model.with_revisits(self, seed: Size) -> Model {
  var rng = random.new(u64(seed + 1_000)), crawls = @crawls
  for edit it in crawls {
    if it.day == 1 or rng.below(2) == 0 { continue }
    file = if rng.below(3) == 0 { File.all[rng.below(4)] } else { it.file }
    it.answer = :revisit(file, 1 + rng.below(it.day - 1))
  }

  Model { ..self, crawls }
}

fn drawn_model(seed: Size, has_revisits: Bool) -> Model {
  if has_revisits { random_model(seed).with_revisits(seed) } else { random_model(seed) }
}

// Uploads the model's captures, and returns the id of a collection that has every file.
fn Model.set_up(self) -> Int {
  expect upload(@crawls.map(it => it.record())).int_at("added") == @crawls.size
  add_collection("All", File.all.map(file => file.name))
}

test "at each clearance, reports agree with a plain model that has only the captures within it" {
  set_time_limit(120s)
  whole = drawn_model(each(0..48), each(false, true))
  with_server(() => {
    id = whole.set_up()
    for clearance in Level.all {
      member = add_account(clearance.name, "curator", clearance.name)
      crawls = whole.crawls.filter(it => Int(it.access) <= Int(clearance))
      Model { ..whole, crawls }.check_listings(member)
      for reader in Level.all[..=Int(clearance)] {
        model = Model { ..whole, crawls, reader }
        for page in File.all { model.check_page(page, member) }
        model.check_collection(id, member)
      }
    }
  })
}

test "in whatever order revisits and originals are uploaded, reports agree with the plain model" {
  set_time_limit(120s)
  model = Model { ..drawn_model(each(0..8), true), reader: :staff }
  var rng = random.new(u64(each(0..3))), shuffled = copy model.crawls
  rng.shuffle(edit shuffled)
  with_server(() => {
    for crawl in shuffled { expect upload([crawl.record()]).int_at("added") == 1 }
    for page in File.all { model.check_page(page, admin()) }
    model.check_listings(admin())
  })
}

test "an archive that's corrected into another agrees with that one's plain model" {
  set_time_limit(120s)
  seed = each(0..16)
  (first, second) = (drawn_model(seed, true), drawn_model(seed + 101, true))
  kept = first.crawls.filter(it => second.held(it.file, it.day) is none)
  crawls = (kept + second.crawls).sorted_by(it => (Int(it.file), it.day))
  added = crawls.size - first.crawls.size
  with_server(() => {
    id = first.set_up()
    records = second.crawls.map(it => it.record())
    expect replacing(records).int_at("added") == added
    expect upload(records).int_at("already_held") == records.size
    Model { ..second, crawls }.check_listings(admin())
    for reader in Level.all {
      model = Model { ..second, crawls, reader }
      for page in File.all { model.check_page(page, admin()) }
      model.check_collection(id, admin())
    }
  })
}

// The size of a capture's references, as they're saved.
fn Crawl.reference_bytes(self) -> Int {
  sent = json.decode<records.Upload>(json.object().put("captures", [@record()]).finish())
  json.encode(sent.rows()[0].refers_to.value).size
}

fn Model.fits(self, page: File, limits: archive.Limits) -> Bool {
  at = time.parse(midnight(january(@day))) else panic("it's a day of January")
  terms = capture.Terms { at, window: 0s, reader: @reader }
  with db.Pool = db.new_pool(), db.Db = test_db.of_scene() {
    db.snapshot(tx => {
      pages = [address.Address(on_site(page.name))]
      _ = archive.gather(edit tx, access.every_capture(), pages, terms, :all, limits)
      true
    }) catch error.Error { status: 422, .. } {
      false
    }
  }
}

test "a page is too large exactly if the captures that are chosen for it pass a limit" {
  set_time_limit(120s)
  model = Model { ..drawn_model(each(0..12), each(false, true)), reader: :reading_room }
  with_server(() => {
    _ = model.set_up()
    for page in File.all {
      files = model.reached(page, false)
      bytes = files.filter_map(file => model.chosen(file)).sum(it => it.reference_bytes())
      exact = archive.Limits { addresses: files.size, reference_bytes: bytes }
      expect model.fits(page, exact)
      expect not model.fits(page, archive.Limits { ..exact, reference_bytes: bytes - 1 })
      expect not model.fits(page, archive.Limits { ..exact, addresses: files.size - 1 })
    }
  })
}

// Every report that a member can ask for, including those that they're refused, and each listing.
fn Model.replies(self, id: Int, client: TestClient) -> List<Text> {
  var replies = File.all.map(file => listing(file.name, client))
  replies.push(client.get("/revisits/orphaned"))
  for reader in Level.all {
    terms = Model { ..self, reader }.terms()
    for page in File.all { replies.push(report(page.name, terms, client)) }
    replies.push(client.get("/collections/{id}/report?{terms}"))
  }

  replies.map(reply => "{reply.status()} {reply.body}")
}

fn remove_all_at(level: Level) {
  for it in File.all.flat_map(file => held(file.name)) {
    if it.access == level { expect remove(it.id) == 204 }
  }
}

// This needs no model of a reply, so it also covers a field that's added later.
test "removing the captures above a clearance changes no byte of what that member is sent" {
  set_time_limit(120s)
  model = drawn_model(each(48..72), each(false, true))
  with_server(() => {
    id = model.set_up()

    // Some captures have had their access changed since they were uploaded.
    for file in File.all[..2] {
      listed = held(file.name)
      for index in 0..listed.size by 2 {
        expect set_access(listed[index].id, Level.all[(index + model.day) % 3]) == 204
      }
    }

    inside = add_account("inside", "operator", "reading_room")
    outside = add_account("outside", "operator", "public")
    (seen_inside, seen_outside) = (model.replies(id, inside), model.replies(id, outside))
    remove_all_at(:staff)
    expect model.replies(id, inside) == seen_inside
    remove_all_at(:reading_room)
    expect model.replies(id, outside) == seen_outside
  })
}
