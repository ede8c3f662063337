import codec

fn record(status: Status, references: SentReferences = [], location: Text? = none) -> Record {
  Record {
    address: "http://a.example/news/",
    captured_at: Moment.epoch(),
    status,
    access: :public,
    location,
    references,
  }
}

fn sent(text: Str) -> SentReference { SentReference { address: text } }

fn targets(row: NewCapture) -> List<Text> { row.refers_to.value.map(it => Text(it.address)) }

test "references are resolved and merged, and those that need no capture are left out" {
  row = record(200, [sent("b.png"), sent("/a.css"), sent("./b.png#x"), sent("data:,x")]).row("")
  expect row.is_replayable
  expect targets(row) == ["http://a.example/a.css", "http://a.example/news/b.png"]
}

test "an error, a part of a file or a reply with no file can't be replayed" {
  row = record(each(100, 206, 300, 304, 404, 503), [sent("b.png")], "/new").row("")
  expect not row.is_replayable and targets(row).is_empty()
}

test "a redirect requires its target, and not what its own body loads" {
  row = record(each(301, 302, 303, 307, 308), [sent("b.png")], "/new").row("")
  expect row.is_replayable
    and row.refers_to.value
      == [Reference { address: "http://a.example/new", kind: :redirect, required: true }]
}

test "a redirect to nowhere or to itself can't be replayed" {
  expect not record(302).row("").is_replayable
  expect not record(302, [], each("./#top", "ftp://a.example/")).row("").is_replayable
}

test "a digest depends on what a record says, and not on its order" {
  first = record(200, [sent("a"), sent("b")])
  expect record(200, [sent("b"), sent("./a")]).row("").digest == first.row("").digest

  other = each(
    record(200, [sent("a")]),
    record(200, [sent("a"), SentReference { address: "b", required: false }]),
    Record { ..copy first, status: 203 },
    Record { ..copy first, access: :staff },
  )
  expect other.row("").digest != first.row("").digest
}

test "a reference that can't be read is refused by name, and not dropped" {
  upload = Upload { captures: [record(200), record(200, [sent("a"), sent("http://")])] }
  _ = upload.rows() catch e {
    expect e.status == 400 and error.field_of(e) == "captures[1].references[1].address"
    return
  }

  expect false
}

test "what's refused as a reference is refused as a location" {
  text = each(
    "http://bücher.example/",
    `\\\new`,
    "ne\0w",
    "https:/new",
    "https:30.html",
    "x".repeat(2_048),
  )
  expect record(200, [sent(text)]).row("") fails error.Error { status: 400, .. }
  expect record(301, [], text).row("") fails error.Error { status: 400, .. }
}

test "the limit on size counts references as they are once resolved" {
  upload = Upload { captures: [record(200, [sent("a")]), record(200, [sent("b")])] }
  expect upload.rows(max_bytes: 46).size == 2
  expect upload.rows(max_bytes: 45) fails error.Error { status: 413, .. }
}

// ## Saved digests
// A database holds these, so a change that fails here would refuse old records that are sent again.
// Each is the SHA-256 of the text above it, worked out by another program. Don't update them.

fn digest_of(sent: Record) -> Text { codec.hex(sent.row("").digest) }

// "200 public"
expect digest_of(record(200)) == "bcd5b8d89011537e3a9a812e0dd9f82f8085c15ba601bdd492db4f44918ddfe4"

// "404 staff"
expect digest_of(Record { ..record(404, [sent("a")], "/new"), access: :staff })
  == "c5eaefcdffd7a7f64461bb2acc61693174b6d0c8c666e01458f2c59a80835733"

// "301 public\nhttp://a.example/new redirect true"
expect digest_of(record(301, [sent("a")], "/new"))
  == "74ed4325e98f9750aeab229e290751bb276391559f8c566b4ce0b13c949b539f"

// "200 public\nhttp://a.example/Z other true\nhttp://a.example/news/~%C3%A9?q=%2F other true"
expect digest_of(record(200, [sent("%7Eé?q=%2f#x"), sent("HTTP://A.example:80/Z"), sent("/Z")]))
  == "d63205f0efbed29b6aab270fe3ab0169044a14e8b38c89c3258b5414dcc57512"

// "203 reading_room", and then a line such as "\nhttp://a.example/news/a font true" for each of
// font, frame, image false, image true, media, other, script and stylesheet.
test "a digest has each kind's name, in the order that was saved" {
  kinds: List<SentKind> = [:stylesheet, :frame, :image, :script, :font, :media, :other]
  references = kinds.map(kind => SentReference { address: "a", kind })
    + [SentReference { address: "a", kind: :image, required: false }]
  expect digest_of(Record { ..record(203, references), access: :reading_room })
    == "132b8cb6268a06a0a1cc863c10cfbb8e553a8b16e0ca51c2c320b4d063b2e85a"
}

// "304 public revisit_of http://a.example/news/ -1000000"
test "a revisit's digest has its original, however that's written" {
  address: Text? = each(none, "HTTP://A.example:80/news/#x")
  revisit_of = SentOriginal { address, captured_at: Moment.from_seconds(-1) }
  expect digest_of(Record { ..record(304), revisit_of })
    == "67ddf69a0059c30661baf494398524e82e47491bc4b40e3feed9e82a54430cfc"
}
