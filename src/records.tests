fn record(status: Status, references: SentReferences = [], location: Text? = none) -> Record {
  Record {
    address: "http://a.example/news/",
    captured_at: Moment.epoch(),
    status,
    access: :public,
    location,
    references,
  }
}

fn sent(text: Str) -> SentReference { SentReference { address: text } }

fn targets(row: NewCapture) -> List<Text> { row.refers_to.value.map(it => Text(it.address)) }

test "references are resolved and merged, and those that need no capture are left out" {
  row = record(200, [sent("b.png"), sent("/a.css"), sent("./b.png#x"), sent("data:,x")]).row("")
  expect row.is_replayable
  expect targets(row) == ["http://a.example/a.css", "http://a.example/news/b.png"]
}

test "an error, a part of a file or a reply with no file can't be replayed" {
  row = record(each(100, 206, 300, 304, 404, 503), [sent("b.png")], "/new").row("")
  expect not row.is_replayable and targets(row).is_empty()
}

test "a redirect requires its target, and not what its own body loads" {
  row = record(each(301, 302, 303, 307, 308), [sent("b.png")], "/new").row("")
  expect row.is_replayable
    and row.refers_to.value
      == [Reference { address: "http://a.example/new", kind: :redirect, required: true }]
}

test "a redirect to nowhere or to itself can't be replayed" {
  expect not record(302).row("").is_replayable
  expect not record(302, [], each("./#top", "ftp://a.example/")).row("").is_replayable
}

test "a digest depends on what a record says, and not on its order" {
  first = record(200, [sent("a"), sent("b")])
  expect record(200, [sent("b"), sent("./a")]).row("").digest == first.row("").digest

  other = each(
    record(200, [sent("a")]),
    record(200, [sent("a"), SentReference { address: "b", required: false }]),
    Record { ..copy first, status: 203 },
    Record { ..copy first, access: :staff },
  )
  expect other.row("").digest != first.row("").digest
}

test "a reference that can't be read is refused by name, and not dropped" {
  upload = Upload { captures: [record(200), record(200, [sent("a"), sent("http://")])] }
  _ = upload.rows() catch e {
    expect e.status == 400 and error.field_of(e) == "captures[1].references[1].address"
    return
  }

  expect false
}

test "the limit on size counts references as they are once resolved" {
  upload = Upload { captures: [record(200, [sent("a")]), record(200, [sent("b")])] }
  expect upload.rows(max_bytes: 46).size == 2
  expect upload.rows(max_bytes: 45) fails error.Error { status: 413, .. }
}
