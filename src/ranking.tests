import ./samples { extract_of, held, may_use, needs }

fn summary(ranking: Ranking) -> Text {
  ranking.absent.map(it => "{it.address}:{it.pages_affected}").join(" ")
}

test "a file counts once for each page that requires it, and ties go by address" {
  extract = extract_of([
    ("one", [held(100, [needs("style"), needs("font"), needs("logo"), may_use("advert")])]),
    ("two", [held(100, [needs("style"), may_use("advert"), may_use("logo")])]),
    ("three", [held(100, [may_use("advert")])]),
    ("style", [held(100, [needs("font"), needs("style")])]),
    ("logo", [held(500)]),
  ])
  ranking = rank(extract, ["one", "two", "three", "four"])
  expect summary(ranking) == "font:2 four:1 logo:1"
  expect ranking.absent[2].state == :outside_window
  expect ranking.incomplete == [Address("one"), Address("two"), Address("four")]
}

expect summary(rank(extract_of([]), [])) == ""
