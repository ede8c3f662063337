import ./samples { extract_of, held, may_use, needs }

fn names(visits: Map<Address, Visit>) -> Text {
  visits.map((address, _) => Text(address)).join(" ")
}

test "each address is visited once, however references loop or meet" {
  extract = extract_of([
    ("page", [held(100, [needs("a"), needs("b"), needs("page")])]),
    ("a", [held(100, [needs("b"), needs("c")])]),
    ("b", [held(100, [needs("a"), needs("c")])]),
    ("stray", [held(100, [needs("page")])]),
  ])
  visits = walk(extract, "page", :all)
  expect names(visits) == "page a b c"
  expect visits["c"] == Visit { depth: 2, referrer: Address("a"), kind: Kind.image }
}

test "what an optional file requires is optional, unless something required needs it too" {
  extract = extract_of([
    ("page", [held(100, [may_use("advert"), may_use("font"), needs("style")])]),
    ("advert", [held(100, [needs("tracker")])]),
    ("style", [held(100, [needs("font")])]),
  ])
  expect names(walk(extract, "page", :required)) == "page style font"
  expect names(walk(extract, "page", :all)) == "page advert font style tracker"
}
