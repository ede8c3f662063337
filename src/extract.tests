import ./samples { extract_of, held, needs, redirect_to }

fn state_with(candidates: List<Held>) -> State { extract_of([("a", candidates)]).state("a") }

expect state_with([held(110)]) == :present
expect state_with([held(111), held(100, access: :staff)]) == :outside_window
expect state_with([held(100, is_replayable: false), held(500, access: :staff)]) == :closed
expect state_with([held(100, is_replayable: false)]) == :failed
expect state_with([]) == :not_captured

test "an address has the references of its chosen capture, and of no other" {
  extract = extract_of([("a", [held(90, [needs("old")]), held(101, [needs("new")])])])
  expect extract.references("a") == [needs("new")]
}

test "redirects that loop are a gap, and references that loop aren't" {
  extract = extract_of([
    ("a", [held(100, [redirect_to("b")])]),
    ("b", [held(100, [redirect_to("a")])]),
    ("c", [held(100, [needs("c")])]),
  ])
  expect extract.state("a") == :redirect_loop and extract.state("c") == :present
}

test "20 redirects in a row are followed, and 21 aren't" {
  var extract = extract_of([("0", [held(100)])])
  for n in 1..=21 {
    extract.add(Address("{n}"), [held(100, [redirect_to("{n - 1}")])])
  }

  expect extract.state("20") == :present and extract.state("21") == :redirect_loop
}
