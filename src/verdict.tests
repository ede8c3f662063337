import ./extract { Held }
import ./samples { extract_of, held, may_use, needs, redirect_to }

test "a page is complete if all that it requires is in the window, whatever else is missing" {
  verdict = judge(
    extract_of([
      ("page", [held(100, [needs("style"), may_use("advert"), may_use("banner")])]),
      ("style", [held(90, [needs("page")])]),
      ("banner", [held(400)]),
    ]),
    "page",
  )
  expect verdict.complete and verdict.missing.is_empty()
  expect verdict.resources.map(it => it.state)
    == [:present, :present, :not_captured, :outside_window]
  expect verdict.spread?.seconds == 310s
}

test "the window is measured from the requested time, and not from each referrer" {
  verdict = judge(
    extract_of([
      ("page", [held(108, [needs("frame")])]),
      ("frame", [held(116, [needs("image")])]),
      ("image", [held(117), held(95, [needs("deeper")])]),
    ]),
    "page",
  )
  expect not verdict.complete and verdict.missing == [Address("frame"), Address("deeper")]
}

test "a page that was never captured is its own gap, and has no spread" {
  verdict = judge(extract_of([]), "page")
  expect not verdict.complete and verdict.missing == [Address("page")] and verdict.spread is none
}

test "a redirect is only as good as its target" {
  moved: (Str, List<Held>) = ("page", [held(100, [redirect_to("new")])])
  expect judge(extract_of([moved]), "page").missing == [Address("new")]
  expect judge(extract_of([moved, ("new", [held(100)])]), "page").complete
  expect not judge(
    extract_of([moved, ("new", [held(100, [redirect_to("page")])])]),
    "page",
  ).complete
}

test "a required file names the referrer that requires it" {
  verdict = judge(
    extract_of([
      ("page", [held(100, [may_use("font"), needs("style")])]),
      ("style", [held(100, [needs("font")])]),
    ]),
    "page",
  )
  expect verdict.resources[1].required and verdict.resources[1].referrer == Address("style")
}
