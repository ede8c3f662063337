import random

fn spelled(text: Str) -> Text? { Text(try Address.parse(text)) }

fn resolved(reference: Str) -> Text? {
  Text(try Address("http://a.example/news/today?p=1").resolve(reference))
}

test "spellings of one address agree" {
  text = each(
    "http://a.example/~x/%C3%A9",
    "HTTP://A.Example.:80/~x/%c3%a9",
    "http://ann:secret@a.example/%7E%78/é#top",
    " http://a.example/y/%2e%2E/./~x/é ",
  )
  expect spelled(text) == "http://a.example/~x/%C3%A9"
}

test "what can name another file is kept" {
  text = each(
    "https://a.example/",
    "http://www.a.example/",
    "http://a.example:443/",
    "http://a.example/A//b%2Fc/",
    "http://a.example/?b=2&a=%26",
    "http://a.example/?",
    "http://[::1]:8080/",
  )
  expect spelled(text) == text
}

expect spelled("https://a.example:443") == "https://a.example/"
expect spelled("http://a.example/?%%34%31") == "http://a.example/?%2541"

test "only a whole web address is one" {
  expect spelled(each("", "a.example/x", "/x", "ftp://a.example/", "http://", "http://a/\0"))
    is none
}

test "an address may be as long as the limit" {
  expect spelled("http://a/" + "x".repeat(2_039)) is not none
  expect spelled("http://a/" + "x".repeat(2_040)) is none
}

expect resolved("logo.png") == "http://a.example/news/logo.png"
expect resolved(" ../my style.css#x\n") == "http://a.example/my%20style.css"
expect resolved("//B.example") == "http://b.example/"
expect resolved("#top") == "http://a.example/news/today?p=1"
expect resolved("mailto:ann@a.example") is none

expect needs_no_capture("DATA:image/png;base64,AAAA") and needs_no_capture("about:blank")
expect not needs_no_capture("data") and not needs_no_capture("data/a:b.png")

expect leaves_the_web(each("ftp://a.example/", " MAILTO:ann@a.example", "android-app://x/y"))
expect not leaves_the_web(each("", "ftp", ":x", "12:30.png", "/a:b", "HTTP://é/", "ht\ntp://a/"))

table Piece | text: Str {
  percent   | "%"
  two       | "2"
  letter    | "e"
  escape    | "%65"
  dot       | "."
  slash     | "/"
  question  | "?"
  hash      | "#"
  space     | " "
  accent    | "é"
}

// A client sends back the addresses that a report gave it.
test "an address reads back as itself" (pieces: List<Piece>) {
  address =
    Address.parse("http://a.example/" + pieces.map(piece => piece.text).join("")) else return
  expect Address.parse(Str(address)) == address
}

// Whatever the service can decide about a text.
fn readings(text: Str) -> (Text?, Text?, Bool, Bool) {
  (spelled(text), resolved(text), needs_no_capture(text), leaves_the_web(text))
}

table Start | text: Str {
  relative  | ""
  padded    | " "
  host      | "//b.example"
  whole     | "http://ann@b.example:80"
  no_file   | "data:"
  elsewhere | "ftp://b.example/"
}

test "a tab or a line break makes no difference, wherever it is" (
  start: Start,
  pieces: List<Piece>,
) {
  plain = start.text + pieces.map(piece => piece.text).join("")
  var before = ""
  for letter in plain.chars {
    for gap in ["\t", "\n", "\r\n"] {
      expect readings("{before}{gap}{plain[before.size..]}{gap}") == readings(plain)
    }

    before.push_char(letter)
  }
}

test "a backslash is a slash in a path, and is escaped after one" (
  start: Start,
  pieces: List<Piece>,
) {
  var loose = start.text.replace("/", `\`), plain = Text(start.text), is_past_path = false
  for piece in pieces {
    if piece is :question | :hash { is_past_path = true }
    loose.add(if piece is :slash { `\` } else { piece.text })
    plain.add(if piece is :slash and is_past_path { "%5C" } else { piece.text })
  }

  expect readings(loose) == readings(plain)
}

// What follows the backslash looks like a host, but a browser doesn't ask it.
expect spelled(`http://a.example\@b.example/`) == "http://a.example/@b.example/"

table NamePiece | text: Str | fits_scheme: Bool {
  letter        | "a"       | true
  capital       | "Z"       | true
  digit         | "1"       | true
  plus          | "+"       | true
  minus         | "-"       | true
  dot           | "."       | true
  underscore    | "_"       | false
  space         | "a b"     | false
  accent        | "é"       | false
  escape        | "%61"     | false
  folder        | "a/"      | false
}

test "a reference with a colon is beside its page, unless what's before that could be a scheme" (
  name: List<NamePiece>,
  pieces: List<Piece>,
) {
  reference = name.map(it => it.text).join("") + ":" + pieces.map(it => it.text).join("")
  has_scheme = name is [:letter | :capital, ..] and name.all(it => it.fits_scheme)
  expect leaves_the_web(reference) == has_scheme
  expect resolved(reference)
    == if has_scheme { none } else { spelled("http://a.example/news/{reference}") }
}

test "a capture's own scheme is dropped unless two slashes follow, and no other is" (
  pieces: List<Piece>,
) {
  for (own, sent, other) in [("http", "hTTp", "https"), ("https", "HTTPS", "http")] {
    page = Address("{own}://a.example/news/today?p=1")
    for (start, whole) in [
      ("a", "/news/a"),
      (" a", "/news/%20a"),
      ("data:", "/news/data:"),
      ("http://", "/news/http://"),
      ("../a", "/a"),
      (`\a`, "/a"),
      ("?", "/news/today?"),
      ("#", "/news/today?p=1#"),
    ] {
      rest = pieces.map(it => it.text).join("")
      expect page.resolve("{sent}:{start}{rest}") == Address.parse("{own}://a.example{whole}{rest}")
      expect page.resolve("{other}:{start}{rest}") is none
    }

    expect page.resolve("{sent}:") == page
    expect page.resolve("{sent}://b.example") == Address("{own}://b.example/")
  }
}

// The slow, plain way to resolve a reference that has no colon: join the texts, and read the
// result.
fn Address.resolve_plainly(self, reference: Str) -> Address? {
  Address.parse(try url.resolve(Str(self), reference.trim()))
}

const path_pieces: List<Text> = [
  "/", "/", "../", "./", "a/", ".", "%2e", "%2F", "a", "é", " ", "%", "[", "?", "#",
]

fn draw_path(edit rng: random.Rng) -> Text {
  List.filled_by(rng.below(8), _ => path_pieces[rng.below(path_pieces.size)]).join("")
}

test "a reference resolves as it does the plain way, from any address" {
  var rng = random.new(u64(each(0..20)))
  for _ in 0..500 {
    origin = ["http://a.example", "https://[::1]:8080"][rng.below(2)]
    page = Address.parse("{origin}/{draw_path(edit rng)}") else continue
    reference = draw_path(edit rng)
    expect page.resolve(reference) == page.resolve_plainly(reference)
  }
}

test "a reference may resolve to an address as long as the limit" {
  page = Address("http://a/{"x".repeat(2_037)}/p")
  expect page.resolve("a/../b")?.size() == 2_048 and page.resolve(each("ab", "?")) is none
}

test "no reference panics" (reference: Text) { _ = resolved(reference) }
