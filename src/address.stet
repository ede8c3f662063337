// Addresses, each in one spelling, so that two ways of writing one count once.
import error
import json { Json }
import sql { Row }
import url

// Postgres can index about 2,700 bytes.
const max_size = 2_048

// An http or https URL. Text from outside only becomes one through `parse` or `resolve`.
pub type Address = distinct Text
pub Address is Json
pub Address is Row

pub fn Address.size(self) -> Size { Str(self).size }

// Reads a whole URL.
pub fn Address.parse(text: Str) -> Address? {
  parts = try url.parse(try url.repair(tidy(text)))
  scheme = try parts.normalized_scheme()
  default_port: u16 = match scheme {
    "http" => 80
    "https" => 443
    else => return none
  }

  // The user and the fragment are left out, since neither says which file a browser gets.
  var spelled = "{scheme}://{try parts.normalized_host()}"
  if parts.port is some(port) and port != default_port { spelled.add(":{port}") }
  spelled.add(if parts.path == "" { "/" } else { url.remove_dot_segments(respell(parts.path)) })
  with_query(spelled, parts.query)
}

fn with_query(take spelled: Text, query: Str?) -> Address? {
  if query is some(text) { spelled.add("?{respell(text)}") }
  if spelled.size > max_size { return none }
  Address(spelled)
}

// Reads a reference that was found at this address, and so may be relative to it. An upload can
// have half a million, so only the reference is parsed and spelled, and this address is just
// copied.
pub fn Address.resolve(self, reference: Str) -> Address? {
  plain = tidy(reference)
  relative = @relative_part(plain) else return Address.parse(plain)
  if relative.starts_with("//") { return Address.parse("{@scheme()}:{relative}") }

  // This keeps a colon in a file's name from being taken for the end of a scheme.
  folder = if relative.get(0) is none | some('/' | '?' | '#') { "" } else { "./" }
  parts = try url.parse(try url.repair("{folder}{relative}"))
  if parts.path == "" and parts.query is none { return self }
  with_query(@follow(respell(parts.path)), parts.query)
}

// Where a path that's already spelled leads from this address, with no query (RFC 3986, 5.2).
fn Address.follow(self, path: Str) -> Text {
  (own, _) = Str(self).cut('?')
  if path == "" { return own }
  host = @scheme().size + "://".size
  root = host + own[host..].find_or_end('/')
  if path.starts_with("/") { return own[..root] + url.remove_dot_segments(path) }

  // The path can leave at most one folder for each `..`, so the others are kept as they are.
  (folders, _) = own[root..].cut_last('/')
  var kept = folders
  for segment in path.split('/') {
    if segment == ".." { kept = kept.cut_last('/').0 }
  }

  own[..root + kept.size] + url.remove_dot_segments("{folders[kept.size..]}/{path}")
}

// A reference is relative if it has no scheme, or has this address's own without two slashes.
fn Address.relative_part(self, plain: Str) -> Str? {
  scheme = scheme_of(plain) else return plain
  rest = plain[scheme.size + 1..]
  if scheme == @scheme() and not rest.starts_with("//") { rest } else { none }
}

fn Address.scheme(self) -> Str { Str(self).cut(':').0 }

// The refusal of a request whose field isn't an address.
pub fn invalid(field: Str) -> error.Error {
  error.with_field(
    error.bad_request("must be an http or https URL of up to {max_size} bytes"),
    field,
  )
}

// Whether a browser follows this reference without asking any server, so that it needs no capture.
pub fn needs_no_capture(reference: Str) -> Bool {
  scheme_of(reference) is some("data" | "about" | "blob" | "javascript")
}

// Whether this names a scheme other than the web's, as `ftp:` and `mailto:` do.
pub fn leaves_the_web(reference: Str) -> Bool {
  scheme_of(reference) is some(scheme) and scheme is not "http" | "https"
}

// RFC 3986, 3.1. A relative reference has none, even if there's a colon in it.
fn scheme_of(reference: Str) -> Text? {
  plain = tidy(reference)
  (scheme, rest) = plain.cut(':')
  if rest is none or not (try scheme.get(0)).is_letter() { return none }
  if not scheme.bytes.all(it => it.is_letter() or it.is_digit() or it is '+' | '-' | '.') {
    return none
  }

  scheme.lower_ascii()
}

const loose_bytes = ascii_set("\t\n\r\\")
const path_ends = ascii_set("?#")

// What a browser does to a text before it decides anything about it: tabs and line breaks are
// dropped, the ends are trimmed, and a backslash before the query or the fragment is a slash.
pub fn tidy(text: Str) -> Text {
  if text.find_in(loose_bytes) is none { return text.trim() }
  joined = text.replace("\t", "").replace("\n", "").replace("\r", "")
  plain = joined.trim()
  end = plain.find_in(path_ends) else plain.size
  plain[..end].replace(`\`, "/") + plain[end..]
}

// Decodes the escapes that are never needed, and writes the others in capitals (RFC 3986, 6.2.2).
// A % that begins no escape is escaped, or what's decoded after it could turn it into one.
fn respell(component: Str) -> Text {
  var spelled = "", is_first = true
  for piece in component.split('%') {
    if is_first {
      spelled.add(piece)
    } else if piece.bytes.slice(0, 2)?.parse_digits(16) is some(code) {
      is_needed = not is_unreserved(u8(code))
      spelled.add(if is_needed { "%{piece[..2].upper_ascii()}" } else { "{Char(u8(code))}" })
      spelled.add(piece[2..])
    } else {
      spelled.add("%25{piece}")
    }

    is_first = false
  }

  spelled
}

fn is_unreserved(byte: u8) -> Bool {
  byte.is_letter() or byte.is_digit() or byte is '-' | '.' | '_' | '~'
}
