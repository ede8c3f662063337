// The one exception to the rule that a record has to match the capture that's held for it.
//
// Early builds couldn't read a location with a backslash, a line break or a colon in a file's name.
// They saved such a redirect as leading nowhere, and gave it a digest with no location. Today the
// same record has another digest, so sending it again would be refused. It counts as already held
// instead, and changes nothing. That takes four steps:
// 1. A migration set `may_lack_location` on each redirect that was then held as leading nowhere.
// 2. An upload works out the digest that such a build would have given each record, by `digest_of`.
// 3. `uploads.first_unheld` passes over a record whose row `matches` that digest.
// 4. `uploads.correct_held` clears the mark, so a corrected redirect is like any other capture.
import sql
import ./address { Address }
import ./records { Record }

// Returns none if the exception doesn't cover this record. It covers none in an upload with
// `replace`, which is how such a redirect gets its location back.
pub fn digest_of(record: Record, has_replace: Bool) -> List<u8>? {
  if has_replace or not was_unreadable(try record.location) { return none }
  record.digest([], none)
}

// A condition on a held row, named `capture`, and a record, named `sent`.
pub const matches: Sql =
  "capture.may_lack_location and capture.digest is not distinct from sent.older_digest"

const segment_ends = ascii_set("/?#")

// Whether this has a line break, a tab or a backslash that a browser would mend, or has a colon in
// its first segment without being a whole address.
fn was_unreadable(location: Str) -> Bool {
  plain = address.tidy(location)
  first_segment = plain[..plain.find_in(segment_ends) else plain.size]
  plain != location.trim() or (first_segment.has(':') and Address.parse(plain) is none)
}
