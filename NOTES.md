# Notes

## Open questions about the spec
None.

## What must always hold
1. I'm shown the usable capture nearest the time that I asked for, and the earlier one in a tie.
2. A page is called complete only if everything that it requires, however deeply, is within the
   window and open to my reader. If all of that holds, it is called complete.
3. A report lists just what the chosen captures lead to, and each address once, even if references loop.
4. I learn nothing from a report about a capture that's above my clearance.
5. The spread runs from the earliest capture that was chosen to the latest.
6. An absent file counts once for each page that requires it, and the worst come first.
7. An upload is saved whole or not at all, and a record that's already held changes nothing. A retry
   of my saved upload changes nothing while its key lasts.
8. Once my token is revoked or replaced, I can't get a new one, or finish sending a request with it.
9. Once I've closed a capture, nothing that an operator removes or uploads opens it, or its revisits.
10. Two ways of writing one address count once.
11. A revisit never makes a page complete unless its original is there, and open to my reader. Once
    I've closed a capture, no revisit of it gets around that.
12. I learn nothing from a revisit about an original above my clearance, not even whether it's held.
    Operators are trusted with what removing or correcting a revisit tells them.
13. The order in which revisits and originals are uploaded changes no verdict.
14. Unless I ask for `replace`, my upload changes no capture that's held.
15. While a capture is being corrected, a report finds it as it was or as it becomes, and never absent.
16. No parameter that I send is ignored.

## Other rules
- Each capture has a level of access: `public`, `reading_room` or `staff`. A report is for a reader at
  one level, who may open that level and the ones before it. Each account has a clearance, and can't
  ask on behalf of a reader above it.
- A capture that isn't a revisit is usable if it's open to the reader, and is either whole content
  (2xx, but not 206) or a redirect to another address. An unusable capture is passed over, however near.
- A revisit names its original by an address and an earlier moment. Its status is 304 or that of whole
  content. It has no location, not even an empty one, and no references, not even one to `data:`.
- A revisit can be replayed if its original is held, is whole content and isn't a revisit. An original
  at another address must also have no references, apart from those that need no capture. An original
  that's above the caller's clearance counts as not held.
- A revisit is usable if it can be replayed, and both it and its original are open to the reader.
  Nearness, ties, the window and the spread go by its own time. Its original's references are
  followed, and count toward a report's limits.
- Whatever is done to an original takes effect on all of its revisits at once. Closing a revisit
  closes only that one.
- A revisit is orphaned only if its original isn't held. One whose original is held, but is an error,
  a redirect or another revisit, just can't be replayed.
- A 204 counts as content. A nearest capture that redirects and comes back is a `redirect_loop`, and
  isn't passed over.
- What's required is the page, and whatever it reaches by required references alone. A reference is
  required unless its record says otherwise.
- The window is 30 days, unless the curator gives another. It reaches that far to each side of the
  requested time, and includes both ends.
- Absent files are ranked over a collection, which is a list of pages that curators keep. It's judged
  afresh for each request, at one date.
- Two addresses are the same if they differ only in the case of the scheme or host, a dot after the
  host, a default port, a user name, dot segments, needless escapes or the fragment. `http` and
  `https` differ, and so do `www.`, the order of a query, `'` and `%27` in a query, and two spellings
  of an IPv6 host. A host has to be ASCII (punycode). Only escapes of letters, digits and `-._~` are
  needless, so `@` and `%40` differ.
- Wherever an address is taken, tabs, line feeds and carriage returns are dropped before anything else
  is decided, and a backslash before the first `?` or `#` is a slash. `%5C` stays as it is, and a
  backslash in a query becomes `%5C`.
- A reference or a location has a scheme only if what precedes its first colon is an ASCII letter and
  then only letters, digits, `+`, `-` or `.`. Otherwise it's relative. If its scheme is the capture's
  own, ignoring capitals, and two slashes don't follow, the rest is relative, even if that has a colon.
- A redirect (301, 302, 303, 307 or 308) requires its `location`. It isn't usable if that's missing,
  is its own address, or has a scheme other than `http` and `https`. Any other location that can't be
  read gets the upload refused. Only a capture of whole content has its `references` read.
- A redirect that an older build saved as unusable isn't checked again. A record of it whose location
  that build couldn't read, for a backslash, a line break or a colon, counts as already held and changes
  nothing, unless it's sent with `replace`, which corrects the capture. One whose location still can't
  be read is refused. This rule comes before the one on two records that contradict each other.
- `data:`, `about:`, `blob:` and `javascript:` references need no capture, and are left out. Any
  other that isn't a web address gets the upload refused, since dropping it could hide a gap.
- An address has one capture for each moment. A record that says something else about that moment,
  even just another `access`, or another original or none, contradicts it. With `replace` it corrects
  a capture that's within the operator's clearance, and otherwise it's refused. Operators are trusted
  with what an upload tells them about captures above their clearance.
- Two records in one upload that contradict each other get it refused, even with `replace`, and the
  later one is named. If they agree, the later one counts as already held.
- Once a curator has changed a capture's access, its latest record still counts as already held, and
  doesn't change it back, even with `replace`.
- The access that a curator last set outlives the capture's removal, and only a curator's next setting
  loosens it. A record that corrects the capture, or is uploaded after its removal, is saved with the
  stricter of that access and its own. It then counts as already held if it's sent as it was, with its
  own access. After a removal it counts as added, and gets a new id, even with `replace`.
- When a revisit is removed, or is corrected so that it names another original or none, the access that
  a curator last set on its original counts from then on as set on it too, unless its own setting is
  stricter. That holds even if the original was removed, or is above the operator's clearance. If one
  upload corrects both, it's the original's setting from before the upload that counts.
- A removed capture leaves no trace in reports or listings, and its id gets 404. One whose access no
  curator set is forgotten. A record at another moment is another capture, and inherits nothing.
- An address that begins more than 20 redirects in a row counts as a `redirect_loop`, as in a browser.
- A date with no time means midnight UTC. Times are kept to the microsecond, and have to be in the
  years 0 to 9999 in UTC.
- A capture outside the window is still chosen and followed, as a replay would, so it counts in the
  spread. So do the captures of optional files.
- An address with no usable capture gets the first state that fits its captures within the caller's
  clearance: `closed` if one can be replayed, `original_missing` if one is an orphaned revisit, `failed`
  if it has any, and otherwise `not_captured`.
- A file affects a page if the page requires it and it isn't `present`, for whatever reason. That
  includes the page itself. Files that affect equally many pages are listed by address.
- A query's value with no name, as in `?=1`, gets 400 with no `field`. A spare `&` is passed over.
- Collections are shared: any member can read one, and any curator can change it.
- `ADMIN_TOKEN` always signs in as the first account, and only changing the setting revokes it. An
  account's role and clearance are fixed, so to change them, revoke its token and add another.
- A capture's id is random, and below 2^53. In the rare case that an upload draws one that's taken, it
  gets 503, saves nothing and can be sent again. Older captures keep their sequential ids, though a
  gap between two of those can show that a capture is hidden, which is an exception to rule 4.
