# Notes

## What must always hold
1. I'm shown the usable capture nearest the time that I asked for, and the earlier one in a tie.
2. A page is called complete only if everything that it requires, however deeply, is within the
   window and open to my reader. If all of that holds, it is called complete. A revisit never counts
   unless its original is there, and open to my reader too.
3. A report lists just what the chosen captures lead to. Each address counts once, even if references
   loop or it's written in two ways.
4. I learn nothing about a capture above my clearance from a report, or from a revisit of it, not even
   whether it's held. Operators are trusted with what removing or correcting a revisit tells them, and
   README.md gives the exceptions for uploads and for older captures' ids.
5. The spread runs from the earliest capture that was chosen to the latest.
6. An absent file counts once for each page that requires it, and the worst come first.
7. An upload is saved whole or not at all. A record that's already held changes nothing, and unless I
   ask for `replace`, my upload changes no capture that's held. A retry of my saved upload changes
   nothing while its key lasts.
8. While a capture is being corrected, a report finds it as it was or as it becomes, and never absent.
9. Once I've closed a capture, no revisit of it gets around that, and nothing that an operator removes
   or uploads opens it or its revisits.
10. The order in which revisits and originals are uploaded changes no verdict.
11. Once my token is revoked or replaced, I can't get a new one, or finish sending a request with it.
12. No parameter that I send is ignored.

## Other rules
These are the ones that neither SPEC.md nor README.md gives.

### Reports
- A capture outside the window is still chosen and followed, as a replay would, so it counts in the
  spread. So do the captures of optional files.
- Whatever is done to an original takes effect on all of its revisits at once. Closing a revisit
  closes only that one.

### Addresses
- Two addresses are the same if they differ only in the case of the scheme or host, a dot after the
  host, a default port, a user name, dot segments, needless escapes or the fragment. Only escapes of
  letters, digits and `-._~` are needless, so `@` and `%40` differ. So do `http` and `https`, a host
  with and without `www.`, and two orders of a query.
- Tabs and line breaks are dropped before anything else about an address is decided. `%5C` isn't a
  slash, and a backslash in a query becomes `%5C`.
- If a reference or a location has its capture's own scheme, in any capitals, and two slashes don't
  follow, the rest is relative even if it has a colon.

### Records
- Times are kept to the microsecond, and have to be in the years 0 to 9999 in UTC.
- Only a capture of whole content has its `references` read. `data:`, `about:`, `blob:` and
  `javascript:` references need no capture, and are left out. Any other that isn't a web address gets
  the upload refused, since dropping it could hide a gap.
- A redirect (301, 302, 303, 307 or 308) requires its `location`, and is unusable if it has none. A
  location is off the web if its scheme isn't `http` or `https`. Any other that can't be read gets the
  upload refused.
- A revisit is refused even for an empty `location`, or for a reference that needs no capture.
- Of two records in one upload that contradict each other, the refusal names the later. If they agree,
  the later counts as already held.
- If an older build saved a redirect as unusable because its location had a backslash, a line break or
  a colon, that record counts as already held, unless it's sent with `replace` or its location still
  can't be read. This comes before the rule on two records that contradict each other.
- A capture's id is random, and below 2^53. In the rare case that an upload draws one that's taken, it
  gets 503, saves nothing and can be sent again.

### Closings and removals
- A capture's latest record, sent with its own access, counts as already held even if a curator's
  setting has given the capture another access. It doesn't change that back, even with `replace`.
- A revisit inherits its original's setting even if the original was removed, or is above the
  operator's clearance. If one upload corrects both, the setting from before the upload counts. Only a
  curator's next setting loosens one, whether it was set or inherited.
- A removed capture leaves no trace in reports or listings, and its id gets 404. If it's uploaded
  again, it counts as added and gets a new id, even with `replace`. An access that no curator set is
  forgotten. A record at another moment is another capture, and inherits nothing.

### Requests and accounts
- A parameter that's given two values gets 400. So does a value with no name, as in `?=1`, with no
  `field`. A spare `&` is passed over.
- Only changing `ADMIN_TOKEN` revokes it. An account's role and clearance are fixed, so to change them,
  revoke its token and add another account.
