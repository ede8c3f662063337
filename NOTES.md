# Notes

## Open questions about the spec
SPEC.md is a brief, so these were decided without the owner.

- **Who is "that reader"?** Each capture has a level of access: `public`, `reading_room` or `staff`.
  A report is for a reader at one level, who may open that level and the ones before it. Each
  account has a clearance, and can't ask on behalf of a reader above it.
- **What is "usable"?** A capture that's open to the reader, and is either whole content (2xx, but
  not 206) or a redirect to another address. An error or a closed capture is passed over, however near.
- **What is "required"?** The page, and whatever it reaches by required references alone. A
  reference is required unless its record says otherwise.
- **How wide is the window?** The curator says, and otherwise it's 30 days. It reaches that far to
  each side of the requested time, and includes both ends.
- **"The most pages" of which?** Of a collection, which is a list of pages that curators keep. It's
  judged afresh for each request, at one date.
- **Should older captures get new ids?** The first build numbered captures in one sequence, and a gap
  between two of those ids can show that a capture is hidden, and of which address. That breaks rule 4
  for those captures. They keep their ids, since clients may have saved them.
- **Should older redirects be checked?** Earlier builds saved a redirect whose location they couldn't
  read as unusable, so its page may wrongly be called complete from another capture. The location
  wasn't kept, so only the crawl's records can tell those from redirects that really are unusable.
- **May an operator learn of captures above their clearance?** An upload tells them whether one is
  held at an address and moment, and whether a guess at its record is right. They can try about 1,000
  moments in a request that saves nothing. The alternative is to let only staff clearance upload.
- **May an operator undo a curator's closing?** One whose clearance covers the capture can remove it and
  upload it again as public. The alternative is to remember a closing after its capture is removed.
- **Should addresses be read as loosely as a browser reads them?** One with a backslash, a line break
  or a host that isn't ASCII gets its upload refused. And `?a='b'` differs from the `?a=%27b%27` that a
  browser asks for, as do two spellings of an IPv6 host, so a file that's held can be called
  `not_captured`. Merging those would mean respelling saved addresses, and their digests.
- **Should a capture that gives no page be passed over?** A 204 counts as content. And if the nearest
  capture is a redirect that sets a cookie and comes back, the address is a `redirect_loop`, even with
  its content captured a second later. The alternative is to go on to the next nearest.
- **Can an address have two captures at one moment?** A crawler that records whole seconds can get a
  redirect and then content within one, and that upload is refused. The alternative is to keep both.

## What must always hold
1. I'm shown the usable capture nearest the time that I asked for, and the earlier one in a tie.
2. A page is called complete only if everything that it requires, however deeply, is within the
   window and open to my reader. If all of that holds, it is called complete.
3. A report lists just what the chosen captures lead to, and each address once, even if references loop.
4. I learn nothing from a report about a capture that's above my clearance.
5. The spread runs from the earliest capture that was chosen to the latest.
6. An absent file counts once for each page that requires it, and the worst come first.
7. An upload is saved whole or not at all, and sending it again changes nothing.
8. Once my token is revoked or replaced, I can't get a new one, or finish sending a request with it.

## Other rules
- Two addresses are the same if they differ only in the case of the scheme or host, a dot after the
  host, a default port, a user name, dot segments, needless escapes or the fragment. `http` and
  `https` differ, and so do `www.` and the order of a query. A host has to be ASCII (punycode).
- A redirect (301, 302, 303, 307 or 308) requires its `location`. It isn't usable if that's missing,
  is its own address, or has a scheme other than `http` and `https`. Any other location that can't be
  read gets the upload refused. Only a capture of whole content has its `references` read.
- `data:`, `about:`, `blob:` and `javascript:` references need no capture, and are left out. Any
  other that isn't a web address gets the upload refused, since dropping it could hide a gap.
- An address has one capture for each moment. A record that says something else about that moment,
  even just another `access`, is refused. That holds above the operator's clearance too, so the
  refusal tells them that such a capture exists.
- Once a curator has changed a capture's access, its first record still counts as already held, and
  doesn't change it back. A capture that's been removed is forgotten, so it can be uploaded again.
- An address that begins more than 20 redirects in a row counts as a `redirect_loop`, as in a browser.
- A date with no time means midnight UTC. Times are kept to the microsecond, and have to be in the
  years 0 to 9999 in UTC.
- A capture outside the window is still chosen and followed, as a replay would, so it counts in the
  spread. So do the captures of optional files.
- An address is only called `closed` or `failed` on the evidence of captures within the caller's
  clearance. Otherwise it's `not_captured`.
- A file affects a page if the page requires it and it isn't `present`, for whatever reason. That
  includes the page itself. Files that affect equally many pages are listed by address.
- Collections are shared: any member can read one, and any curator can change it.
- `ADMIN_TOKEN` always signs in as the first account, and only changing the setting revokes it. An
  account's role and clearance are fixed, so to change them, revoke its token and add another.
- A capture's id is random, and below 2^53. In the rare case that an upload draws one that's taken, it
  gets 503, saves nothing and can be sent again.
