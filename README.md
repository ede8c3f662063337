# Whole Page Preservation

An HTTP service on Postgres that judges whether an archived page can be replayed completely from
captures made near one date. Operators upload records of captures and their references. For a page
and a date, it picks the nearest usable capture of each address, follows that capture's own
references, and reports what's missing and how far apart the dates are. For a collection of pages,
it ranks the absent files by how many pages they affect. NOTES.md has the exact rules.

## Running it
Postgres 14 or later has to be installed.

    export ADMIN_TOKEN=$(openssl rand -hex 16)
    stet run        # serves http://127.0.0.1:8080, on a development database

`stet release` builds it into out/. That needs `DATABASE_URL` and `ADMIN_TOKEN`, and reads `HOST`,
`PORT` and `HOSTS` (the names that it answers to). Several copies can share a database.

In another shell with the same `ADMIN_TOKEN`:

    api() { path=$1; shift; curl -s "127.0.0.1:8080$path" -H "Authorization: Bearer $ADMIN_TOKEN" "$@"; echo; }

    api /captures --json '{"captures": [
      {"address": "http://news.example/", "captured_at": "2020-01-10T09:00:00Z", "status": 200,
       "access": "public", "references": [{"address": "site.css", "kind": "stylesheet"}]},
      {"address": "http://news.example/site.css", "captured_at": "2020-01-08T09:00:00Z", "status": 200,
       "access": "public", "references": [{"address": "logo.png", "kind": "image"}]}]}'
    api '/report?page=http://news.example/&at=2020-01-10'

    api /collections --json '{"name": "News"}'
    api /collections/1/pages --json '{"pages": ["http://news.example/"]}'
    api '/collections/1/report?at=2020-01-10'

    api /accounts --json '{"name": "Ann", "role": "curator", "clearance": "reading_room"}'
    api /accounts/2/token -X POST

Both reports say that the page is incomplete, since logo.png was never captured.

**Upgrading from a build that didn't remember closings.** Stop its copies first, since they would
show removed captures, and wouldn't remember a closing. It can't start on the database afterwards.
The first start remembers each earlier closing that left a capture with an access other than its
record's. Two kinds can't be recognized: a setting that was the same as the record's own access, and
one whose capture had already been removed, even if it was uploaded again. A curator should set the
access of those captures once more, even if it looks right. If one is still removed, have it uploaded
as `staff`, and then set it.

**Upgrading from a build without revisits.** Stop its copies before any revisit is uploaded, since
they would take each for a capture that can't be replayed. A 304 that was uploaded without
`revisit_of` stays unusable. To make it a revisit, send its record with `revisit_of`, in an upload
that has `"replace": true`.

**Upgrading from a build that let a revisit lose its original's closing.** Stop its copies first. A
revisit that was removed or corrected under that build inherits nothing, so a curator should look over
the later captures of what they've closed.

## Routes
Each takes a bearer token, apart from `GET /healthz`. An admin may use them all. A list has `items`,
and a `next` to pass as `after` for more. An error has `error`, and may have `code` and `field`.
On every route but `/healthz`, a query name that the route doesn't take gets 400, with the first such
name as `field`, and changes nothing. A 401 or a 403 comes first.

| Route | Who | What it does |
|-|-|-|
| `POST /captures` | operator | Saves all of `{captures}` or none. A record that's already held changes nothing. With `"replace": true`, it also corrects held captures |
| `GET /captures?address=`, `GET /captures/:id` | any account | Lists an address's captures, or shows one with its references |
| `PUT /captures/:id/access` | curator | Sets `{access}` |
| `DELETE /captures/:id` | operator | Removes a capture. If it's uploaded again, it gets the stricter of its own access and the one that a curator last set |
| `GET /revisits/orphaned` | any account | Lists the revisits whose originals aren't held, by address and then time |
| `GET /report?page=&at=` | any account | Judges a page |
| `GET /collections`, `GET /collections/:id/pages` | any account | Lists collections, or one's pages |
| `POST /collections`, `DELETE /collections/:id` | curator | Adds one with a `{name}`, or removes it |
| `POST /collections/:id/pages`, `DELETE /collections/:id/pages?address=` | curator | Adds `{pages}`, or removes one |
| `GET /collections/:id/report?at=` | any account | Judges its pages, and lists the worst `limit` (100) absent files |
| `GET /accounts`, `POST /accounts` | admin | Lists accounts, or adds `{name, role, clearance}` |
| `POST /accounts/:id/token`, `DELETE /accounts/:id/token` | admin | Replaces or revokes a token |

**A record** has `address`, `captured_at`, its HTTP `status`, `access` (`public`, `reading_room` or
`staff`), and its `references` or a redirect's `location`. A reference has an `address`, which may be
relative, a `kind` (`stylesheet`, `frame`, `image`, `script`, `font`, `media` or by default `other`)
and `required` (by default true). In any address, as in a browser, tabs and line breaks are dropped,
and a backslash before the first `?` or `#` is a slash. `cam_12:30.jpg` is relative, and so is
`http:a.png` in a capture of an `http` address.

**A revisit** is a record that says that a file was unchanged. In place of references or a location
it has `revisit_of`, with an earlier `captured_at` and a whole `address` (by default its own). Its
status is 304 or that of whole content. The capture that it names is its original, which may arrive
later. A revisit can be replayed if its original is held, is whole content and isn't a revisit. It's
judged at its own time, with the original's references, for a reader who may open both. An original
above the caller's clearance counts as not held.

**To correct a record,** upload the right one with `"replace": true` beside `captures`. Without that, a
record that contradicts the held capture of its address and moment gets 409, `contradicts`.

    api /captures --json '{"replace": true, "captures": [
      {"address": "http://news.example/site.css", "captured_at": "2020-01-08T09:00:00Z", "status": 200,
       "access": "public"}]}'

The capture keeps its id, and is never absent from a report. Anything but its address and moment can
change, so it may become a revisit or stop being one. The upload may also have records that are new
or already held, and its reply counts each record as `added`, `replaced` or `already_held`. A corrected
capture gets the stricter of its record's access and the one that a curator last set. A record still
gets 409 if it contradicts a capture above the operator's clearance, or another record in its upload.
The last correction to arrive wins, so without a key, sending an older one again undoes a newer one.

A revisit that's removed, or is corrected so that it stops naming its original, takes the access that a
curator last set on that original as its own setting, unless that's already stricter. Opening the
original then no longer opens it.

**To retry an upload safely,** send it with an `Idempotency-Key` header. Once it's saved, a repeat of the
same bytes under that key gets the first reply and changes nothing, and another well-formed request under
it gets 409, `key_reused`. A key belongs to its account, and lasts for 24 hours. A request that's refused
doesn't use its key up. A repeat waits up to 10 s for a first try that's still running, and then
gets 503. Every other change takes a key too, apart from replacing a token.

**Both reports** take `at` (a date or an RFC 3339 time), `window_seconds` (by default 30 days) and
`reader` (a level of access, by default `public`). Percent-encode an address that has `&`, `+`, `%`
or `#`. A page's report has `complete`, the required addresses that are `missing`, the `spread` of
dates, and all of its `resources`, each with its chosen `capture`, its `referrer` and a `state`:

| State | Meaning |
|-|-|
| `present` | It has a usable capture within the window |
| `outside_window` | Its nearest usable capture is too far from the date |
| `redirect_loop` | Its capture begins redirects that don't end |
| `closed` | It could be replayed, but not to this reader |
| `original_missing` | No capture can be replayed, and one is a revisit whose original isn't held |
| `failed` | It was crawled, but no capture can be replayed, and no original is missing |
| `not_captured` | It has no capture |

**Limits.** An address has up to 2,048 bytes. An upload has up to 8 MiB, 1,000 records, 10,000
references in each, and 16 MiB of resolved addresses. A collection has up to 10,000 pages. A report
follows references 1,000 deep, to 20,000 addresses and 64 MiB of the chosen captures' references for
a page, or 250,000 and 256 MiB for a collection. Past that it gets 422, and after 30 s it gets 504.
On four cores, a collection of 10,000 pages took 2 s with 124 references on each page, and 4 s when
each led to the same 490,000 references. Passing over 100,000 unusable revisits took 0.13 s. The
heaviest report needs 2 GB of memory. The costliest uploads that were tried took under 2 s.

These are limits too:
- A revisit of another address can only be replayed if its original has no references, since relative
  ones would lead elsewhere. A reference to a file's own fragment counts. Send such a file in full.
- A page of orphaned revisits checks each revisit until it's full. Finding none among a million took 3 s.
- Older captures keep their sequential ids, and a gap between two can show that a capture is hidden.
  Older redirects aren't checked again: one whose location couldn't be read may be held as unusable,
  so that its page is judged by another capture. To correct it, send its record with `replace`.
- Operators are trusted with what an upload tells them about captures above their clearance: whether
  one is held at an address and moment, and whether a record matches it.
- A file name that begins like a scheme, as `cam12:30.jpg` does, is read as one. That's an ASCII letter,
  then only letters, digits, `+`, `-` or `.`, and a colon. As a reference it gets 400, and as a location
  it counts as off the web. Send `./cam12:30.jpg`.
- A host has to be sent as punycode. `'` and `%27` in a query differ, as do two spellings of an IPv6
  host, so a file that's held under one is `not_captured` under the other.
- A 204 counts as content, since it's the whole answer that a beacon gives. A nearest capture that
  redirects and comes back, as to set a cookie, is a `redirect_loop`.
- A redirect off the web is passed over, so its page is judged by another capture.
- An operator may not correct a capture above their clearance.
- A correction may undo a curator's opening, since a record's own access counts if it's the stricter.
- Making an original into a revisit strands its own revisits, which then can't be replayed.
- Clearance doesn't confine an admin, who can issue any account's token. A curator may close a capture
  beyond their own reach, and then can't undo that.
- Optional files count toward a page's limits, and a very tangled collection may get 504.
- An address has one capture for each moment. A crawler tells two apart by a fraction of a second.

## What's proved, and what's tested
A report is made in two stages. First, a few captures are fetched for each address: the nearest usable
one on each side of the date, or else one that shows why none is usable. Then the page is judged from
those. **The judging is proved. That the right captures are fetched, with the times, access and
references that were saved, is only tested.**

Proved of reports, given the captures that were fetched:
- A page is judged on the time, the window and the reader that were asked for, and a date alone means
  midnight UTC. You may ask for any reader up to your clearance, and none above it (src/reports.stet).
- Every address that a page leads to is looked up before it's judged, and always through the caller's
  own view of the archive (src/archive.stet, src/reports.stet). What that view hides is only tested.
- The usable capture nearest the requested time is chosen, and the earlier one in a tie. Its references
  are the ones followed. No capture that's closed to the reader is shown, and each address gets the
  `state` that fits its captures (src/archive.stet, src/capture.stet, src/extract.stet).
- A revisit is only used if it was fetched with an original that's open to the reader
  (src/capture.stet, src/verdict.stet). Finding that original, and deciding whether the revisit can be
  replayed from it, are only tested.
- A page's report lists exactly the addresses that the page leads to, once each, however references
  loop (src/walk.stet).
- Each resource but the page has the `referrer` and `kind` of a real reference to it, which is a
  required one if the resource is required. Following referrers leads back to the page (src/verdict.stet).
- A page is called complete exactly when all that it requires is usable, within the window and not a
  redirect loop. `missing` lists just the required addresses that fall short. The spread runs from the
  earliest listed capture to the latest (src/verdict.stet).
- Each absent file is ranked once, with the number of pages that require it. The worst come first,
  and ties go by address. A collection's totals are exact, and `limit` only cuts the end off that
  list (src/ranking.stet, src/reports.stet).

Proved of uploads, up to the point where they're saved:
- An accepted record keeps its own time, status and access. Unless it's a redirect or a revisit, it can
  be replayed exactly if it's whole content, which is any 2xx but 206 (src/records.stet).
- Whole content keeps each reference that needs a capture. A redirect requires its location, unless
  that's its own address or isn't on the web (src/records.stet).
- An accepted revisit names the earlier capture that it was sent with. Its status is 304 or that of
  whole content, and it has no references or location (src/records.stet).
- Combining a record with a curator's setting gives the stricter of their two levels, which lets in
  only the readers whom both let in (src/level.stet, src/captures.stet). That an upload or a correction
  finds that setting and applies it is only tested.
- An upload without `replace` never runs the step that corrects captures (src/captures.stet). That
  its other steps leave held captures alone, and that the route saves the upload that it checked, are
  only tested.

The proofs don't say that a request succeeds, or how long it takes. These are only tested:
- That every record of an upload is saved as it was read, and that the reply's counts are right.
- That the right captures and a collection's pages are fetched, and that each report is sent as it
  was worked out. Fetching is both the SQL and the code that turns its rows into captures. Whole reports
  on drawn (randomly generated) archives are compared with a plain model that looks at every capture,
  at each clearance and for each reader. Other tests look up as many as 2,001 addresses at once, which
  takes three batches (src/main.tests).
- That each revisit gets the right original, and the right ones are listed as orphaned
  (src/revisits.stet). Drawn archives are tried with and without revisits, and uploaded in shuffled
  orders. A revisit and a report race with the correction of a closed original.
- That nothing is learned of a capture above one's clearance. Removing such captures from a drawn
  archive changes no byte of a report, a listing or a refusal. Every route is also tried in two
  worlds, with and without a hidden upload, apart from `POST /captures`, which has to refuse a record
  that contradicts one. Timing isn't compared, and nor are older captures' ids.
- That each route reads a parameter or refuses it (src/parameters.stet).
- Roles, and that a revoked token stops a request that was begun with it (src/access.stet).
- That a closing outlasts its capture's removal or correction. Drawn uploads, corrections, settings
  and removals are compared with a plain model, uploads and corrections race with a closing, and older
  builds' closings are recognized.
- That a revisit keeps the closing of an original that it leaves. That has a plain model too, and
  closings race with removals and corrections.
- That a correction keeps the capture's id, keeps to the operator's clearance, and is seen whole or
  not at all. One drawn archive is corrected into another and compared with the plain model, and
  corrections race with reports and with each other.
- Spelling addresses, resolving references, and telling which need no capture or aren't on the web
  (src/address.stet). Drawn texts with backslashes, line breaks and colons are read as their plain twins
  are, and resolving is compared with a slow, plain way.
- That a report is only refused as too large if it passes a limit.
- That an upload is saved whole and once, through races, crashes and lost replies. Digests are
  compared with fixed values, and a row as the first build saved it is still recognized.
- That a retry under its key changes nothing, whatever has happened since, for a day.
- The largest inputs, and two real servers that race (test/largest.py). That the costliest uploads are
  saved within 10 s (test/costly.py). The heaviest report is in slow/heaviest.py, which is run by hand.

Checked at run time: the database refuses two captures of one address at one moment, and an access
that's more open than the curator's setting in its row. It won't delete a closed capture's row until
that's marked as removed, or save a revisit with references of its own.
A report that passes a limit is refused.
