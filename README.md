# Whole Page Preservation

An archived web page needs style sheets, frames and images, and those may need files of their own.
This HTTP service tells a library whether a page can be replayed completely from captures that were
made near one date. Crawl operators upload a record of each capture and its references. A curator then
names a page and a date. The service picks the nearest usable capture of each address, follows that
capture's own references, and reports what's missing and how far apart the dates are. For a collection
of pages, it ranks the absent files by how many pages they affect. It keeps its data in Postgres.

NOTES.md has the rules that must always hold, and the finer points that this page leaves out.

## A first report
You need Stet, curl, and Postgres 14 or later. This starts the service at http://127.0.0.1:8080, on a
development database:

    export ADMIN_TOKEN=$(openssl rand -hex 16)
    echo "export ADMIN_TOKEN=$ADMIN_TOKEN"
    stet run

In another shell, run the `export` line that it printed. Then upload a page and its style sheet, and
ask for a report:

    api() { route=$1; shift; curl -s "127.0.0.1:8080$route" -H "Authorization: Bearer $ADMIN_TOKEN" "$@"; echo; }

    api /captures --json '{"captures": [
      {"address": "http://news.example/", "captured_at": "2020-01-10T09:00:00Z", "status": 200,
       "access": "public", "references": [{"address": "site.css", "kind": "stylesheet"}]},
      {"address": "http://news.example/site.css", "captured_at": "2020-01-08T09:00:00Z", "status": 200,
       "access": "public", "references": [{"address": "logo.png", "kind": "image"}]}]}'
    api '/report?page=http://news.example/&at=2020-01-10'

The upload answers `{"added":2,"already_held":0}`. The report says that the page is incomplete, since
its style sheet needs a logo that was never captured. It comes on one line, and your ids will differ.

```json
{
  "page": "http://news.example/",
  "at": "2020-01-10T00:00:00.000Z", "window_seconds": 2592000, "reader": "public",
  "complete": false,
  "missing": ["http://news.example/logo.png"],
  "spread": {"earliest": "2020-01-08T09:00:00.000Z", "latest": "2020-01-10T09:00:00.000Z", "seconds": 172800},
  "resources": [
    {"address": "http://news.example/", "state": "present", "required": true,
     "capture": {"id": 5700334552917463, "captured_at": "2020-01-10T09:00:00.000Z", "status": 200,
                 "is_replayable": true, "access": "public"}},
    {"address": "http://news.example/site.css", "state": "present", "required": true,
     "kind": "stylesheet", "referrer": "http://news.example/",
     "capture": {"id": 5700334552917640, "captured_at": "2020-01-08T09:00:00.000Z", "status": 200,
                 "is_replayable": true, "access": "public"}},
    {"address": "http://news.example/logo.png", "state": "not_captured", "required": true,
     "kind": "image", "referrer": "http://news.example/site.css"}
  ]
}
```

To learn which absent files matter most, put pages in a collection and ask for its report. On a new
database, the first collection has the id 1.

    api /collections --json '{"name": "News"}'
    api /collections/1/pages --json '{"pages": ["http://news.example/"]}'
    api '/collections/1/report?at=2020-01-10'

```json
{
  "at": "2020-01-10T00:00:00.000Z", "window_seconds": 2592000, "reader": "public",
  "pages": 1, "complete_pages": 0, "incomplete": ["http://news.example/"],
  "absent_files": 1,
  "absent": [{"address": "http://news.example/logo.png", "state": "not_captured", "pages_affected": 1}]
}
```

## Routes
| Route | Who | What it does |
|-|-|-|
| `POST /captures` | operator | Saves all of `{captures}` or none. With `"replace": true`, it also corrects held captures |
| `GET /captures?address=`, `GET /captures/:id` | any account | Lists an address's captures, or shows one with its references |
| `PUT /captures/:id/access` | curator | Sets `{access}` |
| `DELETE /captures/:id` | operator | Removes a capture |
| `GET /revisits/orphaned` | any account | Lists the revisits whose originals aren't held, by address and then time |
| `GET /report?page=&at=` | any account | Judges a page |
| `GET /collections`, `GET /collections/:id/pages` | any account | Lists collections, or one's pages |
| `POST /collections`, `DELETE /collections/:id` | any curator | Adds one with a `{name}`, or removes it |
| `POST /collections/:id/pages`, `DELETE /collections/:id/pages?address=` | any curator | Adds `{pages}`, or removes one |
| `GET /collections/:id/report?at=` | any account | Judges a collection's pages, and ranks their absent files |
| `GET /accounts`, `POST /accounts` | admin | Lists accounts, or adds `{name, role, clearance}` |
| `POST /accounts/:id/token`, `DELETE /accounts/:id/token` | admin | Replaces or revokes a token |
| `GET /healthz` | anyone | Shows that the service is up |

Every route but `/healthz` takes a bearer token, and an admin may use them all. A list has `items`, and
a `next` to pass as `after` for more. An error has `error`, and may have `code` and `field`.

In a query, percent-encode an address that has `&`, `+`, `%` or `#`. On every route but `/healthz`, a
query name that the route doesn't take gets 400, with the first such name as `field`, and changes
nothing. A 401 or a 403 comes first.

## Reports
Both reports take these parameters, and judge the archive as it stands when they're asked for.

| Parameter | Meaning |
|-|-|
| `at` | It's an RFC 3339 time, or a date, which means midnight UTC |
| `window_seconds` | A capture may be up to this far from `at`, on either side. The default is 30 days |
| `reader` | The page is judged for a reader at this level of access. The default is `public` |

A capture is *usable* if it's open to the reader and can be replayed. That means that it's whole content
(any 2xx but 206), a redirect to another address, or a revisit that can be replayed. The usable capture
nearest `at` is chosen, and the earlier one in a tie. An unusable one is passed over, however near it is.

A page requires itself, and whatever it reaches by required references alone. Its report has `complete`,
the required addresses that are `missing`, the `spread` of dates, and all of its `resources`. Each of
those has its chosen `capture`, its `referrer` and a `state`:

| State | Meaning |
|-|-|
| `present` | It has a usable capture within the window |
| `outside_window` | Its nearest usable capture is too far from the date |
| `redirect_loop` | Its capture begins more than 20 redirects in a row |
| `closed` | It could be replayed, but not to this reader |
| `original_missing` | No capture can be replayed, and one is a revisit whose original isn't held |
| `failed` | It was crawled, but no capture can be replayed, and no original is missing |
| `not_captured` | It has no capture |

A collection's report lists the worst `limit` absent files, which is 100 by default. A file affects a
page if the page requires it and it isn't `present`, for whatever reason.

Three verdicts may surprise you:
- A 204 counts as content, since it's the whole answer that a beacon gives.
- A nearest capture that redirects and comes back, as to set a cookie, is a `redirect_loop`.
- A redirect off the web is passed over, so its page is judged by another capture.

**Limits.** A collection has up to 10,000 pages. A report follows references 1,000 deep. It follows them
to 20,000 addresses and 64 MiB of the chosen captures' references for a page, or to 250,000 and 256 MiB
for a collection. Optional files count toward a page's limits, and a revisit counts with its original's
references. Past a limit a report gets 422. After 30 s it gets 504, as a very tangled collection may.

On four cores, a collection of 10,000 pages took 2 s with 124 references on each page, and 4 s when
each led to the same 490,000 references. Passing over 100,000 unusable revisits took 0.13 s.

## Uploads
A record has an `address`, a `captured_at`, its HTTP `status`, its `access`, and its `references` or a
redirect's `location`. A reference has an `address`, which may be relative, a `kind` (`stylesheet`,
`frame`, `image`, `script`, `font`, `media` or by default `other`) and `required` (by default true).

An address has one capture for each moment, so a crawler has to tell two apart by a fraction of a second.
A record that's already held changes nothing. One that says anything else about a held capture's address
and moment gets 409, `contradicts`, unless it's sent as a correction.

**Limits.** An upload has up to 8 MiB, 1,000 records, 10,000 references in each, and 16 MiB of resolved
addresses. The costliest uploads that were tried took under 2 s.

### Addresses
In any address, as in a browser, tabs and line breaks are dropped, and a backslash before the first `?`
or `#` is a slash. `cam_12:30.jpg` is relative, and so is `http:a.png` in a capture of an `http` address.
- An address has up to 2,048 bytes, and its host has to be sent as punycode.
- `'` and `%27` in a query differ, as do two spellings of an IPv6 host, so a file that's held under one
  is `not_captured` under the other.
- A file name that begins like a scheme, as `cam12:30.jpg` does, is read as one. That's an ASCII letter,
  then only letters, digits, `+`, `-` or `.`, and a colon. As a reference it gets 400, and as a location
  it counts as off the web. Send `./cam12:30.jpg`.

### Revisits
A revisit is a record that says that a file was unchanged. In place of references or a location it has
`revisit_of`, with an earlier `captured_at` and a whole `address` (by default its own). Its status is 304
or that of whole content. The capture that it names is its original, which may arrive later. Until then
the revisit is orphaned.

A revisit can be replayed if its original is held, is whole content and isn't a revisit. It's judged at
its own time, with the original's references, for a reader who may open both.
- A revisit of another address can only be replayed if its original has no references that need a
  capture, since relative ones would lead elsewhere. A reference to a file's own fragment counts as one.
  Send such a file in full.
- The list of orphaned revisits checks each revisit until its page is full. Finding none among a million
  took 3 s.

### Corrections
To correct a record, upload the right one with `"replace": true` beside `captures`. This takes the logo
out of the style sheet above, which makes the page complete:

    api /captures --json '{"replace": true, "captures": [
      {"address": "http://news.example/site.css", "captured_at": "2020-01-08T09:00:00Z", "status": 200,
       "access": "public"}]}'

The capture keeps its id, and is never absent from a report. Anything but its address and moment can
change, so it may become a revisit or stop being one. The upload may also have records that are new or
already held, and its reply counts each record as `added`, `replaced` or `already_held`.
- A record still gets 409 if it contradicts another in its upload, or a capture above the operator's
  clearance.
- The last correction to arrive wins, so without a key, sending an older one again undoes a newer one.
- Making an original into a revisit strands its own revisits, which then can't be replayed.

### Retries
To retry an upload safely, send it with an `Idempotency-Key` header. Once it's saved, a repeat of the
same bytes under that key gets the first reply and changes nothing, and another well-formed request under
it gets 409, `key_reused`. A key belongs to its account, and lasts for 24 hours. A request that's refused
doesn't use its key up. A repeat waits up to 10 s for a first try that's still running, and then
gets 503. Every other change takes a key too, apart from replacing a token.

## Accounts and access
`ADMIN_TOKEN` signs in as the first admin, who adds the other accounts and issues their tokens:

    api /accounts --json '{"name": "Ann", "role": "curator", "clearance": "reading_room"}'
    api /accounts/2/token -X POST

The levels of access are `public`, `reading_room` and `staff`. Each capture has one, and a reader may open
captures at their own level and at the ones before it. An account's clearance is a level too. The account
can't ask on behalf of a reader above it, and to that account, a capture above it counts as not held.
- Operators are trusted with what an upload tells them about captures above their clearance: whether
  one is held at an address and moment, and whether a record matches it.
- Clearance doesn't confine an admin, who can issue any account's token.

### Closings
A curator closes or opens a capture by setting its access, and that setting outlasts the capture. If the
capture is corrected, or is removed and uploaded again, it gets the stricter of the setting and its
record's own access.

A revisit that's removed, or is corrected so that it stops naming its original, takes that original's
setting as its own, unless its own is already stricter. Opening the original then no longer opens it.
- A correction may undo a curator's opening, since a record's own access counts if it's the stricter.
- A curator may close a capture beyond their own clearance, and then can't undo that.

## Deploying and upgrading
`stet release` builds the service into out/. It needs `DATABASE_URL` and `ADMIN_TOKEN`, and reads `HOST`,
`PORT` and `HOSTS` (the names that it answers to). Several copies can share a database. The heaviest
report needs 2 GB of memory.

The rest of this section only matters if an older build has used your database.

**If that build didn't remember closings,** stop its copies first, since they would show removed
captures, and wouldn't remember a closing. It can't start on the database afterwards. The first start
remembers each earlier closing that left a capture with an access other than its record's. Two kinds
can't be recognized: a setting that was the same as the record's own access, and one whose capture had
already been removed, even if it was uploaded again. A curator should set the access of those captures
once more, even if it looks right. If one is still removed, have it uploaded as `staff`, and then set it.

**If it had no revisits,** stop its copies before any revisit is uploaded, since they would take each for
a capture that can't be replayed. A 304 that was uploaded without `revisit_of` stays unusable. To make it
a revisit, send its record with `revisit_of`, as a correction.

**If it let a revisit lose its original's closing,** stop its copies first. A revisit that was removed or
corrected under that build inherits nothing, so a curator should look over the later captures of what
they've closed.

**Older redirects** aren't checked again. One whose location couldn't be read may be held as unusable, so
that its page is judged by another capture. To mend it, send its record as a correction.

**Older captures** keep their sequential ids, and a gap between two can show that a capture is hidden.

## What's proved, and what's tested
`stet prove` checks the proofs, and `stet test --scripts` runs the tests.

A report is made in two stages. First, a few captures are fetched for each address: the nearest usable
one on each side of the date, or else one that shows why none is usable. Then the page is judged from
those. **The judging is proved. That the right captures are fetched, with the times, access and
references that were saved, is only tested.**

### Proved
These are proved of reports, given the captures that were fetched:
- A page is judged on the time, the window and the reader that were asked for, and a date alone means
  midnight UTC. You may ask for any reader up to your clearance, and none above it (src/reports.stet).
- Every address that a page leads to is looked up before it's judged, and always through the caller's
  own view of the archive (src/archive.stet, src/reports.stet). What that view hides is only tested.
- The usable capture nearest the requested time is chosen, and the earlier one in a tie. Its references
  are the ones followed. No capture that's closed to the reader is shown, and each address gets the
  `state` that fits its captures (src/archive.stet, src/capture.stet, src/extract.stet).
- A revisit is only used if it was fetched with an original that's open to the reader
  (src/capture.stet, src/verdict.stet). Finding that original, and deciding whether the revisit can be
  replayed from it, are only tested.
- A page's report lists exactly the addresses that the page leads to, once each, however references
  loop (src/walk.stet).
- Each resource but the page has the `referrer` and `kind` of a real reference to it, which is a
  required one if the resource is required. Following referrers leads back to the page (src/verdict.stet).
- A page is called complete exactly when all that it requires is usable, within the window and not a
  redirect loop. `missing` lists just the required addresses that fall short. The spread runs from the
  earliest listed capture to the latest (src/verdict.stet).
- Each absent file is ranked once, with the number of pages that require it. The worst come first,
  and ties go by address. A collection's totals are exact, and `limit` only cuts the end off that
  list (src/ranking.stet, src/reports.stet).

These are proved of uploads, up to the point where they're saved:
- An accepted record keeps its own time, status and access. Unless it's a redirect or a revisit, it can
  be replayed exactly if it's whole content (src/records.stet).
- Whole content keeps each reference that needs a capture. A redirect requires its location, unless
  that's its own address or isn't on the web (src/records.stet).
- An accepted revisit names the earlier capture that it was sent with. Its status is 304 or that of
  whole content, and it has no references or location (src/records.stet).
- Combining a record with a curator's setting gives the stricter of their two levels, which lets in
  only the readers whom both let in (src/level.stet, src/closings.stet). That an upload or a correction
  finds that setting and applies it is only tested.
- An upload without `replace` never runs the step that corrects captures (src/uploads.stet). That
  its other steps leave held captures alone, and that the route saves the upload that it checked, are
  only tested.

The proofs don't say that a request succeeds, or how long it takes.

### Only tested
- **Fetching.** Whole reports on drawn (randomly generated) archives are compared with a plain model that
  looks at every capture, at each clearance and for each reader. That covers the SQL, the code that turns
  its rows into captures, the original that each revisit gets, the list of orphans and the reply as it's
  sent. It also shows that a report is only refused as too large if it passes a limit. Other tests look
  up as many as 2,001 addresses at once, which takes three batches.
- **Saving.** Each record is saved as it was read, in whatever order, and the reply's counts are right. An
  upload is saved whole and once, through races, crashes and lost replies. A retry under its key changes
  nothing for a day, whatever has happened since.
- **Corrections.** A correction keeps the capture's id, keeps to the operator's clearance, and is seen
  whole or not at all. One drawn archive is corrected into another and compared with the plain model, and
  corrections race with reports and with each other.
- **Closings.** A closing outlasts its capture's removal or correction, and a revisit keeps the closing of
  an original that it leaves. Drawn uploads, corrections, settings and removals are compared with a
  second plain model, and closings race with uploads, corrections and removals.
- **Access.** Each route keeps to its roles, and a revoked token stops a request that was begun with it.
  Removing the captures above a clearance from a drawn archive changes no byte of a report, a listing or
  a refusal. Every route is also tried with and without a hidden upload, apart from `POST /captures`,
  which has to refuse a record that contradicts one. Timing isn't compared, and nor are older captures' ids.
- **Reading a request.** Each route reads a parameter or refuses it. Spelling addresses, resolving
  references, and telling which need no capture or aren't on the web are tested on examples. Drawn texts
  with backslashes, line breaks and colons are read as their plain twins are, and resolving is compared
  with a slow, plain way.
- **Older databases.** Digests are compared with fixed values, and the rows, closings and redirects that
  older builds saved are still recognized.
- **The built program.** The scripts in test/ race two real servers, send the largest inputs, judge long
  histories, and see that the costliest uploads are saved within 10 s. The heaviest report is in
  slow/heaviest_report.py, which is run by hand.

### Checked as it runs
The database refuses two captures of one address at one moment, and an access that's more open than the
setting in its row. It won't delete a closed capture's row until that's marked as removed, or save a
revisit with references of its own. A report that passes a limit is refused.

## Where the code is
| Part | Modules in src/ |
|-|-|
| Starting up | `main` starts the server, and `database` has the migrations |
| Callers | `access` signs them in and says which rows they reach, `parameters` lists each route's query names, and `accounts` has the admin's routes |
| Basic types | `address` spells and resolves addresses, `level` has the levels of access, and `capture` chooses among an address's captures |
| Uploads | `records` checks them and `uploads` saves them, with `ids` for new captures and `older_redirects` for one exception |
| Held captures | `captures` has their routes, `closings` makes a closing last, and `revisits` joins each revisit to its original |
| Reports | `reports` and `collections` have the routes. `archive` fetches what pages lead to into an `extract`. `walk` and `verdict` judge one page, and `needs` and `ranking` judge many |

The longer proofs are in src/proofs/. A module's own tests are in the .tests file beside it. The tests
that call the whole server are in src/scenes/, in a file for each subject, and src/main.fakes starts the
server for them. The scripts in test/ and slow/ run the built program, through test/harness.py.
