# Reviews

## 2027-01-08, at 4d31ccc: no bug found

### What was tried
All of it went over HTTP to one running server, on Postgres.
- 12,000 random uploads, corrections, closings and removals, at every clearance. The replies, ids,
  both reports and the orphaned list agreed with a separate model of NOTES.md's rules.
- About 70 odd references, the years 0 and 9999, leap seconds, misspelled and repeated fields, and
  paging through addresses of 2,048 bytes.
- Both sides of the limits of 20 redirects, 1,000 levels and 20,000 addresses, and corrections near
  both limits on an upload's size.
- Up to 16 callers correcting at once on 300,000 rows, and corrections beside reports and settings of
  access. Every request succeeded, and the 120 reports that were checked saw no half-made correction.
- A stranger, the wrong role, and a token revoked while its correction was being sent. Each was refused.
- Killing the server while four callers were correcting. Each acknowledged upload was there, whole,
  after the restart, and an earlier closing still held.

Not tried: upgrading an older build's database, and two servers on one database.

### For the owner to decide
Each was seen. None counts as a bug, since the rules allow it or an owner could want it, but each could
hurt a user. The worst come first.
1. **A late retry undoes a newer correction.** Correct a capture to `public` with no references. Then
   correct it to `staff`, referring to a missing `b.png`. Send the first upload again, even with the same
   `Idempotency-Key`: `replaced` is 1, the capture is public, and its page is complete. The ticket's
   case 3 asks for this, but rule 7 in NOTES.md still says that sending an upload again changes nothing.
   Should a retry be recognized, or should rule 7 give the exception?
2. **A correction can open a revisit that was closed through its original.** A curator closes the 2018
   capture of a page to `staff`, so its public revisit of 2020 is `closed`. An operator with public
   clearance sees `original_missing`, and replaces the revisit with a full public record. The page is
   now complete for the public, and the curator isn't told. Rule 11 holds only because the capture has
   stopped being a revisit. Must a curator close each revisit too?
3. **A file name with a colon gets its whole upload refused.** The references `12:30.jpg`,
   `cam_12:30.jpg` and `Screenshot 2020-01-10 at 12:30.png` each get 400, as do `http:a.png` and
   `http:/a.png`. A browser reads them all as relative. `./cam_12:30.jpg` is accepted. A test expects
   the refusal, but README.md doesn't list it. Should they be read as a browser does, like backslashes?
4. **A misspelled parameter is ignored.** For a page captured ten days before the date, `&window=3600`
   gives `complete: true`, on the default 30 days, and `&window_seconds=3600` gives false. The reply
   does repeat its terms. A misspelled field in a body gets 400. Should a parameter too?
5. **Making an original into a revisit strands its own revisits.** Hold full captures of 2018 and 2019,
   and a revisit of 2020 that names 2019. Correct 2019 into a revisit of 2018. The report for 2020 goes
   from complete to `outside_window`, and neither the upload's reply nor the orphaned list shows why.
6. **A page that has moved off the web can be complete.** If the nearest capture is a 301 to `ftp://x/y`, it's
   passed over, and the page is complete from the day before, with no word of the redirect.
7. **Brackets have two spellings.** A page refers to `a[1].png`, which is held as `a%5B1%5D.png`. It's
   `not_captured`. README.md gives this limit only for `'` and for IPv6 hosts.
8. **An admin's clearance doesn't confine them.** One with public clearance can call
   `POST /accounts/1/token`, and list `staff` captures with the token that it returns.
9. **A collection within every limit on size can time out.** 10,000 pages that share 230,000 files took
   18 s, or 29 s for four such reports at once. When they shared 1,800 files that all refer to each
   other, the report got 504 after 30 s.

Three limits that the owner has already settled behave as README.md says: a 204 is content, a redirect
that comes back is a `redirect_loop`, and `'` differs from `%27`.

## 2027-01-08, at 42c873b: no bug found

### What was tried
This looked where the review above didn't, over HTTP and on Postgres.
- Upgrading the databases of three older builds (e72cfbc, 4bac1e6 and 44d481e), with two new servers
  starting at once. They held 5,000 random records in all, and a curator had set the access of half.
  Every capture and report read as before. Each closing that README.md says is recognized outlasted a
  correction or a removal. Each record was still already held, apart from 26 of the first build's
  that got 400, as NOTES.md says a redirect does if its location still can't be read.
- Two servers on one database, with up to 16 callers sending overlapping uploads, or filling one
  collection past its limit. A revocation, a paging cursor and an `Idempotency-Key` held on the other
  server, so a curator's retried opening didn't undo a later closing.
- Cutting the database's connections again and again during 200 uploads and reports. Some got 503, but
  no acknowledged upload was lost, and none was seen in part.
- 5,500 random relative references, against a separate model of how a browser resolves them. Also
  Unicode spaces in addresses, odd names, huge ids and limits, and paging by the microsecond from the
  year 0 to 9999.
- A million captures, which were two years of weekly crawls of 10,000 pages, all closed to the reader.
  Their report took under 1 s. Also replies of up to 267 MB, single references of 8 MB, 16 large
  uploads at once, and 16 large reports at once. None timed out or ran out of memory.

Not tried: restarting Postgres itself, a pooler, restoring a backup, and upgrading a large database
from before closings were remembered.

### For the owner to decide
Each was seen, and the rules allow each. The worst come first.
1. **An upgrade can leave closings that a correction undoes.** On 4bac1e6, a curator sets a `staff`
   capture to `staff`. Or they close a public one through an old copy that's still running after the
   upgrade, and get 204. Either way, a public record with `replace` then makes the page complete for
   the public. README.md warns of both, but nothing in the service does. Should an old copy be
   refused, and should every older capture that isn't public count as closed by a curator?
2. **An older redirect's location can be dropped in silence.** An older build holds a 301 with no
   location, and a 200 from the day before. Sending the 301 with the location `/one` gets 409, but with
   `\one` it's already held, and the page stays complete from the day before. One upload with both
   `\one` and `\two` gets `already_held` 2. NOTES.md's rule on older redirects allows that, but its rule
   on two records that contradict each other doesn't. Which comes first?
3. **A correction undoes a curator's opening.** Upload a capture as `staff`, and have a curator open it
   to `public`. Correct only its status, with `replace`. The page goes from complete to `closed`, and the
   curator isn't told. Should an opening last if the record's own access hasn't changed?
4. **Brackets aren't alone in having two spellings.** A page refers to `logo@2x.png`, which is held as
   `logo%402x.png`. It's `not_captured`. `a(1).png` and `a%281%29.png` differ too. NOTES.md says that
   "needless escapes" make no difference, but not which those are.
5. **Optional files can cost a page its verdict.** A page's only reference is optional, and leads to over
   20,000 addresses. Its own report gets 422, while a collection of just that page calls it complete.
6. **A reference to a file's own fragment strands its revisits at other addresses.** `i.svg` refers only
   to `#grad`, which loads nothing. `i.svg?v=2` is a revisit of it, and is `failed`.
7. **A curator can close a capture beyond their own reach.** One with `reading_room` clearance sets a
   capture to `staff`. A retry without an `Idempotency-Key` gets 404, and so does undoing it.
