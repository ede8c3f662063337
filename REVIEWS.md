# Reviews

## 2027-01-08, at 4d31ccc: no bug found

### What was tried
All of it went over HTTP to one running server, on Postgres.
- 12,000 random uploads, corrections, closings and removals, at every clearance. The replies, ids,
  both reports and the orphaned list agreed with a separate model of NOTES.md's rules.
- About 70 odd references, the years 0 and 9999, leap seconds, misspelled and repeated fields, and
  paging through addresses of 2,048 bytes.
- Both sides of the limits of 20 redirects, 1,000 levels and 20,000 addresses, and corrections near
  both limits on an upload's size.
- Up to 16 callers correcting at once on 300,000 rows, and corrections beside reports and settings of
  access. Every request succeeded, and the 120 reports that were checked saw no half-made correction.
- A stranger, the wrong role, and a token revoked while its correction was being sent. Each was refused.
- Killing the server while four callers were correcting. Each acknowledged upload was there, whole,
  after the restart, and an earlier closing still held.

Not tried: upgrading an older build's database, and two servers on one database.

### For the owner to decide
Each was seen. None counts as a bug, since the rules allow it or an owner could want it, but each could
hurt a user. The worst come first.
1. **A late retry undoes a newer correction.** Correct a capture to `public` with no references. Then
   correct it to `staff`, referring to a missing `b.png`. Send the first upload again, even with the same
   `Idempotency-Key`: `replaced` is 1, the capture is public, and its page is complete. The ticket's
   case 3 asks for this, but rule 7 in NOTES.md still says that sending an upload again changes nothing.
   Should a retry be recognized, or should rule 7 give the exception?
2. **A correction can open a revisit that was closed through its original.** A curator closes the 2018
   capture of a page to `staff`, so its public revisit of 2020 is `closed`. An operator with public
   clearance sees `original_missing`, and replaces the revisit with a full public record. The page is
   now complete for the public, and the curator isn't told. Rule 11 holds only because the capture has
   stopped being a revisit. Must a curator close each revisit too?
3. **A file name with a colon gets its whole upload refused.** The references `12:30.jpg`,
   `cam_12:30.jpg` and `Screenshot 2020-01-10 at 12:30.png` each get 400, as do `http:a.png` and
   `http:/a.png`. A browser reads them all as relative. `./cam_12:30.jpg` is accepted. A test expects
   the refusal, but README.md doesn't list it. Should they be read as a browser does, like backslashes?
4. **A misspelled parameter is ignored.** For a page captured ten days before the date, `&window=3600`
   gives `complete: true`, on the default 30 days, and `&window_seconds=3600` gives false. The reply
   does repeat its terms. A misspelled field in a body gets 400. Should a parameter too?
5. **Making an original into a revisit strands its own revisits.** Hold full captures of 2018 and 2019,
   and a revisit of 2020 that names 2019. Correct 2019 into a revisit of 2018. The report for 2020 goes
   from complete to `outside_window`, and neither the upload's reply nor the orphaned list shows why.
6. **A page that has moved off the web can be complete.** If the nearest capture is a 301 to `ftp://x/y`, it's
   passed over, and the page is complete from the day before, with no word of the redirect.
7. **Brackets have two spellings.** A page refers to `a[1].png`, which is held as `a%5B1%5D.png`. It's
   `not_captured`. README.md gives this limit only for `'` and for IPv6 hosts.
8. **An admin's clearance doesn't confine them.** One with public clearance can call
   `POST /accounts/1/token`, and list `staff` captures with the token that it returns.
9. **A collection within every limit on size can time out.** 10,000 pages that share 230,000 files took
   18 s, or 29 s for four such reports at once. When they shared 1,800 files that all refer to each
   other, the report got 504 after 30 s.

Three limits that the owner has already settled behave as README.md says: a 204 is content, a redirect
that comes back is a `redirect_loop`, and `'` differs from `%27`.
