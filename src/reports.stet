// The routes that report on a page and on a collection. Nothing is saved, so no report is stale.
import error
import format
import json { Json }
import sql
import time
import server/db
import server/http
import server/verbs { Verbs }
import ./access { Bearer, Captures, Member }
import ./address { Address }
import ./archive
import ./capture { Terms }
import ./collections
import ./extract { Extract }
import ./level { Level }
import ./ranking { AbsentFile, affected, has_gap }
import ./verdict { Verdict }
import ./walk { covers }

const page_limits = archive.Limits { addresses: 20_000, reference_bytes: 64 << 20 }
const collection_limits = archive.Limits { addresses: 250_000, reference_bytes: 256 << 20 }

pub fn add_routes(edit router: http.Router<Bearer>) {
  // The largest collection needs most of this memory, if each of its revisits names a long address.
  router.with(http.Options { cpu: 10s, memory: 2 << 30 }, large => {
    large.read("GET /report", report_page)
    large.read("GET /collections/:id/report", report_collection)
  })
}

// Up to 10,000 years, which spans every date that can be written.
type WindowSeconds = Int where 0 <= it <= 10_000 * 366 * 86_400

data Asked is http.Query {
  at: Text,
  window_seconds: WindowSeconds = 30 * 86_400,
  reader: Level = :public,
}

fn Asked.terms(self, member: Member) -> Terms {
  claim succeeds == (Int(@reader) <= Int(member.clearance) and @micros() is not none)
  claim if succeeds { @means(result) }

  member.require_clearance(@reader)
  moment = time.parse(@at) else time.Date.parse(@at)?.start_of_day()
  at = error.check_field("at", moment, "must be a date, or a time such as 2020-01-31T12:00:00Z")
  Terms { at, window: Duration.from_seconds(@window_seconds), reader: @reader }
}

// These are the time, the window and the reader that were asked for.
spec fn Asked.means(self, terms: Terms) -> Bool {
  @micros() == terms.at.micros()
    and terms.window.micros() == @window_seconds * 1_000_000
    and terms.reader == @reader
}

// The microseconds from 1970 to the time that was asked for, or to midnight UTC on the date.
spec fn Asked.micros(self) -> Int? {
  if time.parse(@at) is some(moment) { return moment.micros() }
  date = try time.parsed_date(@at)
  date.day_number() * 86_400_000_000
}

// A report is made of the caller's own view of the archive, for no reader above their clearance.
spec fn is_as_asked(
  captures: sql.Rows<Captures>,
  terms: Terms,
  member: Member,
  asked: Asked,
) -> Bool {
  (any Member.captures(viewer) returned rows {
    identical(viewer, member) and identical(rows, captures)
  })
    and asked.means(terms)
    and Int(terms.reader) <= Int(member.clearance)
}

// A reply repeats its terms, since some have defaults.
data ShownTerms { at: Moment, window_seconds: time.Seconds, reader: Level }

fn show(terms: Terms) -> format.Flat<ShownTerms> {
  format.Flat(ShownTerms { at: terms.at, window_seconds: terms.window, reader: terms.reader })
}

spec fn shows(shown: ShownTerms, terms: Terms) -> Bool {
  shown.at == terms.at
    and shown.window_seconds.micros() == terms.window.micros()
    and shown.reader == terms.reader
}

data OfPage is http.Query { page: Text }

data PageReport is Json {
  page: Address,
  terms: format.Flat<ShownTerms>,
  verdict: format.Flat<Verdict>,
}

// A page, with all that it leads to. The type carries that fact into `compute`.
type GatheredPage { extract: Extract, page: Address }
  claim covers(@extract, @page, :all)

fn GatheredPage.report(self) -> PageReport {
  claim result.page == @page and shows(result.terms.value, @extract.terms)
  claim result.verdict.value == verdict.judge(@extract, @page)

  judged = verdict.judge(@extract, @page)
  PageReport { page: @page, terms: show(@extract.terms), verdict: format.Flat(judged) }
}

fn report_page(member: Member, request: http.Request, of: OfPage, asked: Asked) -> PageReport {
  claim before archive.gather(_, captures, pages, on, _, _) {
    is_as_asked(captures, on, member, asked) and pages is [only] and Address.parse(of.page) == only
  }

  terms = asked.terms(member)
  page = Address.parse(of.page) else fail address.invalid("page")
  gathered = db.snapshot(tx => {
    extract = archive.gather(edit tx, member.captures(), [page], terms, :all, page_limits)
    GatheredPage { extract, page }
  })

  request.compute(() => gathered.report())
}

data Top is http.Query { limit: Size = 100 }

data CollectionReport is Json {
  terms: format.Flat<ShownTerms>,
  pages: Int,
  complete_pages: Int,
  incomplete: List<Address>,
  absent_files: Int,  // How many there are, of which `absent` has the first `limit`.
  absent: List<AbsentFile>,
}

type GatheredCollection { extract: Extract, pages: List<Address> }
  claim every page in @pages { covers(@extract, page, :required) }

fn GatheredCollection.report(self, limit: Size) -> CollectionReport {
  claim shows(result.terms.value, @extract.terms)
  claim result.pages == @pages.size
  claim result.complete_pages == @pages.count(page => not has_gap(@extract, page))
  claim result.incomplete == @pages.filter(page => has_gap(@extract, page))
  claim result.absent_files == ranking.rank(@extract, @pages).absent.size
  claim result.absent == ranking.rank(@extract, @pages).absent[..min(limit, result.absent_files)]

  // The limit never cuts off a file that's worse than one which is listed.
  claim every address: Address {
    result.absent.any(it => it.address == address)
      or every it in result.absent { it.pages_affected >= affected(@extract, @pages, address) }
  }

  ranked = ranking.rank(@extract, @pages)
  CollectionReport {
    terms: show(@extract.terms),
    pages: @pages.size,
    complete_pages: @pages.size - ranked.incomplete.size,
    incomplete: ranked.incomplete,
    absent_files: ranked.absent.size,
    absent: ranked.absent.first_items(limit),
  }
}

fn report_collection(
  member: Member,
  request: http.Request,
  id: Int,
  asked: Asked,
  top: Top,
) -> CollectionReport {
  claim before archive.gather(_, captures, _, on, _, _) { is_as_asked(captures, on, member, asked) }

  terms = asked.terms(member)
  gathered = db.snapshot(tx => {
    pages = collections.all_pages(member, edit tx, id)
    extract = archive.gather(edit tx, member.captures(), pages, terms, :required, collection_limits)
    GatheredCollection { extract, pages }
  })

  request.compute(() => gathered.report(top.limit))
}
