// Reads from the database what some pages lead to, a layer of references at a time.
part proofs/archive

import error
import sql
import server/db { Tx }
import ./access { Captures }
import ./address { Address }
import ./capture { Terms }
import ./extract { Extract, Held }
import ./revisits { Fetched }
import ./walk { Scope, covers }

const addresses_per_statement = 1_000

// How much one request may read. Past that it's refused, since a part would give a wrong verdict.
pub data Limits { addresses: Int, reference_bytes: Int, depth: Int = 1_000 }

fn held(fetched: Fetched) -> Held {
  Held { capture: fetched.row.capture(), references: fetched.refers_to.value }
}

// Returns a choice for every address that the pages lead to, among these captures.
pub fn gather(
  edit tx: Tx,
  captures: sql.Rows<Captures>,
  pages: [Address],
  terms: Terms,
  scope: Scope,
  limits: Limits,
) -> Extract {
  claim if succeeds { result.terms == terms }
  claim if succeeds {
    every page in pages { covers(result, page, scope) }
  }

  // An address only counts as looked up if these captures were asked about it, on these terms.
  claim never uses Extract.add except [look_up]
  claim before candidates(_, among, _, on, _) { identical(among, captures) and on == terms }

  revisits.keep_to_indexes(edit tx)
  var extract = Extract(terms), seen = Set.of(pages), layer = seen.keys()
  var depth = 0, bytes_left = limits.reference_bytes
  while not layer.is_empty() {
    invariant extract.terms == terms and every page in pages { seen.has(page) }
    invariant is_frontier(layer, seen, extract)
    invariant every address, _ in extract.offered { leads_into(seen, extract, address, scope) }

    if seen.size > limits.addresses or depth > limits.depth { fail too_large() }

    spec before = extract
    var done = 0
    while done < layer.size {
      invariant 0 <= done <= layer.size and extract.terms == terms
      invariant has_grown_by(layer[..done], before, extract)

      end = min(done + addresses_per_statement, layer.size)
      bytes_left -= look_up(edit tx, captures, layer[done..end], bytes_left, edit extract)
      done = end
    }

    layer = next_layer(extract, layer, scope, edit seen)
    depth += 1
  }

  prove every page in pages { covers(extract, page, scope) } by {
    closed_extract_covers(extract, seen, page, scope)
  }

  extract
}

// Adds these addresses to the extract, and returns how many bytes of references it has kept.
fn look_up(
  edit tx: Tx,
  captures: sql.Rows<Captures>,
  addresses: [Address],
  max_bytes: Int,
  edit extract: Extract,
) -> Int {
  proved require are_new(addresses, extract)
  claim if succeeds { has_grown_by(addresses, old extract, extract) }
  claim if succeeds {
    any candidates(_, _, asked, _, _) returned found {
      asked == addresses and was_offered(extract, addresses, found)
    }
  }

  found = candidates(edit tx, captures, addresses, extract.terms, max_bytes)
  add_all(edit extract, addresses, found)
  found.sum(it => it.reference_bytes)
}

fn add_all(edit extract: Extract, addresses: [Address], found: [Fetched]) {
  proved require are_new(addresses, extract)
  claim has_grown_by(addresses, old extract, extract)
  claim was_offered(extract, addresses, found)

  groups = found.group_by(it => it.address)
  for done, address in addresses {
    invariant has_grown_by(addresses[..done], old extract, extract)
    invariant was_offered(extract, addresses[..done], found)

    extract.add(address, groups.get(address)?.map(it => held(it)) else [])
  }
}

// Each address was offered the rows that were found for it, and no others.
spec fn was_offered(extract: Extract, addresses: [Address], found: [Fetched]) -> Bool {
  every address in addresses {
    extract.offered.get(address) is some(offered)
      and offered == found.filter(it => it.address == address).map(it => held(it))
  }
}

fn next_layer(
  extract: Extract,
  layer: [Address],
  scope: Scope,
  edit seen: Set<Address>,
) -> List<Address> {
  claim has_gained(result, old seen, seen)
  claim every referrer in layer { leads_into(seen, extract, referrer, scope) }

  var next = List<Address>()
  for done, referrer in layer {
    references = extract.references(referrer)
    for at, reference in references {
      invariant has_gained(next, old seen, seen)
      invariant every earlier in layer[..done] { leads_into(seen, extract, earlier, scope) }
      invariant every earlier in references[..at] {
        if scope.follows(earlier) { seen.has(earlier.address) }
      }

      if scope.follows(reference) and not seen.has(reference.address) {
        seen.add(reference.address)
        next.push(reference.address)
      }
    }
  }

  next
}

fn too_large() -> error.Error {
  error.new(422, "That leads to more than one request can follow.", code: "too_large")
}

// Returns the capture to choose for each address, or if none is usable, one that shows why. Only
// the references of the chosen ones are read, and only they count toward `max_bytes`.
fn candidates(
  edit tx: Tx,
  captures: sql.Rows<Captures>,
  addresses: [Address],
  terms: Terms,
  max_bytes: Int,
) -> List<Fetched> {
  claim before with_references(_, _, wanted) {
    any neighbors(_, _, _, _) returned found { are_nearest(wanted, found, terms) }
  }

  nearest = nearest_of_each(neighbors(edit tx, captures, addresses, terms), terms)
  if nearest.sum(it => it.reference_bytes) > max_bytes { fail too_large() }

  served = Set.of(nearest.map(it => it.address))
  unserved = addresses.filter(address => not served.has(address))
  chosen = with_references(edit tx, captures, nearest)
  chosen + best_unusable(edit tx, captures, unserved)
}

// An address may have been captured a million times, so this only returns the captures that could
// be chosen: the usable one on each side of the requested time. Their references aren't read yet.
fn neighbors(
  edit tx: Tx,
  captures: sql.Rows<Captures>,
  addresses: [Address],
  terms: Terms,
) -> List<Fetched> {
  // A revisit is usable if it can be replayed from the captures that are open to the reader.
  open = captures.where("access = any({access.levels_open_to(terms.reader)})")
  usable = revisits.replayable(open)
  tx.all<Fetched>("""
    select {revisits.columns}, '[]' as refers_to, reference_bytes
    from unnest({addresses}::text[]) as asked (wanted), lateral (
      (select * from {usable} earlier
        where earlier.address = asked.wanted and captured_at <= {terms.at}
        order by captured_at desc limit 1)
      union all
      (select * from {usable} later
        where later.address = asked.wanted and captured_at > {terms.at}
        order by captured_at limit 1)
    ) as near
    """)
}

fn nearest_of_each(found: [Fetched], terms: Terms) -> List<Fetched> {
  claim are_nearest(result, found, terms)

  groups = found.group_by(it => it.address)
  found.filter(
    it => terms.choose(groups[it.address].map(other => other.row.capture())) == it.row.capture()
  )
}

// A usable capture is only left out for one of the same address that's as good.
spec fn are_nearest(kept: [Fetched], found: [Fetched], terms: Terms) -> Bool {
  (every it in kept { found.has(it) and terms.can_use(it.row.capture()) })
    and every other in found {
      if terms.can_use(other.row.capture()) {
        any it in kept {
          it.address == other.address and terms.is_as_good(it.row.capture(), other.row.capture())
        }
      }
    }
}

fn with_references(edit tx: Tx, captures: sql.Rows<Captures>, wanted: [Fetched]) -> List<Fetched> {
  if wanted.is_empty() { return [] }
  tx.all<Fetched>("""
    select * from {revisits.with_originals(captures)} chosen
    where id = any({wanted.map(it => it.row.id)})
    """)
}

// Returns the capture that decides each address's state: one that can be replayed, or else an
// orphaned revisit, or else any. Nothing follows its references, so they aren't read or counted.
fn best_unusable(edit tx: Tx, captures: sql.Rows<Captures>, addresses: [Address]) -> List<Fetched> {
  if addresses.is_empty() { return [] }
  (joined, replayable) = (revisits.with_originals(captures), revisits.replayable(captures))
  tx.all<Fetched>("""
    select {revisits.columns}, '[]' as refers_to, 0 as reference_bytes
    from {joined} best where id = any(array(
      select coalesce(
        (select id from {replayable} own where own.address = wanted.address limit 1),
        (select id from {joined} own
          where own.address = wanted.address and ({revisits.is_orphaned}) limit 1),
        any_one.id)
      from unnest({addresses}::text[]) as wanted (address), lateral (
        select id from {captures} where capture.address = wanted.address limit 1
      ) as any_one))
    """)
}
