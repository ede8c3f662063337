// Reads from the database what some pages lead to, a layer of references at a time.
part proofs/archive

import error
import json
import sql { Row }
import server/db { Tx }
import ./access { Captures }
import ./address { Address }
import ./capture { Capture, Reference, Terms }
import ./extract { Extract, Held }
import ./walk { Scope, covers }

const addresses_per_statement = 1_000

// How much one request may read. Past that it's refused, since a part would give a wrong verdict.
pub data Limits { addresses: Int, reference_bytes: Int, depth: Int = 1_000 }

data Candidate is Row {
  address: Address,
  capture: Capture,
  refers_to: json.AsText<List<Reference>>,
  reference_bytes: Int,
}

fn Candidate.held(self) -> Held { Held { capture: @capture, references: @refers_to.value } }

// Returns a choice for every address that the pages lead to, among these captures.
pub fn gather(
  edit tx: Tx,
  captures: sql.Rows<Captures>,
  pages: [Address],
  terms: Terms,
  scope: Scope,
  limits: Limits,
) -> Extract {
  claim if succeeds { result.terms == terms }
  claim if succeeds {
    every page in pages { covers(result, page, scope) }
  }

  // An address only counts as looked up if these captures were asked about it, on these terms.
  claim never uses Extract.add except [look_up]
  claim before candidates(_, among, _, on, _) { identical(among, captures) and on == terms }

  var extract = Extract(terms), seen = Set.of(pages), layer = seen.keys()
  var depth = 0, bytes_left = limits.reference_bytes
  while not layer.is_empty() {
    invariant extract.terms == terms and every page in pages { seen.has(page) }
    invariant is_frontier(layer, seen, extract)
    invariant every address, _ in extract.offered { leads_into(seen, extract, address, scope) }

    if seen.size > limits.addresses or depth > limits.depth { fail too_large() }

    spec before = extract
    var done = 0
    while done < layer.size {
      invariant 0 <= done <= layer.size and extract.terms == terms
      invariant has_grown_by(layer[..done], before, extract)

      end = min(done + addresses_per_statement, layer.size)
      bytes_left -= look_up(edit tx, captures, layer[done..end], limits, edit extract)
      if bytes_left < 0 { fail too_large() }
      done = end
    }

    layer = next_layer(extract, layer, scope, edit seen)
    depth += 1
  }

  prove every page in pages { covers(extract, page, scope) } by {
    closed_extract_covers(extract, seen, page, scope)
  }

  extract
}

// Adds these addresses to the extract, and returns how many bytes of references it has kept.
fn look_up(
  edit tx: Tx,
  captures: sql.Rows<Captures>,
  addresses: [Address],
  limits: Limits,
  edit extract: Extract,
) -> Int {
  proved require are_new(addresses, extract)
  claim if succeeds { has_grown_by(addresses, old extract, extract) }
  claim if succeeds {
    any candidates(_, _, asked, _, _) returned found {
      asked == addresses and was_offered(extract, addresses, found)
    }
  }

  found = candidates(edit tx, captures, addresses, extract.terms, limits.reference_bytes)
  add_all(edit extract, addresses, found)

  // Only the chosen captures stay in memory.
  found.sum(it => {
    is_chosen = extract.chosen.get(it.address)?.capture.id == it.capture.id
    if is_chosen { it.reference_bytes } else { 0 }
  })
}

fn add_all(edit extract: Extract, addresses: [Address], found: [Candidate]) {
  proved require are_new(addresses, extract)
  claim has_grown_by(addresses, old extract, extract)
  claim was_offered(extract, addresses, found)

  groups = found.group_by(it => it.address)
  for done, address in addresses {
    invariant has_grown_by(addresses[..done], old extract, extract)
    invariant was_offered(extract, addresses[..done], found)

    extract.add(address, groups.get(address)?.map(it => it.held()) else [])
  }
}

// Each address was offered the rows that were found for it, and no others.
spec fn was_offered(extract: Extract, addresses: [Address], found: [Candidate]) -> Bool {
  every address in addresses {
    extract.offered.get(address) is some(offered)
      and offered == found.filter(it => it.address == address).map(it => it.held())
  }
}

fn next_layer(
  extract: Extract,
  layer: [Address],
  scope: Scope,
  edit seen: Set<Address>,
) -> List<Address> {
  claim has_gained(result, old seen, seen)
  claim every referrer in layer { leads_into(seen, extract, referrer, scope) }

  var next = List<Address>()
  for done, referrer in layer {
    references = extract.references(referrer)
    for at, reference in references {
      invariant has_gained(next, old seen, seen)
      invariant every earlier in layer[..done] { leads_into(seen, extract, earlier, scope) }
      invariant every earlier in references[..at] {
        if scope.follows(earlier) { seen.has(earlier.address) }
      }

      if scope.follows(reference) and not seen.has(reference.address) {
        seen.add(reference.address)
        next.push(reference.address)
      }
    }
  }

  next
}

fn too_large() -> error.Error {
  error.new(422, "That leads to more than one request can follow.", code: "too_large")
}

// An address may have been captured a million times, so this only returns the captures that could
// be chosen: the usable one on each side of the requested time. If there's none, it returns one
// that shows why.
fn candidates(
  edit tx: Tx,
  captures: sql.Rows<Captures>,
  addresses: [Address],
  terms: Terms,
  max_bytes: Int,
) -> List<Candidate> {
  usable = captures.where("is_replayable and access = any({access.levels_open_to(terms.reader)})")
  (neighbors, has_more) = tx.all_up_to_bytes<Candidate>(
    """
      select near.address, near.id, near.captured_at, near.status, near.is_replayable, near.access,
        near.refers_to, octet_length(near.refers_to) as reference_bytes
      from unnest({addresses}::text[]) as wanted (address), lateral (
        (select * from {usable}
          where capture.address = wanted.address and captured_at <= {terms.at}
          order by captured_at desc limit 1)
        union all
        (select * from {usable}
          where capture.address = wanted.address and captured_at > {terms.at}
          order by captured_at limit 1)
      ) as near
      """,
    max_bytes,
  )
  if has_more { fail too_large() }

  served = Set.of(neighbors.map(it => it.address))
  unserved = addresses.filter(address => not served.has(address))
  if unserved.is_empty() { return neighbors }

  neighbors + tx.all<Candidate>("""
    select best.address, best.id, best.captured_at, best.status, best.is_replayable, best.access,
      '[]' as refers_to, 0 as reference_bytes
    from unnest({unserved}::text[]) as wanted (address), lateral (
      select * from {captures} where capture.address = wanted.address
      order by is_replayable desc limit 1
    ) as best
    """)
}
