// Reads from the database what some pages lead to, a layer of references at a time.
import error
import json
import sql { Row }
import server/db { Tx }
import ./access { Captures }
import ./address { Address }
import ./capture { Capture, Reference, Terms }
import ./extract { Extract, Held }
import ./walk { Scope }

const addresses_per_statement = 1_000

// How much one request may read. Past that it's refused, since a part would give a wrong verdict.
pub data Limits { addresses: Int, reference_bytes: Int, depth: Int = 1_000 }

data Candidate is Row {
  address: Address,
  capture: Capture,
  refers_to: json.AsText<List<Reference>>,
  reference_bytes: Int,
}

fn Candidate.held(self) -> Held { Held { capture: @capture, references: @refers_to.value } }

// Returns a choice for every address that the pages lead to, among these captures.
pub fn gather(
  edit tx: Tx,
  captures: sql.Rows<Captures>,
  pages: [Address],
  terms: Terms,
  scope: Scope,
  limits: Limits,
) -> Extract {
  var extract = Extract(terms), seen = Set.of(pages), layer = seen.keys()
  var depth = 0, bytes_left = limits.reference_bytes
  while not layer.is_empty() {
    if seen.size > limits.addresses or depth > limits.depth { fail too_large() }

    for batch in layer.chunks(addresses_per_statement) {
      found = candidates(edit tx, captures, batch, terms, limits.reference_bytes)
      for address, group in found.group_by(it => it.address) {
        extract.add(address, group.map(it => it.held()))

        // Only the chosen capture stays in memory.
        chosen_id = extract.chosen.get(address)?.capture.id
        bytes_left -= group.sum(it => if it.capture.id == chosen_id {
          it.reference_bytes
        } else {
          0
        })
      }

      if bytes_left < 0 { fail too_large() }
    }

    layer = next_layer(extract, layer, scope, edit seen)
    depth += 1
  }

  extract
}

fn next_layer(
  extract: Extract,
  layer: [Address],
  scope: Scope,
  edit seen: Set<Address>,
) -> List<Address> {
  var next = List<Address>()
  for referrer in layer {
    for reference in extract.references(referrer) {
      if scope.follows(reference) and not seen.has(reference.address) {
        seen.add(reference.address)
        next.push(reference.address)
      }
    }
  }

  next
}

fn too_large() -> error.Error {
  error.new(422, "That leads to more than one request can follow.", code: "too_large")
}

// An address may have been captured a million times, so this only returns the captures that could
// be chosen: the usable one on each side of the requested time. If there's none, it returns one
// that shows why.
fn candidates(
  edit tx: Tx,
  captures: sql.Rows<Captures>,
  addresses: [Address],
  terms: Terms,
  max_bytes: Int,
) -> List<Candidate> {
  usable = captures.where("is_replayable and access = any({access.levels_open_to(terms.reader)})")
  (neighbors, has_more) = tx.all_up_to_bytes<Candidate>(
    """
      select near.address, near.id, near.captured_at, near.status, near.is_replayable, near.access,
        near.refers_to, octet_length(near.refers_to) as reference_bytes
      from unnest({addresses}::text[]) as wanted (address), lateral (
        (select * from {usable}
          where capture.address = wanted.address and captured_at <= {terms.at}
          order by captured_at desc limit 1)
        union all
        (select * from {usable}
          where capture.address = wanted.address and captured_at > {terms.at}
          order by captured_at limit 1)
      ) as near
      """,
    max_bytes,
  )
  if has_more { fail too_large() }

  served = Set.of(neighbors.map(it => it.address))
  unserved = addresses.filter(address => not served.has(address))
  if unserved.is_empty() { return neighbors }

  neighbors + tx.all<Candidate>("""
    select best.address, best.id, best.captured_at, best.status, best.is_replayable, best.access,
      '[]' as refers_to, 0 as reference_bytes
    from unnest({unserved}::text[]) as wanted (address), lateral (
      select * from {captures} where capture.address = wanted.address
      order by is_replayable desc limit 1
    ) as best
    """)
}
