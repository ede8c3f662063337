// Follows references from a page, through the capture that was chosen for each address.
part proofs/walk

import ./address { Address }
import ./capture { Kind, Reference }
import ./extract { Extract }

// Which references to follow.
pub type Scope = required | all

pub fn Scope.follows(self, reference: Reference) -> Bool { self == :all or reference.required }

// Whether some chain of references leads from the page to this address.
pub spec fn leads_to(extract: Extract, page: Address, address: Address, scope: Scope) -> Bool {
  any steps: Int { leads_in(extract, page, address, scope, steps) }
}

// The same, for a chain of at most this many.
pub spec fn leads_in(
  extract: Extract,
  page: Address,
  address: Address,
  scope: Scope,
  steps: Int,
) -> Bool {
  decreases max(steps, 0)

  address == page
    or (steps > 0 and any referrer: Address {
      refers(extract, referrer, address, scope)
        and leads_in(extract, page, referrer, scope, steps - 1)
    })
}

pub spec fn refers(extract: Extract, referrer: Address, address: Address, scope: Scope) -> Bool {
  any reference in extract.references(referrer) {
    reference.address == address and (scope == :all or reference.required)
  }
}

// Nothing that the page leads to was left out when the extract was gathered.
pub spec fn covers(extract: Extract, page: Address, scope: Scope) -> Bool {
  every address: Address {
    if leads_to(extract, page, address, scope) { extract.offered.has(address) }
  }
}

// How an address was first reached. The page itself has no referrer and no kind.
pub data Visit { depth: Int, referrer: Address?, kind: Kind? }

// The referrer's chosen capture has a reference of this kind to the address.
pub spec fn refers_as(
  extract: Extract,
  referrer: Address,
  address: Address,
  kind: Kind,
  scope: Scope,
) -> Bool {
  any reference in extract.references(referrer) {
    reference.address == address
      and reference.kind == kind
      and (scope == :all or reference.required)
  }
}

// Each address but the page is referred to by a shallower one, so a loop can't vouch for itself.
pub spec fn has_no_strays(
  visits: Map<Address, Visit>,
  extract: Extract,
  page: Address,
  scope: Scope,
) -> Bool {
  every address, visit in visits {
    visit.depth >= 0
      and if address == page {
        visit.referrer is none and visit.kind is none
      } else {
        visit.referrer is some(referrer)
          and visit.kind is some(kind)
          and visits.get(referrer) is some(parent)
          and parent.depth < visit.depth
          and refers_as(extract, referrer, address, kind, scope)
      }
  }
}

// Returns each address that the page leads to, with the shallowest first.
pub fn walk(extract: Extract, page: Address, scope: Scope) -> Map<Address, Visit> {
  claim every address: Address {
    result.has(address) == leads_to(extract, page, address, scope)
  }

  claim has_no_strays(result, extract, page, scope)
  claim terminates

  var visits = Map.of_pairs([(page, Visit { depth: 0, referrer: none, kind: none })])
  var queue: List<Address> = [page]
  var done = 0
  spec targets = all_references(extract)
  while done < queue.size {
    invariant 0 <= done <= queue.size and visits.has(page)
    invariant every address in queue { visits.has(address) }
    invariant every address, _ in visits { queue.has(address) }
    invariant every i in 0..done { leads_within(visits, extract, queue[i], scope) }
    invariant has_no_strays(visits, extract, page, scope)
    decreases unvisited(visits, targets) + queue.size - done

    spec room = unvisited(visits, targets) + queue.size
    referrer = queue[done]
    depth = visits[referrer].depth + 1
    references = extract.references(referrer)
    for at, reference in references {
      invariant done < queue.size and queue[done] == referrer and visits.has(page)
      invariant visits.get(referrer) is some(visit) and visit.depth < depth
      invariant every address in queue { visits.has(address) }
      invariant every address, _ in visits { queue.has(address) }
      invariant every i in 0..done { leads_within(visits, extract, queue[i], scope) }
      invariant every earlier in references[..at] {
        if scope.follows(earlier) { visits.has(earlier.address) }
      }

      invariant has_no_strays(visits, extract, page, scope)
      invariant unvisited(visits, targets) + queue.size <= room

      if scope.follows(reference) and not visits.has(reference.address) {
        spec before = visits
        visits[reference.address] = Visit { depth, referrer, kind: reference.kind }
        proof is_among_all(extract, referrer, reference)
        proof one_fewer(before, visits, targets, reference)
        queue.push(reference.address)
      }
    }

    done += 1
  }

  prove every address: Address {
    visits.has(address) == leads_to(extract, page, address, scope)
  } by {
    visits_are_exact(visits, extract, page, address, scope)
  }

  visits
}
