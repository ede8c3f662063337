// Why a walk visits just what the page leads to.
part of walk

// The visits are all that the page leads to, and nothing else.
spec fn is_reach(
  visits: Map<Address, Visit>,
  extract: Extract,
  page: Address,
  scope: Scope,
) -> Bool {
  visits.has(page)
    and (every address, _ in visits { leads_within(visits, extract, address, scope) })
    and has_no_strays(visits, extract, page, scope)
}

// Everything that this address refers to was visited too.
spec fn leads_within(
  visits: Map<Address, Visit>,
  extract: Extract,
  address: Address,
  scope: Scope,
) -> Bool {
  every reference in extract.references(address) {
    if scope.follows(reference) { visits.has(reference.address) }
  }
}

proof fn none_is_missed(
  visits: Map<Address, Visit>,
  extract: Extract,
  page: Address,
  address: Address,
  scope: Scope,
  steps: Int,
) {
  require is_reach(visits, extract, page, scope)
  claim if leads_in(extract, page, address, scope, steps) { visits.has(address) }
  decreases max(steps, 0)

  if steps > 0 {
    prove every referrer: Address {
      if leads_in(extract, page, referrer, scope, steps - 1) { visits.has(referrer) }
    } by {
      none_is_missed(visits, extract, page, referrer, scope, steps - 1)
    }
  }
}

proof fn none_is_a_stray(
  visits: Map<Address, Visit>,
  extract: Extract,
  page: Address,
  address: Address,
  scope: Scope,
  steps: Int,
) {
  require is_reach(visits, extract, page, scope)
  require visits.get(address) is some(visit) and visit.depth <= steps
  claim leads_in(extract, page, address, scope, steps)
  decreases max(steps, 0)

  if address != page and visits[address].referrer is some(referrer) {
    none_is_a_stray(visits, extract, page, referrer, scope, steps - 1)
  }
}

proof fn visits_are_exact(
  visits: Map<Address, Visit>,
  extract: Extract,
  page: Address,
  address: Address,
  scope: Scope,
) {
  require is_reach(visits, extract, page, scope)
  claim visits.has(address) == leads_to(extract, page, address, scope)

  if visits.get(address) is some(visit) {
    none_is_a_stray(visits, extract, page, address, scope, visit.depth)
  } else {
    prove every steps: Int { not leads_in(extract, page, address, scope, steps) } by {
      none_is_missed(visits, extract, page, address, scope, steps)
    }
  }
}

// ## Why a walk ends
// An address only joins the queue by a reference to it, and from then on that reference is visited.

spec fn all_references(extract: Extract) -> [Reference] {
  extract.chosen.entry_list().flat_map(entry => entry.value.references)
}

spec fn unvisited(visits: Map<Address, Visit>, references: [Reference]) -> Int {
  references.count(it => not visits.has(it.address))
}

proof fn is_among_all(extract: Extract, referrer: Address, reference: Reference) {
  require extract.references(referrer).has(reference)
  claim all_references(extract).has(reference)
}

proof fn one_fewer(
  before: Map<Address, Visit>,
  after: Map<Address, Visit>,
  references: [Reference],
  followed: Reference,
) {
  require every address, _ in before { after.has(address) }
  require not before.has(followed.address), after.has(followed.address)
  claim unvisited(after, references) + Int(references.has(followed))
    <= unvisited(before, references)
}
