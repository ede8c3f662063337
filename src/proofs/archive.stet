// Why gathering leaves out nothing. Whatever a looked-up address refers to has been seen, and
// whatever has been seen is either looked up or in the next layer. So once that's empty, it's done.
part of archive

spec fn are_new(addresses: [Address], extract: Extract) -> Bool {
  addresses.all_distinct(it => it)
    and every address in addresses { not extract.offered.has(address) }
}

// The layer has what's been seen and not looked up.
spec fn is_frontier(layer: [Address], seen: Set<Address>, extract: Extract) -> Bool {
  are_new(layer, extract) and every address: Address {
    seen.has(address) == (extract.offered.has(address) or layer.has(address))
  }
}

// Everything that this address refers to has been seen.
spec fn leads_into(seen: Set<Address>, extract: Extract, address: Address, scope: Scope) -> Bool {
  every reference in extract.references(address) {
    if scope.follows(reference) { seen.has(reference.address) }
  }
}

// These addresses have been looked up, and the others are as they were.
spec fn has_grown_by(addresses: [Address], before: Extract, after: Extract) -> Bool {
  after.terms == before.terms and every address: Address {
    if addresses.has(address) {
      after.offered.has(address)
    } else {
      after.offered.get(address) == before.offered.get(address)
        and after.chosen.get(address) == before.chosen.get(address)
    }
  }
}

// Just these addresses have been added, and none of them was there before.
spec fn has_gained(addresses: [Address], before: Set<Address>, after: Set<Address>) -> Bool {
  addresses.all_distinct(it => it)
    and (every address in addresses { not before.has(address) })
    and every address: Address {
      after.has(address) == (before.has(address) or addresses.has(address))
    }
}

spec fn is_closed(extract: Extract, seen: Set<Address>, scope: Scope) -> Bool {
  (every address: Address { seen.has(address) == extract.offered.has(address) })
    and every address, _ in extract.offered { leads_into(seen, extract, address, scope) }
}

proof fn closed_extract_covers(extract: Extract, seen: Set<Address>, page: Address, scope: Scope) {
  require is_closed(extract, seen, scope), seen.has(page)
  claim covers(extract, page, scope)
}
