// Why each resource's referrers lead back to the page. A required one's are ever shallower in the
// required walk. An optional one's are ever shallower in the whole walk, until one is required.
part of verdict

proof fn required_is_among_all(extract: Extract, page: Address, address: Address) {
  claim if leads_to(extract, page, address, :required) { leads_to(extract, page, address, :all) }

  prove every steps: Int {
    if walk.leads_in(extract, page, address, :required, steps) {
      walk.leads_in(extract, page, address, :all, steps)
    }
  } by {
    required_in_is_among_all(extract, page, address, steps)
  }
}

proof fn required_in_is_among_all(extract: Extract, page: Address, address: Address, steps: Int) {
  claim if walk.leads_in(extract, page, address, :required, steps) {
    walk.leads_in(extract, page, address, :all, steps)
  }

  decreases max(steps, 0)

  if steps > 0 {
    prove every referrer: Address {
      if walk.leads_in(extract, page, referrer, :required, steps - 1) {
        walk.leads_in(extract, page, referrer, :all, steps - 1)
      }
    } by {
      required_in_is_among_all(extract, page, referrer, steps - 1)
    }
  }
}

// The resources have their referrers from these two walks.
spec fn come_from(
  resources: [Resource],
  required: Map<Address, Visit>,
  all: Map<Address, Visit>,
  extract: Extract,
  page: Address,
) -> Bool {
  has_no_strays(required, extract, page, :required)
    and has_no_strays(all, extract, page, :all)
    and (every address, _ in required { all.has(address) })
    and every address, first_visit in all {
      any it in resources {
        it.address == address and it.referrer == (required.get(address) else first_visit).referrer
      }
    }
}

// No more than this many referrers lie between an address and the page. No depth is as much as
// 2^63.
spec fn most_steps(
  required: Map<Address, Visit>,
  all: Map<Address, Visit>,
  address: Address,
) -> Int {
  if required.get(address) is some(visit) { return visit.depth }
  (1 << 63) + (all.get(address)?.depth else 0)
}

proof fn traces_back_within(
  resources: [Resource],
  required: Map<Address, Visit>,
  all: Map<Address, Visit>,
  extract: Extract,
  page: Address,
  address: Address,
  steps: Int,
) {
  require come_from(resources, required, all, extract, page)
  require all.has(address), most_steps(required, all, address) <= steps
  claim traces_back_in(resources, page, address, steps)
  decreases max(steps, 0)

  if address != page and (required.get(address) else all[address]).referrer is some(referrer) {
    traces_back_within(resources, required, all, extract, page, referrer, steps - 1)
  }
}

proof fn all_trace_back(
  resources: [Resource],
  required: Map<Address, Visit>,
  all: Map<Address, Visit>,
  extract: Extract,
  page: Address,
  address: Address,
) {
  require come_from(resources, required, all, extract, page), all.has(address)
  claim traces_back(resources, page, address)

  steps = Steps { count: most_steps(required, all, address) }
  traces_back_within(resources, required, all, extract, page, address, steps.count)
}
