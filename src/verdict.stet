// Judges one page: what it loads, what's missing, and how far apart its captures are.
part proofs/verdict

import json { Json }
import time
import ./address { Address }
import ./capture { Capture, Kind }
import ./extract { Extract, State }
import ./walk { Scope, Visit, has_no_strays, leads_to, refers_as }

pub data Resource {
  address: Address,
  state: State,
  required: Bool,
  kind: Kind?,
  referrer: Address?,
  capture: Capture?,
}

pub data Spread { earliest: Moment, latest: Moment, seconds: time.Seconds }

pub data Verdict {
  complete: Bool,
  missing: List<Address>,
  spread: Spread?,
  resources: List<Resource>,
}

pub Verdict is Json

pub fn judge(extract: Extract, page: Address) -> Verdict {
  // An address that was never looked up would read as one that was never captured.
  proved require walk.covers(extract, page, :all)

  claim result.complete == every address: Address {
    if leads_to(extract, page, address, :required) { extract.is_present(address) }
  }

  claim every address: Address {
    result.missing.has(address) == is_gap(extract, page, address)
  }

  claim result.missing.all_distinct(address => address)

  // It lists what the page leads to, once each, and says the truth about each.
  claim every address: Address {
    result.resources.count(it => it.address == address)
      == if leads_to(extract, page, address, :all) { 1 } else { 0 }
  }

  claim every it in result.resources {
    it.capture == extract.chosen.get(it.address)?.capture
      and extract.stands(it.address, it.state)
      and (it.state == :present) == extract.is_present(it.address)
      and it.required == leads_to(extract, page, it.address, :required)
  }

  claim every it in result.resources { is_rightly_referred(it, extract, page) }
  claim is_spread_of(result.spread, result.resources)

  // Nobody is shown a capture that's closed to their reader, or promised a page that isn't there.
  claim every it in result.resources {
    if it.capture is some(shown) { Int(shown.access) <= Int(extract.terms.reader) }
  }

  claim if result.complete { extract.chosen.has(page) }

  // No revisit stands in for an original that's lost, or gets a reader into one that's closed.
  claim every it in result.resources {
    if it.capture is some(shown) and shown.revisit_of is not none {
      shown.original_access is some(level) and Int(level) <= Int(extract.terms.reader)
    }
  }

  // Whoever follows the referrers to see why a file is wanted gets to the page, and not into a
  // loop.
  claim every it in result.resources { traces_back(result.resources, page, it.address) }

  claim terminates

  missing = gaps(extract, page)
  resources = resources_of(extract, page)

  Verdict { complete: missing.is_empty(), missing, spread: spread_of(resources), resources }
}

// The page requires this address, and it isn't present.
pub spec fn is_gap(extract: Extract, page: Address, address: Address) -> Bool {
  leads_to(extract, page, address, :required) and not extract.is_present(address)
}

// The page has no referrer and no kind. Any other resource has those of a reference to it, from
// something that the page leads to. If it's required, so are that reference and its referrer.
pub spec fn is_rightly_referred(resource: Resource, extract: Extract, page: Address) -> Bool {
  if resource.address == page { return resource.referrer is none and resource.kind is none }
  scope: Scope = if resource.required { :required } else { :all }
  resource.referrer is some(referrer)
    and resource.kind is some(kind)
    and leads_to(extract, page, referrer, scope)
    and refers_as(extract, referrer, resource.address, kind, scope)
}

pub spec data Steps { count: Int }

// Going from this address to its referrer, and on to that one's, reaches the page.
pub spec fn traces_back(resources: [Resource], page: Address, address: Address) -> Bool {
  any steps: Steps { traces_back_in(resources, page, address, steps.count) }
}

pub spec fn traces_back_in(
  resources: [Resource],
  page: Address,
  address: Address,
  steps: Int,
) -> Bool {
  decreases max(steps, 0)

  address == page
    or (steps > 0 and any it in resources {
      it.address == address
        and it.referrer is some(referrer)
        and traces_back_in(resources, page, referrer, steps - 1)
    })
}

fn gaps(extract: Extract, page: Address) -> List<Address> {
  claim every address: Address {
    result.count(it => it == address) == if is_gap(extract, page, address) { 1 } else { 0 }
  }

  walk.walk(extract, page, :required).keys().filter(address => extract.state(address) != :present)
}

fn resources_of(extract: Extract, page: Address) -> List<Resource> {
  claim every address: Address {
    result.count(it => it.address == address)
      == if leads_to(extract, page, address, :all) { 1 } else { 0 }
  }

  claim every it in result { is_rightly_referred(it, extract, page) }
  claim every it in result { traces_back(result, page, it.address) }

  (required, all) = (walk.walk(extract, page, :required), walk.walk(extract, page, :all))
  resources = all.map((address, first_visit) => {
    // A required file names a referrer that requires it.
    visit = required.get(address) else first_visit
    Resource {
      address,
      state: extract.state(address),
      required: required.has(address),
      kind: visit.kind,
      referrer: visit.referrer,
      capture: extract.chosen.get(address)?.capture,
    }
  })

  prove every address, _ in required { all.has(address) } by {
    required_is_among_all(extract, page, address)
  }

  prove every it in resources { traces_back(resources, page, it.address) } by {
    all_trace_back(resources, required, all, extract, page, it.address)
  }

  resources
}

// The spread runs from the earliest of the resources' captures to the latest.
pub spec fn is_spread_of(spread: Spread?, resources: [Resource]) -> Bool {
  ends = spread else return every it in resources { it.capture is none }
  (every it in resources {
    if it.capture is some(shown) { ends.earliest <= shown.captured_at <= ends.latest }
  })
    and (any it in resources { it.capture?.captured_at == ends.earliest })
    and (any it in resources { it.capture?.captured_at == ends.latest })
    and ends.seconds.micros() == ends.latest.micros() - ends.earliest.micros()
}

fn spread_of(resources: [Resource]) -> Spread? {
  claim is_spread_of(result, resources)

  times = resources.filter_map(it => it.capture?.captured_at)
  (earliest, latest) = (try times.min(), try times.max())
  Spread { earliest, latest, seconds: latest - earliest }
}
