// Judges one page: what it loads, what's missing, and how far apart its captures are.
import json { Json }
import time
import ./address { Address }
import ./capture { Capture, Kind }
import ./extract { Extract, State }
import ./walk { Visit, leads_to }

pub data Resource {
  address: Address,
  state: State,
  required: Bool,
  kind: Kind?,
  referrer: Address?,
  capture: Capture?,
}

pub data Spread { earliest: Moment, latest: Moment, seconds: time.Seconds }

pub data Verdict {
  complete: Bool,
  missing: List<Address>,
  spread: Spread?,
  resources: List<Resource>,
}

pub Verdict is Json

pub fn judge(extract: Extract, page: Address) -> Verdict {
  claim result.complete == every address: Address {
    if leads_to(extract, page, address, :required) { extract.is_present(address) }
  }

  claim every address: Address {
    result.missing.has(address) == is_gap(extract, page, address)
  }

  // It lists what the page leads to, once each, and says the truth about each.
  claim every address: Address {
    result.resources.count(it => it.address == address)
      == if leads_to(extract, page, address, :all) { 1 } else { 0 }
  }

  claim every it in result.resources {
    it.capture == extract.chosen.get(it.address)?.capture
      and (it.state == :present) == extract.is_present(it.address)
      and it.required == leads_to(extract, page, it.address, :required)
  }

  claim is_spread_of(result.spread, result.resources)

  // Nobody is shown a capture that's closed to their reader, or promised a page that isn't there.
  claim every it in result.resources {
    if it.capture is some(shown) { Int(shown.access) <= Int(extract.terms.reader) }
  }

  claim if result.complete { extract.chosen.has(page) }

  claim terminates

  missing = gaps(extract, page)
  resources = resources_of(extract, page)

  Verdict { complete: missing.is_empty(), missing, spread: spread_of(resources), resources }
}

// The page requires this address, and it isn't present.
pub spec fn is_gap(extract: Extract, page: Address, address: Address) -> Bool {
  leads_to(extract, page, address, :required) and not extract.is_present(address)
}

pub fn gaps(extract: Extract, page: Address) -> List<Address> {
  claim every address: Address {
    result.count(it => it == address) == if is_gap(extract, page, address) { 1 } else { 0 }
  }

  walk.walk(extract, page, :required).keys().filter(address => extract.state(address) != :present)
}

fn resources_of(extract: Extract, page: Address) -> List<Resource> {
  required = walk.walk(extract, page, :required)
  walk.walk(extract, page, :all).map((address, first_visit) => {
    // A required file names a referrer that requires it.
    visit = required.get(address) else first_visit
    Resource {
      address,
      state: extract.state(address),
      required: required.has(address),
      kind: visit.kind,
      referrer: visit.referrer,
      capture: extract.chosen.get(address)?.capture,
    }
  })
}

// The spread runs from the earliest of the resources' captures to the latest.
pub spec fn is_spread_of(spread: Spread?, resources: [Resource]) -> Bool {
  ends = spread else return every it in resources { it.capture is none }
  (every it in resources {
    if it.capture is some(shown) { ends.earliest <= shown.captured_at <= ends.latest }
  })
    and (any it in resources { it.capture?.captured_at == ends.earliest })
    and (any it in resources { it.capture?.captured_at == ends.latest })
    and ends.seconds.micros() == ends.latest.micros() - ends.earliest.micros()
}

fn spread_of(resources: [Resource]) -> Spread? {
  claim is_spread_of(result, resources)

  times = resources.filter_map(it => it.capture?.captured_at)
  (earliest, latest) = (try times.min(), try times.max())
  Spread { earliest, latest, seconds: latest - earliest }
}
