// The part of the archive that some pages lead to, with one capture chosen for each address.
import json { Json }
import ./address { Address }
import ./capture { Capture, Reference, Terms }

// A browser gives up after this many redirects in a row.
const max_redirects = 20

pub data Held { capture: Capture, references: List<Reference> }

// How an address stands. Every case but the first is a gap in a page that requires it.
pub type State =
  | present
  | outside_window
  | redirect_loop
  | closed            // It could be replayed, but not to this reader.
  | original_missing  // None of its captures can be replayed, and one is an orphaned revisit.
  | failed            // None can be replayed, and none is waiting for its original.
  | not_captured

pub State is Json

pub type Extract {
  pub readonly terms: Terms,
  pub readonly chosen: Map<Address, Held>,
  unusable: Map<Address, Unusable>,

  // The candidates of each address that has been looked up, even if it had none.
  pub readonly offered: ProofOnly<SpecMap<Address, List<Held>>>,
}
  claim every _, held in @chosen { @terms.can_use(held.capture) }

  // What's kept for an address is the nearest usable one of its candidates.
  claim every address, held in @chosen {
    @offered.get(address) is some(candidates)
      and candidates.has(held)
      and every other in candidates {
        if @terms.can_use(other.capture) { @terms.is_as_good(held.capture, other.capture) }
      }
  }

  claim every address, candidates in @offered {
    @chosen.has(address) == any held in candidates { @terms.can_use(held.capture) }
  }

  claim every address: Address {
    @chosen.has(address) or @unusable.get(address) == why_unusable(@offered.get(address) else [])
  }

type Unusable = closed | original_missing | failed

spec fn why_unusable(candidates: [Held]) -> Unusable? {
  if candidates.is_empty() { return none }
  if any held in candidates { held.capture.is_replayable } { return :closed }
  if any held in candidates { held.capture.is_orphaned() } { :original_missing } else { :failed }
}

pub fn Extract.new(terms: Terms) -> Extract {
  Extract { terms, chosen: Map(), unusable: Map(), offered: proof_only(SpecMap()) }
}

// Chooses among an address's captures, and keeps that one with its own references.
pub fn Extract.add(edit self, address: Address, candidates: [Held]) {
  proved require not @offered.has(address)
  claim @offered == (old @offered).with_entry(address, candidates)
  claim if @terms.choose(candidates.map(held => held.capture)) is some(nearest) {
    @chosen.get(address) is some(held) and held.capture == nearest and candidates.has(held)
  } else {
    identical(@chosen, old @chosen)
  }

  claim every other: Address {
    other == address or @chosen.get(other) == (old @chosen).get(other)
  }

  claim @terms == old @terms

  @offered = proof_only(@offered.with_entry(address, candidates))
  if @terms.choose(candidates.map(held => held.capture)) is some(nearest) {
    @chosen[address] = candidates.first_where(held => held.capture == nearest)
      else panic("the chosen capture is one of the candidates")
  } else if candidates.any(held => held.capture.is_replayable) {
    @unusable[address] = :closed
  } else if candidates.any(
    held => held.capture is Capture { revisit_of: some(_), original_access: none, .. }
  ) {
    @unusable[address] = :original_missing
  } else if not candidates.is_empty() {
    @unusable[address] = :failed
  }
}

// What an address's chosen capture refers to. With no capture, nothing is known.
pub fn Extract.references(self, address: Address) -> [Reference] {
  claim if @chosen.get(address) is some(held) {
    result == held.references
  } else {
    result.is_empty()
  }

  held = @chosen.get(address) else return []
  held.references
}

pub fn Extract.state(self, address: Address) -> State {
  claim @stands(address, result)
  claim (result == :present) == @is_present(address)

  held = @chosen.get(address) else {
    return match @unusable.get(address) {
      some(:closed) => :closed
      some(:original_missing) => :original_missing
      some(:failed) => :failed
      none => :not_captured
    }
  }

  if not @terms.is_in_window(held.capture) { return :outside_window }
  if @redirects_forever(address) { :redirect_loop } else { :present }
}

// What each state says of an address and its candidates. Just one of them is true of it.
pub spec fn Extract.stands(self, address: Address, state: State) -> Bool {
  candidates = @offered.get(address) else []
  match state {
    :present => @is_present(address)
    :outside_window =>
      @chosen.get(address) is some(held) and @terms.gap(held.capture) > @terms.window.micros()
    :redirect_loop => @chosen.get(address) is some(held)
      and @terms.gap(held.capture) <= @terms.window.micros()
      and @after_redirects(address, 21) is not none
    :closed => (any it in candidates { it.capture.is_replayable }) and every it in candidates {
      if it.capture.is_replayable { not it.capture.is_open_to(@terms.reader) }
    }
    :original_missing => (every it in candidates { not it.capture.is_replayable })
      and any it in candidates { it.capture.is_orphaned() }
    :failed => not candidates.is_empty() and every it in candidates {
      not it.capture.is_replayable and not it.capture.is_orphaned()
    }
    :not_captured => candidates.is_empty()
  }
}

pub proof fn has_one_state(extract: Extract, address: Address, one: State, other: State) {
  require extract.stands(address, one), extract.stands(address, other)
  claim one == other
}

// The chosen capture can be replayed, is open to the reader, is within the window, and doesn't
// begin more redirects than a browser follows.
pub spec fn Extract.is_present(self, address: Address) -> Bool {
  held = @chosen.get(address) else return false
  held.capture.is_replayable
    and held.capture.is_open_to(@terms.reader)
    and @terms.gap(held.capture) <= @terms.window.micros()
    and @after_redirects(address, 21) is none
}

// Where this many redirects in a row lead, or none if there aren't that many.
pub spec fn Extract.after_redirects(self, address: Address, count: Int) -> Address? {
  if count <= 0 { return address }
  @after_redirects(try @redirect(address), count - 1)
}

// A redirect is stored as its capture's only reference.
pub fn Extract.redirect(self, address: Address) -> Address? {
  claim every target: Address {
    (result == target)
      == (@references(address) is [first, ..]
        and first.kind == :redirect
        and first.address == target)
  }

  first = try @references(address).first()
  if first.kind == :redirect { first.address } else { none }
}

// Each capture in a loop of redirects is there, but a browser never gets a file from it.
fn Extract.redirects_forever(self, address: Address) -> Bool {
  claim result == (@after_redirects(address, 21) is not none)

  var current = address
  for followed in 0..max_redirects + 1 {
    invariant @after_redirects(address, 21) == @after_redirects(current, 21 - followed)

    current = @redirect(current) else return false
  }

  true
}
