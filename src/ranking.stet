// Judges many pages together, and ranks the absent files by how many of them they affect.
import json { Json }
import ./address { Address }
import ./extract { Extract, State }
import ./needs { Needs }
import ./verdict { is_gap }
import ./walk

pub data AbsentFile is Json { address: Address, state: State, pages_affected: Int }
pub data Ranking { incomplete: List<Address>, absent: List<AbsentFile> }

pub fn rank(extract: Extract, pages: [Address]) -> Ranking {
  // An address that was never looked up would read as one that was never captured.
  proved require every page in pages { walk.covers(extract, page, :required) }

  claim result.incomplete == pages.filter(page => has_gap(extract, page))
  claim every address: Address {
    result.absent.count(it => it.address == address)
      == if affected(extract, pages, address) > 0 { 1 } else { 0 }
  }

  claim every it in result.absent { it.pages_affected == affected(extract, pages, it.address) }
  claim every it in result.absent { extract.stands(it.address, it.state) }
  claim is_ranked(result.absent)

  // Nobody is sent to crawl a file that's already there.
  claim every it in result.absent { it.state != :present }

  claim terminates

  numbered = Needs(extract, pages)
  addresses = numbered.addresses.keys()
  var counts = List.filled(addresses.size, 0), incomplete = List<Address>()
  for done, page in pages {
    invariant incomplete == pages[..done].filter(other => has_gap(extract, other))
    invariant counts.size == addresses.size and every at in 0..addresses.size {
      counts[at] == affected(extract, pages[..done], addresses[at])
    }

    invariant every address: Address {
      addresses.has(address) or affected(extract, pages[..done], address) == 0
    }

    gaps = numbered.gaps(page, proof_only(extract))
    if not gaps.is_empty() { incomplete.push(page) }
    tally(edit counts, gaps)
  }

  Ranking { incomplete, absent: worst_first(extract, counted(addresses, counts)) }
}

fn worst_first(extract: Extract, counts: Map<Address, Int>) -> List<AbsentFile> {
  claim every address: Address {
    result.count(it => it.address == address) == if counts.has(address) { 1 } else { 0 }
  }

  claim every it in result {
    counts.get(it.address) == it.pages_affected
      and extract.stands(it.address, it.state)
      and (it.state == :present) == extract.is_present(it.address)
  }

  claim is_ranked(result)

  var absent = counts.map((address, count) => {
    AbsentFile { address, state: extract.state(address), pages_affected: count }
  })

  absent.sort_by(it => (-it.pages_affected, Str(it.address)))
  absent
}

fn tally(edit counts: List<Int>, numbers: [u32]) {
  claim counts.size == (old counts).size and every at in 0..counts.size {
    counts[at] == (old counts)[at] + numbers.count(it => Int(it) == at)
  }

  for number in numbers { counts[number] += 1 }
}

// Each address that was counted at all, with its count.
fn counted(addresses: [Address], counts: [Int]) -> Map<Address, Int> {
  proved require addresses.all_distinct(it => it) and counts.size == addresses.size
  claim every address, _ in result { addresses.has(address) }
  claim every at in 0..counts.size {
    result.get(addresses[at]) == if counts[at] > 0 { some(counts[at]) } else { none }
  }

  var found = Map<Address, Int>()
  for at, count in counts {
    invariant every address, _ in found { addresses[..at].has(address) }

    if count > 0 { found[addresses[at]] = count }
  }

  found
}

// The worst come first, and those that affect equally many pages go by address.
pub spec fn is_ranked(files: [AbsentFile]) -> Bool {
  every later in 0..files.size {
    every earlier in 0..later {
      files[earlier].pages_affected > files[later].pages_affected
        or (files[earlier].pages_affected == files[later].pages_affected
          and Str(files[earlier].address) <= Str(files[later].address))
    }
  }
}

// How many of the pages require this address and lack it.
pub spec fn affected(extract: Extract, pages: [Address], address: Address) -> Int {
  pages.count(page => is_gap(extract, page, address))
}

pub spec fn has_gap(extract: Extract, page: Address) -> Bool {
  any address: Address { is_gap(extract, page, address) }
}
