// Judges many pages together, and ranks the absent files by how many of them they affect.
import json { Json }
import ./address { Address }
import ./extract { Extract, State }
import ./verdict { is_gap }
import ./walk

pub data AbsentFile is Json { address: Address, state: State, pages_affected: Int }
pub data Ranking { incomplete: List<Address>, absent: List<AbsentFile> }

pub fn rank(extract: Extract, pages: [Address]) -> Ranking {
  // An address that was never looked up would read as one that was never captured.
  proved require every page in pages { walk.covers(extract, page, :required) }

  claim every page: Address {
    result.incomplete.has(page) == (pages.has(page) and has_gap(extract, page))
  }

  claim result.incomplete == pages.filter(page => has_gap(extract, page))
  claim every address: Address {
    result.absent.count(it => it.address == address)
      == if affected(extract, pages, address) > 0 { 1 } else { 0 }
  }

  claim every it in result.absent { it.pages_affected == affected(extract, pages, it.address) }
  claim every it in result.absent { extract.stands(it.address, it.state) }
  claim every i in 1..result.absent.size {
    result.absent[i - 1].pages_affected >= result.absent[i].pages_affected
  }

  claim is_ranked(result.absent)

  // Nobody is sent to crawl a file that's already there.
  claim every it in result.absent { it.state != :present }

  claim terminates

  var counts = Map<Address, Int>(), incomplete = List<Address>()
  for done, page in pages {
    invariant every other: Address {
      incomplete.has(other) == (pages[..done].has(other) and has_gap(extract, other))
    }

    invariant incomplete == pages[..done].filter(other => has_gap(extract, other))
    invariant every address: Address {
      (counts.get(address) else 0) == affected(extract, pages[..done], address)
    }

    gaps = verdict.gaps(extract, page)
    if not gaps.is_empty() { incomplete.push(page) }
    tally(edit counts, gaps)
  }

  Ranking { incomplete, absent: worst_first(extract, counts) }
}

fn worst_first(extract: Extract, counts: Map<Address, Int>) -> List<AbsentFile> {
  claim every address: Address {
    result.count(it => it.address == address) == if counts.has(address) { 1 } else { 0 }
  }

  claim every it in result {
    counts.get(it.address) == it.pages_affected
      and extract.stands(it.address, it.state)
      and (it.state == :present) == extract.is_present(it.address)
  }

  claim every i in 1..result.size { result[i - 1].pages_affected >= result[i].pages_affected }
  claim is_ranked(result)

  var absent = counts.map((address, count) => {
    AbsentFile { address, state: extract.state(address), pages_affected: count }
  })

  absent.sort_by(it => (-it.pages_affected, Str(it.address)))
  absent
}

fn tally(edit counts: Map<Address, Int>, addresses: [Address]) {
  claim every address: Address {
    (counts.get(address) else 0)
      == ((old counts).get(address) else 0) + addresses.count(it => it == address)
  }

  claim every address: Address {
    counts.has(address) == ((old counts).has(address) or addresses.has(address))
  }

  for address in addresses { counts.get_or_insert(address, 0) += 1 }
}

// The worst come first, and those that affect equally many pages go by address.
pub spec fn is_ranked(files: [AbsentFile]) -> Bool {
  every later in 0..files.size {
    every earlier in 0..later {
      files[earlier].pages_affected > files[later].pages_affected
        or (files[earlier].pages_affected == files[later].pages_affected
          and Str(files[earlier].address) <= Str(files[later].address))
    }
  }
}

// How many of the pages require this address and lack it.
pub spec fn affected(extract: Extract, pages: [Address], address: Address) -> Int {
  pages.count(page => is_gap(extract, page, address))
}

pub spec fn has_gap(extract: Extract, page: Address) -> Bool {
  any address: Address { is_gap(extract, page, address) }
}
