// What some pages require, with each address numbered. Pages share most of their files, so this
// spares a collection from hashing and copying those addresses again for each page.
part proofs/needs

import graph { Graph }
import ./address { Address }
import ./capture { Reference }
import ./extract { Extract }
import ./verdict { is_gap }
import ./walk { leads_in, leads_to, refers }

// An address's number is its position in the set, and its node in the graph.
pub type Needs { pub readonly addresses: Set<Address>, requires: Graph, is_absent: List<Bool> }

pub fn Needs.new(extract: Extract, pages: [Address]) -> Needs {
  claim result.mirrors(extract)
  claim every page in pages { result.addresses.has(page) }

  addresses = required_addresses(extract, pages)
  edges = edges_between(addresses, extract)
  requires = Graph.from_edges(addresses.size, edges)
    else panic("a report's limits allow fewer than 2^30 references")
  proof edges_make_the_graph(edges, requires, addresses.keys(), extract)

  is_absent = addresses.keys().map(address => extract.state(address) != :present)
  Needs { addresses, requires, is_absent }
}

// The numbers of the addresses that the page requires and lacks, once each.
pub fn Needs.gaps(self, page: Address, extract: ProofOnly<Extract>) -> List<u32> {
  proved require @mirrors(extract) and @addresses.has(page)
  claim every it in result { it < @addresses.size }
  claim every number in 0..@addresses.size {
    result.count(it => Int(it) == number)
      == if is_gap(extract, page, @addresses.keys()[number]) { 1 } else { 0 }
  }

  claim result.is_empty() == every address: Address { not is_gap(extract, page, address) }

  start = @addresses.position(page) else panic("every page has a number")
  reached = @requires.reachable([start])
  proof search_is_exact(reached, start, @requires, @addresses.keys(), extract)
  reached.filter(number => @is_absent[number])
}

pub spec fn Needs.mirrors(self, extract: Extract) -> Bool {
  addresses = @addresses.keys()
  is_graph_of(@requires, addresses, extract)
    and @is_absent.size == addresses.size
    and every at in 0..addresses.size { @is_absent[at] != extract.is_present(addresses[at]) }
}

// There's an edge for each required reference, and no other.
spec fn is_graph_of(requires: Graph, addresses: [Address], extract: Extract) -> Bool {
  requires.node_count == addresses.size
    and addresses.all_distinct(it => it)
    and has_all_required(addresses, extract)
    and every from in 0..addresses.size {
      every to: u32 {
        requires.has_edge(from, to)
          == (to < addresses.size and refers(extract, addresses[from], addresses[to], :required))
      }
    }
}

spec fn has_all_required(addresses: [Address], extract: Extract) -> Bool {
  every referrer: Address, address: Address {
    if refers(extract, referrer, address, :required) { addresses.has(address) }
  }
}

fn required_addresses(extract: Extract, pages: [Address]) -> Set<Address> {
  claim every page in pages { result.has(page) }
  claim has_all_required(result.keys(), extract)

  var addresses = Set.of(pages)
  referrers = extract.chosen.keys()
  for done, referrer in referrers {
    references = extract.references(referrer)
    for at, it in references {
      invariant every page in pages { addresses.has(page) }
      invariant every earlier in referrers[..done] {
        has_targets(addresses, extract.references(earlier))
      }

      invariant has_targets(addresses, references[..at])

      if it.required { addresses.add(it.address) }
    }
  }

  addresses
}

fn edges_between(addresses: Set<Address>, extract: Extract) -> List<(Int, Int)> {
  claim every edge: (Int, Int) { result.has(edge) == is_edge(edge, addresses.keys(), extract) }

  var edges = List<(Int, Int)>()
  for from, referrer in addresses.keys() {
    references = extract.references(referrer)
    for at, it in references {
      invariant every edge in edges { is_edge(edge, addresses.keys(), extract) }
      invariant every edge: (Int, Int) {
        if edge.0 < from and is_edge(edge, addresses.keys(), extract) { edges.has(edge) }
      }

      invariant every earlier in references[..at] {
        if earlier.required {
          addresses.position(earlier.address) is some(end) and edges.has((from, end))
        }
      }

      if not it.required { continue }
      to = addresses.position(it.address) else panic("whatever is required has a number")
      edges.push((from, to))
    }
  }

  edges
}
