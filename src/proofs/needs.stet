// Why a search of the numbered graph finds just what a page requires.
part of needs

// ## Building the graph

spec fn has_targets(addresses: Set<Address>, references: [Reference]) -> Bool {
  every it in references {
    if it.required { addresses.has(it.address) }
  }
}

spec fn is_edge(edge: (Int, Int), addresses: [Address], extract: Extract) -> Bool {
  0 <= edge.0 < addresses.size
    and 0 <= edge.1 < addresses.size
    and refers(extract, addresses[edge.0], addresses[edge.1], :required)
}

proof fn edges_make_the_graph(
  edges: [(Int, Int)],
  requires: Graph,
  addresses: [Address],
  extract: Extract,
) {
  require every edge: (Int, Int) { edges.has(edge) == is_edge(edge, addresses, extract) }
  require requires.node_count == addresses.size, addresses.size <= 1 << 30
  require requires.has_edges_among(edges)
  require every edge in edges { requires.has_edge(edge.0, u32.wrap(edge.1)) }
  claim every from: Int, to: u32 {
    requires.has_edge(from, to) == is_edge((from, Int(to)), addresses, extract)
  }
}

// ## Searching it
// The library proves that a search leaves out no successor, and that each node but the first
// follows an earlier one.

spec fn is_search(reached: [u32], start: Int, requires: Graph) -> Bool {
  (any it in reached { Int(it) == start }) and every i in 0..reached.size {
    reached[i] < requires.node_count
      and (every to: u32 {
        if requires.has_edge(Int(reached[i]), to) { reached.has(to) }
      })
      and (Int(reached[i]) == start or requires.has_predecessor_in(reached[i], reached, i))
  }
}

proof fn none_is_missed(
  reached: [u32],
  start: Int,
  requires: Graph,
  addresses: [Address],
  extract: Extract,
  address: Address,
  steps: Int,
) {
  require is_search(reached, start, requires), is_graph_of(requires, addresses, extract)
  claim if leads_in(extract, addresses[start], address, :required, steps) {
    any it in reached { addresses[it] == address }
  }

  decreases max(steps, 0)

  if steps > 0 {
    prove every referrer: Address {
      if leads_in(extract, addresses[start], referrer, :required, steps - 1) {
        any it in reached { addresses[it] == referrer }
      }
    } by {
      none_is_missed(reached, start, requires, addresses, extract, referrer, steps - 1)
    }
  }
}

proof fn none_is_a_stray(
  reached: [u32],
  start: Int,
  requires: Graph,
  addresses: [Address],
  extract: Extract,
  count: Int,
) {
  require is_search(reached, start, requires), is_graph_of(requires, addresses, extract)
  require 0 <= count <= reached.size
  claim every i in 0..count {
    leads_in(extract, addresses[start], addresses[reached[i]], :required, count)
  }

  decreases count

  if count > 0 {
    none_is_a_stray(reached, start, requires, addresses, extract, count - 1)
  }
}

proof fn search_is_exact(
  reached: [u32],
  start: Int,
  requires: Graph,
  addresses: [Address],
  extract: Extract,
) {
  require is_search(reached, start, requires), is_graph_of(requires, addresses, extract)
  require reached.size <= 1 << 56
  claim every address: Address {
    leads_to(extract, addresses[start], address, :required)
      == any it in reached { addresses[it] == address }
  }

  none_is_a_stray(reached, start, requires, addresses, extract, reached.size)
  prove every address: Address, steps: Int {
    if leads_in(extract, addresses[start], address, :required, steps) {
      any it in reached { addresses[it] == address }
    }
  } by {
    none_is_missed(reached, start, requires, addresses, extract, address, steps)
  }
}
