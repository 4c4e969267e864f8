import graph

type Node = Size where it < 6

fn needs_of(edges: [(Size, Size)]) -> List<List<Size>> {
  List.filled_by(6, node => edges.filter(edge => edge.0 == node).map(edge => edge.1))
}

expect sort_by_needs([]) == []
expect sort_by_needs([[3, 2], [], [1], [4], []]) == [4, 3, 1, 2, 0]
expect sort_by_needs([[3], [], [4], [2], [3]]) fails Cycle { nodes: [3, 2, 4] }

test "the order is the one that the graph package finds" (given: List<(Node, Node)>) {
  // Most random edges make a cycle, so they're also tried with all of them pointing one way.
  allows_cycles = each(true, false)
  edges: List<(Size, Size)> =
    given.filter(edge => allows_cycles or edge.0 < edge.1).map(edge => (edge.0, edge.1))
  nodes: List<Size> = [0, 1, 2, 3, 4, 5]
  match graph.dependency_order(nodes, edges) {
    :sorted(all) => expect sort_by_needs(needs_of(edges)) == all
    // Where there are several cycles, the two may name different ones.
    :cycle(_) => expect sort_by_needs(needs_of(edges)) fails Cycle { nodes: ring }
      and ring.size > 0
      and every at, node in ring { edges.has((node, ring[(at + 1) % ring.size])) }
  }
}
