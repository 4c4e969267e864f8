// Puts numbered things after those that they need. `graph.dependency_order` gives the same order,
// but claims nothing about it, so a catalog could be refused for a cycle that it doesn't have.

// Each of these needs the next, and the last needs the first.
pub data Cycle { nodes: List<Size> }

type Mark = unseen | on_path | placed

pub spec fn is_cycle(needs: [List<Size>], nodes: [Size]) -> Bool {
  nodes.size >= 1 and is_path(needs, nodes) and needs[nodes[nodes.size - 1]].has(nodes[0])
}

spec fn is_path(needs: [List<Size>], nodes: [Size]) -> Bool {
  every node in nodes { node < needs.size }
    and every at in 1..nodes.size { needs[nodes[at - 1]].has(nodes[at]) }
}

// Whether these come once each, and after all that they need.
pub spec fn is_in_order(needs: [List<Size>], nodes: [Size]) -> Bool {
  nodes.all_distinct(node => node) and every at, node in nodes {
    node < needs.size and every need in needs[node] { nodes[..at].has(need) }
  }
}

// Returns each position in `needs`, after all those that its list names. Otherwise they stay in
// order. The search is depth first, and keeps its own path, since a series can be very long.
pub fn sort_by_needs(needs: [List<Size>]) -> List<Size> fails Cycle {
  proved require every list in needs {
    every need in list { need < needs.size }
  }

  claim never panics
  claim terminates
  claim if succeeds {
    is_in_order(needs, result) and every node in 0..needs.size { result.has(node) }
  }

  claim if fails Cycle { nodes } { is_cycle(needs, nodes) }

  var marks = List.filled(needs.size, Mark.unseen), met = List.filled(needs.size, Size(0))
  var sorted = List<Size>(), path = List<Size>(), start = 0
  while start < needs.size {
    // A node is only placed once all that it needs has been.
    invariant is_in_order(needs, sorted)

    // A need that's already on the path closes a cycle.
    invariant is_path(needs, path) and path.all_distinct(node => node)
    invariant every node in 0..needs.size { (marks[node] is :placed) == sorted.has(node) }
    invariant every node in 0..needs.size { (marks[node] is :on_path) == path.has(node) }
    invariant every node in 0..needs.size {
      met[node] <= needs[node].size and every at in 0..met[node] { sorted.has(needs[node][at]) }
    }

    decreases (
      marks.count(mark => mark is :unseen),
      path.size,
      if path.last() is some(node) { needs[node].size - met[node] } else { needs.size - start },
    )

    if path.last() is some(node) {
      if needs[node].get(met[node]) is some(need) {
        match marks[need] {
          :placed => met[node] += 1
          :on_path => fail Cycle { nodes: path[path.find(need) else panic("it's marked")..] }
          :unseen => {
            marks[need] = :on_path
            path.push(need)
          }
        }
      } else {
        prove not sorted.has(node)
        marks[node] = :placed
        sorted.push(node)
        _ = path.pop()
      }
    } else if marks[start] is :unseen {
      marks[start] = :on_path
      path.push(start)
    } else {
      start += 1
    }
  }

  sorted
}
