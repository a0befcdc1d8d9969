// Builds the dominator tree, by the Semi-NCA algorithm (Georgiadis, Tarjan and Werneck, 2006). With
// path halving and the tree's jumps, it takes O(references × log objects) time on any snapshot.
//
// The graph library has dominators too, but only tests them. Every size that the user sees comes
// from this tree, so it's built here, where it can be proved.
import ./live { LiveGraph }
import ./tree { Node, Tree }

// Returns a tree of the graph's nodes, in which a node's ancestors are exactly those that hold it.
pub fn tree_of(graph: LiveGraph) -> Tree {
  semis = semidominators(graph)
  var dominators = Tree.new()
  for node in 1..graph.objects.size {
    dominators.add_leaf(dominators.climb(graph.parents[node], semis[node]))
  }

  dominators
}

// A node's semidominator is the lowest node that reaches it through higher nodes alone.
fn semidominators(graph: LiveGraph) -> List<Node> {
  var semis = copy graph.parents
  var shortcuts = graph.parents.map(parent => Shortcut { to: parent, lowest: parent })
  for node in reverse 1..graph.objects.size {
    var lowest = graph.parents[node]
    for referrer in graph.referrers[node] {
      lowest = min(lowest, lowest_above(edit shortcuts, referrer, node))
    }

    semis[node] = lowest
    shortcuts[node].lowest = lowest
  }

  semis
}

// Skips from a node up the search's tree. `lowest` is the least semidominator among that node and
// those that are skipped.
data Shortcut { to: Node, lowest: Node }

// Returns the least of `start` and the semidominators of its ancestors in the search's tree that
// are higher than `limit`. It halves the number of shortcuts on the way, for the next call.
fn lowest_above(edit shortcuts: List<Shortcut>, start: Node, limit: Node) -> Node {
  var at = start, lowest = start
  while at > limit {
    first = shortcuts[at]
    if first.to > limit {
      second = shortcuts[first.to]
      shortcuts[at] = Shortcut { to: second.to, lowest: min(first.lowest, second.lowest) }
    }

    lowest = min(lowest, shortcuts[at].lowest)
    at = shortcuts[at].to
  }

  lowest
}
