// Builds the dominator tree, by the Semi-NCA algorithm (Georgiadis, Tarjan and Werneck, 2006). With
// path halving and the tree's jumps, it takes O(references × log objects) time on any snapshot.
//
// The graph library has dominators too, but only tests them. Every size that the user sees comes
// from this tree, so it's built here, where it can be proved.
import ./live { LiveGraph, routes_stay_inside, stays_below }
import ./meaning { Route, holds, leads_to, refers_strongly }
import ./snapshot { Snapshot, program }
import ./tree { Node, Tree, ancestors_chain, growth_keeps_ancestors, is_ancestor }

part proofs/dominators

// Whether a node's ancestors in this tree are exactly the nodes that hold it.
pub spec fn is_dominator_tree(graph: LiveGraph, parents: [Node]) -> Bool {
  parents.size == graph.objects.size and every node, id in graph.objects {
    every upper, holder in graph.objects {
      is_ancestor(parents, upper, node) == holds(graph.heap, holder, id)
    }
  }
}

pub fn tree_of(graph: LiveGraph) -> Tree {
  proved require graph.is_complete()
  claim is_dominator_tree(graph, result.parents)

  semis = semidominators(graph)
  var dominators = Tree.new()
  for node in 1..graph.objects.size {
    invariant dominators.parents.size == node

    // A node inherits its search parent's ancestors, as far down as its semidominator.
    invariant follows_semidominators(graph.parents, semis, dominators.parents)

    parent = dominators.climb(graph.parents[node], semis[node])
    proof leaf_follows_semidominators(graph.parents, semis, dominators.parents, parent)
    dominators.add_leaf(parent)
  }

  proof semidominators_give_dominators(graph, semis, dominators.parents)
  dominators
}

// A node's semidominator is the lowest-numbered node that reaches it through higher-numbered ones
// alone.
fn semidominators(graph: LiveGraph) -> List<Node> {
  proved require graph.is_complete()
  claim are_semidominators(graph, result, 1)

  var semis = copy graph.parents
  var shortcuts = graph.parents.map(parent => Shortcut { to: parent, lowest: parent })
  for node in reverse 1..graph.objects.size {
    invariant are_shortcuts(graph, semis, shortcuts, node - 1)

    var lowest = graph.parents[node]
    proof holders_hold_referrers(graph, node)
    prove every upper in 0..node {
      if node_holds(graph, upper, node) { upper <= lowest }
    } by {
      holders_come_first(graph, upper, lowest)
    }

    for at, referrer in graph.referrers[node] {
      invariant are_shortcuts(graph, semis, shortcuts, node)
      invariant lowest <= graph.parents[node] and skips_no_holder(graph, node, node - 1, lowest)
      invariant every done in graph.referrers[node][..at] {
        is_lower_bound(graph.parents, semis, done, node, lowest)
      }

      lowest = min(
        lowest,
        lowest_above(edit shortcuts, referrer, node, proof_only(graph), proof_only(semis)),
      )
    }

    semis[node] = lowest
    shortcuts[node] = Shortcut { to: graph.parents[node], lowest }
  }

  semis
}

// Skips from a node up the search's tree. `lowest` is the least semidominator among that node and
// those that are skipped.
data Shortcut { to: Node, lowest: Node }

// Returns the least of `start` and the semidominators of its ancestors in the search's tree that
// come after `limit`. It halves the number of shortcuts on the way, for the next call.
fn lowest_above(
  edit shortcuts: List<Shortcut>,
  start: Node,
  limit: Node,
  graph: ProofOnly<LiveGraph>,
  semis: ProofOnly<List<Node>>,
) -> Node {
  proved require graph.is_complete(),
    start < shortcuts.size,
    are_shortcuts(graph, semis, shortcuts, limit)
  claim are_shortcuts(graph, semis, shortcuts, limit)
  claim is_lower_bound(graph.parents, semis, start, limit, result)
  claim skips_no_holder(graph, start, limit, result)

  prove every upper in 0..=limit {
    if node_holds(graph, upper, start) { upper <= start }
  } by {
    holders_come_first(graph, upper, start)
  }

  var at = start, lowest = start
  while at > limit {
    invariant at < shortcuts.size and are_shortcuts(graph, semis, shortcuts, limit)
    invariant is_shortcut(graph, semis, start, Shortcut { to: at, lowest }, limit)
      and lowest <= start

    first = shortcuts[at]
    if first.to > limit {
      second = shortcuts[first.to]
      proof shortcuts_join(graph, semis, at, first, second, limit)
      shortcuts[at] = Shortcut { to: second.to, lowest: min(first.lowest, second.lowest) }
    }

    lowest = min(lowest, shortcuts[at].lowest)
    at = shortcuts[at].to
  }

  lowest
}
