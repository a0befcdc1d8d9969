// Adds up weights over a tree.
import ./tree { Node, Tree, is_ancestor }

// The total weight of `upper` and all below it, among the first `count` nodes.
pub spec fn weight_under(parents: [Node], weights: [Int], upper: Int, count: Int) -> Int {
  range_list(0, count)
    .sum(node => if is_ancestor(parents, upper, node) { weights.get(node) else 0 } else { 0 })
}

// Returns the weight of each node together with all below it.
pub fn of_subtrees(tree: Tree, weights: [Int]) -> List<Int> {
  require weights.size == tree.parents.size
  claim result.size == weights.size
  claim every upper, total in result {
    total == weight_under(tree.parents, weights, upper, weights.size)
  }

  var totals = copy weights
  for node in reverse 1..weights.size {
    // The nodes from `node` on are final, and have been added to their parents.
    invariant totals.size == weights.size
    invariant every upper, total in totals {
      weight_under(tree.parents, weights, upper, weights.size)
        == if upper < node { weight_under(tree.parents, totals, upper, node) } else { total }
    }

    spec before = totals
    totals[tree.parents[node]] += totals[node]
    prove every upper in 0..node {
      weight_under(tree.parents, totals, upper, node)
        == weight_under(tree.parents, before, upper, node + 1)
    } by {
      moving_up_keeps_weight(tree.parents, before, totals, upper, node)
    }

    proof last_node_is_alone(tree.parents, before, node)
  }

  totals
}

proof fn moving_up_keeps_weight(
  parents: [Node],
  before: [Int],
  after: [Int],
  upper: Int,
  node: Int,
) {
  require 0 <= upper < node < parents.size, parents[node] < node, before.size == parents.size
  require after == before.with_item_at(parents[node], before[parents[node]] + before[node])
  claim weight_under(parents, after, upper, node) == weight_under(parents, before, upper, node + 1)

  sum_differs_at(
    range_list(0, node),
    parents[node],
    at => if is_ancestor(parents, upper, at) { before.get(at) else 0 } else { 0 },
    at => if is_ancestor(parents, upper, at) { after.get(at) else 0 } else { 0 },
  )
}

proof fn last_node_is_alone(parents: [Node], weights: [Int], node: Int) {
  require 0 <= node < weights.size
  claim weight_under(parents, weights, node, node + 1) == weights[node]
}
