// Adds up the weight that lies under each group of a tree's nodes, counting no node twice.
import ./totals { weight_under }
import ./tree { Node, Tree, ancestors_chain, is_ancestor }

// Whether one of the first `count` nodes is in this group, and is `node` or above it.
pub spec fn is_covered(parents: [Node], groups: [Size], group: Int, node: Int, count: Int) -> Bool {
  any upper, found in groups {
    upper < count and found == group and is_ancestor(parents, upper, node)
  }
}

pub spec fn weight_covered(
  parents: [Node],
  groups: [Size],
  weights: [Int],
  group: Int,
  count: Int,
) -> Int {
  range_list(0, weights.size)
    .sum(node => if is_covered(parents, groups, group, node, count) { weights[node] } else { 0 })
}

// Whether `flags` marks the nodes that have another of their own group above them.
pub spec fn marks_nested(parents: [Node], groups: [Size], flags: [Bool]) -> Bool {
  flags.size == groups.size and every node, group in groups {
    flags[node] == is_covered(parents, groups, group, node, node)
  }
}

// Walks the tree, and remembers each group's highest node on the way from the root.
pub fn find_nested(tree: Tree, groups: [Size], group_count: Size) -> List<Bool> {
  require groups.size == tree.parents.size
  claim marks_nested(tree.parents, groups, result)

  var unvisited = tree.children()
  var highest: List<Node?> = List.filled(group_count, none)
  var is_nested = List.filled(groups.size, false), at: Node = 0
  highest[groups[at]] = at
  while at > 0 or not unvisited[at].is_empty() {
    invariant are_highest(tree.parents, groups, highest, at)
    invariant every parent, children in unvisited {
      every child in children { 0 < child < groups.size and tree.parents[child] == parent }
    }

    invariant every node, group in groups {
      (node > 0 and unvisited[tree.parents[node]].has(node))
        or (is_nested[node] == is_covered(tree.parents, groups, group, node, node)
          and (unvisited[node].is_empty() or is_ancestor(tree.parents, node, at)))
    }

    if unvisited[at].pop() is some(child) {
      at = child
      is_nested[at] = highest[groups[at]] is not none
      if not is_nested[at] { highest[groups[at]] = at }
    } else {
      if highest[groups[at]] == at { highest[groups[at]] = none }
      at = tree.parents[at]
    }
  }

  prove every node in 0..groups.size { unvisited[node].is_empty() } by {
    all_visited(tree.parents, unvisited, node)
  }

  is_nested
}

spec fn are_highest(parents: [Node], groups: [Size], highest: [Node?], at: Int) -> Bool {
  (every group, found in highest {
    if found is some(upper) {
      groups.get(upper) == group and is_ancestor(parents, upper, at)
    }
  })
    and every upper, group in groups {
      if is_ancestor(parents, upper, at) {
        highest.get(group) is some(found) and found is some(top) and top <= upper
      }
    }
}

proof fn all_visited(parents: [Node], unvisited: [List<Node>], node: Int) {
  require unvisited.size == parents.size, 0 <= node < parents.size, unvisited[0].is_empty()
  require every at in 1..parents.size {
    parents[at] < at and (unvisited[at].is_empty() or unvisited[parents[at]].has(at))
  }

  decreases node
  claim unvisited[node].is_empty()

  if node > 0 { all_visited(parents, unvisited, parents[node]) }
}

// Adds up the subtrees of each group's outermost nodes, which don't overlap.
pub fn add_up(
  groups: [Size],
  group_count: Size,
  is_nested: [Bool],
  subtrees: [Int],
  parents: ProofOnly<List<Node>>,
  weights: ProofOnly<List<Int>>,
) -> List<Int> {
  proved require marks_nested(parents, groups, is_nested),
    weights.size == groups.size,
    subtrees.size == groups.size
  proved require every upper, total in subtrees {
    total == weight_under(parents, weights, upper, weights.size)
  }

  claim result.size == group_count
  claim every group, total in result {
    total == weight_covered(parents, groups, weights, group, groups.size)
  }

  var sums = List.filled(group_count, 0)
  for node, own_group in groups {
    invariant every group, total in sums {
      total == weight_covered(parents, groups, weights, group, node)
    }

    prove every group in 0..group_count {
      weight_covered(parents, groups, weights, group, node + 1)
        == weight_covered(parents, groups, weights, group, node)
          + if group == own_group and not is_nested[node] { subtrees[node] } else { 0 }
    } by {
      one_more_node(parents, groups, weights, group, node)
    }

    if not is_nested[node] { sums[own_group] += subtrees[node] }
  }

  sums
}

// A node covers nothing new unless it's outermost in its group, and then its whole subtree is new.
proof fn one_more_node(parents: [Node], groups: [Size], weights: [Int], group: Int, next: Int) {
  require 0 <= next < groups.size

  spec is_outermost = groups[next] == group and not is_covered(parents, groups, group, next, next)
  claim weight_covered(parents, groups, weights, group, next + 1)
    == weight_covered(parents, groups, weights, group, next)
      + if is_outermost { weight_under(parents, weights, next, weights.size) } else { 0 }

  // An earlier node is above a part of this subtree only if it's above all of it.
  prove every node in 0..weights.size {
    every upper in 0..next {
      if is_ancestor(parents, next, node) {
        is_ancestor(parents, upper, node) == is_ancestor(parents, upper, next)
      }
    }
  } by {
    // The ancestors of `node` lie on one line, which goes through `next`.
    ancestors_chain(parents, upper, next, node)
  }
}
