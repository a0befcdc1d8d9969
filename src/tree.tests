// Each number says how far back the next node's parent is, so small ones make a deep tree.
fn tree_of(steps: [u8]) -> Tree {
  var tree = Tree.new()
  for step in steps { tree.add_leaf(max(tree.parents.size - 1 - step % 4, 0)) }
  tree
}

test "climbing by jumps ends where climbing by parents does" (steps: List<u8>, limit: u8) {
  tree = tree_of(steps)
  for node in 0..tree.parents.size {
    var at = node
    while at > limit { at = tree.parents[at] }
    expect tree.climb(node, limit) == at and tree.is_under(node, limit) == (at == limit)
  }
}

test "a very deep tree is quick to climb" {
  tree = tree_of(List.filled(50_000, u8(0)))
  for limit in 0..50_000 by 5 { expect tree.climb(50_000, limit) == limit }
}
