// A tree that grows by a leaf at a time, and finds a node's ancestors in logarithmic time.

// Nodes are numbered as they're added, so an ancestor has a lower number. The root is 0.
pub type Node = Size

// A jump is a shortcut to an ancestor. Their lengths are those of a skew-binary list (Myers, 1983).
data Jump { to: Node, length: Size }

pub type Tree { pub readonly parents: List<Node>, jumps: List<Jump> }
  claim @parents.size > 0 and @jumps.size == @parents.size and @parents[0] == 0
  claim every node in 1..@parents.size { @parents[node] < node }
  claim every node, jump in @jumps { is_ancestor(@parents, jump.to, node) }

// A node counts as its own ancestor.
pub spec fn is_ancestor(parents: [Node], upper: Int, node: Int) -> Bool {
  decreases max(node, 0)
  claim if result { upper <= node }

  upper == node
    or (0 < node < parents.size
      and parents[node] < node
      and is_ancestor(parents, upper, parents[node]))
}

pub fn Tree.new() -> Tree {
  claim result.parents == [0]

  Tree { parents: [0], jumps: [Jump { to: 0, length: 0 }] }
}

pub fn Tree.add_leaf(edit self, parent: Node) {
  require parent < @parents.size
  claim @parents == old @parents + [parent]

  proof growth_keeps_ancestors(@parents, parent)
  first = @jumps[parent]
  second = @jumps[first.to]
  proof ancestors_chain(@parents, second.to, first.to, parent)
  @jumps.push(
    if first.length == second.length {
      Jump { to: second.to, length: first.length + second.length + 1 }
    } else {
      Jump { to: parent, length: 1 }
    }
  )
  @parents.push(parent)
}

// Returns the nearest ancestor of `node` whose number is at most `limit`.
pub fn Tree.climb(self, node: Node, limit: Node) -> Node {
  require node < @parents.size
  claim result <= limit and is_ancestor(@parents, result, node)
  claim every upper in 0..=limit {
    is_ancestor(@parents, upper, node) == is_ancestor(@parents, upper, result)
  }

  var at = node
  while at > limit {
    // No jump has passed an ancestor that's within the limit.
    invariant every upper in 0..=limit {
      is_ancestor(@parents, upper, node) == is_ancestor(@parents, upper, at)
    }

    next = if @jumps[at].to > limit { @jumps[at].to } else { @parents[at] }
    proof ancestors_chain(@parents, next, at, node)
    at = next
  }

  at
}

pub fn Tree.is_under(self, node: Node, upper: Node) -> Bool {
  require node < @parents.size
  claim result == is_ancestor(@parents, upper, node)

  @climb(node, upper) == upper
}

// Returns each node's children.
pub fn Tree.children(self) -> List<List<Node>> {
  claim result.size == @parents.size
  claim every node in 1..@parents.size { result[@parents[node]].has(node) }
  claim every parent, children in result {
    every child in children { 0 < child < @parents.size and @parents[child] == parent }
  }

  var lists = List.filled(@parents.size, List<Node>())
  for node in 1..@parents.size { lists[@parents[node]].push(node) }
  lists
}

// A node's ancestors lie on one line.
pub proof fn ancestors_chain(parents: [Node], upper: Int, middle: Int, node: Int) {
  claim if is_ancestor(parents, middle, node) {
    is_ancestor(parents, upper, middle) == (upper <= middle and is_ancestor(parents, upper, node))
  }
}

pub proof fn growth_keeps_ancestors(parents: [Node], parent: Node) {
  claim every node in 0..parents.size {
    every upper in 0..=node {
      is_ancestor(parents + [parent], upper, node) == is_ancestor(parents, upper, node)
    }
  }
}
