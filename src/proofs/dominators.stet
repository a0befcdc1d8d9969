// Why the tree in dominators.stet is right. A semidominator is pinned from both sides: it's high
// enough that the tree misses no holder, and low enough that the tree invents none.
part of dominators

spec fn node_holds(graph: LiveGraph, upper: Int, node: Int) -> Bool {
  graph.objects.get(upper) is some(holder)
    and graph.objects.get(node) is some(id)
    and holds(graph.heap, holder, id)
}

// High enough: `lowest` isn't less than any of the node's holders up to `limit`.
spec fn skips_no_holder(graph: LiveGraph, node: Int, limit: Int, lowest: Int) -> Bool {
  every upper in 0..=limit {
    if node_holds(graph, upper, node) { upper <= lowest }
  }
}

// Low enough: `lowest` isn't more than `start`, or the semidominator of an ancestor beyond `limit`.
spec fn is_lower_bound(
  searched: [Node],
  semis: [Node],
  start: Int,
  limit: Int,
  lowest: Int,
) -> Bool {
  lowest <= start and every upper, semi in semis {
    if upper > limit and is_ancestor(searched, upper, start) { lowest <= semi }
  }
}

// Whether the nodes from `first` on have their semidominators.
spec fn are_semidominators(graph: LiveGraph, semis: [Node], first: Int) -> Bool {
  semis.size == graph.parents.size
    and semis.size == graph.referrers.size
    and every node, semi in semis {
      if node >= first {
        skips_no_holder(graph, node, node - 1, semi) and every referrer in graph.referrers[node] {
          is_lower_bound(graph.parents, semis, referrer, node, semi)
        }
      }
    }
}

// Whether a shortcut from `node` skips only nodes beyond `limit`, and sums them up rightly.
spec fn is_shortcut(
  graph: LiveGraph,
  semis: [Node],
  node: Int,
  shortcut: Shortcut,
  limit: Int,
) -> Bool {
  is_ancestor(graph.parents, shortcut.to, node)
    and skips_no_holder(graph, node, limit, shortcut.lowest)
    and (every upper in 0..=limit {
      if node_holds(graph, upper, node) { node_holds(graph, upper, shortcut.to) }
    })
    and every upper, semi in semis {
      if upper > shortcut.to and is_ancestor(graph.parents, upper, node) {
        upper > limit and shortcut.lowest <= semi
      }
    }
}

spec fn are_shortcuts(graph: LiveGraph, semis: [Node], shortcuts: [Shortcut], limit: Int) -> Bool {
  shortcuts.size == semis.size and every node, shortcut in shortcuts {
    if node > limit {
      shortcut.to < node and is_shortcut(graph, semis, node, shortcut, limit)
    }
  }
}

// Whether a node's ancestors in `parents` are itself, and those of its parent in the search that
// don't come after its semidominator.
spec fn follows_semidominators(searched: [Node], semis: [Node], parents: [Node]) -> Bool {
  parents.size <= searched.size and parents.size <= semis.size and every node in 1..parents.size {
    every upper in 0..node {
      is_ancestor(parents, upper, node)
        == (upper <= semis[node] and is_ancestor(parents, upper, searched[node]))
    }
  }
}

// ## Finding the semidominators

// A route to a referrer goes on to the node, so it has to cross the node's other holders.
proof fn holders_hold_referrers(graph: LiveGraph, node: Int) {
  require graph.is_complete(), 0 <= node < graph.objects.size
  claim every referrer in graph.referrers[node] {
    every upper in 0..graph.objects.size {
      if upper != node and node_holds(graph, upper, node) { node_holds(graph, upper, referrer) }
    }
  } by {
    holder_holds_referrer(
      graph.heap,
      graph.objects[upper],
      graph.objects[referrer],
      graph.objects[node],
    )
  }
}

proof fn holder_holds_referrer(heap: Snapshot, holder: Int, source: Int, target: Int) {
  require holds(heap, holder, target), holder != target, refers_strongly(heap, source, target)
  claim holds(heap, holder, source)

  prove every route: Route {
    if leads_to(heap, route.objects, source) { route.objects.has(holder) }
  } by {
    longer = Route { objects: route.objects + [target] }
    prove leads_to(heap, longer.objects, target)
  }
}

proof fn holders_come_first(graph: LiveGraph, upper: Int, node: Int) {
  require graph.is_complete(), node_holds(graph, upper, node)
  decreases node
  claim upper <= node

  if node == 0 {
    route = Route { objects: [program] }
    prove leads_to(graph.heap, route.objects, program)
  } else if upper != node {
    holders_hold_referrers(graph, node)
    holders_come_first(graph, upper, graph.parents[node])
  }
}

proof fn shortcuts_join(
  graph: LiveGraph,
  semis: [Node],
  node: Int,
  first: Shortcut,
  second: Shortcut,
  limit: Int,
) {
  require is_shortcut(graph, semis, node, first, limit),
    is_shortcut(graph, semis, first.to, second, limit)
  claim is_shortcut(
    graph,
    semis,
    node,
    Shortcut { to: second.to, lowest: min(first.lowest, second.lowest) },
    limit,
  )

  ancestors_chain(graph.parents, second.to, first.to, node)
}

// ## From semidominators to the tree

proof fn leaf_follows_semidominators(
  searched: [Node],
  semis: [Node],
  parents: [Node],
  parent: Node,
) {
  require follows_semidominators(searched, semis, parents),
    parents.size < searched.size,
    parents.size < semis.size
  require every node in 1..searched.size { searched[node] < node }
  require parent < parents.size, parent <= semis[parents.size]
  require every upper in 0..=semis[parents.size] {
    is_ancestor(parents, upper, searched[parents.size]) == is_ancestor(parents, upper, parent)
  }

  claim follows_semidominators(searched, semis, parents + [parent])

  growth_keeps_ancestors(parents, parent)
}

spec fn is_built_rightly(graph: LiveGraph, semis: [Node], parents: [Node]) -> Bool {
  graph.is_complete()
    and are_semidominators(graph, semis, 1)
    and parents.size == graph.objects.size
    and follows_semidominators(graph.parents, semis, parents)
}

proof fn holder_is_ancestor(
  graph: LiveGraph,
  semis: [Node],
  parents: [Node],
  upper: Int,
  node: Int,
) {
  require is_built_rightly(graph, semis, parents), node_holds(graph, upper, node)
  decreases node
  claim is_ancestor(parents, upper, node)

  holders_come_first(graph, upper, node)
  if upper != node {
    holders_hold_referrers(graph, node)
    holder_is_ancestor(graph, semis, parents, upper, graph.parents[node])
  }
}

// An ancestor in the tree is also an ancestor of each node that the search passed on the way down.
proof fn ancestor_covers_search(
  searched: [Node],
  semis: [Node],
  parents: [Node],
  upper: Int,
  middle: Int,
  node: Int,
) {
  require follows_semidominators(searched, semis, parents),
    0 <= upper <= middle <= node < parents.size
  require every at in 1..searched.size { searched[at] < at }
  require is_ancestor(parents, upper, node), stays_below(searched, middle, node)
  decreases node
  claim is_ancestor(parents, upper, middle)

  if middle < node {
    ancestor_covers_search(searched, semis, parents, upper, middle, searched[node])
  }
}

// An ancestor of `node` is also one of `start`, which is a referrer or above one in the search.
proof fn ancestor_covers_referrer(
  graph: LiveGraph,
  semis: [Node],
  parents: [Node],
  upper: Int,
  node: Int,
  start: Int,
) {
  require is_built_rightly(graph, semis, parents),
    0 <= upper < node < parents.size,
    0 <= start < parents.size
  require is_ancestor(parents, upper, node), stays_below(graph.parents, start, node)
  require is_lower_bound(graph.parents, semis, start, node, upper)
  decreases start
  claim is_ancestor(parents, upper, start)

  if start <= node {
    ancestor_covers_search(graph.parents, semis, parents, upper, start, node)
  } else {
    ancestor_covers_referrer(graph, semis, parents, upper, node, graph.parents[start])
  }
}

proof fn routes_cross_ancestors(
  graph: LiveGraph,
  semis: [Node],
  parents: [Node],
  route: [Int],
  upper: Int,
  node: Int,
) {
  require is_built_rightly(graph, semis, parents), 0 <= upper <= node < parents.size
  require is_ancestor(parents, upper, node), leads_to(graph.heap, route, graph.objects[node])
  decreases route.size
  claim route.has(graph.objects[upper])

  if upper != node {
    shorter = route[..route.size - 1]
    routes_stay_inside(graph, shorter, route[route.size - 2])
    if graph.nodes[route[route.size - 2]] is some(referrer) {
      prove graph.referrers[node].has(referrer)
      ancestor_covers_referrer(graph, semis, parents, upper, node, referrer)
      routes_cross_ancestors(graph, semis, parents, shorter, upper, referrer)
    }
  }
}

proof fn ancestor_is_holder(
  graph: LiveGraph,
  semis: [Node],
  parents: [Node],
  upper: Int,
  node: Int,
) {
  require is_built_rightly(graph, semis, parents),
    0 <= upper < parents.size,
    0 <= node < parents.size
  claim is_ancestor(parents, upper, node) == node_holds(graph, upper, node)

  if node_holds(graph, upper, node) { holder_is_ancestor(graph, semis, parents, upper, node) }
  if is_ancestor(parents, upper, node) {
    prove every route: Route {
      if leads_to(graph.heap, route.objects, graph.objects[node]) {
        route.objects.has(graph.objects[upper])
      }
    } by {
      routes_cross_ancestors(graph, semis, parents, route.objects, upper, node)
    }
  }
}

proof fn semidominators_give_dominators(graph: LiveGraph, semis: [Node], parents: [Node]) {
  require is_built_rightly(graph, semis, parents)
  claim is_dominator_tree(graph, parents)

  prove every node in 0..parents.size {
    every upper in 0..parents.size {
      is_ancestor(parents, upper, node) == node_holds(graph, upper, node)
    }
  } by {
    ancestor_is_holder(graph, semis, parents, upper, node)
  }
}
