// Turns what's known of the tree's nodes into facts about the snapshot's objects.
part of analysis

proof fn holders_are_alive(graph: LiveGraph, holder: Int, id: Int) {
  require graph.is_complete(), 0 <= holder < graph.nodes.size
  claim if is_alive(graph.heap, id) and holds(graph.heap, holder, id) {
    graph.nodes[holder] is not none
  }

  prove every route: Route {
    if leads_to(graph.heap, route.objects, id) and route.objects.has(holder) {
      graph.nodes[holder] is not none
    }
  } by {
    if route.objects.find_where(other => other == holder) is some(at) {
      routes_stay_inside(graph, route.objects[..at + 1], holder)
    }
  }
}

proof fn garbage_retains_nothing(graph: LiveGraph, holder: Int) {
  require graph.is_complete(), 0 <= holder < graph.nodes.size, graph.nodes[holder] is none
  claim retained_size(graph.heap, holder) == 0 and retained_count(graph.heap, holder) == 0

  prove every id in 0..graph.nodes.size {
    not (is_alive(graph.heap, id) and holds(graph.heap, holder, id))
  } by {
    holders_are_alive(graph, holder, id)
  }
}

spec fn is_among_first(graph: LiveGraph, count: Int, id: Int) -> Bool {
  graph.nodes.get(id) is some(found) and found is some(node) and node < count
}

// Each live object has one node, so a sum over nodes is a sum over those objects.
proof fn sum_over_nodes(graph: LiveGraph, by_node: [Int], by_object: [Int], count: Int) {
  require graph.is_complete(),
    by_node.size == graph.objects.size,
    by_object.size == graph.nodes.size
  require 0 <= count <= by_node.size,
    every node, id in graph.objects { by_node[node] == by_object[id] }
  decreases count
  claim by_node[..count].sum()
    == range_list(0, by_object.size)
      .sum(id => if is_among_first(graph, count, id) { by_object[id] } else { 0 })

  if count > 0 {
    sum_over_nodes(graph, by_node, by_object, count - 1)
    sum_differs_at(
      range_list(0, by_object.size),
      graph.objects[count - 1],
      id => if is_among_first(graph, count, id) { by_object[id] } else { 0 },
      id => if is_among_first(graph, count - 1, id) { by_object[id] } else { 0 },
    )
  }
}

proof fn subtree_is_retained(graph: LiveGraph, parents: [Size], sizes: [Int], upper: Int) {
  require graph.is_complete(), is_dominator_tree(graph, parents), 0 <= upper < parents.size
  require sizes.size == parents.size,
    every node, id in graph.objects { sizes[node] == size_of(graph.heap, id) }
  claim weight_under(parents, sizes, upper, sizes.size)
    == retained_size(graph.heap, graph.objects[upper])

  heap = graph.heap
  holder = graph.objects[upper]
  prove every id in 0..graph.nodes.size {
    is_among_first(graph, sizes.size, id) == is_alive(heap, id)
  } by {
    numbers_what_is_alive(graph, id)
  }

  by_node = range_list(0, sizes.size)
    .map(node => if is_ancestor(parents, upper, node) { sizes[node] } else { 0 })
  by_object = range_list(0, graph.nodes.size)
    .map(id => if holds(heap, holder, id) { size_of(heap, id) } else { 0 })
  sum_over_nodes(graph, by_node, by_object, sizes.size)
}

proof fn subtree_is_counted(graph: LiveGraph, parents: [Size], ones: [Int], upper: Int) {
  require graph.is_complete(), is_dominator_tree(graph, parents), 0 <= upper < parents.size
  require ones.size == parents.size,
    every node, id in graph.objects {
      ones[node] == if id == program { 0 } else { 1 }
    }

  claim weight_under(parents, ones, upper, ones.size)
    == retained_count(graph.heap, graph.objects[upper])

  heap = graph.heap
  holder = graph.objects[upper]
  prove every id in 0..graph.nodes.size {
    is_among_first(graph, ones.size, id) == is_alive(heap, id)
  } by {
    numbers_what_is_alive(graph, id)
  }

  by_node = range_list(0, ones.size)
    .map(node => if is_ancestor(parents, upper, node) { ones[node] } else { 0 })
  by_object = range_list(0, graph.nodes.size)
    .map(id => if id != program and holds(heap, holder, id) { 1 } else { 0 })
  sum_over_nodes(graph, by_node, by_object, ones.size)
}

proof fn nested_is_inside_own_type(graph: LiveGraph, parents: [Size], types: [Size], node: Int) {
  require graph.is_complete(), is_dominator_tree(graph, parents), 0 <= node < parents.size
  require types.size == parents.size,
    every at, id in graph.objects { types[at] == graph.heap.objects[id].type_id }
  claim is_covered(parents, types, types[node], node, node)
    == is_inside_own_type(graph.heap, graph.objects[node])

  id = graph.objects[node]
  numbers_what_is_alive(graph, id)
  prove every holder in 0..graph.nodes.size {
    if holder != id and holds(graph.heap, holder, id) {
      graph.nodes[holder] is some(upper)
        and upper < node
        and is_ancestor(parents, upper, node)
        and types[upper] == graph.heap.objects[holder].type_id
    }
  } by {
    holders_are_alive(graph, holder, id)
  }
}

proof fn covered_is_held_by_type(
  graph: LiveGraph,
  parents: [Size],
  types: [Size],
  type_id: Int,
  node: Int,
) {
  require graph.is_complete(), is_dominator_tree(graph, parents), 0 <= node < parents.size
  require types.size == parents.size,
    every at, id in graph.objects { types[at] == graph.heap.objects[id].type_id }
  claim is_covered(parents, types, type_id, node, types.size)
    == is_held_by_type(graph.heap, type_id, graph.objects[node])

  id = graph.objects[node]
  numbers_what_is_alive(graph, id)
  prove every holder in 0..graph.nodes.size {
    if holds(graph.heap, holder, id) {
      graph.nodes[holder] is some(upper)
        and is_ancestor(parents, upper, node)
        and types[upper] == graph.heap.objects[holder].type_id
    }
  } by {
    holders_are_alive(graph, holder, id)
  }
}

proof fn covered_is_type_total(
  graph: LiveGraph,
  parents: [Size],
  types: [Size],
  sizes: [Int],
  type_id: Int,
) {
  require graph.is_complete(), is_dominator_tree(graph, parents)
  require sizes.size == parents.size,
    every node, id in graph.objects { sizes[node] == size_of(graph.heap, id) }
  require types.size == parents.size,
    every node, id in graph.objects { types[node] == graph.heap.objects[id].type_id }
  claim weight_covered(parents, types, sizes, type_id, types.size)
    == type_total(graph.heap, type_id)

  heap = graph.heap
  prove every id in 0..graph.nodes.size {
    is_among_first(graph, sizes.size, id) == is_alive(heap, id)
  } by {
    numbers_what_is_alive(graph, id)
  }

  prove every node in 0..types.size {
    is_covered(parents, types, type_id, node, types.size)
      == is_held_by_type(heap, type_id, graph.objects[node])
  } by {
    covered_is_held_by_type(graph, parents, types, type_id, node)
  }

  by_node = range_list(0, sizes.size)
    .map(node => if is_covered(parents, types, type_id, node, types.size) {
      sizes[node]
    } else {
      0
    })

  by_object = range_list(0, graph.nodes.size)
    .map(id => if is_held_by_type(heap, type_id, id) { size_of(heap, id) } else { 0 })
  sum_over_nodes(graph, by_node, by_object, sizes.size)
}

proof fn family_holds_from_above(graph: LiveGraph, parents: [Size], family: [TypeId], node: Int) {
  require graph.is_complete(), is_dominator_tree(graph, parents), 0 <= node < parents.size
  require node == 0 or parents[node] < node

  spec id = graph.objects[node]
  claim is_held_by_family(graph.heap, family, id)
    == (family.has(graph.heap.objects[id].type_id)
      or (node > 0 and is_held_by_family(graph.heap, family, graph.objects[parents[node]])))

  above = graph.objects[if node > 0 { parents[node] } else { 0 }]
  numbers_what_is_alive(graph, id)
  numbers_what_is_alive(graph, above)
  prove every holder in 0..graph.nodes.size {
    holds(graph.heap, holder, id)
      == (holder == id or (node > 0 and holds(graph.heap, holder, above)))
  } by {
    holders_are_alive(graph, holder, id)
    holders_are_alive(graph, holder, above)
  }
}

// The bytes that the family holds among the first `count` nodes.
spec fn family_weight(graph: LiveGraph, family: [TypeId], count: Int) -> Int {
  range_list(0, count)
    .sum(
      node => if graph.objects.get(node) is some(id) and is_held_by_family(graph.heap, family, id) {
        size_of(graph.heap, id)
      } else {
        0
      }
    )
}

proof fn weight_is_family_total(graph: LiveGraph, family: [TypeId]) {
  require graph.is_complete()
  claim family_weight(graph, family, graph.objects.size) == family_total(graph.heap, family)

  heap = graph.heap
  count = graph.objects.size
  prove every id in 0..graph.nodes.size {
    is_among_first(graph, count, id) == is_alive(heap, id)
  } by {
    numbers_what_is_alive(graph, id)
  }

  by_object = range_list(0, graph.nodes.size)
    .map(id => if is_held_by_family(heap, family, id) { size_of(heap, id) } else { 0 })
  by_node = range_list(0, count).map(node => by_object[graph.objects[node]])
  sum_over_nodes(graph, by_node, by_object, count)
}
