// A snapshot, with what holds each object and how much memory each one retains.
import ./chains { Chains }
import ./dominators { is_dominator_tree }
import ./groups { is_covered, weight_covered }
import ./live { LiveGraph, numbers_what_is_alive, routes_stay_inside }
import ./meaning {
  Route, family_total, holds, is_alive, is_chain, is_held_by_family, is_held_by_type,
  is_inside_own_type, is_nearest_holder, leads_to, retained_count, retained_size, size_of,
  type_total,
}
import ./snapshot { Link, ObjectId, Snapshot, TypeId, program }
import ./totals { weight_under }
import ./tree { Tree, is_ancestor }

part proofs/analysis

pub type Analysis {
  pub readonly heap: Snapshot,
  chains: Chains,
  graph: LiveGraph,
  dominator_tree: Tree,
  // These three are indexed by node.
  retained_sizes: List<Int>,
  retained_counts: List<Int>,
  is_nested: List<Bool>,
  type_totals: List<Int>,
}
  claim @chains.describes(@heap)
  claim identical(@graph.heap, @heap) and @graph.is_complete()
  claim is_dominator_tree(@graph, @dominator_tree.parents)
  claim @retained_sizes.size == @graph.objects.size
  claim every node, id in @graph.objects { @retained_sizes[node] == retained_size(@heap, id) }
  claim @retained_counts.size == @graph.objects.size
  claim every node, id in @graph.objects { @retained_counts[node] == retained_count(@heap, id) }
  claim @is_nested.size == @graph.objects.size
  claim every node, id in @graph.objects { @is_nested[node] == is_inside_own_type(@heap, id) }
  claim @type_totals.size == @heap.type_names.size
  claim every type_id, total in @type_totals { total == type_total(@heap, type_id) }

pub fn Analysis.of(take heap: Snapshot) -> Analysis {
  claim identical(result.heap, old heap)

  graph = LiveGraph.of(heap)
  dominator_tree = dominators.tree_of(graph)
  sizes: List<Int> = graph.objects.map(id => heap.objects[id].size)
  retained_sizes = totals.of_subtrees(dominator_tree, sizes)
  prove every node, id in graph.objects { retained_sizes[node] == retained_size(heap, id) } by {
    subtree_is_retained(graph, dominator_tree.parents, sizes, node)
  }

  types = graph.objects.map(id => heap.objects[id].type_id)
  type_count = heap.type_names.size
  is_nested = groups.find_nested(dominator_tree, types, type_count)
  prove every node, id in graph.objects { is_nested[node] == is_inside_own_type(heap, id) } by {
    nested_is_inside_own_type(graph, dominator_tree.parents, types, node)
  }

  type_totals = groups.add_up(
    types,
    type_count,
    is_nested,
    retained_sizes,
    proof_only(dominator_tree.parents),
    proof_only(sizes),
  )
  prove every type_id, total in type_totals { total == type_total(heap, type_id) } by {
    covered_is_type_total(graph, dominator_tree.parents, types, sizes, type_id)
  }

  ones = graph.objects.map(id => if id == program { 0 } else { 1 })
  retained_counts = totals.of_subtrees(dominator_tree, ones)
  prove every node, id in graph.objects { retained_counts[node] == retained_count(heap, id) } by {
    subtree_is_counted(graph, dominator_tree.parents, ones, node)
  }

  chains = Chains.of(heap)
  Analysis {
    heap,
    chains,
    graph,
    dominator_tree,
    retained_sizes,
    retained_counts,
    is_nested,
    type_totals,
  }
}

pub fn Analysis.is_reachable(self, id: ObjectId) -> Bool {
  require id < @heap.objects.size
  claim result == is_alive(@heap, id)
  claim never panics

  @graph.node_of(id) is not none
}

pub fn Analysis.is_root(self, id: ObjectId) -> Bool {
  require id < @heap.objects.size
  claim result == meaning.is_root(@heap, id)

  @chains.is_root(proof_only(@heap), id)
}

// Returns the bytes that would become unreachable without this object, including its own.
pub fn Analysis.retained(self, id: ObjectId) -> Int {
  require id < @heap.objects.size
  claim result == retained_size(@heap, id)

  // A sort relies on these two, when this is its key.
  claim result >= 0
  claim never panics

  node = @graph.node_of(id) else {
    proof garbage_retains_nothing(@graph, id)
    return 0
  }

  @retained_sizes[node]
}

pub fn Analysis.unreachable_size(self) -> Int {
  claim result == meaning.unreachable_size(@heap)

  @heap.total_size - @retained(program)
}

// Returns how many objects would become unreachable without this one, including itself.
pub fn Analysis.retained_count(self, id: ObjectId) -> Int {
  require id < @heap.objects.size
  claim result == retained_count(@heap, id)

  node = @graph.node_of(id) else {
    proof garbage_retains_nothing(@graph, id)
    return 0
  }

  @retained_counts[node]
}

// Returns the bytes that the objects of this type retain, with none counted twice.
pub fn Analysis.retained_by_type(self, type_id: TypeId) -> Int {
  require type_id < @heap.type_names.size
  claim result == type_total(@heap, type_id)

  // A sort relies on these two, when this is its key.
  claim result >= 0
  claim never panics

  @type_totals[type_id]
}

// Returns the total that these types would have if they were one. That may be less than the sum of
// their totals, since an object of one may hold an object of another.
pub fn Analysis.retained_by_family(self, family: [TypeId]) -> Int {
  claim result == family_total(@heap, family)

  var is_member = List.filled(@heap.type_names.size, false)
  for type_id in family { is_member[type_id] = true }
  prove every type_id, flag in is_member { flag == family.has(type_id) }

  // A node comes after its parent, so one pass finds all that are under an object of the family.
  parents = @dominator_tree.parents
  var is_held = List.filled(parents.size, false), total = 0
  for node, id in @graph.objects {
    invariant is_held.size == parents.size
    invariant every at, flag in is_held {
      flag == (at < node and is_held_by_family(@heap, family, @graph.objects[at]))
    }

    invariant total == family_weight(@graph, family, node)

    proof family_holds_from_above(@graph, parents, family, node)
    object = @heap.objects[id]
    is_held[node] = is_member[object.type_id] or is_held[parents[node]]
    if is_held[node] { total += object.size }
  }

  proof weight_is_family_total(@graph, family)
  total
}

// Whether another object of the same type retains this one, which so adds nothing to their total.
pub fn Analysis.is_inside_own_type(self, id: ObjectId) -> Bool {
  require id < @heap.objects.size
  claim result == is_inside_own_type(@heap, id)

  @graph.node_of(id) is some(node) and @is_nested[node]
}

// Returns the nearest other object that all paths to this one cross. That's `program` if there's no
// real one, and none for what's unreachable and for the program itself.
pub fn Analysis.holder(self, id: ObjectId) -> ObjectId? {
  require id < @heap.objects.size
  claim (result is not none) == (id != program and is_alive(@heap, id))
  claim never panics
  claim if result is some(nearest) {
    nearest != id and holds(@heap, nearest, id) and every other in 0..@heap.objects.size {
      if other != id and holds(@heap, other, id) { holds(@heap, other, nearest) }
    }
  }

  // No other object could be called the nearest.
  claim every other in 0..@heap.objects.size {
    (result == other) == is_nearest_holder(@heap, other, id)
  }

  node = try @graph.node_of(id)
  if node == 0 { return none }
  prove every other in 0..@heap.objects.size {
    if holds(@heap, other, id) { @graph.nodes[other] is not none }
  } by {
    holders_are_alive(@graph, other, id)
  }

  parent = @dominator_tree.parents[node]

  // These two steps make the proof quick.
  prove parent < node and is_ancestor(@dominator_tree.parents, parent, node)
  prove @graph.nodes[@graph.objects[parent]] == parent
  @graph.objects[parent]
}

// Whether this object is alive, and wouldn't be without `holder`.
pub fn Analysis.is_held_by(self, id: ObjectId, holder: ObjectId) -> Bool {
  require id < @heap.objects.size, holder < @heap.objects.size
  claim result == (is_alive(@heap, id) and holds(@heap, holder, id))

  proof holders_are_alive(@graph, holder, id)
  node = @graph.node_of(id) else return false
  upper = @graph.node_of(holder) else return false
  @dominator_tree.is_under(node, upper)
}

// Returns the links from the program to this object, or none if it's unreachable.
pub fn Analysis.shortest_chain(self, id: ObjectId) -> List<Link>? {
  require id < @heap.objects.size
  claim (result is not none) == is_alive(@heap, id)
  claim if result is some(links) {
    is_chain(@heap, links, program, id) and every route: Route {
      if leads_to(@heap, route.objects, id) { links.size <= route.objects.size - 1 }
    }
  }

  @chains.shortest(proof_only(@heap), id)
}
