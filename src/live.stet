// The objects that are alive, and the strong references between them. They're numbered in the order
// of a depth-first search from the program, which is what dominators.stet needs.
import ./meaning { Route, holds, is_alive, leads_to, refers_strongly }
import ./snapshot { Link, ObjectId, Snapshot, program }
import ./tree { Node }

pub type LiveGraph {
  pub readonly heap: ProofOnly<Snapshot>,
  // Each node's object, and each object's node.
  pub readonly objects: List<ObjectId>,
  pub readonly nodes: List<Node?>,
  // For each node, the one that the search came from, and all that refer to it strongly.
  pub readonly parents: List<Node>,
  pub readonly referrers: List<List<Node>>,
}

// A strong reference that the search has yet to follow.
data Pending { source: Node, target: ObjectId }

// Whether the search stayed below `first` until it had numbered `last`.
pub spec fn stays_below(parents: [Node], first: Int, last: Int) -> Bool {
  every node, parent in parents {
    if first < node <= last { parent >= first }
  }
}

spec fn LiveGraph.is_numbered(self) -> Bool {
  @objects.size > 0
    and @objects[0] == program
    and @nodes.size == @heap.objects.size
    and @parents.size == @objects.size
    and @referrers.size == @objects.size
    and (every node, id in @objects { id < @nodes.size and @nodes[id] == node })
    and (every id, found in @nodes {
      if found is some(node) { node < @objects.size and @objects[node] == id }
    })
    and (every node in 1..@objects.size {
      @parents[node] < node and @referrers[node].has(@parents[node])
    })
    and every node, sources in @referrers {
      every source in sources {
        source < @objects.size
          and refers_strongly(@heap, @objects[source], @objects[node])
          and stays_below(@parents, source, node)
      }
    }
}

spec fn LiveGraph.has_edge(self, source: Node, target: Int) -> Bool {
  @nodes.get(target) is some(found)
    and found is some(node)
    and @referrers.get(node) is some(sources)
    and sources.has(source)
}

// Whether each strong reference of each node is either recorded or pending.
spec fn LiveGraph.misses_only(self, pending: [Pending]) -> Bool {
  every source, id in @objects {
    every target in 0..@nodes.size {
      if refers_strongly(@heap, id, target) {
        @has_edge(source, target)
          or any next in pending { next.source == source and next.target == target }
      }
    }
  }
}

pub spec fn LiveGraph.is_complete(self) -> Bool { @is_numbered() and @misses_only([]) }

pub fn LiveGraph.of(heap: Snapshot) -> LiveGraph {
  claim identical(result.heap, heap) and result.is_complete()

  var graph = LiveGraph {
    heap: proof_only(heap),
    objects: [program],
    nodes: List.filled(heap.objects.size, none),
    parents: [0],
    referrers: [[]],
  }

  graph.nodes[program] = 0
  var stack = List<Pending>()
  push_references(edit stack, heap, program, 0)
  while not stack.is_empty() {
    invariant identical(graph.heap, heap) and graph.is_numbered()
    invariant graph.misses_only(stack)
    invariant every later in 0..stack.size {
      every at in 0..later { stack[at].source <= stack[later].source }
    }

    invariant every next in stack {
      next.source < graph.objects.size
        and next.target < heap.objects.size
        and refers_strongly(heap, graph.objects[next.source], next.target)
        and stays_below(graph.parents, next.source, graph.parents.size)
    }

    next = stack.pop() else break
    if graph.nodes[next.target] is some(node) {
      graph.referrers[node].push(next.source)
    } else {
      node = graph.objects.size
      graph.nodes[next.target] = node
      graph.objects.push(next.target)
      graph.parents.push(next.source)
      graph.referrers.push([next.source])
      push_references(edit stack, heap, next.target, node)
    }
  }

  graph
}

fn push_references(edit stack: List<Pending>, heap: Snapshot, id: ObjectId, source: Node) {
  require id < heap.objects.size
  claim (old stack).is_prefix_of(stack)
  claim every at in (old stack).size..stack.size {
    stack[at].source == source and refers_strongly(heap, id, stack[at].target)
  }

  claim every target in 0..heap.objects.size {
    if refers_strongly(heap, id, target) {
      any next in stack { next.source == source and next.target == target }
    }
  }

  for index, reference in heap.objects[id].references {
    target = reference.target
    if not heap.is_holding(Link { source: id, index, target }) { continue }
    stack.push(Pending { source, target })
  }
}

// Returns the object's node, or none if it's unreachable.
pub fn LiveGraph.node_of(self, id: ObjectId) -> Node? {
  proved require @is_complete()
  require id < @nodes.size
  claim (result is not none) == is_alive(@heap, id)

  proof numbers_what_is_alive(self, id)
  @nodes[id]
}

pub proof fn numbers_what_is_alive(graph: LiveGraph, id: Int) {
  require graph.is_complete(), 0 <= id < graph.nodes.size
  claim (graph.nodes[id] is not none) == is_alive(graph.heap, id)

  if graph.nodes[id] is some(node) { search_route_leads(graph, node) }
}

pub proof fn routes_stay_inside(graph: LiveGraph, route: [Int], id: Int) {
  require graph.is_complete(), leads_to(graph.heap, route, id)
  claim 0 <= id < graph.nodes.size and graph.nodes[id] is not none

  if route.size > 1 {
    routes_stay_inside(graph, route[..route.size - 1], route[route.size - 2])
  }
}

// The objects that the search went through to reach a node.
spec fn LiveGraph.search_route(self, node: Int) -> [Int] {
  decreases max(node, 0)

  if not (0 < node < @objects.size and node < @parents.size and @parents[node] < node) {
    return [program]
  }

  @search_route(@parents[node]) + [@objects[node]]
}

proof fn search_route_leads(graph: LiveGraph, node: Int) {
  require graph.is_complete(), 0 <= node < graph.objects.size
  decreases node
  claim leads_to(graph.heap, graph.search_route(node), graph.objects[node])

  if node > 0 { search_route_leads(graph, graph.parents[node]) }
}
