// The shortest chain of strong references from a root to each object.
import ./meaning { Route, is_alive, is_chain, is_strong_link, leads_to, refers_strongly }
import ./snapshot { Link, ObjectId, Snapshot, program }

// How a breadth-first search came to each object. The program has no link, and a distance of 0.
pub type Chains { distances: List<Size?>, links: List<Link?> }

// Whether each object that was reached has a link from one that's a step nearer.
spec fn Chains.links_lead_back(self, heap: Snapshot) -> Bool {
  @distances.size == heap.objects.size
    and @links.size == heap.objects.size
    and @distances[program] == 0
    and every id in 1..@distances.size {
      if @distances[id] is some(distance) {
        @links[id] is some(link)
          and link.target == id
          and is_strong_link(heap, link)
          and @distances[link.source] is some(nearer)
          and nearer + 1 == distance
      }
    }
}

spec fn Chains.is_within(self, id: Int, limit: Int) -> Bool {
  @distances.get(id) is some(found) and found is some(distance) and distance <= limit
}

// Whether all that `source` refers to was reached, at most a step further away.
spec fn Chains.has_followed(self, heap: Snapshot, source: Int) -> Bool {
  if 0 <= source < heap.objects.size
      and source < @distances.size
      and @distances[source] is some(distance) {
    every index, reference in heap.objects[source].references {
      reference.is_weak
        or heap.cuts.has(Link { source, index, target: reference.target })
        or @is_within(reference.target, distance + 1)
    }
  }
}

pub spec fn Chains.describes(self, heap: Snapshot) -> Bool {
  @links_lead_back(heap) and every source in 0..heap.objects.size { @has_followed(heap, source) }
}

pub fn Chains.of(heap: Snapshot) -> Chains {
  claim result.describes(heap)

  count = heap.objects.size
  var chains = Chains { distances: List.filled(count, none), links: List.filled(count, none) }
  chains.distances[program] = 0
  var frontier: List<ObjectId> = [program], distance = 0
  while not frontier.is_empty() {
    var next = List<ObjectId>()
    for done, source in frontier {
      invariant every id in frontier { id < count and chains.distances[id] == distance }
      invariant every id in 0..count {
        if chains.distances[id] is some(found) {
          found <= distance + 1
            and (next.has(id) or frontier[done..].has(id) or chains.has_followed(heap, id))
        }
      }

      chains.follow(heap, source, distance + 1, edit next)
    }

    frontier = next
    distance += 1
  }

  chains
}

// Records each object that `source` is the first to reach, and adds it to `found`.
fn Chains.follow(
  edit self,
  heap: Snapshot,
  source: ObjectId,
  distance: Size,
  edit found: List<ObjectId>,
) {
  proved require @links_lead_back(heap), source < heap.objects.size
  proved require @distances[source] is some(nearer) and nearer + 1 == distance
  claim @links_lead_back(heap)
  claim every index, reference in heap.objects[source].references {
    reference.is_weak
      or heap.cuts.has(Link { source, index, target: reference.target })
      or @distances[reference.target] is not none
  }

  claim every id in 0..@distances.size {
    @distances[id] == (old @distances)[id]
      or ((old @distances)[id] is none and @distances[id] == distance and found.has(id))
  }

  claim (old found).is_prefix_of(found)
  claim every at in (old found).size..found.size {
    found[at] < @distances.size and @distances[found[at]] == distance
  }

  for index, reference in heap.objects[source].references {
    target = reference.target
    link = Link { source, index, target }
    if @distances[target] is not none or not heap.is_holding(link) { continue }
    @distances[target] = distance
    @links[target] = link
    found.push(target)
  }
}

pub fn Chains.is_root(self, heap: ProofOnly<Snapshot>, id: ObjectId) -> Bool {
  proved require @describes(heap)
  require id < @distances.size
  claim result == meaning.is_root(heap, id)

  @distances[id] == 1
}

// Returns the links from the program to this object, or none if it's unreachable.
pub fn Chains.shortest(self, heap: ProofOnly<Snapshot>, id: ObjectId) -> List<Link>? {
  proved require @describes(heap)
  require id < @distances.size
  claim (result is not none) == is_alive(heap, id)
  claim if result is some(links) {
    is_chain(heap, links, program, id) and every route: Route {
      if leads_to(heap, route.objects, id) { links.size <= route.objects.size - 1 }
    }
  }

  prove every route: Route {
    if leads_to(heap, route.objects, id) { @is_within(id, route.objects.size - 1) }
  } by {
    no_route_is_shorter(self, heap, route.objects, id)
  }

  if @distances[id] is none { return none }
  var links = List<Link>(), at = id
  while at != program {
    invariant at < @distances.size and is_chain(heap, links.reversed(), at, id)
    invariant @distances[at] is some(left) and @distances[id] == left + links.size

    link = @links[at] else panic("each object that was reached has a link")
    links.push(link)
    at = link.source
  }

  links.reverse()
  proof chain_keeps_alive(heap, links, id)
  links
}

proof fn no_route_is_shorter(chains: Chains, heap: Snapshot, route: [Int], id: Int) {
  require chains.describes(heap), leads_to(heap, route, id)
  claim chains.is_within(id, route.size - 1)

  if route.size > 1 {
    no_route_is_shorter(chains, heap, route[..route.size - 1], route[route.size - 2])
  }
}

proof fn chain_keeps_alive(heap: Snapshot, links: [Link], id: Int) {
  require is_chain(heap, links, program, id)
  claim is_alive(heap, id)

  route = Route { objects: [program] + links.map(link => link.target) }
  prove leads_to(heap, route.objects, id)
}
