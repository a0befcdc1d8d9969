// What "alive" and "holds" mean, in the terms of SPEC.md. Only claims use these definitions, and
// they call none of the code that they judge.
import ./snapshot { Link, Snapshot, program }

// Some objects in order, of any length.
pub spec data Route { objects: List<Int> }

pub spec fn refers_strongly(heap: Snapshot, source: Int, target: Int) -> Bool {
  0 <= source < heap.objects.size and any reference in heap.objects[source].references {
    reference.target == target and not reference.is_weak
  }
}

// Whether the route goes from the program to `target`, by strong references alone.
pub spec fn leads_to(heap: Snapshot, route: [Int], target: Int) -> Bool {
  route.size > 0
    and route[0] == program
    and route[route.size - 1] == target
    and every at in 1..route.size { refers_strongly(heap, route[at - 1], route[at]) }
}

pub spec fn is_alive(heap: Snapshot, id: Int) -> Bool {
  any route: Route { leads_to(heap, route.objects, id) }
}

pub spec fn is_strong_link(heap: Snapshot, link: Link) -> Bool {
  heap.objects.get(link.source) is some(source)
    and source.references.get(link.index) is some(reference)
    and reference.target == link.target
    and not reference.is_weak
}

// Whether these are strong references of the snapshot, which join up from `start` to `end`.
pub spec fn is_chain(heap: Snapshot, links: [Link], start: Int, end: Int) -> Bool {
  if links.size == 0 { return start == end }
  links[0].source == start
    and links[links.size - 1].target == end
    and (every link in links { is_strong_link(heap, link) })
    and every at in 1..links.size { links[at - 1].target == links[at].source }
}

// Whether all routes to `id` cross `holder`. So an object holds itself.
pub spec fn holds(heap: Snapshot, holder: Int, id: Int) -> Bool {
  every route: Route {
    if leads_to(heap, route.objects, id) { route.objects.has(holder) }
  }
}

pub spec fn size_of(heap: Snapshot, id: Int) -> Int {
  if heap.objects.get(id) is some(object) { object.size } else { 0 }
}

// The bytes that are reachable, and wouldn't be without `holder`.
pub spec fn retained_size(heap: Snapshot, holder: Int) -> Int {
  range_list(0, heap.objects.size)
    .sum(id => if is_alive(heap, id) and holds(heap, holder, id) { size_of(heap, id) } else { 0 })
}
