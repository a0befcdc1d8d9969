// What "alive" and "holds" mean, in the terms of SPEC.md. Only claims use these definitions, and
// they call none of the code that they judge.
import ./snapshot { Link, ObjectId, Reference, Snapshot, TypeId, program }

// Some objects in order, of any length.
pub spec data Route { objects: List<Int> }

// Here and below, a reference that's cut doesn't count as strong.
pub spec fn refers_strongly(heap: Snapshot, source: Int, target: Int) -> Bool {
  0 <= source < heap.objects.size and any index, reference in heap.objects[source].references {
    reference.target == target
      and not reference.is_weak
      and not heap.cuts.has(Link { source, index, target: reference.target })
  }
}

// Whether the route goes from the program to `target`, by strong references alone.
pub spec fn leads_to(heap: Snapshot, route: [Int], target: Int) -> Bool {
  route.size > 0
    and route[0] == program
    and route[route.size - 1] == target
    and every at in 1..route.size { refers_strongly(heap, route[at - 1], route[at]) }
}

pub spec fn is_alive(heap: Snapshot, id: Int) -> Bool {
  any route: Route { leads_to(heap, route.objects, id) }
}

pub spec fn is_root(heap: Snapshot, id: Int) -> Bool {
  id != program and refers_strongly(heap, program, id)
}

pub spec fn is_link(heap: Snapshot, link: Link) -> Bool {
  heap.objects.get(link.source) is some(source)
    and source.references.get(link.index) is some(reference)
    and reference.target == link.target
}

pub spec fn is_strong_link(heap: Snapshot, link: Link) -> Bool {
  heap.objects.get(link.source) is some(source)
    and source.references.get(link.index) is some(reference)
    and reference.target == link.target
    and not reference.is_weak
    and not heap.cuts.has(link)
}

pub spec fn keeps_alive(heap: Snapshot, link: Link) -> Bool {
  is_strong_link(heap, link) and is_alive(heap, link.source)
}

// Whether these are strong references of the snapshot, which join up from `start` to `end`.
pub spec fn is_chain(heap: Snapshot, links: [Link], start: Int, end: Int) -> Bool {
  if links.size == 0 { return start == end }
  links[0].source == start
    and links[links.size - 1].target == end
    and (every link in links { is_strong_link(heap, link) })
    and every at in 1..links.size { links[at - 1].target == links[at].source }
}

// Whether all routes to `id` cross `holder`. So an object holds itself.
pub spec fn holds(heap: Snapshot, holder: Int, id: Int) -> Bool {
  every route: Route {
    if leads_to(heap, route.objects, id) { route.objects.has(holder) }
  }
}

// Whether `holder` is another object that holds this live one, and all other such objects hold it.
pub spec fn is_nearest_holder(heap: Snapshot, holder: Int, id: Int) -> Bool {
  id != program
    and is_alive(heap, id)
    and holder != id
    and holds(heap, holder, id)
    and every other in 0..heap.objects.size {
      if other != id and holds(heap, other, id) { holds(heap, other, holder) }
    }
}

pub spec fn size_of(heap: Snapshot, id: Int) -> Int {
  if heap.objects.get(id) is some(object) { object.size } else { 0 }
}

// The bytes that are reachable, and wouldn't be without `holder`.
pub spec fn retained_size(heap: Snapshot, holder: Int) -> Int {
  range_list(0, heap.objects.size)
    .sum(id => if is_alive(heap, id) and holds(heap, holder, id) { size_of(heap, id) } else { 0 })
}

// How many objects are reachable, and wouldn't be without `holder`. The program isn't one.
pub spec fn retained_count(heap: Snapshot, holder: Int) -> Int {
  range_list(0, heap.objects.size)
    .count(id => id != program and is_alive(heap, id) and holds(heap, holder, id))
}

// Whether this object is alive, and another of its type holds it.
pub spec fn is_inside_own_type(heap: Snapshot, id: Int) -> Bool {
  heap.objects.get(id) is some(inner) and is_alive(heap, id) and any holder, outer in heap.objects {
    holder != id and outer.type_id == inner.type_id and holds(heap, holder, id)
  }
}

pub spec fn is_held_by_type(heap: Snapshot, type_id: Int, id: Int) -> Bool {
  any holder, object in heap.objects { object.type_id == type_id and holds(heap, holder, id) }
}

// The bytes that at least one object of this type retains. Each object is counted once at most.
pub spec fn type_total(heap: Snapshot, type_id: Int) -> Int {
  range_list(0, heap.objects.size)
    .sum(id => if is_alive(heap, id) and is_held_by_type(heap, type_id, id) {
      size_of(heap, id)
    } else {
      0
    })
}

// A family is some types that are taken as one.
pub spec fn is_held_by_family(heap: Snapshot, family: [TypeId], id: Int) -> Bool {
  any holder, object in heap.objects { family.has(object.type_id) and holds(heap, holder, id) }
}

pub spec fn family_total(heap: Snapshot, family: [TypeId]) -> Int {
  range_list(0, heap.objects.size)
    .sum(id => if is_alive(heap, id) and is_held_by_family(heap, family, id) {
      size_of(heap, id)
    } else {
      0
    })
}

pub spec fn is_live_instance(heap: Snapshot, type_id: Int, id: Int) -> Bool {
  id != program and heap.objects.get(id)?.type_id == type_id and is_alive(heap, id)
}

// How many live objects have this type, among those before `end`.
pub spec fn instance_count(heap: Snapshot, type_id: Int, end: Int) -> Int {
  range_list(0, end).count(id => is_live_instance(heap, type_id, id))
}

// The own sizes of those objects.
pub spec fn instance_size(heap: Snapshot, type_id: Int, end: Int) -> Int {
  range_list(0, end)
    .sum(id => if is_live_instance(heap, type_id, id) { size_of(heap, id) } else { 0 })
}

pub spec fn reachable_size(heap: Snapshot) -> Int {
  range_list(0, heap.objects.size).sum(id => if is_alive(heap, id) { size_of(heap, id) } else { 0 })
}

pub spec fn unreachable_size(heap: Snapshot) -> Int {
  range_list(0, heap.objects.size).sum(id => if is_alive(heap, id) { 0 } else { size_of(heap, id) })
}

// ## What cuts free

// Whether `loaded` is what a file without the cut lines gives: the same objects, no cuts, and just
// the references that aren't cut in `heap`.
pub spec fn lacks_what_is_cut(heap: Snapshot, loaded: Snapshot) -> Bool {
  loaded.cuts.is_empty()
    and loaded.objects.size == heap.objects.size
    and every source, object in heap.objects {
      spec same = loaded.objects[source]
      same.size == object.size and same.type_id == object.type_id and every reference: Reference {
        same.references.has(reference) == any index, kept in object.references {
          kept == reference and not heap.cuts.has(Link { source, index, target: kept.target })
        }
      }
    }
}

// `heap` is `file` with some cuts.
pub spec fn is_freed(file: Snapshot, heap: Snapshot, id: Int) -> Bool {
  is_alive(file, id) and not is_alive(heap, id)
}

pub spec fn freed_size(file: Snapshot, heap: Snapshot) -> Int {
  range_list(0, file.objects.size)
    .sum(id => if is_freed(file, heap, id) { size_of(file, id) } else { 0 })
}

pub spec fn freed_count(file: Snapshot, heap: Snapshot) -> Int {
  range_list(0, file.objects.size).count(id => is_freed(file, heap, id))
}

// Whether this object would be reachable again if that cut alone were restored.
pub spec fn is_saved_by(heap: Snapshot, cut: Link, id: Int) -> Bool {
  is_freed(heap.restoring(cut), heap, id)
}

pub spec fn saved_size(heap: Snapshot, cut: Link) -> Int {
  range_list(0, heap.objects.size)
    .sum(id => if is_saved_by(heap, cut, id) { size_of(heap, id) } else { 0 })
}

// ## The order of the lists

// The one that retains more comes first, then the larger, and then the one that's declared first.
pub spec fn ranks_before(heap: Snapshot, first: Int, second: Int) -> Bool {
  if retained_size(heap, first) != retained_size(heap, second) {
    retained_size(heap, first) > retained_size(heap, second)
  } else if size_of(heap, first) != size_of(heap, second) {
    size_of(heap, first) > size_of(heap, second)
  } else {
    first < second
  }
}

// Whether these are the snapshot's objects, in order. None ranks before itself, so none is
// repeated.
pub spec fn is_ranked(heap: Snapshot, ids: [ObjectId]) -> Bool {
  (every id in ids { program < id < heap.objects.size }) and every later in 0..ids.size {
    every at in 0..later { ranks_before(heap, ids[at], ids[later]) }
  }
}

// The type with the larger total comes first, and then the one that's declared first.
pub spec fn type_ranks_before(heap: Snapshot, first: Int, second: Int) -> Bool {
  type_total(heap, first) > type_total(heap, second)
    or (type_total(heap, first) == type_total(heap, second) and first < second)
}

// One that keeps its target alive comes first, and otherwise they go by their sources' order.
pub spec fn link_ranks_before(heap: Snapshot, first: Link, second: Link) -> Bool {
  if keeps_alive(heap, first) != keeps_alive(heap, second) {
    keeps_alive(heap, first)
  } else {
    first.source < second.source or (first.source == second.source and first.index < second.index)
  }
}

// Whether these are all the references to `target`, once each and in order.
pub spec fn are_links_to(heap: Snapshot, links: [Link], target: Int) -> Bool {
  (every link: Link {
    links.has(link) == (is_link(heap, link) and link.target == target)
  })
    and every later in 0..links.size {
      every at in 0..later { link_ranks_before(heap, links[at], links[later]) }
    }
}

// Whether these are all the references of `source`, once each and in order.
pub spec fn are_links_from(heap: Snapshot, links: [Link], source: Int) -> Bool {
  heap.objects.get(source) is some(object)
    and links.size == object.references.size
    and every at, link in links {
      is_link(heap, link) and link.source == source and link.index == at
    }
}

// ## The harm that these definitions must rule out

pub proof fn no_total_exceeds_what_is_reachable(heap: Snapshot, holder: Int, type_id: Int) {
  claim 0 <= retained_size(heap, holder) <= reachable_size(heap)
  claim 0 <= type_total(heap, type_id) <= reachable_size(heap)
}

pub proof fn every_byte_is_reachable_or_unreachable(heap: Snapshot) {
  claim retained_size(heap, program) == reachable_size(heap)
  claim reachable_size(heap) + unreachable_size(heap) == heap.total_size
}

pub proof fn a_type_retains_as_much_as_any_of_its_objects(heap: Snapshot, id: Int) {
  require 0 <= id < heap.objects.size
  claim retained_size(heap, id) <= type_total(heap, heap.objects[id].type_id)
}

pub proof fn a_family_retains_as_much_as_any_of_its_types(
  heap: Snapshot,
  family: [TypeId],
  member: TypeId,
) {
  require family.has(member)
  claim type_total(heap, member) <= family_total(heap, family) <= reachable_size(heap)
  claim if family == [member] { family_total(heap, family) == type_total(heap, member) }
}

pub proof fn weak_references_alone_keep_nothing_alive(heap: Snapshot, id: Int) {
  require id != program
  require every object in heap.objects {
    every reference in object.references {
      if reference.target == id { reference.is_weak }
    }
  }

  claim not is_alive(heap, id)
}

pub proof fn cuts_only_free(file: Snapshot, heap: Snapshot) {
  require file.cuts.is_empty(), heap.objects == file.objects
  claim retained_size(heap, program) == retained_size(file, program) - freed_size(file, heap)
  claim retained_count(heap, program) == retained_count(file, program) - freed_count(file, heap)

  prove every id in 0..file.objects.size {
    if is_alive(heap, id) { is_alive(file, id) }
  }

  start = Route { objects: [program] }
  prove leads_to(heap, start.objects, program)
  every_byte_is_reachable_or_unreachable(file)
  every_byte_is_reachable_or_unreachable(heap)
}

pub proof fn a_cut_is_as_good_as_a_missing_line(
  heap: Snapshot,
  loaded: Snapshot,
  id: Int,
  other: Int,
  type_id: Int,
) {
  require lacks_what_is_cut(heap, loaded)
  claim every route: Route {
    leads_to(heap, route.objects, id) == leads_to(loaded, route.objects, id)
  }

  claim retained_size(heap, id) == retained_size(loaded, id)
  claim retained_count(heap, id) == retained_count(loaded, id)
  claim is_nearest_holder(heap, other, id) == is_nearest_holder(loaded, other, id)
  claim type_total(heap, type_id) == type_total(loaded, type_id)

  count = heap.objects.size
  same_routes(heap, loaded, other)
  prove every end in 0..count {
    every route: Route {
      leads_to(heap, route.objects, end) == leads_to(loaded, route.objects, end)
    }
  } by {
    same_routes(heap, loaded, end)
  }

  prove every end in 0..count {
    is_alive(heap, end) == is_alive(loaded, end)
      and holds(heap, id, end) == holds(loaded, id, end)
      and size_of(heap, end) == size_of(loaded, end)
  }

  prove every end in 0..count {
    is_held_by_type(heap, type_id, end) == is_held_by_type(loaded, type_id, end)
  }
}

proof fn same_routes(heap: Snapshot, loaded: Snapshot, id: Int) {
  require lacks_what_is_cut(heap, loaded)
  claim every route: Route {
    leads_to(heap, route.objects, id) == leads_to(loaded, route.objects, id)
  }

  prove every source in 0..heap.objects.size {
    every target in 0..heap.objects.size {
      refers_strongly(heap, source, target) == refers_strongly(loaded, source, target)
    }
  }
}
