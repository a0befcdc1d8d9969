// Why the search in savings.stet gives each cut's bit to exactly the objects that it saves.
part of savings

// Whether each cut in this mask saves the object.
spec fn all_save(heap: Snapshot, batch: [Link], mask: u64, id: Int) -> Bool {
  every bit, cut in batch {
    if has_bit(mask, bit) { is_saved_by(heap, cut, id) }
  }
}

spec fn is_marked(masks: [u64], id: Int, bit: Int) -> Bool {
  masks.get(id) is some(mask) and has_bit(mask, bit)
}

// Whether the bit is on this cut's target, if it leads out of what's reachable.
spec fn is_started(heap: Snapshot, masks: [u64], cut: Link, bit: Int) -> Bool {
  if is_alive(heap, cut.source) and not is_alive(heap, cut.target) {
    is_marked(masks, cut.target, bit)
  }
}

// Whether this bit has gone from each object that has it in `passed` to the unreachable ones that
// it refers to.
spec fn is_passed_on(heap: Snapshot, passed: [u64], masks: [u64], bit: Int) -> Bool {
  every source, mask in passed {
    every target in 0..masks.size {
      if has_bit(mask, bit)
          and refers_strongly(heap, source, target)
          and not is_alive(heap, target) {
        has_bit(masks[target], bit)
      }
    }
  }
}

// Whether `id` is unreachable, and one of the first `count` references of `source` would hold it.
spec fn revives(heap: Snapshot, source: Size, count: Int, id: Int) -> Bool {
  source < heap.objects.size
    and not is_alive(heap, id)
    and any index, reference in heap.objects[source].references {
      index < count
        and reference.target == id
        and not reference.is_weak
        and not heap.cuts.has(Link { source, index, target: reference.target })
    }
}

spec fn Search.is_under_way(self, heap: Snapshot, batch: [Link]) -> Bool {
  @masks.size == heap.objects.size
    and @passed.size == heap.objects.size
    and (every id, mask in @masks { all_save(heap, batch, mask, id) })
    and (every bit, cut in batch { is_started(heap, @masks, cut, bit) })
    and every bit in 0..batch.size { is_passed_on(heap, @passed, @masks, bit) }
}

proof fn restoring_adds_one_reference(heap: Snapshot, cut: Link, source: Int, target: Int) {
  require heap.cuts.has(cut)
  claim refers_strongly(heap.restoring(cut), source, target)
    == (refers_strongly(heap, source, target) or (source == cut.source and target == cut.target))
}

proof fn reference_keeps_alive(heap: Snapshot, source: Int, target: Int) {
  require refers_strongly(heap, source, target)
  claim if is_alive(heap, source) { is_alive(heap, target) }

  prove every route: Route {
    if leads_to(heap, route.objects, source) { is_alive(heap, target) }
  } by {
    longer = Route { objects: route.objects + [target] }
    prove leads_to(heap, longer.objects, target)
  }
}

proof fn cut_saves_its_target(heap: Snapshot, cut: Link) {
  require heap.cuts.has(cut), is_alive(heap, cut.source), not is_alive(heap, cut.target)
  claim is_saved_by(heap, cut, cut.target)

  restoring_adds_one_reference(heap, cut, cut.source, cut.target)
  reference_keeps_alive(heap.restoring(cut), cut.source, cut.target)
}

proof fn route_is_marked(heap: Snapshot, masks: [u64], cut: Link, bit: Int, route: [Int], id: Int) {
  require heap.cuts.has(cut), masks.size == heap.objects.size
  require is_started(heap, masks, cut, bit), is_passed_on(heap, masks, masks, bit)
  require leads_to(heap.restoring(cut), route, id)
  claim is_alive(heap, id) or (is_alive(heap, cut.source) and is_marked(masks, id, bit))

  if route.size > 1 {
    source = route[route.size - 2]
    route_is_marked(heap, masks, cut, bit, route[..route.size - 1], source)
    restoring_adds_one_reference(heap, cut, source, id)
    if refers_strongly(heap, source, id) { reference_keeps_alive(heap, source, id) }
  } else {
    start = Route { objects: route }
    prove leads_to(heap, start.objects, id)
  }
}

proof fn all_that_is_saved_is_marked(heap: Snapshot, masks: [u64], cut: Link, bit: Int) {
  require heap.cuts.has(cut), masks.size == heap.objects.size
  require is_started(heap, masks, cut, bit), is_passed_on(heap, masks, masks, bit)
  claim every id, mask in masks {
    if is_saved_by(heap, cut, id) { has_bit(mask, bit) }
  } by {
    prove every route: Route {
      if leads_to(heap.restoring(cut), route.objects, id) { has_bit(mask, bit) }
    } by {
      route_is_marked(heap, masks, cut, bit, route.objects, id)
    }
  }
}

// The bytes of the first `count` objects that have this bit.
spec fn marked_size(heap: Snapshot, masks: [u64], bit: Int, count: Int) -> Int {
  range_list(0, count).sum(id => if is_marked(masks, id, bit) { size_of(heap, id) } else { 0 })
}

spec fn shared_size(shares: [Share], bit: Int) -> Int {
  shares.sum(share => if has_bit(share.mask, bit) { share.size } else { 0 })
}
