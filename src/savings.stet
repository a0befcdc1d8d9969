// What each cut saves: the bytes that would be reachable again if it alone were restored.
//
// Many cuts may lead to the same million objects, and a search for each would be too slow. So one
// search serves a batch of cuts, which have a bit each.
import graph { Graph }
import ./analysis { Analysis }
import ./meaning { Route, is_alive, is_saved_by, leads_to, refers_strongly, saved_size, size_of }
import ./snapshot { Link, ObjectId, Snapshot }

part proofs/savings

const batch_size = 64

// Returns a size for each cut, oldest first.
pub fn of(analysis: Analysis) -> List<Int> {
  spec heap = analysis.heap
  claim result.size == heap.cuts.size
  claim every at, size in result { size == saved_size(heap, heap.cuts[at]) }

  cuts = analysis.heap.cuts
  order = visiting_order(analysis)
  var sizes = List<Int>()
  while sizes.size < cuts.size {
    sizes.append(of_batch(analysis, cuts[sizes.size..].first_items(batch_size), order))
  }

  sizes
}

fn of_batch(analysis: Analysis, batch: [Link], order: [u32]) -> List<Int> {
  spec heap = analysis.heap
  proved require batch.size <= batch_size, every cut in batch { heap.cuts.has(cut) }
  claim result.size == batch.size
  claim every at, size in result { size == saved_size(heap, batch[at]) }

  masks = search(analysis, batch, order)
  shares = shares_of(analysis, masks)
  prove every bit, cut in batch {
    marked_size(heap, masks, bit, masks.size) == saved_size(heap, cut)
  }

  List.filled_by(batch.size, bit => total_with_bit(shares, bit))
}

// Only a cut that leads out of what's reachable can save anything.
fn leads_out(analysis: Analysis, cut: Link) -> Bool {
  analysis.is_reachable(cut.source) and not analysis.is_reachable(cut.target)
}

// Returns the unreachable object that this reference would keep alive, if its source were.
fn revived_by(analysis: Analysis, source: ObjectId, index: Size) -> ObjectId? {
  require source < analysis.heap.objects.size, index < analysis.heap.objects[source].references.size

  target = analysis.heap.objects[source].references[index].target
  if not analysis.heap.is_holding(Link { source, index, target }) { return none }
  if analysis.is_reachable(target) { none } else { target }
}

// For each object, the cuts that are known to save it, and those that it has passed on.
type Search { masks: List<u64>, passed: List<u64> }

// Returns a mask for each object, of the cuts that save it.
fn search(analysis: Analysis, batch: [Link], order: [u32]) -> List<u64> {
  spec heap = analysis.heap
  proved require batch.size <= batch_size, every cut in batch { heap.cuts.has(cut) }
  claim result.size == heap.objects.size
  claim every bit, cut in batch {
    every id, mask in result { has_bit(mask, bit) == is_saved_by(heap, cut, id) }
  }

  count = analysis.heap.objects.size
  var found = Search { masks: List.filled(count, 0), passed: List.filled(count, 0) }
  for bit, cut in batch {
    invariant every id, mask in found.masks { all_save(heap, batch, mask, id) }
    invariant every done in 0..bit { is_started(heap, found.masks, batch[done], done) }

    if not leads_out(analysis, cut) { continue }
    proof cut_saves_its_target(heap, cut)
    found.masks[cut.target] |= u64(1) << bit
  }

  // One round is enough. Checking that keeps the answer from resting on the order, which is only
  // tested.
  while found.passed != found.masks {
    invariant found.is_under_way(heap, batch)

    for id in order {
      prove every target in 0..count {
        if refers_strongly(heap, id, target) and not is_alive(heap, target) {
          all_save(heap, batch, found.masks[id], target)
        }
      }

      if found.passed[id] != found.masks[id] { found.pass_on(analysis, id) }
    }
  }

  prove every bit, cut in batch {
    every id, mask in found.masks { has_bit(mask, bit) == is_saved_by(heap, cut, id) }
  } by {
    all_that_is_saved_is_marked(heap, found.masks, cut, bit)
  }

  found.masks
}

fn Search.pass_on(edit self, analysis: Analysis, source: ObjectId) {
  spec heap = analysis.heap
  require @masks.size == analysis.heap.objects.size,
    @passed.size == @masks.size,
    source < @masks.size
  claim @passed == (old @passed).with_item_at(source, (old @masks)[source])
  claim @masks.size == heap.objects.size and every id, after in @masks {
    every bit in 0..batch_size {
      has_bit(after, bit)
        == (has_bit((old @masks)[id], bit)
          or (has_bit((old @masks)[source], bit)
            and refers_strongly(heap, source, id)
            and not is_alive(heap, id)))
    }
  }

  mask = @masks[source]
  for index in 0..analysis.heap.objects[source].references.size {
    invariant @masks.size == heap.objects.size and every id, after in @masks {
      every bit in 0..batch_size {
        has_bit(after, bit)
          == (has_bit((old @masks)[id], bit)
            or (has_bit(mask, bit) and revives(heap, source, index, id)))
      }
    }

    target = revived_by(analysis, source, index) else continue
    @masks[target] |= mask
  }

  @passed[source] = mask
}

// Lists the objects that some cut saves, so that one round takes each bit as far as it goes. A
// strongly connected component comes after those that refer to it, and is listed twice: on the way
// in to one leader, and on the way out again.
fn visiting_order(analysis: Analysis) -> List<u32> {
  objects = analysis.heap.objects
  starts: List<Int> =
    analysis.heap.cuts.filter(cut => leads_out(analysis, cut)).map(cut => cut.target)
  garbage = Graph.filled_by(objects.size, (edit edges, source) => {
    if analysis.is_reachable(source) { return }
    for index in 0..objects[source].references.size {
      if revived_by(analysis, source, index) is some(target) { edges.add(target) }
    }
  })

  // allow(slow-guard): it checks each start once, before a whole search.
  is_saved = garbage.reached(starts)
  components = garbage.strongly_connected_components()
  labels = components.labels
  outward = components.order.filter(id => is_saved[id]).reversed()
  var leaders = outward.map(id => Int(id)), is_listed = List.filled(objects.size, false)
  leaders.dedup_by(id => labels[id])

  // allow(slow-guard): it checks each leader once, before a whole search.
  inward = garbage.reversed()
    .mark_reached(edit is_listed, leaders, (from, to) => labels[from] == labels[to])

  var order = inward.reversed() + outward
  order.sort_by_int(id => -Int(labels[id]))
  order
}

// Some bytes, and the cuts that save them.
data Share { mask: u64, size: Int }

// Joins neighbors that have the same mask, which usually leaves few shares to add up for each cut.
fn shares_of(analysis: Analysis, masks: [u64]) -> List<Share> {
  spec heap = analysis.heap
  claim every bit in 0..batch_size {
    shared_size(result, bit) == marked_size(heap, masks, bit, masks.size)
  }

  var shares = List<Share>(), last = Share { mask: 0, size: 0 }
  for id, mask in masks {
    invariant every bit in 0..batch_size {
      shared_size(shares, bit) + (if has_bit(last.mask, bit) { last.size } else { 0 })
        == marked_size(heap, masks, bit, id)
    }

    if mask == 0 { continue }
    if mask != last.mask { shares.push(replace(edit last, Share { mask, size: 0 })) }
    last.size += analysis.heap.objects[id].size
  }

  shares + [last]
}

fn total_with_bit(shares: [Share], bit: Size) -> Int {
  require bit < batch_size
  claim result == shared_size(shares, bit)

  shares.sum(share => if ((share.mask >> bit) & 1) == 1 { share.size } else { 0 })
}
