// What each cut saves: the bytes that would be reachable again if it alone were restored.
//
// Many cuts may lead to the same million objects, and a search for each would be too slow. So one
// search serves a batch of cuts, which have a bit each.
import graph { Graph }
import ./analysis { Analysis }
import ./meaning { is_alive, is_saved_by, refers_strongly, saved_size }
import ./snapshot { Link, ObjectId }

const batch_size = 64

// Returns a size for each cut, oldest first.
pub fn of(analysis: Analysis) -> List<Int> {
  spec heap = analysis.heap
  claim result.size == heap.cuts.size
  claim every at, size in result { size == saved_size(heap, heap.cuts[at]) }

  cuts = analysis.heap.cuts
  order = visiting_order(analysis)
  var sizes = List<Int>()
  while sizes.size < cuts.size {
    batch = cuts[sizes.size..].first_items(batch_size)
    shares = shares_of(analysis, search(analysis, batch, order))
    for bit in 0..batch.size {
      sizes.push(shares.sum(share => if ((share.mask >> bit) & 1) == 1 { share.size } else { 0 }))
    }
  }

  sizes
}

// Only a cut that leads out of what's reachable can save anything.
fn leads_out(analysis: Analysis, cut: Link) -> Bool {
  analysis.is_reachable(cut.source) and not analysis.is_reachable(cut.target)
}

// Returns the unreachable object that this reference would keep alive, if its source were.
fn revived_by(analysis: Analysis, source: ObjectId, index: Size) -> ObjectId? {
  reference = analysis.heap.objects[source].references[index]
  target = reference.target
  if reference.is_weak or analysis.is_reachable(target) { return none }
  if analysis.heap.is_cut(Link { source, index, target }) { none } else { target }
}

// For each object, the cuts that are known to save it, and those that it has passed on.
type Search { masks: List<u64>, passed: List<u64> }

// Returns a mask for each object, of the cuts that save it.
fn search(analysis: Analysis, batch: [Link], order: [u32]) -> List<u64> {
  count = analysis.heap.objects.size
  var found = Search { masks: List.filled(count, 0), passed: List.filled(count, 0) }
  for bit, cut in batch {
    if leads_out(analysis, cut) { found.masks[cut.target] |= u64(1) << bit }
  }

  // One round is enough. Checking that keeps the answer from resting on the order, which is only
  // tested.
  while found.passed != found.masks {
    for id in order { found.pass_on(analysis, id) }
  }

  found.masks
}

fn Search.pass_on(edit self, analysis: Analysis, source: ObjectId) {
  mask = @masks[source]
  if @passed[source] == mask { return }
  for index in 0..analysis.heap.objects[source].references.size {
    if revived_by(analysis, source, index) is some(target) { @masks[target] |= mask }
  }

  @passed[source] = mask
}

// Lists the objects that some cut saves, so that one round takes each bit as far as it goes. A
// strongly connected component comes after those that refer to it, and is listed twice: on the way
// in to one leader, and on the way out again.
fn visiting_order(analysis: Analysis) -> List<u32> {
  objects = analysis.heap.objects
  starts: List<Int> =
    analysis.heap.cuts.filter(cut => leads_out(analysis, cut)).map(cut => cut.target)
  garbage = Graph.filled_by(objects.size, (edit edges, source) => {
    if analysis.is_reachable(source) { return }
    for index in 0..objects[source].references.size {
      if revived_by(analysis, source, index) is some(target) { edges.add(target) }
    }
  })

  // allow(slow-guard): it checks each start once, before a whole search.
  is_saved = garbage.reached(starts)
  components = garbage.strongly_connected_components()
  labels = components.labels
  outward = components.order.filter(id => is_saved[id]).reversed()
  var leaders = outward.map(id => Int(id)), is_listed = List.filled(objects.size, false)
  leaders.dedup_by(id => labels[id])

  // allow(slow-guard): it checks each leader once, before a whole search.
  inward = garbage.reversed()
    .mark_reached(edit is_listed, leaders, (from, to) => labels[from] == labels[to])

  var order = inward.reversed() + outward
  order.sort_by_int(id => -Int(labels[id]))
  order
}

// Some bytes, and the cuts that save them.
data Share { mask: u64, size: Int }

// Joins neighbors that have the same mask, which usually leaves few shares to add up for each cut.
fn shares_of(analysis: Analysis, masks: [u64]) -> List<Share> {
  var shares = List<Share>(), last = Share { mask: 0, size: 0 }
  for id, mask in masks {
    if mask == 0 { continue }
    if mask != last.mask { shares.push(replace(edit last, Share { mask, size: 0 })) }
    last.size += analysis.heap.objects[id].size
  }

  shares + [last]
}
