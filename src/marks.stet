// What an open object's rows are marked with: each reference's strength, and ◆ for a holder.
import ./analysis { Analysis }
import ./meaning { holds, is_alive, is_link, is_strong_link, keeps_alive }
import ./snapshot { Link, ObjectId, program }

// A dead reference is a strong one from an unreachable object. Any that's cut is called just that.
pub table Strength | sign: Str {
  root             | "root"
  strong           | "→"
  weak             | "weak"
  dead             | "dead"
  cut              | "cut"
}

pub fn strength_of(analysis: Analysis, link: Link) -> Strength {
  spec heap = analysis.heap
  claim (result is :cut) == heap.cuts.has(link)
  claim (result is :root) == (link.source == program and not heap.cuts.has(link))
  claim if is_link(heap, link) and link.source != program and not heap.cuts.has(link) {
    (result is :strong) == keeps_alive(heap, link)
      and (result is :weak) == not is_strong_link(heap, link)
  }

  if analysis.heap.is_cut(link) {
    :cut
  } else if link.source == program {
    :root
  } else if analysis.heap.reference(link).is_weak {
    :weak
  } else if not analysis.is_reachable(link.source) {
    :dead
  } else {
    :strong
  }
}

// Whether a row for `other` gets the mark that says that all paths to `id` cross it.
pub fn is_marked(analysis: Analysis, id: ObjectId, other: ObjectId) -> Bool {
  require id < analysis.heap.objects.size, other < analysis.heap.objects.size

  spec heap = analysis.heap
  claim result
    == (other != id and other != program and is_alive(heap, id) and holds(heap, other, id))

  other != id and other != program and analysis.is_held_by(id, other)
}
