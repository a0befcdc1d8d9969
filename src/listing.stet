// The lists that the user can look at, each in the order that it's shown in.
import ./analysis { Analysis }
import ./snapshot { Link, ObjectId, Snapshot, program }

pub type Listing =
  // The objects that are directly under `holder` in the dominator tree.
  | holdings(holder: ObjectId, rows: List<ObjectId>)
  // One object, and the references on one of its tabs.
  | object(id: ObjectId, tab: Tab, rows: List<Link>)

pub table Tab | title: Str {
  chain       | "Shortest chain"
  incoming    | "Referenced by"
  outgoing    | "Refers to"
}

pub fn Tab.next(self) -> Tab { Tab.all[(Int(self) + 1) % Tab.all.size] }

// Returns the object that a row of this tab stands for.
pub fn Tab.end_of(self, link: Link) -> ObjectId {
  match self {
    :chain | :outgoing => link.target
    :incoming => link.source
  }
}

pub fn holdings(analysis: Analysis, holder: ObjectId) -> Listing {
  :holdings(holder, ranked(analysis, id => analysis.holder(id) == holder))
}

pub fn object(analysis: Analysis, id: ObjectId, tab: Tab) -> Listing {
  :object(id, tab, match tab {
    :chain => analysis.shortest_chain(id) else []
    :incoming => links_to(analysis, id)
    :outgoing => links_from(analysis.heap, id)
  })
}

// Those that keep the object alive come first.
fn links_to(analysis: Analysis, target: ObjectId) -> List<Link> {
  var holding = List<Link>(), others = List<Link>()
  for source, referrer in analysis.heap.objects {
    for index, reference in referrer.references {
      if reference.target != target { continue }
      edit links = if not reference.is_weak and analysis.is_reachable(source) {
        holding
      } else {
        others
      }

      links.push(Link { source, index, target })
    }
  }

  holding + others
}

fn links_from(heap: Snapshot, source: ObjectId) -> List<Link> {
  references = heap.objects[source].references
  List.filled_by(references.size, index => Link { source, index, target: references[index].target })
}

// Returns the objects that are wanted, with those that retain most first. Ties go by own size, and
// then by their order in the file.
fn ranked(analysis: Analysis, is_wanted: fn(ObjectId) -> Bool) -> List<ObjectId> {
  objects = analysis.heap.objects
  var ids = List<ObjectId>()
  for id in 1..objects.size {
    if is_wanted(id) { ids.push(id) }
  }

  ids.sort_by_int(id => -objects[id].size)
  ids.sort_by_int(id => -analysis.retained(id))
  ids
}

pub fn Listing.row_count(self) -> Size {
  match self {
    :holdings(_, rows) => rows.size
    :object(_, _, rows) => rows.size
  }
}

// Returns the object that a row stands for. The program isn't one.
pub fn Listing.object_at(self, row: Size) -> ObjectId? {
  match self {
    :holdings(_, rows) => try rows.get(row)
    :object(_, tab, rows) => {
      id = tab.end_of(try rows.get(row))
      if id == program { none } else { id }
    }
  }
}

pub fn Listing.row_of(self, id: ObjectId) -> Size? {
  for row in 0..@row_count() {
    if @object_at(row) == id { return row }
  }

  none
}
